import system
import ./samples { sample_pair }

fn march(day: Int) -> time.Date { time.Date.of(2027, 3, day) else panic("that's in March") }

// Its first and last days are in March 2027.
fn edition(name: Str, first: Int? = none, last: Int? = none, id: Str = "x") -> Pair {
  days = [("first_day", first), ("last_day", last)].filter_map(
    ((field, day)) => "\"{field}\": \"{march(try day)}\""
  )
  sample_pair(name, id: id, more: days.join(", "))
}

// Returns the name that's in force on each of the first five days, with - for none.
fn calendar(pairs: [Pair]) -> Text {
  [slide] = group(pairs) else panic("they have one id")
  [1, 2, 3, 4, 5].map(day => copy (slide.in_force(march(day))?.name else "-")).join(" ")
}

fn names(slides: [Slide]) -> Text {
  slides.map(slide => slide.editions.map(pair => pair.name).join("+")).join(" ")
}

test "pairs with one id are one slide, and so are copies" {
  copies = ["c-2", "c"].map(name => sample_pair(name, "a"))
  expect names(group([edition("a"), edition("b", id: "y"), edition("z", 2)] + copies)) == "a+z b c"
  expect group([]).is_empty()
}

test "the standing edition returns when a deal ends" {
  expect calendar([edition("a"), edition("b", 2, 4), edition("c", 3, 3)]) == "a b c b a"
}

test "the latest first day wins, whatever the names, and none is the earliest" {
  expect calendar([edition("c"), edition("b", 2), edition("a", 4)]) == "c b b a a"
  expect calendar([edition("a"), edition("b", 2), edition("c", 4)]) == "a b b c c"
}

test "there may be days with no edition" {
  expect calendar([edition("a", last: 1), edition("b", 3, 4)]) == "a - b b -"
}

test "a tie goes to the first by name, until its last day" {
  first = each(none, some(1))
  expect calendar([edition("a-2", first), edition("a", first, 2)]) == "a a a-2 a-2 a-2"
}

test "names go by their bytes, even if they aren't UTF-8" {
  latin = system.decode_file_name([0xb5])
  expect calendar([edition("é"), edition(latin)]).starts_with(latin)
}

test "an edition is left out only if another has the same first day, or both have none" {
  pairs = [edition("a-2"), edition("a"), edition("b", 2), edition("c", 2), edition("d", 3)]
  expect left_out(pairs[..] + [edition("other", id: "y")]).keys() == ["a-2", "c"]
}

test "an edition remains until it expires, or the one in force will outlast it" {
  pairs = [edition("a"), edition("b", 1, 3), edition("c", 2, 3), edition("d", 5)]
  (day, wanted) = each((1, "abcd"), (2, "acd"), (3, "acd"), (4, "ad"), (5, "d"))
  noon = zone.LocalTime.read("{march(day)}T12:00:00") else panic("that's a local time")
  expect group(pairs)[0].remaining(noon).map(pair => pair.name).join("") == wanted
}
