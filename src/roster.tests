import ./samples { note, png }

// Unless it's given, the note's file is a different one for each name.
fn slide(name: Str, picture: Str, text: Str = note(), note_file: Str? = none) -> Slide {
  Slide.of(name, png(picture), text, note_file else name)
}

fn with_id(id: Str) -> Text { note(more: "\"id\": \"{id}\"") }

// Shows the roster one folder after another, and returns the numbers of the slides in the last.
fn numbers(folders: [List<Slide>]) -> Text {
  var roster = Roster.new(), numbered = Map<SlideNumber, Editions>()
  for folder in folders { numbered = roster.identify(folder) }
  numbered.map((number, each) => "{each.pairs.map(pair => pair.name).join("+")}={number}").join(" ")
}

fn a_and_b() -> List<Slide> { [slide("a", "apple"), slide("b", "bun")] }

test "a replaced slide keeps its number, and a new one gets the next" {
  expect numbers([a_and_b(), [slide("b", "new bun", note(5)), slide("c", "cake")]]) == "b=2 c=3"
}

test "a renamed slide keeps its number, even with a new note" {
  expect numbers([a_and_b(), [slide("z", "bun", note(each(1, 5)))]]) == "z=2"
}

test "a slide that's renamed and given a new picture is known by its note's file" {
  expect numbers([a_and_b(), [slide("z", "new bun", note_file: "b")]]) == "z=2"
}

test "a slide that's given the picture of one that has left keeps its own number" {
  before: List<Slide> = [slide("a", "apple", note(1)), slide("b", "bun", note(2))]
  expect numbers([before, [slide("a", "bun", note(1))]]) == "a=1"
}

test "slides that are renumbered keep their numbers" {
  shifted: List<Slide> = [slide("a", "cake"), slide("b", "apple"), slide("c", "bun")]
  expect numbers([a_and_b(), shifted]) == "a=3 b=1 c=2"
}

test "a slide keeps its number while it's away" {
  expect numbers([a_and_b(), [], [slide("c", "cake")], a_and_b()]) == "a=1 b=2"
}

test "an id follows a slide through any change, and tells it from one with another id" {
  before: List<Slide> = [slide("a", "apple", with_id("fruit"))]
  after: List<Slide> = [slide("a", "apple", with_id("pie")), slide("z", "pear", with_id("fruit"))]
  expect numbers([before, after]) == "a=2 z=1"
}

test "an id can be added to a slide, or dropped" {
  expect numbers([a_and_b(), [slide("b", "bun", with_id("bread"))], a_and_b()]) == "a=1 b=2"
}

fn edition(name: Str, picture: Str) -> Slide { slide(name, picture, with_id("bread")) }

test "editions share a number, whichever of them come and go" {
  both: List<Slide> = [edition("b", "bun"), edition("z", "roll")]
  expect numbers([a_and_b(), both]) == "b+z=2"
  expect numbers([a_and_b(), both, [edition("a", "apple")]]) == "a=2"
}

test "a slide keeps its number if it gains an id and an edition at once, or loses both" {
  both: List<Slide> = [edition("0", "roll"), edition("b", "bun")]
  folder = each(both, both.reversed())
  expect numbers([a_and_b(), folder]).ends_with("=2")
  expect numbers([a_and_b(), folder, a_and_b()]) == "a=1 b=2"
}

test "an edition that has left is known until its slide has a new pair or its name is taken" {
  var roster = Roster.new()
  pairs: List<Slide> = [edition("a", "bun"), edition("b", "roll")]
  (stays, leaves) = each((0, 1), (1, 0))
  for folder in [pairs, [pairs[stays]], [], [pairs[stays]]] { _ = roster.identify(folder) }
  expect roster.knows(pairs[leaves])

  _ = roster.identify([pairs[stays], each(edition("c", "bap"), slide(pairs[leaves].name, "pie"))])
  expect roster.knows(pairs[stays]) and not roster.knows(pairs[leaves])
}

test "editions don't pile up, however often they're renamed or replaced" {
  var roster = Roster.new()
  for day in 0..20 {
    _ = roster.identify([edition("a{day}", "bun"), edition("b{day}", "roll {day / 3}")])
    expect roster.members.map(member => member.other_editions.size) == [1]
  }
}

test "a slide that's copied and then removed is one slide throughout" {
  both: List<Slide> = [slide("b", "bun"), slide("z", "bun")]
  expect numbers([a_and_b(), both]) == "b=2"
  expect numbers([a_and_b(), both, [slide("z", "bun")]]) == "z=2"
}

test "two slides may share a picture" {
  before: List<Slide> = [slide("dinner", "bun", note(1)), slide("lunch", "bun", note(2))]
  expect numbers([before, [slide("lunch", "bun", note(3))]]) == "lunch=2"
}

test "of two slides that have had a name, the later keeps its number when it's replaced" {
  renamed: List<Slide> = [slide("a", "bun", note_file: "b")]
  replaced: List<Slide> = [slide("a", "cake", note(2))]
  expect numbers([a_and_b(), renamed, [], replaced]) == "a=2"
}

test "of two slides that have had a picture, the later keeps its number when it's renamed" {
  both: List<Slide> = [slide("a", "bun", note(1)), slide("b", "bun", note(2))]
  renamed: List<Slide> = [slide("z", "bun", note(3))]
  kept = each(0, 1)
  expect numbers([both, [both[kept]], [], renamed]) == "z={kept + 1}"
}

type Edit = keep | rename | new_picture | new_note | replace_both | rename_with_new_note

// Each round replaces the whole folder, and the names may be passed from one slide to another.
test "every slide keeps its number through any run of edits" (rounds: List<([Edit; 4], Bool)>) {
  var roster = Roster.new(), fresh = 0
  var files = List.filled_by(4, at => ("name {at}", "picture {at}", note()))
  _ = roster.identify(files.map(((name, picture, text)) => slide(name, picture, text)))
  for (edits, passes_names) in rounds.first_items(20) {
    var free_name = "first free {fresh}"
    for at, change in edits {
      fresh += 1
      if change is :rename | :rename_with_new_note {
        former = replace(edit files[at].0, free_name)
        free_name = if passes_names { former } else { "name {fresh + 4}" }
      }

      if change is :new_picture | :replace_both { files[at].1 = "picture {fresh + 4}" }
      if change is :new_note | :replace_both | :rename_with_new_note { files[at].2 = note(fresh) }
    }

    folder =
      files.sorted().map(((name, picture, text)) => slide(name, picture, text, "{fresh} {name}"))
    numbered = roster.identify(folder)
    for at, (name, _, _) in files {
      expect numbered[at + 1].pairs.map(pair => pair.name) == [name]
    }
  }
}
