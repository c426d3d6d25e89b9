import ./samples { sample_pair }

// Shows the roster one folder after another, and returns the numbers of the slides in the last.
fn numbers(folders: [List<Pair>], totals_ms: Map<SlideNumber, Int> = Map()) -> Text {
  var roster = Roster.new(), numbered = Map<SlideNumber, Slide>()
  for folder in folders { numbered = roster.identify(folder, [], totals_ms) }
  numbered
    .map((number, slide) => "{slide.editions.map(pair => pair.name).join("+")}={number}")
    .join(" ")
}

fn a_and_b() -> List<Pair> { [sample_pair("a", "apple"), sample_pair("b", "bun")] }

test "a replaced slide keeps its number, and a new one gets the next" {
  expect numbers([a_and_b(), [sample_pair("b", "new bun", share: 5), sample_pair("c", "cake")]])
    == "b=2 c=3"
}

test "a renamed slide keeps its number, even with a new note" {
  expect numbers([a_and_b(), [sample_pair("z", "bun", share: each(1, 5))]]) == "z=2"
}

test "a slide that's renamed and given a new picture is known by its note's file" {
  expect numbers([a_and_b(), [sample_pair("z", "new bun", note_file: "b")]]) == "z=2"
}

test "a slide that's given the picture of one that has left keeps its own number" {
  before: List<Pair> = [sample_pair("a", "apple", share: 1), sample_pair("b", "bun", share: 2)]
  expect numbers([before, [sample_pair("a", "bun", share: 1)]]) == "a=1"
}

test "slides that are renumbered keep their numbers" {
  shifted: List<Pair> = [
    sample_pair("a", "cake"),
    sample_pair("b", "apple"),
    sample_pair("c", "bun"),
  ]
  expect numbers([a_and_b(), shifted]) == "a=3 b=1 c=2"
}

test "a slide keeps its number while it's away" {
  expect numbers([a_and_b(), [], [sample_pair("c", "cake")], a_and_b()]) == "a=1 b=2"
}

test "an id follows a slide through any change, and tells it from one with another id" {
  before: List<Pair> = [sample_pair("a", "apple", id: "fruit")]
  after: List<Pair> = [sample_pair("a", "apple", id: "pie"), sample_pair("z", "pear", id: "fruit")]
  expect numbers([before, after]) == "a=2 z=1"
}

test "an id can be added to a slide, or dropped" {
  expect numbers([a_and_b(), [sample_pair("b", "bun", id: "bread")], a_and_b()]) == "a=1 b=2"
}

test "editions share a number, whichever of them come and go" {
  both: List<Pair> = [sample_pair("b", "bun", id: "bread"), sample_pair("z", "roll", id: "bread")]
  expect numbers([a_and_b(), both]) == "b+z=2"

  // This edition brings slide 1 along, which has had less time.
  last: List<Pair> = [sample_pair("a", "apple", id: "bread")]
  expect numbers([a_and_b(), both, last], Map.of_pairs([(2, 1)])) == "a=2"
}

test "a slide keeps its number if it gains an id and an edition at once, or loses both" {
  both: List<Pair> = [sample_pair("0", "roll", id: "bread"), sample_pair("b", "bun", id: "bread")]
  folder = each(both, both.reversed())
  expect numbers([a_and_b(), folder]).ends_with("=2")
  expect numbers([a_and_b(), folder, a_and_b()]) == "a=1 b=2"
}

test "a pair that took another slide's number before slides could become one stays with it" {
  var roster = Roster.new()
  editions: List<Pair> = [sample_pair("burger", id: "x"), sample_pair("deal", id: "x")]
  _ = roster.identify([sample_pair("burger")])
  _ = roster.identify([editions[1]])

  // The program then went by the id alone.
  _ = roster.call_roll(slides.group(editions), [1], Set.of(editions.map(pair => pair.name)))
  expect roster.identify(editions, totals_ms: Map.of_pairs([(1, 3_600_000)])).keys() == [2]
}

test "an edition that has left is known until its slide has a new pair or its name is taken" {
  var roster = Roster.new()
  pairs: List<Pair> = [sample_pair("a", "bun", id: "bread"), sample_pair("b", "roll", id: "bread")]
  (stays, leaves) = each((0, 1), (1, 0))
  for folder in [pairs, [pairs[stays]], [], [pairs[stays]]] { _ = roster.identify(folder) }
  expect roster.familiarity(pairs[leaves]) is not :unknown

  _ = roster.identify([
    pairs[stays],
    each(sample_pair("c", "bap", id: "bread"), sample_pair(pairs[leaves].name, "pie")),
  ])
  expect roster.familiarity(pairs[stays]) is not :unknown
    and roster.familiarity(pairs[leaves]) is :unknown
}

test "editions don't pile up, however often they're renamed or replaced" {
  var roster = Roster.new()
  for day in 0..20 {
    _ = roster.identify([
      sample_pair("a{day}", "bun", id: "bread"),
      sample_pair("b{day}", "roll {day / 3}", id: "bread"),
    ])
    expect roster.members.map(member => member.known_editions.size) == [2]
  }
}

test "a slide that's copied and then removed is one slide throughout" {
  both: List<Pair> = [sample_pair("b", "bun"), sample_pair("z", "bun")]
  expect numbers([a_and_b(), both]) == "b=2"
  expect numbers([a_and_b(), both, [sample_pair("z", "bun")]]) == "z=2"
}

test "two slides may share a picture" {
  before: List<Pair> = [
    sample_pair("dinner", "bun", share: 1),
    sample_pair("lunch", "bun", share: 2),
  ]
  expect numbers([before, [sample_pair("lunch", "bun", share: 3)]]) == "lunch=2"
}

test "of two slides that have had a name, the later keeps its number when it's replaced" {
  renamed: List<Pair> = [sample_pair("a", "bun", note_file: "b")]
  replaced: List<Pair> = [sample_pair("a", "cake", share: 2)]
  expect numbers([a_and_b(), renamed, [], replaced]) == "a=2"
}

test "of two slides that have had a picture, the later keeps its number when it's renamed" {
  both: List<Pair> = [sample_pair("a", "bun", share: 1), sample_pair("b", "bun", share: 2)]
  renamed: List<Pair> = [sample_pair("z", "bun", share: 3)]
  kept = each(0, 1)
  expect numbers([both, [both[kept]], [], renamed]) == "z={kept + 1}"
}

type Edit = keep | rename | new_picture | new_note | replace_both | rename_with_new_note

// Each round replaces the whole folder, and the names may be passed from one slide to another.
test "every slide keeps its number through any run of edits" (rounds: List<([Edit; 4], Bool)>) {
  var roster = Roster.new(), fresh = 0
  var files = List.filled_by(4, at => ("name {at}", "picture {at}", 1))
  _ = roster.identify(files.map(((name, picture, share)) => sample_pair(name, picture, share)))
  for (edits, passes_names) in rounds.first_items(20) {
    var free_name = "first free {fresh}"
    for at, change in edits {
      fresh += 1
      if change is :rename | :rename_with_new_note {
        former = replace(edit files[at].0, free_name)
        free_name = if passes_names { former } else { "name {fresh + 4}" }
      }

      if change is :new_picture | :replace_both { files[at].1 = "picture {fresh + 4}" }
      if change is :new_note | :replace_both | :rename_with_new_note { files[at].2 = fresh }
    }

    folder = files.sorted().map(
      ((name, picture, share)) => sample_pair(name, picture, share, note_file: "{fresh} {name}")
    )
    numbered = roster.identify(folder)
    for at, (name, _, _) in files {
      expect numbered[at + 1].editions.map(pair => pair.name) == [name]
    }
  }
}
