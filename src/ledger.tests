import json
import ./pairs { Pair }
import ./samples { sample_pair }

// Begins a turn of ten seconds among the named slides, and returns the name of the one that has it.
fn Ledger.begin_among(edit self, names: [Str]) -> Text {
  numbered = @identify(names.map(name => sample_pair(name)))
  entrants: Entrants = Map.of(numbered.keys(), number => (number, 1))
  number = @next(entrants, 10s) else panic("there are entrants")
  chosen = numbered[number].editions[0]
  @begin_turn(number, chosen, entrants, Moment.epoch(), 10s)
  chosen.name
}

test "turns that end a little late keep their order, and are logged as they were" {
  var ledger = Ledger.new(), shown = "", total_ms: Int? = none
  for late in [3ms, 2ms, 1ms, 9ms, 5ms, 0ms, 1ms] {
    shown += ledger.begin_among(["a", "b", "c"])
    total_ms = ledger.end_turn(10s + late, :finished)?.total_ms
  }

  expect shown == "abcabca" and total_ms == 30_013
}

test "a turn ends only once" {
  var ledger = Ledger.new()
  _ = ledger.begin_among(["a"])
  expect ledger.end_turn(4s, :sold_out)?.ms == 4000
  expect ledger.end_turn(4s, :stopped) is none
}

test "an interrupted turn is no longer than the player allows, whatever the date does" {
  var ledger = Ledger.new()
  _ = ledger.begin_among(["a", "b"])
  (since, ms) = each((3s, 3000), (24h, 15_000), (-1h, 15_000))
  var restored = json.decode<Ledger>(json.encode(ledger))
  expect restored == ledger
  expect restored.end_interrupted_turn(Moment.epoch() + since)?.ms == ms
}

test "a turn that's extended is logged with its extra time, which changes nothing that's owed" {
  var plain = Ledger.new()
  _ = plain.begin_among(["a", "b"])
  var extended = copy plain
  extended.extend_turn(30s)

  (elapsed, ms) = each((22s, 22_000), (1h, 40_000))
  expect extended.end_turn(elapsed, :held_over)?.total_ms == ms
  _ = plain.end_turn(10s, :finished)
  expect extended.rotation == plain.rotation
}

test "a turn that's extended and then interrupted is as long as the player allowed" {
  var ledger = Ledger.new()
  _ = ledger.begin_among(["a"])
  ledger.extend_turn(30s)
  (since, ms) = each((22s, 22_000), (24h, 40_000), (-1h, 40_000))
  var restored = json.decode<Ledger>(json.encode(ledger))
  expect restored.end_interrupted_turn(Moment.epoch() + since)?.ms == ms
}

test "a turn that was saved before there were holds has five seconds of overtime" {
  var ledger = json.decode<Ledger>(
    `{"turn": {"slide": 1, "name": "a", "picture_sha256": "", "entrants": [[1, 1]],`
      + `"started": "1970-01-01T00:00:00Z", "planned_ms": 10000}}`
  )
  expect ledger.end_interrupted_turn(Moment.epoch() + 1h)?.ms == 15_000
}

test "a ledger that was saved before roll calls were counted keeps its slides" {
  var ledger = json.decode<Ledger>(
    `{"roster": {"last_number": 7, "members": [{"number": 7, "traits":`
      + `{"name": "a", "picture_digest": "", "note_digest": "", "note_file": ""}}]}}`
  )
  expect ledger.identify([sample_pair("a"), sample_pair("b")]).keys() == [7, 8]
}

test "a ledger is read and written with the fields that rotation.json has always had" {
  files = `"picture_digest":"p","note_digest":"n","note_file":"f"`
  saved = `{"roster":{"members":[`
    + `{"number":1,"traits":{"id":"x","name":"a",FILES},`
    + `"other_editions":[{"id":"x","name":"b",FILES}],"last_call":4},`
    + `{"number":3,"traits":{"name":"c",FILES},"other_editions":[],"absent_ms":9,"last_call":2}],`
    + `"last_number":3,"roll_calls":4,"joined":[[2,1]]},`
    + `"rotation":{"balances":[[1,-5],[3,5]]},"totals_ms":[[1,20],[3,10]],"turns_ended":3,`
    + `"turn":{"slide":2,"name":"b","picture_sha256":"p","entrants":[[2,1]],`
    + `"started":"1970-01-01T00:00:00.000Z","planned_ms":10000,"overtime_ms":5000}}`
  text = saved.replace("FILES", files)
  expect json.encode(json.decode<Ledger>(text)) == text
}

fn Ledger.play_for_hours(edit self, name: Str, hours: Int) {
  number = @identify([sample_pair(name)]).keys()[0]
  for _ in 0..hours {
    @begin_turn(number, sample_pair(name), Map.of([number], each => (each, 1)), Moment.epoch(), 1h)
    _ = @end_turn(1h, :finished)
  }
}

test "a slide is forgotten after thirty days away in a row, and its number isn't used again" {
  var ledger = Ledger.new()
  for _ in 0..2 {
    ledger.play_for_hours("a", 1)
    ledger.play_for_hours("b", 719)
    expect ledger.familiarity(sample_pair("a")) is not :unknown
  }

  ledger.play_for_hours("b", 1)
  expect ledger.familiarity(sample_pair("a")) is :unknown and ledger.totals_ms.keys() == [2]
  expect ledger.identify([sample_pair("a"), sample_pair("b")]).keys() == [3, 2]
}

test "a slide that's waiting for its first day isn't forgotten" {
  var ledger = Ledger.new()
  waiting = sample_pair("a", more: `"first_day": "2028-01-01"`)
  expect ledger.identify([waiting, sample_pair("b")]).keys() == [1, 2]
  for _ in 0..721 {
    ledger.begin_turn(2, sample_pair("b"), Map.of([2], each => (each, 1)), Moment.epoch(), 1h)
    _ = ledger.end_turn(1h, :finished)
  }

  expect ledger.identify([waiting]).keys() == [1]
}

type Spot = Int where 0 <= it <= 3

table Id {
  x
  y
}

// What happens to a pair between two looks. Each keeps its name and its picture throughout.
type Change = stay | come_or_go | gain(Id)

// A turn is under way during each look, and may last through several.
data Round { changes: [Change; 4], next: Spot?, seconds: Spot }

// The rule on slides that become one, written plainly. A slide goes by its id, or else by its one
// pair's name.
data Model { numbers: Map<Text, Int> = Map(), totals: Map<Int, Int> = Map(), last: Int = 0 }

fn Model.look(edit self, folder: [Pair]) {
  for key, pairs in folder.group_by(pair => pair.note.id else pair.name) {
    had = (pairs.map(pair => pair.name) + [key]).filter_map(name => @numbers.swap_remove(name))
    if had.is_empty() { @last += 1 }
    @numbers[key] = had.min_by(number => (-(@totals.get(number) else 0), number)) else @last
  }
}

test "whenever pairs gain ids, each slide has the larger total, and no number comes back" (
  rounds: [Round; 10],
) {
  var ledger = Ledger.new(), model = Model {}
  var ids = List<Id?>.filled(4, none), is_here = [true, true, false, false]
  for round in rounds {
    for at, change in round.changes {
      if change is :come_or_go { is_here[at] = not is_here[at] }
      if change is :gain(id) and ids[at] is none { ids[at] = id }
    }

    folder =
      [0, 1, 2, 3].filter(at => is_here[at]).map(at => sample_pair("p{at}", id: ids[at]?.name))
    before = copy ledger.rotation
    numbered = ledger.identify(folder)
    model.look(folder)
    for number, slide in numbered {
      expect slide.editions.all(pair => model.numbers[pair.note.id else pair.name] == number)
      expect ledger.rotation.owed(number) == before.owed(number)
    }

    ledger = json.decode<Ledger>(json.encode(ledger))
    number = numbered.keys().get(round.next else continue) else continue
    if ledger.end_turn(1s * round.seconds, :finished) is some(line) {
      model.totals.get_or_insert(line.slide_number, 0) += line.ms
      expect line.total_ms == model.totals[line.slide_number]

      // Nothing is kept for a number that has been given up.
      for old_number in 1..=model.last {
        if model.numbers.values().has(old_number) { continue }
        expect not ledger.totals_ms.has(old_number) and ledger.rotation.owed(old_number) == 0
      }
    }

    entrants: Entrants = Map.of(numbered.keys(), each => (each, 1))
    ledger.begin_turn(number, numbered[number].editions[0], entrants, Moment.epoch(), 10s)
  }
}

// Returns the numbers in the last folder, which follows a turn of burger's beside a deal.
fn numbers_after(folders: [List<Pair>]) -> Text {
  var ledger = Ledger.new()
  ledger.play_for_hours("burger", 1)
  var numbered = ledger.identify([sample_pair("burger"), sample_pair("deal", id: "x")])
  for folder in folders { numbered = ledger.identify(folder) }
  numbered.map((number, slide) => "{slide.editions[0].name}={number}").join(" ")
}

test "slides become one only if a pair with no id keeps both its name and its picture" {
  expect numbers_after([[sample_pair("burger", id: "x")]]) == "burger=1"
  expect numbers_after([[sample_pair("burger", "new", id: "x")]]) == "burger=2"
  expect numbers_after([[sample_pair("new", "burger", id: "x")]]) == "new=2"
  expect numbers_after([[sample_pair("burger", id: "y")], [sample_pair("burger", id: "x")]])
    == "burger=2"
}

test "a pair that gains an id takes its slide along, unless another pair is more like that" {
  (share, numbers) = each((2, "burger=1 twin=3"), (1, "burger=2 twin=1"))
  twin = sample_pair("twin", "burger", share)
  expect numbers_after([[sample_pair("burger", id: "x"), twin]]) == numbers
}
