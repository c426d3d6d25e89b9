import json
import ./samples { note, png }
import ./slides { Slide }

fn slide(name: Str) -> Slide { Slide.of(name, png(name), note(), name) }

// Begins a turn of ten seconds among the named slides, and returns the name of the one that has it.
fn Ledger.begin_among(edit self, names: [Str]) -> Text {
  numbered = @identify(names.map(name => slide(name)))
  entrants: Entrants = Map.of(numbered.keys(), number => (number, 1))
  number = @next(entrants, 10s) else panic("there are entrants")
  @begin_turn(number, numbered[number], entrants, Moment.epoch(), 10s)
  numbered[number].name
}

test "turns that end a little late keep their order, and are logged as they were" {
  var ledger = Ledger.new(), shown = "", total_ms: Int? = none
  for late in [3ms, 2ms, 1ms, 9ms, 5ms, 0ms, 1ms] {
    shown += ledger.begin_among(["a", "b", "c"])
    total_ms = ledger.end_turn(10s + late, :finished)?.total_ms
  }

  expect shown == "abcabca" and total_ms == 30_013
}

test "a turn ends only once" {
  var ledger = Ledger.new()
  _ = ledger.begin_among(["a"])
  expect ledger.end_turn(4s, :sold_out)?.ms == 4000
  expect ledger.end_turn(4s, :stopped) is none
}

test "an interrupted turn is no longer than the player allows, whatever the date does" {
  var ledger = Ledger.new()
  _ = ledger.begin_among(["a", "b"])
  (since, ms) = each((3s, 3000), (24h, 15_000), (-1h, 0))
  var restored = json.decode<Ledger>(json.encode(ledger))
  expect restored == ledger
  expect restored.end_interrupted_turn(Moment.epoch() + since)?.ms == ms
}
