// Reads what the program shows, logs and says, as the player or the operator would.
import codec
import json
import sha256
import time
import server/scenarios {
  CommandResult, HostProcess, read_file, read_file_bytes, run_command, wait,
}
import /src/ledger { Played }
import /src/samples { png }
import /src/screen { Showing }
import ./machine { kiosk_time }

pub fn showing() -> Showing? { json.decode<Showing>(try read_file("state/now.json")) }

pub fn on_screen() -> Text { showing()?.name else "-" }

// Returns the name that's on the screen in each of some turns, with - for none.
pub fn watch(turns: Int, each_lasting: Duration = 10s) -> Text {
  var names = List<Text>()
  for _ in 0..turns {
    names.push(on_screen())
    wait(each_lasting)
  }

  names.join(" ")
}

// Whether this turn still has the screen. If so, the player has to be able to keep it there.
pub fn is_up(turn: Showing) -> Bool {
  now = showing() else return false
  if now.started != turn.started { return false }
  expect now == Showing { ..turn, until: now.until }
  expect read_file_bytes("state/{now.picture}") is not none
  expect 0s < now.until - kiosk_time() <= 10s
  true
}

// Looks ten times a second until the turn has left the screen, and returns how long that took.
pub fn time_until_down(turn: Showing) -> Duration {
  var waited = 0s
  while is_up(turn) {
    expect waited < 2m
    wait(100ms)
    waited += 100ms
  }

  waited
}

pub fn copy_of(picture: Str) -> Text {
  "state/pictures/{codec.hex(sha256.sha256(png(picture)))}.png"
}

pub fn played(path: Str = "state/played.jsonl") -> List<Played> {
  (read_file(path) else "").lines().map(line => json.decode<Played>(line))
}

// Returns the finished turns that began on this day of March 2027.
pub fn played_on(day: Int) -> List<Played> {
  played().filter(turn => time.date(turn.started).day == day)
}

pub fn names_of(turns: [Played]) -> Text { turns.map(turn => turn.name).join(" ") }

// Returns each slide and number that the log has had, once.
pub fn numbers_played() -> Text {
  Set.of(played().map(turn => "{turn.name}={turn.slide_number}")).keys().sorted().join(" ")
}

pub fn endings() -> Text {
  played().map(turn => "{turn.name} {turn.ending.name}").join(", ")
}

// Checks that the log has each turn once, and that each slide's total is the sum of its turns.
pub fn expect_log_adds_up() { expect_to_add_up(played()) }

pub fn expect_to_add_up(turns: [Played]) {
  var totals = Map<Int, Int>()
  for at, turn in turns {
    totals.get_or_insert(turn.slide_number, 0) += turn.ms
    expect turn.turn == at + 1 and turn.total_ms == totals[turn.slide_number]
  }
}

pub fn times_passed_over(process: HostProcess, name: Str) -> Int {
  process.stderr().count("\"{name}\": passed over")
}

pub fn times_held_over(process: HostProcess) -> Int { process.stderr().count("held over") }

pub fn preview_of(date: Str) -> CommandResult { run_command("--slides slides --preview {date}") }

pub fn prints(lines: [Str]) -> CommandResult { CommandResult { stdout: lines.join("\n") + "\n" } }
