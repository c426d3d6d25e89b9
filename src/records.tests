import io
import system { FakeDisk }
import ./rotation { Entrants }
import ./samples { sample_pair }

with Fs, Disk, FileInfo, FileControl = FakeDisk.new()

// Records two turns, and returns the ledger and the log that they leave.
fn record_two_turns() -> (Ledger, Text) {
  io.make_folders("state")
  var records = Records.new("state"), current = Ledger.new()
  pair = sample_pair("a")
  _ = current.identify([pair])
  entrants: Entrants = Map.of_pairs([(1, 1), (2, 3)])
  for _ in 0..2 {
    current.begin_turn(1, pair, entrants, Moment.epoch(), 10s)
    records.save(current, none)
    ended = current.end_turn(10s, :finished)
    records.save(current, ended)
  }

  (current, io.read_text("state/played.jsonl"))
}

// Returns the ledger and the log after a restart that finds this in the log.
fn recover_from(log: [u8]) -> (Ledger, Text) {
  io.save("state/played.jsonl", log)
  var records = Records.new("state")
  records.recover()
  (records.ledger(), io.read_text("state/played.jsonl"))
}

test "wherever the last line was cut off, a restart leaves it in the log once" {
  (current, log) = record_two_turns()
  for size in log.lines()[0].size + 1..=log.size {
    expect recover_from(log[..size]) == (current, log)
    expect recover_from(concat([log[..size], List.filled(log.size - size, u8(0))]))
      == (current, log)
  }
}

test "a restart cuts no earlier line, however much of that has turned to zeros" {
  (current, log) = record_two_turns()
  zeros = each(1, log.lines()[0].size)
  damaged = "\u{0}".repeat(zeros) + log[zeros..]
  expect recover_from(damaged[..damaged.size - 9]) == (current, damaged)
}

test "a restart leaves another log alone" {
  (current, log) = record_two_turns()
  other = each("", "a new log\n", log + log)
  expect recover_from(other) == (current, other)
}
