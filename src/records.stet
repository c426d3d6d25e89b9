// Keeps the ledger in rotation.json, and the log of turns in played.jsonl.
//
// The two can't be written in one step. So the ledger is saved first, along with the line that's
// about to be logged and where it goes, and the next run finishes the job if it has to.
import io
import json { Json }
import ./ledger { Ledger, Played }

data LogEntry { at: Size, line: Text }
data Saved { ledger: Ledger, last_entry: LogEntry? = none }

Saved is Json { is_saved = true }

// Starting again from nothing would reset every slide's share, so that's left to the operator.
pub data Damaged { path: Text, why: Text }

pub Damaged is Shown {
  fn text(self) -> LogLine {
    "{@path} is damaged. Restore it, or remove it to start over: {@why}"
  }
}

// Someone who locks the log for longer than this has stopped the loop, which should be noticed.
const longest_lock_wait = 5s

pub type Records {
  folder: Path,
  pub readonly saved: Ledger = Ledger.new(),  // the ledger as it is on the disk
}

pub fn Records.new(folder: Path) -> Records { Records { folder } }

fn Records.ledger_path(self) -> Path { "{@folder}/rotation.json" }

// The log is opened for each line, so that it can be moved away at any time.
fn Records.open_log(self) -> io.Appender {
  io.open_appender("{@folder}/played.jsonl", wait: longest_lock_wait)
}

// Loads the ledger as it was last saved, if it was, and brings the log up to date with it.
pub fn Records.recover(edit self) {
  contents = io.read(@ledger_path()) catch io.Error { reason: :missing, .. } { return }
  saved = json.decode_saved<Saved>(contents) catch e {
    fail Damaged { path: "{@ledger_path().display()}", why: "{e}" }
  }

  // The last run may have been killed before this was synced, and the log mustn't get ahead of it.
  io.sync_parent(@ledger_path())
  if saved.last_entry is some(entry) { @finish_logging(entry) }
  @saved = saved.ledger
}

fn Records.finish_logging(self, entry: LogEntry) {
  var log = @open_log()

  // A log of any other size isn't the one that this line was for, and mustn't be cut.
  if not (entry.at <= log.size <= entry.at + entry.line.size) { return }

  if log.file.read_exact(entry.at, entry.line.size) != entry.line.bytes {
    log.cut_to(entry.at)
    log.add(entry.line)
  }

  log.sync()
}

// Saves the ledger, and logs the turn that has just ended in it, if any. After a failure, the only
// safe thing to call is `recover`.
pub fn Records.save(edit self, current: Ledger, ended: Played?) {
  // No turn is left out of the log, or logged again.
  proved require current.follows(@saved, ended)
  claim if succeeds { identical(@saved, current) }
  claim before io.Appender.add(_, _) { io.save returned _ }

  @saved = current
  played = ended else return io.save(@ledger_path(), json.encode(Saved { ledger: current }))

  var log = @open_log()
  entry = LogEntry { at: log.size, line: "{json.encode(played)}\n" }
  io.save(@ledger_path(), json.encode(Saved { ledger: current, last_entry: entry }))
  log.add(entry.line)
  log.sync()
}
