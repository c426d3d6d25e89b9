// Keeps the ledger in rotation.json, and the log of turns in played.jsonl.
//
// The two can't be written in one step. So the ledger is saved first, along with the line that's
// about to be logged and where it goes, and the next run finishes the job if it has to.
//
// That run could take a new, empty log for one that never got its first line, and repeat the line.
// So the next save drops a log's first line from rotation.json, even if nothing else has changed,
// and the last save of a run drops any line.
import io
import json { Json }
import ./ledger { Ledger, Played }

data LogEntry { at: Size, line: Text }
data Saved { ledger: Ledger, last_entry: LogEntry? = none }

Saved is Json { is_saved = true }

// Starting again from nothing would reset every slide's share, so that's left to the operator.
pub data Damaged { path: Text, why: Text }

pub Damaged is Shown {
  fn text(self) -> LogLine {
    "{@path} is damaged. Restore it, or remove it to start over: {@why}"
  }
}

// Someone who locks the log for longer than this has stopped the loop, which should be noticed.
const longest_lock_wait = 5s

pub type Records {
  folder: Path,
  saved: Saved = Saved { ledger: Ledger.new() },  // what rotation.json has
}

pub fn Records.new(folder: Path) -> Records { Records { folder } }

// Returns the ledger as it is on the disk.
pub fn Records.ledger(self) -> read Ledger { @saved.ledger }

// Whether every turn that has begun is on the disk, and every one that has ended is in the log.
pub spec fn Records.has_turns_of(self, current: Ledger) -> Bool {
  current.has_same_totals(@saved.ledger) and current.open_turn() == @saved.ledger.open_turn()
}

fn Records.ledger_path(self) -> Path { "{@folder}/rotation.json" }
fn Records.log_path(self) -> Path { "{@folder}/played.jsonl" }

// The log is opened for each line, so that it can be moved away at any time.
fn Records.open_log(self) -> io.Appender { io.open_appender(@log_path(), wait: longest_lock_wait) }

// Opening the log also finds out, before a turn is saved, whether its line can be written.
fn Records.log_size(self) -> Size { @open_log().size }

// Loads the ledger as it was last saved, if it was, and brings the log up to date with it.
pub fn Records.recover(edit self) {
  // Only a missing file starts the rotation over.
  claim if succeeds {
    io.read failed io.Error { reason: :missing, .. }
      or (last io.read(path, _) returned contents
        and path == @ledger_path()
        and json.decode_saved<Saved>(contents) returns found
        and identical(@saved, found)
        and if found.last_entry is some(entry) {
          Records.finish_logging(_, entry) returned _
            or Records.finish_logging(_, entry) failed io.Error { reason: :changed, .. }
        })
  }

  claim never uses files except [files.read, io.sync_parent, Records.finish_logging]

  contents = io.read(@ledger_path()) catch io.Error { reason: :missing, .. } { return }
  saved = json.decode_saved<Saved>(contents) catch e {
    fail Damaged { path: "{@ledger_path().display()}", why: "{e}" }
  }

  // The last run may have been killed before this was synced, and the log mustn't get ahead of it.
  io.sync_parent(@ledger_path())
  @saved = saved
  entry = @saved.last_entry else return

  // A log that's moved meanwhile is left as it is, just as if it had gone before the start.
  @finish_logging(entry) catch io.Error { reason: :changed, .. } {}
}

// Whether the log has just been read whole, and had no line in it, nor any part of one.
spec fn was_read_as_zeros(log: io.File) -> Bool {
  last io.File.read_all(file) returned contents
    and file.name == log.name
    and every byte in contents { byte == 0 }
}

fn Records.finish_logging(self, entry: LogEntry) {
  // The line is only ever written in its own place.
  claim before io.Appender.add(log, line) { log.size == entry.at and line == entry.line.bytes }

  // No earlier line is ever cut. A cut takes just this line's place, or else nothing but zeros.
  claim before io.Appender.cut_to(log, size) {
    (size == entry.at and log.size <= entry.at + entry.line.size)
      or (was_read_as_zeros(log.file) and io.Appender.add never called)
  }

  claim never uses files except [
    files.read,
    Records.open_log,
    io.Appender.cut_to,
    io.Appender.add,
    io.Appender.sync,
  ]

  // It's written unless it's there already, or this is another log.
  claim if succeeds {
    io.Appender.add returned _
      or (any io.File.read_exact returned some(found) { found == entry.line.bytes })
      or any Records.open_log returned log {
        not (entry.at <= log.size <= entry.at + entry.line.size) or was_read_as_zeros(log.file)
      }
  }

  var log = @open_log()

  // A log of any other size isn't the one that this line was for, and mustn't be cut.
  if not (entry.at <= log.size <= entry.at + entry.line.size) { return }

  // If the log was moved as the line was saved, the line is all that the new log has.
  if log.file.read_exact(max(log.size - entry.line.size, 0), entry.line.size) != entry.line.bytes {
    log.cut_to(entry.at)

    // If the log was emptied just before that cut, the cut has filled it with zeros.
    if has_only_zeros(log.file) { return log.cut_to(0) }
    log.add(entry.line)
  }

  log.sync()
}

fn has_only_zeros(log: io.File) -> Bool {
  log.read_exact(0, 1) is some([0]) and log.read_all().all(byte => byte == 0)
}

fn line_of(played: Played) -> Text { "{json.encode(played)}\n" }

// Saves the ledger, and logs the turn that has just ended in it, if any. It writes nothing if the
// disk is up to date. After a failure, the only safe thing to call is `recover`.
pub fn Records.save(edit self, current: Ledger, ended: Played?) {
  proved require current.follows(@ledger(), ended)
  claim if succeeds { @has_turns_of(current) }
  claim if succeeds {
    (last Records.write(_, written, line) returned _
        and identical(written, current)
        and line == ended)
      or (ended is none and identical(self, old self))
  }

  is_first_line_saved = @saved.last_entry?.at == 0
  if current != @saved.ledger or is_first_line_saved { @write(current, ended) }
}

// Saves for the last time in a run.
pub fn Records.close(edit self, current: Ledger, ended: Played?) {
  proved require current.follows(@ledger(), ended)
  claim if succeeds { @has_turns_of(current) and @saved.last_entry is none }
  claim if succeeds {
    Records.save(ended: ended) returned _ and last Records.write(ended: none) returned _
  }

  @save(current, ended)
  @write(current, none)
}

fn Records.write(edit self, current: Ledger, ended: Played?) {
  // No turn is left out of the log, or logged again.
  proved require current.follows(@ledger(), ended)
  claim if succeeds { identical(@saved.ledger, current) }

  // The ledger is saved with the line and its place, and then the line is logged, once.
  claim before io.save(path, _, durable) { path == (old self).ledger_path() and durable }
  claim before io.append_lines(path, line, header, _) {
    path == (old self).log_path()
      and header.is_empty()
      and ended is some(played)
      and line == line_of(played).bytes
      and last Records.log_size returned size
      and last io.save(_, text, _) returned _
      and text
        == json.encode(Saved {
          ledger: current,
          last_entry: LogEntry { at: size, line: line_of(played) },
        }).bytes
  }

  claim io.append_lines.calls.size <= 1
  claim if succeeds and ended is not none {
    io.append_lines returned _ or io.append_lines failed io.Error { reason: :changed, .. }
  }

  claim if succeeds and ended is none {
    last io.save(_, text, _) returned _ and text == json.encode(Saved { ledger: current }).bytes
  }

  claim never uses files except [io.save, Records.log_size, io.append_lines]

  @saved = Saved { ledger: current }
  played = ended else return io.save(@ledger_path(), json.encode(@saved))

  entry = LogEntry { at: @log_size(), line: line_of(played) }
  @saved.last_entry = entry
  io.save(@ledger_path(), json.encode(@saved))

  // The line goes with a log that's renamed during this call. It fails with `changed` if the log is
  // removed or emptied, and then the line isn't written again, since a copy may have it.
  io.append_lines(
    @log_path(),
    entry.line,
    wait: longest_lock_wait,
  ) catch io.Error { reason: :changed, .. } {}
}
