import file_details
import io
import system { FakeDisk, FakeLog }
import tasks
import ./admission
import ./notes
import ./samples { note }

with Fs, Disk, FileInfo, FileControl = FakeDisk.new(), Log = FakeLog.new()

// Looks now, and after each second.
fn SoldOut.follow(edit self, seconds: Int) {
  @look("list")
  for _ in 0..seconds {
    _ = tasks.sleep(1s)
    @look("list")
  }
}

fn SoldOut.clears_dishes(self, dishes: [Text]) -> Bool { @clears(notes.parse(note(1, dishes))) }

fn following(text: Str) -> SoldOut {
  io.save("list", text)
  var list = SoldOut.new()
  list.follow(2)
  list
}

test "one sold-out dish is enough to rule a slide out" {
  list = following("Soup\nFish pie\n")
  expect not list.clears_dishes(["Salad", "Soup"])
  expect list.clears_dishes(["Salad", "Fish"]) and list.clears_dishes([])
}

test "case, spaces, line endings and the way that an accent was typed don't matter" {
  list = following("\u{feff}CRE\u{300}ME brûlée \r\n\r\n\u{a0}soup")
  expect not list.clears_dishes([each("Crème Brûlée", " Soup")])
}

test "a dish is sold out at once, and back after two seconds" {
  var list = following("Soup")
  io.save("list", "Salad")
  list.follow(0)
  expect not list.clears_dishes(["Salad"])
  list.follow(1)
  expect not list.clears_dishes(["Soup"])
  list.follow(1)
  expect list.clears_dishes(["Soup"])
}

test "a list that's being rewritten brings no dish back, however long that takes" {
  var list = following("Soup")
  writer = io.open_to_write("list")
  writer.resize(0)
  writer.add("Salad\n")
  list.follow(60)
  expect not list.clears_dishes([each("Soup", "Salad")]) and list.clears_dishes(["Pie"])
}

// Makes a name for a file of this folder, in each way that there is.
fn link(file: Literal, name: Path) {
  match each("relative", "absolute", "by a linked folder", "hard") {
    "relative" => file_details.make_symlink("{file}", name)
    "absolute" => file_details.make_symlink("/here/{file}", name)
    "by a linked folder" => file_details.make_symlink("alias/{file}", name)
    else => file_details.make_hard_link("{file}", name)
  }
}

test "however the list is reached, a dish is back only once its writer has closed it" {
  Fs.write_file("today", "Soup")
  file_details.make_symlink(".", "alias")
  link("today", "latest")
  if each(false, true) { link("latest", "list") } else { link("today", "list") }
  var list = SoldOut.new()
  list.follow(2)
  expect list.clears_dishes(["Pie"])

  writer = io.open_to_write("today")
  writer.resize(0)
  list.follow(5)
  expect not list.clears_dishes(["Soup"])

  writer.close()
  list.follow(2)
  expect list.clears_dishes(["Soup"])
}

test "a list that was empty for a moment as the watcher started isn't trusted" {
  io.save("list", "")
  var list = SoldOut.new()
  list.follow(1)
  expect not list.clears_dishes(["Soup"])
}

test "the list is trusted in time for the first turn" { expect trust_wait <= admission.start_time }

test "a list that's open for writing as the watcher starts isn't trusted, and it says so once" {
  _writer = io.open_to_write("list")
  var list = SoldOut.new()
  list.follow(10)
  expect not list.clears_dishes(["Soup"])
  expect Log.lines == ["no dish is promoted while the sold-out list is open for writing"]
}

test "while the list can't be read, only slides with no dishes are cleared" {
  var list = following("Soup")
  match each("missing", "UTF-16 with a mark", "UTF-16", "zeros") {
    "missing" => io.remove("list")
    "UTF-16 with a mark" => io.save("list", [0xff, 0xfe, 'S', 0])
    "UTF-16" => io.save("list", ['S', 0, 'o', 0, 'u', 0, 'p', 0])
    else => io.save("list", [0, 0, 0, 0])
  }

  list.follow(10)
  expect not list.clears_dishes(["Salad"]) and list.clears_dishes([])
  expect Log.lines.size == 1

  io.save("list", "")
  list.follow(0)
  expect list.clears_dishes(["Salad"]) and not list.clears_dishes(["Soup"])
}

// Linux tells only root and a file's owner whether it's open for writing.
fn let_system_tell(can_tell: Bool) {
  Fs.user = 0
  file_details.chown("list", if can_tell { 1000 } else { 1001 }, none)
  Fs.user = 1000
  expect (io.is_open_for_writing("list") is not none) == can_tell
}

type Seconds = Int where 0 <= it <= 29

// The writer empties the list, holds it open, and then lists the dish again.
data Rewrite { can_tell_at_first: Bool, held: Seconds, changes_owner_at: Seconds, rest: Seconds }

test "no writer that takes under 30 seconds brings a dish back" (rewrites: [Rewrite; 3]) {
  var list = following("Soup")
  for rewrite in rewrites {
    let_system_tell(rewrite.can_tell_at_first)
    writer = io.open_to_write("list")
    writer.resize(0)
    list.follow(0)
    for second in 0..rewrite.held {
      if second == rewrite.changes_owner_at { let_system_tell(not rewrite.can_tell_at_first) }
      list.follow(1)
      expect not list.clears_dishes(["Soup"]) and list.clears_dishes(["Pie"])
    }

    writer.add("Soup")
    writer.close()
    list.follow(rewrite.rest)
  }
}

test "the 30 seconds begin again after the list has been unreadable, and are announced once" {
  var list = following("Soup")
  let_system_tell(false)
  writer = io.open_to_write("list")
  writer.resize(0)
  list.follow(20)
  writer.write_at(0, [0])
  list.follow(0)
  writer.resize(0)
  list.follow(29)
  expect not list.clears_dishes(["Soup"])
  list.follow(1)
  expect list.clears_dishes(["Soup"])
  expect Log.lines.count(line => line.contains("30 seconds")) == 1
}

test "once the system says that the list is closed, a dish is back in two seconds" {
  var list = following("Soup")
  io.save("list", "")
  let_system_tell(false)
  list.follow(10)
  let_system_tell(true)
  list.follow(1)
  expect not list.clears_dishes(["Soup"])
  list.follow(1)
  expect list.clears_dishes(["Soup"])
}
