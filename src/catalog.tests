import file_details
import io
import system { FakeDisk, FakeLog }
import tasks
import ./samples { note, png }

with Fs, Disk, FileInfo, FileControl = FakeDisk.new(), Log = FakeLog.new()

fn add_pair(name: Str, folder: Str = "slides") {
  Fs.write_file("{folder}/{name}.png", png(name))
  Fs.write_file("{folder}/{name}.json", note())
}

// Looks now and after each second, and returns the names of the pairs that are then admitted.
fn Catalog.names_after(edit self, seconds: Int) -> Text {
  @look(_ => :unknown)
  for _ in 0..seconds {
    _ = tasks.sleep(1s)
    @look(_ => :unknown)
  }

  @admitted().map(pair => pair.name).join(" ")
}

fn catalog_of(names: [Str]) -> Catalog {
  for name in names { add_pair(name) }
  var catalog = Catalog.new("slides")
  expect catalog.names_after(2) == names.join(" ")
  catalog
}

test "a pair is admitted once it has stayed the same for two seconds" {
  add_pair("a")
  var catalog = Catalog.new("slides")
  expect catalog.names_after(1) == ""
  expect catalog.names_after(1) == "a"
}

test "a slide leaves as soon as one of its files goes or changes" {
  var catalog = catalog_of(["a", "b", "c"])
  io.remove("slides/a.json")
  io.save("slides/b.png", png("another"))
  expect catalog.names_after(0) == "c"
  expect catalog.names_after(2) == "b c"
}

test "a subfolder that's named like a picture doesn't hold a slide back" {
  Fs.write_file("slides/a.jpg/draft.txt", "")
  _ = catalog_of(["a"])
}

test "what isn't a file or a link makes no difference, whatever it's named" {
  var catalog = catalog_of(["a"])
  path: Path = "slides/{each("a", "b")}{each("", ".jpg", ".jpeg", ".PNG", ".JSON", ".txt")}"
  if each(false, true) { io.make_folders(path) } else { file_details.make_pipe(path, 0o644) }
  expect catalog.names_after(5) == "a" and catalog.unfinished().is_empty()
  expect Log.lines == [`"a": admitted`]
}

test "a flaw that lasts is logged once" {
  Fs.write_file("slides/a.png", png("a"))
  var catalog = Catalog.new("slides")
  expect catalog.names_after(10) == ""
  expect Log.lines == [`"a": held back, because it has no note`]
}

test "a file that stays open is admitted when it's closed" {
  add_pair("a")
  writer = io.open_to_write("slides/a.png")
  var catalog = Catalog.new("slides")
  expect catalog.names_after(60) == ""
  writer.close()
  expect catalog.names_after(0) == "a"
}

test "the folder may be missing, and may be replaced" {
  var catalog = catalog_of(["a"])
  add_pair("b", "next")
  io.rename("slides", "old")
  expect catalog.names_after(5) == ""
  expect Log.lines.count(line => line.starts_with("can't read the slides")) == 1
  io.rename("next", "slides")
  expect catalog.names_after(2) == "b"
}

test "a new pair waits for the rest of an update, but not forever" {
  var catalog = catalog_of(["a"])
  add_pair("b")
  for second in 1..=30 {
    Fs.write_file("slides/.upload", "x".repeat(second))
    expect catalog.names_after(1) == if second < 30 { "a" } else { "a b" }
  }
}

test "a known pair waits for a start, but not for a folder that keeps changing" {
  add_pair("a")
  var catalog = Catalog.new("slides")
  for second in 0..=2 {
    Fs.write_file("slides/.upload", "x".repeat(second))
    catalog.look(_ => :only_edition)
    expect catalog.admitted().is_empty() == (second < 2)
    _ = tasks.sleep(1s)
  }
}

test "a slide that changed after the look can't be fetched" {
  var catalog = catalog_of(["a"])
  pair = copy catalog.admitted()[0]
  expect catalog.fetch(pair) == png("a")
  match each("new picture", "new note", "folder gone") {
    "new picture" => io.save("slides/a.png", png("another"))
    "new note" => io.save("slides/a.json", note(1, ["Soup"]))
    else => io.remove_tree("slides")
  }

  expect catalog.fetch(pair) is none and catalog.admitted().is_empty()
}
