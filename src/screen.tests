import io
import json
import system { FakeDisk }
import tasks
import ./samples { png, sample_pair }

with Fs, Disk, FileInfo, FileControl = FakeDisk.new()

fn Screen.show_sample(edit self, label: Str) {
  @keep_copy(sample_pair(label), png(label))
  @show(@prepare(sample_pair(label), Clock.now(), Clock.now() + 10s))
}

fn picture_on_screen() -> List<u8> {
  Fs.files["state/{json.decode<Showing>(io.read("state/now.json")).picture}"]
}

fn has_copy(label: Str) -> Bool { io.exists("state/pictures/{copy_name(sample_pair(label))}") }

test "now.json names a copy of the picture, until the screen is cleared" {
  var screen = Screen.open("state")
  screen.show_sample("a")
  expect picture_on_screen() == png("a")
  screen.clear()
  expect not io.exists("state/now.json") and has_copy("a")
}

test "a sweep spares the picture on screen, the one before it, and those of admitted slides" {
  var screen = Screen.open("state")
  for label in ["a", "b", "c", "d"] { screen.show_sample(label) }
  screen.sweep([sample_pair("a")])
  expect has_copy("a") and not has_copy("b") and has_copy("c") and has_copy("d")
}

test "renewing now.json changes what it says, and still spares the picture before" {
  var screen = Screen.open("state")
  for label in ["a", "b"] { screen.show_sample(label) }
  until = Clock.now() + 1m
  screen.renew(screen.prepare(sample_pair("b"), Clock.now(), until))
  screen.sweep([])
  expect json.decode<Showing>(io.read("state/now.json")).until == until
  expect picture_on_screen() == png("b") and has_copy("a")
}

// Plays some slides that are never admitted, so that each copy is swept as soon as it can be.
fn play_and_sweep() {
  var screen = Screen.open("state")
  for label in ["a", "b", "c"] {
    screen.show_sample(label)
    screen.sweep([])
  }
}

test "the screen removes nothing that it couldn't have made, however like a copy it's named" {
  digest = sample_pair("z").picture_digest
  stem = each("logo", ".logo", "2027", "cafe", digest, digest[1..], "{digest}00", "g{digest[1..]}")
  name = "{each(stem, stem.upper_ascii())}{each("", ".png", ".jpg", ".PNG", ".gif", ".png.bak")}"
  if name == "{digest}.png" or name == "{digest}.jpg" { return }

  path = "state/{each("", "pictures/")}{name}{each("", "/inside.png")}"
  Fs.write_file(path, "somebody's")
  play_and_sweep()
  expect Fs.files.get(path) == "somebody's".bytes
}

test "whatever a crash leaves of a copy is swept away" {
  Disk.power_loss_after = each(0..12)
  Screen.open("state").keep_copy(sample_pair("z"), png("z")) catch _ {}
  Disk.restart(each(0..4))
  Disk.power_loss_after = -1
  play_and_sweep()
  expect io.list_names("state/pictures")
    == [copy_name(sample_pair("b")), copy_name(sample_pair("c"))].sorted()
}

test "the last picture of an earlier run outlasts the first turn of the next" {
  var earlier = Screen.open("state")
  earlier.show_sample("a")

  var screen = Screen.open("state")
  expect not io.exists("state/now.json")
  screen.show_sample("b")
  screen.sweep([])
  expect has_copy("a")
  screen.show_sample("c")
  screen.sweep([])
  expect not has_copy("a")
}

test "a copy is written again only if it's damaged" {
  var screen = Screen.open("state")
  screen.show_sample("a")
  path: Path = "state/pictures/{copy_name(sample_pair("a"))}"
  before = io.stat(path)
  _ = tasks.sleep(1s)
  screen.show_sample("a")
  expect io.stat(path) == before

  io.save(path, png("a")[..50])
  screen.show_sample("a")
  expect picture_on_screen() == png("a")
}
