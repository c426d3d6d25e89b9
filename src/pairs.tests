import file_details
import io
import system { FakeDisk }
import ./samples { note, png }

with Fs, Disk, FileInfo, FileControl = FakeDisk.new()

fn read_files(files: [(Text, List<u8>)]) -> Pair {
  io.make_folders("slides")
  for (name, contents) in files { io.save("slides/{name}", contents) }
  folder = io.Folder.open_to_read("slides")
  read(folder, "a", folder.list_names()).0
}

fn picture_file(name: Str = "a.png") -> (Text, List<u8>) { (name, png("a")) }
fn note_file(text: Str = note()) -> (Text, List<u8>) { ("a.json", text.bytes) }

test "only pictures and notes that aren't hidden belong to pairs" {
  expect pair_name(each("a.b.png", "a.b.JPG", "a.b.jpeg", "a.b.json")) == "a.b"
  expect pair_name(each("png", ".png", ".a.png", "a.png.part", "a.png~", "a.txt")) is none
}

test "a picture and a note make a pair" {
  pair = read_files([picture_file(), note_file(note(3, ["Soup"]))])
  expect pair.name == "a" and pair.format == :png and pair.note.dishes == ["Soup"]
}

test "a picture needs a note" { expect read_files([picture_file()]) fails Flaw.no_note }
test "a note needs a picture" { expect read_files([note_file()]) fails Flaw.no_picture }

test "a note can't have two pictures" {
  expect read_files([picture_file(), picture_file("a.jpg"), note_file()]) fails Flaw.too_many_files
}

test "both files have to be whole" {
  expect Pair.of("a", png("a")[..100], note()) fails Flaw.bad_picture
  expect Pair.of("a", png("a"), note()[..10]) fails Flaw.bad_note(_)
}

test "a note that names its picture is paired with no other" {
  tied = note(more: "\"picture_sha256\": \"{digest(png("new")).upper_ascii()}\"")
  expect Pair.of("a", png("old"), tied) fails Flaw.other_picture
  expect Pair.of("a", png("new"), tied).name == "a"
}

test "a file that's open for writing isn't complete, however it looks" {
  _ = read_files([picture_file(), note_file()])
  _writer = io.open_to_write("slides/{each("a.png", "a.json")}")
  expect read_files([]) fails Flaw.being_written
}

test "a link isn't followed out of the folder" {
  io.save("private.png", png("private"))
  io.make_folders("slides")
  file_details.make_symlink("../private.png", "slides/a.png")
  expect read_files([note_file()]) fails Flaw.unreadable(:link)
}
