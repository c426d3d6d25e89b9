// A pair is a picture and a note with the same name, such as burger.png and burger.json.
import codec
import io
import sha256
import system
import unix { FileInfo }
import ./notes { Note }
import ./pictures

// Files are read whole, so this keeps a stray one from using up the kiosk's memory.
const max_file_bytes = 256 << 20

// Both files are complete. Only this module can make one.
pub type Pair {
  pub readonly name: Text,
  pub readonly note: Note,
  pub readonly format: pictures.Format,
  pub readonly picture_digest: Text,
  pub readonly note_digest: Text,
  // Identifies the note's file on the disk, and stays the same when that's renamed.
  pub readonly note_file: Text,
}

pub Pair is Equal

// What names are ordered by. A name that isn't UTF-8 has escapes, which would sort elsewhere.
pub fn name_bytes(name: Str) -> List<u8> { system.raw_name_bytes(name) }

// Whether this is the pair's own picture, and whole.
pub fn Pair.is_pictured_by(self, picture: [u8]) -> Bool {
  @picture_digest == digest(picture) and pictures.whole_format(picture) == @format
}

pub fn Pair.has_same_contents(self, other: Pair) -> Bool {
  @picture_digest == other.picture_digest
    and @note_digest == other.note_digest
    and @format == other.format
    and @note == other.note
}

// What there is to recognize a pair's slide by. If it's unfinished, whatever can't be told is
// none.
pub data Sighting {
  name: Text,
  id: Text? = none,
  picture_digest: Text? = none,
  note_digest: Text? = none,
  note_file: Text? = none,
}

pub fn Pair.sighting(self) -> Sighting {
  Sighting {
    name: @name,
    id: @note.id,
    picture_digest: @picture_digest,
    note_digest: @note_digest,
    note_file: @note_file,
  }
}

// Why some files don't make a pair.
pub type Flaw =
  | no_note
  | no_picture
  | too_many_files
  | being_written
  | unreadable(system.FsError)
  | bad_note(Text)
  | bad_picture
  | other_picture

pub fn Flaw.message(self) -> Text {
  match self {
    :no_note => "it has no note"
    :no_picture => "it has no picture"
    :too_many_files => "it has more than one picture or note"
    :being_written => "it's still being written"
    :unreadable(reason) => "it can't be read: {reason}"
    :bad_note(why) => "its note is incomplete or wrong: {why}"
    :bad_picture => "its picture isn't a whole PNG or JPEG"
    :other_picture => "its note is for another picture"
  }
}

// Returns whether the flaw may go away with no change to the files.
pub fn Flaw.may_pass(self) -> Bool { self is :being_written | :unreadable(_) }

type Role = picture | note

fn role_of(file: Str) -> Role? {
  match (try file.cut_last('.').1).lower_ascii() {
    "png" | "jpg" | "jpeg" => :picture
    "json" => :note
    else => none
  }
}

// Returns the name of the pair that a file is part of, if any. Programs that copy files hide them
// behind a leading dot until they're done.
pub fn pair_name(file: Str) -> Str? {
  if file.starts_with(".") or role_of(file) is none { return none }
  file.cut_last('.').0
}

pub fn has_picture(files: [Text]) -> Bool { files.any(file => role_of(file) == :picture) }

fn digest(contents: [u8]) -> Text { codec.hex(sha256.sha256(contents)) }

// Makes a pair from the contents of its files, or fails with a Flaw.
pub fn Pair.of(name: Str, picture: [u8], note_contents: [u8], note_file: Str = "") -> Pair {
  claim if succeeds { result.name == name and result.is_pictured_by(picture) }
  claim if succeeds {
    notes.parse(note_contents) == result.note and result.note_digest == digest(note_contents)
  }

  // A note that names its picture is paired with no other.
  claim if succeeds and result.note.picture_sha256 is some(wanted) {
    wanted.lower_ascii() == digest(picture)
  }

  note = notes.parse(note_contents) catch e { fail Flaw.bad_note("{e}") }
  format = pictures.whole_format(picture) else fail Flaw.bad_picture
  picture_digest = digest(picture)
  if note.picture_sha256 is some(wanted) and wanted.lower_ascii() != picture_digest {
    fail Flaw.other_picture
  }

  Pair { name, note, format, picture_digest, note_digest: digest(note_contents), note_file }
}

// Reads the pair that these files make, and returns it with its picture. Fails with a Flaw.
pub fn read(folder: io.Folder, name: Str, files: [Text]) -> (Pair, List<u8>) {
  claim if succeeds { result.0.name == name and result.0.is_pictured_by(result.1) }

  // Linux has been asked about each file, and hasn't said that it's open for writing.
  claim before io.Folder.read(_, file, _) {
    any io.Folder.is_open_for_writing(_, asked) returned answer { asked == file and answer != true }
  }

  picture_file = files.first_where(file => role_of(file) == :picture) else fail Flaw.no_picture
  note_file = files.first_where(file => role_of(file) == :note) else fail Flaw.no_note
  if files.size > 2 { fail Flaw.too_many_files }

  read_pair(folder, name, picture_file, note_file) catch io.Error(e) {
    fail Flaw.unreadable(e.reason)
  }
}

fn read_pair(folder: io.Folder, name: Str, picture_file: Str, note_file: Str) -> (Pair, List<u8>) {
  // Linux can't always tell, so the catalog also waits for the files to stop changing.
  for file in [picture_file, note_file] {
    if folder.is_open_for_writing(file) == true { fail Flaw.being_written }
  }

  note = folder.read(note_file, max_file_bytes)
  picture = folder.read(picture_file, max_file_bytes)
  (Pair.of(name, picture, note, identity_of(folder, note_file)), picture)
}

// A removed file's inode is soon used again, so it takes the time to tell the two apart. An archive
// brings its own modification times, so they're only for a disk that keeps no time of creation.
fn identity_of(folder: io.Folder, name: Str) -> Text {
  file = folder.open(name)
  stat = file.stat()
  if FileInfo.id_of(file.handle) is :ok(id) and id.created is some(created) {
    return "{stat.inode} {created}"
  }

  "{stat.inode} {stat.modified}"
}

// Finds out what it can about files that don't make a pair. `read` has already said what's wrong
// with them, so here a file that can't be read just tells nothing.
pub fn glimpse(folder: io.Folder, name: Str, files: [Text]) -> Sighting {
  var sighting = Sighting { name }
  if files.filter(file => role_of(file) == :picture) is [file] {
    picture = folder.read(file, max_file_bytes) catch _ { [] }
    if pictures.whole_format(picture) is not none { sighting.picture_digest = digest(picture) }
  }

  if files.filter(file => role_of(file) == :note) is [file] {
    contents = folder.read(file, max_file_bytes) catch _ { return sighting }
    sighting.id = notes.parse(contents).id catch _ { none }
    sighting.note_digest = digest(contents)
    sighting.note_file = identity_of(folder, file) catch _ { none }
  }

  sighting
}
