// What the player sees. now.json names the picture to show, and is missing if there's none. That
// picture is a copy in pictures/, so nothing that happens to the slides' folder can touch it.
import file_trees
import io
import json { Json }
import ./pairs { Pair }
import ./pictures { Format }

// The contents of now.json.
pub data Showing {
  name: Text,
  picture: Text,  // relative to the folder that now.json is in
  started: Moment,
  // A newer now.json normally comes before this. If none has, the watcher has stopped, and nobody
  // is following the sold-out list, so the player should take the picture down.
  until: Moment,
}

pub Showing is Json { name as "slide" }

// How long a player may take to open a picture after it has read now.json.
pub const opening_time = 2s

pub type Screen {
  folder: Path,
  on_screen: Text? = none,
  // A player that read now.json just before it changed may be about to open this.
  previous: Text? = none,
  retired_at: MonotonicTime,  // when that came off the screen, or else when this run began
}

// Clears the screen, in case an earlier run was killed.
pub fn Screen.open(folder: Path) -> Screen {
  var screen = Screen { folder, retired_at: Clock.monotonic() }
  screen.clear()
  screen
}

// A copy is named after its contents, so a new version of a pair never overwrites an old one.
fn copy_name(pair: Pair) -> Text { "{pair.picture_digest}.{pair.format.name}" }

const hex_digits = ascii_set("0123456789abcdef")

// Whether a file in pictures/ is a copy, or what a crash has left of one. Others may be there too.
fn is_copy(name: Str) -> Bool {
  if file_trees.is_unfinished(name) { return true }
  (digest, some(extension)) = name.cut('.') else return false
  digest.size == 64
    and digest.bytes.all(c => hex_digits.has(c))
    and Format.from_name(extension) is not none
}

fn Screen.now(self) -> Path { "{@folder}/now.json" }
fn Screen.draft(self) -> Path { "{@folder}/.next.json" }
fn Screen.copies(self) -> Path { "{@folder}/pictures" }
fn Screen.copy_path(self, name: Str) -> Path { "{@folder}/pictures/{name}" }

// Makes sure that pictures/ has the pair's picture. It's synced before the player can find it, so
// that it never finds part of one after a power cut. A good copy isn't written again, which spares
// the kiosk's flash memory.
pub fn Screen.keep_copy(self, pair: Pair, picture: [u8]) {
  proved require pair.is_pictured_by(picture)

  // The copy holds the picture.
  claim if succeeds {
    (any io.save(path, saved, durable) returned _ {
      path == @copy_path(copy_name(pair)) and saved == picture and durable
    })
      or any io.read(path, _) returned found {
        path == @copy_path(copy_name(pair)) and found == picture
      }
  }

  // Nothing else is written, and a copy's name is never used for another picture.
  claim before io.save(path, saved, _) {
    path == @copy_path("{pair.picture_digest}.{pair.format.name}") and saved == picture
  }

  claim never uses files except [files.read, io.save, io.make_folders]

  path = @copy_path(copy_name(pair))
  existing = io.read(path) catch io.Error { reason: :missing, .. } { none }
  if existing is some(contents) and contents == picture { return }
  io.make_folders(@copies())
  io.save(path, picture)
}

// A turn whose files are on the disk, where the player doesn't look yet.
pub unique type Prepared { pub readonly copy_name: Text }

// Writes and syncs the next now.json, for a pair whose picture has been copied.
pub fn Screen.prepare(self, pair: Pair, started: Moment, until: Moment) -> Prepared {
  // The draft of now.json names the pair and its copy.
  claim if succeeds {
    last io.save(path, text, _) returned _
      and path == @draft()
      and text
        == "{json.encode(Showing { name: pair.name, picture: "pictures/{result.copy_name}", started, until })}\n".bytes
  }

  claim if succeeds {
    result.copy_name == "{pair.picture_digest}.{pair.format.name}"
  }

  // Nothing else is written.
  claim before io.save(path, _, _) { path == @draft() }
  claim never uses files except [io.save, io.sync]

  name = copy_name(pair)
  showing = Showing { name: pair.name, picture: "pictures/{name}", started, until }
  io.save(@draft(), "{json.encode(showing)}\n", durable: false)
  io.sync(@draft())
  Prepared { copy_name: name }
}

pub fn Screen.show(edit self, take prepared: Prepared) {
  claim if succeeds {
    @on_screen == old prepared.copy_name and io.rename returned _
  }

  claim if succeeds and old @on_screen is not none { @previous == old @on_screen }
  claim before io.rename(from, to, _) { from == (old self).draft() and to == (old self).now() }
  claim never uses files except [io.rename]

  io.rename(@draft(), @now(), durable: false)
  @retire_picture()
  @on_screen = prepared.copy_name
}

// Replaces now.json by a draft for the picture that's up. The one before it stays the one before.
pub fn Screen.renew(self, take prepared: Prepared) {
  require @on_screen == prepared.copy_name
  claim if succeeds { io.rename returned _ }
  claim before io.rename(from, to, _) { from == @draft() and to == @now() }
  claim never uses files except [io.rename]

  io.rename(@draft(), @now(), durable: false)
}

pub fn Screen.clear(edit self) {
  claim if succeeds {
    io.remove returned _ and @last_shown() == (old self).last_shown()
  }

  claim before io.remove(path, _) { path == (old self).now() }
  claim never uses files except [io.remove]

  io.remove(@now(), durable: false)
  @retire_picture()
}

fn Screen.retire_picture(edit self) {
  if @on_screen.take() is some(name) {
    @previous = name
    @retired_at = Clock.monotonic()
  }
}

// The copy that was shown last, whether or not it's still on the screen.
pub spec fn Screen.last_shown(self) -> Text? { @on_screen else @previous }

pub spec fn Screen.is_blank(self) -> Bool { @on_screen is none }

pub spec fn was_shown_last(copy_name: Str) -> Bool {
  last Screen.show(_, prepared) returned _ and prepared.copy_name == copy_name
}

// Whether now.json has been removed since it was last written.
pub spec fn has_been_cleared() -> Bool {
  after Screen.show returned _ { Screen.clear returned _ }
}

// Whether the screen's record of its last copy has changed just as now.json has.
pub spec fn follows_the_screen(before: Screen, after: Screen) -> Bool {
  if Screen.show returned _ {
    not after.is_blank() and after.last_shown() is some(name) and was_shown_last(name)
  } else {
    Screen.show never called
      and after.last_shown() == before.last_shown()
      and if after.is_blank() { before.is_blank() or Screen.clear returned _ }
  }
}

// Whether now.json doesn't name this copy, given how the screen was at first.
pub spec fn is_off_the_screen(before: Screen, name: Str) -> Bool {
  if Screen.show returned _ {
    not was_shown_last(name)
  } else {
    Screen.show never called
      and (before.last_shown() != name or before.is_blank() or Screen.clear returned _)
  }
}

// Removes the copies that are no longer needed. It goes on past any that it can't remove, and then
// fails.
pub fn Screen.sweep(self, needed: [Pair], is_short_of_room: Bool = false) {
  claim before Screen.remove_copy(_, name) { @on_screen != name }
  claim before Screen.remove_copy(_, name) {
    @previous != name
      or (is_short_of_room and last Clock.monotonic returned now and now - @retired_at >= 2s)
  }

  claim never uses files except [files.read, Screen.remove_copy]

  // The previous picture normally stays through the next turn, but that may be waiting for its
  // room.
  spares_previous = not is_short_of_room or Clock.monotonic() - @retired_at < opening_time

  // Until there's been a previous picture, any copy could be the last one of an earlier run.
  if spares_previous and @previous is none { return }

  wanted = Set.of(needed.map(copy_name))
  names = io.list_names(@copies()) catch io.Error { reason: :missing, .. } { [] }
  var failure: io.Error? = none
  for name in names.filter(name => is_copy(name)) {
    if @on_screen == name or (spares_previous and @previous == name) or wanted.has(name) {
      continue
    }

    @remove_copy(name) catch e { failure = e }
  }

  if failure is some(e) { fail e }
}

fn Screen.remove_copy(self, name: Str) {
  claim before io.remove(path, _) { path == @copy_path(name) and io.sync(@folder) returned _ }
  claim never uses files except [files.read, io.sync, io.remove]

  // A folder is somebody else's, whatever it's named.
  if io.stat(@copy_path(name))?.kind == :folder { return }

  // A power cut mustn't bring back a now.json that names this copy.
  io.sync(@folder)
  io.remove(@copy_path(name), durable: false)
}
