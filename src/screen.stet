// What the player sees. now.json names the picture to show, and is missing if there's none. That
// picture is a copy in pictures/, so nothing that happens to the slides' folder can touch it.
import io
import json { Json }
import ./slides { Slide }

// The contents of now.json.
pub data Showing {
  slide: Text,
  picture: Text,  // relative to the folder that now.json is in
  started: Moment,
  // A newer now.json normally comes before this. If none has, the watcher has stopped, and nobody
  // is following the sold-out list, so the player should take the picture down.
  until: Moment,
}

pub Showing is Json

pub type Screen {
  folder: Path,
  on_screen: Text? = none,
  // A player that read now.json just before it changed may be about to open this.
  previous: Text? = none,
}

// Clears the screen, in case an earlier run was killed.
pub fn Screen.open(folder: Path) -> Screen {
  var screen = Screen { folder }
  screen.clear()
  screen
}

// A copy is named after its contents, so a new version of a slide never overwrites an old one.
fn copy_name(slide: Slide) -> Text { "{slide.picture_digest}.{slide.format.name}" }

fn Screen.now(self) -> Path { "{@folder}/now.json" }
fn Screen.draft(self) -> Path { "{@folder}/.next.json" }
fn Screen.copies(self) -> Path { "{@folder}/pictures" }

// A turn whose files are on the disk, where the player doesn't look yet.
pub unique type Prepared { copy_name: Text }

// Does the slow part of showing a slide. Both files are synced before the player can find them, so
// that it never finds part of one after a power cut.
pub fn Screen.prepare(
  self,
  slide: Slide,
  picture: [u8],
  started: Moment,
  until: Moment,
) -> Prepared {
  name = copy_name(slide)
  keep_copy(@copies(), name, picture)

  showing = Showing { slide: slide.name, picture: "pictures/{name}", started, until }
  io.save(@draft(), "{json.encode(showing)}\n", durable: false)
  io.sync(@draft())
  Prepared { copy_name: name }
}

// A good copy isn't written again, which spares the kiosk's flash memory.
fn keep_copy(copies: Path, name: Str, picture: [u8]) {
  existing = io.read("{copies}/{name}") catch io.Error { reason: :missing, .. } { [] }
  if existing == picture { return }
  io.make_folders(copies)
  io.save("{copies}/{name}", picture)
}

pub fn Screen.show(edit self, take prepared: Prepared) {
  claim if succeeds { @on_screen == old prepared.copy_name }

  io.rename(@draft(), @now(), durable: false)
  @retire_picture()
  @on_screen = prepared.copy_name
}

pub fn Screen.clear(edit self) {
  io.remove(@now(), durable: false)
  @retire_picture()
}

fn Screen.retire_picture(edit self) {
  if @on_screen.take() is some(name) { @previous = name }
}

// Removes the copies that are no longer needed.
pub fn Screen.sweep(self, admitted: [Slide]) {
  claim before Screen.remove_copy(_, name) { @on_screen != name and @previous != name }
  claim never uses files except [files.read, Screen.remove_copy]

  // Until there's been a previous picture, any copy could be the last one of an earlier run.
  if @previous is none { return }

  wanted = Set.of(admitted.map(copy_name))
  names = io.list_names(@copies()) catch io.Error { reason: :missing, .. } { [] }
  for name in names {
    if @on_screen != name and @previous != name and not wanted.has(name) { @remove_copy(name) }
  }
}

fn Screen.remove_copy(self, name: Str) {
  // A power cut mustn't bring back a now.json that names this copy.
  io.sync(@folder)
  io.remove("{@copies()}/{name}", durable: false)
}
