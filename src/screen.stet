// What the player sees. now.json names the picture to show, and is missing if there's none. That
// picture is a copy in pictures/, so nothing that happens to the slides' folder can touch it.
import io
import json { Json }
import ./slides { Slide }

// The contents of now.json.
pub data Showing {
  slide: Text,
  picture: Text,  // relative to the folder that now.json is in
  started: Moment,
  // A newer now.json normally comes before this. If none has, the watcher has stopped, and nobody
  // is following the sold-out list, so the player should take the picture down.
  until: Moment,
}

pub Showing is Json

pub type Screen {
  folder: Path,
  on_screen: Text? = none,
  // A player that read now.json just before it changed may be about to open this.
  previous: Text? = none,
}

// Clears the screen, in case an earlier run was killed.
pub fn Screen.open(folder: Path) -> Screen {
  var screen = Screen { folder }
  screen.clear()
  screen
}

// A copy is named after its contents, so a new version of a slide never overwrites an old one.
fn copy_name(slide: Slide) -> Text { "{slide.picture_digest}.{slide.format.name}" }

fn Screen.copies(self) -> Path { "{@folder}/pictures" }

// Nothing here is synced. After a power cut, now.json is cleared and each copy is checked before
// it's used.
pub fn Screen.show(edit self, slide: Slide, picture: [u8], started: Moment, until: Moment) {
  claim before publish(_, _) { keep_copy returned _ }
  claim if succeeds { @on_screen == copy_name(slide) }

  name = copy_name(slide)
  keep_copy(@copies(), name, picture)
  publish(@folder, Showing { slide: slide.name, picture: "pictures/{name}", started, until })
  @previous = replace(edit @on_screen, name)
}

// A good copy isn't written again, which spares the kiosk's flash memory.
fn keep_copy(copies: Path, name: Str, picture: [u8]) {
  existing = io.read("{copies}/{name}") catch io.Error { reason: :missing, .. } { [] }
  if existing == picture { return }
  io.make_folders(copies, durable: false)
  io.save("{copies}/{name}", picture, durable: false)
}

fn publish(folder: Path, showing: Showing) {
  io.save("{folder}/now.json", "{json.encode(showing)}\n", durable: false)
}

pub fn Screen.clear(edit self) {
  io.remove("{@folder}/now.json", durable: false)
  if @on_screen.take() is some(name) { @previous = name }
}

// Removes the copies that are no longer needed.
pub fn Screen.sweep(self, admitted: [Slide]) {
  claim before remove_copy(_, name) { @on_screen != name and @previous != name }
  claim never uses files except [files.read, remove_copy]

  // Until there's been a previous picture, any copy could be the last one of an earlier run.
  if @previous is none { return }

  wanted = Set.of(admitted.map(copy_name))
  names = io.list_names(@copies()) catch io.Error { reason: :missing, .. } { [] }
  for name in names {
    if @on_screen != name and @previous != name and not wanted.has(name) {
      remove_copy(@copies(), name)
    }
  }
}

fn remove_copy(copies: Path, name: Str) { io.remove("{copies}/{name}", durable: false) }
