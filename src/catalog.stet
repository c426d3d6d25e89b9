// Keeps track of which pairs the folder holds. Each look opens the folder again by its path, so it
// makes no difference whether files changed or the whole folder was replaced.
import file_details
import io
import system
import unix { FileInfo }
import ./admission { Familiarity, FolderState, Start, has_waited, may_skip_wait, settle_time }
import ./pairs { Flaw, Pair, Sighting }

// A look puts off the files that it hasn't read by then, so that a large update holds up no turn.
const reading_time = 250ms

// These change whenever their file does. Unlike the modification time, `changed` can't be set back.
data Details { device: Int, inode: Int, size: Int, changed: system.FileTime }

type Lookup = found(Details) | failed(system.FsError)

data Stamp { name: Text, kind: system.FileKind, lookup: Lookup }

type Reading = unread | flawed(Flaw) | complete(Pair)

// The files that have one name, which may or may not make a pair.
type Candidate {
  stamps: List<Stamp>,
  changed_at: MonotonicTime,
  reading: Reading = :unread,
  // Whether they've been read since they settled. An earlier reading may have missed a write that
  // came within the same tick of the disk's clock.
  is_settled: Bool = false,
  is_admitted: Bool = false,
  glimpse: Sighting? = none,  // of files that have settled with a flaw
}

pub type Catalog {
  path: Path,
  listing: List<Stamp> = [],
  changed_at: MonotonicTime = MonotonicTime.distant_past(),
  candidates: Map<Text, Candidate> = Map(),
  start: Start = :unlisted,
  trouble: system.FsError? = none,
  // Whether the last look put off some reading, so that the next should come soon.
  pub readonly is_behind: Bool = false,
}

pub fn Catalog.new(path: Path) -> Catalog { Catalog { path } }

// Returns the pairs that were admitted as of the last look, in the order of their files' names.
pub fn Catalog.admitted(self) -> List<Pair> {
  @candidates.filter_map((_, candidate) => {
    if candidate.is_admitted and candidate.reading is :complete(pair) { pair } else { none }
  })
}

// Unlike a list from `admitted`, this allows for any change that `fetch` has found since.
pub fn Catalog.admits(self, pair: Pair) -> Bool { @candidates.get(pair.name)?.is_admitted == true }

// Returns what can be seen of the files that aren't admitted. A note with no picture doesn't
// count, since that's what is left behind when a picture is renamed and given a new note.
pub fn Catalog.unfinished(self) -> List<Sighting> {
  @candidates.filter_map((name, candidate) => {
    if candidate.is_admitted or not pairs.has_picture(candidate.files()) { return none }
    if candidate.reading is :complete(pair) { return pair.sighting() }
    candidate.glimpse else Sighting { name }
  })
}

// Brings the catalog up to date. A folder that can't be read has no pairs.
pub fn Catalog.look(edit self, familiarity: fn(Pair) -> Familiarity) {
  folder = @read_folder() catch e { return @lose_folder(e) }
  @start = @start.after_look(folder)
  if @start is :over { @admit(folder, familiarity) }
}

// Lists the folder, and reads what has changed in it.
fn Catalog.read_folder(edit self) -> FolderState {
  folder = io.Folder.open_to_read(@path)
  listing = list_stamps(folder)
  now = Clock.monotonic()
  @trouble = none
  @update_listing(listing, now)
  @read_changes(folder, now)

  has_unread = @candidates.any((_, candidate) => candidate.reading is :unread)
  FolderState { now, changed_at: @changed_at, is_behind: @is_behind, has_unread }
}

fn Catalog.lose_folder(edit self, failure: io.Error) {
  if @trouble != failure.reason { Log.line("can't read the slides: {failure}") }
  @trouble = failure.reason
  @is_behind = false
  @start = @start.after_failed_look()
  @update_listing([], Clock.monotonic())
}

fn Catalog.admit(edit self, folder: FolderState, familiarity: fn(Pair) -> Familiarity) {
  for name, edit candidate in @candidates {
    :complete(pair) = candidate.reading else continue
    if candidate.is_admitted { continue }

    if has_waited(folder, candidate.is_settled, candidate.changed_at)
        or may_skip_wait(folder, familiarity(pair)) {
      candidate.is_admitted = true
      Log.line("{name}: admitted")
    }
  }
}

fn Catalog.read_changes(edit self, folder: io.Folder, now: MonotonicTime) {
  // Retries aren't timed, or a file that always fails slowly could keep the rest from being read.
  for name, edit candidate in @candidates {
    if candidate.needs_retry() { candidate.read(folder, name, now) }
  }

  deadline = Clock.monotonic() + reading_time
  @is_behind = false
  for name, edit candidate in @candidates {
    if not candidate.needs_reading(now) { continue }
    if Clock.monotonic() < deadline { candidate.read(folder, name, now) } else { @is_behind = true }
  }
}

// Fails only if the folder itself can't be listed.
fn list_stamps(folder: io.Folder) -> List<Stamp> {
  var stamps = folder.list_names().filter_map(name => stamp_of(folder, name))

  // The folder may still know that a file with no details is, say, only a subfolder.
  if stamps.any(stamp => stamp.kind is :unknown)
      and FileInfo.read_folder(folder.handle) is :ok(all) {
    kinds = Map.of(all, entry => (copy entry.name, entry.kind))
    for edit stamp in stamps {
      if stamp.kind is :unknown {
        stamp.kind = kinds.get(pairs.name_bytes(stamp.name)) else :unknown
      }
    }
  }

  stamps
}

fn stamp_of(folder: io.Folder, name: Str) -> Stamp? {
  found = file_details.metadata_in(folder, name) catch e {
    return Stamp { name, kind: :unknown, lookup: :failed(e.reason) }
  }

  file = try found
  details = Details {
    device: file.device,
    inode: file.inode,
    size: file.size,
    changed: file.changed,
  }

  Stamp { name, kind: file.kind, lookup: :found(details) }
}

// An error that comes or goes is no sign of an update, so it mustn't keep other pairs waiting.
fn shows_update(before: [Stamp], after: [Stamp]) -> Bool {
  if before.size != after.size { return true }
  for at, stamp in after {
    was = before[at]
    if was.name != stamp.name { return true }
    if was.lookup is :found(_) and stamp.lookup is :found(_) and was != stamp { return true }
  }

  false
}

// Without its details there's no telling when a file changes, so it counts as unreadable.
fn read_candidate(folder: io.Folder, name: Str, stamps: [Stamp]) -> Pair {
  for stamp in stamps {
    if stamp.lookup is :failed(reason) { fail Flaw.unreadable(reason) }
  }

  pairs.read(folder, name, stamps.map(stamp => stamp.name)).0
}

fn by_pair_name(listing: [Stamp]) -> Map<Text, List<Stamp>> {
  var groups = Map<Text, List<Stamp>>()
  for stamp in listing {
    // A link counts, so that the operator is told why its pair is held back.
    if stamp.kind is not :file | :link | :unknown { continue }
    if pairs.pair_name(stamp.name) is some(name) { groups.get_or_insert(name, []).push(stamp) }
  }

  groups
}

// Forgets all that's known about a candidate if any of its files has changed.
fn Catalog.update_listing(edit self, take listing: List<Stamp>, now: MonotonicTime) {
  if listing == @listing { return }

  var earlier = replace(edit @candidates, Map())
  for name, stamps in by_pair_name(listing) {
    @candidates[name] = if earlier.swap_remove(name) is some(candidate)
        and candidate.stamps == stamps {
      candidate
    } else {
      Candidate { stamps, changed_at: now }
    }
  }

  for name, _ in earlier { Log.line("{name}: gone") }
  if shows_update(@listing, listing) { @changed_at = now }
  @listing = listing
}

fn Candidate.files(self) -> List<Text> { @stamps.map(stamp => stamp.name) }

fn Candidate.needs_retry(self) -> Bool { @reading is :flawed(flaw) and flaw.may_pass() }

fn Candidate.needs_reading(self, now: MonotonicTime) -> Bool {
  @reading is :unread or (not @is_settled and now - @changed_at >= settle_time)
}

fn Candidate.read(edit self, folder: io.Folder, name: Str, now: MonotonicTime) {
  reading = Reading.complete(read_candidate(folder, name, @stamps)) catch flaw { :flawed(flaw) }
  is_same = reading == @reading
  is_settled = now - @changed_at >= settle_time

  // Most flaws are just an update in progress, so only those that last are logged.
  if is_settled and not (@is_settled and is_same) and reading is :flawed(flaw) {
    report_held_back(name, flaw)
    @glimpse = pairs.glimpse(folder, name, @files())
  }

  @reading = reading
  @is_settled = is_settled
  @is_admitted = @is_admitted and is_same
}

fn report_held_back(name: Str, flaw: Flaw) {
  Log.line("{name}: held back, because {system.unquoted_line(flaw.message())}")
}

pub data Survey { admitted: List<Pair> = [], has_held_back: Bool = false }

// Reads the folder once, as if its files had settled. Fails if it can't be listed.
pub fn survey(path: Path) -> Survey {
  folder = io.Folder.open_to_read(path)
  var found = Survey {}
  for name, stamps in by_pair_name(list_stamps(folder)) {
    pair = read_candidate(folder, name, stamps) catch flaw {
      report_held_back(name, flaw)
      found.has_held_back = true
      continue
    }

    found.admitted.push(pair)
  }

  found
}

// Reads an admitted pair's files again, and returns its picture if they haven't changed since.
pub fn Catalog.fetch(edit self, pair: Pair) -> List<u8>? {
  claim if result is some(picture) { pair.is_pictured_by(picture) }

  // It's refused exactly if the folder doesn't hold that same pair, complete, at this moment.
  claim (result is not none)
    == (last pairs.read(_, name, _) returned (fresh, _)
      and name == pair.name
      and fresh.note == pair.note
      and fresh.has_same_contents(pair))
  claim if (old @candidates).has(pair.name) { pairs.read called or io.Folder.open_to_read failed _ }

  edit candidate = @candidates.get(pair.name) else return none
  found = pairs.read(io.Folder.open_to_read(@path), pair.name, candidate.files()) catch _ { none }
  if found is some((fresh, picture)) and fresh.has_same_contents(pair) { return picture }

  // The next look finds out what happened.
  candidate = Candidate { stamps: candidate.stamps, changed_at: Clock.monotonic() }
  none
}
