// Follows the sold-out list, which is a text file with a dish on each line.
//
// Whoever rewrites the file may leave it empty or half written for a moment. So a dish is sold out
// as soon as it's listed, but is back only once it has stayed off the list for a while.
import file_details
import io
import system
import ./dishes { DishKey }
import ./notes { Note }
import ./pairs { Pair }

// How long the list has to have been closed, and without a dish, before that's back.
const closed_wait = 2s

// How long a dish has to stay off a list that, for all the system will say, is still being written.
const unchecked_wait = 30s

// How long the list has to have been whole, after a start, before any dish is promoted. It's no
// longer than the first turn waits anyway, so that slides with dishes can enter that turn.
const trust_wait = 2s

type Lines = Map<DishKey, Text>

// What one look at the file found.
type Reading =
  | closed(Lines)
  | unchecked(Lines)  // the system won't say whether it's open for writing
  | being_written(Lines)
  | unreadable

pub type SoldOut {
  dishes: Set<DishKey> = Set(),
  // When the list stopped naming each of those dishes that it no longer has.
  taken_off: Map<DishKey, MonotonicTime> = Map(),
  whole_since: MonotonicTime? = none,  // closed or unchecked
  closed_since: MonotonicTime? = none,
  // Until the list has been followed for a while, there's no knowing what it had a moment ago.
  is_trusted: Bool = false,
  is_readable: Bool = false,
  lines: Lines = Map(),             // of the last whole list
  looked_up: Set<DishKey> = Set(),  // those of its dishes that have been looked for in the notes
  complaint: Text? = none,          // the last one that was logged, if it still stands
  has_announced_longer_wait: Bool = false,
}

pub fn SoldOut.new() -> SoldOut { SoldOut {} }

// Returns whether the note features a dish that's sold out.
pub fn SoldOut.rules_out(self, note: Note) -> Bool {
  claim result == any dish in note.dishes { @dishes.has(dishes.key(dish)) }

  note.dishes.any(dish => @dishes.has(dishes.key(dish)))
}

// Returns whether every dish that the note features is known to be on sale.
pub fn SoldOut.clears(self, note: Note) -> Bool {
  claim if result {
    every dish in note.dishes { not @dishes.has(dishes.key(dish)) }
  }

  claim if not @is_readable { result == note.dishes.is_empty() }

  // Once the list is trusted, nothing else holds a slide back.
  claim if @is_readable and @is_trusted { result == not @rules_out(note) }

  note.dishes.is_empty() or (@is_readable and @is_trusted and not @rules_out(note))
}

pub fn SoldOut.look(edit self, path: Path) {
  // Either no dish is promoted, or the file has just been read and every line of it is sold out.
  claim if @is_readable {
    last file_details.open_regular_file(opened) returned _ and opened == path
  }

  claim if @is_readable {
    last io.File.read_all returned contents
      and contents.utf8() is some(text)
      and every dish: DishKey {
        if dishes.lists(text.char_list(), dish) { @dishes.has(dish) }
      }
  }

  // No dish is back in under 30 seconds, unless Linux has just said that nobody is writing the
  // list.
  claim every dish in old @dishes {
    @dishes.has(dish)
      or last io.is_open_for_writing returned some(false)
      or ((old @taken_off).get(dish) is some(since)
        and last Clock.monotonic returned now
        and now - since >= 30s)
  }

  var complaint: Text? = none
  reading = read(path) catch e {
    complaint = "can't be read: {e.unquoted()}"
    :unreadable
  }

  @update(reading, Clock.monotonic())
  if reading is :closed(lines) | :unchecked(lines) { @lines = lines }

  if reading is :unchecked(_) and not @has_announced_longer_wait {
    Log.line(
      "the system won't say whether the sold-out list is open for writing, so a dish is back only after 30 seconds off it"
    )
    @has_announced_longer_wait = true
  }

  if reading is :being_written(_) and not @is_trusted { complaint = "is open for writing" }
  if complaint != @complaint and complaint is some(why) {
    Log.line("no dish is promoted while the sold-out list {system.unquoted_line(why)}")
  }

  @complaint = complaint
}

// No way of comparing names catches every misspelling, so this says which new lines matched
// nothing.
pub fn SoldOut.report_unknown_dishes(edit self, admitted: [Pair]) {
  @looked_up.retain(dish => @lines.has(dish))
  if @looked_up.size == @lines.size { return }

  featured = Set.of(admitted.flat_map(pair => pair.note.dishes.map(dish => dishes.key(dish))))
  for dish, line in @lines {
    if @looked_up.add(dish) and not featured.has(dish) {
      Log.line("{line} is listed as sold out, but no slide features a dish of that name")
    }
  }
}

// Linux can't tell for a link, so this asks about the file that it leads to. That's the one that
// the operator named, and the limits allow no other.
fn is_open_for_writing(path: Path) -> Bool? {
  io.is_open_for_writing(system.any_path(io.real_path(path)))
}

fn read(path: Path) -> Reading {
  is_open = is_open_for_writing(path)
  contents = file_details.open_regular_file(path).read_all()
  text = contents.utf8() else fail io.error(path, :not_utf8)

  // This is UTF-16, or what a power cut has left of a list, and would pass for a shorter one.
  if contents.has(0) { fail io.error(path, :not_utf8) }

  listed = dishes.parse_list(text.char_list())
  match is_open {
    some(true) => :being_written(listed)
    some(false) => :closed(listed)
    none => :unchecked(listed)
  }
}

// How long a dish has to have been off the list: two seconds if the system has said for that long
// that the list is closed, and otherwise thirty.
spec fn required_wait(
  reading: Reading,
  closed_since: MonotonicTime?,
  now: MonotonicTime,
) -> Duration {
  if reading is :closed(_) and closed_since is some(since) and now - since >= 2s { 2s } else { 30s }
}

fn SoldOut.update(edit self, reading: Reading, now: MonotonicTime) {
  // A dish that's listed is sold out at once.
  claim if reading is :closed(listed) | :unchecked(listed) | :being_written(listed) {
    every dish, _ in listed { @dishes.has(dish) }
  }

  // A list that's missing or unfinished brings no dish back.
  claim if reading is :being_written(_) | :unreadable {
    every dish in old @dishes { @dishes.has(dish) }
  }

  // A dish stays sold out only while the list has named it within the wait.
  spec wait = required_wait(reading, old @closed_since, now)
  claim if reading is :closed(listed) | :unchecked(listed) {
    every dish in @dishes {
      listed.has(dish)
        or ((old @dishes).has(dish) and now - ((old @taken_off).get(dish) else now) < wait)
    }
  }

  // It's back only once a whole list has been without it for that long.
  claim every dish in old @dishes {
    @dishes.has(dish) or ((old @taken_off).get(dish) is some(since) and now - since >= wait)
  }

  claim every dish, since in @taken_off {
    reading is :closed(listed) | :unchecked(listed)
      and not listed.has(dish)
      and since == ((old @taken_off).get(dish) else now)
  }

  claim @closed_since == if reading is :closed(_) { old @closed_since else now } else { none }
  claim @is_readable == (reading is not :unreadable)

  @is_readable = reading is not :unreadable
  @closed_since = if reading is :closed(_) { @closed_since else now } else { none }
  if reading is :closed(listed) | :unchecked(listed) {
    return @replace_list(Set.of(listed.keys()), now)
  }

  if reading is :being_written(listed) { @dishes.extend(listed.keys()) }
  @taken_off.clear()
  @whole_since = none
}

fn SoldOut.replace_list(edit self, listed: Set<DishKey>, now: MonotonicTime) {
  // One answer isn't enough, since it may have come just before a writer opened the list.
  has_stayed_closed = @closed_since is some(closed) and now - closed >= closed_wait
  wait = if has_stayed_closed { closed_wait } else { unchecked_wait }

  var taken_off = Map<DishKey, MonotonicTime>()
  unlisted = @dishes.difference(listed)
  for dish in unlisted {
    invariant every other: DishKey {
      taken_off.has(other)
        == (@dishes.has(other)
          and not listed.has(other)
          and not _rest.has(other)
          and now - (@taken_off.get(other) else now) < wait)
    }

    since = @taken_off.get(dish) else now
    if now - since < wait { taken_off[dish] = since }
  }

  @dishes = listed.union(Set.of(taken_off.keys()))
  @taken_off = taken_off

  whole_since = @whole_since else now
  @whole_since = whole_since
  if now - whole_since >= trust_wait { @is_trusted = true }
}
