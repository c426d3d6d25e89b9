// Follows the sold-out list, which is a text file with a dish on each line.
//
// Whoever rewrites the file may leave it empty or half written for a moment. So a dish is sold out
// as soon as it's listed, but is back only once it has stayed off the list for a while.
import file_details
import io
import system
import unicode
import ./catalog { settle_time }
import ./notes { Note }

// What one look at the file found. Dishes are kept as their `unicode.name_key`.
type Reading = whole(Set<Text>) | being_written(Set<Text>) | unreadable

pub type SoldOut {
  dishes: Set<Text> = Set(),
  // When the list stopped naming each of those dishes that it no longer has.
  taken_off: Map<Text, MonotonicTime> = Map(),
  whole_since: MonotonicTime? = none,
  // Until the list has been followed for a while, there's no knowing what it had a moment ago.
  has_settled: Bool = false,
  is_readable: Bool = false,
  complaint: Text? = none,  // the last one that was logged, if it still stands
}

pub fn SoldOut.new() -> SoldOut { SoldOut {} }

// Returns whether the note features a dish that's sold out.
pub fn SoldOut.rules_out(self, note: Note) -> Bool {
  note.dishes.any(dish => @dishes.has(unicode.name_key(dish)))
}

// Returns whether every dish that the note features is known to be on sale.
pub fn SoldOut.clears(self, note: Note) -> Bool {
  claim if result {
    every dish in note.dishes { not @dishes.has(unicode.name_key(dish)) }
  }

  claim if not @is_readable { result == note.dishes.is_empty() }

  note.dishes.is_empty() or (@is_readable and @has_settled and not @rules_out(note))
}

pub fn SoldOut.look(edit self, path: Path) {
  var complaint: Text? = none
  reading = read(path) catch e {
    complaint = "can't be read: {e.unquoted()}"
    :unreadable
  }

  @update(reading, Clock.monotonic())

  if reading is :being_written(_) and not @has_settled { complaint = "is open for writing" }
  if complaint != @complaint and complaint is some(why) {
    Log.line("no dish is promoted while the sold-out list {system.unquoted_line(why)}")
  }

  @complaint = complaint
}

fn read(path: Path) -> Reading {
  is_open = io.is_open_for_writing(path) == true
  contents = file_details.open_regular_file(path).read_all()
  listed = parse(contents.utf8() else fail io.error(path, :not_utf8))
  if is_open { :being_written(listed) } else { :whole(listed) }
}

fn parse(text: Str) -> Set<Text> {
  Set.of(text.lines().map(line => unicode.name_key(line)).filter(dish => not dish.is_empty()))
}

fn SoldOut.update(edit self, reading: Reading, now: MonotonicTime) {
  // A dish that's listed is sold out at once.
  claim if reading is :whole(listed) | :being_written(listed) {
    every dish in listed { @dishes.has(dish) }
  }

  // A list that's missing or unfinished brings no dish back.
  claim if reading is not :whole(_) {
    every dish in old @dishes { @dishes.has(dish) }
  }

  claim @is_readable == (reading is not :unreadable)

  @is_readable = reading is not :unreadable
  if reading is :whole(listed) { return @replace_list(listed, now) }

  if reading is :being_written(listed) { @dishes.add_all(listed) }
  @taken_off.clear()
  @whole_since = none
}

fn SoldOut.replace_list(edit self, listed: Set<Text>, now: MonotonicTime) {
  var taken_off = Map<Text, MonotonicTime>()
  for dish in @dishes.difference(listed) {
    since = @taken_off.get(dish) else now
    if now - since < settle_time { taken_off[dish] = since }
  }

  @dishes = listed.union(Set.of(taken_off.keys()))
  @taken_off = taken_off

  whole_since = @whole_since else now
  @whole_since = whole_since
  if now - whole_since >= settle_time { @has_settled = true }
}
