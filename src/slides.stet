// A slide is what has a number and a share of time. Admitted pairs with the same id are its
// editions, and on each date at most one of them is in force.
import time
import zone
import ./notes { is_in_dates }
import ./pairs { Pair, name_bytes }

// A slide with no id has just one edition.
pub type Slide { pub readonly editions: List<Pair> } where editions.size > 0

// What the pairs of one slide have in common.
type Identity = id(Text) | contents(picture_digest: Text, note_digest: Text)

fn identity(pair: Pair) -> Identity {
  if pair.note.id is some(id) { :id(id) } else { :contents(pair.picture_digest, pair.note_digest) }
}

spec fn is_same_slide(a: Pair, b: Pair) -> Bool {
  a.note.id == b.note.id
    and (a.note.id is not none
      or (a.picture_digest == b.picture_digest and a.note_digest == b.note_digest))
}

// Sorts the pairs into slides. Of several copies with no id, only the first by name is kept. So a
// slide that's renamed by copying it and then removing the original is never counted as two.
pub fn group(admitted: [Pair]) -> List<Slide> {
  // Each slide is there once, with all of its editions and nothing else.
  claim every slide in result {
    every pair in slide.editions {
      admitted.has(pair) and is_same_slide(pair, slide.editions[0])
    }
  }

  claim every pair in admitted {
    any slide in result {
      is_same_slide(pair, slide.editions[0]) and (pair.note.id is none or slide.editions.has(pair))
    }
  }

  claim every i in 0..result.size {
    every j in 0..i {
      not is_same_slide(result[i].editions[0], result[j].editions[0])
    }
  }

  admitted.group_by(identity).map((common, pairs) => {
    Slide { editions: if common is :id(_) { pairs } else { [first_by_name(pairs)] } }
  })
}

fn first_by_name(pairs: [Pair]) -> read Pair {
  pairs.min_by(pair => name_bytes(pair.name)) else panic("a group is never empty")
}

// Returns the names of the pairs that come after another of the same slide only by their names.
pub fn left_out(admitted: [Pair]) -> Set<Text> {
  var names = Set<Text>()
  for _, tied in admitted.group_by(pair => (identity(pair), start(pair))) {
    first = first_by_name(tied)
    names.extend(tied.filter_map(pair => if pair.name == first.name { none } else { pair.name }))
  }

  names
}

pub fn report_left_out(name: Str) {
  Log.line("{name}: left out, because another slide has the same id or the same files")
}

// Having no first day counts as earliest.
fn start(pair: Pair) -> Int { pair.note.first_day?.day_number() else Int.min_value() }

// Returns whether an edition comes before another, on the dates that both allow.
fn outranks(a: Pair, b: Pair) -> Bool {
  claim result
    == if a.note.first_day == b.note.first_day {
      name_bytes(a.name) < name_bytes(b.name)
    } else {
      a.note.first_day is some(later) and not (b.note.first_day is some(day) and day > later)
    }

  if start(a) == start(b) { name_bytes(a.name) < name_bytes(b.name) } else { start(a) > start(b) }
}

// Only the dates count. If an edition that can't play let another stand in, that one could show the
// wrong price.
pub fn Slide.in_force(self, date: time.Date) -> read Pair? {
  claim (result is not none) == any pair in @editions { is_in_dates(pair.note, date) }
  claim if result is some(chosen) {
    @editions.has(chosen) and is_in_dates(chosen.note, date) and every pair in @editions {
      if is_in_dates(pair.note, date) { not outranks(pair, chosen) }
    }
  }

  var best: read Pair? = none
  for pair in @editions {
    if not pair.note.allows(date) { continue }
    if best is some(leader) and not outranks(pair, leader) { continue }
    best = pair
  }

  best
}

// Returns the pair that may be shown at this local time, as far as the notes can say.
pub fn Slide.due_at(self, now: zone.LocalTime) -> read Pair? {
  claim result
    == if @in_force(now.date) is some(pair) and pair.note.is_due(now) { some(pair) } else { none }

  pair = try @in_force(now.date)
  if pair.note.is_due(now) { pair } else { none }
}

// Returns the editions that haven't expired, less those that the one in force will outlast.
pub fn Slide.remaining(self, now: zone.LocalTime) -> List<Pair> {
  // None that may play again is missed.
  claim every later: zone.LocalTime {
    if later.date >= now.date and @due_at(later) is some(pair) { result.has(pair) }
  }

  current = @in_force(now.date)
  @editions.filter(pair => {
    not pair.note.has_expired(now) and not (current is some(rival) and outlasts(rival, pair))
  })
}

fn outlasts(a: Pair, b: Pair) -> Bool {
  outranks(a, b)
    and (a.note.last_day is none or (b.note.last_day is some(day) and a.note.allows(day)))
}
