// Remembers the pictures that couldn't be copied into the state folder, for lack of room or for any
// other reason. Their slides sit out until a later try succeeds.
import system
import time
import ./pairs { Pair }
import ./rotation { SlideNumber }
import ./slides { Slide }

// How long a copy that has failed is left alone, which spares the kiosk's flash memory.
const retry_interval = 30s

data Failure { at: MonotonicTime, reason: system.FsError }

pub type Misfits {
  // By the picture's digest, since slides with the same picture share one copy.
  failures: Map<Text, Failure> = Map(),
  // The digest that each slide was last reported with, unless it has played since.
  reported: Map<SlideNumber, Text> = Map(),
}

pub fn Misfits.new() -> Misfits { Misfits {} }

pub fn Misfits.has(self, pair: Pair) -> Bool { @failures.has(pair.picture_digest) }

pub fn Misfits.add(edit self, pair: Pair, reason: system.FsError, now: MonotonicTime) {
  @failures[pair.picture_digest] = Failure { at: now, reason }
}

pub fn Misfits.remove(edit self, pair: Pair) { @failures.swap_remove(pair.picture_digest) }

// Returns a pair for each copy that may be tried again, with the longest wait first.
pub fn Misfits.due_for_retry(self, candidates: [Pair], now: MonotonicTime) -> List<Pair> {
  var due = Map<Text, Pair>()
  for pair in candidates {
    failure = @failures.get(pair.picture_digest) else continue
    if now - failure.at >= retry_interval { due[pair.picture_digest] = pair }
  }

  due.values().sorted_by(pair => @failures[pair.picture_digest].at)
}

// Names the slides that have begun to sit out.
pub fn Misfits.report(edit self, numbered: Map<SlideNumber, Slide>, today: time.Date) {
  for number, slide in numbered {
    pair = slide.in_force(today) else continue
    failure = @failures.get(pair.picture_digest) else continue
    if @reported.get(number) == pair.picture_digest { continue }
    @reported[number] = pair.picture_digest
    Log.line("{pair.name}: passed over, because its picture can't be copied: {failure.reason}")
  }
}

// If the slide has to sit out after this, it's reported again.
pub fn Misfits.note_played(edit self, number: SlideNumber) { @reported.swap_remove(number) }

// Forgets the pictures that have been replaced, once they could be tried again anyway.
pub fn Misfits.forget_replaced(edit self, now: MonotonicTime) {
  current = Set.of(@reported.values())
  @failures.retain((digest, failure) => current.has(digest) or now - failure.at < retry_interval)
}
