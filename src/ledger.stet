// All that outlasts a restart: who the slides are, what each is owed, and whose turn it is.
import json { Json }
import ./roster { Roster }
import ./rotation { Entrants, Rotation, SlideNumber }
import ./slides { Sighting, Slide }

pub type TurnLength = Duration where 100ms <= it <= 1h
type TurnLengthMs = Int where 100 <= it <= 3_600_000

// How long the player keeps a picture up after its turn, if the next one is late.
pub const overtime = 5s

data Turn {
  slide: SlideNumber,
  name: Text,
  picture_sha256: Text,
  entrants: Entrants,
  started: Moment,
  planned_ms: TurnLengthMs,
}

pub type Ending =
  | finished
  | sold_out
  | stopped  // by a signal
  // by a kill, a power cut or a failure, so its time is the most that it can have had
  | interrupted

// One line of the log.
pub data Played {
  turn: Int,
  started: Moment,
  ms: Int,
  ending: Ending,
  slide: SlideNumber,
  name: Text,
  total_ms: Int,  // for this slide, under all of its names
  picture_sha256: Text,
}

pub Played is Json { is_saved = true }

pub type Ledger {
  roster: Roster = Roster.new(),
  pub readonly rotation: Rotation = Rotation.new(),
  totals_ms: Map<SlideNumber, Int> = Map(),
  turns_ended: Int = 0,
  turn: Turn? = none,
}

pub Ledger is Json, Equal

pub fn Ledger.new() -> Ledger { Ledger {} }

pub fn Ledger.knows(self, slide: Slide) -> Bool { @roster.knows(slide) }

// Returns the admitted slides by their numbers.
pub fn Ledger.identify(
  edit self,
  admitted: [Slide],
  unfinished: [Sighting] = [],
) -> Map<SlideNumber, Slide> {
  // Nothing that happens in the folder changes what any slide is owed, or has had.
  claim identical(self, Ledger { ..old self, roster: @roster })

  @roster.identify(admitted, unfinished)
}

pub fn Ledger.next(self, entrants: Entrants, planned: TurnLength) -> SlideNumber? {
  @rotation.next(entrants, planned.ms())
}

pub fn Ledger.begin_turn(
  edit self,
  number: SlideNumber,
  slide: Slide,
  take entrants: Entrants,
  now: Moment,
  planned: TurnLength,
) {
  require @turn is none
  claim identical(self, Ledger { ..old self, turn: @turn })
  claim @turn is some(turn)
    and turn.slide == number
    and turn.name == slide.name
    and turn.picture_sha256 == slide.picture_digest
    and identical(turn.entrants, old entrants)
    and turn.started == now
    and turn.planned_ms == planned.ms()

  @turn = Turn {
    slide: number,
    name: slide.name,
    picture_sha256: slide.picture_digest,
    entrants,
    started: now,
    planned_ms: planned.ms(),
  }
}

// Accounts for the turn that's under way, if there is one.
pub fn Ledger.end_turn(edit self, elapsed: Duration, ending: Ending) -> Played? {
  claim @turn is none and (result is none) == (old @turn is none)
  claim if result is none { identical(self, old self) }

  // The rotation is charged for this turn, and that's all that changes what a slide is owed, until
  // it's forgotten.
  claim if old @turn is some(turn) and result is some(played) {
    every slide: Int {
      (old @roster).outlasts(slide, played.ms)
        or @rotation.owed(slide)
          == (old @rotation).charged(turn.entrants, turn.slide, min(played.ms, turn.planned_ms))
            .owed(slide)
    }
  }

  turn = @turn.take() else return none

  // Every turn ends a little late. Charging for that would let a millisecond decide each tie, and
  // slides with equal shares would lose their order.
  @rotation.charge(turn.entrants, turn.slide, elapsed.ms().clamp(0, turn.planned_ms))

  // If the watcher was held up for longer than this, the player took the picture down by itself.
  ms = elapsed.ms().clamp(0, turn.planned_ms + overtime.ms())
  @totals_ms.get_or_insert(turn.slide, 0) += ms
  @turns_ended += 1
  played = Played {
    turn: @turns_ended,
    started: turn.started,
    ms,
    ending,
    slide: turn.slide,
    name: turn.name,
    total_ms: @totals_ms[turn.slide],
    picture_sha256: turn.picture_sha256,
  }

  for slide in @roster.pass_time(ms) {
    @rotation.forget(slide)
    @totals_ms.swap_remove(slide)
  }

  played
}

// Accounts for the turn that an earlier run left unfinished, if it did. Only the date can say how
// long ago that began.
pub fn Ledger.end_interrupted_turn(edit self, now: Moment) -> Played? {
  started = try @turn?.started
  @end_turn(now - started, :interrupted)
}
