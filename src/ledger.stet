// All that outlasts a restart: who the slides are, what each is owed, and whose turn it is.
import json { Json }
import ./admission { Familiarity }
import ./pairs { Pair, Sighting }
import ./roster { Roster }
import ./rotation { Entrants, Rotation, SlideNumber }
import ./slides { Slide }

pub type TurnLength = Duration where 100ms <= it <= 1h
type TurnLengthMs = Int where 100 <= it <= 3_600_000

// How long the player may keep a picture up after its turn should have ended. At first that only
// allows for the next turn being late, and it grows while the turn is held over.
pub type Overtime = Duration where usual_overtime <= it <= longest_hold
type OvertimeMs = Int where 5000 <= it <= 60_000

pub const usual_overtime = 5s
pub const longest_hold = 60s

// The turn that's under way, as far as a restart needs to know of it.
data OpenTurn {
  slide_number: SlideNumber,
  name: Text,
  picture_sha256: Text,
  entrants: Entrants,
  started: Moment,
  planned_ms: TurnLengthMs,
  overtime_ms: OvertimeMs = 5000,
}

OpenTurn is Json { slide_number as "slide" }

pub type Ending =
  | finished
  | sold_out
  | stopped  // by a signal
  // by a kill, a power cut or a failure, so its time is the most that it can have had
  | interrupted
  | held_over  // finished, after its picture had stayed up for want of another

// One line of the log.
pub data Played {
  turn: Int,
  started: Moment,
  ms: Int,
  ending: Ending,
  slide_number: SlideNumber,
  name: Text,
  total_ms: Int,  // for this slide, under all of its names
  picture_sha256: Text,
}

pub Played is Json {
  is_saved = true
  slide_number as "slide"
}

pub type Ledger {
  roster: Roster = Roster.new(),
  pub readonly rotation: Rotation = Rotation.new(),
  totals_ms: Map<SlideNumber, Int> = Map(),
  turns_ended: Int = 0,
  turn: OpenTurn? = none,
}

pub Ledger is Json, Equal

pub fn Ledger.new() -> Ledger { Ledger {} }

pub spec fn Ledger.total_ms(self, number: Int) -> Int { @totals_ms.get(number) else 0 }

// The slide that has the turn that's under way, and when that began.
pub spec fn Ledger.open_turn(self) -> (SlideNumber, Moment)? {
  if @turn is some(turn) { (turn.slide_number, turn.started) } else { none }
}

// Whether the two have counted the same turns.
pub spec fn Ledger.has_same_totals(self, other: Ledger) -> Bool {
  @turns_ended == other.turns_ended
    and every number: Int { @total_ms(number) == other.total_ms(number) }
}

// Whether this line, or none, is just what the log needs to get from an earlier ledger to this one.
pub spec fn Ledger.follows(self, earlier: Ledger, ended: Played?) -> Bool {
  line = ended
    else return @has_same_totals(earlier)
      and (earlier.open_turn() is none or @open_turn() == earlier.open_turn())

  earlier.open_turn() == (line.slide_number, line.started)
    and line.turn == earlier.turns_ended + 1
    and line.turn == @turns_ended
    and line.total_ms == earlier.total_ms(line.slide_number) + line.ms
    and every number: Int {
      @total_ms(number)
          == (if number == line.slide_number { line.total_ms } else { earlier.total_ms(number) })
        or @roster.has_forgotten(number)
    }
}

// Whether a log has each of the ledger's turns once and in order, and adds up for this slide.
spec fn Ledger.is_told_by(self, log: [Played], number: Int) -> Bool {
  log.size == @turns_ended and @total_ms(number) == time_in(log, number) and every at, line in log {
    line.turn == at + 1
      and (line.slide_number != number or line.total_ms == time_in(log[..at + 1], number))
  }
}

spec fn time_in(log: [Played], number: Int) -> Int {
  log.sum(line => if line.slide_number == number { line.ms } else { 0 })
}

// A log that begins empty, and only gets the lines that `follows` allows, always adds up.
pub proof fn the_log_adds_up(
  log: List<Played>,
  earlier: Ledger,
  later: Ledger,
  ended: Played?,
  number: SlideNumber,
) {
  require earlier.is_told_by(log, number) and later.follows(earlier, ended)
  require not later.roster.has_forgotten(number)

  claim Ledger.new().is_told_by([], number)
  claim later.is_told_by(if ended is some(line) { log + [line] } else { log }, number)
}

pub fn Ledger.familiarity(self, pair: Pair) -> Familiarity { @roster.familiarity(pair) }

pub fn Ledger.current_number(self, number: SlideNumber) -> SlideNumber {
  @roster.current_number(number)
}

// Returns the admitted slides by their numbers.
pub fn Ledger.identify(
  edit self,
  admitted: [Pair],
  unfinished: [Sighting] = [],
) -> Map<SlideNumber, Slide> {
  // Nothing that happens in the folder changes what any slide is owed, or has had.
  claim identical(self, Ledger { ..old self, roster: @roster })

  // Slides that become one are compared by what they've really had.
  claim before Roster.identify(_, _, _, totals_ms) { identical(totals_ms, old @totals_ms) }

  @roster.identify(admitted, unfinished, @totals_ms)
}

pub fn Ledger.next(self, entrants: Entrants, planned: TurnLength) -> SlideNumber? {
  @rotation.next(entrants, planned.ms())
}

pub fn Ledger.begin_turn(
  edit self,
  number: SlideNumber,
  pair: Pair,
  take entrants: Entrants,
  now: Moment,
  planned: TurnLength,
) {
  require @turn is none
  proved require @open_turn() is none
  claim identical(self, Ledger { ..old self, turn: @turn })
  claim @turn is some(turn)
    and turn.slide_number == number
    and turn.name == pair.name
    and turn.picture_sha256 == pair.picture_digest
    and identical(turn.entrants, old entrants)
    and turn.started == now
    and turn.planned_ms == planned.ms()
    and turn.overtime_ms == 5000

  @turn = OpenTurn {
    slide_number: number,
    name: pair.name,
    picture_sha256: pair.picture_digest,
    entrants,
    started: now,
    planned_ms: planned.ms(),
    overtime_ms: usual_overtime.ms(),
  }
}

// Lets the turn that's under way be logged for this much longer than was planned.
pub fn Ledger.extend_turn(edit self, overtime: Overtime) {
  proved require @open_turn() is not none
  claim identical(self, Ledger { ..old self, turn: @turn })
  claim old @turn is some(turn)
    and identical(@turn, OpenTurn { ..turn, overtime_ms: overtime.ms() })

  edit turn = @turn else panic("a turn is under way")
  turn.overtime_ms = overtime.ms()
}

// Accounts for the turn that's under way, if there is one.
pub fn Ledger.end_turn(edit self, elapsed: Duration, ending: Ending) -> Played? {
  claim @turn is none and (result is none) == (old @turn is none)
  claim if result is none { identical(self, old self) }
  claim @follows(old self, result)

  // The line has the time that has passed, up to when the player would take the picture down.
  claim if old @turn is some(turn) and result is some(played) {
    played.ms == max(0, min(elapsed.ms(), turn.planned_ms + turn.overtime_ms))
      and played.name == turn.name
      and played.picture_sha256 == turn.picture_sha256
      and played.ending == ending
  }

  // The rotation is charged for this turn, and that's all that changes what a slide is owed, until
  // it's forgotten.
  claim if old @turn is some(turn) and result is some(played) {
    every number: Int {
      (old @roster).is_long_gone_after(number, played.ms)
        or (old @roster).has_joined(number)
        or @rotation.owed(number)
          == (old @rotation).charged(
            turn.entrants,
            turn.slide_number,
            min(played.ms, turn.planned_ms),
          ).owed(number)
    }
  }

  turn = @turn.take() else return none

  // Every turn ends a little late. Charging for that would let a millisecond decide each tie, and
  // slides with equal shares would lose their order.
  @rotation.charge(turn.entrants, turn.slide_number, elapsed.ms().clamp(0, turn.planned_ms))

  // If the watcher was held up for longer than this, the player took the picture down by itself.
  ms = elapsed.ms().clamp(0, turn.planned_ms + turn.overtime_ms)
  @totals_ms.get_or_insert(turn.slide_number, 0) += ms
  @turns_ended += 1
  played = Played {
    turn: @turns_ended,
    started: turn.started,
    ms,
    ending,
    slide_number: turn.slide_number,
    name: turn.name,
    total_ms: @totals_ms[turn.slide_number],
    picture_sha256: turn.picture_sha256,
  }

  long_gone = @roster.pass_time(ms)
  for number in long_gone + @roster.forget_joined() {
    @rotation.forget(number)
    @totals_ms.swap_remove(number)
  }

  played
}

// Accounts for the turn that an earlier run left unfinished, if it did. Only the date can say how
// long ago that began, and it says nothing if it has gone back.
pub fn Ledger.end_interrupted_turn(edit self, now: Moment) -> Played? {
  // It gets less than the longest that the player allowed only if the clock shows that it was
  // shorter.
  claim if old @turn is some(turn) and result is some(played) {
    played.ms == turn.planned_ms + turn.overtime_ms
      or (turn.started <= now and played.ms == (now - turn.started).ms())
  }

  started = try @turn?.started
  @end_turn(if now < started { forever } else { now - started }, :interrupted)
}
