// The turn that's on the screen, and how long it may stay there if it's held over.
//
// Lengths go by the monotonic clock, here called `tick`. But the player goes by the date, `now`.
import ./ledger { Overtime, TurnLength, longest_hold, usual_overtime }
import ./pairs { Pair }
import ./rotation { SlideNumber }

// During a hold, `until` is put this far ahead.
const longest_lead = 9s

// It's then left alone until it's this close, which spares the kiosk's flash memory.
const shortest_lead = 6s

// A hold ends this long before its last `until`, so that the program is there before the player.
const closing_time = 200ms

// `until` is put right once the date has been moved by this much.
const clock_tolerance = 100ms

pub data Turn {
  slide_number: SlideNumber,
  pair: Pair,  // as it was chosen, though it may have changed since
  started: Moment,
  began: MonotonicTime,
  planned_end: MonotonicTime,
  until: Moment,       // as now.json has it
  overtime: Overtime,  // how long that is after the planned end
  is_held_over: Bool = false,
}

pub fn Turn.new(
  number: SlideNumber,
  pair: Pair,
  started: Moment,
  began: MonotonicTime,
  planned: TurnLength,
) -> Turn {
  Turn {
    slide_number: number,
    pair,
    started,
    began,
    planned_end: began + planned,
    until: started + planned + usual_overtime,
    overtime: usual_overtime,
  }
}

fn Turn.end_of_hold(self) -> MonotonicTime { @planned_end + longest_hold - closing_time }

pub fn Turn.time_left(self, tick: MonotonicTime) -> Duration {
  if @is_held_over { @end_of_hold() - tick } else { @planned_end - tick }
}

// The player takes the picture down by itself when the overtime is over.
pub fn Turn.time_on_screen(self, tick: MonotonicTime) -> Duration {
  min(tick, @planned_end + @overtime) - @began
}

// Returns whether the clocks allow a hold. They don't once the player has taken the picture down.
pub fn Turn.may_stay_up(self, tick: MonotonicTime, now: Moment) -> Bool {
  claim if result {
    @planned_end <= tick and tick - @planned_end < 60s and now < @until
  }

  @planned_end <= tick < min(@end_of_hold(), @planned_end + @overtime) and now < @until
}

// Returns the turn with the `until` that its hold needs next, or none if the one it has will do.
pub fn Turn.renewed(self, tick: MonotonicTime, now: Moment) -> Turn? {
  require tick >= @planned_end

  // `until` is at most 10 seconds ahead, and stays ahead for as long as the hold may last.
  spec next = result else self
  claim if @may_stay_up(tick, now) { now < next.until }
  claim if @overtime - (tick - @planned_end) <= 9s { next.until - now <= 10s }

  // It's within a tenth of a second of the overtime that's logged, which is 60 seconds at most.
  claim (next.until - (now + (next.overtime - (tick - @planned_end)))).abs() < 100ms
  claim next == Turn { ..self, until: next.until, overtime: next.overtime }

  late = tick - @planned_end
  is_due = @overtime - late <= shortest_lead
  overtime = if is_due { min(late.round_down(1ms) + longest_lead, longest_hold) } else { @overtime }

  // The two clocks are never read at quite the same instant, so the date counts only if it's moved.
  by_date = now + (overtime - late)
  until = @until + (overtime - @overtime)
  if (by_date - until).abs() >= clock_tolerance { return Turn { ..self, until: by_date, overtime } }
  if overtime == @overtime { none } else { Turn { ..self, until, overtime } }
}
