// Keeps a turn's picture up while its slide isn't ready and no other can follow it.
import ./catalog { Catalog }
import ./ledger { Ledger }
import ./records { Records }
import ./rotation { SlideNumber }
import ./screen { Screen }
import ./slides { Slide }
import ./sold_out { SoldOut }
import ./turns { Turn }

// Returns whether a turn that no slide can follow is to keep the screen.
pub fn may_hold(
  turn: Turn,
  ledger: Ledger,
  numbered: Map<SlideNumber, Slide>,
  catalog: Catalog,
  list: SoldOut,
) -> Bool {
  claim if result {
    not list.rules_out(turn.pair.note)
      and last Clock.monotonic returned tick
      and turn.planned_end <= tick
      and tick - turn.planned_end < 60s
  }

  // Its slide may have become one with another since the turn began.
  number = ledger.current_number(turn.slide_number)
  has_admitted_pair =
    numbered.get(number) is some(slide) and slide.editions.any(pair => catalog.admits(pair))

  not has_admitted_pair
    and not list.rules_out(turn.pair.note)
    and turn.may_stay_up(Clock.monotonic(), Clock.now())
}

// Keeps a turn's picture up for a little longer.
pub fn hold(edit turn: Turn, edit ledger: Ledger, edit records: Records, screen: Screen) {
  proved require records.has_turns_of(ledger) and ledger.open_turn() is not none
  claim if succeeds {
    records.has_turns_of(ledger) and ledger.open_turn() is not none
  }

  // now.json changes only in its `until`, and only if the one that it has hasn't passed.
  claim before Screen.prepare(_, pair, started, _) {
    pair == old turn.pair and started == old turn.started
  }

  claim before Screen.renew(_, _) { last Clock.now returned now and now < old turn.until }

  if not turn.is_held_over {
    Log.line("{turn.pair.name}: held over, because it isn't ready and no slide can follow it")
  }

  turn.is_held_over = true
  renewed = turn.renewed(Clock.monotonic(), Clock.now()) else return records.save(ledger, none)

  // The time is saved before the player is allowed it, so that no crash can keep it out of the log.
  ledger.extend_turn(renewed.overtime)
  records.save(ledger, none)
  prepared = screen.prepare(turn.pair, turn.started, renewed.until)

  // A slow disk may have taken so long that the player has taken the picture down.
  if not turn.may_stay_up(Clock.monotonic(), Clock.now()) { return }
  screen.renew(prepared)
  turn = renewed
}
