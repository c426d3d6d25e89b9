// Shares out screen time. The slides that could have had a turn are its entrants. Each of them
// earns its share of that turn's time, and the slide that was shown pays them. The next turn goes
// to the entrant that's owed the most.
//
// A slide that sits out neither earns nor pays, so it comes back just where it left off, with no
// backlog to take over the screen with.
import json { Json }

// Stands for one slide, whatever its name and its files are now.
pub type SlideNumber = Int

// A slide with a share of 2 gets twice the time of one with a share of 1.
pub type Share = Int where 1 <= it <= 1000

pub type Entrants = Map<SlideNumber, Share>

// The length of a turn, which is far less than this day.
pub type TurnMs = Int where 0 <= it <= 86_400_000

pub type Rotation {
  // In microseconds, so that rounding costs a small share next to nothing.
  balances: Map<SlideNumber, Int> = Map(),
}

pub Rotation is Json, Equal

pub fn Rotation.new() -> Rotation { Rotation {} }

// Returns the microseconds that a slide is behind its share, which are negative if it's ahead.
pub fn Rotation.owed(self, number: SlideNumber) -> Int { @balances.get(number) else 0 }

// Returns the microseconds that a share earns in a turn.
fn earnings(share: Share, all_shares: Int, length: TurnMs) -> Int {
  length * 1000 * share / all_shares
}

spec fn Rotation.owed_after_waiting(self, number: Int, entrants: Entrants, length: Int) -> Int {
  @owed(number) + length * 1000 * (entrants.get(number) else 0) / max(entrants.values().sum(), 1)
}

pub spec fn Rotation.is_most_owed(self, chosen: Int, entrants: Entrants, length: Int) -> Bool {
  entrants.has(chosen) and every number, _ in entrants {
    @owed_after_waiting(number, entrants, length) <= @owed_after_waiting(chosen, entrants, length)
  }
}

// Returns the entrant that would be furthest behind if it missed a turn of this length. A tie goes
// to the lowest number, so that the order of the names has no effect.
pub fn Rotation.next(self, entrants: Entrants, length: TurnMs) -> SlideNumber? {
  claim (result is none) == entrants.is_empty()
  claim if result is some(chosen) { @is_most_owed(chosen, entrants, length) }

  all_shares = entrants.values().sum()
  var best: (Int, SlideNumber)? = none
  for number, share in entrants {
    invariant if best is some((most, leader)) {
      entrants.has(leader) and most == @owed_after_waiting(leader, entrants, length)
    }

    invariant every other, _ in entrants {
      _rest.has(other)
        or (best is some((most, _)) and @owed_after_waiting(other, entrants, length) <= most)
    }

    behind = @owed(number) + earnings(share, all_shares, length)
    if best is some((most, leader)) and (behind < most or (behind == most and leader < number)) {
      continue
    }

    best = (behind, number)
  }

  best?.1
}

// Accounts for a turn that has ended.
pub fn Rotation.charge(edit self, entrants: Entrants, shown: SlideNumber, length: TurnMs) {
  // No time is made or lost.
  claim @balances.values().sum() == (old @balances).values().sum()

  // Each slide that waited is owed its share of the turn.
  claim every number, share in entrants {
    if number != shown {
      @owed(number) == (old self).owed(number) + length * 1000 * share / entrants.values().sum()
    }
  }

  // The slide that was shown pays for no more than its turn.
  claim if entrants.has(shown) {
    @owed(shown) >= (old self).owed_after_waiting(shown, entrants, length) - length * 1000
  }

  // A slide that sat out is left alone.
  claim every number, _ in @balances {
    number == shown or entrants.has(number) or (old @balances).has(number)
  }

  claim every number: Int {
    if number != shown and not entrants.has(number) { @owed(number) == (old self).owed(number) }
  }

  all_shares = entrants.values().sum()
  spec var paid = 0
  for number, share in entrants {
    invariant every other, other_share in entrants {
      if other != shown {
        @owed(other)
          == (old self).owed(other)
            + if _rest.has(other) { 0 } else { length * 1000 * other_share / all_shares }
      }
    }

    invariant paid * all_shares
      <= length * 1000 * (all_shares - _rest.entry_list().sum(entry => entry.value))
    invariant if entrants.has(shown) {
      @owed(shown) + paid
        == if _rest.has(shown) {
          (old self).owed(shown)
        } else {
          (old self).owed_after_waiting(shown, entrants, length)
        }
    }

    earned = earnings(share, all_shares, length)
    spec paid += earned
    @balances.get_or_insert(number, 0) += earned
    @balances.get_or_insert(shown, 0) -= earned
  }
}

// For claims, which can't call a method that edits.
pub fn Rotation.charged(self, entrants: Entrants, shown: SlideNumber, length: TurnMs) -> Rotation {
  var after = copy self
  after.charge(entrants, shown, length)
  after
}

pub fn Rotation.forget(edit self, number: SlideNumber) { @balances.swap_remove(number) }

// While the same slides take turns, none ever gets more than one turn ahead of its share. This
// function is only here to say so.
pub fn after_steady_turns(entrants: Entrants, length: TurnMs, turns: Size) -> Rotation {
  claim every number: Int { result.owed(number) >= -length * 1000 }

  var rotation = Rotation.new()
  for _ in 0..turns {
    invariant rotation.balances.values().sum() == 0
    invariant every number, _ in rotation.balances { entrants.has(number) }

    shown = rotation.next(entrants, length) else break

    // The balances add up to 0, so the slide that's owed the most isn't ahead before its turn.
    prove rotation.owed_after_waiting(shown, entrants, length) >= 0
    rotation.charge(entrants, shown, length)
  }

  rotation
}
