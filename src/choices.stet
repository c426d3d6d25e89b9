// Chooses the slide for the next turn.
import zone
import ./catalog { Catalog }
import ./ledger { Ledger, TurnLength }
import ./misfits { Misfits }
import ./pairs { Pair }
import ./rotation { Entrants, SlideNumber }
import ./slides { Slide }
import ./sold_out { SoldOut }

pub data Choice { number: SlideNumber, pair: Pair, picture: List<u8>, entrants: Entrants }

spec fn has_changed(pair: Pair) -> Bool { Catalog.fetch(_, pair) returned none }

// Leaves out any slide whose files have changed since the last look.
pub fn choose(
  now: zone.LocalTime,
  numbered: Map<SlideNumber, Slide>,
  list: SoldOut,
  misfits: Misfits,
  ledger: Ledger,
  planned: TurnLength,
  edit catalog: Catalog,
) -> Choice? {
  claim if result is some(choice) { list.clears(choice.pair.note) }
  claim if result is some(choice) { choice.pair.note.is_due(now) }
  claim if result is some(choice) { choice.pair.is_pictured_by(choice.picture) }

  // Every slide that may be shown is an entrant, with the share of its edition in force, unless
  // that one's files have changed or its picture couldn't be copied.
  claim every number, slide in numbered {
    if slide.due_at(now) is some(pair) and list.clears(pair.note) and not misfits.has(pair) {
      has_changed(pair)
        or (result is some(choice) and choice.entrants.get(number) == pair.note.share)
    }
  }

  // No other slide is.
  claim if result is some(choice) {
    every number, _ in choice.entrants {
      numbered.get(number) is some(slide)
        and slide.due_at(now) is some(pair)
        and list.clears(pair.note)
        and not misfits.has(pair)
    }
  }

  // The turn goes to the entrant that's owed the most, and to no edition but the one in force.
  claim if result is some(choice) {
    numbered.get(choice.number) is some(slide)
      and slide.in_force(now.date) == choice.pair
      and ledger.rotation.is_most_owed(choice.number, choice.entrants, planned.ms())
  }

  var entrants = entrants_at(now, numbered, list, misfits)
  spec all_entrants = entrants
  while ledger.next(entrants, planned) is some(number) {
    invariant every each, share in entrants { all_entrants.get(each) == share }

    pair = numbered[number].due_at(now) else panic("every entrant is due")
    if catalog.fetch(pair) is some(picture) { return Choice { number, pair, picture, entrants } }
    entrants.swap_remove(number)
  }

  none
}

// Returns the slides that may be shown now, with their shares.
fn entrants_at(
  now: zone.LocalTime,
  numbered: Map<SlideNumber, Slide>,
  list: SoldOut,
  misfits: Misfits,
) -> Entrants {
  claim every number, slide in numbered {
    result.has(number)
      == (slide.due_at(now) is some(pair) and list.clears(pair.note) and not misfits.has(pair))
  }

  claim every number, share in result {
    numbered.has(number) and share == numbered[number].due_at(now)?.note.share
  }

  var entrants: Entrants = Map()
  for number, slide in numbered {
    if slide.due_at(now) is some(pair) and list.clears(pair.note) and not misfits.has(pair) {
      entrants[number] = pair.note.share
    }
  }

  entrants
}
