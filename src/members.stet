// What the roster remembers of one slide.
import ./pairs { Pair, Sighting }
import ./rotation { SlideNumber }
import ./slides { Slide }

// What one edition of a slide looked like when it was last seen.
pub data Traits { id: Text?, name: Text, picture_digest: Text, note_digest: Text, note_file: Text }

pub fn traits_of(pair: Pair) -> Traits {
  // What's remembered of a slide is all that's seen of it.
  claim pair.sighting() == Sighting {
    name: result.name,
    id: result.id,
    picture_digest: result.picture_digest,
    note_digest: result.note_digest,
    note_file: result.note_file,
  }

  Traits {
    id: pair.note.id,
    name: pair.name,
    picture_digest: pair.picture_digest,
    note_digest: pair.note_digest,
    note_file: pair.note_file,
  }
}

pub fn Traits.are_of(self, pair: Pair) -> Bool {
  @picture_digest == pair.picture_digest and @note_digest == pair.note_digest
}

pub fn Traits.are_kept_by(self, seen: Sighting) -> Bool {
  @name == seen.name and @picture_digest == seen.picture_digest
}

pub data Member {
  number: SlideNumber,
  // The editions that it had when it was last admitted, followed by any `departed` ones.
  known_editions: List<Traits>,
  absent_ms: Int? = none,  // none while it's in the folder
  last_call: Int = 0,      // the last roll call that it was admitted for
} where known_editions.size > 0

// rotation.json is older than editions, so it has the first one apart from the rest.
pub data SavedMember {
  number: SlideNumber,
  traits: Traits,
  other_editions: List<Traits> = [],
  absent_ms: Int? = none,
  last_call: Int = 0,
}

pub Member is StandIn {
  fn stand_in(self) -> SavedMember {
    SavedMember {
      number: @number,
      traits: @known_editions[0],
      other_editions: @known_editions[1..],
      absent_ms: @absent_ms,
      last_call: @last_call,
    }
  }

  fn from_stand_in(take saved: SavedMember) -> Member? {
    SavedMember { number, traits, other_editions, absent_ms, last_call } = take saved
    Member { number, known_editions: [traits] + other_editions, absent_ms, last_call }
  }
}

pub fn Member.knows(self, pair: Pair) -> Bool { @known_editions.any(was => was.are_of(pair)) }

// Returns the editions that have left and are worth remembering. A folder that's emptied and filled
// again loses them one at a time, and if one had to settle again, another would play in its place.
// A new pair clears them, so that they never pile up.
pub fn Member.departed(self, slide: Slide, names_in_use: Set<Text>) -> List<Traits> {
  if not slide.editions.all(pair => @knows(pair)) { return [] }

  @known_editions.filter(
    was => not names_in_use.has(was.name) and not slide.editions.any(pair => was.are_of(pair))
  )
}

// Whether it remembers no edition but those of this slide, and those that it remembered earlier.
pub spec fn Member.adds_only(self, slide: Slide, earlier: Member?) -> Bool {
  every was in @known_editions {
    (any pair in slide.editions { was == traits_of(pair) })
      or (earlier is some(member) and member.known_editions.has(was))
  }
}

// Whether a roll call that found these slides has left it as it should be.
pub spec fn Member.follows_roll_call(
  self,
  before: [Member],
  numbered: Map<SlideNumber, Slide>,
  roll_call: Int,
) -> Bool {
  if numbered.get(@number) is some(slide) {
    (every pair in slide.editions { @known_editions.has(traits_of(pair)) })
      and (@adds_only(slide, none)
        or any was in before { was.number == @number and @adds_only(slide, was) })
      and @absent_ms is none
      and @last_call == roll_call
  } else {
    any was in before { self == Member { ..was, absent_ms: was.absent_ms else 0 } }
  }
}

// A slide is forgotten once others have played for this long without it in the folder. That doesn't
// go by the date, which a kiosk may have wrong.
const longest_absence_ms = 30 * 24 * 60 * 60 * 1000

pub fn Member.is_long_gone(self) -> Bool { @absent_ms is some(ms) and ms >= longest_absence_ms }
