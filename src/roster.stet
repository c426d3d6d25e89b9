// Recognizes slides after they've been replaced or renamed, so that each keeps its number, and with
// it its place in the rotation.
import json { Json }
import ./rotation { SlideNumber }
import ./slides { Sighting, Slide }

// What a slide looked like when it was last seen.
data Traits { id: Text?, name: Text, picture_digest: Text, note_digest: Text, note_file: Text }

fn traits_of(slide: Slide) -> Traits {
  Traits {
    id: slide.note.id,
    name: slide.name,
    picture_digest: slide.picture_digest,
    note_digest: slide.note_digest,
    note_file: slide.note_file,
  }
}

// What two sightings of one slide may have in common.
type Clue = id | contents | note_file | picture_and_name | picture | name

fn Clue.links(self, a: Traits, b: Sighting) -> Bool {
  if a.id is not none and b.id is not none { return self is :id and a.id == b.id }

  match self {
    :id => false
    :contents => a.picture_digest == b.picture_digest and a.note_digest == b.note_digest
    :note_file => a.note_file == b.note_file and a.note_digest == b.note_digest
    // A picture that's still arriving may turn out to be the same one.
    :picture_and_name =>
      a.name == b.name and (b.picture_digest is none or a.picture_digest == b.picture_digest)
    // A picture with no note may be an old one that has been put aside.
    :picture => a.picture_digest == b.picture_digest and b.note_digest is not none
    :name => a.name == b.name
  }
}

// Whether two sightings may be of one slide, which has been replaced or renamed in between.
spec fn resembles(a: Traits, b: Sighting) -> Bool {
  if a.id is not none and b.id is not none { return a.id == b.id }
  a.name == b.name
    or (a.picture_digest == b.picture_digest and b.note_digest is not none)
    or (a.note_file == b.note_file and a.note_digest == b.note_digest)
}

// Pairs slides that are present with known ones, by their positions in the two lists.
data Pairing { known_as: List<Size?>, present_as: List<Size?> }

// Whether the two lists agree, and pair only slides that resemble each other.
spec fn Pairing.is_sound(self, known: [Member], present: [Sighting]) -> Bool {
  @known_as.size == present.size
    and @present_as.size == known.size
    and (every p in 0..present.size {
      if @known_as[p] is some(k) {
        k < known.size and @present_as[k] == p and resembles(known[k].traits, present[p])
      }
    })
    and (every k in 0..known.size {
      if @present_as[k] is some(p) { p < present.size and @known_as[p] == k }
    })
}

// Pairs up the slides that are still unpaired, wherever the clue links them.
fn Pairing.follow(edit self, clue: Clue, known: [Member], present: [Sighting]) {
  proved require @is_sound(known, present)
  claim @is_sound(known, present)
  claim every p in 0..present.size {
    if (old self).known_as[p] is some(k) { @known_as[p] == k }
  }

  claim every k in 0..known.size {
    if @present_as[k] is none { (old self).present_as[k] is none }
  }

  claim every p in 0..present.size {
    every k in 0..known.size {
      if @known_as[p] is none and @present_as[k] is none {
        not clue.links(known[k].traits, present[p])
      }
    }
  }

  for at, sighting in present {
    if @known_as[at] is none and @find_unpaired(clue, known, sighting) is some(found) {
      @known_as[at] = found
      @present_as[found] = at
    }
  }
}

// Several slides may have had one name or one picture. Then it's the one that had it last.
fn Pairing.find_unpaired(self, clue: Clue, known: [Member], sighting: Sighting) -> Size? {
  var found: Size? = none
  for at, member in known {
    if @present_as[at] is not none { continue }
    if found is some(best) and member.last_call <= known[best].last_call { continue }
    if clue.links(member.traits, sighting) { found = at }
  }

  found
}

// Works out which of the known slides each of those that are present is.
fn recognize(known: [Member], present: [Sighting]) -> Pairing {
  // No two slides are taken for the same one, and none for one that it's nothing like.
  claim result.is_sound(known, present)

  // A slide is new only if every known slide that resembles it is accounted for.
  claim every p in 0..present.size {
    every k in 0..known.size {
      if result.known_as[p] is none and resembles(known[k].traits, present[p]) {
        result.present_as[k] is not none
      }
    }
  }

  var pairing = Pairing {
    known_as: List<Size?>.filled(present.size, none),
    present_as: List<Size?>.filled(known.size, none),
  }

  // The name is the last resort, because slides that are renumbered take each other's names.
  pairing.follow(:id, known, present)
  pairing.follow(:contents, known, present)
  pairing.follow(:note_file, known, present)
  pairing.follow(:picture_and_name, known, present)
  pairing.follow(:picture, known, present)
  pairing.follow(:name, known, present)
  pairing
}

// A slide is forgotten once others have played for this long without it in the folder. That doesn't
// go by the date, which a kiosk may have wrong.
const longest_absence_ms = 30 * 24 * 60 * 60 * 1000

data Member {
  number: SlideNumber,
  traits: Traits,
  absent_ms: Int? = none,  // none while it's in the folder
  last_call: Int = 0,      // the last roll call that it was admitted for
}

pub type Roster { members: List<Member> = [], last_number: SlideNumber = 0, roll_calls: Int = 0 }
  // No number is ever given out twice.
  claim every member in @members { member.number <= @last_number }
  // allow(slow-guard): a roster is read once, at the start, and has a few thousand slides at most.
  claim every i in 0..@members.size {
    every j in 0..i { @members[j].number < @members[i].number }
  }

pub Roster is Json, Equal

pub fn Roster.new() -> Roster { Roster {} }

// Returns whether this very picture has been admitted with this very note.
pub fn Roster.knows(self, slide: Slide) -> Bool {
  @members.any(member => {
    member.traits.picture_digest == slide.picture_digest
      and member.traits.note_digest == slide.note_digest
  })
}

// Returns the slides by their numbers. Of several copies of one slide, only the first is kept. So a
// slide that's renamed by copying it and then removing the original is never counted as two.
//
// An unfinished slide gets no number, but it keeps the one that it had from going to another.
pub fn Roster.identify(
  edit self,
  admitted: [Slide],
  unfinished: [Sighting] = [],
) -> Map<SlideNumber, Slide> {
  // Nobody is dropped or renumbered.
  claim @members.size >= (old @members).size
  claim every at, member in old @members { @members[at].number == member.number }

  distinct = without_copies(admitted)
  present = distinct.map(slide => slide.sighting()) + unfinished
  pairing = recognize(@members, present)

  @roll_calls += 1
  for edit member in @members { member.absent_ms = member.absent_ms else 0 }

  var numbered = Map<SlideNumber, Slide>()
  for at, slide in distinct {
    traits = traits_of(slide)
    if pairing.known_as[at] is some(known) {
      number = @members[known].number
      @members[known] = Member { number, traits, last_call: @roll_calls }
      numbered[number] = slide
    } else {
      @last_number += 1
      @members.push(Member { number: @last_number, traits, last_call: @roll_calls })
      numbered[@last_number] = slide
    }
  }

  numbered
}

// Counts a turn against the slides that are absent, and returns those that are now forgotten.
pub fn Roster.pass_time(edit self, ms: Int) -> List<SlideNumber> {
  for edit member in @members {
    if member.absent_ms is some(so_far) { member.absent_ms = so_far + ms }
  }

  forgotten = @members.filter(member => member.is_long_gone()).map(member => member.number)
  @members.retain(member => not member.is_long_gone())
  forgotten
}

fn Member.is_long_gone(self) -> Bool { @absent_ms is some(ms) and ms >= longest_absence_ms }

fn without_copies(admitted: [Slide]) -> List<Slide> {
  var ids = Set<Text>(), contents = Set<(Text, Text)>(), distinct = List<Slide>()
  for slide in admitted {
    is_first = if slide.note.id is some(id) {
      ids.add(id)
    } else {
      contents.add((slide.picture_digest, slide.note_digest))
    }

    if is_first { distinct.push(slide) }
  }

  distinct
}
