// Recognizes slides after they've been replaced or renamed, so that each keeps its number, and with
// it its place in the rotation.
import ./rotation { SlideNumber }
import ./slides { Slide }

// What a slide looked like when it was last seen.
data Traits { id: Text?, name: Text, picture_digest: Text, note_digest: Text, note_file: Text }

fn traits_of(slide: Slide) -> Traits {
  Traits {
    id: slide.note.id,
    name: slide.name,
    picture_digest: slide.picture_digest,
    note_digest: slide.note_digest,
    note_file: slide.note_file,
  }
}

// What two sightings of one slide may have in common, strongest first. The name is last, because
// slides that are renumbered take each other's names.
type Clue = id | contents | picture_and_name | picture | note_file | name

fn Clue.links(self, a: Traits, b: Traits) -> Bool {
  if a.id is not none and b.id is not none { return self is :id and a.id == b.id }

  match self {
    :id => false
    :contents => a.picture_digest == b.picture_digest and a.note_digest == b.note_digest
    :picture_and_name => a.picture_digest == b.picture_digest and a.name == b.name
    :picture => a.picture_digest == b.picture_digest
    :note_file => a.note_file == b.note_file and a.note_digest == b.note_digest
    :name => a.name == b.name
  }
}

// Returns which of the known slides each of those that are present is, or none for a new one.
fn recognize(known: [Traits], present: [Traits]) -> List<Size?> {
  var matches = List<Size?>.filled(present.size, none), is_taken = List.filled(known.size, false)
  for clue in Clue.all {
    for at, traits in present {
      if matches[at] is not none { continue }
      for candidate, earlier in known {
        if not is_taken[candidate] and clue.links(earlier, traits) {
          matches[at] = candidate
          is_taken[candidate] = true
          break
        }
      }
    }
  }

  matches
}

data Member { number: SlideNumber, traits: Traits }

pub type Roster { members: List<Member> = [], last_number: SlideNumber = 0 }

pub fn Roster.new() -> Roster { Roster {} }

// Returns whether this very picture has been admitted with this very note.
pub fn Roster.knows(self, slide: Slide) -> Bool {
  @members.any(member => {
    member.traits.picture_digest == slide.picture_digest
      and member.traits.note_digest == slide.note_digest
  })
}

// Returns the slides by their numbers. Of several copies of one slide, only the first is kept. So a
// slide that's renamed by copying it and then removing the original is never counted as two.
pub fn Roster.identify(edit self, admitted: [Slide]) -> Map<SlideNumber, Slide> {
  distinct = without_copies(admitted)
  present = distinct.map(traits_of)
  matches = recognize(@members.map(member => member.traits), present)

  var numbered = Map<SlideNumber, Slide>()
  for at, traits in present {
    if matches[at] is some(known) {
      @members[known].traits = traits
      numbered[@members[known].number] = distinct[at]
    } else {
      @last_number += 1
      @members.push(Member { number: @last_number, traits })
      numbered[@last_number] = distinct[at]
    }
  }

  numbered
}

fn without_copies(admitted: [Slide]) -> List<Slide> {
  var ids = Set<Text>(), contents = Set<(Text, Text)>(), distinct = List<Slide>()
  for slide in admitted {
    is_first = if slide.note.id is some(id) {
      ids.add(id)
    } else {
      contents.add((slide.picture_digest, slide.note_digest))
    }

    if is_first { distinct.push(slide) }
  }

  distinct
}
