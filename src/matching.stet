// Recognizes slides after they've been replaced or renamed, by matching what's in the folder with
// what the roster remembers.
import ./members { Member, Traits }
import ./pairs { Sighting }
import ./slides { Slide }

// What two sightings of one slide may have in common.
table Clue           | weight: Int {
  id                 | 7
  contents           | 6
  note_file_and_name | 5
  note_file          | 4
  picture_and_name   | 3
  picture            | 2
  name               | 1
}

fn Clue.links(self, a: Traits, b: Sighting) -> Bool {
  if a.id is not none and b.id is not none { return self is :id and a.id == b.id }

  match self {
    :id => false
    :contents => a.picture_digest == b.picture_digest and a.note_digest == b.note_digest
    // Hard links let several slides have one note.
    :note_file_and_name =>
      a.name == b.name and a.note_file == b.note_file and a.note_digest == b.note_digest
    :note_file => a.note_file == b.note_file and a.note_digest == b.note_digest
    // A picture that's still arriving may turn out to be the same one.
    :picture_and_name =>
      a.name == b.name and (b.picture_digest is none or a.picture_digest == b.picture_digest)
    // A picture with no note may be an old one that has been put aside.
    :picture => a.picture_digest == b.picture_digest and b.note_digest is not none
    :name => a.name == b.name
  }
}

// What's seen of each of one slide's editions.
pub type Sightings = List<Sighting>

// The admitted slides come first, so that they win a tie.
pub fn sightings(admitted: [Slide], unfinished: [Sighting]) -> List<Sightings> {
  admitted.map(slide => slide.editions.map(pair => pair.sighting()))
    + unfinished.map(pair => List.filled(1, pair))
}

fn Clue.links_any(self, known: Member, seen: [Sighting]) -> Bool {
  claim if result { likeness(known, seen) >= @weight }
  claim if likeness(known, seen) == @weight { result }

  // Most slides have one edition, and this is by far the hottest line in a large update.
  if seen is [edition] and known.known_editions is [was] { return @links(was, edition) }
  seen.any(edition => known.known_editions.any(was => @links(was, edition)))
}

// How strong the case is that a slide is a known one, going by the editions that are most alike.
spec fn likeness(known: Member, seen: [Sighting]) -> Int {
  claim every was in known.known_editions {
    every edition in seen { pair_likeness(was, edition) <= result }
  }

  claim result == 0 or are_alike(known, seen, result)

  best_likeness(known, seen, 7)
}

spec fn best_likeness(known: Member, seen: [Sighting], most: Int) -> Int {
  claim result >= 0 and (result == 0 or are_alike(known, seen, result))
  claim every was in known.known_editions {
    every edition in seen { not (result < pair_likeness(was, edition) <= most) }
  }

  if most <= 0 { return 0 }
  if are_alike(known, seen, most) { most } else { best_likeness(known, seen, most - 1) }
}

spec fn are_alike(known: Member, seen: [Sighting], just: Int) -> Bool {
  any was in known.known_editions {
    any edition in seen { pair_likeness(was, edition) == just }
  }
}

// The same for one edition of each, in the order that NOTES.md gives. It's 0 if they can't be of
// the same slide.
spec fn pair_likeness(was: Traits, seen: Sighting) -> Int {
  if was.id is not none and seen.id is not none {
    return if was.id == seen.id { 7 } else { 0 }
  }

  same_picture = seen.picture_digest == was.picture_digest
  same_note = seen.note_digest == was.note_digest
  if same_note and same_picture { return 6 }
  if same_note and seen.note_file == was.note_file {
    return if seen.name == was.name { 5 } else { 4 }
  }

  if seen.name == was.name {
    return if same_picture or seen.picture_digest is none { 3 } else { 1 }
  }

  if same_picture and seen.note_digest is not none { 2 } else { 0 }
}

// Matches slides that are present with known ones, by their positions in the two lists.
pub data Matching {
  // For each that's present, the known slide that's most like it.
  known_as: List<Size?>,
  // For each known slide, the one that it is now. Several that have become one have the same.
  present_as: List<Size?>,
}

// Whether the two lists agree, and there are this many known slides.
pub spec fn Matching.is_consistent(self, known_count: Int) -> Bool {
  @present_as.size == known_count
    and (every p, best in @known_as {
      if best is some(k) { k < known_count and @present_as[k] == p }
    })
    and (every slot in @present_as {
      if slot is some(p) { p < @known_as.size and @known_as[p] is not none }
    })
}

// Whether it matches only slides that are at least this alike, and gives a slide no second match
// but one that has gained its id.
spec fn Matching.is_sound(self, known: [Member], present: [Sightings], least: Int) -> Bool {
  @known_as.size == present.size and @is_consistent(known.size) and every k in 0..known.size {
    if @present_as[k] is some(p) and @known_as[p] is some(best) {
      least <= likeness(known[k], present[p]) <= likeness(known[best], present[p])
        and (k == best or gains_id(known[k], present[p]))
    }
  }
}

// Whether a pair that had no id has one now, under the same name and with no other picture.
spec fn gains_id(known: Member, seen: [Sighting]) -> Bool {
  any was in known.known_editions {
    any edition in seen {
      was.id is none
        and edition.id is not none
        and edition.name == was.name
        and (edition.picture_digest is none or edition.picture_digest == was.picture_digest)
    }
  }
}

// Whether these two are matched, or one of them has a better match. Between equal matches, the
// better is the known slide that was here last, or the sighting that's listed first.
spec fn Matching.settles(self, known: [Member], present: [Sightings], k: Int, p: Int) -> Bool {
  wanted = likeness(known[k], present[p])
  if @known_as[p] is some(other) {
    got = likeness(known[other], present[p])
    if got > wanted or (got == wanted and known[other].last_call >= known[k].last_call) {
      return true
    }
  }

  rival = @present_as[k] else return false
  got = likeness(known[k], present[rival])
  got > wanted or (got == wanted and rival < p)
}

// Whether every match that's at least this strong has been made, or has lost to a better one.
pub spec fn Matching.is_best(self, known: [Member], present: [Sightings], least: Int) -> Bool {
  @is_sound(known, present, least) and every p in 0..present.size {
    every k in 0..known.size {
      if likeness(known[k], present[p]) >= least { @settles(known, present, k, p) }
    }
  }
}

// Matches the slides that are still unmatched, wherever the clue links them.
fn Matching.follow(edit self, clue: Clue, known: [Member], present: [Sightings]) {
  proved require @is_best(known, present, clue.weight + 1)
  claim @is_best(known, present, clue.weight)

  for at, seen in present {
    invariant @is_sound(known, present, clue.weight)
    invariant every k in 0..known.size {
      if @present_as[k] is some(p) and p >= at { likeness(known[k], present[p]) > clue.weight }
    }

    invariant every p in 0..present.size {
      every k in 0..known.size {
        if likeness(known[k], present[p]) >= clue.weight + if p < at { 0 } else { 1 } {
          @settles(known, present, k, p)
        }
      }
    }

    if @known_as[at] is none and @find_unmatched(clue, known, seen) is some(found) {
      @known_as[at] = found
      @present_as[found] = at
    }
  }
}

// Several slides may have had one name or one picture. Then it's the one that had it last.
fn Matching.find_unmatched(self, clue: Clue, known: [Member], seen: [Sighting]) -> Size? {
  proved require @present_as.size == known.size
  claim if result is some(k) {
    k < known.size and @present_as[k] is none and clue.links_any(known[k], seen)
  }

  claim every k in 0..known.size {
    if @present_as[k] is none and clue.links_any(known[k], seen) {
      result is some(best) and known[k].last_call <= known[best].last_call
    }
  }

  // This spares most slides one search.
  if clue is :id and seen.all(edition => edition.id is none) { return none }

  var found: Size? = none
  for at, member in known {
    if @present_as[at] is not none { continue }
    if found is some(best) and member.last_call <= known[best].last_call { continue }
    if clue.links_any(member, seen) { found = at }
  }

  found
}

// A pair that has gained an id brings its old slide along, if it has kept its name and its picture
// and nothing else in the folder is more like that slide. Only an admitted pair does.
fn Matching.bring_along(edit self, known: [Member], present: [Sightings], admitted: Size) {
  proved require @is_best(known, present, 3)
  claim @is_best(known, present, 3)

  // The proofs about `recognize` need to know that it returns.
  claim never panics
  claim terminates

  // This spares most pairs the search.
  var unmatched_names = Set<Text>()
  for at, member in known {
    for was in member.known_editions {
      if @present_as[at] is none and was.id is none { unmatched_names.add(was.name) }
    }
  }

  for at, seen in present.first_items(admitted) {
    invariant @is_best(known, present, 3)

    best = @known_as[at] else continue
    for edition in seen {
      if edition.id is none or not unmatched_names.has(edition.name) { continue }
      if known[best].known_editions.any(was => was.are_kept_by(edition)) { continue }
      if @find_unmatched(:picture_and_name, known, [edition]) is some(found) {
        @present_as[found] = at
      }
    }
  }
}

// Works out which of the known slides each of those that are present is. `admitted` is how many of
// those are admitted, and the rest are unfinished.
pub fn recognize(known: [Member], present: [Sightings], admitted: Size) -> Matching {
  // No two slides are taken for the same one, and none for one that it's nothing like. A match is
  // passed over only for a better one, so a slide is new only if all that it resembles are taken.
  claim result.is_best(known, present, 1)

  var matching = Matching {
    known_as: List<Size?>.filled(present.size, none),
    present_as: List<Size?>.filled(known.size, none),
  }

  matching.follow(:id, known, present)
  matching.follow(:contents, known, present)
  matching.follow(:note_file_and_name, known, present)
  matching.follow(:note_file, known, present)
  matching.follow(:picture_and_name, known, present)
  matching.bring_along(known, present, admitted)
  matching.follow(:picture, known, present)

  // The name is the last resort, because slides that are renumbered take each other's names.
  matching.follow(:name, known, present)
  matching
}

// Whether any editions of the two have a name, an id, a note file or all of their contents in
// common.
spec fn share_more_than_a_picture(known: Member, editions: [Sighting]) -> Bool {
  any was in known.known_editions {
    any seen in editions {
      seen.name == was.name
        or (seen.id is not none and seen.id == was.id)
        or (seen.note_digest == was.note_digest
          and (seen.note_file == was.note_file or seen.picture_digest == was.picture_digest))
    }
  }
}

// A slide that has kept its name and its picture, finished or not, keeps its number, however many
// others have that picture. It's enough that one of its editions has.
pub proof fn staying_keeps_the_number(
  known: List<Member>,
  present: List<Sightings>,
  admitted: Size,
  k: Size,
  p: Size,
  was: Traits,
  seen: Sighting,
) {
  require k < known.size and p < present.size
  require known[k].known_editions.has(was) and present[p].has(seen)
  require seen.name == was.name and seen.picture_digest == was.picture_digest
  require seen.id is none or seen.id == was.id
  require every at, other in known { at == k or not share_more_than_a_picture(other, present[p]) }
  require every at, other in present { at == p or not share_more_than_a_picture(known[k], other) }

  claim recognize(known, present, admitted).known_as[p] == k

  prove likeness(known[k], present[p]) >= 3
  prove if recognize(known, present, admitted) returns found { found.settles(known, present, k, p) }
}

// Whether any editions of the two have a name, an id or all of their contents in common.
spec fn share_more_than_one_file(known: Member, editions: [Sighting]) -> Bool {
  any was in known.known_editions {
    any seen in editions {
      seen.name == was.name
        or (seen.id is not none and seen.id == was.id)
        or (seen.note_digest == was.note_digest and seen.picture_digest == was.picture_digest)
    }
  }
}

// A slide whose note is untouched keeps its number when its picture is replaced, however many
// others have that note, or seem to have that very file.
pub proof fn a_new_picture_keeps_the_number(
  known: List<Member>,
  present: List<Sightings>,
  admitted: Size,
  k: Size,
  p: Size,
  was: Traits,
  seen: Sighting,
) {
  require k < known.size and p < present.size
  require known[k].known_editions.has(was) and present[p].has(seen)
  require seen.name == was.name and seen.id == was.id
  require seen.note_digest == was.note_digest and seen.note_file == was.note_file
  require every at, other in known { at == k or not share_more_than_one_file(other, present[p]) }
  require every at, other in present { at == p or not share_more_than_one_file(known[k], other) }

  claim recognize(known, present, admitted).known_as[p] == k

  prove likeness(known[k], present[p]) >= 5
  prove if recognize(known, present, admitted) returns found { found.settles(known, present, k, p) }
}

// A slide keeps its number while its id stays, whichever of its editions come and go.
pub proof fn a_new_edition_keeps_the_number(
  known: List<Member>,
  present: List<Sightings>,
  admitted: Size,
  k: Size,
  p: Size,
  id: Text,
) {
  require k < known.size and p < present.size
  require every at, other in known {
    (at == k) == any was in other.known_editions { was.id == id }
  }

  require any seen in present[p] { seen.id == id }
  require every was in known[k].known_editions { was.id == id }
  require every seen in present[p] { seen.id == id }

  // An unfinished edition, which is listed later, may have the id too.
  require every other in present[..p] {
    every seen in other { seen.id != id }
  }

  claim recognize(known, present, admitted).known_as[p] == k

  prove if recognize(known, present, admitted) returns found { found.settles(known, present, k, p) }
}
