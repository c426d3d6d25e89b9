// Recognizes slides after they've been replaced or renamed, so that each keeps its number, and with
// it its place in the rotation.
import json { Json }
import ./pairs { Pair, Sighting }
import ./rotation { SlideNumber }
import ./slides { Slide }

// What one edition of a slide looked like when it was last seen.
data Traits { id: Text?, name: Text, picture_digest: Text, note_digest: Text, note_file: Text }

fn traits_of(pair: Pair) -> Traits {
  // What's remembered of a slide is all that's seen of it.
  claim pair.sighting() == Sighting {
    name: result.name,
    id: result.id,
    picture_digest: result.picture_digest,
    note_digest: result.note_digest,
    note_file: result.note_file,
  }

  Traits {
    id: pair.note.id,
    name: pair.name,
    picture_digest: pair.picture_digest,
    note_digest: pair.note_digest,
    note_file: pair.note_file,
  }
}

// What two sightings of one slide may have in common.
table Clue           | weight: Int {
  id                 | 7
  contents           | 6
  note_file_and_name | 5
  note_file          | 4
  picture_and_name   | 3
  picture            | 2
  name               | 1
}

fn Clue.links(self, a: Traits, b: Sighting) -> Bool {
  if a.id is not none and b.id is not none { return self is :id and a.id == b.id }

  match self {
    :id => false
    :contents => a.picture_digest == b.picture_digest and a.note_digest == b.note_digest
    // Hard links let several slides have one note.
    :note_file_and_name =>
      a.name == b.name and a.note_file == b.note_file and a.note_digest == b.note_digest
    :note_file => a.note_file == b.note_file and a.note_digest == b.note_digest
    // A picture that's still arriving may turn out to be the same one.
    :picture_and_name =>
      a.name == b.name and (b.picture_digest is none or a.picture_digest == b.picture_digest)
    // A picture with no note may be an old one that has been put aside.
    :picture => a.picture_digest == b.picture_digest and b.note_digest is not none
    :name => a.name == b.name
  }
}

// What's seen of each of one slide's editions.
type Sightings = List<Sighting>

fn Clue.links_any(self, known: Member, seen: [Sighting]) -> Bool {
  claim if result { likeness(known, seen) >= @weight }
  claim if likeness(known, seen) == @weight { result }

  seen.any(edition => known.has_edition(was => @links(was, edition)))
}

// How strong the case is that a slide is a known one, going by the editions that are most alike.
spec fn likeness(known: Member, seen: [Sighting]) -> Int {
  claim every was in known.editions() {
    every edition in seen { pair_likeness(was, edition) <= result }
  }

  claim result == 0 or are_alike(known, seen, result)

  best_likeness(known, seen, 7)
}

spec fn best_likeness(known: Member, seen: [Sighting], most: Int) -> Int {
  claim result >= 0 and (result == 0 or are_alike(known, seen, result))
  claim every was in known.editions() {
    every edition in seen { not (result < pair_likeness(was, edition) <= most) }
  }

  if most <= 0 { return 0 }
  if are_alike(known, seen, most) { most } else { best_likeness(known, seen, most - 1) }
}

spec fn are_alike(known: Member, seen: [Sighting], just: Int) -> Bool {
  any was in known.editions() {
    any edition in seen { pair_likeness(was, edition) == just }
  }
}

// The same for one edition of each, in the order that NOTES.md gives. It's 0 if they can't be of
// the same slide.
spec fn pair_likeness(was: Traits, seen: Sighting) -> Int {
  if was.id is not none and seen.id is not none {
    return if was.id == seen.id { 7 } else { 0 }
  }

  same_picture = seen.picture_digest == was.picture_digest
  same_note = seen.note_digest == was.note_digest
  if same_note and same_picture { return 6 }
  if same_note and seen.note_file == was.note_file {
    return if seen.name == was.name { 5 } else { 4 }
  }

  if seen.name == was.name {
    return if same_picture or seen.picture_digest is none { 3 } else { 1 }
  }

  if same_picture and seen.note_digest is not none { 2 } else { 0 }
}

// Pairs slides that are present with known ones, by their positions in the two lists.
data Pairing { known_as: List<Size?>, present_as: List<Size?> }

// Whether the two lists agree, and pair only slides that are at least this alike.
spec fn Pairing.is_sound(self, known: [Member], present: [Sightings], least: Int) -> Bool {
  @known_as.size == present.size
    and @present_as.size == known.size
    and (every p in 0..present.size {
      if @known_as[p] is some(k) {
        k < known.size and @present_as[k] == p and likeness(known[k], present[p]) >= least
      }
    })
    and (every k in 0..known.size {
      if @present_as[k] is some(p) { p < present.size and @known_as[p] == k }
    })
}

// Whether these two are paired, or one of them has a better match. Between equal matches, the
// better is the known slide that was here last, or the sighting that's listed first.
spec fn Pairing.settles(self, known: [Member], present: [Sightings], k: Int, p: Int) -> Bool {
  wanted = likeness(known[k], present[p])
  if @known_as[p] is some(other) {
    got = likeness(known[other], present[p])
    if got > wanted or (got == wanted and known[other].last_call >= known[k].last_call) {
      return true
    }
  }

  rival = @present_as[k] else return false
  got = likeness(known[k], present[rival])
  got > wanted or (got == wanted and rival < p)
}

// Whether every match that's at least this strong has been made, or has lost to a better one.
spec fn Pairing.is_best(self, known: [Member], present: [Sightings], least: Int) -> Bool {
  @is_sound(known, present, least) and every p in 0..present.size {
    every k in 0..known.size {
      if likeness(known[k], present[p]) >= least { @settles(known, present, k, p) }
    }
  }
}

// Pairs up the slides that are still unpaired, wherever the clue links them.
fn Pairing.follow(edit self, clue: Clue, known: [Member], present: [Sightings]) {
  proved require @is_best(known, present, clue.weight + 1)
  claim @is_best(known, present, clue.weight)

  for at, seen in present {
    invariant @is_sound(known, present, clue.weight)

    invariant every p in 0..present.size {
      every k in 0..known.size {
        if likeness(known[k], present[p]) >= clue.weight + if p < at { 0 } else { 1 } {
          @settles(known, present, k, p)
        }
      }
    }

    if @known_as[at] is none and @find_unpaired(clue, known, seen) is some(found) {
      @known_as[at] = found
      @present_as[found] = at
    }
  }
}

// Several slides may have had one name or one picture. Then it's the one that had it last.
fn Pairing.find_unpaired(self, clue: Clue, known: [Member], seen: [Sighting]) -> Size? {
  proved require @present_as.size == known.size
  claim if result is some(k) {
    k < known.size and @present_as[k] is none and clue.links_any(known[k], seen)
  }

  claim every k in 0..known.size {
    if @present_as[k] is none and clue.links_any(known[k], seen) {
      result is some(best) and known[k].last_call <= known[best].last_call
    }
  }

  var found: Size? = none
  for at, member in known {
    if @present_as[at] is not none { continue }
    if found is some(best) and member.last_call <= known[best].last_call { continue }
    if clue.links_any(member, seen) { found = at }
  }

  found
}

// Makes the matches that count for more than a picture and a name.
fn recognize_by_notes(known: [Member], present: [Sightings]) -> Pairing {
  claim result.is_best(known, present, 4)

  var pairing = Pairing {
    known_as: List<Size?>.filled(present.size, none),
    present_as: List<Size?>.filled(known.size, none),
  }

  pairing.follow(:id, known, present)
  pairing.follow(:contents, known, present)
  pairing.follow(:note_file_and_name, known, present)
  pairing.follow(:note_file, known, present)
  pairing
}

// Works out which of the known slides each of those that are present is.
fn recognize(known: [Member], present: [Sightings]) -> Pairing {
  // No two slides are taken for the same one, and none for one that it's nothing like. A match is
  // passed over only for a better one, so a slide is new only if all that it resembles are taken.
  claim result.is_best(known, present, 1)

  // The name is the last resort, because slides that are renumbered take each other's names.
  var pairing = recognize_by_notes(known, present)
  pairing.follow(:picture_and_name, known, present)
  pairing.follow(:picture, known, present)
  pairing.follow(:name, known, present)
  pairing
}

// Whether any editions of the two have a name, an id, a note file or all of their contents in
// common.
spec fn share_more_than_a_picture(known: Member, editions: [Sighting]) -> Bool {
  any was in known.editions() {
    any seen in editions {
      seen.name == was.name
        or (seen.id is not none and seen.id == was.id)
        or (seen.note_digest == was.note_digest
          and (seen.note_file == was.note_file or seen.picture_digest == was.picture_digest))
    }
  }
}

// A slide that has kept its name and its picture, finished or not, keeps its number, however many
// others have that picture. It's enough that one of its editions has.
pub proof fn staying_keeps_the_number(
  known: List<Member>,
  present: List<Sightings>,
  k: Size,
  p: Size,
  was: Traits,
  seen: Sighting,
) {
  require k < known.size and p < present.size
  require known[k].editions().has(was) and present[p].has(seen)
  require seen.name == was.name and seen.picture_digest == was.picture_digest
  require seen.id is none or seen.id == was.id
  require every at, other in known { at == k or not share_more_than_a_picture(other, present[p]) }
  require every at, other in present { at == p or not share_more_than_a_picture(known[k], other) }

  claim recognize(known, present).known_as[p] == k
}

// Whether any editions of the two have a name, an id or all of their contents in common.
spec fn share_more_than_one_file(known: Member, editions: [Sighting]) -> Bool {
  any was in known.editions() {
    any seen in editions {
      seen.name == was.name
        or (seen.id is not none and seen.id == was.id)
        or (seen.note_digest == was.note_digest and seen.picture_digest == was.picture_digest)
    }
  }
}

// A slide whose note is untouched keeps its number when its picture is replaced, however many
// others have that note, or seem to have that very file.
pub proof fn a_new_picture_keeps_the_number(
  known: List<Member>,
  present: List<Sightings>,
  k: Size,
  p: Size,
  was: Traits,
  seen: Sighting,
) {
  require k < known.size and p < present.size
  require known[k].editions().has(was) and present[p].has(seen)
  require seen.name == was.name and seen.id == was.id
  require seen.note_digest == was.note_digest and seen.note_file == was.note_file
  require every at, other in known { at == k or not share_more_than_one_file(other, present[p]) }
  require every at, other in present { at == p or not share_more_than_one_file(known[k], other) }

  claim recognize(known, present).known_as[p] == k
}

// A slide keeps its number while its id stays, whichever of its editions come and go.
pub proof fn a_new_edition_keeps_the_number(
  known: List<Member>,
  present: List<Sightings>,
  k: Size,
  p: Size,
  id: Text,
) {
  require k < known.size and p < present.size
  require every at, other in known {
    (at == k) == any was in other.editions() { was.id == id }
  }

  require any seen in present[p] { seen.id == id }
  require every was in known[k].editions() { was.id == id }
  require every seen in present[p] { seen.id == id }

  // An unfinished edition, which is listed later, may have the id too.
  require every other in present[..p] {
    every seen in other { seen.id != id }
  }

  claim recognize(known, present).known_as[p] == k
}

// A slide is forgotten once others have played for this long without it in the folder. That doesn't
// go by the date, which a kiosk may have wrong.
const longest_absence_ms = 30 * 24 * 60 * 60 * 1000

data Member {
  number: SlideNumber,
  traits: Traits,
  other_editions: List<Traits> = [],
  absent_ms: Int? = none,  // none while it's in the folder
  last_call: Int = 0,      // the last roll call that it was admitted for
}

spec fn Member.editions(self) -> [Traits] { [@traits] + @other_editions }

fn Member.has_edition(self, test: fn(Traits) -> Bool) -> Bool {
  test(@traits) or @other_editions.any(test)
}

fn Traits.are_of(self, pair: Pair) -> Bool {
  @picture_digest == pair.picture_digest and @note_digest == pair.note_digest
}

fn Traits.are_kept_by(self, pair: Pair) -> Bool {
  @name == pair.name and @picture_digest == pair.picture_digest
}

fn Member.knows(self, pair: Pair) -> Bool { @has_edition(was => was.are_of(pair)) }

// Returns the editions that have left and are worth remembering. A folder that's emptied and filled
// again loses them one at a time, and if one had to settle again, another would play in its place.
// A new pair clears them, so that they never pile up.
fn Member.departed(self, slide: Slide, names_in_use: Set<Text>) -> List<Traits> {
  if not slide.editions.all(pair => @knows(pair)) { return [] }

  (@other_editions + [@traits]).filter(
    was => not names_in_use.has(was.name) and not slide.editions.any(pair => was.are_of(pair))
  )
}

spec fn Member.adds_only(self, slide: Slide, earlier: Member?) -> Bool {
  every was in @other_editions {
    (any pair in slide.editions { was == traits_of(pair) })
      or (earlier is some(member) and member.editions().has(was))
  }
}

pub type Roster {
  members: List<Member> = [],
  last_number: SlideNumber = 0,
  roll_calls: Int = 0,
  // The numbers that have been given up since the last turn ended, each with the one it joined.
  joined: Map<SlideNumber, SlideNumber> = Map(),
}
  // No number is ever given out twice.
  claim every member in @members { member.number <= @last_number }
  claim every number, _ in @joined { number <= @last_number }
  claim every member in @members { not @joined.has(member.number) }
  claim every member in @members { member.last_call <= @roll_calls }
  // allow(slow-guard): a roster is read once, at the start, and has a few thousand slides at most.
  claim every i in 0..@members.size {
    every j in 0..i { @members[j].number < @members[i].number }
  }

pub Roster is Json, Equal

pub fn Roster.new() -> Roster { Roster {} }

// Returns whether this very picture has been admitted with this very note.
pub fn Roster.knows(self, pair: Pair) -> Bool { @members.any(member => member.knows(pair)) }

// Returns whether the pair is known as one of several editions.
pub fn Roster.knows_others(self, pair: Pair) -> Bool {
  @members.any(member => not member.other_editions.is_empty() and member.knows(pair))
}

// Known slides that are now one, because pairs that had no id have gained this one.
pub data Union { id: Text, numbers: List<SlideNumber> }

// A pair that has gained an id brings its old slide along, if it has kept its name and its picture
// and nothing else in the folder is more like that slide.
pub fn Roster.unions(self, admitted: [Pair], unfinished: [Sighting]) -> List<Union> {
  // This spares most changes the slow part.
  names = Set.of(@members.filter(member => member.traits.id is none).map(each => each.traits.name))
  if not admitted.any(pair => pair.note.id is not none and names.has(pair.name)) { return [] }

  grouped = slides.group(admitted)
  pairing = recognize_by_notes(@members, sightings(grouped, unfinished))
  var unions = List<Union>()
  for at, slide in grouped {
    id = slide.editions[0].note.id else continue
    owner = pairing.known_as[at]
    var found = slide.editions.filter_map(pair => {
      if owner is some(k) and @members[k].has_edition(was => was.are_kept_by(pair)) { return none }
      pairing.find_unpaired(:picture_and_name, @members, [pair.sighting()])
    })

    if owner is some(k) { found.push(k) }
    if found.size > 1 {
      unions.push(Union { id, numbers: found.map(k => @members[k].number) })
    }
  }

  unions
}

// Leaves just one of a union's slides, and gives that the id, by which `identify` will find it.
pub fn Roster.join(edit self, union: Union, kept: SlideNumber) {
  // The others' numbers are never used again, and no other slide is touched.
  claim @last_number == old @last_number
  claim every member in old @members {
    if member.number == kept {
      @members.has(Member { ..member, traits: Traits { ..member.traits, id: union.id } })
    } else if union.numbers.has(member.number) {
      @has_forgotten(member.number)
    } else {
      @members.has(member)
    }
  }

  leaving = @members.filter(member => member.number != kept and union.numbers.has(member.number))
  @members.retain(member => member.number == kept or not union.numbers.has(member.number))
  if @members.find_where(member => member.number == kept) is some(at) {
    @members[at].traits.id = union.id
  }

  for _, edit number in @joined {
    if union.numbers.has(number) { number = kept }
  }

  for member in leaving { @joined[member.number] = kept }
}

// Returns the number that a slide goes by now, given the one that it had as this turn began.
pub fn Roster.current_number(self, number: SlideNumber) -> SlideNumber {
  @joined.get(number) else number
}

// Returns the slides by their numbers. All the editions of a slide share one.
//
// An unfinished slide gets no number, but it keeps the one that it had from going to another.
pub fn Roster.identify(
  edit self,
  admitted: [Pair],
  unfinished: [Sighting] = [],
) -> Map<SlideNumber, Slide> {
  // Nobody is dropped or renumbered.
  claim @members.size >= (old @members).size
  claim every at, member in old @members { @members[at].number == member.number }

  // Each slide gets the number of the known slide that it's recognized as, or else an unused one.
  spec before = old @members
  spec grouped = slides.group(admitted)
  spec matches = recognize(before, sightings(grouped, unfinished)).known_as
  claim result.size == grouped.size
  claim every at, slide in grouped { result.get(number_for(at, matches, old self)) == slide }

  // Each is remembered as it is now, with any editions that have left, and any other as it was.
  claim every member in @members {
    if result.get(member.number) is some(slide) {
      member.traits == traits_of(slide.editions[0])
        and (every pair in slide.editions[1..] { member.other_editions.has(traits_of(pair)) })
        and member.absent_ms is none
        and member.last_call == @roll_calls
    }
  }

  // No edition is remembered but those that it has now, and those that it had.
  claim every at, member in @members {
    if result.get(member.number) is some(slide) { member.adds_only(slide, before.get(at)) }
  }

  claim every at, member in before {
    if not result.has(member.number) {
      @members[at] == Member { ..member, absent_ms: member.absent_ms else 0 }
    }
  }

  distinct = slides.group(admitted)
  pairing = recognize(@members, sightings(distinct, unfinished))
  names = Set.of(admitted.map(pair => pair.name))

  @roll_calls += 1
  for edit member in @members { member.absent_ms = member.absent_ms else 0 }

  var numbered = Map<SlideNumber, Slide>()
  for at, slide in distinct {
    invariant numbered.size == at and @last_number == old @last_number + newcomers(matches[..at])
    invariant every number, _ in numbered { number <= @last_number }
    invariant every k, member in before {
      numbered.has(member.number) == (pairing.present_as[k] is some(p) and p < at)
    }

    invariant every done in 0..at {
      numbered.get(number_for(done, matches, old self)) == distinct[done]
    }

    invariant every k, member in @members {
      if numbered.get(member.number) is some(done) {
        member.adds_only(done, before.get(k))
      } else {
        k < before.size and member.editions() == before[k].editions()
      }
    }

    traits = traits_of(slide.editions[0])
    var other_editions = slide.editions[1..].map(traits_of)
    if pairing.known_as[at] is some(known) {
      number = @members[known].number
      other_editions += @members[known].departed(slide, names)
      @members[known] = Member { number, traits, other_editions, last_call: @roll_calls }
      numbered[number] = slide
    } else {
      @last_number += 1
      @members.push(Member { number: @last_number, traits, other_editions, last_call: @roll_calls })
      numbered[@last_number] = slide
    }
  }

  numbered
}

spec fn newcomers(matches: [Size?]) -> Int { matches.count(known => known is none) }

// The known slide's number if there's a match, and otherwise the next that has never been used.
spec fn number_for(at: Int, matches: [Size?], roster: Roster) -> Int {
  if matches.get(at) is some(some(k)) and roster.members.get(k) is some(member) {
    return member.number
  }

  roster.last_number + newcomers(matches[..at.clamp(0, matches.size)]) + 1
}

// The admitted slides come first, so that they win a tie.
fn sightings(admitted: [Slide], unfinished: [Sighting]) -> List<Sightings> {
  admitted.map(slide => slide.editions.map(pair => pair.sighting()))
    + unfinished.map(pair => List.filled(1, pair))
}

// Whether a turn of this length takes a slide to thirty days of play without it.
pub spec fn Roster.is_long_gone_after(self, number: Int, ms: Int) -> Bool {
  any member in @members {
    member.number == number and member.absent_ms is some(so_far) and so_far + ms >= 2_592_000_000
  }
}

// Whether this number has been given up for another's since the last turn ended.
pub spec fn Roster.has_joined(self, number: Int) -> Bool { @joined.has(number) }

// Whether this number has been given out, and can't be again.
pub spec fn Roster.has_forgotten(self, number: Int) -> Bool {
  number <= @last_number and every member in @members { member.number != number }
}

// Counts a turn against the slides that are absent, and returns those that are now forgotten.
pub fn Roster.pass_time(edit self, ms: Int) -> List<SlideNumber> {
  claim every number in result {
    (old self).is_long_gone_after(number, ms) and @has_forgotten(number)
  }

  claim every number: Int {
    if (old self).is_long_gone_after(number, ms) { result.has(number) }
  }

  // The rest are remembered as they were.
  claim @last_number == old @last_number and identical(@joined, old @joined)
  claim every member in old @members {
    result.has(member.number) or any kept in @members {
      kept.number == member.number
        and kept.traits == member.traits
        and kept.other_editions == member.other_editions
        and (kept.absent_ms is none) == (member.absent_ms is none)
    }
  }

  for edit member in @members {
    if member.absent_ms is some(so_far) { member.absent_ms = so_far + ms }
  }

  forgotten = @members.filter(member => member.is_long_gone()).map(member => member.number)
  @members.retain(member => not member.is_long_gone())
  forgotten
}

// Forgets the numbers that have joined others, and returns them. That has to wait for a turn's end,
// since the turn may be theirs.
pub fn Roster.forget_joined(edit self) -> List<SlideNumber> {
  claim every number in result { (old self).has_joined(number) and @has_forgotten(number) }
  claim every number: Int {
    if (old self).has_joined(number) { result.has(number) }
  }

  claim identical(self, Roster { ..old self, joined: @joined })

  replace(edit @joined, Map()).keys()
}

fn Member.is_long_gone(self) -> Bool { @absent_ms is some(ms) and ms >= longest_absence_ms }
