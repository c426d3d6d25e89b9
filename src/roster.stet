// Remembers the slides that have been admitted, so that each keeps its number, and with it its
// place in the rotation.
import json { Json }
import ./matching { recognize, recognize_by_notes, sightings }
import ./members { Member, Traits, traits_of }
import ./pairs { Pair, Sighting }
import ./rotation { SlideNumber }
import ./slides { Slide }

pub type Roster {
  members: List<Member> = [],
  last_number: SlideNumber = 0,
  roll_calls: Int = 0,
  // The numbers that have been given up since the last turn ended, each with the one it joined.
  joined: Map<SlideNumber, SlideNumber> = Map(),
}
  // No number is ever given out twice.
  claim every member in @members { member.number <= @last_number }
  claim every number, _ in @joined { number <= @last_number }
  claim every member in @members { not @joined.has(member.number) }
  claim every member in @members { member.last_call <= @roll_calls }
  // allow(slow-guard): a roster is read once, at the start, and has a few thousand slides at most.
  claim every i in 0..@members.size {
    every j in 0..i { @members[j].number < @members[i].number }
  }

pub Roster is Json, Equal

pub fn Roster.new() -> Roster { Roster {} }

// Returns whether this very picture has been admitted with this very note.
pub fn Roster.knows(self, pair: Pair) -> Bool { @members.any(member => member.knows(pair)) }

// Returns whether the pair is known as one of several editions.
pub fn Roster.knows_others(self, pair: Pair) -> Bool {
  @members.any(member => member.known_editions.size > 1 and member.knows(pair))
}

// Known slides that are now one, because pairs that had no id have gained this one.
pub data Union { id: Text, numbers: List<SlideNumber> }

// A pair that has gained an id brings its old slide along, if it has kept its name and its picture
// and nothing else in the folder is more like that slide.
pub fn Roster.unions(self, admitted: [Pair], unfinished: [Sighting]) -> List<Union> {
  // This spares most changes the slow part.
  names = Set.of(@members.filter_map(member => {
    if member.known_editions[0].id is none { member.known_editions[0].name } else { none }
  }))

  if not admitted.any(pair => pair.note.id is not none and names.has(pair.name)) { return [] }

  grouped = slides.group(admitted)
  matched = recognize_by_notes(@members, sightings(grouped, unfinished))
  var unions = List<Union>()
  for at, slide in grouped {
    id = slide.editions[0].note.id else continue
    owner = matched.known_as[at]
    var found = slide.editions.filter_map(pair => {
      if owner is some(k) and @members[k].known_editions.any(was => was.are_kept_by(pair)) {
        return none
      }

      matched.find_unmatched(:picture_and_name, @members, [pair.sighting()])
    })

    if owner is some(k) { found.push(k) }
    if found.size > 1 {
      unions.push(Union { id, numbers: found.map(k => @members[k].number) })
    }
  }

  unions
}

// Leaves just one of a union's slides, and gives that the id, by which `identify` will find it.
pub fn Roster.join(edit self, union: Union, kept: SlideNumber) {
  // The others' numbers are never used again, and no other slide is touched.
  claim @last_number == old @last_number
  claim every member in old @members {
    if member.number == kept {
      @members.has(Member {
        ..member,
        known_editions: [Traits { ..member.known_editions[0], id: union.id }]
          + member.known_editions[1..],
      })
    } else if union.numbers.has(member.number) {
      @has_forgotten(member.number)
    } else {
      @members.has(member)
    }
  }

  leaving = @members.filter(member => member.number != kept and union.numbers.has(member.number))
  @members.retain(member => member.number == kept or not union.numbers.has(member.number))
  if @members.find_where(member => member.number == kept) is some(at) {
    @members[at].known_editions[0].id = union.id
  }

  for _, edit number in @joined {
    if union.numbers.has(number) { number = kept }
  }

  for member in leaving { @joined[member.number] = kept }
}

// Returns the number that a slide goes by now, given the one that it had as this turn began.
pub fn Roster.current_number(self, number: SlideNumber) -> SlideNumber {
  @joined.get(number) else number
}

// Returns the slides by their numbers. All the editions of a slide share one.
//
// An unfinished slide gets no number, but it keeps the one that it had from going to another.
pub fn Roster.identify(
  edit self,
  admitted: [Pair],
  unfinished: [Sighting] = [],
) -> Map<SlideNumber, Slide> {
  // Nobody is dropped or renumbered.
  claim @members.size >= (old @members).size
  claim every at, member in old @members { @members[at].number == member.number }

  // Each slide gets the number of the known slide that it's recognized as, or else an unused one.
  spec before = old @members
  spec grouped = slides.group(admitted)
  spec matches = recognize(before, sightings(grouped, unfinished)).known_as
  claim result.size == grouped.size
  claim every at, slide in grouped { result.get(number_for(at, matches, old self)) == slide }

  // Each is remembered as it is now, with any editions that have left, and any other as it was.
  claim every member in @members {
    if result.get(member.number) is some(slide) {
      (every pair in slide.editions { member.known_editions.has(traits_of(pair)) })
        and member.absent_ms is none
        and member.last_call == @roll_calls
    }
  }

  // No edition is remembered but those that it has now, and those that it had.
  claim every at, member in @members {
    if result.get(member.number) is some(slide) { member.adds_only(slide, before.get(at)) }
  }

  claim every at, member in before {
    if not result.has(member.number) {
      @members[at] == Member { ..member, absent_ms: member.absent_ms else 0 }
    }
  }

  distinct = slides.group(admitted)
  matched = recognize(@members, sightings(distinct, unfinished))
  names = Set.of(admitted.map(pair => pair.name))

  @roll_calls += 1
  for edit member in @members { member.absent_ms = member.absent_ms else 0 }

  var numbered = Map<SlideNumber, Slide>()
  for at, slide in distinct {
    invariant numbered.size == at and @last_number == old @last_number + newcomers(matches[..at])
    invariant every number, _ in numbered { number <= @last_number }
    invariant every k, member in before {
      numbered.has(member.number) == (matched.present_as[k] is some(p) and p < at)
    }

    invariant every done in 0..at {
      numbered.get(number_for(done, matches, old self)) == distinct[done]
    }

    invariant every k, member in @members {
      if numbered.get(member.number) is some(done) {
        member.adds_only(done, before.get(k))
      } else {
        k < before.size and member.known_editions == before[k].known_editions
      }
    }

    var known_editions = slide.editions.map(traits_of)
    if matched.known_as[at] is some(known) {
      number = @members[known].number
      known_editions += @members[known].departed(slide, names)
      @members[known] = Member { number, known_editions, last_call: @roll_calls }
      numbered[number] = slide
    } else {
      @last_number += 1
      @members.push(Member { number: @last_number, known_editions, last_call: @roll_calls })
      numbered[@last_number] = slide
    }
  }

  numbered
}

spec fn newcomers(matches: [Size?]) -> Int { matches.count(known => known is none) }

// The known slide's number if there's a match, and otherwise the next that has never been used.
spec fn number_for(at: Int, matches: [Size?], roster: Roster) -> Int {
  if matches.get(at) is some(some(k)) and roster.members.get(k) is some(member) {
    return member.number
  }

  roster.last_number + newcomers(matches[..at.clamp(0, matches.size)]) + 1
}

// Whether a turn of this length takes a slide to thirty days of play without it.
pub spec fn Roster.is_long_gone_after(self, number: Int, ms: Int) -> Bool {
  any member in @members {
    member.number == number and member.absent_ms is some(so_far) and so_far + ms >= 2_592_000_000
  }
}

// Whether this number has been given up for another's since the last turn ended.
pub spec fn Roster.has_joined(self, number: Int) -> Bool { @joined.has(number) }

// Whether this number has been given out, and can't be again.
pub spec fn Roster.has_forgotten(self, number: Int) -> Bool {
  number <= @last_number and every member in @members { member.number != number }
}

// Counts a turn against the slides that are absent, and returns those that are now forgotten.
pub fn Roster.pass_time(edit self, ms: Int) -> List<SlideNumber> {
  claim every number in result {
    (old self).is_long_gone_after(number, ms) and @has_forgotten(number)
  }

  claim every number: Int {
    if (old self).is_long_gone_after(number, ms) { result.has(number) }
  }

  // The rest are remembered as they were.
  claim @last_number == old @last_number and identical(@joined, old @joined)
  claim every member in old @members {
    result.has(member.number) or any kept in @members {
      kept.number == member.number
        and kept.known_editions == member.known_editions
        and (kept.absent_ms is none) == (member.absent_ms is none)
    }
  }

  for edit member in @members {
    if member.absent_ms is some(so_far) { member.absent_ms = so_far + ms }
  }

  forgotten = @members.filter(member => member.is_long_gone()).map(member => member.number)
  @members.retain(member => not member.is_long_gone())
  forgotten
}

// Forgets the numbers that have joined others, and returns them. That has to wait for a turn's end,
// since the turn may be theirs.
pub fn Roster.forget_joined(edit self) -> List<SlideNumber> {
  claim every number in result { (old self).has_joined(number) and @has_forgotten(number) }
  claim every number: Int {
    if (old self).has_joined(number) { result.has(number) }
  }

  claim identical(self, Roster { ..old self, joined: @joined })

  replace(edit @joined, Map()).keys()
}
