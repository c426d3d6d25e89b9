// Remembers the slides that have been admitted, so that each keeps its number, and with it its
// place in the rotation.
import json { Json }
import ./admission { Familiarity }
import ./matching { Matching, recognize, sightings }
import ./members { Member, traits_of }
import ./pairs { Pair, Sighting }
import ./rotation { SlideNumber }
import ./slides { Slide }

pub type Roster {
  members: List<Member> = [],
  last_number: SlideNumber = 0,
  roll_calls: Int = 0,
  // The numbers that have been given up since the last turn ended, each with the one it joined.
  joined: Map<SlideNumber, SlideNumber> = Map(),
}
  // No number is ever given out twice.
  claim every member in @members { member.number <= @last_number }
  claim every number, _ in @joined { number <= @last_number }
  claim every member in @members { not @joined.has(member.number) }
  claim every member in @members { member.last_call <= @roll_calls }
  // allow(slow-guard): a roster is read once, at the start, and has a few thousand slides at most.
  claim every i in 0..@members.size {
    every j in 0..i { @members[j].number < @members[i].number }
  }

pub Roster is Json, Equal

pub fn Roster.new() -> Roster { Roster {} }

pub fn Roster.familiarity(self, pair: Pair) -> Familiarity {
  // Only a slide with an id has several editions, and then no other slide knows them. So if several
  // know the pair, any of them will do.
  member = @members.first_where(member => member.knows(pair)) else return :unknown
  if member.known_editions.size > 1 { :one_of_several_editions } else { :only_edition }
}

// Returns the number that a slide goes by now, given the one that it had as this turn began.
pub fn Roster.current_number(self, number: SlideNumber) -> SlideNumber {
  @joined.get(number) else number
}

// Returns the slides by their numbers. All the editions of a slide share one. If several known
// slides have become one, their totals decide whose number that is.
//
// An unfinished slide gets no number, but it keeps the one that it had from going to another.
pub fn Roster.identify(
  edit self,
  admitted: [Pair],
  unfinished: [Sighting] = [],
  totals_ms: Map<SlideNumber, Int> = Map(),
) -> Map<SlideNumber, Slide> {
  spec before = old @members
  spec present = slides.group(admitted)
  spec found = recognize(before, sightings(present, unfinished), present.size)
  spec matches = survivors(before, found, totals_ms)

  // Each slide gets the number of a known slide that it's recognized as, or else an unused one.
  claim result.size == present.size
  claim every at, slide in present { result.get(number_for(at, matches, old self)) == slide }

  // Each is remembered as it is now, with any editions that have left, and any other as it was.
  claim every member in @members { member.follows_roll_call(before, result, @roll_calls) }

  // Nobody is dropped or renumbered, but those that join another.
  claim every k, member in before {
    if found.present_as[k] is some(p) and matches[p] != k {
      @has_forgotten(member.number)
    } else {
      not @has_forgotten(member.number)
    }
  }

  // They join the one that's kept.
  claim before Roster.join(_, leaving, kept) {
    any k, member in before {
      member.number == leaving
        and found.present_as[k] is some(p)
        and matches[p] is some(survivor)
        and survivor != k
        and before[survivor].number == kept
    }
  }

  grouped = slides.group(admitted)
  matching = recognize(@members, sightings(grouped, unfinished), grouped.size)
  kept = survivors(@members, matching, totals_ms)
  numbers = @members.map(member => member.number)
  numbered = @call_roll(grouped, kept, Set.of(admitted.map(pair => pair.name)))
  for at, number in numbers {
    invariant every k, member in before {
      @has_forgotten(member.number)
        == (k < at and found.present_as[k] is some(p) and matches[p] != k)
    }

    if matching.present_as[at] is some(p) and kept[p] is some(survivor) and survivor != at {
      @join(number, numbers[survivor])
    }
  }

  numbered
}

// For each slide that's present, returns the known one whose number, total and balance it keeps.
fn survivors(known: [Member], matching: Matching, totals_ms: Map<SlideNumber, Int>) -> List<Size?> {
  proved require matching.is_consistent(known.size)

  // It's one of those that the slide is recognized as, if there are any.
  claim result.size == matching.known_as.size
  claim every p, kept in result {
    if kept is some(k) {
      k < known.size and matching.present_as[k] == p
    } else {
      matching.known_as[p] is none
    }
  }

  // It has the largest total of them, and on a tie the lowest number.
  claim every k, other in known {
    if matching.present_as[k] is some(p) {
      result[p] is some(kept) and ranks_first(known[kept].number, other.number, totals_ms)
    }
  }

  var kept = copy matching.known_as
  for at, member in known {
    p = matching.present_as[at] else continue
    leader = kept[p] else panic("a slide that's recognized has a best match")
    if rank(member, totals_ms) > rank(known[leader], totals_ms) { kept[p] = at }
  }

  kept
}

fn rank(member: Member, totals_ms: Map<SlideNumber, Int>) -> (Int, Int) {
  (totals_ms.get(member.number) else 0, -member.number)
}

spec fn ranks_first(kept: Int, other: Int, totals_ms: Map<SlideNumber, Int>) -> Bool {
  kept_ms = totals_ms.get(kept) else 0
  other_ms = totals_ms.get(other) else 0
  other_ms < kept_ms or (other_ms == kept_ms and kept <= other)
}

// Remembers each slide as the member that it's matched with, or else as a new one, and returns them
// by their numbers. The other members are absent.
fn Roster.call_roll(
  edit self,
  present: [Slide],
  matches: [Size?],
  names_in_use: Set<Text>,
) -> Map<SlideNumber, Slide> {
  proved require present.size <= matches.size and every at, known in matches {
    if known is some(k) { k < @members.size and not matches[..at].has(k) }
  }

  // Nobody is dropped or renumbered.
  spec before = old @members
  claim @members.size >= before.size
  claim every at, member in before { @members[at].number == member.number }

  // Each slide gets the number of its match, or else an unused one.
  claim result.size == present.size
  claim every at, slide in present { result.get(number_for(at, matches, old self)) == slide }

  claim every member in @members { member.follows_roll_call(before, result, @roll_calls) }

  @roll_calls += 1
  for edit member in @members { member.absent_ms = member.absent_ms else 0 }

  var numbered = Map<SlideNumber, Slide>()
  for at, slide in present {
    invariant numbered.size == at and @last_number == old @last_number + newcomers(matches[..at])
    invariant every number, _ in numbered { number <= @last_number }
    invariant every k, member in before { numbered.has(member.number) == matches[..at].has(k) }
    invariant every done in 0..at {
      numbered.get(number_for(done, matches, old self)) == present[done]
    }

    invariant every k, member in @members {
      if numbered.get(member.number) is some(done) {
        member.adds_only(done, before.get(k))
      } else {
        k < before.size and member.known_editions == before[k].known_editions
      }
    }

    var known_editions = slide.editions.map(traits_of)
    if matches[at] is some(known) {
      number = @members[known].number

      // No earlier slide had this match.
      prove not matches[..at].has(known)
      prove number == before[known].number and not numbered.has(number)

      known_editions += @members[known].departed(slide, names_in_use)
      @members[known] = Member { number, known_editions, last_call: @roll_calls }
      numbered[number] = slide
    } else {
      @last_number += 1
      @members.push(Member { number: @last_number, known_editions, last_call: @roll_calls })
      numbered[@last_number] = slide
    }
  }

  numbered
}

// Drops a slide that has become one with another.
fn Roster.join(edit self, leaving: SlideNumber, kept: SlideNumber) {
  // Its number is never used again, and no other slide is touched.
  claim @last_number == old @last_number and @has_forgotten(leaving)
  claim every member in old @members { member.number == leaving or @members.has(member) }
  claim @roll_calls == old @roll_calls and every member in @members { (old @members).has(member) }

  at = @members.find_where(member => member.number == leaving) else panic("it's a member")
  @members.remove(at)
  for _, edit number in @joined {
    if number == leaving { number = kept }
  }

  @joined[leaving] = kept
}

spec fn newcomers(matches: [Size?]) -> Int { matches.count(known => known is none) }

// The known slide's number if there's a match, and otherwise the next that has never been used.
spec fn number_for(at: Int, matches: [Size?], roster: Roster) -> Int {
  if matches.get(at) is some(some(k)) and roster.members.get(k) is some(member) {
    return member.number
  }

  roster.last_number + newcomers(matches[..at.clamp(0, matches.size)]) + 1
}

// Whether a turn of this length takes a slide to thirty days of play without it.
pub spec fn Roster.is_long_gone_after(self, number: Int, ms: Int) -> Bool {
  any member in @members {
    member.number == number and member.absent_ms is some(so_far) and so_far + ms >= 2_592_000_000
  }
}

// Whether this number has been given up for another's since the last turn ended.
pub spec fn Roster.has_joined(self, number: Int) -> Bool { @joined.has(number) }

// Whether this number has been given out, and can't be again.
pub spec fn Roster.has_forgotten(self, number: Int) -> Bool {
  number <= @last_number and every member in @members { member.number != number }
}

// Counts a turn against the slides that are absent, and returns those that are now forgotten.
pub fn Roster.pass_time(edit self, ms: Int) -> List<SlideNumber> {
  claim every number in result {
    (old self).is_long_gone_after(number, ms) and @has_forgotten(number)
  }

  claim every number: Int {
    if (old self).is_long_gone_after(number, ms) { result.has(number) }
  }

  // The rest are remembered as they were.
  claim @last_number == old @last_number and identical(@joined, old @joined)
  claim every member in old @members {
    result.has(member.number) or any kept in @members {
      kept.number == member.number
        and kept.known_editions == member.known_editions
        and (kept.absent_ms is none) == (member.absent_ms is none)
    }
  }

  for edit member in @members {
    if member.absent_ms is some(so_far) { member.absent_ms = so_far + ms }
  }

  forgotten = @members.filter(member => member.is_long_gone()).map(member => member.number)
  @members.retain(member => not member.is_long_gone())
  forgotten
}

// Forgets the numbers that have joined others, and returns them. That has to wait for a turn's end,
// since the turn may be theirs.
pub fn Roster.forget_joined(edit self) -> List<SlideNumber> {
  claim every number in result { (old self).has_joined(number) and @has_forgotten(number) }
  claim every number: Int {
    if (old self).has_joined(number) { result.has(number) }
  }

  claim identical(self, Roster { ..old self, joined: @joined })

  replace(edit @joined, Map()).keys()
}
