const turn_ms = 10_000

// Plays some turns, and returns the slides that got them.
fn Rotation.play(edit self, shares: [(SlideNumber, Share)], turns: Int) -> List<SlideNumber> {
  entrants: Entrants = Map.of(shares, entrant => entrant)
  var shown = List<SlideNumber>()
  for _ in 0..turns {
    number = @next(entrants, turn_ms) else break
    @charge(entrants, number, turn_ms)
    shown.push(number)
  }

  shown
}

test "a large share is spread among the small ones" {
  var rotation = Rotation.new()
  expect rotation.play([(1, 4), (2, 1), (3, 1)], 6) == [1, 1, 2, 1, 3, 1]
}

test "a tie goes to the older slide, in whatever order they're listed" {
  var rotation = Rotation.new()
  expect rotation.play([(3, 1), (1, 1), (2, 1)], 3) == [1, 2, 3]
}

test "with no entrants, nothing is chosen" { expect Rotation.new().next(Map(), turn_ms) is none }

test "a slide that joins late, or comes back, doesn't take over the screen" {
  var rotation = Rotation.new()
  _ = rotation.play([(1, 1), (2, 1)], 2)
  _ = rotation.play([(1, 1)], 1000)
  expect rotation.play([(1, 1), (2, 1), (3, 1)], 6) == [1, 2, 3, 1, 2, 3]
}

test "a slide whose turn was cut short pays only for the time that it had" {
  var rotation = Rotation.new()
  rotation.charge(Map.of([1, 2], number => (number, Share(1))), 1, 1000)
  expect rotation.owed(1) == -500_000 and rotation.owed(2) == 500_000
}

test "the smallest share beside the largest still gets its turn" {
  var rotation = Rotation.new()
  expect rotation.play([(1, 1000), (2, 1)], 3003).count(number => number == 2) == 3
}

type SmallShare = Int where 1 <= it <= 9

test "each round gives every slide exactly its share" (shares: [SmallShare; 5]) {
  var rotation = Rotation.new(), entrants = List<(SlideNumber, Share)>()
  for number, share in shares { entrants.push((number, share)) }
  for _ in 0..3 {
    shown = rotation.play(entrants, shares.sum())
    for number, share in shares { expect shown.count(each => each == number) == share }
  }
}

// Each phase has a share for the slides that enter, and lasts for some turns. The fair number of
// turns is worked out in floats, with none of the rotation's arithmetic.
test "as slides come and go, each stays within two turns of its fair time" (
  phases: List<([Share?; 5], u8)>,
) {
  var rotation = Rotation.new(), behind = [0.0; 5]
  for (shares, turns) in phases {
    var entrants = List<(SlideNumber, Share)>()
    for number, share in shares {
      if share is some(amount) { entrants.push((number, amount)) }
    }

    all_shares = F64(entrants.sum(entrant => entrant.1))
    for shown in rotation.play(entrants, Int(turns) % 16) {
      for (number, share) in entrants { behind[number] += F64(share) / all_shares }
      behind[shown] -= 1.0
      expect behind.all(turns_behind => turns_behind.abs() <= 2.0)
    }
  }
}
