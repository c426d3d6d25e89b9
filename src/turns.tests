import ./samples { sample_pair }

// Both clocks, this long after the sample turn began.
fn tick(since: Duration) -> MonotonicTime { MonotonicTime.distant_past() + 24h + since }
fn date(since: Duration) -> Moment { Moment.epoch() + 24h + since }

fn turn_of_two_seconds() -> Turn { Turn.new(1, sample_pair("a"), date(0s), tick(0s), 2s) }

test "a hold can begin only between the turn's end and its until" {
  (since, may) = each((1999ms, false), (2s, true), (6999ms, true), (7s, false))
  expect turn_of_two_seconds().may_stay_up(tick(since), date(since)) == may
}

test "a picture is down once either clock has passed its until" {
  turn = turn_of_two_seconds()
  expect not turn.may_stay_up(tick(3s), date(1h)) and not turn.may_stay_up(tick(8s), date(-1h))
  expect turn.time_on_screen(tick(3s)) == 3s and turn.time_on_screen(tick(1h)) == 7s
}

test "however often a hold is looked at, until stays ahead, moves seldom and stops at 60 s" {
  pause = each(10ms, 700ms, 1s)
  var turn = Turn { ..turn_of_two_seconds(), is_held_over: true }, since = 2s, renewals = 0
  while turn.may_stay_up(tick(since), date(since)) {
    if turn.renewed(tick(since), date(since)) is some(renewed) {
      turn = renewed
      renewals += 1
    }

    expect min(6s, 62s - since) <= turn.until - date(since) <= 9s
    since += min(pause, turn.time_left(tick(since)))
  }

  expect since == 61.8s and turn.until == date(62s) and renewals <= 18
}

test "until follows a date that has been moved" {
  turn = turn_of_two_seconds().renewed(tick(2s), date(2s)) else panic("a hold begins with one")
  moved = each(-1h, -2s, 2s)
  expect turn.renewed(tick(3s), date(3s)) is none
  expect turn.renewed(tick(3s), date(3s + moved))?.until == date(11s + moved)
}
