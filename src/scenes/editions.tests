// Of a slide's editions, only the one in force plays.
import server/scenarios { remove_file, start_command, wait, write_file }
import /src/main { with_kiosk }
import /src/samples { note, png }
import ./helpers/folders { deal_fields, put_burger_deal_and_plain, put_misfit, put_pair }
import ./helpers/machine { arguments, rename, set_clock, start_kiosk, stop }
import ./helpers/outputs { expect_log_adds_up, names_of, numbers_played, played, played_on, watch }

with scenarios

test "a one-day deal takes over its slide's number and total, and hands them back" {
  set_time_limit(120s)
  with_kiosk(() => {
    put_burger_deal_and_plain()
    set_clock("01T23:58:00")
    var process = start_kiosk("--turn 1s")
    restart_day = each(0..=3)
    for day in 1..=3 {
      wait(if day == 1 { 10s } else { 45s })
      if day == restart_day {
        stop(process)
        expect not process.stderr().contains("left out")
        process = start_kiosk("--turn 1s")
      }

      wait(3s)
      set_clock("0{day}T23:59:55")
      wait(5s)
    }

    expect names_of(played_on(1)[..10]) == "burger plain ".repeat(5).trim()
    expect 29 <= played_on(2)[..40].count(turn => turn.name == "deal") <= 31
    expect 19 <= played_on(3)[..40].count(turn => turn.name == "burger") <= 21
    for (day, edition) in [(1, "burger"), (2, "deal"), (3, "burger")] {
      expect played_on(day).all(turn => turn.name == edition or turn.name == "plain")
    }

    expect numbers_played() == "burger=1 deal=1 plain=2"
    expect_log_adds_up()
    expect not process.stderr().contains("left out")
  })
}

test "no other edition stands in for one that's sold out, out of hours or passed over" {
  with_kiosk(() => {
    put_burger_deal_and_plain()
    write_file("sold-out.txt", "Bacon\n")
    match each("sold out", "out of hours", "no hours", "passed over") {
      "sold out" => put_pair("deal", note(3, ["Bacon"], deal_fields))
      "out of hours" => put_pair("deal", note(3, more: deal_fields + `, "hours": ["17:00-19:00"]`))
      "no hours" => put_pair("deal", note(3, more: deal_fields + `, "hours": []`))
      else => put_misfit("deal", note(3, more: deal_fields))
    }

    set_clock("02T12:00:00")
    _ = start_kiosk("--turn 1s")
    expect watch(6, 1s) == "plain ".repeat(6).trim()
  })
}

test "an edition that isn't admitted counts for nothing" {
  with_kiosk(() => {
    put_burger_deal_and_plain()
    write_file("slides/deal.png", png("deal")[..100])
    set_clock("02T12:00:00")
    _ = start_kiosk("--turn 1s")
    expect watch(4, 1s) == "burger plain burger plain"
  })
}

test "a folder that's replaced by one with the same editions never lets the wrong one play" {
  with_kiosk(() => {
    put_burger_deal_and_plain()
    set_clock("02T12:00:00")
    process = start_kiosk("--turn 1s")
    match each("at once", "just after a restart", "file by file") {
      "just after a restart" => {
        stop(process)
        _ = start_command("{arguments} --turn 1s")
        wait(1.5s)
      }
      "file by file" => {
        remove_file("slides/deal.json")
        wait(200ms)
      }
      else => {}
    }

    rename("slides", "old")
    put_burger_deal_and_plain()
    wait(10s)
    expect numbers_played() == "deal=1 plain=2"
  })
}

test "next month's edition takes over when this month's expires, and the turn at midnight runs on" {
  with_kiosk(() => {
    put_pair("march", note(more: `"id": "burger", "last_day": "2027-03-01"`))
    put_pair("next", note(more: `"id": "burger"` + each("", `, "first_day": "2027-03-02"`)))
    set_clock("01T23:59:45")
    _ = start_kiosk()
    expect watch(4) == "march march next next"
    expect played()
      .all(turn => turn.slide_number == 1 and turn.ending == :finished and turn.ms >= 10_000)
  })
}
