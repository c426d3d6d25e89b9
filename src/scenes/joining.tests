// When a pair gains another slide's id, the two become one, with the larger total.
import server/scenarios { move_clock, wait, wait_for, write_file }
import /src/main { with_kiosk }
import /src/samples { note }
import ./helpers/folders { put_pair }
import ./helpers/machine { kiosk_time, start_kiosk, stop }
import ./helpers/outputs { expect_log_adds_up, names_of, numbers_played, played }

with scenarios

const burger_id = `"id": "burger"`

fn put_deal(first_day: Str) {
  put_pair("deal", note(more: "{burger_id}, \"first_day\": \"{first_day}\""))
}

test "a slide keeps its number and its total if its deal arrives before its id" {
  with_kiosk(() => {
    for name in ["burger", "fries"] { put_pair(name) }
    process = start_kiosk("--turn 1s")
    wait(20s)
    put_deal("2027-05-01")
    wait(4s)
    write_file("slides/burger.json", note(more: burger_id))
    wait(8s)
    expect names_of(played().last_items(2)).contains("burger")

    stop(process)
    move_clock(24h * 61)
    _ = start_kiosk("--turn 1s")
    wait(4s)
    expect numbers_played() == "burger=1 deal=1 fries=2"
    expect_log_adds_up()
  })
}

test "a deal that has played as a new slide joins the slide that gains its id, whoever is on screen" {
  with_kiosk(() => {
    for name in ["burger", "fries"] { put_pair(name) }
    process = start_kiosk("--turn 1s")
    wait(20s)
    put_deal("2027-03-01")
    wait(each(8s, 9s, 10s))
    write_file("slides/burger.json", note(more: burger_id))
    wait_for(4s, () => process.stderr().count(`"burger": admitted`) == 2)
    admitted_at = kiosk_time()
    if each(false, true) {
      process.signal(:kill)
      _ = start_kiosk("--turn 1s")
    }

    put_pair("new")
    wait(10s)
    later = played().filter(turn => turn.started > admitted_at)
    expect later.all(turn => turn.name != "burger" and turn.slide_number != 3)
    expect numbers_played() == "burger=1 deal=1 deal=3 fries=2 new=4"
    expect_log_adds_up()
  })
}

test "a deal keeps its own number and total if the slide that gains its id has had less" {
  with_kiosk(() => {
    put_deal("2027-03-01")
    put_pair("fries")
    _ = start_kiosk("--turn 1s")
    wait(20s)
    put_pair("burger")
    wait(8s)
    write_file("slides/burger.json", note(more: burger_id))
    wait(8s)
    expect not names_of(played().last_items(6)).contains("burger")
    expect numbers_played() == "burger=3 deal=1 fries=2"
    expect_log_adds_up()
  })
}
