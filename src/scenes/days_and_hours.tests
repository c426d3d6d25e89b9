// A pair plays only within its days and its hours.
import server/scenarios { move_clock, remove_file, wait }
import /src/main { with_kiosk }
import /src/samples { note }
import ./helpers/folders { put_coffee_pancakes_and_wings, put_pair }
import ./helpers/machine { set_clock, start_kiosk }
import ./helpers/outputs { names_of, played_on, watch }

with scenarios

test "hours and last days go by the kiosk's own time zone" {
  with_kiosk(settings: ["TZ=EST5"], () => {
    remove_file("sold-out.txt")  // Slides with no dishes need no list.
    put_pair("early", note(more: `"hours": ["04:00-05:00"]`))
    put_pair("late", note(more: `"hours": ["22:00-02:00"], "last_day": "2027-03-01"`))
    _ = start_kiosk()
    expect watch(2) == "early early"
    move_clock(1h)
    expect watch(2) == "early -"
    move_clock(18h)
    expect watch(2) == "- late"
    move_clock(1h)
    expect watch(2) == "late -"
  })
}

test "Friday night's slide plays on into Saturday, but not past its last day" {
  with_kiosk(() => {
    put_coffee_pancakes_and_wings()
    (day, shown) = each(("05", "- -"), ("06", "wings wings"), ("07", "- -"))
    set_clock("{day}T01:00:00")
    _ = start_kiosk("--turn 1s")
    expect watch(2, 1s) == shown
  })
}

test "a slide that's sent ahead waits for its first day, and has no backlog" {
  with_kiosk(() => {
    put_pair("plain")
    put_pair("launch", note(more: `"first_day": "2027-03-02"`))
    set_clock("01T23:58:00")
    _ = start_kiosk("--turn 1s")
    wait(140s)
    expect played_on(1).size >= 115 and played_on(1).all(turn => turn.name == "plain")
    expect names_of(played_on(2)[..20]).count("launch") == 10
  })
}
