// Slides get the screen in proportion to their shares.
import server/scenarios { move_clock, remove_file, wait }
import /src/main { with_kiosk }
import /src/samples { note }
import ./helpers/folders { put_pair }
import ./helpers/machine { start_kiosk }
import ./helpers/outputs { on_screen, watch }

with scenarios

test "slides take turns by their shares" {
  with_kiosk(() => {
    put_pair("a", note(2))
    put_pair("b")
    _ = start_kiosk()
    expect watch(6) == "a b a a b a"
  })
}

test "slides join and leave without upsetting the rest" {
  with_kiosk(() => {
    for name in ["a", "b", "c"] { put_pair(name) }
    _ = start_kiosk()
    expect watch(1) == "a"
    put_pair("d")
    remove_file("slides/a.json")
    expect watch(7) == "b c d b c d b"
  })
}

test "a slide gets the same turns, however many editions it has and however often they change" {
  with_kiosk(() => {
    put_pair("a", note(4))
    for day in 1..=each(1, 9) {
      put_pair("b{day}", note(more: "\"id\": \"b\", \"first_day\": \"2027-03-0{day}\""))
    }

    _ = start_kiosk()
    var shown = ""
    for _ in 0..10 {
      shown += on_screen()[..1]
      move_clock(24h)
      wait(10s)
    }

    expect shown == "aabaaaabaa"
  })
}
