// A slide is never chosen while its picture or its note is incomplete.
import server/scenarios { read_file_bytes, start_command, wait, write_file }
import /src/main { with_kiosk }
import /src/samples { note, png }
import /src/screen { Showing }
import ./helpers/folders { put_pair }
import ./helpers/machine { arguments, start_kiosk }
import ./helpers/outputs { expect_log_adds_up, on_screen, played, showing, watch }
import ./helpers/world { Act, Dish, Spot, World }

with scenarios

fn expect_only_fit_slides_are_shown(acts: [Act]) {
  with_kiosk(() => {
    var world = World {}, last: (Showing, List<u8>)? = none
    for step, spot in Spot.all { world.act(:put(spot, Dish.all[step % 2]), -1 - step) }
    _ = start_command("{arguments} --turn 1s")
    wait(2s)

    for step, act in acts {
      before = copy world
      world.act(act, step)
      acted_at = Clock.now()
      wait(700ms)

      // A turn's picture is still there, unchanged, until the next turn has ended too.
      if last is some((earlier, picture))
          and played().all(turn => turn.started <= earlier.started) {
        expect read_file_bytes("state/{earlier.picture}") == picture
      }

      now = showing() else {
        last = none
        continue
      }

      picture = read_file_bytes("state/{now.picture}") else panic("the picture is missing")

      // A turn that's held over gets a new `until`, but isn't chosen again.
      if last.map(seen => Showing { ..seen.0, until: now.until }) != now {
        expect world.allows(now.name, picture)
          or (now.started <= acted_at and before.allows(now.name, picture))
      }

      last = (now, picture)
    }

    // Once all is quiet, and any hold is over, the screen is blank only if it has to be.
    wait(if world.pairs.any((_, pair) => world.sold_out != pair.1) { 5s } else { 62s })
    expect (on_screen() != "-") == world.pairs.any((_, pair) => world.sold_out != pair.1)
    expect_log_adds_up()
  })
}

test "an incomplete slide waits until it's whole" {
  with_kiosk(() => {
    put_pair("a")
    put_pair("b", note(100))
    write_file("slides/b.png", png("b")[..100])
    _ = start_kiosk()
    expect watch(3) == "a a a"
    write_file("slides/b.png", png("b"))
    expect watch(2) == "a b"
  })
}

test "whatever is done to the files, only whole slides that are on sale are shown" (
  acts: [Act; 16],
) {
  set_time_limit(120s)
  expect_only_fit_slides_are_shown(acts)
}

test "a slide may be removed in its turn, and the next cut short at once" {
  expect_only_fit_slides_are_shown([:idle, :idle, :remove_picture(:b), :sell_out(:soup), :idle])
}
