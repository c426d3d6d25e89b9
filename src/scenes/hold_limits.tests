// No hold lasts beyond 60 seconds or its `until`, whatever the clock and the disk do.
import server/scenarios {
  consistently, main_host, move_clock, read_file_bytes, set_disk_fault, wait, wait_for,
}
import /src/main { with_kiosk }
import /src/samples { png }
import ./helpers/folders { delete_folder, put_pair, start_a }
import ./helpers/machine { kiosk_time, rename, start_kiosk, stop, sync_disk }
import ./helpers/outputs {
  endings, expect_log_adds_up, is_up, on_screen, played, showing, time_until_down,
}

with scenarios

test "a hold ends after 60 seconds, and the picture doesn't come back" {
  with_kiosk(() => {
    (_, turn) = start_a(others: ["b"])
    delete_folder()
    _ = time_until_down(turn)
    expect 61.5s <= kiosk_time() - turn.started <= 62s
    expect consistently(70s, () => showing() is none)
    expect endings() == "a held_over" and 61_500 <= played()[0].ms <= 62_000
  })
}

test "a hold that's killed is logged up to its last until, and isn't taken up again" {
  with_kiosk(() => {
    (process, _) = start_a()
    delete_folder()
    wait(each(20s, 59s))
    process.signal(:kill)
    last = showing() else panic("it was held over")
    expect last.until - last.started <= 62s

    move_clock(each(1h, -1h))
    _ = start_kiosk("--turn 2s")
    expect on_screen() == "-" and endings() == "a interrupted"
    expect played()[0].ms == (last.until - last.started).ms()
  })
}

test "a picture that the player has taken down isn't brought back" {
  with_kiosk(() => {
    (_, turn) = start_a()
    delete_folder()
    (delay, ending) = each((500ms, "a finished"), (10s, "a held_over"))
    wait(delay)
    last = showing() else panic("a is on screen")
    if each(false, true) { main_host().pause(15s) } else { move_clock(1h) }

    expect consistently(30s, () => showing() is none or showing() == last)
    expect on_screen() == "-" and endings() == ending
    expect played()[0].ms <= (last.until - turn.started).ms()
  })
}

test "a picture isn't brought back if its until passes while a slow disk saves the next" {
  with_kiosk(() => {
    (_, turn) = start_a()
    delete_folder()
    wait(10s)
    last = showing() else panic("a is held over")
    set_disk_fault(:slow(4s))
    expect consistently(40s, () => showing() is none or showing() == last)
    set_disk_fault(:ok)
    expect on_screen() == "-" and endings() == "a held_over"
    expect played()[0].ms == (last.until - turn.started).ms()
  })
}

test "a hold outlasts a disk that takes a second for each sync" {
  with_kiosk(() => {
    (_, turn) = start_a()
    delete_folder()
    set_disk_fault(:slow(1s))
    expect consistently(60.5s, () => is_up(turn))

    // The disk may keep now.json from being removed on time, but the player goes by `until`.
    expect showing()?.until == turn.started + 62s
    wait_for(10s, () => showing() is none)
    expect endings() == "a held_over" and 61_500 <= played()[0].ms <= 62_000
  })
}

test "a date that's set back doesn't lengthen a hold, or leave until far ahead" {
  with_kiosk(() => {
    (_, turn) = start_a()
    delete_folder()
    delay = each(0s, 20s, 55s)
    wait(delay)
    move_clock(-1h)
    wait(1.5s)
    expect 61.5s <= 2.5s + delay + time_until_down(turn) <= 62s
  })
}

test "whatever fails during a hold, its picture is whole and its time is logged once" {
  with_kiosk(() => {
    put_pair("a")
    sync_disk()
    (process, turn) = start_a()
    rename("slides", "away")
    var seen_for = 0s
    began = Clock.monotonic() - (kiosk_time() - turn.started)
    simulate(() => {
      for _ in 0..6 {
        wait(1s)
        now = showing() else continue
        expect now.started == turn.started and read_file_bytes("state/{now.picture}") == png("a")
        if kiosk_time() < now.until { seen_for = Clock.monotonic() - began }
      }
    })

    process.signal(:term)
    _ = process.wait_for_exit(1m)
    stop(start_kiosk())
    expect played()[0].ms >= seen_for.ms() - 10
    expect played().count(line => line.started == turn.started) == 1
    expect_log_adds_up()
  })
}
