// These tests run the real main on a simulated machine, and watch it as the player would. The
// machine's clock starts just after 09:00 UTC on 2027-03-01.
import server/scenarios {
  consistently, main_host, move_clock, read_file_bytes, remove_file, run_command, set_disk_fault,
  start_command, wait, wait_for, write_file,
}
import ./samples { note, png }
import ./scenes/helpers/folders { delete_folder, put_large_slide, put_slide, start_a }
import ./scenes/helpers/machine {
  arguments, kiosk_time, rename, set_clock, set_free_bytes, start_kiosk, stat_of, stop, sync_disk,
}
import ./scenes/helpers/outputs {
  endings, expect_log_adds_up, is_up, numbers_played, on_screen, played, showing, time_until_down,
  times_held_over, times_passed_over,
}
import ./scenes/helpers/world { Act, World }

with scenarios

// Runs a scene on a machine that has the program and an empty sold-out list. `settings` are
// environment variables.
pub fn with_kiosk(settings: [Str] = [], scene: fn()) {
  scenarios.run(main, autostart: false, settings: settings, files: [("sold-out.txt", "")], scene)
}

test "a signal clears the screen" {
  with_kiosk(() => {
    put_slide("a")
    process = start_kiosk()
    process.signal(:term)
    expect process.wait_for_exit(1s) == 143 and on_screen() == "-"
  })
}

test "a second copy refuses to start, and leaves the screen alone" {
  with_kiosk(() => {
    put_slide("a")
    _ = start_kiosk()
    expect run_command(arguments).exit_code == 1 and on_screen() == "a"
  })
}

test "a wrong command line is refused" {
  with_kiosk(() => {
    expect run_command("{arguments} --turn 0s").exit_code == 2
    expect run_command("--slides a --sold-out b --state a/state").exit_code == 2
    expect run_command("--slides a/pictures --sold-out b --state a").exit_code == 2
  })
}

test "the last picture stays up until a new folder's slide can follow it" {
  with_kiosk(() => {
    (process, turn) = start_a(others: ["b"])
    delete_folder()
    put_slide("c", folder: "next")
    expect consistently(10s, () => is_up(turn))
    rename("next", "slides")
    expect time_until_down(turn) <= 4s

    next = showing() else panic("the screen is blank")
    expect next.slide == "c" and endings() == "a held_over"
    expect (played()[0].ms - (next.started - turn.started).ms()).abs() <= 500
    expect times_held_over(process) == 1 and process.stderr().contains(`"a": held over`)
  })
}

test "a hold ends after 60 seconds, and the picture doesn't come back" {
  with_kiosk(() => {
    (_, turn) = start_a(others: ["b"])
    delete_folder()
    _ = time_until_down(turn)
    expect 61.5s <= kiosk_time() - turn.started <= 62s
    expect consistently(70s, () => showing() is none)
    expect endings() == "a held_over" and 61_500 <= played()[0].ms <= 62_000
  })
}

test "the screen is never blank while eight slides are replaced at a file a second" {
  with_kiosk(() => {
    for number in 1..=8 { put_slide("old{number}") }
    _ = start_kiosk("--turn 2s")
    wait(16s)
    delete_folder()
    for number in 1..=8 {
      for (kind, contents) in [("png", png("new{number}")), ("json", copy note().bytes)] {
        expect consistently(1s, () => showing() is not none)
        write_file("slides/new{number}.{kind}", contents)
      }
    }

    expect consistently(30s, () => showing() is not none)
    for number in 1..=8 { expect played().any(turn => turn.name == "new{number}") }
    expect_log_adds_up()
  })
}

test "the only slide's old picture stays up until its new one is whole" {
  with_kiosk(() => {
    (_, turn) = start_a()
    write_file("slides/a.png", png("new")[..100])
    expect consistently(8s, () => is_up(turn))
    write_file("slides/a.png", png("new"))
    expect time_until_down(turn) <= 4s
    expect read_file_bytes("state/{showing()?.picture else "none"}") == png("new")

    wait(2.5s)
    expect endings() == "a held_over, a finished" and numbers_played() == "a=1"
    expect played()[1].total_ms == played()[0].ms + played()[1].ms
  })
}

test "a turn that another slide can follow isn't held over" {
  with_kiosk(() => {
    (process, turn) = start_a(others: ["b"])
    for kind in ["png", "json"] { remove_file("slides/a.{kind}") }
    _ = time_until_down(turn)
    expect on_screen() == "b" and endings() == "a finished" and 2000 <= played()[0].ms <= 2050
    expect times_held_over(process) == 0
  })
}

test "a hold ends when its slide is admitted again, though it may not be shown" {
  with_kiosk(() => {
    (_, turn) = start_a()
    write_file("slides/a.json", note()[..9])
    expect consistently(8s, () => is_up(turn))
    write_file("slides/a.json", note(more: `"hours": []`))
    expect time_until_down(turn) <= 4s
    expect on_screen() == "-" and endings() == "a held_over"
  })
}

test "a hold ends when its slide is admitted again, though under another's number" {
  with_kiosk(() => {
    put_slide("0", note(more: `"id": "x", "first_day": "2027-04-01"`))
    (_, turn) = start_a()
    write_file("slides/a.json", note(more: `"id": "x", "hours": []`))
    expect time_until_down(turn) <= 4s
    expect on_screen() == "-" and endings() == "a held_over" and numbers_played() == "a=2"
  })
}

test "a signal ends a hold, and a restart doesn't take it up" {
  with_kiosk(() => {
    (process, turn) = start_a(others: ["b"])
    delete_folder()
    expect consistently(11s, () => is_up(turn))
    stop(process)
    expect on_screen() == "-" and endings() == "a stopped" and 11_500 <= played()[0].ms <= 12_500

    _ = start_command("{arguments} --turn 2s")
    expect consistently(20s, () => on_screen() == "-") and played().size == 1
  })
}

test "a dish that sells out takes its picture down at once, before a hold or during one" {
  with_kiosk(() => {
    (process, turn) = start_a(note(1, ["Soup"]))
    delete_folder()
    (delay, holds) = each((500ms, 0), (10s, 1))
    wait(delay)
    write_file("sold-out.txt", "Soup")
    expect time_until_down(turn) <= 200ms
    write_file("sold-out.txt", "")
    expect consistently(10s, () => on_screen() == "-")
    expect endings() == "a sold_out" and (played()[0].ms - 1000 - delay.ms()).abs() <= 200
    expect times_held_over(process) == holds
  })
}

test "a turn is held over though the list has gone with the folder" {
  with_kiosk(() => {
    (_, turn) = start_a(note(1, ["Soup"]))
    delete_folder()
    remove_file("sold-out.txt")
    expect consistently(20s, () => is_up(turn))
  })
}

test "a hold ends as soon as a slide that was waiting may be shown" {
  with_kiosk(() => {
    (text, free_after) =
      each((note(1, ["Soup"]), 22s), (note(more: `"hours": ["09:01-10:00"]`), 28s))
    put_slide("b", text)
    write_file("sold-out.txt", "Soup")
    set_clock("01T09:00:29")
    (_, turn) = start_a()
    remove_file("slides/a.png")
    wait(20s)
    write_file("sold-out.txt", "")
    expect (20s + time_until_down(turn) - free_after).abs() <= 1.2s
    expect on_screen() == "b" and endings() == "a held_over"
  })
}

test "a slide that has another edition admitted isn't held over" {
  with_kiosk(() => {
    put_slide("later", note(more: `"id": "x", "first_day": "2027-04-01"`))
    (process, turn) = start_a(note(more: `"id": "x"`))
    remove_file("slides/a.png")
    _ = time_until_down(turn)
    expect on_screen() == "-" and endings() == "a finished" and times_held_over(process) == 0
  })
}

test "each hold is reported, and none costs its slide a turn" {
  with_kiosk(() => {
    (process, _) = start_a(others: ["b", "c"])
    for _ in 0..2 {
      rename("slides", "away")
      wait(20s)
      rename("away", "slides")
      wait_for(2s, () => on_screen() == "b")
      wait(5s)
    }

    expect endings() == "a held_over, b finished, c finished, a held_over, b finished, c finished"
    expect times_held_over(process) == 2
    expect_log_adds_up()
  })
}

test "a hold goes on past a slide that's passed over, and old copies still give it their room" {
  with_kiosk(() => {
    for name in ["b", "c"] { put_large_slide(name) }
    (process, _) = start_a()
    wait(6s)
    turn = showing() else panic("a is on screen again")
    delete_folder()
    put_slide("new", picture: "new".pad_end(200_000))
    set_free_bytes(50_000)

    expect 30s <= time_until_down(turn) <= 35s and on_screen() == "new"
    expect endings() == "a finished, b finished, c finished, a held_over"
    expect times_passed_over(process, "new") == 1 and times_held_over(process) == 1
  })
}

test "a hold that's killed is logged up to its last until, and isn't taken up again" {
  with_kiosk(() => {
    (process, _) = start_a()
    delete_folder()
    wait(each(20s, 59s))
    process.signal(:kill)
    last = showing() else panic("it was held over")
    expect last.until - last.started <= 62s

    move_clock(each(1h, -1h))
    _ = start_kiosk("--turn 2s")
    expect on_screen() == "-" and endings() == "a interrupted"
    expect played()[0].ms == (last.until - last.started).ms()
  })
}

test "a picture that the player has taken down isn't brought back" {
  with_kiosk(() => {
    (_, turn) = start_a()
    delete_folder()
    (delay, ending) = each((500ms, "a finished"), (10s, "a held_over"))
    wait(delay)
    last = showing() else panic("a is on screen")
    if each(false, true) { main_host().pause(15s) } else { move_clock(1h) }

    expect consistently(30s, () => showing() is none or showing() == last)
    expect on_screen() == "-" and endings() == ending
    expect played()[0].ms <= (last.until - turn.started).ms()
  })
}

test "a picture isn't brought back if its until passes while a slow disk saves the next" {
  with_kiosk(() => {
    (_, turn) = start_a()
    delete_folder()
    wait(10s)
    last = showing() else panic("a is held over")
    set_disk_fault(:slow(4s))
    expect consistently(40s, () => showing() is none or showing() == last)
    set_disk_fault(:ok)
    expect on_screen() == "-" and endings() == "a held_over"
    expect played()[0].ms == (last.until - turn.started).ms()
  })
}

test "a hold outlasts a disk that takes a second for each sync" {
  with_kiosk(() => {
    (_, turn) = start_a()
    delete_folder()
    set_disk_fault(:slow(1s))
    expect consistently(60.5s, () => is_up(turn))

    // The disk may keep now.json from being removed on time, but the player goes by `until`.
    expect showing()?.until == turn.started + 62s
    wait_for(10s, () => showing() is none)
    expect endings() == "a held_over" and 61_500 <= played()[0].ms <= 62_000
  })
}

test "a date that's set back doesn't lengthen a hold, or leave until far ahead" {
  with_kiosk(() => {
    (_, turn) = start_a()
    delete_folder()
    delay = each(0s, 20s, 55s)
    wait(delay)
    move_clock(-1h)
    wait(1.5s)
    expect 61.5s <= 2.5s + delay + time_until_down(turn) <= 62s
  })
}

test "whatever fails during a hold, its picture is whole and its time is logged once" {
  with_kiosk(() => {
    put_slide("a")
    sync_disk()
    (process, turn) = start_a()
    rename("slides", "away")
    var seen_for = 0s
    began = Clock.monotonic() - (kiosk_time() - turn.started)
    simulate(() => {
      for _ in 0..6 {
        wait(1s)
        now = showing() else continue
        expect now.started == turn.started and read_file_bytes("state/{now.picture}") == png("a")
        if kiosk_time() < now.until { seen_for = Clock.monotonic() - began }
      }
    })

    process.signal(:term)
    _ = process.wait_for_exit(1m)
    stop(start_kiosk())
    expect played()[0].ms >= seen_for.ms() - 10
    expect played().count(line => line.started == turn.started) == 1
    expect_log_adds_up()
  })
}

test "a preview needs a real date and no kiosk's files, and a kiosk still needs both of its own" {
  with_kiosk(() => {
    put_slide("a")
    options = each(
      "--preview 2027-02-30",
      "--preview 2027-3-1",
      "--preview 2027-03-01 --state state",
      "--preview 2027-03-01 --sold-out sold-out.txt",
      "--sold-out sold-out.txt",
      "--state state",
      "",
    )
    result = run_command("--slides slides {options}")
    expect result.exit_code == 2 and result.stdout == "" and stat_of("state") is none
  })
}

test "whatever is done to the files, a hold bridges an empty folder and keeps no slide waiting" (
  acts: [Act; 8],
) {
  set_time_limit(120s)
  with_kiosk(() => {
    var world = World {}
    world.act(:put(:a, :soup), -1)
    _ = start_kiosk("--turn 1s")
    for step, act in acts {
      was_blank = showing() is none
      world.act(act, step)

      // A slide that was chosen just before the act goes up just after it.
      wait(100ms)
      last = showing()
      wait(4.4s)

      if world.slides.any((_, slide) => world.sold_out != slide.1) {
        now = showing() else panic("the screen is blank")
        expect kiosk_time() - now.started <= 1.1s
        expect world.allows(now.slide, read_file_bytes("state/{now.picture}") else [])
      } else if was_blank {
        expect showing() is none
      } else if world.slides.is_empty() and act is not :sell_out(some(_)) {
        expect last is some(turn) and is_up(turn)
      }
    }

    expect_log_adds_up()
  })
}
