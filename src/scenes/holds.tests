// When a turn is held over, and what ends the hold.
import server/scenarios {
  consistently, read_file_bytes, remove_file, start_command, wait, wait_for, write_file,
}
import /src/main { with_kiosk }
import /src/samples { note, png }
import ./helpers/folders { delete_folder, put_large_pair, put_pair, start_a }
import ./helpers/machine {
  arguments, kiosk_time, rename, set_clock, set_free_bytes, start_kiosk, stop,
}
import ./helpers/outputs {
  endings, expect_log_adds_up, is_up, numbers_played, on_screen, played, showing, time_until_down,
  times_held_over, times_passed_over,
}
import ./helpers/world { Act, World }

with scenarios

test "the last picture stays up until a new folder's slide can follow it" {
  with_kiosk(() => {
    (process, turn) = start_a(others: ["b"])
    delete_folder()
    put_pair("c", folder: "next")
    expect consistently(10s, () => is_up(turn))
    rename("next", "slides")
    expect time_until_down(turn) <= 4s

    next = showing() else panic("the screen is blank")
    expect next.name == "c" and endings() == "a held_over"
    expect (played()[0].ms - (next.started - turn.started).ms()).abs() <= 500
    expect times_held_over(process) == 1 and process.stderr().contains(`"a": held over`)
  })
}

test "the screen is never blank while eight slides are replaced at a file a second" {
  with_kiosk(() => {
    for number in 1..=8 { put_pair("old{number}") }
    _ = start_kiosk("--turn 2s")
    wait(16s)
    delete_folder()
    for number in 1..=8 {
      for (kind, contents) in [("png", png("new{number}")), ("json", copy note().bytes)] {
        expect consistently(1s, () => showing() is not none)
        write_file("slides/new{number}.{kind}", contents)
      }
    }

    expect consistently(30s, () => showing() is not none)
    for number in 1..=8 { expect played().any(turn => turn.name == "new{number}") }
    expect_log_adds_up()
  })
}

test "the only slide's old picture stays up until its new one is whole" {
  with_kiosk(() => {
    (_, turn) = start_a()
    write_file("slides/a.png", png("new")[..100])
    expect consistently(8s, () => is_up(turn))
    write_file("slides/a.png", png("new"))
    expect time_until_down(turn) <= 4s
    expect read_file_bytes("state/{showing()?.picture else "none"}") == png("new")

    wait(2.5s)
    expect endings() == "a held_over, a finished" and numbers_played() == "a=1"
    expect played()[1].total_ms == played()[0].ms + played()[1].ms
  })
}

test "a turn that another slide can follow isn't held over" {
  with_kiosk(() => {
    (process, turn) = start_a(others: ["b"])
    for kind in ["png", "json"] { remove_file("slides/a.{kind}") }
    _ = time_until_down(turn)
    expect on_screen() == "b" and endings() == "a finished" and 2000 <= played()[0].ms <= 2050
    expect times_held_over(process) == 0
  })
}

test "a hold ends when its slide is admitted again, though it may not be shown" {
  with_kiosk(() => {
    (_, turn) = start_a()
    write_file("slides/a.json", note()[..9])
    expect consistently(8s, () => is_up(turn))
    write_file("slides/a.json", note(more: `"hours": []`))
    expect time_until_down(turn) <= 4s
    expect on_screen() == "-" and endings() == "a held_over"
  })
}

test "a hold ends when its slide is admitted again, though under another's number" {
  with_kiosk(() => {
    put_pair("0", note(more: `"id": "x", "first_day": "2027-04-01"`))
    (_, turn) = start_a()
    write_file("slides/a.json", note(more: `"id": "x", "hours": []`))
    expect time_until_down(turn) <= 4s
    expect on_screen() == "-" and endings() == "a held_over" and numbers_played() == "a=2"
  })
}

test "a signal ends a hold, and a restart doesn't take it up" {
  with_kiosk(() => {
    (process, turn) = start_a(others: ["b"])
    delete_folder()
    expect consistently(11s, () => is_up(turn))
    stop(process)
    expect on_screen() == "-" and endings() == "a stopped" and 11_500 <= played()[0].ms <= 12_500

    _ = start_command("{arguments} --turn 2s")
    expect consistently(20s, () => on_screen() == "-") and played().size == 1
  })
}

test "a dish that sells out takes its picture down at once, before a hold or during one" {
  with_kiosk(() => {
    (process, turn) = start_a(note(1, ["Soup"]))
    delete_folder()
    (delay, holds) = each((500ms, 0), (10s, 1))
    wait(delay)
    write_file("sold-out.txt", "Soup")
    expect time_until_down(turn) <= 200ms
    write_file("sold-out.txt", "")
    expect consistently(10s, () => on_screen() == "-")
    expect endings() == "a sold_out" and (played()[0].ms - 1000 - delay.ms()).abs() <= 200
    expect times_held_over(process) == holds
  })
}

test "a turn is held over though the list has gone with the folder" {
  with_kiosk(() => {
    (_, turn) = start_a(note(1, ["Soup"]))
    delete_folder()
    remove_file("sold-out.txt")
    expect consistently(20s, () => is_up(turn))
  })
}

test "a hold goes on past its slide's last day" {
  with_kiosk(() => {
    set_clock("01T23:59:52")
    (_, turn) = start_a(note(more: `"last_day": "2027-03-01"`))
    delete_folder()
    expect consistently(60.5s, () => is_up(turn))
    _ = time_until_down(turn)
    expect 61.8s <= kiosk_time() - turn.started <= 62s and on_screen() == "-"
    expect endings() == "a held_over" and (played()[0].ms - 61_800).abs() <= 50
  })
}

test "a hold ends as soon as a slide that was waiting may be shown" {
  with_kiosk(() => {
    (text, free_after) =
      each((note(1, ["Soup"]), 22s), (note(more: `"hours": ["09:01-10:00"]`), 28s))
    put_pair("b", text)
    write_file("sold-out.txt", "Soup")
    set_clock("01T09:00:29")
    (_, turn) = start_a()
    remove_file("slides/a.png")
    wait(20s)
    write_file("sold-out.txt", "")
    expect (20s + time_until_down(turn) - free_after).abs() <= 1.2s
    expect on_screen() == "b" and endings() == "a held_over"
  })
}

test "a slide that has another edition admitted isn't held over" {
  with_kiosk(() => {
    put_pair("later", note(more: `"id": "x", "first_day": "2027-04-01"`))
    (process, turn) = start_a(note(more: `"id": "x"`))
    remove_file("slides/a.png")
    _ = time_until_down(turn)
    expect on_screen() == "-" and endings() == "a finished" and times_held_over(process) == 0
  })
}

test "each hold is reported, and none costs its slide a turn" {
  with_kiosk(() => {
    (process, _) = start_a(others: ["b", "c"])
    for _ in 0..2 {
      rename("slides", "away")
      wait(20s)
      rename("away", "slides")
      wait_for(2s, () => on_screen() == "b")
      wait(5s)
    }

    expect endings() == "a held_over, b finished, c finished, a held_over, b finished, c finished"
    expect times_held_over(process) == 2
    expect_log_adds_up()
  })
}

test "a hold goes on past a slide that's passed over, and old copies still give it their room" {
  with_kiosk(() => {
    for name in ["b", "c"] { put_large_pair(name) }
    (process, _) = start_a()
    wait(6s)
    turn = showing() else panic("a is on screen again")
    delete_folder()
    put_pair("new", picture: "new".pad_end(200_000))
    set_free_bytes(50_000)

    expect 30s <= time_until_down(turn) <= 35s and on_screen() == "new"
    expect endings() == "a finished, b finished, c finished, a held_over"
    expect times_passed_over(process, "new") == 1 and times_held_over(process) == 1
  })
}

test "whatever is done to the files, a hold bridges an empty folder and keeps no slide waiting" (
  acts: [Act; 8],
) {
  set_time_limit(120s)
  with_kiosk(() => {
    var world = World {}
    world.act(:put(:a, :soup), -1)
    _ = start_kiosk("--turn 1s")
    for step, act in acts {
      was_blank = showing() is none
      world.act(act, step)

      // A slide that was chosen just before the act goes up just after it.
      wait(100ms)
      last = showing()
      wait(4.4s)

      if world.pairs.any((_, pair) => world.sold_out != pair.1) {
        now = showing() else panic("the screen is blank")
        expect kiosk_time() - now.started <= 1.1s
        expect world.allows(now.name, read_file_bytes("state/{now.picture}") else [])
      } else if was_blank {
        expect showing() is none
      } else if world.pairs.is_empty() and act is not :sell_out(some(_)) {
        expect last is some(turn) and is_up(turn)
      }
    }

    expect_log_adds_up()
  })
}
