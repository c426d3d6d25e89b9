// These tests run the real main on a simulated machine, and watch it as the player would. The
// machine's clock starts just after 09:00 UTC on 2027-03-01.
import io
import json
import server/scenarios {
  HostProcess, consistently, main_host, move_clock, read_file, read_file_bytes, remove_file,
  run_command, set_disk_fault, start_command, wait, wait_for, write_file,
}
import ./rotation { Rotation }
import ./samples { note, png }
import ./scenes/helpers/folders {
  deal_fields, delete_folder, put_large_slide, put_misfit, put_slide, rename_pair, start_a,
}
import ./scenes/helpers/machine {
  arguments, kiosk_time, limit_files_to, megabyte, on_machine, rename, set_clock, set_free_bytes,
  set_mode, start_kiosk, stat_of, stop, sync_disk,
}
import ./scenes/helpers/outputs {
  copy_of, endings, expect_log_adds_up, is_up, numbers_played, on_screen, played, showing,
  time_until_down, times_held_over, times_passed_over, watch,
}
import ./scenes/helpers/world { Act, World }

with scenarios

// Runs a scene on a machine that has the program and an empty sold-out list. `settings` are
// environment variables.
pub fn with_kiosk(settings: [Str] = [], scene: fn()) {
  scenarios.run(main, autostart: false, settings: settings, files: [("sold-out.txt", "")], scene)
}

test "now.json lets the player keep the picture up until five seconds after its turn" {
  with_kiosk(() => {
    put_slide("a")
    _ = start_kiosk()
    now = showing() else panic("a is on screen")
    wait(10s)
    expect now.started == played()[0].started and now.until == now.started + 15s
  })
}

test "the picture on screen outlasts its slide" {
  with_kiosk(() => {
    put_slide("a")
    _ = start_kiosk()
    before = showing() else panic("a is on screen")
    match each("emptied", "replaced", "folder gone") {
      "emptied" => write_file("slides/a.png", "")
      "replaced" => put_slide("a", picture: "another")
      else => rename("slides", "old")
    }

    wait(9s)
    expect showing() == before and read_file_bytes("state/{before.picture}") == png("a")
  })
}

test "what the state folder already had in pictures/ is left alone" {
  with_kiosk(() => {
    path = each("state/pictures/logo.png", "state/pictures/holiday/beach.jpg")
    write_file(path, "the operator's own")
    put_slide("a")
    _ = start_kiosk()
    expect watch(3) == "a a a" and read_file(path) == "the operator's own"
  })
}

test "a signal clears the screen" {
  with_kiosk(() => {
    put_slide("a")
    process = start_kiosk()
    process.signal(:term)
    expect process.wait_for_exit(1s) == 143 and on_screen() == "-"
  })
}

test "a second copy refuses to start, and leaves the screen alone" {
  with_kiosk(() => {
    put_slide("a")
    _ = start_kiosk()
    expect run_command(arguments).exit_code == 1 and on_screen() == "a"
  })
}

test "a wrong command line is refused" {
  with_kiosk(() => {
    expect run_command("{arguments} --turn 0s").exit_code == 2
    expect run_command("--slides a --sold-out b --state a/state").exit_code == 2
    expect run_command("--slides a/pictures --sold-out b --state a").exit_code == 2
  })
}

test "a full disk clears the screen and ends the program" {
  with_kiosk(() => {
    put_slide("a")
    process = start_kiosk()
    set_disk_fault(:full)
    expect process.wait_for_exit(20s) == 1 and on_screen() == "-"
  })
}

fn files_in_pictures() -> List<Text> {
  on_machine(() => io.list_names("state/pictures") catch io.Error { reason: :missing, .. } { [] })
}

test "the other slides play on past a picture that won't fit" {
  with_kiosk(() => {
    for name in ["a", "b"] { put_slide(name) }
    put_misfit("big")
    process = start_kiosk("--turn 1s")
    expect watch(40, 1s) == "a b ".repeat(20).trim()
    expect process.exit_code() is none
    expect numbers_played() == "a=1 b=2" and files_in_pictures().size == 2
    expect times_passed_over(process, "big") == 1 and process.stderr().count("too large") == 1
    expect_log_adds_up()
  })
}

test "a slide comes back when there's room for its picture, with no backlog" {
  with_kiosk(() => {
    for name in ["a", "b"] { put_slide(name) }
    put_misfit("big")
    _ = start_kiosk("--turn 1s")
    wait(each(40s, 32s))
    limit_files_to(3 * megabyte)
    wait_for(60s, () => on_screen() == "big")
    turns = watch(30, 1s)
    expect ["a", "b", "big"].all(name => 9 <= turns.words().filter(word => word == name).size <= 11)
    expect_log_adds_up()
  })
}

test "a slide keeps its number and its total while its picture won't fit" {
  with_kiosk(() => {
    for name in ["a", "b", "big"] { put_slide(name) }
    process = start_kiosk("--turn 1s")
    wait(6s)
    put_misfit("big")
    wait(10s)
    expect times_passed_over(process, "big") == 1
    put_slide("big", picture: "small again")
    wait_for(8s, () => on_screen() == "big")
    wait(1s)
    turns = played().filter(turn => turn.name == "big")
    expect turns.map(turn => turn.slide) == [3, 3, 3]
    expect turns[2].total_ms == turns[1].total_ms + turns[2].ms
    expect_log_adds_up()
  })
}

test "the screen stays clear if the only picture won't fit" {
  with_kiosk(() => {
    put_misfit("big")
    process = start_kiosk("--turn 1s")
    expect consistently(40s, () => on_screen() == "-")
    expect process.exit_code() is none and played().is_empty() and files_in_pictures().is_empty()
  })
}

test "nothing plays if nothing at all can be written" {
  with_kiosk(() => {
    put_slide("a")
    write_file("state/now.json", "an earlier run's")
    if each(false, true) { set_free_bytes(0) } else { limit_files_to(0) }
    expect run_command(arguments).exit_code == 1 and read_file("state/now.json") is none
  })
}

// Just the part of rotation.json that says what each slide is owed.
data SavedRotation { ledger: SavedLedger }

data SavedLedger { rotation: Rotation }

SavedRotation is json.Json

fn owed(slide: Int) -> Int {
  saved = read_file("state/rotation.json") else panic("the ledger has been saved")
  json.decode<SavedRotation>(saved).ledger.rotation.owed(slide)
}

test "what a slide is owed doesn't change while it's passed over, whatever its share" {
  with_kiosk(() => {
    put_slide("a", note(each(1, 7)))
    put_slide("b")
    put_misfit("big", note(each(1, 3)))
    process = start_kiosk("--turn 1s")
    wait_for(20s, () => times_passed_over(process, "big") == 1)
    before = owed(3)
    expect consistently(100s, () => owed(3) == before)
  })
}

test "a copy that fails is tried once in 30 seconds, even if two slides have that picture" {
  with_kiosk(() => {
    picture = "huge".pad_end(100_000)
    for (name, share) in [("big", 1), ("twin", 2)] { put_slide(name, note(share), picture) }
    set_free_bytes(50_000)
    process = start_kiosk("--turn 1s")

    // Each try makes a file in pictures/, and removes it.
    var tries = List<Int>()
    for second in 1..=70 {
      before = stat_of("state/pictures")
      wait(1s)
      if stat_of("state/pictures") != before { tries.push(second) }
    }

    expect tries is [first, second] and first is 30 | 31 and second - first is 30 | 31
    expect times_passed_over(process, "big") == 1 and times_passed_over(process, "twin") == 1
  })
}

test "a slide that's passed over is reported again only once it has played or has a new picture" {
  with_kiosk(() => {
    put_slide("a")
    put_misfit("big")
    process = start_kiosk("--turn 1s")
    wait(5s)
    write_file("slides/big.json", note(2))
    wait(5s)
    rename_pair("big", "large")
    wait(30s)
    expect process.stderr().count("passed over") == 1

    put_misfit("large", note(2), "another")
    wait(10s)
    expect process.stderr().count("passed over") == 2

    limit_files_to(3 * megabyte)
    wait_for(60s, () => on_screen() == "large")
    wait_for(5s, () => on_screen() == "a")
    limit_files_to(megabyte)
    remove_file(copy_of("another".pad_end(2 * megabyte)))
    wait(40s)
    expect process.stderr().count("passed over") == 3
  })
}

test "whatever keeps a picture from being copied, its slide gets no time and the others play" {
  with_kiosk(() => {
    for name in ["a", "b", "leaving"] { put_slide(name) }
    process = start_kiosk("--turn 1s")
    wait(3s)
    remove_file("slides/leaving.png")
    picture = "big".pad_end(100_000)
    put_slide("big", note(each(1, 50)), picture)
    match each("too large", "no room", "denied", "full folder", "empty folder", "read-only") {
      "too large" => limit_files_to(50_000)
      "no room" => set_free_bytes(50_000)
      "denied" => main_host().edit_disk(disk => disk.denied.push(copy_of(picture)))
      "full folder" => write_file("{copy_of(picture)}/inside", "")
      "empty folder" => main_host().edit_disk(disk => { disk.folders[copy_of(picture)] = true })
      else => set_mode("state/pictures", 0o555)
    }

    turns = watch(70, 1s)
    expect process.exit_code() is none and turns.count("a") == 35 and turns.count("b") == 35
    expect played().all(turn => turn.name != "big") and times_passed_over(process, "big") == 1
    expect_log_adds_up()
  })
}

test "new slides play after a restart, though they fit only once the old copies are gone" {
  with_kiosk(() => {
    write_file("state/pictures/logo.png", "the operator's own")
    for name in ["old1", "old2"] { put_large_slide(name) }
    process = start_kiosk("--turn 1s")
    wait(2s)
    stop(process)

    rename("slides", "old")
    for name in ["new1", "new2"] { put_large_slide(name) }
    set_free_bytes(each(50_000, 20_000))
    _ = start_kiosk("--turn 1s")
    wait(60s)
    expect watch(4, 1s) is "new1 new2 new1 new2" | "new2 new1 new2 new1"
    expect read_file("state/pictures/logo.png") == "the operator's own"
  })
}

test "whichever change to the disk fails, no part of a failed copy is left" {
  with_kiosk(() => {
    put_slide("a")
    process = start_command(arguments)
    wait(1s)
    passing = each(0..10)
    main_host().edit_disk(disk => { disk.failing_changes = [passing] })
    wait(5s)
    if times_passed_over(process, "a") == 1 { expect files_in_pictures().is_empty() }
  })
}

// Watches as the player would, and restarts the program whenever it exits. Returns the slides that
// were on screen in the last few seconds.
fn supervise(edit process: HostProcess, seconds: Int) -> Set<Text> {
  var seen = Set<Text>()
  for left in reverse 0..seconds {
    wait(1s)
    if process.exit_code() is not none { process = start_command("{arguments} --turn 1s") }
    now = showing() else continue
    expect read_file_bytes("state/{now.picture}") is not none
    if left < 5 { seen.add(now.slide) }
  }

  seen
}

test "however a copy stops being needed, its room goes to a slide that needs it" {
  set_time_limit(120s)
  with_kiosk(() => {
    put_large_slide("old", note(more: `"id": "x", "last_day": "2027-03-01"`))
    has_company = each(false, true)
    if has_company { put_slide("small") }
    var process = start_kiosk("--turn 1s")
    wait(2s)
    interruption = each("none", "stop", "kill")
    if interruption == "stop" { stop(process) }
    if interruption == "kill" { process.signal(:kill) }

    put_slide("new", picture: "new".pad_end(80_000))
    match each("removed", "expired", "no hours", "superseded") {
      "removed" => remove_file("slides/old.png")
      "expired" => move_clock(24h)
      "no hours" => write_file("slides/old.json", note(more: `"hours": []`))
      else => write_file("slides/new.json", note(more: `"id": "x"`))
    }

    // With no room at all, even the ledger can't be saved.
    set_free_bytes(if interruption == "none" { 50_000 } else { each(50_000, 0) })
    expect supervise(edit process, 70).keys().sorted()
      == if has_company { ["new", "small"] } else { ["new"] }
    expect_log_adds_up()
  })
}

test "the picture on screen stays to the end of its turn, though its room is needed" {
  with_kiosk(() => {
    put_large_slide("old")
    _ = start_kiosk("--turn 1m")
    rename("slides", "gone")
    put_large_slide("new")
    set_free_bytes(50_000)
    path = copy_of("old".pad_end(100_000))

    // No slide can follow it, so it's held over for a second minute.
    expect consistently(119s, () => on_screen() == "old" and read_file_bytes(path) is not none)

    // A player may have read now.json just before it went.
    wait(1.5s)
    expect on_screen() == "-" and read_file_bytes(path) is not none
    wait_for(60s, () => on_screen() == "new")
  })
}

test "a slide that's only sold out or out of hours keeps its room from one that won't fit" {
  with_kiosk(() => {
    put_large_slide("a", note(1, ["Soup"], `"hours": ["09:00-10:00"]`))
    _ = start_kiosk("--turn 1s")
    put_large_slide("big")
    set_free_bytes(50_000)
    if each(false, true) { write_file("sold-out.txt", "Soup") } else { move_clock(1h) }
    wait(70s)
    expect on_screen() == "-" and read_file_bytes(copy_of("a".pad_end(100_000))) is not none
  })
}

test "a standing edition keeps its room during a deal, and returns on a full disk" {
  with_kiosk(() => {
    put_large_slide("burger", note(more: `"id": "burger"`))
    put_slide("deal", note(more: deal_fields))
    _ = start_kiosk("--turn 1s")
    put_large_slide("big")
    set_free_bytes(50_000)
    set_clock("02T12:00:00")
    wait(70s)
    set_clock("03T12:00:00")
    wait(3s)
    expect on_screen() == "burger" and numbers_played() == "burger=1 deal=1"
  })
}

test "editions that don't both fit each get the room while they're in force" {
  with_kiosk(() => {
    put_large_slide("burger", note(more: `"id": "burger"`))
    put_large_slide("deal", note(more: deal_fields))
    process = start_kiosk("--turn 1s")
    set_free_bytes(50_000)
    for (day, edition) in [("02", "deal"), ("03", "burger")] {
      set_clock("{day}T12:00:00")
      wait_for(40s, () => on_screen() == edition)
      expect times_passed_over(process, edition) == 1
    }

    expect_log_adds_up()
  })
}

test "the last picture stays up until a new folder's slide can follow it" {
  with_kiosk(() => {
    (process, turn) = start_a(others: ["b"])
    delete_folder()
    put_slide("c", folder: "next")
    expect consistently(10s, () => is_up(turn))
    rename("next", "slides")
    expect time_until_down(turn) <= 4s

    next = showing() else panic("the screen is blank")
    expect next.slide == "c" and endings() == "a held_over"
    expect (played()[0].ms - (next.started - turn.started).ms()).abs() <= 500
    expect times_held_over(process) == 1 and process.stderr().contains(`"a": held over`)
  })
}

test "a hold ends after 60 seconds, and the picture doesn't come back" {
  with_kiosk(() => {
    (_, turn) = start_a(others: ["b"])
    delete_folder()
    _ = time_until_down(turn)
    expect 61.5s <= kiosk_time() - turn.started <= 62s
    expect consistently(70s, () => showing() is none)
    expect endings() == "a held_over" and 61_500 <= played()[0].ms <= 62_000
  })
}

test "the screen is never blank while eight slides are replaced at a file a second" {
  with_kiosk(() => {
    for number in 1..=8 { put_slide("old{number}") }
    _ = start_kiosk("--turn 2s")
    wait(16s)
    delete_folder()
    for number in 1..=8 {
      for (kind, contents) in [("png", png("new{number}")), ("json", copy note().bytes)] {
        expect consistently(1s, () => showing() is not none)
        write_file("slides/new{number}.{kind}", contents)
      }
    }

    expect consistently(30s, () => showing() is not none)
    for number in 1..=8 { expect played().any(turn => turn.name == "new{number}") }
    expect_log_adds_up()
  })
}

test "the only slide's old picture stays up until its new one is whole" {
  with_kiosk(() => {
    (_, turn) = start_a()
    write_file("slides/a.png", png("new")[..100])
    expect consistently(8s, () => is_up(turn))
    write_file("slides/a.png", png("new"))
    expect time_until_down(turn) <= 4s
    expect read_file_bytes("state/{showing()?.picture else "none"}") == png("new")

    wait(2.5s)
    expect endings() == "a held_over, a finished" and numbers_played() == "a=1"
    expect played()[1].total_ms == played()[0].ms + played()[1].ms
  })
}

test "a turn that another slide can follow isn't held over" {
  with_kiosk(() => {
    (process, turn) = start_a(others: ["b"])
    for kind in ["png", "json"] { remove_file("slides/a.{kind}") }
    _ = time_until_down(turn)
    expect on_screen() == "b" and endings() == "a finished" and 2000 <= played()[0].ms <= 2050
    expect times_held_over(process) == 0
  })
}

test "a hold ends when its slide is admitted again, though it may not be shown" {
  with_kiosk(() => {
    (_, turn) = start_a()
    write_file("slides/a.json", note()[..9])
    expect consistently(8s, () => is_up(turn))
    write_file("slides/a.json", note(more: `"hours": []`))
    expect time_until_down(turn) <= 4s
    expect on_screen() == "-" and endings() == "a held_over"
  })
}

test "a hold ends when its slide is admitted again, though under another's number" {
  with_kiosk(() => {
    put_slide("0", note(more: `"id": "x", "first_day": "2027-04-01"`))
    (_, turn) = start_a()
    write_file("slides/a.json", note(more: `"id": "x", "hours": []`))
    expect time_until_down(turn) <= 4s
    expect on_screen() == "-" and endings() == "a held_over" and numbers_played() == "a=2"
  })
}

test "a signal ends a hold, and a restart doesn't take it up" {
  with_kiosk(() => {
    (process, turn) = start_a(others: ["b"])
    delete_folder()
    expect consistently(11s, () => is_up(turn))
    stop(process)
    expect on_screen() == "-" and endings() == "a stopped" and 11_500 <= played()[0].ms <= 12_500

    _ = start_command("{arguments} --turn 2s")
    expect consistently(20s, () => on_screen() == "-") and played().size == 1
  })
}

test "a dish that sells out takes its picture down at once, before a hold or during one" {
  with_kiosk(() => {
    (process, turn) = start_a(note(1, ["Soup"]))
    delete_folder()
    (delay, holds) = each((500ms, 0), (10s, 1))
    wait(delay)
    write_file("sold-out.txt", "Soup")
    expect time_until_down(turn) <= 200ms
    write_file("sold-out.txt", "")
    expect consistently(10s, () => on_screen() == "-")
    expect endings() == "a sold_out" and (played()[0].ms - 1000 - delay.ms()).abs() <= 200
    expect times_held_over(process) == holds
  })
}

test "a turn is held over though the list has gone with the folder" {
  with_kiosk(() => {
    (_, turn) = start_a(note(1, ["Soup"]))
    delete_folder()
    remove_file("sold-out.txt")
    expect consistently(20s, () => is_up(turn))
  })
}

test "a hold ends as soon as a slide that was waiting may be shown" {
  with_kiosk(() => {
    (text, free_after) =
      each((note(1, ["Soup"]), 22s), (note(more: `"hours": ["09:01-10:00"]`), 28s))
    put_slide("b", text)
    write_file("sold-out.txt", "Soup")
    set_clock("01T09:00:29")
    (_, turn) = start_a()
    remove_file("slides/a.png")
    wait(20s)
    write_file("sold-out.txt", "")
    expect (20s + time_until_down(turn) - free_after).abs() <= 1.2s
    expect on_screen() == "b" and endings() == "a held_over"
  })
}

test "a slide that has another edition admitted isn't held over" {
  with_kiosk(() => {
    put_slide("later", note(more: `"id": "x", "first_day": "2027-04-01"`))
    (process, turn) = start_a(note(more: `"id": "x"`))
    remove_file("slides/a.png")
    _ = time_until_down(turn)
    expect on_screen() == "-" and endings() == "a finished" and times_held_over(process) == 0
  })
}

test "each hold is reported, and none costs its slide a turn" {
  with_kiosk(() => {
    (process, _) = start_a(others: ["b", "c"])
    for _ in 0..2 {
      rename("slides", "away")
      wait(20s)
      rename("away", "slides")
      wait_for(2s, () => on_screen() == "b")
      wait(5s)
    }

    expect endings() == "a held_over, b finished, c finished, a held_over, b finished, c finished"
    expect times_held_over(process) == 2
    expect_log_adds_up()
  })
}

test "a hold goes on past a slide that's passed over, and old copies still give it their room" {
  with_kiosk(() => {
    for name in ["b", "c"] { put_large_slide(name) }
    (process, _) = start_a()
    wait(6s)
    turn = showing() else panic("a is on screen again")
    delete_folder()
    put_slide("new", picture: "new".pad_end(200_000))
    set_free_bytes(50_000)

    expect 30s <= time_until_down(turn) <= 35s and on_screen() == "new"
    expect endings() == "a finished, b finished, c finished, a held_over"
    expect times_passed_over(process, "new") == 1 and times_held_over(process) == 1
  })
}

test "a hold that's killed is logged up to its last until, and isn't taken up again" {
  with_kiosk(() => {
    (process, _) = start_a()
    delete_folder()
    wait(each(20s, 59s))
    process.signal(:kill)
    last = showing() else panic("it was held over")
    expect last.until - last.started <= 62s

    move_clock(each(1h, -1h))
    _ = start_kiosk("--turn 2s")
    expect on_screen() == "-" and endings() == "a interrupted"
    expect played()[0].ms == (last.until - last.started).ms()
  })
}

test "a picture that the player has taken down isn't brought back" {
  with_kiosk(() => {
    (_, turn) = start_a()
    delete_folder()
    (delay, ending) = each((500ms, "a finished"), (10s, "a held_over"))
    wait(delay)
    last = showing() else panic("a is on screen")
    if each(false, true) { main_host().pause(15s) } else { move_clock(1h) }

    expect consistently(30s, () => showing() is none or showing() == last)
    expect on_screen() == "-" and endings() == ending
    expect played()[0].ms <= (last.until - turn.started).ms()
  })
}

test "a picture isn't brought back if its until passes while a slow disk saves the next" {
  with_kiosk(() => {
    (_, turn) = start_a()
    delete_folder()
    wait(10s)
    last = showing() else panic("a is held over")
    set_disk_fault(:slow(4s))
    expect consistently(40s, () => showing() is none or showing() == last)
    set_disk_fault(:ok)
    expect on_screen() == "-" and endings() == "a held_over"
    expect played()[0].ms == (last.until - turn.started).ms()
  })
}

test "a hold outlasts a disk that takes a second for each sync" {
  with_kiosk(() => {
    (_, turn) = start_a()
    delete_folder()
    set_disk_fault(:slow(1s))
    expect consistently(60.5s, () => is_up(turn))

    // The disk may keep now.json from being removed on time, but the player goes by `until`.
    expect showing()?.until == turn.started + 62s
    wait_for(10s, () => showing() is none)
    expect endings() == "a held_over" and 61_500 <= played()[0].ms <= 62_000
  })
}

test "a date that's set back doesn't lengthen a hold, or leave until far ahead" {
  with_kiosk(() => {
    (_, turn) = start_a()
    delete_folder()
    delay = each(0s, 20s, 55s)
    wait(delay)
    move_clock(-1h)
    wait(1.5s)
    expect 61.5s <= 2.5s + delay + time_until_down(turn) <= 62s
  })
}

test "whatever fails during a hold, its picture is whole and its time is logged once" {
  with_kiosk(() => {
    put_slide("a")
    sync_disk()
    (process, turn) = start_a()
    rename("slides", "away")
    var seen_for = 0s
    began = Clock.monotonic() - (kiosk_time() - turn.started)
    simulate(() => {
      for _ in 0..6 {
        wait(1s)
        now = showing() else continue
        expect now.started == turn.started and read_file_bytes("state/{now.picture}") == png("a")
        if kiosk_time() < now.until { seen_for = Clock.monotonic() - began }
      }
    })

    process.signal(:term)
    _ = process.wait_for_exit(1m)
    stop(start_kiosk())
    expect played()[0].ms >= seen_for.ms() - 10
    expect played().count(line => line.started == turn.started) == 1
    expect_log_adds_up()
  })
}

test "a preview needs a real date and no kiosk's files, and a kiosk still needs both of its own" {
  with_kiosk(() => {
    put_slide("a")
    options = each(
      "--preview 2027-02-30",
      "--preview 2027-3-1",
      "--preview 2027-03-01 --state state",
      "--preview 2027-03-01 --sold-out sold-out.txt",
      "--sold-out sold-out.txt",
      "--state state",
      "",
    )
    result = run_command("--slides slides {options}")
    expect result.exit_code == 2 and result.stdout == "" and stat_of("state") is none
  })
}

test "whatever is done to the files, a hold bridges an empty folder and keeps no slide waiting" (
  acts: [Act; 8],
) {
  set_time_limit(120s)
  with_kiosk(() => {
    var world = World {}
    world.act(:put(:a, :soup), -1)
    _ = start_kiosk("--turn 1s")
    for step, act in acts {
      was_blank = showing() is none
      world.act(act, step)

      // A slide that was chosen just before the act goes up just after it.
      wait(100ms)
      last = showing()
      wait(4.4s)

      if world.slides.any((_, slide) => world.sold_out != slide.1) {
        now = showing() else panic("the screen is blank")
        expect kiosk_time() - now.started <= 1.1s
        expect world.allows(now.slide, read_file_bytes("state/{now.picture}") else [])
      } else if was_blank {
        expect showing() is none
      } else if world.slides.is_empty() and act is not :sell_out(some(_)) {
        expect last is some(turn) and is_up(turn)
      }
    }

    expect_log_adds_up()
  })
}
