// Which copies keep their room on a full disk, and what happens when there's none at all.
import server/scenarios {
  HostProcess, move_clock, read_file, read_file_bytes, remove_file, run_command, set_disk_fault,
  start_command, wait, wait_for, write_file,
}
import /src/main { with_kiosk }
import /src/samples { note }
import ./helpers/folders { deal_fields, put_large_pair, put_pair }
import ./helpers/machine {
  arguments, limit_files_to, rename, set_clock, set_free_bytes, start_kiosk, stop,
}
import ./helpers/outputs {
  copy_of, expect_log_adds_up, numbers_played, on_screen, showing, times_passed_over, watch,
}

with scenarios

// Watches as the player would, and restarts the program whenever it exits. Returns the slides that
// were on screen in the last few seconds.
fn supervise(edit process: HostProcess, seconds: Int) -> Set<Text> {
  var seen = Set<Text>()
  for left in reverse 0..seconds {
    wait(1s)
    if process.exit_code() is not none { process = start_command("{arguments} --turn 1s") }
    now = showing() else continue
    expect read_file_bytes("state/{now.picture}") is not none
    if left < 5 { seen.add(now.name) }
  }

  seen
}

test "new slides play after a restart, though they fit only once the old copies are gone" {
  with_kiosk(() => {
    write_file("state/pictures/logo.png", "the operator's own")
    for name in ["old1", "old2"] { put_large_pair(name) }
    process = start_kiosk("--turn 1s")
    wait(2s)
    stop(process)

    rename("slides", "old")
    for name in ["new1", "new2"] { put_large_pair(name) }
    set_free_bytes(each(50_000, 20_000))
    _ = start_kiosk("--turn 1s")
    wait(60s)
    expect watch(4, 1s) is "new1 new2 new1 new2" | "new2 new1 new2 new1"
    expect read_file("state/pictures/logo.png") == "the operator's own"
  })
}

test "however a copy stops being needed, its room goes to a slide that needs it" {
  set_time_limit(120s)
  with_kiosk(() => {
    put_large_pair("old", note(more: `"id": "x", "last_day": "2027-03-01"`))
    has_company = each(false, true)
    if has_company { put_pair("small") }
    var process = start_kiosk("--turn 1s")
    wait(2s)
    interruption = each("none", "stop", "kill")
    if interruption == "stop" { stop(process) }
    if interruption == "kill" { process.signal(:kill) }

    put_pair("new", picture: "new".pad_end(80_000))
    match each("removed", "expired", "no hours", "superseded") {
      "removed" => remove_file("slides/old.png")
      "expired" => move_clock(24h)
      "no hours" => write_file("slides/old.json", note(more: `"hours": []`))
      else => write_file("slides/new.json", note(more: `"id": "x"`))
    }

    // With no room at all, even the ledger can't be saved.
    set_free_bytes(if interruption == "none" { 50_000 } else { each(50_000, 0) })
    expect supervise(edit process, 70).keys().sorted()
      == if has_company { ["new", "small"] } else { ["new"] }
    expect_log_adds_up()
  })
}

test "a slide that's only sold out or out of hours keeps its room from one that won't fit" {
  with_kiosk(() => {
    put_large_pair("a", note(1, ["Soup"], `"hours": ["09:00-10:00"]`))
    _ = start_kiosk("--turn 1s")
    put_large_pair("big")
    set_free_bytes(50_000)
    if each(false, true) { write_file("sold-out.txt", "Soup") } else { move_clock(1h) }
    wait(70s)
    expect on_screen() == "-" and read_file_bytes(copy_of("a".pad_end(100_000))) is not none
  })
}

test "a standing edition keeps its room during a deal, and returns on a full disk" {
  with_kiosk(() => {
    put_large_pair("burger", note(more: `"id": "burger"`))
    put_pair("deal", note(more: deal_fields))
    _ = start_kiosk("--turn 1s")
    put_large_pair("big")
    set_free_bytes(50_000)
    set_clock("02T12:00:00")
    wait(70s)
    set_clock("03T12:00:00")
    wait(3s)
    expect on_screen() == "burger" and numbers_played() == "burger=1 deal=1"
  })
}

test "editions that don't both fit each get the room while they're in force" {
  with_kiosk(() => {
    put_large_pair("burger", note(more: `"id": "burger"`))
    put_large_pair("deal", note(more: deal_fields))
    process = start_kiosk("--turn 1s")
    set_free_bytes(50_000)
    for (day, edition) in [("02", "deal"), ("03", "burger")] {
      set_clock("{day}T12:00:00")
      wait_for(40s, () => on_screen() == edition)
      expect times_passed_over(process, edition) == 1
    }

    expect_log_adds_up()
  })
}

test "a full disk clears the screen and ends the program" {
  with_kiosk(() => {
    put_pair("a")
    process = start_kiosk()
    set_disk_fault(:full)
    expect process.wait_for_exit(20s) == 1 and on_screen() == "-"
  })
}

test "nothing plays if nothing at all can be written" {
  with_kiosk(() => {
    put_pair("a")
    write_file("state/now.json", "an earlier run's")
    if each(false, true) { set_free_bytes(0) } else { limit_files_to(0) }
    expect run_command(arguments).exit_code == 1 and read_file("state/now.json") is none
  })
}
