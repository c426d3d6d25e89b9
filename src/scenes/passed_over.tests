// A slide whose picture can't be copied gets no time, and never stops the others.
import io
import json
import server/scenarios {
  consistently, main_host, read_file, remove_file, start_command, wait, wait_for, write_file,
}
import /src/main { with_kiosk }
import /src/rotation { Rotation }
import /src/samples { note }
import ./helpers/folders { put_misfit, put_pair, rename_pair }
import ./helpers/machine {
  arguments, limit_files_to, megabyte, on_machine, set_free_bytes, set_mode, start_kiosk, stat_of,
}
import ./helpers/outputs {
  copy_of, expect_log_adds_up, numbers_played, on_screen, played, times_passed_over, watch,
}

with scenarios

fn files_in_pictures() -> List<Text> {
  on_machine(() => io.list_names("state/pictures") catch io.Error { reason: :missing, .. } { [] })
}

// Just the part of rotation.json that says what each slide is owed.
data SavedRotation { ledger: SavedLedger }

data SavedLedger { rotation: Rotation }

SavedRotation is json.Json

fn owed(number: Int) -> Int {
  saved = read_file("state/rotation.json") else panic("the ledger has been saved")
  json.decode<SavedRotation>(saved).ledger.rotation.owed(number)
}

test "the other slides play on past a picture that won't fit" {
  with_kiosk(() => {
    for name in ["a", "b"] { put_pair(name) }
    put_misfit("big")
    process = start_kiosk("--turn 1s")
    expect watch(40, 1s) == "a b ".repeat(20).trim()
    expect process.exit_code() is none
    expect numbers_played() == "a=1 b=2" and files_in_pictures().size == 2
    expect times_passed_over(process, "big") == 1 and process.stderr().count("too large") == 1
    expect_log_adds_up()
  })
}

test "a slide comes back when there's room for its picture, with no backlog" {
  with_kiosk(() => {
    for name in ["a", "b"] { put_pair(name) }
    put_misfit("big")
    _ = start_kiosk("--turn 1s")
    wait(each(40s, 32s))
    limit_files_to(3 * megabyte)
    wait_for(60s, () => on_screen() == "big")
    turns = watch(30, 1s)
    expect ["a", "b", "big"].all(name => 9 <= turns.words().filter(word => word == name).size <= 11)
    expect_log_adds_up()
  })
}

test "a slide keeps its number and its total while its picture won't fit" {
  with_kiosk(() => {
    for name in ["a", "b", "big"] { put_pair(name) }
    process = start_kiosk("--turn 1s")
    wait(6s)
    put_misfit("big")
    wait(10s)
    expect times_passed_over(process, "big") == 1
    put_pair("big", picture: "small again")
    wait_for(8s, () => on_screen() == "big")
    wait(1s)
    turns = played().filter(turn => turn.name == "big")
    expect turns.map(turn => turn.slide_number) == [3, 3, 3]
    expect turns[2].total_ms == turns[1].total_ms + turns[2].ms
    expect_log_adds_up()
  })
}

test "the screen stays clear if the only picture won't fit" {
  with_kiosk(() => {
    put_misfit("big")
    process = start_kiosk("--turn 1s")
    expect consistently(40s, () => on_screen() == "-")
    expect process.exit_code() is none and played().is_empty() and files_in_pictures().is_empty()
  })
}

test "what a slide is owed doesn't change while it's passed over, whatever its share" {
  with_kiosk(() => {
    put_pair("a", note(each(1, 7)))
    put_pair("b")
    put_misfit("big", note(each(1, 3)))
    process = start_kiosk("--turn 1s")
    wait_for(20s, () => times_passed_over(process, "big") == 1)
    before = owed(3)
    expect consistently(100s, () => owed(3) == before)
  })
}

test "a copy that fails is tried once in 30 seconds, even if two slides have that picture" {
  with_kiosk(() => {
    picture = "huge".pad_end(100_000)
    for (name, share) in [("big", 1), ("twin", 2)] { put_pair(name, note(share), picture) }
    set_free_bytes(50_000)
    process = start_kiosk("--turn 1s")

    // Each try makes a file in pictures/, and removes it.
    var tries = List<Int>()
    for second in 1..=70 {
      before = stat_of("state/pictures")
      wait(1s)
      if stat_of("state/pictures") != before { tries.push(second) }
    }

    expect tries is [first, second] and first is 30 | 31 and second - first is 30 | 31
    expect times_passed_over(process, "big") == 1 and times_passed_over(process, "twin") == 1
  })
}

test "a slide that's passed over is reported again only once it has played or has a new picture" {
  with_kiosk(() => {
    put_pair("a")
    put_misfit("big")
    process = start_kiosk("--turn 1s")
    wait(5s)
    write_file("slides/big.json", note(2))
    wait(5s)
    rename_pair("big", "large")
    wait(30s)
    expect process.stderr().count("passed over") == 1

    put_misfit("large", note(2), "another")
    wait(10s)
    expect process.stderr().count("passed over") == 2

    limit_files_to(3 * megabyte)
    wait_for(60s, () => on_screen() == "large")
    wait_for(5s, () => on_screen() == "a")
    limit_files_to(megabyte)
    remove_file(copy_of("another".pad_end(2 * megabyte)))
    wait(40s)
    expect process.stderr().count("passed over") == 3
  })
}

test "whatever keeps a picture from being copied, its slide gets no time and the others play" {
  with_kiosk(() => {
    for name in ["a", "b", "leaving"] { put_pair(name) }
    process = start_kiosk("--turn 1s")
    wait(3s)
    remove_file("slides/leaving.png")
    picture = "big".pad_end(100_000)
    put_pair("big", note(each(1, 50)), picture)
    match each("too large", "no room", "denied", "full folder", "empty folder", "read-only") {
      "too large" => limit_files_to(50_000)
      "no room" => set_free_bytes(50_000)
      "denied" => main_host().edit_disk(disk => disk.denied.push(copy_of(picture)))
      "full folder" => write_file("{copy_of(picture)}/inside", "")
      "empty folder" => main_host().edit_disk(disk => { disk.folders[copy_of(picture)] = true })
      else => set_mode("state/pictures", 0o555)
    }

    turns = watch(70, 1s)
    expect process.exit_code() is none and turns.count("a") == 35 and turns.count("b") == 35
    expect played().all(turn => turn.name != "big") and times_passed_over(process, "big") == 1
    expect_log_adds_up()
  })
}

test "whichever change to the disk fails, no part of a failed copy is left" {
  with_kiosk(() => {
    put_pair("a")
    process = start_command(arguments)
    wait(1s)
    passing = each(0..10)
    main_host().edit_disk(disk => { disk.failing_changes = [passing] })
    wait(5s)
    if times_passed_over(process, "a") == 1 { expect files_in_pictures().is_empty() }
  })
}
