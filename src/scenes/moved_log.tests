// Moving the log never stops the loop, and never loses or repeats a turn.
import json
import sim
import server/scenarios {
  consistently, main_host, read_file, remove_file, set_disk_fault, start_command, wait, write_file,
}
import /src/ledger { Played }
import /src/main { with_kiosk }
import ./helpers/folders { put_pair }
import ./helpers/machine { arguments, rename, start_kiosk, stop }
import ./helpers/outputs { expect_to_add_up, on_screen, played, showing }

with scenarios

fn is_saving_rotation() -> Bool {
  main_host().edit_disk(disk => disk.files.any((path, _) => path.contains("state/.rotation")))
}

table Move          | may_lose_a_line: Bool {
  rename            | false
  rename_and_create | false
  copy_and_remove   | true
  copy_and_empty    | true
}

// Leaves what the log had in old.jsonl.
fn move_log(how: Move) {
  contents = read_file("state/played.jsonl") else return
  match how {
    :rename | :rename_and_create => rename("state/played.jsonl", "old.jsonl")
    :copy_and_remove | :copy_and_empty => write_file("old.jsonl", contents)
  }

  match how {
    :rename => {}
    :copy_and_remove => remove_file("state/played.jsonl")
    :rename_and_create | :copy_and_empty => write_file("state/played.jsonl", "")
  }
}

// Acts just before one of the program's next file operations, and returns whether it got to.
fn interrupt(operation: Int, within: Duration, act: concurrent fn()) -> Bool {
  sim.pause_at_file_operation(operation, 1m, () => wait(within), _ => act()).1 is not none
}

test "the log can be moved away while the loop plays" {
  with_kiosk(() => {
    put_pair("a")
    process = start_kiosk()
    wait(10s)
    rename("state/played.jsonl", "first.jsonl")
    stop(process)
    rename("state/played.jsonl", "second.jsonl")
    stop(start_kiosk())
    logs = [played("first.jsonl"), played("second.jsonl"), played()]
    expect logs.map(log => log.map(turn => turn.turn)) == [[1], [2], [3]]
  })
}

test "the log can be renamed or emptied just as a turn ends" {
  with_kiosk(() => {
    for name in ["a", "b"] { put_pair(name) }
    process = start_kiosk("--turn 2s")
    wait(3s)
    set_disk_fault(:slow(100ms))
    while not is_saving_rotation() { wait(10ms) }
    is_renamed = each(true, false)
    if is_renamed {
      rename("state/played.jsonl", "old.jsonl")
    } else {
      write_file("state/played.jsonl", "")
    }

    set_disk_fault(:ok)
    expect consistently(5s, () => showing() is not none)
    stop(process)

    turns = played("old.jsonl") + played()
    expect turns.map(turn => turn.turn) == if is_renamed { [1, 2, 3, 4, 5] } else { [2, 3, 4, 5] }
    expect turns.all(turn => turn.ending != :interrupted)
    if is_renamed { expect_to_add_up(turns) }
  })
}

test "however the log is moved, at any step of a turn's end, the loop goes on and no turn is lost" {
  set_time_limit(120s)
  with_kiosk(() => {
    put_pair("a")
    process = start_kiosk("--turn 1s")
    lines_before = each(0, 1, 2)
    wait(1s * lines_before + 400ms)
    (how, operation) = (each(Move.all), each(1..=150))
    was_moved = interrupt(operation, 200ms, () => move_log(how))
    if operation == 150 { expect not was_moved }  // So no operation was left out.

    // A crash before the next turn ends doesn't bring the line back, either.
    wait(400ms)
    expect process.exit_code() is none and on_screen() == "a"
    process.signal(:kill)
    stop(start_kiosk("--turn 1s"))

    turns = played("old.jsonl") + played()
    if how.may_lose_a_line and turns.size < lines_before + 3 {
      expect turns.map(turn => turn.turn)
        == [1, 2, 3, 4, 5].filter(turn => turn <= lines_before + 3 and turn != lines_before + 1)
    } else {
      expect turns.size == lines_before + 3
      expect_to_add_up(turns)
    }
  })
}

test "a log with only one line can be moved after a crash, and the line isn't repeated" {
  with_kiosk(() => {
    put_pair("a")
    process = start_kiosk("--turn 1s")
    wait(1s)
    process.signal(:kill)
    move_log(each(Move.all))
    stop(start_kiosk("--turn 1s"))
    expect (played("old.jsonl") + played()).map(turn => turn.turn) == [1, 2, 3]
  })
}

test "however the log is moved, at any step of a restart, the loop goes on and no turn is repeated" {
  set_time_limit(120s)
  with_kiosk(() => {
    put_pair("a")
    killed = start_kiosk("--turn 1s")
    wait(2s)
    killed.signal(:kill)
    log = read_file("state/played.jsonl") else panic("two turns have ended")
    is_torn = each(false, true)
    if is_torn { write_file("state/played.jsonl", log[..log.size - 9]) }

    (how, operation) = (each(Move.all), each(1..=150))
    process = start_command("{arguments} --turn 1s")
    was_moved = interrupt(operation, 200ms, () => move_log(how))
    if operation == 150 { expect not was_moved }
    wait(2.3s)
    expect on_screen() == "a"
    stop(process)

    // A log that's moved before it has been mended keeps its torn end.
    old_lines = (read_file("old.jsonl") else "").lines().filter(line => line.ends_with("}"))
    turns = (old_lines.map(line => json.decode<Played>(line)) + played()).map(turn => turn.turn)
    expect turns == [1, 2, 3, 4]
      or (is_torn and turns == [1, 3, 4])
      or (how.may_lose_a_line and turns == [1, 2, 4])
  })
}
