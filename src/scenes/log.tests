// The log has each turn once, with the time that the slide received.
import io
import json
import server/scenarios {
  move_clock, power_loss, read_file, read_file_bytes, run_command, set_disk_fault, start_command,
  wait, write_file,
}
import /src/ledger { Played }
import /src/main { with_kiosk }
import /src/samples { note, png }
import ./helpers/folders { put_pair, rename_pair, start_a }
import ./helpers/machine { arguments, kiosk_time, on_machine, start_kiosk, stop, sync_disk }
import ./helpers/outputs { endings, expect_log_adds_up, played, showing }

with scenarios

test "the log has each turn's time, and how it ended" {
  with_kiosk(() => {
    put_pair("a")
    put_pair("b", note(1, ["Soup"]))
    process = start_kiosk()
    wait(13s)
    write_file("sold-out.txt", "Soup")
    rename_pair("a", "z")
    wait(7s)
    stop(process)

    turns =
      played().map(turn => "{turn.slide_number} {turn.name} {turn.ms / 1000}s {turn.ending.name}")
    expect turns == ["1 a 10s finished", "2 b 3s sold_out", "1 z 6s stopped"]
    expect_log_adds_up()
  })
}

test "an interrupted turn keeps its time, though the kiosk comes back with an earlier date" {
  with_kiosk(() => {
    put_pair("a")
    process = start_kiosk()
    wait(8s)
    process.signal(:kill)
    move_clock(-1h)
    _ = start_kiosk()
    expect played().map(turn => (turn.ending, turn.ms)) == [(:interrupted, 15_000)]
  })
}

test "a slow disk doesn't make turns longer than the log says" {
  with_kiosk(() => {
    for name in ["a", "b"] { put_pair(name) }
    _ = start_kiosk()
    set_disk_fault(:slow(500ms))
    wait(55s)
    set_disk_fault(:ok)
    turns = played()
    expect turns.size == 5
    for at in 1..turns.size {
      expect (turns[at].started - turns[at - 1].started).ms() == turns[at - 1].ms
    }
  })
}

test "whatever fails, the picture is whole and the log has each turn once" {
  with_kiosk(() => {
    for name in ["a", "b"] { put_pair(name) }
    sync_disk()
    var seen = List<Moment>()
    simulate(() => {
      process = start_command("{arguments} --turn 1s")
      wait(2.5s)
      for _ in 0..3 {
        if showing() is some(now) {
          seen.push(now.started)
          expect read_file_bytes("state/{now.picture}") == png(now.name)
        }

        wait(1s)
      }

      process.signal(:term)
      _ = process.wait_for_exit(1m)
    })

    stop(start_kiosk())
    power_loss()
    expect_log_adds_up()
    expect seen.all(started => played().any(turn => turn.started == started))
  })
}

test "a restart mends the last line, and leaves an earlier one alone though it begins with a zero" {
  with_kiosk(() => {
    (process, _) = start_a()
    wait(4s)
    process.signal(:kill)
    log = read_file("state/played.jsonl") else panic("two turns have ended")
    damaged = "\u{0}{log[1..]}"
    write_file("state/played.jsonl", damaged[..damaged.size - 9])

    _ = start_command("{arguments} --turn 2s")
    wait(1s)
    mended = read_file("state/played.jsonl") else panic("the log is still there")
    expect log.lines().size == 2 and mended.starts_with(damaged)
    added = mended[damaged.size..].lines().map(line => json.decode<Played>(line))
    expect added.map(line => (line.turn, line.ending)) == [(3, :interrupted)]
  })
}

test "a lock on the log ends the program after 5 seconds, and its turn is logged as interrupted" {
  with_kiosk(() => {
    (process, first) = start_a()
    wait(2s)
    log = on_machine(() => io.open("state/played.jsonl"))
    on_machine(() => log.lock(shared: true))
    expect process.wait_for_exit(10s) == 1 and showing() is none
    expect (kiosk_time() - first.started - 9s).abs() <= 200ms

    on_machine(() => log.unlock())
    _ = start_command("{arguments} --turn 2s")
    wait(1s)
    expect endings() == "a finished, a interrupted"
    expect played()[1].ms == 7000 and (played()[1].total_ms - 9000).abs() <= 50
  })
}

test "a damaged ledger isn't overwritten" {
  with_kiosk(() => {
    write_file("state/rotation.json", "nonsense")
    result = run_command(arguments)
    expect result.exit_code == 1 and result.stderr.contains("is damaged")
    expect read_file("state/rotation.json") == "nonsense"
  })
}
