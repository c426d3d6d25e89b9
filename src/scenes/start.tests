// After a start, nothing plays until the whole folder has been read.
import server/scenarios { consistently, set_disk_fault, start_command, wait }
import /src/main { with_kiosk }
import /src/samples { note }
import ./helpers/campaigns { Campaign, Day }
import ./helpers/folders { put_burger_deal_and_plain, put_pair }
import ./helpers/machine { arguments, rename, set_clock, start_kiosk, stop }
import ./helpers/outputs { names_of, numbers_played, on_screen, played, preview_of }

with scenarios

table Delay | length: Duration {
  slight    | 0s
  short     | 300ms
  long      | 3s
  very_long | 35s
}

// A pair that's in the folder at a start. It's known if it was there for the run before, too.
data Found { is_edition: Bool, first_day: Day?, is_known: Bool, delay: Delay }

fn Found.put(self, name: Str) {
  campaign = Campaign {
    is_edition: @is_edition,
    first_day: @first_day,
    last_day: none,
    slots: none,
  }

  put_pair(name, campaign.note_text())
}

test "after a restart, no edition plays just because a slow disk has kept the rest unread" {
  with_kiosk(() => {
    put_burger_deal_and_plain()
    for name in ["c", "cc"] { put_pair(name, note(more: `"hours": []`)) }
    set_clock("02T12:00:00")
    stop(start_kiosk("--turn 1s"))

    // The first look runs out of time at c, and the second at cc.
    _ = start_command("{arguments} --turn 1s")
    for (name, until) in [("c", 500ms), ("cc", 2.5s)] {
      set_disk_fault(:stalled("slides/{name}.png"))
      wait(until)
    }

    set_disk_fault(:ok)
    wait(10s)
    expect numbers_played() == "deal=1 plain=4"
  })
}

test "a deal that came while the kiosk was off has the first turn, though the disk is slow" {
  with_kiosk(() => {
    set_clock("06T12:00:00")
    put_pair("burger", note(more: `"id": "b"`))
    for number in 0..10 { put_pair("c{number}", note(more: `"hours": ["Mon"]`)) }
    process = start_kiosk("--turn 1s")
    wait(5.5s)
    stop(process)
    turns_before = played().size
    put_pair("deal", note(more: `"id": "b", "first_day": "2027-03-06"`))
    wait(5s)

    // Each of the ten pictures takes a second to read.
    _ = start_command("{arguments} --turn 10s")
    for number in 0..10 {
      set_disk_fault(:stalled("slides/c{number}.png"), optional: true)
      expect consistently(if number == 1 { 3s } else { 1s }, () => on_screen() != "burger")
    }

    set_disk_fault(:ok)
    expect consistently(15s, () => on_screen() != "burger")
    expect names_of(played()[turns_before..]) == "deal" and numbers_played() == "burger=1 deal=1"
  })
}

test "a start waits for no more than 30 seconds, if pairs change faster than they can be read" {
  with_kiosk(() => {
    put_pair("a")
    stop(start_kiosk("--turn 1h"))
    _ = start_command("{arguments} --turn 1h")
    for second in 0..35 {
      // Each look runs out of time at b or c, and never reaches d.
      for name in ["b", "c", "d"] { put_pair(name, picture: "{name}{second}") }
      set_disk_fault(
        :stalled("slides/{if second % 2 == 0 { "b" } else { "c" }}.png"),
        optional: true,
      )
      wait(1s)
    }

    expect on_screen() == "a"
    set_disk_fault(:ok)
  })
}

test "however slowly the folder is read after a start, just what the preview lists plays" (
  pairs: [Found; 4],
  is_late: Bool,
) {
  set_time_limit(120s)
  with_kiosk(() => {
    set_clock("06T12:00:00")
    for at, pair in pairs {
      if pair.is_known { pair.put("p{at}") }
    }

    stop(start_kiosk("--turn 1h"))
    turns_before = played().size
    for at, pair in pairs {
      if not pair.is_known { pair.put("p{at}") }
    }

    // The folder may be on a disk that's mounted after the program has started.
    listed = preview_of("2027-03-06").stdout
    if is_late { rename("slides", "away") }
    _ = start_command("{arguments} --turn 2s")
    wait(if is_late { 5.5s } else { 1.9s })
    if is_late { rename("away", "slides") }
    for at, pair in pairs {
      set_disk_fault(:stalled("slides/p{at}.png"), optional: true)
      wait(pair.delay.length)
    }

    set_disk_fault(:ok)
    wait(16s)
    for at in 0..pairs.size {
      expect played()[turns_before..].any(turn => turn.name == "p{at}")
        == listed.contains("\"p{at}\"")
    }
  })
}
