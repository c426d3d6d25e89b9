// The preview lists just what a kiosk may choose.
import file_details
import io
import server/scenarios {
  CommandResult, main_host, remove_file, run_command, set_disk_fault, wait, write_file,
}
import /src/main { with_kiosk }
import /src/samples { note, png }
import ./helpers/campaigns { Campaign, Day }
import ./helpers/folders {
  deal_fields, put_burger_deal_and_plain, put_coffee_pancakes_and_wings, put_pair,
}
import ./helpers/machine { on_machine, set_clock, start_kiosk }
import ./helpers/outputs { expect_log_adds_up, played, preview_of, prints, watch }

with scenarios

fn expect_held_back_by_both(count: Int) {
  result = preview_of("2027-03-01")
  expect result.exit_code == 1 and result.stdout == "00:00-24:00 \"plain\" 100.0%\n"

  process = start_kiosk("--turn 1s")
  expect watch(3, 1s) == "plain plain plain"
  reasons = process.stderr().lines().filter(line => line.contains(": held back, because"))
  expect reasons.size == count and result.stderr.lines().sorted() == reasons.sorted()
}

const campaign_names: List<Text> = ["a", "a-2", "b", "c"]

// The rules on days, hours and editions, written plainly and apart from the program's.
fn may_play(campaigns: [Campaign], day: Day, quarter: Int) -> List<Text> {
  var dated = [0, 1, 2, 3].filter(
    at => (campaigns[at].first_day else 1) <= day <= (campaigns[at].last_day else 7)
  )
  in_force = dated
    .filter(at => campaigns[at].is_edition)
    .sorted_by(at => -(campaigns[at].first_day else 0))
    .get(0)
  dated.retain(at => not campaigns[at].is_edition or in_force == at)
  dated.retain(at => {
    slots = campaigns[at].slots else return true
    slots.any(slot => slot.quarters_of_week().has((day - 1) * 4 + quarter))
  })

  dated.map(at => campaign_names[at])
}

test "the preview has a line for each stretch of the day" {
  with_kiosk(() => {
    put_coffee_pancakes_and_wings()
    expect preview_of("2027-03-05") == prints([
      `00:00-06:00 nothing`,
      `06:00-10:30 "coffee" 25.0% "pancakes" 75.0%`,
      `10:30-21:00 "coffee" 100.0%`,
      `21:00-22:00 "coffee" 33.3% "wings" 66.7%`,
      `22:00-24:00 "wings" 100.0%`,
    ])
    expect preview_of("2027-03-06") == prints([
      `00:00-02:00 "wings" 100.0%`,
      `02:00-06:00 nothing`,
      `06:00-08:00 "coffee" 100.0%`,
      `08:00-12:00 "coffee" 25.0% "pancakes" 75.0%`,
      `12:00-21:00 "coffee" 100.0%`,
      `21:00-22:00 "coffee" 33.3% "wings" 66.7%`,
      `22:00-24:00 "wings" 100.0%`,
    ])
    expect preview_of("2027-03-07") == prints([
      `00:00-06:00 nothing`,
      `06:00-08:00 "coffee" 100.0%`,
      `08:00-12:00 "coffee" 25.0% "pancakes" 75.0%`,
      `12:00-22:00 "coffee" 100.0%`,
      `22:00-24:00 nothing`,
    ])
  })
}

test "the preview joins hours that meet, and counts a copy once" {
  with_kiosk(() => {
    put_pair("a", note(more: `"hours": ["Sat-Mon"]`))
    for name in ["b", "c"] {
      put_pair(name, note(15, more: `"hours": ["00:00-10:00", "10:00-24:00"]`), "b")
    }

    (date, line) = each(
      ("2027-03-01", `00:00-24:00 "a" 6.3% "b" 93.8%`),
      ("2027-03-02", `00:00-24:00 "b" 100.0%`),
    )
    stderr = "\"c\": left out, because another slide has the same id or the same files\n"
    expect preview_of(date) == CommandResult { ..prints([line]), stderr }
  })
}

test "the preview lists the edition in force, as if nothing were sold out, beside a kiosk" {
  with_kiosk(() => {
    put_burger_deal_and_plain(note(3, ["Bacon"], deal_fields))
    write_file("sold-out.txt", "Bacon\n")
    _ = start_kiosk("--turn 1s")
    expect preview_of("2027-03-02") == prints([`00:00-24:00 "deal" 75.0% "plain" 25.0%`])
    expect watch(4, 1s) == "burger plain burger plain"
  })
}

test "the preview doesn't wait, needs no room, and goes by the clock's face in any time zone" {
  with_kiosk(() => {
    put_pair("a", note(more: `"hours": ["02:00-03:00"]`))
    set_disk_fault(:full, optional: true)
    began = Clock.monotonic()
    place = each("EST5EDT,M3.2.0,M11.1.0", "No/Where")
    expect run_command("TZ={place} --slides slides --preview {each("2027-03-14", "2027-11-07")}")
      == prints(["00:00-02:00 nothing", `02:00-03:00 "a" 100.0%`, "03:00-24:00 nothing"])
    expect Clock.monotonic() - began < 1s
  })
}

test "wrong days hold a slide back, and the preview gives the kiosk's reasons" {
  with_kiosk(() => {
    put_pair("plain")
    for at, hours in ["Friday 10:00-11:00", "fri 10:00-11:00", "Mon-Mon", "Mon,Tue"] {
      put_pair("wrong{at}", note(more: "\"hours\": [\"{hours}\"]"))
    }

    put_pair("backward", note(more: `"first_day": "2027-03-09", "last_day": "2027-03-08"`))
    expect_held_back_by_both(5)
  })
}

test "the preview holds back every other kind of flawed pair, and ignores what a kiosk does" {
  with_kiosk(() => {
    for name in ["plain", "cut", "two", "no note", "no picture", "link", ".hidden", "sub/a"] {
      put_pair(name)
    }

    put_pair("other", note(more: `"picture_sha256": "00"`))
    write_file("slides/cut.png", png("cut")[..100])
    write_file("slides/two.jpg", "a second picture")
    write_file("slides/readme.txt", "")
    for file in ["no note.json", "no picture.png", "link.png"] { remove_file("slides/{file}") }
    on_machine(() => file_details.make_symlink("plain.png", "slides/link.png"))
    expect_held_back_by_both(6)
  })
}

test "the preview of an empty folder has nothing, and one that can't be listed has no preview" {
  with_kiosk(() => {
    on_machine(() => io.make_folders("slides"))
    expect preview_of("2027-03-01") == prints(["00:00-24:00 nothing"])

    main_host().edit_disk(disk => disk.denied.push("slides"))
    result =
      run_command("--slides {each("missing", "sold-out.txt", "slides")} --preview 2027-03-01")
    expect result.exit_code == 1 and result.stdout == ""
    expect result.stderr.contains("can't read the slides")
  })
}

test "the preview, a kiosk and a plain model agree on what may play" (
  campaigns: [Campaign; 4],
  day: Day,
) {
  set_time_limit(120s)
  with_kiosk(() => {
    for at, campaign in campaigns { put_pair(campaign_names[at], campaign.note_text()) }
    lines = preview_of("2027-03-0{day}").stdout.lines().map(line => copy line)
    _ = start_kiosk("--turn 1s")
    for quarter in 0..4 {
      wanted = may_play(campaigns, day, quarter)
      clock = "{(quarter * 6).zero_pad(2)}:00"
      line = lines.first_where(line => line[..5] <= clock < line[6..11]) else panic("it has a gap")
      expect campaign_names.filter(name => line.contains("\"{name}\"")) == wanted

      set_clock("0{day}T{clock}:00")
      wait(1s)
      expect Set.of(watch(8, 1s).words().filter(name => name != "-")).keys().sorted().join(" ")
        == wanted.join(" ")
    }

    // The editions have had one number between them, and every other pair one of its own.
    owners = Set.of(played().map(turn => {
      is_edition = campaigns[campaign_names.find(turn.name) else panic("it was sent")].is_edition
      (if is_edition { "x" } else { copy turn.name }, turn.slide_number)
    }))

    expect Set.of(owners.map(owner => owner.0)).size == owners.size
    expect Set.of(owners.map(owner => owner.1)).size == owners.size
    expect_log_adds_up()
  })
}
