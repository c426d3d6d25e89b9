// One file that can't be read never keeps another pair from playing.
import server/scenarios { CommandResult, main_host, start_command, wait, wait_for, write_file }
import /src/main { with_kiosk }
import ./helpers/folders { put_pair }
import ./helpers/machine { arguments, set_mode, start_kiosk }
import ./helpers/outputs {
  expect_log_adds_up, numbers_played, on_screen, preview_of, prints, watch,
}

with scenarios

// From now on, just these files in the folder give an error, even for their details.
fn damage(files: [Text]) {
  main_host().edit_disk(disk => { disk.denied = files.map(file => "slides/{file}") })
}

// The last two are subfolders.
const entries: List<Text> = ["a.png", "a.json", "b.png", "b.json", "a.txt", ".b.png", "c", "a.jpg"]

type Damage = details | contents | details_on_and_off

test "a Thumbs.db that can't be read holds nothing back" {
  with_kiosk(() => {
    for name in ["a", "b", "c"] { put_pair(name) }
    write_file("slides/Thumbs.db", "")
    damage(["Thumbs.db"])
    _ = start_kiosk("--turn 1s")
    expect watch(3, 1s) == "a b c"
    expect preview_of("2027-03-01") == prints([`00:00-24:00 "a" 33.3% "b" 33.3% "c" 33.3%`])
  })
}

test "a picture that can't be read holds back only its own slide, and only for that long" {
  with_kiosk(() => {
    for name in ["a", "b", "c"] { put_pair(name) }
    process = start_command("{arguments} --turn 1s")
    if each(false, true) { wait(5s) }
    damage(["c.png"])
    wait(2.5s)
    expect watch(10, 1s).words().all(name => name is "a" | "b")

    reason = `"c": held back, because it can't be read: access is denied`
    expect process.stderr().count("held back") == 1 and process.stderr().contains(reason)
    expect preview_of("2027-03-01") == CommandResult {
      ..prints([`00:00-24:00 "a" 50.0% "b" 50.0%`]),
      stderr: "{reason}\n",
      exit_code: 1,
    }

    damage([])
    wait_for(8s, () => on_screen() == "c")
    wait(2s)
    expect numbers_played() == "a=1 b=2 c=3"
    expect_log_adds_up()
  })
}

test "whichever files can't be read, and however, all other pairs play and are admitted on time" (
  is_damaged: [Bool; 8],
  how: Damage,
) {
  set_time_limit(120s)
  with_kiosk(() => {
    for name in ["a", "b"] { put_pair(name) }
    for file in ["a.txt", ".b.png", "c/inside", "a.jpg/inside"] { write_file("slides/{file}", "") }
    process = start_kiosk("--turn 1s")
    damaged = entries.filter(entry => is_damaged[entries.find(entry) else panic("it's there")])
    whole = ["a", "b", "new"].filter(
      name => not damaged.has("{name}.png") and not damaged.has("{name}.json")
    )

    if how is :contents {
      for file in damaged { set_mode("slides/{file}", 0) }
    }

    put_pair("new")
    for second in 0..3 {
      if how is not :contents { damage(damaged) }
      if how is :details_on_and_off and second == 1 { damage([]) }
      wait(1.05s)
    }

    expect process.stderr().contains(`"new": admitted`)
    wait(2s)
    expect Set.of(watch(4, 1s).words().map(name => copy name))
      == Set.of(whole.map(name => copy name))

    result = preview_of("2027-03-01")
    expect result.exit_code == if whole.size == 3 { 0 } else { 1 }
    for name in ["a", "b", "new"] {
      held_back = "\"{name}\": held back, because it can't be read"
      expect result.stdout.contains("\"{name}\"") == whole.has(name)
      expect result.stderr.contains(held_back) == not whole.has(name)
      expect process.stderr().count(held_back) == if whole.has(name) { 0 } else { 1 }
    }
  })
}
