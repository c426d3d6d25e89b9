// Replacing or renaming a slide never resets its share of time, and nor does a restart.
import file_details
import server/scenarios {
  HostProcess, power_loss, read_file, remove_file, start_command, wait, write_file,
}
import /src/main { with_kiosk }
import /src/samples { note, png }
import ./helpers/folders { put_pair, rename_pair }
import ./helpers/machine { arguments, on_machine, rename, start_kiosk, stop, sync_disk }
import ./helpers/outputs { expect_log_adds_up, numbers_played, on_screen, played, watch }
import ./helpers/world { Spot }

with scenarios

// Returns once lunch and tea have each had a turn.
fn start_lunch_and_tea() -> HostProcess {
  put_pair("lunch", picture: "bun")
  put_pair("tea")
  process = start_kiosk()
  wait(20s)
  process
}

// What head office may do to slides that all have one picture, so that any could pass for another.
type Update =
  | finish(Spot)  // adds the slide, or completes it with a new note
  | stall_note(Spot)
  | stall_picture(Spot)
  | rename(Spot)
  | restart

test "a folder that's replaced just before a turn carries on from where it was" {
  with_kiosk(() => {
    for name in ["a", "b", "c"] { put_pair(name) }
    _ = start_kiosk()
    for (name, picture) in [("a", "c"), ("b", "a"), ("c", "b")] {
      put_pair(name, picture: picture, folder: "next")
    }

    wait(9.4s)
    rename("slides", "old")
    rename("next", "slides")
    wait(0.6s)
    expect watch(3) == "c a b"
  })
}

test "a slide that's replaced or renamed in every turn gets the same turns as if it weren't" {
  with_kiosk(() => {
    put_pair("a", note(4))
    put_pair("b0")
    _ = start_kiosk()
    var shown = "", name = "b0"
    change = each("none", "replace", "rename", "both")
    for turn in 1..=10 {
      shown += on_screen()[..1]
      if change is "replace" | "both" { write_file("slides/{name}.png", png("b{turn}")) }
      if change is "rename" | "both" {
        rename_pair(name, "b{turn}")
        name = "b{turn}"
      }

      wait(10s)
    }

    expect shown == "aabaaaabaa"
  })
}

test "a slide keeps its number while it's unfinished, though another arrives with its picture" {
  with_kiosk(() => {
    process = start_lunch_and_tea()
    match each("note cut short", "no note", "picture cut short", "two pictures") {
      "note cut short" => write_file("slides/lunch.json", note(2)[..9])
      "no note" => remove_file("slides/lunch.json")
      "picture cut short" => write_file("slides/lunch.png", png("bun")[..99])
      else => write_file("slides/lunch.jpg", "a second picture")
    }

    put_pair("dinner", note(3), "bun")
    match each("short", "long", "restart") {
      "short" => wait(4s)
      "long" => {
        wait(1m)
        expect played().any(turn => turn.name == "dinner")
      }
      else => {
        stop(process)
        _ = start_kiosk()
      }
    }

    if read_file("slides/lunch.jpg") is not none { remove_file("slides/lunch.jpg") }
    put_pair("lunch", note(2), "bun")
    wait(1m)
    expect numbers_played() == "dinner=3 lunch=1 tea=2"
    expect_log_adds_up()
  })
}

test "a renamed slide keeps its number while it's unfinished, though another takes its name" {
  with_kiosk(() => {
    _ = start_lunch_and_tea()
    rename_pair("lunch", "supper")
    (file, whole) = each(("supper.json", copy note(2).bytes), ("supper.png", png("new bun")))
    write_file("slides/{file}", whole[..9])
    put_pair("lunch", note(3), "soup")
    wait(4s)
    write_file("slides/{file}", whole)
    wait(1m)
    expect numbers_played() == "lunch=1 lunch=3 supper=1 tea=2"
  })
}

test "files that a change leaves behind don't keep a slide from its number" {
  with_kiosk(() => {
    _ = start_lunch_and_tea()
    rename("slides/lunch.png", "slides/supper.png")
    write_file("slides/supper.json", note(2))
    if each(false, true) { put_pair("lunch", note(3)[..9], "soup") }
    rename("slides/tea.png", "slides/old tea.png")
    put_pair("tea", note(2), "new tea")
    wait(1m)
    expect numbers_played() == "lunch=1 supper=1 tea=2"
  })
}

test "a replaced slide keeps its number, though its note is a hard link to another's" {
  with_kiosk(() => {
    put_pair("a")
    write_file("slides/b.png", png("b"))
    on_machine(() => file_details.make_hard_link("slides/a.json", "slides/b.json"))
    _ = start_kiosk()
    wait(20s)
    rename_pair("a", "old", folder: ".")
    write_file("slides/b.png", png("new b"))
    wait(1m)
    expect on_screen() == "b" and numbers_played() == "a=1 b=2"
  })
}

test "a second copy of a slide gets no extra time, and the operator is told once" {
  with_kiosk(() => {
    for name in ["a", "a2"] { put_pair(name, picture: "a") }
    process = start_kiosk()
    put_pair("b")
    expect watch(5) == "a a b a b"
    expect process.stderr().count("left out") == 1
  })
}

test "the rotation carries on after a signal, a kill or a power cut, and a rename meanwhile" {
  with_kiosk(() => {
    for name in ["a", "b", "c"] { put_pair(name) }
    process = start_kiosk()
    expect watch(1) == "a"
    match each("signal", "kill", "power cut") {
      "signal" => stop(process)
      "kill" => process.signal(:kill)
      else => {
        sync_disk()
        power_loss()
      }
    }

    rename_pair("a", "0")
    _ = start_kiosk()
    expect watch(3) == "c b 0"
    expect_log_adds_up()
  })
}

test "however updates stall and overlap, each slide keeps one number" (updates: [Update; 8]) {
  set_time_limit(120s)
  with_kiosk(() => {
    // Each name begins with its slide's letter, which lets the test tell who was who.
    var names = Map<Text, Text>(), stalled = Set<Text>()
    var process = start_command("{arguments} --turn 2s")
    finishes = Spot.all.map(spot => Update.finish(spot))
    for step, update in finishes[..1] + updates[..] + finishes {
      match update {
        :finish(spot) => {
          put_pair(names.get_or_insert(spot.name, spot.name), note(100 + step), "bun")
          stalled.swap_remove(spot.name)
        }
        :stall_note(spot) | :stall_picture(spot) => {
          name = names.get(spot.name) else continue
          write_file("slides/{name}.{if update is :stall_note(_) { "json" } else { "png" }}", "")
          stalled.add(spot.name)
        }
        :rename(spot) => {
          // Renamed before it's finished, it would have no more claim than the next to arrive.
          if stalled.has(spot.name) { continue }
          edit name = names.get(spot.name) else continue
          former = replace(edit name, "{spot.name}{step}")
          rename_pair(former, name)
        }
        :restart => {
          process.signal(:kill)
          process = start_command("{arguments} --turn 2s")
        }
      }

      wait(3.5s)
    }

    wait(15s)
    identities = Set.of(played().map(turn => (copy turn.name[..1], turn.slide_number))).keys()
    expect identities.map(identity => identity.0).sorted() == ["a", "b", "c"]
    expect identities.map(identity => identity.1).sorted() == [1, 2, 3]
    expect_log_adds_up()
  })
}
