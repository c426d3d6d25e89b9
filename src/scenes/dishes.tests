// A slide is never chosen while one of its dishes is sold out.
import file_details
import io
import server/scenarios { HostProcess, consistently, main_host, set_disk_fault, wait, write_file }
import /src/main { with_kiosk }
import /src/samples { note }
import ./helpers/folders { put_pair }
import ./helpers/machine { on_machine, start_kiosk }
import ./helpers/outputs { endings, on_screen, played, watch }

with scenarios

// Linux tells only root and a file's owner whether it's open for writing.
fn give_list_to_another_user() {
  on_machine(() => file_details.chown("sold-out.txt", 1001, none))
  main_host().edit_disk(disk => { disk.user = 1000 })
}

// Returns once the list has said Burger for the first 10 seconds.
fn start_burger_and_fries() -> HostProcess {
  put_pair("burger", note(1, ["Burger"]))
  put_pair("fries", note(1, ["Fries"]))
  write_file("sold-out.txt", "Burger\n")
  process = start_kiosk("--turn 1s")
  wait(7.5s)
  process
}

test "a slide comes off when its dish sells out, and returns with it" {
  with_kiosk(() => {
    put_pair("a", note(1, ["Soup"]))
    put_pair("b", note(1, ["Pie"]))
    _ = start_kiosk()
    expect on_screen() == "a"
    write_file("sold-out.txt", "soup\n")
    wait(200ms)
    expect watch(3) == "b b b"
    write_file("sold-out.txt", "soup\npie\n")
    wait(200ms)
    expect on_screen() == "-"
    write_file("sold-out.txt", "pie\n")
    wait(3s)
    expect watch(2) == "a a"
  })
}

test "a turn runs on if its note gains a sold-out dish, and then the slide sits out" {
  with_kiosk(() => {
    put_pair("a", note(9))
    put_pair("b")
    write_file("sold-out.txt", "Burger\n")
    _ = start_kiosk()
    wait(500ms)
    write_file("slides/a.json", note(9, ["Burger"]))
    wait(30s)
    expect endings() == "a finished, b finished, b finished" and 10_000 <= played()[0].ms <= 10_050
  })
}

test "a turn runs on if the list becomes unreadable, and then no dish is promoted" {
  with_kiosk(() => {
    put_pair("a", note(9, ["Soup"]))
    put_pair("b")
    process = start_kiosk()
    wait(500ms)
    write_file("sold-out.txt", concat(["Caf", [0xe9]]))
    wait(30s)
    expect endings() == "a finished, b finished, b finished" and 10_000 <= played()[0].ms <= 10_050
    expect process.stderr().count("no dish is promoted while the sold-out list can't be read") == 1
  })
}

test "a sold-out dish doesn't play while another user rewrites the list" {
  with_kiosk(() => {
    give_list_to_another_user()
    process = start_burger_and_fries()
    write_file("sold-out.txt", "")
    expect on_machine(() => io.is_open_for_writing("sold-out.txt")) is none
    expect consistently(20s, () => on_screen() == "fries")
    write_file("sold-out.txt", "Burger\n")
    expect consistently(40s, () => on_screen() == "fries")
    expect played().all(turn => turn.name == "fries")
    expect process.stderr().count("30 seconds") == 1
  })
}

test "a dish is back after 30 seconds, or after 2 if the system says that the list is closed" {
  with_kiosk(() => {
    can_tell = each(false, true)
    if not can_tell { give_list_to_another_user() }
    process = start_burger_and_fries()
    write_file("sold-out.txt", "")
    expect consistently(if can_tell { 2s } else { 30s }, () => on_screen() == "fries")
    wait(5s)
    expect played().any(turn => turn.name == "burger")
    expect process.stderr().count("30 seconds") == if can_tell { 0 } else { 1 }
  })
}

test "with another user's list, a start still takes 2 seconds and a dish comes off at once" {
  with_kiosk(() => {
    give_list_to_another_user()
    put_pair("a", note(1, ["Soup"]))
    _ = start_kiosk()
    expect on_screen() == "a"
    write_file("sold-out.txt", "Soup")
    wait(200ms)
    expect on_screen() == "-"
  })
}

test "a slide comes off however the kitchen has typed its dish" {
  with_kiosk(() => {
    put_pair("a", note(1, ["Chef's Big Café"]))
    _ = start_kiosk()
    expect on_screen() == "a"
    write_file(
      "sold-out.txt",
      each(
        "Chef's Big  Café\n",
        "Chef's\u{a0}Big Café\n",
        "Chef’s Big Café\n",
        "Soup\rChef's Big Café\rPie\r",
      ),
    )
    wait(200ms)
    expect watch(2) == "- -"
  })
}

test "a Turkish dish comes off when it's listed in capitals" {
  with_kiosk(() => {
    put_pair("a", note(1, ["Kıymalı pide"]))
    _ = start_kiosk()
    expect on_screen() == "a"
    write_file("sold-out.txt", "KIYMALI PİDE\n")
    wait(200ms)
    expect watch(2) == "- -"
  })
}

test "quotation marks, dashes and controls hide no dish, and other differences still count" {
  with_kiosk(() => {
    (dish, line, is_same) = each(
      ("「特製」ラーメン", "特製ラーメン", true),
      ("「特製」カレー", `"特製"カレー`, true),
      ("『匠』バーガー", "｢匠｣バーガー", true),
      ("牛肉面", "《牛肉面》", true),
      ("Ham-Egg", "Ham\u{5be}Egg", true),
      ("Chef\u{92}s Pie", "Chef's Pie", true),
      ("Soup", "Soup\u{7f}", true),
      ("ビール", "ビル", false),
      ("Combo 1+1", "Combo 11", false),
      ("Café", "Cafe", false),
    )
    put_pair("a", note(1, [dish]))
    write_file("sold-out.txt", line)
    process = start_kiosk("--turn 1s")
    expect watch(3, 1s) == if is_same { "- - -" } else { "a a a" }
    expect process.stderr().contains("no slide features") == not is_same
  })
}

test "the operator is told once each time that a dish is listed and no slide features it" {
  with_kiosk(() => {
    put_pair("a", note(1, ["Café", "Soup"]))
    write_file("sold-out.txt", "Cafe\nsoup\n")
    process = start_kiosk()
    for list in ["Cafe\n", "", "Cafe\n"] {
      wait(20s)
      write_file("sold-out.txt", list)
    }

    wait(1s)
    notices = process.stderr().lines().filter(line => line.contains("is listed as sold out"))
    expect notices.size == 2 and notices.all(line => line.contains(`"Cafe"`))
  })
}

test "a dish that sells out while a slow disk saves its turn isn't shown" {
  with_kiosk(() => {
    put_pair("a")
    put_pair("b", note(1, ["Soup"]))
    _ = start_kiosk()
    set_disk_fault(:slow(1s))
    wait(10s)
    write_file("sold-out.txt", "Soup")
    for _ in 0..100 {
      expect on_screen() != "b"
      wait(100ms)
    }

    set_disk_fault(:ok)
    expect played()[1].name == "b" and played()[1].ms == 0
  })
}
