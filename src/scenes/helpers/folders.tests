// Fills and changes the slides' folder, as head office would.
import io
import server/scenarios { HostProcess, wait, write_file }
import /src/samples { note, png }
import /src/screen { Showing }
import ./machine { limit_files_to, megabyte, on_machine, rename, start_kiosk }
import ./outputs { showing }

pub fn put_pair(name: Str, text: Str = note(), picture: Str? = none, folder: Str = "slides") {
  write_file("{folder}/{name}.png", png(picture else name))
  write_file("{folder}/{name}.json", text)
}

// Its picture is 100 kB.
pub fn put_large_pair(name: Str, text: Str = note()) { put_pair(name, text, name.pad_end(100_000)) }

// Its picture is 2 MB, and from now on no file over 1 MB can be written.
pub fn put_misfit(name: Str, text: Str = note(), picture: Str = "huge") {
  limit_files_to(3 * megabyte)
  put_pair(name, text, picture.pad_end(2 * megabyte))
  limit_files_to(megabyte)
}

// `folder` is where the pair goes.
pub fn rename_pair(from: Str, to: Str, folder: Path = "slides") {
  for kind in ["png", "json"] { rename("slides/{from}.{kind}", "{folder}/{to}.{kind}") }
}

pub fn delete_folder() { on_machine(() => io.remove_tree("slides")) }

pub fn put_coffee_pancakes_and_wings() {
  put_pair("coffee", note(more: `"hours": ["06:00-22:00"]`))
  put_pair("pancakes", note(3, more: `"hours": ["Mon-Fri 06:00-10:30", "Sat-Sun 08:00-12:00"]`))
  put_pair("wings", note(2, more: `"hours": ["Fri-Sat 21:00-02:00"], "last_day": "2027-03-06"`))
}

pub const deal_fields = `"id": "burger", "first_day": "2027-03-02", "last_day": "2027-03-02"`

pub fn put_burger_deal_and_plain(deal: Str = note(3, more: deal_fields)) {
  put_pair("burger", note(more: `"id": "burger"`))
  put_pair("deal", deal)
  put_pair("plain")
}

// Returns one second into a turn of a, which lasts for two.
pub fn start_a(text: Str = note(), others: [Str] = []) -> (HostProcess, Showing) {
  put_pair("a", text)
  for name in others { put_pair(name) }
  process = start_kiosk("--turn 2s")
  wait(500ms)
  turn = showing() else panic("a is on screen")
  expect turn.name == "a"
  (process, turn)
}
