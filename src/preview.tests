import system
import ./samples { sample_pair }

fn lines_on(date: Str, pairs: [Pair]) -> List<Text> {
  of_day(pairs, time.Date.parse(date) else panic("that's a date")).lines().map(line => copy line)
}

test "a day with no slides is one line" {
  expect lines_on(each("0000-01-01", "2027-03-01", "9999-12-31"), []) == ["00:00-24:00 nothing"]
}

test "a stretch may be the day's first minute or its last" {
  expect lines_on("2027-03-01", [sample_pair("a", more: `"hours": ["23:59-00:01"]`)])
    == [`00:00-00:01 "a" 100.0%`, "00:01-23:59 nothing", `23:59-24:00 "a" 100.0%`]
}

test "a stretch ends when the pairs change, though the parts don't" {
  pairs = [
    sample_pair("a", more: `"hours": ["00:00-12:00"]`),
    sample_pair("b", more: `"hours": ["12:00-24:00"]`),
  ]
  expect lines_on("2027-03-01", pairs) == [`00:00-12:00 "a" 100.0%`, `12:00-24:00 "b" 100.0%`]
}

test "halves are rounded up, and a tiny part is still listed" {
  expect lines_on("2027-03-01", [
    sample_pair("a"),
    sample_pair("b", share: 1000),
    sample_pair("c", share: 999),
  ]) == [`00:00-24:00 "a" 0.1% "b" 50.0% "c" 50.0%`]
  expect lines_on("2027-03-01", [
    sample_pair("a"),
    sample_pair("b", share: 1000),
    sample_pair("c", share: 1000),
  ]) == [`00:00-24:00 "a" 0.0% "b" 50.0% "c" 50.0%`]
}

test "names are in byte order, and quoted as on standard error" {
  names: List<Text> = ["é", "a-2", "a", system.decode_file_name([0xb5]), "Z \"\n"]
  expect lines_on("2027-03-01", names.map(name => sample_pair(name)))
    == [`00:00-24:00 "Z \x22\x0a" 20.0% "a" 20.0% "a-2" 20.0% "\x{b5}" 20.0% "é" 20.0%`]
}
