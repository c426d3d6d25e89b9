import json
import zone

fn note_with(fields: Str) -> Note { parse("\{\"share\": 1, \"dishes\": [], {fields}}") }

fn at(text: Str) -> zone.LocalTime { zone.LocalTime.read(text) else panic("that's a local time") }

const full_note =
  `{"share": 3, "dishes": ["Pancakes"], "hours": ["06:00-11:30"], "last_day": "2027-03-31"}`

test "a note gives its share, dishes and hours" {
  note = parse(full_note)
  expect note.share == 3 and note.dishes == ["Pancakes"]
  expect note.hours == [Hours { opens: 360, closes: 690 }]
}

test "no part of a note passes for a whole one" {
  expect parse(full_note[..each(0..full_note.size)]) fails json.Error { .. }
}

test "a note with a mistake is refused" {
  contents = each(
    `{"share": 1}`,
    `{"dishes": []}`,
    `{"share": 0, "dishes": []}`,
    `{"share": 1001, "dishes": []}`,
    `{"share": 1, "dishes": null}`,
    `{"share": 1, "dishes": [" "]}`,
    `{"share": 1, "dishes": ["Soup"], "dishes": []}`,
    `{"share": 1, "dishes": [], "hour": ["06:00-11:00"]}`,
    `{"share": 1, "dishes": [], "last_day": "2027-02-30"}`,
    `{"share": 1, "dishes": [], "first_day": "2027-02-30"}`,
    `{"share": 1, "dishes": [], "first_day": "2027-03-09", "last_day": "2027-03-08"}`,
  )
  expect parse(contents) fails json.Error { .. }
}

test "hours have to be two different times" {
  text = each("", "06:00", "6:00-9:00", "06:00-06:00", "24:00-01:00", "06:00-24:01", "06:60-09:00")
  expect Hours.read(text) is none
}

test "hours read back as they're written" (hours: Hours) { expect Hours.read("{hours}") == hours }

test "hours include their start and not their end" {
  note = note_with(`"hours": ["06:00-11:30", "17:00-24:00"]`)
  expect note.is_due(at("2027-03-01T{each("06:00:00", "11:29:59", "17:00:00", "23:59:59")}"))
  expect not note.is_due(at("2027-03-01T{each("00:00:00", "05:59:59", "11:30:00")}"))
}

test "hours may run past midnight" {
  note = note_with(`"hours": ["22:00-02:00"]`)
  expect note.is_due(at("2027-03-01T{each("22:00:00", "00:00:00", "01:59:59")}"))
  expect not note.is_due(at("2027-03-01T{each("02:00:00", "12:00:00", "21:59:59")}"))
}

test "days have to be spelled exactly, and a range needs two different ones" {
  days =
    each("Friday", "fri", "FRI", "Mon-Mon", "Mon,Tue", "Mon-", "-Fri", "Mon-Wed-Fri", "Mon - Fri")
  expect Hours.read(days) is none and Hours.read("{days} 10:00-11:00") is none
}

test "one space goes between the days and the times, and none anywhere else" {
  text = each(
    "Fri ",
    " Fri",
    " 10:00-11:00",
    "Fri  10:00-11:00",
    "Fri\t10:00-11:00",
    "Fri10:00-11:00",
    "Fri 10:00-11:00 ",
    "10:00-11:00 Fri",
    "Fri Sat",
    "Fri 10:00-10:00",
  )
  expect Hours.read(text) is none
}

// Returns the days from Monday 2027-03-01 to Sunday on which the hours include this time.
fn days_due(hours: Str, clock: Str) -> Text {
  note = note_with("\"hours\": [\"{hours}\"]")
  [1, 2, 3, 4, 5, 6, 7]
    .filter(day => note.is_due(at("2027-03-0{day}T{clock}")))
    .map(day => "{day}")
    .join("")
}

test "hours may be for a day, or for a range that may wrap" {
  expect days_due("Fri 17:00-19:00", each("17:00:00", "18:59:59")) == "5"
  expect days_due("Fri 17:00-19:00", each("16:59:59", "19:00:00")) == ""
  expect days_due("Mon-Fri 06:00-10:30", "08:00:00") == "12345"
  expect days_due("Sat-Mon 06:00-10:30", "08:00:00") == "167"
  expect days_due(each("Tue-Mon 06:00-10:30", "06:00-10:30"), "08:00:00") == "1234567"
}

test "days alone are whole days" {
  clock = each("00:00:00", "23:59:59")
  expect days_due("Sat-Sun", clock) == "67" and days_due("Wed", clock) == "3"
}

test "hours that run past midnight belong to the day on which they begin" {
  expect days_due("Fri-Sat 21:00-02:00", "21:00:00") == "56"
  expect days_due("Fri-Sat 21:00-02:00", "01:59:59") == "67"
  expect days_due("Sun 21:00-02:00", "00:00:00") == "1"
  expect days_due("Sun 21:00-00:00", "00:00:00") == ""
}

test "an empty list of hours is never due" {
  expect not note_with(`"hours": []`).is_due(at("2027-03-01T12:00:00"))
}

test "a slide expires when its last day ends" {
  note = note_with(`"last_day": "2027-03-01"`)
  expect note.is_due(at("2027-03-01T23:59:59"))
  expect not note.is_due(at(each("2027-03-02T00:00:00", "9999-01-01T00:00:00")))
}

test "a slide waits for the midnight that begins its first day" {
  note = note_with(`"first_day": "2027-03-02"`)
  early = at(each("0000-01-01T00:00:00", "2027-03-01T23:59:59"))
  expect not note.is_due(early) and not note.has_expired(early)
  expect note.is_due(at(each("2027-03-02T00:00:00", "9999-12-31T23:59:59")))
}

test "first and last days cut at midnight, whatever the hours" {
  note = note_with(
    `"hours": ["Fri-Sat 21:00-02:00"], "first_day": "2027-03-06", "last_day": "2027-03-06"`
  )
  expect note.is_due(at(each("2027-03-06T00:00:00", "2027-03-06T23:59:59")))
  expect not note.is_due(at(each("2027-03-05T23:59:59", "2027-03-07T00:00:00")))
}
