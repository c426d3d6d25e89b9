// Generated notes, with days, hours and editions.
import json
import /src/samples { note }

// A day in the week that begins on Monday 2027-03-01.
pub type Day = Int where 1 <= it <= 7

// Which of the day's four quarters something begins in.
pub type Quarter = Int where 0 <= it <= 3

// An entry in `hours`. It lasts one to three quarters of a day, or if it has none, the whole day.
pub data Slot { first: Day, last: Day, opens: Quarter, quarters: Quarter }

fn Slot.entry(self) -> Text {
  names = "Mon Tue Wed Thu Fri Sat Sun".words().list()
  days = Set.of([names[@first - 1], names[@last - 1]]).keys().join("-")
  if @quarters == 0 { return days }
  "{days} {(@opens * 6).zero_pad(2)}:00-{((@opens + @quarters) % 4 * 6).zero_pad(2)}:00"
}

// Marks off the quarters of the week that it covers, one by one.
pub fn Slot.quarters_of_week(self) -> List<Int> {
  (opens, length) = if @quarters == 0 { (0, 4) } else { (@opens, @quarters) }
  var marked = List<Int>(), day: Int = @first
  loop {
    for step in 0..length { marked.push(((day - 1) * 4 + opens + step) % 28) }
    if day == @last { return marked }
    day = day % 7 + 1
  }
}

// What head office may send as one pair.
pub data Campaign { is_edition: Bool, first_day: Day?, last_day: Day?, slots: [Slot; 2]? }

pub fn Campaign.note_text(self) -> Text {
  var fields = List<Text>()
  if @is_edition { fields.push(`"id": "x"`) }
  if @first_day is some(day) { fields.push("\"first_day\": \"2027-03-0{day}\"") }
  if @last_day is some(day) { fields.push("\"last_day\": \"2027-03-0{day}\"") }
  if @slots is some(slots) {
    fields.push("\"hours\": {json.encode(slots.map(slot => slot.entry()))}")
  }

  note(more: fields.join(", "))
}
