// The note that comes with each picture, and the times that it allows.
import json { Json }
import time
import unicode
import zone
import ./rotation { Share }

const minutes_in_day = 24 * 60

// Minutes since midnight. The midnight that ends the day is 24:00.
type Minute = Int where 0 <= it <= minutes_in_day

// A part of each day, written as "06:00-11:30". It runs past midnight if it ends before it begins.
pub data Hours { opens: Minute, closes: Minute } where opens < minutes_in_day and opens != closes

pub Hours is Shown, FromText {
  misfit = "must be two different times of day, like 06:00-11:30"

  fn text(self) -> Text { "{format_minute(@opens)}-{format_minute(@closes)}" }

  fn read(text: Str) -> Hours? {
    (first, last) = text.cut('-')
    opens = try parse_minute(first)
    closes = try parse_minute(try last)
    if opens == minutes_in_day or opens == closes { return none }
    Hours { opens, closes }
  }
}

fn format_minute(minute: Minute) -> Text {
  "{(minute / 60).zero_pad(2)}:{(minute % 60).zero_pad(2)}"
}

fn parse_minute(text: Str) -> Minute? {
  if text == "24:00" { return minutes_in_day }
  if text.size != 5 { return none }
  minute_of(try time.TimeOfDay.parse(text))
}

fn minute_of(clock: time.TimeOfDay) -> Minute { Int(clock.hour) * 60 + Int(clock.minute) }

fn Hours.include(self, minute: Minute) -> Bool {
  if @opens < @closes { @opens <= minute < @closes } else { minute >= @opens or minute < @closes }
}

pub type Name = Text where not unicode.trim(it).is_empty(), "can't be blank"

pub data Note {
  share: Share,
  // This has no default, since a note that forgot it would get past the sold-out list.
  dishes: List<Name>,
  hours: List<Hours> = [Hours { opens: 0, closes: minutes_in_day }],
  last_day: time.Date? = none,
  id: Name? = none,
  // Ties the note to one picture, so that it's never paired with an older or a newer one.
  picture_sha256: Text? = none,
}

pub Note is Json

// Fails for a note that's cut short, and for a misspelled field, which could be a limit on when the
// slide is shown.
pub fn parse(contents: [u8]) -> Note { json.decode_strict<Note>(contents) }

// How many minutes it is from one time of day until the clock next shows another.
spec fn minutes_until(from: Int, to: Int) -> Int { (to - from).floor_mod(1440) }

pub spec fn is_in_hours(note: Note, clock: time.TimeOfDay) -> Bool {
  any hours in note.hours {
    minutes_until(hours.opens, Int(clock.hour) * 60 + clock.minute)
      <= minutes_until(hours.opens, hours.closes - 1)
  }
}

// Returns whether the note lets its slide be shown at this local time.
pub fn Note.is_due(self, now: zone.LocalTime) -> Bool {
  claim result == (is_in_hours(self, now.time) and not (@last_day is some(day) and day < now.date))

  if @last_day is some(day) and now.date > day { return false }
  minute = minute_of(now.time)
  @hours.any(hours => hours.include(minute))
}

// Returns whether the note will never again let its slide be shown.
pub fn Note.has_expired(self, now: zone.LocalTime) -> Bool {
  claim every later: zone.LocalTime {
    if result and later.date >= now.date { not @is_due(later) }
  }

  @hours.is_empty() or (@last_day is some(day) and now.date > day)
}
