// The note that comes with each picture, and the times that it allows.
import json { Json }
import time
import unicode
import zone
import ./rotation { Share }

pub const minutes_in_day = 24 * 60

// Minutes since midnight. The midnight that ends the day is 24:00.
pub type Minute = Int where 0 <= it <= minutes_in_day

// From 1 for Monday to 7 for Sunday.
type Weekday = Int where 1 <= it <= 7

const weekday_names: [Str; 7] = ["Mon", "Tue", "Wed", "Thu", "Fri", "Sat", "Sun"]

// Written as "Fri" or "Mon-Fri". It runs past Sunday if it ends before it begins.
pub data Days { first: Weekday, last: Weekday }

const every_day = Days { first: 1, last: 7 }

fn format_days(days: Days) -> Text {
  first = weekday_names[days.first - 1]
  if days.first == days.last { first } else { "{first}-{weekday_names[days.last - 1]}" }
}

fn parse_days(text: Str) -> Days? {
  (head, tail) = text.cut('-')
  first = try parse_weekday(head)
  last = try parse_weekday(tail else return Days { first, last: first })
  if first == last { none } else { Days { first, last } }
}

fn parse_weekday(text: Str) -> Weekday? { (try weekday_names.find(text)) + 1 }

fn Days.include(self, day: Weekday) -> Bool {
  if @first <= @last { @first <= day <= @last } else { day >= @first or day <= @last }
}

// A part of some days, written as "Mon-Fri 06:00-11:30", or as either half of that. It runs past
// midnight if it ends before it begins.
pub data Hours {
  days: Days = every_day,  // on which it begins
  opens: Minute,
  closes: Minute,
} where opens < minutes_in_day and opens != closes

pub Hours is Shown, FromText {
  misfit = "must be days, two different times of day or both, like Mon-Fri 06:00-11:30"

  fn text(self) -> Text {
    "{format_days(@days)} {format_minute(@opens)}-{format_minute(@closes)}"
  }

  fn read(text: Str) -> Hours? {
    if text.cut(' ') is (days, some(times)) { return parse_times(times, try parse_days(days)) }
    days = parse_days(text) else return parse_times(text, every_day)
    Hours { days, opens: 0, closes: minutes_in_day }
  }
}

fn parse_times(text: Str, days: Days) -> Hours? {
  (first, last) = text.cut('-')
  opens = try parse_minute(first)
  closes = try parse_minute(try last)
  if opens == minutes_in_day or opens == closes { return none }
  Hours { days, opens, closes }
}

pub fn format_minute(minute: Minute) -> Text {
  "{(minute / 60).zero_pad(2)}:{(minute % 60).zero_pad(2)}"
}

fn parse_minute(text: Str) -> Minute? {
  if text == "24:00" { return minutes_in_day }
  if text.size != 5 { return none }
  minute_of(try time.TimeOfDay.parse(text))
}

fn minute_of(clock: time.TimeOfDay) -> Minute { Int(clock.hour) * 60 + Int(clock.minute) }

fn Hours.include(self, today: Weekday, minute: Minute) -> Bool {
  if @opens < @closes { return @days.include(today) and @opens <= minute < @closes }
  yesterday = if today == 1 { 7 } else { today - 1 }
  (@days.include(today) and minute >= @opens) or (@days.include(yesterday) and minute < @closes)
}

pub type Name = Text where not unicode.trim(it).is_empty(), "can't be blank"

pub data Note {
  share: Share,
  // This has no default, since a note that forgot it would get past the sold-out list.
  dishes: List<Name>,
  hours: List<Hours> = [Hours { opens: 0, closes: minutes_in_day }],
  first_day: time.Date? = none,
  last_day: time.Date? = none,
  id: Name? = none,
  // Ties the note to one picture, so that it's never paired with an older or a newer one.
  picture_sha256: Text? = none,
}
  where not (first_day is some(first) and last_day is some(last) and first > last),
    "first_day is after last_day"

pub Note is Json

// Fails for a note that's cut short, and for a misspelled field, which could be a limit on when the
// slide is shown.
pub fn parse(contents: [u8]) -> Note { json.decode_strict<Note>(contents) }

// How many minutes it is from one time of day until the clock next shows another.
spec fn minutes_until(from: Int, to: Int) -> Int { (to - from).floor_mod(1440) }

spec fn days_until(from: Int, to: Int) -> Int { (to - from).floor_mod(7) }

// Whether some hours haven't closed since the clock last showed their opening time, and that was on
// one of their days.
pub spec fn is_in_hours(note: Note, now: zone.LocalTime) -> Bool {
  minute = Int(now.time.hour) * 60 + now.time.minute
  any hours in note.hours {
    minutes_until(hours.opens, minute) <= minutes_until(hours.opens, hours.closes - 1)
      and days_until(
        hours.days.first,
        now.date.weekday() - if minute < hours.opens { 1 } else { 0 },
      ) <= days_until(hours.days.first, hours.days.last)
  }
}

pub spec fn is_in_dates(note: Note, date: time.Date) -> Bool {
  not (note.first_day is some(first) and date < first)
    and not (note.last_day is some(last) and last < date)
}

// Returns whether the note's first and last days allow this date.
pub fn Note.allows(self, date: time.Date) -> Bool {
  claim result == is_in_dates(self, date)

  (@first_day else date) <= date <= (@last_day else date)
}

// Returns whether the note lets its slide be shown at this local time.
pub fn Note.is_due(self, now: zone.LocalTime) -> Bool {
  claim result == (is_in_hours(self, now) and is_in_dates(self, now.date))

  if not @allows(now.date) { return false }
  (today, minute) = (now.date.weekday(), minute_of(now.time))
  @hours.any(hours => hours.include(today, minute))
}

// Returns whether the note will never again let its slide be shown.
pub fn Note.has_expired(self, now: zone.LocalTime) -> Bool {
  claim every later: zone.LocalTime {
    if result and later.date >= now.date { not @is_due(later) }
  }

  @hours.is_empty() or (@last_day is some(day) and now.date > day)
}
