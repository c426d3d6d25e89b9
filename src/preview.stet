// Works out what a kiosk would play on one day, if nothing were sold out.
import io
import time
import zone
import ./catalog
import ./notes { Minute, format_minute, minutes_in_day }
import ./pairs { Pair, name_bytes }
import ./rotation { Share }
import ./slides { Slide }

data Entrant { name: Text, share: Share }

// A part of the day in which the same pairs may play.
data Stretch { begins: Minute, ends: Minute, entrants: List<Entrant> }

// Prints the day's loop, and returns the exit code.
pub fn run(folder: Path, date: time.Date) -> u8 {
  claim never uses files except [files.read]

  survey = catalog.survey(folder) catch e {
    return io.report(1, "slideloop: can't read the slides: {e}")
  }

  for name in slides.left_out(survey.admitted) { slides.report_left_out(name) }
  io.write_stdout(of_day(survey.admitted, date)) catch e { return io.report(1, "slideloop: {e}") }
  if survey.has_held_back { 1 } else { 0 }
}

// Returns a line for each stretch of the day.
fn of_day(admitted: [Pair], date: time.Date) -> Text {
  stretches(slides.group(admitted), date).map(stretch => "{line_for(stretch)}\n").join("")
}

// The day goes by the clock's face, so it has each minute once, even if the clocks change.
fn local_time(date: time.Date, minute: Int) -> zone.LocalTime {
  require 0 <= minute < minutes_in_day
  claim result.date == date and Int(result.time.hour) * 60 + result.time.minute == minute

  zone.LocalTime {
    date,
    time: time.TimeOfDay { hour: minute / 60, minute: minute % 60, second: 0, ms: 0 },
  }
}

fn entrants_at(grouped: [Slide], now: zone.LocalTime) -> List<Entrant> {
  claim every entrant: Entrant {
    result.has(entrant) == any slide in grouped {
      slide.due_at(now) is some(pair)
        and entrant.name == pair.name
        and entrant.share == pair.note.share
    }
  }

  grouped.filter_map(slide => {
    pair = try slide.due_at(now)
    Entrant { name: pair.name, share: pair.note.share }
  })
}

fn stretches(grouped: [Slide], date: time.Date) -> List<Stretch> {
  // They cover the day, and none could be longer.
  claim result.size > 0 and result[0].begins == 0 and result[result.size - 1].ends == 1440
  claim every i in 1..result.size {
    result[i].begins == result[i - 1].ends and result[i].entrants != result[i - 1].entrants
  }

  // Each has just the pairs that may play, at every one of its minutes.
  claim every stretch in result {
    stretch.begins < stretch.ends and every minute in stretch.begins..stretch.ends {
      stretch.entrants == entrants_at(grouped, local_time(date, minute))
    }
  }

  var found = List<Stretch>()
  for minute in 0..minutes_in_day {
    entrants = entrants_at(grouped, local_time(date, minute))
    if found.size > 0 and found[found.size - 1].entrants == entrants {
      found[found.size - 1].ends = minute + 1
    } else {
      found.push(Stretch { begins: minute, ends: minute + 1, entrants })
    }
  }

  found
}

fn line_for(stretch: Stretch) -> Text {
  all_shares = stretch.entrants.sum(entrant => entrant.share)
  parts = stretch.entrants.sorted_by(entrant => name_bytes(entrant.name)).map(entrant => {
    tenths = tenths_of_a_percent(entrant.share, all_shares)
    "{quoted_line(entrant.name)} {tenths / 10}.{tenths % 10}%"
  })

  playing = if parts.is_empty() { "nothing" } else { parts.join(" ") }
  "{format_minute(stretch.begins)}-{format_minute(stretch.ends)} {playing}"
}

fn tenths_of_a_percent(share: Share, all_shares: Int) -> Int {
  require share <= all_shares

  // It's the nearest, and a half goes up.
  claim (2 * result - 1) * all_shares <= 2000 * share < (2 * result + 1) * all_shares

  (2000 * share + all_shares) / (2 * all_shares)
}
