// Decides which pictures have copies in the state folder. It tries again those that have failed,
// and gives up the room of those that aren't needed.
import system
import zone
import ./catalog { Catalog }
import ./misfits { Misfits }
import ./pairs { Pair }
import ./rotation { SlideNumber }
import ./screen { Screen }
import ./slides { Slide }

// `retry` puts off the copies that it hasn't tried by then, so that they hold up no turn.
const retrying_time = 250ms

pub type Copies {
  zone: zone.Zone,
  pub readonly misfits: Misfits = Misfits.new(),
  // Whether the last `retry` put some off, so that the next should come soon.
  pub readonly has_retries_left: Bool = false,
  sweep_trouble: system.FsError? = none,  // the last that was logged, if it still stands
}

pub fn Copies.new(take zone: zone.Zone) -> Copies { Copies { zone } }

// Returns whether the player now has a copy of the picture. If not, its slides sit out.
pub fn Copies.try_to_copy(edit self, screen: Screen, pair: Pair, picture: [u8]) -> Bool {
  proved require pair.is_pictured_by(picture)

  // A slide is passed over exactly if its copy fails, and no slide with another picture is.
  claim result == (Screen.keep_copy returned _) and @misfits.has(pair) == not result
  claim every other: Pair {
    other.picture_digest == pair.picture_digest or @misfits.has(other) == (old @misfits).has(other)
  }

  screen.keep_copy(pair, picture) catch e {
    @misfits.add(pair, e.reason, Clock.monotonic())
    return false
  }

  @misfits.remove(pair)
  true
}

// A slide that was passed over enters no turn until this has copied its picture, or it would earn
// time while it waits.
pub fn Copies.retry(
  edit self,
  screen: Screen,
  numbered: Map<SlideNumber, Slide>,
  edit catalog: Catalog,
) {
  now = Clock.monotonic()
  @has_retries_left = false
  for pair in @misfits.due_for_retry(@needed_by(numbered), now) {
    @has_retries_left = Clock.monotonic() - now >= retrying_time
    if @has_retries_left { break }
    if catalog.fetch(pair) is some(picture) { _ = @try_to_copy(screen, pair, picture) }
  }

  @misfits.report(numbered, @zone.to_local(Clock.now()).date)
  @misfits.forget_replaced(now)
}

// Returns the pairs that may be shown now or later, and so need copies. If the edition in force is
// passed over, its slide's others don't count, since it may be waiting for their room.
fn Copies.needed_by(self, numbered: Map<SlideNumber, Slide>) -> List<Pair> {
  now = @zone.to_local(Clock.now())
  var needed = List<Pair>()
  for _, slide in numbered {
    var editions = slide.remaining(now)
    if slide.in_force(now.date) is some(current) and @misfits.has(current) {
      editions.retain(pair => pair.name == current.name)
    }

    needed.append(editions)
  }

  needed
}

// Trouble here stops nothing, since the slides that have their copies can still play.
pub fn Copies.sweep(
  edit self,
  screen: Screen,
  numbered: Map<SlideNumber, Slide>,
  is_disk_full: Bool = false,
) {
  var needed = @needed_by(numbered)
  is_short_of_room = is_disk_full or needed.any(pair => @misfits.has(pair))

  // Whatever is left under the name of a copy that has failed goes too.
  needed.retain(pair => not @misfits.has(pair))
  earlier_trouble = @sweep_trouble.take()
  screen.sweep(needed, is_short_of_room) catch e {
    if earlier_trouble != e.reason { Log.line("can't remove old copies: {e}") }
    @sweep_trouble = e.reason
  }
}

pub fn Copies.note_played(edit self, number: SlideNumber) { @misfits.note_played(number) }
