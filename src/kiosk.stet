// The loop that looks at the folder and the sold-out list, and ends and begins turns.
import tasks
import zone
import ./catalog { Catalog, settle_time }
import ./ledger { Ending, Ledger, Played, TurnLength, overtime }
import ./notes { Note }
import ./rotation { Entrants, SlideNumber }
import ./screen { Screen }
import ./slides { Slide }
import ./sold_out { SoldOut }

// How often the files are looked at.
const look_interval = 1s

pub data Settings { slides: Path, sold_out: Path, state: Path, turn: TurnLength, zone: zone.Zone }

// The note is the one that came with the picture on screen, though the slide may have changed
// since.
data Turn { note: Note, began: MonotonicTime }

type Kiosk {
  settings: Settings,
  catalog: Catalog,
  screen: Screen,
  sold_out: SoldOut = SoldOut.new(),
  ledger: Ledger = Ledger.new(),
  admitted: List<Slide> = [],
  numbered: Map<SlideNumber, Slide> = Map(),
  turn: Turn? = none,
}

// Plays slides until the task is canceled, or the state folder can't be written.
pub fn run(settings: Settings) {
  var kiosk = Kiosk {
    settings,
    catalog: Catalog.new(settings.slides),
    screen: Screen.open(settings.state),
  }

  kiosk.play() catch e {
    as_cleanup(() => kiosk.screen.clear())
    fail e
  }

  as_cleanup(() => kiosk.screen.clear())
}

fn Kiosk.play(edit self) {
  // The first turn waits for the files to settle, so that every slide can enter it.
  @look()
  _ = tasks.sleep(settle_time)

  while tasks.yield_now() {
    @look()

    // A signal mustn't stop a change partway through.
    if @reason_to_choose() is some(ending) { tasks.uncanceled(forever, () => @change_turn(ending)) }
    _ = tasks.sleep(@time_to_wait())
  }
}

fn Kiosk.look(edit self) {
  @catalog.look(slide => @ledger.knows(slide))
  admitted = @catalog.slides()
  if admitted != @admitted {
    @numbered = @ledger.identify(admitted)
    @admitted = admitted
  }

  // This comes last, so that it's fresh when a slide is chosen.
  @sold_out.look(@settings.sold_out)
}

fn Kiosk.time_left(self, turn: Turn) -> Duration { turn.began + @settings.turn - Clock.monotonic() }

fn Kiosk.reason_to_choose(self) -> Ending? {
  turn = @turn else return :finished
  if @time_left(turn) <= 0s { return :finished }
  if @sold_out.rules_out(turn.note) { :sold_out } else { none }
}

fn Kiosk.time_to_wait(self) -> Duration {
  if @catalog.is_behind { return 0s }
  turn = @turn else return look_interval
  @time_left(turn).clamp(0s, look_interval)
}

fn Kiosk.change_turn(edit self, ending: Ending) {
  _ = @end_turn(ending)
  @begin_turn(@settings.zone.to_local(Clock.now()))
  @screen.sweep(@admitted)
}

fn Kiosk.end_turn(edit self, ending: Ending) -> Played? {
  turn = try @turn.take()
  @ledger.end_turn(Clock.monotonic() - turn.began, ending)
}

// Puts the next slide on the screen, or clears it if none may be shown.
fn Kiosk.begin_turn(edit self, now: zone.LocalTime) {
  var entrants = entrants_at(now, @numbered, @sold_out)
  while @ledger.next(entrants, @settings.turn) is some(number) {
    slide = @numbered[number]
    if @catalog.fetch(slide) is some(picture) {
      started = Clock.now()
      @turn = Turn { note: slide.note, began: Clock.monotonic() }
      @ledger.begin_turn(number, slide, entrants, started, @settings.turn)
      return @screen.show(slide, picture, started, started + @settings.turn + overtime)
    }

    entrants.swap_remove(number)
  }

  @screen.clear()
}

// Returns the slides that may be shown now, with their shares.
fn entrants_at(now: zone.LocalTime, numbered: Map<SlideNumber, Slide>, list: SoldOut) -> Entrants {
  var entrants: Entrants = Map()
  for number, slide in numbered {
    if slide.note.is_due(now) and list.clears(slide.note) { entrants[number] = slide.note.share }
  }

  entrants
}
