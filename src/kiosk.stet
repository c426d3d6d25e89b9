// The loop that looks at the folder and the sold-out list, and ends and begins turns.
import io
import tasks
import zone
import ./admission
import ./alarm { Alarm }
import ./catalog { Catalog }
import ./choices { Choice }
import ./copies { Copies }
import ./holds
import ./ledger { Ending, Ledger, Played, TurnLength }
import ./misfits { Misfits }
import ./pairs { Pair }
import ./records { Records }
import ./rotation { SlideNumber }
import ./screen {
  Screen, follows_the_screen, has_been_cleared, is_off_the_screen, opening_time, was_shown_last,
}
import ./slides { Slide }
import ./sold_out { SoldOut }
import ./turns { Turn }

// How often the files are looked at if no change is reported.
const look_interval = 1s

pub data Settings { slides: Path, sold_out: Path, state: Path, turn: TurnLength, zone: zone.Zone }

// A choice, and when it was made by each of the two clocks.
data NextTurn { choice: Choice, started: Moment, began: MonotonicTime }

type Kiosk {
  settings: Settings,
  alarm: Alarm,
  catalog: Catalog,
  screen: Screen,
  copies: Copies,
  records: Records,
  sold_out: SoldOut = SoldOut.new(),
  ledger: Ledger = Ledger.new(),
  admitted: List<Pair> = [],
  numbered: Map<SlideNumber, Slide> = Map(),
  turn: Turn? = none,
}

// Plays slides until the task is canceled. If its records or now.json can't be written, it clears
// the screen and fails, since a turn that isn't recorded shouldn't be shown.
pub fn run(settings: Settings) {
  // Nothing gets around the claims on these.
  claim never uses Records.recover except [Kiosk.start]
  claim never uses choices.choose except [Kiosk.choose]
  claim never uses Ledger.begin_turn except [Kiosk.change_turn]
  claim never uses Screen.keep_copy except [Copies.try_to_copy]
  claim never uses Misfits.add except [Copies.try_to_copy]
  claim never uses Screen.prepare except [Kiosk.change_turn]
  claim never uses Screen.show except [Kiosk.show]
  claim never uses Screen.show except [Kiosk.play]
  claim never uses Screen.renew except [holds.hold]
  claim never uses holds.hold except [Kiosk.change_turn]
  claim never uses Screen.remove_copy except [Kiosk.play, Kiosk.give_up]
  claim never uses files except [
    files.read,
    Screen.keep_copy,
    Screen.prepare,
    Screen.show,
    Screen.renew,
    Screen.clear,
    Screen.remove_copy,
    Records.recover,
    Records.write,
  ]

  var kiosk = Kiosk {
    settings,
    alarm: Alarm.new(),
    catalog: Catalog.new(settings.slides),
    screen: Screen.open(settings.state),
    copies: Copies.new(settings.zone),
    records: Records.new(settings.state),
  }

  kiosk.play() catch e {
    as_cleanup(() => kiosk.give_up(is_disk_full: e is io.Error { reason: :full, .. }))
    fail e
  }
}

// Old copies may be what has filled the disk, and then they'd stop the next run too.
fn Kiosk.give_up(edit self, is_disk_full: Bool) {
  claim before Screen.remove_copy(_, _) { Screen.clear returned _ }

  @screen.clear()
  if not is_disk_full { return }

  // The first look may be this run's first, and then no pair is admitted until the second.
  @look()
  _ = tasks.sleep(max(opening_time, admission.start_time))
  @look()
  @copies.sweep(@screen, @numbered, is_disk_full)
}

// A signal only ends the waits between steps, so that no step is left half done.
fn Kiosk.play(edit self) {
  proved require @turn is none

  // The copy that now.json names is never removed.
  claim before Screen.remove_copy(_, name) { not was_shown_last(name) or has_been_cleared() }

  tasks.uncanceled(forever, () => @start())
  admission.wait_out_start()

  while tasks.yield_now() {
    // Between steps, the screen, the ledger and the disk all agree.
    invariant @is_in_step()
    invariant Screen.show never called
      or (@screen.last_shown() is some(name) and was_shown_last(name))
    invariant if @screen.is_blank() { has_been_cleared() }

    tasks.uncanceled(forever, () => @step())
    @alarm.wait(@time_to_wait())
  }

  tasks.uncanceled(forever, () => @stop())
}

// Whether the ledger has a turn under way just when the screen has.
spec fn Kiosk.is_in_step(self) -> Bool {
  opaque
  @records.has_turns_of(@ledger) and (@turn is none) == (@ledger.open_turn() is none)
}

fn Kiosk.start(edit self) {
  proved require @turn is none
  claim if succeeds { Records.recover returned _ and @is_in_step() }

  @records.recover()
  @ledger = @records.ledger()
  ended = @ledger.end_interrupted_turn(Clock.now())
  @records.save(@ledger, ended)
  @look()
}

fn Kiosk.step(edit self) {
  proved require @is_in_step()
  claim if succeeds { @is_in_step() }
  claim if succeeds { follows_the_screen(old @screen, @screen) }
  claim before Screen.remove_copy(_, name) { is_off_the_screen(old @screen, name) }

  // It never leaves the screen empty, or a turn running over, without choosing again.
  claim if succeeds {
    Kiosk.change_turn called
      or (@turn is some(turn)
        and not turn.is_held_over
        and not @sold_out.rules_out(turn.pair.note)
        and any Clock.monotonic returned now { now < turn.planned_end })
  }

  // A slide is chosen only after a fresh look at the files.
  claim before choices.choose(_) { Catalog.look called and SoldOut.look called }
  claim before SoldOut.look(_, path) { path == old @settings.sold_out }

  @look()
  if @reason_to_choose() is some(ending) { @change_turn(ending) }
  @records.save(@ledger, none)
  @copies.retry(@screen, @numbered, edit @catalog)
  if not @catalog.is_behind { @sold_out.report_unknown_dishes(@admitted) }
}

fn Kiosk.stop(edit self) {
  proved require @is_in_step()
  claim if succeeds { @records.ledger().open_turn() is none }

  @screen.clear()
  (ledger_after, ended) = @ledger_after_turn(:stopped)
  @ledger = ledger_after
  @turn = none
  @records.close(@ledger, ended)
}

fn Kiosk.look(edit self) {
  claim @ledger.has_same_totals(old @ledger) and @ledger.open_turn() == (old @ledger).open_turn()
  claim identical(@records, old @records) and identical(@screen, old @screen) and @turn == old @turn

  @alarm.aim([@settings.slides, @settings.sold_out])
  @catalog.look(pair => @ledger.familiarity(pair))
  admitted = @catalog.admitted()
  if admitted != @admitted { @identify(admitted) }

  // This comes last, so that it's fresh when a slide is chosen.
  @sold_out.look(@settings.sold_out)
}

fn Kiosk.identify(edit self, take admitted: List<Pair>) {
  for name in slides.left_out(admitted).difference(slides.left_out(@admitted)) {
    slides.report_left_out(name)
  }

  @numbered = @ledger.identify(admitted, @catalog.unfinished())
  @admitted = admitted
}

fn Kiosk.reason_to_choose(self) -> Ending? {
  turn = @turn else return :finished
  is_sold_out = @sold_out.rules_out(turn.pair.note)
  if turn.is_held_over {
    return if is_sold_out { :sold_out } else { :held_over }
  }

  if turn.time_left(Clock.monotonic()) <= 0s { return :finished }
  if is_sold_out { :sold_out } else { none }
}

fn Kiosk.time_to_wait(self) -> Duration {
  if @catalog.is_behind or @copies.has_retries_left { return 0s }
  turn = @turn else return look_interval
  turn.time_left(Clock.monotonic()).clamp(0s, look_interval)
}

// Puts the next slide on the screen. If none may be shown, it holds the turn over or clears the
// screen.
fn Kiosk.change_turn(edit self, ending: Ending) {
  proved require @is_in_step()
  claim if succeeds { @is_in_step() }
  claim if succeeds { follows_the_screen(old @screen, @screen) }
  claim before Screen.remove_copy(_, name) { is_off_the_screen(old @screen, name) }

  // Only the slide that was last chosen is handed to the player, with the picture that was checked.
  claim before Screen.keep_copy(_, pair, picture) {
    last choices.choose returned some(choice) and choice.pair == pair and choice.picture == picture
  }

  // The only other draft is for the slide that's held over.
  claim before Screen.prepare(_, pair, _, _) {
    last choices.choose returned chosen
      and pair == if chosen is some(choice) { some(choice.pair) } else { (old @turn)?.pair }
  }

  // The turn that's accounted for is the one that was chosen, among the same entrants.
  claim before Ledger.begin_turn(_, number, pair, entrants, _, planned) {
    last choices.choose returned some(choice)
      and choice.number == number
      and choice.pair == pair
      and identical(choice.entrants, entrants)
      and planned == old @settings.turn
  }

  // No turn is accounted for until the player has a copy of its picture.
  claim before Ledger.begin_turn(_, _, pair, _, _, _) {
    last Screen.keep_copy(_, _, picture) returned _ and pair.is_pictured_by(picture)
  }

  // That copy is still there when the slide goes up.
  claim before Screen.show(_, _) {
    after Screen.keep_copy returned _ { Screen.remove_copy never called }
  }

  // The turn's time leaves out the copies that failed before it.
  claim before Ledger.begin_turn(_, _, _, _, started, _) {
    last Clock.now returned moment and started == moment
  }

  // The choice goes by the local time at that moment.
  claim before choices.choose(now) {
    last Clock.now returned moment and now == (old @settings).zone.to_local(moment)
  }

  // It goes by the ledger in which the last turn has ended, and its own turn begins in that one.
  claim before choices.choose(ledger: given) {
    last Kiosk.ledger_after_turn returned (after, _) and identical(given, after)
  }

  claim before Ledger.begin_turn(given) {
    last Kiosk.ledger_after_turn returned (after, _) and identical(given, after)
  }

  // The list is read again after each copy that fails.
  claim before choices.choose(_) {
    after Screen.keep_copy failed _ { SoldOut.look called }
  }

  // The last slide that's chosen is shown, unless its dish has sold out in between.
  claim if succeeds {
    last choices.choose returned chosen
      and if chosen is some(choice) { Screen.show called or @sold_out.rules_out(choice.pair.note) }
  }

  // A turn is held over only when no slide can be chosen, and never once its dish has sold out.
  claim before holds.hold(held) {
    last choices.choose returned none
      and old @turn == held
      and last holds.may_hold(held) returned true
  }

  claim if holds.hold called {
    old @turn is some(turn) and not @sold_out.rules_out(turn.pair.note)
  }

  // Otherwise the picture is replaced or taken down.
  claim if succeeds {
    holds.hold called or Screen.show called or Screen.clear returned _
  }

  // The choice goes by what will be owed after this turn, but the turn doesn't end if it's held
  // over.
  (ledger_after, ended) = @ledger_after_turn(ending)
  next = @choose_and_copy(ledger_after)
  prove last choices.choose returned chosen and chosen?.pair == next?.choice.pair
  if next is none
      and edit @turn is some(turn)
      and holds.may_hold(turn, @ledger, @numbered, @catalog, @sold_out) {
    holds.hold(edit turn, edit @ledger, edit @records, @screen)
    return @copies.sweep(@screen, @numbered)
  }

  @ledger = ledger_after
  @turn = none
  if next is some(NextTurn { choice, started, .. }) {
    @ledger.begin_turn(choice.number, choice.pair, choice.entrants, started, @settings.turn)
  }

  // A turn is saved before it's shown, so that no crash can keep it out of the log.
  @records.save(@ledger, ended)
  if next is some(chosen) {
    @show(chosen)
  } else {
    @screen.clear()

    // Without this step, the claims on the screen need the prover's longer search.
    prove @screen.last_shown() == (old @screen).last_shown()
  }

  @copies.sweep(@screen, @numbered)
}

// Chooses until a slide's picture can be copied.
fn Kiosk.choose_and_copy(edit self, ledger: Ledger) -> NextTurn? {
  loop {
    invariant Screen.keep_copy never returned _

    next = try @choose(ledger)
    if @copies.try_to_copy(@screen, next.choice.pair, next.choice.picture) { return next }

    // The next copy, or the ledger, may need the room.
    @copies.sweep(@screen, @numbered)

    // A dish may have sold out while that was failing.
    @sold_out.look(@settings.sold_out)
  }
}

fn Kiosk.choose(edit self, ledger: Ledger) -> NextTurn? {
  // The choice goes by all that the kiosk knows, and changes nothing but the catalog.
  claim before choices.choose(_, numbered, list, misfits, _, planned, catalog) {
    identical(numbered, old @numbered)
      and identical(list, old @sold_out)
      and identical(misfits, old @copies.misfits)
      and planned == old @settings.turn
      and identical(catalog, old @catalog)
  }

  claim identical(self, Kiosk { ..old self, catalog: @catalog })

  // Each picture goes up a little after this, and comes down about as long after its turn. So
  // counting from here comes closest to the time that it's really on the screen.
  (started, began) = (Clock.now(), Clock.monotonic())
  now = @settings.zone.to_local(started)
  choice = try choices.choose(
    now,
    @numbered,
    @sold_out,
    @copies.misfits,
    ledger,
    @settings.turn,
    edit @catalog,
  )
  NextTurn { choice, started, began }
}

fn Kiosk.show(edit self, next: NextTurn) {
  // No turn is shown before it has been saved.
  proved require @records.has_turns_of(@ledger)
    and @ledger.open_turn() == (next.choice.number, next.started)
    and @turn is none
  claim if succeeds { @is_in_step() }
  claim if succeeds { follows_the_screen(old @screen, @screen) }

  // What's shown is the draft that has just been written, and its copy is still there.
  claim before Screen.show(_, prepared) {
    Screen.prepare.calls.size == 1
      and any Screen.prepare returned ready { ready.copy_name == prepared.copy_name }
  }

  claim Screen.remove_copy never called

  // The turn is timed from its choice, and goes up unless its dish has sold out.
  claim if succeeds {
    Screen.show called or @sold_out.rules_out(next.choice.pair.note)
  }

  claim if @turn is some(turn) {
    turn.pair == next.choice.pair
      and turn.began == next.began
      and turn.planned_end == next.began + @settings.turn
  }

  // The list is read again after the slow part, and has none of the slide's dishes.
  claim before SoldOut.look(_, _) { Screen.prepare returned _ }
  claim before SoldOut.rules_out(_, _) { SoldOut.look called }
  claim before Screen.show(_, _) {
    last SoldOut.rules_out(_, next.choice.pair.note) returned false
  }

  NextTurn { choice, started, began } = next
  turn = Turn.new(choice.number, choice.pair, started, began, @settings.turn)
  prepared = @screen.prepare(choice.pair, started, turn.until)

  // A slow disk may have taken long enough since the choice for a dish to sell out.
  @sold_out.look(@settings.sold_out)
  if @sold_out.rules_out(choice.pair.note) {
    @screen.clear()
    prove @screen.last_shown() == (old @screen).last_shown()
    ended = @ledger.end_turn(0s, :sold_out)
    return @records.save(@ledger, ended)
  }

  @turn = turn
  @copies.note_played(choice.number)
  @screen.show(prepared)
}

// Returns what the ledger would be if the turn ended now, and the turn's line for the log.
fn Kiosk.ledger_after_turn(self, ending: Ending) -> (Ledger, Played?) {
  claim before Ledger.end_turn(_, elapsed, _) {
    @turn is some(turn)
      and last Clock.monotonic returned now
      and elapsed == min(now, turn.planned_end + turn.overtime) - turn.began
  }

  var after = copy @ledger
  turn = @turn else return (after, none)
  ended = after.end_turn(turn.time_on_screen(Clock.monotonic()), ending)
  (after, ended)
}
