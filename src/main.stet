// slideloop --slides FOLDER --sold-out FILE --state FOLDER [--turn DURATION]
// slideloop --slides FOLDER --preview DATE
//
// Keeps choosing which slide a kiosk's player shows next, while the slides change beneath it.
import cli
import io
import sockets
import system
import time
import zone
import ./kiosk { Settings }
import ./ledger { TurnLength }
import ./preview

// Keeps a kiosk's promotion loop playing fairly while its slides change.
data Options {
  slides: cli.File,  // the folder of pictures and notes, which is only read
  sold_out: cli.File?,  // the list of sold-out dishes, one on each line (required to play)
  state: cli.File?,  // the folder to write in, where the player finds now.json (required to play)
  turn: TurnLength = 10s,  // how long each turn lasts
  preview: time.Date?,  // print the loop for a day such as 2027-03-05, and exit
}

Options is cli.Cli {
  slides as "--slides FOLDER"
  sold_out as "--sold-out FILE"
  state as "--state FOLDER"
  turn as "--turn DURATION"
  preview as "--preview DATE"
}

claim never uses files except [files.read, io.make_folders, io.lock, kiosk.run]

// How long the program has to tidy up after a signal.
const grace = 10s

fn refuse(why: LogLine) -> u8 { cli.report(cli.invalid("slideloop", why)) }

fn serve(settings: Settings) -> u8 {
  // Replacing the slides would take the state with them, and a slide could pass for a stale copy.
  if io.is_within(settings.state, settings.slides)
      or io.is_within(settings.slides, settings.state) {
    return refuse("--slides and --state can't be inside each other")
  }

  io.make_folders(settings.state)

  // The system releases the lock however this process ends, so it's never left stale.
  _lock = io.lock("{settings.state}/", 0s) catch io.Error { reason: :busy, .. } {
    return io.report(1, "slideloop: another copy is using {settings.state.display()}")
  }

  kiosk.run(settings)
  0
}

fn main() -> u8 {
  options = cli.read<Options>("slideloop") catch e { return cli.report(e) }
  if options.preview is some(date) {
    if options.sold_out is not none or options.state is not none {
      return refuse("--preview can't be used with --sold-out or --state")
    }

    return preview.run(options.slides.path(), date)
  }

  sold_out = options.sold_out else return refuse("--sold-out is needed")
  state = options.state else return refuse("--state is needed")
  settings = Settings {
    slides: options.slides.path(),
    sold_out: sold_out.path(),
    state: state.path(),
    turn: options.turn,
    zone: zone.local(system.time_zone()) catch e { return io.report(2, "slideloop: {e}") },
  }

  (exit_code, received) = sockets.until_signal([:int, :term, :hup], grace, () => {
    serve(settings) catch e { io.report(1, "slideloop: {e}") }
  })

  if received is some(signal) { Signals.exit_with_signal(signal) }
  exit_code
}
