// The tests of the command line and of signals. They, and the scenes in scenes/, which has a file
// for each rule, run the real main on a simulated machine and watch it as the player would. The
// machine's clock starts just after 09:00 UTC on 2027-03-01.
import unix
import server/scenarios { run_command, wait }
import ./scenes/helpers/folders { put_pair }
import ./scenes/helpers/machine { arguments, start_kiosk, stat_of }
import ./scenes/helpers/outputs { endings, on_screen, played, showing }

with scenarios

// Runs a scene on a machine that has the program and an empty sold-out list. `settings` are
// environment variables.
pub fn with_kiosk(settings: [Str] = [], scene: fn()) {
  scenarios.run(main, autostart: false, settings: settings, files: [("sold-out.txt", "")], scene)
}

test "a signal clears the screen" {
  with_kiosk(() => {
    put_pair("a")
    process = start_kiosk()
    process.signal(:term)
    expect process.wait_for_exit(1s) == 143 and on_screen() == "-"
  })
}

test "SIGINT and SIGHUP end the turn, and then the program by the same signal" {
  with_kiosk(() => {
    put_pair("a")
    process = start_kiosk()
    wait(2.5s)
    (signal, exit_code) = each((unix.SignalKind.int, 130), (:hup, 129))
    process.signal(signal)
    expect process.wait_for_exit(1s) == exit_code and showing() is none
    expect endings() == "a stopped" and (played()[0].ms - 3000).abs() <= 50
  })
}

test "a second copy refuses to start, and leaves the screen alone" {
  with_kiosk(() => {
    put_pair("a")
    _ = start_kiosk()
    expect run_command(arguments).exit_code == 1 and on_screen() == "a"
  })
}

test "a wrong command line is refused" {
  with_kiosk(() => {
    expect run_command("{arguments} --turn 0s").exit_code == 2
    expect run_command("--slides a --sold-out b --state a/state").exit_code == 2
    expect run_command("--slides a/pictures --sold-out b --state a").exit_code == 2
  })
}

test "a turn may last from 100 ms to an hour" {
  with_kiosk(() => {
    put_pair("a")
    _ = start_kiosk("--turn {each("100ms", "1h")}")
    expect on_screen() == "a"
  })
}

test "any other turn, or an unknown time zone, is refused before the state folder is made" {
  with_kiosk(() => {
    put_pair("a")
    command = each("{arguments} --turn 99ms", "{arguments} --turn 61m", "TZ=No/Where {arguments}")
    expect run_command(command).exit_code == 2 and stat_of("state") is none
  })
}

test "a preview needs a real date and no kiosk's files, and a kiosk still needs both of its own" {
  with_kiosk(() => {
    put_pair("a")
    options = each(
      "--preview 2027-02-30",
      "--preview 2027-3-1",
      "--preview 2027-03-01 --state state",
      "--preview 2027-03-01 --sold-out sold-out.txt",
      "--sold-out sold-out.txt",
      "--state state",
      "",
    )
    result = run_command("--slides slides {options}")
    expect result.exit_code == 2 and result.stdout == "" and stat_of("state") is none
  })
}
