// These tests run the real main on a simulated machine, and watch it as the player would. The
// machine's clock starts just after 09:00 UTC on 2027-03-01.
import server/scenarios { run_command }
import ./scenes/helpers/folders { put_slide }
import ./scenes/helpers/machine { arguments, start_kiosk, stat_of }
import ./scenes/helpers/outputs { on_screen }

with scenarios

// Runs a scene on a machine that has the program and an empty sold-out list. `settings` are
// environment variables.
pub fn with_kiosk(settings: [Str] = [], scene: fn()) {
  scenarios.run(main, autostart: false, settings: settings, files: [("sold-out.txt", "")], scene)
}

test "a signal clears the screen" {
  with_kiosk(() => {
    put_slide("a")
    process = start_kiosk()
    process.signal(:term)
    expect process.wait_for_exit(1s) == 143 and on_screen() == "-"
  })
}

test "a second copy refuses to start, and leaves the screen alone" {
  with_kiosk(() => {
    put_slide("a")
    _ = start_kiosk()
    expect run_command(arguments).exit_code == 1 and on_screen() == "a"
  })
}

test "a wrong command line is refused" {
  with_kiosk(() => {
    expect run_command("{arguments} --turn 0s").exit_code == 2
    expect run_command("--slides a --sold-out b --state a/state").exit_code == 2
    expect run_command("--slides a/pictures --sold-out b --state a").exit_code == 2
  })
}

test "a preview needs a real date and no kiosk's files, and a kiosk still needs both of its own" {
  with_kiosk(() => {
    put_slide("a")
    options = each(
      "--preview 2027-02-30",
      "--preview 2027-3-1",
      "--preview 2027-03-01 --state state",
      "--preview 2027-03-01 --sold-out sold-out.txt",
      "--sold-out sold-out.txt",
      "--state state",
      "",
    )
    result = run_command("--slides slides {options}")
    expect result.exit_code == 2 and result.stdout == "" and stat_of("state") is none
  })
}
