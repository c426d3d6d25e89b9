// Starts and stops the program, and works the simulated machine's clock and disk.
import file_details
import io
import system
import time
import server/scenarios { HostProcess, main_host, move_clock, start_command, wait }

pub const arguments = "--slides slides --sold-out sold-out.txt --state state"

// Returns half a second into the first turn.
pub fn start_kiosk(options: Str = "") -> HostProcess {
  process = start_command("{arguments} {options}")
  wait(2.5s)
  process
}

pub fn stop(process: HostProcess) {
  process.signal(:term)
  expect process.wait_for_exit(10s) == 143
}

pub fn kiosk_time() -> Moment { main_host().run_function(() => Clock.now()) }

// Sets the clock to a time in March 2027, such as "05T01:00:00".
pub fn set_clock(day_and_time: Str) {
  moment = time.parse("2027-03-{day_and_time}Z") else panic("that's a time")
  move_clock(moment - kiosk_time())
}

// Does something with the files of the kiosk's machine, which isn't expected to fail.
pub fn on_machine<R>(act: fn() -> R fails io.Error) -> R {
  main_host().run_function(() => act() catch e { panic("{e}") })
}

pub fn sync_disk() { on_machine(() => io.sync_tree(".")) }

pub fn rename(from: Path, to: Path) { on_machine(() => io.rename(from, to)) }

pub fn stat_of(path: Path) -> system.Stat? { on_machine(() => io.stat(path)) }

pub fn set_mode(path: Path, mode: Int) { on_machine(() => file_details.chmod(path, mode)) }

pub const megabyte = 1 << 20

pub fn limit_files_to(bytes: Int) {
  main_host().edit_disk(disk => { disk.max_file_size = bytes })
}

pub fn set_free_bytes(bytes: Int) {
  main_host().edit_disk(disk => { disk.free_bytes = bytes })
}
