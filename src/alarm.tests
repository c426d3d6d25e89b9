import io
import system { Disks, FakeDisk, FakeLog }
import tasks
import unix { FakeWatch }

with Fs, Disk, Disks, FileInfo, FileControl = FakeDisk.new(),
  Watch = FakeWatch.new(),
  Log = FakeLog.new()

// Returns how many whole seconds a wait of ten lasts, if this file is saved after three.
fn Alarm.seconds_waited(edit self, saved: Path) -> Int {
  @aim(["slides", "list"])

  // This takes in whatever has been reported so far.
  for _ in 0..2 { @wait(1s) }

  began = Clock.monotonic()
  (waited, _) = tasks.all(
    () => {
      @wait(10s)
      Clock.monotonic() - began
    },
    () => {
      _ = tasks.sleep(3s)
      io.save(saved, "new")
    },
  )
  waited.seconds()
}

test "a change to the folder or the list ends the wait, each time that the list is replaced" {
  io.make_folders("slides")
  io.save("list", "")
  var alarm = Alarm.new()
  expect alarm.seconds_waited("slides/a.png") == 3
  for _ in 0..2 { expect alarm.seconds_waited("list") == 3 }
  expect alarm.seconds_waited("elsewhere") == 10
}

test "the watch moves to the folder that takes the old one's place" {
  io.make_folders("slides")
  var alarm = Alarm.new()
  alarm.aim(["slides"])
  io.rename("slides", "old")
  io.make_folders("slides")
  expect alarm.seconds_waited("slides/a.png") == 3
  expect alarm.seconds_waited("old/a.png") == 10
}

test "with no watcher, a wait lasts its whole time" {
  io.make_folders("slides")
  Watch.open.answer_next(:failed(:too_many))
  var alarm = Alarm.new()
  expect alarm.seconds_waited("slides/a.png") == 10 and Log.lines.size == 1
}
