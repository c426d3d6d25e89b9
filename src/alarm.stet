// Wakes the loop when Linux reports a change. That only makes the loop prompt. It looks at the
// files every second anyway, since nothing is reported for a network disk, a path that's still
// missing, or a link that's pointed elsewhere.
import tasks
import unix { Watch, Watcher }

// The changes that come within this time of the first are handled together.
const gathering_time = 50ms

pub type Alarm { watcher: Watcher?, watch_ids: List<Int> = [] }

pub fn Alarm.new() -> Alarm {
  match Watch.open() {
    :ok(watcher) => Alarm { watcher }
    :failed(reason) => {
      Log.line("changes may take a second to be noticed, since they can't be watched: {reason}")
      Alarm { watcher: none }
    }
  }
}

// Watches whatever is at these paths now. A watch follows its file or folder and not the path, so
// call this before each look. Watching the same one again changes nothing.
pub fn Alarm.aim(edit self, paths: [Path]) {
  watcher = @watcher else return
  var ids = List<Int>()
  for path in paths {
    if Watch.add(watcher, path) is :ok(id) { ids.push(id) }
  }

  // This fails for a watch that Linux has already ended, which is just as good.
  for id in @watch_ids {
    if not ids.has(id) { _ = Watch.remove(watcher, id) }
  }

  @watch_ids = ids
}

// Waits for this long, or until shortly after a change.
pub fn Alarm.wait(self, longest: Duration) {
  deadline = Clock.monotonic() + longest
  has_changed =
    @watcher is some(watcher) and tasks.limit_waits(longest, () => Watch.read(watcher)) is :ok(_)
  time_left = max(deadline - Clock.monotonic(), 0s)
  _ = tasks.sleep(if has_changed { min(gathering_time, time_left) } else { time_left })
}
