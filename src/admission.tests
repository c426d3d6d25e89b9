// Some seconds into a run.
fn second(number: Int) -> MonotonicTime { MonotonicTime.distant_past() + 24h + 1s * number }

fn folder_at(now: Int, changed: Int = 0, is_behind: Bool = false) -> FolderState {
  FolderState { now: second(now), changed_at: second(changed), is_behind, has_unread: is_behind }
}

test "a pair that has settled waits for a quiet folder that has been read, for up to 30 seconds" {
  expect has_waited(folder_at(5, changed: 3), true, second(0))
  expect not has_waited(folder_at(5, changed: 4), true, second(0))
  expect not has_waited(folder_at(29, is_behind: true), true, second(0))
  expect has_waited(folder_at(30, changed: 30, is_behind: true), true, second(0))
  expect not has_waited(folder_at(60), false, second(0))
}

test "a known pair skips the wait, but one of several editions only once all files have been read" {
  expect Familiarity.all.map(known => may_skip_wait(folder_at(0), known)) == [false, true, true]
  expect Familiarity.all.map(known => may_skip_wait(folder_at(0, is_behind: true), known))
    == [false, true, false]
}

test "a start lasts until the folder has been read, or for 30 seconds if that keeps changing" {
  start = Start.unlisted.after_look(folder_at(0))
  expect start.after_look(folder_at(1)) == start and start.after_look(folder_at(2)) is :over
  expect start.after_look(folder_at(60, is_behind: true)) == start
  expect start.after_look(folder_at(29, changed: 1, is_behind: true)) == start
  expect start.after_look(folder_at(30, changed: 1, is_behind: true)) is :over
}

test "a folder that goes begins the start again, unless that's over" {
  expect Start.reading(second(0)).after_failed_look() is :unlisted
  expect Start.over.after_failed_look() is :over
}
