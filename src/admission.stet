// The rules on when a complete pair is admitted. The catalog finds out the facts that they go by.
import tasks

// How long files have to stay the same before they're admitted. A new picture and its note seldom
// arrive at the same instant, and the picture mustn't be shown with the old note's dishes.
pub const settle_time = 2s

// While the rest of the folder is changing, an update may still be on its way, so a pair waits for
// it to finish. But it waits no longer than this.
const longest_wait = 30s

// How things stand with the whole folder, as of one look.
pub data FolderState {
  now: MonotonicTime,
  changed_at: MonotonicTime,
  is_behind: Bool,   // the look put off some reading
  has_unread: Bool,  // some files haven't been read since they changed
}

// Whether this very picture and note have been admitted together before.
pub type Familiarity = unknown | only_edition | one_of_several_editions

// Returns whether a pair has waited long enough, known or not. New pairs are admitted together, so
// that none takes the place of one that's yet to be read.
pub fn has_waited(folder: FolderState, is_settled: Bool, changed_at: MonotonicTime) -> Bool {
  is_quiet = folder.now - folder.changed_at >= settle_time and not folder.is_behind
  is_settled and (is_quiet or folder.now - changed_at >= longest_wait)
}

// Returns whether a pair is admitted without that wait.
pub fn may_skip_wait(folder: FolderState, familiarity: Familiarity) -> Bool {
  match familiarity {
    :unknown => false
    :only_edition => true
    // It could play while the edition that's in force is yet to be read.
    :one_of_several_editions => not folder.has_unread
  }
}

// No pair is admitted until the folder that a run begins with has been there for a while, and has
// been read. Any file in it may be an edition that's in force, and another would play in its place.
pub type Start = unlisted | reading(since: MonotonicTime) | over

// The shortest that a start lasts. Any less, and a new pair wouldn't have settled for the first
// turn.
pub const start_time = settle_time

// Waits, after a run's first look, until the start could be over. Nothing can be chosen meanwhile,
// and a sold-out dish would seem to be one that no slide features.
pub fn wait_out_start() { _ = tasks.sleep(start_time) }

// A folder that stays the same is read to its end, however long that takes. One that's changing may
// never be.
pub fn Start.after_look(self, folder: FolderState) -> Start {
  match self {
    :unlisted => :reading(folder.now)
    :reading(since) => {
      is_read = folder.now - since >= start_time and not folder.is_behind
      is_overdue = folder.now - since >= longest_wait and folder.changed_at > since
      if is_read or is_overdue { :over } else { self }
    }
    :over => :over
  }
}

// If the folder goes during the start, the one that takes its place is waited for afresh.
pub fn Start.after_failed_look(self) -> Start {
  if self is :over { :over } else { :unlisted }
}
