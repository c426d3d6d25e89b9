# Notes

## Open questions about the spec
- **Does "moving the log never loses or repeats a turn" have to hold through a crash too?** Here it
  does, unless the crash comes just as that turn is being logged. The next run can't see a log that
  has been moved, so it can't tell whether the line got there. README.md gives this limit.

## Rules that must always hold
1. A slide is never chosen while one of its dishes is listed as sold out. No quotation mark, dash or
   control character hides a sold-out dish.
2. A slide is never chosen while its picture or its note is incomplete.
3. No pair is chosen before its first day, after its last, outside its weekdays and hours, or while
   another edition is in force. If the folder doesn't change after a start, only the edition that
   the preview lists may play, however large the folder or slow the disk.
4. The picture on screen stays readable until its turn ends, whatever happens to the folder, and
   however short of room the disk is.
5. Slides that may be shown get the screen in proportion to their shares.
6. Replacing or renaming a slide never resets its share of time, and nor does a restart or a change
   of edition. Extra editions never earn it more time. Slides that become one keep the larger total.
7. The log has each turn once, with the time that the slide received. Moving the log never stops the
   loop, and never loses or repeats a turn, within the limits that README.md gives.
8. A slide that was passed over is never given time in the log, and never stops the others from
   playing.
9. A dish that was seen to be sold out never comes back just because a writer holds the list open
   for under 30 seconds.
10. The preview lists a pair at a minute exactly when a kiosk with that folder, enough room and
    nothing sold out may choose it then.
11. A hold never keeps a slide that could be chosen off the screen.
12. No hold lasts beyond 60 seconds.
13. One file that can't be read never keeps another pair from playing.

## Other rules
- A new or changed pair is admitted once its files, and the rest of the folder, have stayed the same
  for 2 seconds. If other files keep changing, it waits for at most 30. Meanwhile it counts for
  nothing, so its slide sits out unless it has another edition. It keeps no other edition out, so
  while a deal is being corrected, the standing edition may have a turn at its own price.
- After a start, no pair is admitted until the folder has been there for 2 seconds and all of it has
  been read. If it changes meanwhile, that wait ends after 30 seconds at most.
- From then on, a picture and a note that were last admitted together are admitted at once, under
  any name. One of several editions waits only until the rest of the folder has been read. An
  edition that has left is remembered until its slide gets a new pair, or another pair has its name.
- A file that's open for writing is incomplete. Where Linux won't tell, the wait and the checks of
  the contents have to do.
- A slide is held back if its note has an unknown field, if it has two pictures, or if either file
  is a link or is over 256 MiB. Subfolders, other kinds of file and names that begin with a dot are
  ignored. The folder itself may be a link, or missing.
- A picture or note whose details can't be read counts as unreadable, even if its contents can be.
  Anything else with such a name does too, unless the folder's listing says what it is. An error
  that comes or goes isn't a change to the folder, so no other pair waits for it.
- A slide is taken to be an earlier one if it has the same `id` in its note, or the same contents in
  both files, or the very same note file and name, or the very same note file, or the same picture
  and name, or the same picture, or the same name, in that order. Of several that fit equally, it's
  the one that was in the folder last. A note's contents alone never make a match.
- A slide with several editions is matched by whichever fits best. So it keeps its number if it
  gains or loses its `id` just as other editions come or go.
- Slides become one as the pair that gains the id is admitted. They do even if one has been away, or
  if several gain a new id at once. They don't if another pair in the folder has the old slide's
  contents or its very note file, since that one carries on as the old slide.
- Their totals are compared as they've been logged so far. A turn that's under way runs on, and is
  logged under the number and total that it began with.
- An unfinished slide is recognized in the same way, by whichever of its files are whole, and its
  number is kept for it. A picture that isn't whole is presumed to be the one that its name had
  before, so the number stays with the name even if that slide has been renamed with a new note. A
  picture with no note counts only under its old name, and a note with no picture doesn't count.
- Pairs with the same contents in both files are one slide, and the first by name plays. Slides with
  different ids are never the same slide.
- "First by name" goes by the bytes of the name without its extension, so `a` is before `a-2`.
- Of editions with the same `first_day`, all but the first by name are called left out, though one
  of them may still come into force after that one's last day.
- On a disk that keeps no times of creation, a new note can pass for the very same file as a removed
  one, if it has the same contents and modification time.
- A slide earns no time while it's waiting for its first day, sold out, out of hours, incomplete,
  passed over or away, so it has no backlog when it returns. A new slide starts level.
- Slides with the same picture share one copy, so they're passed over together. A restart tries a
  failed copy afresh, and reports it again.
- When a copy fails as a turn changes, the last picture stays up meanwhile, and that time is logged
  to no slide, unless the turn is then held over. Later tries are made during other slides' turns.
- A copy is needed while its pair is admitted and hasn't expired, unless the edition in force has
  replaced it for good. So a slide that's only sold out or out of hours doesn't give up its room to
  one that won't fit, and nor does an edition that's waiting to return. But while the edition in
  force is passed over, that slide's other editions give up theirs.
- No room is kept for the records. A picture is copied whenever it fits, and if that leaves too
  little for rotation.json and the log, the program exits with 1 until room is made.
- If the disk is so full that the program has to exit, it first takes 2 seconds to remove the copies
  that aren't needed, so that the next run can use their room.
- A copy that can't be removed is reported on standard error, and stops nothing.
- A slide is forgotten after 30 days of play with none of its editions admitted, even if it's in the
  folder and only held back. If it comes back, it's a new slide.
- A dish is back once the list has been readable, closed and without it for 2 seconds. While the
  system won't say whether it's closed, that takes 30 seconds, and if it begins to say so again, 2
  more at most. After a start, no dish is promoted until the list has been readable, and not known
  to be open, for 2 seconds.
- A slide's turn ends at once when its dish sells out, even during a hold, and it isn't held over
  then. Nothing else that happens to a slide ends a turn early.
- While the list is missing or can't be read, only slides that feature no dish are chosen. One that
  has been chosen already has its turn, and may be held over.
- A turn is held over if no slide can follow it and its own slide has no admitted pair. The hold
  ends when a slide can be chosen or that one is admitted again, and never outlasts the run.
- A hold doesn't give up its picture's room. So on a disk with room for only one of the two, a new
  slide waits out the hold, and then up to 33 seconds of blank screen for its next try.
- A hold doesn't end with its slide's hours or last day. So an offer whose files are removed as it
  closes may stay up for 60 seconds more.
- A hold's `until` is never later than 60 seconds after the turn should have ended. The program ends
  the hold 0.2 seconds before that, so that `until` is still ahead of the clock.
- Once `until` has passed, because the program was held up or the clock was set forward, the picture
  counts as having come down. Then no hold begins or goes on.
- A hold counts in its slide's `ms` and `total_ms`, but changes nothing that any slide is owed.
- Two names are the same dish only if they differ in the ways that README.md lists. `Cafe` isn't
  `Café`, and `ΓΥΡΟΣ` isn't `γύρος`. I, i, İ and ı are one letter.
- Quotation marks include Unicode's initial and final punctuation (Pi and Pf), and what people type
  in their place, such as `´` and `′`. The `ー` of Japanese is a letter, and not a dash.
- A sold-out list with a zero byte in it, as UTF-16 has, counts as unreadable, though that's a
  control too.
- The time zone is read only as the program starts.
- If a dish sells out between its slide being chosen and shown, the turn is logged with 0 ms.
- A turn is timed from its slide's choice to the next choice. Checking a picture takes about 3 ms
  for each MB on a server, and that much of a large picture's turn really goes to the one before.
- An interrupted turn is timed by the date, up to its last `until`. If the date is before the turn
  began, it's logged as lasting until then.
- A damaged rotation.json stops the program, and isn't overwritten.
- The state folder and the slides' folder can't be inside each other, and only one copy of the
  program can use a state folder.
- The preview names what a kiosk would call left out, too, but that doesn't change its exit code. It
  ignores `--turn` and the time zone.
