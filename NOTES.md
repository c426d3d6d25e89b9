# Notes

## Rules that must always hold
1. A slide is never chosen while one of its dishes is listed as sold out. No quotation mark, dash or
   control character hides a sold-out dish.
2. A slide is never chosen while its picture or its note is incomplete.
3. No pair is chosen before its first day, after its last, outside its weekdays and hours, or while
   another edition is in force. If the folder doesn't change after a start, only the edition that
   the preview lists may play, however large the folder or slow the disk.
4. The picture on screen stays readable until its turn ends, whatever happens to the folder, and
   however short of room the disk is.
5. Slides that may be shown get the screen in proportion to their shares.
6. Replacing or renaming a slide never resets its share of time, and nor does a restart or a change
   of edition. Extra editions never earn it more time. Slides that become one keep the larger total.
7. The log has each turn once, with the time that the slide received. Moving the log never stops the
   loop, and never loses or repeats a turn, within the limits that README.md gives.
8. A slide that was passed over is never given time in the log, and never stops the others from
   playing.
9. A dish that was seen to be sold out never comes back just because a writer holds the list open
   for under 30 seconds.
10. The preview lists a pair at a minute exactly when a kiosk with that folder, enough room and
    nothing sold out may choose it then.
11. A hold never keeps a slide that could be chosen off the screen.
12. No hold lasts beyond 60 seconds.
13. One file that can't be read never keeps another pair from playing.

## Other rules
These are the rules that neither SPEC.md nor README.md gives.

### Admission
- A pair is held back if either file is open for writing, is a link or is over 256 MiB, if its note
  has an unknown field, or if it has two pictures. Where Linux won't tell whether a file is open,
  the wait and the checks of the contents have to do.
- Subfolders, other kinds of file and names that begin with a dot are ignored. The folder itself may
  be a link, or missing.
- A picture or note whose details can't be read counts as unreadable, even if its contents can be.
  Anything else with such a name does too, unless the folder's listing says what it is. An error
  that comes or goes isn't a change to the folder, so no other pair waits for it.
- A new or changed pair is admitted once its files, and the rest of the folder, have stayed the same
  for 2 seconds, or after 30 if other files keep changing. Meanwhile it keeps no other edition out,
  so while a deal is being corrected, the standing edition may have a turn at its own price.
- A picture and a note that were last admitted together are admitted at once, under any name, though
  one of several editions waits until the rest of the folder has been read. An edition that has left
  is remembered for this until its slide gets a new pair, or another pair has its name.
- The wait after a start holds back known pairs too, and counts from when the folder is there. If
  the folder changes meanwhile, that wait ends after 30 seconds at most.

### Which slide is which
- A slide is taken to be an earlier one if it has the same `id` in its note, or the same contents in
  both files, or the very same note file and name, or the very same note file, or the same picture
  and name, or the same picture, or the same name, in that order. It's matched by whichever of its
  editions fits best. Of several earlier slides that fit equally, it's the one that was in the
  folder last. A note's contents alone never make a match, and slides with different ids are never
  the same slide.
- An unfinished slide is recognized in the same way, by whichever of its files are whole, and its
  number is kept for it. A picture that isn't whole is presumed to be the one that its name had
  before, so the number stays with the name even if that slide has been renamed with a new note. A
  picture with no note counts only under its old name, and a note with no picture doesn't count.
- On a disk that keeps no times of creation, a new note can pass for the very same file as a removed
  one, if it has the same contents and modification time.
- Slides become one as the pair that gains the id is admitted, even if one has been away, or if
  several gain a new id at once. They don't if another pair in the folder has the old slide's
  contents or its very note file, since that one carries on as the old slide. Their totals are
  compared as they've been logged so far, and a turn that's under way runs on, and is logged under
  the number and total that it began with.
- Pairs with the same contents in both files are one slide, and the first by name plays. That goes
  by the bytes of the name without its extension, so `a` is before `a-2`. An edition that's called
  left out may still come into force after the first one's last day.
- A slide is forgotten after 30 days of play with none of its editions admitted, even if it's in the
  folder and only held back. If it comes back, it's a new slide.

### Dishes
- In a dish's name, I, i, İ and ı are one letter. Quotation marks include Unicode's initial and
  final punctuation (Pi and Pf), and what people type in their place, such as `´` and `′`. The `ー`
  of Japanese is a letter, and not a dash.
- After a start, no dish is promoted until the list has been readable, and not known to be open, for
  2 seconds. If Linux begins to say again that the list is closed, a dish that's waiting out its 30
  seconds is back in 2 more at most.

### Turns
- A slide earns no time while it's waiting for its first day, sold out, out of hours, incomplete or
  away, so it has no backlog when it returns. A new slide starts level.
- A turn ends at once when a dish that its note had as it was chosen sells out, and it isn't held
  over then. If that's before the picture has gone up, it's logged with 0 ms. Nothing else that
  happens to a slide ends a turn early. A list that's missing or can't be read ends none either, and
  keeps none from being held over.
- A turn is timed from its slide's choice to the next choice. Checking a picture takes about 3 ms
  for each MB on a server, and that much of a large picture's turn really goes to the one before.
- An interrupted turn is timed by the date, up to its last `until`. If the date is before the turn
  began, it's logged as lasting until then.

### Holds
- A hold changes nothing that any slide is owed, and doesn't end with its slide's hours or last day.
  So an offer whose files are removed as it closes may stay up for 60 seconds more.
- A hold's `until` is never later than 60 seconds after the turn should have ended, and the program
  ends the hold 0.2 seconds before that. If `until` passes anyway, because the program was held up
  or the clock was set forward, the picture counts as having come down.

### Copies
- A copy keeps its room while it's on the screen, even in a hold, and while its pair is admitted and
  hasn't expired, even if it's sold out, out of hours or waiting to return. So on a disk with room
  for only one picture, a new slide waits out a hold, and then up to 33 seconds of blank screen for
  its next try. An edition gives up its room only if the one in force has replaced it for good, or
  is passed over.
- Slides with the same picture share one copy, so they're passed over together. When a copy fails as
  a turn changes, the last picture stays up meanwhile, and that time is logged to no slide, unless
  the turn is then held over. Later tries are made during other slides' turns. A restart tries the
  copy afresh, and reports it again.
- No room is kept for the records. A picture is copied whenever it fits, and if that leaves too
  little for rotation.json and the log, the program exits with 1 until room is made. It first takes
  2 seconds to remove the copies that aren't needed, so that the next run can use their room.
- A copy that can't be removed is reported on standard error, and stops nothing.

### Starting and previewing
- The time zone is read only as the program starts.
- A damaged rotation.json stops the program, and isn't overwritten.
- The state folder and the slides' folder can't be inside each other, and a second copy of the
  program refuses a state folder that's in use.
- The preview names what a kiosk would call left out, too, but that doesn't change its exit code. It
  ignores `--turn` and the time zone.
