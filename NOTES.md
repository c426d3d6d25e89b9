# Notes

## Open questions about the spec
- **What makes two slides the same slide?** The spec doesn't say. A slide is taken to be an earlier
  one if it has the same `id` in its note, or the same contents in both files, or the very same note
  file, or the same picture and name, or the same picture, or the same name, in that order. Of
  several that fit equally, it's the one that was in the folder last. If the name and both files all
  change at once, only an `id` can tell. So too if a slide leaves the folder and another arrives
  with its picture or its name: without ids, that's taken for the same slide.
- **Who is an unfinished slide?** It's recognized in the same way, by whichever of its files are
  whole, and its number is kept for it. A picture that isn't whole is presumed to be the one that
  its name had before. A picture with no note counts only under its old name, and a note with no
  picture doesn't count.
- **Should a slide that's on screen come off when its dish sells out?** The spec only says that it
  isn't chosen. Here its turn ends at once. Nothing else that happens to a slide ends a turn early.
- **Does a missing sold-out list mean that nothing is sold out?** Here it doesn't. While the list
  can't be read, only slides that feature no dish are chosen.
- **When are two names the same dish?** When they differ only in the ways that README.md lists.
  `Cafe` isn't `Café`, since in some languages an accent is all that tells two dishes apart.

## Rules that must always hold
1. A slide is never chosen while one of its dishes is listed as sold out.
2. A slide is never chosen while its picture or its note is incomplete.
3. A slide is never chosen outside its hours, or after its last day.
4. The picture on screen stays readable until its turn ends, whatever happens to the folder.
5. Slides that may be shown get the screen in proportion to their shares.
6. Replacing or renaming a slide never resets its share of time, and nor does a restart.
7. The log has each turn once, with the time that the slide received.

## Other rules
- A new or changed pair is admitted once its files, and the rest of the folder, have stayed the same
  for 2 seconds. If other files keep changing, it waits for at most 30. Meanwhile the slide sits out.
- A picture and a note that were last admitted together are admitted at once, under any name.
- A picture and a note that are updated more than 2 seconds apart, in a folder that's otherwise
  quiet, are taken for a pair in between, unless the note has `picture_sha256`.
- A file that's open for writing is incomplete. Linux only tells that to the file's owner or root,
  on a local disk, and the program can't ask about a sold-out list that's a link. In those cases,
  the wait and the checks of the contents have to do.
- A slide is held back if its note has an unknown field, if it has two pictures, or if either file
  is a link or is over 256 MiB. Subfolders, other kinds of file and names that begin with a dot are
  ignored. The folder itself may be a link, or missing.
- Slides with the same `id`, or with the same contents in both files, are one slide. The first by
  name plays. Slides with different ids are never the same slide.
- A slide earns no time while it's sold out, out of hours, incomplete or away, so it has no backlog
  when it returns. A new slide starts level.
- A slide is forgotten after 30 days of play without it. If it comes back, it's a new slide.
- A dish is back once the list has been readable, closed and without it for 2 seconds. After a
  start, no dish is promoted until the list has been readable and closed for 2 seconds.
- A sold-out list with a zero byte in it, as UTF-16 has, counts as unreadable.
- The first turn begins 2 seconds after the program starts. The time zone is read only then.
- If a dish sells out between its slide being chosen and shown, the turn is logged with 0 ms.
- If the log is moved away around a crash, the last line may be repeated in the new log, with the
  same `turn`, or be missing.
- A damaged rotation.json stops the program, and isn't overwritten.
- The state folder and the slides' folder can't be inside each other, and only one copy of the
  program can use a state folder.
