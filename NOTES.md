# Notes

## Open questions about the spec
- **What makes two slides the same slide?** The spec doesn't say. A slide is taken to be an earlier
  one if it has the same `id` in its note, or the same contents in both files, or the very same note
  file, or the same picture, or the same name, in that order. If the name and both files all change at once, only an `id` can tell.
- **Should a slide that's on screen come off when its dish sells out?** The spec only says that it
  isn't chosen. Here its turn ends at once. Nothing else that happens to a slide ends a turn early.
- **Does a missing sold-out list mean that nothing is sold out?** Here it doesn't. While the list
  can't be read, only slides that feature no dish are chosen.

## Rules that must always hold
1. A slide is never chosen while one of its dishes is listed as sold out.
2. A slide is never chosen while its picture or its note is incomplete.
3. A slide is never chosen outside its hours, or after its last day.
4. The picture on screen stays readable until its turn ends, whatever happens to the folder.
5. Slides that may be shown get the screen in proportion to their shares.
6. Replacing or renaming a slide never resets its share of time, and nor does a restart.
7. The log has each turn once, with the time that the slide received.
