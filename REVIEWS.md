# Reviews

## 2027-01-09, at e59a3eb
I tried the built program on real files: the ticket's cases but the fifth; folders deleted, swapped
and reached through links; odd names and notes; 68 real pictures, whole and cut short; files over
256 MiB; 2,000 slides replaced seven times; a log that fills up; and five minutes of random changes,
kills and restarts. The log added up, and I found no bug in holds themselves.

### Bugs, worst first
**1. Some quotation marks and hyphens hide a sold-out dish.**
- Input: a note has the dish `「特製」ラーメン`, and the list has `特製ラーメン`. The same goes for
  `「特製」カレー` and `"特製"カレー`, `『匠』バーガー` and `「匠」バーガー`, `《招牌》牛肉面` and `招牌牛肉面`,
  and a Hebrew name with its own hyphen (U+05BE) in the note and `-` in the list.
- Right answer: the slide is never chosen. SPEC.md rules it out, and README.md says that hyphens and
  quotation marks don't matter. These are the ordinary ones in Japanese, Chinese and Hebrew.
- What it did: all five slides played. Standard error said that no slide features those dishes.

**2. After a restart with a large folder, the standing edition plays on a deal's day.**
- Input: `burger` has `"id": "b"`, beside 100 pictures of 5 MiB with `"hours": ["Mon"]`, on a
  Saturday. Run the program for 8 seconds, and stop it. Add `deal`, with the same id and today as
  its `first_day`. Wait 5 seconds, start it again with turns of 10 seconds, and change nothing more.
- Right answer: `deal` has the first turn, as it does without the 100 pictures. The preview lists
  only `deal` (rule 10). This isn't the allowed case of a deal that's still settling: by NOTES.md, a
  pair is admitted once the folder has stayed the same for 2 seconds, and it had for over 7.
- What it did: `burger` went up 2.5 seconds after the start, and had a whole turn at the wrong price.

**3. The program won't start while the folder above the slides is missing.**
- Input: `--slides cur/slides`, with no `cur`, as when a kiosk starts while head office is replacing
  all of `cur`. An absolute path does the same.
- Right answer: it runs with a blank screen, and plays when the slides arrive. NOTES.md says that
  the folder may be missing. It does just that if only `slides` is missing, or if `cur` goes later.
- What it did: it exited with 1, saying `Limits: denied a read of "cur", which package.stet doesn't
  list` and `"cur/slides": access is denied`.

**4. Two copies can share a state folder that has been replaced.**
- Input: while the program runs, remove or rename the state folder. Three seconds later, when the
  program has made it again, start a second copy with the same options.
- Right answer: only one goes on. NOTES.md allows one copy for a state folder, and the log has each
  turn once (rule 7).
- What it did: both kept running, with no warning. Turns of 2 seconds were replaced after 1, and
  the new log numbered its turns 1, 2, 2, 3, 3, 4, 4, 5.

### For the owner to decide
These follow the written rules, but could hurt. I saw each one happen.
- **A slow copy shows the wrong price, and cuts a hold short to do it.** On a deal's day I deleted
  the folder and copied the same files back, at a file a second. `burger` arrived first, ended the
  hold of `deal`, and had a turn. So no correction to the deal is needed for this.
- **An edition that can't play ends a hold.** With `burger` held over, next June's edition was
  copied back first. The screen was then blank for 6 seconds, until `burger` arrived.
- **A list that can't be read leaves a sold-out dish up.** I listed `Burger`, and `Café` in Latin-1.
  The burger kept its whole turn, and in a hold it stayed up for 59 seconds more.
- **A hold runs past its slide's hours.** An offer that was removed a second before it closed stayed
  up for 60 seconds after. This is an open question in NOTES.md.
- **A hold keeps a new slide from the room that it needs.** On a simulated disk with room for one
  picture, the new slide waited out the whole hold. This is the other open question.
- **Without `picture_sha256`,** a sold-out burger's picture played under the old note for fries, and
  a JPEG with zeros for its pixels passed for whole.
- **Without `id`,** `burger-v1` replaced by `burger-v2` in a new folder started again from nothing.
- **Accents count.** `Cafe` on the list didn't stop `Café`, though standard error gave its notice.
