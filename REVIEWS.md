# Reviews

## 2027-01-09, at e59a3eb
I tried the built program on real files: the ticket's cases but the fifth; folders deleted, swapped
and reached through links; odd names and notes; 68 real pictures, whole and cut short; files over
256 MiB; 2,000 slides replaced seven times; a log that fills up; and five minutes of random changes,
kills and restarts. The log added up, and I found no bug in holds themselves.

### Bugs, worst first
**1. Some quotation marks and hyphens hide a sold-out dish.**
- Input: a note has the dish `「特製」ラーメン`, and the list has `特製ラーメン`. The same goes for
  `「特製」カレー` and `"特製"カレー`, `『匠』バーガー` and `「匠」バーガー`, `《招牌》牛肉面` and `招牌牛肉面`,
  and a Hebrew name with its own hyphen (U+05BE) in the note and `-` in the list.
- Right answer: the slide is never chosen. SPEC.md rules it out, and README.md says that hyphens and
  quotation marks don't matter. These are the ordinary ones in Japanese, Chinese and Hebrew.
- What it did: all five slides played. Standard error said that no slide features those dishes.

**2. After a restart with a large folder, the standing edition plays on a deal's day.**
- Input: `burger` has `"id": "b"`, beside 100 pictures of 5 MiB with `"hours": ["Mon"]`, on a
  Saturday. Run the program for 8 seconds, and stop it. Add `deal`, with the same id and today as
  its `first_day`. Wait 5 seconds, start it again with turns of 10 seconds, and change nothing more.
- Right answer: `deal` has the first turn, as it does without the 100 pictures. The preview lists
  only `deal` (rule 10). This isn't the allowed case of a deal that's still settling: by NOTES.md, a
  pair is admitted once the folder has stayed the same for 2 seconds, and it had for over 7.
- What it did: `burger` went up 2.5 seconds after the start, and had a whole turn at the wrong price.

**3. The program won't start while the folder above the slides is missing.**
- Input: `--slides cur/slides`, with no `cur`, as when a kiosk starts while head office is replacing
  all of `cur`. An absolute path does the same.
- Right answer: it runs with a blank screen, and plays when the slides arrive. NOTES.md says that
  the folder may be missing. It does just that if only `slides` is missing, or if `cur` goes later.
- What it did: it exited with 1, saying `Limits: denied a read of "cur", which package.stet doesn't
  list` and `"cur/slides": access is denied`.

**4. Two copies can share a state folder that has been replaced.**
- Input: while the program runs, remove or rename the state folder. Three seconds later, when the
  program has made it again, start a second copy with the same options.
- Right answer: only one goes on. NOTES.md allows one copy for a state folder, and the log has each
  turn once (rule 7).
- What it did: both kept running, with no warning. Turns of 2 seconds were replaced after 1, and
  the new log numbered its turns 1, 2, 2, 3, 3, 4, 4, 5.

### For the owner to decide
These follow the written rules, but could hurt. I saw each one happen.
- **A slow copy shows the wrong price, and cuts a hold short to do it.** On a deal's day I deleted
  the folder and copied the same files back, at a file a second. `burger` arrived first, ended the
  hold of `deal`, and had a turn. So no correction to the deal is needed for this.
- **An edition that can't play ends a hold.** With `burger` held over, next June's edition was
  copied back first. The screen was then blank for 6 seconds, until `burger` arrived.
- **A list that can't be read leaves a sold-out dish up.** I listed `Burger`, and `Café` in Latin-1.
  The burger kept its whole turn, and in a hold it stayed up for 59 seconds more.
- **A hold runs past its slide's hours.** An offer that was removed a second before it closed stayed
  up for 60 seconds after. This is an open question in NOTES.md.
- **A hold keeps a new slide from the room that it needs.** On a simulated disk with room for one
  picture, the new slide waited out the whole hold. This is the other open question.
- **Without `picture_sha256`,** a sold-out burger's picture played under the old note for fries, and
  a JPEG with zeros for its pixels passed for whole.
- **Without `id`,** `burger-v1` replaced by `burger-v2` in a new folder started again from nothing.
- **Accents count.** `Cafe` on the list didn't stop `Café`, though standard error gave its notice.

## 2027-01-09, a second review, at a971a05
I looked where the first review didn't, with the built program: moving, locking and linking the log;
restoring rotation.json; giving a slide an `id`; 27 settings of TZ, a midnight and a change to
summer time; every letter in its other cases; a list that's a pipe, is relinked, or is replaced
hundreds of times a second; `nohup` and closed streams; failing system calls; memory over 2,000
turns; and the ticket's fifth case. I didn't try the four bugs above again, and no code has changed.

### Bugs, worst first
**1. Moving the log away as a turn ends stops the program, and loses that turn.**
- Input: `a` and `b` play, with turns of 2 seconds. As turn 2 ends, rename `state/played.jsonl`. To
  hit the moment, wait for a name that begins with `.rotation` to appear in `state`. Copying the log
  and emptying it does the same. By chance, with turns of 100 ms, 3 of 224 runs of `mv` hit it.
- Right answer: it plays on, and turn 2 is in one of the two logs. README.md says "Move it away
  whenever you want a new one". NOTES.md allows a missing line only around a crash (rule 7).
- What it did: it cleared the screen and exited with 1, saying `"state/played.jsonl": it has changed
  since it was read`. After a restart, turn 2 was in neither log, though `b`'s `total_ms` counted
  it. Turn 3, which never went up, was logged as `interrupted`.

**2. A slide's share is reset if its first deal arrives before its `id` does.**
- Input: `burger` has no `id`, and has played for a while beside `fries`. Add `deal`, with
  `"id": "burger"` and a `first_day` in March. Four seconds later, add that id to `burger.json`, and
  change nothing else.
- Right answer: `burger` keeps its number and its total, as it does if the two steps are swapped.
  SPEC.md and rule 6 say that neither a replacement nor a change of edition resets a share. The
  order of matching in NOTES.md puts `id` first, so here it conflicts with them.
- What it did: `burger` was slide 1 with a `total_ms` of 7,011. Its next line was for slide 3, with
  1,001. Standard error gave no warning.

**3. When the clock is set forward, the screen goes blank and the time is logged as shown.**
- Input: on the simulated machine, `a` and `b` play with `--turn 1m`. One second into `a`'s turn,
  the clock is set forward by 2 minutes, as when a kiosk gets the time from the network.
- Right answer: the log has the time that `a` received (rule 7). NOTES.md says that the picture
  counts as having come down once the clock is set past `until`, so that's about a second.
- What it did: now.json kept an `until` that had passed for the rest of the minute, so a player
  would show nothing. The turn was logged as `finished`, with an `ms` of 60,004.

**4. One damaged file that isn't a slide stops all the slides.**
- Input: `a` and `b` are whole, beside a `Thumbs.db` whose details can't be read, as on a worn card.
  I made that fault with `strace -f -P Thumbs.db -e inject=newfstatat,statx:error=EIO`.
- Right answer: `a` and `b` play. NOTES.md says that other kinds of file are ignored.
- What it did: the screen stayed blank, and it said `can't read the slides: "slides/Thumbs.db"`.

The first review's bug 1 has one more case: the invisible characters U+007F to U+009F, other than
U+0085, hide a dish too.

### For the owner to decide
No written rule clearly forbids these, but they could hurt. I saw each one happen.
- **A corrected note doesn't take a sold-out dish down.** With `Burger` on the list, I added it to
  the dishes of the slide on screen. The slide stayed up for the other 19 seconds of its turn.
- **Ignored files still delay slides.** With a file in `slides/.sync/` replaced every second, a
  first start was blank for 31 seconds. A slide that got a new picture every 20 seconds never
  played, and standard error never mentioned it.
- **A reader that locks the log stops the loop.** Under a shared `flock` of 4 seconds, a dish that
  had sold out stayed up throughout. When the lock lasted over 5, the program exited with 1.
- **Restoring rotation.json, as the program advises, logs a turn twice.** With an older copy, the
  log's turns ran 1 to 6 and then 3, 4, 5, and the totals went back.
- **Shorter turns can give a newcomer the screen to itself.** After `a` had a turn of 60 seconds, I
  swapped `b` for `c` and restarted with turns of 2. `c` had 15 in a row, though shares were equal.
- **A list that's kept open brings no dish back, and nothing says why.** A writer emptied it and
  didn't close it. The dish was still off 45 seconds later, with nothing on standard error.
- **Links out of the state folder are refused.** With pictures/ linked to another folder, every
  slide was passed over. With played.jsonl linked, the program exited with 1 after its first turn.

## 2027-01-09, since those reviews
The first review's bugs 1 and 2, and the second's 1, 2 and 4, have been fixed. The owner has made
both open questions into rules, and left everything else above as it is.
