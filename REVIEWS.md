# Reviews

## 9 January 2027, at 4c74d82
Three bugs, and none loses a log. Each was seen in the built program. To reach other times of day, the
same screens were also driven with a clock that can be set, which made the starting files for those runs.

Unless it says otherwise, an example starts as TICKET.md's cases do: at 13:00 GMT on 9 January 2027, at
51.5 N, 0.1 W, wanting 4 hours of M42 through R and 20 of M81 through L, in exposures of 300 seconds.

### What was tried
- About 400 drawn nights of 22 steps, mixing `l`, logs, clouds, gear, new lengths, assigning and restarts.
  No offer was refused or miscounted, `l` moved by just its minutes and told the true loss, no restart
  changed a plan, and nothing panicked.
- `l` twice, at 720 minutes, onto a flip and a log, after new gear, and before and after a log.
- Nights of 1- to 10-second exposures, and full nights that had no timetable.
- A file that's cut short, empty, a folder, behind a link, in a missing folder, replaced or deleted while
  in use, or has an unknown field. Names with wide and control characters. Pipes in place of a terminal.

### Bugs
**1. Stopping to wipe off dew silently loses the exposures that she missed.**
- Input: gear 20, 60, 300, 0, and Space on M42 R, which assigns 48 from 18:14:00. She takes 5, and stops.
  At 19:16 she logs first, as README.md and the `l` form tell her to, with 5 in place of the 11 offered.
  Then she puts the night back 36 minutes.
- Right: the other 43 run from 19:16:40 to 23:05:40, or at the least she's told that 0:30 was lost. This is
  the ticket's own case: `l` moves "those whose time has come and that I haven't logged, since I didn't
  take them then. If I did take some, I'll log them first."
- Seen: 37 run from 19:48:40, so the telescope idles for half an hour, and the morning's offer of 42 leaves
  0:30 to go. The messages are just "Logged 5 good and 0 spoiled. 3:35 to go." and "The night is put back
  36 minutes." Pressing `l` before logging, against the advice, keeps all 48.
- NOTES.md lets a log replace its cell's plan without counting it, so that rule and the ticket collide.

**2. Accepting the log form's offer can freeze the program for minutes.**
- Input: only M42, in 1-second exposures, with no gear. Press Space on the afternoon of 8 January. At 22:14
  enter a pause of 1, and put the night back 240 minutes. The next day, accept the offer of 7,230.
- Right: a second or so. It's one cell that followed its timetable, and `l` took under a second.
- Seen: the screen froze for 167 s, and then the log was right. A quarter as many missed exposures take 3 s.
- It happens without `l` too. With a pause of 10 and 5-second exposures, press Space on M81. Lower the
  pause to 1, and press `p`, which puts M42 in the pauses. Logging M42 the next day took 21 s. A night
  like it with a pause of 5 and 2-second exposures hadn't been logged after 5 minutes.

**3. A longer slew that's edited into the file isn't waited for after a log.** This one is small.
- Input: with no gear, M42 R is logged up to 16:11:04, and M81 L is assigned from 16:12:04 (at 51.5 N,
  75 E, where it's dark then). Quit, set `slew` to 600 in the file, and start again before 16:12.
- Right: M81 starts at 16:21:04, as it does if 600 is entered with `g`. NOTES.md says that gear that's
  edited in the file does the same, and this gap grew.
- Seen: M81 still starts at 16:12:04, with no warning.

### For the owner to decide
These follow README.md or NOTES.md, but could hurt.
- **Should a true log of a simple, full night be refused?** Have a 20° fence all around and no timetable.
  She takes 97 × 300s of M45 (3:47, +24:07) from 18:14 to 02:19, and then 22 × 600s of M51 (13:29:53,
  +47:12) until 05:59. If M51 is logged first, M45 is refused with "Only 94". The other order works. Of 14
  drawn nights with two or three targets and no idle time, 5 had a true log refused.
- **Should `l` lose exposures at the flip?** With gear 20, 60, 300, 600, press `p` and put the night back 30
  minutes. 0:55 is lost, where it's 0:25 with no flip, and the old waits for the flip stay empty.
- **Should `l` halve a run because gear was entered late?** Press Space on M42 with no gear. At 20:14 enter a
  pause of 5, and put the night back 120 minutes. 12 of the first 24 are dropped, each for want of 5 seconds.
- **Should a second log replace one of another length?** Log 10 × 300s, and then 20 × 30s in the same cell, as
  for M42's bright core. The first 0:50 is gone, and only the time to go shows it.
- **Should `C` bring back what a cloud spoiled?** A cloud from dusk to dawn on the wrong night spoils all 48
  logged exposures. After a restart there's no undo, and `C` leaves them spoiled until she logs again.
- **Should a new wall bar the log of a night before it?** If it hides M42 and is entered the next morning,
  the night's plan is dropped, and its log is refused with "Only 0". A wall that's edited into the file
  drops planned exposures with no message at all.

## 9 January 2027, again, at 230906c
Four more bugs, and the first two lose logs. Each was seen in the built program. The code is as it was for
the review above, so its bugs and questions stand. Examples start as they do there, but at about 16:30.

### What was tried
- Undo, the forms for changing an entry, two copies at once, a folder that goes away and comes back, pasting,
  Ctrl-Z, odd values of `TZ`, and ways of writing angles and times.
- 120 drawn runs of 90 steps, at the poles, the equator and the date line, on screens from 0 to 1,000 columns.
  Nothing panicked. By separate astronomy, all that they left planned was dark and clear of the horizon.
  The Moon wasn't checked. One run fell 90 s behind its keys, but replayed, none of its steps took 10 s.
- Seven pictures planned and logged night after night, in a copy with a clock that can be set, through changes
  of the clocks, a leap day, the polar night and a season's end. Each ended just as it was first forecast.
- A plan of 39,000 runs takes 8 s to open, and 6 s for a tree or a cloud. With 200 targets and ten years of
  logs on a screen of 240 by 70, each letter that's typed in a form takes 0.2 s.

### Bugs
**1. Undoing `p` can delete a log instead.**
- Input: press `p` on tonight. On 8 January, log 30 of M81 L. Go back to tonight and press `p` again, which
  says "Suggested 11:45 in 1 night, the most urgent first." Press `u`.
- Right: the log stays. README.md says of `p` that one undo reverses the whole step, and rule 6 says that a log
  is never lost behind her back. Nothing told her that this `p` gave the same plan and so wasn't a step.
- Seen: the log is gone from the table and the file, and the message is just "Undone." There's no redo. The
  same happens after `g` with the same four times ("Your gear is set."), and after `C` on a night with no clouds.

**2. The dialog for a changed file says that one change is at stake, and gives up many.**
- Input: run with a file in a folder, and rename the folder, as if a drive were unplugged. Log 10, 20 and 30
  of M42 R on 8, 7 and 6 January. Rename a target in the file, bring the folder back, and wait 5 s. Press `R`.
- Right: she's told that three logs are unsaved before she chooses, or else the first two survive (rule 6).
- Seen: "Not saved" shows while the folder is away. Then the dialog says "Your last change hasn't been saved",
  shows just the log of 30, and offers to "give up that change". All three go, and `u` has nothing to undo.

**3. Correcting only a tree's distance gives it a wrong height.**
- Input: `h`, `n`, and Oak, SE, SW, height 30, distance 60, which is 26.6°. Press `e`, and type only a distance
  of 45, since the form says "gray stays unless you type".
- Right: 33.7°, as when 30 is typed again, which leaves M42 49 exposures. Or it asks for the height again.
- Seen: 30.6°, and 81 exposures. M42 counts as usable from 21:00 to 23:40, when it's behind the oak (rule 1).
  In meters it's further off: a roof that's 3 high and moves from 6 away to 8 becomes 73.2°, and not 20.6°.

**4. A unit before the decimal point is silently misread.** This one is small.
- Input: an RA of `5h.588` or a Dec of `-5°.39`, as printed catalogs write them.
- Right: the same as `5.588h` and `-5.39`, or refused.
- Seen: they're saved as 5.0098 hours and -5.0065°. With that RA, M42 sets at 03:17, and not at 03:52.

### For the owner to decide
These follow README.md or NOTES.md, but could hurt.
- **Should one typed letter overwrite another copy's logs?** Open two copies, and log 24 in one. In the other,
  enter a garage, and go straight on to `n` and `Oak` without looking up. The dialog has appeared, and takes
  the `O` as Overwrite. It closes with no message, the log is gone from the file, and `u` doesn't bring it back.
- **Should clouded exposures stay good because she accepted the offer first?** Follow `p` on 8 January, with
  cloud from 19:00 to 20:00. Logging the cloud and then both offers gives 35 of M42 and 93 of M81, which is
  true. Accepting M42's offer before the cloud gives 48 and 80, and M42 is called finished with 1:05 lacking.
  The only sign is "13 planned exposures dropped", and those are M81's, which were taken in clear sky.
- **Should a night that's over count toward a goal until noon?** Press `p` on 8 January, and take and log
  nothing. At 08:00 its cells show `?` and it's called over, but `p` on the 9th gives M81 all 11:45 and M42,
  which leaves sooner, nothing. At 13:00, the same key gives M42 its 4:00.
- **Should a cloud that's wholly in daylight be accepted?** From `9` to `11`, meaning the evening, is saved for
  the next morning. It says "Clouds logged: 0 planned exposures dropped", and all 48 of M42 stay planned.
- **Should a thin mast count?** One from 180.1° to 180.2°, and 60° high, costs M42 nothing, so an exposure
  can be planned across it.
