# Notes

## Open questions
There are none.

## Rules that must always hold
1. Time counts only while the sky is dark and the target clears my own horizon.
2. Only whole exposures that fit inside a usable period are counted.
3. My telescope is never assigned two targets at once.
4. A spoiled exposure never counts as progress, and nor does one that I've only planned or have missed.
5. A picture whose target leaves the evening sky sooner gets the first pick of a night, whatever has
   been suggested for later nights.
6. What I've logged is never lost behind my back, whether by undo or by a changed file.
7. An exposure that can't have ended yet is never logged.
8. Logging one cell never changes how many good or spoiled exposures another cell has, and a refused
   log changes nothing.
9. A good exposure becomes spoiled only when I say so, or when a cloud leaves no room for it.
10. Planning never removes or moves what I've assigned or logged, or a suggestion for an earlier night.
11. If I follow the timetable and accept each offer, I end with the same count however often I log
    during the night.
12. Whatever I change, no planned exposure that's still to begin follows another planned one sooner than
    my gear allows, or overlaps its target's flip.
13. My gear never changes a log or my progress, and is never the reason that a log is refused.
14. Putting a night back never changes a log, my progress or another night. It adds no exposure that wasn't
    planned or missed, and each one that it keeps is later by exactly the minutes that I gave. Nothing else
    brings a missed exposure back to be offered.

## Other rules
These are the ones that neither SPEC.md nor README.md gives.

### The sky and the table
- A target leaves the evening sky on the last night that it clears her horizon between dusk and solar
  midnight, before at least 30 nights on which it doesn't.
- A Moon that's behind a tree still counts as up.
- The table shows a cell's usable time whatever else is booked, and dims it if none of it is free.
- The forecast supposes that every night is clear, and that this picture has the first pick of each.
- A goal is at most 10,000 hours, and an exposure is 1 to 86,400 whole seconds.

### Planning and assigning
- A picture that can no longer be finished this season is still favored, since these are its last nights.
- Of two pictures that leave together, the one that's nearer to done goes first. Within a picture, the
  filters that need the darkest sky go first, and then the one that's furthest behind.
- Planned exposures go as early as they fit, with a gap from whatever is planned or logged. Time that has
  gone by can be logged but not planned.
- What she assigns takes free time first, and then pushes aside the suggestions that are in its way or
  too close.
- Planning gives back the later suggestions that aren't needed even if it suggested nothing itself.
  Nothing else gives them back, and Space counts them toward a goal.
- Space, `+`, `-` and `p` are refused on a night that's over, unless Space unassigns something. So are `+`
  and `-` on a target's own line, and Space if nothing is needed.
- A change to the site, the horizon or a target drops the planned exposures that no longer fit, or that the
  flip now falls on. A new exposure length divides up each line's time that hasn't begun, with pauses.

### Gear and the timetable
- A gap is kept from every other exposure, and not just from the nearest, and it's kept across noon.
- New gear moves an exposure away from a log only if that gap grew. Gear that's edited in the file moves
  and drops exposures as `g` does, but never away from a log.
- A run keeps its pauses when her gear gets quicker, and new exposures can be planned inside them.
- The timetable has one line for a run with only pauses in it. With no gear, runs that have no pauses and
  were booked separately are separate lines, even if they touch.
- The timetable shows seconds once there are gaps. Before a planned line it names the slew and the filter
  change that there's time for, and the flip if the target waits for it.

### Running late
- Of two exposures that `l` leaves too close, the later is dropped, unless it's another night's. One that's
  merely near a log stays, but one in a log's pauses doesn't.
- Missed exposures are counted back from the latest, and stop at the first that the shortfall doesn't
  cover. Spoiled exposures count as time logged, and the offer is the one that the form opened with.
- Missed exposures keep their length, and outlast clouds, new gear, other cells' logs and a key that's
  refused. They're forgotten by `P` on each of its 14 nights, by a key that finds no room, by reading the
  file again and by deleting their line.

### Logs and clouds
- A log has one exposure length. If an edited file gives a cell logs of two lengths, a cloud treats each as
  a log of its own.
- The log form offers what's logged, and the planned exposures that are over. If those have several
  lengths, it offers their time in exposures of the shortest. What an accepted offer rounds off isn't
  progress, but counts toward the next offer, unless a cloud or another log takes that time. Her gear's
  gaps are kept after it, as after a log.
- An exposure that ends while the log form is open stays planned, unless the log takes some of its time.
- A log is refused, saying how many fit, if its exposures don't fit in the dark time so far when the
  target was in view, beside the night's other logs. Good ones also have to avoid clouds. Moonlight is
  no bar, since she has seen the result.
- A plan never blocks a log, and nor does the exposure that's under way. The number that a log says it
  dropped leaves out its own cell's, which it replaces or calls missed.
- A log stays within its night, and isn't spread through another cell's pauses.
- A log or a cloud never drops a planned exposure for merely being near it.
- A saved log that reaches into the future keeps its counts until she corrects it.
- A cloud also drops the planned exposures that logs move onto to avoid it. Exposures that are already
  spoiled can be the ones under it, so it doesn't cost her twice.
- If a cloud leaves too little room for several logs, those that were shown under it lose exposures,
  and the one that was shown first has the first pick of the room.

### Undo and the file
- Undo goes back 100 steps, until she quits, and not past the first site or a reading of the file.
- A log's counts differ if it has more or fewer good or spoiled exposures of some length. Its times don't
  matter.
- The dialog for a changed file takes its two words exactly, in lowercase. If the file has gone by then,
  either one saves her plan. A target whose name and position both differ in the file is taken for
  another one, so its logs count as lost.
- A failed save is retried, and a plan that's still unsaved at the end is printed, with exit code 1.
