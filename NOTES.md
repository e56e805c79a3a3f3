# Notes

## Open questions
There are none.

## Rules that must always hold
1. Time counts only while the sky is dark and the target clears my own horizon.
2. Only whole exposures that fit inside a usable period are counted.
3. My telescope is never assigned two targets at once.
4. A spoiled exposure never counts as progress, and nor does one that I've only planned or have missed.
5. A picture whose target leaves the evening sky sooner gets the first pick of a night, whatever has
   been suggested for later nights.
6. What I've logged is never lost behind my back, whether by undo or by a changed file.
7. An exposure that can't have ended yet is never logged.
8. Logging one cell never changes how many good or spoiled exposures another cell has, and a refused
   log changes nothing.
9. A good exposure becomes spoiled only when I say so, or when a cloud leaves no room for it.
10. Planning never removes or moves what I've assigned or logged, or a suggestion for an earlier night.
11. If I follow the timetable and accept each offer, I end with the same count however often I log
    during the night.
12. Whatever I change, no planned exposure that's still to begin follows another planned one sooner than
    my gear allows, or overlaps its target's flip.
13. My gear never changes a log or my progress, and is never the reason that a log is refused.
14. Putting a night back never changes a log, my progress or another night. It adds no exposure that wasn't
    planned or missed, and each one that it keeps is later by exactly the minutes that I gave. Nothing else
    brings a missed exposure back to be offered.

## Other rules
- Rule 1 is kept minute by minute, so what hides a target for less than a minute can be missed.
- A night runs from noon to noon by the Sun, so "tonight" is last night until about midday.
- A target leaves the evening sky on the last night that it clears her horizon between dusk and solar
  midnight, before at least 30 nights on which it doesn't.
- A picture that can no longer be finished this season is still favored, since these are its last nights.
- Her gear has a pause, a filter change, a slew and a flip, each 0 to 3,600 whole seconds. The gap
  between two exposures is the longest of the first three that applies, and needn't be usable time. It's
  kept from every other exposure, and not just from the nearest, and it's kept across noon.
- A flip begins with the minute in which its target crosses the meridian at its highest.
- Gaps are never progress, never count toward a goal and are never offered as exposures.
- A filter's cell allows for pauses and the flip, and the forecast for all four times. A target's own
  line and its season allow for none.
- A change of gear moves each planned exposure that hasn't begun later, as far as it has to, and drops it
  if it would end after its line of the timetable did. It moves an exposure away from a log only if that
  gap grew. Gear that's edited in the file does the same, but never moves an exposure away from a log.
- A night that isn't over can be put back by 1 to 720 whole minutes. That moves all its planned exposures,
  even those whose time has come, and drops those that leave usable time. The delay isn't remembered.
- An exposure that's put back onto a log, onto its flip or too close to another is dropped, and counted as
  lost. The flip and the gaps drop it only as rule 12 needs, so not if its new time has come. Of two that
  are too close, the later goes, unless it's another night's. One that's merely near a log stays, but one
  in a log's pauses doesn't.
- Missed exposures are counted back from the latest, and stop at the first that the shortfall doesn't
  cover. Spoiled exposures count as time logged, and the offer is the one that the form opened with.
- Missed exposures keep their length, and outlast clouds, new gear and other cells' logs. `P` forgets them
  on each of its 14 nights, and a key that's refused doesn't. They aren't saved, so reading the file again
  forgets them, as does deleting their line.
- A run keeps its pauses when her gear gets quicker, and new exposures can be planned inside them.
- The timetable has one line for a run with only pauses in it, and shows seconds once there are gaps.
  Before a planned line it names the slew and the filter change that there's time for, and the flip if
  the target waits for it.
- The table shows a cell's usable time whatever else is booked, and dims it if none of it is free.
- Planned exposures go as early as they fit, with a gap from whatever is planned or logged. Time that has
  gone by can be logged but not planned.
- What she assigns takes free time first, and then pushes aside the suggestions that are in its way or
  too close.
- Planning replaces the suggestions for its own nights. What she has assigned, and what's suggested for
  earlier nights, counts toward a goal. A night that wasn't logged stops counting at the next noon, and
  not at dawn, so until then it can cost a picture the first pick that rule 5 gives it.
- Planning gives back all the later suggestions that aren't needed, even if it suggested nothing itself.
  Nothing else gives them back, and Space counts them toward a goal.
- Of two pictures that leave together, the one that's nearer to done goes first. Within a picture, the
  filters that need the darkest sky go first, and then the one that's furthest behind.
- The forecast supposes that every night is clear, and that this picture has the first pick of each.
- A log replaces the cell's earlier log without asking, whatever its length, and has one exposure length.
  Tonight and earlier nights can be logged, whether or not they were planned.
- The cell's exposures that weren't over when the log form opened stay planned, unless a log takes some
  of their time. One that's under way can't be logged until it's over, and never blocks a log.
- If an edited file gives a cell logs of two exposure lengths, a cloud treats each as a log of its own.
- Logged times are estimates, and move within their night by README.md's one packing rule. There's no
  search, even on a full night that had no timetable.
- A log that a later tree, wall or site hides keeps the time that it holds. It can't be corrected upward
  into hidden time, and a cloud that leaves it no room spoils it and says so.
- A saved log that reaches into the future keeps its counts until she corrects it.
- The log form offers what's logged, and the planned exposures that are over. If those have several
  lengths, it offers their time in exposures of the shortest. What an accepted offer rounds off isn't
  progress, but counts toward the next offer, unless a cloud or another log takes that time. Her gear's
  gaps are kept after it, as after a log.
- A log is refused, saying how many fit, if its exposures don't fit in the dark time so far when the
  target was in view, beside the night's other logs. Good ones also have to avoid clouds. Moonlight is
  no bar, since she has seen the result. It goes by today's horizon, and by the one packing rule, so a
  true log can be refused.
- A log needs no gaps and ignores the flip. It's shown at its cell's planned times if those can hold it,
  and otherwise with no pauses, as it is if it has several lengths. It isn't spread through another
  cell's pauses.
- A log or a cloud never drops a planned exposure for merely being near it.
- A plan never blocks a log. Other logs move aside if that spares planned exposures. The number that a
  log says it dropped leaves out its own cell's, which it replaces or calls missed.
- A cloud drops the planned exposures that it touches, and those that logs then move onto. Exposures
  that are already spoiled can be the ones under it, so it doesn't cost her twice. Removing the cloud
  brings back nothing that it dropped or spoiled. Good exposures that are already logged move out of its
  way if they can, even if they were really taken under it.
- If a cloud leaves too little room for several logs, those that were shown under it lose exposures,
  and the one that was shown first has the first pick of the room.
- A change to the site, the horizon or a target drops the planned exposures that no longer fit, or
  that the flip now falls on, and leaves logs alone. A new exposure length divides up each line's time
  that hasn't begun, with pauses.
- While the Moon is up, a target has to be as far from it as README.md says. A Moon that's behind a
  tree still counts as up.
- Deleting a target or a filter deletes its logs, after asking.
- Undo goes back 100 steps, within a run, and not past the first site or a reading of the file. Space, `+`,
  `-` and `p` are refused on a night that's over, unless Space unassigns something. So are `+` and `-` on a
  target's own line, and Space if nothing is needed.
- Space, `+` or `p` that finds no room is still carried out, so it's a step for undo and forgets the night's
  missed exposures.
- A log's counts differ if it has more or fewer good or spoiled exposures of some length. Its times don't
  matter.
- A goal is at most 10,000 hours, and an exposure is 1 to 86,400 whole seconds.
- The dialog for a changed file takes its two words exactly, in lowercase. If the file has gone by then,
  either one saves her plan. A target whose name and position both differ in the file is taken for
  another one, so its logs count as lost.
- A failed save is retried, and a plan that's still unsaved at the end is printed, with exit code 1.
