# Notes

## Open questions
None.

## Rules that must always hold
1. Time counts only while the sky is dark and the target clears my own horizon.
2. Only whole exposures that fit inside a usable period are counted.
3. My telescope is never assigned two targets at once.
4. A spoiled exposure never counts as progress, and nor does one that I've only planned.
5. A picture whose target leaves the evening sky sooner gets the first pick of a night, whatever has
   been suggested for later nights.
6. What I've logged is never lost behind my back.
7. An exposure that can't have ended yet is never logged.
8. Logging one cell never changes how many good or spoiled exposures another cell has, and a refused
   log changes nothing.
9. A good exposure becomes spoiled only when I say so, or when a cloud leaves no room for it.
10. Planning never removes or moves what I've assigned or logged, or a suggestion for an earlier night.
11. If I follow the timetable and accept each offer, I end with the same count however often I log
    during the night.

## Other rules
- A night runs from noon to noon by the Sun, so "tonight" is last night until about midday.
- A target leaves the evening sky on the last night that it clears her horizon between dusk and solar
  midnight, before at least 30 nights on which it doesn't.
- A picture that can no longer be finished this season is still favored, since these are its last nights.
- No time is allowed for slewing, focusing or downloading. Exposures follow each other with no gap.
- The table shows a cell's usable time whatever else is booked, and dims it if none of it is free.
- Planned exposures go as early as they fit. Time that has gone by can be logged but not planned.
- What she assigns takes free time first, and then pushes suggestions aside.
- Planning replaces the suggestions for its own nights. What she has assigned, and what's suggested for
  earlier nights, counts toward a goal, unless the night is past and wasn't logged.
- Planning gives back all the later suggestions that aren't needed, even if it suggested nothing itself.
  Nothing else gives them back, and Space counts them toward a goal.
- Of two pictures that leave together, the one that's nearer to done goes first. Within a picture, the
  filters that need the darkest sky go first, and then the one that's furthest behind.
- The forecast supposes that every night is clear, and that this picture has the first pick of each.
- A log replaces the cell's earlier log, and has one exposure length. Tonight and earlier nights can be
  logged, whether or not they were planned.
- The cell's exposures that weren't over when the log form opened stay planned, unless a log takes some
  of their time. One that's under way can't be logged until it's over, and never blocks a log.
- If an edited file gives a cell logs of two exposure lengths, a cloud treats each as a log of its own.
- Logged times are estimates, and move within their night by README.md's one packing rule. There's no
  search, even on a full night that had no timetable.
- A log that a later tree, wall or site hides keeps the time that it holds. It can't be corrected upward
  into hidden time, and a cloud that leaves it no room spoils it and says so.
- A saved log that reaches into the future keeps its counts until she corrects it.
- The log form offers what's logged, and the planned exposures that are over. If those have several
  lengths, it offers their time in exposures of the shortest. What an accepted offer rounds off isn't
  progress, but counts toward the next offer, unless a cloud or another log takes that time.
- A log is refused, saying how many fit, if its exposures don't fit in the dark time so far when the
  target was in view, beside the night's other logs. Good ones also have to avoid clouds. Moonlight is
  no bar, since she has seen the result.
- A plan never blocks a log. Other logs move aside if that spares planned exposures. The number that a
  log says it dropped leaves out its own cell's, which it replaces.
- A cloud drops the planned exposures that it touches, and those that logs then move onto. Exposures
  that are already spoiled can be the ones under it, so it doesn't cost her twice. Removing the cloud
  brings back nothing that it dropped or spoiled.
- If a cloud leaves too little room for several logs, those that were shown under it lose exposures,
  and the one that was shown first has the first pick of the room.
- A change to the site, the horizon or a target drops the planned exposures that no longer fit, and
  leaves logs alone. A new exposure length divides up the planned time that hasn't begun.
- While the Moon is up, a target has to be as far from it as README.md says. A Moon that's behind a
  tree still counts as up.
- Deleting a target or a filter deletes its logs, after asking. Undo goes back 100 changes, within a run.
- A goal is at most 10,000 hours, and an exposure is 1 to 86,400 whole seconds.
- If something else has changed the file, she chooses between reading it again and overwriting it. A
  failed save is retried, and a plan that's still unsaved at the end is printed, with exit code 1.
