# Notes

## Open questions
SPEC.md is a brief, so these were decided without the owner.

- **How much moonlight is too much?** While the Moon is up, a target has to be a distance from it
  that grows with the lit part of its disk. README.md has the figures, which are rules of thumb.
- **When has a target left the evening sky?** On the last night that it clears her horizon between
  dusk and solar midnight, before at least 30 nights on which it doesn't.
- **Should a picture that can no longer be finished this season still be favored?** It is, since
  these are its last nights. She can lower its hours, or assign the time herself.
- **Does slewing, focusing or downloading take time?** None is allowed for. Exposures follow each
  other with no gap.

## Rules that must always hold
1. Time counts only while the sky is dark and the target clears my own horizon.
2. Only whole exposures that fit inside a usable period are counted.
3. My telescope is never assigned two targets at once.
4. A spoiled exposure never counts as progress, and nor does one that I've only planned.
5. A picture whose target leaves the evening sky sooner gets the first pick of a night.
6. What I've logged is never lost behind my back.
