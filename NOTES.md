# Notes

## Open questions
- **Which reading of a repeated hour does a routine mean?** The spec doesn't say. Whichever offers
  fewer calls: a duty, sleep or busy time runs from the first showing of its start to the last of
  its end, and signal or waking hours from the last showing of the start to the first of the end.
- **Is a watch stood twice on a repeated date?** Yes, once on each of the two days, and not at all
  on a skipped one. A routine goes by the date that the clock shows when it starts.

## Rules that must always hold
1. A call is offered only if I'm free, there's signal and everyone I chose is free, for every minute
   of it.
2. No good call is hidden from me: every such stretch that's long enough is offered, whole.
3. Repeated or skipped hours and dates never add or remove real minutes.
4. An overnight duty stays in one piece, whatever the clock does during it.
5. "Next call" never skips one, and no call is nearer to a birthday than the one I'm taken to.
6. A mistake in my plan is reported with its line, and never guessed at.
