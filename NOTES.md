# Notes

## Open questions
None.

## Rules that must always hold
1. A call is offered only if I'm free, there's signal and everyone I chose is free, for every minute
   of it.
2. No good call is hidden from me: every such stretch that's long enough is offered, whole.
3. Repeated or skipped hours and dates never add or remove real minutes.
4. An overnight duty stays in one piece, whatever the clock does during it.
5. "Next call" never skips one, and no call is nearer to a birthday than the one I'm taken to.
6. A mistake in my plan is reported with its line, and never guessed at.
7. At every screen size that's allowed, I can bring each row of the chart into view.
8. A promise is shown or sent as good only if it is, and Enter and `m` never make one that's broken or
   overlaps another.
9. A promise stays at the same real minutes, for everyone, until I move or remove it.
10. Saving changes only that promise's line. I never lose anything else in my plan, even if saving
    fails. That goes for an undo too.
11. A change and its undoing leave no trace in my plan.
12. After `u`, the chart, the list and `--for` all show what the plan then says.
13. No call is offered, promised or sent as good in a duty or sleep that's due, whatever the clock
    does.
14. `--for` describes only a plan that I named, and tells me of its lines outside the voyage.
15. At every zoom, a ruler names only dates that its clock shows.

## Other rules
- A clock change of more than 12 hours crosses the date line: -23h is a repeated date with the hands
  put on an hour. The ship's clock has to stay within a day of UTC.
- A routine's `from` and `until` dates are both included. One that ends at an earlier time than it
  starts runs overnight, and a whole day is written 00:00-24:00.
- A routine takes whichever reading of a repeated hour offers fewer calls: a duty, sleep or busy time
  runs from the first due showing of its start to the last of its end, and signal or waking hours from
  the last showing of the start to the first of the end. The very time that the clock goes back to
  means its first showing, so if 02:00 becomes 01:00, a watch until 01:00 ends at the first.
- A routine is due on both days of a repeated date, and not on a skipped one. It goes by the date that
  the clock shows when it starts, or by the day before if the clock is put on over that start and past
  midnight. So a Thursday duty isn't stood again when Friday noon becomes Thursday noon, and a
  Thursday 23:30 watch is dropped by +25h at 23:00.
- If the hands are put back, so that the start of a duty, sleep or busy time comes round under two
  dates, it's due if either is. It runs in one piece from the first of those showings that's due,
  whether one change did that or several. So if Thursday 01:00 becomes Friday 00:00, a Friday watch
  from 00:00 starts at the change, and a Thursday one an hour before. Signal and waking hours go by
  just the date from which they're sure to have started.
- Signal or waking routines that meet or overlap count as one, so a repeated hour leaves no gap.
- A dated time that the clock skips is refused, but for the very time at which it's put on.
- A dated time needs `1st` or `2nd` if it comes round twice, and is refused with one if it doesn't.
  Being skipped counts, so on a repeated date `2nd` is the second day even if the first skips it.
- A dated 24:00 is the end of its date, so it needs `1st` or `2nd` only if that date ends twice.
- The time at which a clock is put back comes only once. If 02:00 becomes 01:00, a dated 02:00 means
  an hour after the change. Where README.md refuses it as an end, `1st` or `2nd` doesn't help.
- A `clock` line is the same as the one before however it's spelled, so 24:00 is the next 00:00.
- A change at the voyage's very start or end is during it, but a period that only touches it isn't.
  Nor is a routine whose every turn is skipped, or is left out as being in doubt in a repeated hour.
- Dates run from 1973, since when every zone has been whole minutes from UTC, to 9998. Within those
  years there's no longest voyage.
- The viewer opens at the time now, or the nearer end of the voyage, with everyone at the first
  relative's place chosen. With nobody chosen there are no calls. Past windows are still shown.
- A birthday is a day on that relative's clock, and 29 February is kept on the 28th in other years.
  Only birthdays during the voyage are listed.
- A birthday's call is the window with the most time on the day, or else the nearest, and the earlier
  in a tie. The one whose birthday it is has to be free too, and joins those chosen.
- Reading the plan again keeps the cursor, the zoom and who's chosen, and takes the plan's shortest
  call. If it has a mistake, or came through a pipe, the last good plan stays. People are known by
  name, so someone who's renamed leaves the call, with no notice.
- A ruler's tick has no label if the next tick is too near, as for a date that the date line cuts
  short. Where all months are too narrow for their names, only some are marked.
- Where only some days are marked, and the clock skips one of them or goes back over it, the tick at
  that change has the date that the clock then shows.
- A chart that's scrolled above the mark stays so until ↓, Space or a digit, even if the plan is read
  again.
- Now is the minute that's under way, so a call may be promised from it. A promise that has begun is
  still judged by all of its minutes, and is sent whole, as is a stretch with no signal.
- The plan's order of names is that of its `person` lines, for a new promise and for an unknown name.
- A past promise stays in the row and the list, marked as past, so that `x` can remove it.
- A past or broken promise still keeps others out of its minutes.
- A promise outside the voyage is reported as broken, and isn't counted as `Not during the voyage`.
  Going to it stops at the nearer end, with a notice.
- A promise's people are listed and sent in the order of its line.
- Where promises share a column, a broken one is drawn before a good one, and that before a past one.
- The list opens at the first promise that isn't over at the cursor, or else the last. It stays open
  after `m` and `x`, unless it's empty or the change couldn't be saved.
- A new line ends as the plan's last ended line does. `m` rewrites just the times, and `x` takes the
  line's comment with it.
- The plan has changed if its bytes aren't those of the plan on the screen, so nothing is saved after
  an `r` that found a mistake. Nor is a promise whose date in UTC would be after 9998.
- The `Promised` row stays in place, as `Calls` does. On a short screen it may take a row from the
  words under the chart.
- Saving or undoing keeps the cursor, the zoom, the mark, who's chosen and the length that's asked for.
- `u` takes no notice of the time now, so it can remove or bring back a promise that's past.
- After an edit and `r`, `u` puts back just that promise's line. A refused `u` isn't passed over, so
  the changes before that one are out of reach too.
- After an edit, a removed promise goes back where most of the three lines above it and the three
  below still stand in a row. In a tie, or if they're all gone, it's nearest to its old line number.
- When `u` takes a new promise away, the list keeps the one that's selected, or else selects the next,
  or the last. A refused `u` leaves the list open. `u` does nothing in the help, among the birthdays,
  or while `x` waits for `y`.
- The screen needs 40 columns and 12 rows.
