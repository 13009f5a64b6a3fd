# Notes

## Rules that must always hold
1. A call is offered, or shown or sent as good, only if I'm free, there's signal and everyone in it is
   free, for every minute of it. No duty or sleep that's due is left out, whatever the clock does.
2. No good call is hidden from me. Every such stretch that's long enough is offered whole, "next call"
   never skips one, and none is nearer to a birthday than the one I'm taken to.
3. Repeated or skipped hours and dates never add or remove real minutes, and an overnight duty stays
   in one piece, whatever the clock does during it.
4. A mistake in my plan is reported with its line, and never guessed at.
5. Enter and `m` never make a promise that's broken or overlaps another. A promise stays at the same
   real minutes, for everyone, until I move or remove it.
6. A change or an undo touches only that promise's line, and the two together leave no trace. I never
   lose anything else in my plan, even if saving fails.
7. After `u`, the chart, the list and `--for` all show what the plan then says.
8. `--for` describes only a plan that I named, and tells me of its lines outside the voyage.
9. At every screen size that's allowed, I can bring each row of the chart into view.
10. At every zoom, a ruler names only dates that its clock shows.

## Other rules

### Reading the plan
- Dates run from 1973, since when every zone has been whole minutes from UTC, to 9998.
- A clock change of more than 12 hours crosses the date line: -23h is a repeated date with the hands
  put on an hour. The ship's clock has to stay within a day of UTC.
- A `clock` line is the same as the one before however it's spelled, so 24:00 is the next 00:00.
- A dated time that the clock skips is refused, but for the very time at which it's put on.
- A dated time that comes only once is refused with `1st` or `2nd`. Being skipped counts as coming
  round, so on a repeated date `2nd` is the second day even if the first skips it.
- A dated 24:00 is the end of its date, so it needs `1st` or `2nd` only if that date ends twice.
- The time at which a clock is put back comes only once, so it takes no `1st` or `2nd`, even where
  README.md refuses it as an end.
- Of several mistakes, one in the ship's clock is reported before one in the voyage, the call or a
  period, wherever their lines stand.
- A change at the voyage's very start or end is during it, but a period that only touches it isn't.
  Nor is a routine whose every turn is skipped, or is left out as being in doubt in a repeated hour.

### Routines
- A routine's `from` and `until` dates are both included. One that ends at an earlier time than it
  starts runs overnight, and a whole day is written 00:00-24:00.
- A routine is due on both days of a repeated date, and not on a skipped one. A Thursday morning duty
  isn't stood again when Friday noon becomes Thursday noon, since its start doesn't come round. If the
  clock is put on over a turn's start and past midnight, the turn goes by the day before the one
  that's then shown, so a Thursday 23:30 watch is dropped by +25h at 23:00.
- A duty, sleep or busy time runs in one piece from the first showing of its start that's due to the
  last showing of its end, through one change or several. So if Thursday 01:00 becomes Friday 00:00, a
  Friday watch from 00:00 starts at the change, and a Thursday one an hour before.
- Signal or waking hours run from the last showing of their start, by whose date they're due, to the
  first showing of their end. Those that meet or overlap count as one, so a repeated hour leaves no gap
  between them, though it has neither's label.
- The very time that the clock goes back to means its first showing, so if 02:00 becomes 01:00, a
  watch until 01:00 ends at the first.

### The chart
- The screen needs 40 columns and 12 rows.
- The viewer opens at the time now, or the nearer end of the voyage, with everyone at the first
  relative's place chosen. With nobody chosen there are no calls. Windows that are past are shown too.
- Reading the plan again keeps the cursor, the zoom and who's chosen, takes the plan's shortest call,
  and marks the first relative. If it has a mistake, or came through a pipe, the last good plan stays.
  People are known by name, so someone who's renamed leaves the call, with no notice.
- A chart that's scrolled above the mark stays so even if the plan is read again.
- The words under the chart name people in the chart's order. In a duty and a sleep at once, they name
  just the duty.
- A ruler's tick has no label if the next tick is too near, as for a date that the date line cuts
  short. Where all months are too narrow for their names, only some are marked.
- Where only some days are marked, and the clock skips one of them or goes back over it, the tick at
  that change has the date that the clock then shows.
- The `Promised` row stays in place, as `Calls` does. On a short screen it may take a row from the
  words under the chart. Where promises share a column, a broken one is drawn before a good one, and
  that before a past one.

### Birthdays
- A birthday is a day on that relative's clock, and 29 February is kept on the 28th in other years.
  Only birthdays during the voyage are listed.
- A birthday's call is the window with the most time on the day, or else the nearest, and the earlier
  in a tie. The one whose birthday it is has to be free too, and joins those chosen.

### Promises
- Now is the minute that's under way, so a call may be promised from it. A promise that has begun is
  judged by all of its minutes, and is sent whole, as is a stretch with no signal.
- A new promise, and the refusal of an unknown name, have names in the order of the `person` lines. A
  promise's people are listed and sent in the order of its own line.
- A past promise stays in the row and the list, so that `x` can remove it. Past or broken, a promise
  keeps others out of its minutes.
- A promise outside the voyage isn't counted as `Not during the voyage`. Going to it stops at the
  nearer end, with a notice.
- The list opens at the first promise that isn't over at the cursor, or else the last. It stays open
  after `m`, `x` and `u`, unless it's empty or an `m` or `x` couldn't be saved. When the selected
  promise goes, the next is selected, or else the last.

### Saving and undoing
- A new line ends as the plan's last ended line does. `m` rewrites just the times, and `x` takes the
  line's comment with it.
- The plan has changed if its bytes aren't those of the plan on the screen, so nothing is saved after
  an `r` that found a mistake. Nor is a promise whose date in UTC would be after 9998.
- `u` takes no notice of the time now, so it can remove or bring back a promise that's past. It does
  nothing in the help, among the birthdays, or while `x` waits for `y`.
- A refused `u` isn't passed over, so the changes before that one are out of reach too.
- After an edit, a removed promise goes back where most of the three lines above it and the three
  below still stand in a row. In a tie, or if they're all gone, it's nearest to its old line number.
