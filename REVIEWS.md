# Reviews

## 2027-01-07, at c57361b

No bug was found.

### What was tried
All of it was on the built program, and the screen was on a real terminal.
- 250 five-month voyages, with date lines, changes of 20 minutes to an hour, routines at any minute
  and relatives in many zones. `--for` judged about 795,000 one-minute promises as a separate model
  did. The day after a date line wasn't compared, and near a repeated hour the program was only
  checked to offer no bad call. Casablanca's and Vancouver's times differed from the model's, whose
  zone rules are older (2025b against 2026f), so those 18 voyages weren't followed further.
- 150 sessions of 450 random keys and clicks, with resizing down to 1 by 1, and then `u` to the end.
  The plans had mixed line endings, byte order marks and promises on any line. There was no panic, and
  every byte came back.
- A plan that was edited, cut short, emptied, deleted or pasted twice, one reached through a link that
  was then pointed elsewhere, a pipe, and two copies promising and undoing in turn.
- Names with `#`, `\`, tabs, emoji and control characters, pasted keys, a promise that's under way,
  twelve relatives, and the lists at 40 by 12.
- The sample with its end mistyped as 9027. `--for` took 10 s and 2.2 GB, and 0.3 s for 2207.

A plan that the user may not write wasn't tried, since the review ran as root.

### For the owner to decide
These follow README.md or NOTES.md, or aren't ruled out by them, but could hurt. The likeliest is
first. "The plan" is the one of 12 lines in the ticket for `u`.

1. **`--for` doesn't warn of a mistyped year.** Add `duty 2026-03-25 16:00 to 2026-03-25 18:00` to the
   plan, meaning 2027, and `promise 2027-03-25 04:00 UTC to 2027-03-25 04:30 UTC "Maria"`. The viewer
   says `Not during the voyage`, but `--for Maria` prints `Call: Thu 25 Mar 12:00 to 12:30`, which is
   in that duty, with nothing on standard error. Should it warn there?
2. **`--for Maria` with the plan's name left off describes the sample.** It prints `No calls are
   promised yet.` and the sample's silences, and nothing says whose they are. For anyone with a Maria,
   an Ana or a Miguel, it looks ready to send. Should `--for` need a plan?
3. **A promise with last year's date is dropped without a word.** With
   `promise 2026-03-25 04:00 UTC to 2026-03-25 04:30 UTC "Maria"` the plan opens with no notice, and
   `--for` says `No calls are promised yet.` It counts as past, though it's outside the voyage. With
   2028 it's sent as `Can't call: Sat 25 Mar`, with no year.
4. **A period that ends just when the clock is put back gains the repeated time.** With `ship UTC+8`
   and `clock 2027-03-27 02:00 -1h`, `signal 2027-03-26 20:00 to 2027-03-27 02:00` lasts until an hour
   after the change, and a promise in that hour is sent as good. At -12h it gains twelve hours. The
   same slip is refused at the date line, and a routine takes the reading with fewer calls.
5. **One change that can't be undone hides all those before it.** Remove a promise by `x`, make another
   by Enter, delete the new line by hand and press `r`. Each `u` is then refused, so the removed
   promise and its comment can't be had back. This is the second open question in NOTES.md.
6. **A duty isn't stood again if the date goes back in the middle of it.** With `ship UTC+12`,
   `clock 2027-03-26 12:00 -24h` and `duty thu 08:00-16:00`, a promise at 13:00 on the second Thursday
   is sent as good.
7. **A save parts a plan from its hard links.** The other name keeps the old text, and `u` doesn't join
   them again. A symbolic link is kept.
8. **`Etc/GMT+8` is eight hours behind UTC,** as the zone database has it, but the message is headed
   `in GMT+8 time`. A reader in Manila would take times that are 16 hours out for her own.

Also seen: `callhome --sample | callhome /dev/stdin` ends with `can't use the terminal`, though
`callhome <(callhome --sample)` opens.
