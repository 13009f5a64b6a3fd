# Reviews

## 2027-01-07, at c57361b

No bug was found.

### What was tried
All of it was on the built program, and the screen was on a real terminal.
- 250 five-month voyages, with date lines, changes of 20 minutes to an hour, routines at any minute
  and relatives in many zones. `--for` judged about 795,000 one-minute promises as a separate model
  did. The day after a date line wasn't compared, and near a repeated hour the program was only
  checked to offer no bad call. Casablanca's and Vancouver's times differed from the model's, whose
  zone rules are older (2025b against 2026f), so those 18 voyages weren't followed further.
- 150 sessions of 450 random keys and clicks, with resizing down to 1 by 1, and then `u` to the end.
  The plans had mixed line endings, byte order marks and promises on any line. There was no panic, and
  every byte came back.
- A plan that was edited, cut short, emptied, deleted or pasted twice, one reached through a link that
  was then pointed elsewhere, a pipe, and two copies promising and undoing in turn.
- Names with `#`, `\`, tabs, emoji and control characters, pasted keys, a promise that's under way,
  twelve relatives, and the lists at 40 by 12.
- The sample with its end mistyped as 9027. `--for` took 10 s and 2.2 GB, and 0.3 s for 2207.

A plan that the user may not write wasn't tried, since the review ran as root.

### For the owner to decide
These follow README.md or NOTES.md, or aren't ruled out by them, but could hurt. The likeliest is
first. "The plan" is the one of 12 lines in the ticket for `u`.

1. **`--for` doesn't warn of a mistyped year.** Add `duty 2026-03-25 16:00 to 2026-03-25 18:00` to the
   plan, meaning 2027, and `promise 2027-03-25 04:00 UTC to 2027-03-25 04:30 UTC "Maria"`. The viewer
   says `Not during the voyage`, but `--for Maria` prints `Call: Thu 25 Mar 12:00 to 12:30`, which is
   in that duty, with nothing on standard error. Should it warn there?
2. **`--for Maria` with the plan's name left off describes the sample.** It prints `No calls are
   promised yet.` and the sample's silences, and nothing says whose they are. For anyone with a Maria,
   an Ana or a Miguel, it looks ready to send. Should `--for` need a plan?
3. **A promise with last year's date is dropped without a word.** With
   `promise 2026-03-25 04:00 UTC to 2026-03-25 04:30 UTC "Maria"` the plan opens with no notice, and
   `--for` says `No calls are promised yet.` It counts as past, though it's outside the voyage. With
   2028 it's sent as `Can't call: Sat 25 Mar`, with no year.
4. **A period that ends just when the clock is put back gains the repeated time.** With `ship UTC+8`
   and `clock 2027-03-27 02:00 -1h`, `signal 2027-03-26 20:00 to 2027-03-27 02:00` lasts until an hour
   after the change, and a promise in that hour is sent as good. At -12h it gains twelve hours. The
   same slip is refused at the date line, and a routine takes the reading with fewer calls.
5. **One change that can't be undone hides all those before it.** Remove a promise by `x`, make another
   by Enter, delete the new line by hand and press `r`. Each `u` is then refused, so the removed
   promise and its comment can't be had back. This is the second open question in NOTES.md.
6. **A duty isn't stood again if the date goes back in the middle of it.** With `ship UTC+12`,
   `clock 2027-03-26 12:00 -24h` and `duty thu 08:00-16:00`, a promise at 13:00 on the second Thursday
   is sent as good.
7. **A save parts a plan from its hard links.** The other name keeps the old text, and `u` doesn't join
   them again. A symbolic link is kept.
8. **`Etc/GMT+8` is eight hours behind UTC,** as the zone database has it, but the message is headed
   `in GMT+8 time`. A reader in Manila would take times that are 16 hours out for her own.

Also seen: `callhome --sample | callhome /dev/stdin` ends with `can't use the terminal`, though
`callhome <(callhome --sample)` opens.

## 2027-01-07, at af6cad5

Two bugs were found, both at the date line.

### Bugs
**1. A watch is dropped, and a call in it is offered and sent, when the ship skips a date and puts its
hands back in one change.** Here Thursday 01:00 becomes Friday 00:00, as the new watches begin:

```
voyage 2027-02-08 00:00 to 2027-02-16 00:00
ship UTC-11
clock 2027-02-11 01:00 +23h
watch daily 00:00-04:00 from 2027-02-12
signal daily 00:00-24:00
person Asia/Manila "Maria"
awake daily 06:00-22:00
promise 2027-02-11 12:00 UTC to 2027-02-11 12:15 UTC "Maria"
```

- The right answer: the promise is at Fri 12 Feb 00:00 aboard, in the watch, so `--for Maria` should
  print `Can't call`. The clock shows all of Fri 12 Feb 00:00 to 04:00, once and unbroken. NOTES.md has
  a routine go by the date that the clock shows when it starts, and take the reading of a repeated
  hour that offers fewer calls. Its rules 1 and 8 are broken.
- What it did: it printed `Call: Thu 11 Feb 20:00 to 20:15`. Without the `promise` line, the plan opens
  with no notice, the `Duty` row is empty that night, the window runs on to Fri 12 Feb 02:00, and Enter
  says `Promised Maria a call: Fri 12 Feb 00:00 to 00:15 aboard.`
- `watch fri 00:00-04:00` is dropped too. `watch 2027-02-12 00:00 to 2027-02-12 04:00`, which has the
  same hours, gives `Can't call`, and so does the daily watch with no `from`.
- It was seen at +22h, +23h and -25h, for a duty that starts in the hour or two that the hands repeat.
  It wasn't seen at -22h, -23h, -24h, +24h or +25h.

**2. Zoomed out, the ship's ruler names a date that the ship skips.** Open the sample on a terminal of
120 by 30, and press Home, `b`, Enter and `-` four times, for `1 column = 8h`.

- The right answer: the sample says "there's no 11 February", so the ship's ruler has no 11. One zoom
  closer, on a terminal of 80, 100 or 140 columns, it rightly goes from 10 to 12.
- What it did: the ruler reads `▏9    ▏11▏13`. With the cursor under the 11, the words below say
  `Fri 12 Feb 04:00`. So the ship seems to have Ana's birthday, and to skip the day after. No call is
  affected.

### What was tried
All of it was on the built program, and the screen was on a real terminal.
- 9,600 plans with one duty or signal routine around a change of 22 to 25 hours either way. `--for`
  judged each half hour of the week, and was compared with what the clock's face shows.
- 120 birthdays against a separate model, with 29 February, New Year, ties, the voyage's ends and zones
  that change at midnight. Two in Havana differed, since the program's newer zone rules keep summer
  time there through the winter of 2026 to 2027.
- 50 sessions with 254 saved changes, comments added by hand and `r` between them, and then `u` to the
  end. No line was lost, and the plan's own lines came back in their order.
- The rulers at the wider zooms on 80 to 200 columns, the help, the birthdays and a mistake at 40 by 12,
  `r` under an open list on a tiny screen, and 1,000 keys at once, which took about a second.
- Saving with a limit on the file's size, a name of 255 bytes and private modes, and 18 odd spellings.

A plan that the user may not write still wasn't tried, since this review ran as root too.

### For the owner to decide
These follow README.md or NOTES.md, or aren't ruled out by them, but could hurt. The likeliest is first.

1. **Hours on a 12-hour clock are taken as overnight.** In the plan of 12 lines,
   `signal daily 8:00-5:00`, meaning 5 pm, gives 21 hours of signal, and a promise at 22:00 aboard is
   sent as good. Should an hour need two digits?
2. **A birthday's call may be over while the birthday is still to come.** On 7 January, with a birthday
   on the 9th and no signal from the 7th to the 13th, `b` goes to the call on the 6th. It says
   `2d 4h before the day`, and not that it's past. Should it prefer a call that can still be made?
3. **`person EST` has no summer time,** though README.md says that a zone's name follows it. In July a
   promise at 22:00 in New York, after her waking hours, is sent as `Call: Thu 1 Jul 21:00 to 21:30`.
4. **Signal can outlast its `until` by most of a day.** With `ship UTC-12`,
   `clock 2027-02-11 02:00 +24h` and `signal daily 00:00-24:00 until 2027-02-11`, a promise at
   Fri 12 Feb 20:00 aboard is sent as good. The turn goes by the date on which it starts, as in case 6
   of the review above.
