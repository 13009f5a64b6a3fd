# When to Call Home

This is a full-screen terminal program that tells a seafarer when to call home. You write a plan with
the ship's clock changes, your duties and sleep, the expected signal and your family's waking hours.
The program lines them all up along one timeline, and finds the times when everyone can talk. You can
then promise a call, and print a message that tells a relative when to expect it, in her own time.

The rules for finding a call are proved. Reading your plan, drawing it and saving it are only tested.
[What's proved](#whats-proved) and [What's only tested](#whats-only-tested) give the details.

## Find a call and promise it

Build the program with `stet build -o callhome`, and save this as `plan.txt`:

```
voyage 2037-03-23 00:00 to 2037-04-02 00:00 "MV Bayanihan Star"
call 30m

ship UTC+12
clock 2037-03-25 00:00 -24h   # the date line, so Tuesday comes twice
watch daily 12:00-16:00
sleep daily 22:00-06:00
signal daily 10:00-20:00 until 2037-03-27

person Asia/Manila "Maria"
  awake daily 06:00-22:00

person Europe/London "Liza"
  awake daily 07:00-23:00
```

Run `./callhome plan.txt`, and press these keys:

1. Press `2` to add Liza to the call. Maria is chosen already.
2. Press `n` to go to the next window, which is a time when you can call them both.
3. Press Enter to promise them a call.

Each clock has its own ruler, and the `Calls` row has the windows:

```
MV Bayanihan Star                           calls of 30m or more  1 column = 30m
Voyage         ━━━━━━━━┄┄┄┄┄┄┄┄┄┄┄┄┄┄┄┄┄┄┄┄┄┄┄┄┄┄┄┄┄┄┄┄┄┄┄┄┄┄┄┄┄┄┄┄┄┄┄┄┄┄┄┄┄┄┄┄┄
Ship           ▏Mon 23 Mar                                     ▏Tue 24 Mar
  UTC+12       ▏00 ▏02 ▏04 ▏06 ▏08 ▏10 ▏12 ▏14 ▏16 ▏18 ▏20 ▏22 ▏00 ▏02 ▏04 ▏06 ▏
  Changes                          │
  Duty                             │   █watch██
  Sleep        ███sleep████        │                       █████sleep██████
  Signal                           ███████signal███████
Manila                 ▏Mon 23 Mar                                     ▏
  UTC+8        ▏20 ▏22 ▏00 ▏02 ▏04 ▏06 ▏08 ▏10 ▏12 ▏14 ▏16 ▏18 ▏20 ▏22 ▏00 ▏02 ▏
  1 ● Maria    ████                ████████████████████████████████
London         Sun 22 Mar              ▏Mon 23 Mar
  UTC          ▏12 ▏14 ▏16 ▏18 ▏20 ▏22 ▏00 ▏02 ▏04 ▏06 ▏08 ▏10 ▏12 ▏14 ▏16 ▏18 ▏
  Changes                          │
› 2 ● Liza     ██████████████████████                ███████████████████████████
Calls                              ██                ██
Promised                           ✓
               ────────────────────┸────────────────────────────────────────────
1h to call Maria and Liza
Ship           Mon 23 Mar 10:00 to 11:00
Manila         Mon 23 Mar 06:00 to 07:00
London         Sun 22 Mar 22:00 to 23:00

Promised Maria and Liza a call: Mon 23 Mar 10:00 to 10:30 aboard.
```

Press `q` to quit. The promise is already saved, as the last line of `plan.txt`:

```
promise 2037-03-22 22:00 UTC to 2037-03-22 22:30 UTC "Maria" "Liza"
```

Now `./callhome --for Maria plan.txt` prints a message to send to her:

```
Calls for Maria, in Manila time
Call: Mon 23 Mar 06:00 to 06:30, with Liza
No signal: Sat 28 Mar 16:00 to Thu 2 Apr 20:00
```

If the ship's schedule changes, edit the plan and press `r`. The program tells you of any promise that
you can no longer keep. Press `l` to list the promises, and `m` to move that one to a good time.

To look around a whole five-month voyage, run `./callhome` with no plan. To start your own plan from
that one, run `./callhome --sample > plan.txt`. The rest of this page is the fine print.

## Keys

| Keys | |
|-|-|
| `n` `p` | Go to the next call, or the previous one |
| `b` | List the birthdays, and go to the call that's nearest to one |
| Enter | Promise those chosen a call from the cursor |
| `l` | List the promises, to go to one, move it or remove it |
| `u` | Undo the last Enter, `m` or `x`, and then the one before |
| `1`-`9`, or `↑` `↓` and Space | Add someone to the call, or take them off |
| `↑` at the first relative | Scroll a short screen up, as far as the ship's dates. `↓`, Space or a digit goes back to the mark |
| `[` `]` | Ask for shorter or longer calls |
| `+` `-` | Zoom, from the whole voyage to one hour. `=` does the same as `+` |
| `v` `e` | Show the whole voyage, or this evening at home |
| `←` `→`, PgUp PgDn, Home End, `t` | Move by a column, by half a screen, to either end, or to now |
| `r` `?` | Read the plan again, or show the help |
| `q` | Close the help or a list, or else quit |

## Limits

- Hours are on the 24-hour clock, so `8:00-5:00` runs overnight. Write `8:00-17:00` for a day.
- A turn, which is one day's watch, sleep or other routine, goes by the date on which it starts, even
  if the date line comes in the middle of it. The way round that is a dated line for that day.
- A dated end at the very time that the clock is put back an hour means the later moment. If 02:00
  becomes 01:00, a period that ends at 02:00 lasts until an hour after the change.
- A promise with a past year counts as past, with no notice, even if the year is a slip.
- A birthday's call is the nearest one to the day, so it may already be past.
- A save parts a plan from its hard links, and the other names keep the old text.

## The plan

A plan needs one `voyage` line, one `ship` line and at least one `person`, each with an `awake` line.
These are the forms that its lines take:

| Line | Meaning |
|-|-|
| `voyage 2037-01-04 08:00 to 2037-06-04 12:00 "MV Star"` | The voyage has these dates, and perhaps a title. |
| `call 20m` | This is the shortest useful call. It's 15m if you leave the line out. |
| `ship UTC+12` | This is the ship's clock before any change. |
| `clock 2037-01-17 02:00 +1h` | When the clock gets to this time, it's moved by this much. List the changes in the order that they're made. |
| `duty mon-wed,sat 22:00-06:00 "Engine room"` | A routine comes every week, on these days or `daily`. |
| `watch daily 04:00-08:00 from 2037-03-07 until 2037-04-30` | A routine may have a first date, a last date or both. |
| `signal 2037-01-15 09:00 2nd to 2037-01-15 11:00 2nd` | A dated period comes once. |
| `signal 2037-02-01 03:10 UTC to 2037-02-01 03:50 UTC` | A dated period may be in UTC. |
| `person Asia/Manila "Maria"` | The `awake`, `busy` and `birthday` lines that follow are hers. |
| `birthday 02-11` | Her birthday is on 11 February. |
| `# buy a phone card` | A comment runs to the end of its line. |

Times above the first `person` are on the ship's clock, and those under a person are on theirs.
`watch`, `duty`, `sleep`, `signal`, `awake` and `busy` each take a weekly routine or one dated
period, and then perhaps a label in quotes. If a dated time comes round twice, write `1st` or
`2nd` after it. The plan has to be in UTF-8, and a mistake is reported with its line.

A person's zone is either `UTC`, with or without an offset, or a zone's name that has a `/` and
doesn't begin with `Etc/`, such as `America/New_York`. A name follows that place's summer time, and an
offset never changes. Anything else is refused, including `EST`, `GMT`, `CET` and `Singapore`.

These slips are refused too, since they could offer a call that you can't make:
- A dated period, or the voyage, that starts before the ship's clock is put back more than 12 hours,
  and ends at the very date and time of that change. The clock gets there twice, so the message says
  how to write each. At midnight that's `24:00 1st` or `24:00 2nd`, on the date before.
- A dated period, or the voyage, with `UTC` after just one end. Write it after both or neither.
- A `clock` line with the same date, time and change as the `clock` line before it.

A line that's outside the voyage isn't refused, since the voyage's dates may move. But its year may
be mistyped, so when the plan is opened or read again, a notice such as
`Not during the voyage: line 4 and 2 more` names the first, until the next key. It counts each
routine or dated period that has no minute in the voyage, and each `clock` line whose change is made
before the start or after the end.

## Promises

A `promise` line, like the one in the example, may stand anywhere in the plan, and you may write one by
hand. It's in UTC, so it stays at the same real minutes whatever happens to the ship's clock. It's
refused if it isn't in UTC, doesn't end after it starts, names nobody, names someone twice or someone
who isn't in the plan, or shares a minute with another. Promises don't change the windows.

While there are any, a `Promised` row under `Calls` marks each column that has a minute of one:

| | |
|-|-|
| `✓` good | Every minute is good for a call with its own people, whoever is chosen and whatever length is asked for |
| `✗` broken | Some minute isn't, or is outside the voyage |
| `·` past | It's over, and is never reported, moved or sent |

When the plan is opened or read again, a notice such as `Broken promise: line 13 and 2 more` names
the first broken one in the file, ahead of any `Not during the voyage`.

**Enter** promises those chosen a call from the cursor, of the length that's asked for. If that would
pass the window's end, it starts earlier, so as to end with the window. Its line is added at the end
of the plan. It's refused if the cursor is in no window, or if the call would start before now or
overlap a promise.

**`l`** lists them in time order, with the ship's time, the length and the people. A broken one has
what's in the way in its first bad minute.

| In the list | |
|-|-|
| Enter | Go to its start, and choose just its people |
| `x` and then `y` | Remove its line. Esc in place of `y` keeps it |
| `m` | Move a broken one to the nearest start at which it's good, isn't before now and overlaps no other. The earlier wins a tie |
| `u` | Undo, as on the chart. A promise that has come back is selected |

**Each change is saved at once,** and touches only that promise's line. If the plan is the built-in
sample, came through a pipe or can't be written, a notice says so and nothing changes. The same goes
if it has changed since it was last read or saved, and then `r` reads it again. The file is replaced
whole, so its folder has to be writable too, and a crash leaves the old plan or the new. If a disk
fails so badly that a half-finished save can't be undone, the notice says to check the plan by `r`.
What an editor saves in the very instant of a save may go unnoticed.

**`u`** undoes the last Enter, `m` or `x` that was saved, and each further `u` the one before. A new
promise's line goes, a moved promise has its old times even if they're broken, and a removed one is
back in its place, with its comment. The plan is then as it was, byte for byte. An undo is saved as a
change is. There's no redo, and nothing is remembered once you quit.

If you've edited the plan since, and read it again by `r`, `u` keeps your edits. It says why, and
changes nothing, in these cases:
- A new or moved promise is gone, or has other times or people.
- A new promise's line has been edited in another way, as by adding a comment.
- The promise would come back over another, or for someone who's no longer in the plan.

**`--for NAME`** needs no terminal, and prints a message to paste, on that person's clock. It has
their promises and each stretch of the voyage with no signal for 48 real hours or more, and leaves
out whatever is over. A broken promise starts with `Can't call:` in place of `Call:`. With no promise
to list, it says `No calls are promised yet.`

With no plan named, `--for` says so on standard error, prints no message and exits with 2. If the
plan has lines outside the voyage, it prints the message and exits with 0, but also warns on standard
error, as in `callhome: Not during the voyage: line 4`.

## What's proved

The proofs cover how each answer is worked out. Reading your plan, acting on a key, drawing and saving
are only tested, as the next section says. The proofs don't rule out a panic.

Given the real minutes of each duty, sleep, signal, waking and busy period, these are proved of calls:
- In every minute of a window you're off duty and awake, there's signal, and everyone chosen is
  awake and not busy. Any call that meets that rule and is long enough lies inside one window.
- The viewer's windows are always those for the people and the length that are chosen now.
- Going to the next call or the previous one never skips a window.
- Each listed birthday's call is long enough, and good for those chosen and the one whose birthday
  it is. No window with them is nearer to the day, and the earlier wins a tie. Going to it puts the
  cursor in that window, and on the birthday if any of the window is. That the list is still up to
  date when you choose from it is only tested.
- The stretch of time on the screen always has the cursor, and at the widest zoom it has the whole
  voyage.

Given the same, these are proved of promises:
- A promise is past once it's over, and not before. Until then it's good if every minute of it meets
  the rule for a window, with its own people. Otherwise it's broken, and its first bad minute is found.
- The call that Enter picks is good for those chosen, has the length that's asked for, doesn't start
  before now and overlaps no promise. It starts at the cursor, or earlier so as to end with the window,
  and is refused only for the reasons under Promises. That last rule is proved for any cursor, but
  that Enter uses yours is only tested.
- The time that `m` picks keeps the promise's length, is good for its people, doesn't start before now
  and overlaps no other promise. If there's any such time it's the nearest, and the earlier in a tie.
- Going to a promise chooses just its people, and puts the cursor at its start if that's in the
  voyage.
- `u` won't bring a promise back if its old times overlap another, or one of its people isn't in the
  plan. Putting a removed line back loses none of the plan's text. That `u` restores your plan is only
  tested.
- A change or an undo keeps the cursor, the zoom, the marked relative, who's chosen and the length
  that's asked for.
- `--for` writes no message until a file has been read. That the message is about that plan is only
  tested.

Given a clock's changes, these are proved of it:
- A change only relabels the real minutes that follow it.
- Looking up a time finds every moment at which the clock shows it, is put on past it, or is put back
  from it over the date line, and no other moment.
- Routines go by the clock's time of day. A change of up to 12 hours moves it by just that much, and
  the whole days of a larger one don't move it.
- At every zoom, each tick that's picked for a ruler has a date that the clock shows in its column.
  Writing its label, and the date at the left edge, are only tested.

Given a routine's days and hours, these are proved of its turns:
- Each turn is unbroken from its start to its end, with a repeated time taken as NOTES.md says.
- Every turn that's due during the voyage is there, by its weekdays, `from` and `until`.
- Once the clock shows the start of a duty, sleep or busy time on a date when it's due, no minute of
  the voyage is left free until the clock's hands get to its end, however the clock is changed.
- A routine of duty, sleep or busy time has no other turns. If it's daily, with no `from` or `until`,
  it covers every minute of the voyage in which the clock shows its hours.
- Routines of signal and waking hours never cover a minute in which the clock shows a time outside
  their hours. That they keep to their weekdays, `from` and `until` is only tested, even on a clock
  that never changes.
- If a clock only ever moves by whole days, every turn lasts just as long as it's written. If it
  never moves, duty, sleep and busy time have just the minutes that a calendar gives.

## What's only tested

Tests cover the rest, and no proof does. They check:
- how the plan is read: its words, its dated times, the line that a mistake is reported on, which
  keywords block calls and which allow them, and that every line's periods are counted.
- that the slips above are refused, that the spellings in the message mean what it says, and that the
  viewer and `--for` both tell of the lines that aren't during the voyage.
- that signal and waking hours have no gap where one turn runs into the next in a repeated hour, and
  aren't added on a day when they aren't due.
- that a relative's clock is made rightly from a time zone. Every zone is compared with the database
  that it comes from, and a few with times that were worked out by hand. Each of its names is tested
  to be accepted or refused as a person's zone.
- which birthdays are listed, and which real minutes each one has.
- that the row, the list, the notice and `--for` show a promise as it was judged, and all else in the
  message.
- that the time and the people picked for a promise are what's written in its line, and that no other
  byte changes. A new line is proved only to leave the old text before it.
- that a change and its undoing leave every byte as it was, which change `u` undoes, how it finds its
  line or its place after an edit, and that the screen and `--for` then show what the plan says.
- how a change or an undo is saved, with a plan that's changed, a disk that's full, fails or loses
  power, and several copies of the program saving at once.
- which key does what, how people are chosen, how the plan is read again, and all that's drawn. That
  includes bringing each row of the chart into view, for generated families and screens.

Two models live through generated voyages and watch the clocks, without any of the program's code.
The fuller one has every kind of line, changes at any time of day and relatives on summer time. The
program has to agree with it on the periods, the windows, where each jump lands, the lanes, the
dates on the rulers, the words at the cursor and the lines that aren't during the voyage. The two also
have to agree on promises: their marks, what's in their way, the starts in a message, and the plan's
text after Enter, `m`, `x` and `u`. Its voyages last about eight days, and its times are on the quarter
hour. The smaller model lives a week an hour at a time, and checks just the windows.

## What's checked as it runs

A span ends after it starts, and a clock's changes are in order. A plan that breaks either is refused
with its line, so only a bug could fail those checks, or those on indexes and overflow, which panic.

Before a change or an undo is saved, the whole new plan is read, so one that wouldn't open is never written.
