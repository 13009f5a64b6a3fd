# When to Call Home

A full-screen terminal program for seafarers. It lines up the ship's shifting clock, your duties,
sleep and signal with the waking hours of family at home, and finds the times when you can call.

Build it with `stet build -o callhome`, and then:

    ./callhome                        # look around a sample five-month voyage
    ./callhome --sample > plan.txt    # start your own plan from the sample's
    ./callhome plan.txt
    ./callhome --for Maria plan.txt   # print the calls promised to Maria, to send to her

Here the ship crosses the date line, and has two Fridays to Manila's one:

```
MV Bayanihan Star                        calls of 20m or more  1 column = 1h 30m
Voyage         ┄┄┄┄━━━┄┄┄┄┄┄┄┄┄┄┄┄┄┄┄┄┄┄┄┄┄┄┄┄┄┄┄┄┄┄┄┄┄┄┄┄┄┄┄┄┄┄┄┄┄┄┄┄┄┄┄┄┄┄┄┄┄┄
Ship                ▏Fri 15 Jan     ▏Fri 15 Jan     ▏Sat 16 Jan     ▏Sun 17 Jan
  UTC-12        ▏18 ▏00 ▏06 ▏12 ▏18 ▏00 ▏06 ▏12│▏18 ▏00 ▏06 ▏12 ▏18 ▏00▏06 ▏12 ▏
  Changes                           ◆ -24h date repeats              ▲ +1h
  Duty              ██▆     ██▆     ██▆     ██▆│    ██▆    ▆██▆     ██     ▆██
  Sleep           ▆▆   ████       ▆▆   ████    │  ▆▆   ████       ▆▆  ▆███▅
  Signal                                       ▆██
Manila                ▏Fri 15 Jan     ▏Sat 16 Jan     ▏Sun 17 Jan     ▏
  UTC+8           ▏18 ▏00 ▏06 ▏12 ▏18 ▏00 ▏06 ▏12 ▏18 ▏00 ▏06 ▏12 ▏18 ▏00 ▏06 ▏
› 1 ● Maria    ──▆███▆    ▆█─────▆███▆    ▆██████████▆    ▆█▆▅███████▆    ▆█────
  2 ● Ana      ──████     ▅▅─────████     ▅██████████     ▅█▆▅███████     ▅▅────
  3 ● Miguel   █████▅      ▆──▅█████▅      █████▆─██▅      █▆▅██████▅      ▆──▅█
London         Thu 14 Jan   ▏Fri 15 Jan     ▏Sat 16 Jan     ▏Sun 17 Jan     ▏
  UTC           ▏06 ▏12 ▏18 ▏00 ▏06 ▏12 ▏18 ▏00│▏06 ▏12 ▏18 ▏00 ▏06 ▏12 ▏18 ▏00
  Changes                                      │
  4 ○ Ate Liza  ▅██████████▅    ▅██████████▅   │▅██████████▅    ▅██████████▅
Calls                                          ▆▆
               ────────────────────────────────┸────────────────────────────────
2h to call Maria, Ana and Miguel
Ship           Fri 15 Jan 17:00 (2nd) to 19:00
Manila         Sat 16 Jan 13:00 to 15:00
```

| Keys | |
|-|-|
| `n` `p` | Go to the next call, or the previous one |
| `b` | List the birthdays, and go to the call that's nearest to one |
| Enter | Promise those chosen a call from the cursor |
| `l` | List the promises, to go to one, move it or remove it |
| `u` | Undo the last Enter, `m` or `x`, and then the one before |
| `1`-`9`, or `↑` `↓` and Space | Add someone to the call, or take them off |
| `↑` at the first relative | Scroll a short screen up, as far as the ship's dates. `↓`, Space or a digit goes back to the mark |
| `[` `]` | Ask for shorter or longer calls |
| `+` `-` | Zoom, from the whole voyage to one hour |
| `v` `e` | Show the whole voyage, or this evening at home |
| `←` `→`, PgUp PgDn, Home End, `t` | Move by a column, by half a screen, to either end, or to now |
| `r` `?` `q` | Read the plan again, show help, quit |

## The plan

```
voyage 2027-01-04 08:00 to 2027-06-04 12:00 "MV Bayanihan Star"
call 20m                      # the shortest useful call; 15m if you leave this out

ship UTC+12                   # the ship's clock before any change
clock 2027-01-16 00:00 -24h   # when the clock gets to this time, it's moved by this much
clock 2027-01-17 02:00 +1h    # list the changes in the order that they're made

watch daily 00:00-04:00 until 2027-03-06
watch daily 04:00-08:00 from 2027-03-07
sleep daily 21:00-23:30
duty mon-wed,sat 22:00-06:00 "Engine room"
signal daily 17:00-22:00
signal 2027-01-15 09:00 2nd to 2027-01-15 11:00 2nd "Passing an island"
signal 2027-02-01 03:10 UTC to 2027-02-01 03:50 UTC

person Asia/Manila "Ana"      # a time zone's name, which follows summer time, or UTC+8
  birthday 02-11
  awake daily 06:00-21:30
  busy mon-fri 07:00-15:30 until 2027-03-31 "School"
```

Times above the first `person` are on the ship's clock, and those under a person are on theirs.
`watch`, `duty`, `sleep`, `signal`, `awake` and `busy` each take a weekly routine or one dated
period, and then perhaps a label in quotes. If a dated time comes round twice, write `1st` or
`2nd` after it. The plan has to be in UTF-8, and a mistake is reported with its line.

A person's zone is either `UTC`, with or without an offset, or a zone's name that has a `/` and
doesn't begin with `Etc/`, such as `America/New_York`. A name follows that place's summer time, and an
offset never changes. Anything else is refused, including `EST`, `GMT`, `CET` and `Singapore`.

These slips are refused too, since they could offer a call that you can't make:
- A dated period, or the voyage, that starts before the ship's clock is put back more than 12 hours,
  and ends at the very date and time of that change. The clock gets there twice, so the message says
  how to write each. At midnight that's `24:00 1st` or `24:00 2nd`, on the date before.
- A dated period, or the voyage, with `UTC` after just one end. Write it after both or neither.
- A `clock` line with the same date, time and change as the `clock` line before it.

A line that's outside the voyage isn't refused, since the voyage's dates may move. But its year may
be mistyped, so when the plan is opened or read again, a notice such as
`Not during the voyage: line 4 and 2 more` names the first, until the next key. It counts each
routine or dated period that has no minute in the voyage, and each `clock` line whose change is made
before the start or after the end.

## Promises

    promise 2027-03-28 04:00 UTC to 2027-03-28 04:30 UTC "Maria" "Liza"

This line may stand anywhere in the plan. It's in UTC, so it stays at the same real minutes whatever
happens to the ship's clock. It's refused if it isn't in UTC, doesn't end after it starts, names
nobody, names someone twice or someone who isn't in the plan, or shares a minute with another.
Promises don't change the windows.

While there are any, a `Promised` row under `Calls` marks each column that has a minute of one:

| | |
|-|-|
| `✓` good | Every minute is good for a call with its own people, whoever is chosen and whatever length is asked for |
| `✗` broken | Some minute isn't, or is outside the voyage |
| `·` past | It's over, and is never reported, moved or sent |

When the plan is opened or read again, a notice such as `Broken promise: line 13 and 2 more` names
the first broken one in the file, ahead of any `Not during the voyage`.

**Enter** promises those chosen a call from the cursor, of the length that's asked for. If that would
pass the window's end, it starts earlier, so as to end with the window. Its line is added at the end
of the plan. It's refused if the cursor is in no window, or if the call would start before now or
overlap a promise.

**`l`** lists them in time order, with the ship's time, the length and the people. A broken one has
what's in the way in its first bad minute.

| In the list | |
|-|-|
| Enter | Go to its start, and choose just its people |
| `x` and then `y` | Remove its line. Esc in place of `y` keeps it |
| `m` | Move a broken one to the nearest start at which it's good, isn't before now and overlaps no other. The earlier wins a tie |
| `u` | Undo, as on the chart. A promise that has come back is selected |

**Each change is saved at once,** and touches only that promise's line. If the plan is the built-in
sample, came through a pipe or can't be written, a notice says so and nothing changes. The same goes
if it has changed since it was last read or saved, and then `r` reads it again. The file is replaced
whole, so its folder has to be writable too, and a crash leaves the old plan or the new. If a disk
fails so badly that a half-finished save can't be undone, the notice says to check the plan by `r`.
What an editor saves in the very instant of a save may go unnoticed.

**`u`** undoes the last Enter, `m` or `x` that was saved, and each further `u` the one before. A new
promise's line goes, a moved promise has its old times even if they're broken, and a removed one is
back in its place, with its comment. The plan is then as it was, byte for byte. An undo is saved as a
change is. There's no redo, and nothing is remembered once you quit.

If you've edited the plan since, and read it again by `r`, `u` keeps your edits. It says why, and
changes nothing, in these cases:
- A new or moved promise is gone, or has other times or people.
- A new promise's line has been edited in another way, as by adding a comment.
- The promise would come back over another, or for someone who's no longer in the plan.

**`--for NAME`** needs no terminal, and prints a message to paste, on that person's clock. It has
their promises and each stretch of the voyage with no signal for 48 real hours or more, and leaves
out whatever is over. With no promise to list, it says `No calls are promised yet.`

```
Calls for Maria, in Manila time
Call: Thu 25 Mar 06:00 to 06:30, with Ana
Can't call: Sun 28 Mar 12:00 to 12:30, with Liza
No signal: Mon 29 Mar 16:00 to Fri 2 Apr 20:00
```

With no plan named, it says so on standard error, prints no message and exits with 2. If the plan has
lines outside the voyage, it prints the message and exits with 0, but also warns on standard error, as
in `callhome: Not during the voyage: line 4`.

## What's proved

The proofs cover how each answer is worked out. Reading your plan, acting on a key, drawing and saving
are only tested, as the next section says. Nor do the proofs rule out a panic.

Calls, given the real minutes of each duty, sleep, signal, waking and busy period:
- In every minute of a window you're off duty and awake, there's signal, and everyone chosen is
  awake and not busy. Any call that meets that rule and is long enough lies inside one window.
- The viewer's windows are always those for the people and the length that are chosen now.
- Going to the next call or the previous one never skips a window.
- Each listed birthday's call is long enough, and good for those chosen and the one whose birthday
  it is. No window with them is nearer to the day, and the earlier wins a tie. Going to it puts the
  cursor in that window, and on the birthday if any of the window is. That the list is still up to
  date when you choose from it is only tested.
- The stretch of time on the screen always has the cursor, and at the widest zoom it has the whole
  voyage.

Promises, given the same:
- A promise is past once it's over, and not before. Until then it's good if every minute of it meets
  the rule for a window, with its own people. Otherwise it's broken, and its first bad minute is found.
- The call that Enter picks is good for those chosen, has the length that's asked for, doesn't start
  before now and overlaps no promise. It starts at the cursor, or earlier so as to end with the window,
  and is refused only for the reasons under Promises. That last rule is proved for any cursor, but
  that Enter uses yours is only tested.
- The time that `m` picks keeps the promise's length, is good for its people, doesn't start before now
  and overlaps no other promise. If there's any such time it's the nearest, and the earlier in a tie.
- Going to a promise chooses just its people, and puts the cursor at its start if that's in the
  voyage.
- `u` won't bring a promise back if its old times overlap another, or one of its people isn't in the
  plan. Putting a removed line back loses none of the plan's text. That `u` restores your plan is only
  tested.
- A change or an undo keeps the cursor, the zoom, the marked relative, who's chosen and the length
  that's asked for.
- `--for` writes no message until a file has been read. That the message is about that plan is only
  tested.

Clocks, given their changes:
- A change only relabels the real minutes that follow it.
- Looking up a time finds every moment at which the clock shows it, is put on past it, or is put back
  from it over the date line, and no other moment.
- Routines go by the clock's time of day. A change of up to 12 hours moves it by just that much, and
  the whole days of a larger one don't move it.
- At every zoom, each tick that's picked for a ruler has a date that the clock shows in its column.
  Writing its label, and the date at the left edge, are only tested.

Routines, given their days and hours. A turn is one day's watch, sleep or other period:
- Each turn is unbroken from its start to its end, with a repeated time taken as NOTES.md says.
- Every turn that's due during the voyage is there, by its weekdays, `from` and `until`.
- Once the clock shows the start of a duty, sleep or busy time on a date when it's due, no minute of
  the voyage is left free until the clock's hands get to its end, however the clock is changed.
- A routine of duty, sleep or busy time has no other turns. If it's daily, with no `from` or `until`,
  it covers every minute of the voyage in which the clock shows its hours.
- Routines of signal and waking hours never cover a minute in which the clock shows a time outside
  their hours. That they keep to their weekdays, `from` and `until` is only tested, even on a clock
  that never changes.
- If a clock only ever moves by whole days, every turn lasts just as long as it's written. If it
  never moves, duty, sleep and busy time have just the minutes that a calendar gives.

## What's only tested

- Reading the plan: its words, its dated times, the line that a mistake is reported on, which
  keywords block calls and which allow them, and that every line's periods are counted.
- That the slips above are refused, that the spellings in the message mean what it says, and which
  lines aren't during the voyage. The viewer and `--for` are both tested to tell of those.
- That signal and waking hours have no gap where one turn runs into the next in a repeated hour, and
  aren't added on a day when they aren't due.
- Making a relative's clock from a time zone. Every zone is compared with the database that it comes
  from, and a few with times that were worked out by hand. Each of its names is tested to be
  accepted or refused as a person's zone.
- Which birthdays are listed, and which real minutes each one has.
- That the row, the list, the notice and `--for` show a promise as it was judged, and all else in the
  message.
- That the time and the people picked for a promise are what's written in its line, and that no other
  byte changes. A new line is proved only to leave the old text before it.
- That a change and its undoing leave every byte as it was, which change `u` undoes, finding its line
  or its place after an edit, and that the screen and `--for` then show what the plan says.
- Saving, with a plan that's changed, a disk that's full, fails or loses power, and several copies of
  the program saving at once. An undo is saved in the same way.
- Which key does what, choosing people, reading the plan again, and all that's drawn. That includes
  bringing each row of the chart into view, for generated families and screens.

Two models live through generated voyages and watch the clocks, without any of the program's code.
The fuller one has every kind of line, changes at any time of day and relatives on summer time. The
program has to agree with it on the periods, the windows, where each jump lands, the lanes, the
dates on the rulers, the words at the cursor and the lines that aren't during the voyage. So it
does on promises: their marks, what's in their way, the starts in a message, and the plan's text after
Enter, `m`, `x` and `u`. Its voyages last about eight days, and its times are on the quarter hour.

## What's checked as it runs

A span ends after it starts, and a clock's changes are in order. A plan that breaks either is refused
with its line, so only a bug could fail those checks, or those on indexes and overflow, which panic.

Before a change or an undo is saved, the whole new plan is read, so one that wouldn't open is never written.
