# When to Call Home

A full-screen terminal program for seafarers. It lines up the ship's shifting clock, your duties,
sleep and signal with the waking hours of family at home, and finds the times when you can call.

Build it with `stet build -o callhome`, and then:

    ./callhome                        # look around a sample five-month voyage
    ./callhome --sample > plan.txt    # start your own plan from the sample's
    ./callhome plan.txt

Here the ship crosses the date line, and has two Fridays to Manila's one:

```
MV Bayanihan Star                        calls of 20m or more  1 column = 1h 30m
Voyage         ┄┄┄┄━━━┄┄┄┄┄┄┄┄┄┄┄┄┄┄┄┄┄┄┄┄┄┄┄┄┄┄┄┄┄┄┄┄┄┄┄┄┄┄┄┄┄┄┄┄┄┄┄┄┄┄┄┄┄┄┄┄┄┄
Ship                ▏Fri 15 Jan     ▏Fri 15 Jan     ▏Sat 16 Jan     ▏Sun 17 Jan
  UTC-12        ▏18 ▏00 ▏06 ▏12 ▏18 ▏00 ▏06 ▏12│▏18 ▏00 ▏06 ▏12 ▏18 ▏00▏06 ▏12 ▏
  Changes                           ◆ -24h date repeats              ▲ +1h
  Duty              ██▆     ██▆     ██▆     ██▆│    ██▆    ▆██▆     ██     ▆██
  Sleep           ▆▆   ████       ▆▆   ████    │  ▆▆   ████       ▆▆  ▆███▅
  Signal                                       ▆██
Manila                ▏Fri 15 Jan     ▏Sat 16 Jan     ▏Sun 17 Jan     ▏
  UTC+8           ▏18 ▏00 ▏06 ▏12 ▏18 ▏00 ▏06 ▏12 ▏18 ▏00 ▏06 ▏12 ▏18 ▏00 ▏06 ▏
› 1 ● Maria    ──▆███▆    ▆█─────▆███▆    ▆██████████▆    ▆█▆▅███████▆    ▆█────
  2 ● Ana      ──████     ▅▅─────████     ▅██████████     ▅█▆▅███████     ▅▅────
  3 ● Miguel   █████▅      ▆──▅█████▅      █████▆─██▅      █▆▅██████▅      ▆──▅█
London         Thu 14 Jan   ▏Fri 15 Jan     ▏Sat 16 Jan     ▏Sun 17 Jan     ▏
  UTC           ▏06 ▏12 ▏18 ▏00 ▏06 ▏12 ▏18 ▏00│▏06 ▏12 ▏18 ▏00 ▏06 ▏12 ▏18 ▏00
  Changes                                      │
  4 ○ Ate Liza  ▅██████████▅    ▅██████████▅   │▅██████████▅    ▅██████████▅
Calls                                          ▆▆
               ────────────────────────────────┸────────────────────────────────
2h to call Maria, Ana and Miguel
Ship           Fri 15 Jan 17:00 (2nd) to 19:00
Manila         Sat 16 Jan 13:00 to 15:00
```

| Keys | |
|-|-|
| `n` `p` | Go to the next call, or the previous one |
| `b` | List the birthdays, and go to the call that's nearest to one |
| `1`-`9`, or `↑` `↓` and Space | Add someone to the call, or take them off |
| `[` `]` | Ask for shorter or longer calls |
| `+` `-` | Zoom, from the whole voyage to one hour |
| `v` `e` | Show the whole voyage, or this evening at home |
| `←` `→`, PgUp PgDn, Home End, `t` | Move by a column, by half a screen, to either end, or to now |
| `r` `?` `q` | Read the plan again, show help, quit |

## The plan

```
voyage 2027-01-04 08:00 to 2027-06-04 12:00 "MV Bayanihan Star"
call 20m                      # the shortest useful call; 15m if you leave this out

ship UTC+12                   # the ship's clock before any change
clock 2027-01-16 00:00 -24h   # when the clock gets to this time, it's moved by this much
clock 2027-01-17 02:00 +1h    # list the changes in the order that they're made

watch daily 00:00-04:00 until 2027-03-06
watch daily 04:00-08:00 from 2027-03-07
sleep daily 21:00-23:30
duty mon-wed,sat 22:00-06:00 "Engine room"
signal daily 17:00-22:00
signal 2027-01-15 09:00 2nd to 2027-01-15 11:00 2nd "Passing an island"
signal 2027-02-01 03:10 UTC to 2027-02-01 03:50 UTC

person Asia/Manila "Ana"      # a time zone's name, which follows summer time, or UTC+8
  birthday 02-11
  awake daily 06:00-21:30
  busy mon-fri 07:00-15:30 until 2027-03-31 "School"
```

Times above the first `person` are on the ship's clock, and those under a person are on theirs.
`watch`, `duty`, `sleep`, `signal`, `awake` and `busy` each take a weekly routine or one dated
period, and then perhaps a label in quotes. If the clock shows a dated time twice, write `1st` or
`2nd` after it. A mistake is reported with its line.

## What's proved

Once the plan's periods have been laid out in real minutes:
- In every minute of a window you're off duty and awake, there's signal, and everyone chosen is
  awake and not busy. Any call that meets that rule and is long enough lies inside one window.
- The viewer's windows are always those for the people and the length that are chosen now.
- `n` and `p` never skip a window, and the search for a birthday's call finds the nearest.

About the clocks:
- A clock change only relabels the real minutes that follow it. Looking up a time finds exactly the
  minutes that show it: none if it's skipped, and each one if it's repeated.
- Each turn of a routine duty is one unbroken span, with every minute in which the clock's hands are
  between its two times.

## What's only tested

Reading the plan and the time zones, telling the date line from a change of the hands, choosing the
days on which a routine is due, finding a birthday's day and going to its call, and all that's drawn.
Routines, and the whole way from a plan's text to its windows, are compared with models that live
through generated voyages and watch the clock.
