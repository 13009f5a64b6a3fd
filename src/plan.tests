import ./calls
import ./crossing_plan { crossing_with, mistake_after_crossing }
import ./lived_plan
import ./mistakes { mistake_in, with_line_replaced }
import ./steady_plan
import ./times { utc_text }
import ./wall_clock { day, hour }

test "the voyage lasts as long as it's lived" {
  voyage = crossing_with("")
  expect voyage.title == "MV Test" and voyage.shortest_call == 15
  expect utc_text(voyage.span.start) == "01-09 12:00" and voyage.span.length() == 7 * day - hour
  expect crossing_with("call 1h5m").shortest_call == 65
}

test "mistakes are reported with their line" {
  expect mistake_in("") == "0: the plan has no `ship` line"
  expect mistake_in("ship UTC") == "0: the plan has no `voyage` line"
  for (line, message) in [
    ("ship UTC", "there's already a `ship` line, at line 2"),
    ("call 20", "expected a length such as 20m or 1h30m, but found `20`"),
    (`call 20m "Short"`, "a `call` line takes no label"),
    ("clock 2027-01-14 03:00 +1h", "the change before this one leaves the clock at or past"),
    ("clock 2027-01-15 00:00 -24h", "this puts the clock more than a day from UTC"),
    ("clock 2027-01-15 00:00 +2000000h", "this puts the clock more than a day from UTC"),
    ("duty 2027-01-15 10:00 to 2027-01-15 10:00", "this has to end after it starts"),
    ("duty 2027-01-15 10:00 2nd to 2027-01-15 11:00", "expected `to`, but found `2nd`"),
    ("duty 2027-01-15 10:00 UTC", "expected `to`, but found nothing"),
    ("duty 2027-02-30 10:00 to 2027-03-01 11:00", "expected days such as daily"),
    ("watch daily", "expected hours such as 22:00-06:00 or 00:00-24:00, but found nothing"),
    ("watch daily 08:00-12:00 untill 2027-01-15", "expected a label in quotes or the end"),
    ("watch daily 08:00-12:00 from 2027-01-15 until 2027-01-14", "the `until` date is before"),
  ] {
    expect mistake_after_crossing(line).starts_with("5: {message}")
  }
}

test "of two mistakes, one in the ship's clock is reported first" {
  call = (2, "call soon")
  expect mistake_in(steady_plan.replacing([call, (5, "clock 2037-03-25 02:00 1h")]))
    .starts_with("5: ")
  expect mistake_in(steady_plan.replacing([call, (4, "watch daily noon")])).starts_with("2: ")
}

test "the sample is a plan, whose repeated and skipped dates cancel out" {
  voyage = parse(sample)
  expect voyage.span.length() == 151 * day + 4 * hour
  expect voyage.relatives.map(each => each.name) == ["Maria", "Ana", "Miguel", "Ate Liza"]
}

test "a plan with one word out of place is read or refused, and never panics" (to: u8, from: u8) {
  text = `
    voyage 2027-01-10 00:00 to 2027-01-16 00:00 "MV" ; ship UTC+12 ; call 20m ;
    clock 2027-01-13 00:00 -24h ; watch mon-fri 22:00-06:00 from 1973-01-01 until 9998-12-31 ;
    signal 2027-01-12 10:00 2nd to 2027-01-14 24:00 ;
    sleep 2027-01-12 10:00 UTC to 2027-01-14 24:00 UTC ;
    person UTC-24 "Ana" ; birthday 02-29 ; awake daily 00:00-24:00
    `
  var words = text.words().list()
  expect mistake_in(words.join(" ").replace(";", "\n")) == "none"

  // The voyage's own dates stay, since a voyage of thousands of years is slow to lay out.
  words[6 + to % (words.size - 6)] = words[from % words.size]
  _ = mistake_in(words.join(" ").replace(";", "\n"))
}

// Has every kind of line, and every word that may be left out.
const every_kind_of_line = `
  voyage 2027-01-10 00:00 UTC to 2027-01-16 00:00 UTC "MV"
  call 20m
  ship UTC+12
  clock 2027-01-13 00:00 -24h
  watch mon-fri 22:00-06:00 from 2027-01-11 until 2027-01-14 "Bridge"
  duty 2027-01-11 10:00 to 2027-01-11 12:00
  sleep daily 08:00-14:00
  signal 2027-01-12 10:00 1st to 2027-01-12 24:00 2nd
  person Asia/Manila "Ana"
  birthday 02-11
  promise 2027-01-11 10:00 UTC to 2027-01-11 10:30 UTC "Ana"
  awake daily 06:00-21:00
  busy sat,sun 09:00-10:00 until 2027-01-14
  `

test "a stray or misspelled word is reported with its line, wherever it is" {
  lines = every_kind_of_line.lines().map(line => Text(line))
  expect mistake_in(lines.join("\n")) == "none"
  for index, line in lines {
    words = line.words().map(word => Text(word))
    for at, word in words {
      for slip in ["x {word}", "{word} x", "x{word}", "{word}x"] {
        var plan = copy lines, slipped = copy words
        slipped[at] = slip
        plan[index] = slipped.join(" ")
        expect (plan[index], mistake_in(plan.join("\n")).cut(':').0) == (plan[index], "{index + 1}")
      }
    }
  }
}

test "no line that's pasted twice changes a call without a word" (seed: u64) {
  lived = lived_plan.make_up(seed)
  lines = lived.text.lines()
  for index, line in lines {
    if line.starts_with("clock") {
      refusal = "this change is already made at line {index + 1}"
      expect mistake_in(with_line_replaced(lines, index, "{line}\n{line}"))
        == "{index + 2}: {refusal}"
      expect mistake_in(with_line_replaced(lines, index, "{line}\nsleep daily 01:00-02:00\n{line}"))
        == "{index + 3}: {refusal}"
      continue
    }

    voyage = parse((lines[..index + 1] + lines[index..]).join("\n")) catch _ { continue }
    for person in lived.people {
      windows = calls.windows(voyage, Set.of([person.name]), voyage.shortest_call)
      expect windows.spans.map(span => (span.start, span.end)) == lived.windows([person.name])
    }
  }
}
