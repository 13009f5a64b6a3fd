import ./family_plan { promise, with_lines }
import ./plan
import ./times { utc }

fn sent(name: Str, text: Str, now: Str = "03-01 00:00") -> List<Text> {
  voyage = plan.parse(text)
  reader = voyage.relatives.first_where(relative => relative.name == name) else panic("who's that?")
  write(voyage, reader, utc(now)).lines().map(line => Text(line))
}

test "each relative is sent her own promises, and the days with no signal" {
  text = with_lines([
    promise("03-24 22:00", "03-24 22:30", ["Maria", "Ana"]),
    promise("03-25 07:30", "03-25 08:00", ["Maria", "Ana"]),
  ])

  expect sent("Maria", text) == [
    "Calls for Maria, in Manila time",
    "Call: Thu 25 Mar 06:00 to 06:30, with Ana",
    "Call: Thu 25 Mar 15:30 to 16:00, with Ana",
    "No signal: Mon 29 Mar 16:00 to Fri 2 Apr 20:00",
  ]
  expect sent("Liza", text) == [
    "Calls for Liza, in London time",
    "No calls are promised yet.",
    "No signal: Mon 29 Mar 09:00 to Fri 2 Apr 13:00",
  ]
}

const with_liza = promise("03-28 04:00", "03-28 04:30", ["Maria", "Liza"])

test "a message's times follow the reader's summer time" {
  expect sent("Liza", with_lines([with_liza, promise("03-27 04:00", "03-27 04:10", ["Liza"])])) == [
    "Calls for Liza, in London time",
    "Call: Sat 27 Mar 04:00 to 04:10",
    "Call: Sun 28 Mar 05:00 to 05:30, with Maria",
    "No signal: Mon 29 Mar 09:00 to Fri 2 Apr 13:00",
  ]
}

test "a promise that's months outside the voyage is sent in the reader's summer time" {
  text = with_lines([promise("10-31 00:30", "10-31 01:30", ["Ana", "Liza", "Maria"])])
  expect sent("Liza", text)[2]
    == "Can't call: Sun 31 Oct 01:30 (1st) to Sun 31 Oct 01:30 (2nd), clock -1h, with Ana and Maria"
}

test "a promise that the ship's schedule breaks is sent at the same time, as one that I can't make" {
  text = with_lines([with_liza]).replace("watch", "clock 2027-03-27 02:00 -1h\nwatch")
  expect sent("Maria", text)[1] == "Can't call: Sun 28 Mar 12:00 to 12:30, with Liza"
}

test "a message leaves out what's over, and has the whole of what's under way" {
  text = with_lines([promise("03-25 01:45", "03-25 02:15", ["Maria"])])
  expect sent("Maria", text, "03-25 02:14")[1] == "Can't call: Thu 25 Mar 09:45 to 10:15"
  expect sent("Maria", text, "03-25 02:15")[1] == "No calls are promised yet."
  expect sent("Maria", text, "04-02 11:59")[2..]
    == ["No signal: Mon 29 Mar 16:00 to Fri 2 Apr 20:00"]
  expect sent("Maria", text, "04-02 12:00")[1..] == ["No calls are promised yet."]
}

test "a message's lines go by their starts, with a promise first in a tie" {
  text = with_lines([
    promise("03-29 08:01", "03-29 08:02", ["Ana"]),
    promise("03-29 08:00", "03-29 08:01", ["Ana"]),
  ])

  expect sent("Ana", text)[1..] == [
    "Can't call: Mon 29 Mar 16:00 to 16:01",
    "No signal: Mon 29 Mar 16:00 to Fri 2 Apr 20:00",
    "Can't call: Mon 29 Mar 16:01 to 16:02",
  ]
}

test "a silence is sent if it has 48 real hours, even if the ship's clock shows only 24" {
  until = "signal 2027-03-20 00:00 to 2027-03-26 00:00 1st"
  (from, silences) = each(("2027-03-27 00:00", 1), ("2027-03-26 23:59 2nd", 0))
  text = family_plan.text.replace("signal", "{until}\nsignal {from} to 2027-04-05 00:00 #")
  expect sent("Ana", text).count(line => line.starts_with("No signal")) == silences
}
