// The plan of 12 lines that the tests of promises add to. The ship has two Fridays, London's summer
// time begins on the 28th, and there's no signal after that day.

pub const text = """
  voyage 2027-03-25 00:00 to 2027-04-02 00:00
  call 30m
  ship UTC+12
  clock 2027-03-27 00:00 -24h
  watch daily 12:00-16:00
  signal daily 10:00-20:00 until 2027-03-28
  person Asia/Manila "Maria"
  awake daily 06:00-22:00
  person Asia/Manila "Ana"
  awake daily 06:00-21:00
  person Europe/London "Liza"
  awake daily 00:00-24:00

  """

pub fn with_lines(lines: [Text]) -> Text { text + lines.map(line => "{line}\n").join("") }

// The times are in UTC in 2027, as in 03-28 04:00.
pub fn promise(from: Str, to: Str, names: [Text]) -> Text {
  "promise 2027-{from} UTC to 2027-{to} UTC{names.map(name => " \"{name}\"").join("")}"
}
