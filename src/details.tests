import ./plan
import ./times { utc }

// The ship is on UTC until its clock goes back on Sunday, in the middle of a call window.
const weekend = `
  voyage 2027-01-09 00:00 to 2027-01-11 00:00
  ship UTC
  clock 2027-01-10 02:00 -1h
  signal 2027-01-10 00:30 to 2027-01-10 01:30 2nd
  signal 2027-01-10 10:00 to 2027-01-10 11:00
  duty 2027-01-09 20:00 to 2027-01-10 00:15 "Bunkering"
  person Asia/Manila "Ana"
    awake daily 06:00-21:00
  person Asia/Manila "Ben"
    awake daily 06:00-23:00
    busy sat 08:00-12:00 "Choir"
  `

fn details_at(when: Str) -> List<Text> {
  app = App.new(plan.parse(weekend), utc(when))
  var lines: List<Text> = [headline(app).text]
  for line in clock_lines(app) { lines.push(line.map(run => run.text).join("")) }
  lines
}

test "a call has its real length, and its times on each clock" {
  expect details_at("01-10 01:00") == [
    "2h to call Ana and Ben, 1h 30m left",
    "Ship           Sun 10 Jan 00:30 to Sun 10 Jan 01:30 (2nd), clock -1h",
    "Manila         Sun 10 Jan 08:30 to 10:30",
  ]
}

test "between calls it says what's in the way, and how long the wait is" {
  expect details_at("01-09 21:00") == [
    "Next call in 3h 30m, with Ana and Ben",
    "Ship           Sat 9 Jan 21:00  Bunkering until Sun 10 Jan 00:15, no signal",
    "Manila         Sun 10 Jan 05:00  Ana: asleep, Ben: asleep",
  ]
  expect details_at("01-09 01:00")[2] == "Manila         Sat 9 Jan 09:00  Ana: free, Ben: Choir"
  expect details_at("01-10 12:00")[0] == "No more calls with Ana and Ben"
}
