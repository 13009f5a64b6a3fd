import ./family_plan
import ./mistakes { mistake_in }
import ./plan
import ./times { utc_text }

fn promises_in(text: Str) -> List<Text> {
  plan.parse(text).promises.map(
    each => "{each.line}: {utc_text(each.span.start)} {each.span.length()}m {each.people.keys().join("+")}"
  )
}

test "a promise may stand anywhere, and they're kept in time order" {
  var lines = family_plan.text.lines().map(line => Text(line))
  at = each(0..=12)
  lines.insert(at, family_plan.promise("03-28 04:00", "03-28 04:30", ["Liza", "Maria"]))
  lines.push(family_plan.promise("03-27 23:50", "03-27 24:00", ["Ana"]))
  text = lines.join("\n")
  expect promises_in(text) == ["14: 03-27 23:50 10m Ana", "{at + 1}: 03-28 04:00 30m Liza+Maria"]
  expect plan.parse(text).relatives == plan.parse(family_plan.text).relatives
}

fn mistake_in_promises(lines: [Text]) -> Text { mistake_in(family_plan.with_lines(lines)) }

test "a promise has to be in UTC, and end after it starts" {
  (from, to) = each(("", ""), (" UTC", ""), ("", " UTC"))
  expect mistake_in_promises(["promise 2027-03-25 10:00{from} to 2027-03-25 10:30{to} \"Maria\""])
    == "13: a promise has to be in UTC, with `UTC` after both ends"
  expect mistake_in_promises([
    family_plan.promise("03-28 04:00", each("03-28 04:00", "03-28 03:59"), ["Ana"]),
  ]) == "13: this has to end after it starts"
}

test "a promise names people in the plan, each once" {
  (names, message): (List<Text>, Str) = each(
    ([], "expected a name in quotes, but found nothing"),
    (["Marie"], "there's no person called Marie"),
    (["Ana", "Ana"], "Ana is named twice"),
  )

  expect mistake_in_promises([family_plan.promise("03-28 04:00", "03-28 04:30", names)])
    == "13: {message}"
}

test "promises may touch, but not share a minute" {
  first = family_plan.promise("03-28 04:00", "03-28 04:30", ["Maria", "Liza"])
  second = family_plan.promise("03-28 04:29", "03-28 05:00", ["Ana"])
  far_off = family_plan.promise("03-29 04:00", "03-29 04:30", ["Ana"])
  expect mistake_in_promises([first, second]) == "14: this overlaps the promise at line 13"
  expect mistake_in_promises([second, far_off, first]) == "15: this overlaps the promise at line 13"
  expect mistake_in_promises([first, first]) == "14: this overlaps the promise at line 13"
  expect mistake_in_promises([first, second.replace("04:29", "04:30")]) == "none"
}
