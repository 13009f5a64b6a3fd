import ./mistakes { mistake_in }

test "comments and blank lines are left out, and still counted" {
  expect split("\u{feff}# a \"plan\r\n\r\n  Duty a b \" Pump #2 \" # why\r\nsleep c # \"d\"") == [
    Line { number: 3, keyword: :duty, words: ["a", "b"], labels: ["Pump #2"] },
    Line { number: 4, keyword: :sleep, words: ["c"], labels: [] },
  ]
}

test "a promise may have several labels, and no other line may" {
  expect split(`Promise a "Ana #2"  " Ben ""Cora" # not "Dan"`)
    == [Line { number: 1, keyword: :promise, words: ["a"], labels: ["Ana #2", "Ben", "Cora"] }]
  expect mistake_in(`duty "Pump" "Valve"`) == "1: the label has to come last"
  expect mistake_in(`promise "Ana" and "Ben"`) == "1: the label has to come last"
  expect mistake_in(`promise "Ana" "Ben`) == "1: the label has no closing quote"
}

test "a line that can't be split is reported" {
  expect mistake_in("\nwach daily").starts_with("2: a line can't start with `wach`")
  expect mistake_in(`duty "Pump`) == "1: the label has no closing quote"
  expect mistake_in(`duty "Pump" daily`) == "1: the label has to come last"
  expect mistake_in(`duty " "`) == "1: the label is blank"
  expect mistake_in(`"Pump"`) == "1: a label can't stand alone"
}

test "words are taken in order, and none may be left over" {
  var line = copy split("call 7 to x")[0]
  expect not line.skip("to")
  expect line.read("a number", word => word.to_int()) == 7
  expect line.skip("to")
  expect line.read("a number", word => word.to_int()) fails Mistake {
    message: "expected a number, but found `x`",
    ..,
  }

  expect line.finish() fails Mistake { line: 1, .. }
}
