fn span(from: Int, to: Int) -> ClockSpan { ClockSpan { from: Reading(from), to: Reading(to) } }

test "clock spans that meet or overlap are joined, and others stay apart" {
  expect joined([span(8, 9), span(0, 4), span(4, 7), span(1, 2)]) == [span(0, 7), span(8, 9)]
  expect joined([]).is_empty()
}
