// There are few minutes, so that generated spans often touch and overlap.
type SmallMinute = Int where 0 <= it <= 24

fn span(start: Int, end: Int) -> Span { Span { start, end } }

fn spans_from(pairs: [(SmallMinute, SmallMinute)]) -> List<Span> {
  pairs.filter_map(((start, end)) => Span.between(start, end))
}

test "spans that touch or overlap become one" {
  expect Minutes.of([span(8, 9), span(0, 4), span(4, 6), span(1, 2)]).spans
    == [span(0, 6), span(8, 9)]
  expect Minutes.of([]).spans.is_empty()
}

test "sets that only touch share nothing" {
  expect Minutes.of([span(0, 4)]).shared_with(Minutes.of([span(4, 8)])).spans.is_empty()
}

test "gaps stop at the ends of the whole" {
  expect Minutes.of([span(0, 3), span(5, 6), span(20, 30)]).gaps_in(span(2, 10)).spans
    == [span(3, 5), span(6, 10)]
}

test "counting agrees with looking at each minute" (
  pairs: List<(SmallMinute, SmallMinute)>,
  start: SmallMinute,
  extra: SmallMinute,
) {
  spans = spans_from(pairs)
  var count = 0
  for minute in start..=start + extra {
    if spans.any(each => each.start <= minute and minute < each.end) { count += 1 }
  }

  expect Minutes.of(spans).count_in(span(start, start + extra + 1)) == count
}
