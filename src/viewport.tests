const five_months = Span { start: 7, end: 150 * day }

test "each level shows more than the one before, from an hour to the whole voyage" {
  columns = each(30, 66, 67, 110)
  steps = Zoom.all.map(zoom => Viewport.new(five_months, 70 * day, zoom, columns).step)
  for level in 1..steps.size { expect steps[level - 1] < steps[level] }
}

test "the cursor is in the middle, but for near the ends" {
  expect Viewport.new(five_months, 70 * day, :evening, 60).column_of(70 * day) == 30
  expect Viewport.new(five_months, 7, :evening, 60).column_of(7) == 0
  expect Viewport.new(five_months, 150 * day - 1, :evening, 60).column_of(150 * day - 1) == 59
}

test "zooming stops at either end, and skips levels that are longer than the voyage" {
  expect Zoom.one_hour.closer(five_months) == :one_hour
  expect Zoom.whole_voyage.wider(five_months) == :whole_voyage
  expect Zoom.whole_voyage.closer(Span { start: 0, end: 5 * day }) == :three_days
  expect Zoom.three_days.wider(Span { start: 0, end: 5 * day }) == :whole_voyage
}

test "the columns share out the visible minutes" (length: u16, at: u16, zoom: Zoom, width: u8) {
  voyage = Span { start: 7, end: 8 + Int(length) }
  viewport = Viewport.new(voyage, 7 + Int(at) % voyage.length(), zoom, Int(width) + 1)
  var next = viewport.visible().start
  for column in 0..viewport.columns {
    minutes = viewport.minutes_in(column) else continue
    expect minutes.start == next and viewport.column_of(minutes.end - 1) == column
    next = minutes.end
  }

  expect next == viewport.visible().end
}
