import ./spans { Span }
import ./wall_clock { Reading, day, hour }

// The call lasts an hour, from this many minutes after the birthday starts.
fn birthday_text(start: Int?) -> Text {
  call = start.map(minute => Span { start: minute, end: minute + hour })
  birthday_call_text(Occasion {
    name: "Ana",
    date: Reading(0),
    day: Span { start: 0, end: day },
    call,
  })
}

test birthday_text {
  none    => "no call on this voyage"
  -61     => "1h call, 1m before the day"
  -60     => "1h call, just before the day"
  -59     => "1h call, on the day"
  day - 1 => "1h call, on the day"
  day     => "1h call, just after the day"
  day + 1 => "1h call, 1m after the day"
}
