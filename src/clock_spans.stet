// Stretches of a clock's face, such as Monday 22:00 to Tuesday 06:00. They aren't real time until a
// WallClock says when it shows them.
import ./wall_clock { Reading }

// The readings from `from` up to `to`, which isn't one of them.
pub data ClockSpan { from: Reading, to: Reading } where from < to

pub spec fn covers_reading(spans: [ClockSpan], reading: Int) -> Bool {
  any span in spans { Int(span.from) <= reading < Int(span.to) }
}

// The spans are in order, with at least a reading between one and the next.
pub spec fn are_apart(spans: [ClockSpan]) -> Bool {
  every i in 0..spans.size {
    every j in i + 1..spans.size { spans[i].to < spans[j].from }
  }
}

// Makes one span of those that meet or overlap. They may be in any order.
pub fn joined(spans: [ClockSpan]) -> List<ClockSpan> {
  claim are_apart(result)
  claim every reading: Int {
    covers_reading(result, reading) == covers_reading(spans, reading)
  }

  sorted = spans.sorted_by(span => span.from)
  var runs = List<ClockSpan>()
  for done, span in sorted {
    invariant every reading: Int {
      covers_reading(runs, reading) == covers_reading(sorted[..done], reading)
    }

    add_last(edit runs, span)
  }

  runs
}

fn add_last(edit runs: List<ClockSpan>, span: ClockSpan) {
  proved require are_apart(runs) and every earlier in runs { earlier.from <= span.from }
  claim are_apart(runs) and every earlier in runs { earlier.from <= span.from }
  claim every reading: Int {
    covers_reading(runs, reading)
      == (covers_reading(old runs, reading) or Int(span.from) <= reading < Int(span.to))
  }

  if runs.last() is some(last) and span.from <= last.to {
    runs[runs.size - 1] = ClockSpan { from: last.from, to: max(last.to, span.to) }
  } else {
    runs.push(span)
  }
}
