// A plan that the tests of reading add lines to, from line 5.
import ./mistakes { mistake_in }
import ./plan
import ./times { utc_text }
import ./voyage { Track, Voyage }

// Eastbound over the date line, so 12 January comes twice. 02:00 to 03:00 on the 14th is skipped.
pub const crossing = """
  voyage 2027-01-10 00:00 to 2027-01-16 00:00 "MV Test"
  ship UTC+12
  clock 2027-01-13 00:00 -24h
  clock 2027-01-14 02:00 +1h
  """

pub const ana = """
  person Asia/Manila "Ana"
    awake daily 06:00-21:00
  """

pub fn crossing_with(lines: Str) -> Voyage { plan.parse("{crossing}\n{lines}\n{ana}") }

pub fn mistake_after_crossing(lines: Str) -> Text { mistake_in("{crossing}\n{lines}\n{ana}") }

pub fn shown(periods: Track) -> List<Text> {
  periods.periods.map(
    period => "{period.label} {utc_text(period.span.start)} {period.span.length()}m"
  )
}
