// A whole voyage, with everything in it laid out in real minutes.
import time
import ./spans { Instant, Minutes, Span }
import ./wall_clock { WallClock }

pub data Period { span: Span, label: Text }

// The periods of one kind, such as all duties. They may overlap, and be in any order.
pub type Track {
  pub readonly periods: List<Period>,
  pub readonly minutes: Minutes,
  lines_outside: List<Int>,  // The plan's lines of this kind that have no minute in the voyage.
}
  claim every minute: Int { @minutes.has(minute) == @has(minute) }

pub spec fn Track.has(self, minute: Int) -> Bool {
  any period in @periods { period.span.start <= minute < period.span.end }
}

pub fn Track.new(take periods: List<Period>, take lines_outside: List<Int> = []) -> Track {
  claim result.periods == old periods

  minutes = Minutes.of(periods.map(period => period.span))
  Track { periods, minutes, lines_outside }
}

// Of the periods that are under way, returns the one that ends last.
pub fn Track.period_at(self, minute: Instant) -> Period? {
  @periods.filter(period => period.span.has(minute)).max_by(period => period.span.end)
}

// A relative's waking hours, and what takes some of them up.
pub type Availability {
  pub readonly awake: Track,
  pub readonly busy: Track,
  pub readonly free: Minutes,
}
  claim every minute: Int {
    @free.has(minute) == (@awake.has(minute) and not @busy.has(minute))
  }

pub fn Availability.new(take awake: Track, take busy: Track) -> Availability {
  free = awake.minutes.without(busy.minutes)
  Availability { awake, busy, free }
}

// 2000 was a leap year, so 29 February is allowed.
pub data Birthday { month: time.Month, day: time.Day } where day <= time.days_in_month(2000, month)

pub data Relative {
  name: Text,
  place: Text,  // During the voyage, those with the same place have the same clock.
  clock: WallClock,
  availability: Availability,
  birthday: Birthday? = none,
}

// Asia/Ho_Chi_Minh is shown as Ho Chi Minh.
pub fn Relative.place_name(self) -> Text { (@place.cut_last('/').1 else @place).replace("_", " ") }

pub data Place { name: Text, clock: WallClock, relatives: List<Size> }

pub data Ship {
  clock: WallClock,
  duty: Track,
  sleep: Track,
  signal: Track,
  clock_lines_outside: List<Int> = [],  // Those whose change is made before the voyage or after it.
}

// A call that's been promised. `line` is where the plan has it, and `people` are in that line's
// order.
pub data Promise { line: Int, span: Span, people: Set<Text> }

pub data Voyage {
  title: Text,
  span: Span,
  shortest_call: Int,
  ship: Ship,
  relatives: List<Relative>,
  names: List<Text>,             // The relatives' names, in the order of their `person` lines.
  promises: List<Promise> = [],  // In time order. No two share a minute.
}

// Returns the numbers of the plan's lines that aren't during the voyage, in order.
pub fn Voyage.lines_outside(self) -> List<Int> {
  aboard = @ship.duty.lines_outside + @ship.sleep.lines_outside + @ship.signal.lines_outside
  at_home = @relatives.flat_map(relative => {
    relative.availability.awake.lines_outside + relative.availability.busy.lines_outside
  })

  (@ship.clock_lines_outside + aboard + at_home).sorted()
}

// Returns each place once, in the plan's order, with the positions of the relatives who are there.
pub fn Voyage.places(self) -> List<Place> {
  var places = Map<Text, Place>()
  for position, relative in @relatives {
    edit place = places.get_or_insert_by(relative.place, () => Place {
      name: relative.place_name(),
      clock: relative.clock,
      relatives: [],
    })

    place.relatives.push(position)
  }

  places.values()
}
