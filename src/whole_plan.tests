// Reads made-up plans, and compares what the program makes of them with what was lived.
import ./app { App }
import ./birthdays
import ./calls
import ./lived_plan { LivedPlan, minute_of }
import ./plan
import ./spans { Minutes }
import ./voyage { Relative, Voyage }

fn pairs(minutes: Minutes) -> List<(Int, Int)> { minutes.spans.map(span => (span.start, span.end)) }

fn named(voyage: Voyage, name: Str) -> Relative {
  voyage.relatives.first_where(relative => relative.name == name) else panic("{name} is missing")
}

const companies: List<List<Text>> = [
  [],
  ["Ana"],
  ["Ben"],
  ["Cora"],
  ["Ana", "Ben"],
  ["Ben", "Cora"],
  ["Ana", "Ben", "Cora"],
]

fn check_periods_and_windows(lived: LivedPlan) {
  voyage = plan.parse(lived.text)
  expect (voyage.span.start, voyage.span.end) == (minute_of(lived.start), minute_of(lived.end))

  // Each track is compared too, since a wrong minute in one is often hidden by another.
  during = Minutes.of([voyage.span])
  ship = voyage.ship
  expect pairs(ship.duty.minutes.shared_with(during)) == lived.runs(tick => lived.duty[tick])
  expect pairs(ship.sleep.minutes.shared_with(during)) == lived.runs(tick => lived.sleep[tick])
  expect pairs(ship.signal.minutes.shared_with(during)) == lived.runs(tick => lived.signal[tick])
  for person in lived.people {
    own = named(voyage, person.name).availability
    expect pairs(own.awake.minutes.shared_with(during)) == lived.runs(tick => person.awake[tick])
    expect pairs(own.busy.minutes.shared_with(during)) == lived.runs(tick => person.busy[tick])
  }

  for names in companies {
    expect pairs(calls.windows(voyage, Set.of(names), voyage.shortest_call)) == lived.windows(names)
  }
}

test "a plan's periods and windows are those that are lived" (seed: u64) {
  check_periods_and_windows(lived_plan.make_up(seed))
}

// A quick run may give the test above only a few seeds.
test "so are those of fifty plans, which between them use all that a plan can say" {
  plans = List.filled_by(50, seed => lived_plan.make_up(u64(seed)))
  for lived in plans { check_periods_and_windows(lived) }
  for word in [
    " from ", " until ", " 1st", " 2nd", " UTC", " 24:00", "-24:00", "-1440m", "+1440m",
  ] {
    expect plans.any(lived => lived.text.contains(word))
  }

  expect plans.count(lived => not lived.windows(["Ana", "Ben", "Cora"]).is_empty()) > 25
}

type Position = Int where 0 <= it < 3
type Action = toggle(Position) | longer | shorter | next | previous | birthday(Position) | reload

test "the viewer goes to the calls that are lived" (seed: u64, actions: [Action; 12]) {
  var lived = lived_plan.make_up(seed)
  var app = App.new(plan.parse(lived.text), 0)
  var names = app.chosen_names(), cursor = minute_of(lived.start)
  for action in actions {
    match action {
      :toggle(position) => {
        name = copy app.voyage.relatives[position].name
        app.toggle(position)
        if names.find(name) is some(at) { _ = names.remove(at) } else { names.push(name) }
      }
      :longer => {
        app.ask_for_longer_calls()
        lived.shortest += 5
      }
      :shorter => {
        app.ask_for_shorter_calls()
        if lived.shortest > 5 { lived.shortest -= 5 }
      }
      :next => {
        app.go_to_next_call()
        cursor = lived.windows(names).first_where(window => window.0 > cursor)?.0 else cursor
      }
      :previous => {
        app.go_to_previous_call()
        cursor = lived.windows(names).last_where(window => window.1 <= cursor)?.0 else cursor
      }
      :birthday(position) => {
        person = lived.people[position]
        listed = birthdays.occasions(app.voyage.value, app.chosen, app.shortest_call)
        expect listed.map(each => each.day.start).is_sorted()
        theirs = listed.filter(each => each.name == person.name)
        expect theirs.size == lived.runs(tick => person.birthday[tick]).size
        occasion = theirs.first() else continue
        app.go_to_birthday_call(occasion)
        if lived.birthday_call(person, names + [person.name]) is some(minute) {
          names.push_unique(person.name)
          cursor = minute
        }
      }
      :reload => {
        lived = lived_plan.make_up(seed +% u64(cursor))
        app.replace_voyage(plan.parse(lived.text))
        cursor = cursor.clamp(minute_of(lived.start), minute_of(lived.end) - 1)
      }
    }

    expect app.chosen_names().sorted() == names.sorted()
    expect pairs(app.windows.value) == lived.windows(names) and app.cursor == cursor
  }
}
