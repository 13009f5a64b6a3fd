import ./voyage { Availability, Period, Relative, Ship, Track }
import ./wall_clock { WallClock }

fn track(pairs: [(Int, Int)]) -> Track {
  Track.new(pairs.map(((start, end)) => Period { span: Span { start, end }, label: "" }))
}

fn relative(name: Str, awake: [(Int, Int)], busy: [(Int, Int)]) -> Relative {
  Relative {
    name,
    place: "UTC",
    clock: WallClock.new(0),
    availability: Availability.new(track(awake), track(busy)),
  }
}

// Signal runs past both ends of the voyage, in two periods that touch.
fn small_voyage() -> Voyage {
  Voyage {
    title: "",
    span: Span { start: 0, end: 100 },
    shortest_call: 1,
    ship: Ship {
      clock: WallClock.new(0),
      duty: track([(10, 20)]),
      sleep: track([(70, 80)]),
      signal: track([(45, 200), (-50, 45)]),
    },
    relatives: [relative("Ana", [(-50, 200)], [(25, 30)]), relative("Ben", [(40, 90)], [])],
    names: ["Ana", "Ben"],
  }
}

fn offered(names: [Text], shortest: Int) -> List<(Int, Int)> {
  windows(small_voyage(), Set.of(names), shortest).spans.map(span => (span.start, span.end))
}

test "only the chosen relatives have to be free" {
  expect offered(["Ana"], 1) == [(0, 10), (20, 25), (30, 70), (80, 100)]
  expect offered(["Ana", "Ben"], 1) == [(40, 70), (80, 90)]
}

test "there are no calls with nobody" { expect offered([], 1).is_empty() }

test "a window of exactly the shortest length is offered" {
  expect offered(["Ana", "Ben"], 10) == [(40, 70), (80, 90)]
  expect offered(["Ana", "Ben"], 11) == [(40, 70)]
}

test "next and previous leave the window that the cursor is in" {
  all = windows(small_voyage(), Set.of(["Ana"]), 1)
  expect next(all, 20)?.start == 30 and previous(all, 24)?.start == 0
  expect next(all, 80) is none and previous(all, 9) is none
}
