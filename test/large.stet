// Plans inputs of a million windows or days, in the shapes that would make a simpler planner take
// quadratic time, and checks each answer and how long it took.
import random
import visits { Plan, Window }

const size = 1_000_000

// Each step takes under a second. This leaves room for a slow machine, but not for quadratic time.
const time_limit = 20s

fn expect_in_time(step: Str, elapsed: Duration) {
  Console.print("{step} in {elapsed.ms()} ms")
  if elapsed > time_limit { panic("{step}, but in more than {time_limit}") }
}

// Returns the number of added visits, after checking that the plan serves every item.
fn run(name: Str, windows: [Window], booked: [Int] = [], unavailable: [Int] = []) -> Size {
  start = Clock.monotonic()
  plan = visits.plan(windows, booked, unavailable)
  expect_in_time("{name}: {plan.added_count()} visits added", Clock.monotonic() - start)

  closed = Set.of(unavailable)
  var received = List.filled(windows.size, 0)
  for visit in plan.visits {
    if closed.has(visit.day) { panic("{name}: day {visit.day} is unavailable") }
    for item in visit.members {
      if not windows[item].has(visit.day) { panic("{name}: item {item} is served out of time") }
      received[item] += 1
    }
  }

  if received != windows.map(window => Int(window.needs)) { panic("{name}: an item lacks visits") }
  check_moves(name, plan)
  plan.added_count()
}

// Asks about every visit, which would take quadratic time if each had to be looked for in turn.
fn check_moves(name: Str, plan: Plan) {
  start = Clock.monotonic()
  for visit in plan.visits {
    if not plan.can_move(visit, visit.leeway.earliest) {
      panic("{name}: the visit on day {visit.day} can't use its leeway")
    }
  }

  if not plan.can_move_all(plan.visits.map(visit => visit.day)) {
    panic("{name}: the visits can't all stay")
  }

  expect_in_time("{name}: moves checked", Clock.monotonic() - start)
}

fn expect_added(count: Size, expected: Size) {
  if count != expected { panic("{count} visits were added, and not {expected}") }
}

fn main() {
  var rng = random.new(1)
  scattered = List.filled_by(size, _ => {
    first = rng.below(size)
    Window { first, last: first + 10 + rng.below(60), needs: 1 + rng.below(4) }
  })

  weekends = List.filled_by(size, day => day).filter(day => day % 7 >= 5)
  _ = run("scattered windows", scattered, List.filled_by(size / 70, n => n * 70), weekends)

  // Every window starts in one long closure, or ends in it.
  closure = List.filled_by(size, day => day)
  around = List.filled_by(size, n => if n % 2 == 0 {
    Window { first: n, last: size + 1 }
  } else {
    Window { first: -5, last: n }
  })

  expect_added(run("a long closure", around, unavailable: closure), 2)

  // The last window has to fill the gaps between all the visits before it.
  var combed = List.filled_by(size / 2, n => Window { first: n * 2, last: n * 2 })
  combed.push(Window { first: Int.min_value(), last: size, needs: size })
  expect_added(run("one item with many visits", combed), size)

  // Each leeway starts at the far end of a long run of bookings.
  daily = [Window { first: 0, last: Int.max_value(), needs: size * 2 }]
  expect_added(run("many bookings", daily, booked: closure), size)

  // Every booking has to be looked for among as many closed days.
  pairs = List.filled_by(size / 2, n => Window { first: n * 2, last: n * 2 + 1 })
  even_days = closure.filter(day => day % 2 == 0)
  odd_days = closure.filter(day => day % 2 == 1)
  expect_added(run("bookings between closures", pairs, even_days, odd_days), 0)
}
