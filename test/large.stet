// Plans inputs of a million windows or days, in the shapes that would make a simpler planner take
// quadratic time, makes a move in each plan, and checks each answer and how long it took.
import random
import visits { Closure, ItemTooLarge, Plan, Window }

const size = 1_000_000

// Each step takes about a second. This leaves room for a slow machine, but not for quadratic time.
const time_limit = 20s

fn expect_in_time(step: Str, elapsed: Duration) {
  Console.print("{step} in {elapsed.ms()} ms")
  if elapsed > time_limit { panic("{step}, but in more than {time_limit}") }
}

// Whether it's too long to go without a visit from `start` until just before `end`.
fn is_overdue(window: Window, start: i128, end: i128) -> Bool {
  window.interval is some(interval) and end - start >= interval
}

// Returns the number of added visits, after checking that the plan serves every item.
fn run(name: Str, windows: [Window], booked: [Int] = [], unavailable: [Int] = []) -> Size {
  start = Clock.monotonic()
  plan = visits.plan(windows, booked, unavailable)
  planning_time = Clock.monotonic() - start
  expect_in_time("{name}: {plan.added_count()} visits added", planning_time)
  check_plan(name, plan, windows, unavailable)

  moved = make_move(name, plan, planning_time)
  check_plan("{name}, after a move", moved, windows, unavailable)
  plan.added_count()
}

// Moves the visit that can go furthest. If none can go anywhere, one is moved to its own day.
fn make_move(name: Str, plan: Plan, planning_time: Duration) -> Plan {
  visit = plan.visits.max_by(own => i128(own.day) - own.leeway.earliest) else panic("no visits")
  day = visit.leeway.earliest
  start = Clock.monotonic()
  moved = plan.move(visit, day)
  elapsed = Clock.monotonic() - start
  expect_in_time("{name}: day {visit.day} moved to {day}", elapsed)

  // The extra seconds allow for a busy machine.
  if elapsed > planning_time * 2 + 2s { panic("{name}: the move took far longer than the plan") }
  if not moved.visits.any(own => own.day == day and own.members == visit.members) {
    panic("{name}: the visit isn't on day {day}")
  }

  moved
}

fn check_plan(name: Str, plan: Plan, windows: [Window], unavailable: [Int]) {
  closed = Set.of(unavailable)
  var received = List.filled(windows.size, 0)
  var first_unseen = windows.map(window => i128(window.first))
  for visit in plan.visits {
    if closed.has(visit.day) { panic("{name}: day {visit.day} is unavailable") }
    for item in visit.members {
      if not windows[item].has(visit.day) { panic("{name}: item {item} is served out of time") }
      if is_overdue(windows[item], first_unseen[item], visit.day) {
        panic("{name}: item {item} is overdue on day {visit.day}")
      }

      received[item] += 1
      first_unseen[item] = i128(visit.day) + 1
    }
  }

  for item, window in windows {
    if is_overdue(window, first_unseen[item], i128(window.last) + 1) {
      panic("{name}: item {item} is overdue at the end")
    }

    if received[item] < window.needs
        or (received[item] > window.needs and window.interval is none) {
      panic("{name}: item {item} has {received[item]} visits")
    }
  }

  check_moves(name, plan)
}

// Asks about every visit, which would take quadratic time if each had to be looked for in turn.
fn check_moves(name: Str, plan: Plan) {
  start = Clock.monotonic()
  for visit in plan.visits {
    if not plan.can_move(visit, visit.leeway.earliest) {
      panic("{name}: the visit on day {visit.day} can't use its leeway")
    }
  }

  if not plan.can_move_all(plan.visits.map(visit => visit.day)) {
    panic("{name}: the visits can't all stay")
  }

  expect_in_time("{name}: moves checked", Clock.monotonic() - start)
}

fn expect_added(count: Size, expected: Size) {
  if count != expected { panic("{count} visits were added, and not {expected}") }
}

// Every window holds all the weekends, and only then the closure that leaves it unserved.
fn find_late_closure(weekends: [Int]) {
  closure = Closure { first: size * 2, last: size * 3 }
  unavailable = weekends + List.filled_by(size + 1, n => closure.first + n)
  windows = List.filled_by(size, n => Window { first: -n, last: size * 4, interval: max(n, 3) })

  start = Clock.monotonic()
  plan = visits.plan(windows, unavailable: unavailable)
  expect_in_time("a late closure: {plan.unserved.size} items unserved", Clock.monotonic() - start)
  expect_added(plan.added_count(), 0)

  if plan.unserved.count(entry => entry.closure == closure) != size { panic("a closure is wrong") }
}

// One more day would make it too large. It has ten times the others' visits, so it isn't timed.
fn plan_largest_item() {
  plan = visits.plan([Window { first: 1, last: 100_000_009, interval: 10 }])
  expect_added(plan.added_count(), 10_000_000)
  for at, visit in plan.visits {
    if visit.day != (at + 1) * 10 or visit.members != [0] { panic("visit {at} is wrong") }
  }
}

// The item that's too large comes after others that would fill memory between them.
fn find_late_item_too_large() {
  var windows = List.filled(size, Window { first: 1, last: 10_000_000, interval: 1 })
  windows.push(Window { first: 0, last: Int.max_value(), interval: 91 })

  start = Clock.monotonic()
  _ = visits.plan(windows) catch ItemTooLarge(large) {
    expect_in_time("{large}", Clock.monotonic() - start)
    if large.item != size { panic("the wrong item is too large") }
    return
  }

  panic("no item is too large")
}

fn main() {
  var rng = random.new(1)
  scattered = List.filled_by(size, _ => {
    first = rng.below(size)
    Window { first, last: first + 10 + rng.below(60), needs: 1 + rng.below(4) }
  })

  weekends = List.filled_by(size, day => day).filter(day => day % 7 >= 5)
  _ = run("scattered windows", scattered, List.filled_by(size / 70, n => n * 70), weekends)

  // Every window starts in one long closure, or ends in it.
  closure = List.filled_by(size, day => day)
  around = List.filled_by(size, n => if n % 2 == 0 {
    Window { first: n, last: size + 1 }
  } else {
    Window { first: -5, last: n }
  })

  expect_added(run("a long closure", around, unavailable: closure), 2)

  // The last window has to fill the gaps between all the visits before it.
  var combed = List.filled_by(size / 2, n => Window { first: n * 2, last: n * 2 })
  combed.push(Window { first: Int.min_value(), last: size, needs: size })
  expect_added(run("one item with many visits", combed), size)

  // Each leeway starts at the far end of a long run of bookings.
  daily = [Window { first: 0, last: Int.max_value(), needs: size * 2 }]
  expect_added(run("many bookings", daily, booked: closure), size)

  // Every booking has to be looked for among as many closed days.
  pairs = List.filled_by(size / 2, n => Window { first: n * 2, last: n * 2 + 1 })
  even_days = closure.filter(day => day % 2 == 0)
  odd_days = closure.filter(day => day % 2 == 1)
  expect_added(run("bookings between closures", pairs, even_days, odd_days), 0)

  paced = scattered[..size / 4].map(window => Window { ..window, interval: 3 + rng.below(30) })
  _ = run("scattered intervals", paced, List.filled_by(size / 70, n => n * 70), weekends)

  every_other_day = [Window { first: 1, last: size * 2, interval: 2 }]
  expect_added(run("a short interval", every_other_day), size)

  // Every item is a member of the visit that moves, and has an interval to keep.
  crowd = List.filled(size / 4, Window { first: 1, last: 40, needs: 4, interval: 12 })
  expect_added(run("one visit with many members", crowd), 4)

  // Each item joins two or three of the bookings in its window, and mustn't walk past the rest.
  long = List.filled_by(size, n => Window { first: 0, last: size - 1, interval: size / 3 + n / 9 })
  expect_added(run("long intervals among many bookings", long, booked: closure), 0)

  wide = List.filled_by(size, n => {
    Window { first: Int.min_value() + n, last: Int.max_value() - n, interval: 5 << 60 }
  })

  expect_added(run("the widest windows", wide), 3)
  find_late_closure(weekends)
  plan_largest_item()
  find_late_item_too_large()
}
