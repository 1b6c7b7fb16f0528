// Compares plans on a calendar of 200 days with a planner that walks it a day at a time. That's too
// long for a full search, and has room for long closures and for items that need dozens of visits.
import random
import visits { BookedOnUnavailableDay, Leeway, Plan, Visit, Window }
import ./model {
  Case, count_inside, days_of, expect_outdated_visits_refused, expect_right_members,
  expect_right_move,
}

const day_count = 200

// Goes forward through the calendar, and adds a visit only when some item can't wait any longer.
fn last_minute_days(case: Case) -> List<Int> {
  available = case.open_days()
  served = case.served_windows()
  due = served + served.flat_map(window => case.runs(window))
  var days = List<Int>()
  for at, today in available {
    later = available[at + 1..]
    can_wait = due.all(window => {
      not window.has(today)
        or count_inside(days, window) + count_inside(later, window) >= window.needs
    })

    if case.booked.has(today) or not can_wait { days.push(today) }
  }

  days
}

// The days that the visit could have, if the others stay where they are.
fn choices(case: Case, plan: Plan, visit: Visit) -> List<Int> {
  if case.booked.has(visit.day) { return [visit.day] }

  // The new day has to be in each member's window, and in each run that would have no other visit.
  var limits = List<Window>()
  for item in visit.members {
    others = days_of(item, plan, plan.visits.map(own => own.day)).filter(day => day != visit.day)
    limits.push(case.windows[item])
    limits.append(case.runs(case.windows[item]).filter(run => count_inside(others, run) == 0))
  }

  case.days().filter(day => {
    limits.all(window => count_inside([day], window) == 1)
      and not case.unavailable.has(day)
      and (day == visit.day or plan.visits.all(other => other.day != day))
  })
}

// Tries a random move of each visit in turn, on top of the moves that were allowed before it.
fn expect_right_moves(case: Case, plan: Plan, edit rng: random.Rng) {
  var moved = plan.visits.map(visit => visit.day)
  for at, visit in plan.visits {
    days = choices(case, plan, visit)
    expect case.days().filter(day => plan.can_move(visit, day)) == days
    expect visit.leeway == Leeway { earliest: days[0], latest: days[days.size - 1] }

    // One day is from the visit's own choices, and one is a little earlier, whatever is there.
    nearby = case.origin + max(visit.day - case.origin - rng.below(4), 0)
    for day in [days[rng.below(days.size)], nearby] {
      var proposed = moved
      proposed[at] = day
      is_allowed = case.allows(plan, proposed)
      expect plan.can_move_all(proposed) == is_allowed
      if is_allowed { moved = proposed }
    }
  }

  var served_days = List.filled(case.windows.size, Set<Int>())
  for at, visit in plan.visits {
    for item in visit.members { served_days[item].add(moved[at]) }
  }

  for item, window in case.windows {
    expect count_inside(served_days[item].keys(), window) == days_of(item, plan, moved).size
    expect case.serves(served_days[item].keys(), window) or not case.can_serve(window)
  }
}

// Asks for ten random moves, one after another. Half are to a day that the visit could have.
fn make_moves(case: Case, first: Plan, edit rng: random.Rng) -> Plan {
  if first.visits.is_empty() { return first }
  var plan = first
  for turn in 0..10 {
    at = rng.below(plan.visits.size)
    days = if turn % 2 == 0 { choices(case, plan, plan.visits[at]) } else { case.days() }
    plan = expect_right_move(case, plan, at, days[rng.below(days.size)])
  }

  plan
}

// Up to `run_count` runs of consecutive days, in no order, and with repeats where they overlap.
fn random_runs(edit rng: random.Rng, origin: Int, run_count: Size, longest: Size) -> List<Int> {
  var days = List<Int>()
  for _ in 0..rng.below(run_count + 1) {
    start = rng.below(day_count)
    for offset in start..min(start + 1 + rng.below(longest), day_count) {
      days.push(origin + offset)
    }
  }

  rng.shuffle(edit days)
  days
}

// One window in eight may need as many visits as it has days.
fn random_window(edit rng: random.Rng, origin: Int, has_intervals: Bool) -> Window {
  width = 1 + rng.below([5, 20, 60, day_count][rng.below(4)])
  first = origin + rng.below(day_count - width + 1)
  most = if rng.below(8) == 0 { width } else { 4 }
  needs = rng.below(most + 1)
  interval: Int? = if has_intervals and rng.below(2) == 0 { rng.below(width + 3) } else { none }
  Window { first, last: first + (width - 1), needs, interval }
}

fn expect_agreement(origin: Int, has_intervals: Bool, edit rng: random.Rng) {
  var case = Case {
    origin,
    day_count,
    windows: List.filled_by(rng.below(40), _ => random_window(edit rng, origin, has_intervals)),
    booked: random_runs(edit rng, origin, run_count: 8, longest: 3),
    unavailable: random_runs(edit rng, origin, run_count: 8, longest: 25),
  }

  if case.earliest_clash() is some(day) {
    expect visits.plan(case.windows, case.booked, case.unavailable) fails BookedOnUnavailableDay {
      day,
    }
  }

  // The rest needs a plan, so any bookings that clash are canceled.
  case.booked = case.booked.filter(day => not case.unavailable.has(day))
  plan = visits.plan(case.windows, case.booked, case.unavailable)
  expect plan.visits.map(visit => visit.day) == last_minute_days(case)
  expect_right_members(case, plan)
  expect_right_moves(case, plan, edit rng)

  moved = make_moves(case, plan, edit rng)
  expect_right_moves(case, moved, edit rng)
  expect_outdated_visits_refused(case, moved, plan)
  expect_outdated_visits_refused(case, plan, moved)
}

test "long plans agree with a walk through the calendar, around zero and at both ends of Int" {
  set_time_limit(120s)
  origin = each(-100, Int.min_value(), Int.max_value() - (day_count - 1))
  has_intervals = each(false, true)
  var rng = random.new(origin)
  for _ in 0..200 { expect_agreement(origin, has_intervals, edit rng) }
}

// The test above always tries the same plans. `stet test --for` keeps finding new ones for this.
test "a long plan from any seed agrees with a walk through the calendar" (
  seed: u64,
  has_intervals: Bool,
) {
  set_time_limit(120s)
  var rng = random.new(seed)
  expect_agreement(-100, has_intervals, edit rng)
}
