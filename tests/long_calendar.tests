// Compares plans on a calendar of 200 days with a planner that walks it a day at a time. That's too
// long for a full search, and has room for long closures and for items that need dozens of visits.
import random
import visits { BookedOnUnavailableDay, Leeway, Plan, Visit, Window }
import ./cases { Case, count_inside, expect_right_members }

const day_count = 200

// Goes forward through the calendar, and adds a visit only when some item can't wait any longer.
fn last_minute_days(case: Case) -> List<Int> {
  available = case.days().filter(day => not case.unavailable.has(day))
  due = case.windows.map(window => Window { ..window, needs: case.visits_due(window) })
  var days = List<Int>()
  for at, today in available {
    later = available[at + 1..]
    can_wait =
      due.all(window => count_inside(days, window) + count_inside(later, window) >= window.needs)
    if case.booked.has(today) or not can_wait { days.push(today) }
  }

  days
}

// The days that the visit could have, if the others stay where they are.
fn choices(case: Case, plan: Plan, visit: Visit) -> List<Int> {
  if case.booked.has(visit.day) { return [visit.day] }
  case.days().filter(day => {
    visit.members.all(item => count_inside([day], case.windows[item]) == 1)
      and not case.unavailable.has(day)
      and (day == visit.day or plan.visits.all(other => other.day != day))
  })
}

// Tries a random move of each visit in turn, on top of the moves that were allowed before it.
fn expect_right_moves(case: Case, plan: Plan, edit rng: random.Rng) {
  var moved = plan.visits.map(visit => visit.day)
  for at, visit in plan.visits {
    days = choices(case, plan, visit)
    expect case.days().filter(day => plan.can_move(visit, day)) == days
    expect visit.leeway == Leeway { earliest: days[0], latest: days[days.size - 1] }

    // One day is from the visit's own choices, and one is a little earlier, whatever is there.
    nearby = case.origin + max(visit.day - case.origin - rng.below(4), 0)
    for day in [days[rng.below(days.size)], nearby] {
      var proposed = moved
      proposed[at] = day
      is_allowed = case.allows(plan, proposed)
      expect plan.can_move_all(proposed) == is_allowed
      if is_allowed { moved = proposed }
    }
  }

  var served_days = List.filled(case.windows.size, Set<Int>())
  for at, visit in plan.visits {
    for item in visit.members { served_days[item].add(moved[at]) }
  }

  for item, window in case.windows {
    expect count_inside(served_days[item].keys(), window) == case.visits_due(window)
  }
}

// Up to `run_count` runs of consecutive days, in no order, and with repeats where they overlap.
fn random_runs(edit rng: random.Rng, origin: Int, run_count: Size, longest: Size) -> List<Int> {
  var days = List<Int>()
  for _ in 0..rng.below(run_count + 1) {
    start = rng.below(day_count)
    for offset in start..min(start + 1 + rng.below(longest), day_count) {
      days.push(origin + offset)
    }
  }

  rng.shuffle(edit days)
  days
}

// One window in eight may need as many visits as it has days.
fn random_window(edit rng: random.Rng, origin: Int) -> Window {
  width = 1 + rng.below([5, 20, 60, day_count][rng.below(4)])
  first = origin + rng.below(day_count - width + 1)
  most = if rng.below(8) == 0 { width } else { 4 }
  Window { first, last: first + (width - 1), needs: rng.below(most + 1) }
}

fn expect_agreement(origin: Int, edit rng: random.Rng) {
  var case = Case {
    origin,
    day_count,
    windows: List.filled_by(rng.below(40), _ => random_window(edit rng, origin)),
    booked: random_runs(edit rng, origin, run_count: 8, longest: 3),
    unavailable: random_runs(edit rng, origin, run_count: 8, longest: 25),
  }

  if case.earliest_clash() is some(day) {
    expect visits.plan(case.windows, case.booked, case.unavailable) fails BookedOnUnavailableDay {
      day,
    }
  }

  // The rest needs a plan, so any bookings that clash are canceled.
  case.booked = case.booked.filter(day => not case.unavailable.has(day))
  plan = visits.plan(case.windows, case.booked, case.unavailable)
  expect plan.visits.map(visit => visit.day) == last_minute_days(case)
  expect_right_members(case, plan)
  expect_right_moves(case, plan, edit rng)
}

test "long plans agree with a walk through the calendar, around zero and at both ends of Int" {
  set_time_limit(120s)
  origin = each(-100, Int.min_value(), Int.max_value() - (day_count - 1))
  var rng = random.new(origin)
  for _ in 0..200 { expect_agreement(origin, edit rng) }
}

// The test above always tries the same plans. `stet test --for` keeps finding new ones for this.
test "a long plan from any seed agrees with a walk through the calendar" (seed: u64) {
  set_time_limit(120s)
  var rng = random.new(seed)
  expect_agreement(-100, edit rng)
}
