// Compares plans on a calendar of eight days with a search through every set of days.
import random
import visits { BookedOnUnavailableDay, Leeway, Plan, Window }
import ./model {
  Case, count_inside, days_of, expect_outdated_visits_refused, expect_right_members,
  expect_right_move,
}

const day_count = 8

// Every set of visit days that keeps the bookings, avoids the closed days and serves all it can.
fn Case.schedules(self) -> List<List<Int>> {
  var schedules = List<List<Int>>()
  served = @served_windows()
  for bits in 0..1 << day_count {
    days = @days().filter(day => ((bits >> (day - @origin)) & 1) == 1)
    if not @booked.all(day => days.has(day)) or days.any(day => @unavailable.has(day)) { continue }
    if served.all(window => @serves(days, window)) { schedules.push(days) }
  }

  schedules
}

fn expect_best_days(case: Case, plan: Plan, schedules: [List<Int>]) {
  days = plan.visits.map(visit => visit.day)
  expect schedules.has(days)
  expect schedules.map(other => other.size).min() == days.size
  expect plan.visits.all(visit => visit.is_booked == case.booked.has(visit.day))
  expect plan.added_count() == days.count(day => not case.booked.has(day))

  // No other schedule puts off any of its visits for longer.
  expect schedules.all(other => case.days().all(today => {
    days.count(day => day <= today) <= other.count(day => day <= today)
  }))

  expect plan.visits.all(visit => visit.leeway.latest == visit.day)
}

fn expect_right_leeway(case: Case, plan: Plan, schedules: [List<Int>]) {
  for at, visit in plan.visits {
    others = plan.visits.map(other => other.day).filter(day => day != visit.day)
    choices = case.days().filter(day => {
      var moved = plan.visits.map(other => other.day)
      moved[at] = day
      schedules.has((others + [day]).sorted()) and visit.members.all(item => {
        window = case.windows[item]
        count_inside([day], window) == 1 and case.serves(days_of(item, plan, moved), window)
      })
    })

    expect case.days().filter(day => plan.can_move(visit, day)) == choices
    expect visit.leeway == Leeway { earliest: choices[0], latest: choices[choices.size - 1] }
  }
}

// Tries every two days for every two visits that are next to each other.
fn expect_right_joint_moves(case: Case, plan: Plan) {
  for at in 1..plan.visits.size {
    var moved = plan.visits.map(visit => visit.day)
    for earlier in case.days() {
      for later in case.days() {
        moved[at - 1] = earlier
        moved[at] = later
        expect plan.can_move_all(moved) == case.allows(plan, moved)
      }
    }
  }
}

// Asks for every day for every visit, twice over, and goes on from one of each visit's answers.
fn expect_right_plans_after_moves(case: Case, first: Plan, schedules: [List<Int>]) {
  var plan = first
  for turn in 0..first.visits.size * 2 {
    at = turn % plan.visits.size
    answers = case.days().map(day => expect_right_move(case, plan, at, day))
    changed = answers.filter(answer => answer.visits != plan.visits)
    if changed.is_empty() { continue }
    plan = changed[turn % changed.size]
    expect_right_leeway(case, plan, schedules)
    expect_outdated_visits_refused(case, plan, first)
  }

  if plan.visits != first.visits { expect_right_joint_moves(case, plan) }
}

fn expect_agreement(case: Case) {
  if case.earliest_clash() is some(day) {
    expect visits.plan(case.windows, case.booked, case.unavailable) fails BookedOnUnavailableDay {
      day,
    }

    return
  }

  plan = visits.plan(case.windows, case.booked, case.unavailable)
  schedules = case.schedules()
  expect_best_days(case, plan, schedules)
  expect_right_members(case, plan)
  expect_right_leeway(case, plan, schedules)
  expect_right_joint_moves(case, plan)
  expect_right_plans_after_moves(case, plan, schedules)
}

fn random_days(edit rng: random.Rng, origin: Int) -> List<Int> {
  List.filled_by(rng.below(4), _ => origin + rng.below(day_count))
}

// One window in eight may end before it starts.
fn random_window(edit rng: random.Rng, origin: Int, has_intervals: Bool) -> Window {
  first = rng.below(day_count)
  last = if rng.below(8) == 0 { rng.below(day_count) } else { first + rng.below(day_count - first) }
  Window {
    first: origin + first,
    last: origin + last,
    needs: [0, 1, 1, 1, 2, 2, 3, 5][rng.below(8)],
    interval: if has_intervals and rng.below(3) > 0 { rng.below(7) } else { none },
  }
}

test "random plans agree with a full search, around zero and at both ends of Int" {
  set_time_limit(120s)
  origin = each(-3, Int.min_value(), Int.max_value() - (day_count - 1))
  has_intervals = each(false, true)
  var rng = random.new(1)
  for _ in 0..2_000 {
    windows = List.filled_by(rng.below(7), _ => random_window(edit rng, origin, has_intervals))
    booked = random_days(edit rng, origin)
    unavailable = random_days(edit rng, origin)
    expect_agreement(Case { origin, day_count, windows, booked, unavailable })
  }
}

type Day = Int where 0 <= it < day_count
type Needs = Int where 0 <= it <= day_count + 1

test "generated plans agree with a full search" (
  items: List<(Day, Day, Needs, Int?)>,
  marks: List<(Day, Bool)>,
) {
  // Each day is marked one way only, or nearly every case would be refused.
  is_booked = Map.of_pairs(marks)
  expect_agreement(Case {
    origin: 0,
    day_count,
    windows: items.map(((first, last, needs, interval)) => Window { first, last, needs, interval }),
    booked: is_booked.filter_map((day, booked) => if booked { Int(day) } else { none }),
    unavailable: is_booked.filter_map((day, booked) => if booked { none } else { Int(day) }),
  })
}
