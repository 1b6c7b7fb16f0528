// Compares plans on a calendar of eight days with a search through every set of days.
import random
import visits { BookedOnUnavailableDay, Leeway, Plan, Unserved, Window }

const day_count = 8

// The calendar's days start at `origin`.
data Case { origin: Int, windows: List<Window>, booked: List<Int>, unavailable: List<Int> }

fn Case.days(self) -> List<Int> { List.filled_by(day_count, offset => @origin + offset) }

fn count_inside(days: [Int], window: Window) -> Size {
  days.count(day => window.first <= day <= window.last)
}

fn Case.available_days(self, window: Window) -> Size {
  count_inside(@days().filter(day => not @unavailable.has(day)), window)
}

fn Case.visits_due(self, window: Window) -> Size {
  if @available_days(window) >= window.needs { window.needs } else { 0 }
}

// Every set of visit days that keeps the bookings, avoids the closed days and serves all it can.
fn Case.schedules(self) -> List<List<Int>> {
  var schedules = List<List<Int>>()
  for bits in 0..1 << day_count {
    days = @days().filter(day => ((bits >> (day - @origin)) & 1) == 1)
    if not @booked.all(day => days.has(day)) or days.any(day => @unavailable.has(day)) { continue }
    if @windows.all(window => count_inside(days, window) >= @visits_due(window)) {
      schedules.push(days)
    }
  }

  schedules
}

fn expect_best_days(case: Case, plan: Plan) {
  days = plan.visits.map(visit => visit.day)
  schedules = case.schedules()
  expect schedules.has(days)
  expect schedules.map(other => other.size).min() == days.size
  expect plan.visits.all(visit => visit.is_booked == case.booked.has(visit.day))
  expect plan.added_count() == days.count(day => not case.booked.has(day))

  // No other schedule puts off any of its visits for longer.
  expect schedules.all(other => case.days().all(today => {
    days.count(day => day <= today) <= other.count(day => day <= today)
  }))
}

fn expect_right_members(case: Case, plan: Plan) {
  var members = Map.of(plan.visits, visit => (visit.day, List<Size>()))
  var unserved = List<Unserved>()
  for item, window in case.windows {
    available_days = case.available_days(window)
    if available_days < window.needs { unserved.push(Unserved { item, available_days }) }

    // An item takes booked visits first, and of each kind the latest.
    var days = members.keys().filter(day => window.first <= day <= window.last)
    days.sort_by(day => (case.booked.has(day), day))
    for day in days.last_items(case.visits_due(window)) {
      members.get_or_insert(day, []).push(item)
    }
  }

  expect plan.visits.map(visit => visit.members) == members.values()
  expect plan.unserved == unserved
}

fn expect_right_leeway(case: Case, plan: Plan) {
  schedules = case.schedules()
  for visit in plan.visits {
    others = plan.visits.map(other => other.day).filter(day => day != visit.day)
    choices = case.days().filter(day => {
      schedules.has((others + [day]).sorted())
        and visit.members.all(item => count_inside([day], case.windows[item]) == 1)
    })

    expect case.days().filter(day => plan.can_move(visit, day)) == choices
    expect visit.leeway == Leeway { earliest: choices[0], latest: choices[choices.size - 1] }
    expect visit.leeway.latest == visit.day
  }
}

fn expect_agreement(case: Case) {
  if case.booked.filter(day => case.unavailable.has(day)).min() is some(day) {
    expect visits.plan(case.windows, case.booked, case.unavailable) fails BookedOnUnavailableDay {
      day,
    }

    return
  }

  plan = visits.plan(case.windows, case.booked, case.unavailable)
  expect_best_days(case, plan)
  expect_right_members(case, plan)
  expect_right_leeway(case, plan)
}

fn random_days(edit rng: random.Rng, origin: Int) -> List<Int> {
  List.filled_by(rng.below(4), _ => origin + rng.below(day_count))
}

// One window in eight may end before it starts.
fn random_window(edit rng: random.Rng, origin: Int) -> Window {
  first = rng.below(day_count)
  last = if rng.below(8) == 0 { rng.below(day_count) } else { first + rng.below(day_count - first) }
  Window {
    first: origin + first,
    last: origin + last,
    needs: [0, 1, 1, 1, 2, 2, 3, 5][rng.below(8)],
  }
}

test "random plans agree with a full search, around zero and at both ends of Int" {
  set_time_limit(120s)
  origin = each(-3, Int.min_value(), Int.max_value() - (day_count - 1))
  var rng = random.new(1)
  for _ in 0..2_000 {
    windows = List.filled_by(rng.below(7), _ => random_window(edit rng, origin))
    booked = random_days(edit rng, origin)
    unavailable = random_days(edit rng, origin)
    expect_agreement(Case { origin, windows, booked, unavailable })
  }
}

type Day = Int where 0 <= it < day_count
type Needs = Int where 0 <= it <= day_count + 1

test "generated plans agree with a full search" (
  items: List<(Day, Day, Needs)>,
  marks: List<(Day, Bool)>,
) {
  // Each day is marked one way only, or nearly every case would be refused.
  is_booked = Map.of_pairs(marks)
  expect_agreement(Case {
    origin: 0,
    windows: items.map(((first, last, needs)) => Window { first, last, needs }),
    booked: is_booked.filter_map((day, booked) => if booked { Int(day) } else { none }),
    unavailable: is_booked.filter_map((day, booked) => if booked { none } else { Int(day) }),
  })
}
