// A slow, plain model of the rules, which walks a calendar a day at a time and uses none of the
// planner's code. short_calendar.tests and long_calendar.tests compare plans with it.
import visits { Closure, MoveRefused, Plan, Unserved, Window }
import ./helpers { answer }

// The calendar has `day_count` days from `origin` on, and every window and listed day is in it.
pub data Case {
  origin: Int,
  day_count: Size,
  windows: List<Window>,
  booked: List<Int>,
  unavailable: List<Int>,
}

pub fn Case.days(self) -> List<Int> { List.filled_by(@day_count, offset => @origin + offset) }

pub fn count_inside(days: [Int], window: Window) -> Size {
  days.count(day => window.first <= day <= window.last)
}

pub fn Case.open_days(self) -> List<Int> { @days().filter(day => not @unavailable.has(day)) }

// Every run of days that the window's interval needs a visit in, as a window of its own.
pub fn Case.runs(self, window: Window) -> List<Window> {
  interval = window.interval else return []
  @days()
    .filter(day => window.first <= day and i128(day) + interval - 1 <= window.last)
    .map(day => Window { first: day, last: day + (interval - 1) })
}

// Whether visits on these days would serve the item.
pub fn Case.serves(self, days: [Int], window: Window) -> Bool {
  count_inside(days, window) >= window.needs
    and @runs(window).all(run => count_inside(days, run) >= 1)
}

fn has_impossible_interval(window: Window) -> Bool {
  window.interval is some(interval) and interval < 1
}

// If a visit on every available day wouldn't serve the item, nothing would.
pub fn Case.can_serve(self, window: Window) -> Bool {
  not has_impossible_interval(window) and @serves(@open_days(), window)
}

pub fn Case.served_windows(self) -> List<Window> { @windows.filter(window => @can_serve(window)) }

fn Case.closure(self, window: Window) -> Closure? {
  if has_impossible_interval(window) { return none }
  open_days = @open_days()
  run = try @runs(window).first_where(each_run => count_inside(open_days, each_run) == 0)
  var last = run.last
  while last < window.last and @unavailable.has(last + 1) { last += 1 }
  Closure { first: run.first, last }
}

// The days on which a served item is a member, given the days of all the visits.
fn Case.member_days(self, window: Window, visit_days: [Int]) -> List<Int> {
  var own = List<Int>()
  if window.interval is some(interval) {
    var due = i128(window.first) + interval - 1
    while due <= window.last {
      joined = visit_days.filter(day => day <= due).max() else panic("no visit by day {due}")
      expect not own.has(joined)
      own.push(joined)
      due = i128(joined) + interval
    }
  }

  // For the rest, an item takes booked visits first, and of each kind the latest.
  var others = visit_days.filter(day => window.first <= day <= window.last and not own.has(day))
  others.sort_by(day => (@booked.has(day), day))
  own + others.last_items(max(window.needs - own.size, 0))
}

pub fn Case.earliest_clash(self) -> Int? { @booked.filter(day => @unavailable.has(day)).min() }

pub fn expect_right_members(case: Case, plan: Plan) {
  var members = Map.of(plan.visits, visit => (visit.day, List<Size>()))
  var unserved = List<Unserved>()
  for item, window in case.windows {
    if case.can_serve(window) {
      for day in case.member_days(window, members.keys()) {
        members.get_or_insert(day, []).push(item)
      }
    } else {
      available_days = count_inside(case.open_days(), window)
      unserved.push(Unserved { item, available_days, closure: case.closure(window) })
    }
  }

  expect plan.visits.map(visit => visit.members) == members.values()
  expect plan.unserved == unserved
}

// The days of the item's visits, once each visit is on the day at its position in `days`.
pub fn days_of(item: Size, plan: Plan, days: [Int]) -> List<Int> {
  var own = List<Int>()
  for at, visit in plan.visits {
    if visit.members.has(item) { own.push(days[at]) }
  }

  own
}

// Whether the visits could all move to `days`, which has a day for each of them.
pub fn Case.allows(self, plan: Plan, days: [Int]) -> Bool {
  if Set.of(days).size != days.size or days.any(day => @unavailable.has(day)) { return false }
  for at, visit in plan.visits {
    if @booked.has(visit.day) and days[at] != visit.day { return false }
  }

  for item, window in @windows {
    own = days_of(item, plan, days)
    if count_inside(own, window) != own.size { return false }
    if plan.unserved.all(entry => entry.item != item) and not @serves(own, window) { return false }
  }

  true
}

// Asks for every day for each of another plan's visits that this plan doesn't have.
pub fn expect_outdated_visits_refused(case: Case, plan: Plan, other: Plan) {
  for visit in other.visits.filter(own => not plan.visits.has(own)) {
    for day in case.days() {
      expect answer(plan, visit, day)
        == "the visit on day {visit.day} is out of date, or from another plan"
    }
  }
}

// Asks to move the visit at `at`, and checks the answer. Returns the same plan if it's refused.
pub fn expect_right_move(case: Case, plan: Plan, at: Size, day: Int) -> Plan {
  visit = plan.visits[at]
  var days = plan.visits.map(own => own.day)
  days[at] = day
  if not case.allows(plan, days) {
    expect plan.move(visit, day) fails MoveRefused {
      visit_day: visit.day,
      asked_day: day,
      is_out_of_date: false,
    }

    expect answer(plan, visit, day) == "the visit on day {visit.day} can't move to day {day}"
    return plan
  }

  var expected = plan.visits.map(own => (own.day, own.is_booked, own.members))
  expected[at] = (day, visit.is_booked, visit.members)
  expected.sort_by(row => row.0)
  moved = plan.move(visit, day)
  expect moved.visits.map(own => (own.day, own.is_booked, own.members)) == expected
  expect moved.unserved == plan.unserved and moved.added_count() == plan.added_count()
  moved
}
