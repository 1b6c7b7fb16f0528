// What the tests against models share: a calendar that's short enough to walk, and what each item
// is due on it.
import visits { Plan, Unserved, Window }

// The calendar has `day_count` days from `origin` on, and every window and listed day is in it.
pub data Case {
  origin: Int,
  day_count: Size,
  windows: List<Window>,
  booked: List<Int>,
  unavailable: List<Int>,
}

pub fn Case.days(self) -> List<Int> { List.filled_by(@day_count, offset => @origin + offset) }

pub fn count_inside(days: [Int], window: Window) -> Size {
  days.count(day => window.first <= day <= window.last)
}

fn Case.available_days(self, window: Window) -> Size {
  count_inside(@days().filter(day => not @unavailable.has(day)), window)
}

pub fn Case.visits_due(self, window: Window) -> Size {
  if @available_days(window) >= window.needs { window.needs } else { 0 }
}

pub fn Case.earliest_clash(self) -> Int? { @booked.filter(day => @unavailable.has(day)).min() }

pub fn expect_right_members(case: Case, plan: Plan) {
  var members = Map.of(plan.visits, visit => (visit.day, List<Size>()))
  var unserved = List<Unserved>()
  for item, window in case.windows {
    available_days = case.available_days(window)
    if available_days < window.needs { unserved.push(Unserved { item, available_days }) }

    // An item takes booked visits first, and of each kind the latest.
    var days = members.keys().filter(day => window.first <= day <= window.last)
    days.sort_by(day => (case.booked.has(day), day))
    for day in days.last_items(case.visits_due(window)) {
      members.get_or_insert(day, []).push(item)
    }
  }

  expect plan.visits.map(visit => visit.members) == members.values()
  expect plan.unserved == unserved
}

// The days of the item's visits, once each visit is on the day at its position in `days`.
pub fn days_of(item: Size, plan: Plan, days: [Int]) -> List<Int> {
  var own = List<Int>()
  for at, visit in plan.visits {
    if visit.members.has(item) { own.push(days[at]) }
  }

  own
}

// Whether the visits could all move to `days`, which has a day for each of them.
pub fn Case.allows(self, plan: Plan, days: [Int]) -> Bool {
  if Set.of(days).size != days.size or days.any(day => @unavailable.has(day)) { return false }
  for at, visit in plan.visits {
    if @booked.has(visit.day) and days[at] != visit.day { return false }
  }

  for item, window in @windows {
    own = days_of(item, plan, days)
    if count_inside(own, window) != own.size { return false }
  }

  true
}
