// The terms that claims use for intervals and closures. A run of days is known by its last day and
// its length.
import ./window { Window }

// Whether one of the days is in the run.
pub spec fn meets_run(days: [Int], end: Int, length: Int) -> Bool {
  any day in days { end - length < day <= end }
}

// Whether every run that's as long as the interval, and wholly inside the window, has one of the
// days.
pub spec fn keeps_interval(days: [Int], window: Window) -> Bool {
  interval = window.interval else return true
  interval >= 1
    and every end in window.first + interval - 1..=window.last { meets_run(days, end, interval) }
}

pub spec fn is_closed_run(closed: [Int], end: Int, length: Int) -> Bool {
  every day in end - length + 1..=end { closed.has(day) }
}

// Whether `length` days in a row, from `first` to `last`, are all closed.
pub spec fn has_closed_run(closed: [Int], first: Int, last: Int, length: Int) -> Bool {
  any end in first + length - 1..=last { is_closed_run(closed, end, length) }
}

pub spec fn can_keep_interval(window: Window, closed: [Int]) -> Bool {
  interval = window.interval else return true
  interval >= 1 and not has_closed_run(closed, window.first, window.last, interval)
}

pub spec fn is_latest_by(day: Int, date: Int, days: [Int]) -> Bool {
  days.has(day) and day <= date and every other in days { other <= day or date < other }
}

// The day on which an item is due, once it has joined the first `count` of these visits.
pub spec fn due_day(window: Window, interval: Int, joined: [Int], count: Int) -> Int {
  if 0 < count <= joined.size { joined[count - 1] + interval } else { window.first + interval - 1 }
}

// Whether `joined` has the latest of the days each time that the item is due inside its window.
pub spec fn are_joined_when_due(joined: [Int], window: Window, days: [Int]) -> Bool {
  interval = window.interval else return joined.is_empty()
  due_day(window, interval, joined, joined.size) > window.last and every count, day in joined {
    due = due_day(window, interval, joined, count)
    due <= window.last and is_latest_by(day, due, days)
  }
}

pub proof fn more_days_keep_it(days: [Int], more: [Int], window: Window) {
  require every day in days { more.has(day) }
  claim if keeps_interval(days, window) { keeps_interval(more, window) }
}
