// The terms that claims use for intervals and closures. A run of days is known by its last day and
// its length.
import ./window { Window }

// Whether one of the days is in the run.
pub spec fn meets_run(days: [Int], end: Int, length: Int) -> Bool {
  any day in days { end - length < day <= end }
}

// Whether every run that's as long as the interval, and wholly inside the window, has one of the
// days.
pub spec fn keeps_interval(days: [Int], window: Window) -> Bool {
  interval = window.interval else return true
  interval >= 1
    and every end in window.first + interval - 1..=window.last { meets_run(days, end, interval) }
}

pub spec fn is_closed_run(closed: [Int], end: Int, length: Int) -> Bool {
  every day in end - length + 1..=end { closed.has(day) }
}

// Whether `length` days in a row, from `first` to `last`, are all closed.
pub spec fn has_closed_run(closed: [Int], first: Int, last: Int, length: Int) -> Bool {
  any end in first + length - 1..=last { is_closed_run(closed, end, length) }
}

pub spec fn can_keep_interval(window: Window, closed: [Int]) -> Bool {
  interval = window.interval else return true
  interval >= 1 and not has_closed_run(closed, window.first, window.last, interval)
}
