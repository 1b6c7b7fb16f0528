// When an item with an interval falls due. It goes from one visit to the next, so the work depends
// on how many visits it has, and not on its window's width.
import ./window { Window }

// An item needs a visit in the `interval` days that end on `day`. Its window ends on `last`.
pub data Due { day: Int, interval: Int, last: Int }

// The window's Nth day, or none if it has no interval or is shorter than that.
pub fn first_due(window: Window) -> Due? {
  interval = try window.interval
  day = try window.first.checked_add(interval - 1)
  if day <= window.last { Due { day, interval, last: window.last } } else { none }
}

// When the item is next due after a visit on `visit_day`, or none if its window has ended by then.
pub fn Due.after(self, visit_day: Int) -> Due? {
  day = try visit_day.checked_add(@interval)
  if day <= @last { Due { ..self, day } } else { none }
}
