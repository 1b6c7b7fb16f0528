// When an item with an interval falls due. It goes from one visit to the next, so the work depends
// on how many visits it has, and not on its window's width.
import ./counting { is_ascending }
import ./day_list
import ./window { Span, Window }

// An item needs a visit in the `interval` days that end on `day`. Its window ends on `last`.
pub data Due { day: Int, interval: Int, last: Int }

// A served item that has an interval, and the day list of its visits.
pub data Round { window: Window, days: List<Int> }

// The rounds, by item.
pub type Rounds = Map<Size, Round>

// The window's Nth day, or none if it has no interval or is shorter than that.
pub fn first_due(window: Window) -> Due? {
  proved require window.interval is not some(days) or days >= 1
  claim (result is not none)
    == (window.interval is some(days) and window.first + days - 1 <= window.last)
  claim if result is some(due) {
    window.interval == due.interval
      and due.day == window.first + due.interval - 1
      and due.last == window.last
  }

  interval = try window.interval
  day = try window.first.checked_add(interval - 1)
  if day <= window.last { Due { day, interval, last: window.last } } else { none }
}

// When the item is next due after a visit on `visit_day`, or none if its window has ended by then.
pub fn Due.after(self, visit_day: Int) -> Due? {
  proved require @interval >= 1
  claim (result is not none) == (visit_day + @interval <= @last)
  claim if result is some(due) {
    due.day == visit_day + @interval and due.interval == @interval and due.last == @last
  }

  day = try visit_day.checked_add(@interval)
  if day <= @last { Due { ..self, day } } else { none }
}

// Whether visits on these days of the window keep its interval. They may be in any order.
pub fn is_kept(window: Window, days: [Int]) -> Bool {
  var next = first_due(window)
  for day in days.sorted() {
    due = next else return true
    if day > due.day { return false }
    next = due.after(day)
  }

  next is none
}

// Where in its window the item's visit on `day` could be, with its others left in place.
pub fn Round.room(self, day: Int) -> Span {
  whole = Span { first: @window.first, last: @window.last }
  interval = @window.interval else return whole

  // The days just outside the window stand in for visits, and may be outside Int too.
  at = day_list.count_before(@days, day)
  previous: i128 = if at > 0 { @days[at - 1] } else { i128(@window.first) - 1 }
  next: i128 = if at + 1 < @days.size { @days[at + 1] } else { i128(@window.last) + 1 }
  if next - previous <= interval { return whole }
  Span { first: Int(next - interval), last: Int(previous + interval) }
}
