// Finds the first closure in a window that's too long for its interval.
//
// Many windows may hold the same many short closures, so those are never walked past. The closures
// are listed by length once, and each window then takes a binary search.
import ./day_list
import ./window { Window }

// Unavailable days in a row, from `first` to `last` inclusive.
pub data Closure { first: Int, last: Int }

// The day list at position n has the first day of every closure that lasts more than n days. A
// closure is in as many lists as it has days, so together they're no longer than `closed`.
pub fn starts_by_length(closed: [Int]) -> List<List<Int>> {
  var starts = List<List<Int>>(), start = 0
  for at, day in closed {
    if at > 0 and closed[at - 1] + 1 != day { start = at }
    if at - start == starts.size { starts.push([]) }
    starts[at - start].push(closed[start])
  }

  starts
}

// The earliest closure that has at least `length` days inside the window, cut to the window.
pub fn earliest(window: Window, length: Int, closed: [Int], starts: [List<Int>]) -> Closure? {
  // The window may start in the middle of a closure.
  if lasting_from(window.first, window, length, closed) is some(closure) { return closure }

  long_enough = try starts.get(length - 1)
  first = try long_enough.get(day_list.count_through(long_enough, window.first))
  lasting_from(first, window, length, closed)
}

// The closed days in a row from `first` on, if the window has at least `length` of them.
fn lasting_from(first: Int, window: Window, length: Int, closed: [Int]) -> Closure? {
  if not day_list.has(closed, first) { return none }

  var last = window.last
  if day_list.earliest_free(closed, first) is some(free) { last = min(last, free - 1) }
  if i128(last) - first + 1 >= length { Closure { first, last } } else { none }
}
