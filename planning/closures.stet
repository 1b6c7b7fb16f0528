// Finds the first closure in a window that's too long for its interval.
//
// Many windows may hold the same many short closures, so those are never walked past. The closures
// are listed by length once, and each window then takes a binary search.
import ./counting { is_ascending }
import ./day_list
import ./runs { has_closed_run, is_closed_run }
import ./window { Window }

// Unavailable days in a row, from `first` to `last` inclusive.
pub data Closure { first: Int, last: Int }

// Whether the days are all closed and inside the window, and the next one isn't both.
spec fn runs_to_its_end(closure: Closure, window: Window, closed: [Int]) -> Bool {
  window.first <= closure.first <= closure.last <= window.last
    and is_closed_run(closed, closure.last, closure.last - closure.first + 1)
    and (closure.last == window.last or not closed.has(closure.last + 1))
}

// Whether this is the earliest closure with `length` days in the window, whole but cut to the
// window, or is none and there's no such closure.
pub spec fn is_earliest(found: Closure?, window: Window, length: Int, closed: [Int]) -> Bool {
  closure = found else return not has_closed_run(closed, window.first, window.last, length)
  runs_to_its_end(closure, window, closed)
    and (closure.first == window.first or not closed.has(closure.first - 1))
    and closure.last - closure.first + 1 >= length
    and not has_closed_run(closed, window.first, closure.first - 1, length)
}

// Whether a closure starts on `first`, and lasts more than `extra` days.
spec fn starts_closure(first: Int, extra: Int, closed: [Int]) -> Bool {
  not closed.has(first - 1) and is_closed_run(closed, first + extra, extra + 1)
}

pub spec fn lists_closures(starts: [List<Int>], closed: [Int]) -> Bool {
  (every extra, firsts in starts {
    is_ascending(firsts) and every first in firsts { starts_closure(first, extra, closed) }
  })
    and every first: Int {
      every extra: Int {
        if extra >= 0 and starts_closure(first, extra, closed) {
          extra < starts.size and starts[extra].has(first)
        }
      }
    }
}

// The day list at position n has the first day of every closure that lasts more than n days. A
// closure is in as many lists as it has days, so together they're no longer than `closed`.
pub fn starts_by_length(closed: [Int]) -> List<List<Int>> {
  proved require is_ascending(closed)
  claim lists_closures(result, closed)

  var starts = List<List<Int>>(), start = 0
  for at, day in closed {
    invariant if at > 0 {
      closed[at - 1] == closed[start] + (at - 1 - start)
        and starts_closure(closed[start], at - 1 - start, closed)
    }

    invariant every extra, firsts in starts {
      is_ascending(firsts) and every first in firsts {
        starts_closure(first, extra, closed) and at > 0 and first + extra <= closed[at - 1]
      }
    }

    invariant every first: Int {
      every extra: Int {
        if extra >= 0
            and starts_closure(first, extra, closed)
            and at > 0
            and first + extra <= closed[at - 1] {
          extra < starts.size and starts[extra].has(first)
        }
      }
    }

    if at > 0 and closed[at - 1] + 1 != day { start = at }
    if at - start == starts.size { starts.push([]) }
    starts[at - start].push(closed[start])
  }

  starts
}

// The earliest closure that has at least `length` days inside the window, cut to the window.
pub fn earliest(window: Window, length: Int, closed: [Int], starts: [List<Int>]) -> Closure? {
  proved require is_ascending(closed), lists_closures(starts, closed), length >= 1
  claim is_earliest(result, window, length, closed)

  // The window may start in the middle of a closure.
  if lasting_from(window.first, window, length, closed) is some(closure) { return closure }

  prove every end in window.first + length - 1..=window.last {
    if is_closed_run(closed, end, length) {
      length <= starts.size
        and any first in starts[length - 1] { window.first < first <= end - length + 1 }
    }
  } by {
    run_has_a_start(end, length, window.first, closed, starts)
  }

  long_enough = try starts.get(length - 1)
  first = try long_enough.get(day_list.count_through(long_enough, window.first))
  lasting_from(first, window, length, closed)
}

// The closed days in a row from `first` on, if the window has at least `length` of them.
fn lasting_from(first: Int, window: Window, length: Int, closed: [Int]) -> Closure? {
  proved require is_ascending(closed), length >= 1, window.first <= first
  claim (result is not none)
    == (first + length - 1 <= window.last and is_closed_run(closed, first + length - 1, length))
  claim if result is some(closure) {
    closure.first == first
      and closure.last - first + 1 >= length
      and runs_to_its_end(closure, window, closed)
  }

  if not day_list.has(closed, first) { return none }

  var last = window.last
  if day_list.earliest_free(closed, first) is some(free) { last = min(last, free - 1) }
  if i128(last) - first + 1 >= length { Closure { first, last } } else { none }
}

// Going back from a closed run leads to the start of its closure, unless it reaches `floor` first.
proof fn run_has_a_start(end: Int, length: Int, floor: Int, closed: [Int], starts: [List<Int>]) {
  require length >= 1,
    Int.min_value() <= floor <= end - length + 1,
    end <= Int.max_value(),
    length <= Int.max_value(),
    lists_closures(starts, closed)
  require is_closed_run(closed, end, length), not is_closed_run(closed, floor + length - 1, length)
  decreases end - floor
  claim length <= starts.size
    and any first in starts[length - 1] { floor < first <= end - length + 1 }

  if closed.has(end - length) { run_has_a_start(end - 1, length, floor, closed, starts) }
}
