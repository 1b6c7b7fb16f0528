// Decides which items can be served, and how many of each one's visits have to be added.
import ./closures { Closure }
import ./counting { free_within, is_ascending, within }
import ./day_list
import ./runs { can_keep_interval }
import ./window { Share, Window }

// The most visits that one item may call for. The total has no limit.
const max_visits = 10_000_000

// The item could be served, but it needs too many visits, or its window holds too many intervals.
pub data ItemTooLarge { item: Size }

pub ItemTooLarge is Shown {
  fn text(self) -> Text { "item {@item} calls for more than {max_visits} visits" }
}

// An item whose window has fewer available days than the visits that it needs, or whose interval
// can't be kept.
pub data Unserved {
  item: Size,
  available_days: Size,

  // A window can have more days than a Size holds. These are the available ones beyond 2^56.
  more_available_days: u64 = 0,

  // The earliest closure that has as many days inside the window as the interval, cut to the
  // window.
  closure: Closure? = none,
}

// Each item's window twice: with what it needs of the booked visits, and of the added ones. An
// unserved item needs nothing of either. `with_intervals` has the served items that have intervals.
pub data Needs {
  booked: List<Share>,
  added: List<Share>,
  with_intervals: List<Size>,
  unserved: List<Unserved>,
}

// An item uses booked visits first, since they're paid for and have no leeway to lose.
pub fn divide(windows: [Window], booked_days: [Int], closed_days: [Int]) -> Needs
    fails ItemTooLarge {
  proved require is_ascending(booked_days), is_ascending(closed_days)
  claim if fails ItemTooLarge(large) {
    large.item < windows.size
      and is_too_large(windows[large.item], closed_days)
      and every item in 0..large.item { not is_too_large(windows[item], closed_days) }
  }

  claim if succeeds {
    every window in windows { not is_too_large(window, closed_days) }
  }

  claim if succeeds {
    result.booked.size == windows.size
      and result.added.size == windows.size
      and every item, window in windows {
        is_divided(window, result.booked[item], result.added[item], booked_days, closed_days)
      }
  }

  claim if succeeds {
    lists_unserved(result.unserved, windows, closed_days, windows.size)
  }

  claim if succeeds {
    lists_intervals(result.with_intervals, windows, closed_days, windows.size)
  }

  has_intervals = windows.any(window => window.interval is not none)
  closure_starts = if has_intervals { closures.starts_by_length(closed_days) } else { [] }

  var needs = Needs { booked: [], added: [], with_intervals: [], unserved: [] }
  for item, window in windows {
    entry = unserved_entry(item, window, closed_days, closure_starts)
    if entry is none and is_over_limit(window) { fail ItemTooLarge { item } }

    total = if entry is none { window.needs } else { 0 }
    if entry is some(unserved) {
      needs.unserved.push(unserved)
    } else if window.interval is not none {
      needs.with_intervals.push(item)
    }

    from_booked = min(total, day_list.count_between(booked_days, window.first, window.last))
    needs.booked.push(Share { first: window.first, last: window.last, needs: from_booked })
    needs.added.push(Share { first: window.first, last: window.last, needs: total - from_booked })
  }

  needs
}

// The widest window has 2^64 days, so they're counted in an i128.
fn is_over_limit(window: Window) -> Bool {
  if window.needs > max_visits { return true }
  interval = window.interval else return false
  i128(window.last) - window.first + 1 >= i128(interval) * (max_visits + 1)
}

// Returns none if the item can be served.
fn unserved_entry(
  item: Size,
  window: Window,
  closed_days: [Int],
  closure_starts: [List<Int>],
) -> Unserved? {
  proved require is_ascending(closed_days)
  proved require window.interval is none or closures.lists_closures(closure_starts, closed_days)
  claim (result is none) == is_servable(window, closed_days)
  claim if result is some(entry) { entry.item == item and describes(entry, window, closed_days) }

  available = day_list.count_free(closed_days, window.first, window.last)
  var can_serve = available >= window.needs
  var closure: Closure? = none
  if window.interval is some(interval) {
    if interval >= 1 {
      closure = closures.earliest(window, interval, closed_days, closure_starts)
    }

    if interval < 1 or closure is not none { can_serve = false }
  }

  if can_serve { return none }
  available_days = Size(min(available, Size.largest()))
  Unserved { item, available_days, more_available_days: u64(available - available_days), closure }
}

pub spec fn is_servable(window: Window, closed_days: [Int]) -> Bool {
  free_within(closed_days, window.first, window.last) >= window.needs
    and can_keep_interval(window, closed_days)
}

pub spec fn is_too_large(window: Window, closed_days: [Int]) -> Bool {
  is_servable(window, closed_days) and is_over_limit(window)
}

pub spec fn describes(entry: Unserved, window: Window, closed_days: [Int]) -> Bool {
  available = free_within(closed_days, window.first, window.last)
  entry.available_days == min(available, 1 << 56)
    and entry.available_days + entry.more_available_days == available
    and if window.interval is some(interval) and interval >= 1 {
      closures.is_earliest(entry.closure, window, interval, closed_days)
    } else {
      entry.closure is none
    }
}

pub spec fn is_divided(
  window: Window,
  booked: Share,
  added: Share,
  booked_days: [Int],
  closed_days: [Int],
) -> Bool {
  total = if is_servable(window, closed_days) { window.needs } else { 0 }
  booked.first == window.first
    and booked.last == window.last
    and added.first == window.first
    and added.last == window.last
    and booked.needs == min(total, within(booked_days, window.first, window.last))
    and added.needs == total - booked.needs
}

// The list has just those of the first `limit` windows that have an interval and can be served.
pub spec fn lists_intervals(
  items: [Size],
  windows: [Window],
  closed_days: [Int],
  limit: Int,
) -> Bool {
  limit <= windows.size and (every item in items { item < limit }) and every item in 0..limit {
    items.has(item)
      == (windows[item].interval is not none and is_servable(windows[item], closed_days))
  }
}

// The list names, once and in order, just those of the first `limit` windows that can't be served.
pub spec fn lists_unserved(
  unserved: [Unserved],
  windows: [Window],
  closed_days: [Int],
  limit: Int,
) -> Bool {
  limit <= windows.size
    and (every entry in unserved {
      entry.item < limit
        and not is_servable(windows[entry.item], closed_days)
        and describes(entry, windows[entry.item], closed_days)
    })
    and (every item in 0..limit {
      is_servable(windows[item], closed_days) or any entry in unserved { entry.item == item }
    })
    and every j in 0..unserved.size {
      every i in 0..j { unserved[i].item < unserved[j].item }
    }
}
