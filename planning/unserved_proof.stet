// Why the planner, which works from a day list of closed days, judges each item as the rules do.
part of visits

proof fn unserved_are_named(
  unserved: [Unserved],
  windows: [Window],
  closed_days: [Int],
  unavailable: [Int],
) {
  require is_ascending(closed_days), are_same_days(closed_days, unavailable)
  require needs_module.lists_unserved(unserved, windows, closed_days, windows.size)
  claim names_unserved(unserved, windows, unavailable)
  claim every entry in unserved {
    every days: List<Int> {
      entry.item < windows.size and not would_serve(days, windows[entry.item], unavailable)
    }
  } by {
    closed_days_agree(windows[entry.item], closed_days, unavailable)
  }

  prove every window in windows {
    needs_module.is_servable(window, closed_days) == can_be_served(window, unavailable)
  } by {
    closed_days_agree(window, closed_days, unavailable)
  }

  prove every entry in unserved { describes(entry, windows[entry.item], unavailable) } by {
    closed_days_agree(windows[entry.item], closed_days, unavailable)
  }
}

proof fn closed_days_agree(window: Window, closed_days: [Int], unavailable: [Int]) {
  require is_ascending(closed_days), are_same_days(closed_days, unavailable)
  claim needs_module.is_servable(window, closed_days) == can_be_served(window, unavailable)
  claim every entry: Unserved {
    if needs_module.describes(entry, window, closed_days) { describes(entry, window, unavailable) }
  }

  free_days_are_available(closed_days, unavailable, window.first, window.last)
  if window.interval is some(interval) {
    closed_runs_agree(closed_days, unavailable, window.first, window.last, interval)
    prove every entry: Unserved {
      if closures.is_earliest(entry.closure, window, interval, closed_days) {
        closures.is_earliest(entry.closure, window, interval, unavailable)
      }
    }
  }
}

proof fn closed_runs_agree(days: [Int], others: [Int], first: Int, last: Int, length: Int) {
  require are_same_days(days, others)
  claim runs.has_closed_run(days, first, last, length)
    == runs.has_closed_run(others, first, last, length)
}

proof fn free_days_are_available(closed_days: [Int], unavailable: [Int], first: Int, last: Int) {
  require is_ascending(closed_days)
  require every day in closed_days { unavailable.has(day) }
  require every day in unavailable { closed_days.has(day) }
  decreases last - first + 1
  claim free_within(closed_days, first, last)
    == range_list(first, last + 1).count(day => not unavailable.has(day))

  if first <= last {
    free_days_are_available(closed_days, unavailable, first, last - 1)
    counting.count_one_day(closed_days, last)
  }
}
