// Why the days that `choosing` picks for the shares and due days are the best for the caller's own
// windows.
part of visits

// Whether each share is of the visits that its item is due, and that the bookings don't give it.
spec fn asks_for_the_rest(
  shares: [Share],
  windows: [Window],
  booked_days: [Int],
  unavailable: [Int],
) -> Bool {
  are_shares_of(shares, windows) and every item, window in windows {
    shares[item].needs
      == max(visits_due(window, unavailable) - within(booked_days, window.first, window.last), 0)
  }
}

spec fn are_kept_items(items: [Size], windows: [Window], unavailable: [Int]) -> Bool {
  (every item in items {
    item < windows.size and has_interval_to_keep(windows[item], unavailable)
  })
    and every item, window in windows {
      items.has(item) or not has_interval_to_keep(window, unavailable)
    }
}

// Whether each item takes what it's due from the bookings first, and asks for the rest to be added.
spec fn are_right_needs(needs: Needs, windows: [Window], calendar: Calendar) -> Bool {
  are_kept_items(needs.with_intervals, windows, calendar.unavailable)
    and asks_for_the_rest(needs.added, windows, calendar.booked_days, calendar.unavailable)
    and are_shares_of(needs.booked, windows)
    and every item, window in windows {
      needs.booked[item].needs + needs.added[item].needs == visits_due(window, calendar.unavailable)
    }
}

spec fn are_blocked_days(days: [Int], calendar: Calendar) -> Bool {
  is_ascending(days) and counting.is_union(days, calendar.booked_days, calendar.closed_days)
}

// Whether these days would do, and no others that would are fewer, or put a visit off for longer.
spec fn is_best_choice(days: [Int], windows: [Window], booked: [Int], unavailable: [Int]) -> Bool {
  would_do(days, windows, booked, unavailable) and every extra: List<Int> {
    if would_do(extra, windows, booked, unavailable) {
      days.size <= extra.size and is_never_ahead(days, extra)
    }
  }
}

proof fn shares_can_be_met(
  needs: Needs,
  windows: [Window],
  calendar: Calendar,
  blocked_days: [Int],
) {
  spec booked_days = calendar.booked_days
  spec closed_days = calendar.closed_days

  require windows.size <= Size.max_items()
  require are_right_needs(needs, windows, calendar), are_blocked_days(blocked_days, calendar)

  claim every share in needs.added {
    share.needs <= free_within(blocked_days, share.first, share.last)
  } by {
    free_days_are_available(closed_days, calendar.unavailable, share.first, share.last)
    counting.union_adds_up(blocked_days, booked_days, closed_days, share.first, share.last)
    counting.disjoint_days_fit(booked_days, closed_days, share.first, share.last)
  }
}

spec fn are_first_dues(dues: [Due], windows: [Window], unavailable: [Int]) -> Bool {
  (every due in dues {
    any window in windows {
      can_be_served(window, unavailable) and is_first_due(due, window)
    }
  })
    and every window in windows {
      not can_be_served(window, unavailable)
        or is_first_due(none, window)
        or any due in dues { is_first_due(due, window) }
    }
}

proof fn dues_can_be_kept(
  dues: [Due],
  windows: [Window],
  unavailable: [Int],
  booked_days: [Int],
  blocked_days: [Int],
) {
  require are_first_dues(dues, windows, unavailable)
  require every day in blocked_days { booked_days.has(day) or unavailable.has(day) }
  claim choosing.can_keep_all(dues, booked_days, blocked_days)

  prove every end: Int {
    every length: Int {
      if choosing.asks_for(dues, end, length) {
        runs.meets_run(booked_days, end, length)
          or not runs.is_closed_run(blocked_days, end, length)
      }
    }
  } by {
    prove not runs.is_closed_run(unavailable, end, length)
  }
}

// What `fewest_days` is asked for is just what the caller asked for.
proof fn same_problem(
  extra: [Int],
  windows: [Window],
  booked: [Int],
  unavailable: [Int],
  shares: [Share],
  dues: [Due],
  booked_days: [Int],
  blocked_days: [Int],
) {
  require is_ascending(booked_days), are_same_days(booked_days, booked)
  require every day in extra {
    blocked_days.has(day) == (booked.has(day) or unavailable.has(day))
  }

  require asks_for_the_rest(shares, windows, booked_days, unavailable),
    are_first_dues(dues, windows, unavailable)
  claim would_do(extra, windows, booked, unavailable)
    == (choosing.serves_all(extra, shares, blocked_days)
      and choosing.keeps_all(extra, dues, booked_days))

  dues_stand_for_intervals(extra, dues, windows, booked, unavailable, booked_days)
  if is_ascending(extra) and counting.are_disjoint(extra, blocked_days) {
    prove every item, window in windows {
      (range_list(window.first, window.last + 1).count(day => booked.has(day) or extra.has(day))
          >= visits_due(window, unavailable))
        == (within(extra, shares[item].first, shares[item].last) >= shares[item].needs)
    } by {
      visit_days_add_up(booked_days, booked, extra, window.first, window.last)
    }
  }
}

proof fn dues_stand_for_intervals(
  extra: [Int],
  dues: [Due],
  windows: [Window],
  booked: [Int],
  unavailable: [Int],
  booked_days: [Int],
) {
  require are_first_dues(dues, windows, unavailable), are_same_days(booked_days, booked)
  claim choosing.keeps_all(extra, dues, booked_days) == every window in windows {
    not can_be_served(window, unavailable) or keeps_interval(booked + extra, window)
  }

  prove every end: Int {
    every length: Int {
      runs.meets_run(booked + extra, end, length)
        == (runs.meets_run(booked_days, end, length) or runs.meets_run(extra, end, length))
    }
  }
}

proof fn kept_items_are_served(
  items: [Size],
  windows: [Window],
  booked: [Int],
  unavailable: [Int],
  booked_days: [Int],
  added_days: [Int],
) {
  require windows.size <= Size.max_items()
  require are_kept_items(items, windows, unavailable),
    would_do(added_days, windows, booked, unavailable)
  require is_ascending(booked_days), are_same_days(booked_days, booked)
  claim every item in items { joining.is_served(windows[item], booked_days, added_days) } by {
    visit_days_add_up(booked_days, booked, added_days, windows[item].first, windows[item].last)
  }
}

proof fn visit_days_add_up(booked_days: [Int], booked: [Int], extra: [Int], first: Int, last: Int) {
  require is_ascending(booked_days), is_ascending(extra)
  require every day in booked { booked_days.has(day) }
  require every day in booked_days { booked.has(day) }
  require every day in extra { not booked.has(day) }
  decreases last - first + 1
  claim range_list(first, last + 1).count(day => booked.has(day) or extra.has(day))
    == within(booked_days, first, last) + within(extra, first, last)

  if first <= last {
    visit_days_add_up(booked_days, booked, extra, first, last - 1)
    counting.split_within(booked_days, first, last - 1, last)
    counting.count_one_day(booked_days, last)
  }
}
