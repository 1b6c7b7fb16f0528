// Lemmas that carry facts about day lists over to the caller's own lists.
part of visits

proof fn free_days_are_available(closed_days: [Int], unavailable: [Int], first: Int, last: Int) {
  require is_ascending(closed_days)
  require every day in closed_days { unavailable.has(day) }
  require every day in unavailable { closed_days.has(day) }
  decreases last - first + 1
  claim free_within(closed_days, first, last)
    == range_list(first, last + 1).count(day => not unavailable.has(day))

  if first <= last {
    free_days_are_available(closed_days, unavailable, first, last - 1)
    counting.count_one_day(closed_days, last)
  }
}

proof fn visit_days_add_up(booked_days: [Int], booked: [Int], extra: [Int], first: Int, last: Int) {
  require is_ascending(booked_days), is_ascending(extra)
  require every day in booked { booked_days.has(day) }
  decreases last - first + 1
  claim range_list(first, last + 1).count(day => booked.has(day) or extra.has(day))
    <= within(booked_days, first, last) + within(extra, first, last)

  if first <= last {
    visit_days_add_up(booked_days, booked, extra, first, last - 1)
    counting.split_within(booked_days, first, last - 1, last)
    counting.count_one_day(booked_days, last)
  }
}

spec fn has_exact_leeway(visit: Visit, windows: [Window], taken_days: [Int]) -> Bool {
  if visit.is_booked {
    return visit.leeway.earliest == visit.day and visit.leeway.latest == visit.day
  }

  leeway_module.is_exact(visit.leeway, visit.day, visit.members, windows, taken_days)
}

proof fn leeway_ignores_needs(
  visit: Visit,
  shares: [Window],
  windows: [Window],
  taken_days: [Int],
) {
  require have_same_days(shares, windows), has_exact_leeway(visit, shares, taken_days)
  claim has_exact_leeway(visit, windows, taken_days)

  prove every day: Int {
    leeway_module.suits_all(day, visit.members, shares)
      == leeway_module.suits_all(day, visit.members, windows)
  }
}

// Whether the two lists differ only in how many visits each window needs.
spec fn have_same_days(shares: [Window], windows: [Window]) -> Bool {
  shares.size == windows.size and every item, window in windows {
    shares[item].first == window.first and shares[item].last == window.last
  }
}

spec fn has_enough_days(days: [Int], windows: [Window]) -> Bool {
  every window in windows { window.needs <= within(days, window.first, window.last) }
}
