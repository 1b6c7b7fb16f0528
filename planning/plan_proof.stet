// Lemmas that carry facts about day lists over to the caller's own lists, and to the visits.
part of visits

proof fn free_days_are_available(closed_days: [Int], unavailable: [Int], first: Int, last: Int) {
  require is_ascending(closed_days)
  require every day in closed_days { unavailable.has(day) }
  require every day in unavailable { closed_days.has(day) }
  decreases last - first + 1
  claim free_within(closed_days, first, last)
    == range_list(first, last + 1).count(day => not unavailable.has(day))

  if first <= last {
    free_days_are_available(closed_days, unavailable, first, last - 1)
    counting.count_one_day(closed_days, last)
  }
}

proof fn visit_days_add_up(booked_days: [Int], booked: [Int], extra: [Int], first: Int, last: Int) {
  require is_ascending(booked_days), is_ascending(extra)
  require every day in booked { booked_days.has(day) }
  require every day in booked_days { booked.has(day) }
  require every day in extra { not booked.has(day) }
  decreases last - first + 1
  claim range_list(first, last + 1).count(day => booked.has(day) or extra.has(day))
    == within(booked_days, first, last) + within(extra, first, last)

  if first <= last {
    visit_days_add_up(booked_days, booked, extra, first, last - 1)
    counting.split_within(booked_days, first, last - 1, last)
    counting.count_one_day(booked_days, last)
  }
}

spec fn has_exact_leeway(
  visit: Visit,
  windows: [Window],
  rounds: Rounds,
  taken_days: [Int],
) -> Bool {
  if visit.is_booked {
    return visit.leeway.earliest == visit.day and visit.leeway.latest == visit.day
  }

  leeway_module.is_exact(visit.leeway, visit.day, visit.members, windows, rounds, taken_days)
}

// Whether the two lists differ only in how many visits each window needs.
spec fn have_same_days(shares: [Share], windows: [Window]) -> Bool {
  shares.size == windows.size and every item, window in windows {
    shares[item].first == window.first and shares[item].last == window.last
  }
}

spec fn has_enough_days(days: [Int], windows: [Share]) -> Bool {
  every window in windows { window.needs <= within(days, window.first, window.last) }
}

// The visit is on one of the days, and serves just the windows that have it among their latest.
spec fn has_exact_members(visit: Visit, windows: [Share], days: [Int]) -> Bool {
  days.has(visit.day) and every item, window in windows {
    visit.members.has(item) == grouping.is_among_latest(visit.day, window, days)
  }
}

spec fn has_its_share(visit: Visit, needs: Needs, booked_days: [Int], added_days: [Int]) -> Bool {
  if visit.is_booked {
    has_exact_members(visit, needs.booked, booked_days)
  } else {
    has_exact_members(visit, needs.added, added_days)
  }
}

// An item that needs an added visit uses every booked one in its window. Among visits of one kind,
// a later day has fewer after it, so it's among the latest if an earlier one is.
proof fn booked_then_latest(
  visits: [Visit],
  needs: Needs,
  booked_days: [Int],
  added_days: [Int],
  windows: [Window],
  item: Int,
) {
  require 0 <= item < windows.size
  require have_same_days(needs.booked, windows), have_same_days(needs.added, windows)

  spec booked = needs.booked[item]

  require needs.added[item].needs == 0
    or booked.needs == within(booked_days, booked.first, booked.last)
  require every visit in visits { has_its_share(visit, needs, booked_days, added_days) }

  claim takes_preferred_visits(visits, item, windows[item])
}
