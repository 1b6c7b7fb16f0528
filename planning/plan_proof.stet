// Lemmas that carry facts about day lists over to the caller's own lists, and to the visits.
part of visits

proof fn free_days_are_available(closed_days: [Int], unavailable: [Int], first: Int, last: Int) {
  require is_ascending(closed_days)
  require every day in closed_days { unavailable.has(day) }
  require every day in unavailable { closed_days.has(day) }
  decreases last - first + 1
  claim free_within(closed_days, first, last)
    == range_list(first, last + 1).count(day => not unavailable.has(day))

  if first <= last {
    free_days_are_available(closed_days, unavailable, first, last - 1)
    counting.count_one_day(closed_days, last)
  }
}

proof fn visit_days_add_up(booked_days: [Int], booked: [Int], extra: [Int], first: Int, last: Int) {
  require is_ascending(booked_days), is_ascending(extra)
  require every day in booked { booked_days.has(day) }
  require every day in booked_days { booked.has(day) }
  require every day in extra { not booked.has(day) }
  decreases last - first + 1
  claim range_list(first, last + 1).count(day => booked.has(day) or extra.has(day))
    == within(booked_days, first, last) + within(extra, first, last)

  if first <= last {
    visit_days_add_up(booked_days, booked, extra, first, last - 1)
    counting.split_within(booked_days, first, last - 1, last)
    counting.count_one_day(booked_days, last)
  }
}

proof fn unserved_are_named(
  unserved: [Unserved],
  windows: [Window],
  closed_days: [Int],
  unavailable: [Int],
) {
  require is_ascending(closed_days), are_same_days(closed_days, unavailable)
  require needs_module.lists_unserved(unserved, windows, closed_days, windows.size)
  claim names_unserved(unserved, windows, unavailable)
  claim every entry in unserved {
    every days: List<Int> {
      entry.item < windows.size and not would_serve(days, windows[entry.item], unavailable)
    }
  } by {
    closed_days_agree(windows[entry.item], closed_days, unavailable)
  }

  prove every window in windows {
    needs_module.is_servable(window, closed_days) == can_be_served(window, unavailable)
  } by {
    closed_days_agree(window, closed_days, unavailable)
  }

  prove every entry in unserved { describes(entry, windows[entry.item], unavailable) } by {
    closed_days_agree(windows[entry.item], closed_days, unavailable)
  }
}

// Whether each share is of the visits that its item is due, and that the bookings don't give it.
spec fn asks_for_the_rest(
  shares: [Share],
  windows: [Window],
  booked_days: [Int],
  unavailable: [Int],
) -> Bool {
  are_shares_of(shares, windows) and every item, window in windows {
    shares[item].needs
      == max(visits_due(window, unavailable) - within(booked_days, window.first, window.last), 0)
  }
}

// What `fewest_days` is asked for is just what the caller asked for.
proof fn same_problem(
  extra: [Int],
  windows: [Window],
  booked: [Int],
  unavailable: [Int],
  shares: [Share],
  dues: [Due],
  booked_days: [Int],
  blocked_days: [Int],
) {
  require is_ascending(booked_days), are_same_days(booked_days, booked)
  require every day in extra {
    blocked_days.has(day) == (booked.has(day) or unavailable.has(day))
  }

  require asks_for_the_rest(shares, windows, booked_days, unavailable),
    are_first_dues(dues, windows, unavailable)
  claim would_do(extra, windows, booked, unavailable)
    == (choosing.serves_all(extra, shares, blocked_days)
      and choosing.keeps_all(extra, dues, booked_days))

  dues_stand_for_intervals(extra, dues, windows, booked, unavailable, booked_days)
  if is_ascending(extra) and counting.are_disjoint(extra, blocked_days) {
    prove every item, window in windows {
      (range_list(window.first, window.last + 1).count(day => booked.has(day) or extra.has(day))
          >= visits_due(window, unavailable))
        == (within(extra, shares[item].first, shares[item].last) >= shares[item].needs)
    } by {
      visit_days_add_up(booked_days, booked, extra, window.first, window.last)
    }
  }
}

spec fn has_exact_leeway(
  visit: Visit,
  windows: [Window],
  rounds: Rounds,
  taken_days: [Int],
) -> Bool {
  if visit.is_booked {
    return visit.leeway.earliest == visit.day and visit.leeway.latest == visit.day
  }

  leeway_module.is_exact(visit.leeway, visit.day, visit.members, windows, rounds, taken_days)
}

// Whether each share has the days of the window at its position, whatever it needs.
spec fn are_shares_of(shares: [Share], windows: [Window]) -> Bool {
  shares.size == windows.size and every item, window in windows {
    shares[item].first == window.first and shares[item].last == window.last
  }
}

spec fn has_enough_days(days: [Int], shares: [Share]) -> Bool {
  every share in shares { share.needs <= within(days, share.first, share.last) }
}

// The visit is on one of the days, and serves just the items that have it in their round, or else
// among their latest.
spec fn has_exact_members(visit: Visit, shares: [Share], rounds: Rounds, days: [Int]) -> Bool {
  days.has(visit.day) and every item, share in shares {
    visit.members.has(item) == grouping.is_member(item, visit.day, share, rounds, days)
  }
}

spec fn has_its_share(
  visit: Visit,
  needs: Needs,
  rounds: Rounds,
  booked_days: [Int],
  added_days: [Int],
) -> Bool {
  if visit.is_booked {
    has_exact_members(visit, needs.booked, rounds, booked_days)
  } else {
    has_exact_members(visit, needs.added, rounds, added_days)
  }
}

// An item that needs an added visit uses every booked one in its window. Among visits of one kind,
// a later day has fewer after it, so it's among the latest if an earlier one is.
proof fn booked_then_latest(
  visits: [Visit],
  needs: Needs,
  rounds: Rounds,
  booked_days: [Int],
  added_days: [Int],
  windows: [Window],
  item: Int,
) {
  require 0 <= item < windows.size, not rounds.has(item)
  require are_shares_of(needs.booked, windows), are_shares_of(needs.added, windows)

  spec booked = needs.booked[item]

  require needs.added[item].needs == 0
    or booked.needs == within(booked_days, booked.first, booked.last)
  require every visit in visits { has_its_share(visit, needs, rounds, booked_days, added_days) }

  claim takes_preferred_visits(visits, item, windows[item])
}
