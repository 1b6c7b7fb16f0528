// Why each item in a new plan is a member of the visits that it should be.
part of visits

// Whether each share has the days of the window at its position, whatever it needs.
spec fn are_shares_of(shares: [Share], windows: [Window]) -> Bool {
  shares.size == windows.size and every item, window in windows {
    shares[item].first == window.first and shares[item].last == window.last
  }
}

spec fn has_enough_days(days: [Int], shares: [Share]) -> Bool {
  every share in shares { share.needs <= within(days, share.first, share.last) }
}

// The visit is on one of the days, and serves just the items that have it in their round, or else
// among their latest.
spec fn has_exact_members(visit: Visit, shares: [Share], rounds: Rounds, days: [Int]) -> Bool {
  days.has(visit.day) and every item, share in shares {
    visit.members.has(item) == grouping.is_member(item, visit.day, share, rounds, days)
  }
}

spec fn has_its_share(
  visit: Visit,
  needs: Needs,
  rounds: Rounds,
  booked_days: [Int],
  added_days: [Int],
) -> Bool {
  if visit.is_booked {
    has_exact_members(visit, needs.booked, rounds, booked_days)
  } else {
    has_exact_members(visit, needs.added, rounds, added_days)
  }
}

// There's a round for just the served items that have intervals, with the days that each should
// join.
spec fn are_right_rounds(
  rounds: Rounds,
  windows: [Window],
  calendar: Calendar,
  added_days: [Int],
) -> Bool {
  fit_windows(rounds, windows)
    and (every item, window in windows {
      rounds.has(item) == has_interval_to_keep(window, calendar.unavailable)
    })
    and every _, round in rounds {
      joining.are_right_days(round.days, round.window, calendar.booked_days, added_days)
    }
}

// There's one visit on each booked or added day, and no other.
spec fn are_visits_on(visits: [Visit], booked_days: [Int], added_days: [Int]) -> Bool {
  has_one_visit_a_day(visits)
    and (every visit in visits {
      visit.is_booked == booked_days.has(visit.day) and visit.is_booked != added_days.has(visit.day)
    })
    and (every day in booked_days {
      any visit in visits { visit.day == day }
    })
    and every day in added_days {
      any visit in visits { visit.day == day }
    }
}

// Each item is a member on the days of its round, or if it has none, on as many as its shares need.
spec fn follow_shares(
  visits: [Visit],
  windows: [Window],
  needs: Needs,
  rounds: Rounds,
  booked_days: [Int],
  added_days: [Int],
) -> Bool {
  are_shares_of(needs.booked, windows)
    and are_shares_of(needs.added, windows)
    and (every visit in visits {
      suits_members(visit, windows) and has_its_share(visit, needs, rounds, booked_days, added_days)
    })
    and (every item, round in rounds { round.days == days_of(item, visits) })
    and every item in 0..windows.size {
      rounds.has(item)
        or visits_received(visits, item) == needs.booked[item].needs + needs.added[item].needs
    }
}

// An item that needs an added visit uses every booked one in its window. Among visits of one kind,
// a later day has fewer after it, so it's among the latest if an earlier one is.
proof fn booked_then_latest(
  visits: [Visit],
  needs: Needs,
  rounds: Rounds,
  booked_days: [Int],
  added_days: [Int],
  windows: [Window],
  item: Int,
) {
  require 0 <= item < windows.size, not rounds.has(item)
  require are_shares_of(needs.booked, windows), are_shares_of(needs.added, windows)

  spec booked = needs.booked[item]

  require needs.added[item].needs == 0
    or booked.needs == within(booked_days, booked.first, booked.last)
  require every visit in visits { has_its_share(visit, needs, rounds, booked_days, added_days) }

  claim takes_preferred_visits(visits, item, windows[item])
}

proof fn round_has_its_days(days: [Int], item: Size, visits: [Visit]) {
  require has_one_visit_a_day(visits), is_ascending(days)
  require every visit in visits { visit.members.has(item) == days.has(visit.day) }
  require every day in days {
    any visit in visits { visit.day == day }
  }

  claim days == days_of(item, visits)

  // Two ascending lists that have the same days are equal.
  prove is_ascending(days_of(item, visits))
}

proof fn round_joins_when_due(
  item: Size,
  window: Window,
  visits: [Visit],
  booked_days: [Int],
  added_days: [Int],
) {
  spec days = days_of(item, visits)
  spec visit_days = visits.map(visit => visit.day)

  require joining.are_right_days(days, window, booked_days, added_days)
  require has_one_visit_a_day(visits), are_same_days(visit_days, booked_days + added_days)
  require every visit in visits { visit.is_booked == booked_days.has(visit.day) }

  claim joins_when_due(visits, item, window)

  prove every visit in visits {
    visit.members.has(item) == days.has(visit.day) and visit_days.has(visit.day)
  }

  prove every when_due: List<Int> {
    if runs.are_joined_when_due(when_due, window, booked_days + added_days)
        and joining.makes_up_needs(days, when_due, window, booked_days, added_days) {
      runs.are_joined_when_due(when_due, window, visit_days)
        and takes_the_rest(visits, item, window, when_due)
    }
  } by {
    prove runs.are_joined_when_due(when_due, window, visit_days)
    prove takes_the_rest(visits, item, window, when_due)
  }
}

proof fn rounds_join_when_due(
  rounds: Rounds,
  visits: [Visit],
  windows: [Window],
  unavailable: [Int],
  booked_days: [Int],
  added_days: [Int],
) {
  require windows.size <= Size.max_items()
  require are_rounds(rounds, visits, windows, unavailable),
    are_visits_on(visits, booked_days, added_days)
  require every _, round in rounds {
    joining.are_right_days(round.days, round.window, booked_days, added_days)
  }

  claim every item, window in windows {
    if has_interval_to_keep(window, unavailable) { joins_when_due(visits, item, window) }
  } by {
    prove rounds.get(item) is some(round)
      and round.window == window
      and round.days == days_of(item, visits)
    round_joins_when_due(item, window, visits, booked_days, added_days)
  }
}
