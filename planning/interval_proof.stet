// Lemmas that carry facts about due days and rounds over to the caller's windows, and to the
// visits.
part of visits

proof fn closed_days_agree(window: Window, closed_days: [Int], unavailable: [Int]) {
  require is_ascending(closed_days), are_same_days(closed_days, unavailable)
  claim needs_module.is_servable(window, closed_days) == can_be_served(window, unavailable)
  claim every entry: Unserved {
    if needs_module.describes(entry, window, closed_days) { describes(entry, window, unavailable) }
  }

  free_days_are_available(closed_days, unavailable, window.first, window.last)
  if window.interval is some(interval) {
    closed_runs_agree(closed_days, unavailable, window.first, window.last, interval)
    prove every entry: Unserved {
      if closures.is_earliest(entry.closure, window, interval, closed_days) {
        closures.is_earliest(entry.closure, window, interval, unavailable)
      }
    }
  }
}

proof fn closed_runs_agree(days: [Int], others: [Int], first: Int, last: Int, length: Int) {
  require are_same_days(days, others)
  claim runs.has_closed_run(days, first, last, length)
    == runs.has_closed_run(others, first, last, length)
}

spec fn are_first_dues(dues: [Due], windows: [Window], unavailable: [Int]) -> Bool {
  (every due in dues {
    any window in windows {
      can_be_served(window, unavailable) and is_first_due(due, window)
    }
  })
    and every window in windows {
      not can_be_served(window, unavailable)
        or is_first_due(none, window)
        or any due in dues { is_first_due(due, window) }
    }
}

spec fn are_kept_items(items: [Size], windows: [Window], unavailable: [Int]) -> Bool {
  (every item in items {
    item < windows.size and has_interval_to_keep(windows[item], unavailable)
  })
    and every item, window in windows {
      items.has(item) or not has_interval_to_keep(window, unavailable)
    }
}

proof fn kept_items_are_served(
  items: [Size],
  windows: [Window],
  booked: [Int],
  unavailable: [Int],
  booked_days: [Int],
  added_days: [Int],
) {
  require windows.size <= Size.max_items()
  require are_kept_items(items, windows, unavailable),
    would_do(added_days, windows, booked, unavailable)
  require is_ascending(booked_days), are_same_days(booked_days, booked)
  claim every item in items { joining.is_served(windows[item], booked_days, added_days) } by {
    visit_days_add_up(booked_days, booked, added_days, windows[item].first, windows[item].last)
  }
}

proof fn dues_can_be_kept(
  dues: [Due],
  windows: [Window],
  unavailable: [Int],
  booked_days: [Int],
  blocked_days: [Int],
) {
  require are_first_dues(dues, windows, unavailable)
  require every day in blocked_days { booked_days.has(day) or unavailable.has(day) }
  claim choosing.can_keep_all(dues, booked_days, blocked_days)

  prove every end: Int {
    every length: Int {
      if choosing.asks_for(dues, end, length) {
        runs.meets_run(booked_days, end, length)
          or not runs.is_closed_run(blocked_days, end, length)
      }
    }
  } by {
    prove not runs.is_closed_run(unavailable, end, length)
  }
}

proof fn dues_stand_for_intervals(
  extra: [Int],
  dues: [Due],
  windows: [Window],
  booked: [Int],
  unavailable: [Int],
  booked_days: [Int],
) {
  require are_first_dues(dues, windows, unavailable), are_same_days(booked_days, booked)
  claim choosing.keeps_all(extra, dues, booked_days) == every window in windows {
    not can_be_served(window, unavailable) or keeps_interval(booked + extra, window)
  }

  prove every end: Int {
    every length: Int {
      runs.meets_run(booked + extra, end, length)
        == (runs.meets_run(booked_days, end, length) or runs.meets_run(extra, end, length))
    }
  }
}

proof fn round_has_its_days(days: [Int], item: Size, visits: [Visit]) {
  require has_one_visit_a_day(visits), is_ascending(days)
  require every visit in visits { visit.members.has(item) == days.has(visit.day) }
  require every day in days {
    any visit in visits { visit.day == day }
  }

  claim days == days_of(item, visits)

  prove is_ascending(days_of(item, visits))

  same_members_sorted(days, days_of(item, visits), (day, other) => day < other)
}

proof fn round_joins_when_due(
  item: Size,
  window: Window,
  visits: [Visit],
  booked_days: [Int],
  added_days: [Int],
) {
  spec days = days_of(item, visits)
  spec visit_days = visits.map(visit => visit.day)

  require joining.are_right_days(days, window, booked_days, added_days)
  require has_one_visit_a_day(visits), are_same_days(visit_days, booked_days + added_days)
  require every visit in visits { visit.is_booked == booked_days.has(visit.day) }

  claim joins_when_due(visits, item, window)

  prove every visit in visits {
    visit.members.has(item) == days.has(visit.day) and visit_days.has(visit.day)
  }

  prove every when_due: List<Int> {
    if runs.are_joined_when_due(when_due, window, booked_days + added_days)
        and joining.makes_up_needs(days, when_due, window, booked_days, added_days) {
      runs.are_joined_when_due(when_due, window, visit_days)
        and takes_the_rest(visits, item, window, when_due)
    }
  } by {
    prove runs.are_joined_when_due(when_due, window, visit_days)
    prove takes_the_rest(visits, item, window, when_due)
  }
}

proof fn rounds_join_when_due(
  rounds: Rounds,
  visits: [Visit],
  windows: [Window],
  unavailable: [Int],
  booked_days: [Int],
  added_days: [Int],
) {
  require windows.size <= Size.max_items()
  require are_rounds(rounds, visits, windows, unavailable), has_one_visit_a_day(visits)
  require every _, round in rounds {
    joining.are_right_days(round.days, round.window, booked_days, added_days)
  }

  require every visit in visits {
    visit.is_booked == booked_days.has(visit.day) and visit.is_booked != added_days.has(visit.day)
  }

  require every day in booked_days {
    any visit in visits { visit.day == day }
  }

  require every day in added_days {
    any visit in visits { visit.day == day }
  }

  claim every item, window in windows {
    if has_interval_to_keep(window, unavailable) { joins_when_due(visits, item, window) }
  } by {
    prove rounds.get(item) is some(round)
      and round.window == window
      and round.days == days_of(item, visits)
    round_joins_when_due(item, window, visits, booked_days, added_days)
  }
}

proof fn plan_is_good(
  rounds: Rounds,
  visits: [Visit],
  windows: [Window],
  booked: [Int],
  unavailable: [Int],
) {
  require windows.size <= Size.max_items()
  require are_rounds(rounds, visits, windows, unavailable),
    has_one_visit_a_day(visits),
    keeps_bookings(visits, booked)
  require every visit in visits {
    suits_members(visit, windows) and not unavailable.has(visit.day)
  }

  require every item, window in windows {
    if has_interval_to_keep(window, unavailable) {
      joins_when_due(visits, item, window)
    } else {
      visits_received(visits, item) == visits_due(window, unavailable)
    }
  }

  claim is_good_plan(visits, windows, booked, unavailable)

  prove every item, window in windows {
    if has_interval_to_keep(window, unavailable) {
      visits_received(visits, item) >= window.needs
        and keeps_interval(days_of(item, visits), window)
    }
  }
}
