// Why every added visit has a member, and no room to slide later: leaving it out or putting it off
// would be another choice of days, with fewer visits by its day than the plan has.
part of visits

proof fn cannot_wait(
  at: Int,
  visits: [Visit],
  windows: [Window],
  booked: [Int],
  unavailable: [Int],
  added_days: [Int],
) {
  require windows.size <= Size.max_items(), added_days.size <= Size.max_items()
  require is_good_plan(visits, windows, booked, unavailable), 0 <= at < visits.size
  require is_ascending(added_days),
    every day in added_days { not booked.has(day) and not unavailable.has(day) }
  require every visit in visits { visit.is_booked or added_days.has(visit.day) }
  require every day in added_days {
    any visit in visits { visit.day == day }
  }

  require every extra: List<Int> {
    if would_do(extra, windows, booked, unavailable) { is_never_ahead(added_days, extra) }
  }

  spec visit = visits[at]
  spec later = visit.leeway.latest

  require not visit.is_booked,
    visit.day <= later,
    could_be_on(later, visit, visits, windows, unavailable)

  claim not visit.members.is_empty() and later == visit.day

  if visit.members.is_empty() or visit.day < later {
    spec days = visits.map(own => own.day).with_item_at(at, later)
    one_move_is_a_joint_move(at, later, visits, windows, booked, unavailable)
    distinct_moves_are_harmless(days, visits, windows, booked, unavailable)

    spec extra = put_off(added_days, visit.day, later)
    prove every day in extra { not booked.has(day) and not unavailable.has(day) }

    moved_days_would_do(extra, days, visits, windows, booked, unavailable)

    // So `extra` has as many visits by this day as the plan, though `put_off` left it one short.
    prove made_by(added_days, visit.day) <= made_by(extra, visit.day)
  }
}

// Takes `day` out of the day list, and puts `later` in if it's really later.
spec fn put_off(days: [Int], day: Int, later: Int) -> [Int] {
  require is_ascending(days), days.has(day), day <= later
  claim is_ascending(result)
    and result.size <= days.size
    and made_by(result, day) < made_by(days, day)
  claim every other in result { days.has(other) or (other == later and day < later) }
  claim (day == later or result.has(later))
    and every other in days { other == day or result.has(other) }

  days.filter(other => other < later and other != day)
    + (if day < later { [later] } else { [] })
    + days.filter(other => later < other)
}

proof fn moved_days_would_do(
  extra: [Int],
  days: [Int],
  visits: [Visit],
  windows: [Window],
  booked: [Int],
  unavailable: [Int],
) {
  require windows.size <= Size.max_items()
  require is_harmless_move(days, visits, windows, booked, unavailable)
  require is_ascending(extra),
    every day in extra { not booked.has(day) and not unavailable.has(day) }
  require every at, visit in visits {
    visit.members.is_empty() or booked.has(days[at]) or extra.has(days[at])
  }

  claim would_do(extra, windows, booked, unavailable)

  prove every item, window in windows {
    range_list(window.first, window.last + 1).count(day => booked.has(day) or extra.has(day))
      >= days_served(item, window.first, window.last, days, visits)
  }

  prove every item, window in windows {
    if can_be_served(window, unavailable) { keeps_interval(booked + extra, window) }
  } by {
    runs.more_days_keep_it(days_after_move(item, days, visits), booked + extra, window)
  }
}
