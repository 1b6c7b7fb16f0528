// Why the plan that `plan` returns keeps its claims, and those on Plan, given what each step
// claims.
part of visits

proof fn new_visits_keep_rules(
  visits: [Visit],
  windows: [Window],
  calendar: Calendar,
  needs: Needs,
  rounds: Rounds,
  added_days: [Int],
) {
  spec booked = calendar.booked
  spec unavailable = calendar.unavailable
  spec booked_days = calendar.booked_days

  require windows.size <= Size.max_items()
  require every window in windows { not is_too_large(window, unavailable) }
  require are_right_needs(needs, windows, calendar),
    would_do(added_days, windows, booked, unavailable)
  require are_right_rounds(rounds, windows, calendar, added_days)
  require are_visits_on(visits, booked_days, added_days),
    follow_shares(visits, windows, needs, rounds, booked_days, added_days)

  claim is_good_plan(visits, windows, booked, unavailable)
  claim are_rounds(rounds, visits, windows, unavailable)
  claim every item, window in windows { takes_right_visits(visits, item, window, unavailable) }
  claim every item in 0..windows.size { visits_received(visits, item) <= most_visits_given }

  prove every item, window in windows {
    if not has_interval_to_keep(window, unavailable) {
      visits_received(visits, item) == visits_due(window, unavailable)
        and takes_preferred_visits(visits, item, window)
    }
  } by {
    booked_then_latest(visits, needs, rounds, booked_days, added_days, windows, item)
  }

  rounds_join_when_due(rounds, visits, windows, unavailable, booked_days, added_days)
  plan_is_good(rounds, visits, windows, booked, unavailable)
  prove every item, window in windows { visits_received(visits, item) <= most_visits_given } by {
    visits_are_bounded(visits, item, window, unavailable)
  }
}

proof fn new_leeways_are_right(
  visits: [Visit],
  windows: [Window],
  calendar: Calendar,
  rounds: Rounds,
  added_days: [Int],
  blocked_days: [Int],
  taken_days: [Int],
) {
  spec booked = calendar.booked
  spec unavailable = calendar.unavailable
  spec booked_days = calendar.booked_days

  require windows.size <= Size.max_items(), added_days.size <= Size.max_items()
  require is_good_plan(visits, windows, booked, unavailable),
    are_rounds(rounds, visits, windows, unavailable)
  require is_best_choice(added_days, windows, booked, unavailable),
    are_visits_on(visits, booked_days, added_days)
  require are_blocked_days(blocked_days, calendar),
    counting.is_union(taken_days, blocked_days, added_days)
  require every visit in visits { has_exact_leeway(visit, windows, rounds, taken_days) }

  claim are_taken_days(taken_days, visits, unavailable)
  claim every visit in visits {
    has_right_leeway(visit, visits, windows, unavailable, taken_days)
  }

  claim every visit in visits {
    visit.leeway.latest == visit.day and (visit.is_booked or not visit.members.is_empty())
  }

  prove every day: Int {
    taken_days.has(day) == (unavailable.has(day) or booked_days.has(day) or added_days.has(day))
  } by {
    // One list at a time keeps the search short.
    prove calendar.closed_days.has(day) == unavailable.has(day)

    // The blocked days are the booked and the closed ones.
    counting.union_has(blocked_days, booked_days, calendar.closed_days, day)

    // The taken days are those and the added ones.
    counting.union_has(taken_days, blocked_days, added_days, day)
  }

  prove every visit in visits {
    has_right_leeway(visit, visits, windows, unavailable, taken_days)
  } by {
    leeway_is_right(visit, visits, windows, booked, unavailable, rounds, taken_days)
  }

  prove every at, visit in visits {
    if not visit.is_booked {
      not visit.members.is_empty() and visit.leeway.latest == visit.day
    }
  } by {
    cannot_wait(at, visits, windows, booked, unavailable, added_days)
  }
}

proof fn plan_is_good(
  rounds: Rounds,
  visits: [Visit],
  windows: [Window],
  booked: [Int],
  unavailable: [Int],
) {
  require windows.size <= Size.max_items()
  require are_rounds(rounds, visits, windows, unavailable),
    has_one_visit_a_day(visits),
    keeps_bookings(visits, booked)
  require every visit in visits {
    suits_members(visit, windows) and not unavailable.has(visit.day)
  }

  require every item, window in windows { takes_right_visits(visits, item, window, unavailable) }

  claim is_good_plan(visits, windows, booked, unavailable)

  prove every item, window in windows {
    if has_interval_to_keep(window, unavailable) {
      visits_received(visits, item) >= window.needs
        and keeps_interval(days_of(item, visits), window)
    }
  }
}
