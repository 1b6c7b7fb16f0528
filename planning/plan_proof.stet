// Why the plan that `plan` returns keeps every claim on a Plan.
part of visits

proof fn plan_is_good(
  rounds: Rounds,
  visits: [Visit],
  windows: [Window],
  booked: [Int],
  unavailable: [Int],
) {
  require windows.size <= Size.max_items()
  require are_rounds(rounds, visits, windows, unavailable),
    has_one_visit_a_day(visits),
    keeps_bookings(visits, booked)
  require every visit in visits {
    suits_members(visit, windows) and not unavailable.has(visit.day)
  }

  require every item, window in windows {
    if has_interval_to_keep(window, unavailable) {
      joins_when_due(visits, item, window)
    } else {
      visits_received(visits, item) == visits_due(window, unavailable)
    }
  }

  claim is_good_plan(visits, windows, booked, unavailable)

  prove every item, window in windows {
    if has_interval_to_keep(window, unavailable) {
      visits_received(visits, item) >= window.needs
        and keeps_interval(days_of(item, visits), window)
    }
  }
}
