// Why the moves that `can_move_all` allows are harmless.
part of visits

proof fn distinct_moves_are_harmless(
  days: [Int],
  visits: [Visit],
  windows: [Window],
  booked: [Int],
  unavailable: [Int],
) {
  require days.size == visits.size, are_distinct(days), keeps_bookings(visits, booked)
  require every visit in visits {
    suits_members(visit, windows) and not unavailable.has(visit.day)
  }

  require every item, window in windows {
    visits_received(visits, item) == visits_due(window, unavailable)
  }

  require could_all_be_on(days, visits, windows, unavailable)
  claim is_harmless_move(days, visits, windows, booked, unavailable)

  prove every item, window in windows {
    days_served(item, window.first, window.last, days, visits) == visits_received(visits, item)
  } by {
    each_visit_gives_a_day(days, visits, item, window)
  }
}

proof fn each_visit_gives_a_day(days: [Int], visits: [Visit], item: Size, window: Window) {
  require visits.size <= days.size, are_distinct(days)
  require every at, visit in visits { not visit.members.has(item) or is_inside(days[at], window) }
  decreases visits.size
  claim days_served(item, window.first, window.last, days, visits) == visits_received(visits, item)

  if visits.size > 0 {
    each_visit_gives_a_day(days, visits[..visits.size - 1], item, window)
    last_visit_adds_its_day(days, visits, item, window.first, window.last)
  }
}

proof fn last_visit_adds_its_day(days: [Int], visits: [Visit], item: Size, first: Int, last: Int) {
  spec at = visits.size - 1

  require 0 <= at < days.size, are_distinct(days)
  decreases last - first + 1

  claim days_served(item, first, last, days, visits)
    == days_served(item, first, last, days, visits[..at])
      + Int(visits[at].members.has(item) and first <= days[at] <= last)

  if first <= last { last_visit_adds_its_day(days, visits, item, first, last - 1) }
}
