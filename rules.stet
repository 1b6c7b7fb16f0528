// The words in which `plan` states its guarantees. They're defined from the caller's own lists, and
// use none of the planner's code.
part of visits

pub spec fn is_inside(day: Int, window: Window) -> Bool { window.first <= day <= window.last }

pub spec fn is_earliest_clash(day: Int, booked: [Int], unavailable: [Int]) -> Bool {
  booked.has(day)
    and unavailable.has(day)
    and every other in booked { day <= other or not unavailable.has(other) }
}

pub spec fn available_days(window: Window, unavailable: [Int]) -> Int {
  range_list(window.first, window.last + 1).count(day => not unavailable.has(day))
}

// All that the item needs if its window has enough available days, and otherwise none.
pub spec fn visits_due(window: Window, unavailable: [Int]) -> Int {
  if available_days(window, unavailable) >= window.needs { window.needs } else { 0 }
}

pub spec fn has_one_visit_a_day(visits: [Visit]) -> Bool {
  every j in 0..visits.size {
    every i in 0..j { visits[i].day < visits[j].day }
  }
}

pub spec fn keeps_bookings(visits: [Visit], booked: [Int]) -> Bool {
  (every day in booked {
    any visit in visits { visit.day == day }
  }) and every visit in visits { visit.is_booked == booked.has(visit.day) }
}

// The visit names each member once, in order, and is inside each one's window.
pub spec fn suits_members(visit: Visit, windows: [Window]) -> Bool {
  (every item in visit.members { item < windows.size and is_inside(visit.day, windows[item]) })
    and every j in 0..visit.members.size {
      every i in 0..j { visit.members[i] < visit.members[j] }
    }
}

pub spec fn visits_received(visits: [Visit], item: Int) -> Int {
  visits.count(visit => visit.members.has(item))
}

// A booked visit comes before an added one, and otherwise the later comes first.
pub spec fn is_preferred(visit: Visit, other: Visit) -> Bool {
  if visit.is_booked == other.is_booked { visit.day > other.day } else { visit.is_booked }
}

// Each visit that serves the item is preferred to each one in its window that doesn't.
pub spec fn takes_preferred_visits(visits: [Visit], item: Int, window: Window) -> Bool {
  every used in visits {
    every spare in visits {
      if used.members.has(item) and not spare.members.has(item) and is_inside(spare.day, window) {
        is_preferred(used, spare)
      }
    }
  }
}

// The list names, once and in order, just the items whose windows have too few available days.
pub spec fn names_unserved(unserved: [Unserved], windows: [Window], unavailable: [Int]) -> Bool {
  (every entry in unserved {
    entry.item < windows.size
      and entry.available_days == available_days(windows[entry.item], unavailable)
      and entry.available_days < windows[entry.item].needs
  })
    and (every item, window in windows {
      available_days(window, unavailable) >= window.needs
        or any entry in unserved { entry.item == item }
    })
    and every j in 0..unserved.size {
      every i in 0..j { unserved[i].item < unserved[j].item }
    }
}

// Whether visits on the `extra` days, listed in order, would also do: none is unavailable or booked
// already, and with the booked ones they give every item the visits that it's due.
pub spec fn would_do(extra: [Int], windows: [Window], booked: [Int], unavailable: [Int]) -> Bool {
  is_ascending(extra)
    and (every day in extra { not unavailable.has(day) and not booked.has(day) })
    and every window in windows {
      range_list(window.first, window.last + 1).count(day => booked.has(day) or extra.has(day))
        >= visits_due(window, unavailable)
    }
}

pub spec fn added_by(visits: [Visit], date: Int) -> Int {
  visits.count(visit => not visit.is_booked and visit.day <= date)
}

// Whether a visit could be on `day` without harm, while the others stay where they are.
pub spec fn could_be_on(
  day: Int,
  visit: Visit,
  visits: [Visit],
  windows: [Window],
  unavailable: [Int],
) -> Bool {
  day == visit.day
    or (not visit.is_booked
      and not unavailable.has(day)
      and (every other in visits { other.day != day })
      and every item in visit.members { item < windows.size and is_inside(day, windows[item]) })
}

// Whether the visits could all move at once, each to the day at its position in `days`.
pub spec fn could_all_be_on(
  days: [Int],
  visits: [Visit],
  windows: [Window],
  unavailable: [Int],
) -> Bool {
  days.size == visits.size and are_distinct(days) and every at, visit in visits {
    (days[at] == visit.day or not visit.is_booked)
      and not unavailable.has(days[at])
      and every item in visit.members { item < windows.size and is_inside(days[at], windows[item]) }
  }
}

// Whether the item has a visit on `day`, once each visit is on the day at its position in `days`.
pub spec fn is_served_on(day: Int, item: Size, days: [Int], visits: [Visit]) -> Bool {
  any at, visit in visits { days.get(at) == day and visit.members.has(item) }
}

pub spec fn days_served(item: Size, first: Int, last: Int, days: [Int], visits: [Visit]) -> Int {
  range_list(first, last + 1).count(day => is_served_on(day, item, days, visits))
}

// Whether the visits could move to `days` together without harm. It counts an item's days and not
// its visits, so two that land on one day count once.
pub spec fn is_harmless_move(
  days: [Int],
  visits: [Visit],
  windows: [Window],
  booked: [Int],
  unavailable: [Int],
) -> Bool {
  days.size == visits.size
    and (every day in days { not unavailable.has(day) })
    and (every at, visit in visits { days[at] == visit.day or not booked.has(visit.day) })
    and every item, window in windows {
      days_served(item, window.first, window.last, days, visits) == visits_due(window, unavailable)
    }
}
