// The words in which the claims on `plan`, Plan and its methods state their guarantees. They use
// none of the planner's code. They build on smaller terms that the modules in planning/ share, such
// as those for sets of days in counting.stet, and for runs of days in runs.stet.
part of visits

pub spec fn is_inside(day: Int, window: Window) -> Bool { window.first <= day <= window.last }

pub spec fn is_earliest_clash(day: Int, booked: [Int], unavailable: [Int]) -> Bool {
  booked.has(day)
    and unavailable.has(day)
    and every other in booked { day <= other or not unavailable.has(other) }
}

pub spec fn available_days(window: Window, unavailable: [Int]) -> Int {
  range_list(window.first, window.last + 1).count(day => not unavailable.has(day))
}

pub spec fn can_be_served(window: Window, unavailable: [Int]) -> Bool {
  available_days(window, unavailable) >= window.needs
    and runs.can_keep_interval(window, unavailable)
}

// The most visits that one item may call for. The planner has its own copy of this number, so that
// a slip in either breaks a proof.
const visit_limit = 10_000_000

// The most that an item within the limit can be given. Closures and other visits can bring its due
// days forward, but it never has more than two for each whole interval in its window, and one more.
const most_visits_given = 2 * visit_limit + 1

// Whether the item could be served, but calls for more visits than any one item may.
pub spec fn is_too_large(window: Window, unavailable: [Int]) -> Bool {
  day_count = max(window.last - window.first + 1, 0)
  can_be_served(window, unavailable)
    and (window.needs > visit_limit
      or (window.interval is some(interval) and day_count / interval > visit_limit))
}

pub spec fn is_first_too_large(item: Size, windows: [Window], unavailable: [Int]) -> Bool {
  item < windows.size
    and is_too_large(windows[item], unavailable)
    and every earlier in 0..item { not is_too_large(windows[earlier], unavailable) }
}

// Whether visits on these days would serve the item, whatever the planner thinks.
pub spec fn would_serve(days: [Int], window: Window, unavailable: [Int]) -> Bool {
  (every day in days { not unavailable.has(day) })
    and range_list(window.first, window.last + 1).count(day => days.has(day)) >= window.needs
    and keeps_interval(days, window)
}

// All that the item needs if it can be served, and otherwise none. An interval may call for more.
pub spec fn visits_due(window: Window, unavailable: [Int]) -> Int {
  if can_be_served(window, unavailable) { window.needs } else { 0 }
}

// Whether the item has an interval, and can be served.
pub spec fn has_interval_to_keep(window: Window, unavailable: [Int]) -> Bool {
  window.interval is not none and can_be_served(window, unavailable)
}

pub spec fn has_one_visit_a_day(visits: [Visit]) -> Bool {
  every j in 0..visits.size {
    every i in 0..j { visits[i].day < visits[j].day }
  }
}

pub spec fn keeps_bookings(visits: [Visit], booked: [Int]) -> Bool {
  (every day in booked {
    any visit in visits { visit.day == day }
  }) and every visit in visits { visit.is_booked == booked.has(visit.day) }
}

// The visit names each member once, in order, and is inside each one's window.
pub spec fn suits_members(visit: Visit, windows: [Window]) -> Bool {
  (every item in visit.members { item < windows.size and is_inside(visit.day, windows[item]) })
    and every j in 0..visit.members.size {
      every i in 0..j { visit.members[i] < visit.members[j] }
    }
}

pub spec fn visits_received(visits: [Visit], item: Int) -> Int {
  visits.count(visit => visit.members.has(item))
}

pub spec fn days_of(item: Size, visits: [Visit]) -> [Int] {
  claim result.size == visits_received(visits, item)
  claim every day in result {
    any visit in visits { visit.day == day and visit.members.has(item) }
  }

  claim every visit in visits { not visit.members.has(item) or result.has(visit.day) }

  visits.filter(visit => visit.members.has(item)).map(visit => visit.day)
}

// What holds of every plan's visits, however many moves have been made.
pub spec fn is_good_plan(
  visits: [Visit],
  windows: [Window],
  booked: [Int],
  unavailable: [Int],
) -> Bool {
  has_one_visit_a_day(visits)
    and keeps_bookings(visits, booked)
    and (every visit in visits {
      suits_members(visit, windows) and not unavailable.has(visit.day)
    })
    and every item, window in windows {
      if can_be_served(window, unavailable) {
        visits_received(visits, item) >= window.needs
          and keeps_interval(days_of(item, visits), window)
      } else {
        visits_received(visits, item) == 0
      }
    }
}

// A booked visit comes before an added one, and otherwise the later comes first.
pub spec fn is_preferred(visit: Visit, other: Visit) -> Bool {
  if visit.is_booked == other.is_booked { visit.day > other.day } else { visit.is_booked }
}

// Each visit that serves the item is preferred to each one in its window that doesn't.
pub spec fn takes_preferred_visits(visits: [Visit], item: Int, window: Window) -> Bool {
  every used in visits {
    every spare in visits {
      if used.members.has(item) and not spare.members.has(item) and is_inside(spare.day, window) {
        is_preferred(used, spare)
      }
    }
  }
}

// The item is a member on the days in `when_due`, and on as many more as it then still needs, which
// are the preferred ones among the others.
pub spec fn takes_the_rest(visits: [Visit], item: Size, window: Window, when_due: [Int]) -> Bool {
  (every day in when_due { days_of(item, visits).has(day) })
    and visits_received(visits, item) == max(window.needs, when_due.size)
    and takes_preferred_visits(visits.filter(visit => not when_due.has(visit.day)), item, window)
}

pub spec fn joins_when_due(visits: [Visit], item: Size, window: Window) -> Bool {
  any when_due: List<Int> {
    runs.are_joined_when_due(when_due, window, visits.map(visit => visit.day))
      and takes_the_rest(visits, item, window, when_due)
  }
}

// Which visits an item is a member of, in a new plan.
spec fn takes_right_visits(
  visits: [Visit],
  item: Size,
  window: Window,
  unavailable: [Int],
) -> Bool {
  if has_interval_to_keep(window, unavailable) {
    joins_when_due(visits, item, window)
  } else {
    visits_received(visits, item) == visits_due(window, unavailable)
      and takes_preferred_visits(visits, item, window)
  }
}

pub spec fn describes(entry: Unserved, window: Window, unavailable: [Int]) -> Bool {
  entry.available_days == min(available_days(window, unavailable), 1 << 56)
    and entry.available_days + entry.more_available_days == available_days(window, unavailable)
    and if window.interval is some(interval) and interval >= 1 {
      closures.is_earliest(entry.closure, window, interval, unavailable)
    } else {
      entry.closure is none
    }
}

// The list names, once and in order, just the items that can't be served.
pub spec fn names_unserved(unserved: [Unserved], windows: [Window], unavailable: [Int]) -> Bool {
  (every entry in unserved {
    entry.item < windows.size
      and not can_be_served(windows[entry.item], unavailable)
      and describes(entry, windows[entry.item], unavailable)
  })
    and (every item, window in windows {
      can_be_served(window, unavailable) or any entry in unserved { entry.item == item }
    })
    and every j in 0..unserved.size {
      every i in 0..j { unserved[i].item < unserved[j].item }
    }
}

// Whether visits on the `extra` days, listed in order, would also do: none is unavailable or booked
// already, and with the booked ones they give every item the visits that it's due, and keep
// every interval that can be kept.
pub spec fn would_do(extra: [Int], windows: [Window], booked: [Int], unavailable: [Int]) -> Bool {
  is_ascending(extra)
    and (every day in extra { not unavailable.has(day) and not booked.has(day) })
    and every window in windows {
      range_list(window.first, window.last + 1).count(day => booked.has(day) or extra.has(day))
          >= visits_due(window, unavailable)
        and (not can_be_served(window, unavailable) or keeps_interval(booked + extra, window))
    }
}

pub spec fn added_by(visits: [Visit], date: Int) -> Int {
  visits.count(visit => not visit.is_booked and visit.day <= date)
}

// Whether a visit could be on `day` without harm, while the others stay where they are.
pub spec fn could_be_on(
  day: Int,
  visit: Visit,
  visits: [Visit],
  windows: [Window],
  unavailable: [Int],
) -> Bool {
  day == visit.day
    or (not visit.is_booked
      and not unavailable.has(day)
      and (every other in visits { other.day != day })
      and every item in visit.members {
        item < windows.size
          and is_inside(day, windows[item])
          and keeps_interval(
            days_of(item, visits).filter(own => own != visit.day) + [day],
            windows[item],
          )
      })
}

// The item's days, once each visit is on the day at its position in `days`.
pub spec fn days_after_move(item: Size, days: [Int], visits: [Visit]) -> [Int] {
  claim every day in result {
    any at, visit in visits { days.get(at) == day and visit.members.has(item) }
  }

  claim every at, visit in visits {
    at >= days.size or not visit.members.has(item) or result.has(days[at])
  }

  range_list(0, min(visits.size, days.size))
    .filter(at => visits[at].members.has(item))
    .map(at => days[at])
}

// Whether no served item is overdue once the visits are on `days`.
pub spec fn keeps_intervals(
  days: [Int],
  visits: [Visit],
  windows: [Window],
  unavailable: [Int],
) -> Bool {
  every item, window in windows {
    not can_be_served(window, unavailable)
      or keeps_interval(days_after_move(item, days, visits), window)
  }
}

// Whether the visits could all move at once, each to the day at its position in `days`.
pub spec fn could_all_be_on(
  days: [Int],
  visits: [Visit],
  windows: [Window],
  unavailable: [Int],
) -> Bool {
  days.size == visits.size
    and are_distinct(days)
    and keeps_intervals(days, visits, windows, unavailable)
    and every at, visit in visits {
      (days[at] == visit.day or not visit.is_booked)
        and not unavailable.has(days[at])
        and every item in visit.members {
          item < windows.size and is_inside(days[at], windows[item])
        }
    }
}

// Whether the item has a visit on `day`, once each visit is on the day at its position in `days`.
pub spec fn is_served_on(day: Int, item: Size, days: [Int], visits: [Visit]) -> Bool {
  any at, visit in visits { days.get(at) == day and visit.members.has(item) }
}

pub spec fn days_served(item: Size, first: Int, last: Int, days: [Int], visits: [Visit]) -> Int {
  range_list(first, last + 1).count(day => is_served_on(day, item, days, visits))
}

// Whether the visits could move to `days` together without harm. It counts an item's days and not
// its visits, so two that land on one day count once.
pub spec fn is_harmless_move(
  days: [Int],
  visits: [Visit],
  windows: [Window],
  booked: [Int],
  unavailable: [Int],
) -> Bool {
  days.size == visits.size
    and (every day in days { not unavailable.has(day) })
    and (every at, visit in visits { days[at] == visit.day or not booked.has(visit.day) })
    and keeps_intervals(days, visits, windows, unavailable)
    and every item, window in windows {
      served = days_served(item, window.first, window.last, days, visits)
      served == visits_received(visits, item) and served >= visits_due(window, unavailable)
    }
}

// Whether `after` is the same visit as `before`, once the one on day `from` has moved to `to`. Only
// its leeway is left open.
pub spec fn is_same_visit(after: Visit, before: Visit, from: Int, to: Int) -> Bool {
  after.day == (if before.day == from { to } else { before.day })
    and after.is_booked == before.is_booked
    and after.members == before.members
}

// Whether the lists have the same visits, but for that one move.
pub spec fn are_same_visits(after: [Visit], before: [Visit], from: Int, to: Int) -> Bool {
  after.size == before.size
    and (every was in before {
      any visit in after { is_same_visit(visit, was, from, to) }
    })
    and every visit in after {
      any was in before { is_same_visit(visit, was, from, to) }
    }
}

// Whether each item has as many visits in one list as in the other, and as many are added ones.
pub spec fn have_same_counts(after: [Visit], before: [Visit]) -> Bool {
  after.count(visit => not visit.is_booked) == before.count(visit => not visit.is_booked)
    and every item: Size {
      visits_received(after, item) == visits_received(before, item)
    }
}

// The terms from here on are for the claims on Plan that read its private fields.

// The taken days are the unavailable ones and those that have a visit.
spec fn are_taken_days(taken_days: [Int], visits: [Visit], unavailable: [Int]) -> Bool {
  every day: Int {
    taken_days.has(day) == (unavailable.has(day) or any other in visits { other.day == day })
  }
}

spec fn fits_leeway(day: Int, visit: Visit, taken_days: [Int]) -> Bool {
  day == visit.day
    or (visit.leeway.earliest <= day <= visit.leeway.latest and not taken_days.has(day))
}

// The leeway's ends are the first and last days that the visit could be on, and it could be on any
// day between them that isn't taken.
spec fn has_right_leeway(
  visit: Visit,
  visits: [Visit],
  windows: [Window],
  unavailable: [Int],
  taken_days: [Int],
) -> Bool {
  visit.leeway.earliest <= visit.day <= visit.leeway.latest
    and could_be_on(visit.leeway.earliest, visit, visits, windows, unavailable)
    and could_be_on(visit.leeway.latest, visit, visits, windows, unavailable)
    and every day: Int {
      fits_leeway(day, visit, taken_days) == could_be_on(day, visit, visits, windows, unavailable)
    }
}

spec fn are_overlaps(overlaps: [Span], visits: [Visit], windows: [Window]) -> Bool {
  overlaps.size == visits.size and every at, visit in visits {
    leeway_module.is_overlap(overlaps[at], visit.members, windows)
  }
}

spec fn fit_windows(rounds: Rounds, windows: [Window]) -> Bool {
  every item, round in rounds {
    item < windows.size and round.window == windows[item] and intervals.is_sound(round)
  }
}

// There's a round for just the served items that have intervals, with the days of their visits.
spec fn are_rounds(rounds: Rounds, visits: [Visit], windows: [Window], unavailable: [Int]) -> Bool {
  fit_windows(rounds, windows)
    and (every item, window in windows {
      rounds.has(item) == has_interval_to_keep(window, unavailable)
    })
    and every item, round in rounds { round.days == days_of(item, visits) }
}
