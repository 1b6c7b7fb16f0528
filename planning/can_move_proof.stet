// Why `can_move` and `can_move_all` allow just the moves that they should, and why those are
// harmless.
part of visits

proof fn one_move_is_a_joint_move(
  at: Int,
  day: Int,
  visits: [Visit],
  windows: [Window],
  booked: [Int],
  unavailable: [Int],
) {
  require windows.size <= Size.max_items()
  require is_good_plan(visits, windows, booked, unavailable), 0 <= at < visits.size
  require could_be_on(day, visits[at], visits, windows, unavailable)

  spec days = visits.map(own => own.day).with_item_at(at, day)
  claim could_all_be_on(days, visits, windows, unavailable)

  prove every item, window in windows {
    if can_be_served(window, unavailable) {
      keeps_interval(days_after_move(item, days, visits), window)
    }
  } by {
    if day != visits[at].day and visits[at].members.has(item) {
      runs.more_days_keep_it(
        days_of(item, visits).filter(own => own != visits[at].day) + [day],
        days_after_move(item, days, visits),
        window,
      )
    } else {
      runs.more_days_keep_it(days_of(item, visits), days_after_move(item, days, visits), window)
    }
  }
}

// The round has the days of the item's visits, and their overlaps keep them inside its window.
spec fn is_round_of(item: Size, round: Round, visits: [Visit], overlaps: [Span]) -> Bool {
  intervals.is_sound(round)
    and round.days == days_of(item, visits)
    and overlaps.size == visits.size
    and every at, visit in visits {
      if visit.members.has(item) {
        round.window.first <= overlaps[at].first and overlaps[at].last <= round.window.last
      }
    }
}

proof fn rounds_fit_overlaps(
  rounds: Rounds,
  overlaps: [Span],
  visits: [Visit],
  windows: [Window],
  unavailable: [Int],
) {
  require are_rounds(rounds, visits, windows, unavailable), are_overlaps(overlaps, visits, windows)
  require every visit in visits { suits_members(visit, windows) }
  claim every item, round in rounds { is_round_of(item, round, visits, overlaps) }

  prove every at, visit in visits {
    leeway_module.suits_all(overlaps[at].first, visit.members, windows)
      and leeway_module.suits_all(overlaps[at].last, visit.members, windows)
  } by {
    prove leeway_module.suits_all(visit.day, visit.members, windows)
  }
}

spec fn could_take(day: Int, visit: Visit, overlap: Span, closed_days: [Int]) -> Bool {
  day == visit.day
    or (not visit.is_booked and not closed_days.has(day) and overlap.first <= day <= overlap.last)
}

proof fn same_days_after_move(
  moved: [Int],
  item: Size,
  round: Round,
  days: [Int],
  visits: [Visit],
) {
  require has_one_visit_a_day(visits), round.days == days_of(item, visits)
  require days.size == visits.size, moved.size == round.days.size
  require every step, day in moved {
    any at, visit in visits { visit.day == round.days[step] and days[at] == day }
  }

  spec after = days_after_move(item, days, visits)
  claim every day in moved {
    any at, visit in visits { visit.members.has(item) and days[at] == day }
  }

  claim keeps_interval(moved, round.window) == keeps_interval(after, round.window)

  prove every at, visit in visits {
    if visit.members.has(item) { moved.has(days[at]) }
  }

  runs.more_days_keep_it(moved, after, round.window)
}

// What `can_move_all` works out from a plan's private fields.
spec fn passes_checks(
  days: [Int],
  visits: [Visit],
  closed_days: [Int],
  overlaps: [Span],
  rounds: Rounds,
) -> Bool {
  days.size == visits.size
    and overlaps.size == visits.size
    and are_distinct(days)
    and (every at, day in days { could_take(day, visits[at], overlaps[at], closed_days) })
    and every item, round in rounds {
      keeps_interval(days_after_move(item, days, visits), round.window)
    }
}

proof fn checks_are_right(
  days: [Int],
  visits: [Visit],
  windows: [Window],
  booked: [Int],
  unavailable: [Int],
  closed_days: [Int],
  overlaps: [Span],
  rounds: Rounds,
) {
  require windows.size <= Size.max_items()
  require every day in days { Int.min_value() <= day <= Int.max_value() }
  require is_good_plan(visits, windows, booked, unavailable),
    are_same_days(closed_days, unavailable)
  require are_rounds(rounds, visits, windows, unavailable), are_overlaps(overlaps, visits, windows)
  claim passes_checks(days, visits, closed_days, overlaps, rounds)
    == could_all_be_on(days, visits, windows, unavailable)

  prove keeps_intervals(days, visits, windows, unavailable) == every item, round in rounds {
    keeps_interval(days_after_move(item, days, visits), round.window)
  }

  if days.size == visits.size {
    prove every at, visit in visits {
      could_take(days[at], visit, overlaps[at], closed_days)
        == ((days[at] == visit.day or not visit.is_booked)
          and not unavailable.has(days[at])
          and leeway_module.suits_all(days[at], visit.members, windows))
    }
  }
}

proof fn distinct_moves_are_harmless(
  days: [Int],
  visits: [Visit],
  windows: [Window],
  booked: [Int],
  unavailable: [Int],
) {
  require windows.size <= Size.max_items()
  require is_good_plan(visits, windows, booked, unavailable)
  require could_all_be_on(days, visits, windows, unavailable)
  claim is_harmless_move(days, visits, windows, booked, unavailable)

  prove every item, window in windows {
    days_served(item, window.first, window.last, days, visits) == visits_received(visits, item)
  } by {
    each_visit_gives_a_day(days, visits, item, window)
  }
}

proof fn each_visit_gives_a_day(days: [Int], visits: [Visit], item: Size, window: Window) {
  require visits.size <= days.size, are_distinct(days)
  require every at, visit in visits { not visit.members.has(item) or is_inside(days[at], window) }
  decreases visits.size
  claim days_served(item, window.first, window.last, days, visits) == visits_received(visits, item)

  if visits.size > 0 {
    each_visit_gives_a_day(days, visits[..visits.size - 1], item, window)
    last_visit_adds_its_day(days, visits, item, window.first, window.last)
  }
}

proof fn last_visit_adds_its_day(days: [Int], visits: [Visit], item: Size, first: Int, last: Int) {
  spec at = visits.size - 1

  require 0 <= at < days.size, are_distinct(days)
  decreases last - first + 1

  claim days_served(item, first, last, days, visits)
    == days_served(item, first, last, days, visits[..at])
      + Int(visits[at].members.has(item) and first <= days[at] <= last)

  if first <= last { last_visit_adds_its_day(days, visits, item, first, last - 1) }
}
