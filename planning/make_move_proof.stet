// Why the plan that `move` returns keeps every claim on a Plan.
part of visits

// Whether a good plan has the visit, and allows it this other day.
spec fn is_real_move(
  visit: Visit,
  day: Int,
  visits: [Visit],
  windows: [Window],
  booked: [Int],
  unavailable: [Int],
) -> Bool {
  is_good_plan(visits, windows, booked, unavailable)
    and visits.has(visit)
    and day != visit.day
    and could_be_on(day, visit, visits, windows, unavailable)
}

proof fn move_is_possible(before: Plan, visit: Visit, day: Int) {
  spec rounds = before.rounds

  require is_real_move(visit, day, before.visits, before.windows, before.booked, before.unavailable)

  claim before.taken_days.has(visit.day) and not before.taken_days.has(day)
  claim suits_members(visit, before.windows)
  claim every item in visit.members {
    rounds.get(item) is not some(round)
      or (is_ascending(round.days) and round.days.has(visit.day) and not round.days.has(day))
  }
}

// Once each part of a plan has followed the move, they keep the rules and agree with each other.
proof fn move_keeps_rules(
  before: Plan,
  visit: Visit,
  day: Int,
  visits: [Visit],
  overlaps: [Span],
  rounds: Rounds,
  taken_days: [Int],
) {
  spec windows = before.windows
  spec booked = before.booked
  spec unavailable = before.unavailable

  require is_real_move(visit, day, before.visits, windows, booked, unavailable)
  require are_same_visits(visits, before.visits, visit.day, day)
  require have_same_counts(visits, before.visits), has_one_visit_a_day(visits)
  require are_overlaps(overlaps, visits, windows)
  require is_moved(taken_days, before.taken_days, visit.day, day)
  require every item: Size {
    intervals.follows_move(
      rounds.get(item),
      before.rounds.get(item),
      visit.members.has(item),
      visit.day,
      day,
    )
  }

  claim is_good_plan(visits, windows, booked, unavailable)
  claim are_rounds(rounds, visits, windows, unavailable)
  claim are_taken_days(taken_days, visits, unavailable)
  claim can_find_leeways(visits, overlaps, rounds)

  plan_stays_good(visits, visit, day, before.visits, windows, booked, unavailable)
  rounds_stay_right(
    rounds, before.rounds, visits, visit, day, before.visits, windows, booked, unavailable,
  )
  leeways_can_be_found(visits, overlaps, rounds, windows)
}

// What `move_keeps_rules` showed of the `unrenewed` visits still holds once their leeways are set,
// and then those are right too.
proof fn renewing_keeps_rules(
  before: Plan,
  visit: Visit,
  day: Int,
  visits: [Visit],
  unrenewed: [Visit],
  overlaps: [Span],
  rounds: Rounds,
  taken_days: [Int],
) {
  spec windows = before.windows
  spec booked = before.booked
  spec unavailable = before.unavailable

  require are_same_visits(unrenewed, before.visits, visit.day, day)
  require is_good_plan(unrenewed, windows, booked, unavailable)
  require are_rounds(rounds, unrenewed, windows, unavailable),
    are_overlaps(overlaps, unrenewed, windows)
  require are_taken_days(taken_days, unrenewed, unavailable)
  require differ_only_in_leeways(visits, unrenewed)
  require every own in visits { has_exact_leeway(own, windows, rounds, taken_days) }

  claim are_same_visits(visits, before.visits, visit.day, day)
  claim is_good_plan(visits, windows, booked, unavailable)
  claim are_rounds(rounds, visits, windows, unavailable) and are_overlaps(overlaps, visits, windows)
  claim are_taken_days(taken_days, visits, unavailable)
  claim every own in visits {
    has_right_leeway(own, visits, windows, unavailable, taken_days)
  } by {
    leeway_is_right(own, visits, windows, booked, unavailable, rounds, taken_days)
  }

  leeways_leave_days_alone(visits, unrenewed)
}

proof fn item_days_follow(item: Size, after: [Visit], visit: Visit, day: Int, before: [Visit]) {
  require has_one_visit_a_day(before),
    before.has(visit),
    are_same_visits(after, before, visit.day, day)
  claim if visit.members.has(item) {
    is_moved(days_of(item, after), days_of(item, before), visit.day, day)
  } else {
    are_same_days(days_of(item, after), days_of(item, before))
  }
}

proof fn plan_stays_good(
  after: [Visit],
  visit: Visit,
  day: Int,
  before: [Visit],
  windows: [Window],
  booked: [Int],
  unavailable: [Int],
) {
  require windows.size <= Size.max_items()
  require is_real_move(visit, day, before, windows, booked, unavailable)
  require are_same_visits(after, before, visit.day, day),
    have_same_counts(after, before),
    has_one_visit_a_day(after)
  claim is_good_plan(after, windows, booked, unavailable)

  prove every item, window in windows {
    if can_be_served(window, unavailable) { keeps_interval(days_of(item, after), window) }
  } by {
    item_days_follow(item, after, visit, day, before)
    if visit.members.has(item) {
      runs.more_days_keep_it(
        days_of(item, before).filter(own => own != visit.day) + [day],
        days_of(item, after),
        window,
      )
    }
  }
}

proof fn rounds_stay_right(
  rounds: Rounds,
  old_rounds: Rounds,
  after: [Visit],
  visit: Visit,
  day: Int,
  before: [Visit],
  windows: [Window],
  booked: [Int],
  unavailable: [Int],
) {
  require windows.size <= Size.max_items()
  require has_one_visit_a_day(before),
    before.has(visit),
    are_same_visits(after, before, visit.day, day)
  require is_good_plan(after, windows, booked, unavailable),
    are_rounds(old_rounds, before, windows, unavailable)
  require every item: Size {
    intervals.follows_move(
      rounds.get(item),
      old_rounds.get(item),
      visit.members.has(item),
      visit.day,
      day,
    )
  }

  claim are_rounds(rounds, after, windows, unavailable)

  prove every item, round in rounds {
    item < windows.size
      and round.window == windows[item]
      and has_interval_to_keep(round.window, unavailable)
      and is_ascending(round.days)
  }

  prove every item, round in rounds { round.days == days_of(item, after) } by {
    item_days_follow(item, after, visit, day, before)
    prove are_same_days(round.days, days_of(item, after))
    prove is_ascending(days_of(item, after))
    same_members_sorted(round.days, days_of(item, after), (own, other) => own < other)
  }
}
