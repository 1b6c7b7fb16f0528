// Why every visit's leeway is right, in a new plan or after a move.
part of visits

spec fn can_find_leeways(visits: [Visit], overlaps: [Span], rounds: Rounds) -> Bool {
  overlaps.size == visits.size and every at, visit in visits {
    overlaps[at].first <= visit.day <= overlaps[at].last and every item in visit.members {
      rounds.get(item) is not some(round)
        or (intervals.is_sound(round) and round.days.has(visit.day))
    }
  }
}

proof fn leeways_can_be_found(
  visits: [Visit],
  overlaps: [Span],
  rounds: Rounds,
  windows: [Window],
) {
  require are_overlaps(overlaps, visits, windows), fit_windows(rounds, windows)
  require every visit in visits { suits_members(visit, windows) }
  require every item, round in rounds { round.days == days_of(item, visits) }
  claim can_find_leeways(visits, overlaps, rounds)

  prove every visit in visits { leeway_module.suits_all(visit.day, visit.members, windows) }
}

spec fn has_exact_leeway(
  visit: Visit,
  windows: [Window],
  rounds: Rounds,
  taken_days: [Int],
) -> Bool {
  if visit.is_booked {
    return visit.leeway.earliest == visit.day and visit.leeway.latest == visit.day
  }

  leeway_module.is_exact(visit.leeway, visit.day, visit.members, windows, rounds, taken_days)
}

proof fn leeway_is_right(
  visit: Visit,
  visits: [Visit],
  windows: [Window],
  booked: [Int],
  unavailable: [Int],
  rounds: Rounds,
  taken_days: [Int],
) {
  require windows.size <= Size.max_items()
  require is_good_plan(visits, windows, booked, unavailable),
    are_rounds(rounds, visits, windows, unavailable)
  require visits.has(visit), has_exact_leeway(visit, windows, rounds, taken_days)
  require are_taken_days(taken_days, visits, unavailable)
  claim has_right_leeway(visit, visits, windows, unavailable, taken_days)

  prove every day: Int {
    fits_leeway(day, visit, taken_days) == could_be_on(day, visit, visits, windows, unavailable)
  }
}

spec fn differ_only_in_leeways(after: [Visit], before: [Visit]) -> Bool {
  after.size == before.size and every at in 0..after.size {
    after[at].day == before[at].day
      and after[at].is_booked == before[at].is_booked
      and after[at].members == before[at].members
  }
}

proof fn leeways_leave_days_alone(after: [Visit], before: [Visit]) {
  require differ_only_in_leeways(after, before)
  decreases after.size
  claim every item: Size { days_of(item, after) == days_of(item, before) }

  if after.size > 0 {
    leeways_leave_days_alone(after[..after.size - 1], before[..before.size - 1])
  }
}
