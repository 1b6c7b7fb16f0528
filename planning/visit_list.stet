// Builds a plan's list of visits, and keeps it and its overlaps in order through a move.
part of visits

// Makes the booked and the added visits, and puts them in order of their days. Returns them with
// their overlaps.
fn all_visits(
  windows: [Window],
  needs: Needs,
  rounds: Rounds,
  booked_days: [Int],
  added_days: [Int],
  taken_days: [Int],
) -> (List<Visit>, List<Span>) {
  proved require is_ascending(booked_days), is_ascending(added_days), is_ascending(taken_days)
  proved require counting.are_disjoint(added_days, booked_days)
  proved require are_shares_of(needs.booked, windows), are_shares_of(needs.added, windows)
  proved require has_enough_days(booked_days, needs.booked),
    has_enough_days(added_days, needs.added)
  proved require fit_windows(rounds, windows)
  proved require every _, round in rounds {
    every day in round.days { booked_days.has(day) or added_days.has(day) }
  }

  claim are_visits_on(result.0, booked_days, added_days)
  claim follow_shares(result.0, windows, needs, rounds, booked_days, added_days)
  claim result.0.count(visit => not visit.is_booked) == added_days.size
  claim every date: Int { added_by(result.0, date) == made_by(added_days, date) }
  claim every visit in result.0 { has_exact_leeway(visit, windows, rounds, taken_days) }
  claim are_overlaps(result.1, result.0, windows)

  var visits = visits_on(booked_days, windows, needs.booked, rounds, is_booked: true)
  visits.append(visits_on(added_days, windows, needs.added, rounds, is_booked: false))
  visits.sort_by_int(visit => visit.day)
  prove are_visits_on(visits, booked_days, added_days)
  prove every item, round in rounds { round.days == days_of(item, visits) } by {
    round_has_its_days(round.days, item, visits)
  }

  prove follow_shares(visits, windows, needs, rounds, booked_days, added_days)

  overlaps = overlaps_of(visits, windows)
  proof leeways_can_be_found(visits, overlaps, rounds, windows)
  spec before = visits
  set_leeways(edit visits, overlaps, rounds, taken_days)
  proof leeways_leave_days_alone(visits, before)
  (visits, overlaps)
}

// Makes a visit for each of the days, and gives each share as many of them as it needs. The
// leeways are left for `set_leeways`.
fn visits_on(
  days: [Int],
  windows: [Window],
  shares: [Share],
  rounds: Rounds,
  is_booked: Bool,
) -> List<Visit> {
  proved require is_ascending(days)
  proved require are_shares_of(shares, windows),
    has_enough_days(days, shares),
    fit_windows(rounds, windows)
  claim result.size == days.size
  claim result.count(visit => not visit.is_booked) == if is_booked { 0 } else { days.size }
  claim every at, visit in result {
    visit.day == days[at] and visit.is_booked == is_booked and suits_members(visit, windows)
  }

  claim every date: Int {
    added_by(result, date) == if is_booked { 0 } else { made_by(days, date) }
  }

  claim every visit in result { has_exact_members(visit, shares, rounds, days) }
  claim every item, share in shares {
    rounds.has(item) or visits_received(result, item) == share.needs
  }

  var visits = List<Visit>()
  groups = grouping.members_by_day(shares, rounds, days)
  spec all_groups = groups
  for at, members in take groups {
    invariant visits.size == at
    invariant every done, visit in visits {
      visit.day == days[done] and visit.is_booked == is_booked and visit.members == all_groups[done]
    }

    day = days[at]
    visits.push(Visit { day, is_booked, members, leeway: Leeway { earliest: day, latest: day } })
  }

  visits
}

fn overlaps_of(visits: [Visit], windows: [Window]) -> List<Span> {
  proved require every visit in visits { suits_members(visit, windows) }
  claim are_overlaps(result, visits, windows)

  visits.map(visit => leeway_module.overlap(visit.members, windows))
}

// Works out every visit's leeway, for a new plan or after a move.
fn set_leeways(edit visits: [Visit], overlaps: [Span], rounds: Rounds, taken_days: [Int]) {
  proved require is_ascending(taken_days), can_find_leeways(visits, overlaps, rounds)
  claim differ_only_in_leeways(visits, old visits) and have_same_counts(visits, old visits)
  claim every date: Int { added_by(visits, date) == added_by(old visits, date) }
  claim every windows: List<Window> {
    if are_overlaps(overlaps, old visits, windows) {
      every visit in visits { has_exact_leeway(visit, windows, rounds, taken_days) }
    }
  }

  for at, edit visit in visits {
    // No leeway depends on another, so one that's been set stays right.
    invariant every windows: List<Window> {
      if are_overlaps(overlaps, old visits, windows) {
        every done in 0..at { has_exact_leeway(visits[done], windows, rounds, taken_days) }
      }
    }

    visit.leeway = if visit.is_booked {
      Leeway { earliest: visit.day, latest: visit.day }
    } else {
      leeway_module.of(visit.day, visit.members, overlaps[at], rounds, taken_days)
    }
  }
}

// Gives the visit at `from` a new day, and puts it and its overlap in their place by that day.
fn move_in_order(edit visits: List<Visit>, edit overlaps: List<Span>, from: Size, day: Int) {
  proved require from < visits.size, overlaps.size == visits.size, has_one_visit_a_day(visits)
  proved require every visit in visits { visit.day != day }
  claim overlaps.size == visits.size and has_one_visit_a_day(visits)
  claim are_same_visits(visits, old visits, (old visits)[from].day, day)
  claim have_same_counts(visits, old visits)
  claim every windows: List<Window> {
    if are_overlaps(old overlaps, old visits, windows) { are_overlaps(overlaps, visits, windows) }
  }

  var visit = visits.remove(from)
  visit.day = day
  overlap = overlaps.remove(from)
  to = visits.partition_point(other => other.day < day)
  visits.insert(to, visit)
  overlaps.insert(to, overlap)
}
