// Chooses the fewest visits that fall inside every item's window, and says which items each visit
// serves.
//
// A day is any Int, such as a Date's `day_number()`. An item is known by its window's position in
// the list that was passed to `plan`.

pub module

must not panic

import ./planning/choosing
import ./planning/closures
import ./planning/counting {
  are_distinct, are_same_days, free_within, is_ascending, is_moved, is_never_ahead, made_by, within,
}
import ./planning/day_list
import ./planning/grouping
import ./planning/intervals { Due, Round, Rounds, is_first_due }
import ./planning/joining
import ./planning/leeway as leeway_module
import ./planning/needs as needs_module { Needs }
import ./planning/runs { keeps_interval }
import ./planning/window as window_module { Share, Span }

part rules
part planning/steps
part planning/visit_list

// A proof's lists and numbers have no limits, so a lemma that relies on one has to `require` it.
// Otherwise it may be proved here, and not in a program that adds the package.
part planning/unserved_proof
part planning/added_days_proof
part planning/members_proof
part planning/leeway_proof
part planning/limit_proof
part planning/waiting_proof
part planning/plan_proof
part planning/can_move_proof
part planning/make_move_proof

pub type Window = window_module.Window
pub type Leeway = leeway_module.Leeway
pub type Unserved = needs_module.Unserved
pub type ItemTooLarge = needs_module.ItemTooLarge
pub type Closure = closures.Closure

// `members` has the items that the visit serves, in ascending order. Only a booked visit can have
// none. A booked visit's leeway is just its own day.
pub data Visit { day: Int, is_booked: Bool, members: List<Size>, leeway: Leeway }

// The visits, booked and added, are in order of their days, and the unserved items are in the order
// that they were given.
pub type Plan {
  pub readonly visits: List<Visit>,
  pub readonly unserved: List<Unserved>,
  closed_days: List<Int>,
  taken_days: List<Int>,

  // For each visit, the days that are inside all its members' windows.
  overlaps: List<Span>,
  rounds: Rounds,

  // The lists that `plan` was given. They aren't stored, and are only here for claims.
  windows: ProofOnly<List<Window>>,
  booked: ProofOnly<List<Int>>,
  unavailable: ProofOnly<List<Int>>,
}
  // A proof's lists have no limit, but these were real ones.
  claim max(@windows.size, max(@booked.size, @unavailable.size)) <= Size.max_items()

  // Whether a plan is new or comes from any number of moves, it keeps the rules and its leeways
  // are right.
  claim is_good_plan(@visits, @windows, @booked, @unavailable)
  claim every visit in @visits {
    has_right_leeway(visit, @visits, @windows, @unavailable, @taken_days)
  }

  // The private fields agree with the visits.
  claim are_same_days(@closed_days, @unavailable)
  claim are_taken_days(@taken_days, @visits, @unavailable)
  claim are_overlaps(@overlaps, @visits, @windows)
  claim are_rounds(@rounds, @visits, @windows, @unavailable)
  claim is_ascending(@closed_days) and is_ascending(@taken_days)

// Such a visit can neither stay nor move, so the caller has to decide which of the two is wrong.
pub data BookedOnUnavailableDay { day: Int }

BookedOnUnavailableDay is Shown {
  fn text(self) -> Text { "a visit is booked on day {@day}, which is unavailable" }
}

// The visit on `visit_day` can't move to `asked_day`. If it's out of date, the plan doesn't have
// that visit, and the day may be fine for the plan's own.
pub data MoveRefused { visit_day: Int, asked_day: Int, is_out_of_date: Bool = false }

MoveRefused is Shown {
  fn text(self) -> Text {
    if @is_out_of_date {
      "the visit on day {@visit_day} is out of date, or from another plan"
    } else {
      "the visit on day {@visit_day} can't move to day {@asked_day}"
    }
  }
}

// Adds as few visits as possible to the booked ones, each as late as it can be. The lists may be in
// any order, and a day that's repeated counts once.
pub fn plan(windows: [Window], booked: [Int] = [], unavailable: [Int] = []) -> Plan
    fails BookedOnUnavailableDay | ItemTooLarge {
  claim terminates
  claim fails
    == ((any day in booked { unavailable.has(day) })
      or any window in windows { is_too_large(window, unavailable) })
  claim if fails BookedOnUnavailableDay(clash) { is_earliest_clash(clash.day, booked, unavailable) }
  claim if fails ItemTooLarge(large) {
    is_first_too_large(large.item, windows, unavailable)
      and every day in booked { not unavailable.has(day) }
  }

  // So what the claims on Plan and its methods say of every plan holds for the caller's own lists.
  // The claims below add what only a new plan promises.
  claim if succeeds {
    result.windows == windows and result.booked == booked and result.unavailable == unavailable
  }

  // No item is given visits without end.
  claim if succeeds {
    every item in 0..windows.size { visits_received(result.visits, item) <= most_visits_given }
  }

  // An item takes the visits that it should, and no more.
  claim if succeeds {
    every item, window in windows { takes_right_visits(result.visits, item, window, unavailable) }
  }

  claim if succeeds { names_unserved(result.unserved, windows, unavailable) }

  // An item that isn't named is never overdue or short of visits. This follows from the last claim
  // and Plan's, but is here because it would still catch a slip in `can_be_served`, which both use.
  claim if succeeds {
    every item, window in windows {
      (any entry in result.unserved { entry.item == item })
        or (keeps_interval(days_of(item, result.visits), window)
          and visits_received(result.visits, item) >= window.needs)
    }
  }

  // One that's named couldn't have been served on any days.
  claim if succeeds {
    every entry in result.unserved {
      every days: List<Int> {
        entry.item < windows.size and not would_serve(days, windows[entry.item], unavailable)
      }
    }
  }

  // No other choice of days adds fewer visits.
  claim if succeeds {
    every extra: List<Int> {
      if would_do(extra, windows, booked, unavailable) { result.added_count() <= extra.size }
    }
  }

  // Some choice adds exactly as many, so `would_do` can't meet that claim by allowing none.
  claim if succeeds {
    any extra: List<Int> {
      would_do(extra, windows, booked, unavailable) and extra.size == result.added_count()
    }
  }

  // No choice puts a visit off for longer: by every date, it has added at least as many.
  claim if succeeds {
    every extra: List<Int> {
      if would_do(extra, windows, booked, unavailable) {
        every date: Int {
          added_by(result.visits, date) <= extra.count(day => day <= date)
        }
      }
    }
  }

  // So each added visit serves something, and none has room to slide later.
  claim if succeeds {
    every visit in result.visits { visit.is_booked or not visit.members.is_empty() }
  }

  claim if succeeds {
    every visit in result.visits { visit.leeway.latest == visit.day }
  }

  calendar = Calendar.of(booked, unavailable)
  needs = divide_needs(windows, calendar)

  // Choose the days first, and then which items each of them serves.
  blocked_days = day_list.union(calendar.booked_days, calendar.closed_days)
  added_days = days_to_add(windows, needs, calendar, blocked_days)
  taken_days = day_list.union(blocked_days, added_days)
  rounds = make_rounds(windows, needs, calendar, added_days)
  (visits, overlaps) =
    all_visits(windows, needs, rounds, calendar.booked_days, added_days, taken_days)

  proof new_visits_keep_rules(visits, windows, calendar, needs, rounds, added_days)
  proof new_leeways_are_right(
    visits, windows, calendar, rounds, added_days, blocked_days, taken_days,
  )
  Plan {
    visits,
    unserved: needs.unserved,
    closed_days: calendar.closed_days,
    taken_days,
    overlaps,
    rounds,
    windows: proof_only(windows),
    booked: proof_only(booked),
    unavailable: proof_only(unavailable),
  }
}

// How many call-outs the plan needs beyond those that were booked.
pub fn Plan.added_count(self) -> Size {
  claim result == @visits.count(visit => not @booked.has(visit.day))

  @visits.count(visit => not visit.is_booked)
}

// Whether this plan has the visit, and it could be on `day` and serve the same items, with the
// other visits left where they are.
pub fn Plan.can_move(self, visit: Visit, day: Int) -> Bool {
  // A visit that isn't the plan's is refused, even its own day.
  claim result == (@visits.has(visit) and could_be_on(day, visit, @visits, @windows, @unavailable))
  claim if result { visit.leeway.earliest <= day <= visit.leeway.latest }

  // A move that's allowed alone is allowed with the others staying, so `can_move_all`'s claim that
  // it's harmless covers it too.
  claim every at, own in @visits {
    if result and own == visit {
      days = @visits.map(other => other.day).with_item_at(at, day)
      could_all_be_on(days, @visits, @windows, @unavailable)
    }
  } by {
    one_move_is_a_joint_move(at, day, @visits, @windows, @booked, @unavailable)
  }

  @has_room(visit, day) and @has_visit(visit)
}

// Whether every visit could be on the day at its own position in `days`, and serve the same items.
// One may take a day that another is leaving, so these moves are safe only when all are made.
pub fn Plan.can_move_all(self, days: [Int]) -> Bool {
  claim result == passes_checks(days, @visits, @closed_days, @overlaps, @rounds)
  claim result == could_all_be_on(days, @visits, @windows, @unavailable) by {
    checks_are_right(
      days, @visits, @windows, @booked, @unavailable, @closed_days, @overlaps, @rounds,
    )
  }

  claim if result {
    is_harmless_move(days, @visits, @windows, @booked, @unavailable)
  } by {
    distinct_moves_are_harmless(days, @visits, @windows, @booked, @unavailable)
  }

  if days.size != @visits.size { return false }
  for at, day in days {
    if day == @visits[at].day { continue }
    if @visits[at].is_booked or day_list.has(@closed_days, day) { return false }
    if not (@overlaps[at].first <= day <= @overlaps[at].last) { return false }
  }

  proof rounds_fit_overlaps(@rounds, @overlaps, @visits, @windows, @unavailable)
  for item, round in @rounds {
    if not @keeps_round(item, round, days) { return false }
  }

  not day_list.has_repeat(days)
}

// Returns a plan that has the visit on `day`, and leaves this one as it was. Every visit keeps its
// members, but any leeway may change, so take the visit for the next move from the new plan.
pub fn Plan.move(self, visit: Visit, day: Int) -> Plan fails MoveRefused {
  claim terminates
  claim fails == not @can_move(visit, day)
  claim if fails MoveRefused(refusal) {
    refusal.visit_day == visit.day and refusal.asked_day == day
  }

  claim if fails MoveRefused(refusal) { refusal.is_out_of_date == not @visits.has(visit) }

  // So a day is only blamed when the visit really couldn't be on it.
  claim if fails MoveRefused(refusal) {
    refusal.is_out_of_date or not could_be_on(day, visit, @visits, @windows, @unavailable)
  }

  // Only the one day changes, so no item loses a visit and there's no extra call-out to pay for.
  claim if succeeds { are_same_visits(result.visits, @visits, visit.day, day) }
  claim if succeeds { have_same_counts(result.visits, @visits) }
  claim if succeeds {
    result.unserved == @unserved and result.added_count() == @added_count()
  }

  claim if succeeds and day == visit.day { identical(result, self) }

  // So the claims on a Plan hold the new one to the same windows, bookings and closures.
  claim if succeeds {
    result.windows == @windows and result.booked == @booked and result.unavailable == @unavailable
  }

  if not @can_move(visit, day) {
    fail MoveRefused { visit_day: visit.day, asked_day: day, is_out_of_date: not @has_visit(visit) }
  }

  if day == visit.day { return self }

  var visits = @visits, overlaps = @overlaps, taken_days = @taken_days, rounds = @rounds
  proof move_is_possible(self, visit, day)
  move_in_order(edit visits, edit overlaps, @position_of(visit.day), day)
  day_list.move(edit taken_days, visit.day, day)
  intervals.move_visit(edit rounds, visit.members, visit.day, day)
  proof move_keeps_rules(self, visit, day, visits, overlaps, rounds, taken_days)

  // A move frees one day and takes another, which can change the leeway of any added visit.
  spec unrenewed = visits
  set_leeways(edit visits, overlaps, rounds, taken_days)
  proof renewing_keeps_rules(self, visit, day, visits, unrenewed, overlaps, rounds, taken_days)
  Plan {
    visits,
    unserved: @unserved,
    closed_days: @closed_days,
    taken_days,
    overlaps,
    rounds,
    windows: @windows,
    booked: @booked,
    unavailable: @unavailable,
  }
}

// Whether the item's interval is kept once its visits are on `days`.
fn Plan.keeps_round(self, item: Size, round: Round, days: [Int]) -> Bool {
  proved require is_round_of(item, round, @visits, @overlaps), days.size == @visits.size
  proved require every at, day in days { could_take(day, @visits[at], @overlaps[at], @closed_days) }
  claim result == keeps_interval(days_after_move(item, days, @visits), round.window)

  var moved = List<Int>()
  for day in round.days { moved.push(days[@position_of(day)]) }
  proof same_days_after_move(moved, item, round, days, @visits)
  intervals.is_kept(round.window, moved)
}

// This trusts the visit's leeway, so it's only right for one of the plan's own.
fn Plan.has_room(self, visit: Visit, day: Int) -> Bool {
  day == visit.day
    or (visit.leeway.earliest <= day <= visit.leeway.latest and not day_list.has(@taken_days, day))
}

fn Plan.has_visit(self, visit: Visit) -> Bool {
  claim result == @visits.has(visit)

  at = @position_of(visit.day)
  at < @visits.size and @visits[at] == visit
}

// Where the visit on `day` is in the plan, if there is one.
fn Plan.position_of(self, day: Int) -> Size {
  claim every at, visit in @visits { visit.day != day or result == at }

  @visits.partition_point(visit => visit.day < day)
}
