// The steps by which `plan` chooses its days. Each calls a module that works on day lists, and
// claims what the answer means for the caller's own lists.
part of visits

// The booked and the unavailable days, as day lists that have no day in common.
type Calendar {
  booked_days: List<Int>,
  closed_days: List<Int>,

  // The lists that they were made from. They aren't stored, and are only here for claims.
  booked: ProofOnly<List<Int>>,
  unavailable: ProofOnly<List<Int>>,
}
  claim is_ascending(@booked_days) and are_same_days(@booked_days, @booked)
  claim is_ascending(@closed_days) and are_same_days(@closed_days, @unavailable)
  claim counting.are_disjoint(@booked_days, @closed_days)

fn Calendar.of(booked: [Int], unavailable: [Int]) -> Calendar fails BookedOnUnavailableDay {
  claim fails == any day in booked { unavailable.has(day) }
  claim if fails BookedOnUnavailableDay(clash) { is_earliest_clash(clash.day, booked, unavailable) }
  claim if succeeds {
    result.booked == booked and result.unavailable == unavailable
  }

  booked_days = day_list.of(booked)
  closed_days = day_list.of(unavailable)
  if booked_days.first_where(day => day_list.has(closed_days, day)) is some(clash) {
    fail BookedOnUnavailableDay { day: clash }
  }

  Calendar {
    booked_days,
    closed_days,
    booked: proof_only(booked),
    unavailable: proof_only(unavailable),
  }
}

// Finds the items that can't be served, and how many visits have to be added for each of the rest.
fn divide_needs(windows: [Window], calendar: Calendar) -> Needs fails ItemTooLarge {
  spec unavailable = calendar.unavailable

  claim fails == any window in windows { is_too_large(window, unavailable) }
  claim if fails ItemTooLarge(large) { is_first_too_large(large.item, windows, unavailable) }
  claim if succeeds { are_right_needs(result, windows, calendar) }
  claim if succeeds { names_unserved(result.unserved, windows, unavailable) }
  claim if succeeds {
    every entry in result.unserved {
      every days: List<Int> {
        entry.item < windows.size and not would_serve(days, windows[entry.item], unavailable)
      }
    }
  }

  prove every window in windows {
    needs_module.is_servable(window, calendar.closed_days) == can_be_served(window, unavailable)
  } by {
    closed_days_agree(window, calendar.closed_days, unavailable)
  }

  needs = needs_module.divide(windows, calendar.booked_days, calendar.closed_days)
  proof unserved_are_named(needs.unserved, windows, calendar.closed_days, unavailable)
  needs
}

// Returns a day list. `blocked_days` has the booked days and the closed ones.
fn days_to_add(
  windows: [Window],
  needs: Needs,
  calendar: Calendar,
  blocked_days: [Int],
) -> List<Int> {
  spec booked = calendar.booked
  spec unavailable = calendar.unavailable
  spec booked_days = calendar.booked_days

  proved require are_right_needs(needs, windows, calendar), are_blocked_days(blocked_days, calendar)
  claim is_best_choice(result, windows, booked, unavailable)
  claim has_enough_days(result, needs.added)

  first_dues = intervals.first_dues(needs.with_intervals, windows)
  proof shares_can_be_met(needs, windows, calendar, blocked_days)
  proof dues_can_be_kept(first_dues, windows, unavailable, booked_days, blocked_days)
  added_days = choosing.fewest_days(needs.added, first_dues, calendar.booked_days, blocked_days)

  prove every extra: List<Int> {
    if would_do(extra, windows, booked, unavailable) {
      added_days.size <= extra.size and is_never_ahead(added_days, extra)
    }
  } by {
    same_problem(
      extra, windows, booked, unavailable, needs.added, first_dues, booked_days, blocked_days,
    )
  }

  proof same_problem(
    added_days, windows, booked, unavailable, needs.added, first_dues, booked_days, blocked_days,
  )
  added_days
}

// Decides which visits each served item with an interval joins.
fn make_rounds(windows: [Window], needs: Needs, calendar: Calendar, added_days: [Int]) -> Rounds {
  proved require are_right_needs(needs, windows, calendar)
  proved require would_do(added_days, windows, calendar.booked, calendar.unavailable)
  claim are_right_rounds(result, windows, calendar, added_days)

  proof kept_items_are_served(
    needs.with_intervals, windows, calendar.booked, calendar.unavailable, calendar.booked_days,
    added_days,
  )
  joining.rounds_for(needs.with_intervals, windows, calendar.booked_days, added_days)
}
