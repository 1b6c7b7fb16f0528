// Chooses the fewest days that give every share its visits. A share is an item's window, with just
// the visits that have to be added for it.
//
// The shares are taken in order of their last days, and one that's short of visits gets the latest
// free days that it has. No share still to come ends sooner, so a later day is at least as useful
// to all of them as an earlier one.
//
// Each run of days that an interval needs a visit in is one more such share. There may be far too
// many to list, so a heap holds just the next one of each item, and those that a visit is already
// known to be in are skipped.
import ./counting { are_disjoint, free_within, is_ascending, is_never_ahead, made_by, within }
import ./day_list
import ./intervals { Due }
import ./runs { is_closed_run, meets_run }
import ./window { Share }

part choosing_proof

// Whether these days avoid the blocked ones, and give every share as many as it needs.
pub spec fn serves_all(days: [Int], shares: [Share], blocked: [Int]) -> Bool {
  is_ascending(days)
    and are_disjoint(days, blocked)
    and every share in shares { within(days, share.first, share.last) >= share.needs }
}

// Whether some item needs a visit in the run of `length` days that ends on `end`.
pub spec fn asks_for(dues: [Due], end: Int, length: Int) -> Bool {
  any due in dues { due.interval == length and due.day <= end <= due.last }
}

// Whether each such run has one of these days, or a booked one.
pub spec fn keeps_all(days: [Int], dues: [Due], booked: [Int]) -> Bool {
  every end: Int {
    every length: Int {
      if asks_for(dues, end, length) {
        meets_run(booked, end, length) or meets_run(days, end, length)
      }
    }
  }
}

// Whether each such run has a booked day or a free one.
pub spec fn can_keep_all(dues: [Due], booked: [Int], blocked: [Int]) -> Bool {
  (every due in dues {
    due.interval >= 1 and Int.min_value() <= due.day - due.interval + 1 and due.day <= due.last
  })
    and every end: Int {
      every length: Int {
        if asks_for(dues, end, length) {
          meets_run(booked, end, length) or not is_closed_run(blocked, end, length)
        }
      }
    }
}

// Returns a day list that avoids the day list `blocked`. The `booked` days are among those. They
// count toward an interval, but a share's `needs` are all to be added. `first_dues` says when each
// item with an interval is first due.
pub fn fewest_days(shares: [Share], first_dues: [Due], booked: [Int], blocked: [Int]) -> List<Int> {
  proved require is_ascending(booked),
    is_ascending(blocked),
    can_keep_all(first_dues, booked, blocked)
  proved require every share in shares {
    share.needs <= free_within(blocked, share.first, share.last)
  }

  claim serves_all(result, shares, blocked) and keeps_all(result, first_dues, booked)
  claim every rival: List<Int> {
    if serves_all(rival, shares, blocked) and keeps_all(rival, first_dues, booked) {
      is_never_ahead(result, rival)
    }
  }

  claim every rival: List<Int> {
    if serves_all(rival, shares, blocked) and keeps_all(rival, first_dues, booked) {
      result.size <= rival.size
    }
  } by {
    never_ahead_is_no_larger(result, rival)
  }

  var by_deadline = copy shares
  by_deadline.sort_by_int(share => share.last)

  var dues = Heap.of(first_dues, is_sooner)
  var chosen = List<Int>()
  for at, share in by_deadline {
    invariant serves_all(chosen, by_deadline[..at], blocked)

    // A run leaves the heap only once it has a visit, which is why every interval is kept.
    invariant is_left_to_do(dues.items(), first_dues, chosen, booked)

    // This is why the chosen days are both the fewest and the latest.
    invariant every rival: List<Int> {
      if serves_all(rival, shares, blocked) and keeps_all(rival, first_dues, booked) {
        is_never_ahead(chosen, rival)
      }
    }

    // Going by deadline is what keeps every chosen day from being after any that's still to come.
    invariant every day in chosen { at > 0 and day <= by_deadline[at - 1].last }

    spec before = chosen
    spec dues_before = dues.items()
    keep_intervals(edit chosen, edit dues, share.last, booked, blocked)
    spec between = chosen
    top_up(edit chosen, share, blocked)
    proof still_left_to_do(dues.items(), dues_before, first_dues, before, between, chosen, booked)
    prove every other in by_deadline[..at] {
      within(before, other.first, other.last) <= within(chosen, other.first, other.last)
    } by {
      counting.subset_has_fewer(before, chosen, other.first, other.last)
    }
  }

  spec before = chosen
  spec dues_before = dues.items()
  keep_intervals(edit chosen, edit dues, Int.max_value(), booked, blocked)
  proof still_left_to_do(dues.items(), dues_before, first_dues, before, chosen, chosen, booked)

  prove every share in shares {
    within(before, share.first, share.last) <= within(chosen, share.first, share.last)
  } by {
    counting.subset_has_fewer(before, chosen, share.first, share.last)
  }

  chosen
}

fn is_sooner(due: Due, other: Due) -> Bool { due.day < other.day }

// Sees that each item has a visit whenever it falls due, up to and including `date`.
fn keep_intervals(
  edit chosen: List<Int>,
  edit dues: Heap<Due>,
  date: Int,
  booked: [Int],
  blocked: [Int],
) {
  proved require is_ascending(chosen),
    is_ascending(booked),
    is_ascending(blocked),
    are_disjoint(chosen, blocked)
  proved require is_heap(dues.items(), is_sooner), can_keep_all(dues.items(), booked, blocked)
  proved require every day in chosen {
    day <= date and every due in dues.items() { day <= due.day }
  }

  claim is_ascending(chosen) and are_disjoint(chosen, blocked)
  claim is_heap(dues.items(), is_sooner) and can_keep_all(dues.items(), booked, blocked)
  claim every day in old chosen { chosen.has(day) }
  claim (every day in chosen { day <= date }) and every due in dues.items() { date < due.day }
  claim is_left_to_do(dues.items(), (old dues).items(), chosen, booked)
  claim every rival: List<Int> {
    if serves_all(rival, [], blocked)
        and keeps_all(rival, (old dues).items(), booked)
        and is_never_ahead(old chosen, rival) {
      is_never_ahead(chosen, rival)
    }
  }

  while dues.peek() is some(soonest) and soonest.day <= date {
    decreases dues.items().sum(days_left)
    invariant is_ascending(chosen) and are_disjoint(chosen, blocked)
    invariant is_heap(dues.items(), is_sooner) and can_keep_all(dues.items(), booked, blocked)
    invariant every day in old chosen { chosen.has(day) }
    invariant every day in chosen {
      day <= date and every due in dues.items() { day <= due.day }
    }

    invariant is_left_to_do(dues.items(), (old dues).items(), chosen, booked)
    invariant every rival: List<Int> {
      if serves_all(rival, [], blocked)
          and keeps_all(rival, (old dues).items(), booked)
          and is_never_ahead(old chosen, rival) {
        is_never_ahead(chosen, rival)
      }
    }

    spec before = chosen
    spec dues_before = dues.items()
    due = dues.pop(is_sooner) else panic("the heap isn't empty")
    spec rest = dues.items()
    proof permutation_has_same_items(rest + [due], dues_before)
    prove dues_before.has(due) and asks_for(dues_before, due.day, due.interval)
    prove every other in rest { due.day <= other.day and dues_before.has(other) }
    prove every other in dues_before { other == due or rest.has(other) }
    day = visit_in_time(edit chosen, due, booked, blocked)
    if due.after(day) is some(next) { dues.push(next, is_sooner) }
    proof permutation_sum(rest + [due], dues_before, days_left)
    prove dues.items().sum(days_left) < dues_before.sum(days_left) by {
      if due.after(day) is some(next) { permutation_sum(dues.items(), rest + [next], days_left) }
    }

    prove dues.items().sum(days_left) >= 0
    prove every other in rest { dues.items().has(other) }
    prove every other in dues.items() { rest.has(other) or due.after(day) == other }
    prove if due.after(day) is some(next) { dues.items().has(next) }
    proof next_due_skips_only_met_runs(dues.items(), dues_before, due, day, chosen, booked)
    proof still_left_to_do(
      dues.items(),
      dues_before,
      (old dues).items(),
      before,
      chosen,
      chosen,
      booked,
    )
  }

  proof heap_root_is_minimum(dues.items(), is_sooner)
}

// Returns the day of a visit in the run that ends on the due day, and adds one if there's none.
fn visit_in_time(edit chosen: List<Int>, due: Due, booked: [Int], blocked: [Int]) -> Int {
  proved require is_ascending(chosen),
    is_ascending(booked),
    is_ascending(blocked),
    are_disjoint(chosen, blocked)
  proved require due.interval >= 1, Int.min_value() <= due.day - due.interval + 1
  proved require every day in chosen { day <= due.day }
  proved require meets_run(booked, due.day, due.interval)
    or not is_closed_run(blocked, due.day, due.interval)
  claim due.day - due.interval < result <= due.day and (booked.has(result) or chosen.has(result))
  claim is_ascending(chosen) and are_disjoint(chosen, blocked)
  claim (every day in old chosen { chosen.has(day) }) and every day in chosen { day <= due.day }
  claim every rival: List<Int> {
    if serves_all(rival, [], blocked)
        and is_never_ahead(old chosen, rival)
        and (meets_run(booked, due.day, due.interval) or meets_run(rival, due.day, due.interval)) {
      is_never_ahead(chosen, rival)
    }
  }

  run = Share { first: due.day - (due.interval - 1), last: due.day }
  if day_list.latest_by(booked, due.day) is some(day) and run.first <= day { return day }

  proof open_run_has_a_free_day(blocked, run.first, run.last)
  top_up(edit chosen, run, blocked)
  chosen[chosen.size - 1]
}

// Adds the share's latest free days until it has enough. No day chosen so far is after its last.
//
// The new days may lie between chosen ones. Inserting each would take quadratic time, so the end of
// `chosen` moves to `tail` as the search passes it, and is put back afterward.
fn top_up(edit chosen: List<Int>, share: Share, blocked: [Int]) {
  proved require is_ascending(chosen), is_ascending(blocked), are_disjoint(chosen, blocked)
  proved require every day in chosen { day <= share.last }
  proved require share.needs <= free_within(blocked, share.first, share.last)
  claim serves_all(chosen, [share], blocked)
  claim every day in old chosen { chosen.has(day) }
  claim every rival: List<Int> {
    if serves_all(rival, [share], blocked) and is_never_ahead(old chosen, rival) {
      is_never_ahead(chosen, rival)
    }
  }

  claim every day in chosen { day <= share.last }

  var missing = share.needs - day_list.count_between(chosen, share.first, share.last)
  var tail = List<Int>()

  // The search has passed every day from `passed` to the share's end.
  spec var passed = share.last + 1
  while missing > 0 {
    decreases passed - share.first
    invariant passed == if tail.is_empty() { share.last + 1 } else { tail[tail.size - 1] }
    invariant is_ascending(chosen) and are_disjoint(chosen, blocked)
    invariant every day in chosen { day < passed }
    invariant every j in 0..tail.size {
      every i in 0..j { tail[j] < tail[i] }
    }

    invariant every day in tail { passed <= day <= share.last and not blocked.has(day) }
    invariant chosen.is_prefix_of(old chosen)
    invariant every day in old chosen { chosen.has(day) or tail.has(day) }
    invariant every at in chosen.size..(old chosen).size { passed <= (old chosen)[at] }
    invariant every day in passed..=share.last { blocked.has(day) or tail.has(day) }
    invariant tail.size == free_within(blocked, passed, share.last)
    invariant missing == share.needs - within(chosen, share.first, share.last) - tail.size
    invariant tail.is_empty() or (missing >= 0 and share.first <= passed)

    proof free_day_remains(blocked, share, passed)
    limit = if tail.last() is some(previous) { previous - 1 } else { share.last }
    day = day_list.latest_free(blocked, limit) else panic("the share has enough free days")
    proof next_free_day(blocked, share, passed, day)
    if chosen.last() == day { _ = chosen.pop() } else { missing -= 1 }
    tail.push(day)
    spec passed = day
  }

  tail.reverse()
  spec kept = chosen
  spec moved = tail
  chosen.append(tail)
  prove within(moved, share.first, share.last) == moved.size
  prove every rival: List<Int> {
    if serves_all(rival, [share], blocked) and is_never_ahead(old chosen, rival) {
      is_never_ahead(chosen, rival)
    }
  } by {
    prove is_never_ahead(kept, rival)
    if moved.size > 0 {
      full_tail_is_never_ahead(kept, moved, passed, share, blocked, rival)
    }
  }
}
