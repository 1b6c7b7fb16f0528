// Why no set of days is smaller than the chosen one: by any date, a rival that serves the same
// shares has made at least as many visits.
part of choosing

proof fn never_ahead_is_no_larger(days: [Int], rival: [Int]) {
  require every day in days { day <= Int.max_value() }
  claim if is_never_ahead(days, rival) { days.size <= rival.size }

  prove made_by(days, Int.max_value()) == days.size
  prove made_by(rival, Int.max_value()) <= rival.size
}

proof fn split_made_by(days: [Int], earlier: Int, later: Int) {
  require earlier <= later
  claim made_by(days, later) == made_by(days, earlier) + within(days, earlier + 1, later)
}

proof fn free_day_remains(blocked: [Int], share: Share, passed: Int) {
  require is_ascending(blocked), share.first <= passed <= share.last + 1
  require free_within(blocked, passed, share.last) < free_within(blocked, share.first, share.last)
  claim any day in share.first..passed { not blocked.has(day) }

  if every day in share.first..passed { blocked.has(day) } {
    counting.all_taken(blocked, share.first, passed - 1)
  }
}

// Going back from `passed` to the next free day finds one more, and skips none of the share's.
proof fn next_free_day(blocked: [Int], share: Share, passed: Int, day: Int) {
  require is_ascending(blocked), day < passed <= share.last + 1, not blocked.has(day)
  require every other in day + 1..passed { blocked.has(other) }

  spec found = free_within(blocked, passed, share.last)
  claim free_within(blocked, day, share.last) == found + 1
  claim if day < share.first <= passed { free_within(blocked, share.first, share.last) == found }

  counting.all_taken(blocked, day + 1, passed - 1)
  if day < share.first <= passed { counting.all_taken(blocked, share.first, passed - 1) }
}

// Say that `tail` is every free day from `passed` to the share's end, and with `kept` gives the
// share just what it needs. A rival has as many visits in the share, and can't have more of them
// after the date than `tail` does, so it has made at least as many by then.
proof fn full_tail_is_never_ahead(
  kept: [Int],
  tail: [Int],
  passed: Int,
  share: Share,
  blocked: [Int],
  rival: [Int],
) {
  spec first = share.first
  spec last = share.last

  require is_ascending(blocked), serves_all(rival, [share], blocked)
  require first <= passed <= last
  require every day in kept { day < passed }
  require is_never_ahead(kept, rival), every day in kept { Int.min_value() <= day }
  require is_ascending(tail), are_disjoint(tail, blocked)
  require every day in tail { passed <= day <= last }
  require tail.size == free_within(blocked, passed, last)
  require within(kept, first, last) + tail.size == share.needs

  claim is_never_ahead(kept + tail, rival)

  prove made_by(kept, first - 1) <= made_by(rival, first - 1)
  prove made_by(kept, last) == kept.size
  split_made_by(kept, first - 1, last)

  prove every date: Int {
    if passed <= date { kept.size + made_by(tail, date) <= made_by(rival, date) }
  } by {
    cut = min(date, last)
    split_made_by(rival, cut, date)
    counting.split_within(blocked, passed, cut, last)
    counting.disjoint_days_fit(tail, blocked, passed, cut)
    counting.disjoint_days_fit(rival, blocked, cut + 1, last)
  }
}

spec fn days_left(due: Due) -> Int { max(due.last - due.day + 1, 0) }

// Whether `dues` asks only for runs that `earlier` did, and for all of those that have no visit.
spec fn is_left_to_do(dues: [Due], earlier: [Due], chosen: [Int], booked: [Int]) -> Bool {
  every end: Int {
    every length: Int {
      if asks_for(dues, end, length) {
        asks_for(earlier, end, length)
      } else {
        not asks_for(earlier, end, length)
          or meets_run(booked, end, length)
          or meets_run(chosen, end, length)
      }
    }
  }
}

proof fn still_left_to_do(
  dues: [Due],
  earlier: [Due],
  earliest: [Due],
  before: [Int],
  between: [Int],
  chosen: [Int],
  booked: [Int],
) {
  require is_left_to_do(earlier, earliest, before, booked),
    is_left_to_do(dues, earlier, between, booked)
  require every day in before { chosen.has(day) }
  require every day in between { chosen.has(day) }
  claim is_left_to_do(dues, earliest, chosen, booked)
}

// A visit on `day` is in every run from the one that's due until the item is next due.
proof fn next_due_skips_only_met_runs(
  dues: [Due],
  earlier: [Due],
  due: Due,
  day: Int,
  chosen: [Int],
  booked: [Int],
) {
  require earlier.has(due),
    due.day - due.interval < day <= due.day,
    booked.has(day) or chosen.has(day)
  require every other in earlier { other == due or dues.has(other) }
  require every other in dues {
    earlier.has(other)
      or (other.day == day + due.interval
        and other.interval == due.interval
        and other.last == due.last)
  }

  require due.last < day + due.interval or any other in dues {
    other.day == day + due.interval and other.interval == due.interval and other.last == due.last
  }

  claim is_left_to_do(dues, earlier, chosen, booked)
}

proof fn open_run_has_a_free_day(blocked: [Int], first: Int, last: Int) {
  require is_ascending(blocked), any day in first..=last { not blocked.has(day) }
  claim free_within(blocked, first, last) >= 1

  prove every day in first..=last {
    if not blocked.has(day) { free_within(blocked, first, last) >= 1 }
  } by {
    counting.disjoint_days_fit([day], blocked, first, last)
  }
}
