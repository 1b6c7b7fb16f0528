// The terms that claims use for sets of days, and some facts about counting them.

pub spec fn is_ascending(days: [Int]) -> Bool {
  every j in 0..days.size {
    every i in 0..j { days[i] < days[j] }
  }
}

pub spec fn are_distinct(days: [Int]) -> Bool {
  every j in 0..days.size {
    every i in 0..j { days[i] != days[j] }
  }
}

pub spec fn are_disjoint(days: [Int], others: [Int]) -> Bool {
  every day in days { not others.has(day) }
}

// Whether the lists have the same days, in any order and however often.
pub spec fn are_same_days(days: [Int], others: [Int]) -> Bool {
  (every day in days { others.has(day) }) and every day in others { days.has(day) }
}

// Whether `after` has the days of `before`, but with `to` in place of `from`.
pub spec fn is_moved(after: [Int], before: [Int], from: Int, to: Int) -> Bool {
  every day: Int {
    after.has(day) == (day == to or (day != from and before.has(day)))
  }
}

// How many of the days are from `first` to `last`, inclusive.
pub spec fn within(days: [Int], first: Int, last: Int) -> Int {
  days.count(day => first <= day <= last)
}

// How many days from `first` to `last` aren't taken, if `taken` has no repeats.
pub spec fn free_within(taken: [Int], first: Int, last: Int) -> Int {
  max(last - first + 1, 0) - within(taken, first, last)
}

pub spec fn made_by(days: [Int], date: Int) -> Int { days.count(day => day <= date) }

// Whether the rival has made at least as many visits by every date.
pub spec fn is_never_ahead(days: [Int], rival: [Int]) -> Bool {
  every date: Int { made_by(days, date) <= made_by(rival, date) }
}

pub proof fn split_within(days: [Int], first: Int, middle: Int, last: Int) {
  require first - 1 <= middle <= last
  claim within(days, first, last) == within(days, first, middle) + within(days, middle + 1, last)
}

pub proof fn count_one_day(days: [Int], day: Int) {
  require is_ascending(days)
  claim within(days, day, day) == Int(days.has(day))
}

// Two sets with no day in common can't have more days in a range than the range has.
pub proof fn disjoint_days_fit(days: [Int], others: [Int], first: Int, last: Int) {
  require is_ascending(days), is_ascending(others), are_disjoint(days, others)
  decreases last - first + 1
  claim within(days, first, last) <= free_within(others, first, last)

  if first <= last {
    disjoint_days_fit(days, others, first, last - 1)
    split_within(others, first, last - 1, last)
  }
}

proof fn days_spread_out(days: [Int], start: Int, end: Int) {
  require is_ascending(days), 0 <= start <= end < days.size
  decreases end - start
  claim days[end] - days[start] >= end - start

  if start < end { days_spread_out(days, start, end - 1) }
}

// If two days are as far apart as their positions, the list has every day between them.
pub proof fn run_is_unbroken(days: [Int], start: Int, end: Int) {
  require is_ascending(days), 0 <= start <= end < days.size
  require days[end] - days[start] == end - start
  decreases end - start
  claim every day in days[start]..=days[end] { days.has(day) }

  if start < end {
    days_spread_out(days, start, end - 1)
    run_is_unbroken(days, start, end - 1)
  }
}

pub proof fn subset_has_fewer(days: [Int], more: [Int], first: Int, last: Int) {
  require is_ascending(days), is_ascending(more), every day in days { more.has(day) }
  decreases last - first + 1
  claim within(days, first, last) <= within(more, first, last)

  if first <= last {
    subset_has_fewer(days, more, first, last - 1)
    split_within(days, first, last - 1, last)
  }
}

pub proof fn all_taken(taken: [Int], first: Int, last: Int) {
  require is_ascending(taken), every day in first..=last { taken.has(day) }
  decreases last - first + 1
  claim free_within(taken, first, last) == 0

  if first <= last { all_taken(taken, first, last - 1) }
}

pub spec fn is_union(both: [Int], days: [Int], others: [Int]) -> Bool {
  (every day in both { days.has(day) or others.has(day) })
    and (every day in days { both.has(day) })
    and (every day in others { both.has(day) })
}

pub proof fn union_has(both: [Int], days: [Int], others: [Int], day: Int) {
  require is_union(both, days, others)
  claim both.has(day) == (days.has(day) or others.has(day))
}

pub proof fn union_adds_up(both: [Int], days: [Int], others: [Int], first: Int, last: Int) {
  require is_ascending(both), is_ascending(days), is_ascending(others)
  require is_union(both, days, others), are_disjoint(days, others)
  decreases last - first + 1
  claim within(both, first, last) == within(days, first, last) + within(others, first, last)

  if first <= last {
    union_adds_up(both, days, others, first, last - 1)
    split_within(both, first, last - 1, last)
    count_one_day(both, last)
  }
}
