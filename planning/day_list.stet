// Sets of days, kept as lists in ascending order with no repeats. Every question is answered by
// binary search, so neither a wide window nor a long closure is ever walked a day at a time.
import ./counting {
  are_distinct, free_within, is_ascending, is_moved, is_union, run_is_unbroken, within,
}

// Puts days in ascending order, and drops the repeats.
pub fn of(days: [Int]) -> List<Int> {
  claim is_ascending(result)
  claim every day in days { result.has(day) }
  claim every day in result { days.has(day) }

  var ascending = days.sorted()
  ascending.dedup()
  ascending
}

// The days may be in any order.
pub fn has_repeat(days: [Int]) -> Bool {
  claim result == not are_distinct(days)

  in_order = days.sorted()
  for at in 1..in_order.size {
    if in_order[at - 1] == in_order[at] { return true }
  }

  false
}

pub fn union(days: [Int], others: [Int]) -> List<Int> {
  claim is_ascending(result) and is_union(result, days, others)

  of(days + others)
}

// Takes `day` out, and puts `other` in.
pub fn move(edit days: List<Int>, day: Int, other: Int) {
  proved require is_ascending(days), days.has(day), not days.has(other)
  claim is_ascending(days) and is_moved(days, old days, day, other)

  days.remove(count_before(days, day))
  days.insert(count_before(days, other), other)
}

// How many of the days are earlier than `day`.
pub fn count_before(days: [Int], day: Int) -> Size {
  proved require is_ascending(days)
  claim result <= days.size and every at in 0..days.size { (days[at] < day) == (at < result) }

  days.partition_point(other => other < day)
}

// How many of the days are no later than `day`.
pub fn count_through(days: [Int], day: Int) -> Size {
  proved require is_ascending(days)
  claim result <= days.size and every at in 0..days.size { (days[at] <= day) == (at < result) }

  days.partition_point(other => other <= day)
}

// How many of the days are from `first` to `last`, inclusive.
pub fn count_between(days: [Int], first: Int, last: Int) -> Size {
  proved require is_ascending(days)
  claim result == within(days, first, last)

  if last < first { return 0 }
  count_through(days, last) - count_before(days, first)
}

// How many days from `first` to `last` aren't taken. The widest range has 2^64 days.
pub fn count_free(taken: [Int], first: Int, last: Int) -> i128 {
  proved require is_ascending(taken)
  claim result == free_within(taken, first, last)
  claim result >= 0 by { counting.disjoint_days_fit([], taken, first, last) }

  if last < first { return 0 }
  i128(last) - i128(first) + 1 - i128(count_between(taken, first, last))
}

pub fn has(days: [Int], day: Int) -> Bool {
  proved require is_ascending(days)
  claim result == days.has(day)

  days.get(count_before(days, day)) == day
}

// The latest of the days up to and including `day`, or none if they're all later.
pub fn latest_by(days: [Int], day: Int) -> Int? {
  proved require is_ascending(days)
  claim if result is some(latest) { latest <= day and days.has(latest) }
  claim every other in days {
    if other <= day { result is some(latest) and other <= latest }
  }

  days.get(count_through(days, day) - 1)
}

// The latest day up to and including `day` that isn't taken, or none if they all are.
pub fn latest_free(taken: [Int], day: Int) -> Int? {
  proved require is_ascending(taken)
  claim if result is some(free) { free <= day and not taken.has(free) }
  claim every other: Int {
    if other <= day and not taken.has(other) { result is some(free) and other <= free }
  }

  at = count_before(taken, day)
  if taken.get(at) != day { return day }

  // Two entries are in the same unbroken run if their days are as far apart as their positions.
  var low = 0, high = at
  while low < high {
    invariant 0 <= low <= high <= at and taken[high] + (at - high) == day
    invariant low == 0 or taken[low - 1] + (at - low + 1) != day

    middle = low + (high - low) / 2
    if taken[middle] + (at - middle) == day { high = middle } else { low = middle + 1 }
  }

  proof run_is_unbroken(taken, low, at)
  taken[low].checked_sub(1)
}

// The earliest day from `day` on that isn't taken, or none if they all are.
pub fn earliest_free(taken: [Int], day: Int) -> Int? {
  proved require is_ascending(taken)
  claim if result is some(free) { day <= free and not taken.has(free) }
  claim every other: Int {
    if day <= other and not taken.has(other) { result is some(free) and free <= other }
  }

  at = count_before(taken, day)
  if taken.get(at) != day { return day }

  var low = at, high = taken.size - 1
  while low < high {
    // `low` is in the run that holds `day`, and the entry after `high` isn't.
    invariant at <= low <= high < taken.size and taken[low] - (low - at) == day
    invariant high == taken.size - 1 or taken[high + 1] - (high + 1 - at) != day

    middle = high - (high - low) / 2
    if taken[middle] - (middle - at) == day { low = middle } else { high = middle - 1 }
  }

  proof run_is_unbroken(taken, at, low)
  taken[low].checked_add(1)
}
