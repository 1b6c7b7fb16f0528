// Sets of days, kept as lists in ascending order with no repeats. Every question is answered by
// binary search, so neither a wide window nor a long closure is ever walked a day at a time.

// Puts days in ascending order, and drops the repeats.
pub fn of(days: [Int]) -> List<Int> {
  var ascending = days.sorted()
  ascending.dedup()
  ascending
}

// How many of the days are earlier than `day`.
pub fn count_before(days: [Int], day: Int) -> Size { days.partition_point(other => other < day) }

// How many of the days are no later than `day`.
pub fn count_through(days: [Int], day: Int) -> Size { days.partition_point(other => other <= day) }

// How many of the days are from `first` to `last`, inclusive.
pub fn count_between(days: [Int], first: Int, last: Int) -> Size {
  if last < first { 0 } else { count_through(days, last) - count_before(days, first) }
}

// How many days from `first` to `last` aren't taken. The widest range has 2^64 days.
pub fn count_free(taken: [Int], first: Int, last: Int) -> i128 {
  if last < first { return 0 }
  i128(last) - i128(first) + 1 - i128(count_between(taken, first, last))
}

pub fn has(days: [Int], day: Int) -> Bool { days.get(count_before(days, day)) == day }

// The latest day up to and including `day` that isn't taken, or none if they all are.
pub fn latest_free(taken: [Int], day: Int) -> Int? {
  at = count_before(taken, day)
  if taken.get(at) != day { return day }

  // Two entries are in the same unbroken run if their days are as far apart as their positions.
  var low = 0, high = at
  while low < high {
    middle = low + (high - low) / 2
    if taken[middle] + (at - middle) == day { high = middle } else { low = middle + 1 }
  }

  taken[low].checked_sub(1)
}

// The earliest day from `day` on that isn't taken, or none if they all are.
pub fn earliest_free(taken: [Int], day: Int) -> Int? {
  at = count_before(taken, day)
  if taken.get(at) != day { return day }

  var low = at, high = taken.size - 1
  while low < high {
    middle = high - (high - low) / 2
    if taken[middle] - (middle - at) == day { low = middle } else { high = middle - 1 }
  }

  taken[low].checked_add(1)
}
