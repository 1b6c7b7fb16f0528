import ./day_list

// The days on which an item may be served, from `first` to `last` inclusive, and how many visits
// it needs in that time. If `last` is before `first`, the window has no days.
pub data Window { first: Int, last: Int, needs: Size = 1 }

pub fn Window.has(self, day: Int) -> Bool { @first <= day <= @last }

// How many of the window's days aren't in the day list `taken`. The widest window has 2^64 days.
internal fn Window.count_free(self, taken: [Int]) -> i128 {
  if @last < @first { return 0 }
  i128(@last) - i128(@first) + 1 - i128(day_list.count_between(taken, @first, @last))
}
