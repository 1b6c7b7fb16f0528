const min_day = Int.min_value()
const max_day = Int.max_value()

expect of([5, -1, 5, 3, -1]) == [-1, 3, 5]
expect of([]).is_empty()

// The days from 0 to 7 whose bits are set.
fn days_in(bits: Int) -> List<Int> {
  var days = List<Int>()
  for day in 0..8 {
    if ((bits >> day) & 1) == 1 { days.push(day) }
  }

  days
}

test "every set of eight days answers as a walk through it would" {
  for bits in 0..256 {
    days = days_in(bits)
    for day in -1..=8 {
      expect has(days, day) == days.has(day)
      expect latest_by(days, day) == days.filter(other => other <= day).max()
      for last in -1..=8 {
        expect count_between(days, day, last) == days.count(other => day <= other <= last)
      }

      var earlier = day
      while days.has(earlier) { earlier -= 1 }
      expect latest_free(days, day) == earlier

      var later = day
      while days.has(later) { later += 1 }
      expect earliest_free(days, day) == later
    }
  }
}

test "a day that's moved takes its place in order" {
  var days: List<Int> = [2, 4, 6]
  day = each(2, 4, 6)
  other = each(1, 3, 5, 7)
  move(edit days, day, other)
  expect days == of([2, 4, 6, other].filter(kept => kept != day))
}

test "the ends of Int's range are days like any other" {
  days = [min_day, min_day + 1, max_day - 1, max_day]
  expect count_between(days, min_day, max_day) == 4
  expect count_free(days, min_day, max_day) == (i128(1) << 64) - 4
  expect latest_free(days, max_day) == max_day - 2
  expect latest_free(days, min_day + 1) is none
  expect earliest_free(days, min_day) == min_day + 2
  expect earliest_free(days, max_day - 1) is none
}
