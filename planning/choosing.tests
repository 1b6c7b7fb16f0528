fn share(first: Int, last: Int, needs: Size = 1) -> Share { Share { first, last, needs } }

expect fewest_days([], [], [], []).is_empty()
expect fewest_days([share(1, 5, needs: 0)], [], [], []).is_empty()

test "windows that overlap share a day, whatever their order" {
  expect fewest_days([share(8, 9), share(3, 7), share(1, 4)], [], [], []) == [4, 9]
}

test "a blocked deadline moves the visit to the last free day" {
  expect fewest_days([share(1, 6)], [], [], [4, 5, 6]) == [3]
}

test "a window that needs several visits fills the gaps between earlier ones" {
  expect fewest_days([share(1, 1), share(5, 5), share(7, 7), share(0, 8, needs: 6)], [], [], [6])
    == [1, 3, 4, 5, 7, 8]
}

test "a window may be as wide as Int, or lie at either end of it" {
  low = Int.min_value()
  high = Int.max_value()
  expect fewest_days([share(low, high, needs: 3), share(low, low + 1, needs: 2)], [], [], [high])
    == [low, low + 1, high - 1]
}

const lift = Due { day: 10, interval: 10, last: 30 }

test "an interval puts each visit on the last free day before the item is overdue" {
  expect fewest_days([], [lift], [], []) == [10, 20, 30]
  expect fewest_days([], [lift], [], [9, 10, 28]) == [8, 18, 27]
}

test "an interval counts booked visits, and those that are added for other windows" {
  expect fewest_days([], [lift], [4, 7, 29], [4, 7, 16, 17, 29]) == [15, 25]
  expect fewest_days([share(5, 8), share(14, 25)], [lift], [], []) == [8, 18, 28]
}

test "an interval may be as long as Int allows, in a window as wide as Int" {
  high = Int.max_value()
  expect fewest_days([], [Due { day: -2, interval: high, last: high }], [], []) == [-2, high - 2]
}
