fn window(first: Int, last: Int, needs: Size = 1) -> Window { Window { first, last, needs } }

expect fewest_days([], []).is_empty()
expect fewest_days([window(1, 5, needs: 0)], []).is_empty()

test "windows that overlap share a day, whatever their order" {
  expect fewest_days([window(8, 9), window(3, 7), window(1, 4)], []) == [4, 9]
}

test "a blocked deadline moves the visit to the last free day" {
  expect fewest_days([window(1, 6)], [4, 5, 6]) == [3]
}

test "a window that needs several visits fills the gaps between earlier ones" {
  expect fewest_days([window(1, 1), window(5, 5), window(7, 7), window(0, 8, needs: 6)], [6])
    == [1, 3, 4, 5, 7, 8]
}

test "a window may be as wide as Int, or lie at either end of it" {
  low = Int.min_value()
  high = Int.max_value()
  expect fewest_days([window(low, high, needs: 3), window(low, low + 1, needs: 2)], [high])
    == [low, low + 1, high - 1]
}
