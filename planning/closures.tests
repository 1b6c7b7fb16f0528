fn find(first: Int, last: Int, length: Int, closed: [Int]) -> (Int, Int)? {
  found = earliest(Window { first, last }, length, closed, starts_by_length(closed))
  found.map(closure => (closure.first, closure.last))
}

expect starts_by_length([1, 2, 4, 6, 7, 8]) == [[1, 4, 6], [1, 6], [6]]
expect starts_by_length([]).is_empty()

test "the earliest closure that's long enough is found whole, and not the longest" {
  closed = [2, 4, 5, 6, 8, 9, 10, 11]
  expect find(0, 20, 2, closed) == (4, 6)
  expect find(0, 20, 4, closed) == (8, 11)
  expect find(0, 20, 5, closed) is none
}

test "only the part of a closure that's inside the window counts" {
  closed = [4, 5, 6, 8, 9, 10, 11]
  expect find(5, 10, 2, closed) == (5, 6)
  expect find(5, 10, 3, closed) == (8, 10)
  expect find(5, 10, 4, closed) is none
  expect find(10, 9, 1, closed) is none
}

test "a closure may reach either end of Int" {
  low = Int.min_value()
  high = Int.max_value()
  closed = [low, low + 1, high - 2, high - 1, high]
  expect find(low, high, 2, closed) == (low, low + 1)
  expect find(low, high, 3, closed) == (high - 2, high)
  expect find(low, high, high, closed) is none
}
