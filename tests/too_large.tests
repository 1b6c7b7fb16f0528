import visits { Closure, ItemTooLarge, Unserved, Window }

const endless = Window { first: 0, last: Int.max_value(), interval: 91 }

// What a program that prints any failure would show.
fn outcome(windows: [Window], booked: [Int] = [], unavailable: [Int] = []) -> Text {
  plan = visits.plan(windows, booked, unavailable) catch failure { return "{failure}" }
  "{plan.added_count()} to book"
}

test "planning fails at the first item that calls for too many visits" {
  needy = Window { first: 1, last: 30_000_000, needs: 20_000_000 }
  expect outcome([Window { first: 1, last: 10 }, endless, needy])
    == "item 1 calls for more than 10000000 visits"
  expect outcome([needy]) == "item 0 calls for more than 10000000 visits"
  expect visits.plan([Window { first: 1, last: 10 }, needy]) fails ItemTooLarge { item: 1 }
}

test "the widest window is too large for the shortest interval" {
  widest = Window { first: Int.min_value(), last: Int.max_value(), interval: 1 }
  expect outcome([widest]) == "item 0 calls for more than 10000000 visits"
}

test "one interval over the limit is too large" {
  expect outcome([Window { first: 1, last: 100_000_010, interval: 10 }])
    == "item 0 calls for more than 10000000 visits"
}

// In these, `endless` is named if the item before it passes, which saves planning its visits.
test "an item may need as many visits as the limit, and no more" {
  (needs, named) = each((10_000_000, 1), (10_000_001, 0))
  window = Window { first: 1, last: 30_000_000, needs, interval: each(none, 50) }
  expect visits.plan([window, endless]) fails ItemTooLarge { item: named }
}

test "a window may hold as many whole intervals as the limit, and its closed days count" {
  first = each(Int.min_value(), -5, 1)
  interval = each(2, 10, 900_000_000_000)
  (spare_days, named) = each((0, 1), (interval - 1, 1), (interval, 0))
  window = Window { first, last: first + interval * 10_000_000 + spare_days - 1, interval }
  expect visits.plan([window, endless], unavailable: [first]) fails ItemTooLarge { item: named }
}

test "an unserved item is passed over, however large" {
  unserved = Window { ..endless, interval: each(-1, 0, 1) }
  expect visits.plan([unserved, endless], unavailable: [5]) fails ItemTooLarge { item: 1 }
}

test "an item is too large even if bookings would give it some of its visits" {
  window = Window { first: 1, last: 30_000_000, needs: 10_000_001 }
  expect visits.plan([window], booked: [1, 2]) fails ItemTooLarge { item: 0 }
}

test "an item that can't be served is named as unserved, whatever its size" {
  expect visits.plan([Window { first: 1, last: 10, needs: 20_000_000 }]).unserved
    == [Unserved { item: 0, available_days: 10 }]

  plan = visits.plan([Window { ..endless, interval: 3 }], unavailable: [5, 6, 7])
  expect plan.unserved.map(entry => entry.closure) == [Closure { first: 5, last: 7 }]
}

test "a window with no real end and no interval gets one visit" {
  expect outcome([Window { first: 0, last: Int.max_value() }]) == "1 to book"
}

test "a booking on an unavailable day is reported ahead of an item that's too large" {
  expect outcome([endless], booked: [4], unavailable: [4])
    == "a visit is booked on day 4, which is unavailable"
}
