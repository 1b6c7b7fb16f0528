import visits { Closure, Unserved, Window }

fn window(first: Int, last: Int, interval: Int, needs: Size = 1) -> Window {
  Window { first, last, needs, interval }
}

test "an item is unserved if its window holds a closure as long as its interval" {
  windows = [window(1, 30, 5), window(1, 30, 7), window(10, 20, 3), window(1, 30, 0)]
  plan = visits.plan(windows, unavailable: [8, 9, 10, 11, 12, 13])
  expect plan.visits.all(visit => visit.members == [1])
  expect plan.unserved == [
    Unserved { item: 0, available_days: 24, closure: Closure { first: 8, last: 13 } },
    Unserved { item: 2, available_days: 7, closure: Closure { first: 10, last: 13 } },
    Unserved { item: 3, available_days: 24 },
  ]
}

test "an item with too few available days is given a closure only if one breaks its interval" {
  windows = [window(1, 5, 2, needs: 4), window(1, 5, 3, needs: 4), Window { first: 2, last: 3 }]
  expect visits.plan(windows, unavailable: [2, 3]).unserved == [
    Unserved { item: 0, available_days: 3, closure: Closure { first: 2, last: 3 } },
    Unserved { item: 1, available_days: 3 },
    Unserved { item: 2, available_days: 0 },
  ]
}

test "an interval below 1 can't be kept, even by an item that needs nothing or has no days" {
  interval = each(0, -1, Int.min_value())
  plan = visits.plan([window(1, 3, interval, needs: 0), window(3, 1, interval, needs: 0)], [1], [2])
  expect plan.visits.map(visit => visit.members) == [[]]
  expect plan.unserved
    == [Unserved { item: 0, available_days: 2 }, Unserved { item: 1, available_days: 0 }]
}

test "an unserved item's available days are all counted, even in the widest window" {
  widest = window(Int.min_value(), Int.max_value(), each(0, 1))
  entry = visits.plan([widest], unavailable: [7]).unserved[0]
  expect entry.available_days == Size.largest()
  expect i128(entry.available_days) + entry.more_available_days == (i128(1) << 64) - 1
}
