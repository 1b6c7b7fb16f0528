import visits { Closure, Plan, Unserved, Window }
import ./helpers { groups, leeways, window }

test "a lift's four visits are spread through its year" {
  weekends = List.filled_by(365, day => Int(day)).filter(day => day % 7 >= 5)
  plan = visits.plan([window(0, 364, needs: 4, interval: 91)], unavailable: weekends)
  expect groups(plan) == [(88, [0]), (179, [0]), (270, [0]), (361, [0])]
  expect leeways(plan) == [(88, 88), (179, 179), (270, 270), (274, 361)]
}

test "an item with an interval shares the visits of others" {
  plan = visits.plan([window(1, 30, interval: 10), window(5, 8), window(14, 25)])
  expect groups(plan) == [(8, [0, 1]), (18, [0, 2]), (28, [0])]
  expect leeways(plan) == [(8, 8), (18, 18), (21, 28)]
}

test "an item joins the latest visit by each due day, booked or added, and no others" {
  plan = visits.plan([window(1, 30, interval: 10)], booked: [4, 7, 29], unavailable: [16, 17])
  expect groups(plan) == [(4, []), (7, [0]), (15, [0]), (25, [0]), (29, [])]
  expect leeways(plan) == [(4, 4), (7, 7), (15, 15), (21, 25), (29, 29)]
  expect plan.added_count() == 2
}

test "an item that needs more than its interval gives takes booked visits first, then the latest" {
  others = [3, 5, 12].map(day => window(day, day))
  plan = visits.plan([window(1, 12, needs: 3, interval: 9)] + others, booked: [1])
  expect groups(plan) == [(1, [0]), (3, [1]), (5, [0, 2]), (12, [0, 3])]
}

test "a window that's shorter than its interval needs only its minimum" {
  plan = visits.plan([
    window(1, 5, needs: 0, interval: 6),
    window(11, 15, interval: 6),
    window(21, 26, needs: 0, interval: 6),
  ])
  expect groups(plan) == [(15, [1]), (26, [2])]
  expect leeways(plan) == [(11, 15), (21, 26)]
  expect plan.unserved.is_empty()
}

test "a wide window with a long interval is never walked" {
  plan = visits.plan([window(1, 1_000_000_000_000, interval: 300_000_000_000)])
  expect groups(plan) == [(300_000_000_000, [0]), (600_000_000_000, [0]), (900_000_000_000, [0])]
  expect leeways(plan)[2] == (700_000_000_001, 900_000_000_000)
}

test "visits may move alone or together, so long as the interval is kept" {
  plan = visits.plan([window(1, 9, needs: 2, interval: 5)])
  expect groups(plan) == [(5, [0]), (9, [0])]
  expect leeways(plan) == [(4, 5), (1, 9)]
  expect plan.can_move(plan.visits[0], 4) and not plan.can_move(plan.visits[0], 3)
  expect plan.can_move(plan.visits[1], 1)
  expect plan.can_move_all([3, 8]) and plan.can_move_all([8, 3])
  expect not plan.can_move_all([4, 1]) and not plan.can_move_all([3, 9])
}

test "a visit of which an item isn't a member doesn't keep its interval after a move" {
  plan = visits.plan([window(1, 30, interval: 10)], booked: [4, 7, 29], unavailable: [16, 17])
  expect not plan.can_move(plan.visits[3], 20)
  expect not plan.can_move_all([4, 7, 15, 20, 29])
  expect plan.can_move_all([4, 7, 11, 21, 29])
}

test "visits keep the longest interval in the widest window" {
  high = Int.max_value()
  plan = visits.plan([window(Int.min_value(), high, interval: high)])
  expect leeways(plan) == [(-2, -2), (1, high - 2)]
  expect not plan.can_move_all([-high, 1])
  expect plan.can_move_all([1 - high, 1])
}

test "an item is unserved if its window holds a closure as long as its interval" {
  windows = [
    window(1, 30, interval: 5),
    window(1, 30, interval: 7),
    window(10, 20, interval: 3),
    window(1, 30, interval: 0),
  ]
  plan = visits.plan(windows, unavailable: [8, 9, 10, 11, 12, 13])
  expect groups(plan) == [(7, [1]), (14, [1]), (21, [1]), (28, [1])]
  expect plan.unserved == [
    Unserved { item: 0, available_days: 24, closure: Closure { first: 8, last: 13 } },
    Unserved { item: 2, available_days: 7, closure: Closure { first: 10, last: 13 } },
    Unserved { item: 3, available_days: 24 },
  ]
}

test "an item with too few available days is given a closure only if one breaks its interval" {
  windows = [window(1, 5, needs: 4, interval: 2), window(1, 5, needs: 4, interval: 3), window(2, 3)]
  expect visits.plan(windows, unavailable: [2, 3]).unserved == [
    Unserved { item: 0, available_days: 3, closure: Closure { first: 2, last: 3 } },
    Unserved { item: 1, available_days: 3 },
    Unserved { item: 2, available_days: 0 },
  ]
}

test "an interval below 1 can't be kept, even by an item that needs nothing or has no days" {
  interval = each(0, -1, Int.min_value())
  windows = [window(1, 3, needs: 0, interval: interval), window(3, 1, needs: 0, interval: interval)]
  plan = visits.plan(windows, [1], [2])
  expect plan.visits.map(visit => visit.members) == [[]]
  expect plan.unserved
    == [Unserved { item: 0, available_days: 2 }, Unserved { item: 1, available_days: 0 }]
}

test "an unserved item's available days are all counted, even in the widest window" {
  widest = window(Int.min_value(), Int.max_value(), interval: each(0, 1))
  entry = visits.plan([widest], unavailable: [7]).unserved[0]
  expect entry.available_days == Size.largest()
  expect i128(entry.available_days) + entry.more_available_days == (i128(1) << 64) - 1
}

test "a window at the end of Int may be shorter than its interval" {
  high = Int.max_value()
  plan = visits.plan([window(high - 5, high, needs: 0, interval: high)])
  expect plan.visits.is_empty() and plan.unserved.is_empty()
}

test "closed days can bring an item's due days forward, and cost it another visit" {
  windows = [window(1, 12, interval: 4)]
  expect groups(visits.plan(windows)) == [(4, [0]), (8, [0]), (12, [0])]

  plan = visits.plan(windows, unavailable: [3, 4, 6, 9, 10])
  expect groups(plan) == [(2, [0]), (5, [0]), (8, [0]), (12, [0])]
  expect leeways(plan) == [(1, 2), (5, 5), (8, 8), (11, 12)]
}

test "an unserved item can be served once its window is split at its closure" {
  closed = [11, 12, 13, 14, 15]
  expect visits.plan([window(1, 30, interval: 5)], unavailable: closed).unserved
    == [Unserved { item: 0, available_days: 25, closure: Closure { first: 11, last: 15 } }]

  plan = visits.plan([window(1, 10, interval: 5), window(16, 30, interval: 5)], unavailable: closed)
  expect groups(plan) == [(5, [0]), (10, [0]), (20, [1]), (25, [1]), (30, [1])]
  expect plan.unserved.is_empty()
}
