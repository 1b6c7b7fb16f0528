import visits { Closure, Plan, Unserved, Window }

fn window(first: Int, last: Int, interval: Int, needs: Size = 1) -> Window {
  Window { first, last, needs, interval }
}

fn groups(plan: Plan) -> List<(Int, List<Size>)> {
  plan.visits.map(visit => (visit.day, visit.members))
}

fn leeways(plan: Plan) -> List<(Int, Int)> {
  plan.visits.map(visit => (visit.leeway.earliest, visit.leeway.latest))
}

test "a lift's four visits are spread through its year" {
  weekends = List.filled_by(365, day => Int(day)).filter(day => day % 7 >= 5)
  plan = visits.plan([window(0, 364, 91, needs: 4)], unavailable: weekends)
  expect groups(plan) == [(88, [0]), (179, [0]), (270, [0]), (361, [0])]
  expect leeways(plan) == [(88, 88), (179, 179), (270, 270), (274, 361)]
}

test "an item with an interval shares the visits of others" {
  plan =
    visits.plan([window(1, 30, 10), Window { first: 5, last: 8 }, Window { first: 14, last: 25 }])
  expect groups(plan) == [(8, [0, 1]), (18, [0, 2]), (28, [0])]
  expect leeways(plan) == [(8, 8), (18, 18), (21, 28)]
}

test "an item joins the latest visit by each due day, booked or added, and no others" {
  plan = visits.plan([window(1, 30, 10)], booked: [4, 7, 29], unavailable: [16, 17])
  expect groups(plan) == [(4, []), (7, [0]), (15, [0]), (25, [0]), (29, [])]
  expect leeways(plan) == [(4, 4), (7, 7), (15, 15), (21, 25), (29, 29)]
  expect plan.added_count() == 2
}

test "an item that needs more than its interval gives takes booked visits first, then the latest" {
  others = [3, 5, 12].map(day => Window { first: day, last: day })
  plan = visits.plan([window(1, 12, 9, needs: 3)] + others, booked: [1])
  expect groups(plan) == [(1, [0]), (3, [1]), (5, [0, 2]), (12, [0, 3])]
}

test "a window that's shorter than its interval needs only its minimum" {
  plan = visits.plan([window(1, 5, 6, needs: 0), window(11, 15, 6), window(21, 26, 6, needs: 0)])
  expect groups(plan) == [(15, [1]), (26, [2])]
  expect leeways(plan) == [(11, 15), (21, 26)]
  expect plan.unserved.is_empty()
}

test "a wide window with a long interval is never walked" {
  plan = visits.plan([window(1, 1_000_000_000_000, 300_000_000_000)])
  expect groups(plan) == [(300_000_000_000, [0]), (600_000_000_000, [0]), (900_000_000_000, [0])]
  expect leeways(plan)[2] == (700_000_000_001, 900_000_000_000)
}

test "visits may move alone or together, so long as the interval is kept" {
  plan = visits.plan([window(1, 9, 5, needs: 2)])
  expect groups(plan) == [(5, [0]), (9, [0])]
  expect leeways(plan) == [(4, 5), (1, 9)]
  expect plan.can_move(plan.visits[0], 4) and not plan.can_move(plan.visits[0], 3)
  expect plan.can_move(plan.visits[1], 1)
  expect plan.can_move_all([3, 8]) and plan.can_move_all([8, 3])
  expect not plan.can_move_all([4, 1]) and not plan.can_move_all([3, 9])
}

test "a visit of which an item isn't a member doesn't keep its interval after a move" {
  plan = visits.plan([window(1, 30, 10)], booked: [4, 7, 29], unavailable: [16, 17])
  expect not plan.can_move(plan.visits[3], 20)
  expect not plan.can_move_all([4, 7, 15, 20, 29])
  expect plan.can_move_all([4, 7, 11, 21, 29])
}

test "visits keep the longest interval in the widest window" {
  high = Int.max_value()
  plan = visits.plan([window(Int.min_value(), high, high)])
  expect leeways(plan) == [(-2, -2), (1, high - 2)]
  expect not plan.can_move_all([-high, 1])
  expect plan.can_move_all([1 - high, 1])
}

test "an item is unserved if its window holds a closure as long as its interval" {
  windows = [window(1, 30, 5), window(1, 30, 7), window(10, 20, 3), window(1, 30, 0)]
  plan = visits.plan(windows, unavailable: [8, 9, 10, 11, 12, 13])
  expect groups(plan) == [(7, [1]), (14, [1]), (21, [1]), (28, [1])]
  expect plan.unserved == [
    Unserved { item: 0, available_days: 24, closure: Closure { first: 8, last: 13 } },
    Unserved { item: 2, available_days: 7, closure: Closure { first: 10, last: 13 } },
    Unserved { item: 3, available_days: 24 },
  ]
}

test "an item with too few available days is given a closure only if one breaks its interval" {
  windows = [window(1, 5, 2, needs: 4), window(1, 5, 3, needs: 4), Window { first: 2, last: 3 }]
  expect visits.plan(windows, unavailable: [2, 3]).unserved == [
    Unserved { item: 0, available_days: 3, closure: Closure { first: 2, last: 3 } },
    Unserved { item: 1, available_days: 3 },
    Unserved { item: 2, available_days: 0 },
  ]
}

test "an interval below 1 can't be kept, even by an item that needs nothing or has no days" {
  interval = each(0, -1, Int.min_value())
  plan = visits.plan([window(1, 3, interval, needs: 0), window(3, 1, interval, needs: 0)], [1], [2])
  expect plan.visits.map(visit => visit.members) == [[]]
  expect plan.unserved
    == [Unserved { item: 0, available_days: 2 }, Unserved { item: 1, available_days: 0 }]
}

test "an unserved item's available days are all counted, even in the widest window" {
  widest = window(Int.min_value(), Int.max_value(), each(0, 1))
  entry = visits.plan([widest], unavailable: [7]).unserved[0]
  expect entry.available_days == Size.largest()
  expect i128(entry.available_days) + entry.more_available_days == (i128(1) << 64) - 1
}

test "a window at the end of Int may be shorter than its interval" {
  high = Int.max_value()
  plan = visits.plan([window(high - 5, high, high, needs: 0)])
  expect plan.visits.is_empty() and plan.unserved.is_empty()
}
