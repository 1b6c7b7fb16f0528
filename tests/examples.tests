import visits { BookedOnUnavailableDay, Leeway, Plan, Unserved, Window }
import ./helpers { groups, window }

test "nothing to serve needs no visits" {
  plan = visits.plan([])
  expect plan.visits.is_empty() and plan.unserved.is_empty()
}

test "items whose windows overlap share a visit" {
  plan = visits.plan([window(8, 9), window(3, 7), window(1, 4)])
  expect groups(plan) == [(4, [1, 2]), (9, [0])]
  expect plan.added_count() == 2
}

test "an item gets only the visits that it needs, and the latest of those it could have" {
  plan = visits.plan([window(1, 9, needs: 2), window(2, 2), window(4, 4), window(6, 6)])
  expect groups(plan) == [(2, [1]), (4, [0, 2]), (6, [0, 3])]
}

test "a booked visit is used before an added one, and stays even if it serves nothing" {
  plan = visits.plan([window(1, 9), window(6, 8)], booked: [20, 2, 2])
  expect groups(plan) == [(2, [0]), (8, [1]), (20, [])]
  expect plan.visits.map(visit => visit.is_booked) == [true, false, true]
  expect plan.added_count() == 1
}

test "a day that's booked twice is still one visit" {
  expect groups(visits.plan([window(1, 3, needs: 2)], booked: [3, 3])) == [(2, [0]), (3, [0])]
}

test "a closed day can split one visit into two" {
  expect groups(visits.plan([window(1, 3), window(3, 5)], unavailable: [3])) == [(2, [0]), (5, [1])]
}

test "a window with too few available days is named, and gets no visits" {
  windows = [window(5, 6), window(1, 4), window(3, 6, needs: 3), window(9, 7)]
  plan = visits.plan(windows, booked: [3], unavailable: [6, 5, 5])
  expect groups(plan) == [(3, [1])]
  expect plan.unserved == [
    Unserved { item: 0, available_days: 0 },
    Unserved { item: 2, available_days: 2 },
    Unserved { item: 3, available_days: 0 },
  ]
}

test "an item that needs no visits is served, even with no available day" {
  plan = visits.plan([window(1, 1, needs: 0), window(5, 2, needs: 0)], unavailable: [1])
  expect plan.visits.is_empty() and plan.unserved.is_empty()
}

test "an added visit can slide to any free day that suits its members, and a booked one can't" {
  plan = visits.plan([window(1, 9, needs: 2), window(2, 12, needs: 2)], [6], unavailable: [2, 4])
  expect plan.visits.map(visit => visit.leeway)
    == [Leeway { earliest: 6, latest: 6 }, Leeway { earliest: 3, latest: 9 }]

  days = List.filled_by(14, day => day)
  expect days.filter(day => plan.can_move(plan.visits[0], day)) == [6]
  expect days.filter(day => plan.can_move(plan.visits[1], day)) == [3, 5, 7, 8, 9]
}

test "a visit booked on an unavailable day is refused" {
  expect visits.plan([], booked: [9, 1, 4], unavailable: [9, 4]) fails BookedOnUnavailableDay {
    day: 4,
  }

  expect "{BookedOnUnavailableDay { day: 4 }}" == "a visit is booked on day 4, which is unavailable"
}

test "a window has both of its ends, and no days if it ends before it starts" {
  expect [2, 3, 4, 5, 6].filter(day => window(3, 5).has(day)) == [3, 4, 5]
  expect not window(5, 3).has(each(2..7))
}

test "booking a day keeps it in the next plan, though its items may change visits" {
  windows = [window(1, 10), window(5, 20), window(15, 20)]
  one_booked = visits.plan(windows, booked: [6], unavailable: [100])
  expect groups(one_booked) == [(6, [0, 1]), (20, [2])] and one_booked.added_count() == 1

  both_booked = visits.plan(windows, booked: [6, 20], unavailable: [100])
  expect groups(both_booked) == [(6, [0]), (20, [1, 2])] and both_booked.added_count() == 0
}
