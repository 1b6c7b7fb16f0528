// Examples of asking whether visits may move, by `can_move` and `can_move_all`.
import visits { Leeway, Plan, Visit, Window }

fn allowed_days(plan: Plan, visit: Visit) -> List<Int> {
  List.filled_by(14, day => Int(day)).filter(day => plan.can_move(visit, day))
}

test "a visit from an earlier plan can't keep a day that has since closed" {
  windows = [Window { first: 1, last: 9 }]
  stale = visits.plan(windows).visits[0]
  expect allowed_days(visits.plan(windows, unavailable: [9]), stale) == []
}

test "a visit from an earlier plan can't move once its day is booked" {
  windows = [Window { first: 1, last: 9 }]
  stale = visits.plan(windows).visits[0]
  expect allowed_days(visits.plan(windows, booked: [9]), stale) == []
}

test "a visit from an earlier plan can't leave a window that has since narrowed" {
  stale = visits.plan([Window { first: 1, last: 9 }]).visits[0]
  expect allowed_days(visits.plan([Window { first: 7, last: 9 }]), stale) == []
}

test "a visit from an earlier plan can still move if the new plan has the very same one" {
  window = Window { first: 5, last: 9 }
  kept = visits.plan([window]).visits[0]
  plan = visits.plan([window, Window { first: 1, last: 2 }], unavailable: [7])
  expect allowed_days(plan, kept) == [5, 6, 8, 9]
}

test "a visit that differs in any field from the plan's own can't move" {
  plan = visits.plan([Window { first: 5, last: 9 }, Window { first: 1, last: 2 }])
  own = plan.visits[1]
  expect allowed_days(plan, own) == [5, 6, 7, 8, 9]
  expect allowed_days(plan, Visit { ..own, day: each(0, 8, 10) }) == []
  expect allowed_days(plan, Visit { ..own, is_booked: true }) == []
  expect allowed_days(plan, Visit { ..own, members: [1] }) == []
  expect allowed_days(plan, Visit { ..own, leeway: Leeway { earliest: 0, latest: 13 } }) == []
  expect allowed_days(visits.plan([]), own) == []
}

test "two visits that can each move to a day can't both move to it" {
  plan = visits.plan([Window { first: 1, last: 9, needs: 2 }])
  expect plan.visits.map(visit => visit.day) == [8, 9]
  expect plan.visits.all(visit => plan.can_move(visit, 5))
  expect not plan.can_move_all([5, 5])
}

test "visits can move together to different days, in either order, or stay" {
  plan = visits.plan([Window { first: 1, last: 9, needs: 2 }])
  expect plan.can_move_all(each([4, 5], [5, 4], [5, 9], [8, 9]))
  expect visits.plan([]).can_move_all([])
}

test "moving together keeps to the bookings, the closures and the windows" {
  plan = visits.plan([Window { first: 1, last: 9, needs: 3 }], booked: [2], unavailable: [6])
  expect plan.can_move_all([2, 4, 5])
  expect not plan.can_move_all([3, 4, 5])  // The booked visit would move.
  expect not plan.can_move_all([2, 4, 6])  // Day 6 is closed.
  expect not plan.can_move_all([2, 0, 5])  // Day 0 is outside the window.
  expect not plan.can_move_all([2, 2, 9])  // Day 2 is the booked visit's.
  expect not plan.can_move_all([8, 2, 9])  // A booked visit can't trade days either.
  expect plan.can_move_all([2, 7, 8])
}

test "a visit may take a day that another is leaving" {
  plan = visits.plan([Window { first: 7, last: 8 }, Window { first: 3, last: 8, needs: 2 }])
  expect plan.visits.map(visit => visit.day) == [7, 8]
  expect plan.can_move_all([6, 7])
  expect not plan.can_move_all(each([7, 6], [7, 7]))
}

test "moving together takes one day for each visit" {
  plan = visits.plan([Window { first: 1, last: 9, needs: 2 }])
  expect not plan.can_move_all([5])
  expect not plan.can_move_all([4, 5, 6])
}
