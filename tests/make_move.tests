// Examples of making a move, or being refused one, by `move`.
import visits { MoveRefused, Plan, Unserved, Visit, Window }
import ./helpers { answer, groups, leeways, window }

fn three_items() -> Plan { visits.plan([window(1, 10), window(5, 20), window(15, 20)]) }

fn with_booking() -> Plan {
  visits.plan([window(1, 20, needs: 2)], booked: [8], unavailable: [5])
}

test "a move keeps every visit's members, and leaves the first plan as it was" {
  plan = three_items()
  moved = plan.move(plan.visits[0], 6)
  expect groups(moved) == [(6, [0]), (20, [1, 2])]
  expect moved.visits.all(visit => not visit.is_booked) and moved.added_count() == 2
  expect groups(plan) == [(10, [0]), (20, [1, 2])]
}

test "after a move, the same visit or another can move" {
  plan = three_items()
  moved = plan.move(plan.visits[0], 6)
  again = moved.move(moved.visits[0], 3)
  expect again.move(again.visits[0], 10).visits == plan.visits
  expect groups(moved.move(moved.visits[1], 16)) == [(6, [0]), (16, [1, 2])]
}

test "a visit that passes another is still listed by day" {
  plan = with_booking()
  expect groups(plan) == [(8, [0]), (20, [0])]
  moved = plan.move(plan.visits[1], 3)
  expect groups(moved) == [(3, [0]), (8, [0])]
  expect moved.visits.map(visit => visit.is_booked) == [false, true]
}

test "a move to a day that's closed, taken or outside the window fails with both days" {
  plan = with_booking()
  day = each(5, 8, 21)
  expect plan.move(plan.visits[1], day) fails MoveRefused {
    visit_day: 20,
    asked_day: day,
    is_out_of_date: false,
  }

  expect "{MoveRefused { visit_day: 20, asked_day: 5 }}"
    == "the visit on day 20 can't move to day 5"
}

test "a booked visit can move only to its own day, which changes nothing" {
  plan = with_booking()
  expect plan.move(plan.visits[0], 9) fails MoveRefused {
    visit_day: 8,
    asked_day: 9,
    is_out_of_date: false,
  }

  expect plan.move(plan.visits[0], 8).visits == plan.visits
  expect plan.move(plan.visits[1], 20).visits == plan.visits
}

test "a move has to keep each member's interval" {
  plan = visits.plan([Window { first: 1, last: 15, interval: 10 }])
  expect groups(plan) == [(10, [0])]
  expect groups(plan.move(plan.visits[0], 6)) == [(6, [0])]
  expect plan.move(plan.visits[0], 5) fails MoveRefused {
    visit_day: 10,
    asked_day: 5,
    is_out_of_date: false,
  }
}

test "an unserved item is still unserved after a move" {
  plan = visits.plan([window(1, 10), window(13, 14)], unavailable: [13, 14])
  moved = plan.move(plan.visits[0], 4)
  expect groups(moved) == [(4, [0])]
  expect moved.unserved == [Unserved { item: 1, available_days: 0, closure: none }]
}

test "a move frees one day for the other visits, and takes another" {
  plan = visits.plan([window(1, 9, needs: 2)])
  expect leeways(plan) == [(1, 8), (1, 9)]
  moved = plan.move(plan.visits[1], 1)
  expect leeways(moved) == [(1, 9), (2, 9)]
  expect moved.can_move(moved.visits[1], 9) and not moved.can_move(moved.visits[1], 1)
}

test "a move changes how far the visits on either side can go and keep an interval" {
  plan = visits.plan([Window { first: 1, last: 32, interval: 10 }])
  expect leeways(plan) == [(10, 10), (20, 20), (23, 30)]
  moved = plan.move(plan.visits[2], 25)
  expect leeways(moved) == [(10, 10), (15, 20), (23, 30)]
  expect leeways(moved.move(moved.visits[1], 17)) == [(7, 10), (15, 20), (23, 27)]
}

test "a visit that a move has outdated is refused, even its own day" {
  plan = visits.plan([window(1, 9, needs: 2)])
  moved = plan.move(plan.visits[0], 1)
  expect moved.move(plan.visits[0], 8) fails MoveRefused {
    visit_day: 8,
    asked_day: 8,
    is_out_of_date: true,
  }

  // This one is still on day 9, but its leeway no longer starts on day 1.
  expect moved.move(plan.visits[1], 5) fails MoveRefused {
    visit_day: 9,
    asked_day: 5,
    is_out_of_date: true,
  }
}

test "a visit that the plan doesn't have is called out of date, whatever day is asked for" {
  plan = visits.plan([window(1, 20, needs: 2)])
  moved = plan.move(plan.visits[1], 5)
  day = each(10, 19, 21)
  expect answer(moved, plan.visits[0], day)
    == "the visit on day 19 is out of date, or from another plan"
  expect moved.move(plan.visits[0], day) fails MoveRefused {
    visit_day: 19,
    asked_day: day,
    is_out_of_date: true,
  }

  expect answer(moved, plan.visits[1], 10)
    == "the visit on day 20 is out of date, or from another plan"
}

test "a visit that the plan has is refused only for its day, whichever plan it came from" {
  plan = visits.plan([window(1, 20, needs: 2)])
  moved = plan.move(plan.visits[1], 5)
  expect answer(moved, moved.visits[1], 5) == "the visit on day 19 can't move to day 5"
  expect answer(moved, moved.visits[1], 10) == "[5, 10]"

  back = moved.move(moved.visits[0], 20)
  expect back.visits.has(plan.visits[0]) and answer(back, plan.visits[0], 10) == "[10, 20]"
}

test "an item stays in a visit that a move has made spare for its interval" {
  plan = visits.plan([Window { first: 1, last: 22, interval: 10 }, window(5, 5), window(12, 12)])
  expect groups(plan) == [(5, [0, 1]), (12, [0, 2]), (22, [0])]
  expect groups(plan.move(plan.visits[2], 14)) == [(5, [0, 1]), (12, [0, 2]), (14, [0])]
}

test "a swap that's allowed as a whole can't be made a move at a time" {
  plan = visits.plan([window(1, 2), window(1, 2, needs: 2)])
  expect groups(plan) == [(1, [1]), (2, [0, 1])]
  expect plan.can_move_all([2, 1])
  expect answer(plan, plan.visits[0], 2) == "the visit on day 1 can't move to day 2"
  expect answer(plan, plan.visits[1], 1) == "the visit on day 2 can't move to day 1"
}

test "a move that's refused may be allowed once another has been made" {
  plan = visits.plan([window(1, 9, needs: 2, interval: 5)])
  expect groups(plan) == [(5, [0]), (9, [0])]
  expect answer(plan, plan.visits[0], 3) == "the visit on day 5 can't move to day 3"

  moved = plan.move(plan.visits[1], 8)
  expect leeways(moved) == [(3, 5), (1, 9)]

  again = moved.move(moved.visits[0], 3)
  expect groups(again) == [(3, [0]), (8, [0])]
  expect leeways(again) == [(3, 5), (5, 8)]
}

test "a visit can move from one end of Int to the other" {
  low = Int.min_value()
  high = Int.max_value()
  plan = visits.plan([window(low, high, needs: 2)])
  expect groups(plan) == [(high - 1, [0]), (high, [0])]

  moved = plan.move(plan.visits[1], low)
  expect groups(moved) == [(low, [0]), (high - 1, [0])]
  expect leeways(moved) == [(low, high), (low + 1, high)]
}
