#!/bin/sh
# A program that calls every function, and reads each kind of failure, can be released.
sh test/support/expect_release.sh "true true false
[6, 20], 2 to book
20 to 21, false: the visit on day 20 can't move to day 21
10 to 21, true: the visit on day 10 is out of date, or from another plan
4: a visit is booked on day 4, which is unavailable
0: item 0 calls for more than 10000000 visits" <<'END'
import local/visits { BookedOnUnavailableDay, ItemTooLarge, MoveRefused, Window }

fn main() {
  windows = [Window { first: 1, last: 10 }, Window { first: 15, last: 20, interval: 6 }]
  plan = visits.plan(windows)
  visit = plan.visits[0]
  Console.print("{windows[0].has(6)} {plan.can_move(visit, 6)} {plan.can_move_all([6, 6])}")

  moved = plan.move(visit, 6)
  Console.print("{moved.visits.map(own => own.day)}, {moved.added_count()} to book")

  for asked in [moved.visits[1], visit] {
    _ = moved.move(asked, 21) catch MoveRefused(refusal) {
      days = "{refusal.visit_day} to {refusal.asked_day}"
      Console.print("{days}, {refusal.is_out_of_date}: {refusal}")
    }
  }

  _ = visits.plan(windows, booked: [4], unavailable: [4]) catch BookedOnUnavailableDay(clash) {
    Console.print("{clash.day}: {clash}")
  }

  endless = Window { first: 0, last: Int.max_value(), interval: 91 }
  _ = visits.plan([endless]) catch ItemTooLarge(large) { Console.print("{large.item}: {large}") }
}
END
