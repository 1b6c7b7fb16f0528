#!/bin/sh
# A program that calls only `plan` can claim, of its own lists, what holds of every plan. It has to
# get that from the claims on Plan and its methods, since `plan` doesn't repeat them.
sh test/support/expect_release.sh "1" <<'END'
import local/visits { Plan, Window, could_all_be_on, could_be_on }

fn planned(windows: [Window], booked: [Int], unavailable: [Int]) -> Plan {
  claim if succeeds { visits.keeps_bookings(result.visits, booked) }
  claim if succeeds {
    every visit in result.visits {
      not unavailable.has(visit.day) and visits.suits_members(visit, windows)
    }
  }

  claim if succeeds {
    result.added_count() == result.visits.count(visit => not booked.has(visit.day))
  }

  claim if succeeds {
    every item in 0..windows.size { visits.visits_received(result.visits, item) <= 20_000_001 }
  }

  claim if succeeds {
    every visit in result.visits {
      could_be_on(visit.leeway.earliest, visit, result.visits, windows, unavailable)
        and could_be_on(visit.leeway.latest, visit, result.visits, windows, unavailable)
    }
  }

  claim if succeeds {
    every visit in result.visits {
      every day: Int {
        is_harmless = could_be_on(day, visit, result.visits, windows, unavailable)
        result.can_move(visit, day) == is_harmless
          and if is_harmless { visit.leeway.earliest <= day <= visit.leeway.latest }
      }
    }
  }

  claim if succeeds {
    every at, visit in result.visits {
      every day: Int {
        days = result.visits.map(own => own.day).with_item_at(at, day)
        if result.can_move(visit, day) { could_all_be_on(days, result.visits, windows, unavailable) }
      }
    }
  }

  visits.plan(windows, booked, unavailable)
}

fn main() { Console.print("{planned([Window { first: 1, last: 10 }], [], []).visits.size}") }
END
