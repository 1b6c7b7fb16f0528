#!/bin/sh
# A program whose own claims rest on the package's can be released. It needs more of the package's
# proofs than one that only calls it does.
sh test/support/expect_release.sh "true
[4]" <<'END'
must only panic explicitly

import local/visits { Plan, Visit, Window }

fn planned(windows: [Window], booked: [Int], unavailable: [Int]) -> Plan {
  claim if succeeds {
    visits.is_good_plan(result.visits, windows, booked, unavailable)
      and visits.names_unserved(result.unserved, windows, unavailable)
      and every visit in result.visits { visit.leeway.latest == visit.day }
  }

  claim if succeeds {
    every extra: List<Int> {
      if visits.would_do(extra, windows, booked, unavailable) { result.added_count() <= extra.size }
    }
  }

  claim if succeeds {
    every days: List<Int> {
      result.can_move_all(days) == visits.could_all_be_on(days, result.visits, windows, unavailable)
    }
  }

  claim if succeeds {
    every days: List<Int> {
      if result.can_move_all(days) {
        visits.is_harmless_move(days, result.visits, windows, booked, unavailable)
      }
    }
  }

  visits.plan(windows, booked, unavailable)
}

fn moved(plan: Plan, visit: Visit, day: Int) -> Plan {
  claim fails == not plan.can_move(visit, day)
  claim if succeeds {
    visits.are_same_visits(result.visits, plan.visits, visit.day, day)
      and result.added_count() == plan.added_count()
  }

  plan.move(visit, day)
}

fn main() {
  plan = planned([Window { first: 1, last: 10 }], [], [])

  // Stet won't prove a claim about `can_move_all` for a program that never calls it.
  Console.print("{plan.can_move_all([4])}")
  for visit in plan.visits { Console.print("{moved(plan, visit, 4).visits.map(own => own.day)}") }
}
END
