#!/bin/sh
# A program that only makes a plan can be released.
sh test/support/expect_release.sh "10
20" <<'END'
import local/visits { Window }

fn main() {
  plan = visits.plan([
    Window { first: 1, last: 10 },
    Window { first: 5, last: 20 },
    Window { first: 15, last: 20 },
  ])

  for visit in plan.visits { Console.print("{visit.day}") }
}
END
