# visits

A Stet package that chooses the fewest visits that fall inside every item's window of acceptable
days. Give it the windows, the visits that are already booked and the days that are unavailable. It
returns each visit's day, the items that it serves and how far it can slide, and names the items
that can't be served.

## Using it

Add the package to your project with `stet add PATH/TO/THIS/FOLDER local/visits`.

```stet
import local/visits { Window }

fn main() {
  names = ["boiler", "lift", "alarm", "fan"]
  windows = [
    Window { first: 1, last: 12 },
    Window { first: 8, last: 20, needs: 2 },
    Window { first: 6, last: 14 },
    Window { first: 13, last: 14 },
  ]

  plan = visits.plan(windows, booked: [3], unavailable: [6, 7, 13, 14, 20])
  for visit in plan.visits {
    members = visit.members.map(item => names[item]).join(", ")
    Console.print("day {visit.day} ({visit.leeway.earliest} to {visit.leeway.latest}): {members}")
  }

  for unserved in plan.unserved { Console.print("can't serve: {names[unserved.item]}") }
}
```

```text
day 3 (3 to 3): boiler
day 12 (8 to 12): lift, alarm
day 19 (8 to 19): lift
can't serve: fan
```

A day is any Int, and an item is known by its position in `windows`. [demo/main.stet](demo/main.stet)
does the same with calendar dates. Build it with `stet build demo/main.stet -o tmp/demo`.

| Name | What it is |
|-|-|
| `Window { first, last, needs }` | The days on which an item may be served, both ends included, and how many visits it needs, which is 1 by default. |
| `plan(windows, booked, unavailable)` | Makes a `Plan`. The last two lists are optional and may be in any order, and a repeated day counts once. It fails with `BookedOnUnavailableDay { day }` if a day is in both. |
| `plan.visits` | All the visits, booked and added, by day. Each has `day`, `is_booked`, `members` and `leeway`. |
| `plan.unserved` | Each `item` whose window has too few available days, with its `available_days`. |
| `plan.added_count()` | How many visits are left to book. |
| `plan.can_move(visit, day)` | Whether the visit could be on that day and serve the same items, if no other moves. It's false for a visit that isn't in `plan.visits`, such as one from an earlier plan that has since changed. |
| `plan.can_move_all(days)` | Whether `can_move` allows each visit the day at its position in `days`, and no two days are the same. Give one that stays its own day. |

**Leeway** is the `earliest` and `latest` day on which a visit could serve the same items, with the
other visits left where they are. A day between the two may be unavailable or have another visit, so
ask `can_move`. Each added visit is as late as it can be, so its room to slide is all earlier. A
booked visit has none.

**To move more than one visit, ask `can_move_all`.** Leeways can overlap. If a window from 1 to 9
needs two visits, `can_move` allows each of them day 5, but moving both would leave the item one
visit. So `plan.can_move_all([5, 5])` is false, and `plan.can_move_all([4, 5])` is true. No visit may take
a day that another has in the plan, even if that one is leaving. These two are on days 8 and 9, so
`plan.can_move_all([7, 8])` is false, though it would be harmless.

**Size.** Time and memory grow with the lists and with the total number of visits needed, and not
with the windows' widths. A million windows take about a second. No limit is set on `needs`, so
check one that comes from outside: an item that's given ten million visits takes about 1.5 GB.

## What's proved

For every input, by the claims in visits.stet, whose terms are in rules.stet:

- Every item with enough available days gets exactly the visits that it needs, on different days
  inside its window. Every other item gets none, and is named in `unserved`.
- An item whose window has more visits than it needs takes booked ones first, and of each kind the
  latest.
- No visit is on an unavailable day.
- Every booked visit is in the plan, on its own day.
- No choice of days serves those items with fewer added visits, and every added visit has a member.
- Each added visit is as late as it can be: by every date, any other choice of days that serves
  those items has added at least as many. No visit has room to slide later.
- `can_move` allows each of the plan's visits its own day. It allows an added visit another day
  exactly when that day is available, has no visit and is inside every member's window. The
  leeway's ends are the first and last of the days that it allows.
- `can_move` allows no day to a `Visit` that isn't equal to one of the plan's.
- `can_move_all` is true exactly when there's a day for each visit, `can_move` allows each one, and
  no two are the same. After those moves, every served item still has all its visits on different
  days inside its window, none is on an unavailable day, and no booked one has moved.
- `plan` fails exactly when a booked day is unavailable, and names the earliest such day. Otherwise
  it returns a plan, and never panics or loops forever, as long as memory lasts.

### Where the proofs stop

- A plan knows only the lists that it was made from, and asking about a move doesn't record it. So
  give `can_move_all` every move since the plan was made. If a window, a booking or a closure
  changes, make a new plan.
- Moves that `can_move_all` refuses may still be harmless, as `[7, 8]` is above.
- Nothing is proved about time or memory.

## What's only tested

- Speed. test/large.stet plans inputs of a million windows or days, checks the answers, asks about
  each visit's moves, and fails if planning one input or checking its moves takes over 20 seconds.
- `Window.has`, the failure's message and the demo's output, by examples.

In case a claim is worded wrongly, the tests also compare thousands of plans on a calendar of 8 days
with a search through every set of days, and hundreds on one of 200 days with a planner that walks
it a day at a time.

No rule depends on a check at run time.
