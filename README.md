# visits

A Stet package that chooses the fewest visits that fall inside every item's window of acceptable
days. Give it the windows, the visits that are already booked and the days that are unavailable. It
returns each visit's day, the items that it serves and how far it can slide, and names the items
that can't be served. An item may also have a longest interval between its visits, and a visit
can be moved to any day that the plan allows.

## Using it

Add the package to your project with `stet add PATH/TO/THIS/FOLDER local/visits`.

```stet
import local/visits { Window }

fn main() {
  names = ["boiler", "lift", "alarm", "fan"]
  windows = [
    Window { first: 1, last: 12 },
    Window { first: 8, last: 20, needs: 2 },
    Window { first: 6, last: 14 },
    Window { first: 13, last: 14 },
  ]

  plan = visits.plan(windows, booked: [3], unavailable: [6, 7, 13, 14, 20])
  for visit in plan.visits {
    members = visit.members.map(item => names[item]).join(", ")
    Console.print("day {visit.day} ({visit.leeway.earliest} to {visit.leeway.latest}): {members}")
  }

  for unserved in plan.unserved { Console.print("can't serve: {names[unserved.item]}") }

  // A customer asks for day 10 in place of day 12.
  moved = plan.move(plan.visits[1], 10) catch refusal {
    Console.print("{refusal}")
    return
  }

  Console.print("after the move: {moved.visits.map(visit => visit.day)}")
}
```

```text
day 3 (3 to 3): boiler
day 12 (8 to 12): lift, alarm
day 19 (8 to 19): lift
can't serve: fan
after the move: [3, 10, 19]
```

A day is any Int, and an item is known by its position in `windows`.
[demo/main.stet](demo/main.stet) does the same with calendar dates. Build it with
`stet build demo/main.stet -o tmp/demo`.

| Name | What it is |
|-|-|
| `Window { first, last, needs, interval }` | The days on which an item may be served, both ends included, how many visits it needs, which is 1 by default, and its longest interval in days, if it has one. |
| `plan(windows, booked, unavailable)` | Makes a `Plan`. The last two lists are optional and may be in any order, and a repeated day counts once. It fails with `BookedOnUnavailableDay { day }` if a day is in both, or else with `ItemTooLarge { item }` if an item calls for more than 10,000,000 visits. |
| `plan.visits` | All the visits, booked and added, by day. Each has `day`, `is_booked`, `members` and `leeway`. |
| `plan.unserved` | Each `item` whose window has too few available days, or whose interval can't be kept, with its `available_days` and any `closure`. The count stops at 2^56, and any days beyond that are in `more_available_days`. |
| `plan.added_count()` | How many visits are left to book. |
| `plan.can_move(visit, day)` | Whether the visit could be on that day and serve the same items, intervals included, if no other moves. It's false for a visit that isn't in `plan.visits`, such as one from an earlier plan that has since changed. |
| `plan.can_move_all(days)` | Whether the visits could all move at once, each to the day at its position in `days`. Give one that stays its own day. |
| `plan.move(visit, day)` | A new `Plan` that has the visit on that day. It fails with `MoveRefused { visit_day, asked_day, is_out_of_date }` if `can_move` says no. |

**Intervals.** "At least every 91 days" is `Window { first: 0, last: 364, needs: 4, interval: 91 }`.
Every run of 91 days inside the window then holds one of the item's visits, and unavailable days
count as days. `needs` becomes a minimum, even if it's 0.

The item is first due on its window's 91st day. It joins the latest visit on or before that, booked
or added, and is next due 91 days after that visit, until its window ends. If it needs more visits
than that, it takes booked ones first and then the latest, as any item does.

It's unserved if its window holds 91 unavailable days in a row. Its entry's `closure` then has the
`first` and `last` day of the earliest such closure, cut to the window, so that you can split the
window there. An interval below 1 leaves its item unserved, with no closure.

**Leeway** is the `earliest` and `latest` day on which a visit could serve the same items and keep
their intervals, with the other visits left where they are. A day between the two may be unavailable
or have another visit, so ask `can_move`. In a new plan, each added visit is as late as it can be,
so its room to slide is all earlier. A booked visit has none.

**Making a move** gives you a plan like any other, except that its visits need not be as late as
they can be. Every other visit keeps its day, every visit keeps its members, and the moved one is
still an added one. The plan that you started from stays as it was, so keep it to go back.

Take the visit for your next question or move from the new plan. The visits are listed by day again,
and a move can change any added visit's leeway. A `Visit` whose day or leeway is out of date is
refused, whatever day you ask for, and so is any other that the plan doesn't have. The refusal's
`is_out_of_date` is then true, and it reads "the visit on day 19 is out of date, or from another
plan". The day may be fine, so ask again with the plan's own visit.

**To move several visits at once, ask `can_move_all`.** Leeways can overlap. If a window from 1 to 9
needs two visits, `can_move` allows each of them day 5, but moving both would leave the item one
visit. So `plan.can_move_all([5, 5])` is false, and `plan.can_move_all([4, 5])` is true.

**Moves that `can_move_all` allows are safe only when all of them are made.** A visit may take a day
that another is leaving, pass another, or go outside its own leeway. Give that window an interval of
5, and its visits are on days 5 and 9. They may move together to 3 and 8, but if only the first
moves, the item has no visit from day 4 to day 8.

**The limit.** An item that could be served is too large if it needs more than 10,000,000 visits, or
if its window's days, divided by its interval and rounded down, are more than 10,000,000. `plan`
then fails before it works out any visits, and names the first such item. So for "every 91 days
until further notice", end the window where you'll plan again. An item that can't be served is just
unserved, whatever its size.

The limit is for each item, and not for their total, so many large items can still fill memory. An
item that's within it may also get up to twice as many visits, if closures or other visits bring its
due days forward.

**Size.** Time and memory grow with the lists and with the visits that items are given, and not with
the windows' widths or the intervals' lengths. A million windows take about a second, or five if
they all have intervals. An item that's given ten million visits takes about 1.7 GB. A move copies
the plan and works out every leeway again, which takes up to about as long as making the plan did.

**Releasing your program** takes just `stet release`, which proves some of the package's claims
again, in about 20 seconds. Your own claims can rely on the package's, so long as your program calls
the functions that they name. But Stet doesn't carry over the proofs that the package never panics
and always ends. So code that calls it can say `must only panic explicitly`, but not
`must not panic`, `must terminate`, or a claim of either.

## What's proved

These hold for every input. The claims are in visits.stet, and their terms are in rules.stet,
planning/runs.stet, planning/closures.stet and planning/move_proof.stet.

Of a new plan:

- An item is named in `unserved` exactly when its window has too few available days, its window has
  as many unavailable days in a row as its interval, or its interval is below 1. No choice of days
  could have served it, and it gets no visits. Its entry has the right `available_days` and
  `closure`.
- Every other item gets at least the visits that it needs, on different days inside its window, and
  is never overdue there.
- An item with no interval gets exactly the visits that it needs. It takes booked ones before added
  ones, and later ones before earlier ones.
- An item with an interval joins the latest visit on or before each day that it's due. If it still
  needs more, it takes just that many, choosing as an item with no interval does.
- No visit is on an unavailable day.
- Every booked visit is in the plan, on its own day.
- No choice of days serves the same items, intervals included, with fewer added visits. Every added
  visit serves at least one item.
- Each added visit is as late as it can be. No choice of days that serves the same items has a later
  first added visit, or a later second, and so on. No visit has room to slide later.
- `plan` fails exactly when a booked day is unavailable, or an item that could be served is too
  large. It names the earliest such day, or if there's none, the first such item. Otherwise it
  returns a plan, and never panics or loops forever, as long as memory lasts.
- No item gets more than 20,000,001 visits.

Of every plan, whether it's new or comes from any number of moves:

- The visits are listed by day, one to a day. None is on an unavailable day, and every booked one is
  on its own day. Every served item has at least the visits that it needs inside its window, and is
  never overdue there.
- `can_move` lets any of the plan's visits stay on its own day, and never lets a booked one leave
  it. An added visit may go to another day exactly when that day is available, has no visit, is
  inside every member's window and keeps every member's interval.
- A visit's leeway runs from the first to the last day that `can_move` allows it.
- `can_move` refuses a `Visit` that isn't equal to one of the plan's, even if only its leeway
  differs.
- `can_move_all` is true exactly when each visit has a day, no two have the same, no booked visit
  moves, none is on an unavailable day, each is inside its members' windows, and every served item's
  interval is kept.
- After one move that `can_move` allows, or all of those that `can_move_all` does, every served item
  still has all its visits on different days inside its window, and is never overdue there. No visit
  is on an unavailable day, and no booked one has moved.
- `move` fails exactly when `can_move` says no, and gives the visit's day and the day that was asked
  for. Otherwise it returns a plan, and never panics or loops forever, as long as memory lasts.
- A refusal's `is_out_of_date` is true exactly when the plan doesn't have the visit. If it's false,
  the visit really couldn't be on that day.
- After `move`, the visit is on the new day and every other is on its old one. Each keeps its
  members, and stays booked or added. The unserved entries are the same, and so is the number of
  added visits, which is therefore still the fewest. A move to the visit's own day changes nothing.

### Where the proofs stop

- If a window, a booking or a closure changes, you have to make a new plan. It has none of your
  moves, and may put visits and items on other days than you've promised.
- Only `move` records a move. If you've agreed to others, include them each time that you ask
  `can_move_all`.
- Nothing is promised if only some of the moves that `can_move_all` allowed are made. `move`
  makes one at a time, so it may refuse a step of a set that `can_move_all` allows, such as a swap.
- Moves are judged with each visit's members unchanged. One that's refused might do if items changed
  visits.
- Nothing is proved about time or memory.

## What's only tested

- Speed. test/large.stet plans inputs of a million windows or days, with and without intervals,
  checks the answers, asks about each visit's moves and makes one. It fails if one of those steps
  takes over 20 seconds, or if the move takes 2 seconds more than twice as long as the plan did.
  It also plans an item that's just within the limit, and sees that one beyond it fails at once.
- `Window.has`, the failures' messages and the demo's output, by examples.
- That a program which adds the package can be released. The scripts test/release_*.sh release four
  from a fresh start, among them the example above. slow/any_importer.sh, which is run by hand, has
  Stet prove every claim as it would for any importer.

In case a claim is worded wrongly, the tests also compare thousands of plans on a calendar of 8 days
with a search through every set of days, and hundreds on one of 200 days with a planner that walks
it a day at a time. Both run with and without intervals, and go on through a chain of moves.

No rule depends on a check at run time.
