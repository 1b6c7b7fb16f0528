# visits

Every machine in a building has a window of days in which it may be serviced, and each visit costs a
call-out fee. This Stet package chooses the fewest visits that serve them all.

You give it a window for each item, the days that are already booked and the days that are
unavailable. It returns a plan, which lists the visits and names any item that can't be served. If a
customer then asks for another day, the plan can move the visit, or refuse if that would do harm.

## Making a plan and a move

Add the package to your project with `stet add PATH/TO/THIS/FOLDER local/visits`. Then put this
program in src/main.stet, and run it with `stet run`.

```stet
import local/visits { Window }

fn main() {
  names = ["boiler", "lift", "alarm", "fan"]
  windows = [
    Window { first: 1, last: 12 },
    Window { first: 8, last: 20, needs: 2 },
    Window { first: 6, last: 14 },
    Window { first: 13, last: 14 },
  ]

  plan = visits.plan(windows, booked: [3], unavailable: [6, 7, 13, 14, 20])
  for visit in plan.visits {
    members = visit.members.map(item => names[item]).join(", ")
    Console.print("day {visit.day} ({visit.leeway.earliest} to {visit.leeway.latest}): {members}")
  }

  for unserved in plan.unserved { Console.print("can't serve: {names[unserved.item]}") }

  // A customer asks for day 10 in place of day 12.
  moved = plan.move(plan.visits[1], 10) catch refusal {
    Console.print("{refusal}")
    return
  }

  Console.print("after the move: {moved.visits.map(visit => visit.day)}")
}
```

```text
day 3 (3 to 3): boiler
day 12 (8 to 12): lift, alarm
day 19 (8 to 19): lift
can't serve: fan
after the move: [3, 10, 19]
```

### The plan

A day is any Int. [demo/main.stet](demo/main.stet) shows how to use calendar dates, and
`stet run demo/main.stet` runs it.

A `Window` runs from its `first` day to its `last`, and includes both, as `window.has(day)` tells
you. Its item needs one visit, unless you set `needs`. An item is known by its window's position in
the list. The `booked` and `unavailable` lists are optional and may be in any order, and a repeated
day counts once.

`plan.visits` lists the booked and the added visits by day, and `plan.added_count()` says how many
are left to book. Each visit has its `day`, whether it `is_booked`, and its `members`, which are the
items that it serves. Its `leeway` has the `earliest` and the `latest` day that it could move to. A
booked visit never moves, and a new plan puts each added visit as late as it can be.

`plan.unserved` names each `item` that can't be served, with the `available_days` in its window.

Planning fails with `BookedOnUnavailableDay { day }` if a day is in both lists, or else with
`ItemTooLarge { item }` if one item calls for more than 10,000,000 visits.

### A move

`plan.can_move(visit, day)` says whether a visit could serve the same items on another day. Ask it
even for a day inside the leeway, since that day may be unavailable or have another visit.

`plan.move(visit, day)` returns a new plan that has the visit on that day, and leaves the first plan
as it was. If `can_move` says no, it fails with
`MoveRefused { visit_day, asked_day, is_out_of_date }`. A move can change the order of the visits
and their leeways, so take the visit for your next move from the new plan.

### Planning again

If a window, a booking or a closure changes, make a new plan. It knows nothing of your moves, so
pass the days that you've promised as `booked`. That keeps those days, though items may change
visits.

### Intervals

An item can also have a longest `interval` between visits. Write "at least every 91 days" as
`Window { first: 0, last: 364, needs: 4, interval: 91 }`. Every run of 91 days inside the window
then holds one of the item's visits, and unavailable days count as days. `needs` becomes a minimum.

## What's proved

These rules hold for every input, and none depends on a check at run time. The claims are in
visits.stet, and rules.stet defines their terms.

In every plan, whether it's new or comes from any number of moves:

- Every served item has at least the visits that it needs, on different days inside its window, and
  is never overdue there.
- No visit is on an unavailable day, and every booked visit is on its own day. The visits are listed
  by day, one to a day.
- No choice of days serves the same items with fewer added visits.
- An item is named in `unserved` exactly when no choice of days could serve it. It gets no visits,
  and its entry has the right `available_days` and `closure`.
- A visit's leeway runs from the first to the last day that `can_move` allows it.

In a new plan:

- Each added visit serves at least one item, and is as late as it can be. No other choice of days
  has a later first added visit, or a later second, and so on.
- An item with no interval gets exactly the visits that it needs. It takes booked ones before added
  ones, and later ones before earlier ones.
- An item with an interval joins the latest visit on or before each day that it's due. If it needs
  more, it takes just that many, choosing as any other item does.
- No item gets more than 20,000,001 visits.

When you ask for a move:

- `can_move` lets each of the plan's visits stay where it is. It lets an added one go to another day
  exactly when that day is available, has no visit, is inside every member's window and keeps every
  member's interval. It refuses everything else.
- `can_move_all`, which is described below, lets several visits move at once exactly when no two
  would share a day, no booked one moves, and every day is available, is inside its visit's members'
  windows and keeps their intervals.
- A move that either allows never costs an item a visit or makes it overdue.
- `move` changes that visit's day, and no other's. Every visit keeps its members and stays booked or
  added, and the unserved entries stay the same. A move to the visit's own day changes nothing.

When a call fails:

- `plan` fails exactly when a booked day is unavailable, or an item that could be served is too
  large. It names the earliest such day, or if there's none, the first such item.
- `move` fails exactly when `can_move` says no, and gives both days. It says that the visit is out
  of date exactly when the plan doesn't have it.
- Neither ever panics or loops forever, as long as memory lasts.

## What's only tested

- Time and memory aren't proved. test/large.stet plans a million windows or days in many shapes,
  makes a move in each plan, and fails if a step takes over 20 seconds.
- Examples check `Window.has`, the wording of the failures and the demo's output.
- The scripts test/release_*.sh check that programs which add the package can be released. One of
  them runs the example above, and compares what it prints.

In case a claim is worded wrongly, the tests also compare thousands of plans and moves with slow,
plain planners, on calendars of 8 and 200 days.

## Fine points

### Moving several visits at once

Leeways can overlap. If a window from 1 to 9 needs two visits, `can_move` allows each of them day 5,
but they can't both have it. `plan.can_move_all(days)` judges the moves together. It takes a day for
each visit in order, so give one that stays its own day. Here `[5, 5]` is refused and `[4, 5]` is
allowed.

A visit may then take a day that another is leaving, or go outside its own leeway. So **these moves
are safe only when all of them are made.** Only `move` records a move, and it makes one at a time,
so it may refuse a step of an allowed set, such as a swap. If you've agreed to moves that aren't
recorded, include them each time that you ask.

### Refused moves

Moves are judged with each visit's members unchanged, so one that's refused might do if items
changed visits.

A `Visit` that isn't equal to one of the plan's is refused every day, even if only its leeway
differs. The refusal's `is_out_of_date` is then true. The day may be fine, so ask again with the
plan's own visit.

### Due days and closures

With an interval of 91, an item is first due on its window's 91st day, even if `needs` is 0. It's
next due 91 days after the visit that it joins, and so on until its window ends.

It's unserved if its window holds 91 unavailable days in a row. Its entry's `closure` then has the
`first` and `last` day of the earliest such closure, cut to the window, so that you can split the
window there. An interval below 1 always leaves its item unserved, with no closure.

### Limits and speed

An item that could be served is too large if it needs more than 10,000,000 visits, or if its window
holds more than 10,000,000 whole intervals. `plan` then fails before it works out any visits. So for
"every 91 days until further notice", end the window where you'll plan again. An item within the
limit may get up to twice as many visits, if closures or other visits bring its due days forward.
The total has no limit, so many large items can still fill memory.

An entry's `available_days` stops at 2^56, and any days beyond that are in `more_available_days`.

Time and memory grow with the lists and with the visits that items are given, and not with the
windows' widths. A million windows take about a second, or five if they all have intervals, and ten
million visits take about 1.7 GB. A move copies the plan, and can take about as long as making it
did.

### Releasing your program

`stet release` proves some of the package's claims again, so allow about a minute from a fresh
start. Your own claims can rely on the package's, so long as your program calls the functions that
they name. But Stet doesn't carry over the proofs that the package never panics and always ends. So
code that calls it can say `must only panic explicitly`, but not `must not panic` or
`must terminate`, and can't claim either.
