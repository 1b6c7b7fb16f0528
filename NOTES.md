# Notes

## Open questions about the spec
- **Is it enough that a program which spells out a failure may need an edit?** One that prints a
  failure with `"{e}"`, or passes it on, works as written. But a function that lists its failures as
  `fails BookedOnUnavailableDay` has to add `ItemTooLarge`, and a `catch e` that reads `e.day` or
  calls `e.text()` has to name the type. A pattern that lists `MoveRefused`'s fields has to add
  `is_out_of_date` or `..`. The compiler points out each. The alternative for the first two is to
  report a large item as a `BookedOnUnavailableDay`, which would blame the wrong thing.
- **Does rule 12 cover a program that asks for proofs which Stet won't make across packages?** It's
  taken not to. README.md lists those under "Releasing your program".

## Rules that must always hold
1. Every served item gets the visits that it needs, on different days inside its window. It gets
   more only where its interval called for them when the plan was made.
2. No visit lands on an unavailable day.
3. Nobody pays for a call-out that they could have done without: no choice of days serves the same
   items, intervals included, with fewer added visits.
4. A booked visit is never moved or dropped.
5. An item goes unserved only if no choice of days could serve it, and then it's named.
6. A move that the plan allows never costs an item a visit, whether it's one visit's, by `can_move`,
   or several that are all made, by `can_move_all`.
7. `can_move` refuses any visit that isn't in the plan, such as an outdated one from an earlier
   plan.
8. A served item is never overdue inside its window, in the plan or after any move that the plan
   allows: every run of as many days as its interval holds a visit of which it's a member.
9. A move is made exactly when `can_move` allows it.
10. Making a move changes no other visit's day, no visit's members and no unserved entry. The plan
    that it was made in stays as it was.
11. All these rules hold of a plan after any number of moves, too.
12. A separate program that adds the package and uses any part of it can be released.
13. Planning fails exactly when a booked day is unavailable, or an item that could be served is too
    large.
14. A refusal says that the visit is out of date exactly when the plan doesn't have that visit.

## Other rules that a user would notice
- A booking on an unavailable day refuses the call even if the day is in no item's window, and the
  failure names the earliest such day.
- An item is too large by its own window, needs and interval, even if booked visits would give it
  some or all of its visits.
- An item that can't be fully served gets no visits, not even a booked one, and none is added for
  it.
- An item's visits may be on consecutive days.
- A booked visit that serves nothing stays in the plan, with no members.
- A window that ends before it starts has no days, so its item is unserved if it needs a visit.
- An item that needs no visits and has no interval is in no visit, and is never named as unserved.
- An interval below 1 leaves its item unserved even if it needs no visits, or its window has no
  days.
- A move keeps an item's interval only by the visits of which it's a member. Another visit in its
  window doesn't count.
- An item stays in a visit that a move has made spare for it, since its owner has been told that
  day.
- A plan has a visit if one of its own is equal to it in every field, whichever plan it came from.
