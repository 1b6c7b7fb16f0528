# Notes

## Rules that must always hold
1. Every served item gets the visits that it needs, on different days inside its window. It gets
   more only where its interval called for them when the plan was made.
2. No visit lands on an unavailable day.
3. Nobody pays for a call-out that they could have done without: no choice of days serves the same
   items, intervals included, with fewer added visits.
4. A booked visit is never moved or dropped.
5. An item goes unserved only if no choice of days could serve it, and then it's named.
6. A served item never loses a visit or is overdue: every run of as many days as its interval,
   inside its window, holds a visit of which it's a member. This rule and all the others hold after
   any number of moves that the plan allows, whether one at a time, by `can_move`, or several that
   are all made, by `can_move_all`.
7. A move is made exactly when `can_move` allows it. It changes no other visit's day, no visit's
   members and no unserved entry, and the plan that it was made in stays as it was.
8. A visit that isn't in the plan can never move, and a refusal says that the visit is out of date
   exactly in that case.
9. Planning fails exactly when a booked day is unavailable, or an item that could be served is too
   large.
10. A separate program that adds the package and uses any part of it can be released, unless it asks
    for a proof that Stet can't carry across packages.

## Other rules that a user would notice
- An item is too large by its own window, needs and interval, even if booked visits would give it
  some or all of its visits.
- An item's visits may be on consecutive days.
- A booked visit that serves nothing stays in the plan, with no members.
- A window that ends before it starts has no days, so its item is unserved if it needs a visit.
- An item that needs no visits and has no interval is in no visit, and is never named as unserved.
- A move keeps an item's interval only by the visits of which it's a member. Another visit in its
  window doesn't count.
- A plan has a visit if one of its own is equal to it in every field, whichever plan it came from.
