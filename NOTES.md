# Notes

## Open questions about the spec
- **What if a visit is booked on an unavailable day?** It can neither stay nor move, so the whole
  call is refused, even if the day is in no item's window, and the failure names the earliest such
  day.
- **Should an item that can't have all its visits get some of them?** For now it gets none, and no
  visit is added for its sake.
- **Must an item's visits be spread out?** The spec only says "distinct", so they may be on
  consecutive days.
- **Should every visit be able to use all of its leeway at once?** For now a leeway is as wide as
  it can be with the other visits left in place, so two may overlap, and several moves have to be
  checked together by `can_move_all`.
- **May a visit take a day that another is leaving?** For now it may not, so the moves that
  `can_move_all` allows can be made one at a time, in any order. But it refuses harmless ones. With
  a window from 7 to 8, and one from 3 to 8 that needs two visits, the visits on days 7 and 8 can't
  move to 6 and 7, and no allowed move frees day 8. The alternative is to allow every harmless set
  of moves, which the caller would then have to make all together.
- **Should `needs` have a limit?** The spec gives none, so there's none. Each visit takes about 150
  bytes, so a mistaken `needs` of a billion, in a window that wide, would use up the caller's
  memory. The alternative is a limit that the caller sets, above which `plan` fails.

## Rules that must always hold
1. Every served item gets exactly the visits that it needs, on different days inside its window.
2. No visit lands on an unavailable day.
3. Nobody pays for a call-out that they could have done without: no plan adds fewer visits.
4. A booked visit is never moved or dropped.
5. An item goes unserved only if its window has too few available days, and then it's named.
6. A move that the plan allows never costs an item a visit, whether it's one visit's, by `can_move`,
   or several at once, by `can_move_all`.
7. `can_move` refuses any visit that isn't in the plan, such as an outdated one from an earlier plan.

## Other rules that a user would notice
- A booked visit that serves nothing stays in the plan, with no members.
- A window that ends before it starts has no days, so its item is named as unserved.
- An item that needs no visits is in no visit, and is never named as unserved.
