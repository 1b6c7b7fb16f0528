// The days on which an item may be served, from `first` to `last` inclusive, and how many visits
// it needs in that time. If `last` is before `first`, the window has no days.
//
// With an `interval`, every run of that many days inside the window has to hold one of the item's
// visits, and `needs` is only a minimum.
pub data Window { first: Int, last: Int, needs: Size = 1, interval: Int? = none }

pub fn Window.has(self, day: Int) -> Bool { @first <= day <= @last }

// The days from `first` to `last`, inclusive.
pub data Span { first: Int, last: Int }

// Some of the visits that a window needs. The planner keeps several for each item, so this leaves
// out the interval, which would slow down even the plans that have none.
pub data Share { first: Int, last: Int, needs: Size = 1 }
