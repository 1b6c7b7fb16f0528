// The days on which an item may be served, from `first` to `last` inclusive, and how many visits
// it needs in that time. If `last` is before `first`, the window has no days.
pub data Window { first: Int, last: Int, needs: Size = 1 }

pub fn Window.has(self, day: Int) -> Bool { @first <= day <= @last }

// The days from `first` to `last`, inclusive.
pub data Span { first: Int, last: Int }
