// Why an item that isn't too large has a bounded number of visits: every two that it joins when
// it's due take it at least a whole interval further through its window.
part of visits

proof fn visits_are_bounded(visits: [Visit], item: Size, window: Window, unavailable: [Int]) {
  require not is_too_large(window, unavailable)
  require takes_right_visits(visits, item, window, unavailable)

  claim visits_received(visits, item) <= most_visits_given

  spec days = visits.map(visit => visit.day)
  if window.interval is some(interval) and can_be_served(window, unavailable) {
    prove every when_due: List<Int> {
      if runs.are_joined_when_due(when_due, window, days) { when_due.size <= most_visits_given }
    } by {
      // Any more would make one pair more than the limit, and the window hasn't that many
      // intervals.
      pairs_pass_intervals(when_due, visit_limit + 1, window, interval, days)
    }
  }
}

proof fn pairs_pass_intervals(
  joined: [Int],
  pairs: Int,
  window: Window,
  interval: Int,
  days: [Int],
) {
  require window.interval is some(own) and own == interval, interval >= 1
  require runs.are_joined_when_due(joined, window, days), 1 <= pairs, 2 * pairs <= joined.size
  decreases pairs
  claim window.first + pairs * interval <= joined[2 * pairs - 1] <= window.last

  joined_days_advance(joined, 2 * pairs - 1, window, interval, days)
  if pairs > 1 {
    pairs_pass_intervals(joined, pairs - 1, window, interval, days)
  }
}

// An item that joined the same visit twice would go on doing so, and never leave its window.
proof fn joined_days_advance(joined: [Int], at: Int, window: Window, interval: Int, days: [Int]) {
  require window.interval is some(own) and own == interval, interval >= 1
  require runs.are_joined_when_due(joined, window, days), 1 <= at < joined.size
  decreases joined.size - at
  claim joined[at - 1] < joined[at]

  if at + 1 < joined.size { joined_days_advance(joined, at + 1, window, interval, days) }
}
