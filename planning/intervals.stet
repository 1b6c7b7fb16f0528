// When an item with an interval falls due. It goes from one visit to the next, so the work depends
// on how many visits it has, and not on its window's width.
import ./counting { is_ascending, is_moved }
import ./day_list
import ./runs { keeps_interval, meets_run }
import ./window { Span, Window }

// An item needs a visit in the `interval` days that end on `day`. Its window ends on `last`.
pub data Due { day: Int, interval: Int, last: Int }

// A served item that has an interval, and the day list of its visits.
pub data Round { window: Window, days: List<Int> }

pub spec fn is_sound(round: Round) -> Bool {
  round.window.interval is not none
    and is_ascending(round.days)
    and keeps_interval(round.days, round.window)
    and every day in round.days { round.window.first <= day <= round.window.last }
}

// Whether the item's visit on `day` could be on `other`, with the rest left in place.
pub spec fn could_move(round: Round, day: Int, other: Int) -> Bool {
  round.window.first <= other <= round.window.last
    and keeps_interval(round.days.filter(own => own != day) + [other], round.window)
}

// The rounds, by item.
pub type Rounds = Map<Size, Round>

// Whether `next` says when the item is due after a visit on `day`.
pub spec fn is_next_due(next: Due?, window: Window, day: Int) -> Bool {
  interval = window.interval else return next is none
  due = next else return day + interval > window.last
  due.day == day + interval
    and due.day <= due.last
    and due.interval == interval
    and due.last == window.last
}

pub spec fn is_first_due(due: Due?, window: Window) -> Bool {
  is_next_due(due, window, window.first - 1)
}

// The window's Nth day, or none if it has no interval or is shorter than that.
pub fn first_due(window: Window) -> Due? {
  proved require window.interval is not some(days) or days >= 1
  claim is_first_due(result, window)

  interval = try window.interval
  day = try window.first.checked_add(interval - 1)
  if day <= window.last { Due { day, interval, last: window.last } } else { none }
}

// When each of the items is first due, leaving out those that never are.
pub fn first_dues(items: [Size], windows: [Window]) -> List<Due> {
  proved require every item in items {
    item < windows.size and windows[item].interval is some(days) and days >= 1
  }

  claim every due in result {
    any item in items { is_first_due(due, windows[item]) }
  }

  claim every item in items {
    is_first_due(none, windows[item]) or any due in result { is_first_due(due, windows[item]) }
  }

  var dues = List<Due>()
  for item in items {
    if first_due(windows[item]) is some(due) { dues.push(due) }
  }

  dues
}

// When the item is next due after a visit on `visit_day`, or none if its window has ended by then.
pub fn Due.after(self, visit_day: Int) -> Due? {
  proved require @interval >= 1
  claim (result is not none) == (visit_day + @interval <= @last)
  claim if result is some(due) {
    due.day == visit_day + @interval and due.interval == @interval and due.last == @last
  }

  day = try visit_day.checked_add(@interval)
  if day <= @last { Due { ..self, day } } else { none }
}

// Whether visits on these days of the window keep its interval. They may be in any order.
pub fn is_kept(window: Window, days: [Int]) -> Bool {
  proved require window.interval is some(interval) and interval >= 1
  proved require every day in days { window.first <= day <= window.last }
  claim result == keeps_interval(days, window)

  spec interval = window.interval else 1
  in_order = days.sorted()
  var next = first_due(window)
  for at, day in in_order {
    invariant is_next_due(next, window, if at == 0 { window.first - 1 } else { in_order[at - 1] })
    invariant at == 0 or every end in window.first + interval - 1..in_order[at - 1] + interval {
      meets_run(days, end, interval)
    }

    due = next else return true
    if day > due.day {
      prove not meets_run(days, due.day, interval)
      return false
    }

    next = due.after(day)
  }

  next is none
}

// Where in its window the item's visit on `day` could be, with its others left in place.
pub fn Round.room(self, day: Int) -> Span {
  proved require is_sound(self), @days.has(day)
  claim every other: Int {
    (result.first <= other <= result.last) == could_move(self, day, other)
  }

  whole = Span { first: @window.first, last: @window.last }
  interval = @window.interval else return whole

  // The days just outside the window stand in for visits, and may be outside Int too.
  at = day_list.count_before(@days, day)
  previous: i128 = if at > 0 { @days[at - 1] } else { i128(@window.first) - 1 }
  next: i128 = if at + 1 < @days.size { @days[at + 1] } else { i128(@window.last) + 1 }
  prove every other: Int {
    could_move(self, day, other)
      == (@window.first <= other <= @window.last
        and (next - previous <= interval or next - interval <= other <= previous + interval))
  } by {
    gap_limits_the_move(self, at, interval, previous, next, other)
  }

  if next - previous <= interval { return whole }
  Span { first: Int(next - interval), last: Int(previous + interval) }
}

// Whether `after` is an item's round, if it has one, once the visit on `day` has moved to `other`.
pub spec fn follows_move(
  after: Round?,
  before: Round?,
  is_member: Bool,
  day: Int,
  other: Int,
) -> Bool {
  if not is_member { return after == before }
  was = before else return after is none
  after is some(round)
    and round.window == was.window
    and is_ascending(round.days)
    and is_moved(round.days, was.days, day, other)
}

// Moves the members' visit from `day` to `other`, in the round of each that has one.
pub fn move_visit(edit rounds: Rounds, members: [Size], day: Int, other: Int) {
  proved require every j in 0..members.size {
    every i in 0..j { members[i] < members[j] }
  }

  proved require every item in members {
    rounds.get(item) is not some(round)
      or (is_ascending(round.days) and round.days.has(day) and not round.days.has(other))
  }

  claim every item: Size {
    follows_move(rounds.get(item), (old rounds).get(item), members.has(item), day, other)
  }

  for at, item in members {
    invariant every any_item: Size {
      follows_move(
        rounds.get(any_item),
        (old rounds).get(any_item),
        members[..at].has(any_item),
        day,
        other,
      )
    }

    if edit rounds.get(item) is some(round) { day_list.move(edit round.days, day, other) }
  }
}

// Only the runs between the visit's two neighbors can lose their last visit. If there are any, the
// new day has to be in the first and the last of them, and then it's in them all.
proof fn gap_limits_the_move(
  round: Round,
  at: Int,
  interval: Int,
  previous: Int,
  next: Int,
  other: Int,
) {
  spec window = round.window
  spec days = round.days

  require is_sound(round), window.interval is some(own) and own == interval, 0 <= at < days.size
  require previous == if at > 0 { days[at - 1] } else { window.first - 1 }
  require next == if at + 1 < days.size { days[at + 1] } else { window.last + 1 }

  claim keeps_interval(days.filter(own => own != days[at]) + [other], window)
    == (next - previous <= interval or next - interval <= other <= previous + interval)

  spec moved = days.filter(own => own != days[at]) + [other]
  if next - previous > interval and not (next - interval <= other <= previous + interval) {
    prove not meets_run(moved, previous + interval, interval)
      or not meets_run(moved, next - 1, interval)
  }
}
