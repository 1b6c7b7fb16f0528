// Decides which items are served on which days.
import ./counting { is_ascending, within }
import ./day_list
import ./intervals { Rounds }
import ./window { Share }

// Whether these are positions below `limit`, in ascending order, of windows that have the day.
pub spec fn are_inside(items: [Size], day: Int, windows: [Share], limit: Int) -> Bool {
  limit <= windows.size
    and (every item in items {
      item < limit and windows[item].first <= day <= windows[item].last
    })
    and every j in 0..items.size {
      every i in 0..j { items[i] < items[j] }
    }
}

// Whether the day is one of the last `window.needs` that the day list has inside the window.
pub spec fn is_among_latest(day: Int, window: Share, days: [Int]) -> Bool {
  window.first <= day <= window.last and within(days, day, window.last) <= window.needs
}

pub spec fn is_member(item: Size, day: Int, window: Share, rounds: Rounds, days: [Int]) -> Bool {
  if rounds.get(item) is some(round) {
    round.days.has(day)
  } else {
    is_among_latest(day, window, days)
  }
}

// Returns, for each day in the day list, the positions of the windows that it serves.
//
// A window with days to spare takes the latest. Those are the furthest from its start, so it holds
// them back the least when they slide earlier. One that has a round takes the days of that.
pub fn members_by_day(windows: [Share], rounds: Rounds, days: [Int]) -> List<List<Size>> {
  proved require is_ascending(days)
  proved require every window in windows { window.needs <= within(days, window.first, window.last) }
  proved require every item, round in rounds {
    item < windows.size
      and is_ascending(round.days)
      and every day in round.days { windows[item].first <= day <= windows[item].last }
  }

  claim result.size == days.size
  claim every at, day in days { are_inside(result[at], day, windows, windows.size) }
  claim every item, window in windows {
    rounds.has(item) or result.count(group => group.has(item)) == window.needs
  }

  claim every at, day in days {
    every item, window in windows {
      result[at].has(item) == is_member(item, day, window, rounds, days)
    }
  }

  var members = List.filled(days.size, List<Size>())
  for item, window in windows {
    invariant every at, day in days { are_inside(members[at], day, windows, item) }
    invariant every at, day in days {
      every done in 0..item {
        members[at].has(done) == is_member(done, day, windows[done], rounds, days)
      }
    }

    if rounds.get(item) is some(round) {
      join_on(edit members, item, round.days, days)
      continue
    }

    end = day_list.count_through(days, window.last)
    prove every at, day in days {
      is_among_latest(day, window, days) == (end - window.needs <= at < end)
    } by {
      latest_days_are_a_range(days, window, end, at)
    }

    join(edit members, item, end - window.needs, end)
  }

  members
}

// Adds a new item to each of the groups from `start` up to `end`.
fn join(edit groups: [List<Size>], item: Size, start: Size, end: Size) {
  proved require start <= end <= groups.size, every group in groups { not group.has(item) }
  claim every at, before in old groups {
    groups[at] == if start <= at < end { before + [item] } else { before }
  }

  claim groups.count(group => group.has(item)) == end - start
  claim every other in 0..item {
    groups.count(group => group.has(other)) == (old groups).count(group => group.has(other))
  }

  for next in start..end { groups[next].push(item) }
}

// Adds a new item to the group of each of its own days that's in `days`.
fn join_on(edit groups: [List<Size>], item: Size, own: [Int], days: [Int]) {
  proved require is_ascending(own), is_ascending(days), groups.size == days.size
  claim every at, before in old groups {
    groups[at] == if own.has(days[at]) { before + [item] } else { before }
  }

  claim every other in 0..item {
    groups.count(group => group.has(other)) == (old groups).count(group => group.has(other))
  }

  for day in own {
    at = day_list.count_before(days, day)
    if days.get(at) == day { groups[at].push(item) }
  }
}

proof fn latest_days_are_a_range(days: [Int], window: Share, end: Int, at: Int) {
  require is_ascending(days), 0 <= at < days.size, 0 <= end <= days.size
  require window.needs <= within(days, window.first, window.last)
  require every other in 0..days.size { (days[other] <= window.last) == (other < end) }
  claim is_among_latest(days[at], window, days) == (end - window.needs <= at < end)

  // The days from this one to the window's end are those at the positions up to `end`.
  if at < end { prove within(days, days[at], window.last) == end - at }
}
