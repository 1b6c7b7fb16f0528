// Decides which items are served on which days.
import ./counting { is_ascending, within }
import ./day_list
import ./intervals { Rounds }
import ./window { Share }

// Whether these are positions below `limit`, in ascending order, of shares that have the day.
pub spec fn are_inside(items: [Size], day: Int, shares: [Share], limit: Int) -> Bool {
  limit <= shares.size
    and (every item in items {
      item < limit and shares[item].first <= day <= shares[item].last
    })
    and every j in 0..items.size {
      every i in 0..j { items[i] < items[j] }
    }
}

// Whether the day is one of the last `share.needs` that the day list has inside the share.
pub spec fn is_among_latest(day: Int, share: Share, days: [Int]) -> Bool {
  share.first <= day <= share.last and within(days, day, share.last) <= share.needs
}

pub spec fn is_member(item: Size, day: Int, share: Share, rounds: Rounds, days: [Int]) -> Bool {
  if rounds.get(item) is some(round) {
    round.days.has(day)
  } else {
    is_among_latest(day, share, days)
  }
}

// Returns, for each day in the day list, the positions of the shares that it serves.
//
// An item with days to spare takes the latest. Those are the furthest from its start, so it holds
// them back the least when they slide earlier. One that has a round takes the days of that.
pub fn members_by_day(shares: [Share], rounds: Rounds, days: [Int]) -> List<List<Size>> {
  proved require is_ascending(days)
  proved require every share in shares { share.needs <= within(days, share.first, share.last) }
  proved require every item, round in rounds {
    item < shares.size
      and is_ascending(round.days)
      and every day in round.days { shares[item].first <= day <= shares[item].last }
  }

  claim result.size == days.size
  claim every at, day in days { are_inside(result[at], day, shares, shares.size) }
  claim every item, share in shares {
    rounds.has(item) or result.count(group => group.has(item)) == share.needs
  }

  claim every at, day in days {
    every item, share in shares {
      result[at].has(item) == is_member(item, day, share, rounds, days)
    }
  }

  var members = List.filled(days.size, List<Size>())
  for item, share in shares {
    invariant every at, day in days { are_inside(members[at], day, shares, item) }

    if rounds.get(item) is some(round) {
      join_on(edit members, item, round.days, days)
      continue
    }

    end = day_list.count_through(days, share.last)
    prove every at, day in days {
      is_among_latest(day, share, days) == (end - share.needs <= at < end)
    } by {
      latest_days_are_a_range(days, share, end, at)
    }

    join(edit members, item, end - share.needs, end)
  }

  members
}

// Adds a new item to each of the groups from `start` up to `end`.
fn join(edit groups: [List<Size>], item: Size, start: Size, end: Size) {
  proved require start <= end <= groups.size, every group in groups { not group.has(item) }
  claim every at, before in old groups {
    groups[at] == if start <= at < end { before + [item] } else { before }
  }

  claim groups.count(group => group.has(item)) == end - start
  claim every other in 0..item {
    groups.count(group => group.has(other)) == (old groups).count(group => group.has(other))
  }

  for next in start..end { groups[next].push(item) }
}

// Adds a new item to the group of each of its own days that's in `days`.
fn join_on(edit groups: [List<Size>], item: Size, own: [Int], days: [Int]) {
  proved require is_ascending(own), is_ascending(days), groups.size == days.size
  claim every at, before in old groups {
    groups[at] == if own.has(days[at]) { before + [item] } else { before }
  }

  claim every other in 0..item {
    groups.count(group => group.has(other)) == (old groups).count(group => group.has(other))
  }

  for day in own {
    at = day_list.count_before(days, day)
    if days.get(at) == day { groups[at].push(item) }
  }
}

proof fn latest_days_are_a_range(days: [Int], share: Share, end: Int, at: Int) {
  require is_ascending(days), 0 <= at < days.size, 0 <= end <= days.size
  require share.needs <= within(days, share.first, share.last)
  require every other in 0..days.size { (days[other] <= share.last) == (other < end) }
  claim is_among_latest(days[at], share, days) == (end - share.needs <= at < end)

  // The days from this one to the share's end are those at the positions up to `end`.
  if at < end { prove within(days, days[at], share.last) == end - at }
}
