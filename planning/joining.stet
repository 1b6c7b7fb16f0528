// Decides which visits an item with an interval joins. The day lists `booked` and `added` have the
// days of all the visits, which between them keep its interval and meet its needs.
import ./counting { are_disjoint, are_distinct, is_ascending, within }
import ./day_list
import ./intervals { Round, Rounds, is_next_due, is_sound }
import ./runs { are_joined_when_due, due_day, is_latest_by, keeps_interval, meets_run }
import ./window { Window }

pub spec fn is_served(window: Window, booked: [Int], added: [Int]) -> Bool {
  window.interval is not none
    and keeps_interval(booked + added, window)
    and window.needs
      <= within(booked, window.first, window.last) + within(added, window.first, window.last)
}

// Whether the days are those in `when_due`, and as many of the preferred others as the item needs.
pub spec fn makes_up_needs(
  days: [Int],
  when_due: [Int],
  window: Window,
  booked: [Int],
  added: [Int],
) -> Bool {
  (every day in when_due { days.has(day) })
    and days.size == max(window.needs, when_due.size)
    and every used in days {
      every spare in booked + added {
        if not when_due.has(used) and not days.has(spare) and window.first <= spare <= window.last {
          if booked.has(used) == booked.has(spare) { used > spare } else { booked.has(used) }
        }
      }
    }
}

pub spec fn are_right_days(days: [Int], window: Window, booked: [Int], added: [Int]) -> Bool {
  (every day in days { booked.has(day) or added.has(day) }) and any when_due: List<Int> {
    are_joined_when_due(when_due, window, booked + added)
      and makes_up_needs(days, when_due, window, booked, added)
  }
}

// Makes a round for each of the items.
pub fn rounds_for(items: [Size], windows: [Window], booked: [Int], added: [Int]) -> Rounds {
  proved require is_ascending(booked), is_ascending(added), are_disjoint(added, booked)
  proved require every item in items {
    item < windows.size and is_served(windows[item], booked, added)
  }

  claim every item in items { result.has(item) }
  claim every item, round in result {
    items.has(item)
      and round.window == windows[item]
      and is_sound(round)
      and are_right_days(round.days, round.window, booked, added)
  }

  var rounds = Rounds()
  for item in items {
    rounds[item] = Round { window: windows[item], days: days_for(windows[item], booked, added) }
  }

  rounds
}

// Returns a day list.
fn days_for(window: Window, booked: [Int], added: [Int]) -> List<Int> {
  proved require is_ascending(booked), is_ascending(added), are_disjoint(added, booked)
  proved require is_served(window, booked, added)
  claim is_ascending(result) and keeps_interval(result, window)
  claim every day in result { window.first <= day <= window.last }
  claim are_right_days(result, window, booked, added)

  when_due = days_when_due(window, booked, added)
  var days = copy when_due
  make_up_needs(edit days, window, booked, when_due)
  make_up_needs(edit days, window, added, when_due)
  spec unsorted = days
  days.sort()
  prove is_ascending(days)
  prove (every day in unsorted { days.has(day) }) and every day in days { unsorted.has(day) }
  prove days.size >= window.needs by {
    if days.size < window.needs {
      all_days_are_enough(days, booked, added, window.first, window.last)
    }
  }

  proof runs.more_days_keep_it(when_due, days, window)
  prove makes_up_needs(days, when_due, window, booked, added)
  days
}

// Each time that the item falls due, it joins the latest visit on or before that day.
fn days_when_due(window: Window, booked: [Int], added: [Int]) -> List<Int> {
  proved require is_ascending(booked), is_ascending(added), is_served(window, booked, added)
  claim is_ascending(result) and keeps_interval(result, window)
  claim every day in result {
    window.first <= day <= window.last and (booked.has(day) or added.has(day))
  }

  claim are_joined_when_due(result, window, booked + added)

  spec interval = window.interval else 1
  spec var previous = window.first - 1
  var days = List<Int>(), next = intervals.first_due(window)
  while next is some(due) {
    decreases window.last - previous
    invariant previous == if days.is_empty() { window.first - 1 } else { days[days.size - 1] }
    invariant is_next_due(next, window, previous) and is_ascending(days)
    invariant every day in days {
      window.first <= day <= previous and day <= window.last and (booked.has(day) or added.has(day))
    }

    invariant every end in window.first + interval - 1..previous + interval {
      meets_run(days, end, interval)
    }

    invariant every count, day in days {
      due_day(window, interval, days, count) <= window.last
        and is_latest_by(day, due_day(window, interval, days, count), booked + added)
    }

    prove meets_run(booked + added, due.day, interval)
    day = latest_visit(booked, added, due.day) else panic("the visits keep the interval")
    days.push(day)
    next = due.after(day)
    spec previous = day
  }

  days
}

fn latest_visit(booked: [Int], added: [Int], date: Int) -> Int? {
  proved require is_ascending(booked), is_ascending(added)
  claim if result is some(day) {
    is_latest_by(day, date, booked + added)
  } else {
    every day in booked + added { date < day }
  }

  latest_added = day_list.latest_by(added, date)
  latest_booked = day_list.latest_by(booked, date) else return latest_added
  if latest_added is some(day) { max(day, latest_booked) } else { latest_booked }
}

// Adds the latest of the offered days in the window until there are enough, or no more.
fn make_up_needs(edit days: List<Int>, window: Window, offered: [Int], when_due: [Int]) {
  proved require is_ascending(offered), is_ascending(when_due), are_distinct(days)
  proved require every day in when_due { days.has(day) }
  proved require every day in days { when_due.has(day) or not offered.has(day) }
  claim are_distinct(days) and (old days).size <= days.size <= max(window.needs, (old days).size)
  claim every day in old days { days.has(day) }
  claim every day in days {
    (old days).has(day)
      or (offered.has(day)
        and window.first <= day <= window.last
        and (old days).size < window.needs)
  }

  claim every spare in offered {
    if window.first <= spare <= window.last and not days.has(spare) {
      days.size >= window.needs and every used in days { (old days).has(used) or used > spare }
    }
  }

  end = day_list.count_through(offered, window.last)
  for at in reverse 0..end {
    invariant every day in days {
      (old days).has(day)
        or (offered.has(day)
          and at < end
          and offered[at] <= day
          and window.first <= day <= window.last
          and (old days).size < window.needs)
    }

    if days.size >= window.needs or offered[at] < window.first { return }
    if not day_list.has(when_due, offered[at]) { days.push(offered[at]) }
  }
}

proof fn all_days_are_enough(days: [Int], booked: [Int], added: [Int], first: Int, last: Int) {
  require is_ascending(days), is_ascending(booked), is_ascending(added), are_disjoint(added, booked)
  require every day in first..=last { days.has(day) or not (booked.has(day) or added.has(day)) }
  decreases last - first + 1
  claim within(booked, first, last) + within(added, first, last) <= within(days, first, last)

  if first <= last {
    all_days_are_enough(days, booked, added, first, last - 1)
    counting.split_within(booked, first, last - 1, last)
    counting.split_within(added, first, last - 1, last)
    counting.count_one_day(days, last)
  }
}
