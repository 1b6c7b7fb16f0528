// Decides which visits an item with an interval joins. The day lists `booked` and `added` have the
// days of all the visits, which between them keep its interval and meet its needs.
import ./day_list
import ./intervals { Round, Rounds }
import ./window { Window }

// Makes a round for each of the items.
pub fn rounds_for(items: [Size], windows: [Window], booked: [Int], added: [Int]) -> Rounds {
  var rounds = Rounds()
  for item in items {
    rounds[item] = Round { window: windows[item], days: days_for(windows[item], booked, added) }
  }

  rounds
}

// Returns a day list.
fn days_for(window: Window, booked: [Int], added: [Int]) -> List<Int> {
  when_due = days_when_due(window, booked, added)
  var days = copy when_due
  make_up_needs(edit days, window, booked, when_due)
  make_up_needs(edit days, window, added, when_due)
  days.sort()
  days
}

// Each time that the item falls due, it joins the latest visit on or before that day.
fn days_when_due(window: Window, booked: [Int], added: [Int]) -> List<Int> {
  var days = List<Int>(), next = intervals.first_due(window)
  while next is some(due) {
    day = latest_visit(booked, added, due.day) else panic("the visits keep the interval")
    days.push(day)
    next = due.after(day)
  }

  days
}

fn latest_visit(booked: [Int], added: [Int], date: Int) -> Int? {
  latest_added = day_list.latest_by(added, date)
  latest_booked = day_list.latest_by(booked, date) else return latest_added
  if latest_added is some(day) { max(day, latest_booked) } else { latest_booked }
}

// Adds the latest of the offered days in the window until there are enough, or no more.
fn make_up_needs(edit days: List<Int>, window: Window, offered: [Int], when_due: [Int]) {
  for at in reverse 0..day_list.count_through(offered, window.last) {
    if days.size >= window.needs or offered[at] < window.first { return }
    if not day_list.has(when_due, offered[at]) { days.push(offered[at]) }
  }
}
