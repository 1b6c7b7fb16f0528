// Chooses the fewest days that give every window its visits.
//
// The windows are taken in order of their last days, and one that's short of visits gets the latest
// free days that it has. No window still to come ends sooner, so a later day is at least as useful
// to all of them as an earlier one.
import ./day_list
import ./window { Window }

// Returns a day list that avoids the day list `blocked`. Each window must have enough free days.
pub fn fewest_days(windows: [Window], blocked: [Int]) -> List<Int> {
  var by_deadline = copy windows
  by_deadline.sort_by_int(window => window.last)

  var chosen = List<Int>()
  for window in by_deadline { top_up(edit chosen, window, blocked) }
  chosen
}

// Adds the window's latest free days until it has enough. No day chosen so far is after the window.
//
// The new days may lie between chosen ones. Inserting each would take quadratic time, so the end of
// `chosen` moves to `tail` as the search passes it, and is put back afterward.
fn top_up(edit chosen: List<Int>, window: Window, blocked: [Int]) {
  var missing = window.needs - day_list.count_between(chosen, window.first, window.last)
  var tail = List<Int>()
  while missing > 0 {
    limit = if tail.last() is some(previous) { previous - 1 } else { window.last }
    day = day_list.latest_free(blocked, limit) else panic("the window has enough free days")
    if chosen.last() == day { _ = chosen.pop() } else { missing -= 1 }
    tail.push(day)
  }

  tail.reverse()
  chosen.append(tail)
}
