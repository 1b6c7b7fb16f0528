// Chooses the fewest days that give every window its visits.
//
// The windows are taken in order of their last days, and one that's short of visits gets the latest
// free days that it has. No window still to come ends sooner, so a later day is at least as useful
// to all of them as an earlier one.
import ./counting { are_disjoint, is_ascending }
import ./day_list
import ./window { Window }

// Returns a day list that avoids the day list `blocked`. Each window must have enough free days.
pub fn fewest_days(windows: [Window], blocked: [Int]) -> List<Int> {
  proved require is_ascending(blocked)
  claim is_ascending(result) and are_disjoint(result, blocked)

  var by_deadline = copy windows
  by_deadline.sort_by_int(window => window.last)

  var chosen = List<Int>()
  for at, window in by_deadline {
    invariant is_ascending(chosen) and are_disjoint(chosen, blocked)
    invariant every day in chosen { at > 0 and day <= by_deadline[at - 1].last }

    top_up(edit chosen, window, blocked)
  }

  chosen
}

// Adds the window's latest free days until it has enough. No day chosen so far is after the window.
//
// The new days may lie between chosen ones. Inserting each would take quadratic time, so the end of
// `chosen` moves to `tail` as the search passes it, and is put back afterward.
fn top_up(edit chosen: List<Int>, window: Window, blocked: [Int]) {
  proved require is_ascending(chosen), is_ascending(blocked), are_disjoint(chosen, blocked)
  proved require every day in chosen { day <= window.last }
  claim is_ascending(chosen) and are_disjoint(chosen, blocked)
  claim every day in chosen { day <= window.last }

  var missing = window.needs - day_list.count_between(chosen, window.first, window.last)
  var tail = List<Int>()

  // The search has passed every day from `passed` to the window's end.
  spec var passed = window.last + 1
  while missing > 0 {
    invariant passed == if tail.is_empty() { window.last + 1 } else { tail[tail.size - 1] }
    invariant is_ascending(chosen) and are_disjoint(chosen, blocked)
    invariant every day in chosen { day < passed }
    invariant every j in 0..tail.size {
      every i in 0..j { tail[j] < tail[i] }
    }

    invariant every day in tail { passed <= day <= window.last and not blocked.has(day) }

    limit = if tail.last() is some(previous) { previous - 1 } else { window.last }
    day = day_list.latest_free(blocked, limit) else panic("the window has enough free days")
    if chosen.last() == day { _ = chosen.pop() } else { missing -= 1 }
    tail.push(day)
    spec passed = day
  }

  tail.reverse()
  chosen.append(tail)
}
