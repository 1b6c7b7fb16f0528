// Decides which items can be served, and how many of each one's visits have to be added.
import ./counting { free_within, is_ascending, within }
import ./day_list
import ./window { Window }

// An item whose window has fewer available days than the visits that it needs.
pub data Unserved { item: Size, available_days: Size }

// Each item's window twice: with what it needs of the booked visits, and of the added ones. An
// unserved item needs nothing of either.
pub data Needs { booked: List<Window>, added: List<Window>, unserved: List<Unserved> }

// An item uses booked visits first, since they're paid for and have no leeway to lose.
pub fn divide(windows: [Window], booked_days: [Int], closed_days: [Int]) -> Needs {
  proved require is_ascending(booked_days), is_ascending(closed_days)
  claim result.booked.size == windows.size and result.added.size == windows.size
  claim every item, window in windows {
    is_divided(window, result.booked[item], result.added[item], booked_days, closed_days)
  }

  claim lists_short_windows(result.unserved, windows, closed_days, windows.size)

  var needs = Needs { booked: [], added: [], unserved: [] }
  for item, window in windows {
    available = day_list.count_free(closed_days, window.first, window.last)
    can_serve = available >= window.needs
    if not can_serve {
      needs.unserved.push(Unserved { item, available_days: Size(available) })
    }

    total = if can_serve { window.needs } else { 0 }
    from_booked = min(total, day_list.count_between(booked_days, window.first, window.last))
    needs.booked.push(Window { ..window, needs: from_booked })
    needs.added.push(Window { ..window, needs: total - from_booked })
  }

  needs
}

pub spec fn is_divided(
  window: Window,
  booked: Window,
  added: Window,
  booked_days: [Int],
  closed_days: [Int],
) -> Bool {
  can_serve = free_within(closed_days, window.first, window.last) >= window.needs
  total = if can_serve { window.needs } else { 0 }
  booked.first == window.first
    and booked.last == window.last
    and added.first == window.first
    and added.last == window.last
    and booked.needs == min(total, within(booked_days, window.first, window.last))
    and added.needs == total - booked.needs
}

// The list names, once and in order, just those of the first `limit` windows that are too short.
pub spec fn lists_short_windows(
  unserved: [Unserved],
  windows: [Window],
  closed_days: [Int],
  limit: Int,
) -> Bool {
  limit <= windows.size
    and (every entry in unserved {
      entry.item < limit
        and entry.available_days
          == free_within(closed_days, windows[entry.item].first, windows[entry.item].last)
        and entry.available_days < windows[entry.item].needs
    })
    and (every item in 0..limit {
      free_within(closed_days, windows[item].first, windows[item].last) >= windows[item].needs
        or any entry in unserved { entry.item == item }
    })
    and every j in 0..unserved.size {
      every i in 0..j { unserved[i].item < unserved[j].item }
    }
}
