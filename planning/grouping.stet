// Decides which items are served on which days.
import ./counting { is_ascending }
import ./day_list
import ./window { Window }

// Returns, for each day in the day list, the positions of the windows that it serves. Each window
// must have as many of the days as it needs.
//
// A window with days to spare takes the latest. Those are the furthest from its start, so it holds
// them back the least when they slide earlier.
pub fn members_by_day(windows: [Window], days: [Int]) -> List<List<Size>> {
  proved require is_ascending(days)

  var members = List.filled(days.size, List<Size>())
  for item, window in windows {
    end = day_list.count_through(days, window.last)
    for at in end - window.needs..end { members[at].push(item) }
  }

  members
}
