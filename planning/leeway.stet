// Works out how far a visit can slide.
import ./counting { is_ascending }
import ./day_list
import ./window { Window }

// The first and last days on which a visit could serve the same items. Both ends are days that it
// can really have, but a day between them may be unavailable or have another visit.
pub data Leeway { earliest: Int, latest: Int }

// The leeway of a visit on `day` that serves the windows at the positions in `members`. The day
// list `taken` has the unavailable days and those of all the visits.
pub fn of(day: Int, members: [Size], windows: [Window], taken: [Int]) -> Leeway {
  proved require is_ascending(taken)

  var first = Int.min_value(), last = Int.max_value()
  for item in members {
    first = max(first, windows[item].first)
    last = min(last, windows[item].last)
  }

  // If no day on one side is free, the visit's own day is the limit there.
  Leeway {
    earliest: min(day, day_list.earliest_free(taken, first) else day),
    latest: max(day, day_list.latest_free(taken, last) else day),
  }
}
