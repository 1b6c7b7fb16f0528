// Works out how far a visit can slide.
import ./counting { is_ascending }
import ./day_list
import ./intervals { Rounds, could_move, is_sound }
import ./runs
import ./window { Span, Window }

// The first and last days on which a visit could serve the same items. Both ends are days that it
// can really have, but a day between them may be unavailable or have another visit.
pub data Leeway { earliest: Int, latest: Int }

pub spec fn suits_all(day: Int, members: [Size], windows: [Window]) -> Bool {
  every item in members {
    item < windows.size and windows[item].first <= day <= windows[item].last
  }
}

// Whether the members' visit on `day` could be on `other` instead.
pub spec fn suits_move(
  day: Int,
  other: Int,
  members: [Size],
  windows: [Window],
  rounds: Rounds,
) -> Bool {
  suits_all(other, members, windows) and every item in members {
    rounds.get(item) is not some(round) or could_move(round, day, other)
  }
}

// Whether the leeway's ends are the first and last of `day` and the free days that suit the
// members.
pub spec fn is_exact(
  leeway: Leeway,
  day: Int,
  members: [Size],
  windows: [Window],
  rounds: Rounds,
  taken: [Int],
) -> Bool {
  leeway.earliest <= day <= leeway.latest
    and (leeway.earliest == day or not taken.has(leeway.earliest))
    and (leeway.latest == day or not taken.has(leeway.latest))
    and every other: Int {
      if other == day or not taken.has(other) {
        suits_move(day, other, members, windows, rounds)
          == (leeway.earliest <= other <= leeway.latest)
      }
    }
}

pub spec fn is_overlap(shared: Span, members: [Size], windows: [Window]) -> Bool {
  every day: Int {
    (shared.first <= day <= shared.last) == suits_all(day, members, windows)
  }
}

// The days that are inside all the windows at the positions in `members`.
pub fn overlap(members: [Size], windows: [Window]) -> Span {
  proved require every item in members { item < windows.size }
  claim is_overlap(result, members, windows)

  var first = Int.min_value(), last = Int.max_value()
  for item in members {
    first = max(first, windows[item].first)
    last = min(last, windows[item].last)
  }

  Span { first, last }
}

// The leeway of a visit on `day` that serves `members`, whose windows overlap in `shared`. The day
// list `taken` has the unavailable days and those of all the visits.
pub fn of(day: Int, members: [Size], shared: Span, rounds: Rounds, taken: [Int]) -> Leeway {
  proved require is_ascending(taken), shared.first <= day <= shared.last
  proved require every item in members {
    rounds.get(item) is not some(round) or (is_sound(round) and round.days.has(day))
  }

  claim every windows: List<Window> {
    if is_overlap(shared, members, windows) {
      is_exact(result, day, members, windows, rounds, taken)
    }
  }

  var first = shared.first, last = shared.last
  for at, item in members {
    invariant first <= day <= last
    invariant every other: Int {
      (first <= other <= last)
        == (shared.first <= other <= shared.last and every done in members[..at] {
          rounds.get(done) is not some(round) or could_move(round, day, other)
        })
    }

    round = rounds.get(item) else continue
    room = round.room(day)
    prove could_move(round, day, day) by {
      runs.more_days_keep_it(round.days, round.days.filter(own => own != day) + [day], round.window)
    }

    first = max(first, room.first)
    last = min(last, room.last)
  }

  // If no day on one side is free, the visit's own day is the limit there. It's often the last
  // that suits the members, which saves a search.
  Leeway {
    earliest: min(day, day_list.earliest_free(taken, first) else day),
    latest: if last == day { day } else { max(day, day_list.latest_free(taken, last) else day) },
  }
}
