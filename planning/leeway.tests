const windows = [Window { first: 1, last: 9 }, Window { first: 3, last: 12 }]

fn on_day_6(members: [Size], taken: [Int]) -> Leeway {
  of(6, members, overlap(members, windows), Rounds(), taken)
}

test "a visit can slide as far as its members' windows overlap" {
  expect on_day_6([0, 1], [6]) == Leeway { earliest: 3, latest: 9 }
  expect on_day_6([1], [6]) == Leeway { earliest: 3, latest: 12 }
}

test "neither end is a day that's taken" {
  expect on_day_6([0, 1], [3, 4, 6, 7, 9]) == Leeway { earliest: 5, latest: 8 }
  expect on_day_6([0, 1], [3, 4, 5, 6, 7, 8, 9]) == Leeway { earliest: 6, latest: 6 }
}
