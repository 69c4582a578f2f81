import ./career { Move }

fn stay(from: Day, until: Day) -> Career {
  Career {}.after(Move { on: from, to: "a" }).after(Move { on: until, to: "b" })
}

test "a place can be handed over on the same day, but not a day early" {
  expect first_overfull_day([stay(20, 30), stay(10, 20)], "a", 1, 0) is none
  expect first_overfull_day([stay(19, 30), stay(10, 20)], "a", 1, 0) == 19
}

test "a clash is found however far off it is, but not once it's over" {
  careers = [stay(0, 2_000_001), stay(2_000_000, 2_000_002)]
  expect first_overfull_day(careers, "a", 1, 0) == 2_000_000
  expect first_overfull_day(careers, "a", 1, 2_000_001) is none
}

test "an institution with no places can have no members" {
  expect first_overfull_day([], "a", 0, 5) is none
  expect first_overfull_day([stay(0, 10)], "a", 0, 5) == 5
}
