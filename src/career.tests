// At "a" on days 10 to 19, at "b" on days 20 to 29, and back at "a" from day 50.
fn traveler() -> Career {
  Career {}
    .after(Move { on: 10, to: "a" })
    .after(Move { on: 20, to: "b" })
    .after(Move { on: 30, to: none })
    .after(Move { on: 50, to: "a" })
}

test "a move takes effect at the start of its day" {
  places = [9, 10, 19, 20, 29, 30, 50].map(day => traveler().institution_on(day) else "-")
  expect places.join("") == "-aabb-a"
}

test "a move replaces the later ones, and isn't recorded if it goes nowhere new" {
  expect traveler().after(Move { on: 20, to: "a" }).moves == [Move { on: 10, to: "a" }]
  expect traveler().after(Move { on: 10, to: none }).moves.is_empty()
}

test "the last and the next day as a member" {
  expect traveler().last_member_day(10) is none
  expect traveler().last_member_day(25) == 24
  expect traveler().last_member_day(50) == 29
  expect traveler().next_member_day(29) == 29
  expect traveler().next_member_day(30) == 50
  expect traveler().after(Move { on: 60, to: none }).next_member_day(60) is none
}
