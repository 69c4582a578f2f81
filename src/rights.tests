import ./career { Move }

// A member on days 10 to 19, and again on days 200 to 209.
fn rights(declared_on: Day?, today: Day) -> Rights {
  career = Career {}
    .after(Move { on: 10, to: "a" })
    .after(Move { on: 20, to: none })
    .after(Move { on: 200, to: "b" })
    .after(Move { on: 210, to: none })
  Rights(Applicant { career, declared_on }, today)
}

// Each exposure is private for 100 days.
fn exposure(taken_on: u16) -> Exposure {
  Exposure { taken_on, public_on: Int(taken_on) + 100, seconds: 30 }
}

fn opens(declared_on: Day?, taken_on: u16, today: Day) -> Day {
  rights(declared_on, today).exposure_opens(exposure(taken_on))
}

test "a member needs no project" { expect opens(none, 19, today: 19) == 19 }

test "a leaver keeps what was taken before they left, even before they joined" {
  expect opens(15, each(0, 19), today: 20) == 20
  expect opens(15, 20, today: 20) == 120
}

test "a leaver keeps nothing for a project that they hadn't declared" {
  expect opens(each(none, some(20)), 19, today: 25) == 119
  expect opens(19, 19, today: 25) == 25
}

test "an exposure is public from the day that its private period ends" {
  expect opens(none, 30, today: 129) == 130
  expect opens(none, 30, today: 131) == 131
}

test "a planned return opens an exposure early, and a second departure keeps it" {
  expect opens(15, 150, today: 160) == 200
  expect opens(15, 150, today: 210) == 210
  expect opens(none, 150, today: 210) == 250
}
