import ./career { Move }
import ./sky { Ingredient }

// A member on days 10 to 19, and again on days 200 to 209.
fn rights(declared_on: Day?, today: Day) -> Rights {
  career = Career {}
    .after(Move { on: 10, to: "a" })
    .after(Move { on: 20, to: none })
    .after(Move { on: 200, to: "b" })
    .after(Move { on: 210, to: none })
  Rights(Applicant { career, declared_on }, today)
}

// Each exposure is private for 100 days.
fn exposure(taken_on: u16) -> Exposure {
  Exposure { taken_on, public_on: Int(taken_on) + 100, seconds: 30 }
}

fn opens(declared_on: Day?, taken_on: u16, today: Day) -> Day {
  rights(declared_on, today).exposure_opens(exposure(taken_on))
}

test "a member needs no project" { expect opens(none, 19, today: 19) == 19 }

test "a leaver keeps what was taken before they left, even before they joined" {
  expect opens(15, each(0, 19), today: 20) == 20
  expect opens(15, 20, today: 20) == 120
}

test "a leaver keeps nothing for a project that they hadn't declared" {
  expect opens(each(none, some(20)), 19, today: 25) == 119
  expect opens(19, 19, today: 25) == 25
}

test "an exposure is public from the day that its private period ends" {
  expect opens(none, 30, today: 129) == 130
  expect opens(none, 30, today: 131) == 131
}

test "a planned return opens an exposure early, and a second departure keeps it" {
  expect opens(15, 150, today: 160) == 200
  expect opens(15, 150, today: 210) == 210
  expect opens(none, 150, today: 210) == 250
}

test "an exposure that's dated after today opens on the first day as a member from then on" {
  expect opens(15, 19, today: 18) == 19
  expect opens(15, 20, today: 19) == 120
  expect opens(15, 150, today: 19) == 200
}

test "a stack that's dated after today also waits for what closes in the meantime" {
  stack = Stack {
    tile: "t1",
    ingredients: Frozen.of([
      Ingredient { id: "old", exposure: exposure(19) },
      Ingredient { id: "new", exposure: Exposure { taken_on: 20, public_on: 21, seconds: 30 } },
    ]),
  }

  expect rights(15, 19).stack_opens(stack) == 21
  expect rights(none, 19).stack_opens(stack) == 119
}
