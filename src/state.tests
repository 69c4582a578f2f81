// These tests break each rule in `State.rules` on purpose. The routes never do, so nothing else
// would notice if a rule were weakened.
import ./career { Move }
import ./sky { Ingredient }

const today: Day = 100

fn State.move(edit self, person: Str, on: Day, take to: Text?) {
  @careers.put(person, @career(person).after(Move { on, to }))
}

fn State.declare(edit self, person: Str, name: Str, declared_on: Day) {
  @projects.put((person, name), Project { declared_on, summary: "a study" })
}

fn State.rename(edit self, name: Str, new_name: Str, declared_on: Day) {
  @projects.remove(("ann", name))
  @declare("ann", new_name, declared_on)
}

fn State.observe(edit self, id: Str, taken_on: Day) {
  @exposures.put(id, CatalogEntry {
    tile: "t1",
    exposure: Exposure { taken_on, public_on: 400, seconds: 30 },
  })
}

fn notice_of(action: Action, kind: Kind, id: Str, on: Day) -> Notice {
  Notice { on, action, item: Item { kind, tile: "t1", id }, reason: "found bad" }
}

fn State.withdraw(edit self, kind: Kind, id: Str, on: Day) {
  notice = notice_of(:withdrawn, kind, id, on)
  @withdrawals.put(notice.item.key(), Withdrawal { on, reason: notice.reason })
  @notices.put(@notices.size(), notice)
}

fn stack_of(tile: Str, id: Str, taken_on: Day) -> Stack {
  exposure = Exposure { taken_on, public_on: 400, seconds: 30 }
  Stack { tile, ingredients: Frozen.of([Ingredient { id, exposure }]) }
}

// Ann has had Kavli's only place since day 10, and has one project. Cy declared one before leaving
// on day 5, and one on that day. "s1" is withdrawn.
fn survey() -> State {
  var state = State {}
  state.institutions.put("kavli", Institution { places: 1 })
  state.move("ann", 10, "kavli")
  state.declare("ann", "lensing", 20)
  state.move("cy", 1, "kavli")
  state.move("cy", 5, none)
  state.declare("cy", "dwarfs", 4)
  state.declare("cy", "voids", 5)
  state.private_period = PrivatePeriod { days: 370 }
  state.observe("e1", 30)
  state.stacks.put("s1", stack_of("t1", "e1", 30))
  state.withdraw(:stack, "s1", 40)
  state
}

// Returns the name of the rule that the edit breaks, or "" if it breaks none.
fn broken_rule(user: Str, make_edit: fn(edit State)) -> Text {
  before = survey()
  role = if user == "admin" { admin_role } else { 0 }
  var after = copy before
  var tx = saved_state.fake_tx(user, Date.from_day_number(today).start_of_day(), role: role)
  make_edit(edit after)
  saved_state.run_rules(before, after, edit tx)
  if tx.broken_rule is some(rule) { "{rule.text()}" } else { "" }
}

test "only an administrator changes the survey's records" {
  user = each("admin", "ann")
  expected = if user == "admin" { "" } else { "only an administrator changes the survey's records" }
  expect broken_rule(user, state => state.institutions.put("mit", Institution { places: 1 }))
    == expected
  expect broken_rule(user, state => state.move("ann", 200, none)) == expected
  expect broken_rule(user, state => state.observe("e2", 30)) == expected
  expect broken_rule(user, state => state.stacks.put("s2", stack_of("t1", "e1", 30))) == expected
  expect broken_rule(user, state => state.withdraw(:exposure, "e1", today)) == expected
  expect broken_rule(user, state => state.spoiled.put("s1", ())) == expected
  expect broken_rule(user, state => state.notices.put(1, notice_of(:withdrawn, :stack, "s1", 40)))
    == expected
}

test "no institution has more members than places" {
  rule = "no institution has more members than places"
  expect broken_rule("admin", state => state.move("bo", 200, "kavli")) == rule
  expect broken_rule("admin", state => state.move("bo", 200, "nowhere")) == rule
  expect broken_rule("admin", state => state.institutions.remove("kavli")) == rule
  expect broken_rule("admin", state => state.institutions.put("kavli", Institution { places: 0 }))
    == rule
}

test "a place can change hands, or go with its member, in one change" {
  expect broken_rule("admin", state => {
    state.move("bo", 200, "kavli")
    state.move("ann", 200, none)
  }) == ""

  expect broken_rule("admin", state => {
    state.institutions.put("kavli", Institution { places: 0 })
    state.institutions.put("mit", Institution { places: 1 })
    state.move("ann", today, "mit")
  }) == ""
}

test "nobody is given a place on a day that has passed" {
  rule = "nobody is given a place on a day that has passed"
  expect broken_rule("admin", state => state.move("ann", 9, "kavli")) == rule
  expect broken_rule("admin", state => state.move("ann", 50, none)) == ""
  expect broken_rule("admin", state => {
    state.move("bo", today - 1, "kavli")
    state.move("bo", today, none)
  }) == rule
}

test "an astronomer changes only their own projects" {
  user = each("admin", "ann", "bo")
  expected = if user == "ann" { "" } else { "an astronomer changes only their own projects" }
  expect broken_rule(user, state => state.declare("ann", "quasars", today)) == expected
  expect broken_rule(user, state => state.rename("lensing", "shear", 20)) == expected
  expect broken_rule(user, state => {
    state.projects.put(("ann", "lensing"), Project { declared_on: 20, summary: "another study" })
  }) == expected
}

test "a member declares a project today, and it keeps that date for good" {
  rule = "a member declares a project today, and it keeps that date for good"
  expect broken_rule("ann", state => state.declare("ann", "quasars", today - 1)) == rule
  expect broken_rule("ann", state => state.declare("ann", "lensing", today)) == rule
  expect broken_rule("ann", state => state.projects.remove(("ann", "lensing"))) == rule
  expect broken_rule("bo", state => state.declare("bo", "quasars", today)) == rule
  expect broken_rule("ann", state => state.rename("lensing", "shear", each(19, today))) == rule
  expect broken_rule("ann", state => {
    state.rename("lensing", "shear", 20)
    state.declare("ann", "quasars", 20)
  }) == rule
}

test "the projects that someone left with stay as they are" {
  rule = "the projects that someone left with stay as they are"
  (name, declared_on, expected) = each(("dwarfs", 4, rule), ("voids", 5, ""))
  expect broken_rule("cy", state => {
    state.projects.put(("cy", name), Project { declared_on, summary: "a new idea" })
  }) == expected

  expect broken_rule("cy", state => {
    state.projects.remove(("cy", "dwarfs"))
    state.declare("cy", "quasars", 4)
  }) == rule
}

test "the catalog is only added to" {
  rule = "the catalog is only added to"
  expect broken_rule("admin", state => state.observe("e1", 29)) == rule
  expect broken_rule("admin", state => state.exposures.remove("e1")) == rule
  expect broken_rule("admin", state => state.stacks.remove("s1")) == rule
}

test "no account changes the private period" {
  user = each("admin", "ann", "")
  expect broken_rule(user, state => state.private_period = PrivatePeriod { days: 365 })
    == if user == "" { "" } else { "no account changes the private period" }
}

test "a new exposure gets the period on record" {
  expect broken_rule("admin", state => state.observe("e2", each(29, 31)))
    == "a new exposure gets the period on record"
}

test "a stack is made of its tile's registered exposures" {
  stack = each(stack_of("t2", "e1", 30), stack_of("t1", "e2", 30), stack_of("t1", "e1", 29))
  expect broken_rule("admin", state => state.stacks.put("s2", stack))
    == "a stack is made of its tile's registered exposures"
}

test "a withdrawal is dated today, and never edited" {
  rule = "a withdrawal is dated today, and never edited"
  expect broken_rule("admin", state => state.withdraw(:exposure, "e1", today - 1)) == rule
  expect broken_rule("admin", state => state.withdraw(:stack, "s1", today)) == rule
}

test "a notice is never changed or removed" {
  rule = "a notice is never changed or removed"
  expect broken_rule("admin", state => state.notices.remove(0)) == rule
  expect broken_rule(
    "admin",
    state => state.notices.put(0, notice_of(:withdrawn, :stack, "s1", 41)),
  ) == rule
}

test "each withdrawal or reinstatement has a notice" {
  rule = "each withdrawal or reinstatement has a notice"
  expect broken_rule("admin", state => {
    state.withdraw(:exposure, "e1", today)
    state.notices.remove(1)
  }) == rule

  (action, kind) = (each(Action.all), each(Kind.all))
  expect broken_rule("admin", state => {
    state.withdrawals.remove(("stack", "t1", "s1"))
    state.notices.put(1, notice_of(action, kind, "s1", today))
  }) == if action == :reinstated and kind == :stack { "" } else { rule }
}
