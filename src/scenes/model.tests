// Compares the server with a slow model, which is written from the spec's words and shares no code
// with it. The model keeps a calendar of where everyone is on each day.
import json
import random { Rng }
import time { Date }
import server/scenarios { TestClient, day, kill, move_clock, start }
import ./steps {
  Person, add_stack, declare, exposure, log_in_as_admin, move, observe, post_moves, set_places,
  sign_up, with_settings,
}

with scenarios

const private_days = 6
const step_count = 80
const calendar_days = step_count + 20  // further than any run can get or plan
const institutions: List<Text> = ["kavli", "leiden"]
const projects: List<Text> = ["lensing", "quasars"]

data Shot { taken: Int, seconds: Int }

data Model {
  today: Int = 0,
  places: Map<Text, Int> = Map(),
  calendars: List<List<Text?>>,             // by person and day
  declared: Map<(Int, Text), Int> = Map(),  // by person and project
  shots: List<Shot> = [],
  stacks: List<List<Int>> = [],
}

fn date(number: Int) -> Text {
  "{Date { year: 2027, month: 3, day: 1 }.plus_days(number) else panic("it's near 2027")}"
}

fn Model.has_enough_places(self) -> Bool {
  for on in @today..calendar_days {
    for name, paid_for in @places {
      if @calendars.count(calendar => calendar[on] == name) > paid_for { return false }
    }
  }

  true
}

fn Model.may_use(self, who: Int, project: Str, shot: Shot, on: Int) -> Bool {
  calendar = @calendars[who]
  if on - shot.taken >= private_days or calendar[on] is not none { return true }
  departure = (calendar[..on].find_last_where(place => place is not none) else return false) + 1
  shot.taken < departure and @declared.get((who, project)) is some(when) and when < departure
}

fn Model.depth(self, stack: Int) -> Int { @stacks[stack].sum(shot => @shots[shot].seconds) }

fn Model.deepest(self, who: Int, project: Str, on: Int) -> Int? {
  var found: Int? = none
  for at, shots in @stacks {
    if not shots.all(shot => @may_use(who, project, @shots[shot], on)) { continue }
    if found is some(other) and @depth(other) >= @depth(at) { continue }
    found = at
  }

  found
}

fn stack_id(at: Int) -> Text { "s{at.zero_pad(3)}" }

// Lives through the days ahead, until a deeper stack is available.
fn Model.answer(self, who: Int, project: Str) -> (Text, Text) {
  best = @deepest(who, project, @today)
  depth = best.map(at => @depth(at)) else 0
  now: Text =
    best.map(at => json.object().put("id", stack_id(at)).put("seconds", depth).finish()) else "null"
  for on in @today..calendar_days {
    if @deepest(who, project, on) is some(at) and @depth(at) > depth {
      better = json.object().put("id", stack_id(at)).put("seconds", @depth(at))
      return (now, better.put("opens_on", date(on)).finish())
    }
  }

  (now, "null")
}

// Sends one or two moves together, some of them backdated.
fn try_moves(edit model: Model, edit rng: Rng, admin: TestClient, people: [Person]) {
  var after = copy model, moves = List<Text>(), is_backdated_arrival = false
  for _ in 0..1 + rng.below(2) {
    (who, on) = (rng.below(people.size), max(model.today + rng.below(5) - 1, 0))
    to: Text? = institutions.get(rng.below(3))
    moves.push(move(people[who], to, date(on), replace: true))
    for later in on..calendar_days { after.calendars[who][later] = to }
    if on < model.today and to is not none { is_backdated_arrival = true }
  }

  expected = if is_backdated_arrival { 400 } else if after.has_enough_places() { 204 } else { 409 }
  expect post_moves(admin, moves).status() == expected
  if expected == 204 { model = after }
}

fn try_places(edit model: Model, admin: TestClient, name: Str, places: Int) {
  var after = copy model
  after.places[name] = places
  expect set_places(admin, name, places).status()
    == if after.has_enough_places() { 200 } else { 409 }
  if after.has_enough_places() { model = after }
}

fn try_declaring(edit model: Model, people: [Person], who: Int, project: Str) {
  is_member = model.calendars[who][model.today] is not none
  expected = if not is_member {
    403
  } else if model.declared.has((who, project)) {
    409
  } else {
    201
  }

  expect declare(people[who], project).status() == expected
  if expected == 201 { model.declared[(who, project)] = model.today }
}

// Adds an exposure, and a stack of it and some of the others.
fn add_data(edit model: Model, edit rng: Rng, admin: TestClient) {
  shot = Shot { taken: model.today - rng.below(4), seconds: 1 + rng.below(3) }
  observe(admin, [exposure("e{model.shots.size}", date(shot.taken), shot.seconds)])
  var shots: List<Int> = [model.shots.size]
  for at in 0..model.shots.size {
    if rng.below(4) > 0 { shots.push(at) }
  }

  rng.shuffle(edit shots)
  model.shots.push(shot)
  expect add_stack(admin, stack_id(model.stacks.size), shots.map(at => "e{at}")).status() == 204
  model.stacks.push(shots)
}

test "the server agrees with a calendar" (seed: u32) {
  set_time_limit(5m)
  with_settings(["PRIVATE_DAYS={private_days}"], () => {
    (admin, people) = (log_in_as_admin(), ["ann", "bo", "cy"].map(name => sign_up(name)))
    var rng = random.new(seed)
    var model = Model {
      calendars: List.filled(people.size, List<Text?>.filled(calendar_days, none)),
    }

    for name in institutions { try_places(edit model, admin, name, 1) }
    for step in 0..step_count {
      match rng.below(12) {
        0..=3 => try_moves(edit model, edit rng, admin, people)
        4 => try_places(edit model, admin, institutions[rng.below(2)], rng.below(3))
        5 | 6 => try_declaring(edit model, people, rng.below(people.size), projects[rng.below(2)])
        7 | 8 => add_data(edit model, edit rng, admin)
        else => {
          move_clock(day)
          model.today += 1
        }
      }

      if step == step_count / 2 {
        kill()
        start([])
      }

      for who, person in people {
        project = projects[rng.below(2)]
        reply = person.client.get("/tiles/t1/best-stack?project={project}")
        expect (reply.json_at("stack"), reply.json_at("better")) == model.answer(who, project)
      }
    }
  })
}
