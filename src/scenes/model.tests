// Compares the server with a slow model, which is written from the spec's words and shares no code
// with it. The model keeps a calendar of where everyone is on each day.
import json
import random { Rng }
import server/scenarios { Reply, day, kill, move_clock, start }
import ./steps {
  Person, add_stack, correct, date, declare, expect_bad_field, expect_refusal, exposure, log_in,
  move, observe, post_moves, reinstate, set_places, sign_up, with_settings, withdraw,
}

with scenarios

const private_days = 6
const step_count = 80
const calendar_days = step_count + 20  // further than any run can get or plan
const institutions: List<Text> = ["kavli", "leiden"]
const projects: List<Text> = ["lensing", "quasars"]
const tiles: List<Text> = ["t1", "t10"]  // One name begins with the other.

data Shot { tile: Text, taken: Int, seconds: Int }

data Notice { on: Int, withdraws: Bool, kind: Text, at: Int, reason: Text }

data Project { on: Int, summary: Text }

data Model {
  today: Int = 0,
  places: Map<Text, Int> = Map(),
  calendars: List<List<Text?>>,                 // by person and day
  declared: Map<(Int, Text), Project> = Map(),  // by person and project
  shots: List<Shot> = [],
  stacks: List<List<Int>> = [],
  notices: List<Notice> = [],  // What's withdrawn is worked out from these.
}

fn Model.first_short_day(self, institution: Str) -> Int? {
  paid_for = @places.get(institution) else 0
  for on in @today..calendar_days {
    if @calendars.count(calendar => calendar[on] == institution) > paid_for { return on }
  }

  none
}

fn Model.has_enough_places(self) -> Bool {
  institutions.all(name => @first_short_day(name) is none)
}

// The days on which the person is somewhere other than they were the day before.
fn Model.move_days(self, who: Int) -> List<Int> {
  var days = List<Int>()
  for on, place in @calendars[who] {
    if place != (if on == 0 { none } else { @calendars[who][on - 1] }) { days.push(on) }
  }

  days
}

fn Model.may_use(self, who: Int, project: Str, shot: Shot, on: Int) -> Bool {
  calendar = @calendars[who]
  if on - shot.taken >= private_days or calendar[on] is not none { return true }
  departure = (calendar[..on].find_last_where(place => place is not none) else return false) + 1
  listed = @declared.get((who, project)) else return false
  shot.taken < departure and listed.on < departure
}

fn Model.withdrawal(self, kind: Str, at: Int) -> Notice? {
  last = try @notices.last_where(notice => notice.kind == kind and notice.at == at)
  if last.withdraws { last } else { none }
}

fn Model.is_blocked(self, stack: Int) -> Bool {
  @withdrawal("stack", stack) is not none
    or @stacks[stack].any(shot => @withdrawal("exposure", shot) is not none)
}

fn Model.tile_of(self, kind: Str, at: Int) -> Text {
  @shots[if kind == "stack" { @stacks[at][0] } else { at }].tile
}

fn Model.depth(self, stack: Int) -> Int { @stacks[stack].sum(shot => @shots[shot].seconds) }

fn Model.deepest(self, who: Int, project: Str, tile: Str, on: Int) -> Int? {
  var found: Int? = none
  for at, shots in @stacks {
    if @shots[shots[0]].tile != tile or @is_blocked(at) { continue }
    if not shots.all(shot => @may_use(who, project, @shots[shot], on)) { continue }
    if found is some(other) and @depth(other) >= @depth(at) { continue }
    found = at
  }

  found
}

fn shot_id(at: Int) -> Text { "e{at.zero_pad(3)}" }
fn stack_id(at: Int) -> Text { "s{at.zero_pad(3)}" }

fn id_of(kind: Str, at: Int) -> Text {
  if kind == "stack" { stack_id(at) } else { shot_id(at) }
}

// Lives through the days ahead, until a deeper stack is available.
fn Model.answer(self, who: Int, project: Str, tile: Str) -> (Text, Text) {
  best = @deepest(who, project, tile, @today)
  depth = best.map(at => @depth(at)) else 0
  now: Text =
    best.map(at => json.object().put("id", stack_id(at)).put("seconds", depth).finish()) else "null"
  for on in @today..calendar_days {
    if @deepest(who, project, tile, on) is some(at) and @depth(at) > depth {
      better = json.object().put("id", stack_id(at)).put("seconds", @depth(at))
      return (now, better.put("opens_on", date(on)).finish())
    }
  }

  (now, "null")
}

// Expects a change to be made if it leaves enough places, and otherwise to be told where it
// doesn't.
fn settle(edit model: Model, take after: Model, reply: Reply, status_if_made: Int) {
  if after.has_enough_places() {
    expect reply.status() == status_if_made
    model = after
  } else {
    expect_refusal(reply, 409, "no_place")
    expect after.first_short_day(reply.text_at("institution")).map(on => date(on))
      == reply.text_at("on")
  }
}

// Sends one or two moves together. Some are backdated, clash with a recorded move, or go nowhere.
fn try_moves(edit model: Model, edit rng: Rng, admin: Person, people: [Person]) {
  var after = copy model, moves = List<Text>(), refusals = List<(Int, Text)>()
  for _ in 0..1 + rng.below(2) {
    (who, near) = (rng.below(people.size), max(model.today + rng.below(5) - 1, 0))
    on = if rng.below(6) == 0 { rng.below(model.today + 1) } else { near }
    to: Text? = institutions.get(rng.below(3))
    sent_on: Text? = if on == model.today and rng.below(2) == 0 { none } else { date(on) }
    replaces = rng.below(2) == 0
    moves.push(move(people[who], to, sent_on, replace: replaces))
    if on < model.today and to is not none { refusals.push((400, "bad_request")) }
    days = after.move_days(who)
    stays = to == if on == 0 { none } else { after.calendars[who][on - 1] }
    if stays and on != model.today and not days.has(on) { refusals.push((409, "no_change")) }
    clashes = days.any(other => other >= on)
    if clashes and not replaces { refusals.push((409, "later_move")) }
    if not clashes and after.calendars[who][on] == to { refusals.push((409, "no_change")) }
    for later in on..calendar_days { after.calendars[who][later] = to }
  }

  reply = post_moves(admin, moves)
  (status, code) = refusals.first() else return settle(edit model, after, reply, 204)
  expect_refusal(reply, status, code)
}

fn try_places(edit model: Model, admin: Person, name: Str, places: Int) {
  var after = copy model
  after.places[name] = places
  settle(edit model, after, set_places(admin, name, places), 200)
}

fn try_declaring(edit model: Model, people: [Person], who: Int, project: Str) {
  is_member = model.calendars[who][model.today] is not none
  expected = if not is_member {
    403
  } else if model.declared.has((who, project)) {
    409
  } else {
    201
  }

  expect declare(people[who], project).status() == expected
  if expected == 201 {
    model.declared[(who, project)] = Project { on: model.today, summary: "A study of {project}" }
  }
}

fn project_json(name: Str, project: Project) -> Text {
  json.object()
    .put("name", name)
    .put("summary", project.summary)
    .put("declared_on", date(project.on))
    .finish()
}

// Sends a name, a summary, both or neither.
fn try_correcting(edit model: Model, edit rng: Rng, people: [Person]) {
  (who, name) = (rng.below(people.size), projects[rng.below(2)])
  sent_name: Text? = projects.get(rng.below(5) / 2)
  summary: Text? = if rng.below(2) == 0 { "summary {rng.below(3)}" } else { none }
  var body = json.object()
  if sent_name is some(text) { body = body.put("name", text) }
  if summary is some(text) { body = body.put("summary", text) }
  reply = correct(people[who], name, body.finish())

  (new_name, calendar) = (sent_name else name, model.calendars[who])
  was = model.declared.get((who, name))
  if sent_name is none and summary is none {
    expect reply.status() == 400
  } else if was is some(project) {
    keeps_as_leaver = calendar[model.today] is none
      and calendar[project.on..model.today].any(place => place is not none)
    corrected = Project { on: project.on, summary: summary else project.summary }
    if new_name != name and model.declared.has((who, new_name)) {
      expect_refusal(reply, 409, "already_declared")
    } else if keeps_as_leaver and (new_name != name or corrected != project) {
      expect_refusal(reply, 403, "no_membership")
    } else {
      expect reply.status() == 200 and reply.body == project_json(new_name, corrected)
      _ = model.declared.swap_remove((who, name))
      model.declared[(who, new_name)] = corrected
    }
  } else {
    expect reply.status() == 404
  }
}

// Adds an exposure, and a stack of it and some of its tile's others.
fn add_data(edit model: Model, edit rng: Rng, admin: Person) {
  tile = tiles[rng.below(2)]
  shot = Shot { tile, taken: model.today - rng.below(4), seconds: 1 + rng.below(3) }
  observe(admin, [exposure(shot_id(model.shots.size), date(shot.taken), shot.seconds, tile)])
  var shots: List<Int> = [model.shots.size]
  for at, other in model.shots {
    if other.tile == tile and rng.below(4) > 0 { shots.push(at) }
  }

  rng.shuffle(edit shots)
  model.shots.push(shot)
  id = stack_id(model.stacks.size)
  if shots.find_where(at => model.withdrawal("exposure", at) is not none) is some(bad) {
    expect_bad_field(add_stack(admin, id, shots.map(at => shot_id(at)), tile), "exposures[{bad}]")
    shots.retain(at => model.withdrawal("exposure", at) is none)
  }

  expect add_stack(admin, id, shots.map(at => shot_id(at)), tile).status() == 204
  model.stacks.push(shots)
}

// Draws up to two numbers. Most suit the request, but some are unknown, repeated or change nothing.
fn pick_ids(model: Model, edit rng: Rng, kind: Str, withdraws: Bool) -> List<Int> {
  all = List.filled_by(model.shots.size, at => at)
  var suited = all.filter(at => (model.withdrawal(kind, at) is none) == withdraws)
  rng.shuffle(edit suited)
  suited.truncate(rng.below(3))
  if rng.below(8) == 0 {
    suited.insert(rng.below(suited.size + 1), rng.below(all.size + 1))
  }

  suited
}

// Sends a withdrawal or a reinstatement. There are as many stacks as exposures.
fn try_withdrawing(edit model: Model, edit rng: Rng, admin: Person) {
  (withdraws, reason) = (rng.below(2) == 0, "reason {model.notices.size}")
  shots = pick_ids(model, edit rng, "exposure", withdraws)
  stacks = pick_ids(model, edit rng, "stack", withdraws)
  var after = copy model, bad = List<Text>(), unchanged = List<Text>()
  for (kind, numbers) in [("exposure", shots), ("stack", stacks)] {
    for i, at in numbers {
      if at == model.shots.size or numbers[..i].has(at) { bad.push("{kind}s[{i}]") }
      if (model.withdrawal(kind, at) is none) != withdraws { unchanged.push("{kind}s[{i}]") }
      after.notices.push(Notice { on: model.today, withdraws, kind, at, reason })
    }
  }

  (shot_ids, stack_ids) = (shots.map(at => shot_id(at)), stacks.map(at => stack_id(at)))
  reply = if withdraws {
    withdraw(admin, shot_ids, stack_ids, reason)
  } else {
    reinstate(admin, shot_ids, stack_ids, reason)
  }

  if shots.is_empty() and stacks.is_empty() {
    expect reply.status() == 400
  } else if bad.first() is some(field) {
    expect_bad_field(reply, field)
  } else if unchanged.first() is some(field) {
    expect reply.status() == 409 and reply.text_at("field") == field
  } else {
    var turned = List<Text>()
    for at in 0..model.stacks.size {
      if model.is_blocked(at) == after.is_blocked(at) { continue }
      tile = model.tile_of("stack", at)
      turned.push(json.object().put("id", stack_id(at)).put("tile", tile).finish())
    }

    expect reply.status() == 200 and reply.json_at("stacks") == "[{turned.join(",")}]"
    model = after
  }
}

// Someone's rights, as they ask about them or as an archive does. `project` is "" if none is named.
data Asker { who: Int, project: Text, caller: Person, query: Text }

fn pick_asker(edit rng: Rng, admin: Person, who: Int, person: Person) -> Asker {
  project: Text = projects.get(rng.below(5) / 2) else ""
  is_archive = rng.below(2) == 0
  var fields = List<Text>()
  if project != "" { fields.push("project={project}") }

  // Person 0 is the administrator, who has to name even themselves.
  if is_archive or who == 0 { fields.push("person={person.id}") }
  Asker { who, project, caller: if is_archive { admin } else { person }, query: fields.join("&") }
}

fn Asker.get(self, path: Str) -> Reply { @caller.get("{path}?{@query}") }

fn compare_best_stack(model: Model, asker: Asker, tile: Str) {
  reply = asker.get("/tiles/{tile}/best-stack")
  expect reply.text_at("today") == date(model.today)
  expect (reply.json_at("stack"), reply.json_at("better"))
    == model.answer(asker.who, asker.project, tile)
}

// Compares the fields under `prefix` with the first day on which the exposure or stack may be used.
fn compare_opening(model: Model, asker: Asker, kind: Str, at: Int, reply: Reply, prefix: Str) {
  expect reply.text_at("{prefix}id") == id_of(kind, at)
  expect reply.text_at("{prefix}tile") == model.tile_of(kind, at)
  own = model.withdrawal(kind, at).map(notice => {
    json.object().put("on", date(notice.on)).put("reason", notice.reason).finish()
  })

  expect reply.json_at("{prefix}withdrawn") == (own else "null")
  if own is not none or (kind == "stack" and model.is_blocked(at)) {
    expect reply.json_at("{prefix}available") == "false"
    expect reply.json_at("{prefix}opens_on") == "null"
    return
  }

  shots: List<Int> = if kind == "stack" { model.stacks[at] } else { [at] }
  var on = model.today
  while not shots.all(shot => model.may_use(asker.who, asker.project, model.shots[shot], on)) {
    on += 1
  }

  expect reply.json_at("{prefix}available") == "{on == model.today}"
  expect reply.json_at("{prefix}opens_on")
    == if on == model.today { "null" } else { json.quote(date(on)) }
}

fn compare_exposure(model: Model, asker: Asker, at: Int, reply: Reply, prefix: Str) {
  expect reply.text_at("{prefix}public_on") == date(model.shots[at].taken + private_days)
  compare_opening(model, asker, "exposure", at, reply, prefix)
}

fn compare_stack(model: Model, asker: Asker, at: Int, reply: Reply, prefix: Str) {
  expect reply.int_at("{prefix}seconds") == model.depth(at)
  expect reply.json_at("{prefix}blocked") == "{model.is_blocked(at)}"
  compare_opening(model, asker, "stack", at, reply, prefix)
}

// Asks about a stack, its first exposure, and all of its tile's exposures and stacks.
fn compare_catalog(model: Model, asker: Asker, stack: Int) {
  (shots, shown) = (model.stacks[stack], asker.get("/stacks/{stack_id(stack)}"))
  compare_stack(model, asker, stack, shown, "")
  for i, at in shots { compare_exposure(model, asker, at, shown, "exposures.{i}.") }
  compare_exposure(model, asker, shots[0], asker.get("/exposures/{shot_id(shots[0])}"), "")

  // Each exposure was added with a stack of the same tile and number.
  tile = model.shots[shots[0]].tile
  (exposures, stacks) = (asker.get("/tiles/{tile}/exposures"), asker.get("/tiles/{tile}/stacks"))
  var count = 0
  for at, shot in model.shots {
    if shot.tile != tile { continue }
    compare_exposure(model, asker, at, exposures, "items.{count}.")
    compare_stack(model, asker, at, stacks, "items.{count}.")
    count += 1
  }

  expect exposures.int_at("items.size") == count and stacks.int_at("items.size") == count
}

fn compare_notices(model: Model, viewer: Person) {
  expected = model.notices.map(notice => {
    json.object()
      .put("on", date(notice.on))
      .put("action", if notice.withdraws { "withdrawn" } else { "reinstated" })
      .put("kind", notice.kind)
      .put("id", id_of(notice.kind, notice.at))
      .put("tile", model.tile_of(notice.kind, notice.at))
      .put("reason", notice.reason)
      .finish()
  })

  expect viewer.get("/notices?limit=1000").json_at("items") == "[{expected.join(",")}]"
}

fn compare_moves(model: Model, asker: Asker, person: Person) {
  (calendar, days) = (model.calendars[asker.who], model.move_days(asker.who))
  shown = asker.caller.get("/people/{person.id}")
  expect shown.json_at("institution") == json.encode(calendar[model.today])
  expect shown.int_at("moves.size") == days.size
  for i, on in days {
    expect shown.text_at("moves.{i}.on") == date(on)
    expect shown.json_at("moves.{i}.to") == json.encode(calendar[on])
  }
}

fn compare_projects(model: Model, asker: Asker, person: Person) {
  expected = projects.filter_map(name => {
    model.declared.get((asker.who, name)).map(project => project_json(name, project))
  })

  expect asker.caller.get("/people/{person.id}/projects").json_at("items")
    == "[{expected.join(",")}]"
}

test "the server agrees with a calendar" (seed: u32) {
  set_time_limit(5m)
  with_settings(["PRIVATE_DAYS={private_days}"], () => {
    // The administrator has a career too, which mustn't affect what they're told about others.
    var people = [log_in("admin"), sign_up("ann"), sign_up("bo"), sign_up("cy")]
    var admin = people[0]
    var rng = random.new(seed)
    var model = Model {
      calendars: List.filled(people.size, List<Text?>.filled(calendar_days, none)),
    }

    // Withdrawals block so many stacks that some runs do without, to have more to choose among.
    has_withdrawals = seed % 3 != 2
    for name in institutions { try_places(edit model, admin, name, 1) }
    for step in 0..step_count {
      match rng.below(12) {
        0..=3 => try_moves(edit model, edit rng, admin, people)
        4 => try_places(edit model, admin, institutions[rng.below(2)], rng.below(3))
        5 | 6 => try_declaring(edit model, people, rng.below(people.size), projects[rng.below(2)])
        7 | 8 => add_data(edit model, edit rng, admin)
        else => {
          move_clock(day)
          model.today += 1

          // A token lasts 30 days, and a run may be longer.
          if model.today % 20 == 0 {
            people = [log_in("admin"), log_in("ann"), log_in("bo"), log_in("cy")]
            admin = people[0]
          }
        }
      }

      if has_withdrawals and rng.below(4) == 0 { try_withdrawing(edit model, edit rng, admin) }
      for _ in 0..2 { try_correcting(edit model, edit rng, people) }
      if step == step_count / 2 {
        kill()
        start([])
      }

      for who, person in people {
        asker = pick_asker(edit rng, admin, who, person)
        for tile in tiles { compare_best_stack(model, asker, tile) }

        // The other routes are compared for one person at each step.
        if who != step % people.size { continue }
        compare_moves(model, asker, person)
        compare_projects(model, asker, person)
        if not model.stacks.is_empty() {
          compare_catalog(model, asker, rng.below(model.stacks.size))
        }
      }
    }

    compare_notices(model, people[1])
  })
}
