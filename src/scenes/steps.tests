// Steps that the scenes share. A scene runs the real server on a simulated network, disk and clock,
// which starts on 2027-03-01.
import json
import time { Date }
import server/scenarios { Reply, TestClient, anonymous, as_user }
import /src/main

pub fn with_server(scene: fn()) { with_settings([], scene) }

pub fn with_settings(take settings: List<Text>, scene: fn()) {
  scenarios.run(
    main.main,
    settings: settings + ["ADMIN_NAME=admin", "ADMIN_PASSWORD=admin password"],
    scene,
  )
}

// The date that many days after a scene starts. A file either counts days or writes dates out, so
// that no day has two names in it.
pub fn date(number: Int) -> Text {
  "{Date { year: 2027, month: 3, day: 1 }.plus_days(number) else panic("it's near 2027")}"
}

pub fn expect_refusal(reply: Reply, status: Int, code: Str) {
  expect reply.status() == status and reply.text_at("error") == code
}

pub fn expect_bad_field(reply: Reply, field: Str) {
  expect reply.status() == 400 and reply.text_at("field") == field
}

// Anyone who calls the server, including an administrator.
pub data Person { id: Text, client: TestClient }

pub fn Person.get(self, path: Str) -> Reply { @client.get(path) }
pub fn Person.post(self, path: Str, body: Str) -> Reply { @client.post(path, body) }

pub fn Person.with_idempotency_key(self, key: Str) -> Person {
  Person { id: @id, client: @client.with_header("idempotency-key", key) }
}

// Someone who isn't signed in.
pub fn stranger() -> Person { Person { id: "", client: anonymous() } }

// Whoever has the token in this reply.
pub fn holder_of(login: Reply, name: Str = "holder") -> Person {
  Person { id: login.text_at("id"), client: as_user(name).with_login(login) }
}

fn enter(path: Str, name: Str) -> Person {
  holder_of(anonymous().post(path, "name={name}&password={name}+password", :form), name)
}

pub fn sign_up(name: Str) -> Person { enter("/join", name) }
pub fn log_in(name: Str) -> Person { enter("/login", name) }

pub fn change_password(caller: Person, old_password: Str, new_password: Str) -> Reply {
  body = json.object().put("old_password", old_password).put("new_password", new_password)
  caller.post("/password", body.finish())
}

// Signs up, and then sets the same password again. It's for the tests that find each route by
// themselves, which need to see a request that works.
pub fn sign_up_and_set_password(name: Str) -> Person {
  holder_of(change_password(sign_up(name), "{name} password", "{name} password"), name)
}

pub fn set_places(caller: Person, institution: Str, places: Int) -> Reply {
  caller.client.put("/institutions/{institution}", json.object().put("places", places).finish())
}

// One move's JSON. It's a departure if `to` is none. A field that has its default is left out.
pub fn move(person: Person, to: Str?, on: Str?, replace: Bool = false) -> Text {
  destination = if to is some(institution) { json.quote(institution) } else { "null" }
  var fields = "\"person\":\"{person.id}\",\"to\":{destination}"
  if on is some(date) { fields.add(",\"on\":\"{date}\"") }
  if replace { fields.add(`,"replace":true`) }
  "\{{fields}}"
}

pub fn post_moves(caller: Person, moves: [Text]) -> Reply {
  caller.post("/moves", "\{\"moves\":[{moves.join(",")}]}")
}

pub fn record(admin: Person, moves: [Text]) { expect post_moves(admin, moves).status() == 204 }

pub fn declare(person: Person, project: Str) -> Reply {
  body = json.object().put("name", project).put("summary", "A study of {project}").finish()
  person.post("/projects", body)
}

pub fn correct(person: Person, project: Str, body: Str) -> Reply {
  person.client.patch("/projects/{project}", body)
}

pub fn rename(person: Person, project: Str, new_name: Str) -> Reply {
  correct(person, project, json.object().put("name", new_name).finish())
}

// One exposure's JSON.
pub fn exposure(id: Str, taken_on: Str, seconds: Int, tile: Str = "t1") -> Text {
  json.object()
    .put("id", id)
    .put("tile", tile)
    .put("taken_on", taken_on)
    .put("seconds", seconds)
    .finish()
}

pub fn post_exposures(caller: Person, exposures: [Text]) -> Reply {
  caller.post("/exposures", "\{\"exposures\":[{exposures.join(",")}]}")
}

pub fn observe(admin: Person, exposures: [Text]) {
  expect post_exposures(admin, exposures).status() == 204
}

pub fn add_stack(caller: Person, id: Str, exposures: List<Text>, tile: Str = "t1") -> Reply {
  caller.post(
    "/stacks",
    json.object().put("id", id).put("tile", tile).put("exposures", exposures).finish(),
  )
}

fn batch(exposures: List<Text>, stacks: List<Text>, reason: Str) -> Text {
  json.object().put("exposures", exposures).put("stacks", stacks).put("reason", reason).finish()
}

pub fn withdraw(
  caller: Person,
  exposures: List<Text>,
  stacks: List<Text>,
  reason: Str = "found bad",
) -> Reply {
  caller.post("/withdrawals", batch(exposures, stacks, reason))
}

pub fn reinstate(
  caller: Person,
  exposures: List<Text>,
  stacks: List<Text>,
  reason: Str = "found good",
) -> Reply {
  caller.post("/reinstatements", batch(exposures, stacks, reason))
}

// Gives the scene the administrator, Ann and Bo. Ann has a place and two projects, and Bo has
// neither. The stack "a" is public, and "b" will be on day 355.
pub fn with_survey(scene: fn(Person, Person, Person)) {
  with_server(() => {
    (admin, ann, bo) = (log_in("admin"), sign_up("ann"), sign_up("bo"))
    expect set_places(admin, "kavli", 5).status() == 200
    record(admin, [move(ann, "kavli", none)])
    observe(admin, [exposure("e1", "2020-01-01", 30), exposure("e2", date(-10), 60)])
    expect add_stack(admin, "a", ["e1"]).status() == 204
    expect add_stack(admin, "b", ["e1", "e2"]).status() == 204
    for (name, summary) in [("lensnig", "Weak lensing"), ("dwarfs", "Faint galaxies")] {
      body = json.object().put("name", name).put("summary", summary).finish()
      expect ann.post("/projects", body).status() == 201
    }

    scene(admin, ann, bo)
  })
}

// The same, where the administrator has a place too, so that their own rights differ from Bo's.
pub fn with_admin_as_member(scene: fn(Person, Person, Person)) {
  with_survey((admin, ann, bo) => {
    record(admin, [move(admin, "kavli", none)])
    scene(admin, ann, bo)
  })
}

// Kavli and Leiden have one place each, and Ann has Kavli's.
pub fn with_two_places(scene: fn(Person, Person, Person)) {
  with_server(() => {
    (admin, ann, bo) = (log_in("admin"), sign_up("ann"), sign_up("bo"))
    for name in ["kavli", "leiden"] { expect set_places(admin, name, 1).status() == 200 }
    record(admin, [move(ann, "kavli", date(0))])
    scene(admin, ann, bo)
  })
}

pub const best_stack = "/tiles/t1/best-stack"

// The best stack for the project, and the better one if there is one.
pub fn offer(person: Person, project: Str? = none) -> Text {
  query: Text = if project is some(name) { "?project={name}" } else { "" }
  reply = person.get("{best_stack}{query}")
  best: Text = if reply.json_at("stack") == "null" { "nothing" } else { reply.text_at("stack.id") }
  if reply.json_at("better") == "null" { return best }
  "{best}, then {reply.text_at("better.id")} on {reply.text_at("better.opens_on")}"
}

// What someone with no rights is offered in `with_survey`.
pub const public_only = "a, then b on {date(355)}"
