// Correcting a project's name and summary.
import json
import random { Rng }
import tasks
import server/scenarios { Reply, day, kill, move_clock, start, write_file }
import /src/main
import ./steps {
  Person, correct, date, declare, expect_bad_field, expect_refusal, exposure, log_in, move, observe,
  offer, post_moves, public_only, record, rename, sign_up, stranger, with_survey,
}

with scenarios

// Cy has a place and two projects too.
fn with_projects(scene: fn(Person, Person, Person)) {
  with_survey((admin, ann, _) => {
    cy = sign_up("cy")
    record(admin, [move(cy, "kavli", none)])
    for name in ["lensnig", "quasars"] { expect declare(cy, name).status() == 201 }
    scene(admin, ann, cy)
  })
}

// One project's JSON.
fn project(name: Str, summary: Str, declared_on: Int = 0) -> Text {
  json.object()
    .put("name", name)
    .put("summary", summary)
    .put("declared_on", date(declared_on))
    .finish()
}

fn dwarfs() -> Text { project("dwarfs", "Faint galaxies") }

fn expect_list(person: Person, projects: [Text]) {
  expect person.get("/people/{person.id}/projects").json_at("items") == "[{projects.join(",")}]"
}

fn expect_unchanged(cy: Person) {
  expect_list(cy, ["lensnig", "quasars"].map(name => project(name, "A study of {name}")))
}

fn expect_corrected(reply: Reply, project: Str) {
  expect reply.status() == 200 and reply.body == project
}

// Ann mends her spelling on day 3.
fn mend_spelling(ann: Person) {
  move_clock(day * 3)
  expect_corrected(rename(ann, "lensnig", "lensing"), project("lensing", "Weak lensing"))
}

test "a renamed project keeps its summary and date, even after a restart" {
  with_projects((admin, ann, cy) => {
    mend_spelling(ann)
    if each(false, true) {
      kill()
      start([])
    }

    for viewer in [ann, admin] {
      expect_list(Person { ..viewer, id: ann.id }, [dwarfs(), project("lensing", "Weak lensing")])
    }

    expect_unchanged(cy)
  })
}

test "a summary is corrected alone or with the name, and sending both again changes nothing" {
  with_projects((_, ann, _) => {
    move_clock(day)
    expect_corrected(
      correct(ann, "lensnig", `{"summary":"Cosmic shear"}`),
      project("lensnig", "Cosmic shear"),
    )

    shear = project("shear", "Shear of clusters")
    for name in ["lensnig", "shear"] {
      expect_corrected(correct(ann, name, `{"name":"shear","summary":"Shear of clusters"}`), shear)
      expect_list(ann, [dwarfs(), shear])
    }
  })
}

test "someone who leaves after a renaming keeps their rights under the new name only" {
  with_projects((admin, ann, _) => {
    mend_spelling(ann)
    record(admin, [move(ann, none, each(date(4), date(5)))])
    move_clock(day * 3)
    expect offer(ann, "lensing") == "b"
    expect offer(ann, "lensnig") == public_only
  })
}

test "the old name is undeclared, and can be declared afresh" {
  with_projects((_, ann, _) => {
    mend_spelling(ann)
    move_clock(day)
    expect correct(ann, "lensnig", `{"summary":"New"}`).status() == 404
    afresh = project("lensnig", "A study of lensnig", 4)
    reply = declare(ann, "lensnig")
    expect reply.status() == 201 and reply.body == afresh
    expect_list(ann, [dwarfs(), project("lensing", "Weak lensing"), afresh])
  })
}

test "a correction that's refused changes nothing" {
  with_projects((_, ann, cy) => {
    taken = correct(ann, "lensnig", `{"name":"dwarfs","summary":"New"}`)
    expect_refusal(taken, 409, "already_declared")

    // A bad body is refused ahead of an undeclared project.
    for name in ["lensnig", "quasars", ".x"] {
      expect correct(ann, name, `{}`).status() == 400
      expect correct(ann, name, `{"name":"lensing","declared_on":"2020-01-01"}`).status() == 400
      for (body, field) in [
        (`{"name":".x"}`, "name"),
        (`{"name":null,"summary":"New"}`, "name"),
        (`{"name":"lensing","summary":" "}`, "summary"),
        (`{"name":"dwarfs","summary":null}`, "summary"),
      ] {
        expect_bad_field(correct(ann, name, body), field)
      }
    }

    for name in ["quasars", ".x"] { expect rename(ann, name, "dwarfs").status() == 404 }
    expect rename(stranger(), "lensnig", "lensing").status() == 401
    expect_list(ann, [dwarfs(), project("lensnig", "Weak lensing")])
    expect_unchanged(cy)
  })
}

test "a correction has the limits of a declaration" {
  with_projects((_, ann, _) => {
    for (field, most) in [("summary", 4000), ("name", 64)] {
      for (size, status) in [(0, 400), (most + 1, 400), (most, 200)] {
        body = json.object().put(field, "a".repeat(size)).finish()
        expect correct(ann, "lensnig", body).status() == status
      }
    }
  })
}

test "a new name may be a colleague's, or differ only in case" {
  with_projects((_, ann, cy) => {
    expect rename(ann, "lensnig", "quasars").status() == 200
    expect rename(ann, "dwarfs", "Dwarfs").status() == 200
    expect_list(ann, [project("Dwarfs", "Faint galaxies"), project("quasars", "Weak lensing")])
    expect_unchanged(cy)
  })
}

test "someone who has 1,000 projects can correct one" {
  set_time_limit(120s)
  with_projects((_, ann, _) => {
    for number in 0..998 { expect declare(ann, "p{number}").status() == 201 }
    expect rename(ann, "lensnig", "lensing").status() == 200
    list = ann.get("/people/{ann.id}/projects?limit=1000")
    expect list.int_at("items.size") == 1000 and list.json_at("next") == "null"
    expect_refusal(declare(ann, "lensnig"), 409, "too_many_projects")
  })
}

test "a leaver can't turn an old project into a new one, until they return" {
  with_projects((admin, ann, _) => {
    record(admin, [move(ann, none, date(1)), move(ann, "kavli", date(2))])
    move_clock(day)
    reply = correct(ann, "lensnig", `{"name":"voids","summary":"A new idea"}`)
    expect_refusal(reply, 403, "no_membership")
    expect_refusal(rename(ann, "lensnig", "dwarfs"), 409, "already_declared")
    expect rename(ann, "quasars", "voids").status() == 404
    expect_list(ann, [dwarfs(), project("lensnig", "Weak lensing")])
    expect offer(ann, "voids") == "a, then b on {date(2)}" and offer(ann, "lensnig") == "b"

    move_clock(day)
    expect rename(ann, "lensnig", "voids").status() == 200
  })
}

test "a leaver can't rewrite the summary of an old project, until they return" {
  with_survey((admin, ann, _) => {
    record(admin, [move(ann, none, date(2))])
    move_clock(day * 3)
    new_idea = `{"summary":"A wholly new idea"}`
    for body in [new_idea, `{"name":"dwarfs","summary":"New"}`] {
      expect_refusal(correct(ann, "dwarfs", body), 403, "no_membership")
    }

    taken = correct(ann, "dwarfs", `{"name":"lensnig","summary":"New"}`)
    expect_refusal(taken, 409, "already_declared")
    for body in [`{"name":"dwarfs","summary":"Faint galaxies"}`, `{"summary":"Faint galaxies"}`] {
      expect_corrected(correct(ann, "dwarfs", body), dwarfs())
    }

    expect_list(ann, [dwarfs(), project("lensnig", "Weak lensing")])
    expect offer(ann, "dwarfs") == "b"

    record(admin, [move(ann, "kavli", date(5))])
    expect_refusal(correct(ann, "dwarfs", new_idea), 403, "no_membership")
    move_clock(day * 2)
    expect_corrected(correct(ann, "dwarfs", new_idea), project("dwarfs", "A wholly new idea"))
  })
}

test "a leaver may correct a project that came too late to give rights" {
  with_projects((admin, ann, _) => {
    move_clock(day)
    expect declare(ann, "viods").status() == 201
    record(admin, [move(ann, none, none)])
    body = each(`{"summary":"Cosmic shear"}`, `{"name":"lensnig","summary":"Cosmic shear"}`)
    expect_refusal(correct(ann, "lensnig", body), 403, "no_membership")
    late = project("viods", "Cosmic voids", 1)
    expect_corrected(correct(ann, "viods", `{"summary":"Cosmic voids"}`), late)
    expect rename(ann, "viods", "voids").status() == 200
    expect offer(ann, "lensnig") == "b" and offer(ann, "voids") == public_only
  })
}

test "after a late departure, rights go by the name that the project has now" {
  with_projects((admin, ann, _) => {
    mend_spelling(ann)
    move_clock(day)
    expect rename(ann, "lensing", "viods").status() == 200
    expect rename(ann, "viods", "voids").status() == 200
    expect declare(ann, "lensnig").status() == 201
    move_clock(day)
    (left_on, kept) =
      each((date(0), "nothing"), (date(1), "voids"), (date(3), "voids"), (date(4), "voids"))

    record(admin, [move(ann, none, left_on, replace: true)])
    kill()
    start([])
    for name in ["lensnig", "lensing", "viods", "voids"] {
      expect offer(ann, name) == if name == kept { "b" } else { public_only }
    }

    // Once she has been back, the later project counts too.
    record(admin, [move(ann, "kavli", none), move(ann, none, date(6))])
    move_clock(day)
    for name in ["lensnig", "voids"] { expect offer(ann, name) == "b" }
    for name in ["lensing", "viods"] { expect offer(ann, name) == public_only }
  })
}

test "after a late departure, a name that's used again gives the later project no rights" {
  with_survey((admin, ann, _) => {
    mend_spelling(ann)
    move_clock(day)
    expect declare(ann, "lensnig").status() == 201
    record(admin, [move(ann, none, date(2))])
    if each(false, true) {
      kill()
      start([])
    }

    expect offer(ann, "lensing") == "b" and offer(ann, "lensnig") == public_only
  })
}

// The data that the last release to keep former names saved, after the steps of the test above.
const old_files: [(Str, [u8])] = embed "saved_with_renamings/"

test "former names count for nothing in data that an earlier release saved" {
  scenarios.run(main.main, autostart: false, () => {
    for (name, bytes) in old_files { write_file("data/{name}", bytes) }
    move_clock(day * 5)
    start([])
    ann = log_in("ann")
    expect offer(ann, "lensing") == "b" and offer(ann, "lensnig") == public_only
    afresh = project("lensnig", "A study of lensnig", 4)
    expect_list(ann, [dwarfs(), project("lensing", "Weak lensing"), afresh])

    // It has no private period on record.
    observe(log_in("admin"), [exposure("e3", date(0), 30)])
    expect ann.get("/exposures/e3").text_at("public_on") == date(365)
  })
}

test "a leaver gains nothing by giving a late project an old one's former name" {
  with_survey((admin, ann, _) => {
    mend_spelling(ann)
    move_clock(day)
    expect declare(ann, "voids").status() == 201
    record(admin, [move(ann, none, date(2))])
    reply = correct(ann, "voids", `{"name":"lensnig","summary":"Voids again"}`)
    expect_corrected(reply, project("lensnig", "Voids again", 4))
    expect offer(ann, "lensing") == "b" and offer(ann, "lensnig") == public_only
  })
}

test "a correction stands if a departure is entered later that day" {
  with_survey((admin, ann, _) => {
    move_clock(day * 3)
    shear = project("lensing", "Cosmic shear")
    expect_corrected(correct(ann, "lensnig", `{"name":"lensing","summary":"Cosmic shear"}`), shear)
    record(admin, [move(ann, none, none)])
    expect_list(ann, [dwarfs(), shear])
    expect offer(ann, "lensing") == "b" and offer(ann, "lensnig") == public_only
  })
}

const names: List<Text> = ["dwarfs", "lensing", "lensnig", "voids"]

// Sends a few declarations, renamings and new summaries, any of which may be refused.
fn try_changes(edit rng: Rng, ann: Person) {
  for _ in 0..4 {
    name = names[rng.below(names.size)]
    reply = match rng.below(4) {
      0 => declare(ann, name)
      1 => correct(ann, name, json.object().put("summary", "idea {rng.below(3)}").finish())
      else => rename(ann, name, names[rng.below(names.size)])
    }

    expect reply.status() is 200 | 201 | 403 | 404 | 409
  }
}

// The JSON of each project that the person's list dates before that day, by name.
fn listed_before(person: Person, on: Int) -> Map<Text, Text> {
  var found = Map<Text, Text>()
  list = person.get("/people/{person.id}/projects")
  for i in 0..list.int_at("items.size") {
    if list.text_at("items.{i}.declared_on") < date(on) {
      found[list.text_at("items.{i}.name")] = list.json_at("items.{i}")
    }
  }

  found
}

test "after any changes, a leaver's rights are those of their list, and stay so" (seed: u32) {
  set_time_limit(5m)
  with_survey((admin, ann, _) => {
    var rng = random.new(seed)
    for _ in 0..3 {
      move_clock(day)
      try_changes(edit rng, ann)
    }

    left = 1 + rng.below(3)
    kept = listed_before(ann, left)
    record(admin, [move(ann, none, date(left))])
    for _ in 0..2 {
      try_changes(edit rng, ann)
      move_clock(day)
    }

    expect listed_before(ann, left) == kept
    for name in names {
      expect offer(ann, name) == if kept.has(name) { "b" } else { public_only }
    }
  })
}

test "whatever fails, a correction is saved whole or not at all, and can be sent again" {
  with_projects((admin, ann, _) => {
    move_clock(day)
    sender = ann.with_idempotency_key("mend")
    (body, shear) = (`{"name":"shear","summary":"Cosmic shear"}`, project("shear", "Cosmic shear"))
    reply = simulate(() => correct(sender, "lensnig", body))

    is_saved = ann.get("/people/{ann.id}/projects").contains("shear")
    if reply.end is :status(200) { expect is_saved }
    expect_list(ann, [dwarfs(), if is_saved { shear } else { project("lensnig", "Weak lensing") }])
    expect_corrected(correct(sender, "lensnig", body), shear)
    record(admin, [move(ann, none, none)])
    expect offer(ann, "shear") == "b" and offer(ann, "lensnig") == public_only
  })
}

test "of the requests that race for one name, just one gets it" {
  with_projects((_, ann, _) => {
    replies = simulate(only: [], () => tasks.map_index(3, i => match i {
      0 => rename(ann, "dwarfs", "voids")
      1 => rename(ann, "lensnig", "voids")
      else => declare(ann, "voids")
    }))

    lensnig = project("lensnig", "Weak lensing")
    statuses = replies.map(reply => reply.status())
    if statuses == [200, 409, 409] {
      expect_list(ann, [lensnig, project("voids", "Faint galaxies")])
    } else if statuses == [409, 200, 409] {
      expect_list(ann, [dwarfs(), project("voids", "Weak lensing")])
    } else {
      expect statuses == [409, 409, 201]
      expect_list(ann, [dwarfs(), lensnig, project("voids", "A study of voids")])
    }
  })
}

test "a renaming that races with its member's departure neither earns nor loses anything" {
  with_projects((admin, ann, _) => {
    move_clock(day)
    statuses = simulate(only: [], () => tasks.map_index(2, i => match i {
      0 => rename(ann, "lensnig", "voids").status()
      else => post_moves(admin, [move(ann, none, none)]).status()
    }))

    is_saved = ann.get("/people/{ann.id}/projects").contains("voids")
    expect statuses == [if is_saved { 200 } else { 403 }, 204]
    (listed, other) = if is_saved { ("voids", "lensnig") } else { ("lensnig", "voids") }
    expect offer(ann, listed) == "b" and offer(ann, other) == public_only
  })
}
