// Declaring and listing projects.
import json
import tasks
import server/scenarios { day, move_clock }
import ./steps {
  Person, declare, expect_refusal, exposure, log_in, move, observe, post_moves, record, set_places,
  sign_up, with_server, with_survey,
}

with scenarios

// Ann and Bo are members, and Ann leaves on March 3.
fn with_members(scene: fn(Person, Person, Person)) {
  with_server(() => {
    (admin, ann, bo) = (log_in("admin"), sign_up("ann"), sign_up("bo"))
    expect set_places(admin, "kavli", 2).status() == 200
    record(admin, [move(ann, "kavli", "2027-03-01"), move(bo, "kavli", "2027-03-01")])
    record(admin, [move(ann, none, "2027-03-03")])
    scene(admin, ann, bo)
  })
}

test "each member declares a project once, and it's dated by the server" {
  with_members((_, ann, bo) => {
    expect declare(ann, "lensing").text_at("declared_on") == "2027-03-01"
    move_clock(day)
    expect declare(ann, "lensing").status() == 409
    expect declare(bo, "lensing").text_at("declared_on") == "2027-03-02"
    backdated = `{"name":"quasars","summary":"a","declared_on":"2027-01-01"}`
    expect ann.post("/projects", backdated).status() == 400
  })
}

test "neither a leaver nor an outsider can declare a project" {
  with_members((_, ann, _) => {
    move_clock(day * 2)
    expect declare(ann, "lensing").status() == 403
    expect declare(sign_up("cy"), "lensing").status() == 403
  })
}

test "a leaver who declares a project again is refused as a leaver, and not for its name" {
  with_survey((admin, ann, _) => {
    record(admin, [move(ann, none, "2027-03-03")])
    move_clock(day * 2)
    expect_refusal(declare(ann, "dwarfs"), 403, "no_membership")
  })
}

test "projects are listed in pages, for their owner or an administrator" {
  with_members((admin, ann, bo) => {
    for name in ["a", "b", "c"] { expect declare(ann, name).status() == 201 }
    path = "/people/{ann.id}/projects"
    first = ann.get("{path}?limit=2")
    expect first.int_at("items.size") == 2
    rest = admin.get("{path}?from={first.text_at("next")}")
    expect rest.text_at("items.0.name") == "c" and rest.json_at("next") == "null"
    expect rest.text_at("items.0.summary") == "A study of c"
    expect bo.get(path).status() == 404
    expect admin.get("/people/nobody/projects").status() == 404
  })
}

test "a summary has 1 to 4,000 bytes" {
  with_members((_, ann, _) => {
    (summary, status) = each((" ".repeat(3), 400), ("é".repeat(2000), 201), ("a".repeat(4001), 400))
    body = json.object().put("name", "lensing").put("summary", summary).finish()
    expect ann.post("/projects", body).status() == status
  })
}

test "each member may have 1,000 projects" {
  set_time_limit(120s)
  with_members((_, ann, bo) => {
    for number in 0..1000 { expect declare(ann, "p{number}").status() == 201 }
    expect_refusal(declare(ann, "another"), 409, "too_many_projects")
    expect declare(bo, "another").status() == 201
  })
}

test "a declaration that races with its member's departure earns nothing" {
  with_members((admin, _, bo) => {
    observe(admin, [exposure("e1", "2027-03-01", 30)])
    move_clock(day)
    statuses = simulate(only: [], () => tasks.map_index(2, i => match i {
      0 => declare(bo, "lensing").status()
      else => post_moves(admin, [move(bo, none, "2027-03-02")]).status()
    }))

    is_saved = bo.get("/people/{bo.id}/projects").contains("lensing")
    expect statuses == [if is_saved { 201 } else { 403 }, 204]
    expect bo.get("/exposures/e1?project=lensing").json_at("available") == "false"
  })
}

test "whatever fails, a declaration that was confirmed is kept" {
  with_server(() => {
    (admin, ann) = (log_in("admin"), sign_up("ann"))
    expect set_places(admin, "kavli", 1).status() == 200
    record(admin, [move(ann, "kavli", "2027-03-01"), move(ann, none, "2027-03-03")])
    observe(admin, [exposure("e1", "2027-03-01", 30)])
    reply = simulate(() => declare(ann, "lensing"))

    // By now it's too late for her to declare it again.
    move_clock(day * 2)
    is_saved = ann.get("/people/{ann.id}/projects").contains("lensing")
    if reply.end is :status(201) { expect is_saved }
    expect ann.get("/exposures/e1?project=lensing").json_at("available") == "{is_saved}"
  })
}
