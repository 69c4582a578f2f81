// Registering and listing stacks, and which one each astronomer is offered.
import server/scenarios { day, move_clock }
import ./steps {
  Person, add_stack, best_stack, declare, expect_bad_field, expect_refusal, exposure, log_in, move,
  observe, record, set_places, sign_up, with_server, with_survey,
}

with scenarios

// "old" is public, and "new" will be on March 3.
fn with_exposures(scene: fn(Person)) {
  with_server(() => {
    admin = log_in("admin")
    observe(admin, [
      exposure("old", "2020-01-01", 30),
      exposure("new", "2026-03-03", 60),
      exposure("elsewhere", "2020-01-01", 30, tile: "t2"),
    ])

    scene(admin)
  })
}

test "one private exposure closes a whole stack, wherever it's listed" {
  with_exposures(admin => {
    ids: List<Text> = each(["old", "new"], ["new", "old"])
    expect add_stack(admin, "s1", ids).status() == 204
    cy = sign_up("cy")
    shown = cy.get("/stacks/s1")
    expect shown.int_at("seconds") == 90 and shown.json_at("available") == "false"
    expect shown.text_at("opens_on") == "2027-03-03"
    for at, id in ids {
      expect shown.text_at("exposures.{at}.id") == id
      expect shown.json_at("exposures.{at}.available") == "{id == "old"}"
    }

    move_clock(day * 2)
    expect cy.get("/stacks/s1").json_at("available") == "true"
  })
}

test "a stack is made of different, known exposures of its own tile" {
  with_exposures(admin => {
    for bad in ["old", "missing", "elsewhere"] {
      expect_bad_field(add_stack(admin, "s1", ["old", bad]), "exposures[1]")
    }

    expect add_stack(admin, "s1", []).status() == 400
    expect sign_up("cy").get("/stacks/s1").status() == 404
  })
}

test "a stack's id can't be used again" {
  with_exposures(admin => {
    expect add_stack(admin, "s1", ["new"]).status() == 204
    expect add_stack(admin, "s1", ["old"]).status() == 409
    expect sign_up("cy").get("/stacks/s1").text_at("exposures.0.id") == "new"
  })
}

test "a stack's id that's in use is refused ahead of an unknown exposure" {
  with_survey((admin, _, _) => {
    refused = add_stack(admin, "a", ["nope"])
    expect_refusal(refused, 409, "already_registered")
    expect refused.text_at("stack") == "a"
  })
}

test "a member, a leaver and an outsider are each given their own deepest stack" {
  with_exposures(admin => {
    (ann, bo, cy) = (sign_up("ann"), sign_up("bo"), sign_up("cy"))
    expect set_places(admin, "kavli", 2).status() == 200
    record(admin, [move(ann, "kavli", "2027-03-01"), move(bo, "kavli", "2027-03-01")])
    record(admin, [move(ann, none, "2027-03-02")])
    expect declare(ann, "lensing").status() == 201
    move_clock(day)
    observe(admin, [exposure("newest", "2027-03-02", 10)])
    expect add_stack(admin, "shallow", ["old"]).status() == 204
    expect add_stack(admin, "middle", ["old", "new"]).status() == 204
    expect add_stack(admin, "deep", ["old", "newest", "new"]).status() == 204

    path = "{best_stack}?project=lensing"
    expect bo.get(path).body
      == `{"today":"2027-03-02","stack":{"id":"deep","seconds":100},"better":null}`
    for_ann = ann.get(path)
    expect for_ann.text_at("stack.id") == "middle"
    expect for_ann.json_at("better") == `{"id":"deep","seconds":100,"opens_on":"2028-03-01"}`
    for_cy = cy.get(path)
    expect for_cy.text_at("stack.id") == "shallow"
    expect for_cy.json_at("better") == `{"id":"middle","seconds":90,"opens_on":"2027-03-03"}`
    expect ann.get("{best_stack}?project=other").body == for_cy.body
    expect bo.get("/tiles/t2/best-stack").body.ends_with(`"stack":null,"better":null}`)
  })
}

test "a tile's stacks are listed by id in pages, without their exposures or another tile's stacks" {
  with_exposures(admin => {
    expect add_stack(admin, "s2", ["old", "new"]).status() == 204
    expect add_stack(admin, "s1", ["old"]).status() == 204
    expect add_stack(admin, "s0", ["elsewhere"], tile: "t2").status() == 204
    cy = sign_up("cy")
    first = cy.get("/tiles/t1/stacks?limit=1")
    expect first.json_at("items")
      == `[{"id":"s1","tile":"t1","seconds":30,"available":true,"opens_on":null,`
        + `"withdrawn":null,"blocked":false}]`
    rest = cy.get("/tiles/t1/stacks?from={first.text_at("next")}")
    expect rest.json_at("items")
      == `[{"id":"s2","tile":"t1","seconds":90,"available":false,"opens_on":"2027-03-03",`
        + `"withdrawn":null,"blocked":false}]`
    expect rest.json_at("next") == "null"
    expect cy.get("/tiles/t3/stacks").body == `{"items":[],"next":null}`
  })
}
