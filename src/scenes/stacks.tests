import server/scenarios { TestClient, day, move_clock }
import ./steps { add_stack, exposure, log_in_as_admin, observe, sign_up, with_server }

with scenarios

// "old" is public, and "new" will be on March 3.
fn with_exposures(scene: fn(TestClient)) {
  with_server(() => {
    admin = log_in_as_admin()
    observe(admin, [
      exposure("old", "2020-01-01", 30),
      exposure("new", "2026-03-03", 60),
      exposure("elsewhere", "2020-01-01", 30, tile: "t2"),
    ])

    scene(admin)
  })
}

test "one private exposure closes a whole stack, wherever it's listed" {
  with_exposures(admin => {
    ids: List<Text> = each(["old", "new"], ["new", "old"])
    expect add_stack(admin, "s1", ids).status() == 204
    cy = sign_up("cy").client
    shown = cy.get("/stacks/s1")
    expect shown.int_at("seconds") == 90 and shown.json_at("available") == "false"
    expect shown.text_at("opens_on") == "2027-03-03"
    for at, id in ids {
      expect shown.text_at("exposures.{at}.id") == id
      expect shown.json_at("exposures.{at}.available") == "{id == "old"}"
    }

    move_clock(day * 2)
    expect cy.get("/stacks/s1").json_at("available") == "true"
  })
}

test "a stack is made of different, known exposures of its own tile" {
  with_exposures(admin => {
    for bad in ["old", "missing", "elsewhere"] {
      refused = add_stack(admin, "s1", ["old", bad])
      expect refused.status() == 400 and refused.text_at("field") == "exposures[1]"
    }

    expect add_stack(admin, "s1", []).status() == 400
    expect admin.get("/stacks/s1").status() == 404
  })
}

test "a stack's id can't be used again" {
  with_exposures(admin => {
    expect add_stack(admin, "s1", ["new"]).status() == 204
    expect add_stack(admin, "s1", ["old"]).status() == 409
    expect admin.get("/stacks/s1").text_at("exposures.0.id") == "new"
  })
}
