// Registering and listing exposures, and which of them a leaver keeps.
import tasks
import server/scenarios { day, move_clock }
import ./steps {
  add_stack, best_stack, declare, expect_bad_field, exposure, log_in, move, observe, post_exposures,
  record, set_places, sign_up, with_server, with_survey,
}

with scenarios

test "a leaver keeps older exposures, for their own declared project alone" {
  with_server(() => {
    (admin, ann, bo) = (log_in("admin"), sign_up("ann"), sign_up("bo"))
    expect set_places(admin, "kavli", 2).status() == 200
    record(admin, [move(ann, "kavli", "2027-03-01"), move(bo, "kavli", "2027-03-01")])
    expect declare(ann, "lensing").status() == 201 and declare(bo, "quasars").status() == 201
    move_clock(day * 5)
    expect declare(ann, "late").status() == 201
    observe(admin, [exposure("e1", "2027-03-02", 30), exposure("e2", "2027-03-03", 30)])
    expect ann.get("/exposures/e2").json_at("available") == "true"

    // Her departure is recorded late.
    record(admin, [move(ann, none, "2027-03-03")])
    listed = admin.get("/tiles/t1/exposures?person={ann.id}&project=lensing")
    expect listed.json_at("items.0.available") == "true"
    expect listed.text_at("items.1.opens_on") == "2028-03-02"
    for query in ["", "?project=late", "?project=quasars"] {
      expect ann.get("/exposures/e1{query}").json_at("available") == "false"
    }

    expect ann.get("/exposures/e1?person={bo.id}").status() == 404
    expect admin.get("/exposures/e1?person=").status() == 404
  })
}

test "a batch with a repeated id or a future date adds nothing" {
  with_server(() => {
    admin = log_in("admin")
    good = exposure("e1", "2027-03-01", 30)
    expect post_exposures(admin, [good, good]).text_at("exposure") == "e1"
    expect post_exposures(admin, [good, exposure("e2", "2027-03-02", 30)]).status() == 400
    expect post_exposures(admin, [good, exposure("e2", "2027-03-01", 0)]).status() == 400
    expect sign_up("cy").get("/tiles/t1/exposures").int_at("items.size") == 0
  })
}

test "a future date is refused ahead of an exposure's id that's in use" {
  with_survey((admin, _, _) => {
    expect_bad_field(
      post_exposures(admin, [exposure("e1", "2027-03-02", 30)]),
      "exposures[0].taken_on",
    )
  })
}

test "a tile's exposures are listed in pages, without another tile's" {
  with_server(() => {
    admin = log_in("admin")
    for (id, tile) in [("a", "t1"), ("b", "t10"), ("c", "t1"), ("d", "t1"), ("e", "t10")] {
      observe(admin, [exposure(id, "2027-03-01", 30, tile)])
    }

    cy = sign_up("cy")
    first = cy.get("/tiles/t1/exposures?limit=2")
    expect first.text_at("items.0.id") == "a" and first.text_at("items.1.id") == "c"
    rest = cy.get("/tiles/t1/exposures?from={first.text_at("next")}")
    expect rest.int_at("items.size") == 1 and rest.text_at("items.0.id") == "d"
    expect rest.json_at("next") == "null"
  })
}

test "a request that's under way as its member leaves gets nothing that's taken afterward" {
  with_server(() => {
    (admin, ann) = (log_in("admin"), sign_up("ann"))
    expect set_places(admin, "kavli", 1).status() == 200
    record(admin, [move(ann, "kavli", "2027-03-01"), move(ann, none, "2027-03-02")])
    _ = simulate(only: [], () => tasks.map_index(2, i => if i == 0 {
      listed = ann.get("/tiles/t1/exposures")
      expect listed.status() == 200 and not listed.contains(`"available":true`)
    } else {
      move_clock(day)
      observe(admin, [exposure("e1", "2027-03-02", 30)])
    }))
  })
}

test "a leaver gets nothing that's taken afterward, even if the clock steps back over midnight" {
  with_server(() => {
    (admin, ann) = (log_in("admin"), sign_up("ann"))
    expect set_places(admin, "kavli", 1).status() == 200
    record(admin, [move(ann, "kavli", "2027-03-01"), move(ann, none, "2027-03-02")])
    expect declare(ann, "lensing").status() == 201
    move_clock(15h)  // to just after midnight
    observe(admin, [exposure("before", "2027-03-01", 30), exposure("after", "2027-03-02", 30)])
    expect add_stack(admin, "shallow", ["before"]).status() == 204
    expect add_stack(admin, "deep", ["before", "after"]).status() == 204

    move_clock(each(-30s, -5m))
    choice = ann.get("{best_stack}?project=lensing")
    expect choice.text_at("today") == "2027-03-01" and choice.text_at("stack.id") == "shallow"
    expect choice.json_at("better") == `{"id":"deep","seconds":60,"opens_on":"2028-03-01"}`
    for path in ["/exposures/after", "/stacks/deep"] {
      expect ann.get("{path}?project=lensing").text_at("opens_on") == "2028-03-01"
    }
  })
}
