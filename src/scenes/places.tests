import json
import tasks
import server/scenarios { day, move_clock }
import ./steps {
  Person, expect_bad_field, expect_refusal, log_in, move, post_moves, record, set_places, sign_up,
  stranger, with_server,
}

with scenarios

test "only an administrator sets an institution's places" {
  with_server(() => {
    expect set_places(stranger(), "kavli", 2).status() == 401
    expect set_places(sign_up("ann"), "kavli", 2).status() == 403
    expect set_places(log_in("admin"), "kavli", -1).status() == 400
    expect set_places(log_in("admin"), "kavli", 2).int_at("places") == 2
  })
}

// Kavli and Leiden have one place each, and Ann has Kavli's.
fn with_two_places(scene: fn(Person, Person, Person)) {
  with_server(() => {
    (admin, ann, bo) = (log_in("admin"), sign_up("ann"), sign_up("bo"))
    for name in ["kavli", "leiden"] { expect set_places(admin, name, 1).status() == 200 }
    record(admin, [move(ann, "kavli", "2027-03-01")])
    scene(admin, ann, bo)
  })
}

fn moves_of(person: Person) -> Text { person.get("/people/{person.id}").json_at("moves") }

test "a place can be taken on the day that it's given up, and no sooner" {
  with_two_places((admin, ann, bo) => {
    record(admin, [move(ann, none, "2027-06-01")])
    refused = post_moves(admin, [move(bo, "kavli", "2027-05-31")])
    expect_refusal(refused, 409, "no_place")
    expect refused.text_at("institution") == "kavli" and refused.text_at("on") == "2027-05-31"
    record(admin, [move(bo, "kavli", "2027-06-01")])

    // Ann's departure can't be called off now, since her place is promised.
    expect post_moves(admin, [move(ann, "kavli", "2027-06-01", replace: true)]).status() == 409
  })
}

test "two full institutions can swap members on one day, but only in one request" {
  with_two_places((admin, ann, bo) => {
    record(admin, [move(bo, "leiden", "2027-03-01")])
    expect post_moves(admin, [move(ann, "leiden", "2027-03-02")]).status() == 409
    record(admin, [move(ann, "leiden", "2027-03-02"), move(bo, "kavli", "2027-03-02")])
    expect admin.get("/people/{ann.id}").text_at("institution") == "kavli"
    move_clock(day)
    expect admin.get("/people/{ann.id}").text_at("institution") == "leiden"
  })
}

test "a refused request makes none of its moves" {
  with_two_places((admin, ann, bo) => {
    both = [move(bo, "leiden", "2027-03-01"), move(ann, "leiden", "2027-04-01")]
    expect post_moves(admin, both).status() == 409
    expect moves_of(bo) == "[]" and moves_of(ann) == `[{"on":"2027-03-01","to":"kavli"}]`
  })
}

test "places can't be cut below the members that there are or will be" {
  with_two_places((admin, ann, bo) => {
    record(admin, [move(bo, "leiden", "9999-12-31"), move(ann, none, "2027-03-02")])
    expect set_places(admin, "leiden", 0).status() == 409
    expect set_places(admin, "kavli", 0).status() == 409
    move_clock(day)
    expect set_places(admin, "kavli", 0).status() == 200
  })
}

test "a planned move is only replaced on request" {
  with_two_places((admin, ann, _) => {
    record(admin, [move(ann, none, "2027-06-01")])
    for on in ["2027-04-01", "2027-06-01"] {
      expect_refusal(post_moves(admin, [move(ann, "leiden", on)]), 409, "later_move")
    }

    record(admin, [move(ann, "kavli", "2027-06-01", replace: true)])
    expect moves_of(ann) == `[{"on":"2027-03-01","to":"kavli"}]`
  })
}

test "a departure that's sent before its arrival is refused, so that it isn't lost" {
  with_two_places((admin, _, bo) => {
    arrival = move(bo, "leiden", "2027-03-01")
    departure = move(bo, none, "2027-06-01", replace: each(false, true))
    moves: List<Text> = each([departure, arrival], [departure])
    refused = post_moves(admin, moves)
    expect_refusal(refused, 409, "no_change")
    expect refused.text_at("person") == bo.id and refused.text_at("on") == "2027-06-01"
    expect moves_of(bo) == "[]"

    record(admin, [arrival, departure])
    expect moves_of(bo) == `[{"on":"2027-03-01","to":"leiden"},{"on":"2027-06-01","to":null}]`
  })
}

test "a return that's sent before its departure is refused, so that it isn't lost" {
  with_two_places((admin, ann, _) => {
    (departure, comeback) = (move(ann, none, "2027-06-01"), move(ann, "kavli", "2027-09-01"))
    expect_refusal(post_moves(admin, [comeback, departure]), 409, "no_change")

    record(admin, [departure, comeback])
    expect ann.get("/people/{ann.id}").text_at("moves.2.on") == "2027-09-01"
  })
}

test "a bad move is refused, and its field is named" {
  with_two_places((admin, _, bo) => {
    (body, field) = each(
      (move(Person { ..bo, id: "nobody" }, "leiden", "2027-03-01"), "person"),
      (move(bo, "nowhere", "2027-03-01"), "to"),
      ("\{\"person\":\"{bo.id}\"}", "to"),
      (move(bo, "leiden", "2027-02-28"), "on"),
      (move(bo, "leiden", "2027-02-30"), "on"),
    )
    expect_bad_field(post_moves(admin, [body]), "moves[0].{field}")
  })
}

test "of two arrivals and a cut that race for the last place, only one succeeds" {
  with_two_places((admin, ann, bo) => {
    statuses = simulate(only: [], () => tasks.map_index(3, i => match i {
      0 => post_moves(admin, [move(ann, "leiden", "2027-04-01")]).status()
      1 => post_moves(admin, [move(bo, "leiden", "2027-03-01")]).status()
      else => set_places(admin, "leiden", 0).status()
    }))

    expect statuses.count(status => status < 300) == 1
    expect statuses.count(status => status == 409) == 2
  })
}

test "a past departure can be made earlier, but not later" {
  with_two_places((admin, ann, _) => {
    move_clock(day * 9)
    record(admin, [move(ann, none, "2027-03-05")])
    expect post_moves(admin, [move(ann, "kavli", "2027-03-05", replace: true)]).status() == 400
    later = post_moves(admin, [move(ann, none, "2027-03-08", replace: true)])
    expect_refusal(later, 409, "no_change")
    expect admin.get("/people/{ann.id}").text_at("moves.1.on") == "2027-03-05"
    record(admin, [move(ann, none, "2027-03-03", replace: true)])
    expect admin.get("/people/{ann.id}").text_at("moves.1.on") == "2027-03-03"
  })
}

test "an administrator sees who has each institution's places today" {
  with_two_places((admin, ann, bo) => {
    record(admin, [move(ann, "leiden", "2027-03-02"), move(bo, "kavli", "2027-03-02")])
    expect admin.get("/institutions/kavli").json_at("members") == json.encode([ann.id])
    move_clock(day)
    listed = admin.get("/institutions")
    expect listed.json_at("items.0.members") == json.encode([bo.id])
    expect listed.json_at("items.1.members") == json.encode([ann.id])
    expect admin.get("/institutions/nowhere").status() == 404
  })
}

test "an administrator can page through the institutions" {
  with_two_places((admin, _, _) => {
    first = admin.get("/institutions?limit=1")
    rest = admin.get("/institutions?from={first.text_at("next")}")
    expect first.int_at("items.size") == 1 and first.text_at("items.0.name") == "kavli"
    expect rest.text_at("items.0.name") == "leiden" and rest.json_at("next") == "null"
  })
}

test "an administrator can page through the accounts" {
  with_two_places((admin, _, _) => {
    first = admin.get("/people?limit=2")
    rest = admin.get("/people?from={first.text_at("next")}")
    names = [
      first.text_at("items.0.name"),
      first.text_at("items.1.name"),
      rest.text_at("items.0.name"),
    ]
    expect names.sorted().join(" ") == "admin ann bo" and rest.json_at("next") == "null"
  })
}
