// Withdrawing and reinstating exposures and stacks.
import tasks
import server/scenarios { Reply, day, kill, move_clock, start }
import ./steps {
  Person, add_stack, declare, expect_bad_field, expect_refusal, exposure, log_in, move, observe,
  offer, post_exposures, record, reinstate, set_places, sign_up, stranger, with_server, with_survey,
  withdraw,
}

with scenarios

// Ann has a place, and Bo has none. "e3" is public on 2028-02-19, and "e4" on 2028-02-29.
fn with_four_stacks(scene: fn(Person, Person, Person)) {
  with_server(() => {
    (admin, ann, bo) = (log_in("admin"), sign_up("ann"), sign_up("bo"))
    expect set_places(admin, "kavli", 1).status() == 200
    record(admin, [move(ann, "kavli", none)])
    observe(admin, [
      exposure("e1", "2020-01-01", 30),
      exposure("e2", "2020-02-01", 40),
      exposure("e3", "2027-02-19", 60),
      exposure("e4", "2027-03-01", 50),
    ])

    expect add_stack(admin, "a", ["e1"]).status() == 204
    expect add_stack(admin, "b", ["e1", "e2"]).status() == 204
    expect add_stack(admin, "c", ["e1", "e2", "e3"]).status() == 204
    expect add_stack(admin, "d", ["e1", "e4"]).status() == 204
    scene(admin, ann, bo)
  })
}

// The ids of the stacks that a request blocked or unblocked.
fn turned(reply: Reply) -> List<Text> {
  expect reply.status() == 200
  List.filled_by(reply.int_at("stacks.size"), at => reply.text_at("stacks.{at}.id"))
}

// The id in `field` is already as the request would leave it.
fn expect_needless_id(reply: Reply, field: Str) {
  expect_refusal(reply, 409, "no_change")
  expect reply.text_at("field") == field
}

fn notices(person: Person) -> List<Text> {
  reply = person.get("/notices")
  List.filled_by(reply.int_at("items.size"), at => {
    ["action", "kind", "id", "reason"].map(field => reply.text_at("items.{at}.{field}")).join(" ")
  })
}

fn expect_closed(reply: Reply, prefix: Str = "") {
  expect reply.json_at("{prefix}available") == "false"
  expect reply.json_at("{prefix}opens_on") == "null"
}

test "a withdrawn exposure closes its stacks to everyone, and leaves their other exposures open" {
  with_four_stacks((admin, ann, bo) => {
    expect withdraw(admin, ["e2"], [], "satellite trail").body
      == `{"stacks":[{"id":"b","tile":"t1"},{"id":"c","tile":"t1"}]}`
    if each(false, true) {
      kill()
      start([])
    }

    expect offer(ann) == "d" and offer(bo) == "a, then d on 2028-02-29"
    for viewer in [ann, bo] {
      (shown, stack) = (viewer.get("/exposures/e2"), viewer.get("/stacks/b"))
      expect_closed(shown)
      expect shown.json_at("withdrawn") == `{"on":"2027-03-01","reason":"satellite trail"}`
      expect viewer.get("/tiles/t1/exposures").json_at("items.1") == shown.body
      expect_closed(stack)
      expect stack.json_at("blocked") == "true" and stack.json_at("withdrawn") == "null"
      expect stack.json_at("exposures.0.available") == "true"
      expect stack.json_at("exposures.1") == shown.body
    }
  })
}

test "a withdrawn stack gives way to its rebuilt twin, and its exposures stay open" {
  with_four_stacks((admin, ann, bo) => {
    expect add_stack(admin, "c2", ["e1", "e2", "e3"]).status() == 204
    expect offer(ann) == "c"
    expect turned(withdraw(admin, [], ["c"], "seams")) == ["c"]
    expect offer(ann) == "c2" and offer(bo) == "b, then c2 on 2028-02-19"
    expect ann.get("/exposures/e3").json_at("available") == "true"
    shown = ann.get("/stacks/c")
    expect_closed(shown)
    expect shown.json_at("blocked") == "true"
    expect shown.json_at("withdrawn") == `{"on":"2027-03-01","reason":"seams"}`

    again = add_stack(admin, "c", ["e1", "e2", "e3"])
    expect_refusal(again, 409, "already_registered")
    expect turned(withdraw(admin, ["e1"], [])) == ["a", "b", "c2", "d"]
    expect offer(ann) == "nothing" and offer(bo) == "nothing"
  })
}

test "a leaver gets back what was withdrawn when she left, for her declared project alone" {
  with_four_stacks((admin, ann, _) => {
    expect declare(ann, "lensing").status() == 201
    expect turned(withdraw(admin, ["e3"], [])) == ["c"]
    record(admin, [move(ann, none, "2027-03-02")])
    move_clock(day * 2)
    expect offer(ann, "lensing") == "d" and offer(ann) == "b, then d on 2028-02-29"
    expect turned(reinstate(admin, ["e3"], [])) == ["c"]
    expect offer(ann, "lensing") == "c" and offer(ann) == "b, then c on 2028-02-19"
  })
}

test "a private period keeps running during a withdrawal, but opens nothing" {
  with_four_stacks((first_login, _, _) => {
    expect turned(withdraw(first_login, ["e3"], [])) == ["c"]
    move_clock(day * 355)
    (admin, bo) = (log_in("admin"), log_in("bo"))  // The first tokens have ended.
    expect offer(bo) == "b, then d on 2028-02-29"
    expect_closed(bo.get("/exposures/e3"))
    expect turned(reinstate(admin, ["e3"], [])) == ["c"]
    expect offer(bo) == "c"
    expect bo.get("/exposures/e3").text_at("public_on") == "2028-02-19"
  })
}

test "a tile's list of stacks has the blocked ones too" {
  with_four_stacks((admin, ann, bo) => {
    path = "/tiles/t1/stacks?limit=3"
    expect turned(withdraw(admin, ["e2"], [])) == ["b", "c"]
    first = bo.get(path)
    expect first.int_at("items.size") == 3 and first.json_at("items.0.available") == "true"
    for at, id in ["a", "b", "c"] {
      expect first.text_at("items.{at}.id") == id
      expect first.json_at("items.{at}.blocked") == "{id != "a"}"
      if id != "a" { expect_closed(first, "items.{at}.") }
    }

    expect bo.get("{path}&from={first.text_at("next")}").json_at("items")
      == `[{"id":"d","tile":"t1","seconds":80,"available":false,"opens_on":"2028-02-29",`
        + `"withdrawn":null,"blocked":false}]`
    expect admin.get("{path}&person={bo.id}").body == first.body
    expect_bad_field(admin.get(path), "person")
    expect_refusal(admin.get("{path}&person_id={bo.id}"), 400, "unknown_name")
    expect ann.get("{path}&person={bo.id}").status() == 404
    expect bo.get("/tiles/t2/stacks").json_at("items") == "[]"
  })
}

test "each withdrawal stands alone" {
  with_four_stacks((admin, ann, bo) => {
    expect turned(withdraw(admin, ["e2"], [], "trail")) == ["b", "c"]
    expect turned(withdraw(admin, [], ["b"], "seams")) == []
    expect turned(withdraw(admin, ["e3"], [], "cloud")) == []
    kill()
    start([])
    expect turned(reinstate(admin, ["e2"], [], "masked")) == []
    expect offer(ann) == "d"
    expect turned(reinstate(admin, ["e3"], ["b"], "checked")) == ["b", "c"]
    expect offer(ann) == "c" and offer(bo) == "b, then c on 2028-02-19"
    expect notices(bo) == [
      "withdrawn exposure e2 trail",
      "withdrawn stack b seams",
      "withdrawn exposure e3 cloud",
      "reinstated exposure e2 masked",
      "reinstated exposure e3 checked",
      "reinstated stack b checked",
    ]
  })
}

test "a request that's refused changes nothing" {
  with_four_stacks((admin, ann, bo) => {
    expect turned(withdraw(admin, ["e2"], [])) == ["b", "c"]
    expect_needless_id(withdraw(admin, ["e1", "e2"], []), "exposures[1]")
    expect_bad_field(withdraw(admin, ["e2", "nope"], []), "exposures[1]")
    expect_bad_field(withdraw(admin, [], ["a", "a"]), "stacks[1]")
    expect_needless_id(reinstate(admin, [], ["b"]), "stacks[0]")
    expect_bad_field(add_stack(admin, "new", ["e1", "e2"]), "exposures[1]")
    expect withdraw(admin, [], []).status() == 400
    expect withdraw(admin, List.filled_by(1001, at => "e{at}"), []).status() == 400
    for reason in ["", " \n", "é".repeat(250) + "."] {
      expect withdraw(admin, ["e1"], [], reason).status() == 400
    }

    for (caller, status) in [(ann, 403), (stranger(), 401)] {
      expect withdraw(caller, ["e1"], []).status() == status
      expect reinstate(caller, ["e2"], []).status() == status
    }

    expect offer(bo) == "a, then d on 2028-02-29"
    expect notices(bo).size == 1
    expect turned(withdraw(admin, ["e1"], [], "é".repeat(250))) == ["a", "d"]
  })
}

test "a refusal names the first id at fault, exposures before stacks" {
  with_four_stacks((admin, _, _) => {
    for unknown in ["nope", "a", "", "a/b", "e".repeat(10_000)] {
      expect_bad_field(withdraw(admin, ["e1", unknown, "e1", ".."], ["nope"]), "exposures[1]")
    }

    expect_bad_field(withdraw(admin, ["e1", "e1", "nope"], []), "exposures[1]")
    expect_bad_field(reinstate(admin, ["e1"], ["a", "e1"]), "stacks[1]")
    expect turned(withdraw(admin, ["e2"], ["a"])) == ["a", "b", "c"]
    expect_needless_id(withdraw(admin, ["e1", "e2"], ["a"]), "exposures[1]")
    expect_needless_id(reinstate(admin, ["e2"], ["a", "b", "c"]), "stacks[1]")
  })
}

test "a request may span tiles, leave out a list, or name an exposure and a stack of one id" {
  with_four_stacks((admin, _, _) => {
    observe(admin, [exposure("bb", "2020-01-01", 30, tile: "t10")])
    expect add_stack(admin, "bb", ["bb"], tile: "t10").status() == 204
    expect withdraw(admin, ["bb", "e2"], ["bb"]).json_at("stacks")
      == `[{"id":"b","tile":"t1"},{"id":"bb","tile":"t10"},{"id":"c","tile":"t1"}]`
    expect turned(admin.post("/reinstatements", `{"stacks":["bb"],"reason":"fine"}`)) == []
    expect turned(admin.post("/reinstatements", `{"exposures":["bb"],"reason":"fine"}`)) == ["bb"]
  })
}

test "a withdrawn id stays in use, and can be stacked again once it's reinstated" {
  with_four_stacks((admin, _, _) => {
    expect turned(withdraw(admin, ["e4"], ["a"])) == ["a", "d"]
    expect_refusal(add_stack(admin, "a", ["e1"]), 409, "already_registered")
    again = post_exposures(admin, [exposure("e4", "2027-03-01", 50)])
    expect_refusal(again, 409, "already_registered")
    expect_bad_field(add_stack(admin, "new", ["e4"]), "exposures[0]")
    expect turned(reinstate(admin, ["e4"], [])) == ["d"]
    expect add_stack(admin, "new", ["e4"]).status() == 204
  })
}

test "notices come in pages, in the order sent, even if the clock steps back" {
  with_four_stacks((admin, _, bo) => {
    expect bo.get("/notices").body == `{"items":[],"next":null}`
    move_clock(day)
    expect turned(withdraw(admin, ["e4", "e2"], ["d", "a"], "cloud")) == ["a", "b", "c", "d"]
    move_clock(-day)
    expect turned(reinstate(admin, [], ["a"], "clear")) == ["a"]

    first = bo.get("/notices?limit=4")
    for at, id in ["e4", "e2", "d", "a"] {
      expect first.text_at("items.{at}.id") == id
      expect first.text_at("items.{at}.on") == "2027-03-02"
    }

    expect bo.get("/notices?from={first.text_at("next")}").body
      == `{"items":[{"on":"2027-03-01","action":"reinstated","kind":"stack","id":"a",`
        + `"tile":"t1","reason":"clear"}],"next":null}`
    expect admin.get("/notices?limit=4").body == first.body
    expect stranger().get("/notices").status() == 401
  })
}

test "of requests that race, one withdraws an exposure, and no stack of it slips through" {
  with_four_stacks((admin, ann, _) => {
    replies = simulate(only: [], () => tasks.map_index(4, i => match i {
      0 => add_stack(admin, "new", ["e1", "e2", "e3", "e4"])
      1 => ann.get("/tiles/t1/stacks")
      else => withdraw(admin, ["e2"], [])
    }))

    expect replies[1].json_at("items.1.blocked") == replies[1].json_at("items.2.blocked")
    (won, lost) = if replies[2].status() == 200 { (2, 3) } else { (3, 2) }
    expect_needless_id(replies[lost], "exposures[0]")
    if replies[0].status() == 204 {
      expect turned(replies[won]) == ["b", "c", "new"]
    } else {
      expect_bad_field(replies[0], "exposures[1]")
      expect turned(replies[won]) == ["b", "c"]
    }

    expect offer(ann) == "d" and notices(ann).size == 1
  })
}

test "whatever fails, a withdrawal is saved whole or not at all, and can be sent again" {
  with_survey((admin, ann, _) => {
    sender = admin.with_idempotency_key("pull")
    reply = simulate(() => withdraw(sender, ["e2"], ["a"]))

    is_saved = ann.get("/exposures/e2").json_at("available") == "false"
    if reply.end is :status(200) { expect is_saved }
    for id in ["a", "b"] {
      expect ann.get("/stacks/{id}").json_at("blocked") == "{is_saved}"
    }

    expect ann.get("/notices").int_at("items.size") == if is_saved { 2 } else { 0 }
    expect withdraw(sender, ["e2"], ["a"]).int_at("stacks.size") == 2
    expect ann.get("/notices").int_at("items.size") == 2
  })
}
