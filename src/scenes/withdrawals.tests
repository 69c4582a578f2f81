// Withdrawing and reinstating exposures and stacks.
import server/scenarios { Reply, anonymous, kill, start }
import ./steps {
  Cast, add_stack, exposure, log_in, move, observe, post_exposures, record, reinstate, set_places,
  sign_up, with_server, withdraw,
}

with scenarios

// Ann has a place, and Bo has none. "e3" is public on 2028-02-19, and "e4" on 2028-02-29.
fn with_four_stacks(scene: fn(Cast)) {
  with_server(() => {
    cast = Cast { admin: log_in("admin"), ann: sign_up("ann"), bo: sign_up("bo") }
    admin = cast.admin.client
    expect set_places(admin, "kavli", 1).status() == 200
    record(admin, [move(cast.ann, "kavli", none)])
    observe(admin, [
      exposure("e1", "2020-01-01", 30),
      exposure("e2", "2020-02-01", 40),
      exposure("e3", "2027-02-19", 60),
      exposure("e4", "2027-03-01", 50),
    ])

    expect add_stack(admin, "a", ["e1"]).status() == 204
    expect add_stack(admin, "b", ["e1", "e2"]).status() == 204
    expect add_stack(admin, "c", ["e1", "e2", "e3"]).status() == 204
    expect add_stack(admin, "d", ["e1", "e4"]).status() == 204
    scene(cast)
  })
}

// The ids of the stacks that a request blocked or unblocked.
fn turned(reply: Reply) -> List<Text> {
  expect reply.status() == 200
  List.filled_by(reply.int_at("stacks.size"), at => reply.text_at("stacks.{at}.id"))
}

fn expect_bad_id(reply: Reply, field: Str) {
  expect reply.status() == 400 and reply.text_at("field") == field
}

fn expect_no_change(reply: Reply, field: Str) {
  expect reply.status() == 409
  expect reply.text_at("error") == "no_change" and reply.text_at("field") == field
}

test "each withdrawal stands alone" {
  with_four_stacks(cast => {
    admin = cast.admin.client
    expect turned(withdraw(admin, ["e2"], [], "trail")) == ["b", "c"]
    expect turned(withdraw(admin, [], ["b"], "seams")) == []
    expect turned(withdraw(admin, ["e3"], [], "cloud")) == []
    kill()
    start([])
    expect turned(reinstate(admin, ["e2"], [], "masked")) == []
    expect turned(reinstate(admin, ["e3"], ["b"], "checked")) == ["b", "c"]
  })
}

test "a request that's refused changes nothing" {
  with_four_stacks(cast => {
    admin = cast.admin.client
    expect turned(withdraw(admin, ["e2"], [])) == ["b", "c"]
    expect_no_change(withdraw(admin, ["e1", "e2"], []), "exposures[1]")
    expect_bad_id(withdraw(admin, ["e2", "nope"], []), "exposures[1]")
    expect_bad_id(withdraw(admin, [], ["a", "a"]), "stacks[1]")
    expect_no_change(reinstate(admin, [], ["b"]), "stacks[0]")
    expect_bad_id(add_stack(admin, "new", ["e1", "e2"]), "exposures[1]")
    expect withdraw(admin, [], []).status() == 400
    expect withdraw(admin, List.filled_by(1001, at => "e{at}"), []).status() == 400
    for reason in ["", " \n", "é".repeat(250) + "."] {
      expect withdraw(admin, ["e1"], [], reason).status() == 400
    }

    for (caller, status) in [(cast.ann.client, 403), (anonymous(), 401)] {
      expect withdraw(caller, ["e1"], []).status() == status
      expect reinstate(caller, ["e2"], []).status() == status
    }

    expect turned(withdraw(admin, ["e1"], [], "é".repeat(250))) == ["a", "d"]
  })
}

test "a refusal names the first id at fault, exposures before stacks" {
  with_four_stacks(cast => {
    admin = cast.admin.client
    for unknown in ["nope", "a", "", "a/b", "e".repeat(10_000)] {
      expect_bad_id(withdraw(admin, ["e1", unknown, "e1", ".."], ["nope"]), "exposures[1]")
    }

    expect_bad_id(withdraw(admin, ["e1", "e1", "nope"], []), "exposures[1]")
    expect_bad_id(reinstate(admin, ["e1"], ["a", "e1"]), "stacks[1]")
    expect turned(withdraw(admin, ["e2"], ["a"])) == ["a", "b", "c"]
    expect_no_change(withdraw(admin, ["e1", "e2"], ["a"]), "exposures[1]")
    expect_no_change(reinstate(admin, ["e2"], ["a", "b", "c"]), "stacks[1]")
  })
}

test "a request may span tiles, leave out a list, or name an exposure and a stack of one id" {
  with_four_stacks(cast => {
    admin = cast.admin.client
    observe(admin, [exposure("bb", "2020-01-01", 30, tile: "t10")])
    expect add_stack(admin, "bb", ["bb"], tile: "t10").status() == 204
    expect withdraw(admin, ["bb", "e2"], ["bb"]).json_at("stacks")
      == `[{"id":"b","tile":"t1"},{"id":"bb","tile":"t10"},{"id":"c","tile":"t1"}]`
    expect turned(admin.post("/reinstatements", `{"stacks":["bb"],"reason":"fine"}`)) == []
    expect turned(admin.post("/reinstatements", `{"exposures":["bb"],"reason":"fine"}`)) == ["bb"]
  })
}

test "a withdrawn id stays in use, and can be stacked again once it's reinstated" {
  with_four_stacks(cast => {
    admin = cast.admin.client
    expect turned(withdraw(admin, ["e4"], ["a"])) == ["a", "d"]
    expect add_stack(admin, "a", ["e1"]).text_at("error") == "already_registered"
    expect post_exposures(admin, [exposure("e4", "2027-03-01", 50)]).text_at("error")
      == "already_registered"
    expect_bad_id(add_stack(admin, "new", ["e4"]), "exposures[0]")
    expect turned(reinstate(admin, ["e4"], [])) == ["d"]
    expect add_stack(admin, "new", ["e4"]).status() == 204
  })
}
