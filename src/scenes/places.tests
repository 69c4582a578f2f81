// Institutions, and keeping each one's members within its places.
import json
import tasks
import server/scenarios { day, move_clock }
import ./steps {
  date, expect_refusal, log_in, move, post_moves, record, set_places, sign_up, stranger,
  with_server, with_two_places,
}

with scenarios

test "only an administrator sets an institution's places" {
  with_server(() => {
    expect set_places(stranger(), "kavli", 2).status() == 401
    expect set_places(sign_up("ann"), "kavli", 2).status() == 403
    expect set_places(log_in("admin"), "kavli", -1).status() == 400
    expect set_places(log_in("admin"), "kavli", 2).int_at("places") == 2
  })
}

test "a place can be taken on the day that it's given up, and no sooner" {
  with_two_places((admin, ann, bo) => {
    record(admin, [move(ann, none, date(92))])
    refused = post_moves(admin, [move(bo, "kavli", date(91))])
    expect_refusal(refused, 409, "no_place")
    expect refused.text_at("institution") == "kavli" and refused.text_at("on") == date(91)
    record(admin, [move(bo, "kavli", date(92))])

    // Ann's departure can't be called off now, since her place is promised.
    expect post_moves(admin, [move(ann, "kavli", date(92), replace: true)]).status() == 409
  })
}

test "two full institutions can swap members on one day, but only in one request" {
  with_two_places((admin, ann, bo) => {
    record(admin, [move(bo, "leiden", date(0))])
    expect post_moves(admin, [move(ann, "leiden", date(1))]).status() == 409
    record(admin, [move(ann, "leiden", date(1)), move(bo, "kavli", date(1))])
    expect admin.get("/people/{ann.id}").text_at("institution") == "kavli"
    move_clock(day)
    expect admin.get("/people/{ann.id}").text_at("institution") == "leiden"
  })
}

test "places can't be cut below the members that there are or will be" {
  with_two_places((admin, ann, bo) => {
    record(admin, [move(bo, "leiden", "9999-12-31"), move(ann, none, date(1))])
    expect set_places(admin, "leiden", 0).status() == 409
    expect set_places(admin, "kavli", 0).status() == 409
    move_clock(day)
    expect set_places(admin, "kavli", 0).status() == 200
  })
}

test "of two arrivals and a cut that race for the last place, only one succeeds" {
  with_two_places((admin, ann, bo) => {
    statuses = simulate(only: [], () => tasks.map_index(3, i => match i {
      0 => post_moves(admin, [move(ann, "leiden", date(31))]).status()
      1 => post_moves(admin, [move(bo, "leiden", date(0))]).status()
      else => set_places(admin, "leiden", 0).status()
    }))

    expect statuses.count(status => status < 300) == 1
    expect statuses.count(status => status == 409) == 2
  })
}

test "an administrator sees who has each institution's places today" {
  with_two_places((admin, ann, bo) => {
    record(admin, [move(ann, "leiden", date(1)), move(bo, "kavli", date(1))])
    expect admin.get("/institutions/kavli").json_at("members") == json.encode([ann.id])
    move_clock(day)
    listed = admin.get("/institutions")
    expect listed.json_at("items.0.members") == json.encode([bo.id])
    expect listed.json_at("items.1.members") == json.encode([ann.id])
    expect admin.get("/institutions/nowhere").status() == 404
  })
}

test "an administrator can page through the institutions" {
  with_two_places((admin, _, _) => {
    first = admin.get("/institutions?limit=1")
    rest = admin.get("/institutions?from={first.text_at("next")}")
    expect first.int_at("items.size") == 1 and first.text_at("items.0.name") == "kavli"
    expect rest.text_at("items.0.name") == "leiden" and rest.json_at("next") == "null"
  })
}
