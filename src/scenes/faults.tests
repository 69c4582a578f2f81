import server/scenarios { day, move_clock }
import ./steps {
  declare, exposure, log_in, move, observe, post_moves, record, set_places, sign_up, with_server,
  with_survey, withdraw,
}

with scenarios

// Each run has a different fault: a crash, a power loss, a full disk or a failed sync.
test "whatever fails, a handover is saved whole or not at all, and can be sent again" {
  with_server(() => {
    (admin, ann, bo) = (log_in("admin"), sign_up("ann"), sign_up("bo"))
    expect set_places(admin, "kavli", 1).status() == 200
    record(admin, [move(ann, "kavli", "2027-03-01")])
    sender = admin.with_idempotency_key("handover")
    handover = [move(bo, "kavli", "2027-06-01"), move(ann, none, "2027-06-01")]
    reply = simulate(() => post_moves(sender, handover))

    has_left = admin.get("/people/{ann.id}").contains("2027-06-01")
    expect admin.get("/people/{bo.id}").contains("2027-06-01") == has_left
    if reply.end is :status(204) { expect has_left }

    record(sender, handover)
    expect admin.get("/people/{ann.id}").int_at("moves.size") == 2
    expect admin.get("/people/{bo.id}").int_at("moves.size") == 1
  })
}

test "whatever fails, a declaration that was confirmed is kept" {
  with_server(() => {
    (admin, ann) = (log_in("admin"), sign_up("ann"))
    expect set_places(admin, "kavli", 1).status() == 200
    record(admin, [move(ann, "kavli", "2027-03-01"), move(ann, none, "2027-03-03")])
    observe(admin, [exposure("e1", "2027-03-01", 30)])
    reply = simulate(() => declare(ann, "lensing"))

    // By now it's too late for her to declare it again.
    move_clock(day * 2)
    is_saved = ann.get("/people/{ann.id}/projects").contains("lensing")
    if reply.end is :status(201) { expect is_saved }
    expect ann.get("/exposures/e1?project=lensing").json_at("available") == "{is_saved}"
  })
}

test "whatever fails, a withdrawal is saved whole or not at all, and can be sent again" {
  with_survey((admin, ann, _) => {
    sender = admin.with_idempotency_key("pull")
    reply = simulate(() => withdraw(sender, ["e2"], ["a"]))

    is_saved = ann.get("/exposures/e2").json_at("available") == "false"
    if reply.end is :status(200) { expect is_saved }
    for id in ["a", "b"] {
      expect ann.get("/stacks/{id}").json_at("blocked") == "{is_saved}"
    }

    expect ann.get("/notices").int_at("items.size") == if is_saved { 2 } else { 0 }
    expect withdraw(sender, ["e2"], ["a"]).int_at("stacks.size") == 2
    expect ann.get("/notices").int_at("items.size") == 2
  })
}
