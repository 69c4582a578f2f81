// Each scene is played with and without something in Ann's record. Everyone else then calls every
// route, and has to be sent the same both times.
import server/scenarios { TestClient, anonymous, day, move_clock }
import server/two_worlds { Worlds }
import ./steps {
  Person, add_stack, best_stack, declare, exposure, log_in, move, observe, post_moves, record,
  rename, set_places, sign_up, sign_up_and_set_password, with_server,
}

with scenarios

data Survey { admin: Person, ann: Person, bo: Person, others: List<TestClient> }

// It's March 3. Ann and Bo are at Kavli, Cy has left it, and Di has never had a place.
fn set_up(edit worlds: Worlds) -> Survey {
  (admin, bo, ann, cy) = (log_in("admin"), sign_up("bo"), sign_up("ann"), sign_up("cy"))
  for name in ["kavli", "leiden"] { expect set_places(admin, name, 3).status() == 200 }
  for person in [ann, bo, cy] {
    record(admin, [move(person, "kavli", "2027-03-01")])
    expect declare(person, "lensing").status() == 201

    // A page that's exactly full would show whether someone else's row comes after it.
    worlds.also_get(["/people/{person.id}/projects?limit=1"])
  }

  record(admin, [move(cy, none, "2027-03-02")])
  move_clock(day * 2)
  observe(admin, [exposure("e1", "2027-03-01", 30), exposure("e2", "2027-03-03", 60)])
  expect add_stack(admin, "s1", ["e1"]).status() == 204
  expect add_stack(admin, "s2", ["e1", "e2"]).status() == 204
  for path in [
    "/exposures/e2",
    "/tiles/t1/exposures",
    "/stacks/s2",
    "/tiles/t1/stacks",
    best_stack,
  ] {
    worlds.also_get(["{path}?project=quasars", "{path}?project=quasars&person={ann.id}"])
  }

  Survey {
    admin,
    ann,
    bo,
    others: [bo.client, cy.client, sign_up_and_set_password("di").client, anonymous()],
  }
}

test "no other astronomer can tell that Ann has left, or plans to leave or transfer" {
  set_time_limit(5m)
  (to, on) = each((none, "2027-03-02"), (none, "2027-06-01"), (some("leiden"), "2027-06-01"))
  two_worlds.run(with_server, worlds => {
    Survey { admin, ann, others, .. } = set_up(edit worlds)
    _ = worlds.secretly(ann.client, others, () => post_moves(admin, [move(ann, to, on)]))
  })
}

test "no other astronomer can tell that Ann has declared a project, even by declaring it too" {
  set_time_limit(5m)
  two_worlds.run(with_server, worlds => {
    Survey { ann, bo, others, .. } = set_up(edit worlds)
    _ = worlds.secretly(ann.client, others, () => declare(ann, "quasars"))
    expect declare(bo, "quasars").status() == 201
  })
}

test "no other astronomer can tell that Ann has renamed a project, even by doing the same" {
  set_time_limit(5m)
  two_worlds.run(with_server, worlds => {
    Survey { ann, bo, others, .. } = set_up(edit worlds)
    _ = worlds.secretly(ann.client, others, () => rename(ann, "lensing", "quasars"))
    expect rename(bo, "lensing", "quasars").status() == 200
  })
}
