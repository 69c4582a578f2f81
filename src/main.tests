// Tests of the whole server, which find each route by themselves.
import server/access_test { Customer }
import server/request_search
import server/scenarios
import ./scenes/steps {
  add_stack, best_stack, declare, exposure, log_in, move, observe, record, reinstate, rename,
  set_places, sign_up_and_set_password, with_server, withdraw,
}

with scenarios

// The catalog belongs to the whole survey.
fn with_catalog(scene: fn()) {
  with_server(() => {
    admin = log_in("admin")
    for n in 1..=3 {
      observe(admin, [exposure("e{n}", "2027-03-01", 30)])
      expect add_stack(admin, "s{n}", ["e{n}"]).status() == 204
    }

    scene()
  })
}

// A "customer" is one astronomer.
fn set_up_customer(name: Str) -> Customer {
  (admin, person, spare) = (log_in("admin"), sign_up_and_set_password(name), log_in(name).client)
  expect set_places(admin, "kavli", 2).status() == 200
  record(admin, [move(person, "kavli", "2027-03-01"), move(person, none, "2027-03-03")])
  expect declare(person, "{name}-lensnig").status() == 201
  expect rename(person, "{name}-lensnig", "{name}-lensing").status() == 200
  for path in [
    "/exposures/e1",
    "/tiles/t1/exposures",
    "/stacks/s1",
    "/tiles/t1/stacks",
    best_stack,
  ] {
    expect person.get("{path}?person={person.id}&project={name}-lensing").status() == 200
  }

  expect withdraw(admin, ["e2", "e3"], ["s2", "s3"]).status() == 200
  expect reinstate(admin, ["e2", "e3"], ["s2", "s3"]).status() == 200
  Customer {
    people: [person.client],
    staff: [admin.client],
    staff_only: [
      "/institutions/*", "/moves", "GET /people", "POST /exposures", "POST /stacks", "/withdrawals",
      "/reinstatements",
    ],
    leavers: [(spare, spare.new_request("POST", "/logout", ""))],
  }
}

test "each route keeps astronomers apart" {
  set_time_limit(5m)
  access_test.run(with_catalog, set_up_customer)
}

test "no sequence of requests breaks a rule" (seed: request_search.Seed) {
  request_search.run(with_catalog, seed, set_up_customer)
}
