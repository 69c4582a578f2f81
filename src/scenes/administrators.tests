// Who is an administrator, as the settings change from one start to the next.
import server/scenarios { TestClient, run_command, send_sigterm, start }
import ./steps { log_in, set_places, with_two_stacks }

with scenarios

const best_stack = "/tiles/t1/best-stack"

// Restarts the server with these two settings. An empty one is the same as none.
fn restart(add: Str = "", remove: Str = "") {
  start(["ADMIN_NAME={add}", "ADMIN_PASSWORD={add} password", "REMOVE_ADMIN={remove}"])
}

// Expects the server not to start with that setting, and leaves it stopped.
fn expect_no_start(remove: Str) {
  send_sigterm()
  ended = run_command("REMOVE_ADMIN={remove}")
  expect ended.exit_code == 2 and ended.stderr.contains("REMOVE_ADMIN")
}

// The names that `GET /people` lists as administrators, in the order that they joined.
fn administrators(caller: TestClient) -> List<Text> {
  listed = caller.get("/people")
  var names = List<Text>()
  for i in 0..listed.int_at("items.size") {
    flag = listed.json_at("items.{i}.administrator")
    expect flag is "true" | "false"
    if flag == "true" { names.push(listed.text_at("items.{i}.name")) }
  }

  names
}

test "a removed administrator is an ordinary astronomer for good, even with an old token" {
  with_two_stacks(cast => {
    removed = cast.admin.client
    for (add, remove) in [("second", "admin"), ("second", "admin"), ("admin", "")] {
      restart(add, remove)
      expect set_places(removed, "kavli", 3).status() == 403
      expect removed.get("{best_stack}?person={cast.bo.id}").status() == 404
      expect removed.get(best_stack).text_at("stack.id") == "deep"
      expect administrators(log_in("second").client) == ["second"]
    }
  })
}

test "the server doesn't start if it's to remove the last administrator, or an unknown name" {
  with_two_stacks(cast => {
    expect_no_start(remove: "admin")
    expect_no_start(remove: "nobody")
    restart()
    expect set_places(cast.admin.client, "kavli", 3).status() == 200

    restart(remove: "ann")
    expect cast.ann.client.get(best_stack).text_at("stack.id") == "deep"
  })
}
