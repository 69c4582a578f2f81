// Changing a password, which shuts out whoever had the old one or a token.
import json
import server/scenarios { Reply, TestClient, anonymous, as_user, kill, start }
import ./steps { log_in, set_places, with_two_stacks }

with scenarios

const best_stack = "/tiles/t1/best-stack"

fn change(caller: TestClient, old_password: Str, new_password: Str) -> Reply {
  body = json.object().put("old_password", old_password).put("new_password", new_password)
  caller.post("/password", body.finish())
}

fn enter(path: Str, name: Str, password: Str) -> Reply {
  anonymous().post(path, json.object().put("name", name).put("password", password).finish())
}

fn client_of(login: Reply) -> TestClient { as_user("holder").with_login(login) }

test "a new password ends the old one and every earlier token, even after a restart" {
  with_two_stacks(cast => {
    earlier = [cast.ann.client, log_in("ann").client]
    changed = change(earlier[0], "ann password", "a better secret")
    expect changed.status() == 200
    for _ in 0..2 {
      for client in earlier { expect client.get(best_stack).status() == 401 }
      expect client_of(changed).get(best_stack).text_at("stack.id") == "deep"
      expect enter("/login", "ann", "ann password").status() == 401
      expect cast.bo.client.get(best_stack).status() == 200

      // The two replies differ only in their tokens.
      login = enter("/login", "ann", "a better secret")
      expect login.status() == 200
      expect login.body.replace(login.text_at("token"), changed.text_at("token")) == changed.body
      kill()
      start([])
    }
  })
}

test "a refused change of password changes nothing" {
  with_two_stacks(cast => {
    wrong = change(cast.ann.client, "a wrong guess", "a better secret")
    expect wrong.status() == 403 and wrong.text_at("error") == "bad_password"
    for weak in ["a", "", "password", "x".repeat(4097)] {
      expect enter("/join", "cy", weak).status() == 400
      expect change(cast.ann.client, "ann password", weak).status() == 400
    }

    expect cast.ann.client.post("/password", `{"new_password":"a better secret"}`).status() == 400
    expect change(anonymous(), "ann password", "a better secret").status() == 401
    expect cast.ann.client.get(best_stack).text_at("stack.id") == "deep"
    expect enter("/login", "ann", "ann password").status() == 200
    expect enter("/login", "ann", "a better secret").status() == 401
  })
}

test "ADMIN_PASSWORD doesn't undo an administrator's change of password" {
  with_two_stacks(cast => {
    expect change(cast.admin.client, "admin password", "a better secret").status() == 200
    start([])
    expect enter("/login", "admin", "admin password").status() == 401
    admin = client_of(enter("/login", "admin", "a better secret"))
    expect set_places(admin, "kavli", 3).status() == 200
  })
}
