// Tokens, the list of accounts, and changing a password, which shuts out whoever had the old one or
// a token.
import json
import tasks
import server/scenarios { Reply, day, kill, move_clock, start }
import ./steps {
  best_stack, change_password, expect_refusal, holder_of, log_in, offer, public_only, set_places,
  stranger, with_survey,
}

with scenarios

fn send_password(path: Str, name: Str, password: Str) -> Reply {
  stranger().post(path, json.object().put("name", name).put("password", password).finish())
}

test "a new password ends the old one and every earlier token, even after a restart" {
  with_survey((_, ann, bo) => {
    earlier = [ann, log_in("ann")]
    changed = change_password(earlier[0], "ann password", "a better secret")
    expect changed.status() == 200
    for _ in 0..2 {
      for holder in earlier { expect holder.get(best_stack).status() == 401 }
      expect holder_of(changed).get(best_stack).text_at("stack.id") == "b"
      expect send_password("/login", "ann", "ann password").status() == 401
      expect bo.get(best_stack).status() == 200

      // The two replies differ only in their tokens.
      login = send_password("/login", "ann", "a better secret")
      expect login.status() == 200
      expect login.body.replace(login.text_at("token"), changed.text_at("token")) == changed.body
      kill()
      start([])
    }
  })
}

test "a refused change of password changes nothing" {
  with_survey((_, ann, _) => {
    wrong = change_password(ann, "a wrong guess", "a better secret")
    expect_refusal(wrong, 403, "bad_password")
    for weak in ["a", "", "password", "x".repeat(4097)] {
      expect send_password("/join", "cy", weak).status() == 400
      expect change_password(ann, "ann password", weak).status() == 400
    }

    expect ann.post("/password", `{"new_password":"a better secret"}`).status() == 400
    expect change_password(stranger(), "ann password", "a better secret").status() == 401
    expect ann.get(best_stack).text_at("stack.id") == "b"
    expect send_password("/login", "ann", "ann password").status() == 200
    expect send_password("/login", "ann", "a better secret").status() == 401
  })
}

test "ADMIN_PASSWORD doesn't undo an administrator's change of password" {
  with_survey((admin, _, _) => {
    expect change_password(admin, "admin password", "a better secret").status() == 200
    start([])
    expect send_password("/login", "admin", "admin password").status() == 401
    signed_in = holder_of(send_password("/login", "admin", "a better secret"))
    expect set_places(signed_in, "kavli", 3).status() == 200
  })
}

test "a thief who logs in as the password is changed, or repeats an old login, is left no token" {
  with_survey((_, ann, _) => {
    thief = stranger().with_idempotency_key("login")
    stolen = `{"name":"ann","password":"ann password"}`
    expect thief.post("/login", stolen).status() == 200
    replies = simulate(only: [], () => tasks.map_index(3, i => if i == 0 {
      change_password(ann, "ann password", "a better secret")
    } else {
      send_password("/login", "ann", "ann password")
    }))

    expect holder_of(replies[0]).get(best_stack).status() == 200
    for login in replies[1..] {
      expect login.status() == 401 or holder_of(login).get(best_stack).status() == 401
    }

    expect thief.post("/login", stolen).status() == 401
  })
}

test "of two changes at once, only one is confirmed, and only its password works" {
  with_survey((_, ann, _) => {
    holders = [ann, log_in("ann")]
    replies = simulate(only: [], () => {
      tasks.map_index(2, i => change_password(holders[i], "ann password", "secret number {i}"))
    })

    expect replies.count(reply => reply.status() == 200) == 1
    for i, reply in replies {
      expect send_password("/login", "ann", "secret number {i}").status()
        == if reply.status() == 200 { 200 } else { 401 }
    }
  })
}

test "whatever fails, the password and the tokens change together, and stay so once confirmed" {
  with_survey((_, ann, _) => {
    spare = log_in("ann")
    reply = simulate(() => change_password(ann, "ann password", "a better secret"))

    is_changed = send_password("/login", "ann", "a better secret").status() == 200
    if reply.end is :status(200) { expect is_changed }
    expected = if is_changed { 401 } else { 200 }
    expect send_password("/login", "ann", "ann password").status() == expected
    for holder in [ann, spare] { expect holder.get(best_stack).status() == expected }
  })
}

test "a password of the wrong length is refused with the limit in its message" {
  with_survey((_, ann, _) => {
    for (weak, limit) in [
      ("a", "at least 8 characters"),
      ("x".repeat(4097), "at most 4096 bytes"),
    ] {
      expect send_password("/join", "cy", weak).text_at("message").contains(limit)
      expect change_password(ann, "ann password", weak).text_at("message").contains(limit)
    }
  })
}

test "logging out ends just that token, and the others end after 30 days" {
  with_survey((_, _, bo) => {
    second = log_in("bo")
    move_clock(day * 29)
    expect second.post("/logout", "").status() == 204
    expect second.get(best_stack).status() == 401
    expect offer(bo) == public_only

    move_clock(day * 2)
    expect bo.get(best_stack).status() == 401
    expect offer(log_in("bo")) == public_only
  })
}

test "an administrator can page through the accounts" {
  with_survey((admin, _, _) => {
    first = admin.get("/people?limit=2")
    rest = admin.get("/people?from={first.text_at("next")}")
    names = [
      first.text_at("items.0.name"),
      first.text_at("items.1.name"),
      rest.text_at("items.0.name"),
    ]
    expect names.sorted().join(" ") == "admin ann bo" and rest.json_at("next") == "null"
  })
}
