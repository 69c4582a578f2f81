// Who is an administrator, as the settings change from one start to the next.
import server/scenarios {
  fill_in_path, power_loss, program_is_running, run_command, send_sigterm, served_routes, start,
}
import ./steps {
  Person, best_stack, declare, log_in, set_places, sign_up, stranger, with_admin_as_member,
}

with scenarios

// Restarts the server with these two settings. An empty one is the same as none.
fn restart(add: Str = "", remove: Str = "") {
  start(["ADMIN_NAME={add}", "ADMIN_PASSWORD={add} password", "REMOVE_ADMIN={remove}"])
}

// Expects the server not to start with these settings, and leaves it stopped.
fn expect_no_start(add: Str = "", remove: Str) {
  if program_is_running() { send_sigterm() }
  ended = run_command("ADMIN_NAME={add} ADMIN_PASSWORD='{add} password' REMOVE_ADMIN={remove}")
  expect ended.exit_code == 2 and ended.stderr.contains("REMOVE_ADMIN")
}

// The names that `GET /people` lists as administrators, in the order that they joined.
fn administrators(caller: Person) -> List<Text> {
  listed = caller.get("/people")
  var names = List<Text>()
  for i in 0..listed.int_at("items.size") {
    flag = listed.json_at("items.{i}.administrator")
    expect flag is "true" | "false"
    if flag == "true" { names.push(listed.text_at("items.{i}.name")) }
  }

  names
}

test "a removed administrator is an ordinary astronomer for good, even with an old token" {
  with_admin_as_member((admin, _, bo) => {
    for (add, remove) in [("second", "admin"), ("second", "admin"), ("admin", "")] {
      restart(add, remove)
      expect set_places(admin, "kavli", 3).status() == 403
      expect admin.get("{best_stack}?person={bo.id}").status() == 404
      expect admin.get(best_stack).text_at("stack.id") == "b"
      expect administrators(log_in("second")) == ["second"]
    }
  })
}

test "the server doesn't start if it's to remove the last administrator, or an unknown name" {
  with_admin_as_member((admin, ann, _) => {
    expect_no_start(remove: "admin")
    expect_no_start(remove: "nobody")
    restart()
    expect set_places(admin, "kavli", 3).status() == 200

    restart(remove: "ann")
    expect ann.get(best_stack).text_at("stack.id") == "b"
  })
}

test "whatever fails, a removal lasts, and leaves the account's password, moves and projects" {
  with_admin_as_member((admin, _, _) => {
    expect declare(admin, "lensing").status() == 201
    paths = ["/people/{admin.id}", "/people/{admin.id}/projects"]
    before = paths.map(path => admin.get(path).body)
    simulate(() => restart(add: "second", remove: "admin"))
    expect admin.get("/people").status() == 403

    power_loss()
    restart(add: "admin")
    expect administrators(log_in("second")) == ["second"]
    expect paths.map(path => log_in("admin").get(path).body) == before
  })
}

test "REMOVE_ADMIN finds a name that has an @, or is in another case" {
  with_admin_as_member((admin, _, _) => {
    _ = sign_up("cy@example.org")
    restart(add: "di@example.org", remove: "cy@example.org")
    expect administrators(admin) == ["admin", "di@example.org"]
    restart(remove: "DI@example.org")
    expect administrators(admin) == ["admin"]
  })
}

test "nobody becomes an administrator by asking to as they sign up" {
  with_admin_as_member((admin, _, _) => {
    body = `{"name":"cy","password":"cy password","role":1,"administrator":true}`
    expect stranger().post("/join", body).status() == 200
    expect administrators(admin) == ["admin"]
  })
}

// The status of each route for this caller, when it's asked about someone else.
fn statuses(caller: Person, other: Str) -> List<Text> {
  var found = List<Text>()
  for (method, pattern) in served_routes() {
    if pattern == "/logout" { continue }  // The caller's token is needed again.
    for path in fill_in_path("{pattern}?person=:id", [other]) {
      reply = caller.client.call(method, path, if method == "GET" { "" } else { "\{}" })
      found.push("{method} {pattern} {reply.status()}")
    }
  }

  found
}

// The first two have accounts from the start. A name with an @ is one that the library doubts.
const accounts: List<Text> = ["admin", "cy@example.org", "second", "di@example.org"]
type NameIndex = Int where 0 <= it < 4

data Start { add: NameIndex?, remove: NameIndex?, removes_in_upper_case: Bool }
type Starts = List<Start> where it.size <= 6

// Restarts the server, and does to `is_admin` what the README says that the settings do.
fn try_start(edit is_admin: Map<Text, Bool>, settings: Start) {
  (add, name) =
    (settings.add.map(i => accounts[i]) else "", settings.remove.map(i => accounts[i]) else "")
  remove: Text = if settings.removes_in_upper_case { name.upper_ascii() } else { name }
  if add != "" and not is_admin.has(add) { is_admin[add] = true }
  if name == "" { return restart(add) }

  if is_admin.has(name) and is_admin.any((other, is_one) => is_one and other != name) {
    is_admin[name] = false
    restart(add, remove)
  } else {
    expect_no_start(add, remove)
    restart()
  }
}

test "after any starts, only the administrators can do more than a new astronomer" (
  starts: Starts,
) {
  set_time_limit(5m)
  with_admin_as_member((admin, _, bo) => {
    ordinary = statuses(sign_up("newcomer"), bo.id)
    var people = Map.of_pairs([(accounts[0], admin), (accounts[1], sign_up(accounts[1]))])
    var is_admin = Map.of_pairs([(accounts[0], true), (accounts[1], false)])
    for settings in starts {
      try_start(edit is_admin, settings)
      expected = is_admin.filter_map((name, is_one) => if is_one { copy name } else { none })
      for name, is_one in is_admin {
        person = people.get_or_insert_by(name, () => log_in(name))
        expect (statuses(person, bo.id) != ordinary) == is_one
        if is_one { expect administrators(person).sorted() == expected.sorted() }
      }
    }
  })
}
