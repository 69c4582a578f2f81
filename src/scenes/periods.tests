// When a private period ends, and how PRIVATE_DAYS changes it from one start to the next.
import server/scenarios {
  becomes_true, move_clock, power_loss, run_command, send_sigterm, set_disk_fault, start,
  start_command,
}
import ./steps {
  add_stack, date, exposure, log_in, observe, offer, sign_up, stranger, with_server, with_survey,
}

with scenarios

// Runs the stopped server for the length of `scene`. Unlike those of `start`, these variables are
// unset again afterward.
fn run_with(variables: Str, is_killed: Bool = false, scene: fn()) {
  server = start_command(variables)
  expect becomes_true(10s, () => server.stdout().contains("ready"))
  scene()
  server.signal(if is_killed { :kill } else { :term })
  exit_code = server.wait_for_exit(30s) else panic("the server didn't stop")
  expect is_killed or exit_code == 0
}

test "an exposure opens to outsiders when its private period ends" {
  with_server(() => {
    observe(log_in("admin"), [exposure("e1", date(-364), 30)])
    cy = sign_up("cy")
    expect cy.get("/exposures/e1").body
      == "\{\"id\":\"e1\",\"tile\":\"t1\",\"taken_on\":\"{date(-364)}\",\"public_on\":\"{date(1)}\","
        + "\"seconds\":30,\"available\":false,\"opens_on\":\"{date(1)}\",\"withdrawn\":null}"
    move_clock(14h + 58m)  // to just before midnight
    expect cy.get("/exposures/e1").json_at("available") == "false"
    move_clock(2m)
    expect cy.get("/exposures/e1").body
      .ends_with(`"available":true,"opens_on":null,"withdrawn":null}`)
    expect cy.get("/exposures/e2").status() == 404
    expect stranger().get("/exposures/e1").status() == 401
  })
}

test "a new private period applies only to exposures that are registered afterward" {
  with_server(() => {
    admin = log_in("admin")
    observe(admin, [exposure("e1", date(0), 30)])
    send_sigterm()
    start(["PRIVATE_DAYS=10"])
    observe(admin, [exposure("e2", date(0), 30)])
    cy = sign_up("cy")
    expect cy.get("/exposures/e1").text_at("public_on") == date(365)
    expect cy.get("/exposures/e2").text_at("public_on") == date(10)
  })
}

test "with a period of 0 days, a new exposure is public at once, and an older one still waits" {
  with_survey((admin, _, bo) => {
    start(["PRIVATE_DAYS=0"])
    observe(admin, [exposure("e3", date(0), 10)])
    expect add_stack(admin, "c", ["e1", "e3"]).status() == 204
    expect bo.get("/exposures/e3").text_at("public_on") == date(0)
    expect offer(bo) == "c, then b on {date(355)}"
  })
}

test "a start without a private period keeps the last one that was given" {
  with_survey((admin, _, bo) => {
    send_sigterm()
    run_with("PRIVATE_DAYS=730", () => {})
    for (variables, id) in [("", "e3"), ("PRIVATE_DAYS=", "e4")] {
      run_with(variables, () => {
        observe(admin, [exposure(id, date(-400), 30)])
        shown = bo.get("/exposures/{id}")
        expect shown.text_at("public_on") == date(330) and shown.json_at("available") == "false"
      })
    }

    run_with("PRIVATE_DAYS=100", () => {})
    run_with("", () => {
      observe(admin, [exposure("e5", date(-400), 30)])
      for (id, on) in [("e5", -300), ("e2", 355), ("e3", 330)] {
        expect bo.get("/exposures/{id}").text_at("public_on") == date(on)
      }
    })
  })
}

test "whatever fails, the period that a server starts with is kept" {
  with_survey((admin, _, bo) => {
    simulate(() => start(["PRIVATE_DAYS=730"]))
    power_loss()
    start(["PRIVATE_DAYS="])
    observe(admin, [exposure("e3", date(-400), 30)])
    expect bo.get("/exposures/e3").text_at("public_on") == date(330)
  })
}

test "on a full disk, a server starts with the period that it has, but not with a new one" {
  with_survey((admin, ann, _) => {
    start(["PRIVATE_DAYS=730"])
    send_sigterm()
    set_disk_fault(:full)
    expect run_command("PRIVATE_DAYS=100").exit_code == 1
    start([])
    expect offer(ann) == "b"

    set_disk_fault(:ok)
    start(["PRIVATE_DAYS="])
    observe(admin, [exposure("e3", date(-400), 30)])
    expect ann.get("/exposures/e3").text_at("public_on") == date(330)
  })
}

type Days = Int where 0 <= it <= 36_500
type Setting = unset | empty | given(Days) | too_long | beside_bad_removal(Days)

fn Setting.variables(self) -> Text {
  match self {
    :unset => ""
    :empty => "PRIVATE_DAYS="
    :given(days) => "PRIVATE_DAYS={days}"
    :too_long => "PRIVATE_DAYS=36501"
    :beside_bad_removal(days) => "PRIVATE_DAYS={days} REMOVE_ADMIN=nobody"
  }
}

data Start { setting: Setting, registers: Bool, is_killed: Bool }
type Starts = List<Start> where it.size <= 6

test "after any starts, an exposure is private for the period that was last given" (
  starts: Starts,
) {
  set_time_limit(5m)
  all_starts = starts + [Start { setting: :unset, registers: true, is_killed: false }]
  with_survey((admin, _, bo) => {
    send_sigterm()
    var period = 365, public_days = Map<Text, Int>()
    public_days["e2"] = 355
    for at, Start { setting, registers, is_killed } in all_starts {
      if setting is :too_long | :beside_bad_removal(_) {
        expect run_command(setting.variables()).exit_code == 2
        continue
      }

      if setting is :given(days) { period = days }
      run_with(setting.variables(), is_killed, () => {
        if not registers { return }
        observe(admin, [exposure("n{at}", date(0), 30)])
        public_days["n{at}"] = period
        for id, on in public_days {
          expect bo.get("/exposures/{id}").text_at("public_on") == date(on)
        }
      })
    }
  })
}
