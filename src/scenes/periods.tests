// The private period, as PRIVATE_DAYS changes from one start to the next.
import server/scenarios { TestClient, becomes_true, send_sigterm, start_command }
import ./steps { date, exposure, observe, with_survey }

with scenarios

// Runs the stopped server for the length of `scene`. PRIVATE_DAYS is unset if `setting` is none,
// which `start` can't arrange, since its variables last.
fn run_with(setting: Str?, scene: fn()) {
  server = start_command(if setting is some(value) { "PRIVATE_DAYS={value}" } else { "" })
  expect becomes_true(10s, () => server.stdout().contains("ready"))
  scene()
  server.signal(:term)
  expect server.wait_for_exit(30s) == 0
}

test "a start without a private period keeps the last one that was given" {
  with_survey((admin, _, bo) => {
    send_sigterm()
    run_with("730", () => {})
    for (setting, id) in [(none, "e3"), (some(""), "e4")] {
      run_with(setting, () => {
        observe(admin, [exposure(id, date(-400), 30)])
        shown = bo.client.get("/exposures/{id}")
        expect shown.text_at("public_on") == date(330) and shown.json_at("available") == "false"
      })
    }

    run_with("100", () => {})
    run_with(none, () => {
      observe(admin, [exposure("e5", date(-400), 30)])
      for (id, on) in [("e5", -300), ("e2", 355), ("e3", 330)] {
        expect bo.client.get("/exposures/{id}").text_at("public_on") == date(on)
      }
    })
  })
}
