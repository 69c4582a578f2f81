// Sends the built server the largest request that each route allows, and kills it to see that they
// were saved. It's run in an empty folder, with the program in PROGRAM and its address in URL.
import exec
import json { Json }
import settings
import time { Date }
import web

data Login is Json { name: Text, password: Text }
data NewPassword is Json { old_password: Text, new_password: Text }
data Session is Json { id: Text, token: Text }
data Places is Json { places: Int }
data Move is Json { person: Text, to: Text, on: Date }
data Moves is Json { moves: List<Move> }
data Exposure is Json { id: Text, tile: Text, taken_on: Date, seconds: Int }
data Exposures is Json { exposures: List<Exposure> }
data Stack is Json { id: Text, tile: Text, exposures: List<Text> }
data StackView is Json { exposures: List<Exposure> }
data Best is Json { id: Text, seconds: Int }
data Better is Json { id: Text, opens_on: Date }
data Choice is Json { stack: Best, better: Better? }
data Batch is Json { exposures: List<Text>, reason: Text }
data TurnedStack is Json { id: Text }
data Turned is Json { stacks: List<TurnedStack> }
data Project is Json { name: Text, summary: Text }
data Projects is Json { items: List<Project>, next: Text? }

const password = "a long password"

// Starts the server, and waits until it says that it's ready.
fn start() -> exec.Child {
  program = settings.program("PROGRAM") else panic("PROGRAM isn't set")
  options = exec.Start {
    output: :pipe,
    error: :inherit,
    overrides: exec.any_environment(),
    env: [
      exec.Variable { name: "ADMIN_NAME", value: "admin" },
      exec.Variable { name: "ADMIN_PASSWORD", value: password },
    ],
  }

  :started(server) = exec.start(program, options) else panic("the server didn't start")
  if Exec.stream(server, :output)?.next() is none { panic("the server didn't start") }
  server
}

fn long_name(number: Int) -> Text { number.zero_pad(64) }
fn later(day: Date, days: Int) -> Date { day.plus_days(days) else panic("the date is in range") }

fn post<T: Json>(api: web.Client, path: Url, body: T) {
  _ = api.post(path, :json(json.encode(body)))
}

// The person moves back and forth between two institutions, every day from `first` on.
fn plan_moves(api: web.Client, person: Str, first: Date) {
  for number in 0..2 {
    body = web.Body.json(json.encode(Places { places: 1 }))
    _ = api.request("/institutions/{long_name(number)}", web.Request { method: "PUT", body })
  }

  moves = List.filled_by(1000, i => Move { person, to: long_name(i % 2), on: later(first, i) })
  post(api, "/moves", Moves { moves })
}

// Adds 10,000 exposures, of which only the last 1,000 are private, and 200 stacks of 1,000 beside
// the two that matter.
fn fill_tile(api: web.Client, today: Date) {
  tile = long_name(0)
  for batch in 0..10 {
    taken_on = if batch == 9 { today } else { later(today, -1000) }
    exposures = List.filled_by(1000, i => {
      Exposure { id: long_name(batch * 1000 + i), tile, taken_on, seconds: 1_000_000 }
    })

    post(api, "/exposures", Exposures { exposures })
  }

  ids = List.filled_by(10_000, i => long_name(i))
  post(api, "/stacks", Stack { id: "all", tile, exposures: ids })
  post(api, "/stacks", Stack { id: "public", tile, exposures: copy ids[..9000] })
  for i in 0..200 {
    post(api, "/stacks", Stack { id: "s{i}", tile, exposures: copy ids[i * 45..i * 45 + 1000] })
  }
}

// Adds the tile "deep", whose stack number k has all but the first 20k of its 10,000 exposures.
// They're all public. Returns their ids.
fn fill_deep_field(api: web.Client, today: Date) -> List<Text> {
  (ids, taken_on) = (List.filled_by(10_000, i => long_name(10_000 + i)), later(today, -1000))
  for batch in ids.chunks(1000) {
    exposures = batch.map(id => Exposure { id, tile: "deep", taken_on, seconds: 30 })
    post(api, "/exposures", Exposures { exposures })
  }

  for k in 0..300 {
    post(api, "/stacks", Stack { id: "d{k}", tile: "deep", exposures: copy ids[20 * k..] })
  }

  ids
}

// Sends a batch that should block or unblock just the deep field's first 50 stacks.
fn turn_50_stacks(api: web.Client, path: Url, batch: Batch) {
  turned = api.post_json<Turned>(path, json.encode(batch)).stacks.map(stack => stack.id)
  if turned != List.filled_by(50, k => "d{k}").sorted() { panic("the wrong stacks were listed") }
}

// It's the fastest of five tries that counts, since the machine may be busy.
fn check_deep_field(api: web.Client, expected: Best) {
  var fastest = 1h
  for _ in 0..5 {
    began = Clock.monotonic()
    choice = api.get_json<Choice>("/tiles/deep/best-stack")
    fastest = min(fastest, Clock.monotonic() - began)
    if choice.stack != expected { panic("the wrong stack of the deep field was offered") }
  }

  if fastest >= 100ms {
    panic("the deep field's best stack took a tenth of a second")
  }
}

// Gives the caller a place and 1,000 of the largest projects, and corrects the first of them.
// Returns the projects that they should then have.
fn correct_full_list(api: web.Client, person: Str, today: Date) -> List<Project> {
  places = web.Body.json(json.encode(Places { places: 1 }))
  _ = api.request("/institutions/kavli", web.Request { method: "PUT", body: places })
  post(api, "/moves", Moves { moves: [Move { person, to: "kavli", on: today }] })
  projects = List.filled_by(1001, i => Project { name: long_name(i), summary: i.zero_pad(4000) })
  for project in projects[..1000] { post(api, "/projects", project) }
  body = web.Body.json(json.encode(projects[1000]))
  _ = api.request("/projects/{projects[0].name}", web.Request { method: "PATCH", body })
  copy projects[1..]
}

// Pages end early when their summaries are long.
fn list_projects(api: web.Client, person: Str) -> List<Project> {
  var projects = List<Project>(), from = ""
  loop {
    page = api.get_json<Projects>("/people/{person}/projects?limit=1000&from={from}")
    projects.extend(page.items)
    from = page.next else return projects
  }
}

fn main() {
  url = settings.url("URL") else panic("URL isn't set")
  var api = web.Client { site: web.site(url) }, server = start()
  ann = api.post_json<Session>("/join", json.encode(Login { name: "ann", password }))
  admin = api.post_json<Session>("/login", json.encode(Login { name: "admin", password }))
  api.auth = web.bearer_from_secret(copy admin.token, url)
  today = time.date(Clock.now())
  arrival = later(today, 30)
  plan_moves(api, ann.id, arrival)
  fill_tile(api, today)
  deep_ids = fill_deep_field(api, today)
  batch = Batch { exposures: copy deep_ids[..1000], reason: "x".repeat(500) }
  turn_50_stacks(api, "/withdrawals", batch)
  projects = correct_full_list(api, admin.id, today)
  api.auth = web.bearer_from_secret(copy ann.token, url)
  new_password = "0123456789abcdef".repeat(256)
  change = NewPassword { old_password: password, new_password }
  _ = api.post_json<Session>("/password", json.encode(change))

  _ = exec.stop(server, :kill, 0s)
  server = start()
  login =
    api.post_json<Session>("/login", json.encode(Login { name: "ann", password: new_password }))
  api.auth = web.bearer_from_secret(copy login.token, url)
  expected = Choice {
    stack: Best { id: "public", seconds: 9_000_000_000 },
    better: Better { id: "all", opens_on: arrival },
  }

  if api.get_json<Choice>("/tiles/{long_name(0)}/best-stack") != expected {
    panic("the wrong stacks were offered")
  }

  if api.get_json<StackView>("/stacks/all").exposures.size != 10_000 { panic("exposures are lost") }
  check_deep_field(api, Best { id: "d50", seconds: 270_000 })
  api.auth = web.bearer_from_secret(copy admin.token, url)
  if list_projects(api, admin.id) != projects { panic("the correction is lost") }

  turn_50_stacks(api, "/reinstatements", batch)
  api.auth = web.bearer_from_secret(copy login.token, url)
  check_deep_field(api, Best { id: "d0", seconds: 300_000 })
  if exec.stop(server, :term, 10s) is not :exited(0) { panic("the server didn't stop cleanly") }
}
