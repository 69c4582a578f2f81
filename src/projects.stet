// The routes for the projects that each astronomer has declared.
import error
import json { Json }
import time { Date }
import server/http { Created, Reply, Request, Response, SignedIn }
import server/verbs { Verbs }
import ./access { Subject }
import ./career { Day, day_of }
import ./name { Name }
import ./paging { Page, Wanted }
import ./state { database, Project, State, Summary }

pub fn add_routes(edit router: http.Router<Text>) {
  router.write("POST /projects", declare)
  router.write("PATCH /projects/:name", correct)
  router.read("GET /people/:id/projects", list)
}

const max_projects = 1000

pub data NewProject is Json { name: Name, summary: Summary }
pub data ProjectView is Json { name: Text, summary: Text, declared_on: Date }

fn view(name: Str, project: Project) -> ProjectView {
  declared_on = Date.from_day_number(project.declared_on)
  ProjectView { name, summary: project.summary, declared_on }
}

fn declare(caller: SignedIn<Text>, request: Request, new: NewProject) -> Response {
  database.write(request, caller, (state, tx) => {
    project = project_for(state, tx.user_id, new, day_of(tx.now))
    state.projects.insert((tx.user_id, new.name), project)
    Created(view(new.name, project)).respond()
  })
}

pub fn project_for(state: State, person: Str, new: NewProject, today: Day) -> Project {
  // A member who was wrongly refused would lose the project's data on leaving.
  claim if check_limit never failed {
    succeeds
      == (state.career(person).is_member_on(today)
        and state.projects.row((person, new.name)) is none)
  }

  claim if succeeds {
    result.declared_on == today and result.summary == new.summary
  }

  if not state.career(person).is_member_on(today) {
    fail error.forbidden("only a member can declare a project", code: "no_membership")
  }

  check_undeclared(state, person, new.name)
  check_limit(state, person)
  Project { declared_on: today, summary: new.summary }
}

fn check_undeclared(state: State, person: Str, name: Str) {
  if state.projects.has((person, name)) {
    fail error.conflict("you have already declared that project", code: "already_declared")
  }
}

fn check_limit(state: State, person: Str) {
  if state.projects.count_under(person) >= max_projects {
    fail error.conflict("you can have {max_projects} projects", code: "too_many_projects")
  }
}

pub data Correction { name: Name? = none, summary: Summary? = none }
  where name is not none or summary is not none, "must have a name or a summary"

Correction is Json { null_is_none = false }

// `name` isn't a `Name`, or a malformed one would get 404 ahead of a bad body's 400.
fn correct(
  caller: SignedIn<Text>,
  request: Request,
  name: Str,
  correction: Correction,
) -> Response {
  database.write(request, caller, (state, tx) => {
    http.json_of(200, make_correction(edit state, tx.user_id, name, correction, day_of(tx.now)))
  })
}

pub fn make_correction(
  edit state: State,
  person: Str,
  name: Str,
  correction: Correction,
  today: Day,
) -> ProjectView {
  spec target = correction.name else name

  // It's refused only for an undeclared project, a name that's taken, or a change to a project that
  // its owner left with.
  claim succeeds
    == ((old state).projects.row((person, name)) is some(before)
      and (target == name or (old state).projects.row((person, target)) is none)
      and ((target == name and (correction.summary else before.summary) == before.summary)
        or not (state.career(person).departure(today) is some(left) and before.declared_on < left)))

  // The project is as the correction says, keeps its date, and is no longer under any other name.
  claim if succeeds {
    (old state).projects.row((person, name)) is some(before)
      and state.projects.row((person, target)) is some(after)
      and after.declared_on == before.declared_on
      and after.summary == (correction.summary else before.summary)
      and result == view(target, after)
      and (target == name or state.projects.row((person, name)) is none)
  }

  // No other project is changed, and nobody gains or loses one.
  claim every key: (Text, Text) {
    if key != (person, name)
        and ((old state).projects.row(key) is not none or key != (person, target)) {
      state.projects.row(key) == (old state).projects.row(key)
    }
  }

  claim state.projects.count_under(person) == (old state).projects.count_under(person)
  claim identical(state, State { ..old state, projects: state.projects })

  was = error.found(state.projects.get((person, name)))
  new_name: Text = correction.name else name
  project = Project { ..was, summary: correction.summary else was.summary }
  if new_name != name { check_undeclared(state, person, new_name) }

  // Or else a leaver's old declaration could become any new project.
  if (new_name != name or project != was)
      and state.career(person).left_after(was.declared_on, today) {
    fail error.forbidden("only a member can correct that project", code: "no_membership")
  }

  if new_name != name { state.projects.remove((person, name)) }
  state.projects.put((person, new_name), project)
  view(new_name, project)
}

fn list(caller: SignedIn<Text>, request: Request, id: Str, wanted: Wanted) -> Page<ProjectView> {
  person = access.subject(caller, id)
  database.read(request, state => project_page(state, person, wanted))
}

pub fn project_page(state: State, person: Subject, wanted: Wanted) -> Page<ProjectView> {
  claim every item in result.items {
    state.projects.row((person.id, item.name)) is some(project) and item == view(item.name, project)
  }

  rows = state.projects.all().under(person.id)
  page = rows.page(wanted.from, wanted.limit, ((_, name), project) => view(name, project))
  Page { items: page.items, next: page.next }
}
