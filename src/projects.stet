// The routes for the projects that each astronomer has declared.
import error
import json { Json }
import time { Date }
import server/http { Created, Reply, Request, Response, SignedIn }
import server/verbs { Verbs }
import ./access { Subject }
import ./career { Day, day_of }
import ./name { Name }
import ./paging { Page, Wanted }
import ./state { database, Project, State, Summary }

pub fn add_routes(edit router: http.Router<Text>) {
  router.write("POST /projects", declare)
  router.read("GET /people/:id/projects", list)
}

const max_projects = 1000

pub data NewProject is Json { name: Name, summary: Summary }
pub data ProjectView is Json { name: Text, summary: Text, declared_on: Date }

fn view(name: Str, project: Project) -> ProjectView {
  declared_on = Date.from_day_number(project.declared_on)
  ProjectView { name, summary: project.summary, declared_on }
}

fn declare(caller: SignedIn<Text>, request: Request, new: NewProject) -> Response {
  database.write(request, caller, (state, tx) => {
    project = project_for(state, tx.user_id, new, day_of(tx.now))
    state.projects.insert((tx.user_id, new.name), project)
    Created(view(new.name, project)).respond()
  })
}

pub fn project_for(state: State, person: Str, new: NewProject, today: Day) -> Project {
  // A member who was wrongly refused would lose the project's data on leaving.
  claim if check_limit never failed {
    succeeds
      == (state.career(person).is_member_on(today)
        and state.projects.row((person, new.name)) is none)
  }

  claim if succeeds {
    result.declared_on == today and result.summary == new.summary
  }

  if not state.career(person).is_member_on(today) {
    fail error.forbidden("only a member can declare a project", code: "no_membership")
  }

  if state.projects.has((person, new.name)) {
    fail error.conflict("you have already declared that project", code: "already_declared")
  }

  check_limit(state, person)
  Project { declared_on: today, summary: new.summary }
}

fn check_limit(state: State, person: Str) {
  if state.projects.count_under(person) >= max_projects {
    fail error.conflict("you can have {max_projects} projects", code: "too_many_projects")
  }
}

fn list(caller: SignedIn<Text>, request: Request, id: Str, wanted: Wanted) -> Page<ProjectView> {
  person = access.subject(caller, id)
  database.read(request, state => project_page(state, person, wanted))
}

pub fn project_page(state: State, person: Subject, wanted: Wanted) -> Page<ProjectView> {
  claim every item in result.items {
    state.projects.row((person.id, item.name)) is some(project) and item == view(item.name, project)
  }

  rows = state.projects.all().under(person.id)
  page = rows.page(wanted.from, wanted.limit, ((_, name), project) => view(name, project))
  Page { items: page.items, next: page.next }
}
