// The routes for the projects that each astronomer has declared.
import error
import json { Json }
import time { Date }
import server/http { Created, Reply, Request, Response, SignedIn }
import server/verbs { Verbs }
import ./access
import ./career { day_of }
import ./name { Name }
import ./paging { Page, Wanted }
import ./state { database, Project, Summary }

pub fn add_routes(edit router: http.Router<Text>) {
  router.write("POST /projects", declare)
  router.read("GET /people/:id/projects", list)
}

const max_projects = 1000

data NewProject is Json { name: Name, summary: Summary }
data ProjectView is Json { name: Text, summary: Text, declared_on: Date }

fn view(name: Str, project: Project) -> ProjectView {
  declared_on = Date.from_day_number(project.declared_on)
  ProjectView { name, summary: project.summary, declared_on }
}

fn declare(caller: SignedIn<Text>, request: Request, new: NewProject) -> Response {
  database.write(request, caller, (state, tx) => {
    today = day_of(tx.now)
    if not state.career(tx.user_id).is_member_on(today) {
      fail error.forbidden("only a member can declare a project", code: "no_membership")
    }

    if state.projects.has((tx.user_id, new.name)) {
      fail error.conflict("you have already declared that project", code: "already_declared")
    }

    if state.projects.count_under(tx.user_id) >= max_projects {
      fail error.conflict("you can have {max_projects} projects", code: "too_many_projects")
    }

    project = Project { declared_on: today, summary: new.summary }
    state.projects.insert((tx.user_id, new.name), project)
    Created(view(new.name, project)).respond()
  })
}

fn list(caller: SignedIn<Text>, request: Request, id: Str, wanted: Wanted) -> Page<ProjectView> {
  person = access.subject(caller, id)
  database.read(request, state => {
    rows = state.projects.all().under(person.id)
    page = rows.page(wanted.from, wanted.limit, ((_, name), project) => view(name, project))
    Page { items: page.items, next: page.next }
  })
}
