// Proves that what an astronomer is told doesn't depend on anyone else's moves or projects. Nothing
// calls this code.
import error
import ./access { Subject }
import ./career { Career, Day }
import ./decisions { ChoiceView, ExposureView, StackSummary, StackView }
import ./moves { PersonView }
import ./name { Name }
import ./notices { NoticeView }
import ./paging { Page, Wanted }
import ./projects { Correction, NewProject, ProjectView }
import ./state { Project, State }

// Each route that reads the stored data for an astronomer. Add a case for each new one.
pub type Route =
  | exposure(id: Name)
  | exposures(tile: Name, wanted: Wanted)
  | stack(id: Name)
  | stacks(tile: Name, wanted: Wanted)
  | best_stack(tile: Name)
  | notices(Wanted)
  | person
  | projects(Wanted)
  | declare(NewProject)
  | correct(name: Text, correction: Correction)

// `access.subject` only gives an astronomer the Subject for themselves.
pub data Question { route: Route, viewer: Subject, project: Name?, today: Day }

type Outcome =
  | exposure(ExposureView)
  | exposures(Page<ExposureView>)
  | stack(StackView)
  | stacks(Page<StackSummary>)
  | best_stack(ChoiceView)
  | notices(Page<NoticeView>)
  | person(PersonView)
  | projects(Page<ProjectView>)
  | declared(Project)
  | corrected(ProjectView)
  | refused(error.Error)

fn reply_to(state: State, question: Question) -> Outcome {
  Question { route, viewer, project, today } = question
  rights = state.rights(viewer.id, project, today)
  match route {
    :exposure(id) => :exposure(decisions.find_exposure(state, rights, id))
    :exposures(tile, wanted) => :exposures(decisions.exposure_page(state, rights, tile, wanted))
    :stack(id) => :stack(decisions.find_stack(state, rights, id))
    :stacks(tile, wanted) => :stacks(decisions.stack_page(state, rights, tile, wanted))
    :best_stack(tile) => :best_stack(decisions.choice_view(state, rights, tile))
    :notices(wanted) => :notices(notices.notice_page(state, wanted))
    :person => :person(moves.person_view(state, viewer, today))
    :projects(wanted) => :projects(projects.project_page(state, viewer, wanted))
    :declare(new) => :declared(projects.project_for(state, viewer.id, new, today))
    :correct(name, correction) => {
      var draft = copy state

      // allow(lost-edit): only the reply is compared.
      :corrected(projects.make_correction(edit draft, viewer.id, name, correction, today))
    }
  }
}

fn outcome_of(state: State, question: Question) -> Outcome {
  reply_to(state, question) catch refusal { :refused(refusal) }
}

// Giving someone else any career at all changes no reply and no refusal.
pub fn hides_moves(
  edit state: State,
  question: Question,
  other: Str,
  career: Career,
) -> ProofOnly<Bool> fails nothing {
  claim result

  if other == question.viewer.id { return proof_only(true) }
  before = outcome_of(state, question)
  state.careers.put(other, career)
  after = outcome_of(state, question)
  proof_only(identical(before, after))
}

// Nor does someone else's declaration or correction. This leaves out the list of projects, since a
// proof doesn't know where a page ends. `project_page` claims that its items are the viewer's own.
pub fn hides_projects(
  edit state: State,
  question: Question,
  other: Str,
  name: Str,
  project: Project?,
) -> ProofOnly<Bool> fails nothing {
  claim result

  if other == question.viewer.id or question.route is :projects(_) { return proof_only(true) }
  before = outcome_of(state, question)
  if project is some(row) {
    state.projects.put((other, name), row)
  } else {
    state.projects.remove((other, name))
  }

  after = outcome_of(state, question)
  prove identical(before, after) by {
    cases project is none
    cases question.route
  }

  proof_only(identical(before, after))
}
