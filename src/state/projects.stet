// The projects that astronomers have declared, and the rights that those give.
part of state

pub type Summary = Text where not it.is_blank() and it.size <= 4000, "must have 1 to 4,000 bytes"

// One astronomer's declaration. Those who work together each make their own.
pub data Project { declared_on: Day, summary: Summary }

// `project` is the name that one of the person's projects has now.
pub fn State.rights(self, person: Str, project: Str?, today: Day) -> Rights {
  claim result.today == today
  claim result.applicant.career == (@careers.row(person) else Career {})
  claim if project is some(name) {
    result.applicant.declared_on == @projects.row((person, name))?.declared_on
  } else {
    result.applicant.declared_on is none
  }

  // A leaver has an older private exposure for just the projects that their list dates before they
  // left.
  claim if @career(person).departure(today) is some(left) {
    every exposure: Exposure {
      if exposure.taken_on < left and today < exposure.public_on {
        result.applicant.may_use(exposure, today)
          == (project is some(name)
            and @projects.row((person, name)) is some(listed)
            and listed.declared_on < left)
      }
    }
  }

  declared_on = if project is some(name) {
    @projects.get((person, name))?.declared_on
  } else {
    none
  }

  Rights(Applicant { career: @career(person), declared_on }, today)
}

fn guard_project_owners(before: State, after: State, edit tx: Tx) {
  by_owner =
    after.projects.all_changes(before.projects, ((person, _), _, _) => person == tx.user_id)
  kept = tx.keeps_rule("an astronomer changes only their own projects", by_owner)
  proved require kept
}

fn guard_project_dates(before: State, after: State, edit tx: Tx, today: Day) {
  dated_fairly = only_declares(before, after, today) or only_corrects(before, after)
  kept = tx.keeps_rule(
    "a member declares a project today, and it keeps that date for good",
    dated_fairly,
  )
  proved require kept
}

// Whether each project that a change touches is new, is dated today and is a member's.
fn only_declares(before: State, after: State, today: Day) -> Bool {
  after.projects.all_changes(before.projects, ((person, _), was, now) => {
    was is none and now?.declared_on == today and before.career(person).is_member_on(today)
  })
}

// Whether a change leaves as many projects as it found, and each one that it writes has the date of
// those that it replaces.
fn only_corrects(before: State, after: State) -> Bool {
  after.projects.size() == before.projects.size()
    and after.projects.all_changes(before.projects, (_, _, now) => {
      written = now else return true
      after.projects.all_old_rows(before.projects, was => was.declared_on == written.declared_on)
    })
}

// The harm that must never happen: a leaver's rights come to serve a new project.
fn guard_leavers_projects(before: State, after: State, edit tx: Tx, today: Day) {
  leavers_stand = after.projects.all_changes(before.projects, ((person, _), was, now) => {
    career = before.career(person)
    not (was is some(removed) and career.left_after(removed.declared_on, today))
      and not (now is some(written) and career.left_after(written.declared_on, today))
  })

  kept = tx.keeps_rule("the projects that someone left with stay as they are", leavers_stand)
  proved require kept
}
