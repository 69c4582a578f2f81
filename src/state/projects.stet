// The projects that astronomers have declared, and the rights that those give.
part of state

pub type Summary = Text where not it.is_blank() and it.size <= 4000, "must have 1 to 4,000 bytes"

// One astronomer's declaration. Those who work together each make their own.
pub data Project { declared_on: Day, summary: Summary }

// `project` is the name that one of the person's projects has now.
pub fn State.rights(self, person: Str, project: Str?, today: Day) -> Rights {
  claim result.today == today
  claim result.applicant.career == (@careers.row(person) else Career {})
  claim if project is some(name) {
    result.applicant.declared_on == @projects.row((person, name))?.declared_on
  } else {
    result.applicant.declared_on is none
  }

  // A leaver has an older private exposure for just the projects that their list dates before they
  // left.
  claim if @career(person).departure(today) is some(left) {
    every exposure: Exposure {
      if exposure.taken_on < left and today < exposure.public_on {
        result.applicant.may_use(exposure, today)
          == (project is some(name)
            and @projects.row((person, name)) is some(listed)
            and listed.declared_on < left)
      }
    }
  }

  declared_on = if project is some(name) {
    @projects.get((person, name))?.declared_on
  } else {
    none
  }

  Rights(Applicant { career: @career(person), declared_on }, today)
}

// Whether a change leaves as many projects as it found, and each one that it writes has the date of
// those that it replaces.
fn only_corrects(before: State, after: State) -> Bool {
  after.projects.size() == before.projects.size()
    and after.projects.all_changes(before.projects, (_, _, now) => {
      written = now else return true
      after.projects.all_old_rows(before.projects, was => was.declared_on == written.declared_on)
    })
}
