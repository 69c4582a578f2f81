// Lemmas about counting an institution's members.
part of state

// If each member on a list is on it once, and is a member on another list too, then that one has at
// least as many.
proof fn no_more_members(
  few: [(Text, Career)],
  many: [(Text, Career)],
  institution: Str,
  day: Int,
) {
  require few.all_distinct(((person, _)) => person)
  require every (person, career) in few {
    if career.institution_on(day) == institution {
      any (other, theirs) in many {
        other == person and theirs.institution_on(day) == institution
      }
    }
  }

  claim few.count(((_, career)) => career.institution_on(day) == institution)
    <= many.count(((_, career)) => career.institution_on(day) == institution)

  members = few.filter(((_, career)) => career.institution_on(day) == institution)
  others = many.filter(((_, career)) => career.institution_on(day) == institution)
  pigeonhole(members, ((person, _)) => person, others.map(((person, _)) => person))
}

// A change that gives nobody a new place at an institution can't raise its headcount.
pub proof fn headcount_needs_arrival(before: State, after: State, institution: Str, day: Int) {
  require every person: Text {
    if after.career(person).institution_on(day) == institution {
      before.career(person).institution_on(day) == institution
    }
  }

  claim after.headcount(institution, day) <= before.headcount(institution, day)

  no_more_members(after.careers.entries(), before.careers.entries(), institution, day)
}
