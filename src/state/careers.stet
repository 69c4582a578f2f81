// Where each astronomer has had a place, or is due to.
part of state

// A career is found under each institution that it has ever had or planned a place at.
pub data CareerIndexes { institution: store.Index<Text> }

pub CareerIndexes is store.Indexes<Text, Career> {
  fn add_keys(edit self, _person: Text, career: Career) {
    claim every name: Text {
      @institution.has(name)
        == ((old @institution).has(name) or career.moves.any(move => move.to == name))
    }

    for move in career.moves {
      if move.to is some(institution) { @institution.add(institution) }
    }
  }
}

// Someone who has never had a place has no row.
pub fn State.career(self, person: Str) -> Career { @careers.get(person) else Career {} }

// Everyone who has ever had or planned a place at the institution, with their ids.
pub fn State.roster(self, institution: Str) -> List<(Text, Career)> {
  claim every person: Text, day: Int {
    if @careers.row(person) is some(career) and career.institution_on(day) == institution {
      result.has((person, career))
    }
  }

  claim every (person, career) in result { @careers.row(person) == career }
  claim result.all_distinct(row => row.0)

  @careers.all_with_key(it => it.institution, institution).to_list()
}

// A day as a member is what earns a leaver's rights, so one can't be added after the fact.
fn guard_past_days(before: State, after: State, edit tx: Tx, today: Day) {
  past_stands = after.careers.all_changes(before.careers, (person, _, _) => {
    after.career(person).adds_no_past_day(before.career(person), today)
  })

  kept = tx.keeps_rule("nobody is given a place on a day that has passed", past_stands)
  proved require kept
}
