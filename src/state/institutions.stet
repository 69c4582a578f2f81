// The institutions, and counting their members against their places.
part of state

pub data Institution { places: Size }

// How many people have a place at the institution on that day. This counts the whole table, and
// doesn't rely on its index.
pub spec fn State.headcount(self, institution: Str, day: Int) -> Int {
  @careers.entries().count(((_, career)) => career.institution_on(day) == institution)
}

// An institution that isn't registered has no places.
pub spec fn State.is_overfull(self, institution: Str, day: Int) -> Bool {
  @headcount(institution, day) > (@institutions.row(institution)?.places else 0)
}

// Whether the institution has a place for each of its members, today and on every later day.
pub spec fn State.has_places_at(self, institution: Str, today: Day) -> Bool {
  every day: Int { day < today or not @is_overfull(institution, day) }
}

pub spec fn State.has_places(self, today: Day) -> Bool {
  every institution: Text { @has_places_at(institution, today) }
}

// A new server is within its places, and stays so as days pass. `State.rules` shows the same of
// each change.
pub proof fn places_hold_between_changes(state: State, today: Day, later: Day) {
  claim State {}.has_places(today)
  claim if state.has_places(today) and today <= later { state.has_places(later) }
}

fn State.first_overfull_day(self, institution: Str, today: Day) -> Day? {
  claim if result is some(first) { today <= first and @is_overfull(institution, first) }
  claim every day: Int {
    if today <= day and @is_overfull(institution, day) { result is some(first) and first <= day }
  }

  roster = @roster(institution)
  careers = roster.map(((_, career)) => career)
  prove every day: Int {
    places.headcount(careers, institution, day) == @headcount(institution, day)
  } by {
    no_more_members(roster, @careers.entries(), institution, day)
    no_more_members(@careers.entries(), roster, institution, day)
  }

  paid_for = @institutions.get(institution)?.places else 0
  places.first_overfull_day(careers, institution, paid_for, today)
}

// Refuses a change that has left the institution short of places.
pub fn State.check_places(self, institution: Str, today: Day) {
  claim succeeds == @has_places_at(institution, today)

  if @first_overfull_day(institution, today) is some(day) {
    details: List<(Text, Text)> = [
      ("institution", institution),
      ("on", "{Date.from_day_number(day)}"),
    ]
    fail refusal.conflict("no_place", "there would be more members than places", details)
  }
}

// The institutions whose places or members a change may have altered.
fn touched_institutions(before: State, after: State) -> Set<Text> {
  var touched = Set<Text>()
  _ = after.institutions.all_changes(before.institutions, (name, _, _) => {
    touched.add(name)
    true
  })

  _ = after.careers.all_changes(before.careers, (_, _, new) => {
    if new is some(career) { touched.extend(career.moves.filter_map(move => move.to)) }
    true
  })

  touched
}

// Whether a change leaves every institution within its places, given that they all were before.
fn keeps_places(before: State, after: State, today: Day) -> Bool {
  claim if result
      and before.has_places(today)
      and after.institutions.has_same_origin(before.institutions)
      and after.careers.has_same_origin(before.careers) {
    after.has_places(today)
  }

  // Each institution is counted once. If `touched_institutions` missed one, the change is refused.
  var counted = touched_institutions(before, after)
  counted.retain(institution => after.first_overfull_day(institution, today) is none)
  all_counted = after.institutions.all_changes(
    before.institutions,
    (name, _, _) => counted.has(name),
  )
    and after.careers.all_changes(before.careers, (_, _, new) => {
      career = new else return true
      career.moves.all(move => if move.to is some(name) { counted.has(name) } else { true })
    })

  prove every name: Text, day: Int {
    if all_counted and after.careers.has_same_origin(before.careers) and not counted.has(name) {
      after.headcount(name, day) <= before.headcount(name, day)
    }
  } by {
    headcount_needs_arrival(before, after, name, day)
  }

  all_counted
}

fn guard_places(before: State, after: State, edit tx: Tx, today: Day) {
  tx.guard_rule("no institution has more members than places", keeps_places(before, after, today))

  // No route relies on that guard: each refuses such a change itself.
  if not tx.skips_proof {
    proved require if before.has_places(today) { after.has_places(today) }
  }
}
