// The stored data, and the rules that every change to it has to follow.
part proofs/state

import time { Date }
import server/saved_state { Tx }
import server/store
import ./career { Career, Day, day_of }
import ./choice { Choice }
import ./places
import ./refusal
import ./rights { Applicant, Rights }
import ./sky { Exposure, PrivatePeriod, Stack }
import ./withdrawal { Action, Item, Kind, Notice, Withdrawal }

// The role of the survey's administrators. Astronomers have role 0.
pub const admin_role = 1

pub data Institution { places: Size }

pub type Summary = Text where not it.is_blank() and it.size <= 4000, "must have 1 to 4,000 bytes"

// One astronomer's declaration. Those who work together each make their own.
pub data Project { declared_on: Day, summary: Summary }

// A career is found under each institution that it has ever had or planned a place at.
pub data CareerIndexes { institution: store.Index<Text> }

pub CareerIndexes is store.Indexes<Text, Career> {
  fn add_keys(edit self, _person: Text, career: Career) {
    claim every name: Text {
      @institution.has(name)
        == ((old @institution).has(name) or career.moves.any(move => move.to == name))
    }

    for move in career.moves {
      if move.to is some(institution) { @institution.add(institution) }
    }
  }
}

pub data CatalogEntry { tile: Text, exposure: Exposure }
pub data TileIndexes { tile: store.Index<Text> }

pub TileIndexes is store.Indexes<Text, CatalogEntry> {
  fn add_keys(edit self, _id: Text, entry: CatalogEntry) { @tile.add(entry.tile) }
}

pub TileIndexes is store.Indexes<Text, Stack> {
  fn add_keys(edit self, _id: Text, stack: Stack) { @tile.add(stack.tile) }
}

pub type State {
  pub institutions: store.Table<Text, Institution> = store.Table(),  // by name
  // by account
  pub careers: store.Table<Text, Career, store.InMemory, CareerIndexes> = store.Table(),
  pub projects: store.Table<(Text, Text), Project> = store.Table(),  // by account and name
  pub exposures: store.Table<Text, CatalogEntry, store.InMemory, TileIndexes> = store.Table(),
  pub stacks: store.Table<Text, Stack, store.InMemory, TileIndexes> = store.Table(),
  pub withdrawals: store.Table<(Text, Text, Text), Withdrawal> = store.Table(),  // by `Item.key`
  // The ids of the stacks that have a withdrawn exposure. A deep field's stacks have millions of
  // ingredients between them, which is too many to look up for each question.
  pub spoiled: store.Table<Text, ()> = store.Table(),
  pub notices: store.Table<Int, Notice> = store.Table(),  // numbered from 0, oldest first
  // For the exposures that are registered from now on.
  pub private_period: PrivatePeriod = PrivatePeriod { days: 365 },
}

pub State is store.Tables { removed = ["renamings"] }

pub const database = saved_state.Database<State>.new()

// Someone who has never had a place has no row.
pub fn State.career(self, person: Str) -> Career { @careers.get(person) else Career {} }

// `project` is the name that one of the person's projects has now.
pub fn State.rights(self, person: Str, project: Str?, today: Day) -> Rights {
  claim result.today == today
  claim result.applicant.career == (@careers.row(person) else Career {})
  claim if project is some(name) {
    result.applicant.declared_on == @projects.row((person, name))?.declared_on
  } else {
    result.applicant.declared_on is none
  }

  // A leaver has an older private exposure for just the projects that their list dates before they
  // left.
  claim if @career(person).departure(today) is some(left) {
    every exposure: Exposure {
      if exposure.taken_on < left and today < exposure.public_on {
        result.applicant.may_use(exposure, today)
          == (project is some(name)
            and @projects.row((person, name)) is some(listed)
            and listed.declared_on < left)
      }
    }
  }

  declared_on = if project is some(name) {
    @projects.get((person, name))?.declared_on
  } else {
    none
  }

  Rights(Applicant { career: @career(person), declared_on }, today)
}

pub fn State.tile_of(self, kind: Kind, id: Str) -> Text? {
  match kind {
    :exposure => @exposures.get(id)?.tile
    :stack => @stacks.get(id)?.tile
  }
}

// The exposure's or the stack's own withdrawal.
pub fn State.withdrawal(self, kind: Kind, tile: Str, id: Str) -> Withdrawal? {
  @withdrawals.get(Item { kind, tile, id }.key())
}

pub spec fn State.has_withdrawn_exposure(self, stack: Stack) -> Bool {
  any each in stack.ingredients.value { @withdrawal(:exposure, stack.tile, each.id) is not none }
}

// Whether `spoiled` has just the stacks that it should.
pub spec fn State.knows_spoiled(self) -> Bool {
  every id: Text {
    (@spoiled.row(id) is not none)
      == (@stacks.row(id) is some(stack) and @has_withdrawn_exposure(stack))
  }
}

// That's so of a new server, and of data from before there were withdrawals. `State.rules` shows
// that each change keeps it so.
pub proof fn nothing_starts_spoiled(state: State) {
  require identical(state.withdrawals, State {}.withdrawals)
  require identical(state.spoiled, State {}.spoiled)

  claim state.knows_spoiled()
}

// Whether the stack, or any exposure in it, is withdrawn.
pub fn State.is_blocked(self, tile: Str, id: Str) -> Bool {
  claim if @knows_spoiled() and @stacks.row(id) is some(stack) {
    result == (@withdrawal(:stack, tile, id) is not none or @has_withdrawn_exposure(stack))
  }

  @spoiled.has(id) or @withdrawal(:stack, tile, id) is not none
}

// The ids of the tile's stacks, each with whether it has a withdrawn exposure.
fn State.inspect_stacks(self, tile: Str) -> List<(Text, Bool)> {
  claim every (id, is_spoiled) in result {
    @stacks.row(id) is some(stack)
      and stack.tile == tile
      and is_spoiled == @has_withdrawn_exposure(stack)
  }

  claim every id: Text {
    if @stacks.row(id)?.tile == tile { result.any(found => found.0 == id) }
  }

  keys = @withdrawals.all().under((Kind.exposure.name, tile)).keys()
  withdrawn = Set.of(keys.map(((_, _, id)) => id))
  prove every id: Text {
    withdrawn.has(id) == (@withdrawal(:exposure, tile, id) is not none)
  }

  @stacks.all_with_key(it => it.tile, tile).to_list().map(((id, stack)) => {
    (id, stack.ingredients.value.any(each => withdrawn.has(each.id)))
  })
}

// Brings `spoiled` up to date, once exposures of these tiles are withdrawn or reinstated.
pub fn State.mark_spoiled_stacks(edit self, tiles: [Text]) {
  claim every id: Text {
    (@spoiled.row(id) is not none)
      == if @stacks.row(id) is some(stack) and tiles.has(stack.tile) {
        @has_withdrawn_exposure(stack)
      } else {
        (old @spoiled).row(id) is not none
      }
  }

  findings = tiles.flat_map(tile => @inspect_stacks(tile))
  for (id, is_spoiled) in findings {
    if is_spoiled { @spoiled.put(id, ()) } else { @spoiled.remove(id) }
  }
}

fn State.unblocked_stacks(self, tile: Str) -> List<(Text, Stack)> {
  claim every (id, stack) in result {
    @stacks.row(id) == stack and stack.tile == tile and not @is_blocked(tile, id)
  }

  claim every id: Text {
    if @stacks.row(id) is some(stack) and stack.tile == tile and not @is_blocked(tile, id) {
      result.has((id, stack))
    }
  }

  stacks = @stacks.all_with_key(it => it.tile, tile).to_list()
  stacks.filter(((id, _)) => not @is_blocked(tile, id))
}

// Chooses among the tile's unblocked stacks. A tie goes to the id that sorts first.
pub fn State.choose(self, rights: Rights, tile: Str) -> Choice {
  claim if result.best is some(best) {
    @stacks.row(best.id) == best.stack
      and best.stack.tile == tile
      and not @is_blocked(tile, best.id)
      and best.is_true(rights)
      and best.opens_on == rights.today
  }

  claim if result.better is some(better) {
    @stacks.row(better.id) == better.stack
      and better.stack.tile == tile
      and not @is_blocked(tile, better.id)
      and better.is_true(rights)
      and better.opens_on > rights.today
      and choice.beats(better.stack, result.best)
  }

  claim every id: Text {
    if @stacks.row(id) is some(stack) and stack.tile == tile and not @is_blocked(tile, id) {
      result.stands_against(stack, rights)
    }
  }

  choice.choose(rights, @unblocked_stacks(tile))
}

// Whether each ingredient is a registered exposure of the stack's tile, with the same facts.
pub fn State.matches_catalog(self, stack: Stack) -> Bool {
  stack.ingredients.value.all(each => {
    @exposures.get(each.id) is some(entry)
      and entry.tile == stack.tile
      and entry.exposure == each.exposure
  })
}

// How many people have a place at the institution on that day. This counts the whole table, and
// doesn't rely on its index.
pub spec fn State.headcount(self, institution: Str, day: Int) -> Int {
  @careers.entries().count(((_, career)) => career.institution_on(day) == institution)
}

// An institution that isn't registered has no places.
pub spec fn State.is_overfull(self, institution: Str, day: Int) -> Bool {
  @headcount(institution, day) > (@institutions.row(institution)?.places else 0)
}

// Whether the institution has a place for each of its members, today and on every later day.
pub spec fn State.has_places_at(self, institution: Str, today: Day) -> Bool {
  every day: Int { day < today or not @is_overfull(institution, day) }
}

pub spec fn State.has_places(self, today: Day) -> Bool {
  every institution: Text { @has_places_at(institution, today) }
}

// A new server is within its places, and stays so as days pass. `State.rules` shows the same of
// each change.
pub proof fn places_hold_between_changes(state: State, today: Day, later: Day) {
  claim State {}.has_places(today)
  claim if state.has_places(today) and today <= later { state.has_places(later) }
}

// Everyone who has ever had or planned a place at the institution, with their ids.
pub fn State.roster(self, institution: Str) -> List<(Text, Career)> {
  claim every person: Text, day: Int {
    if @careers.row(person) is some(career) and career.institution_on(day) == institution {
      result.has((person, career))
    }
  }

  claim every (person, career) in result { @careers.row(person) == career }
  claim result.all_distinct(row => row.0)

  @careers.all_with_key(it => it.institution, institution).to_list()
}

fn State.first_overfull_day(self, institution: Str, today: Day) -> Day? {
  claim if result is some(first) { today <= first and @is_overfull(institution, first) }
  claim every day: Int {
    if today <= day and @is_overfull(institution, day) { result is some(first) and first <= day }
  }

  roster = @roster(institution)
  careers = roster.map(((_, career)) => career)
  prove every day: Int {
    places.headcount(careers, institution, day) == @headcount(institution, day)
  } by {
    no_more_members(roster, @careers.entries(), institution, day)
    no_more_members(@careers.entries(), roster, institution, day)
  }

  paid_for = @institutions.get(institution)?.places else 0
  places.first_overfull_day(careers, institution, paid_for, today)
}

// Refuses a change that has left the institution short of places.
pub fn State.check_places(self, institution: Str, today: Day) {
  claim succeeds == @has_places_at(institution, today)

  if @first_overfull_day(institution, today) is some(day) {
    details: List<(Text, Text)> = [
      ("institution", institution),
      ("on", "{Date.from_day_number(day)}"),
    ]
    fail refusal.conflict("no_place", "there would be more members than places", details)
  }
}

// The institutions whose places or members a change may have altered.
fn touched_institutions(before: State, after: State) -> Set<Text> {
  var touched = Set<Text>()
  _ = after.institutions.all_changes(before.institutions, (name, _, _) => {
    touched.add(name)
    true
  })

  _ = after.careers.all_changes(before.careers, (_, _, new) => {
    if new is some(career) { touched.extend(career.moves.filter_map(move => move.to)) }
    true
  })

  touched
}

// Whether a change leaves every institution within its places, given that they all were before.
fn keeps_places(before: State, after: State, today: Day) -> Bool {
  claim if result
      and before.has_places(today)
      and after.institutions.has_same_origin(before.institutions)
      and after.careers.has_same_origin(before.careers) {
    after.has_places(today)
  }

  // Each institution is counted once. If `touched_institutions` missed one, the change is refused.
  var counted = touched_institutions(before, after)
  counted.retain(institution => after.first_overfull_day(institution, today) is none)
  all_counted = after.institutions.all_changes(
    before.institutions,
    (name, _, _) => counted.has(name),
  )
    and after.careers.all_changes(before.careers, (_, _, new) => {
      career = new else return true
      career.moves.all(move => if move.to is some(name) { counted.has(name) } else { true })
    })

  prove every name: Text, day: Int {
    if all_counted and after.careers.has_same_origin(before.careers) and not counted.has(name) {
      after.headcount(name, day) <= before.headcount(name, day)
    }
  } by {
    headcount_needs_arrival(before, after, name, day)
  }

  all_counted
}

// Whether a change leaves as many projects as it found, and each one that it writes has the date of
// those that it replaces.
fn only_corrects(before: State, after: State) -> Bool {
  after.projects.size() == before.projects.size()
    and after.projects.all_changes(before.projects, (_, _, now) => {
      written = now else return true
      after.projects.all_old_rows(before.projects, was => was.declared_on == written.declared_on)
    })
}

// Whether a change adds a notice of everything that it withdraws or reinstates.
fn gives_notice(before: State, after: State) -> Bool {
  added = after.notices.all().from(before.notices.size()).values()
  announced = Set.of(added.map(notice => (notice.item.key(), notice.action)))
  after.withdrawals.all_changes(before.withdrawals, (key, _, now) => {
    announced.has((key, if now is none { Action.reinstated } else { Action.withdrawn }))
  })
}

pub State is saved_state.Stored {
  keeps_members = true

  fn rules(before: State, after: State, edit tx: Tx) {
    // A new table won't compile until it's listed here, and should be given a rule.
    State {
      institutions,
      careers,
      projects,
      exposures,
      stacks,
      withdrawals,
      spoiled,
      notices,
      private_period,
    } = after

    (is_admin, today) = (tx.role >= admin_role, day_of(tx.now))

    by_admin = institutions.all_changes(before.institutions, (_, _, _) => is_admin)
      and careers.all_changes(before.careers, (_, _, _) => is_admin)
      and exposures.all_changes(before.exposures, (_, _, _) => is_admin)
      and stacks.all_changes(before.stacks, (_, _, _) => is_admin)
      and withdrawals.all_changes(before.withdrawals, (_, _, _) => is_admin)
      and spoiled.all_changes(before.spoiled, (_, _, _) => is_admin)
      and notices.all_changes(before.notices, (_, _, _) => is_admin)
    kept_by_admin = tx.keeps_rule("only an administrator changes the survey's records", by_admin)
    proved require kept_by_admin

    tx.guard_rule("no institution has more members than places", keeps_places(before, after, today))

    // No route relies on that guard: each refuses such a change itself.
    if not tx.skips_proof {
      proved require if before.has_places(today) { after.has_places(today) }
    }

    // A day as a member is what earns a leaver's rights, so one can't be added after the fact.
    past_stands = careers.all_changes(before.careers, (person, _, _) => {
      after.career(person).adds_no_past_day(before.career(person), today)
    })

    kept_past_stands =
      tx.keeps_rule("nobody is given a place on a day that has passed", past_stands)
    proved require kept_past_stands

    by_owner = projects.all_changes(before.projects, ((person, _), _, _) => person == tx.user_id)
    kept_by_owner = tx.keeps_rule("an astronomer changes only their own projects", by_owner)
    proved require kept_by_owner

    only_declares = projects.all_changes(before.projects, ((person, _), was, now) => {
      was is none and now?.declared_on == today and before.career(person).is_member_on(today)
    })

    kept_declared_fairly = tx.keeps_rule(
      "a member declares a project today, and it keeps that date for good",
      only_declares or only_corrects(before, after),
    )
    proved require kept_declared_fairly

    // The harm that must never happen: a leaver's rights come to serve a new project.
    leavers_stand = projects.all_changes(before.projects, ((person, _), was, now) => {
      career = before.career(person)
      not (was is some(removed) and career.left_after(removed.declared_on, today))
        and not (now is some(written) and career.left_after(written.declared_on, today))
    })

    kept_leavers_stand =
      tx.keeps_rule("the projects that someone left with stay as they are", leavers_stand)
    proved require kept_leavers_stand

    catalog_stands = exposures.all_old_rows(before.exposures, _ => false)
      and stacks.all_old_rows(before.stacks, _ => false)
    kept_catalog_stands = tx.keeps_rule("the catalog is only added to", catalog_stands)
    proved require kept_catalog_stands

    period_stands = private_period == before.private_period or tx.user_id == ""
    kept_period_stands = tx.keeps_rule("no account changes the private period", period_stands)
    proved require kept_period_stands

    full_period = exposures.all_new_values(
      before.exposures,
      entry => entry.exposure,
      exposure => exposure.public_on - exposure.taken_on == before.private_period.days,
    )

    kept_full_period = tx.keeps_rule("a new exposure gets the period on record", full_period)
    proved require kept_full_period

    true_ingredients = stacks.all_changes(before.stacks, (_, _, now) => {
      if now is some(stack) { after.matches_catalog(stack) } else { true }
    })

    kept_true_ingredients =
      tx.keeps_rule("a stack is made of its tile's registered exposures", true_ingredients)
    proved require kept_true_ingredients

    dated_fairly = withdrawals.all_changes(before.withdrawals, (_, was, now) => {
      now is none or (was is none and now?.on == today)
    })

    kept_dated_fairly = tx.keeps_rule("a withdrawal is dated today, and never edited", dated_fairly)
    proved require kept_dated_fairly

    notices_stand = notices.all_old_rows(before.notices, _ => false)
    kept_notices_stand = tx.keeps_rule("a notice is never changed or removed", notices_stand)
    proved require kept_notices_stand

    tx.guard_rule("each withdrawal or reinstatement has a notice", gives_notice(before, after))

    // This is only proved, since testing it would mean reading every ingredient again.
    if not tx.skips_proof {
      proved require if before.knows_spoiled() { after.knows_spoiled() }
    }
  }
}
