// The stored data, and the rules that every change to it has to follow. Each topic has a part of
// its own in state/.
part state/careers, state/catalog, state/choosing, state/institutions, state/projects
part state/spoiled, state/withdrawals, proofs/state

import time { Date }
import server/saved_state { Tx }
import server/store
import ./career { Career, Day, day_of }
import ./choice { Choice }
import ./places
import ./refusal
import ./rights { Applicant, Rights }
import ./sky { Exposure, PrivatePeriod, Stack }
import ./withdrawal { Action, Item, Kind, Notice, Withdrawal }

// The role of the survey's administrators. Astronomers have role 0.
pub const admin_role = 1

pub type State {
  pub institutions: store.Table<Text, Institution> = store.Table(),  // by name
  // by account
  pub careers: store.Table<Text, Career, store.InMemory, CareerIndexes> = store.Table(),
  pub projects: store.Table<(Text, Text), Project> = store.Table(),  // by account and name
  pub exposures: store.Table<Text, CatalogEntry, store.InMemory, TileIndexes> = store.Table(),
  pub stacks: store.Table<Text, Stack, store.InMemory, TileIndexes> = store.Table(),
  pub withdrawals: store.Table<(Text, Text, Text), Withdrawal> = store.Table(),  // by `Item.key`
  pub spoiled: store.Table<Text, ()> = store.Table(),  // the stacks that have a withdrawn exposure
  pub notices: store.Table<Int, Notice> = store.Table(),  // numbered from 0, oldest first
  // For the exposures that are registered from now on.
  pub private_period: PrivatePeriod = PrivatePeriod { days: 365 },
}

pub State is store.Tables { removed = ["renamings"] }

pub const database = saved_state.Database<State>.new()

pub State is saved_state.Stored {
  keeps_members = true

  fn rules(before: State, after: State, edit tx: Tx) {
    // A new table won't compile until it's listed here, and should be given a rule.
    State {
      institutions,
      careers,
      projects,
      exposures,
      stacks,
      withdrawals,
      spoiled,
      notices,
      private_period,
    } = after

    (is_admin, today) = (tx.role >= admin_role, day_of(tx.now))

    by_admin = institutions.all_changes(before.institutions, (_, _, _) => is_admin)
      and careers.all_changes(before.careers, (_, _, _) => is_admin)
      and exposures.all_changes(before.exposures, (_, _, _) => is_admin)
      and stacks.all_changes(before.stacks, (_, _, _) => is_admin)
      and withdrawals.all_changes(before.withdrawals, (_, _, _) => is_admin)
      and spoiled.all_changes(before.spoiled, (_, _, _) => is_admin)
      and notices.all_changes(before.notices, (_, _, _) => is_admin)
    kept_by_admin = tx.keeps_rule("only an administrator changes the survey's records", by_admin)
    proved require kept_by_admin

    tx.guard_rule("no institution has more members than places", keeps_places(before, after, today))

    // No route relies on that guard: each refuses such a change itself.
    if not tx.skips_proof {
      proved require if before.has_places(today) { after.has_places(today) }
    }

    // A day as a member is what earns a leaver's rights, so one can't be added after the fact.
    past_stands = careers.all_changes(before.careers, (person, _, _) => {
      after.career(person).adds_no_past_day(before.career(person), today)
    })

    kept_past_stands =
      tx.keeps_rule("nobody is given a place on a day that has passed", past_stands)
    proved require kept_past_stands

    by_owner = projects.all_changes(before.projects, ((person, _), _, _) => person == tx.user_id)
    kept_by_owner = tx.keeps_rule("an astronomer changes only their own projects", by_owner)
    proved require kept_by_owner

    only_declares = projects.all_changes(before.projects, ((person, _), was, now) => {
      was is none and now?.declared_on == today and before.career(person).is_member_on(today)
    })

    kept_declared_fairly = tx.keeps_rule(
      "a member declares a project today, and it keeps that date for good",
      only_declares or only_corrects(before, after),
    )
    proved require kept_declared_fairly

    // The harm that must never happen: a leaver's rights come to serve a new project.
    leavers_stand = projects.all_changes(before.projects, ((person, _), was, now) => {
      career = before.career(person)
      not (was is some(removed) and career.left_after(removed.declared_on, today))
        and not (now is some(written) and career.left_after(written.declared_on, today))
    })

    kept_leavers_stand =
      tx.keeps_rule("the projects that someone left with stay as they are", leavers_stand)
    proved require kept_leavers_stand

    catalog_stands = exposures.all_old_rows(before.exposures, _ => false)
      and stacks.all_old_rows(before.stacks, _ => false)
    kept_catalog_stands = tx.keeps_rule("the catalog is only added to", catalog_stands)
    proved require kept_catalog_stands

    period_stands = private_period == before.private_period or tx.user_id == ""
    kept_period_stands = tx.keeps_rule("no account changes the private period", period_stands)
    proved require kept_period_stands

    full_period = exposures.all_new_values(
      before.exposures,
      entry => entry.exposure,
      exposure => exposure.public_on - exposure.taken_on == before.private_period.days,
    )

    kept_full_period = tx.keeps_rule("a new exposure gets the period on record", full_period)
    proved require kept_full_period

    true_ingredients = stacks.all_changes(before.stacks, (_, _, now) => {
      if now is some(stack) { after.matches_catalog(stack) } else { true }
    })

    kept_true_ingredients =
      tx.keeps_rule("a stack is made of its tile's registered exposures", true_ingredients)
    proved require kept_true_ingredients

    dated_fairly = withdrawals.all_changes(before.withdrawals, (_, was, now) => {
      now is none or (was is none and now?.on == today)
    })

    kept_dated_fairly = tx.keeps_rule("a withdrawal is dated today, and never edited", dated_fairly)
    proved require kept_dated_fairly

    notices_stand = notices.all_old_rows(before.notices, _ => false)
    kept_notices_stand = tx.keeps_rule("a notice is never changed or removed", notices_stand)
    proved require kept_notices_stand

    tx.guard_rule("each withdrawal or reinstatement has a notice", gives_notice(before, after))

    // This is only proved, since testing it would mean reading every ingredient again.
    if not tx.skips_proof {
      proved require if before.knows_spoiled() { after.knows_spoiled() }
    }
  }
}
