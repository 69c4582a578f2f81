// The stored data, and the rules that every change to it has to follow. Each topic has a part of
// its own in state/.
part state/careers, state/catalog, state/choosing, state/institutions, state/periods, state/projects
part state/spoiled, state/withdrawals, proofs/state

import time { Date }
import server/saved_state { Tx }
import server/store
import ./career { Career, Day, day_of }
import ./choice { Choice }
import ./places
import ./refusal
import ./rights { Applicant, Rights }
import ./sky { Exposure, PrivatePeriod, Stack }

// The role of the survey's administrators. Astronomers have role 0.
pub const admin_role = 1

pub type State {
  pub institutions: store.Table<Text, Institution> = store.Table(),  // by name
  // by account
  pub careers: store.Table<Text, Career, store.InMemory, CareerIndexes> = store.Table(),
  pub projects: store.Table<(Text, Text), Project> = store.Table(),  // by account and name
  pub exposures: store.Table<Text, CatalogEntry, store.InMemory, TileIndexes> = store.Table(),
  pub stacks: store.Table<Text, Stack, store.InMemory, TileIndexes> = store.Table(),
  pub withdrawals: store.Table<(Text, Text, Text), Withdrawal> = store.Table(),  // by `Item.key`
  pub spoiled: store.Table<Text, ()> = store.Table(),  // the stacks that have a withdrawn exposure
  pub notices: store.Table<Int, Notice> = store.Table(),  // numbered from 0, oldest first
  // For the exposures that are registered from now on.
  pub private_period: PrivatePeriod = PrivatePeriod { days: 365 },
}

// `renamings` was a table of projects' former names. Data that still has it only opens because it's
// listed here.
pub State is store.Tables { removed = ["renamings"] }

pub const database = saved_state.Database<State>.new()

pub State is saved_state.Stored {
  keeps_members = true

  // Each `guard_` function is one rule, and is in its topic's part. A change that breaks several is
  // refused for the first.
  fn rules(before: State, after: State, edit tx: Tx) {
    today = day_of(tx.now)
    guard_survey_records(before, after, edit tx)

    guard_places(before, after, edit tx, today)
    guard_past_days(before, after, edit tx, today)

    guard_project_owners(before, after, edit tx)
    guard_project_dates(before, after, edit tx, today)
    guard_leavers_projects(before, after, edit tx, today)

    guard_catalog_rows(before, after, edit tx)
    guard_ingredients(before, after, edit tx)

    guard_period_on_record(before, after, edit tx)
    guard_period_of_exposures(before, after, edit tx)

    guard_withdrawal_dates(before, after, edit tx, today)
    guard_old_notices(before, after, edit tx)
    guard_new_notices(before, after, edit tx)

    // The cache is only proved right, since testing it would mean reading every ingredient again.
    if not tx.skips_proof {
      proved require if before.knows_spoiled() { after.knows_spoiled() }
    }
  }
}

// This rule spans the topics, so it's here.
fn guard_survey_records(before: State, after: State, edit tx: Tx) {
  // A new table won't compile until it's listed here, and should be given a rule. The two that are
  // skipped have rules of their own on who changes them.
  State {
    institutions,
    careers,
    exposures,
    stacks,
    withdrawals,
    spoiled,
    notices,
    projects: _,
    private_period: _,
  } = after

  is_admin = tx.role >= admin_role
  by_admin = institutions.all_changes(before.institutions, (_, _, _) => is_admin)
    and careers.all_changes(before.careers, (_, _, _) => is_admin)
    and exposures.all_changes(before.exposures, (_, _, _) => is_admin)
    and stacks.all_changes(before.stacks, (_, _, _) => is_admin)
    and withdrawals.all_changes(before.withdrawals, (_, _, _) => is_admin)
    and spoiled.all_changes(before.spoiled, (_, _, _) => is_admin)
    and notices.all_changes(before.notices, (_, _, _) => is_admin)
  kept = tx.keeps_rule("only an administrator changes the survey's records", by_admin)
  proved require kept
}
