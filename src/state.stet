// The stored data, and the rules that every change to it has to follow.
import server/saved_state { Tx }
import server/store

// The role of the survey's administrators. Astronomers have role 0.
pub const admin_role = 1

pub data Institution { places: Size }

pub type State {
  pub institutions: store.Table<Text, Institution> = store.Table(),  // by name
}

pub State is store.Tables

pub const database = saved_state.Database<State>.new()

pub State is saved_state.Stored {
  keeps_members = true

  fn rules(before: State, after: State, edit tx: Tx) {
    // A new table won't compile until it's listed here, and should be given a rule.
    State { institutions } = after
    is_admin = tx.role >= admin_role

    by_admin = institutions.all_changes(before.institutions, (_, _, _) => is_admin)
    tx.guard_rule("only an administrator changes the survey's records", by_admin)
  }
}
