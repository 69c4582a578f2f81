// Who is an administrator. Only the server's settings decide that, as it starts.
import settings
import server/members
import server/rules
import ./state { admin_role, database }

// Adds the one in ADMIN_NAME first, so that a single start can replace the only administrator.
pub fn apply_settings(to_remove: Str) {
  members.add_admin_from_env("ADMIN_NAME", "ADMIN_PASSWORD", database, role: admin_role)
  if to_remove != "" { remove(to_remove) }
}

// Makes the account an ordinary astronomer's. Its tokens follow, as each request reads its role.
fn remove(name: Str) {
  database.change(rules.no_caller(), (_, tx) => {
    // `by_name` wouldn't find a name that has an @, since nobody has confirmed it as an address.
    account = tx.members.any_by_name(name)
      else fail settings.invalid("REMOVE_ADMIN", "there's no account with that name")
    if account.role < admin_role { return }

    if not tx.members.list().items
        .any(other => other.role >= admin_role and other.id != account.id) {
      fail settings.invalid("REMOVE_ADMIN", "that's the last administrator, so add another first")
    }

    members.set_role(edit tx, account.id, 0, members.allowed_by_app(), database)
  })
}
