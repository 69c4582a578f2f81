// Who may ask about whom. Routes that only administrators may use take a `Staff` instead.
import error
import server/http { SignedIn }
import ./state { admin_role, database }

// An astronomer whose record the caller may see.
pub check Subject { pub readonly id: Text, pub readonly name: Text }

// Astronomers may ask about themselves, and an administrator about anyone. Someone else's id gets
// 404, as an unknown one does.
pub fn subject(caller: SignedIn<Text>, id: Str) -> Subject {
  claim if succeeds {
    result.id == id and (id == caller.id or caller.role >= admin_role)
  }

  if id != caller.id and caller.role < admin_role { fail error.not_found() }
  Subject { id, name: error.found(database.members().get(id)).name }
}
