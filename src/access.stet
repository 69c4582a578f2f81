// Who may ask about whom. Routes that only administrators may use take a `Staff` instead.
import error
import url
import server/http { Request, SignedIn }
import server/verbs
import ./refusal
import ./state { admin_role, database }

// An astronomer whose record the caller may see.
pub check Subject { pub readonly id: Text, pub readonly name: Text }

// Astronomers may ask about themselves, and an administrator about anyone. Someone else's id gets
// 404, as an unknown one does.
pub fn subject(caller: SignedIn<Text>, id: Str) -> Subject {
  claim if succeeds {
    result.id == id and (id == caller.id or caller.role >= admin_role)
  }

  if id != caller.id and caller.role < admin_role { fail error.not_found() }
  Subject { id, name: error.found(database.members().get(id)).name }
}

// All of the names that a route's query may have.
pub trait QueryNames { const names: [Text] }

// A caller who asks about someone's rights, with a query that has only the names in `Q`.
pub type Asker<Q> { pub readonly caller: SignedIn<Text>, pub readonly person: Text? }
  claim @person is not none or @caller.role < admin_role

// An empty `person` is an unknown id, so that nobody who has lost an id is told their own rights.
data Whom { person: Text? = none }
Whom is http.Query { null_is_none = false }

data Sent { request: Request, whom: http.Later<Whom> }

// This runs before the route's inputs are read, so a bad value doesn't hide these refusals.
pub Asker<Q: QueryNames> is verbs.Caller<Text> {
  checks = ["known names", "an administrator names a person"]

  fn admit(take by: SignedIn<Text>, given: Sent, edit _tx: verbs.NoDatabase) -> Asker<Q> {
    // Nobody stands in for the person who was named, or for one who wasn't.
    claim if succeeds {
      result.caller.id == by.id
        and result.caller.role == by.role
        and any http.Later<Whom>.read(_) returned whom { result.person == whom.person }
    }

    refuse_unknown_names(given.request, Q.names)
    person = given.whom.read().person
    if by.role >= admin_role {
      _ = error.check_field("person", person, "is needed from an administrator")
    }

    Asker { caller: by, person }
  }
}

// The library would skip them, and so answer a question that wasn't asked.
fn refuse_unknown_names(request: Request, known: [Text]) {
  (_, query) = request.target().cut('?')
  if url.parse_query(query else "").first_where(param => not known.has(param.name)) is some(param) {
    fail refusal.unknown_name(param.name)
  }
}
