// Signing up, logging in, changing a password and listing the accounts. Anyone may have an account,
// which by itself opens only public data.
import json { Json }
import server/account
import server/http { Anyone, NoLimit, Request, Response, SignedIn, Staff }
import server/members
import server/verbs { Verbs }
import ./paging { Page, Wanted }
import ./state { admin_role, database }

pub fn add_routes(edit router: http.Router<Text>) {
  router.read("GET /people", list)
  router.write("POST /logout", log_out)

  // These hash a password, so they get a longer time limit.
  router.with(members.slow, group => {
    group.write("POST /join", join)
    group.write("POST /login", log_in)
    group.write("POST /password", change_password)
  })
}

// server/members limits the rate of these two itself.
fn join(_: Anyone<NoLimit>, request: Request) -> Response {
  members.sign_up_by_name(request, database)
}

fn log_in(_: Anyone<NoLimit>, request: Request) -> Response {
  members.log_in_by_name(request, database)
}

// The library ends all of the account's sessions, and adds a new one's token to the response.
fn change_password(caller: SignedIn<Text>, request: Request) -> Response {
  old_password = account.password_in(request, "old_password")
  new_password = account.password_in(request, "new_password")
  members.new_password(request, caller, old_password, new_password, database, (_, member) => {
    member.to_response()
  })
}

fn log_out(caller: SignedIn<Text>, request: Request) -> Response {
  members.log_out(request, caller, database)
}

data AccountView is Json { id: Text, name: Text, administrator: Bool }

fn list(_: Staff<Text>, wanted: Wanted) -> Page<AccountView> {
  page = database.members().list(wanted.from, wanted.limit)
  Page {
    items: page.items.map(each => {
      AccountView { id: each.id, name: each.name, administrator: each.role >= admin_role }
    }),
    next: page.next,
  }
}
