// The routes for institutions, and the places that they pay for.
import error
import json { Json }
import server/http { Request, Response, Staff }
import server/verbs { Verbs }
import ./career { Day, day_of }
import ./name { Name }
import ./paging { Page, Wanted }
import ./state { database, Institution, State }

pub fn add_routes(edit router: http.Router<Text>) {
  router.read("GET /institutions", list)
  router.read("GET /institutions/:name", show)
  router.write("PUT /institutions/:name", set_places)
}

// `members` has the ids of those who have a place today.
data InstitutionView is Json { name: Text, places: Int, members: List<Text> }

fn view(state: State, name: Str, today: Day) -> InstitutionView {
  places = error.found(state.institutions.get(name)).places
  members = state.roster(name).filter_map(((person, career)) => {
    if career.institution_on(today) == name { copy person } else { none }
  })

  InstitutionView { name, places, members }
}

fn list(_: Staff<Text>, request: Request, wanted: Wanted) -> Page<InstitutionView> {
  today = day_of(Clock.now())
  database.read(request, state => {
    rows = state.institutions.all()
    page = rows.page(wanted.from, wanted.limit, (name, _) => view(state, name, today))
    Page { items: page.items, next: page.next }
  })
}

fn show(_: Staff<Text>, request: Request, name: Name) -> InstitutionView {
  today = day_of(Clock.now())
  database.read(request, state => view(state, name, today))
}

data NewPlaces is Json { places: Size }

// Adds the institution if it's new. The number holds from today on.
fn set_places(caller: Staff<Text>, request: Request, name: Name, new: NewPlaces) -> Response {
  database.write(request, caller, (state, tx) => {
    state.institutions.put(name, Institution { places: new.places })
    state.check_places(name, day_of(tx.now))
    http.json_of(200, view(state, name, day_of(tx.now)))
  })
}
