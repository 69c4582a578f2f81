// The routes for institutions, and the places that they pay for.
import json { Json }
import server/http { Request, Response, Staff }
import server/verbs { Verbs }
import ./career { day_of }
import ./name { Name }
import ./state { database, Institution }

pub fn add_routes(edit router: http.Router<Text>) {
  router.write("PUT /institutions/:name", set_places)
}

data NewPlaces is Json { places: Size }
data InstitutionView is Json { name: Text, places: Int }

fn set_places(caller: Staff<Text>, request: Request, name: Name, new: NewPlaces) -> Response {
  database.write(request, caller, (state, tx) => {
    state.institutions.put(name, Institution { places: new.places })
    state.check_places(name, day_of(tx.now))
    http.json_of(200, InstitutionView { name, places: new.places })
  })
}
