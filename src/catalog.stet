// The routes by which administrators tell the service what the survey has observed.
import error
import json { Json }
import settings
import time { Date }
import server/http { Request, Response, Staff }
import server/verbs { Verbs }
import ./career { day_of }
import ./name { Name }
import ./refusal
import ./sky { PrivatePeriod, Seconds }
import ./state { CatalogEntry, database }

pub fn add_routes(edit router: http.Router<Text>) { router.write("POST /exposures", add_exposures) }

data NewExposure is Json { id: Name, tile: Name, taken_on: Date, seconds: Seconds }
type Batch = List<NewExposure> where 1 <= it.size <= 1000
data NewExposures is Json { exposures: Batch }

// Adds all of the exposures or none.
fn add_exposures(caller: Staff<Text>, request: Request, batch: NewExposures) -> Response {
  period = settings.Given<PrivatePeriod>.get()
  database.write(request, caller, (state, tx) => {
    for at, new in batch.exposures {
      taken_on = new.taken_on.day_number()
      if taken_on > day_of(tx.now) {
        fail error.with_field(error.bad_request("is in the future"), "exposures[{at}].taken_on")
      }

      if state.exposures.has(new.id) {
        details: List<(Text, Text)> = [("exposure", new.id)]
        fail refusal.conflict("already_registered", "that exposure's id is in use", details)
      }

      exposure = period.exposure(taken_on, new.seconds)
      state.exposures.insert(new.id, CatalogEntry { tile: new.tile, exposure })
    }

    http.empty(204)
  })
}
