// The routes by which administrators tell the service what the survey has observed.
import error
import json { Json }
import time { Date }
import server/http { Request, Response, Staff }
import server/verbs { Verbs }
import ./career { Day, day_of }
import ./name { Name }
import ./refusal
import ./sky { Ingredient, Seconds, Stack }
import ./state { CatalogEntry, database, State }

pub fn add_routes(edit router: http.Router<Text>) {
  router.write("POST /exposures", add_exposures)
  router.write("POST /stacks", add_stack)
}

data NewExposure is Json { id: Name, tile: Name, taken_on: Date, seconds: Seconds }
type Batch = List<NewExposure> where 1 <= it.size <= 1000
data NewExposures is Json { exposures: Batch }

// Adds all of the exposures or none.
fn add_exposures(caller: Staff<Text>, request: Request, batch: NewExposures) -> Response {
  database.write(request, caller, (state, tx) => {
    for at, new in batch.exposures {
      entry = entry_for(state, new, at, day_of(tx.now))
      state.exposures.insert(new.id, entry)
    }

    http.empty(204)
  })
}

// `at` is where the exposure is in the request, for errors.
fn entry_for(state: State, new: NewExposure, at: Int, today: Day) -> CatalogEntry {
  claim succeeds == (new.taken_on.day_number() <= today and state.exposures.row(new.id) is none)
  claim if succeeds {
    result.tile == new.tile
      and result.exposure.seconds == new.seconds
      and result.exposure.taken_on == new.taken_on.day_number()
      and result.exposure.public_on - result.exposure.taken_on == state.private_period.days
  }

  taken_on = new.taken_on.day_number()
  if taken_on > today {
    fail error.with_field(error.bad_request("is in the future"), "exposures[{at}].taken_on")
  }

  if state.exposures.has(new.id) {
    details: List<(Text, Text)> = [("exposure", new.id)]
    fail refusal.conflict("already_registered", "that exposure's id is in use", details)
  }

  CatalogEntry { tile: new.tile, exposure: state.private_period.exposure(taken_on, new.seconds) }
}

type ExposureIds = List<Name> where 1 <= it.size <= 10_000
data NewStack is Json { id: Name, tile: Name, exposures: ExposureIds }

fn add_stack(caller: Staff<Text>, request: Request, new: NewStack) -> Response {
  database.write(request, caller, (state, _) => {
    if state.stacks.has(new.id) {
      details: List<(Text, Text)> = [("stack", new.id)]
      fail refusal.conflict("already_registered", "that stack's id is in use", details)
    }

    state.stacks.insert(new.id, assemble(state, new))
    http.empty(204)
  })
}

fn assemble(state: State, new: NewStack) -> Stack {
  // An exposure that was listed twice would make the stack seem deeper than it is.
  claim succeeds
    == (new.exposures.all_distinct(id => id) and every id in new.exposures {
      state.exposures.row(id)?.tile == new.tile
        and state.withdrawal(:exposure, new.tile, id) is none
    })

  claim if succeeds { result.tile == new.tile and state.matches_catalog(result) }
  claim if succeeds {
    result.ingredients.value.map(each => each.id) == new.exposures
  }

  var ingredients = List<Ingredient>(), seen = Set<Text>()
  for at, id in new.exposures {
    invariant every other: Text {
      seen.has(other) == any i in 0..at { new.exposures[i] == other }
    }

    entry = state.exposures.get(id) else fail bad_ingredient(at, "isn't a registered exposure")
    if entry.tile != new.tile { fail bad_ingredient(at, "is of another tile") }
    if state.withdrawal(:exposure, new.tile, id) is not none {
      fail bad_ingredient(at, "is withdrawn")
    }

    if seen.has(id) { fail bad_ingredient(at, "is listed twice") }
    seen.add(id)
    ingredients.push(Ingredient { id, exposure: entry.exposure })
  }

  Stack { tile: new.tile, ingredients: Frozen.of(ingredients) }
}

fn bad_ingredient(at: Int, reason: error.Sentence) -> error.Error {
  error.with_field(error.bad_request(reason), "exposures[{at}]")
}
