// The routes for astronomers, and for their arrivals, transfers and departures.
import error
import json { Json }
import time { Date }
import server/http { Request, Response, SignedIn, Staff }
import server/saved_state { Tx }
import server/verbs { Verbs }
import ./access
import ./career { Day, Move, day_of }
import ./name { Name }
import ./paging { Page, Wanted }
import ./refusal
import ./state { database, State }

pub fn add_routes(edit router: http.Router<Text>) {
  router.read("GET /people", list)
  router.read("GET /people/:id", show)
  router.write("POST /moves", record_moves)
}

data AccountView is Json { id: Text, name: Text }

fn list(_: Staff<Text>, wanted: Wanted) -> Page<AccountView> {
  page = database.members().list(wanted.from, wanted.limit)
  Page {
    items: page.items.map(each => AccountView { id: each.id, name: each.name }),
    next: page.next,
  }
}

data MoveView { on: Date, to: Text? }
data PersonView { id: Text, name: Text, institution: Text?, moves: List<MoveView> }
MoveView is Json { writes_null = true }
PersonView is Json { writes_null = true }

fn show(caller: SignedIn<Text>, request: Request, id: Str) -> PersonView {
  (person, today) = (access.subject(caller, id), day_of(Clock.now()))
  database.read(request, state => {
    career = state.career(person.id)
    PersonView {
      id: person.id,
      name: person.name,
      institution: career.institution_on(today),
      moves: career.moves.map(move => MoveView { on: Date.from_day_number(move.on), to: move.to }),
    }
  })
}

// `to` is null for a departure. It has to be sent, so that nobody leaves by an oversight.
data NewMove is Json { person: Text, to: Name??, on: Date? = none, replace: Bool = false }
type Batch = List<NewMove> where 1 <= it.size <= 1000
data NewMoves is Json { moves: Batch }

// Makes all of the moves or none. Places are counted at the end, so that members can swap.
fn record_moves(caller: Staff<Text>, request: Request, new: NewMoves) -> Response {
  database.write(request, caller, (state, tx) => {
    for at, move in new.moves { record_move(edit state, tx, move, "moves[{at}]") }
    for institution in Set.of(new.moves.filter_map(move => try move.to)) {
      state.check_places(institution, day_of(tx.now))
    }

    http.empty(204)
  })
}

// `field` is where the move is in the request, for errors.
fn record_move(edit state: State, tx: Tx, new: NewMove, field: Str) {
  today = day_of(tx.now)
  to = error.check_field("{field}.to", new.to, "is needed, and is null for a departure")
  move = Move { on: new.on?.day_number() else today, to }
  _ = error.check_field("{field}.person", tx.members.get(new.person), "isn't an account's id")
  if to is some(institution) {
    _ = error.check_field("{field}.to", state.institutions.get(institution), "isn't an institution")
    if move.on < today {
      fail error.with_field(error.bad_request("only a departure can be backdated"), "{field}.on")
    }
  }

  career = state.career(new.person)
  if not new.replace and career.moves.last() is some(last) and last.on >= move.on {
    details: List<(Text, Text)> = [
      ("person", new.person),
      ("on", "{Date.from_day_number(last.on)}"),
    ]
    fail refusal.conflict("later_move", "this would replace a move that's recorded", details)
  }

  state.careers.put(new.person, career.after(move))
}
