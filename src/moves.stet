// The routes that record and show astronomers' arrivals, transfers and departures.
import error
import json { Json }
import time { Date }
import server/http { Request, Response, SignedIn, Staff }
import server/saved_state { Tx }
import server/verbs { Verbs }
import ./access { Subject }
import ./career { Career, Day, Move, day_of }
import ./name { Name }
import ./refusal
import ./state { database, headcount_needs_arrival, State }

pub fn add_routes(edit router: http.Router<Text>) {
  router.read("GET /people/:id", show)
  router.write("POST /moves", record_moves)
}

pub data MoveView { on: Date, to: Text? }
pub data PersonView { id: Text, name: Text, institution: Text?, moves: List<MoveView> }
MoveView is Json { writes_null = true }
PersonView is Json { writes_null = true }

fn show(caller: SignedIn<Text>, request: Request, id: Str) -> PersonView {
  (person, today) = (access.subject(caller, id), day_of(Clock.now()))
  database.read(request, state => person_view(state, person, today))
}

pub fn person_view(state: State, person: Subject, today: Day) -> PersonView {
  career = state.career(person.id)
  PersonView {
    id: person.id,
    name: person.name,
    institution: career.institution_on(today),
    moves: career.moves.map(move => MoveView { on: Date.from_day_number(move.on), to: move.to }),
  }
}

// `to` is null for a departure. It has to be sent, so that nobody leaves by an oversight.
data NewMove is Json { person: Text, to: Name??, on: Date? = none, replace: Bool = false }
type Batch = List<NewMove> where 1 <= it.size <= 1000
data NewMoves is Json { moves: Batch }

spec fn NewMove.day(self, today: Day) -> Day { @on?.day_number() else today }

// Whether the move names an account, and is either a departure or to an institution from today on.
spec fn NewMove.has_good_fields(self, state: State, tx: Tx, today: Day) -> Bool {
  @to is some(to)
    and tx.members.get(@person) is not none
    and if to is some(name) {
      @day(today) >= today and state.institutions.row(name) is not none
    } else {
      true
    }
}

// Whether the move is in its person's career.
spec fn NewMove.is_recorded(self, state: State, today: Day) -> Bool {
  @to is some(to) and state.career(@person).moves.has(Move { on: @day(today), to })
}

// Whether the move would drop `other`, if that were recorded.
spec fn NewMove.replaces(self, other: NewMove, today: Day) -> Bool {
  @replace and @person == other.person and @day(today) <= other.day(today)
}

// Whether the move has a date that a cancellation may have: today, or the day of one of its
// person's moves, on record or among `earlier`.
spec fn NewMove.may_cancel(self, state: State, earlier: [NewMove], today: Day) -> Bool {
  @replace
    and (@day(today) == today
      or state.career(@person).moves.any(move => move.on == @day(today))
      or earlier.any(move => move.person == @person and move.day(today) == @day(today)))
}

// Whether each move is on record for its day, unless it's a cancellation or a later one replaced
// it.
spec fn records_moves(before: State, after: State, moves: [NewMove], today: Day) -> Bool {
  every i in 0..moves.size {
    moves[i].is_recorded(after, today)
      or moves[i].may_cancel(before, moves[..i], today)
      or any j in i + 1..moves.size { moves[j].replaces(moves[i], today) }
  }
}

// Whether, on each day, everyone is where the last of `moves` that has begun for them says. Without
// one, they're where they were before.
spec fn follows_moves(before: State, after: State, moves: [NewMove], today: Day) -> Bool {
  every person: Text, day: Int {
    place = after.career(person).institution_on(day)
    if moves.last_where(move => move.person == person and move.day(today) <= day) is some(last) {
      last.to == some(place)
    } else {
      place == before.career(person).institution_on(day)
    }
  }
}

// Whether every move that was on record is still there.
spec fn keeps_moves(before: State, after: State) -> Bool {
  every person: Text {
    every move in before.career(person).moves { after.career(person).moves.has(move) }
  }
}

// Makes all of the moves or none.
fn record_moves(caller: Staff<Text>, request: Request, new: NewMoves) -> Response {
  database.write(request, caller, (state, tx) => {
    make_moves(edit state, tx, new.moves, day_of(tx.now))
    http.empty(204)
  })
}

// Places are counted at the end, so that members can swap.
fn make_moves(edit state: State, tx: Tx, moves: [NewMove], today: Day) {
  // Moves that are each valid are accepted exactly when they leave everyone a place.
  claim if succeeds and (old state).has_places(today) { state.has_places(today) }
  claim if record_move never failed and state.has_places(today) { succeeds }
  claim if succeeds {
    every person: Text {
      state.career(person).adds_no_past_day((old state).career(person), today)
    }
  }

  // All of the moves are made, in order, and nothing else about anyone changes.
  claim if succeeds { follows_moves(old state, state, moves, today) }

  // The harm that must never happen: a move is confirmed, and isn't on record for its day.
  claim if succeeds { records_moves(old state, state, moves, today) }

  // Unless a move asks to replace others, none is lost, from this request or from an earlier one.
  claim if succeeds and moves.all(move => not move.replace) {
    (every move in moves { move.is_recorded(state, today) }) and keeps_moves(old state, state)
  }

  destinations = Set.of(moves.filter_map(move => try move.to))
  for at, move in moves {
    invariant every person: Text, day: Int {
      if state.career(person).institution_on(day) is some(name) {
        (destinations.has(name) and day >= today)
          or (old state).career(person).institution_on(day) == name
      }
    }

    invariant follows_moves(old state, state, moves[..at], today)
    invariant records_moves(old state, state, moves[..at], today)
    invariant every person: Text {
      every made in state.career(person).moves {
        (old state).career(person).moves.has(made)
          or moves[..at].any(each => each.person == person and each.day(today) == made.on)
      }
    }

    record_move(edit state, tx, move, "moves[{at}]", today)
  }

  for institution in destinations { state.check_places(institution, today) }
  prove every name: Text, day: Int {
    if not destinations.has(name) {
      state.headcount(name, day) <= (old state).headcount(name, day)
    }
  } by {
    headcount_needs_arrival(old state, state, name, day)
  }
}

// `field` is where the move is in the request, for errors.
fn record_move(edit state: State, tx: Tx, new: NewMove, field: Str, today: Day) {
  spec on = new.day(today)
  spec was = (old state).career(new.person)
  spec would_drop_moves = was.moves.any(move => move.on >= on)
  spec goes_somewhere = new.to != some(was.institution_on(on))
  spec is_cancellation = would_drop_moves and new.may_cancel(old state, [], today)

  // No plan is dropped unasked, a move to where the person would be anyway has to be a
  // cancellation, and any other move with good fields is accepted.
  claim succeeds
    == (new.has_good_fields(state, tx, today)
      and (is_cancellation or (goes_somewhere and (new.replace or not would_drop_moves))))

  claim if succeeds { new.is_recorded(state, today) or is_cancellation }

  // The person is where the request says from its day on, and nothing else about anyone changes.
  claim if succeeds {
    new.to is some(to) and every person: Text, day: Int {
      state.career(person).institution_on(day)
        == if person == new.person and day >= on {
          to
        } else {
          (old state).career(person).institution_on(day)
        }
    }
  }

  // It drops only the moves that it asks to replace, and records none but its own.
  claim if succeeds {
    every person: Text {
      every move in (old state).career(person).moves {
        state.career(person).moves.has(move)
          or (new.replace and person == new.person and move.on >= on)
      }
    }
  }

  claim if succeeds {
    every person: Text {
      every move in state.career(person).moves {
        (old state).career(person).moves.has(move) or (person == new.person and move.on == on)
      }
    }
  }

  move = check_fields(state, tx, new, field, today)
  career = state.career(new.person)
  check_against_career(career, move, new, today)
  state.careers.put(new.person, career.after(move))
}

// Returns the move that was asked for, or refuses its first bad field.
fn check_fields(state: State, tx: Tx, new: NewMove, field: Str, today: Day) -> Move {
  to = error.check_field("{field}.to", new.to, "is needed, and is null for a departure")
  move = Move { on: new.on?.day_number() else today, to }
  _ = error.check_field("{field}.person", tx.members.get(new.person), "isn't an account's id")
  if to is some(institution) {
    _ = error.check_field("{field}.to", state.institutions.get(institution), "isn't an institution")
    if move.on < today {
      fail error.with_field(error.bad_request("only a departure can be backdated"), "{field}.on")
    }
  }

  move
}

// `no_change` comes first, since `later_move` invites the sender to add `replace`, and that
// wouldn't mend a move which goes nowhere on the wrong day.
fn check_against_career(career: Career, move: Move, new: NewMove, today: Day) {
  next = career.moves.first_where(other => other.on >= move.on)
  is_day_to_cancel = next is not none and (move.on == today or move.on == next?.on)
  if career.institution_on(move.on) == move.to and not is_day_to_cancel {
    // It wouldn't be recorded, so confirming it would hide a mistaken date or order of moves.
    details = person_and_day(new.person, move.on)
    fail refusal.conflict("no_change", "that's where the person would be anyway", details)
  }

  if career.moves.last() is some(last) and last.on >= move.on and not new.replace {
    details = person_and_day(new.person, last.on)
    fail refusal.conflict("later_move", "this would replace a move that's recorded", details)
  }
}

fn person_and_day(person: Str, day: Day) -> List<(Text, Text)> {
  [("person", person), ("on", "{Date.from_day_number(day)}")]
}
