// The routes by which administrators withdraw bad exposures and stacks, and reinstate them.
import error
import json { Json }
import server/http { Request, Response, Staff }
import server/verbs { Verbs }
import ./career { Day, day_of }
import ./refusal
import ./state { Action, database, Item, Kind, Notice, Reason, State, Withdrawal }

pub fn add_routes(edit router: http.Router<Text>) {
  router.write("POST /withdrawals", withdraw)
  router.write("POST /reinstatements", reinstate)
}

// The ids aren't `Name`s, or a malformed one would be refused ahead of an earlier unknown one.
data Batch { exposures: List<Text> = [], stacks: List<Text> = [], reason: Reason }
  where 1 <= exposures.size + stacks.size <= 1000, "must have 1 to 1,000 ids"

Batch is Json

// Where the batch's id number `at` is in the request, counting exposures before stacks.
fn Batch.field(self, at: Int) -> Text {
  if at < @exposures.size { "exposures[{at}]" } else { "stacks[{at - @exposures.size}]" }
}

spec fn Batch.names(self, kind: Kind, id: Str) -> Bool {
  if kind == :exposure { @exposures.has(id) } else { @stacks.has(id) }
}

data TurnedStack is Json { id: Text, tile: Text }
data Turned is Json { stacks: List<TurnedStack> }

fn withdraw(caller: Staff<Text>, request: Request, batch: Batch) -> Response {
  database.write(request, caller, (state, tx) => {
    http.json_of(200, carry_out(edit state, :withdrawn, batch, day_of(tx.now)))
  })
}

fn reinstate(caller: Staff<Text>, request: Request, batch: Batch) -> Response {
  database.write(request, caller, (state, tx) => {
    http.json_of(200, carry_out(edit state, :reinstated, batch, day_of(tx.now)))
  })
}

// Withdraws or reinstates all of the batch or none.
fn carry_out(edit state: State, action: Action, batch: Batch, today: Day) -> Turned {
  claim if succeeds and (old state).knows_spoiled() { state.knows_spoiled() }

  // Each id that's named is withdrawn or reinstated, and no other is.
  claim if succeeds {
    every kind: Kind, id: Text {
      if state.tile_of(kind, id) is some(tile) {
        if batch.names(kind, id) {
          (state.withdrawal(kind, tile, id) is not none) == (action == :withdrawn)
        } else {
          state.withdrawal(kind, tile, id) == (old state).withdrawal(kind, tile, id)
        }
      }
    }
  }

  // No stack that needs rebuilding is left out of the reply, and no other is in it.
  claim if succeeds and (old state).knows_spoiled() {
    every id: Text {
      if state.stacks.row(id)?.tile is some(tile) {
        result.stacks.has(TurnedStack { id, tile })
          == (state.is_blocked(tile, id) != (old state).is_blocked(tile, id))
      }
    }
  }

  // Rights and the catalog are left alone, so nobody gains anything.
  claim identical(state, State {
    ..old state,
    withdrawals: state.withdrawals,
    spoiled: state.spoiled,
    notices: state.notices,
  })

  items = find_items(state, batch)
  for at, item in items {
    if state.withdrawals.has(item.key()) == (action == :withdrawn) {
      fail refusal.conflict("no_change", "that would change nothing", [("field", batch.field(at))])
    }
  }

  before = copy state
  record(edit state, action, items, batch.reason, today)
  prove every kind: Kind, tile: Text, id: Text {
    if items.has(Item { kind, tile, id }) {
      (state.withdrawal(kind, tile, id) is not none) == (action == :withdrawn)
    } else {
      state.withdrawal(kind, tile, id) == before.withdrawal(kind, tile, id)
    }
  }

  state.mark_spoiled_stacks(tiles_of(items.filter(item => item.kind == :exposure)))
  tiles = tiles_of(items)
  prove every id: Text {
    if before.knows_spoiled() and state.stacks.row(id)?.tile is some(tile) and not tiles.has(tile) {
      before.is_blocked(tile, id) == state.is_blocked(tile, id)
    }
  }

  turned = tiles.flat_map(tile => turned_stacks(before, state, tile))
  prove every id: Text {
    if state.stacks.row(id)?.tile is some(tile)
        and tiles.has(tile)
        and before.is_blocked(tile, id) != state.is_blocked(tile, id) {
      turned.has(TurnedStack { id, tile })
    }
  }

  prove every stack in turned {
    before.is_blocked(stack.tile, stack.id) != state.is_blocked(stack.tile, stack.id)
  }

  Turned { stacks: turned.sorted_by(stack => stack.id[..]) }
}

fn tiles_of(items: [Item]) -> List<Text> {
  claim every tile: Text { result.has(tile) == items.any(item => item.tile == tile) }

  Set.of(items.map(item => item.tile)).keys()
}

// Saves or ends each item's withdrawal, and gives notice of it.
fn record(edit state: State, action: Action, items: [Item], reason: Reason, today: Day) {
  claim every key: (Text, Text, Text) {
    state.withdrawals.row(key)
      == if not items.any(item => item.key() == key) {
        (old state).withdrawals.row(key)
      } else if action == :withdrawn {
        some(Withdrawal { on: today, reason })
      } else {
        none
      }
  }

  for at, item in items {
    invariant every key: (Text, Text, Text) {
      state.withdrawals.row(key)
        == if not items[..at].any(done => done.key() == key) {
          (old state).withdrawals.row(key)
        } else if action == :withdrawn {
          some(Withdrawal { on: today, reason })
        } else {
          none
        }
    }

    match action {
      :withdrawn => state.withdrawals.put(item.key(), Withdrawal { on: today, reason })
      :reinstated => state.withdrawals.remove(item.key())
    }

    state.notices.insert(state.notices.size(), Notice { on: today, action, item, reason })
  }
}

// The batch's exposures and then its stacks, in the order that they were sent.
fn find_items(state: State, batch: Batch) -> List<Item> {
  claim if succeeds {
    every item: Item {
      result.has(item)
        == (batch.names(item.kind, item.id) and state.tile_of(item.kind, item.id) == item.tile)
    }
  }

  sent = batch.exposures.map(id => (Kind.exposure, id)) + batch.stacks.map(id => (Kind.stack, id))
  var items = List<Item>(), seen = Set<(Kind, Text)>()
  for at, (kind, id) in sent {
    tile = error.check_field(batch.field(at), state.tile_of(kind, id), "isn't registered")
    if seen.has((kind, id)) {
      fail error.with_field(error.bad_request("is listed twice"), batch.field(at))
    }

    seen.add((kind, id))
    items.push(Item { kind, tile, id })
  }

  items
}

// The tile's stacks that a change has blocked or unblocked.
fn turned_stacks(before: State, after: State, tile: Str) -> List<TurnedStack> {
  claim every stack in result {
    stack.tile == tile and before.is_blocked(tile, stack.id) != after.is_blocked(tile, stack.id)
  }

  claim every id: Text {
    if after.stacks.row(id)?.tile == tile
        and before.is_blocked(tile, id) != after.is_blocked(tile, id) {
      result.has(TurnedStack { id, tile })
    }
  }

  ids = after.stacks.all_with_key(it => it.tile, tile).keys()
  turned = ids.filter(id => before.is_blocked(tile, id) != after.is_blocked(tile, id))
  turned.map(id => TurnedStack { id, tile })
}
