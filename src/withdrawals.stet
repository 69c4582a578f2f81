// The routes by which administrators withdraw bad exposures and stacks, and reinstate them.
import error
import json { Json }
import server/http { Request, Response, Staff }
import server/verbs { Verbs }
import ./career { Day, day_of }
import ./refusal
import ./state { database, State }
import ./withdrawal { Action, Item, Kind, Notice, Reason, Withdrawal }

pub fn add_routes(edit router: http.Router<Text>) {
  router.write("POST /withdrawals", withdraw)
  router.write("POST /reinstatements", reinstate)
}

// The ids aren't `Name`s, or a malformed one would be refused ahead of an earlier unknown one.
data Batch { exposures: List<Text> = [], stacks: List<Text> = [], reason: Reason }
  where 1 <= exposures.size + stacks.size <= 1000, "must have 1 to 1,000 ids"

Batch is Json

// Where the batch's id number `at` is in the request, counting exposures before stacks.
fn Batch.field(self, at: Int) -> Text {
  if at < @exposures.size { "exposures[{at}]" } else { "stacks[{at - @exposures.size}]" }
}

data TurnedStack is Json { id: Text, tile: Text }
data Turned is Json { stacks: List<TurnedStack> }

fn withdraw(caller: Staff<Text>, request: Request, batch: Batch) -> Response {
  database.write(request, caller, (state, tx) => {
    http.json_of(200, carry_out(edit state, :withdrawn, batch, day_of(tx.now)))
  })
}

fn reinstate(caller: Staff<Text>, request: Request, batch: Batch) -> Response {
  database.write(request, caller, (state, tx) => {
    http.json_of(200, carry_out(edit state, :reinstated, batch, day_of(tx.now)))
  })
}

// Withdraws or reinstates all of the batch or none.
fn carry_out(edit state: State, action: Action, batch: Batch, today: Day) -> Turned {
  items = find_items(state, batch)
  for at, item in items {
    if state.withdrawals.has(item.key()) == (action == :withdrawn) {
      details: List<(Text, Text)> = [("field", batch.field(at))]
      fail refusal.conflict("no_change", "that would change nothing", details)
    }
  }

  before = copy state
  for item in items {
    match action {
      :withdrawn =>
        state.withdrawals.put(item.key(), Withdrawal { on: today, reason: batch.reason })
      :reinstated => state.withdrawals.remove(item.key())
    }

    notice = Notice { on: today, action, item, reason: batch.reason }
    state.notices.insert(state.notices.size(), notice)
  }

  exposures = items.filter(item => item.kind == :exposure)
  for tile in Set.of(exposures.map(item => item.tile)) { state.mark_spoiled_stacks(tile) }
  Turned { stacks: turned_stacks(before, state, Set.of(items.map(item => item.tile))) }
}

// The batch's exposures and then its stacks, in the order that they were sent.
fn find_items(state: State, batch: Batch) -> List<Item> {
  sent = batch.exposures.map(id => (Kind.exposure, id)) + batch.stacks.map(id => (Kind.stack, id))
  var items = List<Item>(), seen = Set<(Kind, Text)>()
  for at, (kind, id) in sent {
    tile = error.check_field(batch.field(at), state.tile_of(kind, id), "isn't registered")
    if seen.has((kind, id)) {
      fail error.with_field(error.bad_request("is listed twice"), batch.field(at))
    }

    seen.add((kind, id))
    items.push(Item { kind, tile, id })
  }

  items
}

// The tiles' stacks that a change has blocked or unblocked, sorted by id.
fn turned_stacks(before: State, after: State, tiles: Set<Text>) -> List<TurnedStack> {
  var turned = List<TurnedStack>()
  for tile in tiles {
    for id in after.stacks.all_with_key(it => it.tile, tile).keys() {
      if before.is_blocked(tile, id) != after.is_blocked(tile, id) {
        turned.push(TurnedStack { id, tile })
      }
    }
  }

  turned.sorted_by(stack => stack.id[..])
}
