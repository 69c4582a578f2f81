// `State.spoiled` is a cache of the stacks that have a withdrawn exposure. A deep field's stacks
// have millions of ingredients between them, which is too many to look up for each question.
part of state

pub spec fn State.has_withdrawn_exposure(self, stack: Stack) -> Bool {
  any each in stack.ingredients.value { @withdrawal(:exposure, stack.tile, each.id) is not none }
}

// Whether `spoiled` has just the stacks that it should.
pub spec fn State.knows_spoiled(self) -> Bool {
  every id: Text {
    (@spoiled.row(id) is not none)
      == (@stacks.row(id) is some(stack) and @has_withdrawn_exposure(stack))
  }
}

// That's so of a new server, and of data from before there were withdrawals. `State.rules` shows
// that each change keeps it so.
pub proof fn nothing_starts_spoiled(state: State) {
  require identical(state.withdrawals, State {}.withdrawals)
  require identical(state.spoiled, State {}.spoiled)

  claim state.knows_spoiled()
}

// Whether the stack, or any exposure in it, is withdrawn.
pub fn State.is_blocked(self, tile: Str, id: Str) -> Bool {
  claim if @knows_spoiled() and @stacks.row(id) is some(stack) {
    result == (@withdrawal(:stack, tile, id) is not none or @has_withdrawn_exposure(stack))
  }

  @spoiled.has(id) or @withdrawal(:stack, tile, id) is not none
}

// The ids of the tile's stacks, each with whether it has a withdrawn exposure.
fn State.inspect_stacks(self, tile: Str) -> List<(Text, Bool)> {
  claim every (id, is_spoiled) in result {
    @stacks.row(id) is some(stack)
      and stack.tile == tile
      and is_spoiled == @has_withdrawn_exposure(stack)
  }

  claim every id: Text {
    if @stacks.row(id)?.tile == tile { result.any(found => found.0 == id) }
  }

  keys = @withdrawals.all().under((Kind.exposure.name, tile)).keys()
  withdrawn = Set.of(keys.map(((_, _, id)) => id))
  prove every id: Text {
    withdrawn.has(id) == (@withdrawal(:exposure, tile, id) is not none)
  }

  @stacks.all_with_key(it => it.tile, tile).to_list().map(((id, stack)) => {
    (id, stack.ingredients.value.any(each => withdrawn.has(each.id)))
  })
}

// Brings `spoiled` up to date, once exposures of these tiles are withdrawn or reinstated.
pub fn State.mark_spoiled_stacks(edit self, tiles: [Text]) {
  claim every id: Text {
    (@spoiled.row(id) is not none)
      == if @stacks.row(id) is some(stack) and tiles.has(stack.tile) {
        @has_withdrawn_exposure(stack)
      } else {
        (old @spoiled).row(id) is not none
      }
  }

  findings = tiles.flat_map(tile => @inspect_stacks(tile))
  for (id, is_spoiled) in findings {
    if is_spoiled { @spoiled.put(id, ()) } else { @spoiled.remove(id) }
  }
}
