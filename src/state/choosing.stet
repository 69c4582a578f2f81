// Choosing among a tile's stored stacks. src/choice.stet compares them.
part of state

fn State.unblocked_stacks(self, tile: Str) -> List<(Text, Stack)> {
  claim every (id, stack) in result {
    @stacks.row(id) == stack and stack.tile == tile and not @is_blocked(tile, id)
  }

  claim every id: Text {
    if @stacks.row(id) is some(stack) and stack.tile == tile and not @is_blocked(tile, id) {
      result.has((id, stack))
    }
  }

  stacks = @stacks.all_with_key(it => it.tile, tile).to_list()
  stacks.filter(((id, _)) => not @is_blocked(tile, id))
}

// Chooses among the tile's unblocked stacks. A tie goes to the id that sorts first.
pub fn State.choose(self, rights: Rights, tile: Str) -> Choice {
  claim if result.best is some(best) {
    @stacks.row(best.id) == best.stack
      and best.stack.tile == tile
      and not @is_blocked(tile, best.id)
      and best.is_true(rights)
      and best.opens_on == rights.today
  }

  claim if result.better is some(better) {
    @stacks.row(better.id) == better.stack
      and better.stack.tile == tile
      and not @is_blocked(tile, better.id)
      and better.is_true(rights)
      and better.opens_on > rights.today
      and choice.beats(better.stack, result.best)
  }

  claim every id: Text {
    if @stacks.row(id) is some(stack) and stack.tile == tile and not @is_blocked(tile, id) {
      result.stands_against(stack, rights)
    }
  }

  choice.choose(rights, @unblocked_stacks(tile))
}
