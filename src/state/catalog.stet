// The registered exposures and stacks.
part of state

pub data CatalogEntry { tile: Text, exposure: Exposure }
pub data TileIndexes { tile: store.Index<Text> }

pub TileIndexes is store.Indexes<Text, CatalogEntry> {
  fn add_keys(edit self, _id: Text, entry: CatalogEntry) { @tile.add(entry.tile) }
}

pub TileIndexes is store.Indexes<Text, Stack> {
  fn add_keys(edit self, _id: Text, stack: Stack) { @tile.add(stack.tile) }
}

pub fn State.tile_of(self, kind: Kind, id: Str) -> Text? {
  match kind {
    :exposure => @exposures.get(id)?.tile
    :stack => @stacks.get(id)?.tile
  }
}

// Whether each ingredient is a registered exposure of the stack's tile, with the same facts.
pub fn State.matches_catalog(self, stack: Stack) -> Bool {
  stack.ingredients.value.all(each => {
    @exposures.get(each.id) is some(entry)
      and entry.tile == stack.tile
      and entry.exposure == each.exposure
  })
}

fn guard_catalog_rows(before: State, after: State, edit tx: Tx) {
  catalog_stands = after.exposures.all_old_rows(before.exposures, _ => false)
    and after.stacks.all_old_rows(before.stacks, _ => false)
  kept = tx.keeps_rule("the catalog is only added to", catalog_stands)
  proved require kept
}

fn guard_ingredients(before: State, after: State, edit tx: Tx) {
  true_ingredients = after.stacks.all_changes(before.stacks, (_, _, now) => {
    if now is some(stack) { after.matches_catalog(stack) } else { true }
  })

  kept = tx.keeps_rule("a stack is made of its tile's registered exposures", true_ingredients)
  proved require kept
}
