// What's kept about the exposures and stacks that were found bad.
import ./career { Day }

// An exposure and a stack may have the same id. A kind's name is saved, as part of a key.
pub type Kind = exposure | stack
pub data Item { kind: Kind, tile: Text, id: Text }

// A tile's withdrawn exposures are next to each other, so that they can be read together.
pub fn Item.key(self) -> (Text, Text, Text) { (@kind.name, @tile, @id) }

pub type Reason = Text where not it.is_blank() and it.size <= 500, "must have 1 to 500 bytes"
pub data Withdrawal { on: Day, reason: Reason }

pub type Action = withdrawn | reinstated
pub data Notice { on: Day, action: Action, item: Item, reason: Reason }
