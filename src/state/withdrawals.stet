// The exposures and stacks that were found bad, and the notices about them.
part of state

// An exposure and a stack may have the same id. A kind's name is saved, as part of a key.
pub type Kind = exposure | stack
pub data Item { kind: Kind, tile: Text, id: Text }

// A tile's withdrawn exposures are next to each other, so that they can be read together.
pub fn Item.key(self) -> (Text, Text, Text) { (@kind.name, @tile, @id) }

pub type Reason = Text where not it.is_blank() and it.size <= 500, "must have 1 to 500 bytes"
pub data Withdrawal { on: Day, reason: Reason }

pub type Action = withdrawn | reinstated
pub data Notice { on: Day, action: Action, item: Item, reason: Reason }

// The exposure's or the stack's own withdrawal.
pub fn State.withdrawal(self, kind: Kind, tile: Str, id: Str) -> Withdrawal? {
  @withdrawals.get(Item { kind, tile, id }.key())
}

fn guard_withdrawal_dates(before: State, after: State, edit tx: Tx, today: Day) {
  dated_fairly = after.withdrawals.all_changes(before.withdrawals, (_, was, now) => {
    now is none or (was is none and now?.on == today)
  })

  kept = tx.keeps_rule("a withdrawal is dated today, and never edited", dated_fairly)
  proved require kept
}

fn guard_old_notices(before: State, after: State, edit tx: Tx) {
  notices_stand = after.notices.all_old_rows(before.notices, _ => false)
  kept = tx.keeps_rule("a notice is never changed or removed", notices_stand)
  proved require kept
}

fn guard_new_notices(before: State, after: State, edit tx: Tx) {
  added = after.notices.all().from(before.notices.size()).values()
  announced = Set.of(added.map(notice => (notice.item.key(), notice.action)))
  all_announced = after.withdrawals.all_changes(before.withdrawals, (key, _, now) => {
    announced.has((key, if now is none { Action.reinstated } else { Action.withdrawn }))
  })

  tx.guard_rule("each withdrawal or reinstatement has a notice", all_announced)
}
