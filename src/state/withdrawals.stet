// The exposures and stacks that were found bad, and the notices about them.
part of state

// The exposure's or the stack's own withdrawal.
pub fn State.withdrawal(self, kind: Kind, tile: Str, id: Str) -> Withdrawal? {
  @withdrawals.get(Item { kind, tile, id }.key())
}

fn guard_withdrawal_dates(before: State, after: State, edit tx: Tx, today: Day) {
  dated_fairly = after.withdrawals.all_changes(before.withdrawals, (_, was, now) => {
    now is none or (was is none and now?.on == today)
  })

  kept = tx.keeps_rule("a withdrawal is dated today, and never edited", dated_fairly)
  proved require kept
}

fn guard_old_notices(before: State, after: State, edit tx: Tx) {
  notices_stand = after.notices.all_old_rows(before.notices, _ => false)
  kept = tx.keeps_rule("a notice is never changed or removed", notices_stand)
  proved require kept
}

fn guard_new_notices(before: State, after: State, edit tx: Tx) {
  added = after.notices.all().from(before.notices.size()).values()
  announced = Set.of(added.map(notice => (notice.item.key(), notice.action)))
  all_announced = after.withdrawals.all_changes(before.withdrawals, (key, _, now) => {
    announced.has((key, if now is none { Action.reinstated } else { Action.withdrawn }))
  })

  tx.guard_rule("each withdrawal or reinstatement has a notice", all_announced)
}
