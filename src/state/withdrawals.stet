// The exposures and stacks that were found bad, and the notices about them.
part of state

// The exposure's or the stack's own withdrawal.
pub fn State.withdrawal(self, kind: Kind, tile: Str, id: Str) -> Withdrawal? {
  @withdrawals.get(Item { kind, tile, id }.key())
}

// Whether a change adds a notice of everything that it withdraws or reinstates.
fn gives_notice(before: State, after: State) -> Bool {
  added = after.notices.all().from(before.notices.size()).values()
  announced = Set.of(added.map(notice => (notice.item.key(), notice.action)))
  after.withdrawals.all_changes(before.withdrawals, (key, _, now) => {
    announced.has((key, if now is none { Action.reinstated } else { Action.withdrawn }))
  })
}
