// The private period. Only the server's settings change it, as it starts.
import server/rules
import ./sky { PrivatePeriod }
import ./state { database }

// Saves the period that the server was started with, so that it outlasts starts that give none.
pub fn save_private_period(period: PrivatePeriod) {
  // A full disk can leave the store read-only, and that shouldn't stop an ordinary start.
  if database.state().private_period == period { return }
  database.change(rules.no_caller(), (state, tx) => {
    tx.allow_when_full()
    state.private_period = period
  })
}
