// The private period that's on record.
part of state

fn guard_period_on_record(before: State, after: State, edit tx: Tx) {
  // A change that's made for no account has an empty `user_id`. That's how the server's own start
  // saves a period, and src/main.stet claims that no route reaches that call.
  is_servers_own = tx.user_id == ""
  period_stands = after.private_period == before.private_period or is_servers_own
  kept = tx.keeps_rule("no account changes the private period", period_stands)
  proved require kept
}

fn guard_period_of_exposures(before: State, after: State, edit tx: Tx) {
  full_period = after.exposures.all_new_values(
    before.exposures,
    entry => entry.exposure,
    exposure => exposure.public_on - exposure.taken_on == before.private_period.days,
  )

  kept = tx.keeps_rule("a new exposure gets the period on record", full_period)
  proved require kept
}
