// Lemmas for the claims of payers.stet.
part of payers

proof fn still_matches_past(account: Account, log: [Transmission], at: Int) {
  claim if account.matches_past(log, at) { account.matches_past(log, at + 1) }
}

// An account that the row can't resume needn't change as the row is counted elsewhere.
internal proof fn idle_accounts_stay_in_step(log: [Transmission], at: Int) {
  require 0 <= at < log.size, are_in_order(log)
  claim every account: Account {
    if account.is_in_step(log, at) and not account.can_resume(log[at]) {
      account.is_in_step(log, at + 1)
    }
  } by {
    // There's a lemma for each half of being in step.
    still_matches_past(account, log, at)
    still_foresees_rests(account, log, at)
  }
}

// `after` is the account as `Account.add` leaves it.
proof fn matches_past_after_adding(
  before: Account,
  after: Account,
  log: [Transmission],
  at: Int,
  rest: Period?,
) {
  require 0 <= at < log.size, are_in_order(log), after.has_same_grant(before)
  require every next: Period {
    (rest == next) == (log[at].is_interrupted and is_next_under(log[at], next, before.license, log))
  }

  require every sent: Transmission {
    after.copies_of(sent) == before.copies_of(sent) + if sent == log[at] { 1 } else { 0 }
  }

  require every each: Break {
    after.has_break(each) == (before.has_break(each) or (each.cut == log[at] and rest == each.rest))
  }

  claim if before.matches_past(log, at) { after.matches_past(log, at + 1) }
}

// `after` is the account as `Account.wait_past` leaves it.
proof fn matches_past_after_waiting(
  before: Account,
  after: Account,
  log: [Transmission],
  at: Int,
  rest: Period,
) {
  require 0 <= at < log.size, are_in_order(log), after.has_same_spending(before)
  require is_covered(log[at], before.license, before.episode, before.terms)
  require is_next_under(log[at], rest, before.license, log)
  require every each: Break {
    after.has_break(each)
      == (before.has_break(each)
        or (each.rest == rest
          and is_resumable_by(each.cut, log[at], before.terms)
          and before.has_break(Break { cut: each.cut, rest: log[at].on_air })))
  }

  claim if before.matches_past(log, at) { after.matches_past(log, at + 1) }
}
