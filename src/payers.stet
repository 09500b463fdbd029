// Chooses which of an episode's accounts pays for a transmission, and adds it there.

pub module

part proofs/payers

import ./accounts { Account, Reason, copies_in, is_covered }
import ./breaks { Break, Lookahead, are_in_order, is_next_under, is_resumable_by }
import ./calendar { Period }
import ./proofs/repeats { Turn, still_foresees_rests }
import ./transmissions { Role, Transmission }

// Adds a transmission to one of its episode's accounts, or returns why none can have it.
internal fn charge(edit accounts: List<Account>, ahead: Lookahead, at: Int) -> Reason? {
  proved require 0 <= at < ahead.log.size
  spec next = ahead.log[at]

  claim every wanted: Transmission {
    copies_in(accounts, wanted)
      == copies_in(old accounts, wanted) + if result is none and wanted == next { 1 } else { 0 }
  }

  claim accounts.size == old accounts.size
  claim every i in 0..accounts.size { accounts[i].has_same_grant((old accounts)[i]) }

  // It's refused only if no license has room for it, and costs a run only if none has it for free.
  spec is_joined = any account in old accounts {
    account.can_resume(next) or account.can_simulcast(next)
  }

  spec is_free = is_joined or any account in old accounts { account.can_repeat(next) }
  spec has_run = any account in old accounts { account.can_spend(next) }

  claim (result is none) == (is_free or has_run)
  claim accounts.sum(account => account.runs.size)
    == (old accounts).sum(account => account.runs.size)
      + if has_run and not is_free { 1 } else { 0 }

  // A resumed part or a shared channel doesn't use a free repeat either.
  claim accounts.sum(account => account.airing_count())
    == (old accounts).sum(account => account.airing_count())
      + if result is none and not is_joined { 1 } else { 0 }

  claim every i in 0..accounts.size {
    accounts[i].gains_no_room((old accounts)[i], next.on_air.start)
  }

  claim every sent: Transmission {
    accounts.any(account => account.has_spent_on(sent))
      == ((old accounts).any(account => account.has_spent_on(sent))
        or (has_run and not is_free and sent == next))
  }

  claim every i in 0..accounts.size {
    if (old accounts)[i].is_in_step(ahead.log, at) { accounts[i].is_in_step(ahead.log, at + 1) }
  }

  proof idle_accounts_stay_in_step(ahead.log, at)
  row = ahead.log[at]
  (payer, role) = cheapest_place(accounts, row) else return nearest_miss(accounts, row)
  rest = if row.is_interrupted { ahead.next_under(at, accounts[payer].license) } else { none }
  spec before = accounts[payer]
  accounts[payer].add(row, role, rest)
  proof matches_past_after_adding(before, accounts[payer], ahead.log, at, rest)
  spec turn = Turn { next: row, rest, terms: before.terms }
  proof repeats.account_grows(before, accounts[payer], turn, ahead.log, at)
  if role is :resumed { keep_waiting(edit accounts, payer, ahead, at) }
  none
}

internal fn nearest_miss(accounts: [Account], refused: Transmission) -> Reason {
  reasons = accounts.map(account => account.mismatch(refused) else Reason.no_runs_left)
  farthest: Reason = if refused.license is none { :no_license } else { :no_such_license }
  reasons.max_by(reason => Int(reason)) else farthest
}

fn cheapest_place(accounts: [Account], next: Transmission) -> (Int, Role)? {
  for role in Role.all {
    if accounts.find_where(account => account.accepts(next, role)) is some(at) { return (at, role) }
  }

  none
}

// A row that names no license may be the rest of a part under each of several, but resumes only the
// payer's. A later row may resume the others, and a channel may go out along with that too.
fn keep_waiting(edit accounts: List<Account>, payer: Int, ahead: Lookahead, at: Int) {
  proved require 0 <= at < ahead.log.size
  claim accounts.size == old accounts.size
  claim every wanted: Transmission {
    copies_in(accounts, wanted) == copies_in(old accounts, wanted)
  }

  claim accounts.sum(account => account.airing_count())
    == (old accounts).sum(account => account.airing_count())
  claim every i, account in accounts {
    account.has_same_spending((old accounts)[i])
      and account.gains_no_room((old accounts)[i], ahead.log[at].on_air.start)
  }

  claim every i, account in accounts {
    spec before = (old accounts)[i]
    if i == payer {
      identical(account, before)
    } else if before.is_in_step(ahead.log, at) {
      account.is_in_step(ahead.log, at + 1)
    }
  }

  passed = ahead.log[at]
  for i, edit account in accounts {
    spec before = account
    proof still_matches_past(account, ahead.log, at)
    proof still_foresees_rests(account, ahead.log, at)
    if i != payer
        and account.accepts(passed, :resumed)
        and ahead.next_under(at, account.license) is some(rest) {
      account.wait_past(passed, rest)
      proof matches_past_after_waiting(before, account, ahead.log, at, rest)
      spec turn = Turn { next: passed, rest, terms: before.terms }
      proof repeats.account_waits(before, account, turn, ahead.log, at)
    }
  }
}
