// Lemmas for the claims of ledgers.stet.
part of ledgers

// Only one list can have the license's account, and only one account in that list is the license's.
proof fn keeps_to_runs_bought(ledger: Ledger, license: License, episode: Name) {
  require has_account(ledger.accounts, license, episode)
  claim ledger.runs_used(license, episode) <= license.terms.runs

  spec key = (license.series.key, episode.key)
  spec lists = ledger.accounts.values()
  if ledger.accounts.keys().find_where(each => each == key) is some(place) {
    only_term(lists, place, held => runs_in(held, license, episode))
  }
}

proof fn only_term<T: Exact>(items: [T], at: Int, term: fn(T) -> Int) {
  require 0 <= at < items.size, every i in 0..items.size { i == at or term(items[i]) == 0 }
  claim items.sum(term) == term(items[at])
}

proof fn ignores_order(account: Account, ordered: [Transmission], log: [Transmission]) {
  require every sent: Transmission { ordered.has(sent) == log.has(sent) }
  claim if account.matches_past(ordered, ordered.size) { account.has_breaks_of(log) }
}
