// Folds transmissions into the runs of each license. This is where a user of the library starts.

pub module

part proofs/ledgers

import ./accounts { Account, Reason, copies_in }
import ./breaks { Lookahead }
import ./double_entries { has_double_listing, has_overlap, refuse_overlaps }
import ./grants { are_complete, are_filed, are_granted, has_account, open_accounts }
import ./licenses { License }
import ./names { EpisodeKey, Name }
import ./payers { charge, idle_accounts_stay_in_step, nearest_miss }
import ./transmissions { Transmission }

pub type Ledger {
  // Each episode's accounts are in the order that their licenses end.
  pub readonly accounts: Map<EpisodeKey, List<Account>>,
  pub readonly unlicensed: List<Unlicensed> = [],
}
  claim are_filed(@accounts)

pub data Unlicensed { transmission: Transmission, reason: Reason }

// `fold` fails with this if something was probably entered twice.
pub type Conflict = double_entries.Conflict

// The transmissions may come in any order.
pub fn fold(licenses: [License], transmissions: [Transmission]) -> Ledger fails Conflict {
  // It refuses every double entry, and nothing else.
  claim fails == (has_double_listing(licenses) or has_overlap(transmissions))

  // Each transmission ends up in exactly one place, and none is made up.
  claim if succeeds {
    every wanted: Transmission { result.copies_of(wanted) == transmissions.count_of(wanted) }
  }

  claim if succeeds {
    every refused in result.unlicensed { transmissions.has(refused.transmission) }
  }

  claim if succeeds { are_granted(result.accounts, licenses) }
  claim if succeeds { are_complete(result.accounts, licenses) }

  // No episode uses more runs than its license bought.
  claim if succeeds {
    every license in licenses {
      every episode in license.episodes { result.runs_used(license, episode) <= license.terms.runs }
    }
  }

  // Nothing is called unlicensed while a license has room for it, whether free or as a run.
  claim if succeeds {
    every refused in result.unlicensed { not result.has_room_for(refused.transmission) }
  }

  // No run is spent on a transmission while an earlier run has a free place for it.
  claim if succeeds {
    every sent: Transmission {
      not (result.has_spent_on(sent) and result.has_earlier_run_for(sent))
    }
  }

  // No free repeat starts before its run's first channel has finished the paid airing.
  claim if succeeds {
    every _, held in result.accounts {
      every account in held {
        every run in account.runs { run.repeats_once_finished() }
      }
    }
  }

  // What's free depends on the breaks, so they have to be the log's own.
  claim if succeeds { result.has_breaks_of(transmissions) }

  var ledger = Ledger { accounts: open_accounts(licenses) }
  ordered = transmissions.sorted_by(sent => sent.order())
  prove has_overlap(ordered) == has_overlap(transmissions)
  refuse_overlaps(ordered)
  ahead = Lookahead(ordered)
  for at, next in ordered {
    invariant are_granted(ledger.accounts, licenses)
    invariant are_complete(ledger.accounts, licenses)
    invariant every wanted: Transmission {
      ledger.copies_of(wanted) == ordered[..at].count_of(wanted)
    }

    invariant every refused in ledger.unlicensed {
      ordered[..at].has(refused.transmission) and not ledger.has_room_for(refused.transmission)
    }

    invariant every sent: Transmission {
      if ledger.has_spent_on(sent) {
        ordered[..at].has(sent) and not ledger.has_earlier_run_for(sent)
      }
    }

    invariant ledger.is_in_step(ordered, at)

    // This is where the order of time matters.
    prove every sent in ordered[..at] { sent.on_air.start <= next.on_air.start }
    ledger.record(ahead, at)
  }

  prove every license in licenses {
    every episode in license.episodes { ledger.runs_used(license, episode) <= license.terms.runs }
  } by {
    keeps_to_runs_bought(ledger, license, episode)
  }

  prove every account: Account {
    if account.is_in_step(ordered, ordered.size) { account.has_breaks_of(transmissions) }
  } by {
    ignores_order(account, ordered, transmissions)
  }

  ledger
}

// Returns the accounts one episode after another.
pub fn Ledger.all_accounts(self) -> List<Account> {
  claim every wanted: Transmission { copies_in(result, wanted) == @copies_in_runs(wanted) }
  claim every account: Account {
    result.has(account) == any _, held in @accounts { held.has(account) }
  }

  var all = List<Account>()
  for held in take @accounts.values() { all.append(held) }
  all
}

// Counts the log's row at `at`.
fn Ledger.record(edit self, ahead: Lookahead, at: Int) {
  proved require 0 <= at < ahead.log.size
  spec next = ahead.log[at]

  claim every wanted: Transmission {
    @copies_of(wanted) == (old self).copies_of(wanted) + if wanted == next { 1 } else { 0 }
  }

  claim every licenses: List<License> {
    if are_granted(old @accounts, licenses) { are_granted(@accounts, licenses) }
  }

  claim every licenses: List<License> {
    if are_complete(old @accounts, licenses) { are_complete(@accounts, licenses) }
  }

  claim if (old self).is_in_step(ahead.log, at) { @is_in_step(ahead.log, at + 1) }

  // It's unlicensed just when no account in the whole ledger has room for it.
  claim if (old self).has_room_for(next) {
    @unlicensed == old @unlicensed
  } else {
    any reason: Reason {
      @unlicensed == old @unlicensed + [Unlicensed { transmission: next, reason }]
    }
  }

  claim every earlier: Transmission {
    if earlier.on_air.start <= next.on_air.start and @has_room_for(earlier) {
      (old self).has_room_for(earlier)
    }
  }

  // A run is spent on it just when it's free under no license, and one has a run left.
  spec is_spent = (old self).has_room_for(next) and not (old self).is_free_for(next)

  claim every sent: Transmission {
    @has_spent_on(sent) == ((old self).has_spent_on(sent) or (is_spent and sent == next))
  }

  claim if is_spent { not @has_earlier_run_for(next) }
  claim every earlier: Transmission {
    if earlier.on_air.start <= next.on_air.start and @has_earlier_run_for(earlier) {
      (old self).has_earlier_run_for(earlier)
    }
  }

  proof idle_accounts_stay_in_step(ahead.log, at)
  transmission = ahead.log[at]
  refusal: Reason? = if edit @accounts.get(transmission.episode.key()) is some(held) {
    charge(edit held, ahead, at)
  } else {
    nearest_miss([], transmission)
  }

  if refusal is some(reason) { @unlicensed.push(Unlicensed { transmission, reason }) }
}

// The terms that the claims above use.

// How many times a transmission is in a run, or listed as unlicensed.
pub spec fn Ledger.copies_of(self, wanted: Transmission) -> Int {
  @copies_in_runs(wanted) + @unlicensed.count(each => each.transmission == wanted)
}

pub spec fn Ledger.copies_in_runs(self, wanted: Transmission) -> Int {
  @accounts.values().sum(held => copies_in(held, wanted))
}

// The runs that a license has spent on an episode, wherever in the ledger they are.
pub spec fn Ledger.runs_used(self, license: License, episode: Name) -> Int {
  @accounts.values().sum(held => runs_in(held, license, episode))
}

pub spec fn runs_in(accounts: [Account], license: License, episode: Name) -> Int {
  accounts.sum(account => if is_account_for(account, license, episode) {
    account.runs.size
  } else {
    0
  })
}

pub spec fn is_account_for(account: Account, license: License, episode: Name) -> Bool {
  account.license.key == license.id.key
    and account.episode.series.key == license.series.key
    and account.episode.name.key == episode.key
}

pub spec fn Ledger.has_room_for(self, sent: Transmission) -> Bool {
  any _, held in @accounts {
    any account in held { account.has_room_for(sent) }
  }
}

pub spec fn Ledger.is_free_for(self, sent: Transmission) -> Bool {
  any _, held in @accounts {
    any account in held { account.is_free_for(sent) }
  }
}

pub spec fn Ledger.has_earlier_run_for(self, sent: Transmission) -> Bool {
  any _, held in @accounts {
    any account in held { account.has_earlier_run_for(sent) }
  }
}

pub spec fn Ledger.has_spent_on(self, sent: Transmission) -> Bool {
  any _, held in @accounts {
    any account in held { account.has_spent_on(sent) }
  }
}

pub spec fn Ledger.has_breaks_of(self, log: [Transmission]) -> Bool {
  every _, held in @accounts {
    every account in held { account.has_breaks_of(log) }
  }
}

pub spec fn Ledger.is_in_step(self, log: [Transmission], at: Int) -> Bool {
  every _, held in @accounts {
    every account in held { account.is_in_step(log, at) }
  }
}
