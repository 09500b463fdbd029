// Lists a ledger by transmission, and says how each one was counted.

pub module

import ./accounts { Account, Reason, copies_in }
import ./airings { Airing }
import ./ledgers { Ledger }
import ./names { Name }
import ./transmissions { Role, Transmission }

pub data Entry { transmission: Transmission, standing: Standing }

// Runs are numbered from 1, for each license and episode.
pub type Standing = in_run(license: Name, run: Int, role: Role) | unlicensed(Reason)

pub spec fn in_runs(entries: [Entry], wanted: Transmission) -> Int {
  entries.count(entry => entry.transmission == wanted and entry.standing is :in_run(..))
}

pub spec fn refusals(entries: [Entry], wanted: Transmission) -> Int {
  entries.count(entry => entry.transmission == wanted and entry.standing is :unlicensed(_))
}

// Returns an entry for each transmission, in the order that they started.
pub fn list(ledger: Ledger) -> List<Entry> {
  // The list loses nothing, repeats nothing, and agrees with the ledger on what's unlicensed.
  claim every wanted: Transmission {
    in_runs(result, wanted) == ledger.copies_in_runs(wanted)
      and refusals(result, wanted) == ledger.unlicensed.count(each => each.transmission == wanted)
  }

  var entries = ledger.unlicensed.map(each => Entry {
    transmission: each.transmission,
    standing: :unlicensed(each.reason),
  })

  accounts = ledger.all_accounts()
  for at, account in accounts {
    invariant every wanted: Transmission {
      in_runs(entries, wanted) == copies_in(accounts[..at], wanted)
        and refusals(entries, wanted)
          == ledger.unlicensed.count(each => each.transmission == wanted)
    }

    add_entries(edit entries, account)
  }

  entries.sort_by(entry => entry.transmission.order())
  entries
}

fn add_entries(edit entries: List<Entry>, account: Account) {
  claim every wanted: Transmission {
    in_runs(entries, wanted) == in_runs(old entries, wanted) + account.copies_of(wanted)
      and refusals(entries, wanted) == refusals(old entries, wanted)
  }

  for run_index, run in account.runs {
    // At each of the three levels, what has been listed is what the loop has passed.
    invariant every wanted: Transmission {
      in_runs(entries, wanted)
        == in_runs(old entries, wanted)
          + account.runs[..run_index].sum(each => each.copies_of(wanted))
    }

    spec before_run = entries
    for airing_index, airing in run.airings {
      invariant every wanted: Transmission {
        in_runs(entries, wanted)
          == in_runs(before_run, wanted)
            + run.airings[..airing_index].sum(each => each.copies_of(wanted))
      }

      spec before_airing = entries
      for at, transmission in airing.transmissions {
        invariant every wanted: Transmission {
          in_runs(entries, wanted)
            == in_runs(before_airing, wanted) + airing.transmissions[..at].count_of(wanted)
        }

        role = role_of(airing, at, is_repeat: airing_index > 0)
        entries.push(Entry {
          transmission,
          standing: :in_run(account.license, run_index + 1, role),
        })
      }
    }
  }
}

fn role_of(airing: Airing, at: Int, is_repeat: Bool) -> Role {
  if at == 0 {
    return if is_repeat { :free_repeat } else { :new_run }
  }

  channel = airing.transmissions[at].channel
  is_resumed = airing.transmissions[..at].any(earlier => earlier.channel.is_same(channel))
  if is_resumed { :resumed } else { :simulcast }
}
