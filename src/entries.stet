// Lists a ledger by transmission, and says how each one was counted.
import ./accounts { Reason }
import ./airings { Airing }
import ./ledgers { Ledger }
import ./names { Name }
import ./transmissions { Role, Transmission }

pub data Entry { transmission: Transmission, standing: Standing }

// Runs are numbered from 1, for each license and episode.
pub type Standing = in_run(license: Name, run: Int, role: Role) | unlicensed(Reason)

// Returns an entry for each transmission, in the order that they started.
pub fn list(ledger: Ledger) -> List<Entry> {
  var entries = ledger.unlicensed.map(each => Entry {
    transmission: each.transmission,
    standing: :unlicensed(each.reason),
  })

  for account in ledger.all_accounts() {
    for run_index, run in account.runs {
      for airing_index, airing in run.airings {
        for at, transmission in airing.transmissions {
          role = role_of(airing, at, is_repeat: airing_index > 0)
          entries.push(Entry {
            transmission,
            standing: :in_run(account.license, run_index + 1, role),
          })
        }
      }
    }
  }

  entries.sort_by(entry => entry.transmission.order())
  entries
}

fn role_of(airing: Airing, at: Int, is_repeat: Bool) -> Role {
  if at == 0 {
    return if is_repeat { :free_repeat } else { :new_run }
  }

  channel = airing.transmissions[at].channel
  is_resumed = airing.transmissions[..at].any(earlier => earlier.channel.is_same(channel))
  if is_resumed { :resumed } else { :simulcast }
}
