// Opens an empty account for each episode that each license grants.

pub module

import ./accounts { Account }
import ./double_entries { Conflict, has_double_listing }
import ./licenses { License }
import ./names { Episode, EpisodeKey, Name }

// Each account is under its own episode, where no other has the same license.
pub spec fn are_filed(accounts: Map<EpisodeKey, List<Account>>) -> Bool {
  every key, held in accounts {
    held.all_distinct(account => account.license.key) and every account in held {
      (account.episode.series.key, account.episode.name.key) == key
    }
  }
}

pub spec fn is_from(account: Account, license: License) -> Bool {
  account.license == license.id
    and account.terms == license.terms
    and account.episode.series == license.series
}

// An account keeps to its own terms, so those have to be the terms of a license for its episode.
pub spec fn is_granted(account: Account, licenses: [License]) -> Bool {
  any license in licenses {
    is_from(account, license) and license.episodes.has(account.episode.name)
  }
}

pub spec fn are_granted(accounts: Map<EpisodeKey, List<Account>>, licenses: [License]) -> Bool {
  every _, held in accounts {
    every account in held { is_granted(account, licenses) }
  }
}

pub spec fn has_account(
  accounts: Map<EpisodeKey, List<Account>>,
  license: License,
  episode: Name,
) -> Bool {
  accounts.get((license.series.key, episode.key)) is some(held)
    and any account in held { is_from(account, license) }
}

pub spec fn are_complete(accounts: Map<EpisodeKey, List<Account>>, licenses: [License]) -> Bool {
  every license in licenses {
    every episode in license.episodes { has_account(accounts, license, episode) }
  }
}

// Each episode's accounts are in the order that their licenses end.
internal fn open_accounts(licenses: [License]) -> Map<EpisodeKey, List<Account>> {
  claim fails == has_double_listing(licenses)
  claim if succeeds {
    every _, held in result {
      every account in held { account.runs.is_empty() }
    }
  }

  claim if succeeds { are_filed(result) }
  claim if succeeds {
    are_granted(result, licenses) and are_complete(result, licenses)
  }

  var accounts = Map<EpisodeKey, List<Account>>()
  ordered = licenses.sorted_by(each => each.terms.period.end)
  prove has_double_listing(ordered) == has_double_listing(licenses)
  for done, license in ordered {
    invariant not has_double_listing(ordered[..done])
    invariant are_granted(accounts, ordered[..done])
    invariant are_filed(accounts)
    invariant are_complete(accounts, ordered[..done])

    for at, name in license.episodes {
      invariant license.episodes[..at].all_distinct(episode => episode.key)
      invariant every earlier in ordered[..done] {
        if earlier.id.key == license.id.key and earlier.series.key == license.series.key {
          every a in earlier.episodes {
            every b in license.episodes[..at] { a.key != b.key }
          }
        }
      }

      invariant every _, held in accounts {
        every account in held {
          is_granted(account, ordered[..done])
            or (is_from(account, license) and license.episodes[..at].has(account.episode.name))
        }
      }

      invariant are_filed(accounts)
      invariant are_complete(accounts, ordered[..done])
      invariant every episode in license.episodes[..at] { has_account(accounts, license, episode) }

      episode = Episode { series: license.series, name }
      edit held = accounts.get_or_insert(episode.key(), [])
      if held.any(account => account.license.is_same(license.id)) {
        fail Conflict.listed_twice(license.id, episode)
      }

      held.push(Account(license.id, episode, license.terms))
    }
  }

  accounts
}
