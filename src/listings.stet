// Checks the streaming service's list of what's online against the streaming periods.

pub module

part proofs/listings

import ./accounts { Account }
import ./calendar { Stretch }
import ./ledgers { Ledger }
import ./names { Episode, EpisodeKey, Name }
import ./rights { Rights, has_started_run, is_streamed }
import ./streaming

// One unbroken stretch in which an episode is online, or is booked to be.
pub data Row {
  reference: Text,  // The caller's own label for it, such as a file and a line.
  episode: Episode,
  online: Stretch,
  license: Name? = none,  // The id of the only license that it may use, if the desk names one.
}

// A longest stretch of a row's moments that aren't allowed, all for the same reason.
pub data Breach { row: Row, during: Stretch, reason: Reason }

// Why an episode mustn't be online at some moment.
pub table Reason  | label: Str {
  window_closed   | "window has closed"
  not_aired       | "not aired yet"
  no_rights       | "no streaming rights"
  outside_dates   | "outside the license's dates"
  no_license      | "no license has this episode"
  no_such_license | "no license of that name has this episode"
}

pub spec fn Row.may_use(self, account: Account) -> Bool {
  account.episode.series.key == @episode.series.key
    and account.episode.name.key == @episode.name.key
    and not (@license is some(named) and named.key != account.license.key)
}

pub spec fn any_usable(ledger: Ledger, row: Row, fits: fn(Account) -> Bool) -> Bool {
  any _, held in ledger.accounts {
    any account in held { row.may_use(account) and fits(account) }
  }
}

pub spec fn is_allowed(ledger: Ledger, row: Row, moment: Moment) -> Bool {
  any_usable(ledger, row, account => is_streamed(account, moment))
}

// The first reason that fits a moment which isn't allowed.
pub spec fn first_reason(ledger: Ledger, row: Row, moment: Moment) -> Reason {
  if any_usable(
    ledger,
    row,
    account => could_stream(account, moment) and has_started_run(account, moment),
  ) {
    :window_closed
  } else if any_usable(ledger, row, account => could_stream(account, moment)) {
    :not_aired
  } else if any_usable(ledger, row, account => account.terms.period.lasts_at(moment)) {
    :no_rights
  } else if any_usable(ledger, row, _ => true) {
    :outside_dates
  } else if row.license is none {
    :no_license
  } else {
    :no_such_license
  }
}

pub spec fn could_stream(account: Account, moment: Moment) -> Bool {
  account.terms.period.lasts_at(moment) and account.terms.streaming is not none
}

pub spec fn has_reason(ledger: Ledger, row: Row, moment: Moment, reason: Reason) -> Bool {
  is_in_breach(ledger, row, moment) and first_reason(ledger, row, moment) == reason
}

// Its reason is that of each of its moments, and not of the row's moment before or after it.
pub spec fn is_longest(breach: Breach, ledger: Ledger) -> Bool {
  spec row = breach.row
  spec start = breach.during.start
  (every moment: Moment {
    if breach.during.covers(moment) { has_reason(ledger, row, moment, breach.reason) }
  })
    and (start == row.online.start or not has_reason(ledger, row, start - 1us, breach.reason))
    and not (breach.during.end is some(end) and has_reason(ledger, row, end, breach.reason))
}

// How many of a row's breaches have this moment.
pub spec fn times_reported(breaches: [Breach], row: Row, moment: Moment) -> Int {
  breaches.count(breach => breach.row == row and breach.during.covers(moment))
}

pub spec fn is_in_breach(ledger: Ledger, row: Row, moment: Moment) -> Bool {
  row.online.covers(moment) and not is_allowed(ledger, row, moment)
}

pub spec fn is_aired_and_current(ledger: Ledger, row: Row, moment: Moment) -> Bool {
  any_usable(
    ledger,
    row,
    account => has_started_run(account, moment) and not account.terms.period.has_ended(moment),
  )
}

// Returns the breaches in the order that they start, and then in the order of their rows. To go by
// what there would be once a schedule had aired, pass the ledger from `schedules.check`.
pub fn check(ledger: Ledger, listing: [Row]) -> List<Breach> {
  // Each moment of a row is allowed, or else in exactly one of its breaches, and no other moment is
  // in any. A row that's listed twice is reported twice.
  claim every row: Row, moment: Moment {
    times_reported(result, row, moment)
      == if is_in_breach(ledger, row, moment) { listing.count_of(row) } else { 0 }
  }

  claim every breach in result { is_longest(breach, ledger) }
  claim every i in 1..result.size { result[i - 1].during.start <= result[i].during.start }

  // Nothing passes unless it has aired under a license that the row may use, and that hasn't ended.
  claim every row: Row, moment: Moment {
    if listing.has(row) and row.online.covers(moment) and times_reported(result, row, moment) == 0 {
      is_aired_and_current(ledger, row, moment)
    }
  }

  granted = rights_by_episode(ledger)
  var breaches = List<Breach>()
  for at, next in listing {
    invariant every row: Row, moment: Moment {
      times_reported(breaches, row, moment)
        == if is_in_breach(ledger, row, moment) { listing[..at].count_of(row) } else { 0 }
    }

    invariant every breach in breaches { is_longest(breach, ledger) }

    usable = usable_rights(granted, next)
    found = breaches_of(next, usable)
    prove every breach in found { is_longest(breach, ledger) } by {
      is_longest_in_ledger(breach, usable, ledger)
    }

    prove every row: Row, moment: Moment {
      times_reported(found, row, moment)
        == if row == next and is_in_breach(ledger, row, moment) { 1 } else { 0 }
    } by {
      reports_once(found, usable, ledger, next, row, moment)
    }

    breaches.append(found)
  }

  prove every row: Row, moment: Moment {
    if is_allowed(ledger, row, moment) { is_aired_and_current(ledger, row, moment) }
  } by {
    needs_airing(ledger, row, moment)
  }

  breaches.sort_by(breach => breach.during.start)
  breaches
}

fn rights_by_episode(ledger: Ledger) -> Map<EpisodeKey, List<Rights>> {
  claim are_rights_of(result, ledger)

  var granted = Map<EpisodeKey, List<Rights>>()
  for key, held in ledger.accounts { granted[key] = held.map(account => Rights(account)) }
  granted
}

fn usable_rights(granted: Map<EpisodeKey, List<Rights>>, row: Row) -> List<Rights> {
  claim every ledger: Ledger {
    if are_rights_of(granted, ledger) { are_usable(result, ledger, row) }
  }

  held = granted.get(row.episode.key()) else return []
  held.filter(each => if row.license is some(named) { named.is_same(each.license) } else { true })
}

// The reason can only change at an edge of some license's rights, so only those are asked about.
fn breaches_of(row: Row, usable: [Rights]) -> List<Breach> {
  claim every moment: Moment {
    result.count(breach => breach.during.covers(moment))
      == if row.online.covers(moment) and reason_at(moment, row, usable) is not none {
        1
      } else {
        0
      }
  }

  claim every breach in result { breach.row == row and is_longest_under(breach, usable) }

  var found = List<Breach>(), start = row.online.start
  var current = reason_at(start, row, usable)
  edges = edges_within(row.online, usable)
  for at, edge in edges {
    // `current` has been the reason since `start`, and all that came before that is in `found`.
    invariant row.online.covers(start) and every later in edges[at..] { start <= later }
    invariant every moment: Moment {
      if start <= moment
          and row.online.covers(moment)
          and (moment == start or at == edges.size or moment < edges[at]) {
        reason_at(moment, row, usable) == current
      }
    }

    invariant start == row.online.start or reason_at(start - 1us, row, usable) != current

    // A breach is only added once its reason has changed, so none has to be joined to the next.
    invariant every breach in found { breach.row == row and is_longest_under(breach, usable) }
    invariant every moment: Moment {
      found.count(breach => breach.during.covers(moment))
        == if row.online.start <= moment < start and reason_at(moment, row, usable) is not none {
          1
        } else {
          0
        }
    }

    next = reason_at(edge, row, usable)
    if next != current {
      if current is some(reason) {
        found.push(Breach { row, during: Stretch { start, end: edge }, reason })
      }

      start = edge
      current = next
    }
  }

  if current is some(reason) {
    found.push(Breach { row, during: Stretch { start, end: row.online.end }, reason })
  }

  found
}

fn edges_within(stretch: Stretch, usable: [Rights]) -> List<Moment> {
  claim result.is_sorted() and every edge in result { stretch.covers(edge) }
  claim every row: Row, earlier: Moment, later: Moment {
    if stretch.covers(earlier)
        and stretch.covers(later)
        and earlier <= later
        and not result.any(edge => earlier < edge <= later) {
      reason_at(earlier, row, usable) == reason_at(later, row, usable)
    }
  }

  within = usable.flat_map(each => each.edges()).filter(edge => stretch.has(edge)).sorted()

  prove every each in usable {
    every edge in each.edges() {
      if stretch.covers(edge) { within.has(edge) }
    }
  }

  prove every row: Row, earlier: Moment, later: Moment {
    if stretch.covers(earlier)
        and stretch.covers(later)
        and earlier <= later
        and not within.any(edge => earlier < edge <= later) {
      reason_at(earlier, row, usable) == reason_at(later, row, usable)
    }
  } by {
    keeps_reason(usable, row, earlier, later)
  }

  within
}

// Returns none if the moment is allowed.
fn reason_at(moment: Moment, row: Row, usable: [Rights]) -> Reason? {
  claim never panics
  claim every ledger: Ledger {
    if are_usable(usable, ledger, row) {
      match result {
        none => is_allowed(ledger, row, moment)
        some(reason) =>
          not is_allowed(ledger, row, moment) and reason == first_reason(ledger, row, moment)
      }
    }
  }

  if usable.any(each => each.is_open(moment)) { return none }
  if usable.any(each => each.is_in_dates(moment) and each.has_terms and each.has_aired(moment)) {
    return :window_closed
  }

  if usable.any(each => each.is_in_dates(moment) and each.has_terms) { return :not_aired }
  if usable.any(each => each.is_in_dates(moment)) { return :no_rights }
  if not usable.is_empty() { return :outside_dates }
  if row.license is none { :no_license } else { :no_such_license }
}
