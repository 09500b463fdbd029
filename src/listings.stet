// Checks the streaming service's list of what's online against the streaming periods.
import ./calendar { Stretch }
import ./ledgers { Ledger }
import ./names { Episode, EpisodeKey, Name }
import ./rights { Rights }

// One unbroken stretch in which an episode is online, or is booked to be.
pub data Row {
  reference: Text,  // The caller's own label for it, such as a file and a line.
  episode: Episode,
  online: Stretch,
  license: Name? = none,  // The id of the only license that it may use, if the desk names one.
}

// A longest stretch of a row's moments that aren't allowed, all for the same reason.
pub data Breach { row: Row, during: Stretch, reason: Reason }

// Why an episode mustn't be online at some moment.
pub table Reason  | label: Str {
  window_closed   | "window has closed"
  not_aired       | "not aired yet"
  no_rights       | "no streaming rights"
  outside_dates   | "outside the license's dates"
  no_license      | "no license has this episode"
  no_such_license | "no license of that name has this episode"
}

// Returns the breaches in the order that they start, and then in the order of their rows. To go by
// what there would be once a schedule had aired, pass the ledger from `schedules.check`.
pub fn check(ledger: Ledger, listing: [Row]) -> List<Breach> {
  granted = rights_by_episode(ledger)
  var breaches = List<Breach>()
  for row in listing {
    breaches.append(breaches_of(row, usable_rights(granted, row)))
  }

  breaches.sort_by(breach => breach.during.start)
  breaches
}

fn rights_by_episode(ledger: Ledger) -> Map<EpisodeKey, List<Rights>> {
  var granted = Map<EpisodeKey, List<Rights>>()
  for key, held in ledger.accounts { granted[key] = held.map(account => Rights(account)) }
  granted
}

fn usable_rights(granted: Map<EpisodeKey, List<Rights>>, row: Row) -> List<Rights> {
  held = granted.get(row.episode.key()) else return []
  held.filter(each => if row.license is some(named) { named.is_same(each.license) } else { true })
}

// The reason can only change at an edge of some license's rights, so only those are asked about.
fn breaches_of(row: Row, usable: [Rights]) -> List<Breach> {
  var found = List<Breach>(), start = row.online.start
  var current = reason_at(start, row, usable)
  for edge in edges_within(row.online, usable) {
    next = reason_at(edge, row, usable)
    if next != current {
      if current is some(reason) {
        found.push(Breach { row, during: Stretch { start, end: edge }, reason })
      }

      start = edge
      current = next
    }
  }

  if current is some(reason) {
    found.push(Breach { row, during: Stretch { start, end: row.online.end }, reason })
  }

  found
}

fn edges_within(stretch: Stretch, usable: [Rights]) -> List<Moment> {
  usable.flat_map(each => each.edges()).filter(edge => stretch.has(edge)).sorted()
}

// Returns none if the moment is allowed.
fn reason_at(moment: Moment, row: Row, usable: [Rights]) -> Reason? {
  if usable.any(each => each.is_open(moment)) { return none }
  if usable.any(each => each.is_in_dates(moment) and each.has_terms and each.has_aired(moment)) {
    return :window_closed
  }

  if usable.any(each => each.is_in_dates(moment) and each.has_terms) { return :not_aired }
  if usable.any(each => each.is_in_dates(moment)) { return :no_rights }
  if not usable.is_empty() { return :outside_dates }
  if row.license is none { :no_license } else { :no_such_license }
}
