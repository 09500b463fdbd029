// Tests a proposed schedule against the licenses and what has already aired.

pub module

import ./double_entries { has_double_listing, has_overlap }
import ./ledgers { Ledger, Unlicensed }
import ./licenses { License }
import ./transmissions { Transmission }

// `ledger` is how things would stand once the schedule had aired.
pub data Forecast { ledger: Ledger, breaches: List<Unlicensed> }

// A breach is usually a proposed transmission. But one that's proposed for earlier than a logged
// one can take its run, and then the logged one is the breach. What was unlicensed already isn't.
pub fn check(licenses: [License], logged: [Transmission], proposed: [Transmission]) -> Forecast
    fails ledgers.Conflict {
  claim fails == (has_double_listing(licenses) or has_overlap(logged + proposed))
  claim if succeeds {
    spec before = ledgers.fold(licenses, logged).unlicensed
    spec after = ledgers.fold(licenses, logged + proposed).unlicensed
    every refused: Unlicensed {
      result.breaches.has(refused)
        == (after.has(refused)
          and not before.any(each => each.transmission == refused.transmission))
    }
  }

  claim if succeeds {
    identical(result.ledger, ledgers.fold(licenses, logged + proposed))
  }

  // If a schedule passes, each of its transmissions is in a run once it has aired.
  claim if succeeds and result.breaches.is_empty() {
    every planned in proposed { result.ledger.copies_in_runs(planned) > 0 }
  }

  known = Set.of(ledgers.fold(licenses, logged).unlicensed.map(each => each.transmission))
  ledger = ledgers.fold(licenses, logged + proposed)
  breaches = ledger.unlicensed.filter(each => not known.has(each.transmission))
  prove every planned in proposed { not logged.has(planned) } by {
    is_not_logged(logged, proposed, planned)
  }

  prove every planned in proposed { not known.has(planned) }
  prove every planned in proposed { ledger.copies_of(planned) > 0 }
  Forecast { ledger, breaches }
}

// A transmission that was both logged and proposed would overlap itself.
proof fn is_not_logged(logged: [Transmission], proposed: [Transmission], planned: Transmission) {
  require not has_overlap(logged + proposed)
  claim not (logged.has(planned) and proposed.has(planned))
}
