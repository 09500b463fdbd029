// Terms and lemmas for the claims of listings.stet.
part of listings

spec fn are_rights_of(granted: Map<EpisodeKey, List<Rights>>, ledger: Ledger) -> Bool {
  (every key, _ in granted { ledger.accounts.has(key) }) and every key, held in ledger.accounts {
    granted.get(key) is some(all)
      and all.size == held.size
      and every i in 0..held.size { all[i].is_of(held[i]) }
  }
}

// These are the rights of just the accounts that the row may use.
spec fn are_usable(usable: [Rights], ledger: Ledger, row: Row) -> Bool {
  opaque
  (every each in usable { any_usable(ledger, row, account => each.is_of(account)) })
    and every _, held in ledger.accounts {
      every account in held {
        if row.may_use(account) {
          any each in usable { each.is_of(account) }
        }
      }
    }
}

// As `is_longest`, but going by `reason_at`.
spec fn is_longest_under(breach: Breach, usable: [Rights]) -> Bool {
  spec row = breach.row
  spec start = breach.during.start
  (every moment: Moment {
    if breach.during.covers(moment) {
      row.online.covers(moment) and reason_at(moment, row, usable) == breach.reason
    }
  })
    and (start == row.online.start or reason_at(start - 1us, row, usable) != breach.reason)
    and not (breach.during.end is some(end)
      and row.online.covers(end)
      and reason_at(end, row, usable) == breach.reason)
}

proof fn is_longest_in_ledger(breach: Breach, usable: [Rights], ledger: Ledger) {
  require are_usable(usable, ledger, breach.row), is_longest_under(breach, usable)
  claim is_longest(breach, ledger)
}

// `found` is what `breaches_of` returns for `listed`.
proof fn reports_once(
  found: [Breach],
  usable: [Rights],
  ledger: Ledger,
  listed: Row,
  row: Row,
  moment: Moment,
) {
  require are_usable(usable, ledger, listed), every breach in found { breach.row == listed }
  require found.count(breach => breach.during.covers(moment))
    == if listed.online.covers(moment) and reason_at(moment, listed, usable) is not none {
      1
    } else {
      0
    }

  claim times_reported(found, row, moment)
    == if row == listed and is_in_breach(ledger, row, moment) { 1 } else { 0 }
}

proof fn needs_airing(ledger: Ledger, row: Row, moment: Moment) {
  claim if is_allowed(ledger, row, moment) { is_aired_and_current(ledger, row, moment) }

  prove every account: Account {
    if is_streamed(account, moment) {
      has_started_run(account, moment) and not account.terms.period.has_ended(moment)
    }
  }
}

proof fn keeps_reason(usable: [Rights], row: Row, earlier: Moment, later: Moment) {
  require every each in usable {
    each.is_open(earlier) == each.is_open(later)
      and each.is_in_dates(earlier) == each.is_in_dates(later)
      and each.has_aired(earlier) == each.has_aired(later)
  }

  claim reason_at(earlier, row, usable) == reason_at(later, row, usable)
}
