// Why no repeat starts before its run's first channel has finished. When a repeat is counted, that
// depends on rows that haven't been, so each airing has to know of any that could still resume it.
// Throughout, `coming` is the rows that an account covers, and that have yet to be counted.
import ../accounts { Account, is_covered }
import ../airings { Airing }
import ../breaks { Break, are_in_order, is_next_under, is_resumable_by, may_follow }
import ../calendar { Period }
import ../licenses { Terms }
import ../names { Name }
import ../runs { Run }
import ../transmissions { Transmission }

// What holds between one row and the next.

// The row is the first to come on its channel, and is known as the rest of the latest part there.
spec fn awaits(airing: Airing, row: Transmission, coming: [Transmission], terms: Terms) -> Bool {
  is_first_on_channel(row, coming) and any i, part in airing.transmissions {
    is_resumable_by(part, row, terms)
      and airing.breaks.has(Break { cut: part, rest: row.on_air })
      and every j in i + 1..airing.transmissions.size {
        airing.transmissions[j].channel.key != row.channel.key
      }
  }
}

spec fn is_first_on_channel(row: Transmission, coming: [Transmission]) -> Bool {
  every other in coming {
    other.channel.key != row.channel.key or row.on_air.start <= other.on_air.start
  }
}

// If a row could resume the airing, then it awaits the first on that channel.
spec fn airing_foresees(airing: Airing, coming: [Transmission], terms: Terms) -> Bool {
  opaque
  every later in coming {
    (every part in airing.transmissions {
      part.channel.key != later.channel.key or part.on_air.end <= later.on_air.start
    })
      and (not airing.can_resume(later, terms) or any first in coming {
        first.channel.key == later.channel.key and awaits(airing, first, coming, terms)
      })
  }
}

// No row could resume two of its airings, or the first channel once there's been a repeat.
spec fn run_foresees(run: Run, coming: [Transmission], terms: Terms) -> Bool {
  opaque
  run.repeats_once_finished()
    and (every airing in run.airings { airing_foresees(airing, coming, terms) })
    and every later in coming {
      (every i, airing in run.airings {
        every j in 0..i {
          not (airing.can_resume(later, terms) and run.airings[j].can_resume(later, terms))
        }
      })
        and (run.airings.size == 1
          or later.channel.key != run.airings[0].transmissions[0].channel.key
          or not run.airings[0].can_resume(later, terms))
    }
}

// Each run foresees its rests among the log's rows from `at` on, and none of those could resume two
// runs.
pub spec fn foresees_rests(account: Account, log: [Transmission], at: Int) -> Bool {
  opaque

  claim if result {
    every run in account.runs { run.repeats_once_finished() }
  }

  spec coming = coming_from(account, log, at)
  spec terms = account.terms
  every i, run in account.runs {
    run_foresees(run, coming, terms) and every later in coming {
      every j in 0..i {
        not (run.can_resume(later, terms) and account.runs[j].can_resume(later, terms))
      }
    }
  }
}

spec fn coming_from(account: Account, log: [Transmission], at: Int) -> [Transmission] {
  if not (0 <= at <= log.size) { return [] }
  log[at..].filter(row => is_covered(row, account.license, account.episode, account.terms))
}

// What counting a row does.

// `rest` is the row after `next` on its channel, if that was looked up and there is one.
pub spec data Turn { next: Transmission, rest: Period?, terms: Terms }

spec fn Turn.has_break_in(self, airing: Airing, cut: Transmission) -> Bool {
  if @rest is some(rest) { airing.breaks.has(Break { cut, rest }) } else { true }
}

// The row has gone elsewhere, and a part that was waiting for it now waits for the rest.
spec fn Turn.passes_airing(self, before: Airing, after: Airing) -> Bool {
  after.transmissions == before.transmissions and every each in before.breaks {
    spec was_waiting = each.rest == @next.on_air and is_resumable_by(each.cut, @next, @terms)
    after.breaks.has(each) and (not was_waiting or @has_break_in(after, each.cut))
  }
}

pub spec fn Turn.passes_run(self, before: Run, after: Run) -> Bool {
  after.airings.size == before.airings.size
    and every i, airing in before.airings { @passes_airing(airing, after.airings[i]) }
}

pub spec fn Turn.passes_account(self, before: Account, after: Account) -> Bool {
  after.runs.size == before.runs.size
    and every i, run in before.runs { @passes_run(run, after.runs[i]) }
}

spec fn Turn.opens(self, airing: Airing) -> Bool {
  airing.transmissions == [@next] and @has_break_in(airing, @next)
}

spec fn Turn.joins_airing(self, before: Airing, after: Airing) -> Bool {
  after.transmissions == before.transmissions + [@next]
    and @has_break_in(after, @next)
    and every each in before.breaks { after.breaks.has(each) }
}

// The row resumes an airing if it can. Otherwise it's a simulcast or a repeat.
pub spec fn Turn.joins_run(self, before: Run, after: Run) -> Bool {
  spec size = before.airings.size
  spec is_resumed = before.can_resume(@next, @terms)
  if after.airings.size == size + 1 {
    not is_resumed
      and before.can_repeat(@next, @terms)
      and after.airings[..size] == before.airings
      and @opens(after.airings[size])
  } else {
    after.airings.size == size and any at, airing in before.airings {
      (airing.can_resume(@next, @terms) or (not is_resumed and airing.can_simulcast(@next, @terms)))
        and @joins_airing(airing, after.airings[at])
        and every i, other in before.airings { i == at or after.airings[i] == other }
    }
  }
}

pub spec fn Turn.joins_account(self, before: Account, after: Account) -> Bool {
  spec size = before.runs.size
  if after.runs.size == size + 1 {
    not before.can_resume(@next)
      and after.runs[..size] == before.runs
      and after.runs[size].airings.size == 1
      and @opens(after.runs[size].airings[0])
  } else {
    after.runs.size == size and any at, run in before.runs {
      run.can_resume(@next, @terms) == before.can_resume(@next)
        and @joins_run(run, after.runs[at])
        and every i, other in before.runs { i == at or after.runs[i] == other }
    }
  }
}

// The row comes just before these, and all are within the dates.
spec fn Turn.leads(self, coming: [Transmission]) -> Bool {
  @next.on_air.end <= @terms.period.end and every later in coming {
    @next.on_air.start <= later.on_air.start
      and later.on_air.end <= @terms.period.end
      and (later.channel.key != @next.channel.key or @next.on_air.end <= later.on_air.start)
  }
}

// If any of these is on the row's channel, the rest is the first of them.
spec fn Turn.finds_rest(self, coming: [Transmission]) -> Bool {
  every later in coming {
    later.channel.key != @next.channel.key or any first in coming {
      first.channel.key == @next.channel.key
        and @rest == first.on_air
        and is_first_on_channel(first, coming)
    }
  }
}

// The rest is what `Lookahead.next_under` returns.
spec fn Turn.has_looked_up(self, license: Name, log: [Transmission]) -> Bool {
  match @rest {
    some(rest) => is_next_under(@next, rest, license, log)
    none => every later in log { not may_follow(@next, later, license) }
  }
}

// Why it holds again afterwards, from an airing up to an account.

proof fn airing_waits(before: Airing, after: Airing, turn: Turn, coming: [Transmission]) {
  require airing_foresees(before, [turn.next] + coming, turn.terms), turn.leads(coming)
  require turn.passes_airing(before, after)
  require not before.can_resume(turn.next, turn.terms) or turn.finds_rest(coming)

  claim airing_foresees(after, coming, turn.terms)
}

proof fn airing_opens(airing: Airing, turn: Turn, coming: [Transmission]) {
  require turn.opens(airing), turn.leads(coming)
  require not turn.next.is_interrupted or turn.finds_rest(coming)

  claim airing_foresees(airing, coming, turn.terms)
}

proof fn airing_grows(before: Airing, after: Airing, turn: Turn, coming: [Transmission]) {
  require airing_foresees(before, [turn.next] + coming, turn.terms), turn.leads(coming)
  require turn.joins_airing(before, after)
  require not turn.next.is_interrupted or turn.finds_rest(coming)

  claim airing_foresees(after, coming, turn.terms)
  claim every later in coming {
    later.channel.key == turn.next.channel.key
      or after.can_resume(later, turn.terms) == before.can_resume(later, turn.terms)
  }
}

proof fn run_waits(before: Run, after: Run, turn: Turn, coming: [Transmission]) {
  require run_foresees(before, [turn.next] + coming, turn.terms), turn.leads(coming)
  require turn.passes_run(before, after)
  require not before.can_resume(turn.next, turn.terms) or turn.finds_rest(coming)

  claim run_foresees(after, coming, turn.terms)
  claim every later in coming {
    not after.can_resume(later, turn.terms)
      or (before.can_resume(later, turn.terms)
        and (later.channel.key != turn.next.channel.key
          or before.can_resume(turn.next, turn.terms)))
  }

  prove every i, airing in after.airings { airing_foresees(airing, coming, turn.terms) } by {
    airing_waits(before.airings[i], airing, turn, coming)
  }
}

proof fn run_grows(before: Run, after: Run, turn: Turn, coming: [Transmission]) {
  require run_foresees(before, [turn.next] + coming, turn.terms), turn.leads(coming)
  require turn.joins_run(before, after)
  require not turn.next.is_interrupted or turn.finds_rest(coming)

  claim run_foresees(after, coming, turn.terms)
  claim every later in coming {
    later.channel.key == turn.next.channel.key
      or after.can_resume(later, turn.terms) == before.can_resume(later, turn.terms)
  }

  prove every i, airing in after.airings { airing_foresees(airing, coming, turn.terms) } by {
    if i == before.airings.size {
      airing_opens(airing, turn, coming)  // It's a free repeat.
    } else if airing == before.airings[i] {
      airing_waits(airing, airing, Turn { ..turn, rest: none }, coming)
    } else {
      airing_grows(before.airings[i], airing, turn, coming)
    }
  }
}

spec fn Turn.is_at(self, account: Account, log: [Transmission], at: Int) -> Bool {
  0 <= at < log.size
    and are_in_order(log)
    and @next == log[at]
    and @terms == account.terms
    and is_covered(@next, account.license, account.episode, account.terms)
}

proof fn comes_first(account: Account, turn: Turn, log: [Transmission], at: Int) {
  require turn.is_at(account, log, at)

  spec coming = coming_from(account, log, at + 1)

  claim coming_from(account, log, at) == [turn.next] + coming
  claim turn.leads(coming)
  claim if turn.has_looked_up(account.license, log) { turn.finds_rest(coming) }
}

pub proof fn account_waits(
  before: Account,
  after: Account,
  turn: Turn,
  log: [Transmission],
  at: Int,
) {
  require turn.is_at(before, log, at), after.has_same_grant(before)
  require turn.passes_account(before, after)
  require not before.can_resume(turn.next) or turn.has_looked_up(before.license, log)

  claim if foresees_rests(before, log, at) { foresees_rests(after, log, at + 1) }

  if not foresees_rests(before, log, at) { return }
  comes_first(before, turn, log, at)
  spec coming = coming_from(before, log, at + 1)
  prove every i, run in after.runs {
    run_foresees(run, coming, turn.terms) and every later in coming {
      not run.can_resume(later, turn.terms) or before.runs[i].can_resume(later, turn.terms)
    }
  } by {
    run_waits(before.runs[i], run, turn, coming)
  }
}

pub proof fn account_grows(
  before: Account,
  after: Account,
  turn: Turn,
  log: [Transmission],
  at: Int,
) {
  require turn.is_at(before, log, at), after.has_same_grant(before)
  require turn.joins_account(before, after)
  require not turn.next.is_interrupted or turn.has_looked_up(before.license, log)

  claim if foresees_rests(before, log, at) { foresees_rests(after, log, at + 1) }

  if not foresees_rests(before, log, at) { return }
  comes_first(before, turn, log, at)
  spec coming = coming_from(before, log, at + 1)

  // On the row's channel, only the run that took it can be resumed. On others, nothing has changed.
  prove every i, run in after.runs {
    run_foresees(run, coming, turn.terms) and every later in coming {
      not run.can_resume(later, turn.terms)
        or if later.channel.key == turn.next.channel.key {
          i == before.runs.size or run != before.runs[i]
        } else {
          i < before.runs.size and before.runs[i].can_resume(later, turn.terms)
        }
    }
  } by {
    if i == before.runs.size {
      airing_opens(run.airings[0], turn, coming)  // It's a new run.
    } else if run == before.runs[i] {
      run_waits(run, run, Turn { ..turn, rest: none }, coming)
    } else {
      run_grows(before.runs[i], run, turn, coming)
    }
  }
}

// An account needn't change if the row can't resume it, or if no other follows the row.
pub proof fn still_foresees_rests(account: Account, log: [Transmission], at: Int) {
  require 0 <= at < log.size, are_in_order(log)

  spec turn = Turn { next: log[at], rest: none, terms: account.terms }
  spec is_idle = not account.can_resume(log[at]) or turn.has_looked_up(account.license, log)

  claim if is_idle and foresees_rests(account, log, at) { foresees_rests(account, log, at + 1) }

  if is_idle and turn.is_at(account, log, at) { account_waits(account, account, turn, log, at) }
}
