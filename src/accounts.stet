// What one license has spent on one episode.

pub module

import time { Date }
import ./breaks { Break, is_next_under, is_resumable_by, may_follow }
import ./calendar { Period }
import ./licenses { Terms }
import ./names { Episode, Name }
import ./proofs/repeats { Turn, foresees_rests }
import ./runs { Run }
import ./transmissions { Role, Transmission }

pub type Account {
  pub readonly license: Name,
  pub readonly episode: Episode,
  pub readonly terms: Terms,
  pub readonly runs: List<Run> = [],
}
  claim @runs.size <= @terms.runs
  claim every run in @runs { run.follows(@terms) }
  claim every run in @runs {
    @terms.period.start <= run.airings[0].transmissions[0].on_air.start
  }
  claim every sent: Transmission {
    if @runs.sum(run => run.copies_of(sent)) > 0 { is_covered(sent, @license, @episode, @terms) }
  }
  // It never pays for a transmission that names another license.
  claim every sent: Transmission {
    if @runs.sum(run => run.copies_of(sent)) > 0 and sent.license is some(named) {
      named.key == @license.key
    }
  }

// Why a transmission is unlicensed, from the farthest miss to the nearest.
pub table Reason  | label: Str {
  no_license      | "no license has this episode"
  no_such_license | "no license of that name has this episode"
  outside_dates   | "outside the license's dates"
  wrong_channel   | "not a licensed channel"
  no_runs_left    | "no runs left"
}

pub spec fn is_covered(sent: Transmission, license: Name, episode: Episode, terms: Terms) -> Bool {
  not sent.names_other_than(license)
    and sent.episode.series.key == episode.series.key
    and sent.episode.name.key == episode.name.key
    and terms.period.start <= sent.on_air.start
    and sent.on_air.end <= terms.period.end
    and any channel in terms.channels { channel.key == sent.channel.key }
}

pub spec fn Account.copies_of(self, wanted: Transmission) -> Int {
  @runs.sum(run => run.copies_of(wanted))
}

pub spec fn copies_in(accounts: [Account], wanted: Transmission) -> Int {
  accounts.sum(account => account.copies_of(wanted))
}

pub spec fn Account.has_break(self, wanted: Break) -> Bool {
  any run in @runs { run.has_break(wanted) }
}

// A rest is a later row that this license may have. It's the first, unless each one before it came
// in time to resume the part, and still isn't in this account.
pub spec fn Account.is_rest(self, each: Break, log: [Transmission]) -> Bool {
  each.cut.is_interrupted
    and (any later in log {
      may_follow(each.cut, later, @license) and later.on_air == each.rest
    })
    and every passed in log {
      if each.skips(passed, @license) {
        is_resumable_by(each.cut, passed, @terms) and @copies_of(passed) == 0
      }
    }
}

// Each of its cut-off parts has the first rest that the log gives it, and no break is made up.
pub spec fn Account.has_breaks_of(self, log: [Transmission]) -> Bool {
  every each: Break {
    if @has_break(each) {
      @copies_of(each.cut) > 0 and @is_rest(each, log)
    } else {
      not (@copies_of(each.cut) > 0
        and each.cut.is_interrupted
        and is_next_under(each.cut, each.rest, @license, log))
    }
  }
}

// Its breaks are the log's, and it has neither taken nor skipped a row from `at` on.
pub spec fn Account.matches_past(self, log: [Transmission], at: Int) -> Bool {
  opaque
  @has_breaks_of(log) and every i, later in log {
    if i >= at {
      @copies_of(later) == 0
        and every each: Break { not (@has_break(each) and each.skips(later, @license)) }
    }
  }
}

// What holds of every account once the rows before `at` have been counted.
pub spec fn Account.is_in_step(self, log: [Transmission], at: Int) -> Bool {
  @matches_past(log, at) and foresees_rests(self, log, at)
}

pub spec fn Account.has_same_grant(self, other: Account) -> Bool {
  @license == other.license and @episode == other.episode and @terms == other.terms
}

pub spec fn Account.has_same_spending(self, other: Account) -> Bool {
  @has_same_grant(other)
    and @runs.size == other.runs.size
    and @airing_count() == other.airing_count()
    and (every sent: Transmission { @copies_of(sent) == other.copies_of(sent) })
    and every sent: Transmission { @has_spent_on(sent) == other.has_spent_on(sent) }
}

// The runs and their free repeats, together.
pub spec fn Account.airing_count(self) -> Int { @runs.sum(run => run.airings.size) }

// The four ways in which an account can have room for a transmission. These call none of the code
// that they judge.
pub spec fn Account.can_resume(self, next: Transmission) -> Bool {
  is_covered(next, @license, @episode, @terms) and any run in @runs { run.can_resume(next, @terms) }
}

pub spec fn Account.can_simulcast(self, next: Transmission) -> Bool {
  is_covered(next, @license, @episode, @terms)
    and any run in @runs { run.can_simulcast(next, @terms) }
}

pub spec fn Account.can_repeat(self, next: Transmission) -> Bool {
  is_covered(next, @license, @episode, @terms) and any run in @runs { run.can_repeat(next, @terms) }
}

pub spec fn Account.can_spend(self, next: Transmission) -> Bool {
  is_covered(next, @license, @episode, @terms) and @runs.size < @terms.runs
}

pub spec fn Account.is_free_for(self, next: Transmission) -> Bool {
  @can_resume(next) or @can_simulcast(next) or @can_repeat(next)
}

pub spec fn Account.has_room_for(self, next: Transmission) -> Bool {
  @is_free_for(next) or @can_spend(next)
}

pub spec fn Account.has_spent_on(self, sent: Transmission) -> Bool {
  any run in @runs { run.airings[0].transmissions[0] == sent }
}

// A run that began earlier would take it for free. One that begins at the same moment may have been
// counted after it.
pub spec fn Account.has_earlier_run_for(self, sent: Transmission) -> Bool {
  is_covered(sent, @license, @episode, @terms) and any run in @runs {
    run.airings[0].transmissions[0].on_air.start < sent.on_air.start
      and run.is_free_for(sent, @terms)
  }
}

// Counting a transmission makes no room for one that started by then.
pub spec fn Account.gains_no_room(self, before: Account, until: Moment) -> Bool {
  every sent: Transmission {
    if sent.on_air.start <= until {
      (before.has_room_for(sent) or not @has_room_for(sent))
        and (before.has_earlier_run_for(sent) or not @has_earlier_run_for(sent))
    }
  }
}

pub fn Account.new(take license: Name, take episode: Episode, take terms: Terms) -> Account {
  Account { license, episode, terms }
}

pub fn Account.runs_left(self) -> Size {
  claim result + @runs.size == @terms.runs

  @terms.runs - @runs.size
}

// Unused runs lapse after the license's last day.
pub fn Account.runs_left_on(self, day: Date) -> Size {
  if day > @terms.period.last_day() { 0 } else { @runs_left() }
}

// Returns why the license can't cover this transmission, however many runs it has left.
pub fn Account.mismatch(self, sent: Transmission) -> Reason? {
  claim (result is none) == is_covered(sent, @license, @episode, @terms)

  if not sent.may_use(@license) { return :no_such_license }
  if not sent.episode.is_same(@episode) { return :no_license }
  if not @terms.period.contains(sent.on_air) { return :outside_dates }
  if not @terms.channels.any(channel => channel.is_same(sent.channel)) { return :wrong_channel }
  none
}

pub fn Account.accepts(self, next: Transmission, role: Role) -> Bool {
  claim result == match role {
    :resumed => @can_resume(next)
    :simulcast => @can_simulcast(next)
    :free_repeat => @can_repeat(next)
    :new_run => @can_spend(next)
  }

  if @mismatch(next) is not none { return false }
  if role is :new_run { return @runs_left() > 0 }
  @runs.any(run => run.accepts(next, role, @terms))
}

// Transmissions have to be added in the order that they started, and one that was cut off with its
// rest from `Lookahead.next_under`.
pub fn Account.add(edit self, take next: Transmission, role: Role, rest: Period? = none) {
  proved require @accepts(next, role)
  claim every wanted: Transmission {
    @copies_of(wanted) == (old self).copies_of(wanted) + if wanted == old next { 1 } else { 0 }
  }

  claim every each: Break {
    @has_break(each) == ((old self).has_break(each) or (each.cut == old next and rest == each.rest))
  }

  claim @runs.size == old @runs.size + if role is :new_run { 1 } else { 0 }
  claim @airing_count()
    == (old self).airing_count() + if role is :new_run | :free_repeat { 1 } else { 0 }

  claim if role is :resumed or not (old self).can_resume(old next) {
    Turn { next: old next, rest, terms: @terms }.joins_account(old self, self)
  }

  claim @gains_no_room(old self, (old next).on_air.start)
  claim every sent: Transmission {
    @has_spent_on(sent)
      == ((old self).has_spent_on(sent) or (role is :new_run and sent == old next))
  }

  // The earliest run goes first, since its repeat window is the first to close.
  match @runs.find_where(run => run.accepts(next, role, @terms)) {
    some(at) => @runs[at].add(next, role, @terms, rest)
    none => @runs.push(Run(next, rest))
  }
}

// `passed` has resumed another license's part. If one here was waiting for it too, that now waits
// for `rest`, the row after it from `Lookahead.next_under`.
pub fn Account.wait_past(edit self, passed: Transmission, rest: Period) {
  proved require is_covered(passed, @license, @episode, @terms) and passed.on_air.start < rest.start
  claim @has_same_spending(old self)
  claim Turn { next: passed, rest, terms: @terms }.passes_account(old self, self)
  claim @gains_no_room(old self, passed.on_air.start)
  claim every each: Break {
    @has_break(each)
      == ((old self).has_break(each)
        or (each.rest == rest
          and is_resumable_by(each.cut, passed, @terms)
          and (old self).has_break(Break { cut: each.cut, rest: passed.on_air })))
  }

  for edit run in @runs { run.wait_past(passed, rest, @terms) }
}
