// What one license allows the streaming service to do with one episode, at each moment.

pub module

import ./accounts { Account }
import ./calendar { Period }
import ./names { Name }
import ./streaming

// This is worked out once from an account, so that asking about a moment doesn't go through its
// runs.
pub type Rights {
  pub readonly license: Name,
  dates: Period,
  pub readonly has_terms: Bool,
  first_aired: Moment?,
  periods: List<Period>,
}
  claim every i in 0..@periods.size {
    every j in 0..i { @periods[j].end < @periods[i].start }
  }

pub spec fn is_streamed(account: Account, moment: Moment) -> Bool {
  opaque
  any period in streaming.periods(account) { period.lasts_at(moment) }
}

pub spec fn has_started_run(account: Account, moment: Moment) -> Bool {
  any run in account.runs { run.airings[0].transmissions[0].on_air.start <= moment }
}

// It gives the account's own answers.
pub spec fn Rights.is_of(self, account: Account) -> Bool {
  opaque
  @license == account.license
    and @has_terms == (account.terms.streaming is not none)
    and every moment: Moment {
      @is_open(moment) == is_streamed(account, moment)
        and @is_in_dates(moment) == account.terms.period.lasts_at(moment)
        and @has_aired(moment) == has_started_run(account, moment)
    }
}

pub fn Rights.new(account: Account) -> Rights {
  claim result.is_of(account)

  Rights {
    license: account.license,
    dates: account.terms.period,
    has_terms: account.terms.streaming is not none,
    first_aired: account.runs.map(run => run.first().on_air.start).min(),
    periods: streaming.periods(account),
  }
}

pub fn Rights.is_open(self, moment: Moment) -> Bool {
  claim never panics
  claim result == any period in @periods { period.lasts_at(moment) }

  begun = @periods.partition_point(period => period.start <= moment)
  begun > 0 and @periods[begun - 1].is_in_force(moment)
}

pub fn Rights.is_in_dates(self, moment: Moment) -> Bool { @dates.is_in_force(moment) }

pub fn Rights.has_aired(self, moment: Moment) -> Bool {
  @first_aired is some(start) and start <= moment
}

// Returns the only moments at which those answers can change, in no order.
pub fn Rights.edges(self) -> List<Moment> {
  claim every earlier: Moment, later: Moment {
    if earlier <= later and not result.any(edge => earlier < edge <= later) {
      @is_open(earlier) == @is_open(later)
        and @is_in_dates(earlier) == @is_in_dates(later)
        and @has_aired(earlier) == @has_aired(later)
    }
  }

  var edges: List<Moment> = [@dates.start, @dates.end]
  if @first_aired is some(start) { edges.push(start) }
  edges + @periods.map(period => period.start) + @periods.map(period => period.end)
}
