// What one license allows the streaming service to do with one episode, at each moment.
import ./accounts { Account }
import ./calendar { Period }
import ./names { Name }
import ./streaming

// This is worked out once from an account, so that asking about a moment doesn't go through its
// runs.
pub type Rights {
  pub readonly license: Name,
  dates: Period,
  pub readonly has_terms: Bool,
  first_aired: Moment?,
  periods: List<Period>,
}

pub fn Rights.new(account: Account) -> Rights {
  Rights {
    license: account.license,
    dates: account.terms.period,
    has_terms: account.terms.streaming is not none,
    first_aired: account.runs.map(run => run.first().on_air.start).min(),
    periods: streaming.periods(account),
  }
}

pub fn Rights.is_open(self, moment: Moment) -> Bool {
  begun = @periods.partition_point(period => period.start <= moment)
  begun > 0 and @periods[begun - 1].is_in_force(moment)
}

pub fn Rights.is_in_dates(self, moment: Moment) -> Bool { @dates.is_in_force(moment) }

pub fn Rights.has_aired(self, moment: Moment) -> Bool {
  @first_aired is some(start) and start <= moment
}

// Returns the only moments at which those answers can change, in no order.
pub fn Rights.edges(self) -> List<Moment> {
  var edges: List<Moment> = [@dates.start, @dates.end]
  if @first_aired is some(start) { edges.push(start) }
  edges + @periods.map(period => period.start) + @periods.map(period => period.end)
}
