// The periods in which an episode may be streamed.
import ./accounts { Account }
import ./calendar { Period }
import ./licenses { Opener }

pub spec fn is_open(periods: [Period], moment: Moment) -> Bool {
  any period in periods { period.start <= moment < period.end }
}

// Returns the periods in order, with windows that overlap or touch joined into one.
pub fn periods(account: Account) -> List<Period> {
  // Streaming never continues past the license's end, and needs terms that allow it.
  claim every moment: Moment {
    if is_open(result, moment) { moment < account.terms.period.end }
  }

  claim if account.terms.streaming is none { result.is_empty() }

  terms = account.terms.streaming else return []
  license_end = account.terms.period.end
  join(
    openings(account, terms.opened_by).filter_map(start => window(start, terms.days, license_end))
  )
}

// A resumed part or a second channel is part of its airing, and opens nothing by itself.
fn openings(account: Account, opener: Opener) -> List<Moment> {
  airings = match opener {
    :each_airing => account.runs.flat_map(run => run.airings)
    :each_run => account.runs.map(run => run.airings[0])
    :first_run => account.runs.first_items(1).map(run => run.airings[0])
  }

  airings.map(airing => airing.first().on_air.start)
}

fn window(start: Moment, days: Size, license_end: Moment) -> Period? {
  end = match calendar.days_after(start, days) {
    some(full) => min(full, license_end)
    none => license_end  // The window would outlast the calendar.
  }

  Period.between(start, end)
}

fn join(windows: [Period]) -> List<Period> {
  claim every moment: Moment { is_open(result, moment) == is_open(windows, moment) }
  claim every i in 1..result.size { result[i - 1].end < result[i].start }

  ordered = windows.sorted_by(each => each.start)
  var joined = List<Period>()
  for at, next in ordered {
    invariant every moment: Moment { is_open(joined, moment) == is_open(ordered[..at], moment) }

    if joined.last() is some(last) and next.start <= last.end {
      joined[joined.size - 1] = Period { start: last.start, end: max(last.end, next.end) }
    } else {
      joined.push(next)
    }
  }

  joined
}
