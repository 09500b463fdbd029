// The periods in which an episode may be streamed.

pub module

import ./accounts { Account }
import ./calendar { Period }
import ./licenses { Opener, Streaming }

pub spec fn is_open(periods: [Period], moment: Moment) -> Bool {
  any period in periods { period.start <= moment < period.end }
}

// Runs and their airings are counted from 0 here, so an airing after 0 is a free repeat.
pub spec fn opens_window(opener: Opener, run: Int, airing: Int) -> Bool {
  match opener {
    :each_airing => true
    :each_run => airing == 0
    :first_run => run == 0 and airing == 0
  }
}

// The moment is within the days that follow `start`, whenever the license ends.
pub spec fn is_in_days(moment: Moment, start: Moment, days: Size) -> Bool {
  start <= moment and not (calendar.days_after(start, days) is some(end) and end <= moment)
}

// The moment is within those days, or within the hours that follow them if there were any days.
pub spec fn is_in_window(moment: Moment, start: Moment, terms: Streaming) -> Bool {
  is_in_days(moment, start, terms.days)
    or (calendar.days_after(start, terms.days) is some(end)
      and start < end <= moment < end + terms.take_down_hours * 1h)
}

// Returns the periods in order, with windows that overlap or touch joined into one.
pub fn periods(account: Account) -> List<Period> {
  // Streaming never continues past the license's end, and needs terms that allow it.
  claim every moment: Moment {
    if is_open(result, moment) { moment < account.terms.period.end }
  }

  claim if account.terms.streaming is none { result.is_empty() }

  // Until then, it's open exactly during the windows of the airings that the contract names.
  claim every moment: Moment {
    if account.terms.streaming is some(streaming) and moment < account.terms.period.end {
      is_open(result, moment) == any r, run in account.runs {
        any a, airing in run.airings {
          opens_window(streaming.opened_by, r, a)
            and is_in_window(moment, airing.transmissions[0].on_air.start, streaming)
        }
      }
    }
  }

  // Nothing is streamed before the license has begun, or before the episode has aired under it.
  claim every moment: Moment {
    if is_open(result, moment) {
      account.terms.period.start <= moment
        and any run in account.runs { run.airings[0].transmissions[0].on_air.start <= moment }
    }
  }

  // Take-down hours put nothing online earlier: a period opens only when the days alone allow it.
  claim every period in result {
    account.terms.streaming is some(streaming) and any r, run in account.runs {
      any a, airing in run.airings {
        opens_window(streaming.opened_by, r, a)
          and is_in_days(period.start, airing.transmissions[0].on_air.start, streaming.days)
      }
    }
  }

  claim every i in 1..result.size { result[i - 1].end < result[i].start }

  terms = account.terms.streaming else return []
  license_end = account.terms.period.end
  starts = window_starts(account, terms.opened_by)

  // Each window opens with an airing, which is no earlier than its run.
  prove every start in starts {
    account.terms.period.start <= start
      and any run in account.runs { run.airings[0].transmissions[0].on_air.start <= start }
  }

  windows = windows_from(starts, terms, license_end)

  // A joined period opens with one of its windows, and a window opens within its days.
  prove every period in windows {
    starts.has(period.start) and is_in_days(period.start, period.start, terms.days)
  }

  join(windows)
}

// A resumed part or a second channel is part of its airing, and opens nothing by itself.
fn window_starts(account: Account, opener: Opener) -> List<Moment> {
  claim every start: Moment {
    result.has(start) == any r, run in account.runs {
      any a, airing in run.airings {
        opens_window(opener, r, a) and airing.transmissions[0].on_air.start == start
      }
    }
  }

  airings = match opener {
    :each_airing => account.runs.flat_map(run => run.airings)
    :each_run => account.runs.map(run => run.airings[0])
    :first_run => account.runs.first_items(1).map(run => run.airings[0])
  }

  airings.map(airing => airing.first().on_air.start)
}

fn windows_from(starts: [Moment], terms: Streaming, license_end: Moment) -> List<Period> {
  claim every moment: Moment {
    is_open(result, moment)
      == (moment < license_end and any start in starts { is_in_window(moment, start, terms) })
  }

  starts.filter_map(start => window(start, terms, license_end))
}

// Each window gets the hours before it's joined. A period closes with the last of its windows, so
// it gets them once.
fn window(start: Moment, terms: Streaming, license_end: Moment) -> Period? {
  claim every moment: Moment {
    (result is some(period) and period.start <= moment < period.end)
      == (moment < license_end and is_in_window(moment, start, terms))
  }

  end = match calendar.days_after(start, terms.days) {
    some(full) if full <= start => return none  // With no days, there's nothing to take down.
    some(full) => min(full + terms.take_down_hours * 1h, license_end)
    none => license_end  // The window would outlast the calendar.
  }

  Period.between(start, end)
}

fn join(windows: [Period]) -> List<Period> {
  claim every moment: Moment { is_open(result, moment) == is_open(windows, moment) }
  claim every i in 1..result.size { result[i - 1].end < result[i].start }
  claim every period in result {
    any each in windows { each.start == period.start }
  }

  ordered = windows.sorted_by(each => each.start)
  var joined = List<Period>()
  for at, next in ordered {
    invariant every moment: Moment { is_open(joined, moment) == is_open(ordered[..at], moment) }

    if joined.last() is some(last) and next.start <= last.end {
      joined[joined.size - 1] = Period { start: last.start, end: max(last.end, next.end) }
    } else {
      joined.push(next)
    }
  }

  joined
}
