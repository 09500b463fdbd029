// A slow model of the rules, which keeps one flat list and counts in whole minutes. It calls none
// of the library's code.
import ../accounts { Reason }
import ../entries { Standing }
import ../licenses { Opener }
import ../listings
import ../samples
import ../transmissions { Role }
import ./model_clock { day_minutes }

pub data Deal {
  id: Int,
  series: Int,
  episodes: List<Int>,
  channels: List<Int>,
  start: Int,
  end: Int,
  runs: Size,
  repeats: Size,
  window: Int,
  is_one_run: Bool,
  simulcast_limit: Int?,  // These two are none if the contract leaves them to the default.
  break_limit: Int?,
  streaming_days: Size?,
  opener: Opener,
  take_down_hours: Size? = none,  // This is none if the contract leaves it to the default.
}

pub data Row {
  series: Int,
  episode: Int,
  channel: Int,
  start: Int,
  end: Int,
  is_cut: Bool,
  named: Int? = none,
}

pub data Case { deals: List<Deal>, rows: List<Row> }

pub data Counted { row: Row, deal: Int, run: Int, lead: Row, role: Role }

// A row of a listing, and a stretch in which one isn't allowed.
pub data Posting { series: Int, episode: Int, opens: Int, closes: Int?, named: Int? }
pub data Offense { posting: Int, from: Int, until: Int?, reason: listings.Reason }

fn has_episode(deal: Deal, row: Row) -> Bool {
  deal.series == row.series and deal.episodes.has(row.episode)
}

fn is_in_dates(deal: Deal, row: Row) -> Bool { deal.start <= row.start and row.end <= deal.end }

// Returns the rows of the log that could pick up a counted one, whether or not they've been counted
// yet. That's the next on its channel that doesn't name another deal, and the one after that as
// well if it has gone to another deal.
fn rests_of(deal: Deal, rows: [Row], history: [Counted], cut: Row) -> List<Row> {
  if not cut.is_cut { return [] }
  later = rows.filter(row => is_same_slot(row, cut) and row.start >= cut.end)
  var rests = List<Row>()
  for rest in in_order(later.filter(row => row.named is none or row.named == deal.id)) {
    if rest.start > cut.end + (deal.break_limit else 180) or not is_in_dates(deal, rest) { break }
    rests.push(rest)
    if not history.any(past => past.row == rest and past.deal != deal.id) { break }
  }

  rests
}

pub fn is_same_slot(a: Row, b: Row) -> Bool {
  a.series == b.series and a.episode == b.episode and a.channel == b.channel
}

// One of these parts is on as the row starts, or is in a break from which it resumes.
fn is_still_on(deal: Deal, rows: [Row], history: [Counted], parts: [Counted], row: Row) -> Bool {
  parts.any(past => {
    is_waiting = rests_of(deal, rows, history, past.row).any(rest => row.start <= rest.start)
    past.row.start < row.start and (row.start < past.row.end or is_waiting)
  })
}

fn is_along_with(deal: Deal, part: Row, row: Row, is_under_way: Bool) -> Bool {
  (row.start - part.start).abs() <= (deal.simulcast_limit else 5)
    and (row.start < part.end or is_under_way)
}

// Returns every way in which one deal could cover a row.
fn offers(deal: Deal, rows: [Row], history: [Counted], row: Row) -> List<Counted> {
  if not (has_episode(deal, row) and deal.channels.has(row.channel)) { return [] }
  if not is_in_dates(deal, row) { return [] }

  var found = List<Counted>()
  mine = history.filter(past => past.deal == deal.id and past.row.episode == row.episode)
  for past in mine {
    airing = mine.filter(other => other.lead == past.lead)
    on_channel = airing.filter(other => other.row.channel == row.channel)
    is_in_time = row.start <= past.row.end + (deal.break_limit else 180)
    if on_channel.last() == past and past.row.is_cut and is_in_time {
      found.push(Counted { ..past, row, role: :resumed })
    }

    if past.row != past.lead { continue }
    is_under_way = is_still_on(deal, rows, history, airing, row)
    is_with_rest = airing
      .filter(part => part.row.start < row.start)
      .flat_map(part => rests_of(deal, rows, history, part.row))
      .any(rest => is_along_with(deal, rest, row, is_under_way))
    is_together = is_with_rest or is_along_with(deal, past.lead, row, is_under_way)
    if deal.is_one_run and is_together and on_channel.is_empty() {
      found.push(Counted { ..past, row, role: :simulcast })
    }

    repeats = mine.count(other => other.run == past.run and other.role is :free_repeat)
    on_first_channel = airing.filter(part => part.row.channel == past.lead.channel)
    is_over =
      past.row.end <= row.start and not is_still_on(deal, rows, history, on_first_channel, row)
    is_in_window = is_over and row.start <= past.row.start + deal.window
    is_charged = is_with_rest and not deal.is_one_run
    if past.role is :new_run and is_in_window and repeats < deal.repeats and not is_charged {
      found.push(Counted { ..past, row, lead: row, role: :free_repeat })
    }
  }

  used = mine.count(past => past.role is :new_run)
  if used < deal.runs {
    found.push(Counted { row, deal: deal.id, run: used + 1, lead: row, role: :new_run })
  }

  found
}

// A row that names a deal is counted as if there were no other.
fn deals_for(deals: [Deal], row: Row) -> List<Deal> {
  deals.filter(deal => row.named is none or row.named == deal.id)
}

fn reason(deals: [Deal], row: Row) -> Reason {
  with_episode = deals_for(deals, row).filter(deal => has_episode(deal, row))
  in_dates = with_episode.filter(deal => is_in_dates(deal, row))
  if with_episode.is_empty() {
    return if row.named is none { :no_license } else { :no_such_license }
  }

  if in_dates.is_empty() { return :outside_dates }
  if in_dates.any(deal => deal.channels.has(row.channel)) { :no_runs_left } else { :wrong_channel }
}

fn in_order(rows: [Row]) -> List<Row> {
  rows.sorted_by(each => (each.start, each.channel, each.series, each.episode))
}

pub fn model(deals: [Deal], rows: [Row]) -> (List<Standing>, List<Counted>) {
  preferred: List<Role> = [:resumed, :simulcast, :free_repeat, :new_run]
  var standings = List<Standing>(), history = List<Counted>()
  for row in in_order(rows) {
    choices = deals_for(deals, row).flat_map(deal => offers(deal, rows, history, row))
    best = choices.min_by(
      each => (preferred.find(each.role) else 9, deals[each.deal].end, each.deal, each.run)
    )
    if best is some(chosen) {
      standings.push(:in_run(samples.name("{chosen.deal}"), chosen.run, chosen.role))
      history.push(chosen)
    } else {
      standings.push(:unlicensed(reason(deals, row)))
    }
  }

  (standings, history)
}

fn uncovered(deals: [Deal], rows: [Row]) -> List<Row> {
  (_, history) = model(deals, rows)
  in_order(rows).filter(row => not history.any(past => past.row == row))
}

pub fn breaches(deals: [Deal], logged: [Row], proposed: [Row]) -> List<Row> {
  before = uncovered(deals, logged)
  uncovered(deals, logged + proposed).filter(row => not before.has(row))
}

pub fn streaming_end(deal: Deal, row: Row) -> Int {
  model_clock.minute_of(model_clock.reading(row.start) + (deal.streaming_days else 0) * day_minutes)
}

pub fn take_down_end(deal: Deal, row: Row) -> Int {
  streaming_end(deal, row) + (deal.take_down_hours else 0) * 60
}

// Whether the days alone allow it.
pub fn is_in_period(deal: Deal, history: [Counted], episode: Int, minute: Int) -> Bool {
  minute < deal.end and history.any(past => {
    opens = match deal.opener {
      :each_airing => past.role is :new_run | :free_repeat
      :each_run => past.role is :new_run
      :first_run => past.role is :new_run and past.run == 1
    }

    opens
      and past.deal == deal.id
      and past.row.episode == episode
      and past.row.start <= minute < streaming_end(deal, past.row)
  })
}

// A period stays open for the take-down hours from when it would close, while the deal lasts.
pub fn may_stream(deal: Deal, history: [Counted], episode: Int, minute: Int) -> Bool {
  if is_in_period(deal, history, episode, minute) { return true }

  minute < deal.end and history.any(past => {
    closes = streaming_end(deal, past.row)
    closes <= minute < take_down_end(deal, past.row)
      and is_in_period(deal, history, episode, closes - 1)
      and not is_in_period(deal, history, episode, closes)
  })
}

fn online_reason(
  deals: [Deal],
  history: [Counted],
  posting: Posting,
  minute: Int,
) -> listings.Reason? {
  usable = deals.filter(
    deal => deal.series == posting.series
      and deal.episodes.has(posting.episode)
      and (posting.named is none or posting.named == deal.id)
  )
  if usable.any(deal => may_stream(deal, history, posting.episode, minute)) { return none }

  in_dates = usable.filter(deal => deal.start <= minute < deal.end)
  with_terms = in_dates.filter(deal => deal.streaming_days is not none)
  aired = history.filter(past => past.row.episode == posting.episode and past.row.start <= minute)
  if with_terms.any(deal => aired.any(past => past.deal == deal.id)) { return :window_closed }
  if not with_terms.is_empty() { return :not_aired }
  if not in_dates.is_empty() { return :no_rights }
  if not usable.is_empty() { return :outside_dates }
  if posting.named is none { :no_license } else { :no_such_license }
}

// Every minute at which anything starts or ends, or would if any row opened a window under any
// deal.
pub fn eventful_minutes(case: Case) -> List<Int> {
  var minutes = case.rows.flat_map(row => [row.start, row.end])
  for deal in case.deals {
    minutes.extend([deal.start, deal.end])
    minutes.append(case.rows.flat_map(row => [streaming_end(deal, row), take_down_end(deal, row)]))
  }

  Set.of(minutes).keys().sorted()
}

pub fn offenses(case: Case, postings: [Posting]) -> List<Offense> {
  (_, history) = model(case.deals, case.rows)
  minutes = eventful_minutes(case)
  var found = List<Offense>()
  for at, posting in postings {
    later = minutes.filter(minute => posting.opens < minute < (posting.closes else Int.max_value()))
    judged = ([posting.opens] + later).map(
      minute => (minute, online_reason(case.deals, history, posting, minute))
    )
    for i, (from, verdict) in judged {
      if verdict is some(why) and (i == 0 or judged[i - 1].1 != verdict) {
        until =
          judged[i..].first_where(each => each.1 != verdict).map(each => each.0) else posting.closes
        found.push(Offense { posting: at, from, until, reason: why })
      }
    }
  }

  found.sorted_by(each => (each.from, each.posting))
}
