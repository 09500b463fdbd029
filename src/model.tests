// Compares the library with a slow model, which keeps one flat list and counts in whole minutes.
// The model calls none of the library's code.
import random { Rng }
import time { Date }
import ./accounts { Reason }
import ./contract_files
import ./entries { Standing }
import ./ledgers
import ./licenses { FreeRepeats, License, Opener, Streaming, Terms }
import ./listings
import ./log_files
import ./model_clock { autumn_day, day_minutes, midnight, spring_day, summer_end, summer_start }
import ./names { Episode }
import ./reports
import ./samples { one_of }
import ./schedules
import ./streaming
import ./transmissions { Role, Transmission }

data Deal {
  id: Int,
  series: Int,
  episodes: List<Int>,
  channels: List<Int>,
  start: Int,
  end: Int,
  runs: Size,
  repeats: Size,
  window: Int,
  is_one_run: Bool,
  simulcast_limit: Int?,  // These two are none if the contract leaves them to the default.
  break_limit: Int?,
  streaming_days: Size?,
  opener: Opener,
  take_down_hours: Size? = none,  // This is none if the contract leaves it to the default.
}

data Row {
  series: Int,
  episode: Int,
  channel: Int,
  start: Int,
  end: Int,
  is_cut: Bool,
  named: Int? = none,
}

data Case { deals: List<Deal>, rows: List<Row> }

// The library gets a case as records, whose licenses may start and end at any hour, or as the text
// of a contract file and a log.
type Source = records | files

data Counted { row: Row, deal: Int, run: Int, lead: Row, role: Role }

// A row of a listing, and a stretch in which one isn't allowed.
data Posting { series: Int, episode: Int, opens: Int, closes: Int?, named: Int? }
data Offense { posting: Int, from: Int, until: Int?, reason: listings.Reason }

fn has_episode(deal: Deal, row: Row) -> Bool {
  deal.series == row.series and deal.episodes.has(row.episode)
}

fn is_in_dates(deal: Deal, row: Row) -> Bool { deal.start <= row.start and row.end <= deal.end }

// Returns the rows of the log that could pick up a counted one, whether or not they've been counted
// yet. That's the next on its channel that doesn't name another deal, and the one after that as
// well if it has gone to another deal.
fn rests_of(deal: Deal, rows: [Row], history: [Counted], cut: Row) -> List<Row> {
  if not cut.is_cut { return [] }
  later = rows.filter(row => is_same_slot(row, cut) and row.start >= cut.end)
  var rests = List<Row>()
  for rest in in_order(later.filter(row => row.named is none or row.named == deal.id)) {
    if rest.start > cut.end + (deal.break_limit else 180) or not is_in_dates(deal, rest) { break }
    rests.push(rest)
    if not history.any(past => past.row == rest and past.deal != deal.id) { break }
  }

  rests
}

fn is_same_slot(a: Row, b: Row) -> Bool {
  a.series == b.series and a.episode == b.episode and a.channel == b.channel
}

// One of these parts is on as the row starts, or is in a break from which it resumes.
fn is_still_on(deal: Deal, rows: [Row], history: [Counted], parts: [Counted], row: Row) -> Bool {
  parts.any(past => {
    is_waiting = rests_of(deal, rows, history, past.row).any(rest => row.start <= rest.start)
    past.row.start < row.start and (row.start < past.row.end or is_waiting)
  })
}

fn is_along_with(deal: Deal, part: Row, row: Row, is_under_way: Bool) -> Bool {
  (row.start - part.start).abs() <= (deal.simulcast_limit else 5)
    and (row.start < part.end or is_under_way)
}

// Returns every way in which one deal could cover a row.
fn offers(deal: Deal, rows: [Row], history: [Counted], row: Row) -> List<Counted> {
  if not (has_episode(deal, row) and deal.channels.has(row.channel)) { return [] }
  if not is_in_dates(deal, row) { return [] }

  var found = List<Counted>()
  mine = history.filter(past => past.deal == deal.id and past.row.episode == row.episode)
  for past in mine {
    airing = mine.filter(other => other.lead == past.lead)
    on_channel = airing.filter(other => other.row.channel == row.channel)
    is_in_time = row.start <= past.row.end + (deal.break_limit else 180)
    if on_channel.last() == past and past.row.is_cut and is_in_time {
      found.push(Counted { ..past, row, role: :resumed })
    }

    if past.row != past.lead { continue }
    is_under_way = is_still_on(deal, rows, history, airing, row)
    is_with_rest = airing
      .filter(part => part.row.start < row.start)
      .flat_map(part => rests_of(deal, rows, history, part.row))
      .any(rest => is_along_with(deal, rest, row, is_under_way))
    is_together = is_with_rest or is_along_with(deal, past.lead, row, is_under_way)
    if deal.is_one_run and is_together and on_channel.is_empty() {
      found.push(Counted { ..past, row, role: :simulcast })
    }

    repeats = mine.count(other => other.run == past.run and other.role is :free_repeat)
    on_first_channel = airing.filter(part => part.row.channel == past.lead.channel)
    is_over =
      past.row.end <= row.start and not is_still_on(deal, rows, history, on_first_channel, row)
    is_in_window = is_over and row.start <= past.row.start + deal.window
    is_charged = is_with_rest and not deal.is_one_run
    if past.role is :new_run and is_in_window and repeats < deal.repeats and not is_charged {
      found.push(Counted { ..past, row, lead: row, role: :free_repeat })
    }
  }

  used = mine.count(past => past.role is :new_run)
  if used < deal.runs {
    found.push(Counted { row, deal: deal.id, run: used + 1, lead: row, role: :new_run })
  }

  found
}

// A row that names a deal is counted as if there were no other.
fn deals_for(deals: [Deal], row: Row) -> List<Deal> {
  deals.filter(deal => row.named is none or row.named == deal.id)
}

fn reason(deals: [Deal], row: Row) -> Reason {
  with_episode = deals_for(deals, row).filter(deal => has_episode(deal, row))
  in_dates = with_episode.filter(deal => is_in_dates(deal, row))
  if with_episode.is_empty() {
    return if row.named is none { :no_license } else { :no_such_license }
  }

  if in_dates.is_empty() { return :outside_dates }
  if in_dates.any(deal => deal.channels.has(row.channel)) { :no_runs_left } else { :wrong_channel }
}

fn in_order(rows: [Row]) -> List<Row> {
  rows.sorted_by(each => (each.start, each.channel, each.series, each.episode))
}

fn model(deals: [Deal], rows: [Row]) -> (List<Standing>, List<Counted>) {
  preferred: List<Role> = [:resumed, :simulcast, :free_repeat, :new_run]
  var standings = List<Standing>(), history = List<Counted>()
  for row in in_order(rows) {
    choices = deals_for(deals, row).flat_map(deal => offers(deal, rows, history, row))
    best = choices.min_by(
      each => (preferred.find(each.role) else 9, deals[each.deal].end, each.deal, each.run)
    )
    if best is some(chosen) {
      standings.push(:in_run(samples.name("{chosen.deal}"), chosen.run, chosen.role))
      history.push(chosen)
    } else {
      standings.push(:unlicensed(reason(deals, row)))
    }
  }

  (standings, history)
}

fn uncovered(deals: [Deal], rows: [Row]) -> List<Row> {
  (_, history) = model(deals, rows)
  in_order(rows).filter(row => not history.any(past => past.row == row))
}

fn breaches(deals: [Deal], logged: [Row], proposed: [Row]) -> List<Row> {
  before = uncovered(deals, logged)
  uncovered(deals, logged + proposed).filter(row => not before.has(row))
}

fn streaming_end(deal: Deal, row: Row) -> Int {
  model_clock.minute_of(model_clock.reading(row.start) + (deal.streaming_days else 0) * day_minutes)
}

fn take_down_end(deal: Deal, row: Row) -> Int {
  streaming_end(deal, row) + (deal.take_down_hours else 0) * 60
}

// Whether the days alone allow it.
fn is_in_period(deal: Deal, history: [Counted], episode: Int, minute: Int) -> Bool {
  minute < deal.end and history.any(past => {
    opens = match deal.opener {
      :each_airing => past.role is :new_run | :free_repeat
      :each_run => past.role is :new_run
      :first_run => past.role is :new_run and past.run == 1
    }

    opens
      and past.deal == deal.id
      and past.row.episode == episode
      and past.row.start <= minute < streaming_end(deal, past.row)
  })
}

// A period stays open for the take-down hours from when it would close, while the deal lasts.
fn may_stream(deal: Deal, history: [Counted], episode: Int, minute: Int) -> Bool {
  if is_in_period(deal, history, episode, minute) { return true }

  minute < deal.end and history.any(past => {
    closes = streaming_end(deal, past.row)
    closes <= minute < take_down_end(deal, past.row)
      and is_in_period(deal, history, episode, closes - 1)
      and not is_in_period(deal, history, episode, closes)
  })
}

fn online_reason(
  deals: [Deal],
  history: [Counted],
  posting: Posting,
  minute: Int,
) -> listings.Reason? {
  usable = deals.filter(
    deal => deal.series == posting.series
      and deal.episodes.has(posting.episode)
      and (posting.named is none or posting.named == deal.id)
  )
  if usable.any(deal => may_stream(deal, history, posting.episode, minute)) { return none }

  in_dates = usable.filter(deal => deal.start <= minute < deal.end)
  with_terms = in_dates.filter(deal => deal.streaming_days is not none)
  aired = history.filter(past => past.row.episode == posting.episode and past.row.start <= minute)
  if with_terms.any(deal => aired.any(past => past.deal == deal.id)) { return :window_closed }
  if not with_terms.is_empty() { return :not_aired }
  if not in_dates.is_empty() { return :no_rights }
  if not usable.is_empty() { return :outside_dates }
  if posting.named is none { :no_license } else { :no_such_license }
}

// Every minute at which anything starts or ends, or would if any row opened a window under any
// deal.
fn eventful_minutes(case: Case) -> List<Int> {
  var minutes = case.rows.flat_map(row => [row.start, row.end])
  for deal in case.deals {
    minutes.extend([deal.start, deal.end])
    minutes.append(case.rows.flat_map(row => [streaming_end(deal, row), take_down_end(deal, row)]))
  }

  Set.of(minutes).keys().sorted()
}

fn offenses(case: Case, postings: [Posting]) -> List<Offense> {
  (_, history) = model(case.deals, case.rows)
  minutes = eventful_minutes(case)
  var found = List<Offense>()
  for at, posting in postings {
    later = minutes.filter(minute => posting.opens < minute < (posting.closes else Int.max_value()))
    judged = ([posting.opens] + later).map(
      minute => (minute, online_reason(case.deals, history, posting, minute))
    )
    for i, (from, verdict) in judged {
      if verdict is some(why) and (i == 0 or judged[i - 1].1 != verdict) {
        until =
          judged[i..].first_where(each => each.1 != verdict).map(each => each.0) else posting.closes
        found.push(Offense { posting: at, from, until, reason: why })
      }
    }
  }

  found.sorted_by(each => (each.from, each.posting))
}

fn none_or_one_of(edit rng: Rng, choices: [Int]) -> Int? {
  choices.get(rng.below(choices.size + 1))
}

// Most of what's drawn is of one series, so that it competes for the same runs.
fn draw_series(edit rng: Rng) -> Int {
  if rng.chance(0.15) { 1 } else { 0 }
}

fn draw_dates(edit rng: Rng, source: Source, day: Int, origin: Int) -> (Int, Int) {
  match source {
    :records => {
      start = origin + rng.below(3) * 60
      (start, start + (1 + rng.below(one_of(edit rng, [40, 40, 1000]))) * 60)
    }
    :files => {
      first_day = day + one_of(edit rng, [-1, 0, 0, 0, 1])
      (midnight(first_day), midnight(first_day + one_of(edit rng, [1, 1, 1, 3, 45, 45])))
    }
  }
}

// Times mostly fall on the hour, so that ties and the exact ends of windows are common.
fn draw_deal(edit rng: Rng, id: Int, start: Int, end: Int) -> Deal {
  Deal {
    id,
    series: draw_series(edit rng),
    episodes: rng.sample([0, 1], Size(1 + rng.below(2))),
    channels: rng.sample([0, 1, 2], Size(1 + rng.below(3))),
    start,
    end,
    runs: Size(rng.below(4)),
    repeats: Size(rng.below(3)),
    window: rng.below(8) * 60,
    is_one_run: rng.chance(0.5),
    simulcast_limit: none_or_one_of(edit rng, [0, 1, 60]),
    break_limit: none_or_one_of(edit rng, [0, 55, 600]),
    streaming_days: none_or_one_of(edit rng, [0, 1, 1, 1, 2, 30]).map(days => Size(days)),
    opener: Opener.all[rng.below(3)],
  }
}

fn draw_rows(edit rng: Rng, origin: Int) -> List<Row> {
  hours = 2 + rng.below(one_of(edit rng, [20, 20, 20, 80]))
  var rows = List<Row>()
  for _ in 0..rng.below(40) {
    start = origin + rng.below(hours) * 60 + one_of(edit rng, [0, 0, 0, 1, 5, 6])
    end = start + one_of(edit rng, [5, 60, 60, 90])
    row = Row {
      series: draw_series(edit rng),
      episode: rng.below(2),
      channel: rng.below(3),
      start,
      end,
      is_cut: rng.chance(0.3),
    }

    // The library refuses a log with such an overlap, which ledgers.tests covers.
    same = rows.filter(other => is_same_slot(other, row))
    if same.all(other => other.end <= start or end <= other.start) { rows.push(row) }
  }

  rows
}

// The desk names a deal on a few of the rows, or on most. Now and then it's one that doesn't exist.
fn draw_names(edit rng: Rng, rows: [Row], deal_count: Int) -> List<Row> {
  share = if rng.chance(0.5) { 0.3 } else { 0.8 }
  rows.map(row => {
    id = if rng.chance(0.1) { deal_count } else { rng.below(deal_count) }
    if rng.chance(share) { Row { ..row, named: id } } else { row }
  })
}

// Most cases begin on the day that the clocks change, or a streaming window's length before it.
fn draw_case(seed: Int, source: Source, has_names: Bool = false) -> Case {
  var rng = random.new(seed), deals = List<Deal>()
  day = one_of(edit rng, [40, 180, spring_day, spring_day, autumn_day, autumn_day])
    - one_of(edit rng, [0, 0, 1, 1, 1, 2, 30])
  origin = midnight(day) + one_of(edit rng, [-2, 0, 3, 3, 22, 22]) * 60
  for id in 0..1 + rng.below(3) {
    (start, end) = draw_dates(edit rng, source, day, origin)
    deals.push(draw_deal(edit rng, id, start, end))
  }

  rows = draw_rows(edit rng, origin)
  Case {
    rows: if has_names { draw_names(edit rng, rows, deals.size) } else { rows },
    deals: draw_take_down_hours(seed, deals),
  }
}

fn draw_take_down_hours(seed: Int, deals: [Deal]) -> List<Deal> {
  var rng = random.stream(seed, 3)
  deals.map(deal => Deal {
    ..deal,
    take_down_hours: none_or_one_of(edit rng, [0, 1, 12, 30]).map(hours => Size(hours)),
  })
}

// Its rows are a day or two apart, which leaves gaps between periods for take-down hours to close.
fn draw_sparse_case(seed: Int, source: Source) -> Case {
  case = draw_case(seed, source)
  var rng = random.stream(seed, 4), rows = List<Row>()
  for row in case.rows.first_items(8) {
    gap = one_of(edit rng, [25, 26, 36, 37, 54]) * 60
    start = rows.last().map(last => last.start + gap) else row.start
    rows.push(Row { ..row, start, end: start + row.end - row.start })
  }

  Case { ..case, rows }
}

// Rows open and close as something else happens, or a minute to either side.
fn draw_postings(edit rng: Rng, case: Case) -> List<Posting> {
  minutes = eventful_minutes(case).flat_map(minute => [minute - 1, minute, minute, minute + 1])
  List.filled_by(Size(rng.below(8)), _ => {
    opens = one_of(edit rng, minutes)
    Posting {
      series: draw_series(edit rng),
      episode: rng.below(2),
      opens,
      closes: if rng.chance(0.2) {
        none
      } else {
        none_or_one_of(edit rng, minutes.filter(minute => minute > opens))
      },
      named: if rng.chance(0.3) { rng.below(case.deals.size + 1) } else { none },
    }
  })
}

fn to_license(deal: Deal) -> License {
  License {
    id: samples.name("{deal.id}"),
    series: samples.name("SERIES {deal.series}"),
    episodes: deal.episodes.map(number => samples.name("{number}")),
    terms: Terms {
      period: samples.period(deal.start * 1m, deal.end * 1m),
      channels: deal.channels.map(number => samples.name("tv{number}")),
      runs: deal.runs,
      free_repeats: FreeRepeats { count: deal.repeats, window: deal.window * 1m },
      simulcast: if deal.is_one_run { :one_run } else { :per_channel },
      simulcast_within: deal.simulcast_limit.map(limit => limit * 1m)
        else licenses.default_simulcast_within,
      resume_within: deal.break_limit.map(limit => limit * 1m) else licenses.default_resume_within,
      streaming: deal.streaming_days.map(days => Streaming {
        days,
        opened_by: deal.opener,
        take_down_hours: deal.take_down_hours else 0,
      }),
    },
  }
}

// A log doesn't always spell a name in the same way.
fn typed(name: Str, row: Row) -> Text {
  if row.start / 60 % 3 == row.channel { name.lower_ascii() } else { Text(name) }
}

fn to_transmission(row: Row) -> Transmission {
  Transmission {
    ..samples.sent(typed("TV{row.channel}", row), row.start * 1m, (row.end - row.start) * 1m),
    episode: Episode {
      series: samples.name(typed("Series {row.series}", row)),
      name: samples.name("{row.episode}"),
    },
    is_interrupted: row.is_cut,
    license: row.named.map(id => samples.name("{id}")),
  }
}

fn contract_json(deal: Deal) -> Text {
  var fields: List<Text> = [
    "\"id\": {deal.id}",
    "\"series\": \"SERIES {deal.series}\"",
    "\"episodes\": {deal.episodes}",
    "\"first_day\": \"{model_clock.date_text(deal.start)}\"",
    "\"last_day\": \"{model_clock.date_text(deal.end - 1)}\"",
    "\"channels\": [{deal.channels.map(number => "\"tv{number}\"").join(", ")}]",
    "\"runs\": {deal.runs}",
    "\"free_repeats\": \{\"count\": {deal.repeats}, \"within_hours\": {deal.window / 60}}",
  ]
  if deal.is_one_run { fields.push(`"simulcast": "one_run"`) }
  if deal.simulcast_limit is some(limit) { fields.push("\"simulcast_within_minutes\": {limit}") }
  if deal.break_limit is some(limit) { fields.push("\"resume_within_minutes\": {limit}") }
  if deal.streaming_days is some(days) {
    hours = deal.take_down_hours.map(count => ", \"take_down_hours\": {count}") else ""
    fields.push("\"streaming\": \{\"days\": {days}, \"opened_by\": \"{deal.opener.name}\"{hours}}")
  }

  "\{{fields.join(", ")}}"
}

fn log_line(row: Row) -> Text {
  times = "{model_clock.time_text(row.start)},{model_clock.time_text(row.end)}"
  names = typed("Series {row.series},{row.episode},TV{row.channel}", row)
  named = row.named.map(id => "{id}") else ""
  "{names},{times},{if row.is_cut { "yes" } else { "" }},{named}"
}

fn licenses_from(source: Source, deals: [Deal]) -> List<License> {
  match source {
    :records => deals.map(to_license)
    :files => contract_files.parse("[{deals.map(contract_json).join(",")}]")
  }
}

fn transmissions_from(source: Source, rows: [Row], kind: log_files.Kind) -> List<Transmission> {
  match source {
    :records => rows.map(to_transmission)
    :files => {
      lines = rows.map(log_line).join("\n")
      headings = "series,episode,channel,start,end,interrupted,license"
      log_files.parse("{headings}\n{lines}", kind, kind.name)
    }
  }
}

fn to_listed(posting: Posting, line: Int) -> listings.Row {
  listings.Row {
    reference: "online:{line}",
    episode: Episode {
      series: samples.name("Series {posting.series}"),
      name: samples.name("{posting.episode}"),
    },
    online: samples.stretch(posting.opens * 1m, posting.closes.map(minute => minute * 1m)),
    license: posting.named.map(id => samples.name("{id}")),
  }
}

fn listing_line(posting: Posting) -> Text {
  opens = model_clock.time_text(posting.opens)
  closes = posting.closes.map(minute => model_clock.time_text(minute)) else ""
  named = posting.named.map(id => "{id}") else ""
  "Series {posting.series},{posting.episode},{opens},{closes},{named}"
}

fn listing_from(source: Source, postings: [Posting]) -> List<listings.Row> {
  match source {
    :records => List.filled_by(postings.size, at => to_listed(postings[at], at + 2))
    :files => {
      lines = postings.map(listing_line).join("\n")
      log_files.parse_listing("series,episode,opens,closes,license\n{lines}", "online")
    }
  }
}

// Compares the two answers, and returns the model's.
fn compare(case: Case, source: Source) -> List<Standing> {
  Case { deals, rows } = case
  (standings, history) = model(deals, rows)
  ledger = ledgers.fold(licenses_from(source, deals), transmissions_from(source, rows, :log))
  expect entries.list(ledger).map(entry => entry.standing) == standings

  for account in ledger.all_accounts() {
    deal = deals[account.license.text.to_int() else panic("an id is a number")]
    episode = account.episode.name.text.to_int() else panic("an episode is a number")
    mine = history.filter(past => past.deal == deal.id and past.row.episode == episode)
    left = deal.runs - mine.count(past => past.role is :new_run)
    expect account.runs_left() == left

    last_day = Date.parse(model_clock.date_text(deal.end - 1)) else panic("that's a date")
    expect account.runs_left_on(last_day) == left
    expect last_day.plus_days(1).map(day => account.runs_left_on(day)) == 0

    periods = streaming.periods(account)
    edges = rows.flat_map(row => [row.start, streaming_end(deal, row), take_down_end(deal, row)])
    for edge in edges + [deal.end] {
      for minute in [edge - 1, edge] {
        expect periods.any(period => period.start <= samples.at(minute * 1m) < period.end)
          == may_stream(deal, history, episode, minute)
      }
    }
  }

  standings
}

// Makes a schedule of some rows, mostly the latest, and compares the breaches. Returns whether each
// breach was a proposed row.
fn compare_schedule(seed: Int, source: Source, has_names: Bool) -> List<Bool> {
  Case { deals, rows } = draw_case(seed, source, has_names)
  var rng = random.stream(seed, 1), logged = List<Row>(), proposed = List<Row>()
  now = rng.choice(rows)?.start else 0
  for row in rows {
    if rng.chance(if row.start >= now { 0.8 } else { 0.1 }) {
      proposed.push(row)
    } else {
      logged.push(row)
    }
  }

  contracts = licenses_from(source, deals)
  log = transmissions_from(source, logged, :log)
  schedule = transmissions_from(source, proposed, :schedule)
  found = schedules.check(contracts, log, schedule).breaches
  expected = breaches(deals, logged, proposed)
  expect found.map(each => unlabeled(each.transmission))
    == expected.map(row => unlabeled(to_transmission(row)))

  // Once a schedule that passed has aired, it's in the log, on other lines and in another order.
  if found.is_empty() {
    before = ledgers.fold(contracts, log).unlicensed.map(each => unlabeled(each.transmission))
    after = ledgers.fold(contracts, transmissions_from(source, rows, :log)).unlicensed
    expect after.all(each => before.has(unlabeled(each.transmission)))
  }

  expected.map(row => proposed.has(row))
}

// Compares a listing's breaches, first with every row in the log and then with some in a schedule.
// Returns the model's.
fn compare_listing(seed: Int, source: Source, has_names: Bool) -> List<Offense> {
  case = draw_case(seed, source, has_names)
  var rng = random.stream(seed, 2)
  postings = draw_postings(edit rng, case)
  found = offenses(case, postings)
  expected = found.map(each => listings.Breach {
    row: to_listed(postings[each.posting], each.posting + 2),
    during: samples.stretch(each.from * 1m, each.until.map(minute => minute * 1m)),
    reason: each.reason,
  })

  contracts = licenses_from(source, case.deals)
  listing = listing_from(source, postings)
  ledger = ledgers.fold(contracts, transmissions_from(source, case.rows, :log))
  expect listings.check(ledger, listing) == expected

  split = rng.below(case.rows.size + 1)
  log = transmissions_from(source, case.rows[split..], :log)
  schedule = transmissions_from(source, case.rows[..split], :schedule)
  expect listings.check(schedules.check(contracts, log, schedule).ledger, listing) == expected
  found
}

fn unlabeled(sent: Transmission) -> Transmission { Transmission { ..sent, reference: "" } }

test "the library agrees with the model" (seed: Int) {
  for source in Source.all {
    for has_names in [false, true] { _ = compare(draw_case(seed, source, has_names), source) }
  }
}

test "the library agrees with the model when airings are days apart" (seed: Int) {
  for source in Source.all { _ = compare(draw_sparse_case(seed, source), source) }
}

test "a schedule's breaches agree with the model" (seed: Int) {
  for source in Source.all {
    for has_names in [false, true] { _ = compare_schedule(seed, source, has_names) }
  }
}

test "a listing's breaches agree with the model, with a schedule or without" (seed: Int) {
  for source in Source.all {
    for has_names in [false, true] { _ = compare_listing(seed, source, has_names) }
  }
}

// Gives the time some seconds, and often a fraction of one. Returns it with and without that.
fn draw_seconds(edit rng: Rng, minute: Int, seconds: Int) -> (Text, Text) {
  text = model_clock.time_text(minute)
  fraction = ["", ".040", ".5", ".123456", ".999999999"][rng.below(5)]
  whole = "{text[..16]}:{seconds.zero_pad(2)}"
  ("{whole}{fraction}{text[16..]}", "{whole}{text[16..]}")
}

// Returns a log whose times have fractions, and the same log without them.
fn draw_fractions(seed: Int, rows: [Row]) -> (Text, Text) {
  var rng = random.stream(seed, 5)
  var exact = "series,episode,channel,start,end,interrupted\n", whole = exact
  seconds = one_of(edit rng, [0, 7, 59])
  for row in rows {
    start = draw_seconds(edit rng, row.start, seconds)
    end = draw_seconds(edit rng, row.end, seconds)
    names = "Series {row.series},{row.episode},TV{row.channel}"
    mark = if row.is_cut { "yes" } else { "" }
    exact.add("{names},{start.0},{end.0},{mark}\n")
    whole.add("{names},{start.1},{end.1},{mark}\n")
  }

  (exact, whole)
}

test "a log is read the same without its fractions of a second" (seed: Int) {
  (exact, whole) = draw_fractions(seed, draw_case(seed, :files).rows)
  expect log_files.parse(exact, :log, "log") == log_files.parse(whole, :log, "log")
}

// The report's columns are at least two spaces apart, and it has a listing's headings.
fn copied_as_csv(report: Str) -> Text {
  report.lines()
    .map(line => line.split_text("  ").filter(cell => not cell.is_blank()).join(","))
    .join("\n")
}

test "a listing that copies the printed periods has no breaches" (seed: Int) {
  for case in [draw_case(seed, :files), draw_sparse_case(seed, :files)] {
    log = log_files.parse(draw_fractions(seed, case.rows).0, :log, "log")
    ledger = ledgers.fold(licenses_from(:files, case.deals), log)
    listing = log_files.parse_listing(copied_as_csv(reports.streaming_periods(ledger)), "copy")
    expect listing.size == ledger.all_accounts().sum(account => streaming.periods(account).size)
    expect listings.check(ledger, listing).is_empty()
  }
}

test "the drawn listings reach every reason, and breaches with no end" {
  source = each(Source.all)
  var seen = List<Offense>()
  for seed in 0..300 { seen.append(compare_listing(seed, source, true)) }
  for why in listings.Reason.all { expect seen.count(each => each.reason == why) > 20 }
  expect seen.count(each => each.until is none) > 20
}

test "the drawn schedules pass, breach, and take the runs of logged rows" {
  source = each(Source.all)
  has_names = each(false, true)
  outcomes = List.filled_by(300, seed => compare_schedule(seed, source, has_names))
  expect outcomes.count(each => each.is_empty()) > 20
  expect outcomes.count(each => each.has(true)) > 20
  expect outcomes.count(each => each.has(false)) > 20
}

test "the drawn logs reach every role and every reason" {
  source = each(Source.all)
  has_names = each(false, true)
  var seen = List<Standing>()
  for seed in 0..300 {
    seen.append(compare(draw_case(seed, source, has_names), source))
  }

  for role in Role.all {
    expect seen.count(each => each is :in_run(_, _, had) and had == role) > 20
  }

  for why in Reason.all.filter(why => has_names or why is not :no_such_license) {
    expect seen.count(each => each == :unlicensed(why)) > 20
  }
}

test "the drawn files reach a license's last minute, and the hours in which the clocks change" {
  var at_end = 0, skipped = 0, doubled = 0, across = 0
  for seed in 0..2000 {
    case = draw_case(seed, :files)
    _ = compare(case, :files)
    for past in model(case.deals, case.rows).1 {
      deal = case.deals[past.deal]
      closes = streaming_end(deal, past.row)
      if past.row.end == deal.end { at_end += 1 }
      if [summer_start, summer_end].any(change => past.lead.start < change <= past.row.end) {
        across += 1
      }

      if past.role is :new_run and past.row.start < closes < deal.end {
        shown = model_clock.reading(past.row.start) + (deal.streaming_days else 0) * day_minutes
        if summer_start <= shown < summer_start + 60 { skipped += 1 }
        if summer_end <= shown < summer_end + 60 { doubled += 1 }
      }
    }
  }

  expect at_end > 10 and skipped > 10 and doubled > 10 and across > 10
}

test "the drawn take-down hours join periods, meet a license's end, and span a clock change" {
  var joined = 0, cut = 0, across = 0
  for seed in 0..8000 {
    case = draw_sparse_case(seed, :files)
    _ = compare(case, :files)
    history = model(case.deals, case.rows).1
    for past in history {
      deal = case.deals[past.deal]
      closes = streaming_end(deal, past.row)
      taken_down = take_down_end(deal, past.row)
      episode = past.row.episode
      if not is_in_period(deal, history, episode, closes - 1) { continue }
      if is_in_period(deal, history, episode, closes) { continue }

      if is_in_period(deal, history, episode, taken_down) { joined += 1 }
      if closes < deal.end < taken_down { cut += 1 }
      if [summer_start, summer_end].any(change => closes < change < min(taken_down, deal.end)) {
        across += 1
      }
    }
  }

  expect joined > 10 and cut > 10 and across > 10
}
