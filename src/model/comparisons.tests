// Compares the library with the model in rules.tests, on drawn cases.
import random
import random
import time { Date }
import ../accounts { Reason }
import ../entries { Standing }
import ../ledgers
import ../listings
import ../samples
import ../schedules
import ../streaming
import ../transmissions { Role, Transmission }
import ./draws { draw_case, draw_postings, draw_sparse_case }
import ./inputs {
  Source, licenses_from, listing_from, to_listed, to_transmission, transmissions_from,
}
import ./model_clock { day_minutes, summer_end, summer_start }
import ./rules {
  Case, Offense, Row, breaches, is_in_period, may_stream, model, offenses, streaming_end,
  take_down_end,
}

// Compares the two answers, and returns the model's.
fn compare(case: Case, source: Source) -> List<Standing> {
  Case { deals, rows } = case
  (standings, history) = model(deals, rows)
  ledger = ledgers.fold(licenses_from(source, deals), transmissions_from(source, rows, :log))
  expect entries.list(ledger).map(entry => entry.standing) == standings

  for account in ledger.all_accounts() {
    deal = deals[account.license.text.to_int() else panic("an id is a number")]
    episode = account.episode.name.text.to_int() else panic("an episode is a number")
    mine = history.filter(past => past.deal == deal.id and past.row.episode == episode)
    left = deal.runs - mine.count(past => past.role is :new_run)
    expect account.runs_left() == left

    last_day = Date.parse(model_clock.date_text(deal.end - 1)) else panic("that's a date")
    expect account.runs_left_on(last_day) == left
    expect last_day.plus_days(1).map(day => account.runs_left_on(day)) == 0

    periods = streaming.periods(account)
    edges = rows.flat_map(row => [row.start, streaming_end(deal, row), take_down_end(deal, row)])
    for edge in edges + [deal.end] {
      for minute in [edge - 1, edge] {
        expect periods.any(period => period.start <= samples.at(minute * 1m) < period.end)
          == may_stream(deal, history, episode, minute)
      }
    }
  }

  standings
}

// Makes a schedule of some rows, mostly the latest, and compares the breaches. Returns whether each
// breach was a proposed row.
fn compare_schedule(seed: Int, source: Source, has_names: Bool) -> List<Bool> {
  var rng = random.new(seed)
  Case { deals, rows } = draw_case(edit rng, source, has_names)
  var logged = List<Row>(), proposed = List<Row>()
  now = rng.choice(rows)?.start else 0
  for row in rows {
    if rng.chance(if row.start >= now { 0.8 } else { 0.1 }) {
      proposed.push(row)
    } else {
      logged.push(row)
    }
  }

  contracts = licenses_from(source, deals)
  log = transmissions_from(source, logged, :log)
  schedule = transmissions_from(source, proposed, :schedule)
  found = schedules.check(contracts, log, schedule).breaches
  expected = breaches(deals, logged, proposed)
  expect found.map(each => unlabeled(each.transmission))
    == expected.map(row => unlabeled(to_transmission(row)))

  // Once a schedule that passed has aired, it's in the log, on other lines and in another order.
  if found.is_empty() {
    before = ledgers.fold(contracts, log).unlicensed.map(each => unlabeled(each.transmission))
    after = ledgers.fold(contracts, transmissions_from(source, rows, :log)).unlicensed
    expect after.all(each => before.has(unlabeled(each.transmission)))
  }

  expected.map(row => proposed.has(row))
}

// Compares a listing's breaches, first with every row in the log and then with some in a schedule.
// Returns the model's.
fn compare_listing(seed: Int, source: Source, has_names: Bool) -> List<Offense> {
  var rng = random.new(seed)
  case = draw_case(edit rng, source, has_names)
  postings = draw_postings(edit rng, case)
  found = offenses(case, postings)
  expected = found.map(each => listings.Breach {
    row: to_listed(postings[each.posting], each.posting + 2),
    during: samples.stretch(each.from * 1m, each.until.map(minute => minute * 1m)),
    reason: each.reason,
  })

  contracts = licenses_from(source, case.deals)
  listing = listing_from(source, postings)
  ledger = ledgers.fold(contracts, transmissions_from(source, case.rows, :log))
  expect listings.check(ledger, listing) == expected

  split = rng.below(case.rows.size + 1)
  log = transmissions_from(source, case.rows[split..], :log)
  schedule = transmissions_from(source, case.rows[..split], :schedule)
  expect listings.check(schedules.check(contracts, log, schedule).ledger, listing) == expected
  found
}

fn unlabeled(sent: Transmission) -> Transmission { Transmission { ..sent, reference: "" } }

test "the library agrees with the model" (seed: Int) {
  var rng = random.new(seed)
  for source in Source.all {
    for has_names in [false, true] { _ = compare(draw_case(edit rng, source, has_names), source) }
  }
}

test "the library agrees with the model when airings are days apart" (seed: Int) {
  var rng = random.new(seed)
  for source in Source.all { _ = compare(draw_sparse_case(edit rng, source), source) }
}

test "a schedule's breaches agree with the model" (seed: Int) {
  for source in Source.all {
    for has_names in [false, true] { _ = compare_schedule(seed, source, has_names) }
  }
}

test "a listing's breaches agree with the model, with a schedule or without" (seed: Int) {
  for source in Source.all {
    for has_names in [false, true] { _ = compare_listing(seed, source, has_names) }
  }
}

// These show that the drawn cases reach what the comparisons are meant to check.

test "the drawn listings reach every reason, and breaches with no end" {
  source = each(Source.all)
  var seen = List<Offense>()
  for seed in 0..300 { seen.append(compare_listing(seed, source, true)) }
  for why in listings.Reason.all { expect seen.count(each => each.reason == why) > 20 }
  expect seen.count(each => each.until is none) > 20
}

test "the drawn schedules pass, breach, and take the runs of logged rows" {
  source = each(Source.all)
  has_names = each(false, true)
  outcomes = List.filled_by(300, seed => compare_schedule(seed, source, has_names))
  expect outcomes.count(each => each.is_empty()) > 20
  expect outcomes.count(each => each.has(true)) > 20
  expect outcomes.count(each => each.has(false)) > 20
}

test "the drawn logs reach every role and every reason" {
  source = each(Source.all)
  has_names = each(false, true)
  var seen = List<Standing>()
  for seed in 0..300 {
    var rng = random.new(seed)
    seen.append(compare(draw_case(edit rng, source, has_names), source))
  }

  for role in Role.all {
    expect seen.count(each => each is :in_run(_, _, had) and had == role) > 20
  }

  for why in Reason.all.filter(why => has_names or why is not :no_such_license) {
    expect seen.count(each => each == :unlicensed(why)) > 20
  }
}

test "the drawn files reach a license's last minute, and the hours in which the clocks change" {
  var at_end = 0, skipped = 0, doubled = 0, across = 0
  for seed in 0..2000 {
    var rng = random.new(seed)
    case = draw_case(edit rng, :files)
    _ = compare(case, :files)
    for past in model(case.deals, case.rows).1 {
      deal = case.deals[past.deal]
      closes = streaming_end(deal, past.row)
      if past.row.end == deal.end { at_end += 1 }
      if [summer_start, summer_end].any(change => past.lead.start < change <= past.row.end) {
        across += 1
      }

      if past.role is :new_run and past.row.start < closes < deal.end {
        shown = model_clock.reading(past.row.start) + (deal.streaming_days else 0) * day_minutes
        if summer_start <= shown < summer_start + 60 { skipped += 1 }
        if summer_end <= shown < summer_end + 60 { doubled += 1 }
      }
    }
  }

  expect at_end > 10 and skipped > 10 and doubled > 10 and across > 10
}

test "the drawn take-down hours join periods, meet a license's end, and span a clock change" {
  var joined = 0, cut = 0, across = 0
  for seed in 0..8000 {
    var rng = random.new(seed)
    case = draw_sparse_case(edit rng, :files)
    _ = compare(case, :files)
    history = model(case.deals, case.rows).1
    for past in history {
      deal = case.deals[past.deal]
      closes = streaming_end(deal, past.row)
      taken_down = take_down_end(deal, past.row)
      episode = past.row.episode
      if not is_in_period(deal, history, episode, closes - 1) { continue }
      if is_in_period(deal, history, episode, closes) { continue }

      if is_in_period(deal, history, episode, taken_down) { joined += 1 }
      if closes < deal.end < taken_down { cut += 1 }
      if [summer_start, summer_end].any(change => closes < change < min(taken_down, deal.end)) {
        across += 1
      }
    }
  }

  expect joined > 10 and cut > 10 and across > 10
}
