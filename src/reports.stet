// The tables that the command prints.

pub module

import time { Date }
import unicode
import ./accounts { Account }
import ./calendar { format_time }
import ./entries { Standing }
import ./ledgers { Ledger, Unlicensed }
import ./listings { Breach }
import ./streaming
import ./transmissions { Transmission }

pub fn runs_left(ledger: Ledger, today: Date) -> Text {
  var rows: List<List<Text>> = [
    ["series", "episode", "license", "last day", "runs", "used", "left", "lapsed"],
  ]
  for account in by_series(ledger) {
    left = account.runs_left_on(today)
    counts = [account.terms.runs, account.runs.size, left, account.runs_left() - left]
    rows.push(
      account_cells(account) + ["{account.terms.period.last_day()}"] + counts.map(n => "{n}")
    )
  }

  runs = unicode.format_table(rows, [:left, :left, :left, :left, :right, :right, :right, :right])
  if ledger.unlicensed.is_empty() { return runs }
  "{runs}\n{ledger.unlicensed.size.with_commas()} unlicensed:\n{refusals(ledger.unlicensed)}"
}

pub fn log(ledger: Ledger) -> Text {
  transmission_table(
    "counted as",
    entries.list(ledger)
      .map(entry => transmission_row(entry.transmission, describe(entry.standing))),
  )
}

pub fn streaming_periods(ledger: Ledger) -> Text {
  var rows: List<List<Text>> = [["series", "episode", "license", "opens", "closes"]]
  for account in by_series(ledger) {
    for period in streaming.periods(account) {
      rows.push(account_cells(account) + [format_time(period.start), format_time(period.end)])
    }
  }

  unicode.format_table(rows, [])
}

pub fn breaches(found: [Unlicensed]) -> Text { counted_breaches(found.size, refusals(found)) }

pub fn online_breaches(found: [Breach]) -> Text {
  var rows: List<List<Text>> = [["row", "series", "episode", "from", "until", "reason"]]
  for breach in found { rows.push(breach_row(breach)) }
  counted_breaches(found.size, unicode.format_table(rows, []))
}

fn counted_breaches(count: Size, details: Str) -> Text {
  if count == 0 { return "no breaches\n" }
  "{count.with_noun("breach", "breaches")}:\n{details}"
}

fn breach_row(breach: Breach) -> List<Text> {
  [
    breach.row.reference,
    "{breach.row.episode.series}",
    "{breach.row.episode.name}",
    format_time(breach.during.start),
    breach.during.end.map(end => format_time(end)) else "no end",
    breach.reason.label,
  ]
}

fn by_series(ledger: Ledger) -> List<Account> {
  var accounts = ledger.all_accounts()
  accounts.sort_by(account => account.episode.series.key[..])
  accounts
}

fn account_cells(account: Account) -> List<Text> {
  ["{account.episode.series}", "{account.episode.name}", "{account.license}"]
}

fn refusals(refused: [Unlicensed]) -> Text {
  transmission_table(
    "reason",
    refused.map(each => transmission_row(each.transmission, each.reason.label)),
  )
}

fn transmission_table(last_heading: Str, rows: [List<Text>]) -> Text {
  headings: List<Text> = ["row", "start", "channel", "series", "episode", last_heading]
  unicode.format_table([headings] + rows, [])
}

fn transmission_row(sent: Transmission, remark: Str) -> List<Text> {
  [
    sent.reference,
    format_time(sent.on_air.start),
    "{sent.channel}",
    "{sent.episode.series}",
    "{sent.episode.name}",
    remark,
  ]
}

fn describe(standing: Standing) -> Text {
  match standing {
    :in_run(license, run, role) => "{license} run {run}: {role.label}"
    :unlicensed(reason) => "UNLICENSED: {reason.label}"
  }
}
