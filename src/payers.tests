import random { Rng }
import ./calendar
import ./contract_files
import ./entries
import ./ledgers { fold, left, reasons }
import ./licenses { Terms }
import ./log_files
import ./samples { episode, license, name, one_of, period, plain_terms, repeat_terms, sent, under }
import ./streaming

test "the license that ends first is spent first, and then the first that was entered" {
  short = license("C", Terms { ..plain_terms(), period: period(0h, 500h), runs: 1 })
  ledger = fold([license("B"), license("A"), short], [sent("TV1", 0h), sent("TV1", 10h)])
  expect left(ledger, "1") == ["C 0", "B 1", "A 2"]
}

test "a free repeat under one license comes before a run of another" {
  first = license("A", repeat_terms(1))
  second = license("B", Terms { ..plain_terms(), period: period(5h, 500h) })
  expect left(fold([first, second], [sent("TV1", 0h), sent("TV1", 10h)]), "1") == ["B 2", "A 1"]
}

test "the choice of license doesn't look ahead, even to a channel that starts at the same moment" {
  both = license("B", Terms { ..plain_terms(), simulcast: :one_run })
  log = [sent("TV1", 0h), sent("TV2", 0h)]
  first_only = license("A", Terms { ..plain_terms(), channels: [name("TV1")] })
  second_only = license("A", Terms { ..plain_terms(), channels: [name("TV2")] })
  expect left(fold([first_only, both], log), "1") == ["A 1", "B 1"]
  expect left(fold([second_only, both], log), "1") == ["A 2", "B 1"]
}

test "the license that ends first is spent, even if only it could cover a later transmission" {
  wide = license("A", Terms { ..plain_terms(), period: period(0h, 500h), runs: 1 })
  narrow = license("B", Terms { ..plain_terms(), channels: [name("TV1")], runs: 1 })
  ledger = fold([wide, narrow], [sent("TV1", 0h), sent("TV2", 100h)])
  expect left(ledger, "1") == ["A 0", "B 1"] and reasons(ledger) == [:no_runs_left]
}

test "a license is named as other names are matched" {
  log = [under(each("Ä-1", " ä-1 ", "a\u{308}-1"), sent("TV1", 0h))]
  expect left(fold([license("A-1"), license("Ä-1")], log), "1") == ["A-1 2", "Ä-1 1"]
}

test "no run is held back for a later row that names its license" {
  one = Terms { ..plain_terms(), runs: 1 }
  ledger =
    fold([license("A", one), license("B", one)], [under("A", sent("TV1", 9h)), sent("TV1", 0h)])
  expect left(ledger, "1") == ["A 0", "B 1"] and reasons(ledger) == [:no_runs_left]
}

test "the reason given is that of the license that came nearest" {
  expired = license("A", Terms { ..plain_terms(), period: period(0h, 5h) })
  spent = license("B", Terms { ..plain_terms(), runs: 0 })
  expect reasons(fold([expired, spent], [sent("TV1", 10h), sent("Teema", 20h)]))
    == [:no_runs_left, :wrong_channel]
}

test "a row that names a license is told so, even if no license at all has its episode" {
  unknown = Transmission { ..sent("TV1", 0h), episode: episode("3") }
  expect reasons(fold([license("A")], [under(each("A", "B"), unknown)])) == [:no_such_license]
}

// The test below draws logs whose answer is known: the desk books each showing under one of several
// overlapping licenses, which have just enough runs. Unlike the model, this knows nothing of how
// the library chooses a license.

const all_channels: List<Text> = ["Teema", "TV1", "TV2"]

data Deal { id: Text, channels: List<Text>, last_month: Int }
data Showing { payer: Text, day: Int, channels: List<Text> }

fn some_of(edit rng: Rng, channels: [Text]) -> List<Text> {
  rng.sample(channels, Size(rng.between(1, channels.size)))
}

fn contract_json(deal: Deal, showings: [Showing]) -> Text {
  """
    \{"id": "{deal.id}", "series": "S", "episodes": [1], "channels": ["{deal.channels.join(`", "`)}"],
      "first_day": "2027-01-01", "last_day": "2027-0{deal.last_month}-28",
      "runs": {showings.count(showing => showing.payer == deal.id)}, "simulcast": "one_run",
      "streaming": \{"days": 1}}
    """
}

fn log_lines(showing: Showing) -> List<Text> {
  day = "2027-01-{showing.day.zero_pad(2)}"
  showing.channels.map(channel => "S,1,{channel},{day} 21:00,{day} 21:50,,{showing.payer}")
}

test "each showing is paid for, and streamed, under the license that the desk names" (seed: Int) {
  var rng = random.new(seed), deals = List<Deal>(), showings = List<Showing>()
  for id in ["A", "B", "C"] {
    channels = some_of(edit rng, all_channels)
    deals.push(Deal { id, channels, last_month: rng.between(1, 3) })
  }

  for day in 1..=12 by 2 {
    deal = one_of(edit rng, deals)
    showings.push(Showing { payer: deal.id, day, channels: some_of(edit rng, deal.channels) })
  }

  contracts = "[{deals.map(deal => contract_json(deal, showings)).join(",")}]"
  lines = showings.flat_map(log_lines).join("\n")
  log = "series,episode,channel,start,end,interrupted,license\n{lines}"
  ledger = fold(contract_files.parse(contracts), log_files.parse(log, :log, "log"))

  payers = entries.list(ledger).map(entry => match entry.standing {
    :in_run(payer, _, _) => payer.text
    :unlicensed(reason) => Text(reason.label)
  })

  expect payers == showings.flat_map(showing => showing.channels.map(_ => showing.payer))
  for account in ledger.all_accounts() {
    booked = showings.filter(showing => showing.payer == account.license.text)
    expect account.runs_left() == 0
    expect streaming.periods(account).map(period => calendar.date_of(period.start).day)
      == booked.map(showing => showing.day)
  }
}
