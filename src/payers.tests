// Builds logs whose answer is known: the desk books each showing under one of several overlapping
// licenses, which have just enough runs. Unlike the model, this knows nothing of how the library
// chooses a license.
import random { Rng }
import ./calendar
import ./contract_files
import ./entries
import ./ledgers
import ./log_files
import ./streaming

const all_channels: List<Text> = ["Teema", "TV1", "TV2"]

data Deal { id: Text, channels: List<Text>, last_month: Int }
data Showing { payer: Text, day: Int, channels: List<Text> }

fn some_of(edit rng: Rng, channels: [Text]) -> List<Text> {
  rng.sample(channels, Size(rng.between(1, channels.size)))
}

fn contract_json(deal: Deal, showings: [Showing]) -> Text {
  """
    \{"id": "{deal.id}", "series": "S", "episodes": [1], "channels": ["{deal.channels.join(`", "`)}"],
      "first_day": "2027-01-01", "last_day": "2027-0{deal.last_month}-28",
      "runs": {showings.count(showing => showing.payer == deal.id)}, "simulcast": "one_run",
      "streaming": \{"days": 1}}
    """
}

fn log_lines(showing: Showing) -> List<Text> {
  day = "2027-01-{showing.day.zero_pad(2)}"
  showing.channels.map(channel => "S,1,{channel},{day} 21:00,{day} 21:50,,{showing.payer}")
}

test "each showing is paid for, and streamed, under the license that the desk names" (seed: Int) {
  var rng = random.new(seed), deals = List<Deal>(), showings = List<Showing>()
  for id in ["A", "B", "C"] {
    channels = some_of(edit rng, all_channels)
    deals.push(Deal { id, channels, last_month: rng.between(1, 3) })
  }

  for day in 1..=12 by 2 {
    deal = deals[rng.below(deals.size)]
    showings.push(Showing { payer: deal.id, day, channels: some_of(edit rng, deal.channels) })
  }

  contracts = "[{deals.map(deal => contract_json(deal, showings)).join(",")}]"
  lines = showings.flat_map(log_lines).join("\n")
  log = "series,episode,channel,start,end,interrupted,license\n{lines}"
  ledger = ledgers.fold(contract_files.parse(contracts), log_files.parse(log, :log, "log"))

  payers = entries.list(ledger).map(entry => match entry.standing {
    :in_run(license, _, _) => license.text
    :unlicensed(reason) => Text(reason.label)
  })

  expect payers == showings.flat_map(showing => showing.channels.map(_ => showing.payer))
  for account in ledger.all_accounts() {
    booked = showings.filter(showing => showing.payer == account.license.text)
    expect account.runs_left() == 0
    expect streaming.periods(account).map(period => calendar.date_of(period.start).day)
      == booked.map(showing => showing.day)
  }
}
