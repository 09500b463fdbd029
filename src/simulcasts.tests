// Builds logs whose answer is known: one program, shown once, on channels that go out together.
// Unlike the model, this knows nothing of how the library decides what's simultaneous.
import random { Rng }
import ./accounts { Account }
import ./ledgers
import ./licenses { FreeRepeats, Simulcast, Terms }
import ./samples { cut_off, license, name, plain_terms, sent }
import ./transmissions { Transmission }

const channels: List<Text> = ["Fem", "Teema", "TV1", "TV2"]

// Each channel starts within five minutes of the first, while another is on. News may cut any off.
fn draw_simulcast(edit rng: Rng, names: [Text]) -> List<Transmission> {
  var log = List<Transmission>(), start = 0, off_air = 1
  for channel in names {
    length = rng.choice([1, 2, 4, 50]) else panic("there are choices")
    log.push(Transmission { ..sent(channel, start * 1m, length * 1m), is_interrupted: length < 50 })
    off_air = max(off_air, start + length)
    start = rng.between(start, min(5, off_air - 1))
  }

  log
}

fn account_of(log: [Transmission], simulcast: Simulcast) -> Account {
  terms = Terms {
    ..plain_terms(),
    channels: channels.map(name),
    runs: 9,
    free_repeats: FreeRepeats { count: 9, window: 48h },
    simulcast,
  }

  ledger = ledgers.fold([license("A", terms)], log)
  expect ledger.unlicensed.is_empty()
  ledger.all_accounts()[0]
}

test "where channels count as one, a simulcast uses one run and no repeat" (seed: Int) {
  var rng = random.new(seed)
  log = draw_simulcast(edit rng, rng.sample(channels, 4))
  expect account_of(log, :one_run).runs.map(run => run.airings.size) == [1]
}
