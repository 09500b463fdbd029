// Draws contracts, logs and listings in the model's terms.
import random { Rng }
import ../licenses { Opener }
import ../samples { one_of }
import ./inputs { Source }
import ./model_clock { autumn_day, midnight, spring_day }
import ./rules { Case, Deal, Posting, Row, eventful_minutes, is_same_slot }

fn none_or_one_of(edit rng: Rng, choices: [Int]) -> Int? {
  choices.get(rng.below(choices.size + 1))
}

// Most of what's drawn is of one series, so that it competes for the same runs.
fn draw_series(edit rng: Rng) -> Int {
  if rng.chance(0.15) { 1 } else { 0 }
}

fn draw_dates(edit rng: Rng, source: Source, day: Int, origin: Int) -> (Int, Int) {
  match source {
    :records => {
      start = origin + rng.below(3) * 60
      (start, start + (1 + rng.below(one_of(edit rng, [40, 40, 1000]))) * 60)
    }
    :files => {
      first_day = day + one_of(edit rng, [-1, 0, 0, 0, 1])
      (midnight(first_day), midnight(first_day + one_of(edit rng, [1, 1, 1, 3, 45, 45])))
    }
  }
}

// Times mostly fall on the hour, so that ties and the exact ends of windows are common.
fn draw_deal(edit rng: Rng, id: Int, start: Int, end: Int) -> Deal {
  Deal {
    id,
    series: draw_series(edit rng),
    episodes: rng.sample([0, 1], Size(1 + rng.below(2))),
    channels: rng.sample([0, 1, 2], Size(1 + rng.below(3))),
    start,
    end,
    runs: Size(rng.below(4)),
    repeats: Size(rng.below(3)),
    window: rng.below(8) * 60,
    is_one_run: rng.chance(0.5),
    simulcast_limit: none_or_one_of(edit rng, [0, 1, 60]),
    break_limit: none_or_one_of(edit rng, [0, 55, 600]),
    streaming_days: none_or_one_of(edit rng, [0, 1, 1, 1, 2, 30]).map(days => Size(days)),
    opener: one_of(edit rng, Opener.all),
    take_down_hours: none_or_one_of(edit rng, [0, 1, 12, 30]).map(hours => Size(hours)),
  }
}

fn draw_rows(edit rng: Rng, origin: Int) -> List<Row> {
  hours = 2 + rng.below(one_of(edit rng, [20, 20, 20, 80]))
  var rows = List<Row>()
  for _ in 0..rng.below(40) {
    start = origin + rng.below(hours) * 60 + one_of(edit rng, [0, 0, 0, 1, 5, 6])
    end = start + one_of(edit rng, [5, 60, 60, 90])
    row = Row {
      series: draw_series(edit rng),
      episode: rng.below(2),
      channel: rng.below(3),
      start,
      end,
      is_cut: rng.chance(0.3),
    }

    // The library refuses a log with such an overlap, which ledgers.tests covers.
    same = rows.filter(other => is_same_slot(other, row))
    if same.all(other => other.end <= start or end <= other.start) { rows.push(row) }
  }

  rows
}

// The desk names a deal on a few of the rows, or on most. Now and then it's one that doesn't exist.
fn draw_names(edit rng: Rng, rows: [Row], deal_count: Int) -> List<Row> {
  share = if rng.chance(0.5) { 0.3 } else { 0.8 }
  rows.map(row => {
    id = if rng.chance(0.1) { deal_count } else { rng.below(deal_count) }
    if rng.chance(share) { Row { ..row, named: id } } else { row }
  })
}

// Most cases begin on the day that the clocks change, or a streaming window's length before it.
pub fn draw_case(edit rng: Rng, source: Source, has_names: Bool = false) -> Case {
  var deals = List<Deal>()
  day = one_of(edit rng, [40, 180, spring_day, spring_day, autumn_day, autumn_day])
    - one_of(edit rng, [0, 0, 1, 1, 1, 2, 30])
  origin = midnight(day) + one_of(edit rng, [-2, 0, 3, 3, 22, 22]) * 60
  for id in 0..1 + rng.below(3) {
    (start, end) = draw_dates(edit rng, source, day, origin)
    deals.push(draw_deal(edit rng, id, start, end))
  }

  rows = draw_rows(edit rng, origin)
  Case { deals, rows: if has_names { draw_names(edit rng, rows, deals.size) } else { rows } }
}

// Its rows are a day or two apart, which leaves gaps between periods for take-down hours to close.
pub fn draw_sparse_case(edit rng: Rng, source: Source) -> Case {
  case = draw_case(edit rng, source)
  var rows = List<Row>()
  for row in case.rows.first_items(8) {
    gap = one_of(edit rng, [25, 26, 36, 37, 54]) * 60
    start = rows.last().map(last => last.start + gap) else row.start
    rows.push(Row { ..row, start, end: start + row.end - row.start })
  }

  Case { ..case, rows }
}

// Rows open and close as something else happens, or a minute to either side.
pub fn draw_postings(edit rng: Rng, case: Case) -> List<Posting> {
  minutes = eventful_minutes(case).flat_map(minute => [minute - 1, minute, minute, minute + 1])
  List.filled_by(Size(rng.below(8)), _ => {
    opens = one_of(edit rng, minutes)
    Posting {
      series: draw_series(edit rng),
      episode: rng.below(2),
      opens,
      closes: if rng.chance(0.2) {
        none
      } else {
        none_or_one_of(edit rng, minutes.filter(minute => minute > opens))
      },
      named: if rng.chance(0.3) { rng.below(case.deals.size + 1) } else { none },
    }
  })
}
