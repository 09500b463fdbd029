# Notes

## Open questions
- **Is a channel on during a break whose rest then goes to another license?** It takes two licenses with
  cut-off parts on one channel, and a rest that names neither. The part that loses may never resume, so it
  should end where it was cut off. But which one loses can depend on what's counted during the break. So
  both are taken to be on up to that row's start, which keeps rule 15, but can cost a run that would
  otherwise be a free repeat. Naming the rest's license settles it.

## Rules that must always hold
1. Every transmission belongs to exactly one run, or is reported as unlicensed.
2. No episode uses more runs than its license bought, and no run covers a transmission outside the
   license's dates, channels or episodes.
3. A free repeat never opens a repeat window of its own, and no run gets more free repeats than the
   contract gives.
4. Simultaneous channels count as the contract says.
5. No run is spent on a transmission that could be free, and nothing is called unlicensed while
   there's room for it: under its own license if it names one, and under any license if it doesn't.
   That's judged by what has been counted so far.
6. Streaming never continues past the license's end, even for `take_down_hours`.
7. A schedule that passes the check makes nothing unlicensed when its rows go into the log, naming
   the same licenses.
8. A transmission that names a license is in a run of that license, or is reported as unlicensed. It
   never uses another license's run or repeat, or opens its streaming.
9. Every moment of a listing's row is either in a streaming period that the row may use, or in exactly
   one of that row's breaches, and never both. No breach reaches outside its row.
10. Nothing passes as online before it has aired under a license that the row may use, or once all of
    those have ended.
11. A listing gets the same answer with a schedule as it gets once that schedule's rows are in the log.
12. A contract without `take_down_hours`, or with 0, gets the answers that its `days` alone give.
13. `take_down_hours` never put an episode online earlier, and never change how a transmission is
    counted.
14. `streaming` and `online` agree on when a period closes.
15. Nothing is a run's free repeat if it starts before that run's first channel has finished the paid
    airing, however many breaks that has.
16. The same cells get the same answer with commas or semicolons between them.
17. A listing that copies the periods which `streaming` prints has no breaches.

## Other rules
- A row that names a license is counted as if that were the only one with its episode, and the reason
  for a miss is that license's own. A name that no license with the episode has isn't bad input.
- A row that names none goes to a license that makes it free, then to the one that ends first, then
  to the first entered. It may resume, join or repeat a named row's airing. There's no search for the
  best choice, and no run is held back for a later row, named or not.
- The log marks the part that was cut off, and its rest is the channel's next transmission of the
  episode that doesn't name another license than the one that has the part. That resumes it if the
  break is short enough. Lengths aren't known, so it does even if it's a whole showing.
- If two licenses each have a cut-off part on one channel, a row that names nothing resumes one of
  them, chosen like any other license, and the other part waits for a later row. A channel that goes
  out along with that row is taken to be along with the rest of both.
- A program that news moves to another channel isn't joined. The second channel uses a repeat or a
  run, or is unlicensed.
- A channel that starts along with a resumed part is taken to show the same thing. The exception is a
  channel that has already been in that airing and can't resume it, which counts as a repeat or a run.
- A channel is still on during a break from which it resumes, and until its last resumed part ends. A
  part that never resumes ends where it was cut off, as does one whose rest is outside the license's dates.
- A delayed channel, such as one an hour behind, is a free repeat only if the run's first channel is no
  longer on with the paid airing. Otherwise it costs a run, even under `one_run`, unless
  `simulcast_within_minutes` covers the delay. If a simulcast's channels start together and end apart,
  the first channel is the one whose name comes first.
- All of a transmission has to be within one license's dates, even if a renewal starts at the midnight
  that it crosses. A program that resumes after that midnight spends a run of the renewal too.
- The repeat window starts at the start of the run's first transmission.
- A free repeat opens a streaming window, unless the contract's `opened_by` says otherwise.
- Each part of an interrupted program is checked against the dates by itself. A program that never
  resumes still uses its run or repeat, and opens its streaming window.
- An unlicensed transmission uses no run and opens no window. What follows it is judged by itself.
- A repeat may be free from the moment at which the run's first channel has finished the paid airing,
  though under `per_channel` not along with a row that's taken for its rest. It may be on any licensed
  channel, and goes to the earliest run that has room for it.
- A simulcast starts within the contract's limit of the airing's first transmission, or of a resumed
  part, which it may also precede. It has to start while one of the airing's channels is still on,
  if only in a break. The limit isn't counted again from a channel that joined late.
- A simulcast of a free repeat is one repeat under `one_run`, and one for each channel under
  `per_channel`.
- Transmissions that start at the same moment are counted in order of their channels' names.
- Repeat windows and breaks are elapsed time, and include their last instant. Streaming days go by
  the Finnish clock, and close at the earlier moment if a clock change leaves doubt.
- `take_down_hours` are elapsed time, from the moment at which a period's days run out. A period gets
  its own contract's hours, once, and periods that then overlap or touch are joined. Under `"days": 0`
  there's no period, so they give nothing.
- Under a license that lasts until 9999-12-31, a window that would outlast the year 9999 never closes
  for `online`, whether by its `days` or its `take_down_hours`. So a huge number of either grants
  streaming for good. `streaming` shows such a period as closing at `9999-12-31 24:00`.
- If several licenses miss a row that names none, the reason given is that of the nearest miss: no
  runs left, then the channel, then the dates.
- Under `first_run`, each license has a premiere of its own, so a renewal opens a window again.
- A row that starts and ends within the same second is refused, as one that ends as it starts is.
- A CSV file's separator is the one under which its heading row has the most of the required columns, and
  then the most cells. Any tie goes to the first of comma, semicolon, tab and `|`. So a heading of the desk's
  own needs quotes if it lists every required column with another separator between them.
- A CSV file's other columns are ignored, but two with the same heading are refused.
- `--today` only decides which licenses have ended. Every row of the log counts, whatever its date.
- A schedule isn't blamed for what was unlicensed before it. If it takes the run of a later
  transmission in the log, that logged row is reported as the breach.
- With `--schedule`, a logged row whose run the schedule takes opens no streaming window any more.
- A listing's row that names a license which doesn't have its episode is a breach, and isn't bad input.
- A run has started at its first moment, so under `"days": 0` the window has closed from then on.
- Only a row with an empty `closes` can have a breach with `no end`.
