# Notes

## Rules that must always hold
1. Every transmission belongs to exactly one run, or is reported as unlicensed. One that names a license
   never uses another license's run or repeat, or opens its streaming.
2. No episode uses more runs than its license bought, and no run covers a transmission outside the
   license's dates, channels or episodes.
3. A free repeat never opens a repeat window of its own, and no run gets more free repeats than the
   contract gives.
4. Nothing is a run's free repeat if it starts before that run's first channel has finished the paid
   airing, however many breaks that has.
5. Simultaneous channels count as the contract says.
6. No run is spent on a transmission that could be free, and nothing is called unlicensed while
   there's room for it: under its own license if it names one, and under any license if it doesn't.
   That's judged by what has been counted so far.
7. A schedule that passes the check makes nothing unlicensed when its rows go into the log, naming
   the same licenses. A listing gets the same answer with any schedule as with its rows in the log.
8. Streaming never continues past the license's end, even for `take_down_hours`. Nothing passes as
   online before it has aired under a license that its row may use, or once all of those have ended.
9. `take_down_hours` never put an episode online earlier, and never change how a transmission is
   counted.
10. Every moment of a listing's row is either in a streaming period that the row may use, or in exactly
    one of that row's breaches, and never both. No breach reaches outside its row.
11. `streaming` and `online` agree on when a period opens and closes, so a listing that copies the
    periods which `streaming` prints has no breaches.
12. The same cells get the same answer with commas or semicolons between them.

## Other rules
These are the ones that neither SPEC.md nor README.md gives.

**Counting runs**
- Transmissions that start at the same moment are counted in order of their channels' names.
- If several licenses would make a row free in the same way, the one that ends first has it. Of licenses
  that end together, the one that was entered first is used first.
- A repeat may be on any licensed channel, and goes to the earliest run that has room for it.
- An unlicensed transmission uses no run and opens no window. What follows it is judged by itself.
- The reason given for an unlicensed row is that of the nearest miss among the licenses that it may use:
  no runs left, then the channel, then the dates.
- `--today` only decides which licenses have ended. Every row of the log counts, whatever its date.

**Breaks and simulcasts**
- A channel stops being on where it was cut off if its part never resumes, or if the rest is outside the
  license's dates. A repeat may be free from the moment at which the run's first channel stops being on
  with the paid airing, even if another still is. Of channels that start together, the first is the one
  whose name comes first.
- A program that never resumes still uses its run or repeat, and opens its streaming window.
- Each part is checked against the dates by itself, so a program that resumes after a renewal's midnight
  spends a run of the renewal too.
- If two licenses wait for one rest, it resumes the part of one of them, chosen like any other license,
  and the other part waits for a later row. A channel that goes out along with that rest is taken to be
  along with the rest of both.
- A channel that has already been in an airing, and can't resume it, doesn't join it again along with a
  resumed part. It counts as a repeat or a run.
- The simulcast limit isn't counted again from a channel that joined late.
- A simulcast of a free repeat is one repeat under `one_run`, and one for each channel under
  `per_channel`.

**Time**
- Repeat windows and breaks are elapsed time, and include their last instant. Streaming days go by
  the Finnish clock, and close at the earlier moment if a clock change leaves doubt.
- Under a license that lasts until 9999-12-31, a window that would outlast the year 9999 never closes
  for `online`, whether by its `days` or its `take_down_hours`. So a huge number of either grants
  streaming for good. `streaming` shows such a period as closing at `9999-12-31 24:00`.

**Streaming**
- Under `first_run`, each license has a premiere of its own, so a renewal opens a window again.
- With `--schedule`, a logged row whose run the schedule takes opens no streaming window any more.
- A run has started at its first moment, so under `"days": 0` the window has closed from then on.
- Only a row with an empty `closes` can have a breach with `no end`.

**Reading files**
- A row that starts and ends within the same second is refused, as one that ends as it starts is.
- A CSV file's separator is the one under which its heading row has the most of the required columns, and
  then the most cells. Any tie goes to the first of comma, semicolon, tab and `|`. So a heading of the desk's
  own needs quotes if it lists every required column with another separator between them.
- A CSV file that has two columns with the same heading is refused.
