# Notes

## Open questions
SPEC.md is silent on these. Each has the answer that the program gives today.
- **Which license pays when several could?** One that makes the transmission free, then the one that
  ends first, then the first entered. It doesn't look ahead, so where licenses have different
  channels, **it can report a breach although the licenses cover everything**. Say that A has one run
  on TV1 or TV2, and B, which ends later, has one on TV1. A showing on TV1 spends A's, and a later one
  on TV2 is unlicensed. Likewise a simulcast can spend a run of two licenses where one would have
  covered both channels. Rule 5 is judged by what has been counted so far. The alternatives are to
  name the license in the log, or to search for the best choice, which would let a new row move past
  runs and their streaming windows to another license.
- **How is an interruption recognized?** The log marks the part that was cut off, and the channel's
  next transmission of the episode resumes it if the break is short enough. Lengths aren't known, so
  **a whole second showing within the break limit is free too**, and passes `check`. Telling it from
  the rest would need the episode's length, or a mark on the resumed row.
- **Is a program joined if news moves it to another channel?** No, the second channel uses a repeat
  or a run, or is unlicensed. Joining it could pass a real repeat off as free.
- **Is a channel that starts along with a resumed part showing the same thing?** It's taken to be, as
  the log can't tell it from a repeat that happens to start then. The exception is a channel that has
  already been in that airing and can't resume it, which counts as a repeat or a run.
- **Is a delayed channel, such as one an hour behind, a free repeat?** Only if the run's first
  transmission has ended. Otherwise it costs a run, even under `one_run`, unless
  `simulcast_within_minutes` covers the delay. If a simulcast's channels start together and end apart,
  the first transmission is that of the channel whose name comes first.
- **Is an airing licensed if it runs past the last midnight?** No. All of a transmission has to be
  within one license's dates, even if a renewal starts at that midnight. A program that resumes after
  it spends a run of the renewal too. Contracts whose day ends at 06:00 would need a new clause.
- **Where does the repeat window start?** At the start of the run's first transmission.
- **Does a free repeat open a streaming window?** Yes, as SPEC.md says "each airing", unless the
  contract's `opened_by` says otherwise.

## Rules that must always hold
1. Every transmission belongs to exactly one run, or is reported as unlicensed.
2. No episode uses more runs than its license bought, and no run covers a transmission outside the
   license's dates, channels or episodes.
3. A free repeat never opens a repeat window of its own, and no run gets more free repeats than the
   contract gives.
4. Simultaneous channels count as the contract says.
5. No run is spent on a transmission that could be free, and nothing is called unlicensed while a
   license has room for it.
6. Streaming never continues past the license's end.
7. A schedule that passes the check makes nothing unlicensed when it airs.

## Other rules
- Each part of an interrupted program is checked against the dates by itself. A program that never
  resumes still uses its run or repeat, and opens its streaming window.
- An unlicensed transmission uses no run and opens no window. What follows it is judged by itself.
- A repeat isn't free if it starts before the run's first transmission has ended, or under
  `per_channel` along with a resumed part of it. It may be on any licensed channel, and goes to the
  earliest run that has room for it.
- A simulcast starts within the contract's limit of the airing's first transmission, or of a resumed
  part, which it may also precede. It has to overlap that part, or start while another of the
  airing's channels is on. The limit isn't counted again from a channel that joined late.
- A simulcast of a free repeat is one repeat under `one_run`, and one for each channel under
  `per_channel`.
- Transmissions that start at the same moment are counted in order of their channels' names.
- Repeat windows and breaks are elapsed time, and include their last instant. Streaming days go by
  the Finnish clock, and close at the earlier moment if a clock change leaves doubt.
- If several licenses miss a transmission, the reason given is that of the nearest miss: no runs
  left, then the channel, then the dates.
- Under `first_run`, each license has a premiere of its own, so a renewal opens a window again.
- A CSV file's other columns are ignored, but two with the same heading are refused.
- `--today` only decides which licenses have ended. Every row of the log counts, whatever its date.
- A schedule isn't blamed for what was unlicensed before it. If it takes the run of a later
  transmission in the log, that logged row is reported as the breach.
