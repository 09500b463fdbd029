# Notes

## Open questions
SPEC.md is silent on these. Each has the answer that the program gives today.
- **How is an interruption recognized?** The log marks the part that was cut off. Guessing from
  lengths could pass a real repeat off as free. A program that moves to another channel isn't joined.
- **Is an airing licensed if it runs past the last midnight?** No. All of a transmission has to be
  within one license's dates, even if a renewal starts at that midnight. Contracts whose day ends at
  06:00 would need a new clause.
- **Where does the repeat window start?** At the start of the run's first transmission.
- **Does a free repeat open a streaming window?** Yes, as SPEC.md says "each airing", unless the
  contract's `opened_by` says otherwise.
- **Which license pays when several could?** One that makes the transmission free, then the one that
  ends first, then the first entered. It doesn't look ahead, so where licenses have different
  channels, another choice might have avoided a later breach. That goes for a simulcast too: its
  first channel may spend one license's run, although the license that pays for its second channel
  would have covered both. Rule 5 is judged by what has been counted so far.

## Rules that must always hold
1. Every transmission belongs to exactly one run, or is reported as unlicensed.
2. No episode uses more runs than its license bought, and no run covers a transmission outside the
   license's dates, channels or episodes.
3. A free repeat never opens a repeat window of its own, and no run gets more free repeats than the
   contract gives.
4. Simultaneous channels count as the contract says.
5. No run is spent on a transmission that could be free, and nothing is called unlicensed while a
   license has room for it.
6. Streaming never continues past the license's end.
7. A schedule that passes the check makes nothing unlicensed when it airs.

## Other rules
- Each part of an interrupted program is checked against the dates by itself. A program that never
  resumes still uses its run or repeat, and opens its streaming window.
- An unlicensed transmission uses no run and opens no window. What follows it is judged by itself.
- A repeat isn't free if it starts before the run's first transmission has ended, or under
  `per_channel` along with a resumed part of it. It may be on any licensed channel, and goes to the
  earliest run that has room for it.
- A simulcast starts within the contract's limit of the airing's first transmission, or of a resumed
  part, which it may also precede. It has to overlap that part, or start while another of the
  airing's channels is on. The limit isn't counted again from a channel that joined late.
- A simulcast of a free repeat is one repeat under `one_run`, and one for each channel under
  `per_channel`.
- Transmissions that start at the same moment are counted in order of their channels' names.
- Repeat windows and breaks are elapsed time, and include their last instant. Streaming days go by
  the Finnish clock, and close at the earlier moment if a clock change leaves doubt.
- If several licenses miss a transmission, the reason given is that of the nearest miss: no runs
  left, then the channel, then the dates.
- `--today` only decides which licenses have ended. Every row of the log counts, whatever its date.
- A schedule isn't blamed for what was unlicensed before it. If it takes the run of a later
  transmission in the log, that logged row is reported as the breach.
