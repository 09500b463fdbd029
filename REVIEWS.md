# Reviews

## 2027-01-07, at 7e694ca
I read the code and its claims, and tried the built command. I didn't call the library by itself.
- By hand: breaks, simulcasts, repeats and named licenses where they meet, clock changes, a license's
  last midnight, the year 9999, huge numbers, odd times and odd JSON. Files that were cut short,
  joined, linked or piped, a full disk, and logs of up to 100,000 rows.
- 2,000 generated logs, around clock changes and a leap day. Shuffling the rows changed nothing. The
  five commands agreed with each other, and `streaming` with periods worked out by another calendar.
- 1,500 generated CSV files with awkward names and notes. 30 weren't read, which led to bug 2.

### Bugs, worst first
All three use this contract:

    [{"id": "A", "series": "S", "episodes": [1], "first_day": "2027-01-01", "last_day": "2027-12-31",
      "channels": ["TV1", "TV2"], "runs": 1, "free_repeats": {"count": 1, "within_hours": 48},
      "streaming": {"days": 30}}]

**1. A delayed channel is free if the first channel had a news break, which hides a run or a breach.**

    series,episode,channel,start,end,interrupted
    S,1,TV1,2027-01-04 21:00,2027-01-04 21:20,yes
    S,1,TV1,2027-01-04 21:30,2027-01-04 22:40,
    S,1,TV2,2027-01-04 22:00,2027-01-04 23:30,

- Right: TV2 is unlicensed, with `no runs left`. README.md and the ticket that it came from say that
  "a delayed channel costs a run if it starts after the simulcast limit, while the first is still on",
  and TV1 is on until 22:40. That's the answer if TV1 is one row, from 21:00 to 22:30.
- Seen: `log` says `A run 1: free repeat`, and exits with 0. With the TV2 row as a schedule, `check`
  says `no breaches`. It's the same under `one_run`.
- NOTES.md says "the run's first transmission has ended", which can be read as just the part before the
  break. Read so, it permits this answer, and contradicts README.md.

**2. A valid file with semicolons is refused if a note has several lines with commas.**

    series;episode;channel;start;end;interrupted;note
    S;1;TV1;2027-01-04 21:00;2027-01-04 21:50;;"Cast:
    Virtanen, Anna
    Korhonen, Matti
    Laine, Eeva"

- Right: `A run 1: new run`, as for the same file with commas. README.md allows semicolons, NOTES.md
  says that other columns are ignored, and this is how a spreadsheet saves such a cell.
- Seen: `line 1: there's no column called series`, and exit code 2, for a log or a schedule.
- It also happens to a log of ten rows for a series called `Yö, päivä`, where only the first has a
  note, of the three lines `Late start`, `news, sport` and `OK, Anna`.

**3. Fractions of a second give false or empty breaches in `online`.**
- The log has one airing, which starts at `2027-01-04 21:00:00.123456`. The listing opens then, and
  closes at `2027-02-03 21:00:00.123456`. Right: `no breaches`, since that's exactly 30 days, and it's
  the answer with `.123`. Seen: `window has closed`, from `2027-02-03 21:00` until `2027-02-03 21:00`,
  and exit code 1.
- The airing starts at `2027-01-04 21:00:00.040`. `streaming` prints the period from `2027-01-04 21:00`
  to `2027-02-03 21:00`, and the listing copies that. Right: a period that `streaming` prints passes.
  Seen: `not aired yet`, from `2027-01-04 21:00` until `2027-01-04 21:00`, and exit code 1.

### For the owner to decide
I tried the gaps that README.md and NOTES.md name. These could hurt a user, though most are deliberate.

They can hide a run or a breach, with no warning:
- A column headed `licence` is ignored. A log's row that names B there spends A's run, and a listing's
  row that names a license without streaming rights passes.
- A program that's cut off at 19:49 is "resumed" by a whole showing at 22:00, for free. `check` passes
  such a schedule with no runs left.
- Under `per_channel`, TV1 starts at 21:00 and is cut off from 21:02 to 21:15. TV2 starts at 21:03,
  within the simulcast limit, and is a free repeat.
- A lone `"` as a ditto mark in two rows' notes makes the second row part of the first one's note. That's
  valid CSV, but the second showing isn't counted.
- A file that's cut short in its last cell is accepted, so license `L-10` can be read as `L-1`.

They can cost a run, or report a breach that the contract might not call one:
- Take-down hours stop at the license's end, so the nightly job at 04:00 is in breach from midnight.
  This is the open question in NOTES.md.
- A simulcast on TV1 and TV2 spends runs of two licenses, though B covers both channels. Naming B on
  TV2's row alone doesn't cure that. It has to be on the channel whose name comes first.
- Under `one_run`, a simulcast is cut off at 18:20 on TV1 and 18:18 on TV2, and resumes on both at 21:19.
  TV2's break is a minute too long, so it spends a second run, though it goes out along with TV1.
- If a simulcast's channels end at 21:50 and 22:00, their names decide whether a repeat at 21:55 is free.
- A program that news moves to another channel needs a second run or a repeat. One that's cut off after
  a minute, and never resumes, has used its run.
- A showing across a renewal's midnight is unlicensed. One that resumes after it spends a run of each.
- A window that should close at 03:00 on the night that the clocks go forward closes at 02:00. That's
  59 minutes sooner than one that opened a minute before it.
- `left --today 2027-01-07` counts a row dated in May as used.

One episode with very many rows is slower than README.md's "5,000 [runs] take half a second" suggests.
5,000 runs on one channel took 0.3 s, but on 20 channels at once they took 73 s. 1,000 runs with about
29 free repeats each took 12 s, and one run with 30,000 took 16 s. I doubt that a desk has such a log.

## 2027-01-07, a second review, at 2b6e2c4
The code is as above, so those bugs and gaps stand. I looked where that review didn't.
- The library, from another project, which led to bug 4. From inside a copy of this one, README.md's
  example runs, and generated terms, moments and texts caused no panic.
- 30,000 generated logs of one episode, with up to three licenses, each changed in one way at a time.
  Dropping the unlicensed rows or the unused licenses changed no count. More generous terms, other
  channel names and naming each row's payer sometimes did. Those that I read follow NOTES.md's rules.
- Ties among 1,000 licenses and among 20,000 breaches keep their stated order. Times around the clock
  changes of 1922 to 2109 agree with another calendar.
- Odd headings, line endings, encodings, invisible characters and options. 200,000 episodes, 200 channels,
  1,000 licenses of one episode and a program in 5,000 parts each took under a second.

I found no new bug in how runs, streaming periods or breaches are worked out.

### Bugs
**4. Another project can't add or import the library.** With this repository in the folder `lib`:

    stet new caller tool
    cd caller
    stet add ../lib desk/runs
    stet add ../lib/src desk/ledgers

- Right: one of them adds it, and the caller can run README.md's `print_runs_left`. SPEC.md asks for
  "a library, with a small command that drives it", and the tickets speak of its users.
- Seen: both fail. The first says ``The source has no `runs.stet` ``, and the second ``None of the source's
  modules is marked `pub module`, so nothing in it could be imported``. An import by path, such as
  `import ../../lib/src/ledgers`, is refused with `outside-package`.
- It does work to copy the files of src/ into the caller by hand, which README.md doesn't mention. The
  command isn't affected.

### For the owner to decide
These can hide a breach or charge the wrong license, with no warning:
- Given `--schedule` twice, `online` and `streaming` ignore the first file. Say that there's one run, which
  feb.csv uses, and that apr.csv shows the episode again. With `--schedule feb.csv --schedule apr.csv`, a
  listing for April gets `no breaches`. With both rows in one file, it gets `window has closed`.
- A heading `license` that ends in a no-break space is ignored, so a row that names B spends A's run. It
  looks the same as one that ends in a plain space, which works.

These can cost a run, or report a breach that the contract might not call one:
- The license that ends first pays even if it has no streaming terms. If A has none and B has 30 days, an
  airing that both cover opens no window, and `online` says `not aired yet` of an episode that has aired.
  Naming B in the log cures it, but README.md suggests that only for `no runs left`.
- A longer repeat window can cause a breach, as a repeat is always taken if it's free. Take two runs with two
  free repeats each, under `per_channel`. TV1 shows the episode on Monday at 21:00 and Wednesday at 14:00,
  and TV1 and TV2 both do on Wednesday at 22:00. That passes with `within_hours` 24. With 48, TV2 has
  `no runs left`. There's only one license, so no naming cures it.
- Under `one_run` with `simulcast_within_minutes` 60, a channel that's an hour behind is a simulcast for a
  70-minute episode, but needs a run or a repeat for a 50-minute one. NOTES.md says that they have to
  overlap, but README.md's table doesn't.
- A no-break space inside a series' name makes it another series. The row gets `no license has this
  episode`, under a name that looks the same as the licensed one, and its run still shows as left.
