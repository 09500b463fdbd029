# Broadcast Runs Remaining

A broadcaster buys a series under a license, which allows each episode a limited number of showings.
This program reads the licenses' contracts and the log of what aired, and tells the rights desk how many
showings are left. It also works out when each episode may be streamed, and checks a proposed schedule or
the streaming service's listing for anything that the licenses don't allow. It's a library, with a small
command that drives it.

These words have exact meanings here:
- A **transmission** is one unbroken stretch of an episode on one channel. It's one row of a log or a
  schedule.
- An **airing** is one showing of an episode, which may take several transmissions. News may cut off one
  *part*, and the *rest* then resumes it after a *break*. Or several channels may carry it at once, in a
  *simulcast*, which is one airing if the contract says so.
- A **run** is what a license counts. It's one paid airing, together with any *free repeats* that the
  contract allows soon afterwards. A transmission that's in no run is *unlicensed*.

## Finding the runs left
Build the command with `stet build` in the project's top folder. Then give `left` the contracts and the
log:

    $ tmp/main left example/contracts.json example/log.csv --today 2027-06-21
    series  episode  license  last day    runs  used  left  lapsed
    Jäätie  1        L-101    2027-06-30     2     2     0       0
    Jäätie  2        L-101    2027-06-30     2     1     1       0
    Jäätie  3        L-101    2027-06-30     2     0     2       0

    1 unlicensed:
    row                start             channel  series  episode  reason
    example/log.csv:7  2027-01-18 21:00  Teema    Jäätie  3        not a licensed channel

This license bought two runs of each episode. Episode 1 has used both, and episode 2 has one left.
Episode 3 aired on a channel that the license doesn't cover, which is reported and uses no run.

Unused runs show as lapsed once their license has ended. `--today` gives the day to judge that by, and
without it the command takes today's date in Finland.

## The other commands
`log` says how each transmission was counted:

    $ tmp/main log example/contracts.json example/log.csv
    row                start             channel  series  episode  counted as
    example/log.csv:2  2027-01-04 21:00  TV1      Jäätie  1        L-101 run 1: new run
    example/log.csv:3  2027-01-04 21:45  TV1      Jäätie  1        L-101 run 1: resumed
    example/log.csv:4  2027-01-06 14:00  TV2      Jäätie  1        L-101 run 1: free repeat
    example/log.csv:5  2027-01-11 21:00  TV1      Jäätie  2        L-101 run 1: new run
    example/log.csv:6  2027-01-11 21:00  TV2      Jäätie  2        L-101 run 1: simulcast
    example/log.csv:7  2027-01-18 21:00  Teema    Jäätie  3        UNLICENSED: not a licensed channel
    example/log.csv:8  2027-06-20 21:00  TV1      Jäätie  1        L-101 run 2: new run

`streaming` says when each episode may be streamed. Under a license with streaming terms, an airing opens
a *window* of some days. Windows that overlap or touch make one *period*:

    $ tmp/main streaming example/contracts.json example/log.csv
    series  episode  license  opens             closes
    Jäätie  1        L-101    2027-01-04 21:00  2027-02-05 14:00
    Jäätie  1        L-101    2027-06-20 21:00  2027-07-01 00:00
    Jäätie  2        L-101    2027-01-11 21:00  2027-02-10 21:00

`check` lists a schedule's *breaches*, which are the transmissions that it would make unlicensed:

    $ tmp/main check example/contracts.json example/log.csv example/schedule.csv
    2 breaches:
    row                     start             channel  series  episode  reason
    example/schedule.csv:3  2027-06-23 14:00  TV2      Jäätie  1        no runs left
    example/schedule.csv:5  2027-06-30 23:30  TV1      Jäätie  3        outside the license's dates

A schedule isn't blamed for what was unlicensed before it. If it takes the run of a later transmission in
the log, that logged row is the breach.

`online` finds the breaches in the streaming service's listing, as "What's online" shows below.

The command exits with 1 if `left` or `log` finds something unlicensed, as they do above, or if `check` or
`online` finds a breach. It exits with 2 for bad input, and with 3 if the output couldn't be written. An
option that's given twice is bad input, so to plan with two schedules, put their rows in one file.

## The files
All the files are UTF-8. Names match whatever their case, but episode `01` isn't episode `1`.

**Contracts** are a JSON list. The first five rows here are required.

| Field | Meaning |
|-|-|
| `id`, `series` | The license's name, and the series' |
| `episodes` | A list of numbers or names, such as `[1, 2, "S2E1"]` |
| `first_day`, `last_day` | Whole days in Finland, both included |
| `channels` | A list of the licensed channels |
| `runs` | The runs bought, for each episode |
| `free_repeats` | `{"count": 2, "within_hours": 48}` gives each run two free repeats, which have to start within 48 hours of its start. By default there are none |
| `simulcast` | `"one_run"` counts simultaneous channels as one. The default is `"per_channel"` |
| `simulcast_within_minutes` | How far apart channels may start a program, or the rest of an interrupted one, and still be simultaneous. The default is 5 |
| `resume_within_minutes` | The longest break after which an interrupted program is joined. The default is 180 |
| `streaming` | `{"days": 30}` opens a window at the start of each airing. Add `"opened_by": "each_run"` to leave out free repeats, or `"first_run"` for only the premiere. Add `"take_down_hours": 12` to close each period 12 hours later. By default there's no streaming |

`take_down_hours` allows time for taking an episode down, as in `{"days": 30, "take_down_hours": 12}`.
It's a whole number, and 0 by default. The hours are elapsed time, even across a clock change. A period
gets them once, and periods that then overlap or touch are joined. `streaming` shows the later closing
time, and `online` goes by it. With `"days": 0` they give nothing. **They stop at the license's end,**
since streaming never continues past it.

**Logs and schedules** are CSV, with rows in any order. Cells are separated by commas, semicolons, tabs
or `|`, and the heading row alone decides which. The columns are `series`, `episode`, `channel`, `start`,
`end` and `interrupted`, which a schedule may leave out. It's `yes` for a part that was cut off, and
otherwise `no` or empty. Either may also have a column `license`, which holds a license's id or nothing.
Other columns are ignored.

A time such as `2027-01-04 21:00` is Finnish, unless it has an offset such as `+02:00`, which it needs in
the hour that comes twice in October. **Times in all files count to the whole second.** A fraction, of up
to nine digits, is dropped and never rounded, before anything is judged.

A likely double entry is refused: a license that has an episode twice, or a channel that has the same
episode twice at once. So a schedule mustn't repeat rows of the log.

**A listing** is CSV too, and is read in the same way. The columns are `series`, `episode`, `opens` and
`closes`, and optionally `license`. A row has the episode online from `opens` up to, but not including,
`closes`, which is empty if it's never taken down. Rows may overlap, and each is judged by itself.

## What's online
`online` compares the streaming service's listing with the streaming periods. This is
example/online.csv:

    series,episode,opens,closes
    Jäätie,1,2027-01-04 21:00,2027-02-05 14:00
    Jäätie,2,2027-01-11 06:00,2027-02-15 00:00
    Jäätie,2,2027-06-27 21:00,

Its first row passes. The second goes up early and stays too long, and the third has no window:

    $ tmp/main online example/contracts.json example/log.csv example/online.csv
    4 breaches:
    row                   series  episode  from              until             reason
    example/online.csv:3  Jäätie  2        2027-01-11 06:00  2027-01-11 21:00  not aired yet
    example/online.csv:3  Jäätie  2        2027-02-10 21:00  2027-02-15 00:00  window has closed
    example/online.csv:4  Jäätie  2        2027-06-27 21:00  2027-07-01 00:00  window has closed
    example/online.csv:4  Jäätie  2        2027-07-01 00:00  no end            outside the license's dates

A row may use every license that has its episode, or only the one that it names. A moment is allowed
if it's in a streaming period under such a license. So one license can take over from another, but a
renewal needs an airing of its own. Any other moment gets the first of these reasons that fits:

| Reason | Of the licenses that the row may use |
|-|-|
| `window has closed` | One is within its dates, has streaming terms, and has a run of the episode that has started |
| `not aired yet` | One is within its dates and has streaming terms |
| `no streaming rights` | One is within its dates |
| `outside the license's dates` | There is one |
| `no license has this episode` | There is none. For a row that names one, it's `no license of that name has this episode` |

A breach is a longest stretch of one row with the same reason. They're sorted by `from`, and then by
line. Here a license whose last day is 9999-12-31 never ends.

To plan ahead, give `online` or `streaming` the option `--schedule SCHEDULE`. They then go by the
periods that there would be once it had aired. With `--schedule example/schedule.csv`, the showing on
27 June opens a window, and the third breach above is gone. A scheduled row that would be unlicensed
opens nothing, and only `check` reports it.

## Which license pays
A row that names no license goes to one that makes it free, or else spends a run of the one that ends
first. **The program doesn't search for the best choice.** So where licenses overlap, `no runs left`
may be cured by naming a license on an earlier row.

Say that A has one run on TV1 or TV2, and B, which ends later, has one on TV1. With no names, a showing
on TV1 in January spends A's run. One on TV2 in March is then unlicensed, though B keeps a run. Name B
in January:

    series,episode,channel,start,end,interrupted,license
    Jäätie,1,TV1,2027-01-04 21:00,2027-01-04 21:50,,B
    Jäätie,1,TV2,2027-03-01 21:00,2027-03-01 21:50,,

Now both are covered:

    row        start             channel  series  episode  counted as
    log.csv:2  2027-01-04 21:00  TV1      Jäätie  1        B run 1: new run
    log.csv:3  2027-03-01 21:00  TV2      Jäätie  1        A run 1: new run

Only naming A in March wouldn't help, as no run is held back for a later row. A simulcast that spends
runs of two licenses is cured in the same way, by naming the one that covers both channels.

A row that names a license is counted as if that were the only one with its episode. It's free there,
spends a run there or is unlicensed, even if another license has room, and its streaming window is that
license's. If no license with that id has the episode, the row is unlicensed, with the reason
`no license of that name has this episode`. A row that names nothing can still resume, join or repeat
a named row's airing for free. A row that names another license than the one that has a cut-off part
isn't that part's rest, though a later row may be.

## Limits that can cost a run or hide one
**In the files**
- **A misspelled `license` heading is silently ignored,** as any unknown column is. That goes for
  `licence`, and for `license` ending in a no-break space. The rows then name no license.
- **Spaces inside a name count.** A no-break space in place of a plain one makes another series, though
  the two look the same.
- **Lone `"` ditto marks in two notes can swallow a row.** In CSV, everything from one such mark to the
  next is a single cell, so the second row and any between them aren't counted.
- **Lengths aren't known.** Set `interrupted` to `yes` only where what follows is the rest of the
  program. If it starts again from the top, leave the mark off, and the new showing is counted by
  itself. With the mark, it would pass as the rest, for free.

**In choosing what pays**
- **The license that ends first pays even if it has no streaming terms.** The airing then opens no
  window, though another license would have given one. Naming the other license cures that.
- **A free repeat is always taken, so a longer repeat window can cause a breach.** A showing that would
  have begun a new run, with new repeats, uses up a repeat of the old run, and later showings may then
  need more runs than are left.
- **When channels start together, name the license on the one whose name comes first,** such as TV1
  before TV2. That row is counted first, so a name on the other alone doesn't decide who pays for it.
- **A transmission across a renewal's midnight is unlicensed,** since all of it has to be within one
  license's dates.

**In breaks and simulcasts**
- **A program that news moves to another channel isn't joined.** The second channel is counted as a
  showing of its own.
- **A delayed channel costs a run,** even under `one_run`, if it starts after the simulcast limit, while
  the first is still on with the paid airing. A channel is still on during a break from which it resumes,
  and until its last resumed part ends.
- **A simulcast has to start while the airing is still on, however generous the limit.** With a limit of
  60 minutes, a channel that's an hour behind is a simulcast of a 70-minute episode, but needs a run or a
  repeat for a 50-minute one.
- **A short row inside a break can be a simulcast.** Under `one_run` it is one if it starts within the
  simulcast limit of the rest, even if it's over before the rest starts.
- **Where two licenses wait for one rest, both count as on until it starts.** That happens when each has a
  cut-off part on the same channel, and the next row there names neither. It can cost a run that would
  otherwise be a free repeat. Naming the rest's license cures it.

## Speed
A log of 224,000 rows for 20,000 episodes takes one or two seconds and up to 460 MB. With a listing of
64,000 rows, `online` takes less time than `check`, or with `--schedule` about a third more.

The time for one episode grows with the square of its runs: 5,000 take half a second, and 30,000 take 20
seconds. **It grows with the episode's channels and repeats too,** so thousands of runs on many channels
at once, or with many free repeats each, take much longer.

## The library
The folder src/ is a package that another project can add. With this project in a folder called runs,
these steps make a new one beside it:

    stet new caller tool empty
    cd caller
    stet add ../runs/src desk/ledgers

To take a newer version, repeat the last step. `import desk/ledgers` then gives you the module `ledgers`,
and the others are below it, as in `import desk/ledgers/schedules`.

The modules in src/, apart from main.stet, use no files and no clock. Start from `ledgers.fold`, and
pass its result to `entries.list` or its accounts to `streaming.periods`. `schedules.check` tests a
schedule. `listings.check` tests a listing against a ledger, which may be the one that
`schedules.check` returns. Licenses, transmissions and a listing's rows are plain records, which you
can build or read from text, the last by `log_files.parse_listing`.
A transmission names its license in the field `license`, which is none by default. The hours
for taking an episode down are `take_down_hours` in `licenses.Streaming`. A moment in a record that you
build keeps its fraction of a second.

```stet
import desk/ledgers
import desk/ledgers/contract_files
import desk/ledgers/log_files

fn print_runs_left(contracts_json: Str, log_csv: Str) {
  licenses = contract_files.parse(contracts_json)
  aired = log_files.parse(log_csv, :log, "log")
  for account in ledgers.fold(licenses, aired).all_accounts() {
    Console.print("{account.episode.series} {account.episode.name}: {account.runs_left()}")
  }
}
```

To try it, put that and this in the new project's src/main.stet. `stet run` then prints `Jäätie 1: 1`.

```stet
fn main() {
  contracts_json = `[{"id": "A", "series": "Jäätie", "episodes": [1], "channels": ["TV1"], `
    + `"runs": 2, "first_day": "2027-01-01", "last_day": "2027-12-31"}]`
  log_csv = "series,episode,channel,start,end,interrupted\n"
    + "Jäätie,1,TV1,2027-01-04 21:00,2027-01-04 21:50,\n"
  print_runs_left(contracts_json, log_csv)
}
```

## What's proved
The proofs hold for any licenses, transmissions and listings. They start after the files are read, and
stop before the reports are printed. They don't cover which spellings are the same name, or the
moments at which a license starts and ends and a window's days run out. They say nothing of a call that
panics or runs out of memory. Of reading, all that's proved is that the function which reads a time returns
a whole second.

**Counting runs**
- Once it's been read, input is refused exactly when it has a double entry: a license that has an episode
  twice, or a channel that has an episode twice at once.
- Every transmission is in exactly one run or is listed as unlicensed, and none is made up. The list
  behind `log` has each of them once, and agrees on which are unlicensed.
- Runs are counted once for each episode of each license, by that license's terms. No episode uses more
  runs than its license bought. Everything in those runs is that episode, within the dates and on a
  licensed channel.
- A transmission that names a license is in no run of another, so it uses no other's repeat and opens
  no other's streaming. For such a transmission, the rules below look only at the license that it names.
- A run has no more free repeats than the contract gives. Each starts within the repeat window of the
  paid airing, so a repeat never opens a repeat window of its own.
- Nothing is a run's free repeat if it starts before that run's first channel has ended its last part of
  the paid airing, however many breaks that has.
- A transmission is judged by those counted before it. It's free if some license makes it free.
  Otherwise it spends a run if a license that covers it has one left, and is unlicensed if none has.
- When all is counted, no license has room for anything that's unlicensed. No run was spent on a
  transmission that an earlier run could still take for free.

The count isn't always the smallest possible, as "Which license pays" explains.

**Breaks and simulcasts**
- A transmission is joined to an airing only if it resumes a cut-off part in time, or is a simulcast
  under `one_run`. A simulcast is a new channel that goes out along with the airing's start, or with the
  rest of a cut-off part. Whatever can be joined is, and uses neither a run nor a repeat.
- The rest of a cut-off part is the episode's next row on that channel that names no other license. A
  later row is taken for the rest too only if those before it came in time, but weren't counted under the
  part's license.
- Under `per_channel`, an airing never has two channels. Another channel is never in a run if it starts
  before that run's first row has ended. Nor is it that run's free repeat if it goes out along with the
  rest of the paid airing.

To *go out along with* a part, a channel has to start within `simulcast_within_minutes` of it, which for a
rest may be before it. One of the airing's channels also has to be on at that moment, though that alone
isn't enough. In these rules, a channel is on during a break if the rest comes in time and within the
dates. Where two licenses wait for the same rest, that goes for both.

**Streaming**
- Streaming is open exactly during the windows of the airings that `opened_by` names, each followed by
  its contract's take-down hours, up to the license's end and never past it.
- It's never open before the episode has aired under that license, and take-down hours never make a
  period open earlier.
- Periods of one episode and license never overlap or touch.

**Schedules**
- A schedule's breaches are exactly the transmissions that would be unlicensed once it had aired, and
  weren't before. If it has none, each of its transmissions is in a run.
- A schedule is counted just as if its rows were added to the end of the log, so a listing gets the same
  answer either way.

**Listings**
- Each moment of a listing's row is either in a streaming period that the row may use, or in exactly
  one of its breaches, and never both. No breach reaches outside its row.
- A breach's reason is the first that fits, and the breach covers the whole stretch of its row that has
  that reason. Breaches are in the order that they start.
- Nothing passes as online unless the episode has begun to air under a license that the row may use,
  and that license hasn't ended.

## What's only tested
Nothing in this section is proved.

**A slow model** in src/model/ is compared with the library on generated contracts, logs, schedules and
listings. They come as records and as files, with and without named licenses, and many are around a clock
change. The comparisons test these things:
- The right license and run pay for each transmission, and `log`'s list has the right role and run number.
- An unlicensed row gets the right reason, and unused runs lapse on the right day.
- Each clause of a contract is read, and take-down hours change no count.
- A license starts and ends at the right moment, and so do a window's days. No days give no window. The
  model has its own Finnish clock, which the calendar is compared with for every hour of 2027.
- A schedule that passed is still licensed when its rows are anywhere in the log's file, and a listing gets
  the same answer with those rows elsewhere than at its end.
- A listing's breaches that start together are in the order of their rows.

**Generated files and logs whose answer is known** test these:
- One showing on several channels costs what the contract says, however the program is split and the
  channels are named. A channel joins a resumed part whichever licenses the other parts name.
- A second channel costs what it should, whenever it starts during or after a program in up to five parts.
- Showings that were booked under overlapping licenses are each paid for and streamed under the one named.
- Each separator gives the same answer, even with awkward notes and headings.
- Fractions of a second are dropped, and a listing that copies the periods which `streaming` prints has no
  breaches.

**Examples** test the rest. For input, they cover refusing bad files, what a refusal says, matching names,
other years, huge numbers of days or hours, and that 9999-12-31 is the last day which means no end. For the
command, they cover the printed reports, the exit codes 0, 1 and 2, `--schedule`, options that are given
twice and the default for `--today`. The scripts in test/ run a large catalog, run the commands on this
page, and follow its steps for the library from a new project.

## What's checked at run time
The program checks that each period, listing's row and breach ends after it starts, and that each contract
has episodes, channels and its days in order.
