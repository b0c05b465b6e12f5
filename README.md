# upnext

upnext watches a folder on Linux, learns which files usually update after which, and warns when an
expected update doesn't come. It's for scheduled scripts that nobody has documented. It never reads
what's in a file.

## Running it
`stet release -o out/upnext` builds it. With out/ on your PATH, leave this running, as a service or
in a terminal:

    upnext watch office

It records the updates below `office`, and prints each warning once. A flow takes at least five
cases over three days to learn. The other commands work while it runs:

    upnext map                                       # the likely flows; --all adds discounted pairs
    upnext map --dot                                 # the same, for Graphviz to draw
    upnext check                                     # what's overdue now
    upnext status                                    # the series, and when the watcher was blind
    upnext explain enroll_2027-01-08.csv census.pdf  # every case behind the counts
    upnext reject enroll_2027-01-08.csv census.pdf   # rule a connection out for good
    upnext confirm enroll_2027-01-08.csv weekly.pdf  # say that a flow is real; unconfirm withdraws it
    upnext rename census.pdf census_report.pdf       # say for good that two names are one series

Name a series as the map does, or by any of its files, relative to the watched folder. Everything is
kept as JSON in `.upnext`, or in the folder that you give each command by `--state`.
`upnext watch --help` lists the other options. After a week, `map` and `check` might print:

    Likely flows:
    SOURCE             TARGET      USUALLY  LATE AFTER  FOR  AGAINST  BLIND  WAITING
    enroll_{date}.csv  census.pdf      10m         15m    6        1      1        0

    OVERDUE since 2027-03-01 07:15:00: census.pdf
      It usually updates 10m after enroll_{date}.csv, which updated at 2027-03-01 07:00:00.
      Cases: 6 supporting, 1 contradicting, 1 blind, 0 waiting.

`check` exits with 1 if something is overdue, or else with 3 if the watcher has stopped. Every
command exits with 2 for an error. If a path still blinded a recorded series when last watched,
`check` ends with `Blind to PATH.`, one line for each. That doesn't change its exit code.

## Confirming a flow
Scripts that run by cron look like any two jobs on one schedule, so their flows don't reach the map. If
you've read a script and know what it feeds, confirm it. The target has to have been seen to follow the
source once, and the pair can't have been rejected.

`--within` gives the target longer than its learned delay. It's the remedy for a source that's saved
several times before one run, whose earlier saves would otherwise be misses. Give it the time from the
first save to the report, with some to spare. For a weekly report that's made from a daily extract:

    upnext confirm enroll_2027-01-08.csv weekly.pdf --within 7d

Confirming again replaces `--within`, or drops it. `unconfirm` withdraws a confirmation, and `reject`
ends it for good. A running watcher heeds all three.
- **It's first on the map,** under `Confirmed flows:`, whatever its counts, and `--dot` draws it in bold.
  Its cases are judged by the longer of the two times. Other pairs keep their counts and verdicts.
- **Its warning never lapses, and blind time only postpones it.** It's due once both series have been
  in view for LATE AFTER in total, since the first case that the target hasn't changed after. Pairs that
  may only share a schedule no longer warn of that target, except as a shortcut past a blind step.
- **There are two limits.** If the journal no longer shows the target following, the flow is listed with
  `-` for each number, and doesn't warn. And a refresh in blind time has to be found afterward to end
  the wait, so a report can be called overdue if its last refresh was on a damaged line, or was
  collected while the watcher was stopped.

## Renaming a series
When a script starts writing under a new name, the old one is called overdue, and the new one has no
history. Once the new name has updated, say that they're the same:

    upnext rename census.pdf census_report.pdf

**A rename can't be withdrawn,** so check both names in `status` first. It works for sources as well as
reports, and a running watcher heeds it.
- **They're one series from then on,** shown under the new name, with the updates of both, past and
  future. Its cases are counted from all of them. An earlier name, or any of its files, still names it in
  every command, and goes with it if it's renamed again.
- **A path that hides any of its names blinds it,** so don't `--ignore` the old file. But an update from
  a later year, under any name, ends that: once `census_2027-01-08.pdf` is joined to `2026-27/census.pdf`,
  a refresh that goes unseen because `2026-27` is out of sight counts as a miss.
- **Rejections and confirmations go with it.** A connection that was rejected under either name is
  rejected for both, even if it was confirmed under the other. If two confirmations become one, it has
  the longer `--within`.
- **It's refused** if either name hasn't been seen to update, or both already name the same series. It's
  also refused between the two ends of a confirmed flow, until you unconfirm or reject that.

## How it decides
- **An update** is a file that was written and closed, or renamed into place, and then left alone for
  30 seconds (`--settle`), and that no program still has open for writing. Linux only says that to
  root or the file's owner, on a local disk. For other files, a `touch` or a second program's close
  can split a slow save in two. Files whose names differ only in a date are one **series**.
- **Asking Linux has a small risk.** For an instant, another program's `O_NONBLOCK` open of that file for
  writing fails with "Resource temporarily unavailable". So the watcher only asks about a file that has
  been left alone for `--settle`, and about those that haven't settled when it stops or loses sight. A
  script can still fail if it comes back to a file just then, and opens it as `truncate` does.
- **Each update of a source is one case.** It supports a connection if the target followed in time,
  and contradicts it if that time went by. It's neither if the watcher was blind meanwhile, or is
  still waiting.
- **The learned delay** (LATE AFTER, unless `--within` is longer) is the 90th percentile of the delays
  seen, plus half as much again, or plus `--settle` if that's more.
- **A likely flow** has five supporting cases, holds four times in five, and isn't explained by a
  schedule: on three days, at three different times of day, the source came at an unusual time and the
  target moved with it. Where several supporting cases share one follow-up, all count under FOR, but
  only the last is judged for that. Pairs that only ever run like clockwork are discounted, and so are
  shortcuts past a step in a chain. A calendar with three or more times can still look like a flow.
- **A broken chain** gets one warning, for its first missing step that's in view. If a step was blind
  during the wait, a shortcut past it warns as a likely flow does, by its own delay and counts. It can't
  if it has been rejected, or doesn't itself follow reliably enough to be listed by `map --all`.
- **Times of day count as the same** within a leeway of twice the delay's spread, up to 30 minutes. The
  spread is from its 10th percentile to its 90th, plus `--settle`.
- **An outage** is all of a pair's misses with no update of the target between them. It weighs as one
  miss in every test if the pair was holding when it began, with five follow-ups so far and four for each
  earlier miss, weighed in the same way. For that, supporting cases that share one follow-up count as one.
  Any other outage counts in full. AGAINST and `explain` show every miss.
- **The watcher is blind** while it's stopped or suspended, when Linux drops events or the clock
  jumps, and to folders that it can't read or that have become links. Each minute it also lists the
  tree, to find changes that inotify didn't report. Those include all writes from other machines, so
  run it on the file server.
- **A path that's out of sight** blinds each series that could have a file there. It stops just after
  the series' first recorded update with a later year in its path, so `--ignore 2019` doesn't hide
  `2027/census.pdf`. That compares the first date in each path, and only if both have four-digit years.
  Otherwise it goes on blinding, as `--ignore 26-12-31` does for good, and `--ignore 2027/01` for all of
  2027.
- **A damaged line** that can't be read makes the time between the updates on each side of it blind.
  Every record but an update is written three times, so blind time stays blind if any one line is cut,
  lost or changed. There are two limits. What an older release recorded has just one line, even in a
  journal that has grown since, so damage there can turn a blind period into misses. And an update
  with a wrong digit is believed, even if that ends an old year's blindness early.

A year of 200 daily series takes 2 seconds to map. That grows with the square of the series, so 1,000
take about a minute. Files that were only saved a few times add little. Watching 200,000 files takes
about 85 MB, and several times that if the journal has a series for each.

## What counts as a date
These count, in the names of both files and folders. A separator is `-`, `_`, `.` or a space, and a
month's name is in English, in full or as three letters, in any case.

| Kind | Examples |
|-|-|
| A day, in separated numbers | `2027-01-08`, `1-8-2027`, `28.01.2027`, `27-01-08`, `01-08-27`, `28.01.27` |
| A day, in digits alone | `20270108`, `01082027`, `28012027`, `270108`, `010827`, `280127` |
| A day, with the month's name | `08JAN2027`, `Jan 8 2027`, `2027-Jan-08`, `08JAN27`, `Jan 8 27`, `27-Jan-08` |
| The same, with a comma | `January 8, 2027`, `Jan 8, 27`, `8 January, 2027` |
| Any of those, with a time | `270108_0215`, `20270108021530`, `2027-01-08T02:15:30` |
| A day, spread over folders | `2027/01/08`, `2027/Jan/08`, `27/01/08`, `27/Jan/08` |
| A month or a week | `2027-01`, `202701`, `Jan2027`, `2027_January`, `2027/01`, `2027-W05` |
| A term or a quarter | `Fall2026`, `2027_spring`, `2027Q1`, `2026/Fall` |
| A year or an academic year | `2027`, `2026-27` (but `plan_2026-45` is `plan_{date}-45`) |
| Seconds since 1970 | `1799373600` |

A four-digit year is from 1990 to 2099. A two-digit year is from 20 to 39, and three separated numbers
with one need the same separator both times. Where two readings overlap, a whole day with a four-digit
year wins, and otherwise the one that starts first. That can split a script's files: the time in
`r_01-08-27_2015.csv` is taken for a year. NOTES.md lists such cases.

A capital after a small letter starts a new word, so a month's or a term's name can begin or end there:
`CensusFall2026.pdf` is `Census{date}.pdf`, and `2026SpringFees.pdf` is `{date}Fees.pdf`. A day that's
spread over folders may have other text before or after it, as in `aid_2027/01/08_enroll.csv`.

There are four limits:
- A name can't begin or end anywhere else in a word, so only the year is a date in `shortfall2026.csv`
  and `ENROLLMAR2026.csv`. A quarter has no name, so the same goes for `SalesQ1_2026.csv`.
- Text around a day's folders takes a four-digit year and a whole day, so the `08` stays in
  `27/01/08_enroll.csv`, and the `01` in `aid_2027/01.csv`. Nor is a day read across folders if its last
  part holds a whole day itself, as in `2026/03/02-03-2026.txt` or `2026/03/02_from_2026-03-01.txt`.
- Nothing else is a date. `Jan27`, `FA26` and `FY27` stay as they are.
- A name can't always settle it, so a code such as `110121` is taken for a date.

Recorded updates count toward the series that their files belong to today. So do rejections,
confirmations and renames that were saved under an older name, such as `EnrollFeb{date}.csv`. Check `status`
after an upgrade: if two series that are now one had been renamed to different ones, those are joined too.

## What's proved, and what's tested
These are proved for any journal. They go by what it records, so a refresh that it never got, or has lost,
can still be called a miss. The numbers are those of the rules in NOTES.md.
- **Exact counts (1).** A series' updates are just those in the journal, apart from any that are dated in
  the future. Those less than `--settle` apart count as one. Each update of a source is a case, starting
  with the last one before the target's first. Every connection has the exact numbers of its supporting
  and contradicting cases.
- **Blind time (2).** A case is neither for nor against if either series was blind between the source's
  update and the follow-up, or the deadline if none came in time. A series is blind at just these times:
  - when nobody was watching, or the clock was set back and the time was watched twice
  - when it changed unseen
  - around a damaged line
  - when a path that could hold it was out of sight, until its first update from a later year

  The paths behind `Blind to PATH.` are found exactly. Reading a path's year, how far the blindness around
  a damaged line reaches, and that the copies keep blind time blind, are only tested.
- **Rejections (3).** No pair in rejected.json is on the map or behind a warning, even if it was confirmed,
  has been renamed, or was saved under an older release's names. Rejecting a pair adds it, and drops no
  other. If the journal has lost the files, an older name's series is guessed, which is only tested.
- **The delay (4)** is the 90th percentile of the delays seen in full view, plus half as much again, or
  plus `--settle` if that's more. Each is measured from the source's last update before the follow-up. A
  percentile that falls between two delays is the shorter.
- **No unfair warning (4).** A warning is given only if the journal shows that the source updated, that
  this delay then went by in full view, and no change to the target since. For a confirmed flow, both
  series have to have been in view for that long in total, or for `--within` if it's longer.
- **Confirmed flows (10, 11).** A confirmed pair is on the map, under its current names, if its target has
  been seen to follow, it isn't rejected and its ends are still two series. Its counts are exact for its
  learned delay, or for the longest `--within` under any of its names if that's longer. Every other pair
  has the counts and verdict that it would with nothing confirmed. Confirming or unconfirming a pair
  replaces what was saved under any of its names, and changes no other. Listing a flow that the journal no
  longer shows, and what `confirm` refuses, are only tested.
- **Renames (12).** A rename takes all of one series' names to the other's current name, and changes no
  others. The series then has the recorded updates of all its names, and none twice. The other rules here
  hold for it as one series, so a later year under one name ends an old year's blindness under another.
  What `rename` refuses, such as the two ends of a confirmed flow, is only tested. So is that nothing
  changes when nothing is renamed (13).
- **Older names.** If the release before this one confirmed a flow between two files, it's confirmed
  between their series today, with no less time, unless it's rejected or they're now one series. If it
  renamed one file's series to another's, they're still one. That nothing more is confirmed or joined is
  only tested, and so is the guess for files that the journal has lost. The two rules above go by the
  confirmations and renames as they're carried over.
- **Outages (9).** An outage that began while the pair was holding weighs as one miss, and as at most one
  at unusual times. Any other counts in full. Misses since the target last changed aren't weighed yet.
- **Likely flows (5)** have five supporting cases, and four for each miss, with outages weighed that way.
  So one can still show more cases against it than for it. At unusual times, its target moved with the
  source on three days at three different times of day, and more than twice as often as it didn't. A
  source that always updates at one or two times of day starts no likely flow, if neither time varies by
  more than a minute (twice `--settle`, up to 30 minutes).
- **No flow is left out.** Each pair that meets those tests and isn't rejected is on the map, though it
  may be discounted as a shortcut. A pair that fails only the test of unusual times is there as
  discounted, unless it's confirmed. A flow is called a shortcut only if its target has another source,
  and there's a flow between the two sources. The target always keeps a likely or confirmed source.
- **No miss is left out.** If a likely or confirmed flow meets the terms under "No unfair warning", however
  long ago, its target has exactly one warning, due no later than when they were first met. The same goes
  for a pair that may only share a schedule, on the terms in NOTES.md.
- **No blind step hides a miss (14).** If a shortcut on the map meets those terms, and a step that it
  passes was blind during the wait, then its target or a step on the way has a warning. A shortcut warns
  only if such a step has been blind since its source updated.

The last four rules rest on judgments that are only tested: which times are unusual, whether a delay is
steady, which of two flows is the shortcut, and which steps it passes. So it isn't proved that every real
flow is called likely, that every likely flow is real, or that a broken chain has only one warning.

These are proved of the watcher.
- **One update for a save (6).** For any events in any order, a file becomes an update only if, since
  its last write, it was closed or renamed into place, `--settle` went by, and Linux was asked and
  didn't say that it's open. It can't be another update until it's written or arrives again. A watcher
  that stops or loses sight cuts the wait short. Turning Linux's reports and answers into events, and
  that each finished save does reach the journal, are only tested.
- **It keeps out of a busy script's way (15).** Until it stops or loses sight, it asks Linux about a file
  only straight after checking that the file has been left alone. That check itself is only tested.
- **It doesn't change what it watches (7).** Only the code that keeps the state folder can change a
  file. At run time, the program is refused any write outside that folder and `.upnext`.

The rest is only tested:
- recognizing dates (8), and so which series a file is in, what it used to be called and which folders
  may hold it
- noticing blindness, and the time and order of each update
- reading the journal's files into lines, and saving through kills, power cuts and failing disks
- finding the series that you name, what the commands print, and their exit codes
- printing each warning once, as staff's rulings change

test/run.sh, test/saves.py, test/busy.py and test/cluttered.py run the program against the real kernel,
and test/large.py on a made-up year whose flows are known. slow/large_confirmed.py and
slow/large_renamed.py, which are run by hand, confirm those flows and rename their series.
