# upnext

upnext is for an office whose scheduled scripts nobody has documented. It watches a folder on Linux,
learns which files usually update after which, and warns you when an expected update doesn't come. It
never reads what's in a file.

## Try it
Build it with `stet release -o out/upnext`. The folder example/ holds a made-up record of eight days,
so you can see the results at once. Run these from the top of the project:

    $ TZ=UTC out/upnext map --state example
    Likely flows:
    SOURCE             TARGET      USUALLY  LATE AFTER  FOR  AGAINST  BLIND  WAITING
    enroll_{date}.csv  census.pdf      10m         15m    6        1      1        0

    Discounted (may only share a schedule): 1, listed by --all

    $ TZ=UTC out/upnext check --state example
    OVERDUE since 2026-03-09 10:19:00: census.pdf
      It usually updates 10m after enroll_{date}.csv, which updated at 2026-03-09 10:04:00.
      Cases: 6 supporting, 1 contradicting, 1 blind, 0 waiting.
    The watcher has been blind since 2026-03-14 00:00:00.

The map says that census.pdf followed six of the daily extracts, by about ten minutes. On one day the
watcher was stopped, which counts neither way. On the last day the report didn't come, so it's overdue.

## Watching your own folder
With out/ on your PATH, leave this running, as a service or in a terminal:

    upnext watch office

It records the updates below `office`, and prints each warning once. It needs at least five cases over
three days to learn a flow. `upnext watch --help` lists its options. Everything is kept as JSON in
`.upnext`, or in the folder that you give each command by `--state`. The other commands work while it runs:

    upnext map                                       # the likely flows; --all adds discounted pairs
    upnext map --dot                                 # the same, for Graphviz to draw
    upnext check                                     # what's overdue now
    upnext status                                    # the series, and when the watcher was blind
    upnext explain enroll_2027-01-08.csv census.pdf  # every case behind the counts

You can name a series as the map does, or by any of its files, relative to the watched folder.

`check` exits with 1 if something is overdue, or else with 3 if the watcher has stopped. It ends with
`Blind to PATH.` for each path that still hides a series, which doesn't change its exit code. Every
command exits with 2 for an error.

## Correcting the map
There are three ways to tell upnext what you know, and a running watcher heeds them all.

    upnext reject enroll_2027-01-08.csv census.pdf
    upnext confirm enroll_2027-01-08.csv weekly.pdf --within 7d
    upnext rename census.pdf census_report.pdf

**Reject a connection that isn't real.** It never comes back, and you can't withdraw the rejection.

**Confirm a flow that you know is real.** Scripts that run by cron look like any two jobs on one schedule,
so their flows don't reach the map otherwise. A confirmed flow is listed first, whatever its counts, and
its warning never lapses. `--within` gives the target longer than its learned delay, as a weekly report
needs if its extract is daily. Give it the time from the source's first save to the report, with some to
spare. Confirming again replaces `--within` or drops it, and `unconfirm` withdraws the confirmation.

**Rename a series when its script starts to use a new name.** Otherwise the old name is called overdue, and
the new one has no history. The two become one series under the new name, which keeps the rejections and
confirmations of both. You can't withdraw a rename, so check both names in `status` first.

## How it decides
A file has **updated** once it has been written and closed, or renamed into place, and then left alone
for 30 seconds (`--settle`), with no program holding it open for writing. Files whose names differ only
in a date are one **series**.

Each update of a source is one **case**. It supports a connection if the target followed in time, and
contradicts it if that time went by. The time allowed (LATE AFTER) is learned from the delays so far.

A pair is a **likely flow** if its target follows four times in five, and has moved with the source when
that came at unusual times. An outage, which is a run of misses with no update of the target between
them, weighs as one miss against an established flow. A pair is **discounted** if it only ever runs like
clockwork, or is a shortcut past a step in a chain. A pair that runs like clockwork may still warn, and
says that the two may only share a schedule. A broken chain gets one warning, for its first missing step
that's in view.

The watcher is **blind** while it's stopped or suspended, and when Linux drops events or the clock jumps.
It's also blind to paths that you `--ignore`, that it can't read or that have become links. Blind time
counts neither for a connection nor against it. NOTES.md has the finer rules.

### What counts as a date
These forms count, in the names of both files and folders. A separator is `-`, `_`, `.` or a space, and a
month's name is in English, in full or as three letters, in any case. A four-digit year is from 1990 to
2099, and a two-digit year is from 20 to 39.

| Kind | Examples |
|-|-|
| A day, in separated numbers | `2027-01-08`, `1-8-2027`, `28.01.2027`, `27-01-08`, `01-08-27`, `28.01.27` |
| A day, in digits alone | `20270108`, `01082027`, `28012027`, `270108`, `010827`, `280127` |
| A day, with the month's name | `08JAN2027`, `Jan 8 2027`, `2027-Jan-08`, `08JAN27`, `Jan 8 27`, `27-Jan-08` |
| The same, with a comma | `January 8, 2027`, `Jan 8, 27`, `8 January, 2027` |
| Any of those, with a time | `270108_0215`, `20270108021530`, `2027-01-08T02:15:30` |
| A day, spread over folders | `2027/01/08`, `2027/Jan/08`, `27/01/08`, `27/Jan/08`, `aid_2027/01/08_enroll.csv` |
| A month or a week | `2027-01`, `202701`, `Jan2027`, `2027_January`, `2027/01`, `2027-W05` |
| A term or a quarter | `Fall2026`, `2027_spring`, `2027Q1`, `2026/Fall`, `CensusFall2026.pdf` |
| A year or an academic year | `2027`, `2026-27` (but `plan_2026-45` is `plan_{date}-45`) |
| Seconds since 1970 | `1799373600` |

## Limits
**The map can be wrong, since it goes by times alone.**
- Unrelated jobs can look like a flow if their calendar has three or more times of day, or if they share
  a random start, as anacron's daily jobs do.
- A source that's saved well before its last save has no likely flow, since each early save is a miss.
  Confirm the flow, with `--within`.
- An outage in a flow's first few days counts in full, so it can silence that flow for months.
- A weekday report from a daily extract is called overdue at the weekend. If watching began on a Thursday
  or a Friday, it may not become a flow at all.

**A warning can be missing, or end too soon.**
- One report doesn't warn of another just because their extract is blind. A real chain can look like that
  while its first step is blind, and confirming the step between the two brings the warning back.
- A shortcut can't warn for a blind step if it has been rejected, or isn't reliable enough for `map --all`.
- The warning for a broken cron job goes away after a week, unless you've confirmed its flow.
- A confirmed flow doesn't warn if the journal no longer shows its target following.
- Moving the old report away and back ends a true warning. So does a `touch` or a `chmod` while the
  watcher is stopped, even of the file that the report was before a rename.

**A warning can be false.**
- Moving one nightly job to a later time can make the jobs that used to follow it overdue for some weeks.
- A report that's written in time, but not closed by its deadline, is late.
- A confirmed flow's report is overdue until its next refresh if the last one left no trace, because it
  was on a damaged line or was collected while the watcher was stopped.
- A hidden path for one year stops counting as blind once the series has updated in a later year. So after
  one stray file for next year, a refresh in this year's hidden folder can count as a miss.
- Nothing behind a link is watched. If the report is itself a link, or is behind one with a date in its
  path, a write through that link is missed and the report can be called overdue.

**A rename can have side effects, and it doesn't mention them.**
- The series is blind while any of its names is hidden. So don't `--ignore` the old file, and don't leave
  a link in place of its old folder, or the report is silenced.
- A later year under one name ends the blindness of another. Once `census_2027-01-08.pdf` is joined to
  `2026-27/census.pdf`, the refreshes that a hidden `2026-27` kept out of sight become misses.
- A rejection under either name ends a confirmed flow under the other, for good.

**A name doesn't always show its date.**
- Only the forms above are dates, so `Jan27`, `FA26`, `FY27` and `27/01` aren't. A code such as `110121` is
  taken for one, and `cohort_2019` and `cohort_2020` are one series.
- Only the year is a date in `shortfall2026.csv`, `ENROLLMAR2026.csv` and `SalesQ1_2026.csv`.
- Overlapping dates can split a script's files into two series, and one may then be called overdue. For
  example, the time in `r_01-08-27_2015.csv` is taken for a year. NOTES.md lists such cases.
- Names that aren't UTF-8 can look alike on the map, and `--dot` draws those as one. You have to name such
  a series by a file's own bytes.

**Linux doesn't tell the watcher everything.**
- Writes from other machines are only found afterward, as blind time, so run it on the file server.
- Linux only says whether a file is open to root or the file's owner, on a local disk. For other files, a
  `touch` or a second program's close can split a slow save in two.
- For the instant of that question, another program's `O_NONBLOCK` open of the file for writing fails. The
  watcher only asks about a file that has been left alone, or when it stops or loses sight. A script can
  still fail if it comes back to a file just then, and opens it as `truncate` does.

**The state folder needs some care.**
- It holds one tree, so flows between trees aren't found. If the watched folder is a link that you change,
  the running watcher mixes the two trees, and then refuses to start again.
- Some damage isn't noticed. If the journal loses an update's whole line, the report can be called overdue.
  An update with a wrong digit is believed, even if that ends an old year's blindness. A wrong letter in
  a saved name can undo a rename or a rejection.
- Older releases wrote no spare copies of their records, so damage to those can turn blind time into misses.
- Check `status` after an upgrade that finds more dates. If two series that are now one had been renamed
  to different ones, those are joined too.

**Large offices take time and memory.**
- A year of 200 daily series in short chains takes a few seconds to map. That grows with the square of the
  series, so 1,000 take about a minute. Files that were only saved a few times add little.
- A year of 200 reports that share one extract took about 25 seconds to map, and 1,000 took over 15
  minutes. The watcher's warnings wait for the same map.
- Watching 200,000 files takes about 85 MB. Memory grows with the series times the restarts, so with
  200,000 series and a year of daily restarts, `check` took 1.8 GB. The watcher needs as much.

## What's proved, and what's tested
The following is proved for any journal. It goes by what the journal records, so a refresh that it never
got, or has lost, can still be called a miss. The numbers are those of the rules in NOTES.md.
- **The counts are exact (1).** A series has just the updates in the journal, apart from any that are dated
  in the future, and those less than `--settle` apart count as one. Each update of a source is a case,
  starting with the last one before the target's first.
- **Blind time counts neither way (2).** That holds if either series was blind between the source's update
  and the follow-up, or the deadline if none came in time. A series is blind at just the times that the
  journal calls for, and the paths behind `Blind to PATH.` are found exactly. Reading a path's year, how far
  blindness reaches around a damaged line, and that the spare copies keep blind time blind are only tested.
- **A rejected pair is never on the map or behind a warning (3),** even if it was confirmed, has been
  renamed, or was saved under an older release's names. Rejecting one pair drops no other.
- **The learned delay (4)** is the 90th percentile of the delays seen in full view, plus half as much again,
  or plus `--settle` if that's more. Each is measured from the source's last update before the follow-up.
- **No warning is unfair (4).** The source has updated, that delay has gone by in full view, and the target
  hasn't changed since. For a confirmed flow, both series have been in view for that long in total, or for
  `--within` if it's longer.
- **A likely flow has the evidence for it (5, 9).** It has five supporting cases, and four for each miss,
  with outages weighed as NOTES.md says. At unusual times, its target moved with the source on three days at
  three different times of day, and more than twice as often as it didn't. A source that keeps to one or two
  times of day, within twice `--settle` (up to 30 minutes), starts no likely flow.
- **A confirmed flow is on the map (10, 11),** if its target has been seen to follow, it isn't rejected and
  its ends are still two series. It has the longest `--within` under any of its names. Every other pair has
  the counts and verdict that it would with nothing confirmed. Confirming or unconfirming a pair replaces
  what was saved under any of its names, and changes no other.
- **A renamed series has the updates of all its names, and none twice (12).** A rename changes no other
  series' name, and the rules above hold for the two as one series.
- **An upgrade keeps confirmations and renames.** A flow that an older release confirmed between two files
  is confirmed between their series today, with no less time, unless it's rejected or they're now one
  series. Files that it had joined are still one series. The two rules above go by what's carried over, and
  that nothing more is confirmed or joined is only tested.
- **No flow is left out.** Each pair that has the evidence and isn't rejected is on the map, and so is one
  that lacks only the unusual times, as discounted. A flow is called a shortcut only if its target has
  another source and there's a flow between the two. The target always keeps a likely or confirmed source.
- **No miss is left out.** If a likely or confirmed flow could fairly warn, its target has exactly one
  warning, which is due no later. The same goes for a pair that runs like clockwork, on the terms in NOTES.md.
- **No blind step hides a miss (13).** If a shortcut on the map could fairly warn, and a step that it passes
  was blind during the wait, then its target or a step on the way has a warning. A shortcut warns only if
  such a step has been blind since its source updated.

Some of that rests on judgments that are only tested: which times are unusual, whether a delay is steady,
which of two flows is the shortcut, and which steps it passes. So it isn't proved that every real flow is
called likely, that every likely flow is real, or that a broken chain has only one warning.

The following is proved of the watcher.
- **One save is one update (6).** For any events in any order, a file becomes an update only if, since its
  last write, it was closed or renamed into place, `--settle` went by, and Linux was asked and didn't say
  that it's open. It can't be another update until it's written or arrives again. A watcher that stops or
  loses sight cuts the wait short.
- **It doesn't change what it watches (7).** Only the code that keeps the state folder can change a file.
  At run time, the program is also refused any write outside that folder and `.upnext`.
- **It keeps out of a busy script's way (14).** Until it stops or loses sight, it asks Linux about a file
  only straight after checking that the file has been left alone. That check itself is only tested.

Everything else is only tested, including:
- recognizing dates (8), and so which series a file is in, what it used to be called and which folders may
  hold it, and guessing an older name's series when the journal has lost its files
- turning Linux's reports and answers into events, getting each finished save into the journal at the
  right time and in order, and noticing blindness
- reading the journal's files into lines, and saving through kills, power cuts and failing disks
- finding the series that you name, what the commands print or refuse, and their exit codes
- printing each warning once, as staff's rulings change

`stet prove` checks the claims, and `stet test --scripts` runs the tests. src/scenarios/ has a file of tests
for each topic, which run the whole program on a simulated machine. The scripts in test/ run it on the real
kernel, on a made-up year whose flows are known, and on the example above. Those in slow/ are run by hand.
