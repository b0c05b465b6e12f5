# Notes

## What must always hold
1. Every connection shows exactly how many cases support it and how many contradict it.
2. Time when the watcher was blind never counts for a connection or against it, even with one damaged
   line. README.md's limits on damage, links and years are the exceptions.
3. A connection that we've rejected never comes back, on the map or in a warning, even if its series
   has a new name, it was confirmed, or an earlier release saved the rejection.
4. Nobody is warned before the learned delay has been watched, or a longer `--within`, or about a report
   that has been refreshed. README.md's limits on lost refreshes, links and years are the exceptions.
5. Two jobs aren't called a flow just because they run on the same schedule, unless we confirm it.
   README.md has the limits, for a calendar with three or more times of day and for a random start.
6. A file that's still being written isn't an update, and one save is never several. There are two
   exceptions:
   - Linux only tells root or a file's owner whether it's still open. For another user, a `touch` or a
     second program's close, in a pause longer than `--settle`, splits a save in two.
   - A file that's closed by a second program, renamed or linked into place or found in a new folder,
     and then moved away while it's still open, counts under the name that it left.
7. The watcher never changes the files that it watches.
8. A script's files are one series on every day of the year, in any of the forms in README.md. The
   rule on overlaps below has the exceptions.
9. However long an outage lasts, it weighs as one miss against a flow that was holding.
10. A confirmed flow stays on the map, and its stale report is warned of, until we unconfirm or reject
    it. Blind time only postpones that warning. It can't warn while the journal doesn't show the target
    following.
11. Confirming one pair changes no other pair's counts or verdict.
12. A renamed series has every recorded update from each of its names, and none twice.
13. A blind step never leaves a broken chain without a warning, if the missing report and an earlier step
    are in view. That takes a shortcut between those two on the map, so rule 3 comes first.
14. The watcher doesn't make a script that's busy with a file fail. README.md has the limit, for a file
    that has been left alone, and for when the watcher stops or loses sight.

## Other rules
### Updates
- Hidden names are ignored, and so are those like `a~`, `~$a`, `a.tmp`, `a.part` and `a.lock`.
- Rewriting a file is an update, even with nothing, and so are `touch -m` and replacing a link, as by
  `ln -sf`. A plain `touch` or a `chmod` isn't. Those, or opening it for writing, put off recording its last
  save, and its series is blind until then.
- An update dates from the file's first close after its last write, or from its rename into place if that
  came later. If Linux never reports the close, it dates from the file's last change. Updates that count as
  one, under any of a series' names, date from the last.
- A file that's removed before it settles, or within half a second after, isn't an update. One that's moved
  away is, if its series is already known.
- When the watcher stops or loses sight, it records the closed files that haven't yet settled, and that time
  is blind. A file that's still open isn't an update unless it's written again.

### Dates
- Three separated numbers with a two-digit year need the same separator both times.
- A month's or a term's name can begin or end where a capital follows a small letter, as in
  `2026SpringFees.pdf`, but nowhere else in a word. A quarter can't.
- A day that's spread over folders may only have text around it if it's whole and has a four-digit year, so
  the `08` stays in `27/01/08_enroll.csv`, and the `01` in `aid_2027/01.csv`. No day is read across folders
  if its last part holds a whole day itself, as in `2026/03/02_from_2026-03-01.txt`.
- Where two readings overlap, a whole day with a four-digit year wins, and otherwise the one that starts
  first. That holds even where it splits a script's files, as it does in these cases:
  - A time from 20:00 to 20:59, as four digits after a separated date with a two-digit year, reads as
    a year. `r_01-08-27_2015` is `r_01-{date}`, just as `dept_21_01_08_2026` is `dept_21_{date}`.
  - A time of six digits that runs straight on from such a date can make a day with its last number.
    `34-06-17052000` is `34-06-{date}`.
  - A number just before a month's name may start a date. `dept_01_Jan_08_27` is `dept_01_{date}`, but
    `dept_01_Jan_28_27` is `dept_{date}_27`.
  - A second date straight after the first may read as its time of day. `2026-12-01_2026-12-31` is
    `{date}-31`.
  - A term before an academic year takes its first year. `CensusFall2026-27` is `Census{date}-27`.
  - A term's year may start a day. `Fall2026_08.01.2027` is `Fall{date}`, but `Fall2026_13.01.2027` is
    `{date}_{date}`.
  - In a dated folder, a day and a number that end a name may read as a month and a day. `2027/01/08_01`
    is all dates, but `2027/01/28_01` keeps its `_01`.

### Blind time
- Each minute (`--survey-every`) the watcher lists the tree, to find changes that Linux didn't report. Time
  counts as watched only once such a survey has checked it, so the last minute or so of a run is blind. So
  is any time that was watched twice, because the clock was set back.
- A change that's found by a survey, or after a blind period, blinds its series whatever its file's year. It
  ends a warning, but it isn't evidence of a flow, and doesn't end an outage or an old year's blindness.
  A survey misses one that keeps the file's size, if a `touch` or a `chmod` comes at about the same time.
- If a file was closed or renamed into place and a survey finds it still open, its series is blind from then
  until it's written again or closed. That's taken back if it's closed with no more writes.
- A path that's ignored, unreadable or held open blinds each series that could have a file there, and so
  does a link in place of a known series' folder, unless there's a date in the link's path.
- That blindness ends just after the series' first readable update with a later year in its path, so
  `--ignore 2019` doesn't hide `2027/census.pdf`. This compares the first date in each path, and only if both
  have four-digit years. `2026-27` counts as 2026, and seconds since 1970 have no year. So
  `--ignore 26-12-31` blinds for good, and `--ignore 2027/01` for all of 2027.
- A line of the journal that can't be read makes the time between the updates on each side of it blind.
  Every record but an update is written three times.
- `Blind to PATH.` is about the last moment that was watched, and covers each series that `status` lists.

### Flows
- Cases never expire. A percentile rounds down, so delays of 10, 10, 10, 10 and 40 minutes make a report late
  after 15.
- A pair was holding when an outage began if it had five follow-ups so far, and four for each earlier miss,
  weighed in the same way. Any other outage counts in full. One that weighs as one miss counts as one at
  unusual times too, if any of its misses was at one. AGAINST and `explain` show every miss, so a likely flow
  can show more cases against it than for it.
- Misses since the target last changed are counted, but don't cost a flow its place until the target changes
  again. So its warning lasts until then, or until staff reject it.
- Where several supporting cases share one follow-up, all count under FOR. Only the last counts toward
  holding, or is judged for an unusual time.
- Times of day count as the same within twice the delay's spread, up to 30 minutes. The spread is from its
  10th percentile to its 90th, plus `--settle`. So a source that's always saved four times within that
  leeway seems to keep to one time, and is discounted.
- If two reports follow one extract with equally steady delays, the later is taken to follow the earlier.
- Schedules are judged, and times are shown, in the machine's time zone.

### Warnings
- Each overdue target gets the earliest warning that's due, and a confirmed flow's if they tie.
- A pair that may only share a schedule gets its week of warning if it has held 95% of the time with a steady
  delay, the source ran at its usual time, and the target has no likely or confirmed source. A confirmed
  source counts even if the journal no longer shows the target following it.
- A confirmed flow's wait runs from the first case that the target hasn't changed after. Its warning is due
  even if the wait is completed just as a blind period begins.
- A chain is made of likely and confirmed flows. If a step was blind during the wait, any discounted pair
  that passes it warns as a likely flow does, by its own delay and counts, and that warning doesn't lapse. A
  step that comes late begins another such wait, in which the report has to be in view.
- A shortcut doesn't wait for an earlier step that isn't due yet, but its warning gives way to that step's
  once it is. A step that was overdue when it went blind keeps the chain's one warning, until the report is
  refreshed.
- Two reports of a blind extract are taken for a chain if the later keeps at least as steady a delay from the
  earlier as from the extract.
- The watcher prints a warning about two minutes after its deadline, unless it's rejected or a refresh has
  settled meanwhile. It prints another for that target only after a refresh, a restart, a rejection of that
  connection, or a `confirm`, `unconfirm` or `rename` that ended that connection's warning.

### Rejections, confirmations and renames
- A rejection is for one direction of one pair. Other connections may still flag its target.
- `confirm` refuses a pair that has been rejected, or whose target has never been seen to follow. A confirmed
  flow's cases are judged by the longer of its delay and `--within`, and `--dot` draws it in bold.
- A confirmed flow that the journal no longer shows is listed with `-` for each number, and `explain` gives
  only its verdict. It can still be rejected or unconfirmed, and `unconfirm` needs no journal at all.
- `rename` works for sources as well as reports. It refuses a series that hasn't been seen to update, even if
  it has changed unseen, and two names that are already one series. It also refuses the two ends of a
  confirmed flow, until that's unconfirmed or rejected.
- An earlier name, or any of its files, still names a renamed series in every command, and goes with it if
  it's renamed again.

### Upgrades
- Recorded updates count toward the series that their files belong to today. If an older series has come
  apart, as `CensusFall{date}` can, each part has its confirmations, and its renames join all the parts. If
  several have become one, it has the longest `--within`, and a confirmed flow between them is gone.
- Rejections don't say which release saved them. So one of `plan_{date}-27`, even a new one, also covers
  `plan_{date}` if `plan_2026-27` has been recorded, since that's the name that the file used to have.
- If the journal has lost a series' files, its new name is guessed from the saved one. A rejection covers
  every guess, and a confirmation or a rename takes just one. No guess works where the saved name hides the
  start of a day, as `{date}-01-08` does for `Fall_2026-01-08`.
- confirmed.json and renamed.json get today's names when they're next changed, and say so by `naming`. An
  earlier release can't read them after that.

### Errors
- If rejected.json, confirmed.json or renamed.json is damaged, nothing is shown or warned of until it's
  mended, though the watcher goes on recording.
- If the journal is removed while the watcher runs, the commands that need it fail until it's restarted.
- The watcher exits with 2 if its folder is gone, or it can't save or print.
