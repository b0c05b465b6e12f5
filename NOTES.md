# Notes

## What must always hold
1. Every connection shows exactly how many cases support it and how many contradict it.
2. Time when the watcher was blind never counts for a connection or against it. That holds even with
   one damaged line, within the limits in README.md. The rules on links and years below have the
   exceptions.
3. A connection that we've rejected never comes back, on the map or in a warning, even if its series
   has a new name, it was confirmed, or an earlier release saved the rejection.
4. Nobody is warned before the learned delay has been watched, or a longer `--within`, or about a report
   that has been refreshed. The rules on lost refreshes, links and years have the exceptions.
5. Two jobs aren't called a flow just because they run on the same schedule, unless we confirm it.
   README.md has the limit, for a calendar with three or more times of day.
6. A file that's still being written isn't an update, and one save is never several. There are two
   exceptions:
   - Linux only tells root or a file's owner whether it's still open. For another user, a `touch` or a
     second program's close, in a pause longer than `--settle`, splits a save in two.
   - A file that's closed by a second program, renamed or linked into place or found in a new folder,
     and then moved away while it's still open, counts under the name that it left.
7. The watcher never changes the files that it watches.
8. A script's files are one series on every day of the year, in any of the forms in README.md. The
   rule on overlaps below has the exceptions.
9. However long an outage lasts, it weighs as one miss against a flow that was holding.
10. A confirmed flow stays on the map, and its stale report is warned of, until we unconfirm or reject
    it. Blind time only postpones that warning. It can't warn while the journal doesn't show the target
    following.
11. Confirming one pair changes no other pair's counts or verdict.
12. A renamed series has every recorded update from each of its names, and none twice.
13. With nothing renamed, every answer is the one that the files' own names give.
14. A blind step never leaves a broken chain without a warning, if the missing report and an earlier step
    are in view. That takes a shortcut between those two on the map, so rule 3 comes first.
15. The watcher doesn't make a script that's busy with a file fail. README.md has the limit, for a file
    that has been left alone, and for when the watcher stops or loses sight.

## Other rules
- Settled by the owner: a pair that only ever runs like clockwork is discounted, unless staff confirm
  it. It may still warn, and the warning says that the two may only share a schedule.
- Settled by the owner: a later year ends the blindness of a path even if it's still in use. Once
  `2027/census.pdf` has updated, a refresh of an ignored, unreadable or open `2026/census.pdf` goes
  unseen and can count as a miss. One stray file for a future year does the same to this year's folder.
- Settled by the owner: a source's earlier saves are passed over only in the test of unusual times, and
  in judging whether a pair was holding when an outage began. One that's more than the learned delay
  before the follow-up is still a miss, so a source that's always saved 6 minutes early, with a report
  10 minutes after its last save, has no likely flow. And a source that's always saved four times within
  the leeway for a time of day seems to keep to one, so it's discounted. The remedy is to confirm the
  flow, with `--within`.
- Settled by the owner: a refresh that's lost in blind time, and never found, can't end a confirmed
  flow's warning. If it was on a damaged line, or the report was collected while the watcher was stopped,
  the report can be called overdue until its next refresh.
- Settled by the owner: a lone year is a date, so `cohort_2019` and `cohort_2020` are one series.
- Settled by the owner: a rejection can't be withdrawn, and nor can a rename.
- Settled by the owner: `rename` refuses to join a confirmed flow's two ends, until it's unconfirmed or
  rejected.
- Settled by the owner: a rejection under either name wins over a confirmation under the other, even if
  it was only meant to silence the old name's warning.
- Settled by the owner: each state folder has one tree, and flows between trees aren't found.
- Settled by the owner: a report is incomplete while any program holds it open for writing. One that's
  been written but not yet closed at its deadline is late. If it was closed, and another program still
  has it open, its series is blind meanwhile, so no miss is found.
- Settled by the owner: nothing behind a link is watched. A link in place of a known series' folder
  makes it blind, unless there's a date in the link's path. A link that's the report itself updates
  only when it's replaced, as by `ln -sf`. In those two cases, a write through the link is missed, and
  the report can be called overdue.
- Settled by the owner: `27/01/08` over folders and `8 January, 2027` are dates. `27/01` alone isn't.
- Settled by the owner: the rule for overlaps holds even where it splits a script's files, so these
  aren't one series on every day:
  - A time from 20:00 to 20:59, as four digits after a separated date with a two-digit year, reads as
    a year. `r_01-08-27_2015` is `r_01-{date}`, just as `dept_21_01_08_2026` is `dept_21_{date}`.
  - A time of six digits that runs straight on from such a date can make a day with its last number.
    `34-06-17052000` is `34-06-{date}`.
  - A number just before a month's name may start a date. `dept_01_Jan_08_27` is `dept_01_{date}`, but
    `dept_01_Jan_28_27` is `dept_{date}_27`.
  - A second date straight after the first may read as its time of day. `2026-12-01_2026-12-31` is
    `{date}-31`.
  - A term before an academic year takes its first year. `Fall2026-27` is `{date}-27`, and so
    `CensusFall2026-27` is `Census{date}-27`.
  - In a dated folder, a day and a number that end a name may read as a month and a day. `2027/01/08_01`
    is all dates, but `2027/01/28_01` keeps its `_01`.
- Settled by the owner: a percentile rounds down, so delays of 10, 10, 10, 10 and 40 minutes make a
  report late after 15.
- Hidden names are ignored, and so are those like `a~`, `~$a`, `a.tmp`, `a.part` and `a.lock`.
- `touch` or `chmod` on an existing file isn't an update. Rewriting it is, even with nothing, and so
  is `touch -m`, which Linux reports as a write.
- A write that Linux doesn't report is missed if it keeps the file's size, and a `touch` or a `chmod`
  comes at about the same time.
- An update dates from the file's first close after its last write, or from its rename into place if
  that came later. If Linux never reports the close, it dates from the file's last change.
- A file isn't left alone while it's being opened for writing, touched or given a new mode. That puts
  off recording its last save, and its series is blind until then.
- If a file was closed or renamed into place and a survey finds it still open, its series is blind
  from then until it's written again or closed. That's taken back if it's closed with no more writes.
- When the watcher stops or loses sight, it records the closed files that haven't yet settled. That
  time is blind. A file that's still open isn't an update unless it's written again.
- A file that's removed before it settles, or within half a second after, isn't an update. One that's
  moved away is, if its series is already known.
- Updates of one series that are less than `--settle` apart count as one, at the time of the last.
  That goes for updates under two of its names too.
- A refresh is known once it has settled. A warning comes about two minutes after its deadline, or
  later if the map is slow to work out. It's dropped if it's rejected or refreshed meanwhile.
- Cases begin with the source's last update before the target was first seen, and never expire.
- Misses since the target last changed are counted, but don't cost a flow its place until the target
  changes again. So its warning lasts until then, or until staff reject it.
- Only a recorded update of the target ends an outage. Blind time doesn't, and nor does a change that
  was found after it.
- At unusual times, a flow's target has to keep its delay more than twice as often as it doesn't. An
  outage that weighs as one miss counts there if any of its misses was at an unusual time.
- A pair that may only share a schedule warns if its target has no likely or confirmed source, it has
  held 95% of the time with a steady delay, and the source ran at its usual time. That warning lasts a
  week. A confirmed source counts even if the journal no longer shows the target following it.
- Each overdue target gets one warning, the earliest due, and a confirmed flow's if they tie. In a
  broken chain, that's just the first missing step that's in view.
- A chain is made of likely and confirmed flows. A pair that may only share a schedule warns as a shortcut
  too if it passes a blind step of one, and that warning doesn't lapse.
- One report doesn't warn of another just because their extract is blind. It does if it keeps a steadier
  delay from the other than from the extract, since the three may then be a chain.
- A step that comes late begins another wait, as long as the shortcut's. If it's blind in that one and
  the report isn't, the shortcut warns too.
- A shortcut doesn't wait for an earlier step that isn't due yet, as with a long `--within`. Its warning
  gives way to that step's once it is.
- A step that was overdue when it went blind keeps its warning. That's the chain's one warning until the
  report is refreshed.
- The watcher prints another warning for a target only after a refresh, a restart, a rejection of that
  connection, or a `confirm`, `unconfirm` or `rename` that ended that connection's warning.
- A confirmed flow's warning is due even if its wait is completed just as a blind period begins.
- A confirmed pair that the journal no longer shows can be named to `explain`, `reject` and `unconfirm`,
  but can't be confirmed again. `explain` gives only its verdict. `unconfirm` needs no journal at all.
- If two reports follow one extract with equally steady delays, the later is taken to follow the earlier.
- `rename` refuses a series that has only changed unseen, since it hasn't been seen to update.
- A renamed series is blind whenever a file under any of its names could be out of sight. An update
  from a later year, under any of them, ends an old year's blindness.
- Rejections and confirmations go with a renamed series. If two confirmations become one, it has the
  longer `--within`, and `confirm` and `unconfirm` replace both.
- A rejection is for one direction of one pair. Other connections may still flag its target.
- Rejections don't say which release saved them. So one of `plan_{date}-27`, even a new one, also covers
  `plan_{date}` if `plan_2026-27` has been recorded, since that's the name that the file used to have.
- If the journal has lost all of a rejected series' files, its new name is guessed from the saved one.
  That can't work where the saved name hides the start of a day, as `{date}-01-08` does for
  `Fall_2026-01-08`.
- If an older series has come apart, as `CensusFall{date}` can, each part has its confirmations, and its
  renames join all the parts. If several have become one, it has the longest `--within`, and a confirmed
  flow between them is gone.
- confirmed.json and renamed.json get today's names when they're next changed, and say so by `naming`.
  An earlier release can't read them after that.
- Time counts as watched only once a survey has checked it, so the last minute or so of a run is blind.
- A change that's found after a blind period ends a warning, but isn't evidence of a flow. A `touch`
  or a `chmod` while the watcher was stopped counts as one.
- A change with no event blinds its series whatever its file's year, since the series is known to have
  changed. It doesn't end an old year's blindness, which takes a recorded update.
- An academic year such as `2026-27` is compared by its first year. Seconds since 1970 have no year.
- `Blind to PATH.` is about the moment that `check` gives as the last one watched. It covers each series
  that `status` lists.
- If the damaged line is a series' first update from a later year, an old year's path blinds it until
  the next one.
- If rejected.json, confirmed.json or renamed.json is damaged, nothing is shown or warned of until it's
  mended, though the watcher goes on recording.
- If the journal is removed while the watcher runs, the commands that need it fail until it's restarted.
- The watcher exits with 2 if its folder is gone, or it can't save or print.
- Schedules are judged, and times are shown, in the machine's time zone.
