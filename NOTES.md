# Notes

## Open questions
- **Is a pair that has only ever run like clockwork a flow?** Times alone can't tell it from two
  unrelated jobs, so it's discounted until the two have moved together. A real flow between two fixed
  cron jobs stays discounted, and staff have no way to confirm one.
- **May a discounted pair warn?** It may, or a report that runs from cron would never be flagged. The
  warning says that the two may only share a schedule.
- **Is a lone year a date?** It is, so that `census_2026` carries on as `census_2027`. But then
  `cohort_2019` and `cohort_2020` are one series too.
- **Can a mistaken rejection be withdrawn?** The spec says never, so no command does it.
- **Is one folder tree enough?** Each state folder has one, and flows between trees aren't found.

## What must always hold
1. Every connection shows exactly how many cases support it and how many contradict it.
2. Time when the watcher was blind never counts for a connection or against it.
3. A connection that we've rejected never comes back, on the map or in a warning.
4. Nobody is warned before the learned delay has passed, or about a report that has been refreshed.
5. Two jobs aren't called a flow just because they run on the same schedule.
6. A file that's still being written isn't an update, and one save is never several.
7. The watcher never changes the files that it watches.

## Other rules
- Hidden names are ignored, and so are those like `a~`, `~$a`, `a.tmp`, `a.part` and `a.lock`.
- `touch` or `chmod` on an existing file isn't an update. Rewriting it is, even with nothing.
- If two programs have a file open for writing, a close by either one completes it.
- A file that's removed before it settles isn't an update. One that's moved away is, if its series is
  already known.
- Updates of one series that are less than `--settle` apart count as one, at the time of the last.
- A refresh is known once it has settled. A warning comes about two minutes after its deadline, or
  later if the map is slow to work out.
- Dates include times of day, months, weeks, quarters, terms such as `Fall2026`, and folders such as
  `2027/01/08`.
- Cases begin with the source's last update before the target was first seen, and never expire.
- Misses since the target last changed are counted, but don't cost a flow its place until the target
  changes again. So its warning lasts until then, or until staff reject it.
- At unusual times, a flow's target has to keep its delay more than twice as often as it doesn't.
- A pair that may only share a schedule warns if its target has no likely source, it has held 95% of
  the time with a steady delay, and the source ran at its usual time. That warning lasts a week.
- Each overdue target gets one warning. In a broken chain, that's just the first missing step.
- A rejection is for one direction of one pair. Other connections may still flag its target.
- Time counts as watched only once a survey has checked it, so the last minute or so of a run is blind.
- A change that's found after a blind period ends a warning, but isn't evidence of a flow.
- An ignored or unreadable dated folder blinds each series that could have a member in it.
- A damaged line in the journal makes the time around it blind. If rejected.json is damaged, nothing
  is shown or warned of until it's mended, though the watcher goes on recording.
- The watcher exits with 2 if its folder is gone, or it can't save or print.
- Schedules are judged, and times are shown, in the machine's time zone.
