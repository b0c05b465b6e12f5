# Reviews

## 2027-01-08, at 40f2ca1
I tried the built program on the real kernel, as root: saves by rename, hard link, symbolic link and
`O_TMPFILE`, hidden and moved folders, odd names, open files, an overflow, a kill, and a rename while
watching. On made-up journals I tried 32 forms of date in 18 settings on every day of a year, busy and
unrelated files, 200,000 series, 24 renames at once, damaged rulings, time zones and extreme `--within`s.
I didn't try another user, a network share or a mount.

### Bugs, worst first
**1. A report that's published by `ln -sf` never updates, and is never warned of.**
- Input: `enroll.csv -> latest.pdf` is a likely flow, and latest.pdf is a symbolic link. While watching,
  with the default options, write enroll.csv, and 5 seconds later write census_2027-01-08.pdf and run
  `ln -sf census_2027-01-08.pdf latest.pdf`. A minute later, write enroll.csv again, with no follow-up.
- Right: one more supporting case, and then a miss, for which `check` exits with 1. NOTES.md says that a
  link that's the report itself updates when it's replaced.
- Seen: no update is recorded, and latest.pdf is blind from the `ln` on. Both cases are blind, and three
  minutes later `check` exits with 0: `Nothing is known to be overdue.` and `Blind to latest.pdf.`
- With GNU ln 9.1, ten runs of `ln -sf` or `ln -sfn`, to a file or a folder, gave one update, when the link
  was first made. `rm` and `ln -s`, `ln -s` and `mv -T`, and `ln -f` each gave all ten.

**2. Unrelated files become a likely flow, with twice as many cases against it as for it.**
- Input: a year of two files that are saved at random in office hours, in UTC, with `settle` 30, all
  watched. In Python, with `r = random.Random(207)`, the updates' times and files are

      [(1767225600 + r.randrange(365) * 86400 + r.randrange(28800, 61200), file)
       for file, count in (("a.csv", 1095), ("b.pdf", 100)) for _ in range(count)]

- Right: no likely flow. SPEC.md asks for updates that "reliably follow others".
- Seen: `a.csv -> b.pdf` is under `Likely flows:`, with 332 for and 720 against. With the journal ended
  after 364 days, `check` calls b.pdf overdue, with no word of doubt.
- That's 2 seeds in 1,500 for one pair, but 5 of 9 made-up offices of 150 such files had a flow like it.
  It meets README.md's tests as they're written, with outages weighed, so the owner should see the cure.

**3. Some names with a listed form of date aren't one series.**
- Input: for 20 days, census.pdf follows an extract that comes at any hour by ten minutes, except on the
  last. The extracts are named like `2027/01/08_enroll.csv`, `enroll_2027/01/08.csv` or
  `EnrollJan08_2027.csv`.
- Right: one series, a likely flow and a warning, by rule 8. That's what `2027/01/08.csv`,
  `2027-01-08_enroll.csv`, `Enroll08Jan2027.csv` and `Enroll_Jan08_2027.csv` give. Neither README.md's two
  limits nor the rule on overlaps covers these.
- Seen: 20 series, `No likely flows yet.` and `Nothing is known to be overdue.` `CensusFall2026.pdf` and
  `CensusSpring2027.pdf` are two series as well. Tests keep `27/01/08_a` and `shortfall2027.csv` from being
  such dates, so some of this may be meant, but users aren't told.

**4. The watcher's memory grows with its series times its restarts.**
- Input: a journal with one update for each of 200,000 series, and a year of watched periods, one a day,
  as from a nightly restart. Start `watch`.
- Right: "several times" 85 MB, as README.md says.
- Seen: a peak of 1.9 GB, and the same for `check`. It's 310 MB with 52 periods, and 120 MB with one.

**5. A report that's held open is a miss, where NOTES.md says that it's blind.**
- Input: `enroll.csv -> census.pdf` is confirmed. Write enroll.csv. Then open census.pdf, write it in
  time, and keep it open past the deadline.
- Right, by the owner's settled rule: "Its series is blind meanwhile, so no miss is found."
- Seen: a contradicting case and an OVERDUE warning, with no blind period in `status`. A warning may well
  be what's wanted for a script that hangs. If so, it's that rule's wording that's wrong.

### Gaps for the owner to decide
I tried each of these. All but the last two are named in README.md or NOTES.md.
- **A rename can turn blind time into misses.** `census_2027-01-08.pdf` became `2026-27/census.pdf`, which
  was then refreshed on time twice while `2026-27` was ignored. Both cases were blind. After `rename`, both
  were misses, the report was OVERDUE and `Blind to 2026-27.` had gone, since the old name has the later
  year. That can happen in any spring when a script moves to academic years.
- **A rename can silence a report.** After `mv reports out; ln -s out reports` and
  `rename reports/census.pdf out/census.pdf`, every later case was blind, and a real miss left `check` at
  0, with `Blind to reports.` That lasts as long as the link, though out/census.pdf is in plain view.
- **A rename can end a confirmed flow for good, without saying so.** With the old name's flow rejected and
  the new one's confirmed and overdue, `rename` printed only `Renamed:`, and `check` went from 1 to 0.
- **A `chmod` while the watcher is stopped ends a true warning,** even if it's of the file that the report
  used to be, before a rename.
- **Three times on a calendar are a flow.** Two unrelated jobs, ten minutes apart on three days of each
  fortnight at 08:00, 14:00 and 20:00, were a likely flow, with 44 for and none against.
- **Overlapping dates can bring a false warning.** `Fall2026_08.01.2027.csv` is `Fall{date}.csv` up to the
  12th of each month, and `{date}_{date}.csv` after it, which `check` then called overdue. That follows
  the rule for overlaps, but isn't among the cases that NOTES.md lists.
- **A journal that loses a whole update's line gives no sign of it.** I cut off the last line, a refresh,
  as restoring an older copy would. The report was OVERDUE, even after a restart, and `status` showed no
  damage.
- **Damage that leaves a ruling readable isn't noticed.** With one letter of a name changed in
  renamed.json, the series split again, and a flow that was rejected under the old name was back on the
  map under the new one.

## 2027-01-08, at 66d9b85
I looked where the review above didn't. On the real kernel, as root, I tried 100 rounds of random writes,
moves and removals against a model, 40,000 files unpacked and removed, a file removed while open, a FIFO, a
replaced top folder, `nohup`, a full output pipe, a stop while mapping, six forms of `--state`, extreme
`--settle`s, and watching with a million updates in the journal. None of those lost an update. On made-up
journals I tried chains with a blind step, one extract with many reports, and schedules that change.
I didn't try another user, a network share, a mount or a real change of the clock.

### Bugs, worst first
**1. A report is never warned of while the middle step of its chain is out of sight.**
- Input: on 8 days, enroll.csv comes at any hour, work/clean.csv follows in 5 minutes, and census.pdf in 10.
  Then the watcher runs for a year with `--ignore work`. census.pdf keeps following, until the last 6 days.
- Right: a warning for census.pdf. It and enroll.csv were in full view throughout, and SPEC.md asks for
  reports that missed their usual refresh to be flagged. Blind time isn't meant to count against a connection.
- Seen: `enroll.csv -> census.pdf`, with 368 for and 6 against, is `explained by another flow`, which has
  had no case for a year. `check` exits with 0: `Nothing is known to be overdue.` and `Blind to work.`
- I saw the same on the real kernel, with delays of seconds, where it did warn without `--ignore`. If
  clean.csv is written through `mmap` instead of being ignored, there's no `Blind to` line either.
  README.md says that a shortcut never warns, but not that this can leave a report with no warning at all.

**2. Mapping reports that share an extract takes over ten times as long as README.md says.**
- Input: a year in which enroll.csv comes daily, at random between 00:00 and 08:00, and N reports follow.
  Each has its own delay, from 1 to 60 minutes, plus up to 30 seconds at random. All of it is watched.
- Right: 2 seconds for 200 daily series, and about a minute for 1,000, as README.md says. On this machine,
  test/large.py's 200 take 3 seconds.
- Seen: with a release build, `map` took 36 seconds for 200 reports, and over 15 minutes for 1,000. The
  likely flows were right. The watcher's warnings have to wait for the same map.

**3. The watcher can make a script's own write fail.**
- Input: while watching, with the default options, run this in bash:

      for i in $(seq 20000); do echo x > office/t${i}x; truncate -s 0 office/t${i}x; done

- Right: every command succeeds, as it does with no watcher. Rule 7 says that the watcher never changes what
  it watches, and no owner would expect it to break a script.
- Seen: `truncate: cannot open 'office/t13624x' for writing: Resource temporarily unavailable`. That's rare,
  once in two such runs. A program that makes a file, and opens it again with `O_WRONLY | O_NONBLOCK` within
  0.3 ms, shows it more often: 19 of 10,000 opens failed with the watcher, and none of 10,000 without.

**4. Two trees get into one history if the watched folder is a link that's changed.**
- Input: `ln -s office cur`, start `watch cur`, and write office/a.csv. Then run `ln -sfn other cur`, wait
  for a survey, and write other/b.csv. Stop the watcher, and start it again in the same way.
- Right: the same answer with or without a restart. NOTES.md says that each state folder has one tree.
- Seen: the running watcher moves to `other`, but logs that it's watching `office`, and `status` lists both
  files under `office`. The restart then exits with 2, since `.upnext` has the history of `office`.

**5. A series whose name isn't UTF-8 can't be named as the map names it, and two can be drawn as one.**
- Input: a likely flow from `r\xe9s.csv` to `r\xe8s.csv`, which are Latin-1 names.
- Right: two names that can be told apart, and that `reject` takes. README.md says "Name a series as the
  map does".
- Seen: both are shown as `r�s.csv`, so `--dot` draws one box that feeds itself. Given that name, `reject`
  exits with 2, saying that it hasn't been seen to update. It does take the file's own bytes.

### Gaps for the owner to decide
I tried each of these. They follow from the rules in README.md and NOTES.md.
- **Putting the old report back ends a true warning.** With census.pdf overdue, a failed script's
  `mv census.pdf census.bak; mv census.bak census.pdf` was an update, and `check` went from 1 to 0.
- **Moving one nightly job brings false warnings for the others.** After a year, backup.tar moved from 02:00
  to 05:00. From the third day to the 19th, all 20 unrelated reports that still ran on time, between 02:05
  and 03:40, were OVERDUE. The warnings did say that the two may only share a schedule.
- **A broken cron job's warning goes away by itself.** A nightly report that had followed its extract for
  three months was OVERDUE after 6 missed nights. After 8, `check` exited with 0, with no sign of it.
- **A weekday report from a daily extract is overdue at the weekend.** It's a likely flow, with 140 for and
  55 against. But if watching began on a Thursday or a Friday, it's still no flow after six months, so
  whether it warns at all depends on that day.
- **An early outage silences a flow for months.** After 4 good days, 30 missed and 103 good, the pair
  "doesn't follow reliably", and three more misses left `check` at 0.
- **Jobs that share a schedule with a random start are a likely flow.** That's how anacron runs cron.daily.
  Two unrelated jobs, run in turn from 0 to 45 minutes after 03:00, had 30 for and none against. Times alone
  may not tell that from a flow, but rule 5 and README.md name only the limit for calendars.
