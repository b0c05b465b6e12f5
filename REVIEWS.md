# Reviews

## 2027-01-08, at 40f2ca1
I tried the built program on the real kernel, as root: saves by rename, hard link, symbolic link and
`O_TMPFILE`, hidden and moved folders, odd names, open files, an overflow, a kill, and a rename while
watching. On made-up journals I tried 32 forms of date in 18 settings on every day of a year, busy and
unrelated files, 200,000 series, 24 renames at once, damaged rulings, time zones and extreme `--within`s.
I didn't try another user, a network share or a mount.

### Bugs, worst first
**1. A report that's published by `ln -sf` never updates, and is never warned of.**
- Input: `enroll.csv -> latest.pdf` is a likely flow, and latest.pdf is a symbolic link. While watching,
  with the default options, write enroll.csv, and 5 seconds later write census_2027-01-08.pdf and run
  `ln -sf census_2027-01-08.pdf latest.pdf`. A minute later, write enroll.csv again, with no follow-up.
- Right: one more supporting case, and then a miss, for which `check` exits with 1. NOTES.md says that a
  link that's the report itself updates when it's replaced.
- Seen: no update is recorded, and latest.pdf is blind from the `ln` on. Both cases are blind, and three
  minutes later `check` exits with 0: `Nothing is known to be overdue.` and `Blind to latest.pdf.`
- With GNU ln 9.1, ten runs of `ln -sf` or `ln -sfn`, to a file or a folder, gave one update, when the link
  was first made. `rm` and `ln -s`, `ln -s` and `mv -T`, and `ln -f` each gave all ten.

**2. Unrelated files become a likely flow, with twice as many cases against it as for it.**
- Input: a year of two files that are saved at random in office hours, in UTC, with `settle` 30, all
  watched. In Python, with `r = random.Random(207)`, the updates' times and files are

      [(1767225600 + r.randrange(365) * 86400 + r.randrange(28800, 61200), file)
       for file, count in (("a.csv", 1095), ("b.pdf", 100)) for _ in range(count)]

- Right: no likely flow. SPEC.md asks for updates that "reliably follow others".
- Seen: `a.csv -> b.pdf` is under `Likely flows:`, with 332 for and 720 against. With the journal ended
  after 364 days, `check` calls b.pdf overdue, with no word of doubt.
- That's 2 seeds in 1,500 for one pair, but 5 of 9 made-up offices of 150 such files had a flow like it.
  It meets README.md's tests as they're written, with outages weighed, so the owner should see the cure.

**3. Some names with a listed form of date aren't one series.**
- Input: for 20 days, census.pdf follows an extract that comes at any hour by ten minutes, except on the
  last. The extracts are named like `2027/01/08_enroll.csv`, `enroll_2027/01/08.csv` or
  `EnrollJan08_2027.csv`.
- Right: one series, a likely flow and a warning, by rule 8. That's what `2027/01/08.csv`,
  `2027-01-08_enroll.csv`, `Enroll08Jan2027.csv` and `Enroll_Jan08_2027.csv` give. Neither README.md's two
  limits nor the rule on overlaps covers these.
- Seen: 20 series, `No likely flows yet.` and `Nothing is known to be overdue.` `CensusFall2026.pdf` and
  `CensusSpring2027.pdf` are two series as well. Tests keep `27/01/08_a` and `shortfall2027.csv` from being
  such dates, so some of this may be meant, but users aren't told.

**4. The watcher's memory grows with its series times its restarts.**
- Input: a journal with one update for each of 200,000 series, and a year of watched periods, one a day,
  as from a nightly restart. Start `watch`.
- Right: "several times" 85 MB, as README.md says.
- Seen: a peak of 1.9 GB, and the same for `check`. It's 310 MB with 52 periods, and 120 MB with one.

**5. A report that's held open is a miss, where NOTES.md says that it's blind.**
- Input: `enroll.csv -> census.pdf` is confirmed. Write enroll.csv. Then open census.pdf, write it in
  time, and keep it open past the deadline.
- Right, by the owner's settled rule: "Its series is blind meanwhile, so no miss is found."
- Seen: a contradicting case and an OVERDUE warning, with no blind period in `status`. A warning may well
  be what's wanted for a script that hangs. If so, it's that rule's wording that's wrong.

### Gaps for the owner to decide
I tried each of these. All but the last two are named in README.md or NOTES.md.
- **A rename can turn blind time into misses.** `census_2027-01-08.pdf` became `2026-27/census.pdf`, which
  was then refreshed on time twice while `2026-27` was ignored. Both cases were blind. After `rename`, both
  were misses, the report was OVERDUE and `Blind to 2026-27.` had gone, since the old name has the later
  year. That can happen in any spring when a script moves to academic years.
- **A rename can silence a report.** After `mv reports out; ln -s out reports` and
  `rename reports/census.pdf out/census.pdf`, every later case was blind, and a real miss left `check` at
  0, with `Blind to reports.` That lasts as long as the link, though out/census.pdf is in plain view.
- **A rename can end a confirmed flow for good, without saying so.** With the old name's flow rejected and
  the new one's confirmed and overdue, `rename` printed only `Renamed:`, and `check` went from 1 to 0.
- **A `chmod` while the watcher is stopped ends a true warning,** even if it's of the file that the report
  used to be, before a rename.
- **Three times on a calendar are a flow.** Two unrelated jobs, ten minutes apart on three days of each
  fortnight at 08:00, 14:00 and 20:00, were a likely flow, with 44 for and none against.
- **Overlapping dates can bring a false warning.** `Fall2026_08.01.2027.csv` is `Fall{date}.csv` up to the
  12th of each month, and `{date}_{date}.csv` after it, which `check` then called overdue. That follows
  the rule for overlaps, but isn't among the cases that NOTES.md lists.
- **A journal that loses a whole update's line gives no sign of it.** I cut off the last line, a refresh,
  as restoring an older copy would. The report was OVERDUE, even after a restart, and `status` showed no
  damage.
- **Damage that leaves a ruling readable isn't noticed.** With one letter of a name changed in
  renamed.json, the series split again, and a flow that was rejected under the old name was back on the
  map under the new one.
