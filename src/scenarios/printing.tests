// What `map`, `check`, `explain` and `status` print, and their exit codes.
import server/scenarios { CommandResult, run_command, write_file }
import ../made_up { day }
import ./offices {
  Office, Run, changed_unseen, current_office, march, march_times, output, records_of, styled,
  unwatched, update, watched, with_office,
}

with scenarios

test "the map shows each connection's counts" {
  with_office(current_office(), () => {
    // All four series update once a day, so each follows every other.
    expect output("map") == """
      Likely flows:
      SOURCE             TARGET      USUALLY  LATE AFTER  FOR  AGAINST  BLIND  WAITING
      enroll_\{date}.csv  census.pdf      10m         15m    6        1      1        0

      Discounted (may only share a schedule): 11, listed by --all
      """
    expect output("map --all").contains("backup.tar")
  })
}

test "the map can be drawn by Graphviz" {
  with_office(current_office(), () => {
    expect output("map --dot") == """
      digraph flows \{
        rankdir=LR;
        node [shape=box];
        "enroll_\{date}.csv" -> "census.pdf" [label="10m: 6 for, 1 against", style=solid];
      }
      """
  })
}

test "check lists what's overdue" {
  with_office(current_office(), () => {
    result = run_command("check")
    expect result.exit_code == 1
    expect result.stdout.trim_end() == """
      OVERDUE since 2027-03-01 07:15:00: census.pdf
        It usually updates 10m after enroll_\{date}.csv, which updated at 2027-03-01 07:00:00.
        Cases: 6 supporting, 1 contradicting, 1 blind, 0 waiting.
      Watched until 2027-03-01 09:00:00.
      """
  })
}

test "a warning says if the two may only share a schedule" {
  with_office(current_office(), () => {
    current_office().without(update(day(56, 2h), "usage.log")).write_journal()
    expect run_command("check").stdout.starts_with("""
      OVERDUE since 2027-03-01 02:30:00: usage.log
        It usually updates 1h after backup.tar, which updated at 2027-03-01 01:00:00.
        Cases: 7 supporting, 1 contradicting, 0 blind, 0 waiting; the two may only share a schedule.
      """)
  })
}

test "check doesn't pass when nobody is watching" {
  with_office(current_office(), () => {
    _ = output("reject enroll_2027.csv census.pdf")
    scenarios.move_clock(10m)
    result = run_command("check")
    expect result.exit_code == 3 and result.stdout.contains("blind since 2027-03-01 09:00:00")
  })
}

test "explain lists the cases behind the counts" {
  with_office(current_office(), () => {
    expect output("explain enroll_2027.csv census.pdf") == """
      enroll_\{date}.csv -> census.pdf: a likely flow
      Cases: 6 supporting, 1 contradicting, 1 blind, 0 waiting.
      Usually takes 10m, and is late after 15m.
      Moved together, off any schedule, on 6 days.

      SOURCE UPDATED       CASE           FOLLOWED AFTER
      2027-02-22 09:00:00  supporting     10m
      2027-02-23 13:00:00  supporting     10m
      2027-02-24 10:00:00  supporting     10m
      2027-02-25 15:00:00  blind
      2027-02-26 08:00:00  supporting     10m
      2027-02-27 16:00:00  supporting     10m
      2027-02-28 11:00:00  supporting     10m
      2027-03-01 07:00:00  contradicting
      """
  })
}

// The watcher was stopped for the fourth of eight runs, and the last had no report.
fn interrupted_office() -> Office {
  runs: List<Run> = List.filled_by(8, n => {
    (
      styled("enroll_%Y-%m-%d.csv", march_times[n]),
      if n is 3 | 7 { none } else { some("census.pdf") },
    )
  })

  Office.watched(march(2), march(5, 16h + 3m))
    .plus([watched(march(5, 16h + 58m), march(14))])
    .plus(records_of(runs, march_times))
}

test "explain lists the same cases after the watcher has stopped" {
  with_office(interrupted_office(), () => {
    expect output("explain enroll_2026-03-02.csv census.pdf") == """
      enroll_\{date}.csv -> census.pdf: a likely flow
      Cases: 6 supporting, 1 contradicting, 1 blind, 0 waiting.
      Usually takes 10m, and is late after 15m.
      Moved together, off any schedule, on 6 days.

      SOURCE UPDATED       CASE           FOLLOWED AFTER
      2026-03-02 09:00:00  supporting     10m
      2026-03-03 13:35:00  supporting     10m
      2026-03-04 11:02:00  supporting     10m
      2026-03-05 15:58:00  blind
      2026-03-06 08:11:00  supporting     10m
      2026-03-07 12:17:00  supporting     10m
      2026-03-08 16:53:00  supporting     10m
      2026-03-09 10:04:00  contradicting
      """
  })
}

test "status lists the series and the blind periods" {
  with_office(current_office(), () => {
    expect output("status") == """
      Folder: /data
      Watched until 2027-03-01 09:00:00.

      SERIES             UPDATES  LAST SEEN            LAST CHANGED UNSEEN
      backup.tar               8  2027-03-01 01:00:00
      census.pdf               6  2027-02-28 11:10:00
      enroll_\{date}.csv        8  2027-03-01 07:00:00
      usage.log                8  2027-03-01 02:00:00

      BLIND FROM           UNTIL                TO
      2027-02-25 15:05:00  2027-02-25 16:00:00  everything
      """
  })
}

test "status shows unseen changes and hidden paths, and finds no quarter at a capital" {
  more = [
    update(march(2, 1h), "SalesQ1_2026.csv"),
    update(march(2, 2h), "Sales_Q1_2026.csv"),
    update(march(2, 3h), "Sales_Q2_2026.csv"),
    changed_unseen(march(5, 16h + 8m), "census.pdf", march(5, 16h + 3m), march(5, 16h + 58m)),
    unwatched("private", march(11), march(12)),
  ]
  with_office(interrupted_office().plus(more), () => {
    expect output("status") == """
      Folder: /office
      The watcher has been blind since 2026-03-14 00:00:00.

      SERIES              UPDATES  LAST SEEN            LAST CHANGED UNSEEN
      SalesQ1_\{date}.csv        1  2026-03-02 01:00:00
      Sales_\{date}.csv          2  2026-03-02 03:00:00
      census.pdf                6  2026-03-08 17:03:00  2026-03-05 16:08:00
      enroll_\{date}.csv         8  2026-03-09 10:04:00

      BLIND FROM           UNTIL                TO
      2026-03-05 16:03:00  2026-03-05 16:58:00  everything
      2026-03-11 00:00:00  2026-03-12 00:00:00  private
      """
  })
}

test "mistakes and damage are reported, and not passed over" {
  with_office(current_office(), () => {
    expect run_command("reject backup.tar censis.pdf") == CommandResult {
      exit_code: 2,
      stderr: "upnext: \"censis.pdf\" hasn't been seen to update (names are relative to the watched folder)\n",
    }

    expect run_command("map --state elsewhere").stderr.contains("nothing has been recorded")

    write_file(".upnext/rejected.json", "")
    result = run_command("map")
    expect result.exit_code == 2 and result.stdout == "" and result.stderr.contains("is damaged")
  })
}
