// What `map`, `check`, `explain` and `status` print, and their exit codes.
import server/scenarios { CommandResult, run_command, write_file }
import ../made_up { day }
import ./offices { current_office, output, update, with_office }

with scenarios

test "the map shows each connection's counts" {
  with_office(current_office(), () => {
    // All four series update once a day, so each follows every other.
    expect output("map") == """
      Likely flows:
      SOURCE             TARGET      USUALLY  LATE AFTER  FOR  AGAINST  BLIND  WAITING
      enroll_\{date}.csv  census.pdf      10m         15m    6        1      1        0

      Discounted (may only share a schedule): 11, listed by --all
      """
    expect output("map --all").contains("backup.tar")
  })
}

test "the map can be drawn by Graphviz" {
  with_office(current_office(), () => {
    expect output("map --dot") == """
      digraph flows \{
        rankdir=LR;
        node [shape=box];
        "enroll_\{date}.csv" -> "census.pdf" [label="10m: 6 for, 1 against", style=solid];
      }
      """
  })
}

test "check lists what's overdue" {
  with_office(current_office(), () => {
    result = run_command("check")
    expect result.exit_code == 1
    expect result.stdout.trim_end() == """
      OVERDUE since 2027-03-01 07:15:00: census.pdf
        It usually updates 10m after enroll_\{date}.csv, which updated at 2027-03-01 07:00:00.
        Cases: 6 supporting, 1 contradicting, 1 blind, 0 waiting.
      Watched until 2027-03-01 09:00:00.
      """
  })
}

test "a warning says if the two may only share a schedule" {
  with_office(current_office(), () => {
    current_office().without(update(day(56, 2h), "usage.log")).write_journal()
    expect run_command("check").stdout.starts_with("""
      OVERDUE since 2027-03-01 02:30:00: usage.log
        It usually updates 1h after backup.tar, which updated at 2027-03-01 01:00:00.
        Cases: 7 supporting, 1 contradicting, 0 blind, 0 waiting; the two may only share a schedule.
      """)
  })
}

test "check doesn't pass when nobody is watching" {
  with_office(current_office(), () => {
    _ = output("reject enroll_2027.csv census.pdf")
    scenarios.move_clock(10m)
    result = run_command("check")
    expect result.exit_code == 3 and result.stdout.contains("blind since 2027-03-01 09:00:00")
  })
}

test "explain lists the cases behind the counts" {
  with_office(current_office(), () => {
    expect output("explain enroll_2027.csv census.pdf") == """
      enroll_\{date}.csv -> census.pdf: a likely flow
      Cases: 6 supporting, 1 contradicting, 1 blind, 0 waiting.
      Usually takes 10m, and is late after 15m.
      Moved together, off any schedule, on 6 days.

      SOURCE UPDATED       CASE           FOLLOWED AFTER
      2027-02-22 09:00:00  supporting     10m
      2027-02-23 13:00:00  supporting     10m
      2027-02-24 10:00:00  supporting     10m
      2027-02-25 15:00:00  blind
      2027-02-26 08:00:00  supporting     10m
      2027-02-27 16:00:00  supporting     10m
      2027-02-28 11:00:00  supporting     10m
      2027-03-01 07:00:00  contradicting
      """
  })
}

test "status lists the series and the blind periods" {
  with_office(current_office(), () => {
    expect output("status") == """
      Folder: /data
      Watched until 2027-03-01 09:00:00.

      SERIES             UPDATES  LAST SEEN            LAST CHANGED UNSEEN
      backup.tar               8  2027-03-01 01:00:00
      census.pdf               6  2027-02-28 11:10:00
      enroll_\{date}.csv        8  2027-03-01 07:00:00
      usage.log                8  2027-03-01 02:00:00

      BLIND FROM           UNTIL                TO
      2027-02-25 15:05:00  2027-02-25 16:00:00  everything
      """
  })
}

test "mistakes and damage are reported, and not passed over" {
  with_office(current_office(), () => {
    expect run_command("reject backup.tar censis.pdf") == CommandResult {
      exit_code: 2,
      stderr: "upnext: \"censis.pdf\" hasn't been seen to update (names are relative to the watched folder)\n",
    }

    expect run_command("map --state elsewhere").stderr.contains("nothing has been recorded")

    write_file(".upnext/rejected.json", "")
    result = run_command("map")
    expect result.exit_code == 2 and result.stdout == "" and result.stderr.contains("is damaged")
  })
}
