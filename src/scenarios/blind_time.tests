// What blind time in the journal does to the counts and the warnings.
import json
import server/scenarios { CommandResult, run_command, write_file }
import ../history { Record }
import ./offices {
  Office, Run, current_office, end_of_spring, march, march_times, output, records_of, spring_office,
  unwatched, update, with_office,
}

with scenarios

test "a refresh whose line in the journal is damaged isn't taken for a miss" {
  with_office(current_office(), () => {
    write_file(".upnext/journal.jsonl", current_office().journal() + "\{\"type\":\"upda")
    expect output("check").starts_with("Nothing is known to be overdue.")
    expect output("explain enroll_2027.csv census.pdf")
      .contains("6 supporting, 0 contradicting, 2 blind")
    expect output("status").ends_with("everything (the journal is damaged)")
  })
}

test "nor is one whose line was cut short in an older journal, which has no spare copies" {
  runs: List<Run> = List.filled_by(12, _ => ("enroll.csv", some("census.pdf")))
  office = Office.watched(march(2), march(14)).plus(records_of(runs, march_times))
  with_office(office, () => {
    lines = office.records.map(record => json.encode(record)).join("\n")
    cut = lines.find_last('T') else panic("the last line has a time")
    write_file(".upnext/journal.jsonl", lines[..cut + 5] + "\n")
    expect run_command("check") == CommandResult {
      exit_code: 3,
      stdout: "Nothing is known to be overdue.\nThe watcher has been blind since 2026-03-14 00:00:00.\n",
    }
  })
}

fn ignored(path: Str, to: Moment = end_of_spring) -> Record { unwatched(path, march(1), to) }

test "ignoring an old year doesn't hide this year's flow" {
  with_office(spring_office("+++++++", "2026/").plus([ignored("2019")]), () => {
    expect output("map --all") == """
      Likely flows:
      SOURCE             TARGET             USUALLY  LATE AFTER  FOR  AGAINST  BLIND  WAITING
      \{date}/enroll.csv  \{date}/census.pdf      10m         15m    6        0      1        0
      """
    expect not run_command("check").stdout.contains("Blind to")
  })
}

test "ignoring this year or a later one does, and check says so" {
  year = each("2026", "2027")
  with_office(spring_office("+++++++", "2026/").plus([ignored(year)]), () => {
    expect output("map --all") == "No likely flows yet."
    result = run_command("check")
    expect result.exit_code == 3 and result.stdout.ends_with("00:00:00.\nBlind to {year}.\n")
  })
}

test "check ends with each path that still blinded a series when last watched" {
  more = [
    update(march(10), "out/a\u{1b}"),
    update(march(10), "in/a"),
    update(march(10), "2019/old"),
    update(march(10), "mended/a"),
    ignored("out/a\u{1b}"),
    ignored("in"),
    ignored("in", end_of_spring + 24h),
    ignored("2019"),
    ignored("mended", end_of_spring - 24h),
    ignored("unknown"),
  ]
  is_overdue = each(true, false)
  office = spring_office(if is_overdue { "+++++++-" } else { "+" }, "2026/")
  with_office(office.plus(more), () => {
    result = run_command("check")
    expect result.exit_code == if is_overdue { 1 } else { 3 }
    expect result.stdout.cut_text("2026-05-30 00:00:00.\n").1
      == "Blind to 2019.\nBlind to in.\nBlind to out/a\u{fffd}.\n"
  })
}
