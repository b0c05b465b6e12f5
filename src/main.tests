// These tests run the commands on a simulated machine, with a history that's written for them.
import time
import server/scenarios {
  CommandResult, check_all_or_nothing, check_concurrent, read_file, run_command, write_file,
}
import ./history { Record }
import ./made_up { day }
import ./scenarios/offices {
  Office, Run, aid_runs, changed_unseen, current_office, end_of_spring, enroll_runs, first_row,
  march, march_times, office_of, output, overdue, records_of, refusal, run_times, spring_office,
  spring_times, started, styled, styled_runs, unwatched, update, watched, with_office,
}
import ./series

test "the map shows each connection's counts" with scenarios {
  with_office(current_office(), () => {
    // All four series update once a day, so each follows every other.
    expect output("map") == """
      Likely flows:
      SOURCE             TARGET      USUALLY  LATE AFTER  FOR  AGAINST  BLIND  WAITING
      enroll_\{date}.csv  census.pdf      10m         15m    6        1      1        0

      Discounted (may only share a schedule): 11, listed by --all
      """
    expect output("map --all").contains("backup.tar")
  })
}

test "a connection can be rejected by the name of any file in its series" with scenarios {
  with_office(current_office(), () => {
    source = each("enroll_2020-01-31.csv", `enroll_{date}.csv`)
    expect output("reject {source} census.pdf") == `Rejected: enroll_{date}.csv -> census.pdf`
    expect output("map").starts_with("No likely flows yet.")
    expect not output("map --all --dot").contains(`.csv" -> "census.pdf"`)
    expect output("explain {source} census.pdf").ends_with("rejected by staff")
    expect output("check").starts_with("Nothing is known to be overdue.")
  })
}

test "a rejection survives a crash, and another made at the same time" with scenarios {
  with_office(current_office(), () => {
    reject = "reject enroll_2027.csv census.pdf"
    if each(true, false) {
      check_all_or_nothing(reject, reads: ["map"])
    } else {
      check_concurrent(reject, "reject backup.tar usage.log", reads: ["map --all"])
    }
  })
}

test "mistakes and damage are reported, and not passed over" with scenarios {
  with_office(current_office(), () => {
    expect run_command("reject backup.tar censis.pdf") == CommandResult {
      exit_code: 2,
      stderr: "upnext: \"censis.pdf\" hasn't been seen to update (names are relative to the watched folder)\n",
    }

    expect run_command("map --state elsewhere").stderr.contains("nothing has been recorded")

    write_file(".upnext/rejected.json", "")
    result = run_command("map")
    expect result.exit_code == 2 and result.stdout == "" and result.stderr.contains("is damaged")
  })
}

test "check lists what's overdue" with scenarios {
  with_office(current_office(), () => {
    result = run_command("check")
    expect result.exit_code == 1
    expect result.stdout.trim_end() == """
      OVERDUE since 2027-03-01 07:15:00: census.pdf
        It usually updates 10m after enroll_\{date}.csv, which updated at 2027-03-01 07:00:00.
        Cases: 6 supporting, 1 contradicting, 1 blind, 0 waiting.
      Watched until 2027-03-01 09:00:00.
      """
  })
}

test "a warning says if the two may only share a schedule" with scenarios {
  with_office(current_office(), () => {
    current_office().without(update(day(56, 2h), "usage.log")).write_journal()
    expect run_command("check").stdout.starts_with("""
      OVERDUE since 2027-03-01 02:30:00: usage.log
        It usually updates 1h after backup.tar, which updated at 2027-03-01 01:00:00.
        Cases: 7 supporting, 1 contradicting, 0 blind, 0 waiting; the two may only share a schedule.
      """)
  })
}

test "a refresh whose line in the journal is damaged isn't taken for a miss" with scenarios {
  with_office(current_office(), () => {
    write_file(".upnext/journal.jsonl", current_office().journal() + "\{\"type\":\"upda")
    expect output("check").starts_with("Nothing is known to be overdue.")
    expect output("explain enroll_2027.csv census.pdf")
      .contains("6 supporting, 0 contradicting, 2 blind")
    expect output("status").ends_with("everything (the journal is damaged)")
  })
}

test "check doesn't pass when nobody is watching" with scenarios {
  with_office(current_office(), () => {
    _ = output("reject enroll_2027.csv census.pdf")
    scenarios.move_clock(10m)
    result = run_command("check")
    expect result.exit_code == 3 and result.stdout.contains("blind since 2027-03-01 09:00:00")
  })
}

test "explain lists the cases behind the counts" with scenarios {
  with_office(current_office(), () => {
    expect output("explain enroll_2027.csv census.pdf") == """
      enroll_\{date}.csv -> census.pdf: a likely flow
      Cases: 6 supporting, 1 contradicting, 1 blind, 0 waiting.
      Usually takes 10m, and is late after 15m.
      Moved together, off any schedule, on 6 days.

      SOURCE UPDATED       CASE           FOLLOWED AFTER
      2027-02-22 09:00:00  supporting     10m
      2027-02-23 13:00:00  supporting     10m
      2027-02-24 10:00:00  supporting     10m
      2027-02-25 15:00:00  blind
      2027-02-26 08:00:00  supporting     10m
      2027-02-27 16:00:00  supporting     10m
      2027-02-28 11:00:00  supporting     10m
      2027-03-01 07:00:00  contradicting
      """
  })
}

test "status lists the series and the blind periods" with scenarios {
  with_office(current_office(), () => {
    expect output("status") == """
      Folder: /data
      Watched until 2027-03-01 09:00:00.

      SERIES             UPDATES  LAST SEEN            LAST CHANGED UNSEEN
      backup.tar               8  2027-03-01 01:00:00
      census.pdf               6  2027-02-28 11:10:00
      enroll_\{date}.csv        8  2027-03-01 07:00:00
      usage.log                8  2027-03-01 02:00:00

      BLIND FROM           UNTIL                TO
      2027-02-25 15:05:00  2027-02-25 16:00:00  everything
      """
  })
}

test "the map can be drawn by Graphviz" with scenarios {
  with_office(current_office(), () => {
    expect output("map --dot") == """
      digraph flows \{
        rankdir=LR;
        node [shape=box];
        "enroll_\{date}.csv" -> "census.pdf" [label="10m: 6 for, 1 against", style=solid];
      }
      """
  })
}

test "a flow carries on into the next academic year" with scenarios {
  with_office(office_of(aid_runs()), () => {
    expect output("map") == """
      Likely flows:
      SOURCE          TARGET      USUALLY  LATE AFTER  FOR  AGAINST  BLIND  WAITING
      aid_\{date}.csv  census.pdf      10m         15m    5        0      0        0
      """
  })
}

test "a connection that was rejected under last year's name doesn't come back" with scenarios {
  with_office(office_of(aid_runs()).rejecting([(`aid_{date}-26.csv`, "census.pdf")]), () => {
    expect output("map --all") == "No likely flows yet."
  })
}

// Files whose series have been renamed, each with the name that its rejections were saved under.
const renamed_styles: [(Str, Str)] = [
  ("aid_%Y-NEXT.csv", `aid_{date}-NEXT.csv`),
  ("%Y_NEXT/Fall/aid_%Y%m%d.csv", `{date}_NEXT/Fall/aid_{date}.csv`),
  ("enroll_%m-%d-%y.csv", "enroll_%m-%d-%y.csv"),
  ("enroll_%y%m%d_02%M.csv", `enroll_{date}_02%M.csv`),
  ("%d%b%y/census %B %-d, %Y.pdf", `%d%b%y/census %B %-d, {date}.pdf`),
  ("%Y/%d.%m.%Y.csv", `{date}/{date}.%m.%Y.csv`),
  ("%Y-NEXT/enroll_%y%m%d_02%M.csv", `{date}-NEXT/enroll_{date}_02%M.csv`),
  ("%y/%m/%d.csv", "%y/%m/%d.csv"),
  ("Enroll%b%d_%Y.csv", `Enroll%b%d_{date}.csv`),
  ("%Y%BFees.pdf", `{date}%BFees.pdf`),
  ("%Y/%m/%d_enroll.csv", `{date}/{date}/%d_enroll.csv`),
  ("%Y-%m/%d_enroll.csv", `{date}/%d_enroll.csv`),
  ("aid_%Y/%m/%d.csv", `aid_{date}/%m/%d.csv`),
  ("%y-%m-%d/Enroll%b%Y.csv", `{date}/Enroll%b{date}.csv`),
  ("%y-%m-%d/Enroll%b%Y.csv", `%y-%m-%d/Enroll%b{date}.csv`),
  ("%y/%m/%d/Enroll%b%Y.csv", `{date}/{date}/{date}/Enroll%b{date}.csv`),
]

// From 2023 to 2036.
type Seconds = Int where 1_700_000_000 <= it <= 2_100_000_000

test "a rejection covers the series that its files now belong to" (
  seconds: Seconds,
  is_source: Bool,
  is_still_recorded: Bool,
) with scenarios {
  (style, saved_style) = each(renamed_styles)
  at = Moment.from_seconds(seconds)
  saved = styled(saved_style, at)
  var files = List.filled_by(6, n => styled(style, at + 24h * (400 + n)))
  if is_still_recorded { files[0] = styled(style, at) }

  runs: List<Run> = files.map(file => if is_source { (file, some("b")) } else { ("a", some(file)) })
  pair: (Text, Text) = if is_source { (saved, "b") } else { ("a", saved) }
  with_office(office_of(runs).rejecting([pair]), () => {
    expect output("map").starts_with("No likely flows yet.")
    expect output("explain '{runs[1].0}' '{runs[1].1 else ""}'").ends_with("rejected by staff")
  })
}

test "a flow is found between files with two-digit years" with scenarios {
  with_office(office_of(enroll_runs()), () => {
    expect output("map") == """
      Likely flows:
      SOURCE             TARGET      USUALLY  LATE AFTER  FOR  AGAINST  BLIND  WAITING
      enroll_\{date}.csv  census.pdf      10m         15m    5        1      0        0
      """
  })
}

test "a flow is found between files with the month's name" with scenarios {
  with_office(office_of(styled_runs("enroll_%dMAR%y.csv", "census %B %-d, %Y.pdf")), () => {
    expect output("map") == """
      Likely flows:
      SOURCE             TARGET             USUALLY  LATE AFTER  FOR  AGAINST  BLIND  WAITING
      enroll_\{date}.csv  census \{date}.pdf      10m         15m    5        0      0        0
      """
  })
}

test "a flow is found with a time of day, and a dated folder" with scenarios {
  with_office(office_of(styled_runs("enroll_%m%d%y_%H%M.csv", "%y-%m-%d/census.pdf")), () => {
    expect output("map") == """
      Likely flows:
      SOURCE             TARGET             USUALLY  LATE AFTER  FOR  AGAINST  BLIND  WAITING
      enroll_\{date}.csv  \{date}/census.pdf      10m         15m    5        0      0        0
      """
  })
}

test "a missed report is flagged whatever the style of its extract's date" with scenarios {
  style =
    each("enroll_%Y-%m-%d.csv", "enroll_%m-%d-%y.csv", "enroll_%m%d%y.csv", "enroll_%d%b%y.csv")
  runs = styled_runs(style, "census.pdf") + [(styled(style, run_times[5]), none)]
  with_office(office_of(runs), () => {
    result = run_command("check")
    expect result.exit_code == 1 and result.stdout.starts_with("""
      OVERDUE since 2026-03-07 13:00:00: census.pdf
        It usually updates 10m after enroll_\{date}.csv,
      """)
  })
}

test "a rejection of one day's file covers its series" with scenarios {
  with_office(office_of(enroll_runs()).rejecting([("enroll_03-02-26.csv", "census.pdf")]), () => {
    expect output("map --all") == "No likely flows yet."
  })
}

test "numbers beside a date stay in the name" with scenarios {
  (source, target, names) = each(
    ("dept_21_01_08_2026.csv", "dept_01_01-27-26.csv", `dept_21_{date}.csv -> dept_01_{date}.csv`),
    (
      "cip_520201_13-13-26.csv",
      "plan_2026-45.csv",
      `cip_520201_13-13-26.csv -> plan_{date}-45.csv`,
    ),
  )
  with_office(office_of([(source, target)]), () => {
    expect output("reject {source} {target}") == "Rejected: {names}"
  })
}

test "a flow keeps its place after a long outage, and shows each miss" with scenarios {
  with_office(spring_office("++++++++++---------++"), () => {
    expect output("map --all") == """
      Likely flows:
      SOURCE      TARGET      USUALLY  LATE AFTER  FOR  AGAINST  BLIND  WAITING
      enroll.csv  census.pdf      10m         15m   12        9      0        0
      """
    expect output("explain enroll.csv census.pdf").count("  contradicting") == 9
  })
}

test "the first miss after a long outage brings a warning" with scenarios {
  with_office(spring_office("+".repeat(29) + "-".repeat(9) + "+-"), () => {
    result = run_command("check")
    expect result.exit_code == 1 and result.stdout.contains("30 supporting, 10 contradicting")
  })
}

test "an earlier outage is one miss when the next one begins" with scenarios {
  with_office(spring_office("+++++--+---++"), () => {
    expect output("map --all") == """
      Likely flows:
      SOURCE      TARGET      USUALLY  LATE AFTER  FOR  AGAINST  BLIND  WAITING
      enroll.csv  census.pdf      10m         15m    8        5      0        0
      """
  })
}

test "outages still count, and in full if the pair wasn't holding yet" with scenarios {
  with_office(spring_office(each("+++++--+---+", "++++---+++++")), () => {
    expect output("map --all") == "No likely flows yet."
  })
}

fn ignored(path: Str, to: Moment = end_of_spring) -> Record { unwatched(path, march(1), to) }

test "ignoring an old year doesn't hide this year's flow" with scenarios {
  with_office(spring_office("+++++++", "2026/").plus([ignored("2019")]), () => {
    expect output("map --all") == """
      Likely flows:
      SOURCE             TARGET             USUALLY  LATE AFTER  FOR  AGAINST  BLIND  WAITING
      \{date}/enroll.csv  \{date}/census.pdf      10m         15m    6        0      1        0
      """
    expect not run_command("check").stdout.contains("Blind to")
  })
}

test "ignoring this year or a later one does, and check says so" with scenarios {
  year = each("2026", "2027")
  with_office(spring_office("+++++++", "2026/").plus([ignored(year)]), () => {
    expect output("map --all") == "No likely flows yet."
    result = run_command("check")
    expect result.exit_code == 3 and result.stdout.ends_with("00:00:00.\nBlind to {year}.\n")
  })
}

test "check ends with each path that still blinded a series when last watched" with scenarios {
  more = [
    update(march(10), "out/a\u{1b}"),
    update(march(10), "in/a"),
    update(march(10), "2019/old"),
    update(march(10), "mended/a"),
    ignored("out/a\u{1b}"),
    ignored("in"),
    ignored("in", end_of_spring + 24h),
    ignored("2019"),
    ignored("mended", end_of_spring - 24h),
    ignored("unknown"),
  ]
  is_overdue = each(true, false)
  office = spring_office(if is_overdue { "+++++++-" } else { "+" }, "2026/")
  with_office(office.plus(more), () => {
    result = run_command("check")
    expect result.exit_code == if is_overdue { 1 } else { 3 }
    expect result.stdout.cut_text("2026-05-30 00:00:00.\n").1
      == "Blind to 2019.\nBlind to in.\nBlind to out/a\u{fffd}.\n"
  })
}

test "a source that's saved twice for each report is a flow" with scenarios {
  first_saves = List.filled_by(6, n => update(spring_times[n] - 4m, "enroll.csv"))
  with_office(spring_office("++++++").plus(first_saves), () => {
    expect output("map --all") == """
      Likely flows:
      SOURCE      TARGET      USUALLY  LATE AFTER  FOR  AGAINST  BLIND  WAITING
      enroll.csv  census.pdf      10m         15m   11        0      0        0
      """
  })
}

test "jobs that run at two times on a fortnightly calendar aren't a flow" with scenarios {
  mondays = List.filled_by(6, n => march(2 + 14 * n))
  runs = mondays.flat_map(monday => [monday + 8h, monday + 24h * 3 + 14h][..])
  records = runs.flat_map(at => [update(at, "enroll.csv"), update(at + 10m, "census.pdf")][..])
  with_office(spring_office("").plus(records), () => {
    expect output("map --all") == """
      No likely flows yet.

      Discounted (may only share a schedule):
      SOURCE      TARGET      USUALLY  LATE AFTER  FOR  AGAINST  BLIND  WAITING
      enroll.csv  census.pdf      10m         15m   12        0      0        0
      """
  })
}

test "a flow is confirmed and withdrawn by the name of any file in its series" with scenarios {
  with_office(current_office(), () => {
    names = ["enroll_2020-01-31.csv", `enroll_{date}.csv`]
    expect output("confirm {each(names)} census.pdf --within 7d")
      == `Confirmed: enroll_{date}.csv -> census.pdf`
    expect read_file(".upnext/confirmed.json")
      == `{"pairs":[[["enroll_{date}.csv","census.pdf"],{"within":604800}]],"naming":3}` + "\n"
    expect refusal("unconfirm census.pdf enroll_2027.csv")
      == "census.pdf -> enroll_2027.csv isn't confirmed"
    expect output("unconfirm {each(names)} census.pdf")
      == `Unconfirmed: enroll_{date}.csv -> census.pdf`
    expect refusal("unconfirm enroll_2027.csv census.pdf").ends_with("isn't confirmed")
  })
}

test "confirm says why it refuses a pair, and saves nothing" with scenarios {
  office = office_of([("a_2026", "b"), ("late", none), ("c", "d")])
  with_office(office.rejecting([("c", "d"), ("d", "b")]), () => {
    (arguments, reason) = each(
      ("a_2026 e", `"e" hasn't been seen to update`),
      ("e b", `"e" hasn't been seen to update`),
      ("a_2026 a_2027", `can't confirm a_{date} -> a_{date}: both ends are the same series`),
      ("late b", "can't confirm late -> b: the target has never been seen to follow that source"),
      ("c d", "can't confirm c -> d: it has been rejected"),
      ("d b", "can't confirm d -> b: it has been rejected"),
      ("a_2026 b --within 0s", "--within"),
      ("a_2026 b --within soon", "--within has to be a length of time"),
    )
    expect refusal("confirm {arguments}").starts_with(reason)
    expect read_file(".upnext/confirmed.json") is none
  })
}

test "a flow can be unconfirmed when the journal has lost everything" with scenarios {
  with_office(current_office(), () => {
    _ = output("confirm enroll_2027.csv census.pdf")
    write_file(".upnext/journal.jsonl", "")
    expect output("unconfirm enroll_2027.csv census.pdf").starts_with("Unconfirmed")
  })
}

test "damage to the confirmations is an error, and isn't saved over" with scenarios {
  with_office(current_office(), () => {
    damaged = each(
      "",
      `{}`,
      `{"pairs":[[["a","b"],{"within":60}]`,
      `{"pairs":[[["a","b"],{"withim":60}]]}`,
      `{"pairs":[[["a","b"],{"within":-60}]]}`,
      `{"pairs":[[["a","a"],{}]]}`,
    )
    write_file(".upnext/confirmed.json", damaged)
    for command in ["map", "check", "confirm backup.tar usage.log", "unconfirm a b"] {
      expect refusal(command).starts_with("confirmed.json is damaged")
    }

    expect read_file(".upnext/confirmed.json") == damaged
  })
}

test "a confirmed flow comes first on the map, and is drawn in bold" with scenarios {
  with_office(current_office(), () => {
    _ = output("confirm usage.log backup.tar")
    _ = output("confirm backup.tar usage.log")
    expect output("map") == """
      Confirmed flows:
      SOURCE      TARGET      USUALLY  LATE AFTER  FOR  AGAINST  BLIND  WAITING
      backup.tar  usage.log        1h      1h 30m    8        0      0        0
      usage.log   backup.tar      23h      1d 10h    6        0      1        1

      Likely flows:
      SOURCE             TARGET      USUALLY  LATE AFTER  FOR  AGAINST  BLIND  WAITING
      enroll_\{date}.csv  census.pdf      10m         15m    6        1      1        0

      Discounted (may only share a schedule): 9, listed by --all
      """
    expect output("map --dot") == """
      digraph flows \{
        rankdir=LR;
        node [shape=box];
        "backup.tar" -> "usage.log" [label="1h: 8 for, 0 against", style=bold];
        "usage.log" -> "backup.tar" [label="23h: 6 for, 0 against", style=bold];
        "enroll_\{date}.csv" -> "census.pdf" [label="10m: 6 for, 1 against", style=solid];
      }
      """
    expect output("map --dot --all").count(`"backup.tar" -> "usage.log"`) == 1
  })
}

test "--within is the remedy for a source that's saved well before its last save" with scenarios {
  first_saves = List.filled_by(6, n => update(spring_times[n] - 6m, "enroll.csv"))
  with_office(spring_office("++++++").plus(first_saves), () => {
    expect output("map --all") == "No likely flows yet."

    // Each confirmation replaces the one before.
    for (within, numbers) in [
      ("--within 20m", "10m 20m 11 0 0 0"),
      ("", "10m 15m 6 5 0 0"),
      ("--within 1h", "10m 1h 11 0 0 0"),
      ("--within 1m", "10m 15m 6 5 0 0"),
    ] {
      _ = output("confirm enroll.csv census.pdf {within}")
      expect first_row() == "enroll.csv census.pdf {numbers}"
    }
  })
}

test "explain judges a confirmed flow's cases by its own deadline" with scenarios {
  with_office(spring_office("+-+-"), () => {
    _ = output("confirm enroll.csv census.pdf --within 1d")
    expect output("explain enroll.csv census.pdf") == """
      enroll.csv -> census.pdf: confirmed by staff
      Cases: 3 supporting, 1 contradicting, 0 blind, 0 waiting.
      Usually takes 10m, and is late after 1d.

      SOURCE UPDATED       CASE           FOLLOWED AFTER
      2026-03-02 09:10:00  supporting     10m
      2026-03-03 14:25:00  supporting     21h 32m
      2026-03-04 11:47:00  supporting     10m
      2026-03-05 16:03:00  contradicting
      """
  })
}

test "confirming a step in a chain, or its shortcut, changes no other pair" with scenarios {
  summaries = List.filled_by(8, n => update(spring_times[n] + 30m + 20s * n, "summary.pdf"))
  with_office(spring_office("++++++++").plus(summaries), () => {
    before = output("map --all --dot").lines()
    expect output("map").contains("explained by another flow")

    (source, target) = each(
      ("enroll.csv", "census.pdf"),
      ("census.pdf", "summary.pdf"),
      ("enroll.csv", "summary.pdf"),
    )
    _ = output("confirm {source} {target} --within 2d")
    expect output("map --all --dot").lines().filter(line => not line.contains("bold"))
      == before.filter(line => not line.contains("\"{source}\" -> \"{target}\""))

    _ = output("unconfirm {source} {target}")
    expect output("map --all --dot").lines() == before
  })
}

test "a confirmed flow is still listed when the journal no longer shows it" with scenarios {
  with_office(current_office(), () => {
    _ = output("confirm enroll_2027.csv census.pdf --within 1h")
    left = [update(day(50), "census.pdf"), update(day(51), "enroll_2027.csv")]
    Office.watched(day(49), day(56, 9h)).plus(left[..each(0..=2)]).write_journal()
    expect output("map") == """
      Confirmed flows:
      SOURCE             TARGET      USUALLY  LATE AFTER  FOR  AGAINST  BLIND  WAITING
      enroll_\{date}.csv  census.pdf        -           -    -        -      -        -

      No likely flows yet.
      """
    expect output("map --dot").contains(`"census.pdf" [label="-: - for, - against", style=bold];`)
    expect output("explain enroll_2027.csv census.pdf")
      == `enroll_{date}.csv -> census.pdf: confirmed by staff`
    expect output("check").starts_with("Nothing is known to be overdue.")

    _ = output("{each("unconfirm", "reject")} enroll_2027.csv census.pdf")
    expect output("map") == "No likely flows yet."
  })
}

test "a rejection ends a confirmation for good" with scenarios {
  with_office(office_of(aid_runs()), () => {
    _ = output("confirm aid_2027.csv census.pdf")
    if each(true, false) {
      _ = output("reject aid_2027.csv census.pdf")
    } else {
      write_file(".upnext/rejected.json", `{"pairs":[["aid_{date}-26.csv","census.pdf"]]}`)
    }

    expect refusal("unconfirm aid_2027.csv census.pdf").ends_with("isn't confirmed")
    expect refusal("confirm aid_2027.csv census.pdf").contains("rejected")
    expect output("map --all") == "No likely flows yet."
    expect output("explain aid_2027.csv census.pdf").ends_with("rejected by staff")
  })
}

const rulings: [Str] = [
  "confirm enroll.csv census.pdf --within 2h",
  "confirm census.pdf enroll.csv",
  "unconfirm enroll.csv census.pdf",
  "reject enroll.csv census.pdf",
]

fn with_confirmed_flow(scene: fn()) {
  with_office(office_of(styled_runs("enroll.csv", "census.pdf")), () => {
    _ = output("confirm enroll.csv census.pdf")
    scene()
  })
}

test "a change to a confirmation survives a crash" with scenarios {
  with_confirmed_flow(() => check_all_or_nothing(each(rulings), reads: ["map"]))
}

test "rulings that are made at the same time all count" with scenarios {
  set_time_limit(120s)
  with_confirmed_flow(() => check_concurrent(each(rulings), each(rulings), reads: ["map"]))
}

// The extract is nightly, and the weekly report follows Monday's. The census stopped on 22 March,
// and the watcher was restarted on the 27th.
fn cron_office() -> Office {
  var records: List<Record> = [watched(march(27, 14h), march(37))]
  for n in 0..35 {
    midnight = march(2 + n)
    records.push(update(midnight + 2h, "enroll_{time.date(midnight)}.csv"))
    if n % 7 == 0 and n < 28 { records.push(update(midnight + 3h, "weekly.pdf")) }
    if n < 20 { records.push(update(midnight + 6h, "census.pdf")) }
  }

  Office.watched(march(1), march(27, 12h)).plus(records)
}

test "flows that run by cron are mapped and flagged while they're confirmed" with scenarios {
  with_office(cron_office(), () => {
    expect output("confirm enroll_2026-03-02.csv census.pdf --within 1h")
      == `Confirmed: enroll_{date}.csv -> census.pdf`
    expect output(`confirm enroll_{date}.csv weekly.pdf --within 7d`)
      == `Confirmed: enroll_{date}.csv -> weekly.pdf`
    expect output("map") == """
      Confirmed flows:
      SOURCE             TARGET      USUALLY  LATE AFTER  FOR  AGAINST  BLIND  WAITING
      enroll_\{date}.csv  census.pdf       4h          6h   20       15      0        0
      enroll_\{date}.csv  weekly.pdf       1h          7d   22        2     11        0

      No likely flows yet.

      Discounted (may only share a schedule): 1, listed by --all
      """

    result = run_command("check")
    expect result.exit_code == 1 and result.stdout.trim_end() == """
      OVERDUE since 2026-03-22 08:00:00: census.pdf
        It usually updates 4h after enroll_\{date}.csv, which updated at 2026-03-22 02:00:00.
        Cases: 20 supporting, 15 contradicting, 0 blind, 0 waiting; confirmed by staff.
      OVERDUE since 2026-03-31 04:00:00: weekly.pdf
        It usually updates 1h after enroll_\{date}.csv, which updated at 2026-03-24 02:00:00.
        Cases: 22 supporting, 2 contradicting, 11 blind, 0 waiting; confirmed by staff.
      The watcher has been blind since 2026-04-06 00:00:00.
      """

    expect output(`reject enroll_{date}.csv census.pdf`)
      == `Rejected: enroll_{date}.csv -> census.pdf`
    expect refusal("confirm enroll_2026-03-09.csv census.pdf").contains("rejected")
    expect output(`unconfirm enroll_{date}.csv weekly.pdf`)
      == `Unconfirmed: enroll_{date}.csv -> weekly.pdf`
    expect output("map") == """
      No likely flows yet.

      Discounted (may only share a schedule): 1, listed by --all
      """
    expect run_command("check").exit_code == 3
  })
}

test "each kind of blind time postpones a confirmed flow's warning, and only once" with scenarios {
  // These overlap each other, and the restart from 12:00 to 14:00.
  hidden: List<Record> = [
    unwatched("weekly.pdf", march(27, 11h), march(27, 13h)),
    unwatched("enroll_2026.csv", march(27, 10h), march(27, 15h)),
  ]
  with_office(cron_office().plus(hidden), () => {
    _ = output("confirm enroll_2026.csv weekly.pdf --within 7d")
    expect overdue() == ["2026-03-31 07:00:00: weekly.pdf"]

    // A damaged line blinds the day between two extracts.
    line = history.lines_of([update(march(30, 2h), "enroll_2026-03-30.csv")])
    write_file(".upnext/journal.jsonl", cron_office().journal().replace(line, "?\n" + line))
    expect overdue() == ["2026-04-01 04:00:00: weekly.pdf"]
  })
}

test "a confirmed flow doesn't warn until its wait has been watched" with scenarios {
  with_office(cron_office(), () => {
    // Months have gone by, but only 12 days and 20 hours of them were in view.
    _ = output("confirm enroll_2026.csv weekly.pdf --within 12d20h1s")
    expect overdue() == []
    _ = output("confirm enroll_2026.csv weekly.pdf --within 12d20h")
    expect overdue() == ["2026-04-06 00:00:00: weekly.pdf"]
  })
}

test "a change that's found after a blind period starts the wait again" with scenarios {
  (from, to) = (march(27, 12h), march(27, 14h))
  found = changed_unseen(from + 1h, "weekly.pdf", from, to)
  with_office(cron_office().plus([found]), () => {
    _ = output("confirm enroll_2026.csv weekly.pdf --within 10d")
    expect overdue() == []
    _ = output("confirm enroll_2026.csv weekly.pdf --within 7d")
    expect overdue() == ["2026-04-04 02:00:00: weekly.pdf"]
  })
}

test "a likely flow that's confirmed waits for --within too" with scenarios {
  with_office(current_office(), () => {
    _ = output("confirm enroll_2027.csv census.pdf --within 3h")
    expect overdue() == []
    _ = output("confirm enroll_2027.csv census.pdf --within 1h")
    expect overdue() == ["2027-03-01 08:00:00: census.pdf"]
    _ = output("unconfirm enroll_2027.csv census.pdf")
    expect overdue() == ["2027-03-01 07:15:00: census.pdf"]
  })
}

test "a target with a likely and a confirmed source gets the earlier warning" with scenarios {
  more = [update(spring_times[0] + 5m, "grades.csv"), update(spring_times[7] - 1h, "grades.csv")]
  with_office(spring_office("+++++++-").plus(more), () => {
    _ = output("confirm grades.csv census.pdf --within 2h")
    expect overdue() == ["2026-03-09 15:56:00: census.pdf"]
    _ = output("confirm grades.csv census.pdf --within 1h")
    expect overdue() == ["2026-03-09 15:41:00: census.pdf"]
  })
}

test "a shared schedule doesn't warn of a target that has a confirmed source" with scenarios {
  with_office(current_office(), () => {
    current_office().without(update(day(56, 2h), "usage.log")).write_journal()
    expect overdue().size == 2
    _ = output("confirm census.pdf usage.log --within 7d")
    expect overdue() == ["2027-03-01 07:15:00: census.pdf"]
  })
}

test "a renamed series is shown under its current name, and found by any" with scenarios {
  with_office(current_office(), () => {
    (map, cases) = (output("map --all"), output("explain enroll_2027.csv census.pdf"))
    write_file(
      ".upnext/journal.jsonl",
      current_office().journal().replace("enroll_2027-02", "early_2027-02"),
    )
    write_file(".upnext/renamed.json", `{"current_names":{"early_{date}.csv":"enroll_{date}.csv"}}`)
    source = each(`early_{date}.csv`, "early_2020.csv", `enroll_{date}.csv`, "enroll_2020.csv")
    expect output("map --all") == map and output("explain {source} census.pdf") == cases
  })
}

test "damage to the renames is an error, and isn't saved over" with scenarios {
  with_office(current_office(), () => {
    damaged = each(
      "",
      `{}`,
      `{"current_names":{"a":"b"`,
      `{"current_names":{"a":"a"}}`,
      `{"current_names":{"a":"b","b":"a"}}`,
      `{"current_names":{"a":"b","a":"c"}}`,
    )
    write_file(".upnext/renamed.json", damaged)
    for command in ["map", "check", "status", "reject a b", "unconfirm a b", "rename a b"] {
      expect refusal(command).starts_with("renamed.json is damaged")
    }

    expect read_file(".upnext/renamed.json") == damaged
  })
}

// The extract and the report each had one name for three days, and then another.
fn renamed_runs() -> List<Run> {
  List.filled_by(6, n => if n < 3 { ("aid_2025-26", some("old")) } else { ("in", some("new")) })
}

fn rename_both() {
  _ = output("rename aid_2027 in")
  _ = output("rename old new")
}

test "a rejection goes with a renamed series, and ends its other names' confirmation"
    with scenarios {
  saved = (each(`aid_{date}`, `aid_{date}-26`, "in"), each("old", "new"))
  with_office(office_of(renamed_runs()).rejecting([saved, ("old", "in")]), () => {
    if each(true, false) {
      _ = output(if saved.1 == "old" { "confirm in new" } else { "confirm aid_2027 old" })
    }

    rename_both()
    expect output("map --all") == "No likely flows yet."
    expect output("explain aid_2027 old") == "in -> new: rejected by staff"
    expect refusal("confirm in new").ends_with("it has been rejected")
    expect refusal("unconfirm in new").ends_with("isn't confirmed")
  })
}

test "a confirmation goes with a renamed series, and keeps the longest --within" with scenarios {
  with_office(office_of(renamed_runs()), () => {
    _ = output("confirm aid_2027 old {each("", "--within 1h", "--within 2h")}")
    _ = output("confirm aid_2027 new --within 2h")
    if each(true, false) { _ = output("confirm in new {each("", "--within 1h")}") }
    rename_both()
    expect first_row() == "in new 10m 2h 6 0 0 0"
    expect output("map --dot").count("bold") == 1
  })
}

test "confirm and unconfirm replace what was saved under any of a flow's names" with scenarios {
  with_office(office_of(renamed_runs()), () => {
    _ = output("confirm aid_2027 old --within 2h")
    if each(true, false) { _ = output("confirm in new --within 3h") }
    rename_both()
    if each(true, false) {
      expect output("confirm aid_2027 old") == "Confirmed: in -> new"
      expect first_row() == "in new 10m 15m 6 0 0 0"
    }

    expect output("unconfirm {each("aid_2027", "in")} old") == "Unconfirmed: in -> new"
    expect output("map").starts_with("Likely flows:")
  })
}

test "a renamed flow that the journal has lost still goes by its earlier names" with scenarios {
  with_office(office_of(renamed_runs()), () => {
    _ = output("confirm aid_2027 old")
    rename_both()
    Office { records: [started(day(49))] }.write_journal()
    expect first_row() == "in new - - - - - -"
    expect output("explain aid_2027 old") == "in -> new: confirmed by staff"
    expect output("{each("unconfirm", "reject")} aid_2027 old").ends_with("in -> new")
    expect output("map") == "No likely flows yet."
  })
}

// The report had three names in March 2026, and its extract had two.
fn changing_office() -> Office {
  times = march_times[..12] + [march(14, 9h + 29m)]
  runs: List<Run> = List.filled_by(13, n => {
    extract = if n < 9 { "enroll" } else { "students" }
    report = if n < 7 { "census" } else if n < 11 { "census_report" } else { "final/census" }
    ("{extract}_{time.date(times[n])}.csv", some("{report}.pdf"))
  })

  Office.watched(march(2), march(15)).plus(records_of(runs, times))
}

test "a renamed report and its renamed extract keep their history" with scenarios {
  with_office(changing_office(), () => {
    blind = "The watcher has been blind since 2026-03-15 00:00:00.\n"
    expect run_command("check") == CommandResult {
      exit_code: 1,
      stdout: """
        OVERDUE since 2026-03-09 10:19:00: census.pdf
          It usually updates 10m after enroll_\{date}.csv, which updated at 2026-03-09 10:04:00.
          Cases: 7 supporting, 2 contradicting, 0 blind, 0 waiting.
        {blind}
        """,
    }

    expect output("rename census.pdf census_report.pdf")
      == "Renamed: census.pdf is now census_report.pdf"
    expect run_command("check")
      == CommandResult { exit_code: 3, stdout: "Nothing is known to be overdue.\n{blind}" }
    expect output("rename enroll_2026-03-02.csv students_2026-03-12.csv")
      == `Renamed: enroll_{date}.csv is now students_{date}.csv`
    expect output("rename census.pdf final/census.pdf")
      == "Renamed: census_report.pdf is now final/census.pdf"
    expect refusal("rename final/census.pdf census.pdf").contains("same series")
    expect output("map") == """
      Likely flows:
      SOURCE               TARGET            USUALLY  LATE AFTER  FOR  AGAINST  BLIND  WAITING
      students_\{date}.csv  final/census.pdf      10m         15m   13        0      0        0

      Discounted (may only share a schedule): 1, listed by --all
      """
    expect output("status") == """
      Folder: /office
      {blind}
      SERIES               UPDATES  LAST SEEN            LAST CHANGED UNSEEN
      final/census.pdf          13  2026-03-14 09:39:00
      students_\{date}.csv       13  2026-03-14 09:29:00
      """
  })
}

test "rename says why it refuses, and saves nothing" with scenarios {
  found = changed_unseen(march(11), "found", march(11), march(12))
  with_office(changing_office().plus([found]), () => {
    _ = output("confirm enroll_2026.csv census.pdf")
    (arguments, reason) = each(
      ("census.pdf other", `"other" hasn't been seen to update`),
      ("other census.pdf", `"other" hasn't been seen to update`),
      ("census.pdf found", `"found" hasn't been seen to update`),
      ("enroll_2026.csv enroll_2027.csv", `they're already the same series, enroll_{date}.csv`),
      ("enroll_2026.csv census.pdf", `enroll_{date}.csv -> census.pdf is a confirmed flow`),
      ("census.pdf enroll_2026.csv", `enroll_{date}.csv -> census.pdf is a confirmed flow`),
      ("a b --state elsewhere", "nothing has been recorded"),
    )
    expect refusal("rename {arguments}").contains(reason)
    expect read_file(".upnext/renamed.json") is none
  })
}

test "a confirmed flow's ends can be joined once it's unconfirmed or rejected" with scenarios {
  with_office(office_of(renamed_runs()), () => {
    _ = output("confirm old new")
    _ = output("rename new in")
    expect refusal("rename old new")
      .ends_with("old -> in is a confirmed flow, so unconfirm it first")
    _ = output("{each("unconfirm", "reject")} old new")
    expect output("rename old new") == "Renamed: old is now in"
    expect not output("map").contains("Confirmed")
  })
}

test "a rename survives a crash" with scenarios {
  with_office(office_of(renamed_runs()), () => {
    if each(true, false) { _ = output("rename aid_2027 old") }
    check_all_or_nothing("rename old new", reads: ["status"])
  })
}

test "a rename and a ruling that are made at the same time both count" with scenarios {
  set_time_limit(120s)
  with_office(office_of(renamed_runs()), () => {
    other = each("rename new old", "rename new in", "confirm old new", "confirm aid_2027 old")
    (first, second) = each(("rename old new", other), (other, "rename old new"))
    check_concurrent(first, second, reads: ["status", "map"])
  })
}

// The report followed ten of twelve extracts, by way of a step that was seen on the first days.
fn chain_office(days_seen: Int) -> Office {
  var records = List<Record>()
  for n in 0..12 {
    records.push(update(march_times[n], "enroll.csv"))
    if n < days_seen { records.push(update(march_times[n] + 5m, "work/clean.csv")) }
    if n < 10 { records.push(update(march_times[n] + 10m, "census.pdf")) }
  }

  Office.watched(march(2), march(14)).plus(records)
}

test "a stale report is flagged while its chain's middle step is ignored" with scenarios {
  hidden = unwatched("work", march(10), march(14))
  with_office(chain_office(8).plus([hidden]), () => {
    result = run_command("check")
    expect result.exit_code == 1 and result.stdout.trim_end() == """
      OVERDUE since 2026-03-12 15:41:00: census.pdf
        It usually updates 10m after enroll.csv, which updated at 2026-03-12 15:26:00.
        Cases: 10 supporting, 2 contradicting, 0 blind, 0 waiting.
      The watcher has been blind since 2026-03-14 00:00:00.
      Blind to work.
      """
    expect output("explain enroll.csv census.pdf").lines()[0].ends_with("explained by another flow")

    _ = output("reject enroll.csv census.pdf")
    expect overdue() == []
  })
}

test "with every step in view, only the first missing one is flagged" with scenarios {
  with_office(chain_office(10), () => {
    result = run_command("check")
    expect result.exit_code == 1 and result.stdout.trim_end() == """
      OVERDUE since 2026-03-12 15:33:30: work/clean.csv
        It usually updates 5m after enroll.csv, which updated at 2026-03-12 15:26:00.
        Cases: 10 supporting, 2 contradicting, 0 blind, 0 waiting.
      The watcher has been blind since 2026-03-14 00:00:00.
      """
  })
}

// Two files that were saved at random in office hours, in seconds from 2 March 2026.
const often: [Int] = [
  48540, 204790, 222589, 296416, 379916, 386433, 400365, 483618, 492303, 552039, 553910, 576527,
  577296, 640572, 650976, 658308, 721528, 819102, 819151, 826265, 826689, 833045, 915505, 1073347,
  1075709, 1078329, 1086010, 1087043, 1093003, 1156613, 1160512, 1174799, 1247375, 1249423,
  1423604, 1434131, 1443231, 1500930, 1594960, 1678195, 1691984, 1696312, 1760419, 1771405,
  1783095, 1871686, 1948103, 2021058, 2033720, 2042430, 2105123, 2120858, 2285465, 2364324,
  2370649, 2374396, 2458658, 2473443, 2629073, 2716106, 2729242, 2729539, 2731289, 2811345,
  2820059, 2889221, 2907710, 2985941, 2986064, 3075814, 3141092, 3225703, 3237971, 3336326,
  3416683, 3425591, 3429226, 3506844, 3512563, 3590562, 3659434, 3659778, 3680196, 3746816,
  3774184, 3775971, 3939108, 3945041, 4019302, 4111416, 4188421, 4192686, 4199249, 4206397,
  4284301, 4287195, 4292154, 4356554, 4358713, 4366292, 4467370, 4613514, 4619066, 4712543,
  4714647, 4724525, 4726724, 4877951, 4957551, 4965363, 5050919, 5056244, 5056515, 5057031,
  5060964, 5145761, 5154057, 5222539, 5234757, 5315142, 5392941, 5397236, 5411148, 5482902,
  5490580, 5495536, 5571573, 5577770, 5646377, 5740576, 5747008, 5828096, 5922502, 5924620,
  5935797, 5991140, 5994580, 6081686, 6084275, 6169636, 6183132, 6251650, 6251838, 6337216,
  6346644, 6346668, 6349380, 6367138, 6427398, 6522943, 6605731, 6611270, 6699497, 6701371,
  6710032, 6780421, 6795546, 6855763, 6857835, 6865491, 6970249, 7045216, 7048230, 7053386,
  7128204, 7129849, 7133137, 7139264, 7204845, 7224566, 7225493, 7291623, 7292796, 7300589,
  7462413, 7474492, 7557147, 7568438, 7633855, 7729841,
]

const seldom: [Int] = [
  1337508, 1501517, 2106740, 2385125, 3153906, 3249479, 3855797, 4798153, 5566757, 6003315,
  6271353, 7727568,
]

test "a file that's saved often doesn't feed one that's saved seldom" with scenarios {
  saves = often.map(seconds => update(march(2, 1s * seconds), "a.csv"))
    + seldom.map(seconds => update(march(2, 1s * seconds), "b.pdf"))
  with_office(Office.watched(march(2), march(92)).plus(saves), () => {
    expect output("map") == """
      No likely flows yet.

      Discounted (may only share a schedule): 1, listed by --all
      """
  })
}

test "five follow-ups carry a flow through an outage, with two saves before each" with scenarios {
  var records = List<Record>()
  for n, at in march_times {
    records += [update(at - 2m, "enroll.csv"), update(at, "enroll.csv")]
    if n < 5 or n >= 25 { records.push(update(at + 10m, "census.pdf")) }
  }

  with_office(Office.watched(march(2), march(29)).plus(records), () => {
    expect output("map") == """
      Likely flows:
      SOURCE      TARGET      USUALLY  LATE AFTER  FOR  AGAINST  BLIND  WAITING
      enroll.csv  census.pdf      10m         15m   13       40      0        0

      Discounted (may only share a schedule): 1, listed by --all
      """
  })
}

test "a date is found after a small letter, and in folders that have other text" with scenarios {
  var records = List<Record>()
  daily = ["%Y/%m/%d_enroll.csv", "aid_%Y/%m/%d.csv", "Enroll%b%d_%Y.csv", "%Y/%m/%d-%m-%Y.txt"]
  for minute, style in daily {
    for at in [march(2, 9h + 1m * minute), march(3, 9h + 1m * minute)] {
      records.push(update(at, styled(style, at)))
    }
  }

  others = [
    "CensusFall2025.pdf", "CensusSpring2026.pdf", "2025FallFees.pdf", "2026SpringFees.pdf",
    "shortfall2026.csv", "ENROLLMAR2026.csv",
  ]
  for hour, file in others { records.push(update(march(4, 1h * hour), file)) }
  with_office(Office.watched(march(2), march(14)).plus(records), () => {
    expect output("status") == """
      Folder: /office
      The watcher has been blind since 2026-03-14 00:00:00.

      SERIES                           UPDATES  LAST SEEN            LAST CHANGED UNSEEN
      Census\{date}.pdf                       2  2026-03-04 01:00:00
      ENROLLMAR\{date}.csv                    1  2026-03-04 05:00:00
      Enroll\{date}.csv                       2  2026-03-03 09:02:00
      aid_\{date}/\{date}/\{date}.csv           2  2026-03-03 09:01:00
      shortfall\{date}.csv                    1  2026-03-04 04:00:00
      \{date}/\{date}/\{date}.txt               2  2026-03-03 09:03:00
      \{date}/\{date}/\{date}_enroll.csv        2  2026-03-03 09:00:00
      \{date}Fees.pdf                         2  2026-03-04 03:00:00
      """
  })
}

test "rulings that the last release saved apply to their files' series now" with scenarios {
  var records = List<Record>()
  for n in 0..12 {
    records += [
      update(march_times[n], if n < 6 { "EnrollFeb2026.csv" } else { "EnrollMar2026.csv" }),
      update(march_times[n] + 10m, if n < 6 { "CensusSpring2026.pdf" } else { "final.pdf" }),
      update(march_times[n] + 3h, "backup.tar"),
    ]
  }

  office = Office.watched(march(2), march(14)).plus(records)
  with_office(office.rejecting([(`EnrollFeb{date}.csv`, "backup.tar")]), () => {
    write_file(".upnext/confirmed.json", `{"pairs":[[["EnrollFeb{date}.csv","final.pdf"],{}]]}`)
    write_file(".upnext/renamed.json", `{"current_names":{"CensusSpring{date}.pdf":"final.pdf"}}`)
    expect output("map") == """
      Confirmed flows:
      SOURCE            TARGET     USUALLY  LATE AFTER  FOR  AGAINST  BLIND  WAITING
      Enroll\{date}.csv  final.pdf      10m         15m   12        0      0        0

      Likely flows:
      SOURCE     TARGET      USUALLY  LATE AFTER  FOR  AGAINST  BLIND  WAITING
      final.pdf  backup.tar   2h 50m      4h 15m   12        0      0        0

      Discounted (may only share a schedule): 3, listed by --all
      """
  })
}

// Each of these was saved under the second release's name for its files.
const second_styles: [(Str, Str)] = [
  ("Enroll%b%d_%Y.csv", `Enroll%b%d_{date}.csv`),
  ("%Y%BFees.pdf", `{date}%BFees.pdf`),
  ("%Y/%m/%d_enroll.csv", `{date}/{date}/%d_enroll.csv`),
  ("aid_%Y/%m/%d.csv", `aid_{date}/%m/%d.csv`),
  ("enroll_%Y-%m-%d.csv", `enroll_{date}.csv`),
]

// Runs of a script on six days, and the name that an earlier file of its had.
fn restyled_runs(style: (Str, Str), at: Moment, is_still_recorded: Bool) -> (List<Text>, Text) {
  var files = List.filled_by(6, n => styled(style.0, at + 24h * (400 + n)))
  if is_still_recorded { files[0] = styled(style.0, at) }
  (files, styled(style.1, at))
}

test "a saved rename joins the series that its files now belong to, and keeps its rejections" (
  seconds: Seconds,
  is_earlier: Bool,
  is_still_recorded: Bool,
) with scenarios {
  (files, saved) =
    restyled_runs(each(second_styles), Moment.from_seconds(seconds), is_still_recorded)
  runs: List<Run> = List.filled_by(6, n => (if n < 3 { files[n] } else { "in" }, some("out")))
  (from, to): (Text, Text) = if is_earlier { (saved, "in") } else { ("in", saved) }
  with_office(office_of(runs).rejecting([("out", to)]), () => {
    write_file(".upnext/renamed.json", "\{\"current_names\":\{\"{from}\":\"{to}\"}}")
    name: Text = if is_earlier { "in" } else { series.name_of(files[0]) }
    expect first_row() == "{name} out 10m 15m 6 0 0 0"
    expect output("explain out {files[1]}") == "out -> {name}: rejected by staff"

    _ = output("rename out {files[1]}")
    expect output("status").lines()[4].words().list()[..2].join(" ") == "{name} 12"
  })
}

test "a saved confirmation is of the series that its files now belong to, until it's withdrawn" (
  seconds: Seconds,
  is_still_recorded: Bool,
) with scenarios {
  (files, saved) =
    restyled_runs(each(second_styles), Moment.from_seconds(seconds), is_still_recorded)
  with_office(office_of(files.map(file => (file, some("out")))), () => {
    write_file(
      ".upnext/confirmed.json",
      "\{\"pairs\":[[[\"{saved}\",\"out\"],\{\"within\":3600}]]}",
    )
    name = series.name_of(files[0])
    expect first_row() == "{name} out 10m 1h 6 0 0 0" and output("map --dot").count("bold") == 1

    if each(true, false) {
      _ = output("confirm {files[1]} out")
      expect first_row() == "{name} out 10m 15m 6 0 0 0"
    }

    expect output("unconfirm {files[1]} out") == "Unconfirmed: {name} -> out"
    expect output("map").starts_with("Likely flows:")
  })
}

// The second release took these for one series, whose name only the last still has.
fn parted_runs() -> List<Run> {
  ["InFall2026", "InFall2026", "InFall2026-01-08"].map(file => (file, some("out")))
}

test "a confirmed series that has come apart is confirmed in each part, by itself" with scenarios {
  with_office(office_of(parted_runs()), () => {
    write_file(".upnext/confirmed.json", `{"pairs":[[["InFall{date}","out"],{}]]}`)
    expect output("map --dot").count("bold") == 2
    (withdrawn, kept) = each((`In{date}`, `InFall{date}`), (`InFall{date}`, `In{date}`))
    _ = output("unconfirm {withdrawn} out")
    expect first_row().starts_with("{kept} out") and output("map --dot").count("bold") == 1
  })
}

test "a rename covers each part of such a series only if the last release saved it" with scenarios {
  with_office(office_of(parted_runs()), () => {
    is_old = each(true, false)
    if is_old {
      write_file(".upnext/renamed.json", `{"current_names":{"InFall{date}":"out"}}`)
    } else {
      _ = output("rename InFall2026-01-08 out")
    }

    expect output("status").contains(`In{date}`) == not is_old
  })
}

test "saved renames of series that are now one don't undo each other" with scenarios {
  runs: List<Run> = [("InJan2026", some("a")), ("InFeb2026", some("b"))]
  with_office(office_of(runs), () => {
    (saved, expected) = each(
      (`"InJan{date}":"InFeb{date}"`, `In{date} 2, a 1, b 1`),
      (`"InJan{date}":"a","InFeb{date}":"b"`, "b 4"),
      (`"InJan{date}":"a","b":"InFeb{date}"`, "a 4"),
      (`"a":"InJan{date}","b":"InFeb{date}"`, `In{date} 4`),
    )
    write_file(".upnext/renamed.json", "\{\"current_names\":\{{saved}}}")
    rows = output("status").lines()[4..].map(row => row.words().list()[..2].join(" "))
    expect rows.join(", ") == expected
  })
}

test "saved confirmations that are now one keep the longest --within" with scenarios {
  with_office(office_of([("InJan2026", some("out")), ("InFeb2026", some("out"))]), () => {
    (first, second) = each((3600, 7200), (7200, 3600))
    write_file(
      ".upnext/confirmed.json",
      `{"pairs":[[["InJan{date}","out"],{"within":`
        + "{first}"
        + `}],[["InFeb{date}","out"],{"within":`
        + "{second}"
        + `}],[["InJan{date}","InFeb{date}"],{}]]}`,
    )
    expect first_row() == `In{date} out 10m 2h 2 0 0 0` and output("map --dot").count("bold") == 1
  })
}
