// `confirm` and `unconfirm`, and the counts and warnings of a confirmed flow.
import time
import server/scenarios {
  check_all_or_nothing, check_concurrent, read_file, run_command, write_file,
}
import ../history { Record }
import ../made_up { day }
import ./offices {
  Office, aid_runs, changed_unseen, current_office, first_row, march, office_of, output, overdue,
  refusal, spring_office, spring_times, styled_runs, unwatched, update, watched, with_office,
}

with scenarios

test "a flow is confirmed and withdrawn by the name of any file in its series" {
  with_office(current_office(), () => {
    names = ["enroll_2020-01-31.csv", `enroll_{date}.csv`]
    expect output("confirm {each(names)} census.pdf --within 7d")
      == `Confirmed: enroll_{date}.csv -> census.pdf`
    expect read_file(".upnext/confirmed.json")
      == `{"pairs":[[["enroll_{date}.csv","census.pdf"],{"within":604800}]],"naming":3}` + "\n"
    expect refusal("unconfirm census.pdf enroll_2027.csv")
      == "census.pdf -> enroll_2027.csv isn't confirmed"
    expect output("unconfirm {each(names)} census.pdf")
      == `Unconfirmed: enroll_{date}.csv -> census.pdf`
    expect refusal("unconfirm enroll_2027.csv census.pdf").ends_with("isn't confirmed")
  })
}

test "confirm says why it refuses a pair, and saves nothing" {
  office = office_of([("a_2026", "b"), ("late", none), ("c", "d")])
  with_office(office.rejecting([("c", "d"), ("d", "b")]), () => {
    (arguments, reason) = each(
      ("a_2026 e", `"e" hasn't been seen to update`),
      ("e b", `"e" hasn't been seen to update`),
      ("a_2026 a_2027", `can't confirm a_{date} -> a_{date}: both ends are the same series`),
      ("late b", "can't confirm late -> b: the target has never been seen to follow that source"),
      ("c d", "can't confirm c -> d: it has been rejected"),
      ("d b", "can't confirm d -> b: it has been rejected"),
      ("a_2026 b --within 0s", "--within"),
      ("a_2026 b --within soon", "--within has to be a length of time"),
    )
    expect refusal("confirm {arguments}").starts_with(reason)
    expect read_file(".upnext/confirmed.json") is none
  })
}

test "a flow can be unconfirmed when the journal has lost everything" {
  with_office(current_office(), () => {
    _ = output("confirm enroll_2027.csv census.pdf")
    write_file(".upnext/journal.jsonl", "")
    expect output("unconfirm enroll_2027.csv census.pdf").starts_with("Unconfirmed")
  })
}

test "damage to the confirmations is an error, and isn't saved over" {
  with_office(current_office(), () => {
    damaged = each(
      "",
      `{}`,
      `{"pairs":[[["a","b"],{"within":60}]`,
      `{"pairs":[[["a","b"],{"withim":60}]]}`,
      `{"pairs":[[["a","b"],{"within":-60}]]}`,
      `{"pairs":[[["a","a"],{}]]}`,
    )
    write_file(".upnext/confirmed.json", damaged)
    for command in ["map", "check", "confirm backup.tar usage.log", "unconfirm a b"] {
      expect refusal(command).starts_with("confirmed.json is damaged")
    }

    expect read_file(".upnext/confirmed.json") == damaged
  })
}

test "a rejection ends a confirmation for good" {
  with_office(office_of(aid_runs()), () => {
    _ = output("confirm aid_2027.csv census.pdf")
    if each(true, false) {
      _ = output("reject aid_2027.csv census.pdf")
    } else {
      write_file(".upnext/rejected.json", `{"pairs":[["aid_{date}-26.csv","census.pdf"]]}`)
    }

    expect refusal("unconfirm aid_2027.csv census.pdf").ends_with("isn't confirmed")
    expect refusal("confirm aid_2027.csv census.pdf").contains("rejected")
    expect output("map --all") == "No likely flows yet."
    expect output("explain aid_2027.csv census.pdf").ends_with("rejected by staff")
  })
}

const rulings: [Str] = [
  "confirm enroll.csv census.pdf --within 2h",
  "confirm census.pdf enroll.csv",
  "unconfirm enroll.csv census.pdf",
  "reject enroll.csv census.pdf",
]

fn with_confirmed_flow(scene: fn()) {
  with_office(office_of(styled_runs("enroll.csv", "census.pdf")), () => {
    _ = output("confirm enroll.csv census.pdf")
    scene()
  })
}

test "a change to a confirmation survives a crash" {
  with_confirmed_flow(() => check_all_or_nothing(each(rulings), reads: ["map"]))
}

test "rulings that are made at the same time all count" {
  set_time_limit(120s)
  with_confirmed_flow(() => check_concurrent(each(rulings), each(rulings), reads: ["map"]))
}

test "a confirmed flow comes first on the map, and is drawn in bold" {
  with_office(current_office(), () => {
    _ = output("confirm usage.log backup.tar")
    _ = output("confirm backup.tar usage.log")
    expect output("map") == """
      Confirmed flows:
      SOURCE      TARGET      USUALLY  LATE AFTER  FOR  AGAINST  BLIND  WAITING
      backup.tar  usage.log        1h      1h 30m    8        0      0        0
      usage.log   backup.tar      23h      1d 10h    6        0      1        1

      Likely flows:
      SOURCE             TARGET      USUALLY  LATE AFTER  FOR  AGAINST  BLIND  WAITING
      enroll_\{date}.csv  census.pdf      10m         15m    6        1      1        0

      Discounted (may only share a schedule): 9, listed by --all
      """
    expect output("map --dot") == """
      digraph flows \{
        rankdir=LR;
        node [shape=box];
        "backup.tar" -> "usage.log" [label="1h: 8 for, 0 against", style=bold];
        "usage.log" -> "backup.tar" [label="23h: 6 for, 0 against", style=bold];
        "enroll_\{date}.csv" -> "census.pdf" [label="10m: 6 for, 1 against", style=solid];
      }
      """
    expect output("map --dot --all").count(`"backup.tar" -> "usage.log"`) == 1
  })
}

test "--within is the remedy for a source that's saved well before its last save" {
  first_saves = List.filled_by(6, n => update(spring_times[n] - 6m, "enroll.csv"))
  with_office(spring_office("++++++").plus(first_saves), () => {
    expect output("map --all") == "No likely flows yet."

    // Each confirmation replaces the one before.
    for (within, numbers) in [
      ("--within 20m", "10m 20m 11 0 0 0"),
      ("", "10m 15m 6 5 0 0"),
      ("--within 1h", "10m 1h 11 0 0 0"),
      ("--within 1m", "10m 15m 6 5 0 0"),
    ] {
      _ = output("confirm enroll.csv census.pdf {within}")
      expect first_row() == "enroll.csv census.pdf {numbers}"
    }
  })
}

test "explain judges a confirmed flow's cases by its own deadline" {
  with_office(spring_office("+-+-"), () => {
    _ = output("confirm enroll.csv census.pdf --within 1d")
    expect output("explain enroll.csv census.pdf") == """
      enroll.csv -> census.pdf: confirmed by staff
      Cases: 3 supporting, 1 contradicting, 0 blind, 0 waiting.
      Usually takes 10m, and is late after 1d.

      SOURCE UPDATED       CASE           FOLLOWED AFTER
      2026-03-02 09:10:00  supporting     10m
      2026-03-03 14:25:00  supporting     21h 32m
      2026-03-04 11:47:00  supporting     10m
      2026-03-05 16:03:00  contradicting
      """
  })
}

test "confirming a step in a chain, or its shortcut, changes no other pair" {
  summaries = List.filled_by(8, n => update(spring_times[n] + 30m + 20s * n, "summary.pdf"))
  with_office(spring_office("++++++++").plus(summaries), () => {
    before = output("map --all --dot").lines()
    expect output("map").contains("explained by another flow")

    (source, target) = each(
      ("enroll.csv", "census.pdf"),
      ("census.pdf", "summary.pdf"),
      ("enroll.csv", "summary.pdf"),
    )
    _ = output("confirm {source} {target} --within 2d")
    expect output("map --all --dot").lines().filter(line => not line.contains("bold"))
      == before.filter(line => not line.contains("\"{source}\" -> \"{target}\""))

    _ = output("unconfirm {source} {target}")
    expect output("map --all --dot").lines() == before
  })
}

test "a confirmed flow is still listed when the journal no longer shows it" {
  with_office(current_office(), () => {
    _ = output("confirm enroll_2027.csv census.pdf --within 1h")
    left = [update(day(50), "census.pdf"), update(day(51), "enroll_2027.csv")]
    Office.watched(day(49), day(56, 9h)).plus(left[..each(0..=2)]).write_journal()
    expect output("map") == """
      Confirmed flows:
      SOURCE             TARGET      USUALLY  LATE AFTER  FOR  AGAINST  BLIND  WAITING
      enroll_\{date}.csv  census.pdf        -           -    -        -      -        -

      No likely flows yet.
      """
    expect output("map --dot").contains(`"census.pdf" [label="-: - for, - against", style=bold];`)
    expect output("explain enroll_2027.csv census.pdf")
      == `enroll_{date}.csv -> census.pdf: confirmed by staff`
    expect output("check").starts_with("Nothing is known to be overdue.")

    _ = output("{each("unconfirm", "reject")} enroll_2027.csv census.pdf")
    expect output("map") == "No likely flows yet."
  })
}

// The extract is nightly, and the weekly report follows Monday's. The census stopped on 22 March,
// and the watcher was restarted on the 27th.
fn cron_office() -> Office {
  var records: List<Record> = [watched(march(27, 14h), march(37))]
  for n in 0..35 {
    midnight = march(2 + n)
    records.push(update(midnight + 2h, "enroll_{time.date(midnight)}.csv"))
    if n % 7 == 0 and n < 28 { records.push(update(midnight + 3h, "weekly.pdf")) }
    if n < 20 { records.push(update(midnight + 6h, "census.pdf")) }
  }

  Office.watched(march(1), march(27, 12h)).plus(records)
}

test "flows that run by cron are mapped and flagged while they're confirmed" {
  with_office(cron_office(), () => {
    expect output("confirm enroll_2026-03-02.csv census.pdf --within 1h")
      == `Confirmed: enroll_{date}.csv -> census.pdf`
    expect output(`confirm enroll_{date}.csv weekly.pdf --within 7d`)
      == `Confirmed: enroll_{date}.csv -> weekly.pdf`
    expect output("map") == """
      Confirmed flows:
      SOURCE             TARGET      USUALLY  LATE AFTER  FOR  AGAINST  BLIND  WAITING
      enroll_\{date}.csv  census.pdf       4h          6h   20       15      0        0
      enroll_\{date}.csv  weekly.pdf       1h          7d   22        2     11        0

      No likely flows yet.

      Discounted (may only share a schedule): 1, listed by --all
      """

    result = run_command("check")
    expect result.exit_code == 1 and result.stdout.trim_end() == """
      OVERDUE since 2026-03-22 08:00:00: census.pdf
        It usually updates 4h after enroll_\{date}.csv, which updated at 2026-03-22 02:00:00.
        Cases: 20 supporting, 15 contradicting, 0 blind, 0 waiting; confirmed by staff.
      OVERDUE since 2026-03-31 04:00:00: weekly.pdf
        It usually updates 1h after enroll_\{date}.csv, which updated at 2026-03-24 02:00:00.
        Cases: 22 supporting, 2 contradicting, 11 blind, 0 waiting; confirmed by staff.
      The watcher has been blind since 2026-04-06 00:00:00.
      """

    expect output(`reject enroll_{date}.csv census.pdf`)
      == `Rejected: enroll_{date}.csv -> census.pdf`
    expect refusal("confirm enroll_2026-03-09.csv census.pdf").contains("rejected")
    expect output(`unconfirm enroll_{date}.csv weekly.pdf`)
      == `Unconfirmed: enroll_{date}.csv -> weekly.pdf`
    expect output("map") == """
      No likely flows yet.

      Discounted (may only share a schedule): 1, listed by --all
      """
    expect run_command("check").exit_code == 3
  })
}

test "each kind of blind time postpones a confirmed flow's warning, and only once" {
  // These overlap each other, and the restart from 12:00 to 14:00.
  hidden: List<Record> = [
    unwatched("weekly.pdf", march(27, 11h), march(27, 13h)),
    unwatched("enroll_2026.csv", march(27, 10h), march(27, 15h)),
  ]
  with_office(cron_office().plus(hidden), () => {
    _ = output("confirm enroll_2026.csv weekly.pdf --within 7d")
    expect overdue() == ["2026-03-31 07:00:00: weekly.pdf"]

    // A damaged line blinds the day between two extracts.
    line = history.lines_of([update(march(30, 2h), "enroll_2026-03-30.csv")])
    write_file(".upnext/journal.jsonl", cron_office().journal().replace(line, "?\n" + line))
    expect overdue() == ["2026-04-01 04:00:00: weekly.pdf"]
  })
}

test "a confirmed flow doesn't warn until its wait has been watched" {
  with_office(cron_office(), () => {
    // Months have gone by, but only 12 days and 20 hours of them were in view.
    _ = output("confirm enroll_2026.csv weekly.pdf --within 12d20h1s")
    expect overdue() == []
    _ = output("confirm enroll_2026.csv weekly.pdf --within 12d20h")
    expect overdue() == ["2026-04-06 00:00:00: weekly.pdf"]
  })
}

test "a change that's found after a blind period starts the wait again" {
  (from, to) = (march(27, 12h), march(27, 14h))
  found = changed_unseen(from + 1h, "weekly.pdf", from, to)
  with_office(cron_office().plus([found]), () => {
    _ = output("confirm enroll_2026.csv weekly.pdf --within 10d")
    expect overdue() == []
    _ = output("confirm enroll_2026.csv weekly.pdf --within 7d")
    expect overdue() == ["2026-04-04 02:00:00: weekly.pdf"]
  })
}

test "a likely flow that's confirmed waits for --within too" {
  with_office(current_office(), () => {
    _ = output("confirm enroll_2027.csv census.pdf --within 3h")
    expect overdue() == []
    _ = output("confirm enroll_2027.csv census.pdf --within 1h")
    expect overdue() == ["2027-03-01 08:00:00: census.pdf"]
    _ = output("unconfirm enroll_2027.csv census.pdf")
    expect overdue() == ["2027-03-01 07:15:00: census.pdf"]
  })
}

test "a target with a likely and a confirmed source gets the earlier warning" {
  more = [update(spring_times[0] + 5m, "grades.csv"), update(spring_times[7] - 1h, "grades.csv")]
  with_office(spring_office("+++++++-").plus(more), () => {
    _ = output("confirm grades.csv census.pdf --within 2h")
    expect overdue() == ["2026-03-09 15:56:00: census.pdf"]
    _ = output("confirm grades.csv census.pdf --within 1h")
    expect overdue() == ["2026-03-09 15:41:00: census.pdf"]
  })
}

test "a shared schedule doesn't warn of a target that has a confirmed source" {
  with_office(current_office(), () => {
    current_office().without(update(day(56, 2h), "usage.log")).write_journal()
    expect overdue().size == 2
    _ = output("confirm census.pdf usage.log --within 7d")
    expect overdue() == ["2027-03-01 07:15:00: census.pdf"]
  })
}
