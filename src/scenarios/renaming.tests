// `rename`, and what it does to a series' history, rejections and confirmations.
import time
import server/scenarios {
  CommandResult, check_all_or_nothing, check_concurrent, read_file, run_command, write_file,
}
import ../made_up { day }
import ./offices {
  Office, Run, changed_unseen, current_office, first_row, march, march_times, office_of, output,
  records_of, refusal, started, with_office,
}

with scenarios

// The report had three names in March 2026, and its extract had two.
fn changing_office() -> Office {
  times = march_times[..12] + [march(14, 9h + 29m)]
  runs: List<Run> = List.filled_by(13, n => {
    extract = if n < 9 { "enroll" } else { "students" }
    report = if n < 7 { "census" } else if n < 11 { "census_report" } else { "final/census" }
    ("{extract}_{time.date(times[n])}.csv", some("{report}.pdf"))
  })

  Office.watched(march(2), march(15)).plus(records_of(runs, times))
}

test "a renamed report and its renamed extract keep their history" {
  with_office(changing_office(), () => {
    blind = "The watcher has been blind since 2026-03-15 00:00:00.\n"
    expect run_command("check") == CommandResult {
      exit_code: 1,
      stdout: """
        OVERDUE since 2026-03-09 10:19:00: census.pdf
          It usually updates 10m after enroll_\{date}.csv, which updated at 2026-03-09 10:04:00.
          Cases: 7 supporting, 2 contradicting, 0 blind, 0 waiting.
        {blind}
        """,
    }

    expect output("rename census.pdf census_report.pdf")
      == "Renamed: census.pdf is now census_report.pdf"
    expect run_command("check")
      == CommandResult { exit_code: 3, stdout: "Nothing is known to be overdue.\n{blind}" }
    expect output("rename enroll_2026-03-02.csv students_2026-03-12.csv")
      == `Renamed: enroll_{date}.csv is now students_{date}.csv`
    expect output("rename census.pdf final/census.pdf")
      == "Renamed: census_report.pdf is now final/census.pdf"
    expect refusal("rename final/census.pdf census.pdf").contains("same series")
    expect output("map") == """
      Likely flows:
      SOURCE               TARGET            USUALLY  LATE AFTER  FOR  AGAINST  BLIND  WAITING
      students_\{date}.csv  final/census.pdf      10m         15m   13        0      0        0

      Discounted (may only share a schedule): 1, listed by --all
      """
    expect output("status") == """
      Folder: /office
      {blind}
      SERIES               UPDATES  LAST SEEN            LAST CHANGED UNSEEN
      final/census.pdf          13  2026-03-14 09:39:00
      students_\{date}.csv       13  2026-03-14 09:29:00
      """
  })
}

test "a renamed series is shown under its current name, and found by any" {
  with_office(current_office(), () => {
    (map, cases) = (output("map --all"), output("explain enroll_2027.csv census.pdf"))
    write_file(
      ".upnext/journal.jsonl",
      current_office().journal().replace("enroll_2027-02", "early_2027-02"),
    )
    write_file(".upnext/renamed.json", `{"current_names":{"early_{date}.csv":"enroll_{date}.csv"}}`)
    source = each(`early_{date}.csv`, "early_2020.csv", `enroll_{date}.csv`, "enroll_2020.csv")
    expect output("map --all") == map and output("explain {source} census.pdf") == cases
  })
}

test "rename says why it refuses, and saves nothing" {
  found = changed_unseen(march(11), "found", march(11), march(12))
  with_office(changing_office().plus([found]), () => {
    _ = output("confirm enroll_2026.csv census.pdf")
    (arguments, reason) = each(
      ("census.pdf other", `"other" hasn't been seen to update`),
      ("other census.pdf", `"other" hasn't been seen to update`),
      ("census.pdf found", `"found" hasn't been seen to update`),
      ("enroll_2026.csv enroll_2027.csv", `they're already the same series, enroll_{date}.csv`),
      ("enroll_2026.csv census.pdf", `enroll_{date}.csv -> census.pdf is a confirmed flow`),
      ("census.pdf enroll_2026.csv", `enroll_{date}.csv -> census.pdf is a confirmed flow`),
      ("a b --state elsewhere", "nothing has been recorded"),
    )
    expect refusal("rename {arguments}").contains(reason)
    expect read_file(".upnext/renamed.json") is none
  })
}

test "damage to the renames is an error, and isn't saved over" {
  with_office(current_office(), () => {
    damaged = each(
      "",
      `{}`,
      `{"current_names":{"a":"b"`,
      `{"current_names":{"a":"a"}}`,
      `{"current_names":{"a":"b","b":"a"}}`,
      `{"current_names":{"a":"b","a":"c"}}`,
    )
    write_file(".upnext/renamed.json", damaged)
    for command in ["map", "check", "status", "reject a b", "unconfirm a b", "rename a b"] {
      expect refusal(command).starts_with("renamed.json is damaged")
    }

    expect read_file(".upnext/renamed.json") == damaged
  })
}

// The extract and the report each had one name for three days, and then another.
fn renamed_runs() -> List<Run> {
  List.filled_by(6, n => if n < 3 { ("aid_2025-26", some("old")) } else { ("in", some("new")) })
}

fn rename_both() {
  _ = output("rename aid_2027 in")
  _ = output("rename old new")
}

test "a rejection goes with a renamed series, and ends its other names' confirmation" {
  saved = (each(`aid_{date}`, `aid_{date}-26`, "in"), each("old", "new"))
  with_office(office_of(renamed_runs()).rejecting([saved, ("old", "in")]), () => {
    if each(true, false) {
      _ = output(if saved.1 == "old" { "confirm in new" } else { "confirm aid_2027 old" })
    }

    rename_both()
    expect output("map --all") == "No likely flows yet."
    expect output("explain aid_2027 old") == "in -> new: rejected by staff"
    expect refusal("confirm in new").ends_with("it has been rejected")
    expect refusal("unconfirm in new").ends_with("isn't confirmed")
  })
}

test "a confirmation goes with a renamed series, and keeps the longest --within" {
  with_office(office_of(renamed_runs()), () => {
    _ = output("confirm aid_2027 old {each("", "--within 1h", "--within 2h")}")
    _ = output("confirm aid_2027 new --within 2h")
    if each(true, false) { _ = output("confirm in new {each("", "--within 1h")}") }
    rename_both()
    expect first_row() == "in new 10m 2h 6 0 0 0"
    expect output("map --dot").count("bold") == 1
  })
}

test "confirm and unconfirm replace what was saved under any of a flow's names" {
  with_office(office_of(renamed_runs()), () => {
    _ = output("confirm aid_2027 old --within 2h")
    if each(true, false) { _ = output("confirm in new --within 3h") }
    rename_both()
    if each(true, false) {
      expect output("confirm aid_2027 old") == "Confirmed: in -> new"
      expect first_row() == "in new 10m 15m 6 0 0 0"
    }

    expect output("unconfirm {each("aid_2027", "in")} old") == "Unconfirmed: in -> new"
    expect output("map").starts_with("Likely flows:")
  })
}

test "a renamed flow that the journal has lost still goes by its earlier names" {
  with_office(office_of(renamed_runs()), () => {
    _ = output("confirm aid_2027 old")
    rename_both()
    Office { records: [started(day(49))] }.write_journal()
    expect first_row() == "in new - - - - - -"
    expect output("explain aid_2027 old") == "in -> new: confirmed by staff"
    expect output("{each("unconfirm", "reject")} aid_2027 old").ends_with("in -> new")
    expect output("map") == "No likely flows yet."
  })
}

test "a confirmed flow's ends can be joined once it's unconfirmed or rejected" {
  with_office(office_of(renamed_runs()), () => {
    _ = output("confirm old new")
    _ = output("rename new in")
    expect refusal("rename old new")
      .ends_with("old -> in is a confirmed flow, so unconfirm it first")
    _ = output("{each("unconfirm", "reject")} old new")
    expect output("rename old new") == "Renamed: old is now in"
    expect not output("map").contains("Confirmed")
  })
}

test "a rename survives a crash" {
  with_office(office_of(renamed_runs()), () => {
    if each(true, false) { _ = output("rename aid_2027 old") }
    check_all_or_nothing("rename old new", reads: ["status"])
  })
}

test "a rename and a ruling that are made at the same time both count" {
  set_time_limit(120s)
  with_office(office_of(renamed_runs()), () => {
    other = each("rename new old", "rename new in", "confirm old new", "confirm aid_2027 old")
    (first, second) = each(("rename old new", other), (other, "rename old new"))
    check_concurrent(first, second, reads: ["status", "map"])
  })
}
