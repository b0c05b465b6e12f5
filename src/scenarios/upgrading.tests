// Rulings that an earlier release saved, under the names that it gave to series.
// former_series.stet says how the releases are numbered.
import server/scenarios { write_file }
import ../history { Record }
import ../series
import ./machine { with_folder }
import ./offices {
  Office, Run, aid_runs, enroll_runs, first_row, march, march_times, office_of, output, styled,
  update, with_office,
}

with scenarios

test "rulings that the second release saved apply to their files' series now" {
  var records = List<Record>()
  for n in 0..12 {
    records += [
      update(march_times[n], if n < 6 { "EnrollFeb2026.csv" } else { "EnrollMar2026.csv" }),
      update(march_times[n] + 10m, if n < 6 { "CensusSpring2026.pdf" } else { "final.pdf" }),
      update(march_times[n] + 3h, "backup.tar"),
    ]
  }

  office = Office.watched(march(2), march(14)).plus(records)
  with_office(office.rejecting([(`EnrollFeb{date}.csv`, "backup.tar")]), () => {
    write_file(".upnext/confirmed.json", `{"pairs":[[["EnrollFeb{date}.csv","final.pdf"],{}]]}`)
    write_file(".upnext/renamed.json", `{"current_names":{"CensusSpring{date}.pdf":"final.pdf"}}`)
    expect output("map") == """
      Confirmed flows:
      SOURCE            TARGET     USUALLY  LATE AFTER  FOR  AGAINST  BLIND  WAITING
      Enroll\{date}.csv  final.pdf      10m         15m   12        0      0        0

      Likely flows:
      SOURCE     TARGET      USUALLY  LATE AFTER  FOR  AGAINST  BLIND  WAITING
      final.pdf  backup.tar   2h 50m      4h 15m   12        0      0        0

      Discounted (may only share a schedule): 3, listed by --all
      """
  })
}

test "a connection that was rejected under last year's name doesn't come back" {
  with_office(office_of(aid_runs()).rejecting([(`aid_{date}-26.csv`, "census.pdf")]), () => {
    expect output("map --all") == "No likely flows yet."
  })
}

test "a rejection of one day's file covers its series" {
  with_office(office_of(enroll_runs()).rejecting([("enroll_03-02-26.csv", "census.pdf")]), () => {
    expect output("map --all") == "No likely flows yet."
  })
}

// From 2023 to 2036.
type Seconds = Int where 1_700_000_000 <= it <= 2_100_000_000

// A style of file, and the second release's name for its series.
const second_release_names: [(Str, Str)] = [
  ("Enroll%b%d_%Y.csv", `Enroll%b%d_{date}.csv`),
  ("%Y%BFees.pdf", `{date}%BFees.pdf`),
  ("%Y/%m/%d_enroll.csv", `{date}/{date}/%d_enroll.csv`),
  ("aid_%Y/%m/%d.csv", `aid_{date}/%m/%d.csv`),
  ("enroll_%Y-%m-%d.csv", `enroll_{date}.csv`),
]

// Rejections may have the first release's names too.
const earlier_release_names: [(Str, Str)] = second_release_names + [
  ("aid_%Y-NEXT.csv", `aid_{date}-NEXT.csv`),
  ("%Y_NEXT/Fall/aid_%Y%m%d.csv", `{date}_NEXT/Fall/aid_{date}.csv`),
  ("enroll_%m-%d-%y.csv", "enroll_%m-%d-%y.csv"),
  ("enroll_%y%m%d_02%M.csv", `enroll_{date}_02%M.csv`),
  ("%d%b%y/census %B %-d, %Y.pdf", `%d%b%y/census %B %-d, {date}.pdf`),
  ("%Y/%d.%m.%Y.csv", `{date}/{date}.%m.%Y.csv`),
  ("%Y-NEXT/enroll_%y%m%d_02%M.csv", `{date}-NEXT/enroll_{date}_02%M.csv`),
  ("%y/%m/%d.csv", "%y/%m/%d.csv"),
  ("%Y-%m/%d_enroll.csv", `{date}/%d_enroll.csv`),
  ("%y-%m-%d/Enroll%b%Y.csv", `{date}/Enroll%b{date}.csv`),
  ("%y-%m-%d/Enroll%b%Y.csv", `%y-%m-%d/Enroll%b{date}.csv`),
  ("%y/%m/%d/Enroll%b%Y.csv", `{date}/{date}/{date}/Enroll%b{date}.csv`),
]

// Six files in one style from over a year after `at`, and the name that was saved at that time. The
// journal may still have that day's file, in place of the first.
fn files_and_saved_name(
  styles: (Str, Str),
  at: Moment,
  is_still_recorded: Bool,
) -> (List<Text>, Text) {
  (style, saved_style) = styles
  var files = List.filled_by(6, n => styled(style, at + 24h * (400 + n)))
  if is_still_recorded { files[0] = styled(style, at) }
  (files, styled(saved_style, at))
}

test "a rejection covers the series that its files now belong to" (
  seconds: Seconds,
  is_source: Bool,
  is_still_recorded: Bool,
) {
  (files, saved) = files_and_saved_name(
    each(earlier_release_names),
    Moment.from_seconds(seconds),
    is_still_recorded,
  )
  runs: List<Run> = files.map(file => if is_source { (file, some("b")) } else { ("a", some(file)) })
  pair: (Text, Text) = if is_source { (saved, "b") } else { ("a", saved) }
  with_office(office_of(runs).rejecting([pair]), () => {
    expect output("map").starts_with("No likely flows yet.")
    expect output("explain '{runs[1].0}' '{runs[1].1 else ""}'").ends_with("rejected by staff")
  })
}

test "a saved rename joins the series that its files now belong to, and keeps its rejections" (
  seconds: Seconds,
  is_earlier: Bool,
  is_still_recorded: Bool,
) {
  (files, saved) = files_and_saved_name(
    each(second_release_names),
    Moment.from_seconds(seconds),
    is_still_recorded,
  )
  runs: List<Run> = List.filled_by(6, n => (if n < 3 { files[n] } else { "in" }, some("out")))
  (from, to): (Text, Text) = if is_earlier { (saved, "in") } else { ("in", saved) }
  with_office(office_of(runs).rejecting([("out", to)]), () => {
    write_file(".upnext/renamed.json", "\{\"current_names\":\{\"{from}\":\"{to}\"}}")
    name: Text = if is_earlier { "in" } else { series.name_of(files[0]) }
    expect first_row() == "{name} out 10m 15m 6 0 0 0"
    expect output("explain out {files[1]}") == "out -> {name}: rejected by staff"

    _ = output("rename out {files[1]}")
    expect output("status").lines()[4].words().list()[..2].join(" ") == "{name} 12"
  })
}

test "a saved confirmation is of the series that its files now belong to, until it's withdrawn" (
  seconds: Seconds,
  is_still_recorded: Bool,
) {
  (files, saved) = files_and_saved_name(
    each(second_release_names),
    Moment.from_seconds(seconds),
    is_still_recorded,
  )
  with_office(office_of(files.map(file => (file, some("out")))), () => {
    write_file(
      ".upnext/confirmed.json",
      "\{\"pairs\":[[[\"{saved}\",\"out\"],\{\"within\":3600}]]}",
    )
    name = series.name_of(files[0])
    expect first_row() == "{name} out 10m 1h 6 0 0 0" and output("map --dot").count("bold") == 1

    if each(true, false) {
      _ = output("confirm {files[1]} out")
      expect first_row() == "{name} out 10m 15m 6 0 0 0"
    }

    expect output("unconfirm {files[1]} out") == "Unconfirmed: {name} -> out"
    expect output("map").starts_with("Likely flows:")
  })
}

test "a saved confirmation can be withdrawn by a later file's name, with no journal" {
  with_folder(() => {
    write_file(".upnext/confirmed.json", `{"pairs":[[["EnrollFeb{date}.csv","final.pdf"],{}]]}`)
    expect output("unconfirm EnrollMar2026.csv final.pdf")
      == `Unconfirmed: Enroll{date}.csv -> final.pdf`
  })
}

// The second release took these for one series, whose name only the last still has.
fn parted_runs() -> List<Run> {
  ["InFall2026", "InFall2026", "InFall2026-01-08"].map(file => (file, some("out")))
}

test "a confirmed series that has come apart is confirmed in each part, by itself" {
  with_office(office_of(parted_runs()), () => {
    write_file(".upnext/confirmed.json", `{"pairs":[[["InFall{date}","out"],{}]]}`)
    expect output("map --dot").count("bold") == 2
    (withdrawn, kept) = each((`In{date}`, `InFall{date}`), (`InFall{date}`, `In{date}`))
    _ = output("unconfirm {withdrawn} out")
    expect first_row().starts_with("{kept} out") and output("map --dot").count("bold") == 1
  })
}

test "a rename covers each part of such a series only if the second release saved it" {
  with_office(office_of(parted_runs()), () => {
    is_old = each(true, false)
    if is_old {
      write_file(".upnext/renamed.json", `{"current_names":{"InFall{date}":"out"}}`)
    } else {
      _ = output("rename InFall2026-01-08 out")
    }

    expect output("status").contains(`In{date}`) == not is_old
  })
}

test "saved renames of series that are now one don't undo each other" {
  runs: List<Run> = [("InJan2026", some("a")), ("InFeb2026", some("b"))]
  with_office(office_of(runs), () => {
    (saved, expected) = each(
      (`"InJan{date}":"InFeb{date}"`, `In{date} 2, a 1, b 1`),
      (`"InJan{date}":"a","InFeb{date}":"b"`, "b 4"),
      (`"InJan{date}":"a","b":"InFeb{date}"`, "a 4"),
      (`"a":"InJan{date}","b":"InFeb{date}"`, `In{date} 4`),
    )
    write_file(".upnext/renamed.json", "\{\"current_names\":\{{saved}}}")
    rows = output("status").lines()[4..].map(row => row.words().list()[..2].join(" "))
    expect rows.join(", ") == expected
  })
}

test "saved confirmations that are now one keep the longest --within" {
  with_office(office_of([("InJan2026", some("out")), ("InFeb2026", some("out"))]), () => {
    (first, second) = each((3600, 7200), (7200, 3600))
    write_file(
      ".upnext/confirmed.json",
      `{"pairs":[[["InJan{date}","out"],{"within":`
        + "{first}"
        + `}],[["InFeb{date}","out"],{"within":`
        + "{second}"
        + `}],[["InJan{date}","InFeb{date}"],{}]]}`,
    )
    expect first_row() == `In{date} out 10m 2h 2 0 0 0` and output("map --dot").count("bold") == 1
  })
}
