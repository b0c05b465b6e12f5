// Files whose names differ only in a date are one series.
import server/scenarios { run_command }
import ../history { Record }
import ./offices {
  Office, aid_runs, enroll_runs, march, office_of, output, run_times, styled, styled_runs, update,
  with_office,
}

with scenarios

test "a flow carries on into the next academic year" {
  with_office(office_of(aid_runs()), () => {
    expect output("map") == """
      Likely flows:
      SOURCE          TARGET      USUALLY  LATE AFTER  FOR  AGAINST  BLIND  WAITING
      aid_\{date}.csv  census.pdf      10m         15m    5        0      0        0
      """
  })
}

test "a flow is found between files with two-digit years" {
  with_office(office_of(enroll_runs()), () => {
    expect output("map") == """
      Likely flows:
      SOURCE             TARGET      USUALLY  LATE AFTER  FOR  AGAINST  BLIND  WAITING
      enroll_\{date}.csv  census.pdf      10m         15m    5        1      0        0
      """
  })
}

test "a flow is found between files with the month's name" {
  with_office(office_of(styled_runs("enroll_%dMAR%y.csv", "census %B %-d, %Y.pdf")), () => {
    expect output("map") == """
      Likely flows:
      SOURCE             TARGET             USUALLY  LATE AFTER  FOR  AGAINST  BLIND  WAITING
      enroll_\{date}.csv  census \{date}.pdf      10m         15m    5        0      0        0
      """
  })
}

test "a flow is found with a time of day, and a dated folder" {
  with_office(office_of(styled_runs("enroll_%m%d%y_%H%M.csv", "%y-%m-%d/census.pdf")), () => {
    expect output("map") == """
      Likely flows:
      SOURCE             TARGET             USUALLY  LATE AFTER  FOR  AGAINST  BLIND  WAITING
      enroll_\{date}.csv  \{date}/census.pdf      10m         15m    5        0      0        0
      """
  })
}

test "a missed report is flagged whatever the style of its extract's date" {
  style =
    each("enroll_%Y-%m-%d.csv", "enroll_%m-%d-%y.csv", "enroll_%m%d%y.csv", "enroll_%d%b%y.csv")
  runs = styled_runs(style, "census.pdf") + [(styled(style, run_times[5]), none)]
  with_office(office_of(runs), () => {
    result = run_command("check")
    expect result.exit_code == 1 and result.stdout.starts_with("""
      OVERDUE since 2026-03-07 13:00:00: census.pdf
        It usually updates 10m after enroll_\{date}.csv,
      """)
  })
}

test "numbers beside a date stay in the name" {
  (source, target, names) = each(
    ("dept_21_01_08_2026.csv", "dept_01_01-27-26.csv", `dept_21_{date}.csv -> dept_01_{date}.csv`),
    (
      "cip_520201_13-13-26.csv",
      "plan_2026-45.csv",
      `cip_520201_13-13-26.csv -> plan_{date}-45.csv`,
    ),
  )
  with_office(office_of([(source, target)]), () => {
    expect output("reject {source} {target}") == "Rejected: {names}"
  })
}

test "a date is found after a small letter, and in folders that have other text" {
  var records = List<Record>()
  daily = ["%Y/%m/%d_enroll.csv", "aid_%Y/%m/%d.csv", "Enroll%b%d_%Y.csv", "%Y/%m/%d-%m-%Y.txt"]
  for minute, style in daily {
    for at in [march(2, 9h + 1m * minute), march(3, 9h + 1m * minute)] {
      records.push(update(at, styled(style, at)))
    }
  }

  others = [
    "CensusFall2025.pdf", "CensusSpring2026.pdf", "2025FallFees.pdf", "2026SpringFees.pdf",
    "shortfall2026.csv", "ENROLLMAR2026.csv",
  ]
  for hour, file in others { records.push(update(march(4, 1h * hour), file)) }
  with_office(Office.watched(march(2), march(14)).plus(records), () => {
    expect output("status") == """
      Folder: /office
      The watcher has been blind since 2026-03-14 00:00:00.

      SERIES                           UPDATES  LAST SEEN            LAST CHANGED UNSEEN
      Census\{date}.pdf                       2  2026-03-04 01:00:00
      ENROLLMAR\{date}.csv                    1  2026-03-04 05:00:00
      Enroll\{date}.csv                       2  2026-03-03 09:02:00
      aid_\{date}/\{date}/\{date}.csv           2  2026-03-03 09:01:00
      shortfall\{date}.csv                    1  2026-03-04 04:00:00
      \{date}/\{date}/\{date}.txt               2  2026-03-03 09:03:00
      \{date}/\{date}/\{date}_enroll.csv        2  2026-03-03 09:00:00
      \{date}Fees.pdf                         2  2026-03-04 03:00:00
      """
  })
}
