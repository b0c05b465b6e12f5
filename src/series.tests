import zone

test "dates in the usual styles are replaced" {
  date = each("2027-01-08", "1-8-2027", "08JAN2027", "Fall2026", "2027_spring", "2027Q1", "2027")
  expect name_of("extracts/enroll_{date}.csv") == `extracts/enroll_{date}.csv`
}

test "numbers and words that aren't dates are kept" {
  name =
    each("room_101.csv", "id_99999999.csv", "x120270108.csv", "mayor.txt", "01/02.csv", "é.txt")
  expect name_of(name) == name
}

expect name_of("dept_01_2027-01-08.csv") == `dept_01_{date}.csv`
expect name_of("2026-12-01_to_2026-12-31.csv") == `{date}_to_{date}.csv`
expect name_of("shortfall2027.csv") == `shortfall{date}.csv`
expect name_of("2027/01/08/census.csv") == `{date}/{date}/{date}/census.csv`

const styles: [Str] = [
  "%Y-%m-%d", "%Y%m%d", "%Y_%m_%d", "%m-%d-%Y", "%d.%m.%Y", "%m%d%Y", "%d%m%Y", "%-m-%-d-%Y",
  "%y%m%d", "%d%b%Y", "%B %-d %Y", "%Y-%b-%d", "%Y-%m", "%Y%m", "%B_%Y", "%G-W%V", "%s",
  "%Y%m%d%H%M%S", "%Y%m%d_%H%M", "%Y-%m-%dT%H:%M:%S", "%Y-%m-%d %H.%M.%S",
]

// From 2023 to 2036.
type Seconds = Int where 1_700_000_000 <= it <= 2_100_000_000

test "a script's files are one series whenever it runs" (seconds: Seconds) {
  at = Moment.from_seconds(seconds)
  for style in styles {
    expect name_of(zone.format("r_{style}.csv", at)) == `r_{date}.csv`
  }

  expect name_of(zone.format("%Y/%m/%Y-%m-%d.csv", at)) == `{date}/{date}/{date}.csv`
  expect name_of(zone.format("%Y/%b/%d.csv", at)) == `{date}/{date}/{date}.csv`
}

test "a year and two more digits are one date just if those are the next year's" {
  separator = each("-", "_", ".", " ")
  for year in 1990..=2099 {
    for digits in 0..=99 {
      ending = separator + digits.zero_pad(2)
      is_next_year = "{year + 1}".ends_with(digits.zero_pad(2))
      is_month = 1 <= digits <= 12
      kept = if is_next_year or is_month { "" } else { ending }
      expect name_of("{year}{ending}/aid_{year}{ending}.csv")
        == "\{date}{kept}/aid_\{date}{kept}.csv"
    }
  }
}

test "a file's series may be in the file's folder" (folder: Text, file: Text) {
  expect may_be_in(name_of("{folder}/{file}"), folder)
}

expect not may_be_in("reports2/a.csv", "reports")
