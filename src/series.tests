import zone

test "dates in the usual styles are replaced" {
  date = each("2027-01-08", "1-8-2027", "08JAN2027", "Fall2026", "2027_spring", "2027Q1", "2027")
  expect name_of("extracts/enroll_{date}.csv") == `extracts/enroll_{date}.csv`
}

test "numbers and words that aren't dates are kept" {
  name =
    each("room_101.csv", "id_99999999.csv", "x120270108.csv", "mayor.txt", "01/02.csv", "é.txt")
  expect name_of(name) == name
}

expect name_of("dept_01_2027-01-08.csv") == `dept_01_{date}.csv`
expect name_of("2026-12-01_to_2026-12-31.csv") == `{date}_to_{date}.csv`
expect name_of("shortfall2027.csv") == `shortfall{date}.csv`
expect name_of("2027/01/08/census.csv") == `{date}/{date}/{date}/census.csv`

const styles: [Str] = [
  "%Y-%m-%d", "%Y%m%d", "%Y_%m_%d", "%m-%d-%Y", "%d.%m.%Y", "%m%d%Y", "%d%m%Y", "%-m-%-d-%Y",
  "%y%m%d", "%d%b%Y", "%B %-d %Y", "%Y-%b-%d", "%Y-%m", "%Y%m", "%B_%Y", "%G-W%V", "%s",
  "%Y%m%d%H%M%S", "%Y%m%d_%H%M", "%Y-%m-%dT%H:%M:%S", "%Y-%m-%d %H.%M.%S",
]

// From 2023 to 2036.
type Seconds = Int where 1_700_000_000 <= it <= 2_100_000_000

test "a script's files are one series whenever it runs" (seconds: Seconds) {
  at = Moment.from_seconds(seconds)
  for style in styles {
    expect name_of(zone.format("r_{style}.csv", at)) == `r_{date}.csv`
  }

  expect name_of(zone.format("%Y/%m/%Y-%m-%d.csv", at)) == `{date}/{date}/{date}.csv`
  expect name_of(zone.format("%Y/%b/%d.csv", at)) == `{date}/{date}/{date}.csv`
}

// Each way of writing a whole day, with YEAR for the year and ~ for a separator.
const day_styles: [Str] = [
  "YEAR~%m~%d", "%m~%d~YEAR", "%d~%m~YEAR", "YEAR~%-m~%-d", "%-m~%-d~YEAR", "%-d~%-m~YEAR",
  "YEAR%m%d", "%m%dYEAR", "%d%mYEAR",
  "%d%bYEAR", "%-d~%B~YEAR", "%b%d~YEAR", "%B~%-d~YEAR", "YEAR%b%d", "YEAR~%B~%-d",
  "%B~%-d, YEAR", "%b%d, YEAR", "%-d~%B, YEAR",
]

fn written(style: Str, year: Str, separator: Str, at: Moment) -> Text {
  zone.format(style.replace("YEAR", year).replace("~", separator), at)
}

test "a script's files are one series on every day from 2020 to 2039" {
  (style, year) = (each(day_styles), each("%Y", "%y"))
  for day in 0..7305 {
    date = written(style, year, "-", Moment.from_seconds(1_577_836_800) + 24h * day)
    expect name_of("r_{date}.csv") == `r_{date}.csv`
  }
}

// Whether the last number is of eight digits that are a day with a four-digit year, which wins.
fn ends_in_full_day(text: Str) -> Bool {
  if text[text.size - 9].is_digit() { return false }
  digits = text.last_bytes(8).to_int() else return false
  (first, last) = (digits / 10000, digits % 10000)
  if first / 100 == 20 and is_month_and_day(last / 100, last % 100) { return true }
  (a, b) = (first / 100, first % 100)
  last / 100 == 20 and (is_month_and_day(a, b) or is_month_and_day(b, a))
}

fn is_month_and_day(month: Int, day: Int) -> Bool { 1 <= month <= 12 and 1 <= day <= 31 }

test "a whole day may have any separator and time, in a file or a folder" (seconds: Seconds) {
  at = Moment.from_seconds(seconds)
  (year, separator) = (each("%Y", "%y"), each("-", "_", ".", " "))
  for clock in ["", "_%H%M", "%H%M", "%H%M%S", "-%H%M%S", "T%H:%M:%S", " %H.%M"] {
    for style in day_styles {
      // The ticket gives 01-08-27_2015 to the four-digit year. That's tested below.
      if year == "%y" and clock == "_%H%M" and zone.format("%H", at) == "20" { continue }

      // Nothing says where the day ends in 2025-4-10000.
      if style.ends_with("%-d") and clock.starts_with("%H") { continue }
      date = written(style + clock, year, separator, at)
      if year == "%y" and clock == "%H%M%S" and ends_in_full_day(date) { continue }
      expect name_of("{date}/r_{date}.csv") == `{date}/r_{date}.csv`
      expect name_of("2027/{date}/{date}.csv") == `{date}/{date}/{date}.csv`
      expect name_of("2027/01.r_{date}.csv") == `{date}/{date}.r_{date}.csv`
    }
  }
}

test "a day may be spread over folders, and each of those may hold its series" (seconds: Seconds) {
  style = each(
    "YEAR/%m/%d",
    "YEAR/%-m/%-d",
    "YEAR/%B/%d",
    "YEAR/%m%d",
    "YEAR%m/%d",
    "YEAR~%b/%d",
    "%bYEAR/%d",
  )
  (year, ending) = (each("%Y", "%y"), each("", ".csv", "/census.pdf"))
  date = written(style, year, "-", Moment.from_seconds(seconds))
  path = "in/{date}{ending}"
  name = "in/" + date.split('/').map(_ => `{date}`).join("/") + ending
  expect name_of(path) == name
  for at, byte in path.bytes {
    if byte == '/' { expect Place.of(path[..at]).may_hold(name) }
  }
}

test "numbered folders that aren't a whole day are kept" {
  name = each("27/a.csv", "27/01/a.csv", "27/13/08.csv", "40/01/08.csv", "27/01/08_a", "27/01-08")
  expect name_of(name) == name
}

test "a numbered folder can't hold a series that has no whole day there" {
  expect not Place.of("27").may_hold(each(`{date}/a.csv`, `{date}/{date}_a.csv`))
}

test "a two-digit year is from 20 to 39" {
  name = each("01-08-19", "01-08-40", "40-01-08", "010819", "400108", "08JAN19", "Jan 8, 40")
  expect name_of(name) == name
}

test "three numbers with a two-digit year need the same separator twice" {
  (first, second) = (each("-", "_", ".", " "), each("-", "_", ".", " "))
  (a, b, c) = each(("27", "01", "08"), ("01", "18", "27"), ("18", "01", "27"))
  name = "{a}{first}{b}{second}{c}"
  expect name_of(name) == if first == second { `{date}` } else { name }
}

test "a whole day with a four-digit year wins an overlap, and otherwise the first reading does" {
  (file, name) = each(
    ("dept_21_01_08_2026", `dept_21_{date}`),
    ("dept_21_January 8, 2026", `dept_21_{date}`),
    ("dept_21_01_08Jan2026", `dept_21_01_{date}`),
    ("Fall_2026-01-08", `Fall_{date}`),
    ("270108_2027-01-09", `{date}_{date}`),
    ("01-08-27_2015", `01-{date}`),
    ("34-06-17052000", `34-06-{date}`),
    ("010827_2015", `{date}`),
    ("dept_21_01_08_26", `dept_{date}_26`),
    ("aid_2025-26-01-08", `aid_{date}-01-08`),
    ("Fall2026-27", `{date}-27`),
  )
  expect name_of(file) == name
}

// This could be 18 January 2027 at 02:15:30, but a script's other files wouldn't be.
expect name_of("r_1801270215_30.csv") == `r_{date}_30.csv`

expect name_of("enroll_270108_0215.csv") == `enroll_{date}.csv`
expect name_of("Jan27_FA26_FY27.csv") == "Jan27_FA26_FY27.csv"

test "a year and two more digits are one date just if those are the next year's" {
  separator = each("-", "_", ".", " ")
  for year in 1990..=2099 {
    for digits in 0..=99 {
      ending = separator + digits.zero_pad(2)
      is_next_year = "{year + 1}".ends_with(digits.zero_pad(2))
      is_month = 1 <= digits <= 12
      kept = if is_next_year or is_month { "" } else { ending }
      expect name_of("{year}{ending}/aid_{year}{ending}.csv")
        == "\{date}{kept}/aid_\{date}{kept}.csv"
    }
  }
}

test "a file's series may be in the file's folder" (folder: Text, file: Text) {
  expect Place.of(folder).may_hold(name_of("{folder}/{file}"))
}

expect not Place.of("reports").may_hold("reports2/a.csv")

expect name_of("2026-27/08.01.27.csv") == `{date}/{date}.csv`
expect name_of("27/01/08/census.csv") == `{date}/{date}/{date}/census.csv`

fn year(path: Str) -> Int? { year_of(path, name_of(path)) }

test "a date has a year just if that has four digits" (seconds: Seconds) {
  at = Moment.from_seconds(seconds)
  for style in day_styles {
    expect year("in/r_{written(style, "%Y", "-", at)}.csv") == time.date(at).year
    expect year("in/r_{written(style, "%y", "-", at)}/2027.csv") is none
  }
}

test "a path's year is that of its first date" {
  (path, expected) = each(
    ("2019/2027-01-08.csv", some(2019)),
    ("é/Fall2025_2026-01-08", some(2025)),
    ("Fall_2026-01-08", some(2026)),
    ("dept_21_01_08_2026", some(2026)),
    ("aid_2026-27.csv", some(2026)),
    ("2001/05/06", some(2001)),
    ("room_101/Jan2027", some(2027)),
    ("270108_2027-01-09", none),
    ("27/01/08/2027", none),
    ("1799373600/2027", none),
    ("census.pdf", none),
  )
  expect year(path) == expected
}

test "a date may begin and end at a capital that follows a small letter" (seconds: Seconds) {
  at = Moment.from_seconds(seconds)
  style =
    each(day_styles + ["%bYEAR", "YEAR%b", "YEAR~%B", "FallYEAR", "YEARSpring", "YEAR~winter"])
  for year in ["%Y", "%y"] {
    date = written(style, year, "_", at)
    if name_of(date) != placeholder { continue }  // Only a whole day may have a two-digit year.
    for word in ["Fees", "Enroll", "Chart", "Yield", "ID"] {
      expect name_of("Aid{date}{word}.csv") == "Aid\{date}{word}.csv"
      expect year_of("Aid{date}{word}.csv", "") == year_of(date, "")
    }
  }
}

test "a month's short name may be followed by a word that would complete it" {
  word = each("JunEnroll", "JulYield", "MarChart", "AprIlliad")
  expect name_of("2026{word}.csv") == "\{date}{word[3..]}.csv"
}

test "no other letters start or end a month's or a term's name" {
  (file, name) = each(
    ("shortfall2026.csv", `shortfall{date}.csv`),
    ("ENROLLMAR2026.csv", `ENROLLMAR{date}.csv`),
    ("IDMar2026.csv", `IDMar{date}.csv`),
    ("2026FALLFees.csv", `{date}FALLFees.csv`),
    ("2026Marching.csv", `{date}Marching.csv`),
    ("CensusFall.pdf", "CensusFall.pdf"),
    ("CensusJan27.pdf", "CensusJan27.pdf"),
    ("SalesQ1_2026.csv", `SalesQ1_{date}.csv`),
    ("08jAN2027_to_2026JunE.csv", `{date}_to_{date}.csv`),
  )
  expect name_of(file) == name
}

test "a day in folders may have text on both sides, if its year has four digits" (
  seconds: Seconds,
) {
  style = each(
    "%Y/%m/%d",
    "%Y/%-m/%-d",
    "%Y/%B/%d",
    "%Y/%m%d",
    "%Y/%m-%d",
    "%Y%m/%d",
    "%Y-%b/%d",
    "%b%Y/%d",
  )
  date = zone.format(style, Moment.from_seconds(seconds))
  for before in ["", "aid_", "Aid", "in/dept 45 "] {
    for after in ["", ".csv", "_enroll.csv", "enroll", " notes/census.pdf"] {
      path = before + date + after
      name = before + date.split('/').map(_ => `{date}`).join("/") + after
      expect name_of(path) == name
      expect year(path) == time.date(Moment.from_seconds(seconds)).year
      for at, byte in path.bytes {
        if byte == '/' { expect Place.of(path[..at]).may_hold(name) }
      }
    }
  }
}

test "nothing else in folders becomes a date" {
  (file, name) = each(
    ("2026/03/02-03-2026.txt", `{date}/{date}/{date}.txt`),
    ("2026/03/02-03-26_a.txt", `{date}/{date}/{date}_a.txt`),
    ("2026/03/02_a_2026-03-02.txt", `{date}/{date}/02_a_{date}.txt`),
    ("aid_2026/03/02-03-2026.txt", `aid_{date}/03/{date}.txt`),
    ("2026/03/03-02.txt", `{date}/{date}/{date}.txt`),
    ("2026/03/02_0215.txt", `{date}/{date}/{date}_0215.txt`),
    ("aid_2026/03/02/09.txt", `aid_{date}/{date}/{date}/09.txt`),
    ("aid_2026/03.csv", `aid_{date}/03.csv`),
    ("aid_2026/Fall/a.csv", `aid_{date}/Fall/a.csv`),
    ("2026/03_enroll.csv", `{date}/03_enroll.csv`),
    ("2026_aid/03/02.csv", `{date}_aid/03/02.csv`),
    ("2026/03_aid/02.csv", `{date}/03_aid/02.csv`),
    ("2026/03/021_a.csv", `{date}/{date}/021_a.csv`),
    ("2026/03/32_a.csv", `{date}/{date}/32_a.csv`),
    ("aid_12026/03/02.csv", "aid_12026/03/02.csv"),
    ("aid_26/03/02.csv", "aid_26/03/02.csv"),
    ("aid_2026-27/03/02.csv", `aid_{date}/03/02.csv`),
    ("aid_01-08-2026/03/02.csv", `aid_{date}/03/02.csv`),
  )
  expect name_of(file) == name
}
