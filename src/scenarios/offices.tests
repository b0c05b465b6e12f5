// Made-up offices for the scenario tests, and the helpers that run commands in them.
//
// Begin with one of the sample offices, or with `Office.watched`, and add what the test is about.
// A scene starts on 1 March 2027 at 09:00, which is `day(56, 9h)`.
import time
import zone
import server/scenarios { run_command, write_file }
import ../history { Missed, Record, Started, Unwatched, Updated, Watched }
import ../made_up { daily, day }
import ../main
import ../series

// What's in an office's state folder. With none, it has no rejected.json.
pub data Office { records: List<Record>, rejected: List<(Text, Text)>? = some([]) }

// The watcher ran for this time, and has recorded nothing else.
pub fn Office.watched(from: Moment, to: Moment, folder: Str = "/office") -> Office {
  Office { records: [started(from, folder), watched(from, to)] }
}

pub fn Office.plus(self, records: [Record]) -> Office {
  Office { ..self, records: @records + records }
}

pub fn Office.without(self, record: Record) -> Office {
  Office { ..self, records: @records.filter(each => each != record) }
}

pub fn Office.rejecting(self, pairs: [(Text, Text)]) -> Office {
  Office { ..self, rejected: copy pairs }
}

pub fn Office.journal(self) -> Text { history.lines_of(@records) }

// Replaces the journal, in a scene that has begun.
pub fn Office.write_journal(self) { write_file(".upnext/journal.jsonl", @journal()) }

// Runs a scene on a simulated machine that has this office's state folder.
pub fn with_office(office: Office, scene: fn()) {
  journal = office.journal()
  pairs = (office.rejected else []).map(((source, target)) => "[\"{source}\",\"{target}\"]")
  rejected = "\{\"pairs\":[{pairs.join(",")}]}\n"
  var files: List<(Str, [u8])> = [(".upnext/journal.jsonl", journal.bytes)]
  if office.rejected is not none { files.push((".upnext/rejected.json", rejected.bytes)) }
  scenarios.run(main.main, autostart: false, files: files, scene)
}

// Records

pub fn started(at: Moment, folder: Str = "/office") -> Record {
  :started(Started { at, folder, settle: 30s, survey_every: 1m })
}

pub fn watched(from: Moment, to: Moment) -> Record { :watched(Watched { from, to }) }
pub fn update(at: Moment, file: Str) -> Record { :updated(Updated { at, file }) }

pub fn unwatched(path: Str, from: Moment, to: Moment) -> Record {
  :unwatched(Unwatched { path, from, to })
}

pub fn changed_unseen(at: Moment, file: Str, from: Moment, to: Moment) -> Record {
  :missed(Missed { at, file, from, to })
}

// An extract, and the report that followed it, if one did.
pub type Run = (Text, Text?)

// Each run is at the next of these times.
pub fn records_of(runs: [Run], times: [Moment], delay: Duration = 10m) -> List<Record> {
  var records = List<Record>()
  for index, (extract, report) in runs {
    records.push(update(times[index], extract))
    if report is some(file) { records.push(update(times[index] + delay, file)) }
  }

  records
}

// Times

// A day of March 2026. Later dates run on into April and May.
pub fn march(date: Int, time: Duration = 0s) -> Moment {
  Moment.from_seconds(1_772_323_200) + 24h * (date - 1) + time
}

expect "{march(2, 9h)}" == "2026-03-02T09:00:00.000Z"

// A moment on each day from 2 March 2026. The times are as on a clock, so 1425 is 14:25.
pub fn each_day_at(clock_times: [Int]) -> List<Moment> {
  List.filled_by(clock_times.size, index => {
    clock = clock_times[index]
    march(2 + index, 1h * (clock / 100) + 1m * (clock % 100))
  })
}

// When the extract comes, in `office_of`, in `spring_office`, and in other offices.
pub const run_times = each_day_at([910, 1425, 1050, 1605, 830, 1245])

pub const spring_times = each_day_at(
  [
    910, 1425, 1147, 1603, 831, 1302, 1019, 1541, 1213, 1707, 752,
    1456, 938, 1634, 1104, 806, 1329, 1051, 1512, 1244, 723,
  ].repeat(2)
)

pub const march_times = each_day_at([
  900, 1335, 1102, 1558, 811, 1217, 1653, 1004, 1439, 730, 1526, 1140, 917, 1352,
  1119, 1615, 828, 1234, 1710, 1021, 1456, 747, 1543, 1157, 934, 1409, 1136,
])

// The name that a script gives its file at this time. NEXT is the next year's last two digits.
pub fn styled(style: Str, at: Moment) -> Text {
  zone.format(style.replace("NEXT", "{(time.date(at).year + 1) % 100}"), at)
}

// Sample offices

// It has been watched for the week up to the scene's start, and has two nightly jobs. The report
// has followed each extract, except on day 52, when the watcher was stopped, and today.
pub fn current_office() -> Office {
  var office = Office.watched(day(49), day(52, 15h + 5m), "/data")
  office.rejected = none
  office.records.push(watched(day(52, 16h), day(56, 9h)))
  for index, hour in [9, 13, 10, 15, 8, 16, 11, 7] {
    at = day(49 + index, 1h * hour)
    office.records += [
      update(day(49 + index, 1h), "backup.tar"),
      update(day(49 + index, 2h), "usage.log"),
      update(at, "enroll_{time.date(at)}.csv"),
    ]
    if index is not 3 | 7 { office.records.push(update(at + 10m, "census.pdf")) }
  }

  office
}

// It has just these runs, of which there may be up to six.
pub fn office_of(runs: [Run]) -> Office {
  Office.watched(march(1), march(10)).plus(records_of(runs, run_times))
}

// Five runs, whose files are named in these styles.
pub fn styled_runs(extract: Str, report: Str) -> List<Run> {
  run_times[..5].map(at => (styled(extract, at), some(styled(report, at))))
}

// Five runs, across the start of an academic year.
pub fn aid_runs() -> List<Run> {
  ["2025-26", "2025-26", "2025-26", "2026-27", "2026-27"].map(
    year => ("aid_{year}.csv", some("census.pdf"))
  )
}

// Six runs with two-digit years. The report follows each extract, except on 5 March.
pub fn enroll_runs() -> List<Run> {
  List.filled_by(
    6,
    n => ("enroll_03-0{n + 2}-26.csv", if n == 3 { none } else { some("census.pdf") }),
  )
}

pub const end_of_spring = march(91)  // 30 May

// It has an extract for each character, and the report follows each +. The whole spring was
// watched, and the report's flow back to its extract is rejected.
pub fn spring_office(outcomes: Str, folder: Str = "") -> Office {
  (extract, report) = ("{folder}enroll.csv", "{folder}census.pdf")
  runs: List<Run> =
    outcomes.bytes.map(each => (extract, if each == '+' { some(report) } else { none }))
  Office.watched(march(1), end_of_spring)
    .plus(records_of(runs, spring_times))
    .rejecting([(series.name_of(report), series.name_of(extract))])
}

// The report last came at 08:55 on day 48, and each job still runs the given number of minutes
// before that. So when a scene starts, its week of warnings is about to end.
pub fn stale_office(leads: [Int]) -> Office {
  due = 8h + 55m
  var records: List<Record> = [watched(day(0), day(56, 9h))]
  for at in daily(49, due) { records.push(update(at, "report")) }
  for job, lead in leads {
    for at in daily(57, due - 1m * lead) { records.push(update(at, "job{job}")) }
  }

  Office { records }
}

// Commands

// What a command prints, when it succeeds.
pub fn output(arguments: Str) -> Text {
  result = run_command(arguments)
  expect result.exit_code == 0 and result.stderr == ""
  result.stdout.trim_end()
}

// What a command says, when it fails.
pub fn refusal(arguments: Str) -> Text {
  result = run_command(arguments)
  expect result.exit_code == 2 and result.stdout == ""
  result.stderr.trim_prefix("upnext: ").trim_end()
}

// The first line of each warning, without its first words.
pub fn overdue() -> List<Text> {
  run_command("check").stdout.lines().filter_map(line => line.strip_prefix("OVERDUE since "))
}

// The map's first flow, with one space between its columns.
pub fn first_row() -> Text { output("map").lines()[2].words().list().join(" ") }
