import zone
import ./made_up { day }

fn hour(n: Int) -> Moment { day(0, 1h * n) }
fn span(from: Int, to: Int) -> Record { :watched(Watched { from: hour(from), to: hour(to) }) }
fn update(at: Moment, file: Str = "out/a") -> Record { :updated(Updated { at, file }) }

fn timelines_of(lines: Str, renames: Renames = Renames.new()) -> List<Timeline> {
  var history = History.new(renames)
  for line in lines.lines() { history.add_line(line) }
  history.timelines(30s, day(9))
}

// The hours of the first ten whose middles are blind.
fn blind_hours(timeline: Timeline) -> List<Int> {
  List.filled_by(10, n => n).filter(n => timeline.blind.overlaps(hour(n) + 30m, hour(n) + 30m))
}

type Hour = Int where 0 <= it <= 9

test "time is blind unless it was watched exactly once" (spans: List<(Hour, Hour)>) {
  records = spans.map(((from, length)) => span(from, from + length)) + [update(hour(1))]
  expected = List.filled_by(10, n => n).filter(n => {
    covering = spans.filter(((from, length)) => from <= n < from + length)
    Set.of(covering.map(((from, _)) => from)).size != 1
  })

  expect blind_hours(timelines_of(lines_of(records))[0]) == expected
}

test "an unreadable folder or a missed change blinds only its own series" {
  timelines = timelines_of(lines_of([
    span(0, 10),
    update(hour(1), "in/a_2027-01-04"),
    update(hour(1), "other"),
    update(hour(1), "out/a"),
    :unwatched(Unwatched { path: "out", from: hour(2), to: hour(4) }),
    :missed(Missed { at: hour(6), file: "in/a_2027-01-05", from: hour(6), to: hour(7) }),
  ]))
  expect timelines.map(blind_hours) == [[6], [], [2, 3]]
  expect timelines.map(each => each.changed_unseen) == [hour(6), none, none]
}

test "the time around a damaged line is blind" {
  before = lines_of([span(0, 10), update(hour(2))]) + "\{\"type\":\"upda\n"
  expect blind_hours(timelines_of(before + lines_of([update(hour(5))]))[0]) == [2, 3, 4]
  expect blind_hours(timelines_of(before)[0]) == [2, 3, 4, 5, 6, 7, 8, 9]
}

test "an update that was recorded late doesn't end the blind time around a damaged line" {
  before = lines_of([span(0, 10), update(hour(2))])
  after = lines_of([update(hour(1)), update(hour(5))])
  expect blind_hours(timelines_of(before + "damaged\n" + after)[0]) == [2, 3, 4]
}

test "a damaged line is blind even if the clock was years ahead at an earlier one" {
  ahead = lines_of([span(0, 10), update(day(999))]) + "damaged\n"
  later = lines_of([update(hour(2))]) + "damaged\n" + lines_of([update(hour(5))])
  expect blind_hours(timelines_of(ahead + later)[0]) == [2, 3, 4]
}

test "a backfill is one update, and one from the future is none" {
  backfill = List.filled_by(9, n => update(hour(1) + 10s * n, "a_2027010{n + 1}"))
  timelines = timelines_of(lines_of(backfill + [update(day(99), "a_20270401")]))
  expect timelines.map(each => each.updates) == [[hour(1) + 80s]]
}

type Year = Int where 2025 <= it <= 2028

// A style for the path that's out of sight, one for the series' files, and whether the first date
// in both has a four-digit year.
const dated_styles: [(Str, Str, Bool)] = [
  ("%Y", "%Y/a", true),
  ("%Y/a", "%Y/a", true),
  ("in/%Y/03", "in/%Y/%m/%d.csv", true),
  ("a_%d%b%Y.csv", "a_%m%d%Y.csv", true),
  ("Fall%Y_2099-01-08", "Fall%Y_1999-01-08/a", true),
  ("%Y", "%y%m%d/a_%Y", false),
  ("%y%m%d", "%Y/a", false),
  ("%y", "%Y/%m/%d", false),
  ("%y/%m/%d/%Y", "%y/%m/%d/%Y/a", false),
  ("a_%s", "a_%s", false),
  ("in", "in/%Y/a", false),
]

fn in_year(style: Str, year: Int) -> Text {
  zone.format(style, day(60) + 24h * 365 * (year - 2027))
}

test "a path blinds a series up to its first update from a later year, and no longer" (
  hidden_year: Year,
  from: Hour,
  length: Hour,
  updates: List<(Hour, Year)>,
) {
  (path_style, file_style, has_years) = each(dated_styles)
  var records: List<Record> = [
    span(-1, 20),
    update(hour(0), in_year(file_style, 2024)),
    :unwatched(Unwatched {
      path: in_year(path_style, hidden_year),
      from: hour(from),
      to: hour(from + length),
    }),
  ]
  for (at, year) in updates { records.push(update(hour(at), in_year(file_style, year))) }

  [timeline] = timelines_of(lines_of(records)) else panic("the files are one series")
  for at in List.filled_by(19, hour).flat_map(each => [each, each + 1us][..]) {
    has_moved_on = has_years and updates.any(((n, year)) => year > hidden_year and hour(n) < at)
    expect timeline.blind.overlaps(at, at)
      == (hour(from) <= at <= hour(from + length) and not has_moved_on)
  }
}

test "a change that went unseen is blind whatever its year, and doesn't end an old year" {
  missed = Missed { at: hour(1), file: "{each(2019, 2028)}/a", from: hour(1), to: hour(2) }
  timelines = timelines_of(lines_of([
    span(0, 10),
    update(hour(0), "2027/a"),
    :missed(missed),
    :unwatched(Unwatched { path: "2027", from: hour(4), to: hour(5) }),
  ]))
  expect timelines.map(blind_hours) == [[1, 4]]
}

fn saved_renames(names: Str) -> Renames {
  json.decode_saved<Renames>("\{\"current_names\":{names}}") catch e { panic("{e}") }
}

test "a renamed series is blind wherever any of its names is, and has their unseen changes" {
  records: List<Record> = [
    span(0, 10),
    update(hour(0), "old/a"),
    update(hour(1), "new/a"),
    update(hour(1), "other"),
    :unwatched(Unwatched { path: "old", from: hour(2), to: hour(3) }),
    :unwatched(Unwatched { path: "new/a", from: hour(4), to: hour(5) }),
    :missed(Missed { at: hour(6), file: "older", from: hour(6), to: hour(7) }),
  ]
  timelines = timelines_of(lines_of(records), saved_renames(`{"old/a":"new/a","older":"new/a"}`))
  expect timelines.map(blind_hours) == [[2, 4, 6], []]
  expect timelines.map(each => each.changed_unseen) == [hour(6), none]
}

test "a later year under any of a series' names ends an old year's blindness" {
  records: List<Record> = [
    span(0, 10),
    update(hour(0), "2026/a"),
    update(hour(1), "in/b_2026"),
    update(hour(3), each("2027/a", "in/b_2027")),
    :unwatched(Unwatched { path: each("2026", "in/b_2026"), from: hour(1), to: hour(9) }),
  ]
  renames = saved_renames(`{"{date}/a":"in/b_{date}"}`)
  expect timelines_of(lines_of(records), renames).map(blind_hours) == [[1, 2]]
}

type File = Int where 0 <= it <= 3
type Tick = Int where 0 <= it <= 20

test "a renamed series has the updates that it would if its files had always had one name" (
  updates: List<(Tick, File)>,
) {
  (files, as_one) = (["a", "b_2027", "c", "d"], ["c", "c", "c", "d"])
  renames = saved_renames(`{"a":"c","b_{date}":"c"}`)
  expect timelines_of(
    lines_of(updates.map(((tick, file)) => update(hour(1) + 10s * tick, files[file]))),
    renames,
  )
    == timelines_of(
      lines_of(updates.map(((tick, file)) => update(hour(1) + 10s * tick, as_one[file])))
    )
}

type Entry = started | updated | watched(Hour, Hour) | unwatched(Hour, Hour) | missed(Hour, Hour)
type Entries = List<Entry> where 1 <= it.size <= 6
type Damage = cut_short | cut_with_its_end | removed | new_digit(Hour)

// The entries are written an hour apart. Watched periods may overlap, as when the clock is set
// back.
fn Entry.record(self, at: Moment) -> Record {
  match self {
    :started => :started(Started { at, folder: "/office", settle: 30s, survey_every: 1m })
    :updated => update(at)
    :watched(from, length) => span(from, from + length)
    :unwatched(from, length) =>
      :unwatched(Unwatched { path: "out", from: hour(from), to: hour(from + length) })
    :missed(from, length) =>
      :missed(Missed { at, file: "out/a", from: hour(from), to: hour(from + length) })
  }
}

// A new digit is in the hour of the first or the last time on the line, which can still be read.
fn Damage.done_to(self, line: Str, is_last_time: Bool) -> Text {
  match self {
    :cut_short => line[..20] + "\n"
    :cut_with_its_end => line[..20]
    :removed => ""
    :new_digit(digit) => {
      time = (if is_last_time { line.find_last('T') } else { line.find('T') })
        else panic("it has a time")
      "{line[..time + 2]}{digit}{line[time + 3..]}\n"
    }
  }
}

fn old_line(record: Record) -> Text { json.encode(record) + "\n" }

test "damage to any one line leaves blind time blind, and costs no more than in an older journal" (
  entries: Entries,
  damage: Damage,
  is_last_time: Bool,
) {
  start = old_line(update(hour(-1)))
  records = List.filled_by(entries.size, n => entries[n].record(hour(n)))
  intact = blind_hours(timelines_of(start + lines_of(records))[0])
  expect intact == blind_hours(timelines_of(start + records.map(old_line).join(""))[0])

  for index, record in records {
    var older = records.map(old_line)
    older[index] = damage.done_to(json.encode(record), is_last_time)
    may_be_blind = Set.of(intact + blind_hours(timelines_of(start + older.join(""))[0]))

    lines = lines_of([record]).lines()
    for hit, line in lines {
      var written = lines.map(each => each + "\n")
      written[hit] = damage.done_to(line, is_last_time)
      journal =
        start + lines_of(records[..index]) + written.join("") + lines_of(records[index + 1..])
      blind = Set.of(blind_hours(timelines_of(journal)[0]))
      expect blind.has_all(Set.of(intact)) and may_be_blind.has_all(blind)
    }
  }
}
