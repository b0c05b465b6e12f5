// The records that the watcher keeps, and the timelines that they add up to. Only what was observed
// is saved, so every count is worked out afresh from it.
import json { Json }
import time
import ./series
import ./timeline { Period, Timeline }

// Time is blind unless a `watched` record covers it, so a crash needs no record of its own.
pub type Record =
  | started(Started)
  | updated(Updated)
  | watched(Watched)
  | unwatched(Unwatched)
  | missed(Missed)

pub Record is Json {
  tag = :member("type")
  is_saved = true
}

pub data Started { at: Moment, folder: Text, settle: time.Seconds, survey_every: time.Seconds }
  where settle > 0s, survey_every > 0s

pub data Updated { at: Moment, file: Text }
pub data Watched { from: Moment, to: Moment } where from <= to

// A part of the tree that was ignored or unreadable.
pub data Unwatched { path: Text, from: Moment, to: Moment } where from <= to

// A file that changed between `from` and `to` with no event. `at` is when the disk says it did.
pub data Missed { at: Moment, file: Text, from: Moment, to: Moment } where from <= to

type Seen { updates: List<Moment> = [], missed: List<Missed> = [] }

pub type History {
  pub readonly last_start: Started? = none,
  pub readonly unwatched: List<Unwatched> = [],
  // The time around each line that couldn't be read.
  pub readonly damaged: List<Period> = [],
  // The series of every file that a record says has changed.
  pub readonly series_by_file: Map<Text, Text> = Map(),
  by_series: Map<Text, Seen> = Map(),
  // The end of each watched period, by its start. A period is recorded again as it grows.
  watched: Map<Moment, Moment> = Map(),
  latest: Moment = dawn,
}

const dawn = Moment.from_ms(time.min_millis)
const end_of_time = Moment.from_ms(time.max_millis)

pub fn History.new() -> History { History {} }

pub fn lines_of(records: [Record]) -> Text {
  records.map(record => json.encode(record) + "\n").join("")
}

// A damaged line may have been an update, so the time between its neighbors is blind.
pub fn History.add_line(edit self, line: [u8]) {
  if line.utf8() is some(text) and json.try_decode<Record>(text) is some(record) {
    return @add(record)
  }

  if edit @damaged.last() is some(period) and period.to == end_of_time {
    period.from = min(period.from, @latest)
  } else {
    @damaged.push(Period { from: @latest, to: end_of_time })
  }
}

fn History.add(edit self, record: Record) {
  match record {
    :started(start) => {
      @advance_to(start.at)
      @last_start = start
    }
    :updated(update) => {
      @advance_to(update.at)
      name = @add_file(update.file)
      @by_series.get_or_insert(name, Seen {}).updates.push(update.at)
    }
    :watched(span) => @watched[span.from] = max(span.to, @watched.get(span.from) else span.to)
    :unwatched(span) => @unwatched.push(span)
    :missed(change) => {
      name = @add_file(change.file)
      @by_series.get_or_insert(name, Seen {}).missed.push(change)
    }
  }
}

// Returns the name of the file's series.
fn History.add_file(edit self, file: Str) -> Text {
  @series_by_file.get_or_insert_by(file, () => series.name_of(file))
}

fn History.advance_to(edit self, at: Moment) {
  @latest = at

  // A file that was held open is recorded out of order.
  if edit @damaged.last() is some(period) and period.to == end_of_time and period.from <= at {
    period.to = at
  }
}

pub fn History.series_names(self) -> List<Text> { @by_series.keys() }

pub fn History.watched_until(self, now: Moment) -> Moment? {
  @watched.filter_map((from, to) => if from <= now { to } else { none }).max()
}

// The times between watched periods. If the clock was set back, some times were watched twice.
// Nobody can tell the order of the updates in those, so they're gaps too.
pub fn History.gaps(self) -> List<Period> {
  var gaps = List<Period>(), covered: Moment? = none
  for from in @watched.keys().sorted() {
    to = @watched[from]
    if covered is some(end) {
      gaps.push(Period { from: min(end, from), to: max(from, min(end, to)) })
    }

    covered = max(to, covered else to)
  }

  gaps
}

// Returns a timeline for each series, in order of name. Changes that are dated after `now` are left
// out, or a clock that was briefly years ahead would keep a report fresh for years.
pub fn History.timelines(self, settle: Duration, now: Moment) -> List<Timeline> {
  var blind_to_all = @gaps() + @damaged
  blind_to_all.push(Period { from: dawn, to: @watched.keys().min() else end_of_time })
  blind_to_all.push(Period { from: @watched.values().max() else dawn, to: end_of_time })

  @series_names().sorted().map(name => {
    seen = @by_series[name]
    var blind =
      blind_to_all + seen.missed.map(change => Period { from: change.from, to: change.to })
    for span in @unwatched {
      if series.may_be_in(name, span.path) { blind.push(Period { from: span.from, to: span.to }) }
    }

    updates = last_of_each_batch(seen.updates.filter(at => at <= now).sorted(), settle)
    changed_unseen = seen.missed.map(change => change.at).filter(at => at <= now).max()
    Timeline.new(name, updates, blind, changed_unseen)
  })
}

// Members of a series that are written together, as in a backfill, are one update of the series.
fn last_of_each_batch(updates: [Moment], settle: Duration) -> List<Moment> {
  var kept = List<Moment>()
  for index, at in updates {
    if not (updates.get(index + 1) is some(next) and next - at < settle) { kept.push(at) }
  }

  kept
}
