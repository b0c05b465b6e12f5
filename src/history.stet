// The records that the watcher keeps, and the timelines that they add up to. Only what was observed
// is saved, so every count is worked out afresh from it.
import json { Json }
import time
import ./coverage { dawn, end_of_time }
import ./series
import ./timeline { Period, Timeline }

// Time is blind unless a `watched` record covers it, so a crash needs no record of its own.
pub type Record =
  | started(Started)
  | updated(Updated)
  | watched(Watched)
  | unwatched(Unwatched)
  | missed(Missed)

pub Record is Json {
  tag = :member("type")
  is_saved = true
}

pub data Started { at: Moment, folder: Text, settle: time.Seconds, survey_every: time.Seconds }
  where settle > 0s, survey_every > 0s

pub data Updated { at: Moment, file: Text }
pub data Watched { from: Moment, to: Moment } where from <= to

// A part of the tree that was ignored or unreadable.
pub data Unwatched { path: Text, from: Moment, to: Moment } where from <= to

// A file that changed between `from` and `to` with no event. `at` is when the disk says it did.
pub data Missed { at: Moment, file: Text, from: Moment, to: Moment } where from <= to

type Seen { updates: List<Moment> = [], missed: List<Missed> = [] }

pub type History {
  // Every line that could be read. The claims tie the other fields to these.
  pub readonly records: ProofOnly<List<Record>> = proof_only([]),
  pub readonly last_start: Started? = none,
  pub readonly unwatched: List<Unwatched> = [],
  // The time around each line that couldn't be read.
  pub readonly damaged: List<Period> = [],
  // The series of every file that a record says has changed.
  pub readonly series_by_file: Map<Text, Text> = Map(),
  by_series: Map<Text, Seen> = Map(),
  // The end of each watched period, by its start. A period is recorded again as it grows.
  watched: Map<Moment, Moment> = Map(),
  latest: Moment = dawn,
}
  claim every from, to in @watched { from <= to }
  claim every file, name in @series_by_file { series_of(file) == name }
  claim every record in @records {
    if changed_file(record) is some(file) {
      @series_by_file.get(file) is some(name) and @by_series.has(name)
    }
  }
  claim every name: Text {
    if @by_series.get(name) is some(seen) {
      seen.updates == recorded_updates(@records, name)
        and seen.missed == recorded_misses(@records, name)
    } else {
      recorded_updates(@records, name) == [] and recorded_misses(@records, name) == []
    }
  }

// This is never none. It's optional so that proofs needn't show that naming a file always ends.
pub fn series_of(file: Str) -> Text? { series.name_of(file) }

pub spec fn changed_file(record: Record) -> Text? {
  match record {
    :updated(update) => update.file
    :missed(change) => change.file
    else => none
  }
}

spec fn recorded_updates(records: [Record], name: Str) -> [Moment] {
  records.filter_map(record => {
    if record is :updated(update) and series_of(update.file) == name { update.at } else { none }
  })
}

spec fn recorded_misses(records: [Record], name: Str) -> [Missed] {
  records.filter_map(record => {
    if record is :missed(change) and series_of(change.file) == name { change } else { none }
  })
}

// The timeline has each recorded update of its series once, and no others, apart from those that
// are after `now` or that another followed within `settle`. It has the last unseen change too.
pub spec fn has_recorded_changes(
  timeline: Timeline,
  records: [Record],
  settle: Duration,
  now: Moment,
) -> Bool {
  opaque
  past = recorded_updates(records, timeline.name).filter(at => at <= now)
  unseen = recorded_misses(records, timeline.name).map(change => change.at).filter(at => at <= now)
  are_batch_ends(timeline.updates, past, settle)
    and (if timeline.changed_unseen is some(last) {
      unseen.has(last) and every at in unseen { at <= last }
    } else {
      unseen.size == 0
    })
}

spec fn are_batch_ends(kept: [Moment], updates: [Moment], settle: Duration) -> Bool {
  kept.all_distinct(at => at)
    and (every at in kept { updates.has(at) and ends_batch(at, updates, settle) })
    and every at in updates { kept.has(at) or not ends_batch(at, updates, settle) }
}

spec fn ends_batch(at: Moment, updates: [Moment], settle: Duration) -> Bool {
  every other in updates { other <= at or other - at >= settle }
}

pub fn History.new() -> History {
  claim result.records == []

  History {}
}

pub fn lines_of(records: [Record]) -> Text {
  records.map(record => json.encode(record) + "\n").join("")
}

pub fn record_of(line: [u8]) -> Record? { json.try_decode<Record>(try line.utf8()) }

// A damaged line may have been an update, so the time between its neighbors is blind.
pub fn History.add_line(edit self, line: [u8]) {
  claim @records
    == if record_of(line) is some(record) { old @records + [record] } else { old @records }

  if record_of(line) is some(record) { return @add(record) }

  if edit @damaged.last() is some(period) and period.to == end_of_time {
    period.from = min(period.from, @latest)
  } else {
    @damaged.push(Period { from: @latest, to: end_of_time })
  }
}

fn History.add(edit self, record: Record) {
  claim @records == old @records + [record]

  if record is :started(Started { at, .. }) | :updated(Updated { at, .. }) { @advance_to(at) }
  @records = proof_only(@records + [record])
  match record {
    :started(start) => @last_start = start
    :updated(update) => {
      name = add_file(edit @series_by_file, update.file)
      @by_series.get_or_insert(name, Seen {}).updates.push(update.at)
    }
    :watched(span) => @watched[span.from] = max(span.to, @watched.get(span.from) else span.to)
    :unwatched(span) => @unwatched.push(span)
    :missed(change) => {
      name = add_file(edit @series_by_file, change.file)
      @by_series.get_or_insert(name, Seen {}).missed.push(change)
    }
  }
}

// Returns the name of the file's series.
fn add_file(edit series_by_file: Map<Text, Text>, file: Str) -> Text {
  series_by_file.get_or_insert_by(file, () => series_of(file) else panic("every file has a series"))
}

fn History.advance_to(edit self, at: Moment) {
  @latest = at

  // A file that was held open is recorded out of order.
  if edit @damaged.last() is some(period) and period.to == end_of_time and period.from <= at {
    period.to = at
  }
}

pub fn History.series_names(self) -> List<Text> { @by_series.keys() }

pub fn History.watched_until(self, now: Moment) -> Moment? {
  @watched.filter_map((from, to) => if from <= now { to } else { none }).max()
}

pub fn History.gaps(self) -> List<Period> { coverage.gaps(@watched) }

// Returns a timeline for each series, in order of name. Changes that are dated after `now` are left
// out, or a clock that was briefly years ahead would keep a report fresh for years.
pub fn History.timelines(self, settle: Duration, now: Moment) -> List<Timeline> {
  require settle > 0s
  claim every timeline in result { has_recorded_changes(timeline, @records, settle, now) }
  claim has_each_series(result, @records)

  blind_to_all = coverage.blind_periods(@watched) + @damaged
  @series_names().sorted().map(name => @timeline(name, blind_to_all, settle, now))
}

// There's just one timeline for the series of each file that has changed.
pub spec fn has_each_series(timelines: [Timeline], records: [Record]) -> Bool {
  timelines.all_distinct(timeline => timeline.name) and every record in records {
    if changed_file(record) is some(file) {
      any timeline in timelines { series_of(file) == timeline.name }
    }
  }
}

fn History.timeline(
  self,
  name: Str,
  blind_to_all: [Period],
  settle: Duration,
  now: Moment,
) -> Timeline {
  require settle > 0s
  claim result.name == name and has_recorded_changes(result, @records, settle, now)

  seen = @by_series[name]
  var blind = blind_to_all + seen.missed.map(change => Period { from: change.from, to: change.to })
  for span in @unwatched {
    if series.may_be_in(name, span.path) { blind.push(Period { from: span.from, to: span.to }) }
  }

  updates = last_of_each_batch(seen.updates.filter(at => at <= now), settle)
  changed_unseen = seen.missed.map(change => change.at).filter(at => at <= now).max()
  Timeline.new(name, updates, blind, changed_unseen)
}

// Members of a series that are written together, as in a backfill, are one update of the series.
fn last_of_each_batch(updates: [Moment], settle: Duration) -> List<Moment> {
  require settle > 0s
  claim are_batch_ends(result, updates, settle)

  sorted = updates.sorted()
  var kept = List<Moment>()
  for index, at in sorted {
    invariant kept.all_distinct(each => each)
    invariant every each in kept { updates.has(each) and ends_batch(each, updates, settle) }
    invariant every each in kept { index == sorted.size or each < sorted[index] }
    invariant every each in sorted[..index] {
      kept.has(each) or not ends_batch(each, updates, settle) or sorted.get(index) == each
    }

    if not (sorted.get(index + 1) is some(next) and next - at < settle) { kept.push(at) }
  }

  kept
}
