// The records that the watcher keeps, and the timelines that they add up to. Only what was observed
// is saved, so every count is worked out afresh from it.
import json { Json }
import time
import ./coverage { dawn, end_of_time }
import ./recorded { Journal }
import ./renames { Renames }
import ./series { Place }
import ./timeline { Period, Timeline, covers }

// Time is blind unless a `watched` record covers it, so a crash needs no record of its own.
pub type Record =
  | started(Started)
  | updated(Updated)
  | watched(Watched)
  | unwatched(Unwatched)
  | missed(Missed)

pub Record is Json {
  tag = :member("type")
  is_saved = true
}

pub data Started { at: Moment, folder: Text, settle: time.Seconds, survey_every: time.Seconds }
  where settle > 0s, survey_every > 0s

pub data Updated { at: Moment, file: Text }

// `micros` is its length, which older journals don't have.
pub data Watched { from: Moment, to: Moment, micros: Int? = none } where from <= to

// A wrong digit can leave a line readable, and it would then vouch for the wrong time.
pub fn Watched.is_intact(self) -> Bool { @micros is none or @micros == (@to - @from).micros() }

// A part of the tree that was ignored or unreadable.
pub data Unwatched { path: Text, from: Moment, to: Moment } where from <= to

// A file that changed between `from` and `to` with no event. `at` is when the disk says it did.
pub data Missed { at: Moment, file: Text, from: Moment, to: Moment } where from <= to

// An update of a file whose first date has a four-digit year.
pub data Dated { at: Moment, year: Int }

type Seen { updates: List<Moment> = [], dated: List<Dated> = [], missed: List<Missed> = [] }

pub type History {
  // Every line that could be read. The claims tie the other fields to these.
  pub readonly records: ProofOnly<List<Record>> = proof_only([]),
  pub readonly renames: Renames,
  pub readonly last_start: Started? = none,
  pub readonly unwatched: List<Unwatched> = [],
  // The time around each line that couldn't be read.
  pub readonly damaged: List<Period> = [],
  // The series of every file that a record says has changed, before any rename.
  pub readonly series_by_file: Map<Text, Text> = Map(),
  by_series: Map<Text, Seen> = Map(),  // by their current names
  earlier_names: Map<Text, List<Text>>,
  places: List<Place> = [],  // one for each of `unwatched`
  // The end of each watched period, by its start. A period is recorded again as it grows.
  watched: Map<Moment, Moment> = Map(),
  latest: Moment = dawn,
}
  claim every from, to in @watched { from <= to }
  claim @journal().has_watched_periods(@watched)
  claim @unwatched == @journal().unwatched()
  claim @renames.are_earlier_names(@earlier_names)
  claim @places.size == @unwatched.size
  claim every index, span in @unwatched { place_of(span.path) == @places.get(index) }
  claim every file, name in @series_by_file { series_of(file) == name }
  claim every record in @records {
    if recorded.changed_file(record) is some(file) {
      @series_by_file.get(file) is some(own) and @by_series.has(@renames.current(own))
    }
  }
  claim every name: Text {
    if @by_series.get(name) is some(seen) {
      seen.updates == @journal().update_times(name) and seen.missed == @journal().misses(name)
    } else {
      @journal().update_times(name) == [] and @journal().misses(name) == []
    }
  }
  claim every name: Text {
    if @by_series.get(name) is some(seen) {
      seen.dated == @journal().dated_updates(name)
    } else {
      @journal().dated_updates(name) == []
    }
  }

pub spec fn History.journal(self) -> Journal { Journal { records: @records, renames: @renames } }

// These are never none. They're optional so that proofs needn't show that naming a file always
// ends.
pub fn series_of(file: Str) -> Text? { series.name_of(file) }
pub fn place_of(path: Str) -> Place? { Place.of(path) }

pub fn History.new(renames: Renames) -> History {
  claim result.records == [] and result.renames == renames

  History { renames, earlier_names: renames.earlier_names() }
}

// The time around a damaged line is blind, which makes up for a lost update, but not for a lost
// period. So other records are written three times, as a line that loses its end spoils the next
// too.
pub fn lines_of(records: [Record]) -> Text {
  lines = records.map(record => match record {
    :updated(_) => line_of(record)
    :watched(span) =>
      line_of(:watched(Watched { ..span, micros: (span.to - span.from).micros() })).repeat(3)
    :started(_) | :unwatched(_) | :missed(_) => line_of(record).repeat(3)
  })

  lines.join("")
}

fn line_of(record: Record) -> Text { json.encode(record) + "\n" }

pub fn record_of(line: [u8]) -> Record? { json.try_decode<Record>(try line.utf8()) }

// A damaged line may have been an update, so the time between its neighbors is blind.
pub fn History.add_line(edit self, line: [u8]) {
  claim @records
    == if record_of(line) is some(record) { old @records + [record] } else { old @records }
  claim if record_of(line) is none {
    @damaged.last() is some(period) and period.from <= @latest and period.to == end_of_time
  } else {
    @damaged.size == old @damaged.size
  }

  if record_of(line) is some(record) { return @add(record) }

  if edit @damaged.last() is some(period) and period.to == end_of_time {
    period.from = min(period.from, @latest)
  } else {
    @damaged.push(Period { from: @latest, to: end_of_time })
  }
}

fn History.add(edit self, record: Record) {
  claim @records == old @records + [record]

  if record is :started(Started { at, .. }) | :updated(Updated { at, .. }) { @advance_to(at) }
  @records = proof_only(@records + [record])
  match record {
    :started(start) => @last_start = start
    :updated(update) => {
      own = add_file(edit @series_by_file, update.file)
      edit seen = @by_series.get_or_insert(@renames.current(own), Seen {})
      seen.updates.push(update.at)
      if series.year_of(update.file, own) is some(year) {
        seen.dated.push(Dated { at: update.at, year })
      }
    }
    :watched(span) => if span.is_intact() {
      @watched[span.from] = max(span.to, @watched.get(span.from) else span.to)
    }
    :unwatched(span) => {
      @places.push(place_of(span.path) else panic("every path has a place"))
      @unwatched.push(span)
    }
    :missed(change) => {
      own = add_file(edit @series_by_file, change.file)
      @by_series.get_or_insert(@renames.current(own), Seen {}).missed.push(change)
    }
  }
}

// Returns the name of the file's own series, before any rename.
fn add_file(edit series_by_file: Map<Text, Text>, file: Str) -> Text {
  series_by_file.get_or_insert_by(file, () => series_of(file) else panic("every file has a series"))
}

fn History.advance_to(edit self, at: Moment) {
  @latest = at

  // A file that was held open is recorded out of order.
  if edit @damaged.last() is some(period) and period.to == end_of_time and period.from <= at {
    period.to = at
  }
}

pub fn History.series_names(self) -> List<Text> { @by_series.keys() }

pub fn History.watched_until(self, now: Moment) -> Moment? {
  @watched.filter_map((from, to) => if from <= now { to } else { none }).max()
}

pub fn History.gaps(self) -> List<Period> { coverage.gaps(@watched) }

// Returns a timeline for each series, in order of name. Changes that are dated after `now` are left
// out, or a clock that was briefly years ahead would keep a report fresh for years.
pub fn History.timelines(self, settle: Duration, now: Moment) -> List<Timeline> {
  require settle > 0s
  claim every timeline in result { @journal().has_changes(timeline, settle, now) }
  claim every timeline in result { @journal().has_blindness(timeline, @damaged) }
  claim @journal().has_each_series(result)

  blind_to_all = @blind_to_all()
  names = @series_names().sorted()
  prove every record in @records {
    if recorded.changed_file(record) is some(file) {
      series_of(file) is some(own) and names.has(@renames.current(own))
    }
  }

  timelines = names.map(name => @timeline(name, blind_to_all, settle, now))
  prove every index, name in names { timelines[index].name == name }
  timelines
}

spec fn History.is_blind_to_all(self, periods: [Period]) -> Bool {
  every at: Moment {
    if dawn <= at <= end_of_time {
      covers(periods, at) == (not @journal().was_vouched_for(at) or covers(@damaged, at))
    }
  }
}

fn History.blind_to_all(self) -> List<Period> {
  claim @is_blind_to_all(result)

  prove every at: Moment {
    coverage.is_watched_once(@watched, at) == @journal().was_vouched_for(at)
  }

  coverage.blind_periods(@watched) + @damaged
}

fn History.blind_to(self, name: Str) -> List<Period> {
  claim every at: Moment { covers(result, at) == @journal().was_hidden(name, at) }

  earlier = @earlier_names_of(name)
  var blind = @by_series[name].missed.map(change => Period { from: change.from, to: change.to })
  for index in 0..@unwatched.size {
    // This keeps the proof quick.
    invariant every at: Moment {
      covers(blind, at)
        == ((any change in @journal().misses(name) { change.from <= at <= change.to })
          or any span in @unwatched[..index] { @journal().hides(span, name, at) })
    }

    if @blinded_by(index, name, earlier) is some(period) { blind.push(period) }
  }

  blind
}

pub fn History.earlier_names_of(self, name: Str) -> [Text] {
  if @earlier_names.get(name) is some(names) { names } else { [] }
}

// The time for which one of `unwatched` blinds a series. An old year's path does so only until the
// series has moved on to a later year. It's inlined because it runs for every path and series.
inline fn History.blinded_by(self, index: Int, name: Str, earlier: [Text]) -> Period? {
  proved require earlier == @earlier_names_of(name)
  claim every at: Moment {
    (result is some(period) and period.from <= at <= period.to)
      == @journal().hides(@unwatched[index], name, at)
  }

  (span, place) = (@unwatched[index], @places[index])
  if not (place.may_hold(name) or earlier.any(each => place.may_hold(each))) { return none }

  var to = span.to
  if place.year is some(year) {
    dated = @by_series[name].dated
    for done, update in dated {
      invariant every at: Moment {
        (at <= to)
          == (at <= span.to and every each in dated[..done] { each.year <= year or at <= each.at })
      }

      if update.year > year { to = min(to, update.at) }
    }
  }

  if span.from <= to { Period { from: span.from, to } } else { none }
}

spec fn History.is_blinding(self, span: Unwatched, at: Moment) -> Bool {
  any name, _ in @by_series { @journal().hides(span, name, at) }
}

// The paths that blinded a recorded series at this moment, in order of name.
pub fn History.blinding_paths(self, at: Moment) -> List<Text> {
  claim result.is_sorted() and result.all_distinct(path => path)
  claim every path in result {
    any span in @unwatched { span.path == path and @is_blinding(span, at) }
  }

  claim every span in @unwatched {
    if @is_blinding(span, at) { result.has(span.path) }
  }

  var paths = Set<Text>()
  for index, span in @unwatched {
    invariant every path in paths {
      any done in @unwatched { done.path == path and @is_blinding(done, at) }
    }

    invariant every done in @unwatched[..index] {
      if @is_blinding(done, at) { paths.has(done.path) }
    }

    if @blinds_any(index, at) { paths.add(span.path) }
  }

  paths.keys().sorted()
}

fn History.blinds_any(self, index: Int, at: Moment) -> Bool {
  claim result == @is_blinding(@unwatched[index], at)

  span = @unwatched[index]
  if not (span.from <= at <= span.to) { return false }  // This only saves time.
  for name, _ in @by_series {
    period = @blinded_by(index, name, @earlier_names_of(name)) else continue
    if period.from <= at <= period.to { return true }
  }

  false
}

fn History.timeline(
  self,
  name: Str,
  blind_to_all: [Period],
  settle: Duration,
  now: Moment,
) -> Timeline {
  require settle > 0s
  proved require @is_blind_to_all(blind_to_all)
  claim result.name == name and @journal().has_changes(result, settle, now)
  claim @journal().has_blindness(result, @damaged)

  seen = @by_series[name]
  prove seen.updates == @journal().update_times(name)
  prove seen.missed == @journal().misses(name)
  updates = last_of_each_batch(seen.updates.filter(at => at <= now), settle)
  changed_unseen = last_change(seen.missed, now)
  hidden = @blind_to(name)
  prove every at: Moment {
    covers(blind_to_all + hidden, at) == (covers(blind_to_all, at) or covers(hidden, at))
  }

  Timeline.new(name, updates, blind_to_all + hidden, changed_unseen)
}

fn last_change(changes: [Missed], now: Moment) -> Moment? {
  claim recorded.is_last_change(result, changes, now)

  changes.map(change => change.at).filter(at => at <= now).max()
}

// Members of a series that are written together, as in a backfill, are one update of the series.
fn last_of_each_batch(updates: [Moment], settle: Duration) -> List<Moment> {
  require settle > 0s
  claim recorded.are_batch_ends(result, updates, settle)

  sorted = updates.sorted()
  var kept = List<Moment>()
  for index, at in sorted {
    invariant kept.all_distinct(each => each)
    invariant every each in kept {
      updates.has(each) and recorded.ends_batch(each, updates, settle)
    }

    invariant every each in kept { index == sorted.size or each < sorted[index] }
    invariant every each in sorted[..index] {
      kept.has(each) or not recorded.ends_batch(each, updates, settle) or sorted.get(index) == each
    }

    if not (sorted.get(index + 1) is some(next) and next - at < settle) { kept.push(at) }
  }

  kept
}
