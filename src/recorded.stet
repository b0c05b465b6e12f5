// What a list of records means. These are slow, plain definitions that only claims use, and history
// is proved to agree with them.
import ./coverage { dawn, end_of_time }
import ./history { Dated, Missed, Record, Unwatched, Watched, place_of, series_of }
import ./renames { Renames }
import ./series
import ./timeline { Period, Timeline, covers }

// The records, and the renames that say which series each of their files is in.
pub spec data Journal { records: [Record], renames: Renames }

pub spec fn changed_file(record: Record) -> Text? {
  match record {
    :updated(update) => update.file
    :missed(change) => change.file
    else => none
  }
}

// The file is in the series that's now called `name`, under that name or an earlier one.
pub spec fn Journal.is_member(self, file: Str, name: Str) -> Bool {
  series_of(file) is some(own) and @renames.current(own) == name
}

pub spec fn Journal.update_times(self, name: Str) -> [Moment] {
  @records.filter_map(record => {
    if record is :updated(update) and @is_member(update.file, name) { update.at } else { none }
  })
}

pub spec fn Journal.dated_updates(self, name: Str) -> [Dated] {
  @records.filter_map(record => {
    if record is :updated(update)
        and @is_member(update.file, name)
        and series_of(update.file) is some(own)
        and series.year_of(update.file, own) is some(year) {
      Dated { at: update.at, year }
    } else {
      none
    }
  })
}

pub spec fn Journal.misses(self, name: Str) -> [Missed] {
  @records.filter_map(record => {
    if record is :missed(change) and @is_member(change.file, name) { change } else { none }
  })
}

pub spec fn Journal.unwatched(self) -> [Unwatched] {
  @records.filter_map(record => if record is :unwatched(span) { span } else { none })
}

spec fn Journal.watched_spans(self) -> [Watched] {
  @records.filter_map(record => if record is :watched(span) and span.is_intact() {
    span
  } else {
    none
  })
}

pub spec fn Journal.has_watched_periods(self, watched: Map<Moment, Moment>) -> Bool {
  spans = @watched_spans()
  (every span in spans { watched.get(span.from) is some(to) and span.to <= to })
    and every from, to in watched {
      any span in spans { span.from == from and span.to == to }
    }
}

// The watcher vouched for this moment, and only in one stretch of watching.
pub spec fn Journal.was_vouched_for(self, at: Moment) -> Bool {
  opaque
  spans = @watched_spans()
  any span in spans {
    span.from < at < span.to
      and every other in spans { other.from == span.from or other.to < at or at < other.from }
  }
}

// The unwatched path could hold the series under any of its names, and the series hadn't yet had an
// update from a later year.
pub spec fn Journal.hides(self, span: Unwatched, name: Str, at: Moment) -> Bool {
  span.from <= at <= span.to
    and place_of(span.path) is some(place)
    and (place.may_hold(name) or any earlier, current in @renames.current_names {
      current == name and place.may_hold(earlier)
    })
    and every update in @dated_updates(name) {
      not (update.at < at and place.year is some(year) and year < update.year)
    }
}

// The series was in an unwatched path, or changed with no event.
pub spec fn Journal.was_hidden(self, name: Str, at: Moment) -> Bool {
  opaque
  (any span in @unwatched() { @hides(span, name, at) })
    or any change in @misses(name) { change.from <= at <= change.to }
}

// The timeline is blind at just the times that the records and the damaged lines call for.
pub spec fn Journal.has_blindness(self, timeline: Timeline, damaged: [Period]) -> Bool {
  opaque
  every at: Moment {
    if dawn <= at <= end_of_time {
      covers(timeline.blind.periods, at)
        == (not @was_vouched_for(at) or covers(damaged, at) or @was_hidden(timeline.name, at))
    }
  }
}

// The timeline has each recorded update of its series once, and no others, apart from those that
// are after `now` or that another followed within `settle`. It has the last unseen change too.
pub spec fn Journal.has_changes(self, timeline: Timeline, settle: Duration, now: Moment) -> Bool {
  opaque
  past = @update_times(timeline.name).filter(at => at <= now)
  are_batch_ends(timeline.updates, past, settle)
    and is_last_change(timeline.changed_unseen, @misses(timeline.name), now)
}

pub spec fn is_last_change(last: Moment?, changes: [Missed], now: Moment) -> Bool {
  (last is none or any change in changes { last == change.at and change.at <= now })
    and every change in changes { change.at > now or (last is some(at) and change.at <= at) }
}

pub spec fn are_batch_ends(kept: [Moment], updates: [Moment], settle: Duration) -> Bool {
  kept.all_distinct(at => at)
    and (every at in updates {
      any end in kept { at <= end }
    })
    and (every at in kept { updates.has(at) and ends_batch(at, updates, settle) })
    and every at in updates { kept.has(at) or not ends_batch(at, updates, settle) }
}

pub spec fn ends_batch(at: Moment, updates: [Moment], settle: Duration) -> Bool {
  every other in updates { other <= at or other - at >= settle }
}

// There's just one timeline for the series of each file that has changed.
pub spec fn Journal.has_each_series(self, timelines: [Timeline]) -> Bool {
  timelines.all_distinct(timeline => timeline.name) and every record in @records {
    if changed_file(record) is some(file) {
      any timeline in timelines { @is_member(file, timeline.name) }
    }
  }
}

// The records say that the source updated at `since`, and have no change to the target after that.
pub spec fn Journal.is_stale(self, source: Str, target: Str, since: Moment, now: Moment) -> Bool {
  @update_times(source).has(since)
    and (every at in @update_times(target) { not (since < at <= now) })
    and every change in @misses(target) { not (since < change.at <= now) }
}

// The microseconds in which the records say that both series were in view.
pub spec fn Journal.time_in_view(self, source: Str, target: Str, from: Moment, to: Moment) -> Int {
  decreases max(to.micros() - from.micros(), 0)

  if to <= from { return 0 }
  is_seen = @were_in_view(source, target, to - 1us) or @were_in_view(source, target, to)
  @time_in_view(source, target, from, to - 1us) + if is_seen { 1 } else { 0 }
}

spec fn Journal.were_in_view(self, source: Str, target: Str, at: Moment) -> Bool {
  @was_in_view(source, at, at) and @was_in_view(target, at, at)
}

// The records say that the series was in view for all of this time.
pub spec fn Journal.was_in_view(self, name: Str, from: Moment, to: Moment) -> Bool {
  every at: Moment {
    if from <= at <= to and dawn <= at <= end_of_time {
      @was_vouched_for(at) and not @was_hidden(name, at)
    }
  }
}
