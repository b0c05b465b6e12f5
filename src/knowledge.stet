// All that's known at one moment, which each command starts from.
import error
import system
import zone
import ./cases { Pair }
import ./chains { Chains }
import ./confirmations { Confirmations }
import ./connection { Connection, Context }
import ./flow_map
import ./history { History, Started, Updated }
import ./overdue { Warning }
import ./recorded
import ./rejections { Rejections }
import ./state { State }
import ./timeline { Timeline }

pub type Knowledge {
  pub readonly history: History,
  pub readonly last_start: Started,
  pub readonly timelines: List<Timeline>,
  pub readonly rejected: Rejections,
  pub readonly confirmed: Confirmations,
  pub readonly context: Context,
}
  // The timelines say what the journal's records do.
  claim @history.journal().has_each_series(@timelines)
  claim every timeline in @timelines {
    @history.journal().has_changes(timeline, @last_start.settle, @context.now)
      and @history.journal().has_blindness(timeline, @history.damaged)
  }
  claim @context.margin == @last_start.settle
  claim every pair, _ in @confirmed.pairs { not @rejected.pairs.has(pair) }

pub fn Knowledge.load(state: State) -> Knowledge {
  claim if succeeds {
    last State.load_history returned history
      and result.history.records == history.records
      and history.last_start == result.last_start
  }

  claim if succeeds {
    last State.load_renames returned saved
      and result.history.renames.carries_over(saved, result.history.series_by_file)
  }

  claim if succeeds {
    any Clock.now() returned now { result.context.now == now }
  }

  // Each saved rejection is in force, under its own names and under its files' names today.
  claim if succeeds {
    (files, renames) = (result.history.series_by_file, result.history.renames)
    last State.load_rejections returned saved
      and saved.carried_over(files).carries_over(saved, files)
      and result.rejected.follows_renames(saved.carried_over(files), renames)
  }

  claim if succeeds {
    (files, renames) = (result.history.series_by_file, result.history.renames)
    last State.load_confirmations returned saved
      and saved.carried_over(files).carries_over(saved, files)
      and saved.carried_over(files)
        .renamed(renames)
        .follows_renames(saved.carried_over(files), renames)
      and result.confirmed.are_in_force(saved.carried_over(files).renamed(renames), result.rejected)
  }

  history = state.load_renamed_history()
  last_start = history.last_start else fail error.other(
    "nothing has been recorded in {state.folder.display()}: run `upnext watch`, or check --state"
  )
  context = Context {
    now: Clock.now(),
    local: zone.local(system.time_zone()),
    margin: last_start.settle,
  }

  timelines = history.timelines(last_start.settle, context.now)
  (rejected, confirmed) = state.load_rulings(history)
  Knowledge { history, last_start, timelines, rejected, confirmed, context }
}

// No recorded update is lost to a rename. It's in the series that its file's name now leads to,
// unless that series has another within `settle`, which counts for both.
pub proof fn no_update_is_lost(known: Knowledge, update: Updated) {
  spec journal = known.history.journal()

  require journal.records.has(:updated(update)), update.at <= known.context.now

  claim any timeline in known.timelines { journal.is_member(update.file, timeline.name) }
  claim every timeline in known.timelines {
    if journal.is_member(update.file, timeline.name) {
      past = journal.update_times(timeline.name).filter(at => at <= known.context.now)
      timeline.updates.has(update.at)
        or not recorded.ends_batch(update.at, past, known.last_start.settle)
    }
  }
}

// Nor is one counted twice, in one series or under both an earlier name and the current one.
pub proof fn no_update_is_doubled(known: Knowledge) {
  claim known.timelines.all_distinct(timeline => timeline.name)
  claim every timeline in known.timelines {
    timeline.updates.all_distinct(at => at) and every at in timeline.updates {
      any record in known.history.records {
        record is :updated(update)
          and update.at == at
          and known.history.journal().is_member(update.file, timeline.name)
      }
    }
  }
}

// The map as it would be with nothing confirmed.
fn Knowledge.learned(self) -> List<Connection> {
  claim every found in result { not @rejected.pairs.has(found.pair.names()) }
  claim every found in result { found.is_exact(@context) and found.is_justified(@context) }
  claim every found in result {
    @timelines.has(found.pair.source) and @timelines.has(found.pair.target)
  }

  claim flow_map.is_complete(result, @timelines, @rejected, @context)
  claim flow_map.hides_only_shortcuts(result)

  flow_map.build(@timelines, @rejected, @context)
}

// The confirmed flows, and then the other pairs just as they were learned.
pub fn Knowledge.connections(self) -> List<Connection> {
  claim every found in result { not @rejected.pairs.has(found.pair.names()) }
  claim every found in result { found.is_exact(@context) }
  claim every found in result {
    @timelines.has(found.pair.source) and @timelines.has(found.pair.target)
  }

  claim every found in result {
    if @confirmed.pairs.has(found.pair.names()) {
      flow_map.is_as_confirmed(found, @confirmed)
    } else {
      @learned().has(found) and found.is_justified(@context)
    }
  }

  claim every found in @learned() {
    @confirmed.pairs.has(found.pair.names()) or result.has(found)
  }

  claim flow_map.has_each_confirmed(result, @timelines, @confirmed, @context)
  claim flow_map.is_complete(result, @timelines, @rejected, @context)

  others = @learned().filter(found => not @confirmed.pairs.has(found.pair.names()))
  flow_map.find_confirmed(@timelines, @confirmed, @context) + others
}

pub fn Knowledge.warnings(self) -> List<Warning> {
  claim every warning in result { not @rejected.pairs.has(warning.connection.pair.names()) }
  claim every warning in result { warning.is_fair(@context.now) }
  claim every warning in result { warning.connection.is_exact(@context) }
  claim every warning in result {
    @connections().has(warning.connection)
      and (warning.is_owed(@connections(), @confirmed, @context)
        or warning.passes_blind_step(Chains.of(@connections()), @context.now))
  }

  // No confirmation, however short its --within, brings a warning forward.
  claim every warning in result {
    warning.since + warning.connection.delay.allowed() < @context.now
  }

  claim every warning in result { @bears_out(warning) }
  claim overdue.is_complete(result, @connections(), @confirmed, @context)
  claim overdue.covers_blind_steps(result, @connections(), Chains.of(@connections()), @context.now)
  claim result.all_distinct(warning => warning.connection.pair.target.name)

  warnings = overdue.find(@connections(), @confirmed, @context)
  prove every warning in warnings { @bears_out(warning) } by {
    fair_warnings_are_borne_out(self, warning)
  }

  warnings
}

// By the journal's own records, the report hasn't been refreshed, and nothing could have hidden a
// refresh that came in time. A confirmed flow's delay need only have been watched in total.
pub spec fn Knowledge.bears_out(self, warning: Warning) -> Bool {
  opaque
  (source, target) = (warning.connection.pair.source.name, warning.connection.pair.target.name)
  journal = @history.journal()
  journal.is_stale(source, target, warning.since, @context.now)
    and if warning.connection.verdict is :confirmed {
      journal.time_in_view(source, target, warning.since, warning.due)
        >= warning.connection.late_after().micros()
    } else {
      journal.was_in_view(source, warning.since, warning.due)
        and journal.was_in_view(target, warning.since, warning.due)
    }
}

proof fn fair_warnings_are_borne_out(known: Knowledge, warning: Warning) {
  require warning.is_fair(known.context.now)
  require known.timelines.has(warning.connection.pair.source),
    known.timelines.has(warning.connection.pair.target)

  claim known.bears_out(warning)

  time_in_view_is_recorded(known, warning.connection.pair, warning.since, warning.due)
}

// The records alone don't show the time around a damaged line as blind, so they may give more.
proof fn time_in_view_is_recorded(known: Knowledge, pair: Pair, from: Moment, to: Moment) {
  require known.timelines.has(pair.source), known.timelines.has(pair.target)
  decreases max(to.micros() - from.micros(), 0)
  claim pair.time_in_view(from, to)
    <= known.history.journal().time_in_view(pair.source.name, pair.target.name, from, to)

  if from < to { time_in_view_is_recorded(known, pair, from, to - 1us) }
}

// False if the watcher has missed several surveys in a row, so that no news isn't good news.
pub fn Knowledge.is_current(self) -> Bool {
  usual_lag = @last_start.survey_every + @last_start.settle
  @history.watched_until(@context.now) is some(until) and @context.now - until <= usual_lag * 3
}

// The names of two series. The journal may have lost them, if they're a confirmed pair.
pub fn Knowledge.names(self, source: Str, target: Str) -> (Text, Text) {
  @confirmed.find(source, target, @history.renames) else @pair(source, target).names()
}

pub fn Knowledge.pair(self, source: Str, target: Str) -> Pair {
  Pair { source: @timeline(source), target: @timeline(target) }
}

// The current name of a series that has had an update, and hasn't only changed unseen.
pub fn Knowledge.name_of_updated(self, name: Str) -> Text {
  found = @timeline(name)
  if found.updates.is_empty() { fail never_updated(name) }
  found.name
}

// Finds a series by any name that it has had, or by that of any of its files.
fn Knowledge.timeline(self, name: Str) -> read Timeline {
  wanted = @history.renames.meanings(name)
  @timelines.first_where(each => wanted.has(each.name)) else fail never_updated(name)
}

fn never_updated(name: Str) -> error.Error {
  error.other("{name} hasn't been seen to update (names are relative to the watched folder)")
}
