// Records the updates in a tree, and the periods in which it can't have missed any.
import error
import file_watch { TreeWatch }
import io
import system
import tasks
import unix
import ./collapse { Collapser, catch_up }
import ./history { Missed, Record, Started, Unwatched, Updated, Watched }
import ./renames { Renames }
import ./saves { Saves }
import ./series
import ./state { State }
import ./survey { Heard, Survey }
import ./tree { Tree }

pub data Timing { settle: Duration, survey_every: Duration } where settle > 0s, survey_every > 0s

// The longest wait between readings of the clock.
const tick = 5s

table LostSight | cause: LogLine {
  overflow      | "files changed too fast, and Linux dropped events"
  time_jumped   | "the watcher was held up, or the clock was changed"
  tree_changed  | "the folder was replaced, or a disk in it was mounted or unmounted"
}

// One unbroken period of watching. Whatever breaks it, the watcher begins another from scratch,
// just as it would after a crash.
type Stretch {
  state: State,
  tree: Tree,
  timing: Timing,
  watch: TreeWatch,
  saves: Saves,
  known_series: Set<Text>,
  last_survey: Survey,
  heard: Heard = Heard {},  // since the last survey
  unwatched_since: Map<Text, Moment>,
  began: Moment,
  now: Moment,  // It never goes back.
  // When changes were read, from the last time that's at least `settle` ago.
  read_times: Deque<Moment> = Deque(),
}

// Watches until the task is canceled.
pub fn run(state: State, tree: Tree, timing: Timing) {
  // A file is only found closed if Linux has just been asked, and didn't say that it's open.
  claim before Collapser.notice(_, file, event, _) {
    if event is :found_closed {
      last Tree.has_writer(_, asked) returned answer and asked == file and answer != true
    }
  }

  // Nothing else asks, since asking can get in a script's way.
  claim never uses io.is_open_for_writing except [Tree.has_writer]

  _lock = state.lock()
  while not tasks.is_canceled() {
    watch_one_stretch(state, tree, timing) catch e {
      // Canceling the task also makes its file calls fail, which isn't worth reporting.
      if not tasks.is_canceled() { fail e }
    }
  }
}

fn watch_one_stretch(state: State, tree: Tree, timing: Timing) {
  var stretch = Stretch.begin(state, tree, timing)
  Log.line("watching {tree.full_name}")
  stretch.keep_watch() catch LostSight(lost) { Log.line("blind for a time: {lost.cause}") }

  end = stretch.saves.stop_waiting(stretch.now)
  stretch.record_settled(end)
}

fn Stretch.begin(state: State, tree: Tree, timing: Timing) -> Stretch {
  // What's recorded goes by the files' own names, so it never depends on a rename.
  past = state.load_history(Renames.new())
  if past.last_start is some(start) and start.folder != tree.full_name {
    fail error.other(
      "{state.folder.display()} has the history of {start.folder}: choose another --state"
    )
  }

  watch = tree.watch()
  first_survey = tree.survey()
  now = Clock.now()
  state.end_current()
  state.append([
    :started(Started {
      at: now,
      folder: tree.full_name,
      settle: timing.settle,
      survey_every: timing.survey_every,
    }),
  ])
  var stretch = Stretch {
    state,
    tree,
    timing,
    watch: take watch,
    saves: Saves.new(tree, timing.settle),
    known_series: Set.of(past.series_names()),
    unwatched_since: Map.of(first_survey.unwatched.keys(), path => (path, now)),
    last_survey: first_survey,
    began: now,
    now,
  }

  stretch.note_read()

  if past.watched_until(now) is some(since) and since <= now {
    survey = stretch.last_survey

    // What was already out of sight by then may have changed at any time.
    hidden = Set.of(past.unwatched.filter(span => span.to >= since).map(span => span.path))
    changed = survey.files.keys().filter(file => {
      hidden.any(path => series.is_in(file, path))
        or (tree.surveyed_change(survey, file) is some(at) and at > since)
    })

    stretch.record_missed(survey, changed, since)
  }

  stretch
}

fn Stretch.keep_watch(edit self) {
  // Asking could make a script fail, so it's never done of a file that's in use.
  claim before Tree.has_writer(_, asked) {
    last Saves.is_left_alone(_, file) returned true and file == asked
  }

  loop {
    @listen(@timing.survey_every)
    survey = @tree.survey() catch io.Error { reason: :canceled, .. } { return }
    if not survey.is_of_same_tree(@last_survey) { fail LostSight.tree_changed }

    // Later updates may not have settled yet, and so aren't in the journal.
    var until = @now - @timing.settle
    read_before = @read_times.first() else panic("a stretch begins with one")
    heard_before = replace(edit @heard, Heard {})
    @listen(catch_up)
    if tasks.is_canceled() { return }

    unheard = survey.unexplained_since(@last_survey, heard_before, @heard)
    @record_missed(survey, unheard, min(@last_survey.at, @now))
    @saves.close_abandoned_files(@now)

    // A save is dated when it's read, so one that's settling may be as old as the read before.
    if not @saves.collapser.is_idle() { until = min(until, read_before) }
    @vouch(until, survey.unwatched.union(survey.links_above(@known_series)))
    @last_survey = survey
  }
}

fn Stretch.note_read(edit self) {
  @read_times.push_back(@now)
  while @read_times.get(1) is some(next) and next <= @now - @timing.settle {
    _ = @read_times.pop_front()
  }
}

// Says that the journal has every update up to `until`, apart from those in `unwatched`.
fn Stretch.vouch(edit self, until: Moment, take unwatched: Set<Text>) {
  for path in unwatched {
    _ = @unwatched_since.get_or_insert(path, min(@last_survey.at, @now))
  }

  // A file that's held open may have been complete all along, so nobody can vouch for it.
  for update in @saves.collapser.undecided(until) {
    if collapse.is_scratch(update.file) { continue }
    unwatched.add(update.file)
    _ = @unwatched_since.get_or_insert(update.file, update.at)
  }

  var ended = List<Record>(), current = List<Record>()
  for path, from in @unwatched_since {
    edit records = if unwatched.has(path) { current } else { ended }
    records.push(:unwatched(Unwatched { path, from, to: @now }))
  }

  if until > @began { current.push(:watched(Watched { from: @began, to: until })) }
  @state.append(ended)
  @state.replace_current(current)
  @unwatched_since.retain((path, _) => unwatched.has(path))
}

// One record for each series is enough, so it's for the file that changed last.
fn Stretch.record_missed(self, survey: Survey, files: [Text], since: Moment) {
  var latest = Map<Text, Missed>()
  for file in files {
    at = @tree.surveyed_change(survey, file) else continue

    // A file server's clock may be ahead of this one.
    change = Missed { at: min(at, @now), file, from: since, to: @now }
    edit kept = latest.get_or_insert(series.name_of(file), change)
    if change.at > kept.at { kept = change }
  }

  @state.append(latest.map((_, change) => :missed(change)))
}

fn Stretch.listen(edit self, time: Duration) {
  end = @now + time
  while @now < end and not tasks.is_canceled() {
    // A file has to be recorded as soon as it has settled, since it may then be removed.
    longest = if @saves.collapser.is_idle() { tick } else { catch_up }
    changes = tasks.limit_waits(min(end - @now, longest), () => @tree.next_changes(edit @watch))
    @read_clock()

    // Changes that are read together are dated a microsecond apart, to keep their order.
    first = @now + 1us
    @now += 1us * changes.size
    @note_read()
    for index, rank in @tree.ranks(changes) { @notice(changes[index], first + 1us * rank) }
    @record_settled(@now)
    @saves.check_quiet_files(@now)
  }
}

// Events carry no time, so those that were queued during a long pause can't be dated.
fn Stretch.read_clock(edit self) {
  now = Clock.now()
  if not (@now - @timing.settle <= now <= @now + tick + @timing.settle) {
    fail LostSight.time_jumped
  }

  @now = max(@now, now)
}

fn Stretch.notice(edit self, change: unix.Change, at: Moment) {
  if change.kind is :events_lost { fail LostSight.overflow }
  if change.kind is :watch_ended { fail LostSight.tree_changed }

  name = system.decode_file_name(change.name)

  // A folder that has just become readable is listed, though its files aren't new.
  if change.was_listed and @unwatched_since.any((path, _) => series.is_in(name, path)) { return }

  @heard.add(name, change.kind)
  @saves.notice(change, name, at)
}

fn Stretch.record_settled(edit self, now: Moment) {
  var records = List<Record>()
  for update in @saves.take_settled(now) {
    if collapse.is_scratch(update.file) { continue }
    name = series.name_of(update.file)

    // A name that has never lasted is some script's temporary file. Linux also says that a name has
    // moved away when it's swapped into place.
    if update.was_moved_away and not @known_series.has(name) and not @tree.has(update.file) {
      continue
    }

    @known_series.add(name)
    records.push(:updated(Updated { at: update.at, file: update.file }))

    // It wasn't written while it was held open, so nothing was missed.
    if @unwatched_since.get(update.file) == update.at {
      _ = @unwatched_since.swap_remove(update.file)
    }
  }

  tasks.uncanceled(forever, () => @state.append(records))
}
