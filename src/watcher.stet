// Records the updates in a tree, and the periods in which it can't have missed any.
import error
import file_watch { TreeWatch }
import system
import tasks
import unix
import ./collapse { Collapser }
import ./history { Record, Started, Updated, Watched }
import ./series
import ./state { State }
import ./tree { Tree }

pub data Timing { settle: Duration, survey_every: Duration } where settle > 0s, survey_every > 0s

// The longest wait between readings of the clock.
const tick = 5s

table LostSight | cause: LogLine {
  overflow      | "files changed too fast, and Linux dropped events"
  time_jumped   | "the watcher was held up, or the clock was changed"
  tree_changed  | "the folder was replaced, or a disk in it was mounted or unmounted"
}

// One unbroken period of watching. Whatever breaks it, the watcher begins another from scratch,
// just as it would after a crash.
type Stretch {
  state: State,
  tree: Tree,
  timing: Timing,
  watch: TreeWatch,
  collapser: Collapser,
  known_series: Set<Text>,
  began: Moment,
  now: Moment,  // It never goes back.
}

// Watches until the task is canceled.
pub fn run(state: State, tree: Tree, timing: Timing) {
  _lock = state.lock()
  while not tasks.is_canceled() {
    watch_one_stretch(state, tree, timing) catch e {
      // Canceling the task also makes its file calls fail, which isn't worth reporting.
      if not tasks.is_canceled() { fail e }
    }
  }
}

fn watch_one_stretch(state: State, tree: Tree, timing: Timing) {
  var stretch = Stretch.begin(state, tree, timing)
  Log.line("watching {tree.full_name}")
  stretch.keep_watch() catch LostSight(lost) { Log.line("blind for a time: {lost.cause}") }

  // Nothing more will be heard of the files that haven't settled.
  stretch.record_settled(stretch.now + timing.settle)
}

fn Stretch.begin(state: State, tree: Tree, timing: Timing) -> Stretch {
  past = state.load_history()
  if past.last_start is some(start) and start.folder != tree.full_name {
    fail error.other(
      "{state.folder.display()} has the history of {start.folder}: choose another --state"
    )
  }

  watch = tree.watch()
  now = Clock.now()
  state.end_current()
  state.append([
    :started(Started {
      at: now,
      folder: tree.full_name,
      settle: timing.settle,
      survey_every: timing.survey_every,
    }),
  ])
  Stretch {
    state,
    tree,
    timing,
    watch: take watch,
    collapser: Collapser.new(timing.settle),
    known_series: Set.of(past.series_names()),
    began: now,
    now,
  }
}

fn Stretch.keep_watch(edit self) {
  loop {
    @listen(@timing.survey_every)
    if tasks.is_canceled() { return }

    // Later updates may not have settled yet, and so aren't in the journal.
    until = @now - @timing.settle
    if until > @began {
      @state.replace_current([:watched(Watched { from: @began, to: until })])
    }
  }
}

fn Stretch.listen(edit self, time: Duration) {
  end = @now + time
  while @now < end and not tasks.is_canceled() {
    changes = tasks.limit_waits(min(end - @now, tick), () => @tree.next_changes(edit @watch))
    @read_clock()
    for change in changes { @notice(change) }
    @record_settled(@now)
  }
}

// Events carry no time, so those that were queued during a long pause can't be dated.
fn Stretch.read_clock(edit self) {
  now = Clock.now()
  if not (@now - @timing.settle <= now <= @now + tick + @timing.settle) {
    fail LostSight.time_jumped
  }

  @now = max(@now, now)
}

fn Stretch.notice(edit self, change: unix.Change) {
  if change.kind is :events_lost { fail LostSight.overflow }
  if change.kind is :watch_ended { fail LostSight.tree_changed }

  name = system.decode_file_name(change.name)
  event = @tree.event_of(change, name) else return
  @now += 1us  // Events that are read together keep their order.
  if change.is_folder {
    @collapser.notice_below(name, event, @now)
  } else {
    @collapser.notice(name, event, @now)
  }
}

fn Stretch.record_settled(edit self, now: Moment) {
  var records = List<Record>()
  for update in @collapser.take_settled(now) {
    name = series.name_of(update.file)

    // A name that has never lasted is some script's temporary file.
    if update.was_moved_away and not @known_series.has(name) { continue }
    @known_series.add(name)
    records.push(:updated(Updated { at: update.at, file: update.file }))
  }

  tasks.uncanceled(forever, () => @state.append(records))
}
