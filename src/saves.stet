// Decides whether a file is finished, from what Linux reports and what the disk shows. Each report
// or answer becomes one event for the Collapser, which sees that the file is then left alone.
//
// A new file is the hard case. It gets no close if it's a link, or if it was closed before its
// folder was watched, and asking Linux at once could make a script fail. So it's taken to have
// arrived unless it's empty, and it stays in doubt until more is heard of it, or it has settled.
//
// `ln -sf` makes a link under a spare name, and renames that into place. The doubt goes with the
// rename, so the link is judged under its final name, as if it had been made there.
import tasks
import unix
import ./collapse { Collapser, Event, Update }
import ./tree { Tree }

pub type Saves {
  tree: Tree,
  pub readonly collapser: Collapser,
  // When each new file appeared, if nothing has been heard of it since.
  in_doubt: Map<Text, Moment> = Map(),
  // Linux reports a rename in two halves, which share an id. These are the ids of the last rename
  // of a file in doubt, and of the last of a file that was open.
  doubtful_move: Int? = none,
  open_move: Int? = none,
}

pub fn Saves.new(tree: Tree, settle: Duration) -> Saves {
  Saves { tree, collapser: Collapser.new(settle) }
}

// Takes in one of Linux's reports, which is about the file or folder `name`.
pub fn Saves.notice(edit self, change: unix.Change, name: Str, at: Moment) {
  if not change.is_folder {
    event = @event_of(change, name, at) else return
    @collapser.notice(name, event, at)
  } else if change.kind is :moved_away {
    @collapser.notice_below(name, :moved_away, at)
  } else if change.kind is :removed {
    @collapser.notice_below(name, :removed, at)
  }
}

// Returns none for a change that leaves the file's contents as they were.
fn Saves.event_of(edit self, change: unix.Change, file: Str, at: Moment) -> Event? {
  claim result is not some(:found_closed)  // That takes asking Linux.

  match change.kind {
    :created if collapse.is_scratch(file) => none
    :created => @appear(file, change.was_listed, at)
    :removed => {
      _ = @end_doubt(file)
      :removed
    }
    :moved_away => {
      if @end_doubt(file) {
        @doubtful_move = change.move_id
      } else if @collapser.is_open(file) {
        @open_move = change.move_id
      }

      :moved_away
    }
    // The watch makes up a write and a close for each file that it finds in a new folder.
    _ if change.was_listed => none
    :moved_here if @doubtful_move == change.move_id => @appear(file, false, at)
    :moved_here => {
      _ = @end_doubt(file)

      // A file that's renamed stays open, and Linux may not say so when it's asked.
      if @open_move == change.move_id { :arrived_open } else { :arrived }
    }
    :written => {
      _ = @end_doubt(file)
      :writing
    }
    // A new file that gets a close was still open when it appeared, so it has only arrived now.
    :closed_after_write => if @end_doubt(file) { :arrived } else { :closed }
    :metadata_changed | :unreadable | :events_lost | :watch_ended => none
  }
}

// Puts a new file in doubt, and returns the first guess about it. If it has already gone, the
// events that follow say what became of it.
fn Saves.appear(edit self, file: Str, was_listed: Bool, at: Moment) -> Event {
  @in_doubt[file] = at
  if was_listed { return :arrived }
  found = @tree.metadata(file) catch _ { return :writing }
  if found?.size == 0 and found?.links == 1 { :writing } else { :arrived }
}

// Returns whether it was in doubt.
fn Saves.end_doubt(edit self, file: Str) -> Bool { @in_doubt.swap_remove(file) is not none }

// Asks Linux about each file that has been left alone for long enough.
pub fn Saves.check_quiet_files(edit self, now: Moment) {
  for file in @collapser.quiet_files(now) {
    if @is_left_alone(file) { @look_for_writer(file, now) }
  }
}

// A file can be truncated or given a new time by its name, which is a write with no close.
pub fn Saves.close_abandoned_files(edit self, now: Moment) {
  for file in @collapser.open_files() {
    if not @is_left_alone(file) or @tree.has_writer(file) != false { continue }

    // It may have been closed long before this survey, and its follow-up may have come since.
    at = @tree.changed_at(file) catch _ { none }
    @collapser.notice(file, :closed, min(at else now, now))
  }
}

// Nothing more will be heard of the files that haven't settled, so this asks about them at once.
// Returns the time by which all that were closed are complete.
pub fn Saves.stop_waiting(edit self, now: Moment) -> Moment {
  end = now + @collapser.settle
  for file in @collapser.quiet_files(end) { @look_for_writer(file, end) }
  end + collapse.catch_up
}

pub fn Saves.take_settled(edit self, now: Moment) -> List<Update> { @collapser.take_settled(now) }

// The disk knows of changes whose events haven't been read, or never come. A time that's far ahead
// is from another clock.
pub fn Saves.is_left_alone(self, file: Str) -> Bool {
  at = (@tree.changed_at(file) catch _ { none }) else return true
  (Clock.now() - at).abs() >= @collapser.settle
}

fn Saves.look_for_writer(edit self, file: Str, now: Moment) {
  has_writer = tasks.uncanceled(forever, () => @tree.has_writer(file))
  is_unfinished = @in_doubt.swap_remove(file) is some(appeared)
    and tasks.uncanceled(forever, () => @was_unfinished(file, appeared, has_writer))
  event: Event = if is_unfinished {
    :found_unfinished
  } else if has_writer == true {
    :found_open
  } else {
    :found_closed
  }

  @collapser.notice(file, event, now)
}

// The last word on a file that's still in doubt: whether it was open when it `appeared`.
fn Saves.was_unfinished(self, file: Str, appeared: Moment, has_writer: Bool?) -> Bool {
  stat = (@tree.stat(file) catch _ { return true }) else return false
  (has_writer else return stat.size == 0) or stat.modified.moment() > appeared
}
