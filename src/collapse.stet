// Collapses the many events of writing a file into one completed update.

pub type Event =
  | writing  // The file is open, and not yet complete.
  | closed   // Someone who had it open for writing has closed it.
  | arrived  // It appeared by a rename or a link.
  | moved_away
  | removed
  | found_open    // Some program still has it open for writing.
  | found_closed  // Linux was asked, and didn't say that any has.

// `was_moved_away` is true of a script's temporary file, but also of a report that another job
// collects as soon as it's written.
pub data Update { file: Text, at: Moment, was_moved_away: Bool = false }

// Long enough to read the events that were queued while the watcher looked at the disk.
pub const catch_up = 250ms

type Progress = open | finished(Finished)
type Finished { at: Moment, stage: Stage, was_moved_away: Bool = false }

// A close may be another program's, and an open file can be renamed. So a file that looks finished
// goes through these stages, each with the time that it began.
type Stage =
  | settling(Moment)  // It has to be left alone, since scripts often reopen their output.
  | held              // It turned out to be open still, so it waits for another close.
  | cleared(Moment)   // No writer was found, but the last one's events may not have been read yet.

pub type Collapser { settle: Duration, unsettled: Map<Text, Progress> = Map() }

pub fn Collapser.new(settle: Duration) -> Collapser { Collapser { settle } }

pub fn Collapser.notice(edit self, file: Str, event: Event, now: Moment) {
  if advance(copy @unsettled.get(file), event, now, @settle) is some(progress) {
    @unsettled[file] = progress
  } else {
    _ = @unsettled.swap_remove(file)
  }
}

fn advance(progress: Progress?, event: Event, now: Moment, settle: Duration) -> Progress? {
  just_finished = Progress.finished(Finished { at: now, stage: :settling(now) })
  if event is :writing { return Progress.open }
  if event is :arrived { return just_finished }
  match try progress {
    :open if event is :closed => just_finished
    :open if event is :moved_away | :removed => none
    :open => Progress.open
    // A file that has been moved away isn't removed along with its old folder.
    :finished(save) if event is :removed and not save.was_moved_away => none
    :finished(save) => Progress.finished(Finished {
      at: save.at,
      stage: save.stage.after(event, now, settle),
      was_moved_away: save.was_moved_away or event is :moved_away,
    })
  }
}

fn Stage.after(self, event: Event, now: Moment, settle: Duration) -> Stage {
  match event {
    :found_open => :held
    :found_closed if @has_settled(now, settle) => :cleared(now)
    :closed | :moved_away if self is :held => :settling(now)
    else => self
  }
}

fn Stage.has_settled(self, now: Moment, settle: Duration) -> Bool {
  self is :settling(since) and since + settle <= now
}

// Linux reports only the folder when it's moved, and not the files in it.
pub fn Collapser.notice_below(edit self, folder: Str, event: Event, now: Moment) {
  for file in @unsettled.keys() {
    if file.starts_with("{folder}/") { @notice(file, event, now) }
  }
}

// The files that are waiting for a close.
pub fn Collapser.open_files(self) -> List<Text> {
  @unsettled.filter_map((file, progress) => if progress.is_open() { file } else { none })
}

pub fn Collapser.is_open(self, file: Str) -> Bool {
  @unsettled.get(file) is some(progress) and progress.is_open()
}

fn Progress.is_open(self) -> Bool { self is :open | :finished(Finished { stage: :held, .. }) }

// The files that have been left alone for long enough, and are waiting to be found open or closed.
pub fn Collapser.quiet_files(self, now: Moment) -> List<Text> {
  @unsettled.filter_map((file, progress) => {
    if progress is :finished(save) and save.stage.has_settled(now, @settle) { file } else { none }
  })
}

// The updates from no later than `until` that may yet be given.
pub fn Collapser.undecided(self, until: Moment) -> List<Update> {
  @unsettled.filter_map((file, progress) => {
    if progress is :finished(save) and save.at <= until { save.update(file) } else { none }
  })
}

// Removes the updates that are complete, and returns them, oldest first.
pub fn Collapser.take_settled(edit self, now: Moment) -> List<Update> {
  var updates = List<Update>()
  for file, progress in @unsettled {
    if progress is :finished(save) and save.is_complete(now) { updates.push(save.update(file)) }
  }

  if updates.is_empty() { return updates }  // This only saves time.
  @unsettled.retain((_, progress) => not (progress is :finished(save) and save.is_complete(now)))
  updates.sorted_by(update => update.at)
}

fn Finished.is_complete(self, now: Moment) -> Bool {
  @stage is :cleared(since) and since + catch_up <= now
}

fn Finished.update(self, file: Str) -> Update {
  Update { file, at: @at, was_moved_away: @was_moved_away }
}

const scratch_endings: [Str] = ["~", ".tmp", ".temp", ".part", ".partial", ".filepart", ".lock"]

// Whether the last name in a path is hidden, or is one that programs use for work in progress.
pub fn is_scratch(path: Str) -> Bool {
  name = (path.cut_last('/').1 else path).lower_ascii()
  name.starts_with(".") or name.starts_with("~$") or scratch_endings.any(end => name.ends_with(end))
}
