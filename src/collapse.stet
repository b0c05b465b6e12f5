// Collapses the many events of writing a file into one completed update.

pub type Event =
  | writing       // The file is open, and not yet complete.
  | closed        // Someone who had it open for writing has closed it.
  | arrived       // It appeared by a rename or a link, or it's new and has been closed.
  | arrived_open  // It was renamed into place while it was open.
  | moved_away
  | removed
  | found_open        // Some program still has it open for writing.
  | found_closed      // Linux was asked, and didn't say that any has.
  | found_unfinished  // It seemed to have arrived, but it was still being written.

// `was_moved_away` is true of a script's temporary file, but also of a report that another job
// collects as soon as it's written.
pub data Update { file: Text, at: Moment, was_moved_away: Bool = false }

// Long enough to read the events that were queued while the watcher looked at the disk.
pub const catch_up = 250ms

type Progress = open | finished(Finished)
type Finished { at: Moment, stage: Stage, was_moved_away: Bool = false }

// A close may be another program's, and an open file can be renamed. So a file that looks finished
// goes through these stages, each with the time that it began.
type Stage =
  | settling(Moment)  // It has to be left alone, since scripts often reopen their output.
  | held              // It turned out to be open still, so it waits for another close.
  | cleared(Moment)   // No writer was found, but the last one's events may not have been read yet.

pub data Notice { file: Text, event: Event, at: Moment }

// The file's first close since it was last written, or else its arrival.
pub spec fn finished_at(heard: [Notice], file: Str) -> Moment? {
  last = try heard.last()
  earlier = finished_at(heard[..heard.size - 1], file)
  if last.file != file { return earlier }
  match last.event {
    :writing | :found_unfinished => none
    :arrived | :arrived_open => last.at
    :closed => earlier else last.at
    else => earlier
  }
}

// Whether the file has been found closed since it was last written, arrived or was found open.
pub spec fn was_found_closed(heard: [Notice], file: Str) -> Bool {
  last = heard.last() else return false
  is_reset = last.event is :writing | :arrived | :arrived_open | :found_open | :found_unfinished
  if last.file == file and is_reset { return false }
  (last.file == file and last.event is :found_closed)
    or was_found_closed(heard[..heard.size - 1], file)
}

pub type Collapser {
  pub readonly settle: Duration,
  pub readonly heard: ProofOnly<List<Notice>> = proof_only([]),
  unsettled: Map<Text, Progress> = Map(),
}
  claim every file, progress in @unsettled { progress.agrees_with(@heard, file, @settle) }

spec fn Progress.agrees_with(self, heard: [Notice], file: Str, settle: Duration) -> Bool {
  :finished(save) = self else return finished_at(heard, file) is none
  finished_at(heard, file) == save.at and match save.stage {
    :settling(since) => save.at <= since
    :held => true
    :cleared(since) => save.at + settle <= since and was_found_closed(heard, file)
  }
}

// Whether a save of the file has begun, and hasn't been given as an update.
pub spec fn Collapser.is_pending(self, file: Str) -> Bool { @unsettled.has(file) }

pub fn Collapser.new(settle: Duration) -> Collapser { Collapser { settle } }

pub fn Collapser.notice(edit self, file: Str, event: Event, now: Moment) {
  claim @heard == old @heard + [Notice { file, event, at: now }]

  // Only a write or an arrival begins a save, so no close can repeat an update.
  claim every name: Text {
    if @is_pending(name) and not (old self).is_pending(name) {
      name == file and event is :writing | :arrived | :arrived_open
    }
  }

  // A save is only dropped if its file has gone.
  claim every name: Text {
    if (old self).is_pending(name) and not @is_pending(name) {
      name == file and event is :moved_away | :removed
    }
  }

  @heard = proof_only(@heard + [Notice { file, event, at: now }])
  if advance(copy @unsettled.get(file), event, now, @settle) is some(progress) {
    @unsettled[file] = progress
  } else {
    _ = @unsettled.swap_remove(file)
  }
}

fn advance(progress: Progress?, event: Event, now: Moment, settle: Duration) -> Progress? {
  just_finished = Progress.finished(Finished { at: now, stage: :settling(now) })
  if event is :writing { return Progress.open }
  if event is :arrived { return just_finished }
  if event is :arrived_open { return Progress.finished(Finished { at: now, stage: :held }) }
  match try progress {
    _ if event is :found_unfinished => Progress.open
    :open if event is :closed => just_finished
    :open if event is :moved_away | :removed => none
    :open => Progress.open
    // A file that has been moved away isn't removed along with its old folder.
    :finished(save) if event is :removed and not save.was_moved_away => none
    :finished(save) => Progress.finished(Finished {
      at: save.at,
      stage: save.next_stage(event, now, settle),
      was_moved_away: save.was_moved_away or event is :moved_away,
    })
  }
}

fn Finished.next_stage(self, event: Event, now: Moment, settle: Duration) -> Stage {
  match event {
    :found_open => :held
    :found_closed if @stage.has_settled(now, settle) => :cleared(now)
    :closed if @stage is :settling(since) => :settling(max(now, since))
    :closed | :moved_away if @stage is :held => :settling(max(now, @at))
    else => @stage
  }
}

fn Stage.has_settled(self, now: Moment, settle: Duration) -> Bool {
  self is :settling(since) and since + settle <= now
}

// Linux reports only the folder when it's moved, and not the files in it.
pub fn Collapser.notice_below(edit self, folder: Str, event: Event, now: Moment) {
  for file in @unsettled.keys() {
    if file.starts_with("{folder}/") { @notice(file, event, now) }
  }
}

// The files that are waiting for a close.
pub fn Collapser.open_files(self) -> List<Text> {
  @unsettled.filter_map((file, progress) => if progress.is_open() { file } else { none })
}

pub fn Collapser.is_open(self, file: Str) -> Bool {
  @unsettled.get(file) is some(progress) and progress.is_open()
}

// Whether no file can become an update without another event.
pub fn Collapser.is_idle(self) -> Bool { @unsettled.all((_, progress) => progress.is_open()) }

fn Progress.is_open(self) -> Bool { self is :open | :finished(Finished { stage: :held, .. }) }

// The files that have been left alone for long enough, and are waiting to be found open or closed.
pub fn Collapser.quiet_files(self, now: Moment) -> List<Text> {
  @unsettled.filter_map((file, progress) => {
    if progress is :finished(save) and save.stage.has_settled(now, @settle) { file } else { none }
  })
}

// The updates from no later than `until` that may yet be given.
pub fn Collapser.undecided(self, until: Moment) -> List<Update> {
  @unsettled.filter_map((file, progress) => {
    if progress is :finished(save) and save.at <= until { save.update(file) } else { none }
  })
}

// Removes the updates that are complete, and returns them, oldest first.
pub fn Collapser.take_settled(edit self, now: Moment) -> List<Update> {
  // A file that's still being written isn't an update. Since its last write, it has been closed or
  // renamed into place, left alone for `settle`, and found to have no writer.
  claim every update in result {
    finished_at(@heard, update.file) == update.at
      and update.at + @settle <= now
      and was_found_closed(@heard, update.file)
  }

  // One save is never several updates, and isn't forgotten without being one.
  claim result.all_distinct(update => update.file)
  claim every update in result {
    (old self).is_pending(update.file) and not @is_pending(update.file)
  }

  claim every name: Text {
    (old self).is_pending(name)
      == (@is_pending(name) or any update in result { update.file == name })
  }

  var updates = List<Update>()
  for file, progress in @unsettled {
    invariant every update in updates { @unsettled.has(update.file) and not _rest.has(update.file) }

    if progress is :finished(save) and save.is_complete(now) { updates.push(save.update(file)) }
  }

  for update in updates { _ = @unsettled.swap_remove(update.file) }
  updates.sorted_by(update => update.at)
}

fn Finished.is_complete(self, now: Moment) -> Bool {
  @stage is :cleared(since) and since + catch_up <= now
}

fn Finished.update(self, file: Str) -> Update {
  Update { file, at: @at, was_moved_away: @was_moved_away }
}

const scratch_endings: [Str] = ["~", ".tmp", ".temp", ".part", ".partial", ".filepart", ".lock"]

// Whether the last name in a path is hidden, or is one that programs use for work in progress.
pub fn is_scratch(path: Str) -> Bool {
  name = (path.cut_last('/').1 else path).lower_ascii()
  name.starts_with(".") or name.starts_with("~$") or scratch_endings.any(end => name.ends_with(end))
}
