// Collapses the many events of writing a file into one completed update.

pub type Event =
  | writing  // The file is open, and not yet complete.
  | closed   // Someone who had it open for writing has closed it.
  | arrived  // It appeared whole, by a rename or a link.
  | moved_away
  | removed

// `was_moved_away` is true of a script's temporary file, but also of a report that another job
// collects as soon as it's written.
pub data Update { file: Text, at: Moment, was_moved_away: Bool = false }

type Progress = open | finished(Moment) | collected(Moment)

// A file has to be left alone for `settle`, since scripts often reopen their output to add to it.
pub type Collapser { settle: Duration, unsettled: Map<Text, Progress> = Map() }

pub fn Collapser.new(settle: Duration) -> Collapser { Collapser { settle } }

pub fn Collapser.notice(edit self, file: Str, event: Event, now: Moment) {
  progress = copy @unsettled.get(file)
  match event {
    :writing => @unsettled[file] = :open
    :closed => if progress is some(:open) { @unsettled[file] = :finished(now) }
    :arrived => @unsettled[file] = :finished(now)
    :moved_away if progress is some(:finished(at)) => @unsettled[file] = :collected(at)
    :moved_away | :removed => _ = @unsettled.swap_remove(file)
  }
}

// Linux reports only the folder when it's moved, and not the files in it.
pub fn Collapser.notice_below(edit self, folder: Str, event: Event, now: Moment) {
  for file in @unsettled.keys() {
    if file.starts_with("{folder}/") { @notice(file, event, now) }
  }
}

pub fn Collapser.open_files(self) -> List<Text> {
  @unsettled.filter_map((file, progress) => if progress is :open { file } else { none })
}

// Removes the updates that have settled, and returns them, oldest first.
pub fn Collapser.take_settled(edit self, now: Moment) -> List<Update> {
  cutoff = now - @settle
  var updates = List<Update>()
  for file, progress in @unsettled {
    if progress.finished_at() is some(at) and at <= cutoff {
      updates.push(Update { file, at, was_moved_away: progress is :collected(_) })
    }
  }

  @unsettled.retain((_, progress) => not (progress.finished_at() is some(at) and at <= cutoff))
  updates.sorted_by(update => update.at)
}

fn Progress.finished_at(self) -> Moment? {
  match self {
    :open => none
    :finished(at) | :collected(at) => at
  }
}

const scratch_endings: [Str] = ["~", ".tmp", ".temp", ".part", ".partial", ".filepart", ".lock"]

// Whether the last name in a path is hidden, or is one that programs use for work in progress.
pub fn is_scratch(path: Str) -> Bool {
  name = (path.cut_last('/').1 else path).lower_ascii()
  name.starts_with(".") or name.starts_with("~$") or scratch_endings.any(end => name.ends_with(end))
}
