// The watched folder: Linux's reports about it, and what the disk shows of its files.
import error
import file_details
import file_watch { TreeWatch }
import io
import system
import unix
import ./collapse
import ./series
import ./state { State }
import ./survey { Survey }

// Apart from `full_name`, every name here is a path below the top.
pub type Tree { top: Path, pub readonly full_name: Text, ignored: List<Text>, state_name: Text? }

pub fn Tree.new(top: Path, ignored: [Text], state: State) -> Tree {
  full_name = io.real_path(top)
  if io.stat(top)?.kind != :folder { fail io.error(top, :not_folder) }
  state.make_folder()
  if io.is_same_file(top, state.folder) { fail error.other("--state can't be the watched folder") }

  full_state_name = io.real_path(state.folder)
  state_name = full_state_name.strip_prefix(full_name.trim_suffix("/") + "/")
  Tree { top, full_name, ignored: ignored.map(path => path.trim_suffix("/")), state_name }
}

fn Tree.skips(self, name: Str) -> Bool { collapse.is_scratch(name) or @excludes(name) }

// Scratch files are followed, since one may be renamed into place while it's still open.
fn Tree.skips_events(self, name: [u8], is_folder: Bool) -> Bool {
  decoded = system.decode_file_name(name)
  if is_folder { @skips(decoded) } else { @excludes(decoded) }
}

fn Tree.excludes(self, name: Str) -> Bool {
  @ignored.any(path => series.is_in(name, path))
    // Otherwise each record would be another update to record.
    or (@state_name is some(path) and series.is_in(name, path))
}

fn Tree.path_of(self, name: Str) -> Path {
  @top.inside(name) else panic("the system gave this name")
}

pub fn Tree.watch(self) -> TreeWatch {
  file_watch.watch_tree_filtered(
    @top,
    [],
    (name, is_folder) => @skips_events(name, is_folder),
  ) catch io.Error { reason: :too_many, .. } {
    fail error.other("there are too many folders to watch: raise the limits in fs.inotify")
  }
}

pub fn Tree.next_changes(self, edit watch: TreeWatch) -> List<unix.Change> {
  watch.next_skipping((name, is_folder) => @skips_events(name, is_folder)) else []
}

// Each change's place in the order that they happened. That's the order that they came in, unless a
// new folder was listed, which also finds files that are newer than the changes after it.
pub fn Tree.ranks(self, changes: [unix.Change]) -> List<Int> {
  var ranks = List.filled_by(changes.size, index => index)
  if not changes.any(change => change.was_listed) { return ranks }

  times = changes.map(change => {
    if change.name.is_empty() { return none }  // It's about the top folder, or the watch itself.
    @changed_at(system.decode_file_name(change.name)) catch _ { none }
  })

  for rank, index in ranks.sorted_by(each => times[each] else Moment.epoch()) {
    ranks[index] = rank
  }

  ranks
}

// Neither of these follows a link. They return none if the file has gone.
pub fn Tree.stat(self, name: Str) -> io.Stat? { io.stat_no_follow(@path_of(name)) }

pub fn Tree.metadata(self, name: Str) -> unix.Metadata? {
  file_details.metadata(@path_of(name), follow: false)
}

pub fn Tree.has(self, name: Str) -> Bool {
  (@stat(name) catch _ { none }) is not none
}

// Linux only says for files that this user owns and can read, unless it's root. Asking takes a
// lease for a moment, in which another program's non-blocking open for writing fails.
pub fn Tree.has_writer(self, name: Str) -> Bool? {
  io.is_open_for_writing(@path_of(name)) catch _ { none }
}

pub fn Tree.survey(self) -> Survey {
  top = io.stat(@top) else fail io.error(@top, :missing)
  at = Clock.now()
  var unwatched = Set.of(@ignored)
  entries = io.walk(@top, below => not @skips(below), (below, _) => unwatched.add(below))
  var found = Survey {
    at,
    top_identity: (top.device, top.inode),
    devices: Set.of([top.device]),
    unwatched,
  }

  for entry in entries {
    if @skips(entry.name) { continue }
    if entry.stat.kind is :folder {
      found.devices.add(entry.stat.device)
    } else {
      found.files[entry.name] = entry.stat
    }
  }

  found
}

// The kernel's own time of a file's last change, which `cp -p` and rsync can't set back. Returns
// none if the file has gone.
pub fn Tree.changed_at(self, name: Str) -> Moment? { @metadata(name)?.changed.moment() }

// A file can be listed and yet be out of reach by its path, as when that's too long.
pub fn Tree.surveyed_change(self, survey: Survey, name: Str) -> Moment? {
  @changed_at(name) catch _ { survey.files[name].modified.moment() }
}
