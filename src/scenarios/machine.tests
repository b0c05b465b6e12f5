// The helpers for tests that run the watcher on a simulated machine, and play the office's scripts.
import file_details
import io
import server/scenarios { HostProcess, main_host, run_command, start_command, wait, write_file }
import ../knowledge { Knowledge }
import ../made_up { day, irregular }
import ../main
import ../state { State }
import ../timeline { Timeline }
import ./offices { Office, Run, records_of, watched }

// Running the watcher

// Runs a scene on a machine that has a folder to watch, and no history.
pub fn with_folder(scene: fn()) {
  scenarios.run(main.main, autostart: false, files: [("office/old.csv", "x")], scene)
}

pub fn start_watcher(options: Str = "") -> HostProcess {
  watcher = start_command("watch office {options}")
  wait(1s)
  watcher
}

pub fn restart(watcher: HostProcess, options: Str = "") -> HostProcess {
  watcher.signal(:kill)
  start_watcher(options)
}

// A single long wait would make the clock jump.
pub fn pass(minutes: Int) {
  for _ in 0..minutes { wait(1m) }
}

// A time in tenths of a second, for a test to draw.
pub type Tenths = Int where 0 <= it <= 60

pub fn now() -> Moment { main_host().run_function(() => Clock.now()) }

// What the office's scripts do to files

// Unlike with `write_file`, its events keep their order while the machine is paused.
pub fn write_whole(path: Path) {
  file = open(path)
  write(file)
  close(file)
}

// As from another machine, with no event.
pub fn write_unseen(path: Str, text: Str) {
  main_host().edit_disk(disk => { disk.files[path] = copy text.bytes })
}

pub fn open(path: Path) -> io.File {
  main_host().run_function(() => io.open_to_write(path) catch e { panic("{e}") })
}

pub fn write(file: io.File) {
  main_host().run_function(() => file.add("x") catch e { panic("{e}") })
}

pub fn close(take file: io.File) {
  var held = some(file)
  main_host().run_function(() => {
    if held.take() is some(last) {
      last.close() catch e { panic("{e}") }
    }
  })
}

// A durable rename would open and close the file, to sync it.
pub fn rename(from: Path, to: Path) {
  main_host().run_function(() => io.rename(from, to, durable: false) catch e { panic("{e}") })
}

pub fn swap_files(one: Path, other: Path) {
  expect main_host()
    .run_function(() => io.swap(one, other, durable: false) catch e { panic("{e}") })
}

pub fn hard_link(target: Path, at: Path) {
  main_host().run_function(() => file_details.make_hard_link(target, at) catch e { panic("{e}") })
}

pub fn link(target: Path, at: Path) {
  main_host().run_function(() => file_details.make_symlink(target, at) catch e { panic("{e}") })
}

pub fn remove(path: Path) {
  main_host().run_function(() => io.remove(path) catch e { panic("{e}") })
}

pub fn make_folder(path: Path) {
  main_host().run_function(() => io.make_folders(path, durable: false) catch e { panic("{e}") })
}

pub fn chmod(path: Path, mode: Int) {
  main_host().run_function(() => file_details.chmod(path, mode) catch e { panic("{e}") })
}

// What the watcher has recorded

// Each series, with its number of updates.
pub fn updates(options: Str = "") -> Text {
  status = run_command("status {options}").stdout
  rows = (status.split_text("\n\n").get(1) else panic("status has a table of series")).lines()
  rows[1..].map(row => row.words().list()[..2].join(" ")).join(", ")
}

pub fn blind_periods() -> Int { run_command("status").stdout.count("everything") }

pub fn timeline_of(name: Str) -> Timeline {
  main_host().run_function(() => {
    known = Knowledge.load(State { folder: ".upnext" }) catch e { panic("{e}") }
    copy (known.timelines.first_where(each => each.name == name) else panic("it's known"))
  })
}

// Whether the series was blind that long ago, and whether it has ever changed unseen.
pub fn sight_of(name: Str, ago: Duration) -> (Bool, Bool) {
  found = timeline_of(name)
  at = now() - ago
  (found.blind.overlaps(at, at), found.changed_unseen is not none)
}

// Reports that are late, or out of sight

// Ten earlier days, on which the report followed the extract by 4 minutes. So it's late after 6.
pub fn write_history(report: Str = "report") {
  runs: List<Run> = List.filled_by(10, _ => ("extract", some(report)))
  Office { records: [watched(day(0), day(10))] }.plus(records_of(runs, irregular(10), 4m))
    .write_journal()
}

// Starts a watcher, and lets out/report miss its refresh.
pub fn start_with_warning() -> HostProcess {
  write_history("out/report")
  write_file("office/out/report", "x")
  wait(1s)
  watcher = start_watcher()
  write_file("office/extract", "x")
  pass(10)
  expect run_command("check").exit_code == 1
  watcher
}

pub type Hiding = stopped | ignored | unreadable | linked | held_open
