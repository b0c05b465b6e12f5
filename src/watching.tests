// These tests run the watcher on a simulated machine, while they play the office's scripts.
import file_details
import io
import system
import server/scenarios {
  HostProcess, main_host, read_file, run_command, start_command, wait, write_file,
}
import ./scenarios/machine {
  Hiding, blind_periods, chmod, close, hard_link, link, make_folder, now, open, pass, remove,
  rename, restart, sight_of, start_watcher, start_with_warning, swap_files, timeline_of, updates,
  with_folder, write, write_history, write_unseen, write_whole,
}

with scenarios

test "each save is one update, however it's made" {
  with_folder(() => {
    _ = start_watcher()
    for date in ["2027-03-01", "2027-03-02"] {
      for _ in 0..3 { write_file("office/enroll_{date}.csv", "x") }
      write_file("office/census.new", "x")
      wait(1s)
      rename("office/census.new", "office/census.pdf")
      write_file("office/.hidden", "x")
      pass(1)
    }

    expect updates() == `census.pdf 2, enroll_{date}.csv 2`
  })
}

// What can make a file look finished while its writer still has it open.
type FalseEnd = renamed_from_scratch | renamed | closed_by_another | written_by_another

// Starts to write office/report, and leaves it open.
fn begin_save(false_end: FalseEnd) -> io.File {
  first_name: Path = match false_end {
    :renamed_from_scratch => "office/report.tmp"
    :renamed => "office/report.new"
    else => "office/report"
  }

  file = open(first_name)
  write(file)
  match false_end {
    :renamed_from_scratch | :renamed => rename(first_name, "office/report")
    :closed_by_another => close(open(first_name))
    :written_by_another => write_file("office/report", "y")
  }

  file
}

test "a file isn't an update while its writer pauses, whatever else happens to it" {
  with_folder(() => {
    _ = start_watcher("--settle 1s --survey-every {each("2s", "1m")}")
    file = begin_save(each(FalseEnd.all))
    wait(10s)
    expect updates() == ""

    if each(true, false) { write(file) }
    close(file)
    wait(6s)
    expect updates() == "report 1"
  })
}

test "an open file that's renamed isn't complete, even if Linux won't say that it's open" {
  with_folder(() => {
    _ = start_watcher("--settle 1s --survey-every 2s")
    first_name: Path = "office/{each("report.tmp", ".report.Xa3b", "report.new")}"
    file = open(first_name)
    chmod(first_name, 0o200)
    expect main_host().run_function(() => io.is_open_for_writing(first_name) catch _ { true })
      is none

    write(file)
    rename(first_name, "office/report")
    wait(10s)
    expect updates() == ""

    if each(true, false) { write(file) }
    close(file)
    wait(6s)
    expect updates() == "report 1"
  })
}

type Writer = Int where 0 <= it <= 2
type Step = write(Writer) | open_or_close(Writer) | close_all | touch | move_and_return | pause
type Steps = List<Step> where it.size <= 16

test "programs that share a file make one update each time that they've all left it alone" (
  steps: Steps,
) {
  with_folder(() => {
    _ = start_watcher("--settle 1s --survey-every 2s")
    var files: [io.File?; 3] = [none, none, none], is_saving = false, saves = 0
    for step in steps + [:close_all, :pause] {
      match step {
        :write(writer) => {
          file = files[writer].take() else open("office/old.csv")
          write(file)
          files[writer] = file
          is_saving = true
        }
        :open_or_close(writer) => match files[writer].take() {
          some(file) => close(file)
          none => files[writer] = open("office/old.csv")
        }
        :close_all => for edit slot in files {
          if slot.take() is some(file) { close(file) }
        }
        :touch => close(open("office/old.csv"))
        :move_and_return => {
          rename("office/old.csv", "office/old.tmp")
          rename("office/old.tmp", "office/old.csv")
          is_saving = true
        }
        :pause => {
          wait(4s)
          if is_saving and files.all(file => file is none) {
            (is_saving, saves) = (false, saves + 1)
          }

          expect updates() == if saves == 0 { "" } else { "old.csv {saves}" }
        }
      }
    }
  })
}

test "a report that's swapped into place is an update" {
  with_folder(() => {
    _ = start_watcher()
    write_file("office/new.tmp", "y")
    swap_files("office/new.tmp", "office/old.csv")
    remove("office/new.tmp")
    pass(3)
    expect updates() == "old.csv 1"
  })
}

type Way =
  | in_place
  | renamed
  | swapped
  | linked
  | linked_while_open
  | in_new_folder
  | in_renamed_folder

// Saves office/FOLDER/data, with ./FOLDER as a place to work outside the tree.
fn save(folder: Str, way: Way, spare_name: Str = "spare.tmp") {
  path: Path = "office/{folder}/data"
  spare: Path = "office/{folder}/{spare_name}"
  match way {
    :in_place => write_whole(path)
    :in_new_folder => {
      make_folder("office/{folder}")
      write_whole(path)
    }
    :renamed => {
      write_whole(spare)
      rename(spare, path)
    }
    :swapped => {
      write_whole(spare)
      swap_files(spare, path)
      remove(spare)
    }
    :linked => {
      write_whole("./{folder}")
      remove(path)
      hard_link("./{folder}", path)
    }
    :linked_while_open => {
      file = open("./{folder}")
      write(file)
      remove(path)
      hard_link("./{folder}", path)
      wait(100ms)
      close(file)
    }
    :in_renamed_folder => {
      make_folder("./{folder}")
      write_whole("./{folder}/data")
      rename("./{folder}", "office/{folder}")
    }
  }
}

// Makes the folder that `save` expects, before the watcher starts.
fn prepare(folder: Str, way: Way) {
  if way is not :in_new_folder | :in_renamed_folder { write_file("office/{folder}/data", "x") }
}

test "each way of saving a file is one update, of that file alone" {
  with_folder(() => {
    way = each(Way.all)
    prepare("out", way)
    _ = start_watcher()
    save("out", way, each("spare.tmp", "spare"))
    pass(3)
    expect updates() == "out/data 1"
  })
}

fn is_recorded_in_order(first: Str, second: Str) -> Bool {
  [earlier] = timeline_of(first).updates else return false
  [later] = timeline_of(second).updates else return false
  earlier < later
}

test "a report in a new folder isn't dated before its extract, when the watcher is busy" {
  with_folder(() => {
    _ = start_watcher()
    main_host().pause(3s)
    write_file("office/out/log", "x")
    write_file("office/extract", "x")
    wait(1s)
    write_file("office/out/report", "x")
    pass(2)
    expect is_recorded_in_order("extract", "out/report")
  })
}

test "an extract that's linked in while it's open isn't dated after its report" {
  with_folder(() => {
    prepare("in", :linked_while_open)
    _ = start_watcher()
    save("in", :linked_while_open)
    wait(10s)
    write_file("office/report", "x")
    pass(3)
    expect is_recorded_in_order("in/data", "report")
  })
}

test "two saves are recorded in the order that they were made, however they were made" {
  with_folder(() => {
    (first, second) = each(("in", "out"), ("out", "in"))
    (first_way, second_way) = (each(Way.all), each(Way.all))
    prepare(first, first_way)
    prepare(second, second_way)
    _ = start_watcher("--settle 3s --survey-every 5s")
    if each(true, false) { main_host().pause(2s) }
    if second_way is :in_new_folder { make_folder("office/{second}") }
    save(first, first_way)
    wait(1s)
    save(second, second_way)
    wait(20s)
    expect is_recorded_in_order("{first}/data", "{second}/data")
  })
}

test "a change to the top folder may be read along with a new folder's files" {
  with_folder(() => {
    watcher = start_watcher()
    main_host().pause(2s)
    save("out", :in_new_folder)
    chmod("office", 0o775)
    pass(2)
    expect watcher.exit_code() is none and updates() == "out/data 1"
  })
}

test "a link to an open file is one update, though its close is never reported" {
  with_folder(() => {
    _ = start_watcher()
    file = open("elsewhere")
    write(file)
    hard_link("elsewhere", "office/report")
    pass(3)
    expect updates() == ""
    close(file)
    pass(2)
    expect updates() == "report 1"
  })
}

test "stopping the watcher doesn't complete a file that's open" {
  with_folder(() => {
    watcher = start_watcher()
    file = begin_save(each(FalseEnd.all))
    wait(1s)
    watcher.signal(:term)
    expect watcher.wait_for_exit(1s) == 0 and updates() == ""
    close(file)
  })
}

test "a report counts if it's removed soon after it has settled" {
  with_folder(() => {
    _ = start_watcher("--settle 1s")
    write_file("office/report", "x")
    wait(3s)
    remove("office/report")
    pass(1)
    expect updates() == "report 1"
  })
}

type Settle = Int where 1 <= it <= 30
type Tenths = Int where 0 <= it <= 60
type Next = rewritten | removed | collected | left

test "a save that's left alone for a second more than --settle is an update, whatever comes next" (
  settle: Settle,
  other_file_after: Tenths,
  next: Next,
) {
  with_folder(() => {
    _ = start_watcher("--settle {settle}s")
    write_file("office/report", "x")
    pause = min(100ms * other_file_after, 1s * settle)
    wait(pause)
    write_file("office/.other", "x")
    wait(1s * (settle + 1) - pause)
    match next {
      :rewritten => write_file("office/report", "y")
      :removed => remove("office/report")
      :collected => rename("office/report", "sent")
      :left => {}
    }

    wait(40s)
    expect updates() == if next is :rewritten { "report 2" } else { "report 1" }
  })
}

test "a known report counts even if it's collected at once" {
  with_folder(() => {
    _ = start_watcher()
    write_file("office/report", "x")
    pass(1)
    write_file("office/report", "y")
    wait(1s)
    rename("office/report", "sent")
    pass(1)
    expect updates() == "report 2"
  })
}

test "a collected report counts even if its folder is then removed" {
  with_folder(() => {
    _ = start_watcher()
    write_file("office/out/report", "x")
    pass(1)
    write_file("office/out/report", "y")
    wait(1s)
    rename("office/out/report", "sent")
    remove("office/out")
    pass(1)
    expect updates() == "out/report 2"
  })
}

test "the watcher doesn't watch its own records" {
  with_folder(() => {
    _ = start_watcher("--state office/state")
    write_file("office/report", "x")
    pass(3)
    expect updates("--state office/state") == "report 1"
  })
}

fn office_listing() -> List<(Text, io.Stat)> {
  main_host().run_function(() => {
    entries = io.walk("office", _ => true) catch e { panic("{e}") }
    entries.map(entry => (entry.name, entry.stat))
  })
}

test "the watcher leaves its folder as it found it" {
  with_folder(() => {
    watcher = start_watcher()
    write_file("office/out/report", "x")
    before = office_listing()
    pass(3)
    watcher.signal(:term)
    expect watcher.wait_for_exit(1s) == 0
    expect run_command("watch office --state office").stderr.contains("can't be the watched folder")
    expect office_listing() == before
    expect before.map(entry => entry.0).sorted() == ["old.csv", "out", "out/report"]
  })
}

test "a signal stops the watcher, which saves what it has heard" {
  with_folder(() => {
    watcher = start_watcher()
    write_file("office/report", "x")
    wait(1s)
    watcher.signal(:term)
    expect watcher.wait_for_exit(1s) == 0 and updates() == "report 1"
  })
}

test "a state folder has one watcher, and one tree" {
  with_folder(() => {
    watcher = start_watcher()
    expect run_command("watch office").stderr.contains("another watcher is using")
    watcher.signal(:kill)
    write_file("other/a", "x")
    expect run_command("watch other").stderr.contains("choose another --state")
  })
}

type Mishap = kill | power_loss | pause | clock_forward | clock_back

test "whatever interrupts the watcher leaves a blind period, and it carries on" {
  with_folder(() => {
    watcher = start_watcher()
    write_file("office/report", "x")
    pass(10)
    expect blind_periods() == 0

    mishap = each(Mishap.all)
    match mishap {
      :kill => watcher.signal(:kill)
      :power_loss => scenarios.power_loss()
      :pause => main_host().pause(2m)
      :clock_forward => scenarios.move_clock(1h)
      :clock_back => scenarios.move_clock(-5m)
    }

    if mishap is :kill | :power_loss { _ = start_watcher() }
    pass(3)
    write_file("office/report", "y")
    pass(3)
    expect blind_periods() == 1 and updates() == "report 2"
  })
}

test "a watcher that can't save an update stops, and doesn't vouch for that time" {
  with_folder(() => {
    watcher = start_watcher()
    pass(2)
    write_file("office/report", "x")
    scenarios.set_disk_fault(:full)
    expect watcher.wait_for_exit(1m) == 2
    expect run_command("status").stdout.contains("Watched until 2027-03-01 09:01:3")
  })
}

test "a change while the watcher is stopped is noticed, but isn't an update" {
  with_folder(() => {
    watcher = start_watcher()
    write_file("office/report", "x")
    pass(2)
    watcher.signal(:kill)
    write_file("office/report", "y")
    _ = start_watcher()
    expect updates() == "report 1" and sight_of("report", 2s) == (true, true)
  })
}

test "a change with no event, as on a network share, blinds just that series" {
  with_folder(() => {
    _ = start_watcher()
    write_file("office/extract", "x")
    pass(2)
    write_unseen("office/report", "y")
    pass(4)
    expect sight_of("report", 4m) == (true, true) and sight_of("report", 2m) == (false, true)
    expect sight_of("extract", 4m) == (false, false)
  })
}

test "a chmod doesn't hide a change that had no event" {
  with_folder(() => {
    _ = start_watcher()
    write_file("office/report", "x")
    pass(3)
    write_unseen("office/report", "longer")
    chmod("office/report", 0o664)
    pass(4)
    expect sight_of("report", 4m) == (true, true)
  })
}

type Handling = chmod | touch | reopen
type Handlings = List<Handling> where it.size <= 2

fn handle(path: Path, how: Handling) {
  match how {
    :chmod => chmod(path, 0o664)
    :touch => main_host().run_function(() => {
      now = system.FileTime.of(Clock.now())
      file_details.set_times(path, now, now) catch e { panic("{e}") }
    })
    :reopen => close(open(path))
  }
}

test "a file has changed unseen just if it was written, whatever else is done to it" (
  before: Handlings,
  is_written: Bool,
  after: Handlings,
) {
  with_folder(() => {
    _ = start_watcher("--settle 1s --survey-every 2s")
    write_file("office/report", "x")
    wait(7s)
    for how in before { handle("office/report", how) }
    if is_written { write_unseen("office/report", "longer") }

    for how in after { handle("office/report", how) }
    wait(5s)
    expect updates() == "report 1" and sight_of("report", 5s) == (is_written, is_written)
  })
}

test "a tree that's swapped from above is blind for a time, and then watched" {
  with_folder(() => {
    write_file("share/office/old.csv", "x")
    watcher = start_command("watch share/office")
    pass(2)
    rename("share", "retired")
    write_file("share/office/old.csv", "x")
    pass(2)
    write_file("share/office/report", "x")
    pass(3)
    expect watcher.stderr().contains("the folder was replaced")
    expect blind_periods() == 1 and updates() == "old.csv 0, report 1"
  })
}

test "a folder is blind while it's ignored or unreadable" {
  with_folder(() => {
    watcher = start_watcher()
    write_file("office/out/report", "x")
    pass(2)
    watcher.signal(:kill)

    is_ignored = each(true, false)
    if not is_ignored { chmod("office/out", 0) }
    _ = start_watcher(if is_ignored { "--ignore out/" } else { "" })
    pass(4)
    expect sight_of("out/report", 3m).0

    chmod("office/out", 0o755)
    pass(5)
    expect sight_of("out/report", 8m).0 and sight_of("out/report", 2m).0 == is_ignored
    expect updates() == "out/report 1"
  })
}

test "an old year blinds this year only until it updates, however it's out of sight" {
  with_folder(() => {
    write_file("office/2019/report", "x")
    hiding = each(Hiding.ignored, Hiding.unreadable, Hiding.held_open)
    if hiding is :unreadable { chmod("office/2019", 0) }
    var viewer: io.File? = if hiding is :held_open { open("office/2019/report") } else { none }
    _ = start_watcher(if hiding is :ignored { "--ignore 2019" } else { "" })
    if hiding is :held_open { write_file("office/2019/report", "y") }
    write_file("office/2018/report", "x")
    pass(4)
    path = if hiding is :held_open { "2019/report" } else { "2019" }
    result = run_command("check")
    expect result.exit_code == 0 and result.stdout.ends_with("Blind to {path}.\n")

    write_file("office/2027/report", "x")
    pass(4)
    expect sight_of(`{date}/report`, 5m).0 and not sight_of(`{date}/report`, 3m).0
    expect not run_command("check").stdout.contains("Blind to")
    if viewer.take() is some(file) { close(file) }
  })
}

test "the watcher warns once, when the learned delay has passed" {
  with_folder(() => {
    write_history()
    watcher = start_watcher()
    write_file("office/extract", "x")
    pass(6)
    expect watcher.stdout() == ""
    pass(6)
    expect watcher.stdout().count("OVERDUE") == 1 and run_command("check").exit_code == 1

    write_file("office/report", "x")
    pass(1)
    expect run_command("check").exit_code == 0
  })
}

test "a running watcher heeds a rename, and warns under the new name" {
  with_folder(() => {
    write_history()
    watcher = start_watcher()
    write_file("office/extract", "x")
    pass(4)
    write_file("office/summary", "x")
    pass(8)
    expect watcher.stdout().count(": report\n") == 1

    expect run_command("rename report summary").exit_code == 0
    write_file("office/extract", "y")
    pass(4)
    write_file("office/{each("report", "summary")}", "y")
    pass(8)
    expect watcher.stdout().count("OVERDUE") == 1 and run_command("check").exit_code == 0

    write_file("office/extract", "z")
    pass(12)
    expect watcher.stdout().count("OVERDUE") == 2 and watcher.stdout().count(": summary\n") == 1
    expect updates() == "extract 13, old.csv 0, summary 12"
  })
}

test "the watcher goes on recording while the renames are damaged" {
  with_folder(() => {
    write_file(".upnext/renamed.json", "")
    watcher = start_watcher()
    write_file("office/report", "x")
    pass(3)
    expect watcher.stderr().contains("renamed.json is damaged")

    write_file(".upnext/renamed.json", `{"current_names":{"report":"summary"}}`)
    expect updates() == "summary 1"
  })
}

test "a report that's refreshed and then misses again is announced again" {
  with_folder(() => {
    watcher = start_with_warning()
    write_file("office/out/report", "y")
    write_file("office/extract", "y")
    pass(11)
    expect watcher.stdout().count("OVERDUE") == 2
  })
}

test "a warning from when the clock was ahead doesn't silence a later one" {
  with_folder(() => {
    write_history()
    watcher = start_watcher()
    for jump in [24h, -24h] {
      scenarios.move_clock(jump)
      pass(1)
      write_file("office/extract", "x")
      pass(10)
    }

    expect watcher.stdout().count("OVERDUE") == 2
  })
}

test "the time that a folder was ignored stays blind, whichever line is cut short" {
  with_folder(() => {
    write_history("out/report")
    ignoring = start_watcher("--ignore out")
    for _ in 0..3 {
      write_file("office/extract", "x")
      pass(8)
    }

    _ = restart(ignoring)
    lines = (read_file(".upnext/journal.jsonl") else panic("it was written")).lines()
    for index, line in lines {
      if not line.contains("unwatched") { continue }
      damaged = lines[..index] + [line[..30]] + lines[index + 1..]
      write_file(".upnext/journal.jsonl", damaged.join("\n") + "\n")
      expect run_command("explain extract out/report").stdout.contains("0 contradicting, 3 blind")
      expect run_command("status").stdout.count("  out\n") == 1
    }

    expect lines.any(line => line.contains("unwatched"))
  })
}

test "a refreshed report isn't overdue because another program keeps it open" {
  with_folder(() => {
    write_history()
    write_file("office/report", "x")
    viewer = open("office/report")
    watcher = start_watcher()
    write_file("office/extract", "x")
    pass(4)
    write_file("office/report", "y")
    pass(8)
    expect run_command("explain extract report").stdout.contains("0 contradicting, 1 blind")

    close(viewer)
    pass(3)
    expect run_command("explain extract report").stdout.contains("11 supporting, 0 contradicting")
    expect watcher.stdout() == ""
  })
}

test "nor is a report overdue if it's kept open through several refreshes" {
  with_folder(() => {
    write_history()
    write_file("office/report", "x")
    viewer = open("office/report")
    watcher = start_watcher()
    for _ in 0..2 {
      write_file("office/extract", "x")
      pass(4)
      write_file("office/report", "y")
      pass(8)
    }

    close(viewer)
    pass(3)
    expect watcher.stdout() == ""
    expect run_command("explain extract report").stdout.contains(" 0 contradicting")
  })
}

test "a report that was refreshed while it was ignored isn't overdue once it's watched again" {
  with_folder(() => {
    ignoring = restart(start_with_warning(), "--ignore out")
    write_file("office/out/report", "y")
    pass(5)
    _ = restart(ignoring)
    pass(2)
    expect run_command("check").exit_code == 0
  })
}

// Keeps out/report out of sight for five minutes or more, and then starts a watcher that can see
// it.
fn hide_for_a_time(
  take first: HostProcess,
  hiding: Hiding,
  is_refreshed: Bool,
  restarts: Int,
) -> HostProcess {
  var watcher = first, viewer: io.File? = none
  options = if hiding is :ignored { "--ignore out" } else { "" }
  watcher.signal(:kill)
  match hiding {
    :stopped | :ignored => {}
    :unreadable => chmod("office/out", 0o300)
    :linked => {
      rename("office/out", "big")
      link("../big", "office/out")
    }
    :held_open => viewer = open("office/out/report")
  }

  if hiding is not :stopped { watcher = start_watcher(options) }
  if is_refreshed { write_whole("office/out/report") }

  pass(5)
  for _ in 0..restarts {
    watcher = restart(watcher, options)
    pass(3)
  }

  watcher.signal(:kill)
  if viewer.take() is some(file) { close(file) }
  if hiding is :unreadable { chmod("office/out", 0o755) }
  if hiding is :linked {
    remove("office/out")
    rename("big", "office/out")
  }

  start_watcher()
}

test "once a report is back in sight, it's overdue just if it wasn't refreshed meanwhile" {
  with_folder(() => {
    is_refreshed = each(true, false)
    _ = hide_for_a_time(start_with_warning(), each(Hiding.all), is_refreshed, each(0..=2))
    pass(2)
    expect run_command("check").exit_code == if is_refreshed { 0 } else { 1 }
  })
}

test "a confirmed flow's wait goes on after a blind period, unless the report was refreshed" {
  with_folder(() => {
    first = start_with_warning()
    expect run_command("confirm extract out/report --within 20m").exit_code == 0

    // Up to ten minutes of the wait have been watched.
    (hiding, is_refreshed) = (each(Hiding.all), each(true, false))
    watcher = hide_for_a_time(first, hiding, is_refreshed, each(0..=1))

    // A file that's only opened stays in view, so five more minutes have been watched.
    pass(if hiding is :held_open and not is_refreshed { 2 } else { 7 })
    expect watcher.stdout() == "" and run_command("check").exit_code == 0
    pass(9)
    expect watcher.stdout().count("confirmed by staff") == if is_refreshed { 0 } else { 1 }
    expect run_command("check").exit_code == if is_refreshed { 0 } else { 1 }
  })
}

test "it doesn't warn after a rejection, or after a restart during the delay" {
  with_folder(() => {
    write_history()
    var watcher = start_watcher()
    write_file("office/extract", "x")
    pass(3)
    if each(true, false) {
      expect run_command("reject extract report").exit_code == 0
    } else {
      watcher.signal(:kill)
      watcher = start_watcher()
    }

    pass(9)
    expect watcher.stdout() == "" and run_command("check").exit_code == 0
  })
}

test "a report isn't overdue because its folder is now a link to another disk" {
  with_folder(() => {
    write_history("out/report")
    write_file("big/report", "x")
    link("../big", "office/out")
    watcher = start_watcher()
    write_file("office/extract", "x")
    pass(4)
    write_file("big/report", "y")
    pass(8)
    expect watcher.stdout() == ""
    expect run_command("explain extract out/report").stdout.contains("0 contradicting, 1 blind")
  })
}

test "a report that's refreshed on time is never a miss, wherever its folders have gone" {
  with_folder(() => {
    write_history("out/pdf/report")
    write_file("office/out/pdf/report", "x")
    var watcher = start_watcher()
    pass(2)

    is_stopped = each(true, false)
    if is_stopped { watcher.signal(:kill) }
    folder: Path = if each(true, false) { "office/out" } else { "office/out/pdf" }
    new_home: Path = match each(0..3) {
      0 => "/here/big"
      1 => "/here/office/moved"
      else => "/here/office/.hidden"
    }

    rename(folder, new_home)
    link(new_home, folder)
    if is_stopped { watcher = start_watcher() }
    pass(2)

    write_file("office/extract", "x")
    pass(4)
    write_whole("office/out/pdf/report")
    pass(8)
    expect watcher.stdout() == ""
    expect run_command("explain extract out/pdf/report").stdout.contains(" 0 contradicting")
  })
}

test "a link blinds nothing if it's to an old year, or is itself what's updated" {
  with_folder(() => {
    _ = start_watcher()
    write_file("office/2027/report", "x")
    link("../archive/2019", "office/2019")
    link("2027", "office/latest")
    pass(5)
    expect updates() == `latest 1, {date} 1, {date}/report 1`
    expect not run_command("status").stdout.contains("BLIND")
  })
}

test "a first subfolder isn't taken for a mounted disk" {
  with_folder(() => {
    _ = start_watcher()
    pass(2)
    write_file("office/out/report", "x")
    pass(3)
    expect blind_periods() == 0
  })
}

test "whatever fails, an update is either recorded or in a blind period" {
  with_folder(() => {
    _ = start_watcher("--settle 1s --survey-every 2s")
    write_file("office/report", "x")
    wait(5s)
    written = now()
    write_file("office/report", "y")
    simulate(() => wait(6s))
    scenarios.power_loss()

    report = timeline_of("report")
    expect report.updates.size == 2 or report.blind.overlaps(written, written + 1s)
  })
}

test "a refresh isn't lost if the watcher reads it late, and is killed before it settles" {
  with_folder(() => {
    watcher = start_watcher("--settle 1s --survey-every 2s")
    write_file("office/report", "x")
    wait(5s)
    main_host().pause(2200ms)
    written = now()
    write_whole("office/report")
    wait(2900ms)
    watcher.signal(:kill)

    report = timeline_of("report")
    expect report.updates.size == 1 and report.blind.overlaps(written, written)
  })
}

test "a save is recorded or blind, whenever the watcher is held up and then killed" (
  before_pause: Tenths,
  pause: Tenths,
) {
  with_folder(() => {
    watcher = start_watcher("--settle 1s --survey-every 2s")
    write_file("office/report", "x")
    wait(3s + 100ms * before_pause)
    main_host().pause(100ms * pause)
    written = now()
    write_whole("office/report")
    wait(100ms * pause + each(300ms, 900ms, 3s))
    watcher.signal(:kill)

    report = timeline_of("report")
    expect report.updates.size == 2 or report.blind.overlaps(written, written + 1ms)
  })
}

// As `ln -sf` does it, by way of a name that isn't a scratch file's.
fn replace_link(target: Path, at: Path) {
  link(target, "office/CuXa3b9Z")
  rename("office/CuXa3b9Z", at)
}

test "a report that's published by ln -sf updates each time, and stays in view" {
  with_folder(() => {
    _ = start_watcher()
    for _ in 0..4 {
      write_file("office/census.pdf", "x")
      main_host().pause(1s)
      replace_link("census.pdf", "office/latest.pdf")
      pass(3)
    }

    expect updates() == "census.pdf 4, latest.pdf 4"
    expect not run_command("status").stdout.contains("BLIND")
  })
}

// Linux won't say whether a link or a private file is open.
type Made =
  | symbolic_link
  | hard_link
  | empty_hard_link
  | private_hard_link
  | file
  | empty_file
  | private_file

fn make(made: Made, path: Path) {
  if made is :symbolic_link { return link("old.csv", path) }

  is_link = made is :hard_link | :empty_hard_link | :private_hard_link
  first: Path = if is_link { "original" } else { path }
  remove(first)
  if made is :empty_hard_link | :empty_file { close(open(first)) } else { write_whole(first) }
  if made is :private_hard_link | :private_file { chmod(first, 0o200) }
  if is_link { hard_link(first, path) }
}

test "whatever replaces a report is one update, by any names, however late the watcher looks" {
  with_folder(() => {
    _ = start_watcher("--settle 3s --survey-every 10s")
    (made, is_late) = (each(Made.all), each(true, false))
    names = each("report", "spare report", "spare.tmp report", "one two report").words().list()
    for count in 1..=2 {
      if is_late { main_host().pause(1s) }
      remove("office/{names[0]}")
      make(made, "office/{names[0]}")
      for index in 1..names.size {
        wait(100ms)
        rename("office/{names[index - 1]}", "office/{names[index]}")
      }

      wait(5s)
      expect updates() == "report {count}"
      wait(25s)
    }

    expect updates() == "report 2" and not run_command("status").stdout.contains("BLIND")
  })
}

test "a file that's open when it appears dates from its close, or else from its last change" {
  with_folder(() => {
    _ = start_watcher()
    is_linked = each(true, false)
    make_folder("new")
    if is_linked { make_folder("office/out") }
    wait(1s)
    file = open("new/report")
    write(file)
    if is_linked {
      hard_link("new/report", "office/out/report")
    } else {
      rename("new", "office/out")
    }

    wait(each(10s, 50s))
    if is_linked { write(file) }
    finished = now()
    close(file)
    pass(3)
    [at] = timeline_of("out/report").updates else panic("it should have one update")
    expect (at - finished).abs() < 1s
  })
}

test "an empty file in a new folder is recorded as soon as it has settled" {
  with_folder(() => {
    _ = start_watcher("--settle 3s")
    main_host().pause(1s)
    make_folder("office/out")
    close(open("office/out/done"))
    wait(5s)
    expect updates() == "out/done 1"
  })
}

test "a report that's been written but not yet closed at its deadline is late" {
  with_folder(() => {
    write_history()
    watcher = start_watcher()
    write_file("office/extract", "x")
    pass(4)
    report = open("office/report")
    write(report)
    pass(6)
    expect watcher.stdout().count("OVERDUE") == 1
    close(report)
    pass(1)
    expect run_command("check").exit_code == 0
  })
}
