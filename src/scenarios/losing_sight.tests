// The watcher knows when it was blind, and to what.
import file_details
import io
import system
import server/scenarios { main_host, read_file, run_command, start_command, wait, write_file }
import ./machine {
  Hiding, Tenths, blind_periods, chmod, close, link, now, open, pass, rename, restart, sight_of,
  start_watcher, timeline_of, updates, with_folder, write_history, write_unseen, write_whole,
}

with scenarios

type Mishap = kill | power_loss | pause | clock_forward | clock_back

test "whatever interrupts the watcher leaves a blind period, and it carries on" {
  with_folder(() => {
    watcher = start_watcher()
    write_file("office/report", "x")
    pass(10)
    expect blind_periods() == 0

    mishap = each(Mishap.all)
    match mishap {
      :kill => watcher.signal(:kill)
      :power_loss => scenarios.power_loss()
      :pause => main_host().pause(2m)
      :clock_forward => scenarios.move_clock(1h)
      :clock_back => scenarios.move_clock(-5m)
    }

    if mishap is :kill | :power_loss { _ = start_watcher() }
    pass(3)
    write_file("office/report", "y")
    pass(3)
    expect blind_periods() == 1 and updates() == "report 2"
  })
}

test "a tree that's swapped from above is blind for a time, and then watched" {
  with_folder(() => {
    write_file("share/office/old.csv", "x")
    watcher = start_command("watch share/office")
    pass(2)
    rename("share", "retired")
    write_file("share/office/old.csv", "x")
    pass(2)
    write_file("share/office/report", "x")
    pass(3)
    expect watcher.stderr().contains("the folder was replaced")
    expect blind_periods() == 1 and updates() == "old.csv 0, report 1"
  })
}

test "a first subfolder isn't taken for a mounted disk" {
  with_folder(() => {
    _ = start_watcher()
    pass(2)
    write_file("office/out/report", "x")
    pass(3)
    expect blind_periods() == 0
  })
}

test "whatever fails, an update is either recorded or in a blind period" {
  with_folder(() => {
    _ = start_watcher("--settle 1s --survey-every 2s")
    write_file("office/report", "x")
    wait(5s)
    written = now()
    write_file("office/report", "y")
    simulate(() => wait(6s))
    scenarios.power_loss()

    report = timeline_of("report")
    expect report.updates.size == 2 or report.blind.overlaps(written, written + 1s)
  })
}

test "a refresh isn't lost if the watcher reads it late, and is killed before it settles" {
  with_folder(() => {
    watcher = start_watcher("--settle 1s --survey-every 2s")
    write_file("office/report", "x")
    wait(5s)
    main_host().pause(2200ms)
    written = now()
    write_whole("office/report")
    wait(2900ms)
    watcher.signal(:kill)

    report = timeline_of("report")
    expect report.updates.size == 1 and report.blind.overlaps(written, written)
  })
}

test "a save is recorded or blind, whenever the watcher is held up and then killed" (
  before_pause: Tenths,
  pause: Tenths,
) {
  with_folder(() => {
    watcher = start_watcher("--settle 1s --survey-every 2s")
    write_file("office/report", "x")
    wait(3s + 100ms * before_pause)
    main_host().pause(100ms * pause)
    written = now()
    write_whole("office/report")
    wait(100ms * pause + each(300ms, 900ms, 3s))
    watcher.signal(:kill)

    report = timeline_of("report")
    expect report.updates.size == 2 or report.blind.overlaps(written, written + 1ms)
  })
}

test "a change while the watcher is stopped is noticed, but isn't an update" {
  with_folder(() => {
    watcher = start_watcher()
    write_file("office/report", "x")
    pass(2)
    watcher.signal(:kill)
    write_file("office/report", "y")
    _ = start_watcher()
    expect updates() == "report 1" and sight_of("report", 2s) == (true, true)
  })
}

test "a change with no event, as on a network share, blinds just that series" {
  with_folder(() => {
    _ = start_watcher()
    write_file("office/extract", "x")
    pass(2)
    write_unseen("office/report", "y")
    pass(4)
    expect sight_of("report", 4m) == (true, true) and sight_of("report", 2m) == (false, true)
    expect sight_of("extract", 4m) == (false, false)
  })
}

test "a chmod doesn't hide a change that had no event" {
  with_folder(() => {
    _ = start_watcher()
    write_file("office/report", "x")
    pass(3)
    write_unseen("office/report", "longer")
    chmod("office/report", 0o664)
    pass(4)
    expect sight_of("report", 4m) == (true, true)
  })
}

type Handling = chmod | touch | reopen
type Handlings = List<Handling> where it.size <= 2

fn handle(path: Path, how: Handling) {
  match how {
    :chmod => chmod(path, 0o664)
    :touch => main_host().run_function(() => {
      now = system.FileTime.of(Clock.now())
      file_details.set_times(path, now, now) catch e { panic("{e}") }
    })
    :reopen => close(open(path))
  }
}

test "a file has changed unseen just if it was written, whatever else is done to it" (
  before: Handlings,
  is_written: Bool,
  after: Handlings,
) {
  with_folder(() => {
    _ = start_watcher("--settle 1s --survey-every 2s")
    write_file("office/report", "x")
    wait(7s)
    for how in before { handle("office/report", how) }
    if is_written { write_unseen("office/report", "longer") }

    for how in after { handle("office/report", how) }
    wait(5s)
    expect updates() == "report 1" and sight_of("report", 5s) == (is_written, is_written)
  })
}

test "a folder is blind while it's ignored or unreadable" {
  with_folder(() => {
    watcher = start_watcher()
    write_file("office/out/report", "x")
    pass(2)
    watcher.signal(:kill)

    is_ignored = each(true, false)
    if not is_ignored { chmod("office/out", 0) }
    _ = start_watcher(if is_ignored { "--ignore out/" } else { "" })
    pass(4)
    expect sight_of("out/report", 3m).0

    chmod("office/out", 0o755)
    pass(5)
    expect sight_of("out/report", 8m).0 and sight_of("out/report", 2m).0 == is_ignored
    expect updates() == "out/report 1"
  })
}

test "an old year blinds this year only until it updates, however it's out of sight" {
  with_folder(() => {
    write_file("office/2019/report", "x")
    hiding = each(Hiding.ignored, Hiding.unreadable, Hiding.held_open)
    if hiding is :unreadable { chmod("office/2019", 0) }
    var viewer: io.File? = if hiding is :held_open { open("office/2019/report") } else { none }
    _ = start_watcher(if hiding is :ignored { "--ignore 2019" } else { "" })
    if hiding is :held_open { write_file("office/2019/report", "y") }
    write_file("office/2018/report", "x")
    pass(4)
    path = if hiding is :held_open { "2019/report" } else { "2019" }
    result = run_command("check")
    expect result.exit_code == 0 and result.stdout.ends_with("Blind to {path}.\n")

    write_file("office/2027/report", "x")
    pass(4)
    expect sight_of(`{date}/report`, 5m).0 and not sight_of(`{date}/report`, 3m).0
    expect not run_command("check").stdout.contains("Blind to")
    if viewer.take() is some(file) { close(file) }
  })
}

test "a link blinds nothing if it's to an old year, or is itself what's updated" {
  with_folder(() => {
    _ = start_watcher()
    write_file("office/2027/report", "x")
    link("../archive/2019", "office/2019")
    link("2027", "office/latest")
    pass(5)
    expect updates() == `latest 1, {date} 1, {date}/report 1`
    expect not run_command("status").stdout.contains("BLIND")
  })
}

test "the time that a folder was ignored stays blind, whichever line is cut short" {
  with_folder(() => {
    write_history("out/report")
    ignoring = start_watcher("--ignore out")
    for _ in 0..3 {
      write_file("office/extract", "x")
      pass(8)
    }

    _ = restart(ignoring)
    lines = (read_file(".upnext/journal.jsonl") else panic("it was written")).lines()
    for index, line in lines {
      if not line.contains("unwatched") { continue }
      damaged = lines[..index] + [line[..30]] + lines[index + 1..]
      write_file(".upnext/journal.jsonl", damaged.join("\n") + "\n")
      expect run_command("explain extract out/report").stdout.contains("0 contradicting, 3 blind")
      expect run_command("status").stdout.count("  out\n") == 1
    }

    expect lines.any(line => line.contains("unwatched"))
  })
}
