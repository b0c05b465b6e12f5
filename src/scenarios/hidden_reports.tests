// A report that's refreshed out of sight isn't called overdue.
import io
import server/scenarios { HostProcess, run_command, write_file }
import ./machine {
  Hiding, chmod, close, link, open, pass, remove, rename, restart, start_watcher,
  start_with_warning, with_folder, write_history, write_whole,
}

with scenarios

test "a refreshed report isn't overdue because another program keeps it open" {
  with_folder(() => {
    write_history()
    write_file("office/report", "x")
    viewer = open("office/report")
    watcher = start_watcher()
    write_file("office/extract", "x")
    pass(4)
    write_file("office/report", "y")
    pass(8)
    expect run_command("explain extract report").stdout.contains("0 contradicting, 1 blind")

    close(viewer)
    pass(3)
    expect run_command("explain extract report").stdout.contains("11 supporting, 0 contradicting")
    expect watcher.stdout() == ""
  })
}

test "nor is a report overdue if it's kept open through several refreshes" {
  with_folder(() => {
    write_history()
    write_file("office/report", "x")
    viewer = open("office/report")
    watcher = start_watcher()
    for _ in 0..2 {
      write_file("office/extract", "x")
      pass(4)
      write_file("office/report", "y")
      pass(8)
    }

    close(viewer)
    pass(3)
    expect watcher.stdout() == ""
    expect run_command("explain extract report").stdout.contains(" 0 contradicting")
  })
}

test "a report isn't overdue because its folder is now a link to another disk" {
  with_folder(() => {
    write_history("out/report")
    write_file("big/report", "x")
    link("../big", "office/out")
    watcher = start_watcher()
    write_file("office/extract", "x")
    pass(4)
    write_file("big/report", "y")
    pass(8)
    expect watcher.stdout() == ""
    expect run_command("explain extract out/report").stdout.contains("0 contradicting, 1 blind")
  })
}

test "a report that's refreshed on time is never a miss, wherever its folders have gone" {
  with_folder(() => {
    write_history("out/pdf/report")
    write_file("office/out/pdf/report", "x")
    var watcher = start_watcher()
    pass(2)

    is_stopped = each(true, false)
    if is_stopped { watcher.signal(:kill) }
    folder: Path = if each(true, false) { "office/out" } else { "office/out/pdf" }
    new_home: Path = match each(0..3) {
      0 => "/here/big"
      1 => "/here/office/moved"
      else => "/here/office/.hidden"
    }

    rename(folder, new_home)
    link(new_home, folder)
    if is_stopped { watcher = start_watcher() }
    pass(2)

    write_file("office/extract", "x")
    pass(4)
    write_whole("office/out/pdf/report")
    pass(8)
    expect watcher.stdout() == ""
    expect run_command("explain extract out/pdf/report").stdout.contains(" 0 contradicting")
  })
}

test "a report that was refreshed while it was ignored isn't overdue once it's watched again" {
  with_folder(() => {
    ignoring = restart(start_with_warning(), "--ignore out")
    write_file("office/out/report", "y")
    pass(5)
    _ = restart(ignoring)
    pass(2)
    expect run_command("check").exit_code == 0
  })
}

// Keeps out/report out of sight for five minutes or more, and then starts a watcher that can see
// it.
fn hide_for_a_time(
  take first: HostProcess,
  hiding: Hiding,
  is_refreshed: Bool,
  restarts: Int,
) -> HostProcess {
  var watcher = first, viewer: io.File? = none
  options = if hiding is :ignored { "--ignore out" } else { "" }
  watcher.signal(:kill)
  match hiding {
    :stopped | :ignored => {}
    :unreadable => chmod("office/out", 0o300)
    :linked => {
      rename("office/out", "big")
      link("../big", "office/out")
    }
    :held_open => viewer = open("office/out/report")
  }

  if hiding is not :stopped { watcher = start_watcher(options) }
  if is_refreshed { write_whole("office/out/report") }

  pass(5)
  for _ in 0..restarts {
    watcher = restart(watcher, options)
    pass(3)
  }

  watcher.signal(:kill)
  if viewer.take() is some(file) { close(file) }
  if hiding is :unreadable { chmod("office/out", 0o755) }
  if hiding is :linked {
    remove("office/out")
    rename("big", "office/out")
  }

  start_watcher()
}

test "once a report is back in sight, it's overdue just if it wasn't refreshed meanwhile" {
  with_folder(() => {
    is_refreshed = each(true, false)
    _ = hide_for_a_time(start_with_warning(), each(Hiding.all), is_refreshed, each(0..=2))
    pass(2)
    expect run_command("check").exit_code == if is_refreshed { 0 } else { 1 }
  })
}

test "a confirmed flow's wait goes on after a blind period, unless the report was refreshed" {
  with_folder(() => {
    first = start_with_warning()
    expect run_command("confirm extract out/report --within 20m").exit_code == 0

    // Up to ten minutes of the wait have been watched.
    (hiding, is_refreshed) = (each(Hiding.all), each(true, false))
    watcher = hide_for_a_time(first, hiding, is_refreshed, each(0..=1))

    // A file that's only opened stays in view, so five more minutes have been watched.
    pass(if hiding is :held_open and not is_refreshed { 2 } else { 7 })
    expect watcher.stdout() == "" and run_command("check").exit_code == 0
    pass(9)
    expect watcher.stdout().count("confirmed by staff") == if is_refreshed { 0 } else { 1 }
    expect run_command("check").exit_code == if is_refreshed { 0 } else { 1 }
  })
}
