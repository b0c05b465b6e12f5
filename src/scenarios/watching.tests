// Starting and stopping the watcher, and what it leaves alone.
import io
import server/scenarios { main_host, run_command, wait, write_file }
import ./machine { pass, start_watcher, updates, with_folder }

with scenarios

test "the watcher doesn't watch its own records" {
  with_folder(() => {
    _ = start_watcher("--state office/state")
    write_file("office/report", "x")
    pass(3)
    expect updates("--state office/state") == "report 1"
  })
}

fn office_listing() -> List<(Text, io.Stat)> {
  main_host().run_function(() => {
    entries = io.walk("office", _ => true) catch e { panic("{e}") }
    entries.map(entry => (entry.name, entry.stat))
  })
}

test "the watcher leaves its folder as it found it" {
  with_folder(() => {
    watcher = start_watcher()
    write_file("office/out/report", "x")
    before = office_listing()
    pass(3)
    watcher.signal(:term)
    expect watcher.wait_for_exit(1s) == 0
    expect run_command("watch office --state office").stderr.contains("can't be the watched folder")
    expect office_listing() == before
    expect before.map(entry => entry.0).sorted() == ["old.csv", "out", "out/report"]
  })
}

test "a signal stops the watcher, which saves what it has heard" {
  with_folder(() => {
    watcher = start_watcher()
    write_file("office/report", "x")
    wait(1s)
    watcher.signal(:term)
    expect watcher.wait_for_exit(1s) == 0 and updates() == "report 1"
  })
}

test "a state folder has one watcher, and one tree" {
  with_folder(() => {
    watcher = start_watcher()
    expect run_command("watch office").stderr.contains("another watcher is using")
    watcher.signal(:kill)
    write_file("other/a", "x")
    expect run_command("watch other").stderr.contains("choose another --state")
  })
}

test "a watcher that can't save an update stops, and doesn't vouch for that time" {
  with_folder(() => {
    watcher = start_watcher()
    pass(2)
    write_file("office/report", "x")
    scenarios.set_disk_fault(:full)
    expect watcher.wait_for_exit(1m) == 2
    expect run_command("status").stdout.contains("Watched until 2027-03-01 09:01:3")
  })
}

test "the watcher goes on recording while the renames are damaged" {
  with_folder(() => {
    write_file(".upnext/renamed.json", "")
    watcher = start_watcher()
    write_file("office/report", "x")
    pass(3)
    expect watcher.stderr().contains("renamed.json is damaged")

    write_file(".upnext/renamed.json", `{"current_names":{"report":"summary"}}`)
    expect updates() == "summary 1"
  })
}
