// The running watcher prints each warning once, and heeds staff's rulings.
import server/scenarios { run_command, start_command, write_file }
import ../made_up { day }
import ./machine { pass, start_watcher, start_with_warning, updates, with_folder, write_history }
import ./offices { stale_office, unwatched, update }

with scenarios

test "the watcher warns once, when the learned delay has passed" {
  with_folder(() => {
    write_history()
    watcher = start_watcher()
    write_file("office/extract", "x")
    pass(6)
    expect watcher.stdout() == ""
    pass(6)
    expect watcher.stdout().count("OVERDUE") == 1 and run_command("check").exit_code == 1

    write_file("office/report", "x")
    pass(1)
    expect run_command("check").exit_code == 0
  })
}

test "a report that's refreshed and then misses again is announced again" {
  with_folder(() => {
    watcher = start_with_warning()
    write_file("office/out/report", "y")
    write_file("office/extract", "y")
    pass(11)
    expect watcher.stdout().count("OVERDUE") == 2
  })
}

test "a warning from when the clock was ahead doesn't silence a later one" {
  with_folder(() => {
    write_history()
    watcher = start_watcher()
    for jump in [24h, -24h] {
      scenarios.move_clock(jump)
      pass(1)
      write_file("office/extract", "x")
      pass(10)
    }

    expect watcher.stdout().count("OVERDUE") == 2
  })
}

test "a report that follows two nightly jobs isn't announced again a week later" {
  with_folder(() => {
    stale_office([16, 24]).write_journal()
    watcher = start_command("watch office")
    pass(10)
    expect watcher.stdout().count("OVERDUE") == 1
  })
}

type Lead = Int where 16 <= it <= 28
type Leads = List<Lead> where 1 <= it.size <= 4

test "a stale report is announced once, however many jobs it follows" (leads: Leads) {
  with_folder(() => {
    stale_office(leads).write_journal()
    watcher = start_command("watch office")
    pass(11)
    expect watcher.stdout().count("OVERDUE") == 1
  })
}

test "a confirmed chain's report is announced once while its middle step is ignored" {
  with_folder(() => {
    stale_office([30, 60]).plus([unwatched("job0", day(40), day(56, 9h))]).write_journal()
    write_file(".upnext/confirmed.json", `{"pairs":[[["job1","job0"],{}],[["job0","report"],{}]]}`)
    watcher = start_command("watch office --ignore job0")
    pass(4)
    expect watcher.stdout().count("OVERDUE") == 1 and watcher.stdout().count("after job1") == 1
  })
}

test "it doesn't warn after a rejection, or after a restart during the delay" {
  with_folder(() => {
    write_history()
    var watcher = start_watcher()
    write_file("office/extract", "x")
    pass(3)
    if each(true, false) {
      expect run_command("reject extract report").exit_code == 0
    } else {
      watcher.signal(:kill)
      watcher = start_watcher()
    }

    pass(9)
    expect watcher.stdout() == "" and run_command("check").exit_code == 0
  })
}

test "it's announced again if its connection is rejected, and another flags it" {
  with_folder(() => {
    stale_office([30, 40]).write_journal()
    watcher = start_command("watch office")
    pass(2)
    expect run_command("reject job0 report").exit_code == 0
    pass(2)
    expect watcher.stdout().count("after job0") == 1 and watcher.stdout().count("after job1") == 1
  })
}

// Runs a command, and gives the watcher time to heed it.
fn rule(command: Str) {
  expect run_command(command).exit_code == 0
  pass(2)
}

test "a running watcher heeds confirm, unconfirm and reject" {
  with_folder(() => {
    stale_office([30, 40]).write_journal()
    watcher = start_command("watch office")
    pass(2)
    expect watcher.stdout().count("may only share a schedule") == 1

    rule("confirm job1 report --within 30d")
    expect watcher.stdout().count("OVERDUE") == 1
    rule("confirm job1 report")
    rule("confirm job0 report")
    expect watcher.stdout().count("OVERDUE") == 2 and watcher.stdout().count("after job1") == 1

    rule("{each("unconfirm", "reject")} job1 report")
    expect watcher.stdout().count("OVERDUE") == 3 and watcher.stdout().count("after job0") == 2
    expect watcher.stdout().count("confirmed by staff") == 2
  })
}

test "a warning isn't repeated because its own connection is confirmed or unconfirmed" {
  with_folder(() => {
    stale_office([30]).write_journal()
    watcher = start_command("watch office")
    pass(2)
    rule("confirm job0 report")
    rule("confirm job0 report --within 2h")
    rule("unconfirm job0 report")
    expect watcher.stdout().count("OVERDUE") == 1
  })
}

test "a warning that --within has put off is printed again when it's due" {
  with_folder(() => {
    stale_office([30]).write_journal()
    watcher = start_command("watch office")
    pass(2)

    // The first miss was 7 days and 35 minutes before the scene began.
    rule("confirm job0 report --within 7d45m")
    pass(5)
    expect watcher.stdout().count("OVERDUE") == 1
    pass(5)
    expect watcher.stdout().count("OVERDUE") == 2
  })
}

test "a running watcher heeds a rename, and warns under the new name" {
  with_folder(() => {
    write_history()
    watcher = start_watcher()
    write_file("office/extract", "x")
    pass(4)
    write_file("office/summary", "x")
    pass(8)
    expect watcher.stdout().count(": report\n") == 1

    expect run_command("rename report summary").exit_code == 0
    write_file("office/extract", "y")
    pass(4)
    write_file("office/{each("report", "summary")}", "y")
    pass(8)
    expect watcher.stdout().count("OVERDUE") == 1 and run_command("check").exit_code == 0

    write_file("office/extract", "z")
    pass(12)
    expect watcher.stdout().count("OVERDUE") == 2 and watcher.stdout().count(": summary\n") == 1
    expect updates() == "extract 13, old.csv 0, summary 12"
  })
}

test "a warning isn't repeated because its series is renamed, and can still be rejected" {
  with_folder(() => {
    stale_office([30, 40]).plus([update(day(0), "other")]).write_journal()
    watcher = start_command("watch office")
    pass(2)
    rule("confirm job0 report")
    rule("confirm job1 report --within 2h")
    rule("rename {each("report other", "other report", "job0 other", "other job0")}")
    expect watcher.stdout().count("OVERDUE") == 1

    rule("reject job0 report")
    expect watcher.stdout().count("OVERDUE") == 2 and watcher.stdout().count("after job1") == 1
  })
}
