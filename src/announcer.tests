import server/scenarios { main_host, run_command, start_command, write_file }
import ./made_up { day, irregular }
import ./scenarios/machine { pass, with_folder }
import ./scenarios/offices { Office, Run, records_of, stale_office, started, unwatched, update }
import ./state { State }

with scenarios

// The report followed ten extracts, and not the eleventh.
fn late_office() -> Office {
  runs: List<Run> = List.filled_by(11, n => ("extract", if n < 10 { some("report") } else { none }))
  Office.watched(day(0), day(12)).plus(records_of(runs, irregular(11), 4m))
}

fn saved_state() -> State { State { folder: ".upnext" } }

fn worked_out() -> List<Message> {
  main_host().run_function(() => work_out_messages(try load(saved_state()))) else panic("it loads")
}

fn number_standing(messages: [Message]) -> Int? {
  main_host().run_function(() => still_standing(messages, saved_state()))?.size
}

type Meanwhile = nothing | rejected | refreshed | confirmed

test "a warning is dropped if it's overtaken while the map is worked out" {
  with_folder(() => {
    late_office().write_journal()
    messages = worked_out()
    expect messages.map(message => message.target) == ["report"]

    meanwhile = each(Meanwhile.all)
    match meanwhile {
      :nothing => {}
      :rejected => expect run_command("reject extract report").exit_code == 0
      :confirmed => expect run_command("confirm extract report --within 7d").exit_code == 0
      :refreshed => late_office().plus([update(day(11), "report")]).write_journal()
    }

    expect number_standing(messages) == if meanwhile is :nothing { 1 } else { 0 }
  })
}

test "a warning is dropped if either of its series is renamed meanwhile" {
  with_folder(() => {
    late_office().plus([update(day(0), "a"), update(day(0), "b")]).write_journal()
    messages = worked_out()
    expect messages.map(message => message.target) == ["report"]

    names = each("report a", "a report", "extract a", "a extract", "extract report", "a b")
    expect run_command("rename {names}").exit_code == 0
    expect number_standing(messages) == if names == "a b" { 1 } else { 0 }
  })
}

test "a report that follows two nightly jobs isn't announced again a week later" {
  with_folder(() => {
    stale_office([16, 24]).write_journal()
    watcher = start_command("watch office")
    pass(10)
    expect watcher.stdout().count("OVERDUE") == 1
  })
}

type Lead = Int where 16 <= it <= 28
type Leads = List<Lead> where 1 <= it.size <= 4

test "a stale report is announced once, however many jobs it follows" (leads: Leads) {
  with_folder(() => {
    stale_office(leads).write_journal()
    watcher = start_command("watch office")
    pass(11)
    expect watcher.stdout().count("OVERDUE") == 1
  })
}

test "it's announced again if its connection is rejected, and another flags it" {
  with_folder(() => {
    stale_office([30, 40]).write_journal()
    watcher = start_command("watch office")
    pass(2)
    expect run_command("reject job0 report").exit_code == 0
    pass(2)
    expect watcher.stdout().count("after job0") == 1 and watcher.stdout().count("after job1") == 1
  })
}

// Runs a command, and gives the watcher time to heed it.
fn rule(command: Str) {
  expect run_command(command).exit_code == 0
  pass(2)
}

test "a warning is dropped if a confirmation that bears on it changes meanwhile" {
  with_folder(() => {
    stale_office([30, 40]).plus([started(day(0))]).write_journal()
    (before, meanwhile, left) = each(
      ("confirm job0 report", "unconfirm job0 report", 0),
      ("confirm job0 report", "confirm job0 report --within 30d", 0),
      ("confirm job0 report", "confirm job1 report", 1),
      ("confirm job1 job0", "confirm job1 report --within 30d", 0),
    )
    expect run_command(before).exit_code == 0
    messages = worked_out()
    expect messages.map(message => (message.source, message.target)) == [("job0", "report")]

    expect run_command(meanwhile).exit_code == 0
    expect number_standing(messages) == left
  })
}

test "a running watcher heeds confirm, unconfirm and reject" {
  with_folder(() => {
    stale_office([30, 40]).write_journal()
    watcher = start_command("watch office")
    pass(2)
    expect watcher.stdout().count("may only share a schedule") == 1

    rule("confirm job1 report --within 30d")
    expect watcher.stdout().count("OVERDUE") == 1
    rule("confirm job1 report")
    rule("confirm job0 report")
    expect watcher.stdout().count("OVERDUE") == 2 and watcher.stdout().count("after job1") == 1

    rule("{each("unconfirm", "reject")} job1 report")
    expect watcher.stdout().count("OVERDUE") == 3 and watcher.stdout().count("after job0") == 2
    expect watcher.stdout().count("confirmed by staff") == 2
  })
}

test "a warning isn't repeated because its own connection is confirmed or unconfirmed" {
  with_folder(() => {
    stale_office([30]).write_journal()
    watcher = start_command("watch office")
    pass(2)
    rule("confirm job0 report")
    rule("confirm job0 report --within 2h")
    rule("unconfirm job0 report")
    expect watcher.stdout().count("OVERDUE") == 1
  })
}

test "a warning that --within has put off is printed again when it's due" {
  with_folder(() => {
    stale_office([30]).write_journal()
    watcher = start_command("watch office")
    pass(2)

    // The first miss was 7 days and 35 minutes before the scene began.
    rule("confirm job0 report --within 7d45m")
    pass(5)
    expect watcher.stdout().count("OVERDUE") == 1
    pass(5)
    expect watcher.stdout().count("OVERDUE") == 2
  })
}

test "a warning isn't repeated because its series is renamed, and can still be rejected" {
  with_folder(() => {
    stale_office([30, 40]).plus([update(day(0), "other")]).write_journal()
    watcher = start_command("watch office")
    pass(2)
    rule("confirm job0 report")
    rule("confirm job1 report --within 2h")
    rule("rename {each("report other", "other report", "job0 other", "other job0")}")
    expect watcher.stdout().count("OVERDUE") == 1

    rule("reject job0 report")
    expect watcher.stdout().count("OVERDUE") == 2 and watcher.stdout().count("after job1") == 1
  })
}

test "a confirmed chain's report is announced once while its middle step is ignored" {
  with_folder(() => {
    stale_office([30, 60]).plus([unwatched("job0", day(40), day(56, 9h))]).write_journal()
    write_file(".upnext/confirmed.json", `{"pairs":[[["job1","job0"],{}],[["job0","report"],{}]]}`)
    watcher = start_command("watch office --ignore job0")
    pass(4)
    expect watcher.stdout().count("OVERDUE") == 1 and watcher.stdout().count("after job1") == 1
  })
}
