import server/scenarios { main_host, run_command, start_command, wait, write_file }
import ./history { Record, Started, Updated, Watched }
import ./made_up { daily, day, irregular }
import ./main

// The report followed ten extracts, and not the eleventh.
fn records() -> List<Record> {
  var made: List<Record> = [
    :started(Started { at: day(0), folder: "/office", settle: 30s, survey_every: 1m }),
    :watched(Watched { from: day(0), to: day(12) }),
  ]
  for index, at in irregular(11) {
    made.push(:updated(Updated { at, file: "extract" }))
    if index < 10 { made.push(:updated(Updated { at: at + 4m, file: "report" })) }
  }

  made
}

type Meanwhile = nothing | rejected | refreshed | confirmed

test "a warning is dropped if it's overtaken while the map is worked out" with scenarios {
  scenarios.run(main.main, autostart: false, () => {
    state = State { folder: ".upnext" }
    write_file(".upnext/journal.jsonl", history.lines_of(records()))
    messages =
      main_host().run_function(() => work_out_messages(try load(state))) else panic("it loads")
    expect messages.map(message => message.target) == ["report"]

    meanwhile = each(Meanwhile.all)
    refresh = Record.updated(Updated { at: day(11), file: "report" })
    match meanwhile {
      :nothing => {}
      :rejected => expect run_command("reject extract report").exit_code == 0
      :confirmed => expect run_command("confirm extract report --within 7d").exit_code == 0
      :refreshed => write_file(".upnext/journal.jsonl", history.lines_of(records() + [refresh]))
    }

    standing = main_host().run_function(() => still_standing(messages, state))
    expect standing?.size == if meanwhile is :nothing { 1 } else { 0 }
  })
}

test "a warning is dropped if either of its series is renamed meanwhile" with scenarios {
  scenarios.run(main.main, autostart: false, () => {
    state = State { folder: ".upnext" }
    others = ["a", "b"].map(file => Record.updated(Updated { at: day(0), file }))
    write_file(".upnext/journal.jsonl", history.lines_of(records() + others))
    messages =
      main_host().run_function(() => work_out_messages(try load(state))) else panic("it loads")
    expect messages.map(message => message.target) == ["report"]

    names = each("report a", "a report", "extract a", "a extract", "extract report", "a b")
    expect run_command("rename {names}").exit_code == 0
    standing = main_host().run_function(() => still_standing(messages, state))
    expect standing?.size == if names == "a b" { 1 } else { 0 }
  })
}

// A scene starts on day 56 at 09:00. The report last came at 08:55 on day 48, and each job still
// runs the given number of minutes before that. So its week of warnings is about to end.
fn with_stale_report(leads: [Int], scene: fn()) {
  due = 8h + 55m
  var made: List<Record> = [:watched(Watched { from: day(0), to: day(56, 9h) })]
  for at in daily(49, due) { made.push(:updated(Updated { at, file: "report" })) }
  for job, lead in leads {
    for at in daily(57, due - 1m * lead) { made.push(:updated(Updated { at, file: "job{job}" })) }
  }

  scenarios.run(main.main, autostart: false, files: [("office/old.csv", "x")], () => {
    write_file(".upnext/journal.jsonl", history.lines_of(made))
    scene()
  })
}

// A single long wait would make the clock jump.
fn pass(minutes: Int) {
  for _ in 0..minutes { wait(1m) }
}

test "a report that follows two nightly jobs isn't announced again a week later" with scenarios {
  with_stale_report([16, 24], () => {
    watcher = start_command("watch office")
    pass(10)
    expect watcher.stdout().count("OVERDUE") == 1
  })
}

type Lead = Int where 16 <= it <= 28
type Leads = List<Lead> where 1 <= it.size <= 4

test "a stale report is announced once, however many jobs it follows" (leads: Leads)
    with scenarios {
  with_stale_report(leads, () => {
    watcher = start_command("watch office")
    pass(11)
    expect watcher.stdout().count("OVERDUE") == 1
  })
}

test "it's announced again if its connection is rejected, and another flags it" with scenarios {
  with_stale_report([30, 40], () => {
    watcher = start_command("watch office")
    pass(2)
    expect run_command("reject job0 report").exit_code == 0
    pass(2)
    expect watcher.stdout().count("after job0") == 1 and watcher.stdout().count("after job1") == 1
  })
}

// Runs a command, and gives the watcher time to heed it.
fn rule(command: Str) {
  expect run_command(command).exit_code == 0
  pass(2)
}

test "a warning is dropped if a confirmation that bears on it changes meanwhile" with scenarios {
  with_stale_report([30, 40], () => {
    state = State { folder: ".upnext" }
    start = Record.started(Started { at: day(0), folder: "/office", settle: 30s, survey_every: 1m })
    main_host().run_function(() => state.append([start]) catch e { panic("{e}") })
    (before, meanwhile, left) = each(
      ("confirm job0 report", "unconfirm job0 report", 0),
      ("confirm job0 report", "confirm job0 report --within 30d", 0),
      ("confirm job0 report", "confirm job1 report", 1),
      ("confirm job1 job0", "confirm job1 report --within 30d", 0),
    )
    expect run_command(before).exit_code == 0
    messages =
      main_host().run_function(() => work_out_messages(try load(state))) else panic("it loads")
    expect messages.map(message => (message.source, message.target)) == [("job0", "report")]

    expect run_command(meanwhile).exit_code == 0
    expect main_host().run_function(() => still_standing(messages, state))?.size == left
  })
}

test "a running watcher heeds confirm, unconfirm and reject" with scenarios {
  with_stale_report([30, 40], () => {
    watcher = start_command("watch office")
    pass(2)
    expect watcher.stdout().count("may only share a schedule") == 1

    rule("confirm job1 report --within 30d")
    expect watcher.stdout().count("OVERDUE") == 1
    rule("confirm job1 report")
    rule("confirm job0 report")
    expect watcher.stdout().count("OVERDUE") == 2 and watcher.stdout().count("after job1") == 1

    rule("{each("unconfirm", "reject")} job1 report")
    expect watcher.stdout().count("OVERDUE") == 3 and watcher.stdout().count("after job0") == 2
    expect watcher.stdout().count("confirmed by staff") == 2
  })
}

test "a warning isn't repeated because its own connection is confirmed or unconfirmed"
    with scenarios {
  with_stale_report([30], () => {
    watcher = start_command("watch office")
    pass(2)
    rule("confirm job0 report")
    rule("confirm job0 report --within 2h")
    rule("unconfirm job0 report")
    expect watcher.stdout().count("OVERDUE") == 1
  })
}

test "a warning that --within has put off is printed again when it's due" with scenarios {
  with_stale_report([30], () => {
    watcher = start_command("watch office")
    pass(2)

    // The first miss was 7 days and 35 minutes before the scene began.
    rule("confirm job0 report --within 7d45m")
    pass(5)
    expect watcher.stdout().count("OVERDUE") == 1
    pass(5)
    expect watcher.stdout().count("OVERDUE") == 2
  })
}

test "a warning isn't repeated because its series is renamed, and can still be rejected"
    with scenarios {
  with_stale_report([30, 40], () => {
    journal = scenarios.read_file(".upnext/journal.jsonl") else panic("it was just written")
    other = history.lines_of([:updated(Updated { at: day(0), file: "other" })])
    write_file(".upnext/journal.jsonl", other + journal)
    watcher = start_command("watch office")
    pass(2)
    rule("confirm job0 report")
    rule("confirm job1 report --within 2h")
    rule("rename {each("report other", "other report", "job0 other", "other job0")}")
    expect watcher.stdout().count("OVERDUE") == 1

    rule("reject job0 report")
    expect watcher.stdout().count("OVERDUE") == 2 and watcher.stdout().count("after job1") == 1
  })
}

test "a confirmed chain's report is announced once while its middle step is ignored"
    with scenarios {
  with_stale_report([30, 60], () => {
    journal = scenarios.read_file(".upnext/journal.jsonl") else panic("it was just written")
    hidden = Record.unwatched(history.Unwatched { path: "job0", from: day(40), to: day(56, 9h) })
    write_file(".upnext/journal.jsonl", journal + history.lines_of([hidden]))
    write_file(".upnext/confirmed.json", `{"pairs":[[["job1","job0"],{}],[["job0","report"],{}]]}`)
    watcher = start_command("watch office --ignore job0")
    pass(4)
    expect watcher.stdout().count("OVERDUE") == 1 and watcher.stdout().count("after job1") == 1
  })
}
