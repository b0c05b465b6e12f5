// These look inside the announcer. scenarios/announcing.tests has what it prints.
import server/scenarios { main_host, run_command }
import ./made_up { day, irregular }
import ./scenarios/machine { with_folder }
import ./scenarios/offices { Office, Run, records_of, stale_office, started, update }
import ./state { State }

with scenarios

// The report followed ten extracts, and not the eleventh.
fn late_office() -> Office {
  runs: List<Run> = List.filled_by(11, n => ("extract", if n < 10 { some("report") } else { none }))
  Office.watched(day(0), day(12)).plus(records_of(runs, irregular(11), 4m))
}

fn saved_state() -> State { State { folder: ".upnext" } }

fn worked_out() -> List<Message> {
  main_host().run_function(() => work_out_messages(try load(saved_state()))) else panic("it loads")
}

fn number_standing(messages: [Message]) -> Int? {
  main_host().run_function(() => still_standing(messages, saved_state()))?.size
}

type Meanwhile = nothing | rejected | refreshed | confirmed

test "a warning is dropped if it's overtaken while the map is worked out" {
  with_folder(() => {
    late_office().write_journal()
    messages = worked_out()
    expect messages.map(message => message.target) == ["report"]

    meanwhile = each(Meanwhile.all)
    match meanwhile {
      :nothing => {}
      :rejected => expect run_command("reject extract report").exit_code == 0
      :confirmed => expect run_command("confirm extract report --within 7d").exit_code == 0
      :refreshed => late_office().plus([update(day(11), "report")]).write_journal()
    }

    expect number_standing(messages) == if meanwhile is :nothing { 1 } else { 0 }
  })
}

test "a warning is dropped if either of its series is renamed meanwhile" {
  with_folder(() => {
    late_office().plus([update(day(0), "a"), update(day(0), "b")]).write_journal()
    messages = worked_out()
    expect messages.map(message => message.target) == ["report"]

    names = each("report a", "a report", "extract a", "a extract", "extract report", "a b")
    expect run_command("rename {names}").exit_code == 0
    expect number_standing(messages) == if names == "a b" { 1 } else { 0 }
  })
}

test "a warning is dropped if a confirmation that bears on it changes meanwhile" {
  with_folder(() => {
    stale_office([30, 40]).plus([started(day(0))]).write_journal()
    (before, meanwhile, left) = each(
      ("confirm job0 report", "unconfirm job0 report", 0),
      ("confirm job0 report", "confirm job0 report --within 30d", 0),
      ("confirm job0 report", "confirm job1 report", 1),
      ("confirm job1 job0", "confirm job1 report --within 30d", 0),
    )
    expect run_command(before).exit_code == 0
    messages = worked_out()
    expect messages.map(message => (message.source, message.target)) == [("job0", "report")]

    expect run_command(meanwhile).exit_code == 0
    expect number_standing(messages) == left
  })
}
