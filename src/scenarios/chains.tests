// Which step of a broken chain gets the warning.
import server/scenarios { CommandResult, run_command, write_file }
import ../history { Record }
import ./offices {
  Office, march, march_times, output, overdue, refusal, unwatched, update, with_office,
}

with scenarios

// The report followed ten of twelve extracts, by way of a step that was seen on the first days.
fn chain_office(days_seen: Int) -> Office {
  var records = List<Record>()
  for n in 0..12 {
    records.push(update(march_times[n], "enroll.csv"))
    if n < days_seen { records.push(update(march_times[n] + 5m, "work/clean.csv")) }
    if n < 10 { records.push(update(march_times[n] + 10m, "census.pdf")) }
  }

  Office.watched(march(2), march(14)).plus(records)
}

test "with every step in view, only the first missing one is flagged" {
  with_office(chain_office(10), () => {
    result = run_command("check")
    expect result.exit_code == 1 and result.stdout.trim_end() == """
      OVERDUE since 2026-03-12 15:33:30: work/clean.csv
        It usually updates 5m after enroll.csv, which updated at 2026-03-12 15:26:00.
        Cases: 10 supporting, 2 contradicting, 0 blind, 0 waiting.
      The watcher has been blind since 2026-03-14 00:00:00.
      """
  })
}

test "a stale report is flagged while its chain's middle step is ignored" {
  hidden = unwatched("work", march(10), march(14))
  with_office(chain_office(8).plus([hidden]), () => {
    result = run_command("check")
    expect result.exit_code == 1 and result.stdout.trim_end() == """
      OVERDUE since 2026-03-12 15:41:00: census.pdf
        It usually updates 10m after enroll.csv, which updated at 2026-03-12 15:26:00.
        Cases: 10 supporting, 2 contradicting, 0 blind, 0 waiting.
      The watcher has been blind since 2026-03-14 00:00:00.
      Blind to work.
      """
    expect output("explain enroll.csv census.pdf").lines()[0].ends_with("explained by another flow")

    _ = output("reject enroll.csv census.pdf")
    expect overdue() == []
  })
}

test "a chain's confirmed step is drawn in bold, and its ends can't be joined" {
  with_office(chain_office(10), () => {
    write_file(".upnext/confirmed.json", `{"pairs":[[["enroll.csv","work/clean.csv"],{}]]}`)
    expect output("map --dot") == """
      digraph flows \{
        rankdir=LR;
        node [shape=box];
        "enroll.csv" -> "work/clean.csv" [label="5m: 10 for, 2 against", style=bold];
        "work/clean.csv" -> "census.pdf" [label="5m: 10 for, 0 against", style=solid];
      }
      """
    expect refusal("rename work/clean.csv enroll.csv").contains("unconfirm")
  })
}

test "one report doesn't warn of another while their extract is blind, until that's confirmed" {
  // The extract was ignored from the ninth day, and the slow report missed the last two.
  var records: List<Record> = [unwatched("in", march(10), march(14))]
  for n, at in march_times[..12] {
    if n < 8 { records.push(update(at, "in/enroll.csv")) }
    records.push(update(at + if n % 2 == 1 { 12m } else { 10m }, "quick.pdf"))
    if n < 10 { records.push(update(at + 30m, "slow.pdf")) }
  }

  with_office(Office.watched(march(2), march(14)).plus(records), () => {
    expect run_command("check") == CommandResult {
      exit_code: 3,
      stdout: """
        Nothing is known to be overdue.
        The watcher has been blind since 2026-03-14 00:00:00.
        Blind to in.

        """,
    }

    _ = output("confirm quick.pdf slow.pdf")
    expect overdue() == ["2026-03-12 16:06:00: slow.pdf"]
  })
}
