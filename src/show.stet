// The text that the commands print.
import printf
import unicode
import ./cases { Counts }
import ./connection { Connection, Context, Verdict }
import ./knowledge { Knowledge }
import ./overdue { Warning }

// A file's name may have anything in it, including escapes for the terminal.
pub fn name(text: Str) -> Text { printf.replace_control_chars(text) }

pub fn map(connections: [Connection], with_discounted: Bool) -> Text {
  var text = ""
  for verdict in Verdict.all {
    group = connections.filter(found => found.verdict == verdict)
    if group.is_empty() {
      if verdict is :likely { text += "No likely flows yet.\n" }
    } else if verdict is :likely {
      text += "Likely flows:\n{connection_table(group)}"
    } else if with_discounted {
      text += "\nDiscounted ({verdict.meaning}):\n{connection_table(group)}"
    } else {
      text += "\nDiscounted ({verdict.meaning}): {group.size}, listed by --all\n"
    }
  }

  text
}

fn connection_table(connections: [Connection]) -> Text {
  var rows: List<List<Text>> = [
    ["SOURCE", "TARGET", "USUALLY", "LATE AFTER", "FOR", "AGAINST", "BLIND", "WAITING"],
  ]
  for found in connections {
    rows.push([
      found.pair.source.name,
      found.pair.target.name,
      duration(found.delay.usual),
      duration(found.delay.allowed()),
      "{found.counts.supporting}",
      "{found.counts.contradicting}",
      "{found.counts.blind}",
      "{found.counts.waiting}",
    ])
  }

  unicode.format_table(rows, [:left, :left, :right, :right, :right, :right, :right, :right])
}

pub fn warning(late: Warning, context: Context) -> Text {
  found = late.connection
  doubt = if found.verdict is :likely { "" } else { "; the two {found.verdict.meaning}" }
  "OVERDUE since {moment(late.due(), context)}: {name(found.pair.target.name)}\n"
    + "  It usually updates {duration(found.delay.usual)} after {name(found.pair.source.name)}, "
    + "which updated at {moment(late.since, context)}.\n"
    + "  Cases: {counts(found.counts)}{doubt}.\n"
}

pub fn watcher_state(known: Knowledge) -> Text {
  until =
    known.history.watched_until(known.context.now) else return "Nothing has been watched yet.\n"
  lead = if known.is_current() { "Watched until" } else { "The watcher has been blind since" }
  "{lead} {moment(until, known.context)}.\n"
}

fn counts(of: Counts) -> Text {
  "{of.supporting} supporting, {of.contradicting} contradicting, {of.blind} blind, {of.waiting} waiting"
}

fn moment(at: Moment, context: Context) -> Text { context.local.format("%Y-%m-%d %H:%M:%S", at) }

// The two largest units, as in 2h 5m.
fn duration(length: Duration) -> Text {
  if length < 1s { return "{length.ms()}ms" }
  if length < 1m { return "{length.seconds()}s" }
  if length < 1h { return two_units(length.seconds(), 60, "m", "s") }
  if length < 24h { return two_units(length / 1m, 60, "h", "m") }
  two_units(length / 1h, 24, "d", "h")
}

fn two_units(count: Int, per_large: Int, large: Str, small: Str) -> Text {
  (whole, rest) = (count / per_large, count % per_large)
  if rest == 0 { "{whole}{large}" } else { "{whole}{large} {rest}{small}" }
}

expect [5ms, 59s, 61s, 1h, 49h].map(duration) == ["5ms", "59s", "1m 1s", "1h", "2d 1h"]
