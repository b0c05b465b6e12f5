// The text that the commands print.
import printf
import unicode
import ./cases { Counts }
import ./connection { Connection, Context, Verdict }
import ./flow_map
import ./knowledge { Knowledge }
import ./overdue { Warning }
import ./timeline { Period }

// A file's name may have anything in it, including escapes for the terminal.
pub fn name(text: Str) -> Text { printf.replace_control_chars(text) }

// A line of the map. A confirmed flow has no evidence if the journal no longer shows it.
data Row { names: (Text, Text), evidence: Connection? }

fn rows_of(verdict: Verdict, connections: [Connection], known: Knowledge) -> List<Row> {
  group = connections.filter(found => found.verdict == verdict)
  if verdict is not :confirmed {
    return group.map(found => Row { names: found.pair.names(), evidence: found })
  }

  by_names = Map.of(group, found => (found.pair.names(), found))
  known.confirmed.names().map(names => Row { names, evidence: copy by_names.get(names) })
}

pub fn map(known: Knowledge, with_discounted: Bool) -> Text {
  connections = known.connections()
  var text = ""
  for verdict in Verdict.all {
    group = rows_of(verdict, connections, known)
    if group.is_empty() {
      if verdict is :likely { text += "No likely flows yet.\n" }
    } else if verdict is :confirmed {
      text += "Confirmed flows:\n{connection_table(group)}\n"
    } else if verdict is :likely {
      text += "Likely flows:\n{connection_table(group)}"
    } else if with_discounted {
      text += "\nDiscounted ({verdict.meaning}):\n{connection_table(group)}"
    } else {
      text += "\nDiscounted ({verdict.meaning}): {group.size}, listed by --all\n"
    }
  }

  text
}

fn connection_table(group: [Row]) -> Text {
  var rows: List<List<Text>> = [
    ["SOURCE", "TARGET", "USUALLY", "LATE AFTER", "FOR", "AGAINST", "BLIND", "WAITING"],
  ]
  for row in group {
    rows.push([row.names.0, row.names.1] + numbers(row.evidence))
  }

  unicode.format_table(rows, [:left, :left, :right, :right, :right, :right, :right, :right])
}

fn numbers(evidence: Connection?) -> List<Text> {
  found = evidence else return ["-", "-", "-", "-", "-", "-"]
  [
    duration(found.delay.usual),
    duration(found.late_after()),
    "{found.counts.supporting}",
    "{found.counts.contradicting}",
    "{found.counts.blind}",
    "{found.counts.waiting}",
  ]
}

// The map in Graphviz's language. Confirmed flows are bold, and discounted pairs are dashed.
pub fn dot(known: Knowledge, with_discounted: Bool) -> Text {
  connections = known.connections()
  var text = "digraph flows \{\n  rankdir=LR;\n  node [shape=box];\n"
  for row in rows_of(:confirmed, connections, known) { text += edge(row, "bold") }
  for found in connections {
    row = Row { names: found.pair.names(), evidence: found }
    if found.verdict is :likely {
      text += edge(row, "solid")
    } else if with_discounted and found.verdict is not :confirmed {
      text += edge(row, "dashed")
    }
  }

  text + "}\n"
}

fn edge(row: Row, style: Str) -> Text {
  [usual, _, supporting, contradicting, ..] = numbers(row.evidence) else panic("there are six")
  "  {dot_string(row.names.0)} -> {dot_string(row.names.1)}"
    + " [label=\"{usual}: {supporting} for, {contradicting} against\", style={style}];\n"
}

fn dot_string(text: Str) -> Text { `"` + name(text).replace(`\`, `\\`).replace(`"`, `\"`) + `"` }

expect dot_string(`a"b\`) == `"a\"b\\"`

// Lists every case of one pair, whether or not it's on the map.
pub fn explanation(source: Str, target: Str, known: Knowledge) -> Text {
  names = known.names(source, target)
  title = arrow(names)
  if known.rejected.pairs.has(names) { return "{title}: rejected by staff\n" }

  if known.confirmed.pairs.has(names) {
    flows = flow_map.find_confirmed(known.timelines, known.confirmed, known.context)
    flow = flows.first_where(each => each.pair.names() == names)
    return case_report(flow else return "{title}: confirmed by staff\n", known.context)
  }

  pair = known.pair(source, target)
  found = connection.assess(pair, known.context) else return "{title}: never seen to follow\n"

  // Only the whole map can tell that a connection is indirect.
  mapped = known.connections()
  case_report(mapped.first_where(each => each.pair.names() == names) else found, known.context)
}

fn case_report(found: Connection, context: Context) -> Text {
  var text =
    "{arrow(found.pair.names())}: {found.verdict.meaning}\nCases: {counts(found.counts)}.\n"
  text += "Usually takes {duration(found.delay.usual)}, "
  text += "and is late after {duration(found.late_after())}.\n"
  if found.verdict is :likely | :indirect | :scheduled {
    days = found.off_schedule_days.with_noun("day", "days")
    text += "Moved together, off any schedule, on {days}.\n"
  }

  "{text}\n{case_table(found, context)}"
}

fn case_table(found: Connection, context: Context) -> Text {
  var rows: List<List<Text>> = [["SOURCE UPDATED", "CASE", "FOLLOWED AFTER"]]
  for at in found.pair.cases() {
    outcome = found.pair.judge(at, found.late_after(), context.now)
    var row: List<Text> = [moment(at, context), outcome.name]
    if outcome is :supporting and found.pair.target.first_after(at) is some(next) {
      row.push(duration(next - at))
    }

    rows.push(row)
  }

  unicode.format_table(rows, [])
}

pub fn arrow(names: (Text, Text)) -> Text { "{name(names.0)} -> {name(names.1)}" }

pub fn status(known: Knowledge) -> Text {
  var rows: List<List<Text>> = [["SERIES", "UPDATES", "LAST SEEN", "LAST CHANGED UNSEEN"]]
  for series in known.timelines {
    last = series.updates.last().map(at => moment(at, known.context)) else "never"
    unseen = series.changed_unseen.map(at => moment(at, known.context)) else ""
    rows.push([series.name, "{series.updates.size}", last, unseen])
  }

  "Folder: {name(known.last_start.folder)}\n{watcher_state(known)}\n"
    + unicode.format_table(rows, [:left, :right])
    + blind_table(known)
}

fn blind_table(known: Knowledge) -> Text {
  var blind: List<(Period, Text)> = []
  for gap in known.history.gaps() { blind.push((gap, "everything")) }
  for gap in known.history.damaged { blind.push((gap, "everything (the journal is damaged)")) }
  for span in known.history.unwatched {
    blind.push((Period { from: span.from, to: span.to }, span.path))
  }

  if blind.is_empty() { return "" }

  blind.sort_by(each => each.0.from)
  blind.dedup()  // The journal has spare copies.
  var rows: List<List<Text>> = [["BLIND FROM", "UNTIL", "TO"]]
  for (period, what) in blind {
    until = if period.to > known.context.now { "now" } else { moment(period.to, known.context) }
    rows.push([moment(period.from, known.context), until, what])
  }

  "\n" + unicode.format_table(rows, [])
}

pub fn warning(late: Warning, context: Context) -> Text {
  found = late.connection
  remark = match found.verdict {
    :likely | :indirect => ""
    :confirmed => "; {found.verdict.meaning}"
    else => "; the two {found.verdict.meaning}"
  }

  "OVERDUE since {moment(late.due, context)}: {name(found.pair.target.name)}\n"
    + "  It usually updates {duration(found.delay.usual)} after {name(found.pair.source.name)}, "
    + "which updated at {moment(late.since, context)}.\n"
    + "  Cases: {counts(found.counts)}{remark}.\n"
}

pub fn watcher_state(known: Knowledge) -> Text {
  until =
    known.history.watched_until(known.context.now) else return "Nothing has been watched yet.\n"
  lead = if known.is_current() { "Watched until" } else { "The watcher has been blind since" }
  "{lead} {moment(until, known.context)}.\n"
}

pub fn blinding_paths(known: Knowledge) -> Text {
  until = known.history.watched_until(known.context.now) else return ""
  known.history.blinding_paths(until).map(path => "Blind to {name(path)}.\n").join("")
}

fn counts(of: Counts) -> Text {
  "{of.supporting} supporting, {of.contradicting} contradicting, {of.blind} blind, {of.waiting} waiting"
}

fn moment(at: Moment, context: Context) -> Text { context.local.format("%Y-%m-%d %H:%M:%S", at) }

// The two largest units, as in 2h 5m.
fn duration(length: Duration) -> Text {
  if length < 1s { return "{length.ms()}ms" }
  if length < 1m { return "{length.seconds()}s" }
  if length < 1h { return two_units(length.seconds(), 60, "m", "s") }
  if length < 24h { return two_units(length / 1m, 60, "h", "m") }
  two_units(length / 1h, 24, "d", "h")
}

fn two_units(count: Int, per_large: Int, large: Str, small: Str) -> Text {
  (whole, rest) = (count / per_large, count % per_large)
  if rest == 0 { "{whole}{large}" } else { "{whole}{large} {rest}{small}" }
}

expect [5ms, 59s, 61s, 1h, 49h].map(duration) == ["5ms", "59s", "1m 1s", "1h", "2d 1h"]
