// The text that the commands print.
import printf
import unicode
import ./cases { Counts, Pair }
import ./connection { Connection, Context, Verdict }
import ./knowledge { Knowledge }
import ./overdue { Warning }
import ./timeline { Period }

// A file's name may have anything in it, including escapes for the terminal.
fn name(text: Str) -> Text { printf.replace_control_chars(text) }

pub fn map(connections: [Connection], with_discounted: Bool) -> Text {
  var text = ""
  for verdict in Verdict.all {
    group = connections.filter(found => found.verdict == verdict)
    if group.is_empty() {
      if verdict is :likely { text += "No likely flows yet.\n" }
    } else if verdict is :likely {
      text += "Likely flows:\n{connection_table(group)}"
    } else if with_discounted {
      text += "\nDiscounted ({verdict.meaning}):\n{connection_table(group)}"
    } else {
      text += "\nDiscounted ({verdict.meaning}): {group.size}, listed by --all\n"
    }
  }

  text
}

fn connection_table(connections: [Connection]) -> Text {
  var rows: List<List<Text>> = [
    ["SOURCE", "TARGET", "USUALLY", "LATE AFTER", "FOR", "AGAINST", "BLIND", "WAITING"],
  ]
  for found in connections {
    rows.push([
      found.pair.source.name,
      found.pair.target.name,
      duration(found.delay.usual),
      duration(found.delay.allowed()),
      "{found.counts.supporting}",
      "{found.counts.contradicting}",
      "{found.counts.blind}",
      "{found.counts.waiting}",
    ])
  }

  unicode.format_table(rows, [:left, :left, :right, :right, :right, :right, :right, :right])
}

// The map in Graphviz's language. Discounted pairs are dashed.
pub fn dot(connections: [Connection], with_discounted: Bool) -> Text {
  var text = "digraph flows \{\n  rankdir=LR;\n  node [shape=box];\n"
  for found in connections {
    if found.verdict is not :likely and not with_discounted { continue }
    style = if found.verdict is :likely { "solid" } else { "dashed" }
    evidence = "{found.counts.supporting} for, {found.counts.contradicting} against"
    text += "  {dot_string(found.pair.source.name)} -> {dot_string(found.pair.target.name)}"
    text += " [label=\"{duration(found.delay.usual)}: {evidence}\", style={style}];\n"
  }

  text + "}\n"
}

fn dot_string(text: Str) -> Text { `"` + name(text).replace(`\`, `\\`).replace(`"`, `\"`) + `"` }

expect dot_string(`a"b\`) == `"a\"b\\"`

// Lists every case of one pair, whether or not it's on the map.
pub fn explanation(pair: Pair, known: Knowledge) -> Text {
  title = arrow(pair.names())
  if known.rejected.pairs.has(pair.names()) { return "{title}: rejected by staff\n" }
  found = connection.assess(pair, known.context) else return "{title}: never seen to follow\n"

  // Only the whole map can tell that a connection is indirect.
  mapped = known.connections()
  verdict =
    mapped.first_where(each => each.pair.names() == pair.names())?.verdict else found.verdict
  var text = "{title}: {verdict.meaning}\nCases: {counts(found.counts)}.\n"
  text += "Usually takes {duration(found.delay.usual)}, "
  text += "and is late after {duration(found.delay.allowed())}.\n"
  if verdict is not :too_few | :unreliable {
    days = found.off_schedule_days.with_noun("day", "days")
    text += "Moved together, off any schedule, on {days}.\n"
  }

  "{text}\n{case_table(found, known.context)}"
}

fn case_table(found: Connection, context: Context) -> Text {
  var rows: List<List<Text>> = [["SOURCE UPDATED", "CASE", "FOLLOWED AFTER"]]
  for at in found.pair.cases() {
    outcome = found.pair.judge(at, found.delay.allowed(), context.now)
    var row: List<Text> = [moment(at, context), outcome.name]
    if outcome is :supporting and found.pair.target.first_after(at) is some(next) {
      row.push(duration(next - at))
    }

    rows.push(row)
  }

  unicode.format_table(rows, [])
}

pub fn arrow(names: (Text, Text)) -> Text { "{name(names.0)} -> {name(names.1)}" }

pub fn status(known: Knowledge) -> Text {
  var rows: List<List<Text>> = [["SERIES", "UPDATES", "LAST SEEN", "LAST CHANGED UNSEEN"]]
  for series in known.timelines {
    last = series.updates.last().map(at => moment(at, known.context)) else "never"
    unseen = series.changed_unseen.map(at => moment(at, known.context)) else ""
    rows.push([series.name, "{series.updates.size}", last, unseen])
  }

  "Folder: {name(known.last_start.folder)}\n{watcher_state(known)}\n"
    + unicode.format_table(rows, [:left, :right])
    + blind_table(known)
}

fn blind_table(known: Knowledge) -> Text {
  var blind: List<(Period, Text)> = []
  for gap in known.history.gaps() { blind.push((gap, "everything")) }
  for gap in known.history.damaged { blind.push((gap, "everything (the journal is damaged)")) }
  for span in known.history.unwatched {
    blind.push((Period { from: span.from, to: span.to }, span.path))
  }

  if blind.is_empty() { return "" }

  blind.sort_by(each => each.0.from)
  blind.dedup()  // The journal has spare copies.
  var rows: List<List<Text>> = [["BLIND FROM", "UNTIL", "TO"]]
  for (period, what) in blind {
    until = if period.to > known.context.now { "now" } else { moment(period.to, known.context) }
    rows.push([moment(period.from, known.context), until, what])
  }

  "\n" + unicode.format_table(rows, [])
}

pub fn warning(late: Warning, context: Context) -> Text {
  found = late.connection
  doubt = if found.verdict is :likely { "" } else { "; the two {found.verdict.meaning}" }
  "OVERDUE since {moment(late.due(), context)}: {name(found.pair.target.name)}\n"
    + "  It usually updates {duration(found.delay.usual)} after {name(found.pair.source.name)}, "
    + "which updated at {moment(late.since, context)}.\n"
    + "  Cases: {counts(found.counts)}{doubt}.\n"
}

pub fn watcher_state(known: Knowledge) -> Text {
  until =
    known.history.watched_until(known.context.now) else return "Nothing has been watched yet.\n"
  lead = if known.is_current() { "Watched until" } else { "The watcher has been blind since" }
  "{lead} {moment(until, known.context)}.\n"
}

pub fn blinding_paths(known: Knowledge) -> Text {
  until = known.history.watched_until(known.context.now) else return ""
  known.history.blinding_paths(until).map(path => "Blind to {name(path)}.\n").join("")
}

fn counts(of: Counts) -> Text {
  "{of.supporting} supporting, {of.contradicting} contradicting, {of.blind} blind, {of.waiting} waiting"
}

fn moment(at: Moment, context: Context) -> Text { context.local.format("%Y-%m-%d %H:%M:%S", at) }

// The two largest units, as in 2h 5m.
fn duration(length: Duration) -> Text {
  if length < 1s { return "{length.ms()}ms" }
  if length < 1m { return "{length.seconds()}s" }
  if length < 1h { return two_units(length.seconds(), 60, "m", "s") }
  if length < 24h { return two_units(length / 1m, 60, "h", "m") }
  two_units(length / 1h, 24, "d", "h")
}

fn two_units(count: Int, per_large: Int, large: Str, small: Str) -> Text {
  (whole, rest) = (count / per_large, count % per_large)
  if rest == 0 { "{whole}{large}" } else { "{whole}{large} {rest}{small}" }
}

expect [5ms, 59s, 61s, 1h, 49h].map(duration) == ["5ms", "59s", "1m 1s", "1h", "2d 1h"]
