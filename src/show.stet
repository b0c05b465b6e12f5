// The text that the commands print.
import printf
import unicode
import ./connection { Connection, Verdict }

// A file's name may have anything in it, including escapes for the terminal.
pub fn name(text: Str) -> Text { printf.replace_control_chars(text) }

pub fn map(connections: [Connection], with_discounted: Bool) -> Text {
  var text = ""
  for verdict in Verdict.all {
    group = connections.filter(found => found.verdict == verdict)
    if group.is_empty() {
      if verdict is :likely { text += "No likely flows yet.\n" }
    } else if verdict is :likely {
      text += "Likely flows:\n{connection_table(group)}"
    } else if with_discounted {
      text += "\nDiscounted ({verdict.meaning}):\n{connection_table(group)}"
    } else {
      text += "\nDiscounted ({verdict.meaning}): {group.size}, listed by --all\n"
    }
  }

  text
}

fn connection_table(connections: [Connection]) -> Text {
  var rows: List<List<Text>> = [
    ["SOURCE", "TARGET", "USUALLY", "LATE AFTER", "FOR", "AGAINST", "BLIND", "WAITING"],
  ]
  for found in connections {
    rows.push([
      found.pair.source.name,
      found.pair.target.name,
      duration(found.delay.usual),
      duration(found.delay.allowed()),
      "{found.counts.supporting}",
      "{found.counts.contradicting}",
      "{found.counts.blind}",
      "{found.counts.waiting}",
    ])
  }

  unicode.format_table(rows, [:left, :left, :right, :right, :right, :right, :right, :right])
}

// The two largest units, as in 2h 5m.
fn duration(length: Duration) -> Text {
  if length < 1s { return "{length.ms()}ms" }
  if length < 1m { return "{length.seconds()}s" }
  if length < 1h { return two_units(length.seconds(), 60, "m", "s") }
  if length < 24h { return two_units(length / 1m, 60, "h", "m") }
  two_units(length / 1h, 24, "d", "h")
}

fn two_units(count: Int, per_large: Int, large: Str, small: Str) -> Text {
  (whole, rest) = (count / per_large, count % per_large)
  if rest == 0 { "{whole}{large}" } else { "{whole}{large} {rest}{small}" }
}

expect [5ms, 59s, 61s, 1h, 49h].map(duration) == ["5ms", "59s", "1m 1s", "1h", "2d 1h"]
