test "saved rejections read back, whatever their names" (pairs: List<(Text, Text)>) {
  var saved: List<u8>? = none
  for pair in pairs { saved = with_rejection(saved, pair) }
  expect decode_rejections(saved).pairs == Set.of(pairs)
}

fn no_history() -> History { History.new(Renames.new()) }

type Name = Int where 0 <= it <= 2

test "saved confirmations read back, with the last word on each pair" (
  prefix: Text,
  changes: List<(Name, Name, Confirmation?)>,
) {
  var saved: List<u8>? = none, expected = Map<(Text, Text), Confirmation>()
  for (source, target, wanted) in changes {
    pair = ("{prefix} source {source}", "{prefix} target {target}")
    if wanted is some(confirmation) {
      expected[pair] = confirmation
    } else if expected.swap_remove(pair) is none {
      expect with_confirmation(saved, pair, none, no_history()) fails _
      continue
    }

    saved = with_confirmation(saved, pair, wanted, no_history())
  }

  expect decode_confirmations(saved).pairs == expected
}

type Series = Int where 0 <= it <= 4

test "saved renames read back, and each series takes all its names along" (
  prefix: Text,
  changes: List<(Series, Series)>,
) {
  names = List.filled_by(5, n => "{prefix} {n}")
  var saved: List<u8>? = none, expected = copy names
  for (from, to) in changes {
    saved = with_rename(saved, names[from], names[to], no_history())
    expected = expected.map(name => if name == expected[from] { expected[to] } else { name })
  }

  renames = decode_renames(saved)
  expect names.map(name => renames.current(name)) == expected
}
