import ./made_up { daily, day, later, watched }
import ./timeline { Period }

fn learned(sources: [Moment], targets: [Moment], gaps: [Period] = []) -> Delay? {
  source = watched("extract", sources, gaps)
  target = watched("report", targets, gaps)
  Delay.learn(Pair { source, target }, 30s)
}

expect learned(daily(5, 2h), daily(5, 2h + 10m))?.allowed() == 15m
expect learned(daily(5, 2h), daily(5, 2h + 2s))?.allowed() == 32s
expect learned(daily(5, 2h), []) is none

test "one very late follow-up doesn't stretch the delay" {
  reports = daily(4, 2h + 10m) + [day(4, 20h)]
  expect learned(daily(5, 2h), reports)?.allowed() == 15m
}

test "a missed day isn't taken for a long delay" {
  expect learned(daily(9, 2h), [day(0, 3h), day(8, 3h)])?.slow == 1h
}

test "no delay is learned across a blind period" {
  gap = Period { from: day(0, 3h), to: day(0, 4h) }
  expect learned([day(0, 2h)], [day(0, 5h)], [gap]) is none
}

test "the percentiles of eleven delays" {
  reports = List.filled_by(11, n => day(n, 2h + 10m * (n * 7 % 11 + 1)))
  expect learned(daily(11, 2h), reports)
    == Delay { quick: 20m, usual: 60m, slow: 100m, margin: 30s }
}
