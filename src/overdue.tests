import time
import ./confirmations { Confirmation }
import ./flow_map
import ./made_up { as_of, daily, day, irregular, later, watched }
import ./rejections { Rejections }
import ./timeline { Period, Timeline }

fn due_times(timelines: [Timeline], now: Moment) -> List<Moment> {
  connections = flow_map.build(timelines, Rejections.new(), as_of(now))
  find(connections, Confirmations.new(), as_of(now)).map(warning => warning.due)
}

// The report followed ten extracts by 10 minutes, and then there was one more.
fn extract() -> Timeline { watched("extract", irregular(10) + [day(10, 12h)]) }
fn reports() -> List<Moment> { later(irregular(10), 10m) }

test "a warning waits until the learned delay has passed, and then stays" {
  timelines = [extract(), watched("report", reports())]
  due = day(10, 12h + 15m)
  expect due_times(timelines, due) == []
  expect due_times(timelines, due + 1us) == [due]
  expect due_times(timelines, day(500)) == [due]
}

test "a late refresh ends the warning, even if the watcher didn't see it happen" {
  expect due_times([extract(), watched("report", reports() + [day(11)])], day(12)) == []
  expect due_times([extract(), Timeline.new("report", reports(), [], day(11))], day(12)) == []
}

test "there's no warning if the watcher was blind for any of the delay" {
  at = day(10, 12h + each(0m, 7m, 15m))
  report = watched("report", reports(), [Period { from: at, to: at }])
  expect due_times([extract(), report], day(12)) == []
}

test "a nightly job that misses its turn is flagged once, and not for ever" {
  timelines = [
    watched("backup", daily(200, 1h)),
    watched("extract", daily(200, 2h)),
    watched("report", daily(10, 2h + 10m)),
  ]
  expect due_times(timelines, day(10, 12h)) == [day(10, 2h + 15m)]
  expect due_times(timelines, day(18)) == []
}

test "an extra run of one nightly job doesn't make another overdue" {
  timelines = [watched("backup", daily(30, 1h) + [day(29, 15h)]), watched("report", daily(30, 2h))]
  expect due_times(timelines, day(29, 23h)) == []
}

test "a job that rests on Sundays isn't overdue then" {
  reports = daily(28, 2h).filter(at => time.date(at).weekday() != 7)
  expect due_times([watched("backup", daily(28, 1h)), watched("report", reports)], day(27, 9h))
    == []
}

test "each overdue target has one warning, for its earliest miss, longest overdue first" {
  grades = later(daily(10, 1h), 0s, 5h, 2)
  timelines = [
    extract(),
    watched("grades", grades + [day(10, 3h)]),
    watched("report", reports()),
    watched("summary", later(irregular(10) + grades, 10m)),
  ]
  expect due_times(timelines, day(10, 13h)) == [day(10, 3h + 15m), day(10, 12h + 15m)]
}

type Outage = Int where 1 <= it <= 100

test "however long an outage was, the next miss brings a warning" (days: Outage) {
  // A pair that only shares a schedule has to hold 95% of the time.
  extracts = if each(true, false) { irregular(days + 20) } else { daily(days + 20, 2h) }
  followed = extracts[..15] + extracts[15 + days..19 + days]
  timelines = [watched("extract", extracts), watched("report", later(followed, 10m))]
  missed = extracts[19 + days]
  expect due_times(timelines, missed + 1h) == [missed + 15m]
}

// The source and the target of each warning.
fn warned(
  timelines: [Timeline],
  now: Moment,
  confirmed: [(Text, Text)] = [],
) -> List<(Text, Text)> {
  ruled = Confirmations { pairs: Map.of(confirmed, pair => (pair, Confirmation { within: none })) }
  learned = flow_map.build(timelines, Rejections.new(), as_of(now))
  map = flow_map.find_confirmed(timelines, ruled, as_of(now))
    + learned.filter(found => not ruled.pairs.has(found.pair.names()))
  find(map, ruled, as_of(now)).map(warning => warning.connection.pair.names())
}

// A series that isn't seen from this moment on.
fn hidden_from(start: Moment, name: Str, updates: [Moment]) -> Timeline {
  watched(name, updates.filter(at => at < start), [Period { from: start, to: day(99) }])
}

type Minutes = Int where 2 <= it <= 20
data Step { minutes: Minutes, is_blind: Bool }
type Steps = List<Step> where 3 <= it.size <= 6

test "a broken chain has one warning, for its first missing step in view, whichever are blind" (
  steps: Steps,
  first_missing: u8,
  is_by_cron: Bool,
) {
  // It ran on twelve days, and broke on the last two.
  broken = 1 + first_missing % (steps.size - 1)
  names = List.filled_by(steps.size, index => "step{index}")
  var timelines = List<Timeline>(), runs = if is_by_cron { daily(12, 2h) } else { irregular(12) }
  for index, step in steps {
    runs = later(if index == broken { runs[..10] } else { runs[..] }, 1m * step.minutes)
    timelines.push(hidden_from(day(if step.is_blind { 8 } else { 99 }), names[index], runs))
  }

  links = List.filled_by(steps.size - 1, index => (names[index], names[index + 1]))
  var expected = List<Text>()
  if steps[..broken].any(step => not step.is_blind)
      and steps[broken..].find_where(step => not step.is_blind) is some(offset) {
    expected.push(names[broken + offset])
  }

  found = warned(timelines, day(12), if is_by_cron { links[..] } else { [] })
  expect found.map(pair => pair.1) == expected
}

// Thirty extracts, and a step that takes a varying time after each of the first `days`.
fn extracts() -> List<Moment> { irregular(30) }

fn step_after(runs: [Moment], delay: Duration, seed: Int, days: Int = 30) -> List<Moment> {
  later(runs[..days], delay, 3m, seed)
}

test "each branch after a blind step has its own warning, from the extract" {
  cleaned = step_after(extracts(), 10m, 2)
  is_quick_broken = each(true, false)
  timelines = [
    watched("extract", extracts()),
    hidden_from(day(25), "clean", cleaned),
    watched("quick", step_after(cleaned, 10m, 3, if is_quick_broken { 29 } else { 30 })),
    watched("slow", step_after(cleaned, 20m, 4, 29)),
  ]
  both: List<(Text, Text)> = [("extract", "quick"), ("extract", "slow")]
  expect warned(timelines, day(30)) == both[if is_quick_broken { 0 } else { 1 }..]
}

test "a blind series changes no warning unless a shortcut goes past it" {
  // The cleaning is an hour late, so the report isn't due yet.
  cleaned = step_after(extracts(), 10m, 2, 29) + [extracts()[29] + 1h]
  others = each(
    later(extracts(), -10m, 3m, 4),  // the extract's own source
    step_after(extracts(), 2m, 4),   // another of its reports
    step_after(extracts(), 50m, 4),  // and a later one
  )
  timelines = [
    watched("extract", extracts()),
    watched("clean", cleaned),
    watched("report", step_after(cleaned, 20m, 3, 29)),
    // With no miss of its own, the map would take it for the cleaning's source.
    hidden_from(day(25), "other", others + [day(12, 20h)]),
  ]
  expect warned(timelines, cleaned[29] + 1m) == []
  expect warned(timelines, day(30)) == [("clean", "report")]
}

test "one report doesn't warn of another because their extract is blind" {
  timelines = [
    hidden_from(day(25), "extract", extracts()),
    watched("quick", step_after(extracts(), 10m, 2)),
    watched("slow", step_after(extracts(), 20m, 3, 29)),
  ]
  expect warned(timelines, day(30)) == []
}

test "a chain warns even if its blind start has taken the middle step's place on the map" {
  // The report's one earlier miss counts only against the step that was in view.
  cleaned = step_after(extracts(), 10m, 2)
  timelines = [
    hidden_from(day(20), "extract", extracts()),
    watched("clean", cleaned),
    watched("report", later(cleaned[..22] + cleaned[23..29], 20m)),
  ]
  map = flow_map.build(timelines, Rejections.new(), as_of(day(30)))
  expect map.any(found => found.pair.names() == ("clean", "report") and found.verdict is :indirect)
  expect warned(timelines, day(30)) == [("clean", "report")]
}

test "a step that comes late, and out of sight, doesn't leave its chain with no warning" {
  late = extracts()[29] + 2h
  cleaned = step_after(extracts(), 10m, 2, 29)
  clean = if each(true, false) {
    Timeline.new("clean", cleaned, [Period { from: late - 1m, to: late + 1m }], late)
  } else {
    hidden_from(late + 1m, "clean", cleaned + [late])
  }

  report = watched("report", step_after(cleaned, 20m, 3, 29))
  expect warned([watched("extract", extracts()), clean, report], day(30)) == [("extract", "report")]
}

test "a blind step's old warning stands for its chain only until the report is refreshed" {
  // The cleaning missed day 20, and was ignored from the next day.
  cleaned = step_after(extracts(), 10m, 2)
  is_refreshed = each(true, false)
  reported = cleaned[..20] + cleaned[21..if is_refreshed { 29 } else { 21 }]
  timelines = [
    watched("extract", extracts()),
    hidden_from(day(21), "clean", cleaned[..20]),
    watched("report", later(reported, 20m)),
  ]
  both: List<(Text, Text)> = [("extract", "clean"), ("extract", "report")]
  expect warned(timelines, day(30)) == both[..if is_refreshed { 2 } else { 1 }]
}
