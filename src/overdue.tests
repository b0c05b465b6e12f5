import time
import ./flow_map
import ./made_up { as_of, daily, day, irregular, later, watched }
import ./rejections { Rejections }
import ./timeline { Period, Timeline }

fn due_times(timelines: [Timeline], now: Moment) -> List<Moment> {
  connections = flow_map.build(timelines, Rejections.new(), as_of(now))
  find(connections, Confirmations.new(), as_of(now)).map(warning => warning.due)
}

// The report followed ten extracts by 10 minutes, and then there was one more.
fn extract() -> Timeline { watched("extract", irregular(10) + [day(10, 12h)]) }
fn reports() -> List<Moment> { later(irregular(10), 10m) }

test "a warning waits until the learned delay has passed, and then stays" {
  timelines = [extract(), watched("report", reports())]
  due = day(10, 12h + 15m)
  expect due_times(timelines, due) == []
  expect due_times(timelines, due + 1us) == [due]
  expect due_times(timelines, day(500)) == [due]
}

test "a late refresh ends the warning, even if the watcher didn't see it happen" {
  expect due_times([extract(), watched("report", reports() + [day(11)])], day(12)) == []
  expect due_times([extract(), Timeline.new("report", reports(), [], day(11))], day(12)) == []
}

test "there's no warning if the watcher was blind for any of the delay" {
  at = day(10, 12h + each(0m, 7m, 15m))
  report = watched("report", reports(), [Period { from: at, to: at }])
  expect due_times([extract(), report], day(12)) == []
}

test "a nightly job that misses its turn is flagged once, and not for ever" {
  timelines = [
    watched("backup", daily(200, 1h)),
    watched("extract", daily(200, 2h)),
    watched("report", daily(10, 2h + 10m)),
  ]
  expect due_times(timelines, day(10, 12h)) == [day(10, 2h + 15m)]
  expect due_times(timelines, day(18)) == []
}

test "an extra run of one nightly job doesn't make another overdue" {
  timelines = [watched("backup", daily(30, 1h) + [day(29, 15h)]), watched("report", daily(30, 2h))]
  expect due_times(timelines, day(29, 23h)) == []
}

test "a job that rests on Sundays isn't overdue then" {
  reports = daily(28, 2h).filter(at => time.date(at).weekday() != 7)
  expect due_times([watched("backup", daily(28, 1h)), watched("report", reports)], day(27, 9h))
    == []
}

test "each overdue target has one warning, for its earliest miss, longest overdue first" {
  grades = later(daily(10, 1h), 0s, 5h, 2)
  timelines = [
    extract(),
    watched("grades", grades + [day(10, 3h)]),
    watched("report", reports()),
    watched("summary", later(irregular(10) + grades, 10m)),
  ]
  expect due_times(timelines, day(10, 13h)) == [day(10, 3h + 15m), day(10, 12h + 15m)]
}

type Outage = Int where 1 <= it <= 100

test "however long an outage was, the next miss brings a warning" (days: Outage) {
  // A pair that only shares a schedule has to hold 95% of the time.
  extracts = if each(true, false) { irregular(days + 20) } else { daily(days + 20, 2h) }
  followed = extracts[..15] + extracts[15 + days..19 + days]
  timelines = [watched("extract", extracts), watched("report", later(followed, 10m))]
  missed = extracts[19 + days]
  expect due_times(timelines, missed + 1h) == [missed + 15m]
}
