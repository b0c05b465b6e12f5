import ./made_up { daily, day, irregular, later, watched }

fn moved(sources: [Moment], targets: [Moment], local: Zone = Zone.new_utc()) -> List<Moment> {
  source = watched("extract", sources)
  target = watched("report", targets)
  pair = Pair { source, target }
  delay = Delay.learn(pair, 30s) else panic("the target follows")
  odd_cases(pair, pair.judge_all(pair.cases(), delay.allowed(), day(9999)), delay, local).moved
}

test "jobs on any one crontab line are routine, even as the clocks change" {
  local = zone.parse_posix("EST5EDT,M3.2.0,M11.1.0") else panic("it's a valid zone")
  line = each(
    "0 4 * * *",
    "0 4,9 * * 1-5",
    "0 4 * * 1,3,5",
    "0 4 1,15 * *",
    "0 4 1 1,5,8 *",
    "5 * * * *",
  )
  cron = zone.parse_cron(line)
  var runs = List<Moment>(), at = day(50)
  for _ in 0..40 {
    at = cron.next(local, at) else panic("it's due again")
    runs.push(at)
  }

  expect moved(runs, later(runs, 20m), local) == []
}

test "jobs on a timer that doesn't divide the day are routine" {
  runs = List.filled_by(30, n => day(1) + 7h * n)
  expect moved(runs, later(runs, 20m)) == []
}

test "a rerun that the target follows is off schedule, and one that it ignores isn't" {
  runs = daily(10, 2h) + [day(4, 11h)]
  expect moved(runs, later(runs, 10m)) == [day(4, 11h)]
  expect moved(runs, daily(10, 2h + 10m)) == []
}

test "a target that's late by itself hasn't moved with its source" {
  reports = daily(10, 3h) + [day(10, 3h + 25m)]
  expect moved(daily(11, 2h), reports) == []
}

test "a target that tracks its source's varying finish is mostly off schedule" {
  runs = later(daily(20, 2h), 0s, 40m)
  expect moved(runs, later(runs, 10m, 20s, 2)).size > 10
}

// With so few days and times, which lie on both sides of midnight, near misses are common.
type Day = Int where 0 <= it <= 3
type Minute = Int where -4 <= it <= 4
type Updates = List<(Day, Minute)> where it.size <= 8

test "three times on three days are found just if trying every three finds them" (
  updates: Updates,
) {
  (step, steps_of_slack) = (each(1m, 160m), each(0..=2))
  times = updates.map(
    ((n, minute)) => Zone.new_utc().to_local(day(n, step * minute.floor_mod(24h / step)))
  )
  expected = updates.any(a => updates.any(b => updates.any(c => {
    [(a, b), (a, c), (b, c)].all(((one, other)) => {
      apart = (one.1 - other.1).abs()
      one.0 != other.0 and min(apart, 24h / step - apart) > steps_of_slack
    })
  })))

  expect has_three_times(times, step * steps_of_slack) == expected
}
