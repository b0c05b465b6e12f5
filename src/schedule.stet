// Tells a follow-up that the source explains from one that the clock would have predicted anyway.
//
// Two nightly jobs follow each other perfectly, whether or not one feeds the other. The evidence of
// a flow is a day when the source came at an odd time, and the target moved with it.
import zone { LocalTime, Zone }
import ./cases { Judged, Pair, is_last_save }
import ./delay { Delay }
import ./outage { Outage }
import ./timeline { Timeline }

type Rhythm = daily | weekly | monthly

// The days, weeks, months or updates around a case that it's compared with.
const nearby: [Int] = [-3, -2, -1, 1, 2, 3]

// Updates that are further apart on the clock than this aren't at the same time of day.
const widest_slot = 30m

// The cases at times that no schedule explains. In those that `moved`, the target kept its usual
// delay. `stayed` is the number in which it didn't, with each outage at its weight.
pub data OddCases { moved: List<Moment>, stayed: Int }

// The target followed the source's update `at` about as quickly as it usually does.
spec fn kept_delay(pair: Pair, at: Moment, delay: Delay) -> Bool {
  pair.target.first_after(at) is some(next) and (next - (at + delay.usual)).abs() <= delay.spread()
}

pub spec fn has_moved(pair: Pair, at: Moment, delay: Delay, local: Zone) -> Bool {
  opaque
  is_last_save(pair, at)
    and kept_delay(pair, at, delay)
    and pair.target.first_after(at) is some(next)
    and is_odd(pair, at, next, delay, local)
}

spec fn has_strayed(pair: Pair, at: Moment, delay: Delay, local: Zone) -> Bool {
  opaque
  is_last_save(pair, at)
    and not kept_delay(pair, at, delay)
    and is_odd(pair, at, at + delay.usual, delay, local)
}

// At an odd time, the target followed after an unusual delay, or missed.
pub spec fn times_stayed(pair: Pair, judged: Judged, delay: Delay, local: Zone) -> Int {
  judged.supporting.count(at => has_strayed(pair, at, delay, local))
    + outage.find(pair, judged).sum(each => odd_weight(pair, each, delay, local))
}

spec fn odd_weight(pair: Pair, outage: Outage, delay: Delay, local: Zone) -> Int {
  opaque
  odd = outage.misses.count(at => is_odd(pair, at, at + delay.usual, delay, local))
  if outage.was_holding { min(odd, 1) } else { odd }
}

pub fn odd_cases(pair: Pair, judged: Judged, delay: Delay, local: Zone) -> OddCases {
  // A case in which the watcher was blind isn't in `judged`'s lists, and so is on neither side.
  claim result.moved == judged.supporting.filter(at => has_moved(pair, at, delay, local))
  claim result.stayed == times_stayed(pair, judged, delay, local)

  var moved = List<Moment>(), strayed = 0
  for index, at in judged.supporting {
    invariant moved
      == judged.supporting[..index].filter(each => has_moved(pair, each, delay, local))
    invariant strayed
      == judged.supporting[..index].count(each => has_strayed(pair, each, delay, local))

    next = pair.own_follow_up(at) else continue
    expected = at + delay.usual
    if (next - expected).abs() <= delay.spread() {
      if is_odd(pair, at, next, delay, local) { moved.push(at) }
    } else if is_odd(pair, at, expected, delay, local) {
      strayed += 1
    }
  }

  outages = outage.find(pair, judged)
  var missed = 0
  for done, each in outages {
    invariant missed == outages[..done].sum(one => odd_weight(pair, one, delay, local))

    missed += each.weigh(each.misses.count(at => is_odd(pair, at, at + delay.usual, delay, local)))
  }

  OddCases { moved, stayed: strayed + missed }
}

// Three of these are on different days, and at different times of day.
pub spec fn has_three_apart(updates: [LocalTime], slack: Duration) -> Bool {
  any a in updates { is_one_of_three(a, updates, slack) }
}

spec fn is_one_of_three(a: LocalTime, updates: [LocalTime], slack: Duration) -> Bool {
  any b in updates {
    any c in updates {
      differ(a, b, slack) and differ(a, c, slack) and differ(b, c, slack)
    }
  }
}

// Trying every three would take too long on years of a calendar that has two times.
pub fn has_three_times(updates: [LocalTime], slack: Duration) -> Bool {
  claim result == has_three_apart(updates, slack)

  updates.any(first => starts_three(first, updates, slack))
}

fn starts_three(first: LocalTime, updates: [LocalTime], slack: Duration) -> Bool {
  claim result == is_one_of_three(first, updates, slack)

  // If any two of the others differ, then so do two that include the soonest or the latest of them.
  others = updates.filter(each => differ(first, each, slack))
  soonest = others.min_by(each => wait_on_clock(first, each)) else return false
  latest = others.max_by(each => wait_on_clock(first, each)) else return false
  prove every b in others {
    every c in others {
      if differ(b, c, slack) {
        differ(b, soonest, slack)
          or differ(c, soonest, slack)
          or differ(b, latest, slack)
          or differ(c, latest, slack)
          or differ(soonest, latest, slack)
      }
    }
  }

  others.any(each => differ(each, soonest, slack) or differ(each, latest, slack))
}

fn differ(one: LocalTime, other: LocalTime, slack: Duration) -> Bool {
  one.date != other.date and apart_on_clock(one, other) > slack
}

// Of any three updates, two are within `slack` of the same time of day.
pub spec fn keeps_to_two_times(series: Timeline, slack: Duration, local: Zone) -> Bool {
  every a in series.updates {
    every b in series.updates {
      every c in series.updates {
        is_same_time(a, b, slack, local)
          or is_same_time(a, c, slack, local)
          or is_same_time(b, c, slack, local)
      }
    }
  }
}

pub proof fn two_times_are_not_three(
  series: Timeline,
  moved: [Moment],
  slack: Duration,
  wider: Duration,
  local: Zone,
) {
  require keeps_to_two_times(series, slack, local), slack <= wider
  require every at in moved { series.updates.has(at) }

  claim not has_three_apart(moved.map(at => local.to_local(at)), wider)
}

fn is_odd(pair: Pair, at: Moment, next: Moment, delay: Delay, local: Zone) -> Bool {
  not is_routine(pair, at, next, delay, local)
    // With no other day to compare it with, any time would look odd.
    and compare(pair.target, next, :daily, tolerance(delay), local).tried > 0
}

// Whether a schedule would explain the source updating `at`, and the target at `next`.
pub fn is_routine(pair: Pair, at: Moment, next: Moment, delay: Delay, local: Zone) -> Bool {
  slack = tolerance(delay)
  is_evenly_spaced(pair.target, next, slack)
    or keeps_time_of_day(pair.source, at, leeway(delay), local)
    or Rhythm.all.any(rhythm => compare(pair.target, next, rhythm, slack, local).is_usual())
    or keeps_timetable(pair.source, at, leeway(delay), local)
}

// The clock gets twice the delay's spread, so a source has to be clearly the better guide.
fn tolerance(delay: Delay) -> Duration { delay.spread() * 2 }

// How far apart a source's times of day may be, and still count as the same.
pub fn leeway(delay: Delay) -> Duration { min(tolerance(delay), widest_slot) }

type Matches { matched: Int = 0, tried: Int = 0 }

fn Matches.add(edit self, is_match: Bool) {
  @tried += 1
  if is_match { @matched += 1 }
}

fn Matches.is_usual(self) -> Bool { @matched > 0 and @matched * 2 >= @tried }

// Finds timers, such as one that fires every seven hours.
fn is_evenly_spaced(series: Timeline, at: Moment, slack: Duration) -> Bool {
  [-2, -1, 0].any(step => {
    first = neighbor(series, at, step) else return false
    middle = neighbor(series, at, step + 1) else return false
    last = neighbor(series, at, step + 2) else return false
    ((last - middle) - (middle - first)).abs() <= slack
  })
}

// Finds a fixed time on any calendar, such as 02:00 on the first working day of each quarter.
fn keeps_time_of_day(series: Timeline, at: Moment, slack: Duration, local: Zone) -> Bool {
  claim if any other in series.updates { other != at } {
    result or any other in series.updates { not is_same_time(other, at, slack, local) }
  }

  var matches = Matches {}
  for step in nearby {
    other = neighbor(series, at, step) else continue
    matches.add(is_same_time(other, at, slack, local))
  }

  matches.is_usual()
}

// Finds several fixed times on any calendar, or an extra one on some of its days. It compares `at`
// with the nearest three days each way on which the series updated at least as often.
fn keeps_timetable(series: Timeline, at: Moment, slack: Duration, local: Zone) -> Bool {
  today = updates_on_day_of(series, at, local)
  var matches = Matches {}
  for step in [-1, 1] {
    var day = today
    enough = matches.tried + 3
    for _ in series.updates {  // There are no more days than updates.
      edge = (if step < 0 { day.first() } else { day.last() }) else break
      day = updates_on_day_of(series, neighbor(series, edge, step) else break, local)
      if day.size < today.size { continue }
      matches.add(day.any(other => is_same_time(other, at, slack, local)))
      if matches.tried == enough { break }
    }
  }

  matches.is_usual()
}

fn updates_on_day_of(series: Timeline, at: Moment, local: Zone) -> [Moment] {
  date = local.to_local(at).date
  index = series.updates.partition_point(each => each < at)
  before = series.updates[..index].find_last_where(each => local.to_local(each).date != date)
  after = series.updates[index..].find_where(each => local.to_local(each).date != date)
  series.updates[(before else -1) + 1..index + (after else series.updates.size - index)]
}

// How often the series also updated at about this time in the nearby days, weeks or months. That
// finds jobs that take varying times to run, and files that are just busy in office hours.
fn compare(series: Timeline, at: Moment, rhythm: Rhythm, slack: Duration, local: Zone) -> Matches {
  var matches = Matches {}
  for step in nearby {
    other = rhythm.shift(at, step, local) else continue
    var found = series.first_after(other - slack)
    if found == at { found = series.first_after(at) }
    is_match = found is some(update) and update <= other + slack
    if is_match or not series.blind.overlaps(other - slack, other + slack) { matches.add(is_match) }
  }

  matches
}

// The update that's `step` places from `at`, or `at` itself for a step of 0.
fn neighbor(series: Timeline, at: Moment, step: Int) -> Moment? {
  claim if step != 0 and result is some(other) { series.updates.has(other) }
  claim if step == -1 and result is none {
    every other in series.updates { other >= at }
  }

  claim if step == 1 and result is none {
    every other in series.updates { other <= at }
  }

  if step == 0 { return at }
  if step < 0 {
    return series.updates.get(series.updates.partition_point(each => each < at) + step)
  }

  series.updates.get(series.updates.partition_point(each => each <= at) + step - 1)
}

// Cron keeps to local time when the clocks change.
fn Rhythm.shift(self, at: Moment, steps: Int, local: Zone) -> Moment? {
  wall = local.to_local(at)
  date = try match self {
    :daily => wall.date.plus_days(steps)
    :weekly => wall.date.plus_days(steps * 7)
    :monthly => wall.date.plus_months(steps)
  }

  match local.to_moment(LocalTime { date, time: wall.time }) {
    :unique(moment) | :ambiguous(moment, _) | :skipped(_, moment) => moment
  }
}

fn is_same_time(one: Moment, other: Moment, slack: Duration, local: Zone) -> Bool {
  apart_on_clock(local.to_local(one), local.to_local(other)) <= slack
}

fn apart_on_clock(one: LocalTime, other: LocalTime) -> Duration {
  spec apart = (one.time.ms_since_midnight() - other.time.ms_since_midnight()).abs()
  claim result.ms() == min(apart, 86_400_000 - apart)

  wait = wait_on_clock(one, other)
  min(wait, 24h - wait)
}

// How long the clock takes to get from one time of day to another.
fn wait_on_clock(from: LocalTime, to: LocalTime) -> Duration {
  wait = Duration.from_ms(to.time.ms_since_midnight() - from.time.ms_since_midnight())
  if wait < 0s { wait + 24h } else { wait }
}
