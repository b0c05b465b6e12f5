// Made-up histories, for other modules' tests.
import random
import zone { Zone }
import ./connection { Context }
import ./timeline { Period, Timeline }

// Day 0 is Monday, 4 January 2027.
pub fn day(number: Int, time: Duration = 0s) -> Moment {
  Moment.from_seconds(1_799_020_800) + 24h * number + time
}

pub fn daily(days: Size, time: Duration) -> List<Moment> { List.filled_by(days, n => day(n, time)) }

// Once a day in office hours, at no fixed time.
pub fn irregular(days: Size, seed: Int = 1) -> List<Moment> { later(daily(days, 8h), 0s, 9h, seed) }

// Each moment is put off by `delay`, and by a random part of `jitter`.
pub fn later(
  moments: [Moment],
  delay: Duration,
  jitter: Duration = 0s,
  seed: Int = 1,
) -> List<Moment> {
  var rng = random.new(seed)
  moments.map(at => at + delay + 1s * rng.below(jitter.seconds() + 1))
}

// A series that has been watched since day 0, apart from `gaps`.
pub fn watched(name: Str, updates: [Moment], gaps: [Period] = []) -> Timeline {
  Timeline.new(name, updates, gaps + [Period { from: Moment.epoch(), to: day(0) }])
}

pub fn as_of(now: Moment) -> Context { Context { now, local: Zone.new_utc(), margin: 30s } }
