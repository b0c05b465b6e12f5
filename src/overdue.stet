// Finds the follow-ups that were expected and haven't come.
import ./connection { Connection, Context }
import ./schedule

// A pair that only shares a schedule has to be nearly perfect to warn, and doesn't warn for long.
// Otherwise a retired job could be silenced only by rejecting its pair with every other job.
const scheduled_min_percent = 95
const scheduled_warning_lasts = 24h * 7

// The connection's source updated at `since`, and its target hasn't followed.
pub data Warning { connection: Connection, since: Moment }

pub fn Warning.due(self) -> Moment { @since + @connection.delay.allowed() }

// The source did update, the learned delay has gone by in full view, and the target is still stale.
pub spec fn Warning.is_fair(self, now: Moment) -> Bool {
  @connection.pair.source.updates.has(@since)
    and @since + @connection.delay.allowed() < now
    and @connection.pair.was_watched(@since, @since + @connection.delay.allowed())
    and @connection.pair.target.is_unchanged_since(@since)
}

// The connection calls for a warning that its target didn't follow the case `at`. One that may only
// share a schedule does so for a week after its first miss, unless the target has a likely source.
pub spec fn is_owed(found: Connection, at: Moment, map: [Connection], context: Context) -> Bool {
  is_miss(found, at, context)
    and (found.verdict is :likely
      or (not is_fed(found.pair.target.name, map)
        and context.now - (at + found.delay.allowed()) <= 24h * 7
        and every other in found.pair.cases() {
          other >= at or not is_miss(found, other, context)
        }))
}

spec fn is_miss(found: Connection, at: Moment, context: Context) -> Bool {
  opaque
  found.pair.cases().has(at)
    and Warning { connection: found, since: at }.is_fair(context.now)
    and (found.verdict is :likely or was_due_by_the_clock(found, at, context))
}

spec fn is_fed(target: Str, map: [Connection]) -> Bool {
  any flow in map { flow.verdict is :likely and flow.pair.target.name == target }
}

// Each miss that calls for a warning has one for its target, from no later than its own deadline.
pub spec fn is_complete(warnings: [Warning], map: [Connection], context: Context) -> Bool {
  every found in map {
    every at in found.pair.cases() {
      if is_owed(found, at, map, context) {
        has_warning(warnings, found.pair.target.name, at + found.delay.allowed())
      }
    }
  }
}

spec fn has_warning(warnings: [Warning], target: Str, due: Moment) -> Bool {
  any warning in warnings {
    warning.connection.pair.target.name == target and warning.due() <= due
  }
}

// Returns one warning for each overdue target, longest overdue first.
pub fn find(take connections: List<Connection>, context: Context) -> List<Warning> {
  claim every warning in result { warning.is_fair(context.now) }
  claim every warning in result { (old connections).has(warning.connection) }
  claim every warning in result {
    is_owed(warning.connection, warning.since, old connections, context)
  }

  claim is_complete(result, old connections, context)
  claim result.all_distinct(warning => warning.connection.pair.target.name)

  flows = connections.filter(found => found.verdict is :likely)
  fed = Set.of(flows.map(found => found.pair.target.name))
  var warnings = List<Warning>()
  for index, found in connections {
    invariant every warning in warnings {
      warning.is_fair(context.now)
        and connections.has(warning.connection)
        and is_owed(warning.connection, warning.since, connections, context)
    }

    invariant every done in connections[..index] {
      every at in done.pair.cases() {
        if is_owed(done, at, connections, context) {
          has_warning(warnings, done.pair.target.name, at + done.delay.allowed())
        }
      }
    }

    prove fed.has(found.pair.target.name) == is_fed(found.pair.target.name, connections)
    if found.verdict is not :likely and fed.has(found.pair.target.name) { continue }
    warning = first_miss(found, context) else continue
    if found.verdict is :likely or context.now - warning.due() <= scheduled_warning_lasts {
      warnings.push(warning)
    }
  }

  earliest_for_each_target(warnings)
}

fn earliest_for_each_target(take warnings: List<Warning>) -> List<Warning> {
  claim every warning in result { (old warnings).has(warning) }
  claim every warning in old warnings {
    has_warning(result, warning.connection.pair.target.name, warning.due())
  }

  claim result.all_distinct(warning => warning.connection.pair.target.name)

  warnings.sort_by(warning => (warning.due(), warning.connection.pair.target.name[..]))
  var earliest = List<Warning>(), warned = Set<Text>()
  for index, warning in warnings {
    invariant every kept in earliest {
      warnings[..index].has(kept) and warned.has(kept.connection.pair.target.name)
    }

    invariant every name in warned {
      any kept in earliest { kept.connection.pair.target.name == name }
    }

    invariant every done in warnings[..index] {
      has_warning(earliest, done.connection.pair.target.name, done.due())
    }

    invariant earliest.all_distinct(kept => kept.connection.pair.target.name)

    if warned.has(warning.connection.pair.target.name) { continue }
    warned.add(warning.connection.pair.target.name)
    earliest.push(warning)
  }

  earliest
}

fn first_miss(found: Connection, context: Context) -> Warning? {
  claim if result is some(warning) { warning.connection == found and warning.is_fair(context.now) }
  claim if result is some(warning) { is_miss(found, warning.since, context) }
  claim every at in found.pair.cases() {
    if is_miss(found, at, context) { result is some(warning) and warning.since <= at }
  }

  for at in found.pair.unanswered() {
    if found.pair.judge(at, found.delay.allowed(), context.now) is not :contradicting { continue }
    if found.verdict is :likely or was_due_by_the_clock(found, at, context) {
      return Warning { connection: found, since: at }
    }
  }

  none
}

// Even if the source doesn't feed the target, its usual run shows that the target's was due too.
fn was_due_by_the_clock(found: Connection, at: Moment, context: Context) -> Bool {
  claim if result { found.counts.supporting >= 19 * found.past_misses }

  // A target that follows just because it's always busy has delays of every length.
  is_steady = found.delay.quick * 2 >= found.delay.slow
  is_steady
    and found.follows_at_least(scheduled_min_percent)
    and schedule.is_routine(found.pair, at, at + found.delay.usual, found.delay, context.local)
}
