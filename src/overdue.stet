// Finds the follow-ups that were expected and haven't come.
import ./connection { Connection, Context }
import ./schedule

// A pair that only shares a schedule has to be nearly perfect to warn, and doesn't warn for long.
// Otherwise a retired job could be silenced only by rejecting its pair with every other job.
const scheduled_min_percent = 95
const scheduled_warning_lasts = 24h * 7

// The connection's source updated at `since`, and its target hasn't followed.
pub data Warning { connection: Connection, since: Moment }

pub fn Warning.due(self) -> Moment { @since + @connection.delay.allowed() }

// The source did update, the learned delay has gone by in full view, and the target is still stale.
pub spec fn Warning.is_fair(self, now: Moment) -> Bool {
  @connection.pair.source.updates.has(@since)
    and @since + @connection.delay.allowed() < now
    and @connection.pair.was_watched(@since, @since + @connection.delay.allowed())
    and @connection.pair.target.is_unchanged_since(@since)
}

// Returns one warning for each overdue target, longest overdue first.
pub fn find(take connections: List<Connection>, context: Context) -> List<Warning> {
  claim every warning in result { warning.is_fair(context.now) }
  claim every warning in result { (old connections).has(warning.connection) }

  flows = connections.filter(found => found.verdict is :likely)
  fed = Set.of(flows.map(found => found.pair.target.name))
  var warnings = List<Warning>()
  for found in connections {
    if found.verdict is not :likely and fed.has(found.pair.target.name) { continue }
    warning = first_miss(found, context) else continue
    if found.verdict is :likely or context.now - warning.due() <= scheduled_warning_lasts {
      warnings.push(warning)
    }
  }

  warnings.sort_by(warning => (warning.connection.pair.target.name[..], warning.due()))
  warnings.dedup_by(warning => warning.connection.pair.target.name[..])
  warnings.sorted_by(warning => warning.due())
}

fn first_miss(found: Connection, context: Context) -> Warning? {
  claim if result is some(warning) { warning.connection == found and warning.is_fair(context.now) }

  for at in found.pair.unanswered() {
    if found.pair.judge(at, found.delay.allowed(), context.now) is not :contradicting { continue }
    if found.verdict is :likely or was_due_by_the_clock(found, at, context) {
      return Warning { connection: found, since: at }
    }
  }

  none
}

// Even if the source doesn't feed the target, its usual run shows that the target's was due too.
fn was_due_by_the_clock(found: Connection, at: Moment, context: Context) -> Bool {
  // A target that follows just because it's always busy has delays of every length.
  is_steady = found.delay.quick * 2 >= found.delay.slow
  is_steady
    and found.follows_at_least(scheduled_min_percent)
    and schedule.is_routine(found.pair, at, at + found.delay.usual, found.delay, context.local)
}
