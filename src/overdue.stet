// Finds the follow-ups that were expected and haven't come.
import ./cases
import ./chains { Chains }
import ./confirmations { Confirmations }
import ./connection { Connection, Context }
import ./schedule
import ./timeline { Timeline }

// A pair that only shares a schedule has to be nearly perfect to warn, and doesn't warn for long.
// Otherwise a retired job could be silenced only by rejecting its pair with every other job.
const scheduled_min_percent = 95
const scheduled_warning_lasts = 24h * 7

// The connection's source updated at `since`, and its target hasn't followed. The wait ended at
// `due`.
pub data Warning { connection: Connection, since: Moment, due: Moment }

// The source did update, the delay has been watched, and the target is still stale. Only a
// confirmed flow's wait may have blind time in it.
pub spec fn Warning.is_fair(self, now: Moment) -> Bool {
  @connection.pair.source.updates.has(@since)
    and @due < now
    and @connection.pair.target.is_unchanged_since(@since)
    and if @connection.verdict is :confirmed {
      @since <= @due
        and @connection.pair.time_in_view(@since, @due) >= @connection.late_after().micros()
    } else {
      @due == @since + @connection.delay.allowed() and @connection.pair.was_watched(@since, @due)
    }
}

// The map calls for this warning. A pair that may only share a schedule does so for a week after
// its first miss, unless the target has a likely or a confirmed source.
pub spec fn Warning.is_owed(
  self,
  map: [Connection],
  confirmed: Confirmations,
  context: Context,
) -> Bool {
  is_miss(@connection, @since, @due, context)
    and (@connection.verdict is :confirmed | :likely
      or (not is_fed(@connection.pair.target.name, map, confirmed)
        and context.now - @due <= 24h * 7
        and every other in @connection.pair.cases() {
          other >= @since
            or not is_miss(@connection, other, other + @connection.delay.allowed(), context)
        }))
}

spec fn is_miss(found: Connection, at: Moment, due: Moment, context: Context) -> Bool {
  opaque
  found.pair.cases().has(at)
    and Warning { connection: found, since: at, due }.is_fair(context.now)
    and (found.verdict is :confirmed | :likely or was_due_by_the_clock(found, at, context))
}

spec fn is_fed(target: Str, map: [Connection], confirmed: Confirmations) -> Bool {
  (any flow in map { flow.verdict is :likely and flow.pair.target.name == target })
    or any names, _ in confirmed.pairs { names.1 == target }
}

// For each warning that's called for, its target has one that's due no later.
pub spec fn is_complete(
  warnings: [Warning],
  map: [Connection],
  confirmed: Confirmations,
  context: Context,
) -> Bool {
  every found in map { has_warnings_of(warnings, found, map, confirmed, context) }
}

spec fn has_warnings_of(
  warnings: [Warning],
  found: Connection,
  map: [Connection],
  confirmed: Confirmations,
  context: Context,
) -> Bool {
  every since in found.pair.cases() {
    every due: Moment {
      if Warning { connection: found, since, due }.is_owed(map, confirmed, context) {
        has_warning(warnings, found.pair.target.name, due)
      }
    }
  }
}

spec fn has_warning(warnings: [Warning], target: Str, due: Moment) -> Bool {
  any warning in warnings {
    warning.connection.pair.target.name == target and warning.due <= due
  }
}

// It's a discounted pair's miss, and a step that the pair passes was out of sight.
pub spec fn Warning.passes_blind_step(self, chains: Chains, now: Moment) -> Bool {
  @connection.verdict is :indirect | :scheduled
    and @connection.pair.cases().has(@since)
    and @is_fair(now)
    and any step in chains.steps_passed(@connection) {
      was_out_of_sight(step.timeline, @connection, @since)
    }
}

// No blind step leaves a miss with no warning, either for its target or for a step on the way.
pub spec fn covers_blind_steps(
  warnings: [Warning],
  map: [Connection],
  chains: Chains,
  now: Moment,
) -> Bool {
  every found in map {
    every since in found.pair.cases() {
      miss = Warning { connection: found, since, due: since + found.delay.allowed() }
      if miss.passes_blind_step(chains, now) { is_covered(miss, warnings, chains) }
    }
  }
}

spec fn is_covered(miss: Warning, warnings: [Warning], chains: Chains) -> Bool {
  has_warning(warnings, miss.connection.pair.target.name, miss.due) or any warning in warnings {
    chains.is_between(warning.connection.pair.target.name, miss.connection)
  }
}

// Returns one warning for each overdue target, longest overdue first.
pub fn find(
  take connections: List<Connection>,
  confirmed: Confirmations,
  context: Context,
) -> List<Warning> {
  spec chains = Chains.of(old connections)
  claim every warning in result { warning.is_fair(context.now) }
  claim every warning in result { (old connections).has(warning.connection) }
  claim every warning in result {
    warning.is_owed(old connections, confirmed, context)
      or warning.passes_blind_step(chains, context.now)
  }

  claim is_complete(result, old connections, confirmed, context)
  claim covers_blind_steps(result, old connections, chains, context.now)
  claim result.all_distinct(warning => warning.connection.pair.target.name)

  owed = find_owed(connections, confirmed, context)
  earliest_for_each_target(with_shortcuts(owed, connections, context.now))
}

fn find_owed(
  take connections: List<Connection>,
  confirmed: Confirmations,
  context: Context,
) -> List<Warning> {
  claim every warning in result { warning.is_fair(context.now) }
  claim every warning in result { (old connections).has(warning.connection) }
  claim every warning in result { warning.is_owed(old connections, confirmed, context) }
  claim is_complete(result, old connections, confirmed, context)

  flows = connections.filter(found => found.verdict is :likely)
  fed = Set.of(flows.map(found => found.pair.target.name)).union(confirmed.targets())
  var warnings = List<Warning>()
  for index, found in connections {
    invariant every warning in warnings {
      warning.is_fair(context.now)
        and connections.has(warning.connection)
        and warning.is_owed(connections, confirmed, context)
    }

    invariant every done in connections[..index] {
      has_warnings_of(warnings, done, connections, confirmed, context)
    }

    prove fed.has(found.pair.target.name) == is_fed(found.pair.target.name, connections, confirmed)
    is_flow = found.verdict.is_flow
    if not is_flow and fed.has(found.pair.target.name) { continue }
    warning = first_miss(found, context) else continue
    if is_flow or context.now - warning.due <= scheduled_warning_lasts { warnings.push(warning) }

    // This keeps the proof quick.
    prove has_warnings_of(warnings, found, connections, confirmed, context)
  }

  warnings
}

// A shortcut warns for a blind step, unless an earlier step of its chain already has the warning.
fn with_shortcuts(
  take owed: List<Warning>,
  take map: List<Connection>,
  now: Moment,
) -> List<Warning> {
  claim every warning in old owed { result.has(warning) }
  claim every warning in result {
    (old owed).has(warning)
      or ((old map).has(warning.connection) and warning.passes_blind_step(Chains.of(old map), now))
  }

  claim covers_blind_steps(result, old map, Chains.of(old map), now)

  chains = Chains.of(map)
  misses = map.filter_map(found => first_miss_past_blind_step(found, chains, now))
  in_order = misses.sorted_by(miss => chains.depth(miss.connection.pair.target.name))
  var warnings = owed
  for index, miss in in_order {
    invariant every done in in_order[..index] { is_covered(done, warnings, chains) }

    if not warnings.any(warning => warning.speaks_for(miss, chains)) { warnings.push(miss) }
  }

  warnings
}

// Whether this is the warning of a step that the shortcut's `miss` passes, and so makes another
// needless. Nothing can end the warning of a step that has since gone blind, so that only counts
// until the shortcut's target is refreshed.
fn Warning.speaks_for(self, miss: Warning, chains: Chains) -> Bool {
  chains.is_between(@connection.pair.target.name, miss.connection)
    and not (@connection.pair.target.blind.overlaps(miss.since, miss.due)
      and miss.connection.pair.target.has_changed_since(@since))
}

fn earliest_for_each_target(take warnings: List<Warning>) -> List<Warning> {
  claim every warning in result { (old warnings).has(warning) }
  claim every warning in old warnings {
    has_warning(result, warning.connection.pair.target.name, warning.due)
  }

  claim result.all_distinct(warning => warning.connection.pair.target.name)

  warnings.sort_by(warning => (warning.due, warning.connection.pair.target.name[..]))
  var earliest = List<Warning>(), warned = Set<Text>()
  for index, warning in warnings {
    invariant every kept in earliest {
      warnings[..index].has(kept) and warned.has(kept.connection.pair.target.name)
    }

    invariant every name in warned {
      any kept in earliest { kept.connection.pair.target.name == name }
    }

    invariant every done in warnings[..index] {
      has_warning(earliest, done.connection.pair.target.name, done.due)
    }

    invariant earliest.all_distinct(kept => kept.connection.pair.target.name)

    if warned.has(warning.connection.pair.target.name) { continue }
    warned.add(warning.connection.pair.target.name)
    earliest.push(warning)
  }

  earliest
}

fn first_miss(found: Connection, context: Context) -> Warning? {
  claim if result is some(warning) { warning.connection == found and warning.is_fair(context.now) }
  claim if result is some(warning) { is_miss(found, warning.since, warning.due, context) }
  claim every at in found.pair.cases() {
    every due: Moment {
      if is_miss(found, at, due, context) {
        result is some(warning) and warning.since <= at and warning.due <= due
      }
    }
  }

  if found.verdict is :confirmed {
    since = try found.pair.unanswered().first()

    // A later case has had no more time in view.
    prove every at in found.pair.cases() {
      every end: Moment {
        if since <= at <= end {
          found.pair.time_in_view(at, end) <= found.pair.time_in_view(since, end)
        }
      }
    } by {
      if since <= at <= end { cases.splits_at(found.pair, since, at, end) }
    }

    due = try found.pair.end_of_wait(since, found.late_after(), context.now)
    return Warning { connection: found, since, due }
  }

  first_miss_where(
    found,
    context.now,
    at => found.verdict is :likely or was_due_by_the_clock(found, at, context),
  )
}

fn first_miss_past_blind_step(found: Connection, chains: Chains, now: Moment) -> Warning? {
  from found
  claim if result is some(warning) {
    warning.connection == found and warning.passes_blind_step(chains, now)
  }

  claim every since in found.pair.cases() {
    due = since + found.delay.allowed()
    if Warning { connection: found, since, due }.passes_blind_step(chains, now) {
      result is some(warning) and warning.due <= due
    }
  }

  if not found.verdict.is_discounted { return none }
  if found.pair.unanswered().is_empty() { return none }  // This only saves time.

  steps = chains.steps_passed(found)
  if steps.is_empty() { return none }  // So does this.
  first_miss_where(found, now, at => steps.any(step => was_out_of_sight(step.timeline, found, at)))
}

// The warning for the first case that's still unanswered, was missed in full view, and `counts`.
fn first_miss_where(found: Connection, now: Moment, counts: fn(Moment) -> Bool) -> Warning? {
  from found

  allowed = found.delay.allowed()
  for at in found.pair.unanswered() {
    if found.pair.judge(at, allowed, now) is :contradicting and counts(at) {
      return Warning { connection: found, since: at, due: at + allowed }
    }
  }

  none
}

// Even if the source doesn't feed the target, its usual run shows that the target's was due too.
fn was_due_by_the_clock(found: Connection, at: Moment, context: Context) -> Bool {
  claim if result { found.counts.supporting >= 19 * found.past_misses }

  // A target that follows just because it's always busy has delays of every length.
  is_steady = found.delay.quick * 2 >= found.delay.slow
  is_steady
    and found.follows_at_least(scheduled_min_percent)
    and schedule.is_routine(found.pair, at, at + found.delay.usual, found.delay, context.local)
}

// Whether the step was blind, and the target wasn't, in the wait that began at `since`. A step that
// comes late begins another wait.
fn was_out_of_sight(step: Timeline, shortcut: Connection, since: Moment) -> Bool {
  spec due = since + shortcut.delay.allowed()
  claim if step.blind.overlaps(since, due) and shortcut.pair.was_watched(since, due) { result }
  claim if result {
    any period in step.blind.periods { since <= period.to }
  }

  [some(since), step.first_after(since), step.changed_unseen].any(start => {
    from = start else return false
    to = from + shortcut.delay.allowed()
    since <= from and step.blind.overlaps(from, to) and not shortcut.pair.was_blind(from, to)
  })
}
