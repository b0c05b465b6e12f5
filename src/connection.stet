// Weighs the evidence that one series feeds another.
import zone { Zone }
import ./cases { Counts, Pair }
import ./delay { Delay }
import ./outage { min_supporting }
import ./schedule

// A flow is relied on to warn of its target. A discounted pair follows reliably too, but has
// another explanation. The specs spell out these groups, so that they check the table.
pub table Verdict | is_flow: Bool | is_discounted: Bool | meaning: Str {
  confirmed       | true          | false               | "confirmed by staff"
  likely          | true          | false               | "a likely flow"
  indirect        | false         | true                | "explained by another flow"
  scheduled       | false         | true                | "may only share a schedule"
  unreliable      | false         | false               | "doesn't follow reliably"
  too_few         | false         | false               | "too few cases so far"
}

// When and where a history is judged. Times that differ by less than `margin` count as the same.
pub data Context { now: Moment, local: Zone, margin: Duration }

// `past_misses` is the weight of the outages from before the target last changed. The verdict goes
// by those alone, or a report that stayed broken would disprove its own flow, and end its warning.
pub data Connection {
  pair: Pair,
  delay: Delay,
  counts: Counts,
  past_misses: Int,
  off_schedule_days: Int,
  verdict: Verdict,
  within: Duration? = none,  // from a confirmation
}

// How long a follow-up may take before it counts as missing.
pub fn Connection.late_after(self) -> Duration {
  claim result >= @delay.allowed()
  claim if @within is some(within) { result >= within }
  claim result == @delay.allowed() or result == @within

  if @within is some(within) { max(@delay.allowed(), within) } else { @delay.allowed() }
}

// Its delay is the one that the history teaches, and its counts are those of its cases.
pub spec fn Connection.is_exact(self, context: Context) -> Bool {
  @delay.is_learned_from(@pair, context.margin)
    and @pair.has_counts(@pair.cases(), @late_after(), context.now, @counts)
}

// The specs' numbers are the ones in README.md, and not the constants that the code uses.

spec fn weighed_misses(pair: Pair, delay: Delay, now: Moment) -> Int {
  judged = pair.judge_all(pair.cases(), delay.allowed(), now)
  outage.weight_of(outage.misses_by_outage(pair, judged), outage.followed(pair, judged))
}

// Five supporting cases, and four for each past miss.
pub spec fn follows_reliably(pair: Pair, delay: Delay, now: Moment) -> Bool {
  opaque
  supporting = pair.cases().count(at => pair.judge(at, delay.allowed(), now) == :supporting)
  supporting >= 5 and supporting >= 4 * weighed_misses(pair, delay, now)
}

// Off any schedule, the target moved with its source on three days at three times of day, and more
// than twice as often as it didn't.
pub spec fn moves_with_source(pair: Pair, delay: Delay, context: Context) -> Bool {
  opaque
  judged = pair.judge_all(pair.cases(), delay.allowed(), context.now)
  moved = judged.supporting.filter(at => schedule.has_moved(pair, at, delay, context.local))
  schedule.has_three_apart(
    moved.map(at => context.local.to_local(at)),
    min(delay.spread() * 2, 30m),
  ) and moved.size > 2 * schedule.times_stayed(pair, judged, delay, context.local)
}

// The verdict is the one that the evidence calls for. Whether a flow is indirect is left to the
// map.
pub spec fn Connection.is_justified(self, context: Context) -> Bool {
  @within is none
    and @past_misses == weighed_misses(@pair, @delay, context.now)
    and if not follows_reliably(@pair, @delay, context.now) {
      @verdict is :too_few | :unreliable
    } else if moves_with_source(@pair, @delay, context) {
      @verdict is :likely | :indirect
    } else {
      @verdict is :scheduled
    }
}

pub spec fn qualifies(pair: Pair, context: Context) -> Bool {
  opaque

  claim if result { pair.source.updates.size >= 5 }

  Delay.learn(pair, context.margin) is some(delay) and follows_reliably(pair, delay, context.now)
}

// A quick test that rules out most targets, such as a file that was only ever saved once.
pub fn may_qualify(pair: Pair) -> Bool {
  claim result or every context: Context { not qualifies(pair, context) }

  pair.target.updates.size > 1 and pair.cases().size - pair.unanswered().size >= min_supporting
}

// Returns none if the watcher has never seen the target follow the source.
pub fn assess(pair: Pair, context: Context) -> Connection? {
  claim if result is some(found) { found.pair == pair and found.is_exact(context) }
  claim qualifies(pair, context) == (result?.verdict is some(:likely | :scheduled))
  claim result?.delay == Delay.learn(pair, context.margin)
  claim if result is some(found) {
    found.is_justified(context) and found.verdict is not :indirect
  }

  // A job that only runs at one or two times of day is never said to feed another, whichever its
  // days are.
  claim if result?.verdict == :likely and context.margin >= 0s {
    not schedule.keeps_to_two_times(pair.source, min(context.margin * 2, 30m), context.local)
  }

  delay = try Delay.learn(pair, context.margin)
  judged = pair.judge_all(pair.cases(), delay.allowed(), context.now)
  counts = judged.counts()
  past_misses = outage.weight(outage.find(pair, judged))
  prove qualifies(pair, context)
    == (counts.supporting >= 5 and counts.supporting >= 4 * past_misses)
  var found = Connection {
    pair,
    delay,
    counts,
    past_misses,
    off_schedule_days: 0,
    verdict: :too_few,
  }

  if counts.supporting < min_supporting { return found }
  if not outage.is_holding(counts.supporting, past_misses) {
    return Connection { ..found, verdict: :unreliable }
  }

  odd = schedule.odd_cases(pair, judged, delay, context.local)
  moved = odd.moved.map(at => context.local.to_local(at))
  found.off_schedule_days = Set.of(moved.map(each => each.date)).size

  // Given long enough, unrelated jobs are late together a few times, but far more often apart.
  moves_together =
    moved.size > odd.stayed * 2 and schedule.has_three_times(moved, schedule.leeway(delay))
  prove moves_together == moves_with_source(pair, delay, context) by {
    unfold moves_with_source(pair, delay, context)
  }

  // These keep the proof quick.
  prove every at in pair.cases() { pair.source.updates.has(at) }
  prove every at in judged.supporting { pair.cases().has(at) }
  prove every at in odd.moved { judged.supporting.has(at) }

  spec narrowest = min(context.margin * 2, 30m)
  prove if schedule.keeps_to_two_times(pair.source, narrowest, context.local) {
    not moves_together
  } by {
    schedule.two_times_are_not_three(
      pair.source,
      odd.moved,
      narrowest,
      schedule.leeway(delay),
      context.local,
    )
  }

  Connection { ..found, verdict: if moves_together { :likely } else { :scheduled } }
}

// Staff have given the verdict, so the cases are counted but not weighed. Returns none if the
// watcher has never seen the target follow the source.
pub fn assess_confirmed(pair: Pair, within: Duration?, context: Context) -> Connection? {
  claim result?.delay == Delay.learn(pair, context.margin)
  claim if result is some(found) {
    found.pair == pair
      and found.verdict is :confirmed
      and found.within == within
      and found.is_exact(context)
  }

  var found = Connection {
    pair,
    delay: try Delay.learn(pair, context.margin),
    counts: Counts {},
    past_misses: 0,
    off_schedule_days: 0,
    verdict: :confirmed,
    within,
  }

  found.counts = pair.judge_all(pair.cases(), found.late_after(), context.now).counts()
  found
}

pub fn Connection.follows_at_least(self, percent: Int) -> Bool {
  @counts.supporting * 100 >= (@counts.supporting + @past_misses) * percent
}
