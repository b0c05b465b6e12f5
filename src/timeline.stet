// What's known of one series: when it updated, and when nobody could have seen it do so.

// Both ends are included.
pub data Period { from: Moment, to: Moment }

pub spec fn covers(periods: [Period], at: Moment) -> Bool {
  any period in periods { period.from <= at <= period.to }
}

// Periods that lie inside others are left out, so that the rest are in order at both ends.
pub type Blindness { pub readonly periods: List<Period> }
  claim is_in_order(@periods)

spec fn is_in_order(periods: [Period]) -> Bool {
  every j in 0..periods.size {
    every i in 0..j {
      periods[i].from <= periods[j].from and periods[i].to <= periods[j].to
    }
  }
}

spec fn Period.contains(self, other: Period) -> Bool { @from <= other.from and other.to <= @to }

pub fn Blindness.of(given: [Period]) -> Blindness {
  // No blind time is lost, and none is made up.
  claim every period in given {
    any kept in result.periods { kept.contains(period) }
  }

  claim every kept in result.periods { given.has(kept) }

  sorted = given.sorted_by(period => period.from)
  var periods = List<Period>()
  for at, period in sorted {
    invariant every kept in periods { sorted[..at].has(kept) }

    if periods.last() is some(last) and period.to <= last.to { continue }
    periods.push(period)
  }

  Blindness { periods }
}

pub fn Blindness.overlaps(self, from: Moment, to: Moment) -> Bool {
  claim result == any period in @periods { period.from <= to and from <= period.to }

  first = @periods.partition_point(period => period.to < from)
  first < @periods.size and @periods[first].from <= to
}

// `changed_unseen` is the last time that the series was found to have changed while the watcher was
// blind. That's no evidence of a flow, but it shows that the series isn't stale.
pub type Timeline {
  pub readonly name: Text,
  pub readonly updates: List<Moment>,
  pub readonly blind: Blindness,
  pub readonly changed_unseen: Moment?,
}
  claim every j in 0..@updates.size {
    every i in 0..j { @updates[i] <= @updates[j] }
  }

pub fn Timeline.new(
  name: Str,
  updates: [Moment],
  blind: [Period],
  changed_unseen: Moment? = none,
) -> Timeline {
  claim is_permutation(result.updates, updates)
  claim every at: Moment { covers(result.blind.periods, at) == covers(blind, at) }

  Timeline { name, updates: updates.sorted(), blind: Blindness.of(blind), changed_unseen }
}

pub fn Timeline.first_after(self, moment: Moment) -> Moment? {
  claim if result is some(first) { first > moment and @updates.has(first) }
  claim every update in @updates {
    if update > moment { result is some(first) and first <= update }
  }

  @updates.get(@updates.partition_point(update => update <= moment))
}

pub spec fn Timeline.is_unchanged_since(self, moment: Moment) -> Bool {
  (every update in @updates { update <= moment })
    and not (@changed_unseen is some(found) and found > moment)
}

pub fn Timeline.has_changed_since(self, moment: Moment) -> Bool {
  claim result == not @is_unchanged_since(moment)

  @first_after(moment) is not none or (@changed_unseen is some(found) and found > moment)
}
