// Each update of a source is one case for or against its feeding a target.
import ./timeline { Blindness, Timeline, covers }

pub data Pair { source: read Timeline, target: read Timeline }

pub type Outcome = supporting | contradicting | blind | waiting

pub data Counts { supporting: Int = 0, contradicting: Int = 0, blind: Int = 0, waiting: Int = 0 }

// The cases that are for or against, by their times, and the numbers of the others.
pub type Judged {
  pub readonly supporting: List<Moment> = [],
  pub readonly contradicting: List<Moment> = [],
  pub readonly blind: Int = 0,
  pub readonly waiting: Int = 0,
}
  claim @supporting.is_sorted()

pub fn Judged.counts(self) -> Counts {
  Counts {
    supporting: @supporting.size,
    contradicting: @contradicting.size,
    blind: @blind,
    waiting: @waiting,
  }
}

pub fn Pair.names(self) -> (Text, Text) { (@source.name, @target.name) }

pub spec fn Pair.was_watched(self, from: Moment, to: Moment) -> Bool {
  (every period in @source.blind.periods { period.to < from or to < period.from })
    and every period in @target.blind.periods { period.to < from or to < period.from }
}

pub fn Pair.was_blind(self, from: Moment, to: Moment) -> Bool {
  claim result == not @was_watched(from, to)

  @source.blind.overlaps(from, to) or @target.blind.overlaps(from, to)
}

pub spec fn Pair.is_blind_at(self, at: Moment) -> Bool {
  covers(@source.blind.periods, at) or covers(@target.blind.periods, at)
}

// The microseconds in which both series were in view. A blind period includes its ends, so one is
// lost only if it both begins and ends blind.
pub spec fn Pair.time_in_view(self, from: Moment, to: Moment) -> Int {
  decreases max(to.micros() - from.micros(), 0)
  claim 0 <= result <= max(to.micros() - from.micros(), 0)

  if to <= from { return 0 }
  is_lost = @is_blind_at(to - 1us) and @is_blind_at(to)
  @time_in_view(from, to - 1us) + if is_lost { 0 } else { 1 }
}

// Time in view adds up.
pub proof fn splits_at(pair: Pair, from: Moment, middle: Moment, to: Moment) {
  require from <= middle <= to
  decreases to.micros() - middle.micros()
  claim pair.time_in_view(from, to)
    == pair.time_in_view(from, middle) + pair.time_in_view(middle, to)

  if middle < to { splits_at(pair, from, middle, to - 1us) }
}

proof fn blind_time_is_lost(pair: Pair, from: Moment, to: Moment) {
  require every at: Moment {
    if from <= at <= to { pair.is_blind_at(at) }
  }

  decreases max(to.micros() - from.micros(), 0)
  claim pair.time_in_view(from, to) == 0

  if from < to { blind_time_is_lost(pair, from, to - 1us) }
}

// Some moment was in view, and so were all but the first and the last.
spec fn Pair.is_clear(self, from: Moment, to: Moment) -> Bool {
  (every at: Moment {
    if from < at < to { not @is_blind_at(at) }
  }) and not (@is_blind_at(from) and @is_blind_at(from + 1us))
}

proof fn clear_time_counts(pair: Pair, from: Moment, to: Moment) {
  require from <= to, pair.is_clear(from, to)
  decreases to.micros() - from.micros()
  claim pair.time_in_view(from, to) == to.micros() - from.micros()

  if from < to { clear_time_counts(pair, from, to - 1us) }
}

// The first moment by which both series have been in view together for `length` in total. Returns
// none unless that's before `now`.
pub fn Pair.end_of_wait(self, since: Moment, length: Duration, now: Moment) -> Moment? {
  require length > 0s
  claim if result is some(end) {
    since <= end < now and @time_in_view(since, end) >= length.micros()
  }

  claim every other: Moment {
    if since <= other < now and @time_in_view(since, other) >= length.micros() {
      result is some(end) and end <= other
    }
  }

  blind = Blindness.of(@source.blind.periods + @target.blind.periods)
  prove every moment: Moment { covers(blind.periods, moment) == @is_blind_at(moment) }
  var at = since, left = length
  for index, period in blind.periods {
    invariant since <= at and left > 0s
    invariant @time_in_view(since, at) + left.micros() == length.micros()
    invariant every done in blind.periods[..index] { done.to <= at or done.to < done.from }

    if period.to < max(period.from, at) { continue }

    // It may overlap the period before, or follow it with no moment between them.
    is_joined = period.from <= at + 1us and blind.overlaps(at, at)
    in_view = if is_joined { 0s } else { period.from - at }
    if left <= in_view { break }

    spec begins = max(period.from, at)
    prove @time_in_view(at, period.to) == in_view.micros() by {
      if is_joined {
        // All of it is blind.
        blind_time_is_lost(self, at, period.to)
      } else {
        clear_time_counts(self, at, begins)
        blind_time_is_lost(self, begins, period.to)
        splits_at(self, at, begins, period.to)
      }
    }

    proof splits_at(self, since, at, period.to)
    left -= in_view
    at = period.to
  }

  // The rest of the wait is clear.
  prove at + left == at or @is_clear(at, at + left)
  prove every other: Moment {
    if at <= other <= at + left {
      @time_in_view(since, other) == @time_in_view(since, at) + other.micros() - at.micros()
    }
  } by {
    if at < other <= at + left {
      clear_time_counts(self, at, other)
      splits_at(self, since, at, other)
    }
  }

  prove every other: Moment {
    if since <= other <= at { @time_in_view(since, other) <= @time_in_view(since, at) }
  } by {
    if since <= other <= at { splits_at(self, since, other, at) }
  }

  if at + left < now { at + left } else { none }
}

// Judges the source's update `at` by whether the target followed within `allowed`.
pub fn Pair.judge(self, at: Moment, allowed: Duration, now: Moment) -> Outcome {
  // It supports the connection just if the watcher saw everything up to a follow-up that was on
  // time.
  claim (result == :supporting)
    == any update in @target.updates { at < update <= at + allowed and @was_watched(at, update) }

  // It contradicts it just if the watcher saw all of the allowed time go by without one.
  claim (result == :contradicting)
    == (at + allowed < now
      and @was_watched(at, at + allowed)
      and every update in @target.updates { update <= at or update > at + allowed })

  due = at + allowed
  if @target.first_after(at) is some(next) and next <= due {
    return if @was_blind(at, next) { :blind } else { :supporting }
  }

  if now <= due { :waiting } else if @was_blind(at, due) { :blind } else { :contradicting }
}

// The source's updates that are cases. They begin with the last one before the target's first, so
// that a new report isn't blamed for the time before it existed.
pub fn Pair.cases(self) -> [Moment] {
  claim result.size <= @source.updates.size
    and result == @source.updates[@source.updates.size - result.size..]
  claim if @target.updates.first() is some(first) {
    (every at in @source.updates {
      result.has(at) or (result.size > 0 and at < result[0] < first)
    }) and every index in 1..result.size { result[index] >= first }
  } else {
    result.is_empty()
  }

  first = @target.updates.first() else return []
  earlier = @source.updates.partition_point(update => update < first)
  @source.updates[max(earlier - 1, 0)..]
}

// The cases that the target hasn't changed since, as far as anyone knows.
pub fn Pair.unanswered(self) -> [Moment] {
  claim every at in result { @source.updates.has(at) and @target.is_unchanged_since(at) }
  claim result == @cases().filter(at => @target.is_unchanged_since(at))

  cases = @cases()
  answered = cases.partition_point(at => @target.has_changed_since(at))

  // The cases are in order, so the target has changed since each of the earlier ones.
  prove cases[..answered].filter(at => @target.is_unchanged_since(at)) == []
  prove cases[answered..].filter(at => @target.is_unchanged_since(at)) == cases[answered..]
  prove cases == cases[..answered] + cases[answered..]
  cases[answered..]
}

// No later update of the source shares its follow-up.
pub spec fn is_last_save(pair: Pair, at: Moment) -> Bool {
  opaque
  pair.target.first_after(at) is some(next)
    and every later in pair.source.updates { not (at < later < next) }
}

// The follow-up that belongs to the source's update `at`, if there is one.
pub fn Pair.own_follow_up(self, at: Moment) -> Moment? {
  claim result == if is_last_save(self, at) { @target.first_after(at) } else { none }

  @own_follow_up_given(at, () => @source.first_after(at))
}

// A follow-up belongs to the source's last save before it. A caller that's going through the saves
// in order can give the next one, and so save a search.
pub fn Pair.own_follow_up_given(self, at: Moment, next_save: fn() -> Moment?) -> Moment? {
  follow_up = try @target.first_after(at)
  if next_save() is some(later) and later < follow_up { none } else { follow_up }
}

pub spec fn Pair.has_counts(
  self,
  cases: [Moment],
  allowed: Duration,
  now: Moment,
  counts: Counts,
) -> Bool {
  counts.supporting == cases.count(at => @judge(at, allowed, now) == :supporting)
    and counts.contradicting == cases.count(at => @judge(at, allowed, now) == :contradicting)
    and counts.blind == cases.count(at => @judge(at, allowed, now) == :blind)
    and counts.waiting == cases.count(at => @judge(at, allowed, now) == :waiting)
}

pub fn Pair.judge_all(self, cases: [Moment], allowed: Duration, now: Moment) -> Judged {
  proved require cases.is_sorted()
  claim result.supporting == cases.filter(at => @judge(at, allowed, now) == :supporting)
  claim result.contradicting == cases.filter(at => @judge(at, allowed, now) == :contradicting)
  claim @has_counts(cases, allowed, now, result.counts())
  claim result.supporting.size + result.contradicting.size + result.blind + result.waiting
    == cases.size

  var judged = Judged {}
  for at in cases {
    match @judge(at, allowed, now) {
      :supporting => judged.supporting.push(at)
      :contradicting => judged.contradicting.push(at)
      :blind => judged.blind += 1
      :waiting => judged.waiting += 1
    }
  }

  judged
}
