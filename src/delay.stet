// Learns how long a target takes to follow its source.
import ./cases { Pair }

// `quick`, `usual` and `slow` are the 10th, 50th and 90th percentiles, so that a follow-up that was
// days late doesn't hold back later warnings. Differences below `margin` mean nothing.
pub data Delay { quick: Duration, usual: Duration, slow: Duration, margin: Duration }

// How long the target took to follow the case at `index`, if it did so in full view, and no later
// case came first.
pub spec fn delay_after(pair: Pair, index: Int) -> Duration? {
  at = try pair.cases().get(index)
  next = try pair.target.first_after(at)
  is_last = every later in pair.cases()[index + 1..] { later >= next }
  if is_last and pair.was_watched(at, next) { next - at } else { none }
}

pub spec fn delays_seen(pair: Pair) -> [Duration] {
  range_list(0, pair.cases().size).filter_map(index => delay_after(pair, index))
}

// A percentile that falls between two of the delays is the shorter one.
pub spec fn is_percentile(value: Duration, percent: Int, delays: [Duration]) -> Bool {
  rank = (delays.size - 1) * percent / 100
  delays.count(delay => delay < value) <= rank < delays.count(delay => delay <= value)
}

pub spec fn Delay.is_learned_from(self, pair: Pair, margin: Duration) -> Bool {
  opaque
  is_percentile(@quick, 10, delays_seen(pair))
    and is_percentile(@usual, 50, delays_seen(pair))
    and is_percentile(@slow, 90, delays_seen(pair))
    and @margin == margin
}

// Returns none if the watcher has never seen the target follow.
pub fn Delay.learn(pair: Pair, margin: Duration) -> Delay? {
  claim (result is none) == delays_seen(pair).is_empty()
  claim if result is some(delay) { delay.is_learned_from(pair, margin) }

  // A report that takes no longer than it usually does is never late.
  claim if result is some(delay) {
    0s < delay.quick <= delay.usual <= delay.slow <= delay.allowed()
  }

  delays = measure(pair).sorted()
  if delays.is_empty() { return none }
  Delay {
    quick: percentile(delays, 10),
    usual: percentile(delays, 50),
    slow: percentile(delays, 90),
    margin,
  }
}

fn measure(pair: Pair) -> List<Duration> {
  claim result == delays_seen(pair)
  claim every delay in result { delay > 0s }

  cases = pair.cases()
  var delays = List<Duration>()
  for index, at in cases {
    next = pair.own_follow_up_given(at, () => cases.get(index + 1)) else continue
    if not pair.was_blind(at, next) { delays.push(next - at) }
  }

  delays
}

fn percentile(sorted: [Duration], percent: Int) -> Duration {
  require not sorted.is_empty(), 0 <= percent <= 100
  proved require sorted.is_sorted()
  claim is_percentile(result, percent, sorted)

  rank = (sorted.size - 1) * percent / 100
  prove sorted[rank..].count(delay => delay < sorted[rank]) == 0

  // Every delay up to the rank is at most the one that's there.
  prove sorted[..rank + 1].count(delay => delay <= sorted[rank]) == rank + 1
  sorted[rank]
}

// How long a follow-up may take before it counts as missing.
pub fn Delay.allowed(self) -> Duration {
  claim if @slow >= 0s { result >= @slow }
  claim result >= @slow + @slow / 2 and result >= @slow + @margin
  claim result == @slow + @slow / 2 or result == @slow + @margin

  @slow + max(@slow / 2, @margin)
}

// How far from `usual` an ordinary follow-up may be.
pub fn Delay.spread(self) -> Duration { @slow - @quick + @margin }
