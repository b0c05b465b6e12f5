// Learns how long a target takes to follow its source.
import ./cases { Pair }

// `quick`, `usual` and `slow` are the 10th, 50th and 90th percentiles, so that a follow-up that was
// days late doesn't hold back later warnings. Differences below `margin` mean nothing.
pub data Delay { quick: Duration, usual: Duration, slow: Duration, margin: Duration }

// Returns none if the watcher has never seen the target follow.
pub fn Delay.learn(pair: Pair, margin: Duration) -> Delay? {
  cases = pair.cases()
  var delays = List<Duration>()
  for index, at in cases {
    next = pair.target.first_after(at) else break

    // A follow-up belongs to the source's last update before it.
    is_last = not (cases.get(index + 1) is some(later) and later < next)
    if is_last and not pair.was_blind(at, next) { delays.push(next - at) }
  }

  if delays.is_empty() { return none }
  delays.sort()
  last = delays.size - 1
  Delay { quick: delays[last / 10], usual: delays[last / 2], slow: delays[last * 9 / 10], margin }
}

// How long a follow-up may take before it counts as missing.
pub fn Delay.allowed(self) -> Duration {
  claim if @slow >= 0s { result >= @slow }

  @slow + max(@slow / 2, @margin)
}

// How far from `usual` an ordinary follow-up may be.
pub fn Delay.spread(self) -> Duration { @slow - @quick + @margin }
