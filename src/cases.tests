import ./timeline { Period }

// With so few minutes, ties and overlaps are common.
type Minute = Int where 0 <= it <= 20
type Length = Int where 0 <= it <= 5

fn minute(n: Int) -> Moment { Moment.epoch() + 1m * n }

fn timeline(updates: [Minute], gaps: [(Minute, Length)] = []) -> Timeline {
  blind = gaps.map(((from, length)) => Period { from: minute(from), to: minute(from + length) })
  Timeline.new("a", updates.map(n => minute(n)), blind)
}

test "each outcome" {
  source = timeline([0, 5, 10, 19])
  target = timeline([2, 12], [(11, 0)])
  pair = Pair { source, target }
  outcomes = pair.cases().map(at => pair.judge(at, 2m, minute(20)))
  expect outcomes == [:supporting, :contradicting, :blind, :waiting]
}

test "a new report isn't blamed for the time before it existed" {
  source = timeline([0, 5, 10, 15])
  target = timeline([11, 16])
  expect Pair { source, target }.cases() == [minute(10), minute(15)]
}

test "the counts match a model that steps through each minute" (
  sources: List<Minute>,
  targets: List<Minute>,
  source_gaps: List<(Minute, Length)>,
  target_gaps: List<(Minute, Length)>,
  allowed: Length,
  now: Minute,
) {
  var expected = Counts {}
  for start in sources {
    var was_blind = false, was_followed = false
    for n in start..=start + allowed {
      if (source_gaps + target_gaps).any(((from, length)) => from <= n <= from + length) {
        was_blind = true
      }

      was_followed = n > start and targets.any(update => update == n)
      if was_followed { break }
    }

    if not was_followed and now <= start + allowed {
      expected.waiting += 1
    } else if was_blind {
      expected.blind += 1
    } else if was_followed {
      expected.supporting += 1
    } else {
      expected.contradicting += 1
    }
  }

  source = timeline(sources, source_gaps)
  target = timeline(targets, target_gaps)
  expect Pair { source, target }.judge_all(source.updates, 1m * allowed, minute(now)).counts()
    == expected
}

type Wait = Int where 1 <= it <= 25

test "a wait ends when a model that steps through each minute has seen enough" (
  source_gaps: List<(Minute, Length)>,
  target_gaps: List<(Minute, Length)>,
  since: Minute,
  wait: Wait,
  later: Wait,
) {
  var end = Int(since), seen = 0
  while seen < wait {
    if not (source_gaps + target_gaps).any(((from, length)) => from <= end < from + length) {
      seen += 1
    }

    end += 1
  }

  source = timeline([], source_gaps)
  target = timeline([], target_gaps)
  now = since + later
  expect Pair { source, target }.end_of_wait(minute(since), 1m * wait, minute(now))
    == if end < now { minute(end) } else { none }
}

test "a wait that's longer than all of time never ends" {
  series = timeline([], [(3, 2)])
  expect Pair { source: series, target: series }.end_of_wait(minute(0), 24h * 99_999_999, minute(9))
    is none
}
