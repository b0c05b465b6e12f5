// The times that the watcher has vouched for. Each watched period is given as its end, by its
// start.
import time
import ./timeline { Period, covers }

pub const dawn = Moment.from_ms(time.min_millis)
pub const end_of_time = Moment.from_ms(time.max_millis)

// The moment is inside one watched period, and no other touches it.
pub spec fn is_watched_once(watched: Map<Moment, Moment>, at: Moment) -> Bool {
  any from, to in watched {
    from < at < to and every other, end in watched { other == from or end < at or at < other }
  }
}

// All the time that wasn't watched just once.
pub fn blind_periods(watched: Map<Moment, Moment>) -> List<Period> {
  proved require every from, to in watched { from <= to }
  claim every at: Moment {
    if dawn <= at <= end_of_time { covers(result, at) == not is_watched_once(watched, at) }
  }

  var blind = gaps(watched)
  blind.push(Period { from: dawn, to: watched.keys().min() else end_of_time })
  blind.push(Period { from: watched.values().max() else dawn, to: end_of_time })
  blind
}

// The times between watched periods. If the clock was set back, some times were watched twice.
// Nobody can tell the order of the updates in those, so they're gaps too.
pub fn gaps(watched: Map<Moment, Moment>) -> List<Period> {
  proved require every from, to in watched { from <= to }
  claim every at: Moment { not (covers(result, at) and is_watched_once(watched, at)) }
  claim every at: Moment {
    covers(result, at)
      or is_watched_once(watched, at)
      or (every from, _ in watched { at <= from })
      or every _, to in watched { to <= at }
  }

  starts = watched.keys().sorted()
  spans = starts.map(from => Period { from, to: watched[from] })
  prove every j in 0..spans.size {
    every i in 0..j { spans[i].from < spans[j].from }
  }

  prove every from, to in watched { spans.has(Period { from, to }) }
  prove every at: Moment { is_watched_once(watched, at) == is_inside_one(spans, at) }
  gaps_between(spans)
}

spec fn is_inside_one(spans: [Period], at: Moment) -> Bool {
  any span in spans {
    span.from < at < span.to
      and every other in spans { other.from == span.from or other.to < at or at < other.from }
  }
}

fn gaps_between(spans: [Period]) -> List<Period> {
  proved require every span in spans { span.from <= span.to }
  proved require every j in 0..spans.size {
    every i in 0..j { spans[i].from < spans[j].from }
  }

  claim every at: Moment { not (covers(result, at) and is_inside_one(spans, at)) }
  claim every at: Moment {
    covers(result, at)
      or is_inside_one(spans, at)
      or (every span in spans { at <= span.from })
      or every span in spans { span.to <= at }
  }

  var gaps = List<Period>()
  var end = (spans.first() else return gaps).to
  for index in 1..spans.size {
    invariant every done in spans[..index] { done.to <= end }
    invariant any done in spans[..index] { done.to == end }

    // No gap so far has any time that was watched just once.
    invariant every at: Moment { not (covers(gaps, at) and is_inside_one(spans, at)) }

    // They have all the other time up to `end`.
    invariant every at: Moment {
      if spans[0].from < at < end { covers(gaps, at) or is_inside_one(spans[..index], at) }
    }

    span = spans[index]
    gaps.push(Period { from: min(end, span.from), to: max(span.from, min(end, span.to)) })
    end = max(end, span.to)
  }

  gaps
}
