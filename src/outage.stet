// Weighs a pair's past misses. One broken script can miss for weeks, and that says no more against
// an established flow than a single miss does.
import ./cases { Judged, Pair, is_last_save }

pub const min_supporting = 5
const supporting_per_miss = 4

// All of a pair's misses with no update of the target between them.
pub data Outage { misses: List<Moment>, was_holding: Bool }

pub fn is_holding(supporting: Int, misses: Int) -> Bool {
  claim result == (supporting >= 5 and supporting >= 4 * misses)

  supporting >= min_supporting and supporting >= supporting_per_miss * misses
}

// What this many of its misses count as.
pub fn Outage.weigh(self, misses: Int) -> Int {
  claim result == if @was_holding and misses > 1 { 1 } else { misses }

  if @was_holding { min(misses, 1) } else { misses }
}

pub fn weight(outages: [Outage]) -> Int { outages.sum(each => each.weigh(each.misses.size)) }

// The misses from before the target last changed. They're in one outage just if the target's next
// update after them is the same.
pub spec fn misses_by_outage(pair: Pair, judged: Judged) -> [[Moment]] {
  judged.contradicting
    .filter(at => not pair.target.is_unchanged_since(at))
    .chunks_by(at => pair.target.first_after(at))
}

// One supporting case for each follow-up, however many share it.
pub spec fn followed(pair: Pair, judged: Judged) -> [Moment] {
  judged.supporting.filter(at => is_last_save(pair, at))
}

// The pair had five follow-ups before the outage, and four for each earlier miss.
spec fn began_holding(misses: [Moment], follow_ups: [Moment], earlier: Int) -> Bool {
  first = misses.first() else return false
  so_far = follow_ups.count(at => at < first)
  so_far >= 5 and so_far >= 4 * earlier
}

pub spec fn weight_of(outages: [[Moment]], follow_ups: [Moment]) -> Int {
  claim result >= 0

  last = outages.last() else return 0
  earlier = weight_of(outages[..outages.size - 1], follow_ups)
  earlier + if began_holding(last, follow_ups, earlier) { 1 } else { last.size }
}

// The outages from before the target last changed.
pub fn find(pair: Pair, judged: Judged) -> List<Outage> {
  spec expected = misses_by_outage(pair, judged)
  spec follow_ups = followed(pair, judged)
  claim result.size == expected.size
  claim every index, each in result {
    each.misses == expected[index]
      and each.was_holding
        == began_holding(each.misses, follow_ups, weight_of(expected[..index], follow_ups))
  }

  claim result.sum(each => each.weigh(each.misses.size)) == weight_of(expected, follow_ups)

  past = judged.contradicting.filter(at => pair.target.has_changed_since(at))
  runs = past.chunks_by(at => pair.target.first_after(at))
  prove runs == expected
  var outages = List<Outage>(), earlier = 0, last_saves = List<Moment>(), tried = 0
  for done, misses in runs {
    invariant earlier == weight_of(expected[..done], follow_ups)
    invariant earlier == outages.sum(each => each.weigh(each.misses.size))
    invariant last_saves == judged.supporting[..tried].filter(at => is_last_save(pair, at))

    // Finding every follow-up would slow the map, and the first few usually settle it.
    while tried < judged.supporting.size and not is_holding(last_saves.size, earlier) {
      invariant last_saves == judged.supporting[..tried].filter(at => is_last_save(pair, at))

      at = judged.supporting[tried]
      if pair.own_follow_up(at) is not none { last_saves.push(at) }
      tried += 1
    }

    proof first_few_settle_it(pair, judged, tried, misses[0])
    outage = Outage {
      misses,
      was_holding: is_holding(count_before(last_saves, misses[0]), earlier),
    }

    earlier += outage.weigh(misses.size)
    outages.push(outage)
  }

  outages
}

// The first few have all the follow-ups before `end`, or else are all before it.
proof fn first_few_settle_it(pair: Pair, judged: Judged, tried: Int, end: Moment) {
  spec few = judged.supporting[..tried].filter(at => is_last_save(pair, at))
  spec in_all = followed(pair, judged).count(at => at < end)

  require 0 <= tried <= judged.supporting.size

  claim few.count(at => at < end) == min(in_all, few.size)

  spec rest = judged.supporting[tried..].filter(at => is_last_save(pair, at))
  prove judged.supporting == judged.supporting[..tried] + judged.supporting[tried..]
  if judged.supporting.get(tried) is some(next) and next < end {
    prove every at in few { at < end }
  } else {
    prove every at in rest { at >= end }
  }
}

fn count_before(sorted: [Moment], end: Moment) -> Int {
  proved require sorted.is_sorted()
  claim result == sorted.count(at => at < end)

  sorted.partition_point(at => at < end)
}
