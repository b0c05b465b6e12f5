// Weighs a pair's past misses. One broken script can miss for weeks, and that says no more against
// an established flow than a single miss does.
import ./cases { Judged, Pair }

pub const min_supporting = 5
const supporting_per_miss = 4

// All of a pair's misses with no update of the target between them.
pub data Outage { misses: List<Moment>, was_holding: Bool }

pub fn is_holding(supporting: Int, misses: Int) -> Bool {
  claim result == (supporting >= 5 and supporting >= 4 * misses)

  supporting >= min_supporting and supporting >= supporting_per_miss * misses
}

// What this many of its misses count as.
pub fn Outage.weigh(self, misses: Int) -> Int {
  claim result == if @was_holding and misses > 1 { 1 } else { misses }

  if @was_holding { min(misses, 1) } else { misses }
}

pub fn weight(outages: [Outage]) -> Int { outages.sum(each => each.weigh(each.misses.size)) }

// The outages from before the target last changed.
pub fn find(pair: Pair, judged: Judged) -> List<Outage> {
  // Misses are in one outage just if the target's next update after them is the same.
  claim result.map(each => each.misses[..])
    == judged.contradicting
      .filter(at => not pair.target.is_unchanged_since(at))
      .chunks_by(at => pair.target.first_after(at))

  // The pair was holding just if it had five supporting cases by then, and four for each miss.
  claim every index, each in result {
    so_far = judged.supporting.count(at => at < each.misses[0])
    each.was_holding == (so_far >= 5 and so_far >= 4 * weight(result[..index]))
  }

  past = judged.contradicting.filter(at => pair.target.has_changed_since(at))
  var outages = List<Outage>(), earlier = 0
  for misses in past.chunks_by(at => pair.target.first_after(at)) {
    so_far = judged.supporting.partition_point(at => at < misses[0])
    outage = Outage { misses, was_holding: is_holding(so_far, earlier) }
    earlier += outage.weigh(misses.size)
    outages.push(outage)
  }

  outages
}
