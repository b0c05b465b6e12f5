// The flows that staff have confirmed, by the names of their source and target series.
import json { Json }
import time
import ./rejections { Rejections }
import ./renames { Renames }

// `within` is the least time that the target is allowed.
pub data Confirmation { within: time.Seconds? } where not (within is some(length) and length <= 0s)

fn Confirmation.least_time(self) -> Duration { @within else 0s }

pub data Confirmations { pairs: Map<(Text, Text), Confirmation> }
  where pairs.all((pair, _) => pair.0 != pair.1)

pub Confirmations is Json { is_saved = true }

pub fn Confirmations.new() -> Confirmations { Confirmations { pairs: Map() } }

// Returns these confirmations under their series' current names. Where several become one, it has
// the longest `within`, so that a rename never cuts short the time that staff allowed.
pub fn Confirmations.renamed(self, renames: Renames) -> Confirmations {
  claim result.carries_over(self, renames)

  var pairs = Map<(Text, Text), Confirmation>()
  for saved, confirmation in @pairs {
    pair = renames.current_pair(saved)

    // A flow's two ends can be joined once it has been rejected, which leaves it in this list.
    if pair.0 == pair.1 { continue }
    if pairs.get(pair) is some(kept) and kept.least_time() >= confirmation.least_time() { continue }
    pairs[pair] = confirmation
  }

  Confirmations { pairs }
}

// It has each saved flow between two series, with no less time, and only on terms that were saved.
pub spec fn Confirmations.carries_over(self, saved: Confirmations, renames: Renames) -> Bool {
  (every names, given in saved.pairs {
    pair = renames.current_pair(names)
    pair.0 == pair.1
      or (@pairs.get(pair) is some(kept) and (kept.within else 0s) >= (given.within else 0s))
  })
    and every pair, kept in @pairs {
      any names, given in saved.pairs { renames.current_pair(names) == pair and given == kept }
    }
}

// A rejection ends a confirmation just by being saved, so that a crash can't leave half of it done.
pub fn Confirmations.without(self, rejected: Rejections) -> Confirmations {
  claim result.are_in_force(self, rejected)

  var pairs = copy @pairs
  pairs.retain((pair, _) => not rejected.pairs.has(pair))
  Confirmations { pairs }
}

// It has each saved confirmation that hasn't been rejected, and no others.
pub spec fn Confirmations.are_in_force(self, saved: Confirmations, rejected: Rejections) -> Bool {
  every pair: (Text, Text) {
    @pairs.get(pair) == if rejected.pairs.has(pair) { none } else { saved.pairs.get(pair) }
  }
}

// In the map's order.
pub fn Confirmations.names(self) -> List<(Text, Text)> { @pairs.keys().sorted() }

pub fn Confirmations.targets(self) -> Set<Text> {
  claim every name: Text {
    result.has(name) == any pair, _ in @pairs { pair.1 == name }
  }

  Set.of(@pairs.keys().map(pair => pair.1))
}

// Finds a pair by any names of its series or of their files, which the journal needn't have.
pub fn Confirmations.find(self, source: Str, target: Str, renames: Renames) -> (Text, Text)? {
  (sources, targets) = (renames.meanings(source), renames.meanings(target))
  @names().first_where(pair => sources.has(pair.0) and targets.has(pair.1))
}
