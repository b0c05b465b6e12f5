// The flows that staff have confirmed, by the names of their source and target series.
import json { Json }
import time
import ./rejections { Rejections }
import ./series

// `within` is the least time that the target is allowed.
pub data Confirmation { within: time.Seconds? } where not (within is some(length) and length <= 0s)

pub data Confirmations { pairs: Map<(Text, Text), Confirmation> }
  where pairs.all((pair, _) => pair.0 != pair.1)

pub Confirmations is Json { is_saved = true }

pub fn Confirmations.new() -> Confirmations { Confirmations { pairs: Map() } }

// A rejection ends a confirmation just by being saved, so that a crash can't leave half of it done.
pub fn Confirmations.without(self, rejected: Rejections) -> Confirmations {
  claim result.are_in_force(self, rejected)

  var pairs = copy @pairs
  pairs.retain((pair, _) => not rejected.pairs.has(pair))
  Confirmations { pairs }
}

// It has each saved confirmation that hasn't been rejected, and no others.
pub spec fn Confirmations.are_in_force(self, saved: Confirmations, rejected: Rejections) -> Bool {
  every pair: (Text, Text) {
    @pairs.get(pair) == if rejected.pairs.has(pair) { none } else { saved.pairs.get(pair) }
  }
}

// In the map's order.
pub fn Confirmations.names(self) -> List<(Text, Text)> { @pairs.keys().sorted() }

pub fn Confirmations.targets(self) -> Set<Text> {
  claim every name: Text {
    result.has(name) == any pair, _ in @pairs { pair.1 == name }
  }

  Set.of(@pairs.keys().map(pair => pair.1))
}

// Finds a pair by the names of its series or of any of their files, which the journal needn't have.
pub fn Confirmations.find(self, source: Str, target: Str) -> (Text, Text)? {
  (sources, targets) = ([source, series.name_of(source)], [target, series.name_of(target)])
  @names().first_where(pair => sources.has(pair.0) and targets.has(pair.1))
}
