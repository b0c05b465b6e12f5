// The flows that staff have confirmed, by the names of their source and target series.
import json { Json }
import time
import ./former_series { Naming, Successors, current_release, name_in, second_release }
import ./rejections { Rejections }
import ./renames { Renames }

// `within` is the least time that the target is allowed.
pub data Confirmation { within: time.Seconds? } where not (within is some(length) and length <= 0s)

fn Confirmation.least_time(self) -> Duration { @within else 0s }

pub data Confirmations { pairs: Map<(Text, Text), Confirmation>, naming: Naming = 2 }
  where pairs.all((pair, _) => pair.0 != pair.1)

pub Confirmations is Json { is_saved = true }

pub fn Confirmations.new() -> Confirmations {
  Confirmations { pairs: Map(), naming: current_release }
}

// Returns these confirmations under the names that their files' series have today.
pub fn Confirmations.carried_over(self, series_by_file: Map<Text, Text>) -> Confirmations {
  claim result.naming == current_release
  claim result.carries_over(self, series_by_file)

  if @naming == current_release { return self }

  successors = Successors.new([@naming], series_by_file, :one_series)
  var pairs = Map<(Text, Text), Confirmation>()
  for saved, confirmation in @pairs {
    invariant every done, given in @pairs {
      if not _rest.has(done)
          and successors.recorded.has(done.0)
          and successors.recorded.has(done.1) {
        every source in successors.recorded[done.0] {
          every target in successors.recorded[done.1] { allows(pairs, (source, target), given) }
        }
      }
    }

    confirm_each(edit pairs, successors.of_pair(saved), confirmation)
  }

  Confirmations { pairs, naming: current_release }
}

// It has each flow that the second release saved, between its files' series, with no less time.
pub spec fn Confirmations.carries_over(
  self,
  saved: Confirmations,
  series_by_file: Map<Text, Text>,
) -> Bool {
  if saved.naming == current_release { return @pairs == saved.pairs }
  every source, source_series in series_by_file {
    every target, target_series in series_by_file {
      if saved.pairs.get((name_in(second_release, source), name_in(second_release, target)))
          is some(given) {
        allows(@pairs, (source_series, target_series), given)
      }
    }
  }
}

spec fn allows(
  pairs: Map<(Text, Text), Confirmation>,
  pair: (Text, Text),
  given: Confirmation,
) -> Bool {
  pair.0 == pair.1
    or (pairs.get(pair) is some(kept) and (kept.within else 0s) >= (given.within else 0s))
}

fn confirm_each(
  edit pairs: Map<(Text, Text), Confirmation>,
  added: [(Text, Text)],
  confirmation: Confirmation,
) {
  claim every pair, given in old pairs { allows(pairs, pair, given) }
  claim every pair, _ in pairs { (old pairs).has(pair) or pair.0 != pair.1 }
  claim every pair in added { allows(pairs, pair, confirmation) }

  for pair in added { keep_longest(edit pairs, pair, confirmation) }
}

// Where several confirmations become one, it has the longest `within`, so that a new name never
// cuts short the time that staff allowed.
fn keep_longest(
  edit pairs: Map<(Text, Text), Confirmation>,
  pair: (Text, Text),
  confirmation: Confirmation,
) {
  // A flow's two ends can be joined once it has been rejected, which leaves it in the list.
  if pair.0 == pair.1 { return }
  if pairs.get(pair) is some(kept) and kept.least_time() >= confirmation.least_time() { return }
  pairs[pair] = confirmation
}

// Returns these confirmations under their series' current names.
pub fn Confirmations.renamed(self, renames: Renames) -> Confirmations {
  claim result.follows_renames(self, renames)

  var pairs = Map<(Text, Text), Confirmation>()
  for saved, confirmation in @pairs {
    invariant every done, given in @pairs {
      _rest.has(done) or allows(pairs, renames.current_pair(done), given)
    }

    invariant every pair, kept in pairs {
      any names, given in @pairs { renames.current_pair(names) == pair and given == kept }
    }

    keep_longest(edit pairs, renames.current_pair(saved), confirmation)
  }

  Confirmations { pairs, naming: @naming }
}

// It has each saved flow between two series, with no less time, and only on terms that were saved.
pub spec fn Confirmations.follows_renames(self, saved: Confirmations, renames: Renames) -> Bool {
  (every names, given in saved.pairs { allows(@pairs, renames.current_pair(names), given) })
    and every pair, kept in @pairs {
      any names, given in saved.pairs { renames.current_pair(names) == pair and given == kept }
    }
}

// A rejection ends a confirmation just by being saved, so that a crash can't leave half of it done.
pub fn Confirmations.without(self, rejected: Rejections) -> Confirmations {
  claim result.are_in_force(self, rejected)

  var pairs = copy @pairs
  pairs.retain((pair, _) => not rejected.pairs.has(pair))
  Confirmations { pairs, naming: @naming }
}

// It has each saved confirmation that hasn't been rejected, and no others.
pub spec fn Confirmations.are_in_force(self, saved: Confirmations, rejected: Rejections) -> Bool {
  every pair: (Text, Text) {
    @pairs.get(pair) == if rejected.pairs.has(pair) { none } else { saved.pairs.get(pair) }
  }
}

// In the map's order.
pub fn Confirmations.names(self) -> List<(Text, Text)> { @pairs.keys().sorted() }

pub fn Confirmations.targets(self) -> Set<Text> {
  claim every name: Text {
    result.has(name) == any pair, _ in @pairs { pair.1 == name }
  }

  Set.of(@pairs.keys().map(pair => pair.1))
}

// Finds a pair by any names of its series or of their files, which the journal needn't have.
pub fn Confirmations.find(self, source: Str, target: Str, renames: Renames) -> (Text, Text)? {
  (sources, targets) = (renames.meanings(source), renames.meanings(target))
  @names().first_where(pair => sources.has(pair.0) and targets.has(pair.1))
}
