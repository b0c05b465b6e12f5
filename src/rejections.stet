// The connections that staff have ruled out, by the names of their source and target series.
import json { Json }
import ./former_series { Successors, current_release, first_release, name_in, second_release }
import ./renames { Renames }

pub type Rejections { pub readonly pairs: Set<(Text, Text)> }
  // Nothing withdraws a rejection.
  claim every method {
    every pair in old @pairs { @pairs.has(pair) }
  }

pub Rejections is Json { is_saved = true }

pub fn Rejections.new() -> Rejections { Rejections { pairs: Set() } }

pub fn Rejections.add(edit self, pair: (Text, Text)) {
  claim @pairs.has(pair)
  claim every each in @pairs { each == pair or (old @pairs).has(each) }

  @pairs.add(pair)
}

// Returns these rejections, along with each under the names that its files' series have today.
pub fn Rejections.carried_over(self, series_by_file: Map<Text, Text>) -> Rejections {
  claim result.carries_over(self, series_by_file)

  if @pairs.is_empty() { return self }  // This only saves time.

  // The list doesn't say which release saved each pair.
  releases = [first_release, second_release, current_release]
  successors = Successors.new(releases, series_by_file, :every_series)
  var pairs = copy @pairs
  for saved in @pairs {
    invariant every done in @pairs {
      if not _rest.has(done)
          and successors.recorded.has(done.0)
          and successors.recorded.has(done.1) {
        every source in successors.recorded[done.0] {
          every target in successors.recorded[done.1] { pairs.has((source, target)) }
        }
      }
    }

    pairs.extend(successors.of_pair(saved))
  }

  Rejections { pairs }
}

// It has each saved pair, and today's series of any two files whose names in an earlier release are
// a saved pair.
pub spec fn Rejections.carries_over(
  self,
  saved: Rejections,
  series_by_file: Map<Text, Text>,
) -> Bool {
  (every pair in saved.pairs { @pairs.has(pair) })
    and every source, source_series in series_by_file {
      every target, target_series in series_by_file {
        if saved.had(source, target) { @pairs.has((source_series, target_series)) }
      }
    }
}

spec fn Rejections.had(self, source: Str, target: Str) -> Bool {
  @pairs.has((name_in(first_release, source), name_in(first_release, target)))
    or @pairs.has((name_in(second_release, source), name_in(second_release, target)))
}

// Returns these rejections, along with each under the names that staff have since given its series.
pub fn Rejections.renamed(self, renames: Renames) -> Rejections {
  claim result.follows_renames(self, renames)

  var pairs = copy @pairs
  for pair in @pairs { pairs.add(renames.current_pair(pair)) }
  Rejections { pairs }
}

// It has each earlier pair under both its names, and a rename rules out no other connection.
pub spec fn Rejections.follows_renames(self, before: Rejections, renames: Renames) -> Bool {
  (every pair in before.pairs { @pairs.has(pair) and @pairs.has(renames.current_pair(pair)) })
    and every found in @pairs {
      any pair in before.pairs { found == pair or found == renames.current_pair(pair) }
    }
}
