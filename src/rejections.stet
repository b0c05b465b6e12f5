// The connections that staff have ruled out, by the names of their source and target series.
import json { Json }
import ./former_series { Release }
import ./renames { Renames }
import ./series

pub type Rejections { pub readonly pairs: Set<(Text, Text)> }
  // Nothing withdraws a rejection.
  claim every method {
    every pair in old @pairs { @pairs.has(pair) }
  }

pub Rejections is Json { is_saved = true }

pub fn Rejections.new() -> Rejections { Rejections { pairs: Set() } }

pub fn Rejections.add(edit self, pair: (Text, Text)) {
  claim @pairs.has(pair)
  claim every each in @pairs { each == pair or (old @pairs).has(each) }

  @pairs.add(pair)
}

// It has each saved pair, and today's series of any two files whose names in an earlier release are
// a saved pair, under the names that staff have since given them too.
pub spec fn Rejections.carries_over(
  self,
  saved: Rejections,
  series_by_file: Map<Text, Text>,
  renames: Renames,
) -> Bool {
  (every pair in saved.pairs { @covers(pair, renames) })
    and every source, source_series in series_by_file {
      every target, target_series in series_by_file {
        if saved.had(source, target) { @covers((source_series, target_series), renames) }
      }
    }
}

spec fn Rejections.had(self, source: Str, target: Str) -> Bool {
  @pairs.has((Release.first.name_of(source), Release.first.name_of(target)))
    or @pairs.has((Release.second.name_of(source), Release.second.name_of(target)))
}

spec fn Rejections.covers(self, pair: (Text, Text), renames: Renames) -> Bool {
  @pairs.has(pair) and @pairs.has(renames.current_pair(pair))
}

// Returns these rejections, along with each under the names that its files' series have today.
pub fn Rejections.renamed(self, series_by_file: Map<Text, Text>, renames: Renames) -> Rejections {
  claim result.carries_over(self, series_by_file, renames)

  if @pairs.is_empty() { return self }  // This only saves time.

  recorded = recorded_names(series_by_file)
  var pairs = copy @pairs
  for pair in @pairs {
    invariant every done in @pairs {
      if not _rest.has(done) and recorded.has(done.0) and recorded.has(done.1) {
        every source in recorded[done.0] {
          every target in recorded[done.1] { pairs.has((source, target)) }
        }
      }
    }

    add_every_pair(edit pairs, names_today(pair.0, recorded), names_today(pair.1, recorded))
  }

  prove every pair in @pairs { pairs.has(pair) }
  prove every source, source_series in series_by_file {
    every target, target_series in series_by_file {
      if @had(source, target) { pairs.has((source_series, target_series)) }
    }
  }

  Rejections { pairs: with_current_names(pairs, renames) }
}

fn with_current_names(pairs: Set<(Text, Text)>, renames: Renames) -> Set<(Text, Text)> {
  claim every pair in pairs { result.has(pair) and result.has(renames.current_pair(pair)) }

  // A rename rules out no connection but those that were rejected under another name.
  claim every found in result {
    any pair in pairs { found == pair or found == renames.current_pair(pair) }
  }

  var all = copy pairs
  for pair in pairs { all.add(renames.current_pair(pair)) }
  all
}

fn add_every_pair(edit pairs: Set<(Text, Text)>, sources: Set<Text>, targets: Set<Text>) {
  claim every pair in old pairs { pairs.has(pair) }
  claim every source in sources {
    every target in targets { pairs.has((source, target)) }
  }

  for source in sources {
    for target in targets { pairs.add((source, target)) }
  }
}

// Today's series of the files, by each name that a rejection may have for them.
fn recorded_names(series_by_file: Map<Text, Text>) -> Map<Text, Set<Text>> {
  claim every file, name in series_by_file {
    result.get(Release.first.name_of(file)) is some(names) and names.has(name)
  }

  claim every file, name in series_by_file {
    result.get(Release.second.name_of(file)) is some(names) and names.has(name)
  }

  var recorded = Map<Text, Set<Text>>()
  for _, name in series_by_file { recorded.get_or_insert(name, Set()).add(name) }
  Release.first.add_successors(edit recorded, series_by_file)
  Release.second.add_successors(edit recorded, series_by_file)

  recorded
}

// A name alone doesn't say whether plan_{date}-45 was for 2026 or for 2044-45, so that's guessed
// only if the journal has lost its files.
fn names_today(name: Str, recorded: Map<Text, Set<Text>>) -> Set<Text> {
  claim if recorded.get(name) is some(names) { result == names }

  if recorded.get(name) is some(names) { return names }
  guesses = Release.all.flat_map(release => release.possible_files(name)) + [name]
  Set.of(guesses.map(file => series.name_of(file)))
}
