// The series that staff have said are one, though their files have different names.
import json { Json }
import ./former_series { Naming, Successors, current_release, name_in, second_release }
import ./series

// Each earlier name leads straight to the current one, so there can't be a chain or a loop.
pub type Renames { pub readonly current_names: Map<Text, Text>, pub readonly naming: Naming = 2 }
  claim every _, name in @current_names { not @current_names.has(name) }

pub Renames is Json { is_saved = true }

pub fn Renames.new() -> Renames {
  claim every name: Text { result.current(name) == name }

  Renames { current_names: Map(), naming: current_release }
}

// Returns these renames under the names that their files' series have today.
pub fn Renames.carried_over(self, series_by_file: Map<Text, Text>) -> Renames {
  claim result.naming == current_release
  claim result.carries_over(self, series_by_file)

  if @naming == current_release { return self }

  // Adding each rename again would be slow, and most names are as they were.
  successors = Successors.new([@naming], series_by_file, :one_series)
  var unchanged = copy @current_names
  unchanged.retain((earlier, later) => {
    successors.of(earlier).all(name => name == earlier)
      and successors.of(later).all(name => name == later)
  })

  var renames = Renames { current_names: unchanged, naming: current_release }
  for earlier, later in @current_names {
    invariant renames.naming == current_release
    invariant every from, to in @current_names {
      if (unchanged.has(from) or not _rest.has(from))
          and successors.recorded.has(from)
          and successors.recorded.has(to) {
        every one in successors.recorded[from] {
          every other in successors.recorded[to] { renames.current(one) == renames.current(other) }
        }
      }
    }

    if not unchanged.has(earlier) { renames.join(successors.of(earlier), successors.of(later)) }
  }

  renames
}

// Any two files that the second release had joined are still one series.
pub spec fn Renames.carries_over(self, saved: Renames, series_by_file: Map<Text, Text>) -> Bool {
  if saved.naming == current_release { return @current_names == saved.current_names }
  every one, one_series in series_by_file {
    every other, other_series in series_by_file {
      if saved.current_names.get(name_in(second_release, one)) == name_in(second_release, other) {
        @current(one_series) == @current(other_series)
      }
    }
  }
}

// Makes all of these one series, under the newest of the later names.
fn Renames.join(edit self, earlier: Set<Text>, later: Set<Text>) {
  claim @naming == old @naming
  claim every one in earlier {
    every other in later { @current(one) == @current(other) }
  }

  claim every one: Text {
    every other: Text {
      if (old self).current(one) == (old self).current(other) { @current(one) == @current(other) }
    }
  }

  newest = later.keys().last() else return
  for name in earlier.union(later) { @add(name, newest) }
}

// The name that a series is shown under.
pub fn Renames.current(self, name: Str) -> Text {
  claim not @current_names.has(result)
  claim @current_names.has(name) or result == name

  @current_names.get(name) else name
}

// Makes two series one, under the second's current name.
pub fn Renames.add(edit self, from: Str, to: Str) {
  // Each of the first one's names goes with it, and no other name changes.
  claim every name: Text {
    was = (old self).current(name)
    @current(name) == if was == (old self).current(from) { (old self).current(to) } else { was }
  }

  (earlier, later) = (@current(from), @current(to))
  if earlier == later { return }

  var current_names = copy @current_names
  for each, name in @current_names {
    invariant every key: Text {
      was = @current_names.get(key)
      current_names.get(key)
        == if was == earlier and not _rest.has(key) { some(later) } else { was }
    }

    if name == earlier { current_names[each] = later }
  }

  current_names[earlier] = later
  @current_names = current_names
}

pub fn Renames.current_pair(self, pair: (Text, Text)) -> (Text, Text) {
  (@current(pair.0), @current(pair.1))
}

// The current names of the series that staff may mean, by a series' name or a file's.
pub fn Renames.meanings(self, name: Str) -> List<Text> {
  [@current(name), @current(series.name_of(name))]
}

// The earlier names of each series that has any, by its current name.
pub fn Renames.earlier_names(self) -> Map<Text, List<Text>> {
  claim @are_earlier_names(result)

  @current_names.keys().group_by(earlier => @current(earlier))
}

pub spec fn Renames.are_earlier_names(self, lists: Map<Text, List<Text>>) -> Bool {
  (every earlier, name in @current_names { lists.get(name) is some(list) and list.has(earlier) })
    and every name, list in lists {
      every earlier in list { @current_names.get(earlier) == name }
    }
}
