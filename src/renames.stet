// The series that staff have said are one, though their files have different names.
import json { Json }
import ./series

// Each earlier name leads straight to the current one, so there can't be a chain or a loop.
pub type Renames { pub readonly current_names: Map<Text, Text> }
  claim every _, name in @current_names { not @current_names.has(name) }

pub Renames is Json { is_saved = true }

pub fn Renames.new() -> Renames {
  claim every name: Text { result.current(name) == name }

  Renames { current_names: Map() }
}

// The name that a series is shown under.
pub fn Renames.current(self, name: Str) -> Text {
  claim not @current_names.has(result)
  claim @current_names.has(name) or result == name

  @current_names.get(name) else name
}

// Makes two series one, under the second's current name.
pub fn Renames.add(edit self, from: Str, to: Str) {
  // Each of the first one's names goes with it, and no other name changes.
  claim every name: Text {
    was = (old self).current(name)
    @current(name) == if was == (old self).current(from) { (old self).current(to) } else { was }
  }

  (earlier, later) = (@current(from), @current(to))
  if earlier == later { return }

  var current_names = copy @current_names
  for each, name in @current_names {
    invariant every key: Text {
      was = @current_names.get(key)
      current_names.get(key)
        == if was == earlier and not _rest.has(key) { some(later) } else { was }
    }

    if name == earlier { current_names[each] = later }
  }

  current_names[earlier] = later
  @current_names = current_names
}

pub fn Renames.current_pair(self, pair: (Text, Text)) -> (Text, Text) {
  (@current(pair.0), @current(pair.1))
}

// The current names of the series that staff may mean, by a series' name or a file's.
pub fn Renames.meanings(self, name: Str) -> List<Text> {
  [@current(name), @current(series.name_of(name))]
}

// The earlier names of each series that has any, by its current name.
pub fn Renames.earlier_names(self) -> Map<Text, List<Text>> {
  claim @are_earlier_names(result)

  @current_names.keys().group_by(earlier => @current(earlier))
}

pub spec fn Renames.are_earlier_names(self, lists: Map<Text, List<Text>>) -> Bool {
  (every earlier, name in @current_names { lists.get(name) is some(list) and list.has(earlier) })
    and every name, list in lists {
      every earlier in list { @current_names.get(earlier) == name }
    }
}
