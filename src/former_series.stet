// The names that earlier releases gave to series, which staff's rulings may have been saved under.
// What this module returns for a file must never change.
import ./series { placeholder }

const layouts: [Str] = [
  "Y-m-d+", "YMD+", "m-d-Y+", "d-m-Y+", "MDY+", "DMY+", "d?N?Y+", "N?d-Y+", "Y?N?d+",
  "E", "Y?M", "yMD", "Y?W", "Y?N", "N?Y", "Y?T", "T?Y", "Y",
]

const continuing_layouts: [Str] = ["M?D", "d", "N", "T"]

// Only rejections were saved under the first release's names. The second's lasted until dates could
// begin at a capital, or be wrapped in text.
pub type Release = first | second

pub fn Release.name_of(self, path: Str) -> Text {
  match self {
    :first => first_name_of(path)
    :second => series.name_parts(path, :unbroken).join("/")
  }
}

fn first_name_of(path: Str) -> Text {
  var parts = List<Text>()
  for part in path.split('/') {
    stem = part.cut('.').0
    if parts.last() == placeholder and series.first_fit(continuing_layouts, stem) == stem.size {
      parts.push(placeholder + part[stem.size..])
    } else {
      parts.push(series.without_dates(part, layouts, :unbroken))
    }
  }

  parts.join("/")
}

// The dates that may now take in what's beside them: a year, a month, a day of six digits, and a
// folder's day.
const sample_dates: List<Text> = List.filled_by(100, n => "{2000 + n}") + ["202701", "270108", "01"]

// Makes up files that would have had this name, one for each series that they'd be in today.
pub fn Release.possible_files(self, name: Str) -> List<Text> {
  pieces = name.split_text(placeholder)
  var starts: List<Text> = [pieces[0]]
  for count in 1..pieces.size {
    wanted = pieces[..count + 1].join(placeholder)
    longer = starts.flat_map(start => sample_dates.map(date => start + date + pieces[count]))
    fitting = longer.filter(start => @name_of(start) == wanted)
    starts = Map.of(fitting, start => (outlook(start), start)).values()
  }

  starts
}

// Two starts of a path are alike if they're named alike today, even with a wrapped day to follow.
fn outlook(start: Str) -> List<Text> {
  ["", "01_", "01/01_"].map(rest => series.name_of(start + rest))
}

// Adds today's series of each file, under this release's name for it.
pub fn Release.add_successors(
  self,
  edit recorded: Map<Text, Set<Text>>,
  series_by_file: Map<Text, Text>,
) {
  claim every file, name in series_by_file {
    recorded.get(@name_of(file)) is some(names) and names.has(name)
  }

  claim every former, had in old recorded {
    recorded.get(former) is some(names) and every name in had { names.has(name) }
  }

  for file, name in series_by_file { recorded.get_or_insert(@name_of(file), Set()).add(name) }
}

// Which release's names a list of rulings has. One name can mean different files in each.
pub type Naming = Int where 2 <= it <= 3

pub const current_naming: Naming = 3

// Today's series of the recorded files, by their names in the second release.
pub type Successors { pub readonly recorded: Map<Text, Set<Text>> }

pub fn Successors.new(series_by_file: Map<Text, Text>) -> Successors {
  claim every file, name in series_by_file {
    result.recorded.get(Release.second.name_of(file)) is some(names) and names.has(name)
  }

  var recorded = Map<Text, Set<Text>>()
  Release.second.add_successors(edit recorded, series_by_file)
  Successors { recorded }
}

// If the journal has lost a series' files, this makes one guess.
pub fn Successors.of(self, name: Str) -> Set<Text> {
  claim if @recorded.get(name) is some(names) { identical(result, names) }

  if @recorded.get(name) is some(names) { return names }
  guesses = Release.second.possible_files(name).map(file => series.name_of(file))
  Set.of([guesses.first_where(guess => guess != name) else name])
}
