// The names that earlier releases gave to series, which staff's rulings may have been saved under.
// The name that it gives a file for an earlier release must never change.
import ./series { placeholder }

const layouts: [Str] = [
  "Y-m-d+", "YMD+", "m-d-Y+", "d-m-Y+", "MDY+", "DMY+", "d?N?Y+", "N?d-Y+", "Y?N?d+",
  "E", "Y?M", "yMD", "Y?W", "Y?N", "N?Y", "Y?T", "T?Y", "Y",
]

const continuing_layouts: [Str] = ["M?D", "d", "N", "T"]

// A new number is given to each release that changes what counts as a date. The second's names
// lasted until dates could begin at a capital, or be wrapped in text.
pub type Release = Int where 1 <= it <= 3

pub const first_release: Release = 1
pub const second_release: Release = 2
pub const current_release: Release = 3

// The Release whose names a saved list has. The first saved only rejections, which don't say.
pub type Naming = Int where 2 <= it <= 3

// The name that this release gave to a file's series.
pub fn name_in(release: Release, path: Str) -> Text {
  if release == first_release { return first_name_of(path) }
  if release == second_release { return series.name_parts(path, :unbroken).join("/") }
  series.name_of(path)
}

fn first_name_of(path: Str) -> Text {
  var parts = List<Text>()
  for part in path.split('/') {
    stem = part.cut('.').0
    if parts.last() == placeholder and series.first_fit(continuing_layouts, stem) == stem.size {
      parts.push(placeholder + part[stem.size..])
    } else {
      parts.push(series.without_dates(part, layouts, :unbroken))
    }
  }

  parts.join("/")
}

// The dates that may now take in what's beside them: a year, a month, a day of six digits, and a
// folder's day.
const sample_dates: List<Text> = List.filled_by(100, n => "{2000 + n}") + ["202701", "270108", "01"]

// Makes up files that would have had this name, one for each series that they'd be in today.
fn possible_files(release: Release, name: Str) -> List<Text> {
  if release == current_release { return [name] }  // A series' name reads as one of its files.

  pieces = name.split_text(placeholder)
  var starts: List<Text> = [pieces[0]]
  for count in 1..pieces.size {
    wanted = pieces[..count + 1].join(placeholder)
    longer = starts.flat_map(start => sample_dates.map(date => start + date + pieces[count]))
    fitting = longer.filter(start => name_in(release, start) == wanted)
    starts = Map.of(fitting, start => (outlook(start), start)).values()
  }

  starts
}

// Two starts of a path are alike if they're named alike today, even with a wrapped day to follow.
fn outlook(start: Str) -> List<Text> {
  ["", "01_", "01/01_"].map(rest => series.name_of(start + rest))
}

// What a saved name is taken to mean if the journal has lost its files. A name alone doesn't say
// whether plan_{date}-45 was for 2026 or for 2044-45, and which mistake is worse depends on the
// ruling.
pub type Guess =
  // For a rejection, a missing guess would bring its connection back, and that must never happen.
  | every_series
  // For the others, each extra guess would put a made-up flow on the map, or join series for good.
  | one_series

// Leads from the names that rulings were saved under to the series that their files are in today.
pub type Successors {
  pub readonly recorded: Map<Text, Set<Text>>,
  releases: List<Release>,
  guess: Guess,
}

// The rulings may have been saved by any of `releases`.
pub fn Successors.new(
  releases: [Release],
  series_by_file: Map<Text, Text>,
  guess: Guess,
) -> Successors {
  claim every release in releases {
    if release < current_release {
      leads_to_each_series(result.recorded, release, series_by_file)
    }
  }

  var recorded = Map<Text, Set<Text>>()
  for release in releases { add_successors(edit recorded, release, series_by_file) }
  Successors { recorded, releases, guess }
}

spec fn leads_to_each_series(
  recorded: Map<Text, Set<Text>>,
  release: Release,
  series_by_file: Map<Text, Text>,
) -> Bool {
  every file, name in series_by_file {
    recorded.get(name_in(release, file)) is some(names) and names.has(name)
  }
}

// Adds today's series of each file, under this release's name for it.
fn add_successors(
  edit recorded: Map<Text, Set<Text>>,
  release: Release,
  series_by_file: Map<Text, Text>,
) {
  claim if release < current_release { leads_to_each_series(recorded, release, series_by_file) }
  claim every former, had in old recorded {
    recorded.get(former) is some(names) and every name in had { names.has(name) }
  }

  for file, name in series_by_file {
    // Naming a file is slow, and today's name is already known.
    former = if release == current_release { name } else { name_in(release, file) }
    recorded.get_or_insert(former, Set()).add(name)
  }
}

// The series that a saved name stands for today.
pub fn Successors.of(self, name: Str) -> Set<Text> {
  claim if @recorded.get(name) is some(names) { identical(result, names) }

  if @recorded.get(name) is some(names) { return names }

  guesses =
    @releases.flat_map(release => possible_files(release, name)).map(file => series.name_of(file))
  match @guess {
    :every_series => Set.of(guesses)
    :one_series => Set.of([guesses.first_where(guess => guess != name) else name])
  }
}

// Each pair of series that a saved pair stands for today.
pub fn Successors.of_pair(self, saved: (Text, Text)) -> List<(Text, Text)> {
  claim if @recorded.get(saved.0) is some(sources) and @recorded.get(saved.1) is some(targets) {
    every source in sources {
      every target in targets { result.has((source, target)) }
    }
  }

  (sources, targets) = (@of(saved.0), @of(saved.1))
  var pairs = List<(Text, Text)>()
  for source in sources {
    for target in targets { pairs.push((source, target)) }
  }

  pairs
}
