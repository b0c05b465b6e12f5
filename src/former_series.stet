// The names that the first release gave to series, which rejections may have been saved under.
// What this module returns for a file must never change.
import ./series { placeholder }

const layouts: [Str] = [
  "Y-m-d+", "YMD+", "m-d-Y+", "d-m-Y+", "MDY+", "DMY+", "d?N?Y+", "N?d-Y+", "Y?N?d+",
  "E", "Y?M", "yMD", "Y?W", "Y?N", "N?Y", "Y?T", "T?Y", "Y",
]

const continuing_layouts: [Str] = ["M?D", "d", "N", "T"]

pub fn name_of(path: Str) -> Text {
  var parts = List<Text>()
  for part in path.split('/') {
    stem = part.cut('.').0
    if parts.last() == placeholder and series.first_fit(continuing_layouts, stem) == stem.size {
      parts.push(placeholder + part[stem.size..])
    } else {
      parts.push(series.without_dates(part, layouts))
    }
  }

  parts.join("/")
}

// The dates that may now take in what's beside them: a year, a day of six digits, and a folder's
// day.
const sample_dates: List<Text> = List.filled_by(100, n => "{2000 + n}") + ["270108", "01"]

// Makes up files that would have had this name, one for each series that they'd be in today.
pub fn possible_files(name: Str) -> List<Text> {
  pieces = name.split_text(placeholder)
  var starts: List<Text> = [pieces[0]]
  for count in 1..pieces.size {
    wanted = pieces[..count + 1].join(placeholder)
    longer = starts.flat_map(start => sample_dates.map(date => start + date + pieces[count]))
    fitting = longer.filter(start => name_of(start) == wanted)
    starts = Map.of(fitting, start => (series.name_of(start), start)).values()
  }

  starts
}
