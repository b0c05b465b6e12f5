// Files whose names differ only in a date are one series, whose name has {date} in its place.
//
// Rejections, confirmations and renames are saved under these names, so a change to what counts as
// a date has to keep the older names, as former_series does. That module shares `name_parts` and
// the fields of the layouts, so add a step or a field rather than change one.
import time

pub const placeholder = `{date}`
const separators = ascii_set("-_. ")
const terms: [Str] = ["spring", "summer", "fall", "autumn", "winter"]

// Each character of a layout stands for one field (see `field_size`). The first layout that fits
// wins, so longer ones come first.
const full_day_layouts: [Str] = [
  "Y-m-d+", "YMD+", "m-d-Y+", "d-m-Y+", "MDY+", "DMY+",
  "d?N?Y+", "d?N,Y+", "N?d-Y+", "N?d,Y+", "Y?N?d+",
]

const short_day_layouts: [Str] = [
  "y-m=d+", "yMD+", "m-d=y+", "d-m=y+", "MDy+", "DMy+",
  "d?N?y+", "d?N,y+", "N?d-y+", "N?d,y+", "y?N?d+",
]

// Ten digits may also read as a day and a time, but then they could take in a number after them.
const other_layouts: [Str] =
  ["E"] + short_day_layouts + ["Y?M", "Y?W", "Y?N", "N?Y", "Y?T", "T?Y", "A", "Y"]

const time_layouts: [Str] = ["@h:s:s", "@h:s"]

// Inside a folder that's named for a date, these go on with it, as in 2027/01/08.
const continuing_layouts: [Str] = ["M?D", "d", "N", "T"]

// With a two-digit year, a folder is only named for a date if those below it make a whole day.
const folder_day_layouts: [Str] = ["y/m/d", "y/N/d", "y/MD", "yM/d", "y?N/d", "N?y/d"]

// With a four-digit year, such a day may have other text on either side.
const wrapped_day_layouts: [Str] = ["Y/m/d", "Y/N/d", "Y/M?D", "Y?M/d", "Y?N/d", "N?Y/d"]

// Whether a capital after a small letter starts a new word. It didn't in earlier releases.
pub type Words = unbroken | split_at_capitals

// Returns the name of the series that a file belongs to.
pub fn name_of(path: Str) -> Text {
  var parts = name_parts(path, :split_at_capitals)
  written = path.split('/').list()
  for index in 0..parts.size - 1 {
    if parts[index] != written[index] { replace_wrapped_day(edit parts[index..], written[index..]) }
  }

  parts.join("/")
}

// The folders and the file of a path, with all but wrapped days replaced.
pub fn name_parts(path: Str, words: Words) -> List<Text> {
  var parts = path.split('/').map(part => name_of_part(part, words))
  for index in 0..parts.size {
    if parts.get(index - 1) == placeholder and after_continuation(parts[index]) is some(rest) {
      parts[index] = placeholder + rest
    } else if starts_with_folder_day(parts[index..]) {
      parts[index] = placeholder
    }
  }

  parts
}

// Replaces the rest of a day that begins in the first part, as in aid_2027/01/08_enroll.csv.
fn replace_wrapped_day(edit parts: [Text], written: [Str]) {
  first = without_dates(written[0], full_day_layouts, :split_at_capitals)
  path = first + "/" + written[1..].first_items(2).join("/")
  for at in 0..first.size {
    if not may_start_date(path, at, :split_at_capitals) { continue }
    size = first_fit(wrapped_day_layouts, path.bytes[at..]) else continue
    pieces = path[at..at + size].split('/').list()
    last = pieces.size - 1
    if has_whole_day(written[last]) { continue }

    for index in 1..last { parts[index] = placeholder }
    if (after_continuation(parts[last]) else parts[last].strip_prefix(pieces[last])) is some(rest) {
      parts[last] = placeholder + rest
    }
  }
}

fn has_whole_day(part: Str) -> Bool {
  (first_date(part, full_day_layouts) else first_date(part, short_day_layouts)) is not none
}

// What's left of a part whose stem would go on with its folder's date.
fn after_continuation(part: Str) -> Str? {
  stem = part.cut('.').0
  if first_fit(continuing_layouts, stem) == stem.size { part[stem.size..] } else { none }
}

fn starts_with_folder_day(parts: [Text]) -> Bool {
  path = parts.first_items(3).join("/")
  first_fit(folder_day_layouts, path) is some(size) and is_end_of_stem(path[size..])
}

fn is_end_of_stem(rest: Str) -> Bool { rest.get(0) is none | some('/' | '.') }

// Whole days with four-digit years are taken out first, so that they win any overlap.
fn name_of_part(part: Str, words: Words) -> Text {
  without_dates(without_dates(part, full_day_layouts, words), other_layouts, words)
}

// The year of the first date in a path, if it has four digits. `name` is the path's `name_of`.
pub fn year_of(path: Str, name: Str) -> Int? {
  named_parts = name.split('/').list()
  for index, part in path.split('/').list() {
    if part != named_parts[index] { return year_of_part(part) }
  }

  none
}

fn year_of_part(part: [u8]) -> Int? {
  // As in `name_of_part`, another date can only come first if it doesn't overlap a whole day.
  full_day = first_date(part, full_day_layouts)
  (at, layout) = try (first_date(part[..full_day?.0 else part.size], other_layouts) else full_day)
  year_field = try (layout.find('Y') else layout.find('A'))
  start = at + (try layout_size(layout[..year_field], part[at..]))
  part[start..start + 4].parse_digits(10)
}

// Where the first date starts, and its layout.
fn first_date(name: [u8], layouts: [Str]) -> (Int, Str)? {
  for at in 0..name.size {
    if not may_start_date(name, at, :split_at_capitals) { continue }
    for layout in layouts {
      if first_fit([layout], name[at..], :split_at_capitals) is not none { return (at, layout) }
    }
  }

  none
}

// A path as it would begin a series' name. That's slow to work out, and quick to compare. A folder
// such as 27 or 27/01 is only named for a date along with the rest of its day.
pub type Place {
  name: Text,
  with_days: List<Text>,
  with_wrapped_day: Text?,  // Any text may follow this.
  pub readonly year: Int?,
}

pub fn Place.of(path: Str) -> Place {
  name = name_of(path)
  with_days: List<Text> = [name_of("{path}/0101"), name_of("{path}/01")]
  wrapped = name_of("{path}/01_").trim_suffix("_")
  with_wrapped_day: Text? = if wrapped.ends_with(placeholder) { wrapped } else { none }
  Place { name, with_days, with_wrapped_day, year: year_of(path, name) }
}

// Whether any member of the series could be at this place, or below it.
pub fn Place.may_hold(self, name: Str) -> Bool {
  is_in(name, @name)
    or @with_days.any(start => name.strip_prefix(start) is some(rest) and is_end_of_stem(rest))
    or (@with_wrapped_day is some(start) and name.starts_with(start))
}

pub fn is_in(path: Str, folder: Str) -> Bool {
  path.strip_prefix(folder) is some(rest) and (rest.is_empty() or rest.starts_with("/"))
}

pub fn without_dates(name: Str, layouts: [Str], words: Words) -> Text {
  var pattern = List<u8>(), at = 0
  while at < name.size {
    if may_start_date(name, at, words)
        and first_fit(layouts, name.bytes[at..], words) is some(size) {
      pattern.extend(placeholder)
      at += size
    } else {
      pattern.push(name[at])
      at += 1
    }
  }

  pattern.into_text() else panic("only ASCII was replaced")
}

fn may_start_date(name: [u8], at: Int, words: Words) -> Bool {
  if is_boundary(name, at, :unbroken) {
    return name[at].is_digit() or starts_with_date_word(name[at..])
  }

  // A quarter's Q isn't a name, so it can't begin at a capital.
  is_boundary(name, at, words) and (month_name(name[at..]) else word(name[at..], terms)) is not none
}

// This only saves time, as most words can't fit any layout.
fn starts_with_date_word(text: [u8]) -> Bool {
  text[0].is_letter() and (month_name(text) else field_size('T', text)) is not none
}

// A date can't begin or end in the middle of a number or a word.
fn is_boundary(text: [u8], at: Int, words: Words) -> Bool {
  before = text.get(at - 1) else return true
  after = text.get(at) else return true
  if words is :split_at_capitals and before is 'a'..='z' and after is 'A'..='Z' { return true }
  not (before.is_digit() and after.is_digit()) and not (before.is_letter() and after.is_letter())
}

// The size of the date that `text` starts with.
pub fn first_fit(layouts: [Str], text: [u8], words: Words = :unbroken) -> Int? {
  for layout in layouts {
    size = layout_size(layout, text) else continue
    if is_boundary(text, size, words) { return size }
  }

  none
}

fn layout_size(layout: Str, text: [u8]) -> Int? {
  var size = 0
  for field in layout.bytes {
    if field == '=' and text.get(size) != text[try text.find_in(separators)] { return none }
    size += try field_size(field, text[size..])
  }

  size
}

fn field_size(field: u8, text: [u8]) -> Int? {
  match field {
    'Y' => number(text, 4, 1990, 2099)
    'y' => number(text, 2, 20, 39)
    'M' => number(text, 2, 1, 12)
    'm' => number(text, 2, 1, 12) else number(text, 1, 1, 9)
    'D' => number(text, 2, 1, 31)
    'd' => number(text, 2, 1, 31) else number(text, 1, 1, 9)
    'h' => number(text, 2, 0, 23)
    's' => number(text, 2, 0, 59)                          // a minute or a second
    'E' => number(text, 10, 1_500_000_000, 2_200_000_000)  // seconds since 1970
    'A' => academic_year(text)
    'N' => month_name(text)
    'W' => lettered(text, "w", 2, 53)                        // a week
    'T' => word(text, terms) else lettered(text, "q", 1, 4)  // a term or a quarter
    '-' => separator(text)
    '=' => separator(text)  // `layout_size` sees that it's the same as the first
    '/' => word(text, ["/"])
    ',' => word(text, [", "])
    '?' => separator(text) else 0
    '+' => first_fit(time_layouts, text) else 0
    '@' => word(text, ["t"]) else separator(text) else 0
    ':' => word(text, [":"]) else separator(text) else 0
    else => panic("a layout has an unknown field")
  }
}

fn number(text: [u8], digits: Int, low: Int, high: Int) -> Int? {
  value = try (try text.slice(0, digits)).parse_digits(10)
  if low <= value <= high { digits } else { none }
}

// As in 2026-27.
fn academic_year(text: [u8]) -> Int? {
  size = try layout_size("Y-", text)
  year = try text[..4].parse_digits(10)
  next = (year + 1) % 100
  size + (try number(text[size..], 2, next, next))
}

fn lettered(text: [u8], letter: Str, digits: Int, high: Int) -> Int? {
  size = try word(text, [letter])
  size + (try number(text[size..], digits, 1, high))
}

fn separator(text: [u8]) -> Int? {
  if separators.has(try text.first()) { 1 } else { none }
}

// The E of JunEnroll belongs to the next word.
fn month_name(text: [u8]) -> Int? {
  initial = (try text.first()).lower_ascii()
  for month in time.month_names {
    if month[0].lower_ascii() != initial { continue }  // This only saves time.
    short = word(text, [month.first_bytes(3)]) else continue
    is_whole = word(text, [month]) is some(size) and is_boundary(text, size, :split_at_capitals)
    return if is_whole { month.size } else { short }
  }

  none
}

fn word(text: [u8], words: [Str]) -> Int? {
  words.first_where(each => text.first_items(each.size).equals_no_case_ascii(each))?.size
}
