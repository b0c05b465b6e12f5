// Compares two looks at the tree, to find what inotify doesn't report: a write from another machine
// or through a mapping, a folder that can't be read, and a disk that's mounted in the tree.
import io
import unix

pub data Survey {
  at: Moment,  // when it began
  top_identity: (Int, Int),
  devices: Set<Int>,
  files: Map<Text, io.Stat> = Map(),
  unwatched: Set<Text> = Set(),  // paths that are ignored or unreadable
}

pub fn Survey.is_of_same_tree(self, earlier: Survey) -> Bool {
  @top_identity == earlier.top_identity and @devices == earlier.devices
}

// The names in the events that could explain a difference between two surveys.
pub data Heard { changed: Set<Text> = Set(), touched: Set<Text> = Set() }

pub fn Heard.add(edit self, name: Str, kind: unix.ChangeKind) {
  match kind {
    :closed_after_write => {}  // A write through a mapping is reported only as this.
    :metadata_changed => @touched.add(name)
    else => @changed.add(name)
  }
}

// A `touch` or a `chmod` explains a new time, and nothing else.
fn Heard.explains(self, name: Str, was: io.Stat?, now: io.Stat) -> Bool {
  @changed.has(name) or (@touched.has(name) and was?.size == now.size and was?.inode == now.inode)
}

// The files that have changed in a way that no event explains, from before this survey or after it.
pub fn Survey.unexplained_since(self, earlier: Survey, before: Heard, after: Heard) -> List<Text> {
  @files.filter_map((name, now) => {
    was = copy earlier.files.get(name)
    if was == now or before.explains(name, was, now) or after.explains(name, was, now) {
      return none
    }

    name
  })
}

// The links that stand where these series had a folder. Nothing behind a link is watched. One with
// a date in its path is left out, or a link to an old year's archive would blind every later year.
pub fn Survey.links_above(self, series_names: Set<Text>) -> Set<Text> {
  var links = Set<Text>()
  for name in series_names {
    for at, byte in name.bytes {
      if byte == '/' and @files.get(name[..at])?.kind == :link { links.add(name[..at]) }
    }
  }

  links
}
