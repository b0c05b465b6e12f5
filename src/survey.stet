// Compares two looks at the tree, to find what inotify doesn't report: a write from another machine
// or through a mapping, a folder that can't be read, and a disk that's mounted in the tree.
import io

pub data Survey {
  at: Moment,  // when it began
  top_identity: (Int, Int),
  devices: Set<Int>,
  files: Map<Text, io.Stat> = Map(),
  unwatched: Set<Text> = Set(),  // paths that are ignored or unreadable
}

pub fn Survey.is_of_same_tree(self, earlier: Survey) -> Bool {
  @top_identity == earlier.top_identity and @devices == earlier.devices
}

pub fn Survey.changed_since(self, earlier: Survey) -> List<Text> {
  @files.filter_map((name, stat) => if earlier.files.get(name) == stat { none } else { name })
}

// The links that stand where these series had a folder. Nothing behind a link is watched. One with
// a date in its path is left out, or a link to an old year's archive would blind every later year.
pub fn Survey.links_above(self, series_names: Set<Text>) -> Set<Text> {
  var links = Set<Text>()
  for name in series_names {
    for at, byte in name.bytes {
      if byte == '/' and @files.get(name[..at])?.kind == :link { links.add(name[..at]) }
    }
  }

  links
}
