// Compares two looks at the tree, to find what inotify doesn't report: a write from another machine
// or through a mapping, a folder that can't be read, and a disk that's mounted in the tree.
import io

pub data Survey {
  at: Moment,  // when it began
  top_identity: (Int, Int),
  devices: Set<Int>,
  files: Map<Text, io.Stat> = Map(),
  unwatched: Set<Text> = Set(),  // paths that are ignored or unreadable
}

pub fn Survey.is_of_same_tree(self, earlier: Survey) -> Bool {
  @top_identity == earlier.top_identity and @devices == earlier.devices
}

pub fn Survey.changed_since(self, earlier: Survey) -> List<Text> {
  @files.filter_map((name, stat) => if earlier.files.get(name) == stat { none } else { name })
}
