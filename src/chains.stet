// The chains that flows make up, and the steps in them that a discounted pair is a shortcut past.
import ./connection { Connection }
import ./timeline { Timeline }

pub type Chains {
  // For each target, the series that lead to it, however far back.
  earlier: Map<Text, Set<Text>>,
  // For each displaced link, the earlier steps that the map gives as its target's source instead.
  displaced_by: Map<(Text, Text), List<Text>>,
  // Each step that leads to another, by its name.
  steps: Map<Text, Step>,
}

pub data Step { timeline: read Timeline }

// A chain's links are the map's flows, and the links that have been displaced from it.
pub fn Chains.of(map: [Connection]) -> Chains {
  displaced_by = find_displaced(map)
  links = map.filter(found => found.verdict.is_flow or displaced_by.has(found.pair.names()))
  by_target = links.map(link => link.pair.names()).group_by(names => names.1)
  Chains {
    earlier: Map.of(by_target.keys(), target => (target, leading_to(target, by_target))),
    displaced_by,
    steps: Map.of(links, link => (link.pair.source.name, Step { timeline: link.pair.source })),
  }
}

// In a chain A -> B -> C, a blind A has no misses, while B goes on collecting them. So in time the
// map calls A -> C likely and B -> C indirect, as it would for two reports of one extract. The link
// B -> C has then been displaced by A.
fn find_displaced(map: [Connection]) -> Map<(Text, Text), List<Text>> {
  may_feed = Set.of(map.filter_map(found => {
    if found.verdict.is_flow or found.verdict is :indirect { found.pair.names() } else { none }
  }))

  likely = map.filter(found => found.verdict is :likely).group_by(found => found.pair.target.name)
  var displaced_by = Map<(Text, Text), List<Text>>()
  for link in map {
    if link.verdict is not :indirect { continue }
    for rival in likely.get(link.pair.target.name) else continue {
      if has_displaced(rival, link, may_feed) {
        displaced_by.get_or_insert(link.pair.names(), []).push(rival.pair.source.name)
      }
    }
  }

  displaced_by
}

// With A -> C as the rival and B -> C as the link, the three are taken for a chain if A may feed B,
// and C's delay from B is at least as steady as its delay from A.
fn has_displaced(rival: Connection, link: Connection, may_feed: Set<(Text, Text)>) -> Bool {
  link.delay.spread() <= rival.delay.spread()
    and may_feed.has((rival.pair.source.name, link.pair.source.name))
}

fn leading_to(target: Str, by_target: Map<Text, List<(Text, Text)>>) -> Set<Text> {
  var found = Set<Text>(), waiting: List<Text> = [target]
  while waiting.pop() is some(name) {
    for (source, _) in by_target.get(name) else continue {
      if found.add(source) { waiting.push(source) }
    }
  }

  found
}

// It's greater for each step of a chain than for the one before.
pub fn Chains.depth(self, name: Str) -> Int { @earlier.get(name)?.size else 0 }

fn Chains.leads_to(self, source: Str, target: Str) -> Bool {
  source != target and @earlier.get(target) is some(names) and names.has(source)
}

pub fn Chains.is_between(self, step: Str, found: Connection) -> Bool {
  @leads_to(found.pair.source.name, step) and @leads_to(step, found.pair.target.name)
}

// The series that the map relies on to warn of this pair's target, in the pair's place.
pub fn Chains.steps_passed(self, found: Connection) -> List<Step> {
  var names = List<Text>()
  if @earlier.get(found.pair.target.name) is some(earlier) {
    names = earlier.filter_map(name => if @is_between(name, found) { name } else { none })
  }

  if @displaced_by.get(found.pair.names()) is some(rivals) { names.extend(rivals) }
  names.map(name => @steps[name])
}
