// The chains that flows make up, and the steps in them that a discounted pair is a shortcut past.
import ./connection { Connection }
import ./timeline { Timeline }

pub type Chains {
  // For each target, the series that lead to it, however far back.
  earlier: Map<Text, Set<Text>>,
  // For a link that's discounted, the sources that the map has in its place.
  stand_ins: Map<(Text, Text), List<Text>>,
  sources: Map<Text, Source>,
}

pub data Source { timeline: read Timeline }

pub fn Chains.of(map: [Connection]) -> Chains {
  stand_ins = find_stand_ins(map)
  links = map.filter(found => { found.verdict.is_flow or stand_ins.has(found.pair.names()) })

  by_target = links.map(link => link.pair.names()).group_by(names => names.1)
  Chains {
    earlier: Map.of(by_target.keys(), target => (target, leading_to(target, by_target))),
    stand_ins,
    sources: Map.of(links, link => (link.pair.source.name, Source { timeline: link.pair.source })),
  }
}

// A blind series has no misses, so in time the map takes A -> B -> C for two reports of a blind A.
// B -> C is still a link of the chain if its delay is the steadier.
fn find_stand_ins(map: [Connection]) -> Map<(Text, Text), List<Text>> {
  flows = Set.of(map.filter_map(found => {
    if found.verdict.is_flow or found.verdict is :indirect { found.pair.names() } else { none }
  }))

  likely = map.filter(found => found.verdict is :likely).group_by(found => found.pair.target.name)
  var stand_ins = Map<(Text, Text), List<Text>>()
  for found in map {
    if found.verdict is not :indirect { continue }
    for rival in likely.get(found.pair.target.name) else continue {
      if found.delay.spread() <= rival.delay.spread()
          and flows.has((rival.pair.source.name, found.pair.source.name)) {
        stand_ins.get_or_insert(found.pair.names(), []).push(rival.pair.source.name)
      }
    }
  }

  stand_ins
}

fn leading_to(target: Str, by_target: Map<Text, List<(Text, Text)>>) -> Set<Text> {
  var found = Set<Text>(), waiting: List<Text> = [target]
  while waiting.pop() is some(name) {
    for (source, _) in by_target.get(name) else continue {
      if found.add(source) { waiting.push(source) }
    }
  }

  found
}

// It's greater for each step of a chain than for the one before.
pub fn Chains.depth(self, name: Str) -> Int { @earlier.get(name)?.size else 0 }

fn Chains.leads_to(self, source: Str, target: Str) -> Bool {
  source != target and @earlier.get(target) is some(names) and names.has(source)
}

pub fn Chains.is_between(self, step: Str, found: Connection) -> Bool {
  @leads_to(found.pair.source.name, step) and @leads_to(step, found.pair.target.name)
}

// The series that the map relies on to warn of this pair's target, in the pair's place.
pub fn Chains.steps_passed(self, found: Connection) -> List<Source> {
  var names = List<Text>()
  if @earlier.get(found.pair.target.name) is some(earlier) {
    names = earlier.filter_map(name => if @is_between(name, found) { name } else { none })
  }

  if @stand_ins.get(found.pair.names()) is some(sources) { names.extend(sources) }
  names.map(name => @sources[name])
}
