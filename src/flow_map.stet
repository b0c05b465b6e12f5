// The connections that are proposed to staff. Everything that's shown or warned of comes from here.
import ./cases { Pair }
import ./confirmations { Confirmations }
import ./connection { Connection, Context }
import ./delay { Delay }
import ./outage
import ./rejections { Rejections }
import ./timeline { Timeline }

// Each pair that qualifies is on the map, unless it was rejected.
pub spec fn is_complete(
  map: [Connection],
  timelines: [Timeline],
  rejected: Rejections,
  context: Context,
) -> Bool {
  every source in timelines { has_pairs_from(map, source, timelines, rejected, context) }
}

spec fn has_pairs_from(
  map: [Connection],
  source: Timeline,
  targets: [Timeline],
  rejected: Rejections,
  context: Context,
) -> Bool {
  every target in targets {
    if belongs(Pair { source, target }, rejected, context) {
      any found in map { found.pair == Pair { source, target } }
    }
  }
}

spec fn belongs(pair: Pair, rejected: Rejections, context: Context) -> Bool {
  pair.source.name != pair.target.name
    and not rejected.pairs.has(pair.names())
    and connection.qualifies(pair, context)
}

// A flow is only discounted as indirect if it has a rival, and its target keeps a likely source.
pub spec fn hides_only_shortcuts(map: [Connection]) -> Bool {
  every found in map {
    if found.verdict is :indirect {
      has_rival(map, found.pair) and any kept in map {
        kept.verdict is :likely and kept.pair.target.name == found.pair.target.name
      }
    }
  }
}

// There's another flow into the pair's target, and a flow between the two sources.
spec fn has_rival(map: [Connection], pair: Pair) -> Bool {
  opaque
  any rival in map {
    rival.verdict is :likely | :indirect
      and rival.pair.target.name == pair.target.name
      and (has_flow(map, pair.source.name, rival.pair.source.name)
        or has_flow(map, rival.pair.source.name, pair.source.name))
  }
}

spec fn has_flow(map: [Connection], source: Str, target: Str) -> Bool {
  opaque
  any found in map {
    found.verdict is :likely | :indirect
      and found.pair.source.name == source
      and found.pair.target.name == target
  }
}

// Returns each pair whose target reliably follows its source, including the discounted ones.
pub fn build(timelines: [Timeline], rejected: Rejections, context: Context) -> List<Connection> {
  claim every found in result { not rejected.pairs.has(found.pair.names()) }
  claim every found in result { found.is_exact(context) and found.is_justified(context) }
  claim every found in result {
    timelines.has(found.pair.source) and timelines.has(found.pair.target)
  }

  claim every found in result { found.pair.source.name != found.pair.target.name }
  claim is_complete(result, timelines, rejected, context)
  claim hides_only_shortcuts(result)

  var connections = find_reliable(timelines, rejected, context)
  mark_indirect(edit connections, context.now)
  connections
}

// Each confirmed pair is on the map as that, if the timelines show its target following.
pub spec fn has_each_confirmed(
  map: [Connection],
  timelines: [Timeline],
  confirmed: Confirmations,
  context: Context,
) -> Bool {
  every source in timelines {
    every target in timelines {
      pair = Pair { source, target }
      if confirmed.pairs.has(pair.names()) and Delay.learn(pair, context.margin) is not none {
        any found in map { found.pair == pair and found.verdict is :confirmed }
      }
    }
  }
}

// The connection is one that staff confirmed, on the terms that they gave.
pub spec fn is_as_confirmed(found: Connection, confirmed: Confirmations) -> Bool {
  found.verdict is :confirmed
    and confirmed.pairs.get(found.pair.names()) is some(confirmation)
    and found.within == confirmation.within
}

// Returns the confirmed flows whose targets have been seen to follow, whatever their counts.
pub fn find_confirmed(
  timelines: [Timeline],
  confirmed: Confirmations,
  context: Context,
) -> List<Connection> {
  proved require timelines.all_distinct(timeline => timeline.name)
  claim every found in result {
    is_as_confirmed(found, confirmed)
      and found.is_exact(context)
      and timelines.has(found.pair.source)
      and timelines.has(found.pair.target)
  }

  claim has_each_confirmed(result, timelines, confirmed, context)

  var connections = List<Connection>()
  for names, confirmation in confirmed.pairs {
    invariant every source in timelines {
      every target in timelines {
        pair = Pair { source, target }
        if confirmed.pairs.has(pair.names())
            and not _rest.has(pair.names())
            and Delay.learn(pair, context.margin) is not none {
          any found in connections { found.pair == pair and found.verdict is :confirmed }
        }
      }
    }

    source = timelines.first_where(each => each.name == names.0) else continue
    target = timelines.first_where(each => each.name == names.1) else continue
    found = connection.assess_confirmed(Pair { source, target }, confirmation.within, context)
    connections.push(found else continue)
  }

  connections
}

fn find_reliable(
  timelines: [Timeline],
  rejected: Rejections,
  context: Context,
) -> List<Connection> {
  claim every found in result {
    not rejected.pairs.has(found.pair.names())
      and found.pair.source.name != found.pair.target.name
      and found.is_exact(context)
      and found.is_justified(context)
      and found.verdict is :likely | :scheduled
      and timelines.has(found.pair.source)
      and timelines.has(found.pair.target)
  }

  claim is_complete(result, timelines, rejected, context)

  var connections = List<Connection>()
  for sources_done, source in timelines {
    if source.updates.size < outage.min_supporting { continue }  // This only saves time.
    for targets_done, target in timelines {
      invariant every each in timelines[..sources_done] {
        has_pairs_from(connections, each, timelines, rejected, context)
      }

      invariant has_pairs_from(connections, source, timelines[..targets_done], rejected, context)

      pair = Pair { source, target }
      if source.name == target.name or rejected.pairs.has(pair.names()) { continue }
      if not connection.may_qualify(pair) { continue }  // This only saves time.
      found = connection.assess(pair, context) else continue
      if found.verdict is :likely | :scheduled { connections.push(found) }
    }
  }

  connections
}

fn mark_indirect(edit connections: List<Connection>, now: Moment) {
  claim connections.size == old connections.size
  claim every index, was in old connections {
    connections[index] == was
      or (was.verdict is :likely and connections[index] == Connection { ..was, verdict: :indirect })
  }

  claim if every was in old connections { was.verdict is not :indirect } {
    hides_only_shortcuts(connections)
  }

  indirect = find_indirect(connections, now)
  for done, index in indirect {
    invariant every at, was in old connections {
      connections[at]
        == if indirect[..done].has(at) { Connection { ..was, verdict: :indirect } } else { was }
    }

    connections[index].verdict = :indirect
  }
}

// If A feeds B and B feeds C, then C follows A too. And if A feeds both, then C may follow B.
// Either way, C has two connections for one flow. This returns the positions of the weaker ones.
fn find_indirect(connections: [Connection], now: Moment) -> List<Int> {
  claim every index in result {
    0 <= index < connections.size
      and connections[index].verdict is :likely
      and has_rival(connections, connections[index].pair)
  }

  claim every index in result {
    any kept, found in connections {
      found.verdict is :likely
        and found.pair.target.name == connections[index].pair.target.name
        and not result.has(kept)
    }
  }

  var likely = List<Int>()
  for index, found in connections {
    if found.verdict is :likely { likely.push(index) }
  }

  links = Set.of(likely.map(index => connections[index].pair.names()))
  prove every link in links { has_flow(connections, link.0, link.1) }
  by_target = likely.group_by(index => connections[index].pair.target.name)
  var indirect = List<Int>()
  for target, into_target in by_target {
    invariant every index in indirect {
      likely.has(index) and not _rest.has(connections[index].pair.target.name)
    }

    invariant every index in indirect {
      any kept in likely {
        connections[kept].pair.target.name == connections[index].pair.target.name
          and not indirect.has(kept)
      }
    }

    prove every index in into_target {
      likely.has(index) and connections[index].pair.target.name == target
    }

    explained = find_explained(connections, into_target, links, now)
    spec kept = into_target.first_where(index => not explained.has(index))
    prove kept is some(index)
      and likely.has(index)
      and connections[index].pair.target.name == target
      and not (indirect + explained).has(index)
    indirect.append(explained)
  }

  indirect
}

// Of the flows into one target, returns those that another explains.
fn find_explained(
  connections: [Connection],
  into_target: [Int],
  links: Set<(Text, Text)>,
  now: Moment,
) -> List<Int> {
  proved require every index in into_target {
    connections.get(index) is some(found)
      and found.verdict is :likely
      and found.pair.target.name == connections.get(into_target[0])?.pair.target.name
  }

  proved require every link in links { has_flow(connections, link.0, link.1) }
  claim into_target.is_empty() or any kept in into_target { not result.has(kept) }
  claim every index in result {
    into_target.has(index) and has_rival(connections, connections[index].pair)
  }

  var standing = copy into_target, explained = List<Int>()
  for index in into_target.sorted_by(each => weakness(connections[each])).reversed() {
    invariant every kept in standing { into_target.has(kept) and not explained.has(kept) }

    is_explained = standing.any(rival => {
      rival != index
        and are_linked(connections[index].pair, connections[rival].pair, links)
        and accounts_for(connections[rival], connections[index], now)
    })

    if is_explained {
      standing.retain(each => each != index)
      explained.push(index)
    }
  }

  explained
}

fn are_linked(one: Pair, other: Pair, links: Set<(Text, Text)>) -> Bool {
  links.has((one.source.name, other.source.name)) or links.has((other.source.name, one.source.name))
}

// A detour has more ways to fail than a direct flow, and its steps' variations add up.
fn weakness(found: Connection) -> (Int, Duration, Duration) {
  (found.past_misses, found.delay.spread(), found.delay.usual)
}

// Whether the rival's source also came shortly before each follow-up that supports `found`.
fn accounts_for(rival: Connection, found: Connection, now: Moment) -> Bool {
  reach = max(rival.delay.allowed(), found.delay.allowed())
  found.pair.cases().all(at => {
    if found.pair.judge(at, found.delay.allowed(), now) is not :supporting { return true }
    next = found.pair.target.first_after(at) else panic("a supporting case has a follow-up")
    rival.pair.was_blind(next - reach, next)
      or (rival.pair.source.first_after(next - reach) is some(before) and before < next)
  })
}
