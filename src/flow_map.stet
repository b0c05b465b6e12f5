// The connections that are proposed to staff. Everything that's shown or warned of comes from here.
import ./cases { Pair }
import ./connection { Connection, Context }
import ./rejections { Rejections }
import ./timeline { Timeline }

// Returns each pair whose target reliably follows its source, including the discounted ones.
pub fn build(timelines: [Timeline], rejected: Rejections, context: Context) -> List<Connection> {
  claim every found in result { not rejected.pairs.has(found.pair.names()) }
  claim every found in result { found.is_exact(context) }

  var connections = List<Connection>()
  for source in timelines {
    if source.updates.size < connection.min_supporting { continue }  // This only saves time.
    for target in timelines {
      pair = Pair { source, target }
      if source.name == target.name or rejected.pairs.has(pair.names()) { continue }
      found = connection.assess(pair, context) else continue
      if found.verdict is :likely | :scheduled { connections.push(found) }
    }
  }

  for index in find_indirect(connections, context.now) { connections[index].verdict = :indirect }
  connections
}

// If A feeds B and B feeds C, then C follows A too. And if A feeds both, then C may follow B.
// Either way, C has two connections for one flow. This returns the positions of the weaker ones.
fn find_indirect(connections: [Connection], now: Moment) -> List<Int> {
  var likely = List<Int>()
  for index, found in connections {
    if found.verdict is :likely { likely.push(index) }
  }

  links = Set.of(likely.map(index => connections[index].pair.names()))
  var indirect = List<Int>()
  for _, into_target in likely.group_by(index => connections[index].pair.target.name) {
    var standing = copy into_target
    for index in into_target.sorted_by(each => weakness(connections[each])).reversed() {
      is_explained = standing.any(rival => {
        (one, other) = (connections[index].pair.source.name, connections[rival].pair.source.name)
        (links.has((one, other)) or links.has((other, one)))
          and accounts_for(connections[rival], connections[index], now)
      })

      if is_explained {
        standing.retain(each => each != index)
        indirect.push(index)
      }
    }
  }

  indirect
}

// A detour has more ways to fail than a direct flow, and its steps' variations add up.
fn weakness(found: Connection) -> (Int, Duration, Duration) {
  (found.past_misses, found.delay.spread(), found.delay.usual)
}

// Whether the rival's source also came shortly before each follow-up that supports `found`.
fn accounts_for(rival: Connection, found: Connection, now: Moment) -> Bool {
  reach = max(rival.delay.allowed(), found.delay.allowed())
  found.pair.cases().all(at => {
    if found.pair.judge(at, found.delay.allowed(), now) is not :supporting { return true }
    next = found.pair.target.first_after(at) else panic("a supporting case has a follow-up")
    rival.pair.was_blind(next - reach, next)
      or (rival.pair.source.first_after(next - reach) is some(before) and before < next)
  })
}
