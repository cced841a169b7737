// Finds a path of touching holes from one edge of the strip to the other.
//
// The search follows the ant's route and not the flat sheet. On the route the lanes run straight
// through the twist, so there's no special case at the seam.
import ./track { Spot, last_lane }

// Holes on their way across the strip. They start at the left edge, and each touches the next.
spec fn is_chain(path: [Spot], openings: Set<Spot>) -> Bool {
  path.size > 0
    and path[0].lane == 0
    and (every spot in path { openings.has(spot) })
    and (every at in 1..path.size { path[at - 1].touches(path[at]) })
}

pub spec fn is_tear(path: [Spot], openings: Set<Spot>) -> Bool {
  is_chain(path, openings) and path[path.size - 1].lane == last_lane
}

// Returns a shortest path of holes from edge to edge, or none if the strip holds.
pub fn find(openings: Set<Spot>) -> List<Spot>? {
  claim if result is some(path) { is_tear(path, openings) }
  claim if result is none {
    every path: List<Spot> { not is_tear(path, openings) }
  }

  claim terminates
  claim never panics

  // This has a chain to each opening that's been reached, in the order of a breadth-first search.
  var chains = Map<Spot, List<Spot>>()
  for opening in openings {
    invariant has_only_chains(chains, openings)
    invariant every spot in openings {
      if spot.lane == 0 and not _rest.has(spot) { chains.has(spot) }
    }

    if opening.lane == 0 { chains[opening] = [opening] }
  }

  var explored = 0
  while explored < chains.size {
    invariant 0 <= explored <= chains.size
    invariant has_only_chains(chains, openings) and has_left_edge(chains, openings)
    invariant every at in 0..explored { is_dead_end(chains.key_at(at), chains, openings) }
    decreases openings.size - explored

    // Each opening is reached at most once, so the search runs dry.
    proof pigeonhole(chains.keys(), spot => spot, openings.keys())

    tip = copy chains.key_at(explored)
    if tip.lane == last_lane { return chains[tip] }
    extend(edit chains, tip, openings)
    explored += 1
  }

  prove every spot, _ in chains { is_dead_end(spot, chains, openings) }
  prove every path: List<Spot> { not is_tear(path, openings) } by {
    stays_reached(path, chains, openings)
  }

  none
}

// Adds a chain for each new opening that touches `tip`.
fn extend(edit chains: Map<Spot, List<Spot>>, tip: Spot, openings: Set<Spot>) {
  proved require chains.has(tip) and has_only_chains(chains, openings)
  claim has_only_chains(chains, openings)
  claim chains.size >= (old chains).size
  claim every at in 0..(old chains).size { chains.key_at(at) == (old chains).key_at(at) }
  claim every spot, _ in old chains { chains.has(spot) }
  claim every spot in openings {
    if tip.touches(spot) { chains.has(spot) }
  }

  chain = copy chains[tip]
  for opening in openings {
    invariant has_only_chains(chains, openings)
    invariant chains.size >= (old chains).size
    invariant every at in 0..(old chains).size { chains.key_at(at) == (old chains).key_at(at) }
    invariant every spot, _ in old chains { chains.has(spot) }
    invariant every spot in openings {
      if tip.touches(spot) and not _rest.has(spot) { chains.has(spot) }
    }

    if tip.touches(opening) and not chains.has(opening) {
      prove is_chain(chain + [opening], openings)
      chains[opening] = chain + [opening]
    }
  }
}

spec fn has_only_chains(chains: Map<Spot, List<Spot>>, openings: Set<Spot>) -> Bool {
  every tip, chain in chains { is_chain(chain, openings) and chain[chain.size - 1] == tip }
}

spec fn has_left_edge(chains: Map<Spot, List<Spot>>, openings: Set<Spot>) -> Bool {
  every spot in openings {
    if spot.lane == 0 { chains.has(spot) }
  }
}

// This spot isn't at the far edge, and leads to nothing that hasn't been reached.
spec fn is_dead_end(tip: Spot, chains: Map<Spot, List<Spot>>, openings: Set<Spot>) -> Bool {
  tip.lane != last_lane and every spot in openings {
    if tip.touches(spot) { chains.has(spot) }
  }
}

// Once the search has run dry, every chain ends at a spot that it reached.
proof fn stays_reached(path: [Spot], chains: Map<Spot, List<Spot>>, openings: Set<Spot>) {
  require has_left_edge(chains, openings)
  require every spot, _ in chains { is_dead_end(spot, chains, openings) }
  claim if is_chain(path, openings) { chains.has(path[path.size - 1]) }

  if path.size > 1 { stays_reached(path[..path.size - 1], chains, openings) }
}
