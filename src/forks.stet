// Tells whether a route is the only one between two editions. If it is, a decision can skip the
// search for longer ones.
part proofs/forks

import ./catalog { edition_after }
import ./mappings { Mapping }
import ./network { Way, connects, is_among, mappings_toward }
import ./paths { Journey }

// For each edition, the mappings that lead out of it on the way to one destination.
pub type Exits = Map<Text, List<Frozen<Mapping>>>

pub fn exits_toward(mappings: [Frozen<Mapping>], to: Text) -> Exits {
  claim are_exits(mappings, to, result)

  mappings_toward(mappings, to).group_by(mapping => mapping.from)
}

// Whether none of the exits toward the journey's end turns off the route.
pub fn is_only_route(exits: Exits, journey: Journey, route: [Frozen<Mapping>]) -> Bool {
  claim if result { never_turns_off(exits, journey, route) }

  var edition: Str = journey.from
  for at, mapping in route {
    invariant edition == edition_after(journey, route, at)
    invariant keeps_to(exits, journey, route, at)

    if edition == journey.to { return false }
    found = exits.get(edition) else return true
    if not found.all(exit => is_same_leg(exit, mapping)) { return false }
    edition = mapping.to
  }

  not exits.has(edition)
}

fn is_same_leg(one: Mapping, other: Mapping) -> Bool {
  one.from == other.from and one.to == other.to and one.direction == other.direction
}
