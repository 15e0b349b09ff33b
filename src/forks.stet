// Finds the journeys that have more than one route. For the others, a decision can skip the search
// for longer ones.
part proofs/forks

import ./mappings { Direction, Mapping, goes }
import ./network {
  Networks, Route, Routes, Way, a_route_connects_if_it_has_no_gap, connects, edition_after,
  is_among, mappings_toward, network_of,
}
import ./paths { Journey }
import ./subjects { Level }

// The journeys that have more than one route, of any length, and the direction that those go in.
pub type Forks = Map<Journey, Direction>

// For each edition, the mappings that lead out of it on the way to one destination.
type Exits = Map<Text, List<Frozen<Mapping>>>

pub fn find_forks(routes: Routes, networks: Networks) -> Forks {
  proved require are_all_on(networks, routes) and is_one_way(networks)

  claim has_every_fork(routes, networks, result)

  var forks = Forks(), toward = Map<(Level, Direction, Text), Exits>()
  for journey, shortest in routes {
    invariant are_all_exits(networks, toward) and all_have_routes(routes, forks)
    invariant every done, its_routes in routes {
      _rest.has(done) or is_recorded(networks, forks, done, its_routes)
    }

    route = shortest[0]
    proof a_journey_has_one_direction(networks, journey, route)

    // The mappings have no circle, so all of a journey's routes go the same way, and an edition's
    // empty route to itself is its only one.
    direction = route.first()?.direction else continue
    mappings = networks[(journey.level, direction)]
    exits = toward.get_or_insert_by((journey.level, direction, journey.to), () => {
      exits_toward(mappings, journey.to)
    })

    if is_only_route(exits, route) {
      proof another_route_would_turn_off(mappings, exits, journey, route)
    } else {
      prove every other in shortest { goes(other, direction) } by {
        a_journey_has_one_direction(networks, journey, other)
        prove connects(
          network_of(networks, journey.level, direction),
          journey.from,
          Way { route }.route,
          journey.to,
        )
      }

      forks[journey] = direction
    }
  }

  forks
}

fn exits_toward(mappings: [Frozen<Mapping>], to: Text) -> Exits {
  claim are_exits(mappings, to, result)

  mappings_toward(mappings, to).group_by(mapping => mapping.from)
}

// The exits lead toward the route's own end, so each of its mappings is one of them. Any other
// route would have to turn off by a second exit.
fn is_only_route(exits: Exits, route: [Frozen<Mapping>]) -> Bool {
  claim result == never_turns_off(exits, route)

  route.all(mapping => exits[mapping.from].size == 1)
}

// The mappings make no route for the journey but this one.
pub spec fn has_no_other(
  mappings: [Frozen<Mapping>],
  journey: Journey,
  route: [Frozen<Mapping>],
) -> Bool {
  opaque
  every way: Way {
    if connects(mappings, journey.from, way.route, journey.to) { identical(way, Way { route }) }
  }
}
