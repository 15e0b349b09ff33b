// Why a route that no exit turns off is the only one, in either direction.
part of forks

// Each fork is on a journey that has a route, and every other journey has only its first route.
pub spec fn has_every_fork(routes: Routes, networks: Networks, forks: Forks) -> Bool {
  opaque
  all_have_routes(routes, forks)
    and every journey, found in routes { is_recorded(networks, forks, journey, found) }
}

spec fn all_have_routes(routes: Routes, forks: Forks) -> Bool {
  every journey, direction in forks {
    routes.get(journey) is some(found)
      and not found.is_empty()
      and every route in found { goes(route, direction) }
  }
}

// The journey has a route besides its first only in the direction that `forks` gives, if any.
spec fn is_recorded(networks: Networks, forks: Forks, journey: Journey, routes: [Route]) -> Bool {
  route = routes.first() else return false
  every direction: Direction {
    forks.get(journey) == direction
      or has_no_other(network_of(networks, journey.level, direction), journey, route)
  }
}

pub spec fn is_on(
  networks: Networks,
  journey: Journey,
  direction: Direction,
  route: [Frozen<Mapping>],
) -> Bool {
  connects(network_of(networks, journey.level, direction), journey.from, route, journey.to)
    and goes(route, direction)
}

pub spec fn are_all_on(networks: Networks, routes: Routes) -> Bool {
  every journey, found in routes {
    every route in found {
      is_on(networks, journey, :forward, route) or is_on(networks, journey, :backward, route)
    }
  }
}

pub spec fn lead_both_ways(networks: Networks, journey: Journey, out: Way, back: Way) -> Bool {
  connects(network_of(networks, journey.level, :forward), journey.from, out.route, journey.to)
    and connects(
      network_of(networks, journey.level, :backward),
      journey.from,
      back.route,
      journey.to,
    )
}

// Only a journey that takes no mapping can be made both forward and backward in time.
spec fn goes_one_way(networks: Networks, journey: Journey) -> Bool {
  every out: Way {
    every back: Way {
      if lead_both_ways(networks, journey, out, back) {
        out.route.is_empty() and back.route.is_empty()
      }
    }
  }
}

pub spec fn is_one_way(networks: Networks) -> Bool {
  opaque
  every journey: Journey { goes_one_way(networks, journey) }
}

// Every route to `to` goes only by these exits.
spec fn are_exits(mappings: [Frozen<Mapping>], to: Text, exits: Exits) -> Bool {
  opaque
  every from: Text {
    every way: Way {
      if connects(mappings, from, way.route, to) {
        every mapping in way.route { is_exit(exits, mapping) }
      }
    }
  }
}

spec fn is_exit(exits: Exits, mapping: Frozen<Mapping>) -> Bool {
  exits.get(mapping.from) is some(found) and is_among(found, mapping)
}

spec fn are_all_exits(networks: Networks, toward: Map<(Level, Direction, Text), Exits>) -> Bool {
  every key, exits in toward {
    networks.get((key.0, key.1)) is some(mappings) and are_exits(mappings, key.2, exits)
  }
}

spec fn never_turns_off(exits: Exits, route: [Frozen<Mapping>]) -> Bool {
  every mapping in route { exits.get(mapping.from) is some(found) and found.size == 1 }
}

spec fn never_returns_to(mappings: [Frozen<Mapping>], edition: Text) -> Bool {
  every way: Way {
    if connects(mappings, edition, way.route, edition) { way.route.is_empty() }
  }
}

proof fn a_journey_has_one_direction(
  networks: Networks,
  journey: Journey,
  route: [Frozen<Mapping>],
) {
  require is_one_way(networks)
  require is_on(networks, journey, :forward, route) or is_on(networks, journey, :backward, route)

  claim every direction: Direction {
    if route.first()?.direction == direction {
      is_on(networks, journey, direction, route)
    } else {
      has_no_other(network_of(networks, journey.level, direction), journey, route)
    }
  }

  // So no route can go past its end and come back.
  claim every direction: Direction {
    never_returns_to(network_of(networks, journey.level, direction), journey.to)
  }

  (given, empty) = (Way { route }, Way { route: [] })
  stay = Journey { ..journey, from: journey.to }
  prove goes_one_way(networks, journey) and goes_one_way(networks, stay)
  prove every way: Way {
    if lead_both_ways(networks, journey, given, way)
        or lead_both_ways(networks, journey, way, given) {
      way.route.is_empty() and route.is_empty()
    }
  }

  prove every way: Way {
    if lead_both_ways(networks, stay, empty, way) or lead_both_ways(networks, stay, way, empty) {
      way.route.is_empty()
    }
  }
}

proof fn another_route_would_turn_off(
  mappings: [Frozen<Mapping>],
  exits: Exits,
  journey: Journey,
  route: [Frozen<Mapping>],
) {
  require are_exits(mappings, journey.to, exits) and never_returns_to(mappings, journey.to)
  require connects(mappings, journey.from, route, journey.to) and never_turns_off(exits, route)

  claim has_no_other(mappings, journey, route)

  prove every way: Way {
    if connects(mappings, journey.from, way.route, journey.to) { identical(way, Way { route }) }
  } by {
    other = way.route
    a_route_connects_if_it_has_no_gap(mappings, journey, route)
    a_route_connects_if_it_has_no_gap(mappings, journey, other)
    the_exits_lead_along_the_route(exits, journey, route, other, min(route.size, other.size))

    // Neither can go on after the other has arrived.
    prove other.size == route.size by {
      a_route_stops_at_its_end(mappings, journey, route, other.size)
      a_route_stops_at_its_end(mappings, journey, other, route.size)
    }
  }
}

proof fn the_exits_lead_along_the_route(
  exits: Exits,
  journey: Journey,
  route: [Frozen<Mapping>],
  other: [Frozen<Mapping>],
  count: Int,
) {
  require 0 <= count <= route.size and count <= other.size and never_turns_off(exits, route)
  require every at, mapping in route {
    is_exit(exits, mapping) and mapping.from == edition_after(journey, route, at)
  }

  require every at, mapping in other {
    is_exit(exits, mapping) and mapping.from == edition_after(journey, other, at)
  }

  claim every at in 0..count { identical(other[at], route[at]) }

  if count > 0 {
    the_exits_lead_along_the_route(exits, journey, route, other, count - 1)
  }
}

proof fn a_route_stops_at_its_end(
  mappings: [Frozen<Mapping>],
  journey: Journey,
  route: [Frozen<Mapping>],
  count: Int,
) {
  require never_returns_to(mappings, journey.to)
    and connects(mappings, journey.from, route, journey.to)

  claim if 0 <= count < route.size { edition_after(journey, route, count) != journey.to }

  if 0 <= count < route.size and edition_after(journey, route, count) == journey.to {
    rest = Way { route: route[count..] }
    a_route_connects_if_it_has_no_gap(mappings, journey, route)
    a_route_connects_if_it_has_no_gap(mappings, Journey { ..journey, from: journey.to }, rest.route)

    // The rest of the route would be a circle.
    prove connects(mappings, journey.to, rest.route, journey.to)
  }
}
