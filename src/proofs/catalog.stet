// Terms and lemmas for the proofs in catalog.stet.
part of catalog

spec fn are_bridges(sources: [MappingSource], bridges: Map<Journey, Bridge>) -> Bool {
  every source in sources {
    every level in source.levels { has_bridge(bridges, source, level) }
  }
}

spec fn has_bridge(bridges: Map<Journey, Bridge>, source: MappingSource, level: Level) -> Bool {
  bridge = bridges.get(Journey { level, from: source.from, to: source.to }) else return false
  bridge.forward.is_loaded_from(source, level, :forward)
    and bridge.backward.is_loaded_from(source, level, :backward)
}

proof fn routes_are_real(sources: [MappingSource], journey: Journey, routes: [Route]) {
  require routes.is_empty() or are_routes(sources, journey, routes)

  claim every route in routes {
    is_route(sources, journey, :forward, route) or is_route(sources, journey, :backward, route)
  }

  prove every direction: Direction {
    every paths: List<Legs> {
      every at, route in routes {
        if follow_paths(sources, journey, direction, paths, routes) {
          is_route(sources, journey, direction, route)
        }
      }
    }
  } by {
    a_path_makes_a_route(sources, journey, direction, paths[at], route)
  }
}

proof fn a_path_makes_a_route(
  sources: [MappingSource],
  journey: Journey,
  direction: Direction,
  legs: [Journey],
  route: [Frozen<Mapping>],
) {
  require is_path(sources, in_order_of_time(journey, direction), legs)
  require applies(sources, legs, direction, route)

  claim is_route(sources, journey, direction, route)
}

proof fn no_route_back_leads_onward(
  sources: [MappingSource],
  level: Level,
  backward: [Frozen<Mapping>],
  onward: [Text],
  from: Text,
  route: [Frozen<Mapping>],
  to: Text,
) {
  require are_mappings(sources, level, :backward, backward)
  require are_onward(sources, level, from, onward) and onward.has(to)

  claim if connects(backward, from, route, to) { route.is_empty() }

  if route.last() is some(last) and onward.has(last.from) {
    no_route_back_leads_onward(
      sources,
      level,
      backward,
      onward,
      from,
      route[..route.size - 1],
      last.from,
    )
  }
}

// Each bridge's mappings are for the journey that it's kept under.
spec fn are_labeled(bridges: Map<Journey, Bridge>) -> Bool {
  every journey, bridge in bridges {
    (forward, backward) = (bridge.forward, bridge.backward)
    (forward.direction is :forward and forward.from == journey.from and forward.to == journey.to)
      and backward.direction is :backward
      and backward.from == journey.to
      and backward.to == journey.from
  }
}

spec fn are_from(bridges: Map<Journey, Bridge>, level: Level, mappings: [Frozen<Mapping>]) -> Bool {
  opaque
  every mapping in mappings {
    any journey, bridge in bridges {
      journey.level == level
        and (identical(mapping, bridge.forward) or identical(mapping, bridge.backward))
    }
  }
}

spec fn are_made_of(bridges: Map<Journey, Bridge>, routes: Routes) -> Bool {
  every journey, found in routes {
    every route in found { are_from(bridges, journey.level, route) }
  }
}

spec fn all_share_mappings(routes: Routes, networks: Networks) -> Bool {
  every journey, found in routes {
    every key, mappings in networks {
      every route in found {
        if key.0 == journey.level { shares_mappings(mappings, route) }
      }
    }
  }
}

proof fn routes_share_the_networks_mappings(
  bridges: Map<Journey, Bridge>,
  routes: Routes,
  networks: Networks,
) {
  require are_labeled(bridges) and are_made_of(bridges, routes)
  require every key, mappings in networks { are_from(bridges, key.0, mappings) }

  claim all_share_mappings(routes, networks)
}

spec fn are_all_exits(networks: Networks, toward: Map<(Level, Direction, Text), Exits>) -> Bool {
  every key, exits in toward {
    networks.get((key.0, key.1)) is some(mappings) and are_exits(mappings, key.2, exits)
  }
}

spec fn is_unforked(
  networks: Networks,
  journey: Journey,
  direction: Direction,
  routes: [Route],
) -> Bool {
  routes.first() is some(route)
    and networks.get((journey.level, direction)) is some(mappings)
    and has_no_other(mappings, journey, route)
}

// Each fork is on a journey that has a route, and every other journey has only its first route.
spec fn has_every_fork(routes: Routes, networks: Networks, forked: Forks) -> Bool {
  opaque
  all_have_routes(routes, forked) and every journey, found in routes {
    every direction: Direction {
      forked.has((journey, direction)) or is_unforked(networks, journey, direction, found)
    }
  }
}

spec fn all_have_routes(routes: Routes, forked: Forks) -> Bool {
  every fork in forked { routes.get(fork.0) is some(found) and not found.is_empty() }
}
