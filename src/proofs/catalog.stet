// Terms and lemmas for the proofs in catalog.stet, and for the guarantees about a loaded catalog.
part of catalog

spec fn are_bridges(sources: [MappingSource], bridges: Map<Journey, Bridge>) -> Bool {
  every source in sources {
    every level in source.levels { has_bridge(bridges, source, level) }
  }
}

spec fn has_bridge(bridges: Map<Journey, Bridge>, source: MappingSource, level: Level) -> Bool {
  bridge = bridges.get(Journey { level, from: source.from, to: source.to }) else return false
  bridge.forward.is_loaded_from(source, level, :forward)
    and bridge.backward.is_loaded_from(source, level, :backward)
}

proof fn routes_are_real(sources: [MappingSource], journey: Journey, routes: [Route]) {
  require routes.is_empty() or are_routes(sources, journey, routes)

  claim every route in routes {
    is_route(sources, journey, :forward, route) or is_route(sources, journey, :backward, route)
  }

  prove every direction: Direction {
    every paths: List<Legs> {
      every at, route in routes {
        if follow_paths(sources, journey, direction, paths, routes) {
          is_route(sources, journey, direction, route)
        }
      }
    }
  } by {
    a_path_makes_a_route(sources, journey, direction, paths[at], route)
  }
}

proof fn a_path_makes_a_route(
  sources: [MappingSource],
  journey: Journey,
  direction: Direction,
  legs: [Journey],
  route: [Frozen<Mapping>],
) {
  require is_path(sources, in_order_of_time(journey, direction), legs)
  require applies(sources, legs, direction, route)

  claim is_route(sources, journey, direction, route)
}

proof fn no_route_back_leads_onward(
  sources: [MappingSource],
  level: Level,
  backward: [Frozen<Mapping>],
  onward: [Text],
  from: Text,
  route: [Frozen<Mapping>],
  to: Text,
) {
  require are_mappings(sources, level, :backward, backward)
  require are_onward(sources, level, from, onward) and onward.has(to)

  claim if connects(backward, from, route, to) { route.is_empty() }

  if route.last() is some(last) and onward.has(last.from) {
    no_route_back_leads_onward(
      sources,
      level,
      backward,
      onward,
      from,
      route[..route.size - 1],
      last.from,
    )
  }
}

// Each bridge's mappings are for the journey that it's kept under.
spec fn are_labeled(bridges: Map<Journey, Bridge>) -> Bool {
  every journey, bridge in bridges {
    (forward, backward) = (bridge.forward, bridge.backward)
    (forward.direction is :forward and forward.from == journey.from and forward.to == journey.to)
      and backward.direction is :backward
      and backward.from == journey.to
      and backward.to == journey.from
  }
}

spec fn are_from(bridges: Map<Journey, Bridge>, level: Level, mappings: [Frozen<Mapping>]) -> Bool {
  opaque
  every mapping in mappings {
    any journey, bridge in bridges {
      journey.level == level
        and (identical(mapping, bridge.forward) or identical(mapping, bridge.backward))
    }
  }
}

spec fn are_made_of(bridges: Map<Journey, Bridge>, routes: Routes) -> Bool {
  every journey, found in routes {
    every route in found { are_from(bridges, journey.level, route) }
  }
}

spec fn all_share_mappings(routes: Routes, networks: Networks) -> Bool {
  every journey, found in routes {
    every key, mappings in networks {
      every route in found {
        if key.0 == journey.level { shares_mappings(mappings, route) }
      }
    }
  }
}

proof fn routes_share_the_networks_mappings(
  bridges: Map<Journey, Bridge>,
  routes: Routes,
  networks: Networks,
) {
  require are_labeled(bridges) and are_made_of(bridges, routes)
  require every key, mappings in networks { are_from(bridges, key.0, mappings) }

  claim all_share_mappings(routes, networks)
}

spec fn are_all_exits(networks: Networks, toward: Map<(Level, Direction, Text), Exits>) -> Bool {
  every key, exits in toward {
    networks.get((key.0, key.1)) is some(mappings) and are_exits(mappings, key.2, exits)
  }
}

spec fn is_unforked(
  networks: Networks,
  journey: Journey,
  direction: Direction,
  routes: [Route],
) -> Bool {
  routes.first() is some(route)
    and networks.get((journey.level, direction)) is some(mappings)
    and has_no_other(mappings, journey, route)
}

// Each fork is on a journey that has a route, and every other journey has only its first route.
spec fn has_every_fork(routes: Routes, networks: Networks, forked: Forks) -> Bool {
  opaque
  all_have_routes(routes, forked) and every journey, found in routes {
    every direction: Direction {
      forked.has((journey, direction)) or is_unforked(networks, journey, direction, found)
    }
  }
}

spec fn all_have_routes(routes: Routes, forked: Forks) -> Bool {
  every fork in forked { routes.get(fork.0) is some(found) and not found.is_empty() }
}

pub proof fn the_mappings_are_the_offices(source: CatalogSource, catalog: Catalog, level: Level) {
  require catalog.is_loaded_from(source)

  claim every direction: Direction {
    are_mappings(source.mappings, level, direction, catalog.mappings_for(level, direction))
  }
}

pub proof fn every_route_is_real(source: CatalogSource, catalog: Catalog, journey: Journey) {
  require catalog.is_loaded_from(source)

  claim every route in catalog.routes_for(journey) {
    is_route(source.mappings, journey, :forward, route)
      or is_route(source.mappings, journey, :backward, route)
  }

  routes_are_real(source.mappings, journey, catalog.routes_for(journey))
}

// If the office's mappings lead from one edition to the other, either way, then the catalog has a
// route that way along each of the shortest paths, and no other.
pub proof fn no_route_is_missed(
  source: CatalogSource,
  catalog: Catalog,
  journey: Journey,
  direction: Direction,
  legs: Legs,
) {
  require catalog.is_loaded_from(source)
  require catalog.editions.has_edition(journey.from, journey.level)
  require is_path(source.mappings, in_order_of_time(journey, direction), legs)

  claim any paths: List<Legs> {
    follow_paths(source.mappings, journey, direction, paths, catalog.routes_for(journey))
  }

  earlier = in_order_of_time(journey, direction).from
  prove catalog.editions.has_edition(earlier, journey.level)
  prove has_routes_from(source.mappings, catalog.routes, journey.level, earlier)
  no_path_leads_back(source.mappings, in_order_of_time(journey, direction), legs)
  prove catalog.routes.has(journey)
  prove are_routes(source.mappings, journey, catalog.routes_for(journey))
}

// If the office maps one edition straight to another, that mapping is the whole route.
pub proof fn a_direct_mapping_is_the_route(
  source: CatalogSource,
  catalog: Catalog,
  mapping: MappingSource,
  level: Level,
  direction: Direction,
) {
  require catalog.is_loaded_from(source)
  require source.mappings.has(mapping) and mapping.levels.has(level)

  spec journey = Journey { level, from: mapping.start(direction), to: mapping.end(direction) }
  claim not catalog.routes_for(journey).is_empty() and every route in catalog.routes_for(journey) {
    route.size == 1 and route[0].is_loaded_from(mapping, level, direction)
  }

  leg = Journey { level, from: mapping.from, to: mapping.to }
  prove has_routes_from(source.mappings, catalog.routes, level, mapping.from)
  no_route_is_missed(source, catalog, journey, direction, [leg])
}

// No mappings lead backward from an edition to itself, or to one that the office maps it to.
pub proof fn going_back_never_circles(
  source: CatalogSource,
  catalog: Catalog,
  journey: Journey,
  way: Way,
) {
  require catalog.is_loaded_from(source)
  require catalog.editions.has_edition(journey.from, journey.level)
  require journey.from == journey.to or is_mapped(source.mappings, journey)

  spec backward = catalog.mappings_for(journey.level, :backward)
  claim if connects(backward, journey.from, way.route, journey.to) { way.route.is_empty() }
  claim if is_mapped(source.mappings, journey) { journey.from != journey.to }

  Journey { level, from, to } = journey
  prove has_routes_from(source.mappings, catalog.routes, level, from)
  prove every onward: List<Text> {
    if are_onward(source.mappings, level, from, onward)
        and connects(backward, from, way.route, to) {
      way.route.is_empty()
    }
  } by {
    no_route_back_leads_onward(source.mappings, level, backward, onward, from, way.route, to)
  }
}
