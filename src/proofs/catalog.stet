// Terms and lemmas for the proofs in catalog.stet, and for the guarantees about a loaded catalog.
part of catalog

spec fn are_bridges(sources: [MappingSource], bridges: Map<Journey, Bridge>) -> Bool {
  every source in sources {
    every level in source.levels { has_bridge(bridges, source, level) }
  }
}

spec fn has_bridge(bridges: Map<Journey, Bridge>, source: MappingSource, level: Level) -> Bool {
  bridge = bridges.get(Journey { level, from: source.from, to: source.to }) else return false
  bridge.forward.is_loaded_from(source, level, :forward)
    and bridge.backward.is_loaded_from(source, level, :backward)
}

proof fn routes_are_real(sources: [MappingSource], journey: Journey, routes: [Route]) {
  require routes.is_empty() or are_routes(sources, journey, routes)

  claim every route in routes {
    is_route(sources, journey, :forward, route) or is_route(sources, journey, :backward, route)
  }

  prove every direction: Direction {
    every paths: List<Legs> {
      every at, route in routes {
        if follow_paths(sources, journey, direction, paths, routes) {
          is_route(sources, journey, direction, route)
        }
      }
    }
  } by {
    a_path_makes_a_route(sources, journey, direction, paths[at], route)
  }
}

proof fn a_path_makes_a_route(
  sources: [MappingSource],
  journey: Journey,
  direction: Direction,
  legs: [Journey],
  route: [Frozen<Mapping>],
) {
  require is_path(sources, in_order_of_time(journey, direction), legs)
  require applies(sources, legs, direction, route)

  claim is_route(sources, journey, direction, route)
}

proof fn a_route_forward_leads_onward(
  sources: [MappingSource],
  level: Level,
  forward: [Frozen<Mapping>],
  onward: [Text],
  from: Text,
  route: [Frozen<Mapping>],
  to: Text,
) {
  require are_mappings(sources, level, :forward, forward)
  require are_onward(sources, level, from, onward) and connects(forward, from, route, to)

  claim onward.has(to) and (route.is_empty() or to != from)

  if route.last() is some(last) {
    before = route[..route.size - 1]
    a_route_forward_leads_onward(sources, level, forward, onward, from, before, last.from)
  }
}

proof fn no_route_back_leads_onward(
  sources: [MappingSource],
  level: Level,
  backward: [Frozen<Mapping>],
  onward: [Text],
  from: Text,
  route: [Frozen<Mapping>],
  to: Text,
) {
  require are_mappings(sources, level, :backward, backward)
  require are_onward(sources, level, from, onward) and onward.has(to)

  claim if connects(backward, from, route, to) { route.is_empty() }

  if route.last() is some(last) and onward.has(last.from) {
    no_route_back_leads_onward(
      sources,
      level,
      backward,
      onward,
      from,
      route[..route.size - 1],
      last.from,
    )
  }
}

spec fn are_all_mapped(sources: [MappingSource], bridges: Map<Journey, Bridge>) -> Bool {
  every journey, _ in bridges { is_mapped(sources, journey) }
}

// The level's networks have both halves of the bridge for each of the office's mappings.
spec fn has_bridges(
  sources: [MappingSource],
  bridges: Map<Journey, Bridge>,
  networks: Networks,
  level: Level,
) -> Bool {
  every journey, bridge in bridges {
    if journey.level == level and is_mapped(sources, journey) {
      is_among(network_of(networks, level, :forward), bridge.forward)
        and is_among(network_of(networks, level, :backward), bridge.backward)
    }
  }
}

spec fn are_from(bridges: Map<Journey, Bridge>, level: Level, mappings: [Frozen<Mapping>]) -> Bool {
  opaque
  every mapping in mappings {
    any journey, bridge in bridges {
      journey.level == level
        and (identical(mapping, bridge.forward) or identical(mapping, bridge.backward))
    }
  }
}

spec fn are_made_of(bridges: Map<Journey, Bridge>, routes: Routes) -> Bool {
  every journey, found in routes {
    every route in found { are_from(bridges, journey.level, route) }
  }
}

proof fn the_routes_are_on_the_networks(
  sources: [MappingSource],
  bridges: Map<Journey, Bridge>,
  routes: Routes,
  networks: Networks,
) {
  require are_bridges(sources, bridges) and are_all_mapped(sources, bridges)
  require are_made_of(bridges, routes)
  require every journey, found in routes { are_routes(sources, journey, found) }
  require every level: Level { has_bridges(sources, bridges, networks, level) }

  claim are_all_on(networks, routes)

  prove every _, bridge in bridges {
    bridge.forward.direction is :forward and bridge.backward.direction is :backward
  }

  prove every journey, found in routes {
    every route in found {
      every mapping in route {
        is_among(network_of(networks, journey.level, mapping.direction), mapping)
      }
    }
  }

  prove every journey, found in routes {
    every route in found {
      every direction: Direction {
        if is_route(sources, journey, direction, route) {
          is_on(networks, journey, direction, route)
        }
      }
    }
  } by {
    a_route_connects_if_it_has_no_gap(
      network_of(networks, journey.level, direction),
      journey,
      route,
    )
  }

  prove every journey, found in routes {
    every route in found {
      is_on(networks, journey, :forward, route) or is_on(networks, journey, :backward, route)
    }
  } by {
    routes_are_real(sources, journey, found)
  }
}

proof fn the_networks_are_one_way(sources: [MappingSource], networks: Networks) {
  require are_networks(sources, networks)
  require every source in sources {
    every level in source.levels { has_no_circle(sources, level, source.from) }
  }

  claim is_one_way(networks)

  // An edition that no mapping leaves is on no circle either.
  prove every level: Level {
    every from: Text { has_no_circle(sources, level, from) }
  } by {
    alone: List<Text> = [from]
    prove has_no_circle(sources, level, from) or are_onward(sources, level, from, alone)
  }

  prove every journey: Journey {
    every onward: List<Text> {
      every out: Way {
        every back: Way {
          if are_onward(sources, journey.level, journey.from, onward)
              and lead_both_ways(networks, journey, out, back) {
            out.route.is_empty() and back.route.is_empty()
          }
        }
      }
    }
  } by {
    Journey { level, from, to } = journey
    forward = network_of(networks, level, :forward)
    backward = network_of(networks, level, :backward)
    a_route_forward_leads_onward(sources, level, forward, onward, from, out.route, to)
    no_route_back_leads_onward(sources, level, backward, onward, from, back.route, to)
  }
}

pub proof fn the_mappings_are_the_offices(source: CatalogSource, catalog: Catalog, level: Level) {
  require catalog.is_loaded_from(source)

  claim every direction: Direction {
    are_mappings(source.mappings, level, direction, catalog.mappings_for(level, direction))
  }
}

pub proof fn every_route_is_real(source: CatalogSource, catalog: Catalog, journey: Journey) {
  require catalog.is_loaded_from(source)

  claim every route in catalog.routes_for(journey) {
    is_route(source.mappings, journey, :forward, route)
      or is_route(source.mappings, journey, :backward, route)
  }

  routes_are_real(source.mappings, journey, catalog.routes_for(journey))
}

// If the office's mappings lead from one edition to the other, either way, then the catalog has a
// route that way along each of the shortest paths, and no other.
pub proof fn no_route_is_missed(
  source: CatalogSource,
  catalog: Catalog,
  journey: Journey,
  direction: Direction,
  legs: Legs,
) {
  require catalog.is_loaded_from(source)
  require catalog.editions.has_edition(journey.from, journey.level)
  require is_path(source.mappings, in_order_of_time(journey, direction), legs)

  claim any paths: List<Legs> {
    follow_paths(source.mappings, journey, direction, paths, catalog.routes_for(journey))
  }

  earlier = in_order_of_time(journey, direction).from
  prove catalog.editions.has_edition(earlier, journey.level)
  no_path_leads_back(source.mappings, in_order_of_time(journey, direction), legs)
  prove catalog.routes.has(journey)
}

// If the office maps one edition straight to another, that mapping is the whole route.
pub proof fn a_direct_mapping_is_the_route(
  source: CatalogSource,
  catalog: Catalog,
  mapping: MappingSource,
  level: Level,
  direction: Direction,
) {
  require catalog.is_loaded_from(source)
  require source.mappings.has(mapping) and mapping.levels.has(level)

  spec journey = Journey { level, from: mapping.start(direction), to: mapping.end(direction) }
  claim not catalog.routes_for(journey).is_empty() and every route in catalog.routes_for(journey) {
    route.size == 1 and route[0].is_loaded_from(mapping, level, direction)
  }

  leg = Journey { level, from: mapping.from, to: mapping.to }
  prove has_routes_from(source.mappings, catalog.routes, level, mapping.from)
  no_route_is_missed(source, catalog, journey, direction, [leg])
}

// No mappings lead backward from an edition to itself, or to one that the office maps it to.
pub proof fn going_back_never_circles(
  source: CatalogSource,
  catalog: Catalog,
  journey: Journey,
  way: Way,
) {
  require catalog.is_loaded_from(source)
  require catalog.editions.has_edition(journey.from, journey.level)
  require journey.from == journey.to or is_mapped(source.mappings, journey)

  spec backward = catalog.mappings_for(journey.level, :backward)
  claim if connects(backward, journey.from, way.route, journey.to) { way.route.is_empty() }
  claim if is_mapped(source.mappings, journey) { journey.from != journey.to }

  Journey { level, from, to } = journey
  prove has_routes_from(source.mappings, catalog.routes, level, from)
  prove every onward: List<Text> {
    if are_onward(source.mappings, level, from, onward)
        and connects(backward, from, way.route, to) {
      way.route.is_empty()
    }
  } by {
    no_route_back_leads_onward(source.mappings, level, backward, onward, from, way.route, to)
  }
}
