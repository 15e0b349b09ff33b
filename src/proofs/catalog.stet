// Terms and lemmas for the proofs in catalog.stet.
part of catalog

spec fn are_bridges(sources: [MappingSource], bridges: Map<Journey, Bridge>) -> Bool {
  every source in sources {
    every level in source.levels { has_bridge(bridges, source, level) }
  }
}

spec fn has_bridge(bridges: Map<Journey, Bridge>, source: MappingSource, level: Level) -> Bool {
  bridge = bridges.get(Journey { level, from: source.from, to: source.to }) else return false
  bridge.forward.is_loaded_from(source, level, :forward)
    and bridge.backward.is_loaded_from(source, level, :backward)
}

proof fn routes_are_real(sources: [MappingSource], journey: Journey, routes: [Route]) {
  require routes.is_empty() or are_routes(sources, journey, routes)

  claim every route in routes {
    is_route(sources, journey, :forward, route) or is_route(sources, journey, :backward, route)
  }

  prove every direction: Direction {
    every paths: List<Legs> {
      every at, route in routes {
        if follow_paths(sources, journey, direction, paths, routes) {
          is_route(sources, journey, direction, route)
        }
      }
    }
  } by {
    a_path_makes_a_route(sources, journey, direction, paths[at], route)
  }
}

proof fn a_path_makes_a_route(
  sources: [MappingSource],
  journey: Journey,
  direction: Direction,
  legs: [Journey],
  route: [Frozen<Mapping>],
) {
  require is_path(sources, in_order_of_time(journey, direction), legs)
  require applies(sources, legs, direction, route)

  claim is_route(sources, journey, direction, route)
}
