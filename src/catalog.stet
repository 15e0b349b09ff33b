// The whole catalog: its editions, and the routes of mappings that lead from one to another.
part proofs/catalog

import json { Json }
import ./editions { EditionSource, Editions }
import ./forks {
  Forks, are_all_on, find_forks, has_every_fork, has_no_other, is_on, is_one_way, lead_both_ways,
}
import ./mappings { Direction, Mapping, MappingSource, goes }
import ./network {
  Networks, Route, Routes, Way, a_route_connects_if_it_has_no_gap, connects, edition_after,
  is_among, network_of,
}
import ./paths {
  Journey, Legs, are_onward, are_shortest, has_no_circle, is_for, is_mapped, is_path,
  no_path_leads_back, shortest_paths,
}
import ./subjects { Level }

pub data CatalogSource { editions: List<EditionSource>, mappings: List<MappingSource> = [] }

pub CatalogSource is Json

pub type CatalogError = repeated_mapping(Journey) | circular_mappings(Text, Level)

pub CatalogError is Shown {
  fn text(self) -> Text {
    match self {
      :repeated_mapping(Journey { level, from, to }) =>
        "the {level.name} mapping from {from} to {to} is given twice"
      :circular_mappings(edition, level) =>
        "the {level.name} mappings lead from {edition} back to {edition}"
    }
  }
}

pub type Catalog {
  pub readonly editions: Editions,
  routes: Routes,
  networks: Networks,
  forks: Forks,
}
  // Each route ends in the edition that it's kept under.
  claim every journey, found in @routes { all_arrive(journey, found) }
  claim has_every_fork(@routes, @networks, @forks)

// One of the office's mappings, for one degree level.
type Bridge { forward: Frozen<Mapping>, backward: Frozen<Mapping> }

pub fn Catalog.new(source: CatalogSource) -> Catalog {
  claim if succeeds { result.is_loaded_from(source) }

  editions = Editions(source.editions)
  bridges = build_bridges(editions, source.mappings)
  var routes = Routes()
  for at, edition in source.editions {
    for level in edition.levels {
      invariant every earlier in source.editions[..at] {
        every other in earlier.levels {
          has_routes_from(source.mappings, routes, other, earlier.edition)
        }
      }

      add_routes(edit routes, source.mappings, bridges, level, edition.edition)
    }
  }

  prove every journey, found in routes { all_arrive(journey, found) } by {
    routes_are_real(source.mappings, journey, found)
  }

  networks = build_networks(source.mappings, bridges)
  proof the_routes_are_on_the_networks(source.mappings, bridges, routes, networks)
  proof the_networks_are_one_way(source.mappings, networks)
  Catalog { editions, forks: find_forks(routes, networks), routes, networks }
}

// Adds the routes from an edition to itself and to each later one, and the routes back.
fn add_routes(
  edit routes: Routes,
  sources: [MappingSource],
  bridges: Map<Journey, Bridge>,
  level: Level,
  from: Str,
) {
  proved require are_bridges(sources, bridges)
  proved require every journey, found in routes { are_routes(sources, journey, found) }
  proved require are_made_of(bridges, routes)

  claim are_made_of(bridges, routes)
  claim every journey, found in routes { are_routes(sources, journey, found) }
  claim every journey, _ in old routes { routes.has(journey) }
  claim if succeeds { has_routes_from(sources, routes, level, from) }

  shortest = shortest_paths(sources, level, from) catch _ {
    fail CatalogError.circular_mappings(from, level)
  }

  for to, paths in shortest {
    invariant are_made_of(bridges, routes)
    invariant every journey, found in routes { are_routes(sources, journey, found) }
    invariant every end, _ in shortest {
      _rest.has(end)
        or (routes.has(Journey { level, from, to: end })
          and routes.has(Journey { level, from: end, to: from }))
    }

    forward = paths.map(legs => route_along(bridges, legs, :forward))
    backward = paths.map(legs => route_along(bridges, legs, :backward))
    prove follow_paths(sources, Journey { level, from, to }, :forward, paths, forward)
    prove follow_paths(sources, Journey { level, from: to, to: from }, :backward, paths, backward)
    routes[Journey { level, from, to }] = forward
    routes[Journey { level, from: to, to: from }] = backward
  }
}

fn route_along(bridges: Map<Journey, Bridge>, legs: [Journey], direction: Direction) -> Route {
  claim every sources: List<MappingSource> {
    if are_bridges(sources, bridges) { applies(sources, legs, direction, result) }
  }

  claim every level: Level {
    if legs.all(leg => leg.level == level) { are_from(bridges, level, result) }
  }

  match direction {
    :forward => legs.map(leg => bridges[leg].forward)
    :backward => legs.reversed().map(leg => bridges[leg].backward)
  }
}

fn build_bridges(editions: Editions, sources: [MappingSource]) -> Map<Journey, Bridge> {
  claim if succeeds {
    are_bridges(sources, result) and are_all_mapped(sources, result)
  }

  claim if succeeds {
    every source in sources {
      every level in source.levels { source.is_valid(editions, level) }
    }
  }

  var bridges = Map<Journey, Bridge>()
  for source in sources {
    for level in source.levels {
      journey = Journey { level, from: source.from, to: source.to }
      if bridges.has(journey) { fail CatalogError.repeated_mapping(journey) }
      bridges[journey] = Bridge {
        forward: Frozen.of(Mapping(editions, source, level, :forward)),
        backward: Frozen.of(Mapping(editions, source, level, :backward)),
      }
    }
  }

  bridges
}

fn build_networks(sources: [MappingSource], bridges: Map<Journey, Bridge>) -> Networks {
  proved require are_bridges(sources, bridges)

  claim are_networks(sources, result)
  claim every level: Level { has_bridges(sources, bridges, result, level) }

  var networks = Networks()
  for at, level in Level.all {
    invariant every done in Level.all[..at] {
      networks.has((done, :forward)) and networks.has((done, :backward))
    }

    invariant every key, mappings in networks { are_mappings(sources, key.0, key.1, mappings) }
    invariant every done in Level.all[..at] { has_bridges(sources, bridges, networks, done) }

    found = sources
      .filter(source => source.levels.has(level))
      .map(source => bridges[Journey { level, from: source.from, to: source.to }])
    prove are_mappings(sources, level, :forward, found.map(bridge => bridge.forward))
    prove are_mappings(sources, level, :backward, found.map(bridge => bridge.backward))
    networks[(level, :forward)] = found.map(bridge => bridge.forward)
    networks[(level, :backward)] = found.map(bridge => bridge.backward)
  }

  networks
}

// If more than one route makes the journey, of any length, returns the direction that they go in.
pub fn Catalog.fork_direction(self, journey: Journey) -> Direction? {
  claim every direction: Direction {
    if result != direction and @routes_for(journey).first() is some(route) {
      has_no_other(@mappings_for(journey.level, direction), journey, route)
    }
  }

  claim if result is some(direction) {
    not @routes_for(journey).is_empty()
      and every route in @routes_for(journey) { goes(route, direction) }
  }

  @forks.get(journey)
}

pub fn Catalog.mappings_for(self, level: Level, direction: Direction) -> [Frozen<Mapping>] {
  from self

  @networks.get((level, direction)) else return []
}

// Returns each route with the fewest mappings. An edition has one empty route to itself.
pub fn Catalog.routes_for(self, journey: Journey) -> [Route] {
  from self

  @routes.get(journey) else return []
}

// The catalog has the office's editions and mappings, and just the shortest routes along those.
pub spec fn Catalog.is_loaded_from(self, source: CatalogSource) -> Bool {
  @editions.is_loaded_from(source.editions)
    and (every mapping in source.mappings {
      every level in mapping.levels { mapping.is_valid(@editions, level) }
    })
    and are_networks(source.mappings, @networks)
    and (every journey, routes in @routes { are_routes(source.mappings, journey, routes) })
    and every edition in source.editions {
      every level in edition.levels {
        has_routes_from(source.mappings, @routes, level, edition.edition)
      }
    }
}

spec fn are_networks(sources: [MappingSource], networks: Networks) -> Bool {
  opaque
  every level: Level {
    every direction: Direction {
      networks.get((level, direction)) is some(mappings)
        and are_mappings(sources, level, direction, mappings)
    }
  }
}

// Whether these are all of the office's mappings for this level, read this way, and no others.
pub spec fn are_mappings(
  sources: [MappingSource],
  level: Level,
  direction: Direction,
  mappings: [Frozen<Mapping>],
) -> Bool {
  (every mapping in mappings {
    any source in sources {
      source.levels.has(level) and mapping.is_loaded_from(source, level, direction)
    }
  })
    and every source in sources {
      if source.levels.has(level) {
        any mapping in mappings { mapping.is_loaded_from(source, level, direction) }
      }
    }
}

// Wherever the mappings lead from this edition, there are routes both ways, and no path leads back.
spec fn has_routes_from(
  sources: [MappingSource],
  routes: Routes,
  level: Level,
  from: Text,
) -> Bool {
  has_no_circle(sources, level, from) and every to: Text {
    every legs: Legs {
      if is_path(sources, Journey { level, from, to }, legs) {
        routes.has(Journey { level, from, to })
          and routes.has(Journey { level, from: to, to: from })
      }
    }
  }
}

// Whether these are the routes along the shortest paths, going either forward or backward.
spec fn are_routes(sources: [MappingSource], journey: Journey, routes: [Route]) -> Bool {
  opaque
  any direction: Direction {
    any paths: List<Legs> { follow_paths(sources, journey, direction, paths, routes) }
  }
}

// `paths` are the shortest between the journey's editions, and there's a route along each.
spec fn follow_paths(
  sources: [MappingSource],
  journey: Journey,
  direction: Direction,
  paths: [Legs],
  routes: [Route],
) -> Bool {
  are_shortest(sources, in_order_of_time(journey, direction), paths)
    and routes.size == paths.size
    and every at, route in routes { applies(sources, paths[at], direction, route) }
}

spec fn in_order_of_time(journey: Journey, direction: Direction) -> Journey {
  if direction is :forward {
    journey
  } else {
    Journey { ..journey, from: journey.to, to: journey.from }
  }
}

// The route has the office's mapping for each leg, in order. Going backward, the last comes first.
spec fn applies(
  sources: [MappingSource],
  legs: [Journey],
  direction: Direction,
  route: [Frozen<Mapping>],
) -> Bool {
  route.size == legs.size and every at, mapping in route {
    leg = legs[if direction is :forward { at } else { legs.size - 1 - at }]
    every source in sources {
      if is_for(source, leg) { mapping.is_loaded_from(source, leg.level, direction) }
    }
  }
}

// The route starts at the journey's first edition, has no gap, and ends at its last. Each mapping
// on it is one of the office's for that level, and they're all read in the same direction.
pub spec fn is_route(
  sources: [MappingSource],
  journey: Journey,
  direction: Direction,
  route: [Frozen<Mapping>],
) -> Bool {
  edition_after(journey, route, route.size) == journey.to and every at, mapping in route {
    any source in sources {
      source.levels.has(journey.level)
        and source.start(direction) == edition_after(journey, route, at)
        and mapping.is_loaded_from(source, journey.level, direction)
    }
  }
}

spec fn all_arrive(journey: Journey, routes: [Route]) -> Bool {
  every route in routes { edition_after(journey, route, route.size) == journey.to }
}
