// The whole catalog: its editions, and the routes of mappings that lead from one to another.
import json { Json }
import ./editions { EditionSource, Editions }
import ./mappings { Mapping, MappingSource }
import ./subjects { Level }

pub data CatalogSource { editions: List<EditionSource>, mappings: List<MappingSource> = [] }

pub CatalogSource is Json

pub type CatalogError = repeated_mapping(Journey) | circular_mappings(Text, Level)

pub CatalogError is Shown {
  fn text(self) -> Text {
    match self {
      :repeated_mapping(Journey { level, from, to }) =>
        "the {level.name} mapping from {from} to {to} is given twice"
      :circular_mappings(edition, level) =>
        "the {level.name} mappings lead from {edition} back to {edition}"
    }
  }
}

// From one edition to another, at one degree level.
pub data Journey { level: Level, from: Text, to: Text }

// The mappings to apply, in order. They all go forward in time, or they all go backward.
pub type Route = List<Frozen<Mapping>>

pub type Catalog { pub readonly editions: Editions, routes: Map<Journey, List<Route>> }

// One of the office's mappings, for one degree level.
type Bridge { forward: Frozen<Mapping>, backward: Frozen<Mapping> }

pub fn Catalog.new(source: CatalogSource) -> Catalog {
  editions = Editions(source.editions)
  bridges = build_bridges(editions, source.mappings)
  var routes = Map<Journey, List<Route>>()
  for edition in source.editions {
    for level in edition.levels {
      from = edition.edition
      for to, paths in shortest_paths(bridges, level, from) {
        routes[Journey { level, from, to }] = paths.map(path => path.map(bridge => bridge.forward))
        routes[Journey { level, from: to, to: from }] =
          paths.map(path => path.reversed().map(bridge => bridge.backward))
      }
    }
  }

  Catalog { editions, routes }
}

fn build_bridges(editions: Editions, sources: [MappingSource]) -> Map<Journey, Bridge> {
  var bridges = Map<Journey, Bridge>()
  for source in sources {
    for level in source.levels {
      journey = Journey { level, from: source.from, to: source.to }
      if bridges.has(journey) { fail CatalogError.repeated_mapping(journey) }
      bridges[journey] = Bridge {
        forward: Frozen.of(Mapping(editions, source, level, :forward)),
        backward: Frozen.of(Mapping(editions, source, level, :backward)),
      }
    }
  }

  bridges
}

// Returns all of the shortest paths from `start` to itself and to each later edition.
fn shortest_paths(
  bridges: Map<Journey, Bridge>,
  level: Level,
  start: Str,
) -> Map<Text, List<List<Bridge>>> {
  var found = Map<Text, List<List<Bridge>>>()
  var frontier = Map<Text, List<List<Bridge>>>()
  frontier[start] = [[]]
  while not frontier.is_empty() {
    for edition, paths in frontier { found[edition] = copy paths }
    var next = Map<Text, List<List<Bridge>>>()
    for journey, bridge in bridges {
      if journey.level != level { continue }
      paths = frontier.get(journey.from) else continue
      if journey.to == start { fail CatalogError.circular_mappings(start, level) }
      if found.has(journey.to) { continue }
      next.get_or_insert(journey.to, []).append(paths.map(path => path + [bridge]))
    }

    frontier = next
  }

  found
}

// Returns each route with the fewest mappings. An edition has one empty route to itself.
pub fn Catalog.routes_for(self, journey: Journey) -> [Route] {
  from self

  @routes.get(journey) else return []
}
