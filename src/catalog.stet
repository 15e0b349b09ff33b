// The whole catalog: its editions, and the routes of mappings that lead from one to another.
import json { Json }
import ./editions { EditionSource, Editions }
import ./mappings { Mapping, MappingSource }
import ./paths { Journey, shortest_paths }
import ./subjects { Level }

pub data CatalogSource { editions: List<EditionSource>, mappings: List<MappingSource> = [] }

pub CatalogSource is Json

pub type CatalogError = repeated_mapping(Journey) | circular_mappings(Text, Level)

pub CatalogError is Shown {
  fn text(self) -> Text {
    match self {
      :repeated_mapping(Journey { level, from, to }) =>
        "the {level.name} mapping from {from} to {to} is given twice"
      :circular_mappings(edition, level) =>
        "the {level.name} mappings lead from {edition} back to {edition}"
    }
  }
}

// The mappings to apply, in order. They all go forward in time, or they all go backward.
pub type Route = List<Frozen<Mapping>>

pub type Catalog { pub readonly editions: Editions, routes: Map<Journey, List<Route>> }

// One of the office's mappings, for one degree level.
type Bridge { forward: Frozen<Mapping>, backward: Frozen<Mapping> }

pub fn Catalog.new(source: CatalogSource) -> Catalog {
  editions = Editions(source.editions)
  bridges = build_bridges(editions, source.mappings)
  var routes = Map<Journey, List<Route>>()
  for edition in source.editions {
    for level in edition.levels {
      from = edition.edition
      found = shortest_paths(source.mappings, level, from) catch _ {
        fail CatalogError.circular_mappings(from, level)
      }

      for to, paths in found {
        routes[Journey { level, from, to }] =
          paths.map(legs => legs.map(leg => bridges[leg].forward))
        routes[Journey { level, from: to, to: from }] =
          paths.map(legs => legs.reversed().map(leg => bridges[leg].backward))
      }
    }
  }

  Catalog { editions, routes }
}

fn build_bridges(editions: Editions, sources: [MappingSource]) -> Map<Journey, Bridge> {
  var bridges = Map<Journey, Bridge>()
  for source in sources {
    for level in source.levels {
      journey = Journey { level, from: source.from, to: source.to }
      if bridges.has(journey) { fail CatalogError.repeated_mapping(journey) }
      bridges[journey] = Bridge {
        forward: Frozen.of(Mapping(editions, source, level, :forward)),
        backward: Frozen.of(Mapping(editions, source, level, :backward)),
      }
    }
  }

  bridges
}

// Returns each route with the fewest mappings. An edition has one empty route to itself.
pub fn Catalog.routes_for(self, journey: Journey) -> [Route] {
  from self

  @routes.get(journey) else return []
}
