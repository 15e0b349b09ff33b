import ./editions { Levels }
import ./mappings { MappingError }
import ./samples { codes, edition, mapping }
import ./subjects { Subject }

// Each pair is written as in "AB", for a mapping from edition A to edition B.
fn catalog_with(pairs: Str) -> Catalog {
  Catalog(CatalogSource {
    editions: ["A", "B", "C", "D"].map(name => edition(name, "")),
    mappings: pairs.words().map(pair => mapping(pair[..1], pair[1..], [])),
  })
}

// Returns the editions that each route passes through.
fn routes(pairs: Str, from: Str, to: Str, level: Level = :bachelor) -> List<Text> {
  catalog = catalog_with(pairs)
  catalog.routes_for(Journey { level, from, to }).map(route => route.map(each => each.to).join(""))
}

test "a route leads forward or backward through the editions between" {
  expect routes("BC CD AB", "A", "D") == ["BCD"]
  expect routes("BC CD AB", "D", "A") == ["CBA"]
  expect routes("", "A", "A") == [""]
}

test "a shorter route is preferred, and equally short ones are all kept" {
  expect routes("AB BC AC", "A", "C") == ["C"]
  expect routes("AB BD AC CD", "A", "D") == ["BD", "CD"]
  expect routes("AB BD AC CD", "D", "A") == ["BA", "CA"]
}

test "a route never turns around, or uses another level's mappings" {
  expect routes("AC BC", "A", "B").is_empty()
  expect routes("AB AC", "B", "C").is_empty()
  expect routes("AB", "A", "B", :master).is_empty()
}

fn route_count(pairs: [Text], from: Str, to: Str) -> Int {
  if from == to { return 1 }
  pairs.filter(pair => pair[..1] == from).sum(pair => route_count(pairs, pair[1..], to))
}

test "a journey has a fork exactly when it has several routes, whichever mappings there are" {
  pairs = codes("AB AC AD BC BD CD").filter(_ => each(false, true))
  catalog = catalog_with(pairs.join(" "))
  for from in codes("A B C D") {
    for to in codes("A B C D") {
      journey = Journey { level: :bachelor, from, to }
      expect (catalog.fork_direction(journey) == :forward) == (route_count(pairs, from, to) > 1)
      expect (catalog.fork_direction(journey) == :backward) == (route_count(pairs, to, from) > 1)
    }
  }
}

test "mappings that repeat or go in a circle are refused" {
  expect catalog_with("AB AB") fails CatalogError.repeated_mapping(Journey { from: "A", .. })
  expect catalog_with("AA") fails CatalogError.circular_mappings("A", :bachelor)
  expect catalog_with("AB BC CD DB") fails CatalogError.circular_mappings("B", :bachelor)
}

// Edition A is for every level. B is too, but only has the code y for masters and doctors.
fn catalog_for(mapped_levels: [Levels]) -> Catalog {
  Catalog(CatalogSource {
    editions: [
      EditionSource { ..edition("A", "x"), levels: copy Level.all },
      EditionSource { ..edition("B", "y"), levels: [:master, :doctor] },
      EditionSource { ..edition("B", "z"), levels: [:associate, :bachelor] },
    ],
    mappings: mapped_levels.map(levels => MappingSource { ..mapping("A", "B", ["x > y"]), levels }),
  })
}

test "a mapping for several levels leads both ways at each of them, and at no other" {
  catalog = catalog_for([[:master, :doctor]])
  level = each(Level.all)
  (x, y) = (Subject { edition: "A", level, code: "x" }, Subject { edition: "B", level, code: "y" })
  for (from, to) in [(x, y), (y, x)] {
    found = catalog.routes_for(Journey { level, from: from.edition, to: to.edition })
    ends = found.flat_map(route => route[0].steps_from(from).map(step => step.to))
    expect ends == if level is :master | :doctor { [to] } else { [] }
  }
}

test "a mistake at a mapping's later level is refused" {
  expect catalog_for([[:master, :bachelor]]) fails MappingError.unknown_subject(Subject {
    level: :bachelor,
    code: "y",
    ..,
  })

  expect catalog_for([[:doctor], [:master, :doctor]]) fails CatalogError.repeated_mapping(Journey {
    level: :doctor,
    ..,
  })
}
