// Finds the shortest paths of mappings from one edition to the later ones.
part proofs/paths

import ./mappings { MappingSource }
import ./subjects { Level }

// From one edition to another, at one degree level.
pub data Journey { level: Level, from: Text, to: Text }

// The journey of each mapping on the way, in order of time.
pub type Legs = List<Journey>

// For each edition, the paths that end there.
type Paths = Map<Text, List<Legs>>

// The mappings lead back to the edition that the search started from.
pub type Circle {}

// Whether the office's mappings lead forward from `journey.from` to `journey.to` by these legs,
// with no gap and at one degree level.
pub spec fn is_path(sources: [MappingSource], journey: Journey, legs: [Journey]) -> Bool {
  end_of(journey.from, legs) == journey.to and every at, leg in legs {
    leg.level == journey.level
      and leg.from == end_of(journey.from, legs[..at])
      and is_mapped(sources, leg)
  }
}

spec fn end_of(start: Text, legs: [Journey]) -> Text {
  if legs.is_empty() { start } else { legs[legs.size - 1].to }
}

pub spec fn is_mapped(sources: [MappingSource], leg: Journey) -> Bool {
  any source in sources { is_for(source, leg) }
}

pub spec fn is_for(source: MappingSource, leg: Journey) -> Bool {
  source.from == leg.from and source.to == leg.to and source.levels.has(leg.level)
}

// Whether `paths` has just the paths for this journey that have the fewest legs, and at least one.
pub spec fn are_shortest(sources: [MappingSource], journey: Journey, paths: [Legs]) -> Bool {
  are_paths(sources, journey, paths) and every legs: Legs {
    if is_path(sources, journey, legs) { paths.has(legs) or legs.size > paths[0].size }
  }
}

spec fn are_paths(sources: [MappingSource], journey: Journey, paths: [Legs]) -> Bool {
  not paths.is_empty() and every legs in paths {
    is_path(sources, journey, legs) and legs.size == paths[0].size
  }
}

// No mappings lead from `start` back to it, however many are taken.
pub spec fn has_no_circle(sources: [MappingSource], level: Level, start: Text) -> Bool {
  opaque
  any onward: List<Text> { are_onward(sources, level, start, onward) }
}

// The editions include `start`, and a mapping from one of them leads only to those besides `start`.
pub spec fn are_onward(
  sources: [MappingSource],
  level: Level,
  start: Text,
  editions: [Text],
) -> Bool {
  editions.has(start) and every source in sources {
    if source.levels.has(level) and editions.has(source.from) {
      editions.has(source.to) and source.to != start
    }
  }
}

// Returns all of the shortest paths from `start` to itself and to each later edition.
pub fn shortest_paths(sources: [MappingSource], level: Level, start: Str) -> Paths {
  claim if succeeds {
    every to, paths in result {
      are_shortest(sources, Journey { level, from: start, to }, paths)
    }
  }

  // No later edition is missed.
  claim if succeeds {
    every to: Text {
      every legs: Legs {
        if is_path(sources, Journey { level, from: start, to }, legs) { result.has(to) }
      }
    }
  }

  // None of them leads back to `start`.
  claim if succeeds { has_no_circle(sources, level, start) }

  var found = Paths()
  found[start] = [[]]
  var frontier = copy found
  spec var depth = 0
  while not frontier.is_empty() {
    invariant found.get(start) is some(first) and first == [[]]
    invariant every to, paths in found {
      are_paths(sources, Journey { level, from: start, to }, paths) and paths[0].size <= depth
    }

    invariant every to, paths in frontier { found.get(to) == paths and paths[0].size == depth }
    invariant every leg: Journey {
      if leg.level == level and is_mapped(sources, leg) and not frontier.has(leg.from) {
        is_explored(found, start, leg)
      }
    }

    frontier = extend(sources, level, start, found, frontier)
    add_all(edit found, frontier)
    spec depth += 1
  }

  prove every legs: Legs {
    every to: Text {
      if is_path(sources, Journey { level, from: start, to }, legs) {
        found.get(to) is some(paths) and (paths.has(legs) or legs.size > paths[0].size)
      }
    }
  } by {
    finds_every_path(sources, level, start, found, legs, to)
  }

  prove every source in sources {
    if source.levels.has(level) {
      is_explored(found, start, Journey { level, from: source.from, to: source.to })
    }
  }

  prove are_onward(sources, level, start, found.keys())
  found
}

fn add_all(edit found: Paths, more: Paths) {
  claim every to: Text { found.get(to) == (more.get(to) else (old found).get(to)) }

  for edition, paths in more { found[edition] = copy paths }
}

// Extends the frontier's paths by one mapping, to the editions that haven't been found yet.
fn extend(
  sources: [MappingSource],
  level: Level,
  start: Str,
  found: Paths,
  frontier: Paths,
) -> Paths {
  proved require every _, paths in frontier { not paths.is_empty() }

  claim if succeeds {
    every to, paths in result {
      not found.has(to)
        and not paths.is_empty()
        and every legs in paths { is_extended(sources, level, frontier, legs, to) }
    }
  }

  claim if succeeds {
    every source in sources {
      if source.levels.has(level) and frontier.get(source.from) is some(paths) {
        source.to != start
          and (found.has(source.to)
            or (result.get(source.to) is some(longer) and every legs in paths {
              longer.has(legs + [Journey { level, from: source.from, to: source.to }])
            }))
      }
    }
  }

  var next = Paths()
  for source in sources {
    if not source.levels.has(level) { continue }
    paths = frontier.get(source.from) else continue
    if source.to == start { fail Circle {} }
    if found.has(source.to) { continue }
    leg = Journey { level, from: source.from, to: source.to }
    next.get_or_insert(source.to, []).append(paths.map(legs => legs + [leg]))
  }

  next
}
