// Why the breadth-first search in paths.stet misses nothing, and what it means that it finds no
// circle.
part of paths

// Whether `legs` is one of the frontier's paths with one more leg, which leads to `to`.
spec fn is_extended(
  sources: [MappingSource],
  level: Level,
  frontier: Paths,
  legs: [Journey],
  to: Text,
) -> Bool {
  last = legs.last() else return false
  last.level == level
    and last.to == to
    and is_mapped(sources, last)
    and frontier.get(last.from) is some(paths)
    and paths.has(legs[..legs.size - 1])
}

// If the leg's start has been found then so has its end, by this leg too unless that's longer.
spec fn is_explored(found: Paths, start: Str, leg: Journey) -> Bool {
  before = found.get(leg.from) else return true
  after = found.get(leg.to) else return false
  leg.to != start and every legs in before {
    after.has(legs + [leg]) or any shorter in after { shorter.size <= legs.size }
  }
}

spec fn is_finished(sources: [MappingSource], level: Level, start: Str, found: Paths) -> Bool {
  every leg: Journey {
    if leg.level == level and is_mapped(sources, leg) { is_explored(found, start, leg) }
  }
}

proof fn finds_every_path(
  sources: [MappingSource],
  level: Level,
  start: Text,
  found: Paths,
  legs: [Journey],
  to: Text,
) {
  require is_finished(sources, level, start, found)
  require found.get(start) is some(first) and first == [[]]
  require every end, paths in found {
    are_paths(sources, Journey { level, from: start, to: end }, paths)
  }

  require is_path(sources, Journey { level, from: start, to }, legs)

  claim found.get(to) is some(paths) and (paths.has(legs) or legs.size > paths[0].size)

  if legs.last() is some(last) {
    finds_every_path(sources, level, start, found, legs[..legs.size - 1], last.from)
  }
}

pub proof fn no_path_leads_back(sources: [MappingSource], journey: Journey, legs: [Journey]) {
  require has_no_circle(sources, journey.level, journey.from) and is_path(sources, journey, legs)

  spec back = Journey { ..journey, from: journey.to, to: journey.from }
  claim every others: Legs {
    if is_path(sources, back, others) { others.is_empty() }
  }

  prove every onward: List<Text> {
    every others: Legs {
      if are_onward(sources, journey.level, journey.from, onward)
          and is_path(sources, back, others) {
        others.is_empty()
      }
    }
  } by {
    // The journey ends among the onward editions, and none of those leads to its start.
    a_path_stays_onward(sources, journey.from, onward, journey, legs)
    a_path_stays_onward(sources, journey.from, onward, back, others)
  }
}

proof fn a_path_stays_onward(
  sources: [MappingSource],
  start: Text,
  onward: [Text],
  journey: Journey,
  legs: [Journey],
) {
  require are_onward(sources, journey.level, start, onward)
  require onward.has(journey.from) and is_path(sources, journey, legs)

  claim onward.has(journey.to) and (legs.is_empty() or journey.to != start)

  if legs.last() is some(last) {
    before = Journey { ..journey, to: last.from }
    a_path_stays_onward(sources, start, onward, before, legs[..legs.size - 1])
  }
}
