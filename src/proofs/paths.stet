// Why the breadth-first search in paths.stet misses nothing.
part of paths

// Whether `legs` is one of the frontier's paths with one more leg, which leads to `to`.
spec fn is_extended(
  sources: [MappingSource],
  level: Level,
  frontier: Paths,
  legs: [Journey],
  to: Text,
) -> Bool {
  last = legs.last() else return false
  last.level == level
    and last.to == to
    and is_mapped(sources, last)
    and frontier.get(last.from) is some(paths)
    and paths.has(legs[..legs.size - 1])
}

// If the leg's start has been found then so has its end, by this leg too unless that's longer.
spec fn is_explored(found: Paths, start: Str, leg: Journey) -> Bool {
  before = found.get(leg.from) else return true
  after = found.get(leg.to) else return false
  leg.to != start and every legs in before {
    after.has(legs + [leg]) or any shorter in after { shorter.size <= legs.size }
  }
}

spec fn is_finished(sources: [MappingSource], level: Level, start: Str, found: Paths) -> Bool {
  every leg: Journey {
    if leg.level == level and is_mapped(sources, leg) { is_explored(found, start, leg) }
  }
}

proof fn finds_every_path(
  sources: [MappingSource],
  level: Level,
  start: Text,
  found: Paths,
  legs: [Journey],
  to: Text,
) {
  require is_finished(sources, level, start, found)
  require found.get(start) is some(first) and first == [[]]
  require every end, paths in found {
    are_paths(sources, Journey { level, from: start, to: end }, paths)
  }

  require is_path(sources, Journey { level, from: start, to }, legs)

  claim found.get(to) is some(paths) and (paths.has(legs) or legs.size > paths[0].size)

  if legs.last() is some(last) {
    finds_every_path(sources, level, start, found, legs[..legs.size - 1], last.from)
  }
}

proof fn never_returns(
  sources: [MappingSource],
  level: Level,
  start: Text,
  found: Paths,
  from: Text,
  legs: [Journey],
  to: Text,
) {
  require is_finished(sources, level, start, found)
  require found.has(from) and is_path(sources, Journey { level, from, to }, legs)

  claim found.has(to) and (legs.is_empty() or to != start)

  if legs.last() is some(last) {
    never_returns(sources, level, start, found, from, legs[..legs.size - 1], last.from)
  }
}
