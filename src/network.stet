// Follows a subject along every route to an edition at once. There can be twice as many routes for
// each edition in between, so this visits each subject once, and never lists the routes.
part proofs/network

import ./chains {
  DeadEnd, Link, Trace, is_chain, is_dead_end, is_lost_at, leads_to, links_of, new_links,
}
import ./editions { Editions }
import ./mappings { Direction, Mapping }
import ./paths { Journey }
import ./subjects { Level, Subject }

// The mappings to apply, in order. They all go forward in time, or they all go backward.
pub type Route = List<Frozen<Mapping>>

// The shortest routes for each journey.
pub type Routes = Map<Journey, List<Route>>

// All of the mappings for each degree level, read in each direction.
pub type Networks = Map<(Level, Direction), List<Frozen<Mapping>>>

// The mappings must all be read in the same direction. Each chain has the fewest links possible.
pub fn follow_every_route(
  editions: Editions,
  mappings: [Frozen<Mapping>],
  start: Subject,
  to: Text,
) -> Trace {
  // No route is overlooked.
  claim every way: Way {
    if connects(mappings, start.edition, way.route, to) {
      misses_nothing(editions, way.route, start, result)
    }
  }

  // All that's returned is on one of them.
  claim every end, chain in result.reached {
    end.edition == to and arrives(editions, mappings, start, chain, end)
  }

  claim every dead_end in result.dead_ends {
    is_lost_on_the_way(editions, mappings, start, dead_end, to)
  }

  // A missing row loses nothing in a mapping that isn't on the way.
  useful = mappings_toward(mappings, to)
  var trace = explore(editions, useful, start)

  prove every way: Way {
    if connects(mappings, start.edition, way.route, to) {
      misses_nothing(editions, way.route, start, trace) and every end: Subject {
        if leads_to(editions, way.route, start, end) { end.edition == to }
      }
    }
  } by {
    a_finished_search_misses_nothing(editions, useful, trace, start, way.route, to)
  }

  prove every end, chain in trace.reached { arrives(editions, mappings, start, chain, end) } by {
    a_walk_follows_a_route(editions, mappings, useful, start, chain, end)
  }

  prove every dead_end in trace.dead_ends {
    is_lost_on_the_way(editions, mappings, start, dead_end, to)
  } by {
    a_walk_follows_a_route(editions, mappings, useful, start, dead_end.chain, dead_end.subject)
    a_dead_end_is_on_a_route(editions, mappings, start, dead_end, to)
  }

  trace.reached.retain((end, _) => end.edition == to)
  trace
}

// Returns the mappings that lead to `to`, or to an edition that has a route there.
pub fn mappings_toward(mappings: [Frozen<Mapping>], to: Text) -> List<Frozen<Mapping>> {
  claim every mapping in result {
    is_among(mappings, mapping) and is_connected(mappings, mapping.to, to)
  }

  claim every from: Text {
    every way: Way {
      if connects(mappings, from, way.route, to) { connects(result, from, way.route, to) }
    }
  }

  on_the_way = editions_leading_to(mappings, to)
  useful = mappings.filter(mapping => on_the_way.has(mapping.to))
  prove every from: Text {
    every way: Way {
      if connects(mappings, from, way.route, to) { connects(useful, from, way.route, to) }
    }
  } by {
    a_route_has_only_useful_mappings(mappings, on_the_way, useful, from, way.route, to)
  }

  useful
}

// The result includes `to` itself.
fn editions_leading_to(mappings: [Frozen<Mapping>], to: Text) -> List<Text> {
  claim are_on_the_way(mappings, result, to)

  proof a_route_shows_a_connection(mappings, to, Way { route: [] }, to)
  var found: List<Text> = [to], done = 0
  while done < found.size {
    invariant 0 <= done <= found.size and found.has(to)
    invariant every edition in found { is_connected(mappings, edition, to) }
    invariant every each in mappings {
      if found[..done].has(each.to) { found.has(each.from) }
    }

    spec before = found
    for at, mapping in mappings {
      invariant before.is_prefix_of(found)
      invariant every edition in found { is_connected(mappings, edition, to) }
      invariant every each in mappings[..at] {
        if each.to == before[done] { found.has(each.from) }
      }

      if mapping.to == found[done] {
        proof a_mapping_extends_a_connection(mappings, mapping, to)
        found.push_unique(mapping.from)
      }
    }

    done += 1
  }

  found
}

// Finds all that `start` leads to, in any edition, breadth first.
fn explore(editions: Editions, mappings: [Frozen<Mapping>], start: Subject) -> Trace {
  claim result.reached.has(start) and is_finished(editions, mappings, result)
  claim is_sound(editions, mappings, start, result)

  var trace = Trace { reached: Map(), dead_ends: [] }
  trace.reached[start] = []
  var found: List<Subject> = [start], done = 0
  while done < found.size {
    invariant 0 <= done <= found.size and found.has(start)
    invariant is_sound(editions, mappings, start, trace)
    invariant every each: Subject { trace.reached.has(each) == found.has(each) }
    invariant every each in found[..done] {
      every other in mappings { is_crossed(editions, trace, other, each) }
    }

    subject = found[done]
    spec before = found
    for at, mapping in mappings {
      invariant before.is_prefix_of(found)
      invariant is_sound(editions, mappings, start, trace)
      invariant every each: Subject { trace.reached.has(each) == found.has(each) }
      invariant every each in before[..done] {
        every other in mappings { is_crossed(editions, trace, other, each) }
      }

      invariant every other in mappings[..at] { is_crossed(editions, trace, other, subject) }

      if mapping.from == subject.edition {
        spec earlier = trace
        found.append(advance(edit trace, editions, mapping, subject))
        proof advancing_makes_nothing_up(
          editions, mappings, start, mapping, subject, earlier, trace,
        )
      }
    }

    done += 1
  }

  trace
}

// Takes a subject that was reached across one mapping, and returns the subjects that are new.
fn advance(
  edit trace: Trace,
  editions: Editions,
  mapping: Mapping,
  subject: Subject,
) -> List<Subject> {
  proved require trace.reached.has(subject) and mapping.from == subject.edition

  claim every each: Subject {
    trace.reached.has(each) == ((old trace).reached.has(each) or result.has(each))
  }

  claim (old trace).dead_ends.is_prefix_of(trace.dead_ends)
  claim is_crossed(editions, trace, mapping, subject)
  claim is_advanced(editions, mapping, subject, old trace, trace)

  links = new_links(editions, mapping, subject, trace.reached) else {
    trace.dead_ends.push(DeadEnd { chain: trace.reached[subject], subject, edition: mapping.to })
    return []
  }

  var added = List<Subject>()
  for link in links {
    invariant trace.reached.get(subject) == (old trace).reached.get(subject)

    if trace.reached.has(link.to) { continue }
    trace.reached[link.to] = trace.reached[subject] + [link]
    added.push(link.to)
  }

  added
}

// A route for claims to range over. Unlike a list in code, it has no limit on its length.
pub spec data Way { route: List<Frozen<Mapping>> }

// Whether the route leads from one edition to the other by these mappings, with no gap.
pub spec fn connects(
  mappings: [Frozen<Mapping>],
  from: Text,
  route: [Frozen<Mapping>],
  to: Text,
) -> Bool {
  claim if result {
    every mapping in route { is_among(mappings, mapping) }
  }

  last = route.last() else return from == to
  last.to == to
    and is_among(mappings, last)
    and connects(mappings, from, route[..route.size - 1], last.from)
}

pub spec fn edition_after(journey: Journey, route: [Frozen<Mapping>], count: Int) -> Text {
  if 0 < count <= route.size { route[count - 1].to } else { journey.from }
}

pub spec fn network_of(
  networks: Networks,
  level: Level,
  direction: Direction,
) -> [Frozen<Mapping>] {
  networks.get((level, direction)) else []
}

pub spec fn is_among(mappings: [Frozen<Mapping>], mapping: Frozen<Mapping>) -> Bool {
  any each in mappings { identical(each, mapping) }
}

// The trace has each subject that `start` leads to on this route, and each that's lost on it.
pub spec fn misses_nothing(
  editions: Editions,
  route: [Frozen<Mapping>],
  start: Subject,
  trace: Trace,
) -> Bool {
  every end: Subject {
    (not leads_to(editions, route, start, end) or trace.reached.has(end))
      and every at, mapping in route {
        if is_lost_at(editions, route, start, at, end) { has_dead_end(trace, end, mapping.to) }
      }
  }
}

spec fn has_dead_end(trace: Trace, subject: Subject, edition: Text) -> Bool {
  any dead_end in trace.dead_ends { dead_end.subject == subject and dead_end.edition == edition }
}

// Whether the chain follows the whole of some route from `start` to `end`.
pub spec fn arrives(
  editions: Editions,
  mappings: [Frozen<Mapping>],
  start: Subject,
  chain: [Link],
  end: Subject,
) -> Bool {
  opaque
  any way: Way {
    connects(mappings, start.edition, way.route, end.edition)
      and chain.size == way.route.size
      and is_chain(editions, way.route, start, chain, end)
  }
}

// Whether this is a true dead end on some route to the edition `to`.
pub spec fn is_lost_on_the_way(
  editions: Editions,
  mappings: [Frozen<Mapping>],
  start: Subject,
  dead_end: DeadEnd,
  to: Text,
) -> Bool {
  opaque
  any way: Way {
    connects(mappings, start.edition, way.route, to)
      and is_dead_end(
        editions, way.route, start, dead_end.chain, dead_end.subject, dead_end.edition,
      )
  }
}
