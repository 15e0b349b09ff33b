// Why visiting each subject once finds just what following each route would.
part of network

// Whether some route leads from one edition to the other.
spec fn is_connected(mappings: [Frozen<Mapping>], from: Text, to: Text) -> Bool {
  opaque
  any way: Way { connects(mappings, from, way.route, to) }
}

// `found` has just the editions that have a route to `to`.
spec fn are_on_the_way(mappings: [Frozen<Mapping>], found: [Text], to: Text) -> Bool {
  found.has(to)
    and (every edition in found { is_connected(mappings, edition, to) })
    and every mapping in mappings {
      if found.has(mapping.to) { found.has(mapping.from) }
    }
}

// `useful` has just the mappings that lead to one of these editions.
spec fn are_useful(
  mappings: [Frozen<Mapping>],
  on_the_way: [Text],
  useful: [Frozen<Mapping>],
) -> Bool {
  (every mapping in useful { is_among(mappings, mapping) and on_the_way.has(mapping.to) })
    and every mapping in mappings {
      if on_the_way.has(mapping.to) { is_among(useful, mapping) }
    }
}

// Whether the links run from `start` to `end` without a gap, each by one of the mappings.
spec fn is_walk(
  editions: Editions,
  mappings: [Frozen<Mapping>],
  start: Subject,
  chain: [Link],
  end: Subject,
) -> Bool {
  last = chain.last() else return end == start
  last.to == end
    and is_walk(editions, mappings, start, chain[..chain.size - 1], last.from)
    and any mapping in mappings {
      mapping.from == last.from.edition and links_of(editions, mapping, last.from).has(last)
    }
}

spec fn is_stopped_by(editions: Editions, mapping: Mapping, dead_end: DeadEnd) -> Bool {
  mapping.from == dead_end.subject.edition
    and mapping.to == dead_end.edition
    and links_of(editions, mapping, dead_end.subject).is_empty()
}

// Nothing in the trace is made up.
spec fn is_sound(
  editions: Editions,
  mappings: [Frozen<Mapping>],
  start: Subject,
  trace: Trace,
) -> Bool {
  (every end, chain in trace.reached { is_walk(editions, mappings, start, chain, end) })
    and every dead_end in trace.dead_ends {
      is_walk(editions, mappings, start, dead_end.chain, dead_end.subject)
        and any mapping in mappings { is_stopped_by(editions, mapping, dead_end) }
    }
}

// If the mapping applies to the subject, the trace has all that comes of it.
spec fn is_crossed(editions: Editions, trace: Trace, mapping: Mapping, subject: Subject) -> Bool {
  if mapping.from != subject.edition { return true }
  links = links_of(editions, mapping, subject)
  (every link in links { trace.reached.has(link.to) })
    and (not links.is_empty() or has_dead_end(trace, subject, mapping.to))
}

spec fn is_finished(editions: Editions, mappings: [Frozen<Mapping>], trace: Trace) -> Bool {
  every subject, _ in trace.reached {
    every mapping in mappings { is_crossed(editions, trace, mapping, subject) }
  }
}

// All that's new in `after` comes of taking `subject` across the mapping.
spec fn is_advanced(
  editions: Editions,
  mapping: Mapping,
  subject: Subject,
  before: Trace,
  after: Trace,
) -> Bool {
  so_far = before.reached.get(subject) else return false
  (every end, chain in after.reached {
    before.reached.get(end) == chain or any link in links_of(editions, mapping, subject) {
      link.to == end and chain == so_far + [link]
    }
  })
    and every dead_end in after.dead_ends {
      before.dead_ends.has(dead_end)
        or (dead_end.subject == subject
          and dead_end.chain == so_far
          and is_stopped_by(editions, mapping, dead_end))
    }
}

proof fn advancing_makes_nothing_up(
  editions: Editions,
  mappings: [Frozen<Mapping>],
  start: Subject,
  mapping: Frozen<Mapping>,
  subject: Subject,
  before: Trace,
  after: Trace,
) {
  require is_among(mappings, mapping) and mapping.from == subject.edition
  require is_sound(editions, mappings, start, before)
  require is_advanced(editions, mapping, subject, before, after)

  claim is_sound(editions, mappings, start, after)
}

pub proof fn a_route_connects_if_it_has_no_gap(
  mappings: [Frozen<Mapping>],
  journey: Journey,
  route: [Frozen<Mapping>],
) {
  claim connects(mappings, journey.from, route, journey.to)
    == (edition_after(journey, route, route.size) == journey.to and every at, mapping in route {
      is_among(mappings, mapping) and mapping.from == edition_after(journey, route, at)
    })

  if route.last() is some(last) {
    before = Journey { ..journey, to: last.from }
    a_route_connects_if_it_has_no_gap(mappings, before, route[..route.size - 1])
  }
}

proof fn routes_join(
  mappings: [Frozen<Mapping>],
  from: Text,
  first: [Frozen<Mapping>],
  middle: Text,
  rest: [Frozen<Mapping>],
  to: Text,
) {
  require connects(mappings, from, first, middle) and connects(mappings, middle, rest, to)

  claim connects(mappings, from, first + rest, to)

  if rest.last() is some(last) {
    routes_join(mappings, from, first, middle, rest[..rest.size - 1], last.from)
  }
}

proof fn a_route_shows_a_connection(mappings: [Frozen<Mapping>], from: Text, way: Way, to: Text) {
  require connects(mappings, from, way.route, to)

  claim is_connected(mappings, from, to)
}

proof fn a_mapping_extends_a_connection(
  mappings: [Frozen<Mapping>],
  mapping: Frozen<Mapping>,
  to: Text,
) {
  require is_among(mappings, mapping) and is_connected(mappings, mapping.to, to)

  claim is_connected(mappings, mapping.from, to)

  prove every rest: Way {
    if connects(mappings, mapping.to, rest.route, to) { is_connected(mappings, mapping.from, to) }
  } by {
    routes_join(mappings, mapping.from, [mapping], mapping.to, rest.route, to)
  }
}

proof fn a_route_has_only_useful_mappings(
  mappings: [Frozen<Mapping>],
  on_the_way: [Text],
  useful: [Frozen<Mapping>],
  from: Text,
  route: [Frozen<Mapping>],
  to: Text,
) {
  require every mapping in mappings {
    if on_the_way.has(mapping.to) { on_the_way.has(mapping.from) }
  }

  require are_useful(mappings, on_the_way, useful)
  require on_the_way.has(to) and connects(mappings, from, route, to)

  claim connects(useful, from, route, to)

  if route.last() is some(last) {
    a_route_has_only_useful_mappings(
      mappings,
      on_the_way,
      useful,
      from,
      route[..route.size - 1],
      last.from,
    )
  }
}

proof fn a_finished_search_misses_nothing(
  editions: Editions,
  mappings: [Frozen<Mapping>],
  trace: Trace,
  start: Subject,
  route: [Frozen<Mapping>],
  to: Text,
) {
  require trace.reached.has(start) and is_finished(editions, mappings, trace)
  require connects(mappings, start.edition, route, to)

  claim misses_nothing(editions, route, start, trace)
  claim every end: Subject {
    if leads_to(editions, route, start, end) { end.edition == to }
  }

  if route.last() is some(last) {
    before = route[..route.size - 1]
    a_finished_search_misses_nothing(editions, mappings, trace, start, before, last.from)
    prove every middle: Subject {
      if leads_to(editions, before, start, middle) { is_crossed(editions, trace, last, middle) }
    }
  }
}

proof fn a_chain_ignores_later_mappings(
  editions: Editions,
  route: [Frozen<Mapping>],
  rest: [Frozen<Mapping>],
  start: Subject,
  chain: [Link],
  end: Subject,
) {
  require is_chain(editions, route, start, chain, end)

  claim is_chain(editions, route + rest, start, chain, end)

  if chain.last() is some(last) {
    a_chain_ignores_later_mappings(editions, route, rest, start, chain[..chain.size - 1], last.from)
  }
}

proof fn a_route_shows_an_arrival(
  editions: Editions,
  mappings: [Frozen<Mapping>],
  start: Subject,
  chain: [Link],
  end: Subject,
  way: Way,
) {
  require connects(mappings, start.edition, way.route, end.edition)
  require chain.size == way.route.size and is_chain(editions, way.route, start, chain, end)

  claim arrives(editions, mappings, start, chain, end)
}

proof fn a_walk_follows_a_route(
  editions: Editions,
  mappings: [Frozen<Mapping>],
  useful: [Frozen<Mapping>],
  start: Subject,
  chain: [Link],
  end: Subject,
) {
  require every mapping in useful { is_among(mappings, mapping) }
  require is_walk(editions, useful, start, chain, end)

  claim arrives(editions, mappings, start, chain, end)

  if chain.last() is some(last) {
    before = chain[..chain.size - 1]
    a_walk_follows_a_route(editions, mappings, useful, start, before, last.from)
    prove every way: Way {
      every mapping in useful {
        if connects(mappings, start.edition, way.route, last.from.edition)
            and before.size == way.route.size
            and is_chain(editions, way.route, start, before, last.from)
            and mapping.from == last.from.edition
            and links_of(editions, mapping, last.from).has(last) {
          arrives(editions, mappings, start, chain, end)
        }
      }
    } by {
      a_chain_ignores_later_mappings(editions, way.route, [mapping], start, before, last.from)
      a_route_shows_an_arrival(editions, mappings, start, chain, end, Way {
        route: way.route + [mapping],
      })
    }
  } else {
    a_route_shows_an_arrival(editions, mappings, start, chain, end, Way { route: [] })
  }
}

proof fn a_dead_end_is_on_a_route(
  editions: Editions,
  mappings: [Frozen<Mapping>],
  start: Subject,
  dead_end: DeadEnd,
  to: Text,
) {
  require arrives(editions, mappings, start, dead_end.chain, dead_end.subject)
  require any mapping in mappings { is_stopped_by(editions, mapping, dead_end) }
  require is_connected(mappings, dead_end.edition, to)

  claim is_lost_on_the_way(editions, mappings, start, dead_end, to)

  (chain, end) = (dead_end.chain, dead_end.subject)
  prove every first: Way {
    every mapping in mappings {
      every last: Way {
        if connects(mappings, start.edition, first.route, end.edition)
            and chain.size == first.route.size
            and is_chain(editions, first.route, start, chain, end)
            and is_stopped_by(editions, mapping, dead_end)
            and connects(mappings, dead_end.edition, last.route, to) {
          is_lost_on_the_way(editions, mappings, start, dead_end, to)
        }
      }
    }
  } by {
    rest = [mapping] + last.route
    routes_join(mappings, end.edition, [mapping], mapping.to, last.route, to)
    routes_join(mappings, start.edition, first.route, end.edition, rest, to)
    a_chain_ignores_later_mappings(editions, first.route, rest, start, chain, end)
  }
}
