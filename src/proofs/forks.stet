// Why a route that no exit turns off is the only one.
part of forks

// Every route to `to` goes only by these exits.
pub spec fn are_exits(mappings: [Frozen<Mapping>], to: Text, exits: Exits) -> Bool {
  opaque
  every from: Text {
    every way: Way {
      if connects(mappings, from, way.route, to) {
        every mapping in way.route { is_exit(exits, mapping) }
      }
    }
  }
}

spec fn is_exit(exits: Exits, mapping: Frozen<Mapping>) -> Bool {
  exits.get(mapping.from) is some(found) and is_among(found, mapping)
}

// From the journey's start, the exits keep to the route until there are no more.
pub spec fn never_turns_off(exits: Exits, journey: Journey, route: [Frozen<Mapping>]) -> Bool {
  any count in 0..=route.size { runs_out_after(exits, journey, route, count) }
}

spec fn runs_out_after(
  exits: Exits,
  journey: Journey,
  route: [Frozen<Mapping>],
  count: Int,
) -> Bool {
  last = edition_after(journey, route, count)
  keeps_to(exits, journey, route, count)
    and not exits.has(last)
    and (count == route.size or last != journey.to)
}

// Each of the route's first `count` mappings is needed, and has no alternative.
spec fn keeps_to(exits: Exits, journey: Journey, route: [Frozen<Mapping>], count: Int) -> Bool {
  0 <= count <= route.size and every at in 0..count {
    edition = edition_after(journey, route, at)
    edition != journey.to
      and if exits.get(edition) is some(found) {
        every exit in found { is_same_leg(exit, route[at]) }
      }
  }
}

// If one of the mappings is for the same leg as one on the route, it's that very mapping.
pub spec fn shares_mappings(mappings: [Frozen<Mapping>], route: [Frozen<Mapping>]) -> Bool {
  every mapping in mappings {
    every other in route {
      if is_same_leg(mapping, other) { identical(mapping, other) }
    }
  }
}

// The mappings make no route for the journey but this one.
pub spec fn has_no_other(
  mappings: [Frozen<Mapping>],
  journey: Journey,
  route: [Frozen<Mapping>],
) -> Bool {
  opaque
  every way: Way {
    if connects(mappings, journey.from, way.route, journey.to) { identical(way, Way { route }) }
  }
}

pub proof fn another_route_would_turn_off(
  mappings: [Frozen<Mapping>],
  exits: Exits,
  journey: Journey,
  route: [Frozen<Mapping>],
) {
  require are_exits(mappings, journey.to, exits) and shares_mappings(mappings, route)
  require never_turns_off(exits, journey, route)

  claim has_no_other(mappings, journey, route)

  prove every count in 0..=route.size {
    every way: Way {
      if runs_out_after(exits, journey, route, count)
          and connects(mappings, journey.from, way.route, journey.to) {
        identical(way, Way { route })
      }
    }
  } by {
    the_exits_lead_along_the_route(mappings, exits, journey, route, count, way.route, journey.to)

    // The route doesn't meet the journey's end early, so this one can't stop short.
    prove way.route.size == route.size
  }
}

proof fn the_exits_lead_along_the_route(
  mappings: [Frozen<Mapping>],
  exits: Exits,
  journey: Journey,
  route: [Frozen<Mapping>],
  count: Int,
  taken: [Frozen<Mapping>],
  end: Text,
) {
  require runs_out_after(exits, journey, route, count) and shares_mappings(mappings, route)
  require connects(mappings, journey.from, taken, end)
  require every mapping in taken { is_exit(exits, mapping) }

  claim taken.size <= count and end == edition_after(journey, route, taken.size)
  claim every at, mapping in taken { identical(mapping, route[at]) }

  if taken.last() is some(last) {
    before = taken[..taken.size - 1]
    the_exits_lead_along_the_route(mappings, exits, journey, route, count, before, last.from)

    // There's still an exit here, so it's the route's next mapping.
    prove before.size < count and is_same_leg(last, route[before.size])
  }
}
