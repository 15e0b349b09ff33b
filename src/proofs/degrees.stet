// Why the branches of all the routes give the degree's true verdict.
part of degrees

spec fn is_from(editions: Editions, majors: Majors, trace: Trace, branch: Branch) -> Bool {
  match branch.finding {
    :arrived(standing) => trace.reached.get(branch.end) == branch.chain
      and majors.is_reason(editions, branch.end, standing)
    :no_row(edition) =>
      trace.dead_ends.has(DeadEnd { chain: branch.chain, subject: branch.end, edition })
    :no_route(_) | :not_in_catalog | :any_major => false
  }
}

spec fn is_shown(branches: [Branch], branch: Branch) -> Bool {
  any each in branches { each.end == branch.end and each.finding == branch.finding }
}

spec fn has_true_finding(editions: Editions, majors: Majors, branch: Branch) -> Bool {
  verdict = branch.finding.verdict()
  if branch.finding is :arrived(_) {
    (verdict == :eligible) == majors.accepts_all_of(editions, branch.end)
      and (verdict == :ineligible) == majors.rejects(editions, branch.end)
  } else {
    verdict == :needs_ruling
  }
}

proof fn the_routes_agree_with_the_branches(
  catalog: Catalog,
  direction: Direction,
  majors: Majors,
  degree: Subject,
  branches: [Branch],
) {
  require every branch in branches {
    any way: Way {
      is_way_to(catalog, direction, majors, degree, way)
        and is_branch(catalog.editions, way.route, majors, degree, branch)
    }
  }

  require every way: Way {
    if is_way_to(catalog, direction, majors, degree, way) {
      covers(catalog.editions, way.route, degree, branches)
    }
  }

  spec editions = catalog.editions
  spec are_eligible = all_are(branches, :eligible)
  spec are_ineligible = all_are(branches, :ineligible)
  claim are_eligible == every way: Way {
    if is_way_to(catalog, direction, majors, degree, way) {
      is_accepted_along(editions, way.route, majors, degree)
    }
  }

  claim are_ineligible == every way: Way {
    if is_way_to(catalog, direction, majors, degree, way) {
      is_rejected_along(editions, way.route, majors, degree)
    }
  }

  prove every branch in branches {
    every way: Way {
      if is_branch(editions, way.route, majors, degree, branch) {
        has_true_finding(editions, majors, branch)
          and (not is_accepted_along(editions, way.route, majors, degree)
            or branch.finding.verdict() == :eligible)
          and (not is_rejected_along(editions, way.route, majors, degree)
            or branch.finding.verdict() == :ineligible)
      }
    }
  } by {
    a_branch_agrees_with_its_route(editions, way.route, majors, degree, branch)
  }

  prove every way: Way {
    if is_way_to(catalog, direction, majors, degree, way) {
      (not are_eligible or is_accepted_along(editions, way.route, majors, degree))
        and (not are_ineligible or is_rejected_along(editions, way.route, majors, degree))
    }
  } by {
    a_route_agrees_with_its_branches(editions, way.route, majors, degree, branches)
  }
}

proof fn a_branch_agrees_with_its_route(
  editions: Editions,
  route: [Frozen<Mapping>],
  majors: Majors,
  degree: Subject,
  branch: Branch,
) {
  require is_branch(editions, route, majors, degree, branch)

  claim has_true_finding(editions, majors, branch)
  claim if is_accepted_along(editions, route, majors, degree) {
    branch.finding.verdict() == :eligible
  }

  claim if is_rejected_along(editions, route, majors, degree) {
    branch.finding.verdict() == :ineligible
  }

  a_chain_leads_to_its_end(editions, route, degree, branch.chain, branch.end)
  a_loss_has_a_place(editions, route, degree)
}

proof fn a_route_agrees_with_its_branches(
  editions: Editions,
  route: [Frozen<Mapping>],
  majors: Majors,
  degree: Subject,
  branches: [Branch],
) {
  require covers(editions, route, degree, branches)
  require every branch in branches { has_true_finding(editions, majors, branch) }

  claim if all_are(branches, :eligible) { is_accepted_along(editions, route, majors, degree) }

  claim if all_are(branches, :ineligible) { is_rejected_along(editions, route, majors, degree) }

  a_loss_has_a_place(editions, route, degree)
}

proof fn a_chain_leads_to_its_end(
  editions: Editions,
  route: [Frozen<Mapping>],
  start: Subject,
  chain: [Link],
  end: Subject,
) {
  require is_chain(editions, route, start, chain, end)

  claim leads_to(editions, route[..chain.size], start, end)

  if chain.last() is some(last) {
    a_chain_leads_to_its_end(editions, route, start, chain[..chain.size - 1], last.from)
  }
}

proof fn a_loss_has_a_place(editions: Editions, route: [Frozen<Mapping>], start: Subject) {
  claim gets_lost(editions, route, start) == any at in 0..route.size {
    any subject: Subject { is_lost_at(editions, route, start, at, subject) }
  }

  if not route.is_empty() { a_loss_has_a_place(editions, route[..route.size - 1], start) }
}

pub proof fn a_major_arrives_in_the_lists_edition(
  catalog: Catalog,
  majors: Majors,
  degree: Subject,
  end: Subject,
) {
  require became(catalog, majors, degree, end)

  claim end.edition == majors.edition and end.level == degree.level
}

pub proof fn never_both_accepted_and_rejected(catalog: Catalog, majors: Majors, degree: Subject) {
  claim not (is_accepted(catalog, majors, degree) and is_rejected(catalog, majors, degree))

  if routes_to(catalog, majors, degree).first() is some(route) {
    a_route_ends_somewhere(catalog.editions, route, degree)
  }
}

proof fn a_route_ends_somewhere(editions: Editions, route: [Frozen<Mapping>], start: Subject) {
  claim gets_lost(editions, route, start)
    or any end: Subject { leads_to(editions, route, start, end) }

  if route.last() is some(last) {
    before = route[..route.size - 1]
    a_route_ends_somewhere(editions, before, start)
    prove every middle: Subject {
      if leads_to(editions, before, start, middle)
          and links_of(editions, last, middle).first() is some(link) {
        leads_to(editions, route, start, link.to)
      }
    }
  }
}
