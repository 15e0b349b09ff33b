// The lemmas that lead from the office's own rows to the routes and links that are followed.
part of office_guarantees

spec fn leads_by_rows_alone(
  catalog: Catalog,
  route: [Frozen<Mapping>],
  mapping: MappingSource,
  degree: Subject,
) -> Bool {
  has_own_rows(catalog.editions, route, degree)
    and not gets_lost(catalog.editions, route, degree)
    and every end: Subject {
      leads_to(catalog.editions, route, degree, end)
        == mapping.joins(degree.level, :forward, degree, end)
    }
}

proof fn one_mapping_leads_by_its_rows(
  catalog: Catalog,
  route: [Frozen<Mapping>],
  mapping: MappingSource,
  direction: Direction,
  degree: Subject,
  one: Subject,
) {
  require route.size == 1 and route[0].is_loaded_from(mapping, degree.level, direction)
  require mapping.joins(degree.level, direction, degree, one)

  claim leads_to(catalog.editions, route, degree, one)
  claim if direction is :forward { leads_by_rows_alone(catalog, route, mapping, degree) }

  prove route[0].leads(degree, one)

  links = links_of(catalog.editions, route[0], degree)
  prove links.any(link => link.to == one)
  prove if direction is :forward {
    every end: Subject {
      links.any(link => link.to == end) == route[0].leads(degree, end)
    }
  }
}

// Whether the route leads from `start` to `end`, unless it loses a branch on the way.
spec fn reaches(
  catalog: Catalog,
  direction: Direction,
  start: Subject,
  way: Way,
  end: Subject,
) -> Bool {
  connects(catalog.mappings_for(start.level, direction), start.edition, way.route, end.edition)
    and (leads_to(catalog.editions, way.route, start, end)
      or gets_lost(catalog.editions, way.route, start))
}

spec fn can_reach(catalog: Catalog, direction: Direction, start: Subject, end: Subject) -> Bool {
  any way: Way { reaches(catalog, direction, start, way, end) }
}

proof fn rows_make_a_route(
  source: CatalogSource,
  catalog: Catalog,
  direction: Direction,
  start: Subject,
  passed: [Subject],
  end: Subject,
) {
  spec mappings = catalog.mappings_for(start.level, direction)

  require catalog.editions.is_loaded_from(source.editions)
  require are_mappings(source.mappings, start.level, direction, mappings)
  require rows_lead(source, direction, start, passed, end)
    or (direction is :backward and descends_from(source, start, passed, end))

  claim end.level == start.level and can_reach(catalog, direction, start, end)

  if passed.last() is some(last) {
    rows_make_a_route(source, catalog, direction, start, passed[..passed.size - 1], last)
    a_mapping_crosses_by_each_row(source, catalog, direction, last, end)
    prove every way: Way {
      every mapping in mappings {
        if reaches(catalog, direction, start, way, last) and crosses(catalog, mapping, last, end) {
          can_reach(catalog, direction, start, end)
        }
      }
    } by {
      prove reaches(catalog, direction, start, Way { route: way.route + [mapping] }, end)
    }
  } else {
    prove reaches(catalog, direction, start, Way { route: [] }, end)
  }
}

// Whether the mapping takes `subject` to `end`, or else loses it.
spec fn crosses(catalog: Catalog, mapping: Mapping, subject: Subject, end: Subject) -> Bool {
  links = links_of(catalog.editions, mapping, subject)
  mapping.from == subject.edition
    and mapping.to == end.edition
    and (links.is_empty() or links.any(link => link.to == end))
}

proof fn a_mapping_crosses_by_each_row(
  source: CatalogSource,
  catalog: Catalog,
  direction: Direction,
  subject: Subject,
  end: Subject,
) {
  spec mappings = catalog.mappings_for(subject.level, direction)

  require catalog.editions.is_loaded_from(source.editions)
  require are_mappings(source.mappings, subject.level, direction, mappings)
  require has_row(source, direction, subject, end)
    or (direction is :backward and came_from(source, subject, end))

  claim any mapping in mappings { crosses(catalog, mapping, subject, end) }

  prove every mapping in mappings {
    every holder: Subject {
      if mapping.leads(holder, end)
          and (holder == subject
            or (direction is :backward and is_inside(source, holder, subject))) {
        crosses(catalog, mapping, subject, end)
      }
    }
  } by {
    members_are_the_offices(catalog.editions, source.editions, holder)
    a_row_that_applies_is_followed(catalog.editions, mapping, subject, holder, end)
  }
}

proof fn links_are_the_offices(
  source: CatalogSource,
  catalog: Catalog,
  mapping: Mapping,
  subject: Subject,
) {
  require catalog.editions.is_loaded_from(source.editions)
  require any given in source.mappings {
    any level in given.levels {
      any direction: Direction { mapping.is_loaded_from(given, level, direction) }
    }
  }

  claim every link in links_of(catalog.editions, mapping, subject) { is_offices(source, link) }

  lineage_is_the_offices(catalog.editions, source.editions, subject)
  links = links_of(catalog.editions, mapping, subject)
  prove every link in links { mapping.leads(link.row.holder(subject), link.to) }

  prove every link in links {
    if link.row is :category(category) {
      category != subject and catalog.editions.lineage_of(subject).has(category)
    }
  }

  prove every link in links {
    if link.row is :member(member, _) { catalog.editions.lineage_of(member)[1..].has(subject) }
  }

  prove every member: Subject {
    if catalog.editions.lineage_of(member)[1..].has(subject) { is_inside(source, member, subject) }
  } by {
    members_are_the_offices(catalog.editions, source.editions, member)
  }
}
