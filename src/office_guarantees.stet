// What the office can rely on, stated about its own editions, rows and lists.
part proofs/office_guarantees

import ./catalog {
  Catalog, CatalogSource, a_direct_mapping_is_the_route, are_mappings, every_route_is_real,
  going_back_never_circles, no_route_is_missed, the_mappings_are_the_offices,
}
import ./chains {
  Link, a_row_that_applies_is_followed, gets_lost, has_own_rows, is_chain, leads_to, links_of,
}
import ./degrees { assess, became, is_also_followed, is_way_to, routes_to }
import ./editions {
  a_placed_subject_is_loaded, is_nested_in, is_placed, lineage_is_the_offices,
  members_are_the_offices,
}
import ./majors { Majors, MajorsSource }
import ./mappings { Direction, Mapping, MappingSource }
import ./network { Way, connects }
import ./paths { Journey }
import ./subjects { Subject }

// Whether one of the office's mappings has a row that leads from `from` to `to`, read this way.
spec fn has_row(source: CatalogSource, direction: Direction, from: Subject, to: Subject) -> Bool {
  any mapping in source.mappings {
    mapping.levels.has(from.level) and mapping.joins(from.level, direction, from, to)
  }
}

// If a major has rows of its own into the list's edition, it's eligible only if all that they lead
// to is accepted, and ineligible only if all is rejected. Going forward, that's also enough.
pub proof fn a_majors_own_rows_decide(
  source: CatalogSource,
  catalog: Catalog,
  majors: Majors,
  mapping: MappingSource,
  direction: Direction,
  degree: Subject,
  one: Subject,
) {
  require catalog.is_loaded_from(source)
  require source.mappings.has(mapping) and mapping.levels.has(degree.level)
  require mapping.joins(degree.level, direction, degree, one) and one.edition == majors.edition

  spec verdict = assess(catalog, majors, degree).verdict
  spec are_accepted = every end: Subject {
    if mapping.joins(degree.level, direction, degree, end) {
      majors.accepts_all_of(catalog.editions, end)
    }
  }

  spec are_rejected = every end: Subject {
    if mapping.joins(degree.level, direction, degree, end) { majors.rejects(catalog.editions, end) }
  }

  claim if verdict == :eligible { are_accepted }
  claim if verdict == :ineligible { are_rejected }
  claim if direction is :forward and are_accepted { verdict == :eligible }
  claim if direction is :forward and are_rejected { verdict == :ineligible }

  a_direct_mapping_is_the_route(source, catalog, mapping, degree.level, direction)
  prove catalog.editions.has(degree)
  prove every route in routes_to(catalog, majors, degree) {
    every end: Subject {
      if mapping.joins(degree.level, direction, degree, end) {
        leads_to(catalog.editions, route, degree, end)
      }
    }
  } by {
    one_mapping_leads_by_its_rows(catalog, route, mapping, direction, degree, end)
  }

  if direction is :forward {
    prove every route in routes_to(catalog, majors, degree) {
      leads_by_rows_alone(catalog, route, mapping, degree)
    } by {
      one_mapping_leads_by_its_rows(catalog, route, mapping, direction, degree, one)
    }

    // So no longer route is followed.
    journey = Journey { level: degree.level, from: mapping.from, to: mapping.to }
    prove every way: Way { not is_also_followed(catalog, majors, degree, way) } by {
      going_back_never_circles(source, catalog, journey, way)
    }
  }
}

// If the office gave a category no row, its verdict never goes against what the rows say became of
// a subject inside it.
pub proof fn a_categorys_members_are_not_overlooked(
  source: CatalogSource,
  catalog: Catalog,
  majors: Majors,
  mapping: MappingSource,
  direction: Direction,
  degree: Subject,
  member: Subject,
  end: Subject,
) {
  require catalog.is_loaded_from(source)
  require source.mappings.has(mapping) and mapping.levels.has(degree.level)
  require every other: Subject { not mapping.joins(degree.level, direction, degree, other) }
  require member.edition == degree.edition and is_nested_in(source.editions, member, degree.code)
  require mapping.joins(degree.level, direction, member, end) and end.edition == majors.edition

  spec verdict = assess(catalog, majors, degree).verdict
  claim if verdict == :eligible { majors.accepts_all_of(catalog.editions, end) }
  claim if verdict == :ineligible { majors.rejects(catalog.editions, end) }

  a_direct_mapping_is_the_route(source, catalog, mapping, degree.level, direction)
  members_are_the_offices(catalog.editions, source.editions, member)
  prove every route in routes_to(catalog, majors, degree) {
    gets_lost(catalog.editions, route, degree) or leads_to(catalog.editions, route, degree, end)
  } by {
    prove route[0].steps_from(degree).is_empty()
    prove route[0].leads(member, end)
    a_row_that_applies_is_followed(catalog.editions, route[0], degree, member, end)
  }
}

// Whether the office's rows lead from `start` to `end`, all read the same way. `earlier` has the
// subjects that come before `end`, in order.
spec fn rows_lead(
  source: CatalogSource,
  direction: Direction,
  start: Subject,
  earlier: [Subject],
  end: Subject,
) -> Bool {
  last = earlier.last() else return end == start
  has_row(source, direction, last, end)
    and rows_lead(source, direction, start, earlier[..earlier.size - 1], last)
}

// If a mapping straight to the list's edition has no row for a major, its verdict never goes
// against what its own rows say it became, across however many mappings.
pub proof fn a_shortcut_never_overrules_a_majors_own_rows(
  source: CatalogSource,
  catalog: Catalog,
  majors: Majors,
  shortcut: MappingSource,
  direction: Direction,
  degree: Subject,
  earlier: List<Subject>,
  end: Subject,
) {
  require catalog.is_loaded_from(source)
  require source.mappings.has(shortcut) and shortcut.levels.has(degree.level)
  require shortcut.start(direction) == degree.edition and shortcut.end(direction) == majors.edition
  require every other: Subject { not shortcut.joins(degree.level, direction, degree, other) }
  require rows_lead(source, direction, degree, earlier, end) and end.edition == majors.edition

  spec verdict = assess(catalog, majors, degree).verdict
  claim if verdict == :eligible { majors.accepts_all_of(catalog.editions, end) }
  claim if verdict == :ineligible { majors.rejects(catalog.editions, end) }

  a_direct_mapping_is_the_route(source, catalog, shortcut, degree.level, direction)
  route = routes_to(catalog, majors, degree)[0]
  prove route[0].steps_from(degree).is_empty()
  prove leads_to(catalog.editions, route[..0], degree, degree)
  rows_make_a_route(source, catalog, direction, degree, earlier, end)
  prove any way: Way {
    is_also_followed(catalog, majors, degree, way) and reaches(catalog, direction, degree, way, end)
  }
}

// Whether the office nested `inner` in `category`, at any depth.
spec fn is_inside(source: CatalogSource, inner: Subject, category: Subject) -> Bool {
  inner.edition == category.edition
    and inner.level == category.level
    and is_nested_in(source.editions, inner, category.code)
}

// Whether a row leads from `origin` to `subject`, or to anything that the office nested in it.
spec fn came_from(source: CatalogSource, subject: Subject, origin: Subject) -> Bool {
  any holder: Subject {
    has_row(source, :backward, holder, origin)
      and (holder == subject or is_inside(source, holder, subject))
  }
}

// Whether `start` came from `origin`, in whole or in part. `later` has the subjects that are met on
// the way back, in order.
spec fn descends_from(
  source: CatalogSource,
  start: Subject,
  later: [Subject],
  origin: Subject,
) -> Bool {
  last = later.last() else return origin == start
  came_from(source, last, origin) and descends_from(source, start, later[..later.size - 1], last)
}

// A verdict never goes against an origin that the office's rows record, across however many
// mappings, and whatever other rows there are.
pub proof fn no_recorded_origin_is_overlooked(
  source: CatalogSource,
  catalog: Catalog,
  majors: Majors,
  degree: Subject,
  later: List<Subject>,
  origin: Subject,
) {
  require catalog.is_loaded_from(source)
  require descends_from(source, degree, later, origin) and origin.edition == majors.edition

  spec verdict = assess(catalog, majors, degree).verdict
  claim if verdict == :eligible { majors.accepts_all_of(catalog.editions, origin) }
  claim if verdict == :ineligible { majors.rejects(catalog.editions, origin) }

  rows_make_a_route(source, catalog, :backward, degree, later, origin)
}

// In the list's own edition, a major is eligible if the posting accepts it or one of its
// categories, and excludes nothing.
pub proof fn a_listed_major_is_eligible(
  source: CatalogSource,
  catalog: Catalog,
  list: MajorsSource,
  majors: Majors,
  degree: Subject,
  categories: List<Text>,
  code: Text,
) {
  require catalog.is_loaded_from(source) and majors.is_loaded_from(list)
  require degree.edition == list.edition and degree.level == list.level
  require is_placed(source.editions, degree, categories)
  require list.accept.has(code) and (code == degree.code or categories.has(code))
  require list.exclude.is_empty()

  claim assess(catalog, majors, degree).verdict == :eligible

  a_placed_subject_is_loaded(catalog.editions, source.editions, degree, categories)
  prove catalog.editions.lineage_of(degree).has(Subject { ..degree, code })

  journey = Journey { level: list.level, from: list.edition, to: list.edition }
  no_route_is_missed(source, catalog, journey, :forward, [])
  prove every way: Way {
    if is_also_followed(catalog, majors, degree, way) { way.route.is_empty() }
  } by {
    going_back_never_circles(source, catalog, journey, way)
  }
}

// A degree is never eligible if a branch ends at a code that the posting excludes, or at one that
// the office nested in an excluded category.
pub proof fn an_excluded_code_is_never_accepted(
  source: CatalogSource,
  catalog: Catalog,
  list: MajorsSource,
  majors: Majors,
  degree: Subject,
  end: Subject,
  code: Text,
) {
  require catalog.is_loaded_from(source) and majors.is_loaded_from(list)
  require became(catalog, majors, degree, end)
  require list.exclude.has(code) and (end.code == code or is_nested_in(source.editions, end, code))

  claim assess(catalog, majors, degree).verdict != :eligible

  prove not majors.accepts_all_of(catalog.editions, end)
}

spec fn has_row_either_way(source: CatalogSource, from: Subject, to: Subject) -> Bool {
  has_row(source, :forward, from, to) or has_row(source, :backward, from, to)
}

// Whether the link is in a row of the subject's own, of a category that it's nested in, or of a
// member that's nested in it.
spec fn is_offices(source: CatalogSource, link: Link) -> Bool {
  match link.row {
    :own => has_row_either_way(source, link.from, link.to)
    :category(category) =>
      has_row_either_way(source, category, link.to) and is_inside(source, link.from, category)
    :member(member, _) =>
      has_row_either_way(source, member, link.to) and is_inside(source, member, link.from)
  }
}

// Each link that's shown is in one of the office's rows, for the link's own degree level.
pub proof fn every_link_is_in_the_offices_rows(
  source: CatalogSource,
  catalog: Catalog,
  majors: Majors,
  degree: Subject,
) {
  require catalog.is_loaded_from(source)

  claim every branch in assess(catalog, majors, degree).branches {
    every link in branch.chain { is_offices(source, link) }
  }

  journey = Journey { level: degree.level, from: degree.edition, to: majors.edition }
  every_route_is_real(source, catalog, journey)
  prove every route in routes_to(catalog, majors, degree) {
    every mapping in route {
      every subject: Subject {
        every link in links_of(catalog.editions, mapping, subject) { is_offices(source, link) }
      }
    }
  } by {
    links_are_the_offices(source, catalog, mapping, subject)
  }

  prove every branch in assess(catalog, majors, degree).branches {
    every route in routes_to(catalog, majors, degree) {
      if is_chain(catalog.editions, route, degree, branch.chain, branch.end) {
        every link in branch.chain { is_offices(source, link) }
      }
    }
  }

  the_mappings_are_the_offices(source, catalog, degree.level)
  prove every direction: Direction {
    every mapping in catalog.mappings_for(degree.level, direction) {
      every subject: Subject {
        every link in links_of(catalog.editions, mapping, subject) { is_offices(source, link) }
      }
    }
  }

  prove every branch in assess(catalog, majors, degree).branches {
    every direction: Direction {
      every way: Way {
        if is_way_to(catalog, direction, majors, degree, way)
            and is_chain(catalog.editions, way.route, degree, branch.chain, branch.end) {
          every link in branch.chain { is_offices(source, link) }
        }
      }
    }
  }
}

// A branch that's compared with the list has arrived in the list's edition.
pub proof fn a_branch_arrives_in_the_postings_edition(
  source: CatalogSource,
  catalog: Catalog,
  majors: Majors,
  degree: Subject,
) {
  require catalog.is_loaded_from(source)

  claim every branch in assess(catalog, majors, degree).branches {
    if branch.finding is :arrived(_) { branch.end.edition == majors.edition }
  }

  journey = Journey { level: degree.level, from: degree.edition, to: majors.edition }
  every_route_is_real(source, catalog, journey)
}
