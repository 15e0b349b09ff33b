// What must never happen to a graduate or an employer, stated apart from the code that decides.
import ./catalog { Catalog }
import ./chains { gets_lost, leads_to }
import ./degrees {
  Branch, a_major_arrives_in_the_lists_edition, any_major_will_do, assess, became, is_also_followed,
  is_way_to, routes_to,
}
import ./eligibility { decide }
import ./inputs { Student }
import ./majors { Majors, MajorsSource }
import ./mappings { Direction }
import ./network { Way }
import ./postings { Posting, PostingSource }
import ./questions { open_questions, waits }
import ./rulings { Rulings }
import ./subjects { Subject }

pub proof fn a_mixed_split_needs_a_ruling(
  catalog: Catalog,
  majors: Majors,
  degree: Subject,
  wanted: Subject,
  unwanted: Subject,
) {
  require became(catalog, majors, degree, wanted) and became(catalog, majors, degree, unwanted)
  require majors.accepts_all_of(catalog.editions, wanted)
  require not majors.accepts_all_of(catalog.editions, unwanted)

  claim assess(catalog, majors, degree).verdict == :needs_ruling

  a_major_arrives_in_the_lists_edition(catalog, majors, degree, unwanted)

  // The wanted subject is what keeps the degree from being ineligible.
  prove not majors.rejects(catalog.editions, wanted)
}

pub proof fn an_excluded_major_is_never_accepted(
  catalog: Catalog,
  majors: Majors,
  degree: Subject,
  end: Subject,
  excluded: Subject,
) {
  require became(catalog, majors, degree, end)
  require majors.excluded.has(excluded) and catalog.editions.lineage_of(end).has(excluded)

  claim assess(catalog, majors, degree).verdict != :eligible

  prove not majors.accepts_all_of(catalog.editions, end)
}

// It isn't enough that no exclusion was found. The degree has to be shown to be clear of them all.
pub proof fn nobody_gets_past_an_exclusion_unchecked(
  catalog: Catalog,
  majors: Majors,
  degree: Subject,
) {
  require not majors.excluded.is_empty()

  spec assessment = assess(catalog, majors, degree)
  claim if assessment.verdict == :eligible {
    catalog.editions.has(degree)
      and not assessment.branches.is_empty()
      and every branch in assessment.branches {
        branch.finding is :arrived(_)
          and branch.end.edition == majors.edition
          and not majors.excludes_any_of(catalog.editions, branch.end)
      }
  }
}

pub proof fn a_gap_in_the_mappings_decides_nothing(
  catalog: Catalog,
  majors: Majors,
  degree: Subject,
) {
  require not majors.any_major or not majors.excluded.is_empty() or degree.level != majors.level
  require routes_to(catalog, majors, degree).is_empty()
    or (any route in routes_to(catalog, majors, degree) {
      gets_lost(catalog.editions, route, degree)
    })
    or any way: Way {
      is_also_followed(catalog, majors, degree, way)
        and gets_lost(catalog.editions, way.route, degree)
    }

  claim assess(catalog, majors, degree).verdict == :needs_ruling
}

// If a subject has no row of its own on a shortest route, the verdict goes against no route at all.
pub proof fn a_missing_row_overrules_no_route(
  catalog: Catalog,
  majors: Majors,
  degree: Subject,
  subject: Subject,
  direction: Direction,
  way: Way,
  end: Subject,
) {
  require any route in routes_to(catalog, majors, degree) {
    any at, mapping in route {
      leads_to(catalog.editions, route[..at], degree, subject)
        and mapping.steps_from(subject).is_empty()
    }
  }

  require is_way_to(catalog, direction, majors, degree, way)
  require leads_to(catalog.editions, way.route, degree, end)

  spec verdict = assess(catalog, majors, degree).verdict
  claim if verdict == :eligible { majors.accepts_all_of(catalog.editions, end) }
  claim if verdict == :ineligible { not majors.accepts_all_of(catalog.editions, end) }

  prove not (majors.accepts_all_of(catalog.editions, end) and majors.rejects(catalog.editions, end))
}

// Going backward in time, the verdict goes against no route, whatever rows the other routes have.
pub proof fn no_route_back_is_overruled(
  catalog: Catalog,
  majors: Majors,
  degree: Subject,
  way: Way,
  origin: Subject,
) {
  require is_way_to(catalog, :backward, majors, degree, way)
  require leads_to(catalog.editions, way.route, degree, origin)

  spec verdict = assess(catalog, majors, degree).verdict
  claim if verdict == :eligible { majors.accepts_all_of(catalog.editions, origin) }
  claim if verdict == :ineligible { not majors.accepts_all_of(catalog.editions, origin) }
}

// An accepted major is at the list's own level, and mappings carry it into the list's own edition.
pub proof fn a_reused_number_never_matches(
  catalog: Catalog,
  majors: Majors,
  degree: Subject,
  end: Subject,
) {
  require became(catalog, majors, degree, end)

  claim if assess(catalog, majors, degree).verdict == :eligible {
    degree.level == majors.level and end.level == majors.level and end.edition == majors.edition
  }

  prove if assess(catalog, majors, degree).verdict == :eligible {
    majors.accepts_all_of(catalog.editions, end)
  }
}

pub proof fn nobody_qualifies_without_a_degree_at_a_listed_level(
  catalog: Catalog,
  posting: Posting,
  degrees: [Subject],
  rulings: Rulings,
  student: Str?,
) {
  require every degree in degrees {
    every list in posting.lists { degree.level != list.level }
  }

  claim decide(catalog, posting, degrees, rulings, student).verdict == :ineligible
}

spec fn is_open_to_all(list: MajorsSource) -> Bool { list.any_major and list.exclude.is_empty() }

// This holds for every catalog, even an empty one.
pub proof fn an_open_list_takes_every_degree_at_its_level(
  catalog: Catalog,
  list: MajorsSource,
  majors: Majors,
  degree: Subject,
) {
  require majors.is_loaded_from(list) and is_open_to_all(list) and degree.level == list.level

  spec assessment = assess(catalog, majors, degree)
  claim assessment.verdict == :eligible
  claim assessment.branches == [Branch { chain: [], end: degree, finding: :any_major }]
}

spec fn has_the_levels(posting: PostingSource, degrees: [Subject]) -> Bool {
  if posting.rule == :every_level {
    return every list in posting.majors {
      any degree in degrees { degree.level == list.level }
    }
  }

  any degree in degrees {
    (any list in posting.majors { degree.level == list.level })
      and (posting.rule == :any_degree
        or every other in degrees { other.level.rank <= degree.level.rank })
  }
}

// No gap in the catalog or its mappings, and no ruling, makes any difference.
pub proof fn a_post_that_is_open_to_every_major_asks_only_for_levels(
  catalog: Catalog,
  source: PostingSource,
  posting: Posting,
  degrees: [Subject],
  rulings: Rulings,
  student: Str?,
) {
  require posting.is_loaded_from(source)
  require every list in source.majors { is_open_to_all(list) }

  claim decide(catalog, posting, degrees, rulings, student).verdict
    == if has_the_levels(source, degrees) { :eligible } else { :ineligible }

  prove every list in posting.lists {
    every degree in degrees {
      if degree.level == list.level { any_major_will_do(list, degree) }
    }
  }
}

// The posting's other lists may name their majors.
pub proof fn nobody_waits_on_a_degree_for_an_open_list(
  catalog: Catalog,
  posting: Posting,
  list: Majors,
  students: [Student],
  rulings: Rulings,
) {
  require posting.lists.has(list) and list.any_major and list.excluded.is_empty()

  claim every question in open_questions(catalog, posting, students, rulings) {
    question.degree.level != list.level
  }

  prove every question in open_questions(catalog, posting, students, rulings) {
    waits(catalog, posting, students[question.waiting[0]], rulings, question.degree)
  }
}

pub proof fn a_list_without_any_major_takes_only_what_it_names(
  catalog: Catalog,
  list: MajorsSource,
  majors: Majors,
  degree: Subject,
) {
  require majors.is_loaded_from(list) and not list.any_major

  claim every branch in assess(catalog, majors, degree).branches {
    if branch.finding.verdict() == :eligible {
      branch.finding is :arrived(:accepted(listed)) and list.accept.has(listed.code)
    }
  }
}
