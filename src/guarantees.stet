// What must never happen to a graduate or an employer, stated apart from the code that decides.
import ./catalog { Catalog }
import ./chains { gets_lost, leads_to }
import ./degrees { assess, routes_to }
import ./eligibility { decide }
import ./majors { Majors }
import ./postings { Posting }
import ./subjects { Subject }

// Whether the mappings lead from `degree` to `end`, on a route to the list's edition.
spec fn became(catalog: Catalog, majors: Majors, degree: Subject, end: Subject) -> Bool {
  any route in routes_to(catalog, majors, degree) { leads_to(catalog.editions, route, degree, end) }
}

pub proof fn a_mixed_split_needs_a_ruling(
  catalog: Catalog,
  majors: Majors,
  degree: Subject,
  wanted: Subject,
  unwanted: Subject,
) {
  require became(catalog, majors, degree, wanted) and became(catalog, majors, degree, unwanted)
  require majors.accepts_all_of(catalog.editions, wanted)
  require not majors.accepts_all_of(catalog.editions, unwanted)

  claim assess(catalog, majors, degree).verdict == :needs_ruling

  // The wanted subject is what keeps the degree from being ineligible.
  prove not majors.rejects(catalog.editions, wanted)
}

pub proof fn an_excluded_major_is_never_accepted(
  catalog: Catalog,
  majors: Majors,
  degree: Subject,
  end: Subject,
  excluded: Subject,
) {
  require became(catalog, majors, degree, end)
  require majors.excluded.has(excluded) and catalog.editions.lineage_of(end).has(excluded)

  claim assess(catalog, majors, degree).verdict != :eligible
}

pub proof fn a_gap_in_the_mappings_decides_nothing(
  catalog: Catalog,
  majors: Majors,
  degree: Subject,
) {
  require routes_to(catalog, majors, degree).is_empty()
    or any route in routes_to(catalog, majors, degree) {
      gets_lost(catalog.editions, route, degree)
    }

  claim assess(catalog, majors, degree).verdict == :needs_ruling
}

// An accepted major is at the list's own level, and mappings carry it into the list's own edition.
pub proof fn a_reused_number_never_matches(
  catalog: Catalog,
  majors: Majors,
  degree: Subject,
  end: Subject,
) {
  require became(catalog, majors, degree, end)

  claim if assess(catalog, majors, degree).verdict == :eligible {
    degree.level == majors.level and end.level == majors.level and end.edition == majors.edition
  }
}

pub proof fn nobody_qualifies_without_a_degree_at_a_listed_level(
  catalog: Catalog,
  posting: Posting,
  degrees: [Subject],
) {
  require every degree in degrees {
    every list in posting.lists { degree.level != list.level }
  }

  claim decide(catalog, posting, degrees).verdict == :ineligible
}
