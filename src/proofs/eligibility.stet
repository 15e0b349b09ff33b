// Terms and lemmas for the proofs about a pairing's verdicts.
part of eligibility

// `counted` has just the degrees that count, each with its true verdict after any ruling.
pub spec fn are_counted(
  catalog: Catalog,
  posting: Posting,
  degrees: [Subject],
  rulings: Rulings,
  student: Str?,
  counted: [DegreeVerdict],
) -> Bool {
  (every degree in degrees {
    if is_counted(posting, degrees, degree) {
      any each in counted { each.degree == degree }
    }
  })
    and every each in counted {
      degrees.has(each.degree)
        and is_counted(posting, degrees, each.degree)
        and each.is_right(catalog, posting, rulings, student)
    }
}

pub spec fn DegreeVerdict.is_right(
  self,
  catalog: Catalog,
  posting: Posting,
  rulings: Rulings,
  student: Str?,
) -> Bool {
  answer = rulings.find(posting.id, @degree, student)?.answer
  every list in posting.lists {
    if list.level == @degree.level {
      (@verdict == :eligible) == passes(catalog, list, @degree, answer else :refused)
        and (@verdict == :ineligible) == not passes(catalog, list, @degree, answer else :granted)
    }
  }
}

pub proof fn right_degrees_make_right_levels(
  catalog: Catalog,
  posting: Posting,
  degrees: [Subject],
  rulings: Rulings,
  student: Str?,
  counted: [DegreeVerdict],
) {
  require are_counted(catalog, posting, degrees, rulings, student, counted)

  claim every list in posting.lists {
    every assumed: Answer {
      has_enough(counted, list.level, assumed)
        == meets(catalog, posting, list, degrees, rulings, student, assumed)
    }
  }
}

spec fn are_added(
  before: [LevelDecision],
  after: [LevelDecision],
  assessments: [Assessment],
) -> Bool {
  after.size == before.size and every at, level in after {
    level.level == before[at].level
      and level.verdict == before[at].verdict
      and level.degrees
        == before[at].degrees + assessments.filter(each => each.degree.level == level.level)
  }
}
