// Decides whether a graduate's degrees satisfy a posting.
part proofs/eligibility

import json { Json }
import ./catalog { Catalog }
import ./degrees { Assessment, assess, passes }
import ./majors { Majors }
import ./postings { DegreeRule, Posting }
import ./rulings { Answer, Rulings }
import ./subjects { Level, Subject }
import ./verdicts { Verdict, best, worst }

// `ignored` has the degrees that the posting doesn't ask about.
pub data Decision { verdict: Verdict, levels: List<LevelDecision>, ignored: List<Subject> }

// The result for one of the posting's lists. It's ineligible if no degree counts at that level.
pub data LevelDecision { level: Level, verdict: Verdict, degrees: List<Assessment> }

pub Decision is Json

// `student` is the id of the degrees' holder. Without it, only the rulings for whole majors apply.
pub fn decide(
  catalog: Catalog,
  posting: Posting,
  degrees: [Subject],
  rulings: Rulings = Rulings.empty(),
  student: Str? = none,
) -> Decision {
  claim (result.verdict == :eligible)
    == qualifies(catalog, posting, degrees, rulings, student, :refused)
  claim (result.verdict == :ineligible)
    == not qualifies(catalog, posting, degrees, rulings, student, :granted)

  // Each list is shown, and each degree is shown under the list that it counts for, or as ignored.
  claim result.levels.size == posting.lists.size and every at, level in result.levels {
    level.is_right(catalog, posting, posting.lists[at], degrees, rulings, student)
  }

  claim result.ignored == degrees.filter(degree => {
    not posting.lists.any(list => is_asked_about(posting.rule, list, degrees, degree))
  })

  assessments = decide_degrees(catalog, posting, degrees, rulings, student)
  counted = assessments.map(each => DegreeVerdict { degree: each.degree, verdict: each.verdict })
  proof right_degrees_make_right_levels(catalog, posting, degrees, rulings, student, counted)
  verdict = pairing_verdict(posting, counted)
  var levels = posting.lists.map(list => {
    LevelDecision { level: list.level, verdict: level_verdict(list.level, counted), degrees: [] }
  })

  add_assessments(edit levels, assessments)
  ignored = degrees.filter(degree => list_for(posting, degrees, degree) is none)
  Decision { verdict, levels, ignored }
}

// A degree that counts, and its verdict after any ruling. It's all that the next two functions
// need, so the questions can use them without a copy of each degree's branches for each student.
pub data DegreeVerdict { degree: read Subject, verdict: Verdict }

pub fn pairing_verdict(posting: Posting, counted: [DegreeVerdict]) -> Verdict {
  claim every assumed: Answer {
    is_enough(result, assumed)
      == if posting.rule == :every_level {
        every list in posting.lists { has_enough(counted, list.level, assumed) }
      } else {
        any list in posting.lists { has_enough(counted, list.level, assumed) }
      }
  }

  var verdict = level_verdict(posting.lists[0].level, counted)
  for list in posting.lists[1..] {
    both = [verdict, level_verdict(list.level, counted)]
    verdict = match posting.rule {
      :any_degree | :highest_degree => best(both)
      :every_level => worst(both)
    }
  }

  verdict
}

pub fn level_verdict(level: Level, counted: [DegreeVerdict]) -> Verdict {
  claim every assumed: Answer {
    is_enough(result, assumed) == has_enough(counted, level, assumed)
  }

  var verdict = Verdict.ineligible
  for each in counted {
    if each.degree.level == level { verdict = best([verdict, each.verdict]) }
  }

  verdict
}

// Puts each assessment under the list for its level.
fn add_assessments(edit levels: List<LevelDecision>, take assessments: List<Assessment>) {
  proved require levels.all_distinct(each => each.level)

  claim are_added(old levels, levels, old assessments)

  for done, assessment in take assessments {
    invariant are_added(old levels, levels, (old assessments)[..done])

    at = levels.find_where(each => each.level == assessment.degree.level)
      else panic("a degree that counts has a list")
    levels[at].degrees.push(assessment)
  }
}

// Decides the degrees that count, in order.
fn decide_degrees(
  catalog: Catalog,
  posting: Posting,
  degrees: [Subject],
  rulings: Rulings,
  student: Str?,
) -> List<Assessment> {
  claim every list in posting.lists {
    result.filter(each => each.degree.level == list.level).map(each => each.degree)
      == degrees.filter(degree => is_asked_about(posting.rule, list, degrees, degree))
  }

  claim every each in result {
    degrees.has(each.degree) and is_counted(posting, degrees, each.degree)
  }

  claim every degree in degrees {
    if is_counted(posting, degrees, degree) {
      any each in result { each.degree == degree }
    }
  }

  claim every each in result {
    every list in posting.lists {
      if list.level == each.degree.level {
        each.is_right(catalog, list, rulings.find(posting.id, each.degree, student))
      }
    }
  }

  var assessments = List<Assessment>()
  for at, degree in degrees {
    invariant every other in posting.lists {
      assessments.filter(each => each.degree.level == other.level).map(each => each.degree)
        == degrees[..at].filter(done => is_asked_about(posting.rule, other, degrees, done))
    }

    list = list_for(posting, degrees, degree) else continue
    var assessment = assess(catalog, list, degree)
    if rulings.find(posting.id, degree, student) is some(ruling) { assessment.apply(ruling) }
    assessments.push(assessment)
  }

  assessments
}

// Returns none if the degree doesn't count for the posting.
pub fn list_for(posting: Posting, degrees: [Subject], degree: Subject) -> read Majors? {
  from posting
  claim (result is not none) == is_counted(posting, degrees, degree)
  claim if result is some(list) {
    posting.lists.has(list) and is_asked_about(posting.rule, list, degrees, degree)
  }

  posting.lists.first_where(list => counts(posting.rule, list, degrees, degree))
}

// Whether `degree`, which is one of `degrees`, is compared with this list.
fn counts(rule: DegreeRule, list: Majors, degrees: [Subject], degree: Subject) -> Bool {
  claim result == is_asked_about(rule, list, degrees, degree)

  degree.level == list.level and match rule {
    :any_degree | :every_level => true
    :highest_degree => degrees.all(other => other.level.rank <= degree.level.rank)
  }
}

// `assumed` is the answer for each degree that has no ruling yet. A graduate is eligible if they'd
// qualify with all of those refused, and ineligible if they wouldn't with all of them granted.
pub spec fn qualifies(
  catalog: Catalog,
  posting: Posting,
  degrees: [Subject],
  rulings: Rulings,
  student: Str?,
  assumed: Answer,
) -> Bool {
  if posting.rule == :every_level {
    every list in posting.lists {
      meets(catalog, posting, list, degrees, rulings, student, assumed)
    }
  } else {
    any list in posting.lists {
      meets(catalog, posting, list, degrees, rulings, student, assumed)
    }
  }
}

pub spec fn meets(
  catalog: Catalog,
  posting: Posting,
  list: Majors,
  degrees: [Subject],
  rulings: Rulings,
  student: Str?,
  assumed: Answer,
) -> Bool {
  any degree in degrees {
    is_asked_about(posting.rule, list, degrees, degree)
      and passes(
        catalog,
        list,
        degree,
        rulings.find(posting.id, degree, student)?.answer else assumed,
      )
  }
}

pub spec fn is_asked_about(
  rule: DegreeRule,
  list: Majors,
  degrees: [Subject],
  degree: Subject,
) -> Bool {
  degree.level == list.level
    and not (rule == :highest_degree
      and any other in degrees { other.level.rank > degree.level.rank })
}

// It has the list's true verdict, and a right assessment of just the degrees that count, in order.
spec fn LevelDecision.is_right(
  self,
  catalog: Catalog,
  posting: Posting,
  list: Majors,
  degrees: [Subject],
  rulings: Rulings,
  student: Str?,
) -> Bool {
  @level == list.level
    and (@verdict == :eligible)
      == meets(catalog, posting, list, degrees, rulings, student, :refused)
    and (@verdict == :ineligible)
      == not meets(catalog, posting, list, degrees, rulings, student, :granted)
    and @degrees.map(shown => shown.degree)
      == degrees.filter(degree => is_asked_about(posting.rule, list, degrees, degree))
    and every shown in @degrees {
      shown.is_right(catalog, list, rulings.find(posting.id, shown.degree, student))
    }
}

pub spec fn is_counted(posting: Posting, degrees: [Subject], degree: Subject) -> Bool {
  posting.lists.any(list => is_asked_about(posting.rule, list, degrees, degree))
}

// Whether it lets the graduate in, if a ruling that it needs has this answer.
spec fn is_enough(verdict: Verdict, assumed: Answer) -> Bool {
  verdict == :eligible or (verdict == :needs_ruling and assumed == :granted)
}

pub spec fn has_enough(counted: [DegreeVerdict], level: Level, assumed: Answer) -> Bool {
  any each in counted {
    each.degree.level == level and is_enough(each.verdict, assumed)
  }
}
