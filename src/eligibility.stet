// Decides whether a graduate's degrees satisfy a posting.
import json { Json }
import ./catalog { Catalog }
import ./degrees { Assessment, assess, passes }
import ./majors { Majors }
import ./postings { DegreeRule, Posting }
import ./rulings { Answer, Ruling, Rulings }
import ./subjects { Level, Subject }
import ./verdicts { Verdict, best, worst }

// `ignored` has the degrees that the posting doesn't ask about.
pub data Decision { verdict: Verdict, levels: List<LevelDecision>, ignored: List<Subject> }

// The result for one of the posting's lists. It's ineligible if no degree counts at that level.
pub data LevelDecision { level: Level, verdict: Verdict, degrees: List<Assessment> }

pub Decision is Json

// `student` is the id of the degrees' holder. Without it, only the rulings for whole majors apply.
pub fn decide(
  catalog: Catalog,
  posting: Posting,
  degrees: [Subject],
  rulings: Rulings = Rulings.empty(),
  student: Str? = none,
) -> Decision {
  claim (result.verdict == :eligible)
    == qualifies(catalog, posting, degrees, rulings, student, :refused)
  claim (result.verdict == :ineligible)
    == not qualifies(catalog, posting, degrees, rulings, student, :granted)

  // Each list is shown, and each degree is shown under the list that it counts for, or as ignored.
  claim result.levels.size == posting.lists.size and every at, level in result.levels {
    level.is_right(catalog, posting, posting.lists[at], degrees, rulings, student)
  }

  claim result.ignored == degrees.filter(degree => {
    not posting.lists.any(list => is_asked_about(posting.rule, list, degrees, degree))
  })

  levels =
    posting.lists.map(list => decide_level(catalog, posting, list, degrees, rulings, student))
  verdict = combine(posting.rule, levels.map(level => level.verdict))
  ignored = degrees.filter(degree => {
    not posting.lists.any(list => counts(posting.rule, list, degrees, degree))
  })

  Decision { verdict, levels, ignored }
}

// Returns the pairing's verdict, given one for each of the posting's lists.
pub fn combine(rule: DegreeRule, levels: [Verdict]) -> Verdict {
  match rule {
    :any_degree | :highest_degree => best(levels)
    :every_level => worst(levels)
  }
}

fn decide_level(
  catalog: Catalog,
  posting: Posting,
  list: Majors,
  degrees: [Subject],
  rulings: Rulings,
  student: Str?,
) -> LevelDecision {
  claim result.is_right(catalog, posting, list, degrees, rulings, student)

  assessments = degrees
    .filter(degree => counts(posting.rule, list, degrees, degree))
    .map(degree => decide_degree(catalog, list, degree, rulings.find(posting.id, degree, student)))
  LevelDecision {
    level: list.level,
    verdict: best(assessments.map(assessment => assessment.verdict)),
    degrees: assessments,
  }
}

fn decide_degree(catalog: Catalog, list: Majors, degree: Subject, ruling: Ruling?) -> Assessment {
  claim result.degree == degree and result.is_right(catalog, list, ruling)

  var assessment = assess(catalog, list, degree)
  if ruling is some(given) { assessment.apply(given) }
  assessment
}

// Whether `degree`, which is one of `degrees`, is compared with this list.
pub fn counts(rule: DegreeRule, list: Majors, degrees: [Subject], degree: Subject) -> Bool {
  claim result == is_asked_about(rule, list, degrees, degree)

  degree.level == list.level and match rule {
    :any_degree | :every_level => true
    :highest_degree => degrees.all(other => other.level.rank <= degree.level.rank)
  }
}

// `assumed` is the answer for each degree that has no ruling yet. A graduate is eligible if they'd
// qualify with all of those refused, and ineligible if they wouldn't with all of them granted.
pub spec fn qualifies(
  catalog: Catalog,
  posting: Posting,
  degrees: [Subject],
  rulings: Rulings,
  student: Str?,
  assumed: Answer,
) -> Bool {
  if posting.rule == :every_level {
    every list in posting.lists {
      meets(catalog, posting, list, degrees, rulings, student, assumed)
    }
  } else {
    any list in posting.lists {
      meets(catalog, posting, list, degrees, rulings, student, assumed)
    }
  }
}

pub spec fn meets(
  catalog: Catalog,
  posting: Posting,
  list: Majors,
  degrees: [Subject],
  rulings: Rulings,
  student: Str?,
  assumed: Answer,
) -> Bool {
  any degree in degrees {
    is_asked_about(posting.rule, list, degrees, degree)
      and passes(
        catalog,
        list,
        degree,
        rulings.find(posting.id, degree, student)?.answer else assumed,
      )
  }
}

pub spec fn is_asked_about(
  rule: DegreeRule,
  list: Majors,
  degrees: [Subject],
  degree: Subject,
) -> Bool {
  degree.level == list.level
    and not (rule == :highest_degree
      and any other in degrees { other.level.rank > degree.level.rank })
}

// It has the list's true verdict, and a right assessment of just the degrees that count, in order.
spec fn LevelDecision.is_right(
  self,
  catalog: Catalog,
  posting: Posting,
  list: Majors,
  degrees: [Subject],
  rulings: Rulings,
  student: Str?,
) -> Bool {
  @level == list.level
    and (@verdict == :eligible)
      == meets(catalog, posting, list, degrees, rulings, student, :refused)
    and (@verdict == :ineligible)
      == not meets(catalog, posting, list, degrees, rulings, student, :granted)
    and @degrees.map(shown => shown.degree)
      == degrees.filter(degree => is_asked_about(posting.rule, list, degrees, degree))
    and every shown in @degrees {
      shown.is_right(catalog, list, rulings.find(posting.id, shown.degree, student))
    }
}
