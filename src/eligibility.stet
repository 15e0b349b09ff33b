// Decides whether a graduate's degrees satisfy a posting.
import json { Json }
import ./catalog { Catalog }
import ./degrees { Assessment, assess, is_accepted, is_rejected }
import ./majors { Majors }
import ./postings { DegreeRule, Posting }
import ./subjects { Level, Subject }
import ./verdicts { Verdict, best, worst }

// `ignored` has the degrees that the posting doesn't ask about.
pub data Decision { verdict: Verdict, levels: List<LevelDecision>, ignored: List<Subject> }

// The result for one of the posting's lists. It's ineligible if no degree counts at that level.
pub data LevelDecision { level: Level, verdict: Verdict, degrees: List<Assessment> }

pub Decision is Json

pub fn decide(catalog: Catalog, posting: Posting, degrees: [Subject]) -> Decision {
  claim (result.verdict == :eligible) == qualifies(catalog, posting, degrees, :refused)
  claim (result.verdict == :ineligible) == not qualifies(catalog, posting, degrees, :granted)

  // Each list is shown, and each degree is shown under the list that it counts for, or as ignored.
  claim result.levels.size == posting.lists.size and every at, level in result.levels {
    level.is_right(catalog, posting.rule, posting.lists[at], degrees)
  }

  claim result.ignored == degrees.filter(degree => {
    not posting.lists.any(list => is_asked_about(posting.rule, list, degrees, degree))
  })

  levels = posting.lists.map(list => decide_level(catalog, posting.rule, list, degrees))
  verdicts = levels.map(level => level.verdict)
  verdict = match posting.rule {
    :any_degree | :highest_degree => best(verdicts)
    :every_level => worst(verdicts)
  }

  ignored = degrees.filter(degree => {
    not posting.lists.any(list => counts(posting.rule, list, degrees, degree))
  })

  Decision { verdict, levels, ignored }
}

fn decide_level(
  catalog: Catalog,
  rule: DegreeRule,
  list: Majors,
  degrees: [Subject],
) -> LevelDecision {
  claim result.is_right(catalog, rule, list, degrees)

  assessments = degrees
    .filter(degree => counts(rule, list, degrees, degree))
    .map(degree => assess(catalog, list, degree))
  LevelDecision {
    level: list.level,
    verdict: best(assessments.map(assessment => assessment.verdict)),
    degrees: assessments,
  }
}

// Whether `degree`, which is one of `degrees`, is compared with this list.
fn counts(rule: DegreeRule, list: Majors, degrees: [Subject], degree: Subject) -> Bool {
  claim result == is_asked_about(rule, list, degrees, degree)

  degree.level == list.level and match rule {
    :any_degree | :every_level => true
    :highest_degree => degrees.all(other => other.level.rank <= degree.level.rank)
  }
}

// A graduate is eligible if they'd qualify with every ruling refused, and ineligible if they
// wouldn't with every ruling granted.
pub type Rulings = refused | granted

pub spec fn qualifies(
  catalog: Catalog,
  posting: Posting,
  degrees: [Subject],
  rulings: Rulings,
) -> Bool {
  if posting.rule == :every_level {
    every list in posting.lists { meets(catalog, posting.rule, list, degrees, rulings) }
  } else {
    any list in posting.lists { meets(catalog, posting.rule, list, degrees, rulings) }
  }
}

spec fn meets(
  catalog: Catalog,
  rule: DegreeRule,
  list: Majors,
  degrees: [Subject],
  rulings: Rulings,
) -> Bool {
  any degree in degrees {
    is_asked_about(rule, list, degrees, degree) and match rulings {
      :refused => is_accepted(catalog, list, degree)
      :granted => not is_rejected(catalog, list, degree)
    }
  }
}

spec fn is_asked_about(
  rule: DegreeRule,
  list: Majors,
  degrees: [Subject],
  degree: Subject,
) -> Bool {
  degree.level == list.level
    and not (rule == :highest_degree
      and any other in degrees { other.level.rank > degree.level.rank })
}

// It has the list's true verdict, and a right assessment of just the degrees that count, in order.
spec fn LevelDecision.is_right(
  self,
  catalog: Catalog,
  rule: DegreeRule,
  list: Majors,
  degrees: [Subject],
) -> Bool {
  @level == list.level
    and (@verdict == :eligible) == meets(catalog, rule, list, degrees, :refused)
    and (@verdict == :ineligible) == not meets(catalog, rule, list, degrees, :granted)
    and @degrees.map(shown => shown.degree)
      == degrees.filter(degree => is_asked_about(rule, list, degrees, degree))
    and every shown in @degrees { shown.is_right(catalog, list) }
}
