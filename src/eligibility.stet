// Decides whether a graduate's degrees satisfy a posting.
import json { Json }
import ./catalog { Catalog }
import ./degrees { Assessment, assess, has_real_chains, is_accepted, is_rejected }
import ./majors { Majors }
import ./postings { DegreeRule, Posting }
import ./subjects { Level, Subject }
import ./verdicts { Verdict, best, worst }

// `ignored` has the degrees that the posting doesn't ask about.
pub data Decision { verdict: Verdict, levels: List<LevelDecision>, ignored: List<Subject> }

// The result for one of the posting's lists. It's ineligible if no degree counts at that level.
pub data LevelDecision { level: Level, verdict: Verdict, degrees: List<Assessment> }

pub Decision is Json

pub fn decide(catalog: Catalog, posting: Posting, degrees: [Subject]) -> Decision {
  claim (result.verdict == :eligible) == qualifies(catalog, posting, degrees, :refused)
  claim (result.verdict == :ineligible) == not qualifies(catalog, posting, degrees, :granted)
  claim result.levels.size == posting.lists.size and every at, level in result.levels {
    every shown in level.degrees {
      degrees.has(shown.degree) and has_real_chains(catalog, posting.lists[at], shown)
    }
  }

  levels = posting.lists.map(list => decide_level(catalog, posting.rule, list, degrees))
  verdicts = levels.map(level => level.verdict)
  verdict = match posting.rule {
    :any_degree | :highest_degree => best(verdicts)
    :every_level => worst(verdicts)
  }

  ignored = degrees.filter(degree => {
    not posting.lists.any(list => counts(posting.rule, list, degrees, degree))
  })

  Decision { verdict, levels, ignored }
}

fn decide_level(
  catalog: Catalog,
  rule: DegreeRule,
  list: Majors,
  degrees: [Subject],
) -> LevelDecision {
  claim (result.verdict == :eligible) == meets(catalog, rule, list, degrees, :refused)
  claim (result.verdict == :ineligible) == not meets(catalog, rule, list, degrees, :granted)
  claim every shown in result.degrees {
    degrees.has(shown.degree) and has_real_chains(catalog, list, shown)
  }

  assessments = degrees
    .filter(degree => counts(rule, list, degrees, degree))
    .map(degree => assess(catalog, list, degree))
  LevelDecision {
    level: list.level,
    verdict: best(assessments.map(assessment => assessment.verdict)),
    degrees: assessments,
  }
}

// Whether `degree`, which is one of `degrees`, is compared with this list.
fn counts(rule: DegreeRule, list: Majors, degrees: [Subject], degree: Subject) -> Bool {
  degree.level == list.level and match rule {
    :any_degree | :every_level => true
    :highest_degree => degrees.all(other => other.level.rank <= degree.level.rank)
  }
}

// A graduate is eligible if they'd qualify with every ruling refused, and ineligible if they
// wouldn't with every ruling granted.
pub type Rulings = refused | granted

pub spec fn qualifies(
  catalog: Catalog,
  posting: Posting,
  degrees: [Subject],
  rulings: Rulings,
) -> Bool {
  if posting.rule == :every_level {
    every list in posting.lists { meets(catalog, posting.rule, list, degrees, rulings) }
  } else {
    any list in posting.lists { meets(catalog, posting.rule, list, degrees, rulings) }
  }
}

spec fn meets(
  catalog: Catalog,
  rule: DegreeRule,
  list: Majors,
  degrees: [Subject],
  rulings: Rulings,
) -> Bool {
  any degree in degrees {
    degree.level == list.level
      and not (rule == :highest_degree
        and any other in degrees { other.level.rank > degree.level.rank })
      and match rulings {
        :refused => is_accepted(catalog, list, degree)
        :granted => not is_rejected(catalog, list, degree)
      }
  }
}
