// Gathers what an employer still has to be asked, so that each question is put only once.
import ./catalog { Catalog }
import ./degrees {
  Assessment, Branch, assess, has_every_branch, has_real_chains, is_rejected, passes,
}
import ./eligibility { combine, counts, is_asked_about, meets, qualifies }
import ./inputs { Student }
import ./majors { Majors }
import ./postings { Posting }
import ./rulings { Answer, Rulings }
import ./subjects { Subject }
import ./verdicts { Verdict, best }

// Whether a posting accepts this degree. `waiting` has the indexes of the students who wait on the
// answer, in the list that `open_questions` was given.
pub data Question { degree: Subject, waiting: List<Size>, branches: List<Branch> }

// Returns the posting's questions, with the most students first. Ties go by the first student's
// place in `students`, and then by the order of that student's degrees.
pub fn open_questions(
  catalog: Catalog,
  posting: Posting,
  students: [Student],
  rulings: Rulings,
) -> List<Question> {
  // Each question has just those who wait on it, and nobody's question is left out.
  claim every question in result {
    are_waiting(catalog, posting, students, rulings, question.degree, question.waiting)
      and are_reasons(catalog, posting, question.degree, question.branches)
  }

  claim every student in students {
    every degree in student.degrees {
      if waits(catalog, posting, student, rulings, degree) {
        any question in result { question.degree == degree }
      }
    }
  }

  claim result.all_distinct(question => question.degree)
  claim every at in 1..result.size { result[at - 1].waiting.size >= result[at].waiting.size }

  assessed = assess_each(catalog, posting, students)
  var waiting = Waiting()
  for place, student in students {
    invariant has_everyone(catalog, posting, students[..place], rulings, waiting)

    add_place(edit waiting, awaited_degrees(assessed, posting, student, rulings), place)
  }

  var questions = take_questions(assessed, waiting)

  // The sort is stable, so ties stay in the order in which they were found.
  questions.sort_by(question => -question.waiting.size)
  questions
}

type Assessed = Map<Subject, Assessment>
type Waiting = Map<Subject, List<Size>>

fn take_questions(take assessed: Assessed, take waiting: Waiting) -> List<Question> {
  claim every question in result {
    (old waiting).get(question.degree) == question.waiting
      and (old assessed).get(question.degree)?.branches == question.branches
  }

  claim every degree, _ in old waiting {
    any question in result { question.degree == degree }
  }

  claim result.all_distinct(question => question.degree)

  entries = waiting.into_list()
  spec given = entries
  prove given.all_distinct(entry => entry.0)
  var questions = List<Question>()
  for at, (degree, places) in take entries {
    invariant questions.size == at and every done, question in questions {
      question.degree == given[done].0
        and question.waiting == given[done].1
        and (old assessed).get(question.degree)?.branches == question.branches
    }

    invariant every later in at..given.size {
      assessed.get(given[later].0) == (old assessed).get(given[later].0)
    }

    branches = replace(edit assessed[degree].branches, [])
    questions.push(Question { degree, waiting: places, branches })
  }

  questions
}

// Following a degree through the mappings is most of the work, so it's done once for all who hold
// it.
fn assess_each(catalog: Catalog, posting: Posting, students: [Student]) -> Assessed {
  claim are_right(catalog, posting, result)
  claim every student in students { has_degrees(result, posting, student) }

  var assessed = Assessed()
  for student in students {
    for degree in student.degrees {
      list = posting.lists.first_where(each => counts(posting.rule, each, student.degrees, degree))
        else continue
      _ = assessed.get_or_insert_by(degree, () => assess(catalog, list, degree))
    }
  }

  assessed
}

// A student who lists a degree twice is added once.
fn add_place(edit waiting: Waiting, degrees: [Subject], place: Size) {
  proved require every _, places in waiting { not places.has(place) }

  claim every degree: Subject { is_added(old waiting, waiting, degrees, degree, place) }

  for at, degree in degrees {
    invariant every other: Subject { is_added(old waiting, waiting, degrees[..at], other, place) }

    edit places = waiting.get_or_insert(degree, [])
    if places.last() != place { places.push(place) }
  }
}

// Returns the degrees that the student waits on, in the student's order.
fn awaited_degrees(
  assessed: Assessed,
  posting: Posting,
  student: Student,
  rulings: Rulings,
) -> List<Subject> {
  proved require has_degrees(assessed, posting, student)

  claim every catalog: Catalog {
    every degree: Subject {
      if are_right(catalog, posting, assessed) {
        result.has(degree) == waits(catalog, posting, student, rulings, degree)
      }
    }
  }

  levels = posting.lists.map(list => level_verdict(assessed, posting, list, student, rulings))
  verdict = combine(posting.rule, levels)
  prove every catalog: Catalog {
    if are_right(catalog, posting, assessed) {
      (verdict == :eligible)
          == qualifies(catalog, posting, student.degrees, rulings, student.id, :refused)
        and (verdict == :ineligible)
          == not qualifies(catalog, posting, student.degrees, rulings, student.id, :granted)
    }
  }

  if verdict != :needs_ruling { return [] }
  var awaited = List<Subject>()
  for done, degree in student.degrees {
    invariant every catalog: Catalog {
      every other: Subject {
        if are_right(catalog, posting, assessed) {
          awaited.has(other)
            == (student.degrees[..done].has(other)
              and waits(catalog, posting, student, rulings, other))
        }
      }
    }

    at = posting.lists.find_where(list => counts(posting.rule, list, student.degrees, degree))
      else continue
    if levels[at] == :needs_ruling
        and degree_verdict(assessed, posting, degree, student, rulings) == :needs_ruling {
      awaited.push(degree)
    }
  }

  awaited
}

fn level_verdict(
  assessed: Assessed,
  posting: Posting,
  list: Majors,
  student: Student,
  rulings: Rulings,
) -> Verdict {
  proved require posting.lists.has(list) and has_degrees(assessed, posting, student)

  claim every catalog: Catalog {
    if are_right(catalog, posting, assessed) {
      (result == :eligible)
          == meets(catalog, posting, list, student.degrees, rulings, student.id, :refused)
        and (result == :ineligible)
          == not meets(catalog, posting, list, student.degrees, rulings, student.id, :granted)
    }
  }

  var verdict = Verdict.ineligible
  for at, degree in student.degrees {
    invariant every catalog: Catalog {
      every assumed: Answer {
        if are_right(catalog, posting, assessed) {
          (verdict == :eligible or (verdict == :needs_ruling and assumed == :granted))
            == any done in student.degrees[..at] {
              is_asked_about(posting.rule, list, student.degrees, done)
                and passes(
                  catalog,
                  list,
                  done,
                  rulings.find(posting.id, done, student.id)?.answer else assumed,
                )
            }
        }
      }
    }

    if counts(posting.rule, list, student.degrees, degree) {
      verdict = best([verdict, degree_verdict(assessed, posting, degree, student, rulings)])
    }
  }

  verdict
}

fn degree_verdict(
  assessed: Assessed,
  posting: Posting,
  degree: Subject,
  student: Student,
  rulings: Rulings,
) -> Verdict {
  proved require assessed.has(degree)

  spec answer = rulings.find(posting.id, degree, student.id)?.answer
  claim every catalog: Catalog {
    every list in posting.lists {
      if are_right(catalog, posting, assessed) and list.level == degree.level {
        (result == :eligible) == passes(catalog, list, degree, answer else :refused)
          and (result == :ineligible) == not passes(catalog, list, degree, answer else :granted)
      }
    }
  }

  before = assessed[degree].verdict
  ruling = rulings.find(posting.id, degree, student.id) else return before
  ruling.settle(before)
}

// After the rulings, the degree counts, and it, its level and the pairing all still need a ruling.
pub spec fn waits(
  catalog: Catalog,
  posting: Posting,
  student: Student,
  rulings: Rulings,
  degree: Subject,
) -> Bool {
  opaque
  student.degrees.has(degree)
    and rulings.find(posting.id, degree, student.id) is none
    and qualifies(catalog, posting, student.degrees, rulings, student.id, :granted)
    and not qualifies(catalog, posting, student.degrees, rulings, student.id, :refused)
    and any list in posting.lists {
      is_asked_about(posting.rule, list, student.degrees, degree)
        and not is_rejected(catalog, list, degree)
        and not meets(catalog, posting, list, student.degrees, rulings, student.id, :refused)
    }
}

// `places` has just the students who wait on the degree, in order and each once, and there's one.
pub spec fn are_waiting(
  catalog: Catalog,
  posting: Posting,
  students: [Student],
  rulings: Rulings,
  degree: Subject,
  places: [Size],
) -> Bool {
  not places.is_empty()
    and (every at in 1..places.size { places[at - 1] < places[at] })
    and (every place in places { place < students.size })
    and every place, student in students {
      places.has(place) == waits(catalog, posting, student, rulings, degree)
    }
}

// They're all of the degree's branches for the posting's list at its level, and nothing else.
pub spec fn are_reasons(
  catalog: Catalog,
  posting: Posting,
  degree: Subject,
  branches: [Branch],
) -> Bool {
  every list in posting.lists {
    if list.level == degree.level {
      has_real_chains(catalog, list, degree, branches)
        and has_every_branch(catalog, list, degree, branches)
    }
  }
}

spec fn are_right(catalog: Catalog, posting: Posting, assessed: Assessed) -> Bool {
  every degree, assessment in assessed {
    assessment.degree == degree and every list in posting.lists {
      if list.level == degree.level { assessment.is_right(catalog, list, none) }
    }
  }
}

// Each of the student's degrees that counts has been assessed.
spec fn has_degrees(assessed: Assessed, posting: Posting, student: Student) -> Bool {
  every degree in student.degrees {
    every list in posting.lists {
      if is_asked_about(posting.rule, list, student.degrees, degree) { assessed.has(degree) }
    }
  }
}

spec fn has_everyone(
  catalog: Catalog,
  posting: Posting,
  students: [Student],
  rulings: Rulings,
  waiting: Waiting,
) -> Bool {
  (every degree, places in waiting {
    are_waiting(catalog, posting, students, rulings, degree, places)
  })
    and every student in students {
      every degree: Subject {
        if waits(catalog, posting, student, rulings, degree) { waiting.has(degree) }
      }
    }
}

spec fn is_added(
  before: Waiting,
  after: Waiting,
  degrees: [Subject],
  degree: Subject,
  place: Size,
) -> Bool {
  if degrees.has(degree) {
    after.get(degree) is some(places) and places == (before.get(degree) else []) + [place]
  } else {
    after.get(degree) == before.get(degree)
  }
}
