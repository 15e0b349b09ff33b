// Gathers what an employer still has to be asked, so that each question is put only once.
import ./catalog { Catalog }
import ./degrees { Assessment, Branch, assess, has_every_branch, has_real_chains, is_rejected }
import ./eligibility {
  DegreeVerdict, are_counted, is_asked_about, is_counted, level_verdict, list_for, meets,
  pairing_verdict, qualifies, right_degrees_make_right_levels,
}
import ./inputs { Student }
import ./postings { Posting }
import ./rulings { Rulings }
import ./subjects { Subject }

// Whether a posting accepts this degree. `waiting` has the indexes of the students who wait on the
// answer, in the list that `open_questions` was given.
pub data Question { degree: Subject, waiting: List<Size>, branches: List<Branch> }

// Returns the posting's questions, with the most students first. Ties go by the first student's
// place in `students`, and then by the order of that student's degrees.
pub fn open_questions(
  catalog: Catalog,
  posting: Posting,
  students: [Student],
  rulings: Rulings,
) -> List<Question> {
  // Each question has just those who wait on it, and nobody's question is left out.
  claim every question in result {
    are_waiting(catalog, posting, students, rulings, question.degree, question.waiting)
      and are_reasons(catalog, posting, question.degree, question.branches)
  }

  claim every student in students {
    every degree in student.degrees {
      if waits(catalog, posting, student, rulings, degree) {
        any question in result { question.degree == degree }
      }
    }
  }

  claim result.all_distinct(question => question.degree)
  claim every at in 1..result.size { result[at - 1].waiting.size >= result[at].waiting.size }

  var assessed = Assessed(), waiting = Waiting()
  for place, student in students {
    invariant has_everyone(catalog, posting, students[..place], rulings, waiting)
    invariant are_right(catalog, posting, assessed)

    awaited = awaited_degrees(edit assessed, catalog, posting, student, rulings)
    add_place(edit waiting, awaited, place)
  }

  var questions = take_questions(assessed, waiting)

  // The sort is stable, so ties stay in the order in which they were found.
  questions.sort_by(question => -question.waiting.size)
  questions
}

// Following a degree through the mappings is most of the work, so it's done once for all who hold
// it. These are from before any ruling.
type Assessed = Map<Subject, Assessment>

type Waiting = Map<Subject, List<Size>>

fn take_questions(take assessed: Assessed, take waiting: Waiting) -> List<Question> {
  claim every question in result {
    (old waiting).get(question.degree) == question.waiting
      and (old assessed).get(question.degree)?.branches == question.branches
  }

  claim every degree, _ in old waiting {
    any question in result { question.degree == degree }
  }

  claim result.all_distinct(question => question.degree)

  entries = waiting.into_list()
  spec given = entries
  prove given.all_distinct(entry => entry.0)
  var questions = List<Question>()
  for at, (degree, places) in take entries {
    invariant questions.size == at and every done, question in questions {
      question.degree == given[done].0
        and question.waiting == given[done].1
        and (old assessed).get(question.degree)?.branches == question.branches
    }

    invariant every later in at..given.size {
      assessed.get(given[later].0) == (old assessed).get(given[later].0)
    }

    branches = replace(edit assessed[degree].branches, [])
    questions.push(Question { degree, waiting: places, branches })
  }

  questions
}

// A student who lists a degree twice is added once.
fn add_place(edit waiting: Waiting, degrees: [Subject], place: Size) {
  proved require every _, places in waiting { not places.has(place) }

  claim every degree: Subject { is_added(old waiting, waiting, degrees, degree, place) }

  for at, degree in degrees {
    invariant every other: Subject { is_added(old waiting, waiting, degrees[..at], other, place) }

    edit places = waiting.get_or_insert(degree, [])
    if places.last() != place { places.push(place) }
  }
}

// Returns the degrees that the student waits on, in the student's order.
fn awaited_degrees(
  edit assessed: Assessed,
  catalog: Catalog,
  posting: Posting,
  student: Student,
  rulings: Rulings,
) -> List<Subject> {
  proved require are_right(catalog, posting, assessed)

  claim are_right(catalog, posting, assessed)
  claim every degree: Subject {
    result.has(degree) == waits(catalog, posting, student, rulings, degree)
  }

  counted = counted_degrees(edit assessed, catalog, posting, student, rulings)
  proof right_degrees_make_right_levels(
    catalog, posting, student.degrees, rulings, student.id, counted,
  )
  if pairing_verdict(posting, counted) != :needs_ruling { return [] }

  unsettled_levels = posting.lists.filter_map(list => {
    if level_verdict(list.level, counted) == :needs_ruling { some(list.level) } else { none }
  })

  prove every each in counted {
    waits(catalog, posting, student, rulings, each.degree)
      == (each.verdict == :needs_ruling and unsettled_levels.has(each.degree.level))
  }

  var awaited = List<Subject>()
  for at, DegreeVerdict { degree, verdict } in counted {
    invariant every other: Subject {
      awaited.has(other)
        == (counted[..at].any(each => each.degree == other)
          and waits(catalog, posting, student, rulings, other))
    }

    if verdict == :needs_ruling and unsettled_levels.has(degree.level) { awaited.push(degree) }
  }

  awaited
}

fn counted_degrees(
  edit assessed: Assessed,
  catalog: Catalog,
  posting: Posting,
  student: Student,
  rulings: Rulings,
) -> List<DegreeVerdict> {
  from student
  proved require are_right(catalog, posting, assessed)

  claim are_right(catalog, posting, assessed)
  claim are_counted(catalog, posting, student.degrees, rulings, student.id, result)

  var counted = List<DegreeVerdict>()
  for degree in student.degrees {
    invariant are_right(catalog, posting, assessed)
    invariant every each in counted { each.is_right(catalog, posting, rulings, student.id) }
    invariant every each in counted {
      student.degrees.has(each.degree) and is_counted(posting, student.degrees, each.degree)
    }

    list = list_for(posting, student.degrees, degree) else continue
    answer = rulings.find(posting.id, degree, student.id)?.answer
    assessment = assessed.get_or_insert_by(degree, () => assess(catalog, list, degree))
    counted.push(DegreeVerdict { degree, verdict: assessment.verdict_after(answer) })
  }

  counted
}

// After the rulings, the degree counts, and it, its level and the pairing all still need a ruling.
pub spec fn waits(
  catalog: Catalog,
  posting: Posting,
  student: Student,
  rulings: Rulings,
  degree: Subject,
) -> Bool {
  opaque
  student.degrees.has(degree)
    and rulings.find(posting.id, degree, student.id) is none
    and qualifies(catalog, posting, student.degrees, rulings, student.id, :granted)
    and not qualifies(catalog, posting, student.degrees, rulings, student.id, :refused)
    and any list in posting.lists {
      is_asked_about(posting.rule, list, student.degrees, degree)
        and not is_rejected(catalog, list, degree)
        and not meets(catalog, posting, list, student.degrees, rulings, student.id, :refused)
    }
}

// `places` has just the students who wait on the degree, in order and each once, and there's one.
pub spec fn are_waiting(
  catalog: Catalog,
  posting: Posting,
  students: [Student],
  rulings: Rulings,
  degree: Subject,
  places: [Size],
) -> Bool {
  not places.is_empty()
    and (every at in 1..places.size { places[at - 1] < places[at] })
    and (every place in places { place < students.size })
    and every place, student in students {
      places.has(place) == waits(catalog, posting, student, rulings, degree)
    }
}

// They're all of the degree's branches for the posting's list at its level, and nothing else.
pub spec fn are_reasons(
  catalog: Catalog,
  posting: Posting,
  degree: Subject,
  branches: [Branch],
) -> Bool {
  every list in posting.lists {
    if list.level == degree.level {
      has_real_chains(catalog, list, degree, branches)
        and has_every_branch(catalog, list, degree, branches)
    }
  }
}

spec fn are_right(catalog: Catalog, posting: Posting, assessed: Assessed) -> Bool {
  every degree, assessment in assessed {
    assessment.degree == degree and every list in posting.lists {
      if list.level == degree.level { assessment.is_right(catalog, list, none) }
    }
  }
}

spec fn has_everyone(
  catalog: Catalog,
  posting: Posting,
  students: [Student],
  rulings: Rulings,
  waiting: Waiting,
) -> Bool {
  (every degree, places in waiting {
    are_waiting(catalog, posting, students, rulings, degree, places)
  })
    and every student in students {
      every degree: Subject {
        if waits(catalog, posting, student, rulings, degree) { waiting.has(degree) }
      }
    }
}

spec fn is_added(
  before: Waiting,
  after: Waiting,
  degrees: [Subject],
  degree: Subject,
  place: Size,
) -> Bool {
  if degrees.has(degree) {
    after.get(degree) is some(places) and places == (before.get(degree) else []) + [place]
  } else {
    after.get(degree) == before.get(degree)
  }
}
