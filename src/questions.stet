// Gathers what an employer still has to be asked, so that each question is put only once.
import ./catalog { Catalog }
import ./degrees { Assessment, Branch, assess }
import ./eligibility { combine, counts }
import ./inputs { Student }
import ./majors { Majors }
import ./postings { Posting }
import ./rulings { Rulings }
import ./subjects { Subject }
import ./verdicts { Verdict, best }

// Whether a posting accepts this degree. `waiting` has the indexes of the students who wait on the
// answer, in the list that `open_questions` was given.
pub data Question { degree: Subject, waiting: List<Size>, branches: List<Branch> }

// Returns the posting's questions, with the most students first. Ties go by the first student's
// place in `students`, and then by the order of that student's degrees.
pub fn open_questions(
  catalog: Catalog,
  posting: Posting,
  students: [Student],
  rulings: Rulings,
) -> List<Question> {
  var assessed = assess_each(catalog, posting, students), waiting = Map<Subject, List<Size>>()
  for place, student in students {
    levels = posting.lists.map(list => level_verdict(assessed, posting, list, student, rulings))
    if combine(posting.rule, levels) != :needs_ruling { continue }
    for degree in student.degrees {
      at = posting.lists.find_where(list => counts(posting.rule, list, student.degrees, degree))
        else continue
      if levels[at] != :needs_ruling { continue }
      if degree_verdict(assessed, posting, degree, student, rulings) != :needs_ruling { continue }
      edit places = waiting.get_or_insert(degree, [])
      if places.last() != place { places.push(place) }
    }
  }

  var questions = List<Question>()
  for degree, places in take waiting {
    branches = replace(edit assessed[degree].branches, [])
    questions.push(Question { degree, waiting: places, branches })
  }

  // The sort is stable, so ties stay in the order in which they were found.
  questions.sort_by(question => -question.waiting.size)
  questions
}

type Assessed = Map<Subject, Assessment>

// Following a degree through the mappings is most of the work, so it's done once for all who hold
// it.
fn assess_each(catalog: Catalog, posting: Posting, students: [Student]) -> Assessed {
  var assessed = Assessed()
  for student in students {
    for degree in student.degrees {
      list = posting.lists.first_where(each => counts(posting.rule, each, student.degrees, degree))
        else continue
      _ = assessed.get_or_insert_by(degree, () => assess(catalog, list, degree))
    }
  }

  assessed
}

fn level_verdict(
  assessed: Assessed,
  posting: Posting,
  list: Majors,
  student: Student,
  rulings: Rulings,
) -> Verdict {
  best(student.degrees.filter_map(degree => {
    if not counts(posting.rule, list, student.degrees, degree) { return none }
    degree_verdict(assessed, posting, degree, student, rulings)
  }))
}

fn degree_verdict(
  assessed: Assessed,
  posting: Posting,
  degree: Subject,
  student: Student,
  rulings: Rulings,
) -> Verdict {
  before = assessed[degree].verdict
  ruling = rulings.find(posting.id, degree, student.id) else return before
  ruling.settle(before)
}
