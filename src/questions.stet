// Gathers what an employer still has to be asked, so that each question is put only once.
import ./catalog { Catalog }
import ./degrees { Assessment, Branch }
import ./eligibility { Decision, decide }
import ./inputs { Student }
import ./postings { Posting }
import ./rulings { Rulings }
import ./subjects { Subject }

// Whether a posting accepts this degree. `waiting` has the indexes of the students who wait on the
// answer, in the list that `open_questions` was given.
pub data Question { degree: Subject, waiting: List<Size>, branches: List<Branch> }

// Returns the posting's questions, with the most students first. Ties go by the first student's
// place in `students`, and then by the order of that student's degrees.
pub fn open_questions(
  catalog: Catalog,
  posting: Posting,
  students: [Student],
  rulings: Rulings,
) -> List<Question> {
  var by_degree = Map<Subject, Question>()
  for place, student in students {
    decision = decide(catalog, posting, student.degrees, rulings, student.id)
    for at, degree in student.degrees {
      awaited = find_awaited(decision, degree) else continue
      if student.degrees[..at].has(degree) { continue }
      edit question = by_degree.get_or_insert_by(degree, () => {
        Question { degree, waiting: [], branches: awaited.branches }
      })

      question.waiting.push(place)
    }
  }

  // The sort is stable, so ties stay in the order in which they were found.
  var questions = by_degree.values()
  questions.sort_by(question => -question.waiting.size)
  questions
}

// Returns the degree's assessment if it, its level and the pairing all still need a ruling.
fn find_awaited(decision: Decision, degree: Subject) -> read Assessment? {
  from decision

  if decision.verdict != :needs_ruling { return none }
  level = try decision.levels.first_where(each => each.level == degree.level)
  if level.verdict != :needs_ruling { return none }
  level.degrees.first_where(each => each.degree == degree and each.verdict == :needs_ruling)
}
