// What rulings and questions must never do, stated about the office's own entries.
part proofs/ruling_guarantees

import ./catalog { Catalog }
import ./degrees { Assessment, assess, is_accepted, is_rejected, never_both_accepted_and_rejected }
import ./eligibility { decide, meets, qualifies }
import ./inputs { Student }
import ./majors { Majors }
import ./postings { Posting }
import ./questions { Question, open_questions, waits }
import ./rulings { Answer, Ruling, Rulings }
import ./subjects { Subject }

spec fn covers(entry: Ruling, posting: Posting, student: Student, degree: Subject) -> Bool {
  entry.posting == posting.id
    and entry.degree == degree
    and (entry.student is none or entry.student == student.id)
}

pub proof fn a_ruling_changes_only_a_degree_that_it_names_and_that_needed_one(
  catalog: Catalog,
  posting: Posting,
  student: Student,
  entries: List<Ruling>,
  rulings: Rulings,
  at: Int,
  shown: Assessment,
) {
  require rulings.is_loaded_from(entries)

  spec decision = decide(catalog, posting, student.degrees, rulings, student.id)

  require 0 <= at < decision.levels.size and decision.levels[at].degrees.has(shown)

  spec before = assess(catalog, posting.lists[at], shown.degree).verdict
  claim if shown.verdict != before {
    before == :needs_ruling
      and any entry in entries { covers(entry, posting, student, shown.degree) }
  }

  prove shown.is_right(
    catalog,
    posting.lists[at],
    rulings.find(posting.id, shown.degree, student.id),
  )
}

// An entry for the whole major decides too, unless the student has one of their own.
pub proof fn a_students_own_ruling_decides(
  catalog: Catalog,
  posting: Posting,
  student: Student,
  entries: List<Ruling>,
  rulings: Rulings,
  entry: Ruling,
) {
  require rulings.is_loaded_from(entries) and entries.has(entry)
  require covers(entry, posting, student, entry.degree)
  require entry.student is not none
    or every other in entries { not other.is_for(posting.id, entry.degree, student.id) }

  claim every at, level in decide(catalog, posting, student.degrees, rulings, student.id).levels {
    every shown in level.degrees {
      if shown.degree == entry.degree
          and assess(catalog, posting.lists[at], shown.degree).verdict == :needs_ruling {
        shown.verdict == if entry.answer == :granted { :eligible } else { :ineligible }
      }
    }
  }
}

// `answers` are added to the office's entries. They may be for whole majors or for single students,
// but don't overrule an earlier entry.
pub proof fn answering_every_question_settles_every_pairing(
  catalog: Catalog,
  posting: Posting,
  students: [Student],
  student: Student,
  entries: List<Ruling>,
  answers: List<Ruling>,
  before: Rulings,
  after: Rulings,
) {
  require before.is_loaded_from(entries) and after.is_loaded_from(entries + answers)
  require students.has(student)
  require every answer in answers {
    every entry in entries { not entry.is_for(answer.posting, answer.degree, none) }
  }

  require every question in open_questions(catalog, posting, students, before) {
    every place in question.waiting {
      any answer in answers { covers(answer, posting, students[place], question.degree) }
    }
  }

  claim decide(catalog, posting, student.degrees, after, student.id).verdict != :needs_ruling

  prove every listed in students {
    every degree in listed.degrees {
      if waits(catalog, posting, listed, before, degree) {
        any answer in answers { covers(answer, posting, listed, degree) }
      }
    }
  }

  answers_settle_a_pairing(catalog, posting, student, before, after)
}

// Whether `after` keeps the student's earlier rulings and gives `answer` to this question. Of the
// student's other questions, it grants those at the other levels that they need, and refuses the
// rest.
spec fn hinges_on(
  catalog: Catalog,
  posting: Posting,
  student: Student,
  before: Rulings,
  after: Rulings,
  asked: Subject,
  answer: Answer,
) -> Bool {
  every degree in student.degrees {
    after.find(posting.id, degree, student.id)?.answer
      == if degree == asked {
        some(answer)
      } else if not waits(catalog, posting, student, before, degree) {
        before.find(posting.id, degree, student.id)?.answer
      } else if posting.rule == :every_level and degree.level != asked.level {
        some(Answer.granted)
      } else {
        some(Answer.refused)
      }
  }
}

// For one way of answering the other questions, the student's verdict is just this one's answer.
pub proof fn everyone_waits_on_an_answer_that_can_decide(
  catalog: Catalog,
  posting: Posting,
  students: [Student],
  before: Rulings,
  question: Question,
  place: Size,
  answer: Answer,
  after: Rulings,
) {
  require open_questions(catalog, posting, students, before).has(question)
  require question.waiting.has(place)
  require hinges_on(catalog, posting, students[place], before, after, question.degree, answer)

  spec student = students[place]
  claim decide(catalog, posting, student.degrees, after, student.id).verdict
    == if answer == :granted { :eligible } else { :ineligible }

  if answer == :granted {
    a_grant_can_decide(catalog, posting, student, before, after, question.degree)
  } else {
    a_refusal_can_decide(catalog, posting, student, before, after, question.degree)
  }
}
