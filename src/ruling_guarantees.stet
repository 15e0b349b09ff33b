// What rulings and questions must never do, stated about the office's own entries.
import ./catalog { Catalog }
import ./degrees { Assessment, assess }
import ./eligibility { decide }
import ./inputs { Student }
import ./postings { Posting }
import ./rulings { Ruling, Rulings }
import ./subjects { Subject }

spec fn covers(entry: Ruling, posting: Posting, student: Student, degree: Subject) -> Bool {
  entry.posting == posting.id
    and entry.degree == degree
    and (entry.student is none or entry.student == student.id)
}

pub proof fn a_ruling_changes_only_a_degree_that_it_names_and_that_needed_one(
  catalog: Catalog,
  posting: Posting,
  student: Student,
  entries: List<Ruling>,
  rulings: Rulings,
  at: Int,
  shown: Assessment,
) {
  require rulings.is_loaded_from(entries)

  spec decision = decide(catalog, posting, student.degrees, rulings, student.id)

  require 0 <= at < decision.levels.size and decision.levels[at].degrees.has(shown)

  spec before = assess(catalog, posting.lists[at], shown.degree).verdict
  claim if shown.verdict != before {
    before == :needs_ruling
      and any entry in entries { covers(entry, posting, student, shown.degree) }
  }

  prove shown.is_right(
    catalog,
    posting.lists[at],
    rulings.find(posting.id, shown.degree, student.id),
  )
}

// An entry for the whole major decides too, unless the student has one of their own.
pub proof fn a_students_own_ruling_decides(
  catalog: Catalog,
  posting: Posting,
  student: Student,
  entries: List<Ruling>,
  rulings: Rulings,
  entry: Ruling,
) {
  require rulings.is_loaded_from(entries) and entries.has(entry)
  require covers(entry, posting, student, entry.degree)
  require entry.student is not none
    or every other in entries { not other.is_for(posting.id, entry.degree, student.id) }

  claim every at, level in decide(catalog, posting, student.degrees, rulings, student.id).levels {
    every shown in level.degrees {
      if shown.degree == entry.degree
          and assess(catalog, posting.lists[at], shown.degree).verdict == :needs_ruling {
        shown.verdict == if entry.answer == :granted { :eligible } else { :ineligible }
      }
    }
  }
}
