// The answers that employers have given about degrees that the catalog doesn't settle.
import json { Json }
import ./inputs { Student }
import ./postings { Posting }
import ./subjects { Level, Subject }
import ./verdicts { Verdict }

// `verdict` is what the answer makes of a degree that needs a ruling.
pub table Answer | verdict: Verdict {
  granted        | :eligible
  refused        | :ineligible
}

// Without `student`, it covers everyone who holds the degree.
pub data Ruling {
  posting: Text,
  degree: Subject,
  answer: Answer,
  student: Text? = none,
  note: Text? = none,
}

pub Answer is Json
pub Ruling is Json

// `entry` counts from 1.
pub data RulingError { entry: Int, mistake: Mistake }

pub type Mistake =
  | unknown_posting(Text)
  | unknown_student(Text)
  | unlisted_level(posting: Text, level: Level)
  | degree_not_held(student: Text, degree: Subject)
  | repeated

pub RulingError is Shown {
  fn text(self) -> Text {
    reason = match @mistake {
      :unknown_posting(id) => "no posting has the id {id}"
      :unknown_student(id) => "no student has the id {id}"
      :unlisted_level(posting, level) => "posting {posting} lists no {level.name} majors"
      :degree_not_held(student, degree) => "student {student} doesn't hold {degree}"
      :repeated => "an earlier entry is for the same posting, degree and student, if any"
    }

    "entry {@entry}: {reason}"
  }
}

// The maps are nested so that a lookup, which every pairing makes, has no key to build.
pub type Rulings { by_posting: Map<Text, Map<Subject, ByStudent>> }

// The key is none for the ruling that covers everyone who holds the degree.
type ByStudent = Map<Text?, Ruling>

pub fn Rulings.empty() -> Rulings {
  claim result.is_loaded_from([])

  Rulings { by_posting: Map() }
}

// An entry that could never apply is refused, since its answer would otherwise be lost unnoticed.
pub fn Rulings.new(postings: [Posting], students: [Student], entries: [Ruling]) -> Rulings {
  claim if succeeds { result.is_loaded_from(entries) }

  levels = Map.of(postings, posting => (posting.id, posting.lists.map(list => list.level)))
  degrees = Map.of(students, student => (student.id, student.degrees))
  var rulings = Rulings.empty()
  for at, ruling in entries {
    invariant rulings.is_loaded_from(entries[..at])

    if ruling.mistake(levels, degrees) is some(mistake) {
      fail RulingError { entry: at + 1, mistake }
    }

    if not rulings.add(ruling) { fail RulingError { entry: at + 1, mistake: :repeated } }
  }

  rulings
}

// Returns false if there's already one for the same posting, degree and student.
fn Rulings.add(edit self, ruling: Ruling) -> Bool {
  claim result == ((old self).entry(ruling.posting, ruling.degree, ruling.student) is none)
  claim if result {
    every posting: Text {
      every degree: Subject {
        every student: Text? {
          @entry(posting, degree, student)
            == if ruling.is_for(posting, degree, student) {
              some(ruling)
            } else {
              (old self).entry(posting, degree, student)
            }
        }
      }
    }
  }

  edit by_degree = @by_posting.get_or_insert(ruling.posting, Map())
  edit by_student = by_degree.get_or_insert(ruling.degree, Map())
  if by_student.has(ruling.student) { return false }
  by_student[ruling.student] = ruling
  true
}

// `levels` has those that each posting lists, and `degrees` has those that each student holds.
fn Ruling.mistake(
  self,
  levels: Map<Text, List<Level>>,
  degrees: Map<Text, List<Subject>>,
) -> Mistake? {
  listed = levels.get(@posting) else return :unknown_posting(@posting)
  if not listed.has(@degree.level) { return :unlisted_level(@posting, @degree.level) }
  student = try @student
  held = degrees.get(student) else return :unknown_student(student)
  if held.has(@degree) { none } else { :degree_not_held(student, @degree) }
}

// Returns the student's own ruling on the degree, or else the one for everyone who holds it.
pub fn Rulings.find(self, posting: Str, degree: Subject, student: Str?) -> read Ruling? {
  from self
  claim result == (@entry(posting, degree, student) else @entry(posting, degree, none))

  by_degree = try @by_posting.get(posting)
  by_student = try by_degree.get(degree)
  by_student.get(student) else by_student.get(none)
}

// The ruling for just this student, or with none, the one for everyone who holds the degree.
pub spec fn Rulings.entry(self, posting: Str, degree: Subject, student: Str?) -> Ruling? {
  by_degree = try @by_posting.get(posting)
  by_student = try by_degree.get(degree)
  by_student.get(student)
}

pub spec fn Ruling.is_for(self, posting: Str, degree: Subject, student: Str?) -> Bool {
  @posting == posting and @degree == degree and @student == student
}

// It has each of the office's entries, under what that names, and nothing else.
pub spec fn Rulings.is_loaded_from(self, entries: [Ruling]) -> Bool {
  (every given in entries { @entry(given.posting, given.degree, given.student) == given })
    and every posting: Text {
      every degree: Subject {
        every student: Text? {
          if @entry(posting, degree, student) is some(kept) {
            entries.has(kept) and kept.is_for(posting, degree, student)
          }
        }
      }
    }
}
