// The answers that employers have given about degrees that the catalog doesn't settle.
import json { Json }
import ./inputs { Student }
import ./postings { Posting }
import ./subjects { Level, Subject }
import ./verdicts { Verdict }

// `verdict` is what the answer makes of a degree that needs a ruling.
pub table Answer | verdict: Verdict {
  granted        | :eligible
  refused        | :ineligible
}

// Without `student`, it covers everyone who holds the degree.
pub data Ruling {
  posting: Text,
  degree: Subject,
  answer: Answer,
  student: Text? = none,
  note: Text? = none,
}

pub Answer is Json
pub Ruling is Json

// `entry` counts from 1.
pub data RulingError { entry: Int, mistake: Mistake }

pub type Mistake =
  | unknown_posting(Text)
  | unknown_student(Text)
  | unlisted_level(posting: Text, level: Level)
  | degree_not_held(student: Text, degree: Subject)
  | repeated

pub RulingError is Shown {
  fn text(self) -> Text {
    reason = match @mistake {
      :unknown_posting(id) => "no posting has the id {id}"
      :unknown_student(id) => "no student has the id {id}"
      :unlisted_level(posting, level) => "posting {posting} lists no {level.name} majors"
      :degree_not_held(student, degree) => "student {student} doesn't hold {degree}"
      :repeated => "an earlier entry is for the same posting, degree and student, if any"
    }

    "entry {@entry}: {reason}"
  }
}

pub type Rulings { by_scope: Map<Scope, Ruling> }

// What one ruling is for. No two rulings have the same scope.
data Scope { posting: Text, degree: Subject, student: Text? }

fn Ruling.scope(self) -> Scope {
  Scope { posting: @posting, degree: @degree, student: @student }
}

pub fn Rulings.empty() -> Rulings { Rulings { by_scope: Map() } }

// An entry that could never apply is refused, since its answer would otherwise be lost unnoticed.
pub fn Rulings.new(postings: [Posting], students: [Student], entries: [Ruling]) -> Rulings {
  levels = Map.of(postings, posting => (posting.id, posting.lists.map(list => list.level)))
  degrees = Map.of(students, student => (student.id, student.degrees))
  var by_scope = Map<Scope, Ruling>()
  for at, ruling in entries {
    if ruling.mistake(levels, degrees) is some(mistake) {
      fail RulingError { entry: at + 1, mistake }
    }

    if by_scope.has(ruling.scope()) { fail RulingError { entry: at + 1, mistake: :repeated } }
    by_scope[ruling.scope()] = ruling
  }

  Rulings { by_scope }
}

// `levels` has those that each posting lists, and `degrees` has those that each student holds.
fn Ruling.mistake(
  self,
  levels: Map<Text, List<Level>>,
  degrees: Map<Text, List<Subject>>,
) -> Mistake? {
  listed = levels.get(@posting) else return :unknown_posting(@posting)
  if not listed.has(@degree.level) { return :unlisted_level(@posting, @degree.level) }
  student = try @student
  held = degrees.get(student) else return :unknown_student(student)
  if held.has(@degree) { none } else { :degree_not_held(student, @degree) }
}

// Returns the student's own ruling on the degree, or else the one for everyone who holds it.
pub fn Rulings.find(self, posting: Str, degree: Subject, student: Str?) -> read Ruling? {
  from self

  @by_scope.get(Scope { posting, degree, student })
    else @by_scope.get(Scope { posting, degree, student: none })
}
