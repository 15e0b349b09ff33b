// eligibility CATALOG POSTINGS STUDENTS [--rulings FILE] [--student ID] [--posting ID]
//   [--questions] [--json]
//
// The command that drives the library. It prints a decision for each student and posting, or the
// questions that employers still have to answer.
import cli
import io
import system
import ./catalog { Catalog }
import ./eligibility { decide }
import ./inputs { Student, read_catalog, read_postings, read_rulings, read_students }
import ./postings { Posting }
import ./questions { open_questions }
import ./reports
import ./rulings { Rulings }

// Decides whether each student's major satisfies each job posting.
data Options {
  catalog: cli.File,   // the catalog's editions and mappings
  postings: cli.File,  // the job postings
  students: cli.File,  // the students and their degrees
  rulings: cli.File?,  // the employers' rulings
  student: Text?,      // decide only for this student
  posting: Text?,      // decide only for this posting
  questions: Bool,     // print the open questions in place of the decisions
  json: Bool,          // print one line of JSON for each decision or question
}

Options is cli.Cli {
  catalog as "CATALOG",
  postings as "POSTINGS",
  students as "STUDENTS",
  rulings as "--rulings FILE",
  student as "--student ID",
  posting as "--posting ID"
}

// The ways that a run can fail. Each one holds the message for the user.
type Failure = bad_input(Text) | write_failed(Text)

fn read_file(file: cli.File) -> List<u8> {
  io.read(file.path()) catch e { fail Failure.bad_input(e.unquoted()) }
}

fn invalid(file: cli.File, reason: Str) -> Failure { :bad_input("{file}: {reason}") }

// All of the input is checked before anything is printed.
fn run(options: Options) {
  catalog_file = read_file(options.catalog)
  postings_file = read_file(options.postings)
  students_file = read_file(options.students)
  catalog = read_catalog(catalog_file) catch e { fail invalid(options.catalog, "{e}") }
  var postings = read_postings(catalog, postings_file) catch e {
    fail invalid(options.postings, "{e}")
  }

  var students = read_students(students_file) catch e { fail invalid(options.students, "{e}") }

  // The rulings are checked against the whole files, so this comes before any are left out.
  var rulings = Rulings.empty()
  if options.rulings is some(file) {
    rulings_file = read_file(file)
    rulings = read_rulings(postings, students, rulings_file) catch e { fail invalid(file, "{e}") }
  }

  if options.posting is some(id) {
    postings.retain(posting => posting.id == id)
    if postings.is_empty() { fail invalid(options.postings, "no posting has the id {id}") }
  }

  if options.student is some(id) {
    students.retain(student => student.id == id)
    if students.is_empty() { fail invalid(options.students, "no student has the id {id}") }
  }

  io.with_stdout(print => {
    if options.questions {
      print_questions(catalog, postings, students, rulings, options.json, print)
    } else {
      print_decisions(catalog, postings, students, rulings, options.json, print)
    }
  }) catch e {
    fail Failure.write_failed("the output is incomplete: {e.text()}")
  }
}

fn print_decisions(
  catalog: Catalog,
  postings: [Posting],
  students: [Student],
  rulings: Rulings,
  is_json: Bool,
  print: fn([u8]) fails io.Error,
) {
  for student in students {
    for posting in postings {
      decision = decide(catalog, posting, student.degrees, rulings, student.id)
      print(
        if is_json {
          reports.as_json(student, posting, decision)
        } else {
          reports.as_text(catalog.editions, student, posting, decision)
        }
      )
      print("\n")
    }
  }
}

fn print_questions(
  catalog: Catalog,
  postings: [Posting],
  students: [Student],
  rulings: Rulings,
  is_json: Bool,
  print: fn([u8]) fails io.Error,
) {
  for posting in postings {
    for question in open_questions(catalog, posting, students, rulings) {
      print(
        if is_json {
          reports.question_as_json(students, posting, question)
        } else {
          reports.question_as_text(catalog.editions, students, posting, question)
        }
      )
      print("\n")
    }
  }
}

// Prints the message on standard error, with any control characters escaped, and returns the code.
fn report_error(exit_code: u8, message: Str) -> u8 {
  io.report(exit_code, "eligibility: {system.unquoted_line(message)}")
}

fn main() -> u8 {
  options = cli.read<Options>("eligibility", reject_repeats: true) catch e { return cli.report(e) }
  run(options) catch failure {
    return match failure {
      :bad_input(message) => report_error(2, message)
      :write_failed(message) => report_error(3, message)
    }
  }

  0
}
