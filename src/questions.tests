import ./catalog { CatalogSource }
import ./editions { EditionSource }
import ./majors { MajorsSource }
import ./postings { DegreeRule, PostingSource }
import ./rulings { Ruling }
import ./samples { bachelor, edition }
import ./subjects { Level }

// A bachelor's degree is written as its code, and a master's as in "M.a".
fn degree_of(word: Str) -> Subject {
  code = word.strip_prefix("M.") else return bachelor("1/{word}")
  Subject { edition: "1", level: :master, code }
}

// Each student is written as their id and then their degrees, and each question as its degree and
// then its students. The posting accepts "yes" at both levels, and any code but that and "no" needs
// a ruling.
fn asked(rule: DegreeRule, written: [Str], entries: [Ruling] = []) -> List<Text> {
  levels: List<Level> = [:bachelor, :master]
  catalog =
    Catalog(CatalogSource { editions: [EditionSource { ..edition("1", "yes no"), levels }] })
  majors = levels.map(level => MajorsSource { level, edition: "1", accept: ["yes"] })
  posting = Posting(catalog.editions, PostingSource { id: "P", title: "Clerk", rule, majors })
  students = written.map(line => {
    words = line.words().list()
    Student { id: words[0], name: "", degrees: words[1..].map(word => degree_of(word)) }
  })

  rulings = Rulings([posting], students, entries)
  open_questions(catalog, posting, students, rulings).map(question => {
    prefix = if question.degree.level == :master { "M." } else { "" }
    ids = question.waiting.map(place => students[place].id).join(" ")
    "{prefix}{question.degree.code} {ids}"
  })
}

test "a question is listed once, and the one with the most students comes first" {
  expect asked(:any_degree, ["S3 a", "S2 b", "S1 c b"]) == ["b S2 S1", "a S3", "c S1"]
}

test "ties go by the first student, and then by that student's degrees, not the posting's lists" {
  expect asked(:any_degree, ["S2 z", "S1 M.c b a"]) == ["z S2", "M.c S1", "b S1", "a S1"]
}

test "a student who isn't waiting doesn't move a question up" {
  expect asked(:any_degree, ["S1 a yes", "S2 b", "S3 a"]) == ["b S2", "a S3"]
}

test "a student who lists a degree twice waits on it once" {
  expect asked(:any_degree, ["S1 a", "S2 b c b"]) == ["a S1", "b S2", "c S2"]
}

test "nobody waits on a degree that's settled, or that doesn't count" {
  expect asked(:any_degree, ["S1 no a"]) == ["a S1"]
  expect asked(:highest_degree, ["S1 a M.b"]) == ["M.b S1"]
}

test "nobody waits once their level or their pairing is settled" {
  expect asked(:any_degree, ["S1 a M.yes"]).is_empty()
  expect asked(:every_level, ["S1 a yes M.b", "S2 a M.no", "S3 a"]) == ["M.b S1"]
}

test "a ruling closes its question, and those that no longer matter" {
  ruling = Ruling { posting: "P", degree: degree_of("a"), answer: :granted }
  students = ["S1 a b", "S2 a"]
  expect asked(:any_degree, students, [ruling]).is_empty()
  expect asked(:any_degree, students, [Ruling { ..ruling, answer: :refused }]) == ["b S1"]
  expect asked(:any_degree, students, [Ruling { ..ruling, student: "S1" }]) == ["a S2"]
}

expect asked(:any_degree, []).is_empty()
