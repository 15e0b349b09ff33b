import ./postings { DegreeRule }
import ./rulings { Ruling }
import ./samples { degree_text, grant, sample_degrees, yes_no_catalog, yes_posting }

// Each student is written as their id and then their degrees, and each question as its degree and
// then its students.
fn asked(rule: DegreeRule, written: [Str], entries: [Ruling] = []) -> List<Text> {
  posting = yes_posting(rule)
  students = written.map(line => {
    (id, some(degrees)) = line.cut(' ') else panic("a sample student has a degree")
    Student { id, name: "", degrees: sample_degrees(degrees) }
  })

  rulings = Rulings([posting], students, entries)
  open_questions(yes_no_catalog(), posting, students, rulings).map(question => {
    ids = question.waiting.map(place => students[place].id).join(" ")
    "{degree_text(question.degree)} {ids}"
  })
}

test "a question is listed once, and the one with the most students comes first" {
  expect asked(:any_degree, ["S3 1/a", "S2 1/b", "S1 1/c 1/b"]) == ["1/b S2 S1", "1/a S3", "1/c S1"]
}

test "ties go by the first student, and then by that student's degrees, not the posting's lists" {
  expect asked(:any_degree, ["S2 1/z", "S1 master:1/c 1/b 1/a"])
    == ["1/z S2", "master:1/c S1", "1/b S1", "1/a S1"]
}

test "a student who isn't waiting doesn't move a question up" {
  expect asked(:any_degree, ["S1 1/a 1/yes", "S2 1/b", "S3 1/a"]) == ["1/b S2", "1/a S3"]
}

test "a student who lists a degree twice waits on it once" {
  expect asked(:any_degree, ["S1 1/a", "S2 1/b 1/c 1/b"]) == ["1/a S1", "1/b S2", "1/c S2"]
}

test "nobody waits on a degree that's settled, or that doesn't count" {
  expect asked(:any_degree, ["S1 1/no 1/a"]) == ["1/a S1"]
  expect asked(:highest_degree, ["S1 1/a master:1/b"]) == ["master:1/b S1"]
}

test "nobody waits once their level or their pairing is settled" {
  expect asked(:any_degree, ["S1 1/a master:1/yes"]).is_empty()
  expect asked(:every_level, ["S1 1/a 1/yes master:1/b", "S2 1/a master:1/no", "S3 1/a"])
    == ["master:1/b S1"]
}

test "a ruling closes its question, and those that no longer matter" {
  ruling = grant("P", "1/a")
  students = ["S1 1/a 1/b", "S2 1/a"]
  expect asked(:any_degree, students, [ruling]).is_empty()
  expect asked(:any_degree, students, [Ruling { ..ruling, answer: :refused }]) == ["1/b S1"]
  expect asked(:any_degree, students, [Ruling { ..ruling, student: "S1" }]) == ["1/a S2"]
}

expect asked(:any_degree, []).is_empty()
