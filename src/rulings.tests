import ./inputs { read_catalog, read_postings, read_rulings, read_students }
import ./samples { bachelor, example_catalog, example_postings, example_students }

fn example_lists() -> (List<Posting>, List<Student>) {
  (read_postings(read_catalog(example_catalog), example_postings), read_students(example_students))
}

fn load(entries: [Ruling]) -> Rulings {
  (postings, students) = example_lists()
  Rulings(postings, students, entries)
}

fn read_entry(fields: Str) -> Rulings {
  (postings, students) = example_lists()
  degree = `{"edition": "1998", "level": "bachelor", "code": "070702"}`
  read_rulings(postings, students, "[\{\"posting\": \"P2\", \"degree\": {degree}, {fields}}]")
}

// In the example, only S2 holds this degree.
fn for_major() -> Ruling {
  Ruling { posting: "P2", degree: bachelor("1998/070702"), answer: :refused }
}

fn for_student() -> Ruling { Ruling { ..for_major(), answer: :granted, student: "S2" } }

test "a student's own ruling beats the major's, in either order" {
  rulings = load(each([for_major(), for_student()], [for_student(), for_major()]))
  degree = for_major().degree
  expect rulings.find("P2", degree, "S2") == for_student()
  expect rulings.find("P2", degree, "S1") == for_major()
  expect rulings.find("P2", degree, none) == for_major()
}

test "a ruling is found only for its posting, its student and exactly its degree" {
  degree = for_major().degree
  expect load([for_student()]).find("P2", degree, "S1") is none
  expect load([for_student()]).find("P2", degree, none) is none

  rulings = load([for_major(), for_student()])
  expect rulings.find("P1", degree, "S2") is none
  for other in [
    bachelor("1998/0707"),
    bachelor("2012/070702"),
    Subject { ..degree, level: :master },
  ] {
    expect rulings.find("P2", other, "S2") is none
  }
}

test "a ruling's degree needn't be in the catalog, or held by anyone" {
  foreign = Ruling { ..for_major(), degree: bachelor("foreign/CS") }
  expect load([foreign]).find("P2", foreign.degree, "S1") == foreign
}

test "an entry that could never apply is refused, by its place" {
  first = for_major()
  master = Subject { ..first.degree, level: :master }
  for (second, mistake) in [
    (Ruling { ..first, posting: "P9" }, Mistake.unknown_posting("P9")),
    (Ruling { ..first, student: "S99" }, Mistake.unknown_student("S99")),
    (Ruling { ..first, student: "" }, Mistake.unknown_student("")),
    (Ruling { ..first, degree: master }, Mistake.unlisted_level("P2", :master)),
    (Ruling { ..first, student: "S1" }, Mistake.degree_not_held("S1", first.degree)),
  ] {
    expect load([first, second]) fails RulingError { entry: 2, mistake: found } and found == mistake
  }
}

test "a second entry for the same posting, degree and student is refused, even if it agrees" {
  again = Ruling { ..each(for_major(), for_student()), answer: each(Answer.all), note: "again" }
  expect load([for_major(), for_student(), again]) fails RulingError {
    entry: 3,
    mistake: :repeated,
  }
}

test "an unknown field or answer is refused" {
  expect read_entry(`"answer": "maybe"`) fails json.Error { .. }
  expect read_entry(`"note": "no answer"`) fails json.Error { .. }
  expect read_entry(`"answer": "granted", "studnet": "S2"`) fails json.Error { .. }
}

test "a null student or note is the same as none" {
  rulings = read_entry(`"answer": "refused", "student": null, "note": null`)
  expect rulings.find("P2", for_major().degree, "S2") == for_major()
}
