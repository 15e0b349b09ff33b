fn subject_source(code: Str, subjects: List<SubjectSource> = []) -> SubjectSource {
  SubjectSource { code, name: "name of {code}", subjects }
}

fn graduate_edition(subjects: List<SubjectSource>) -> EditionSource {
  EditionSource { edition: "2011", levels: [:master, :doctor], subjects }
}

fn master(code: Str) -> Subject { Subject { edition: "2011", level: :master, code } }

test "a subject is in the categories that surround it, whatever its code looks like" {
  computing = subject_source("0812", [subject_source("99")])
  editions =
    Editions([graduate_edition([subject_source("08", [computing]), subject_source("081")])])
  expect editions.lineage(master("99")) == [master("99"), master("0812"), master("08")]
  expect editions.lineage(master("081")) == [master("081")]
  expect editions.name(master("99")) == "name of 99"
}

test "a code is known only in its own edition and levels" {
  editions = Editions([graduate_edition([subject_source("08")])])
  expect editions.has(master("08"))
  expect editions.has(Subject { ..master("08"), level: :doctor })
  expect not editions.has(Subject { ..master("08"), level: :bachelor })
  expect not editions.has(Subject { ..master("08"), edition: "2022" })
  expect not editions.has(master("8"))
  expect editions.has_edition("2011", :doctor) and not editions.has_edition("2011", :bachelor)
}

test "an edition or a code that's given twice is refused" {
  expect Editions([graduate_edition([]), graduate_edition([])]) fails :repeated_edition(
    "2011",
    :master,
  )
  expect Editions([
    graduate_edition([subject_source("08", [subject_source("08")])]),
  ]) fails :repeated_subject(Subject { code: "08", .. })
}

test "a category's members are the subjects at any depth inside it, at its own level" {
  computing = subject_source("0812", [subject_source("99")])
  editions = Editions([graduate_edition([subject_source("08", [computing]), subject_source("09")])])
  expect editions.members_of(master("08")) == [master("0812"), master("99")]
  expect editions.members_of(master(each("99", "09", "unknown"))).is_empty()
}
