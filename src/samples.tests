// The example files, and short ways to write test data. It's for bachelors unless it says
// otherwise.
import ./catalog { Catalog, CatalogSource }
import ./editions { EditionSource, SubjectSource }
import ./majors { MajorsSource }
import ./mappings { MappingSource, Row }
import ./postings { DegreeRule, Posting, PostingSource }
import ./rulings { Ruling }
import ./subjects { Level, Subject }

// Reads "2012/a".
pub fn bachelor(text: Str) -> Subject {
  (edition, some(code)) = text.cut('/') else panic("a sample subject has a slash")
  Subject { edition, level: :bachelor, code }
}

// Reads "master:2022/a". Without a level, it's a bachelor's.
pub fn sample_degree(text: Str) -> Subject {
  (level, some(rest)) = text.cut(':') else return bachelor(text)
  Subject { ..bachelor(rest), level: Level.from_name(level) else panic("it's a level") }
}

pub fn sample_degrees(text: Str) -> List<Subject> { text.words().map(word => sample_degree(word)) }

// The reverse of `sample_degree`.
pub fn degree_text(degree: Subject) -> Text {
  text = "{degree.edition}/{degree.code}"
  if degree.level == :bachelor { text } else { "{degree.level.name}:{text}" }
}

pub fn codes(text: Str) -> List<Text> { text.words().map(word => copy word) }

// Each path is a code after those of its categories, as in "K K.a K.b". A name is its code.
pub fn edition(name: Str, paths: Str) -> EditionSource {
  EditionSource { edition: name, levels: [:bachelor], subjects: subjects_under("", paths) }
}

fn subjects_under(prefix: Str, paths: Str) -> List<SubjectSource> {
  var found = List<SubjectSource>()
  for path in paths.words() {
    code = path.strip_prefix(prefix) else continue
    if code.has('.') { continue }
    found.push(SubjectSource { code, name: code, subjects: subjects_under("{path}.", paths) })
  }

  found
}

// Each row is written as in "a b > c".
pub fn mapping(from: Str, to: Str, rows: [Str]) -> MappingSource {
  MappingSource { from, to, levels: [:bachelor], rows: rows.map(text => row(text)) }
}

fn row(text: Str) -> Row {
  (from, some(to)) = text.cut('>') else panic("a sample row has a >")
  Row { from: codes(from), to: codes(to) }
}

pub fn accepting(edition_name: Str, accept: Str, exclude: Str = "") -> MajorsSource {
  MajorsSource {
    level: :bachelor,
    edition: edition_name,
    accept: codes(accept),
    exclude: codes(exclude),
  }
}

pub fn any_major_but(edition_name: Str, exclude: Str) -> MajorsSource {
  MajorsSource { ..accepting(edition_name, "", exclude), any_major: true }
}

// A list is open only if it takes any major and excludes none.
pub fn open_list(edition_name: Str) -> MajorsSource { any_major_but(edition_name, "") }

pub fn grant(posting: Str, degree: Str) -> Ruling {
  Ruling { posting, degree: sample_degree(degree), answer: :granted }
}

pub fn refuse(posting: Str, degree: Str) -> Ruling {
  Ruling { ..grant(posting, degree), answer: :refused }
}

// It has only the majors 1/yes and 1/no, at every level, so any other degree needs a ruling.
pub fn yes_no_catalog() -> Catalog {
  Catalog(CatalogSource {
    editions: [EditionSource { ..edition("1", "yes no"), levels: copy Level.all }],
  })
}

// The posting P, which accepts 1/yes at each of the levels.
pub fn yes_posting(rule: DegreeRule, levels: [Level] = [:bachelor, :master]) -> Posting {
  majors = levels.map(level => MajorsSource { ..accepting("1", "yes"), level })
  Posting(yes_no_catalog().editions, PostingSource { id: "P", title: "Clerk", rule, majors })
}

pub const example_catalog: [u8] = embed "../example/catalog.json"
pub const example_postings: [u8] = embed "../example/postings.json"
pub const example_students: [u8] = embed "../example/students.json"
