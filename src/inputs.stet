// Reads the office's four kinds of file. An unknown field is refused, since a misspelled "exclude"
// would otherwise let in those whom it should keep out.
import json { Json }
import ./catalog { Catalog, CatalogSource }
import ./postings { Posting, PostingSource }
import ./rulings { Ruling, Rulings }
import ./subjects { Subject }

// The degrees aren't checked against the catalog. One that isn't in it, such as a foreign degree,
// may need a ruling, and shouldn't hold up the other students.
pub data Student { id: Text, name: Text, degrees: List<Subject> }

pub Student is Json

pub type InputError =
  | repeated_id(Text)
  | blank_id(entry: Int)
  | invalid_posting(id: Text, reason: Text)

pub InputError is Shown {
  fn text(self) -> Text {
    match self {
      :repeated_id(id) => "the id {id} is given twice"
      :blank_id(entry) => "entry {entry} has an id that's empty or begins with a space"
      :invalid_posting(id, reason) => "posting {id}: {reason}"
    }
  }
}

pub fn read_catalog(file: [u8]) -> Catalog {
  claim if succeeds {
    json.decode_strict<CatalogSource>(file) returns given and result.is_loaded_from(given)
  }

  Catalog(json.decode_strict<CatalogSource>(file))
}

pub fn read_postings(catalog: Catalog, file: [u8]) -> List<Posting> {
  // No posting is left out, and each is as it was decoded.
  claim if succeeds {
    json.decode_strict<List<PostingSource>>(file) returns given
      and result.size == given.size
      and every at, posting in result { posting.is_loaded_from(given[at]) }
  }

  sources = json.decode_strict<List<PostingSource>>(file)
  check_ids(sources.map(source => source.id))
  sources.map(source => {
    Posting(catalog.editions, source) catch e { fail InputError.invalid_posting(source.id, "{e}") }
  })
}

pub fn read_students(file: [u8]) -> List<Student> {
  // No student or degree is left out or changed.
  claim if succeeds {
    json.decode_strict<List<Student>>(file) returns given and result == given
  }

  students = json.decode_strict<List<Student>>(file)
  check_ids(students.map(student => student.id))
  students
}

// The entries are checked against `postings` and `students`, so pass all of those.
pub fn read_rulings(postings: [Posting], students: [Student], file: [u8]) -> Rulings {
  claim if succeeds {
    json.decode_strict<List<Ruling>>(file) returns given and result.is_loaded_from(given)
  }

  Rulings(postings, students, json.decode_strict<List<Ruling>>(file))
}

fn check_ids(ids: [Text]) {
  var seen = Set<Text>()
  for at, id in ids {
    if starts_blank(id) { fail InputError.blank_id(at + 1) }
    if not seen.add(id) { fail InputError.repeated_id(id) }
  }
}

// Whether a line that began with this id would look indented. A report shows a tab or a line break
// as a visible mark, so those don't count.
fn starts_blank(id: Str) -> Bool {
  first = id.chars.first() else return true
  first.is_space() and not first.is_unsafe_to_print()
}
