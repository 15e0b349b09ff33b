import ./eligibility { decide }
import ./samples { example_catalog, example_postings, example_students }

// Returns a line for each student, with their verdict for each posting.
fn verdicts(catalog_file: [u8], postings_file: [u8], students_file: [u8]) -> List<Text> {
  catalog = read_catalog(catalog_file)
  postings = read_postings(catalog, postings_file)
  read_students(students_file).map(student => {
    postings.map(posting => copy decide(catalog, posting, student.degrees).verdict.name).join(" ")
  })
}

test "the example's verdicts" {
  expect verdicts(example_catalog, example_postings, example_students) == [
    "eligible ineligible ineligible",      // merged into an accepted category
    "ineligible needs_ruling ineligible",  // divided
    "ineligible eligible ineligible",      // 080901 was surveying in 1998, and is computing now
    "ineligible ineligible ineligible",    // excluded
    // 081201 is computing for a master, and surveying for a bachelor
    "eligible ineligible eligible",
  ]
}

fn postings_with(before: Str, after: Str) -> List<Posting> {
  read_postings(read_catalog(example_catalog), example_postings.replace(before, after))
}

test "a mistake in a posting is refused" {
  expect postings_with("exclude", "exlude") fails json.Error { .. }
  expect postings_with(`"rule": "any_degree",`, "") fails json.Error { .. }
  expect postings_with("080903", "80903") fails InputError.invalid_posting(
    "P1",
    "bachelor 2020/80903 isn't in the catalog",
  )
}

test "a misspelled or repeated field is refused in every file" {
  expect postings_with(`["080903"]`, `["080903"], "exclude": []`) fails json.Error { .. }
  expect read_catalog(example_catalog.replace("mappings", "mapings")) fails json.Error { .. }
  misspelled = example_students.replace(`"S1",`, `"S1", "degree": [],`)
  expect read_students(misspelled) fails json.Error { .. }
}

test "an id is used only once" {
  expect postings_with("P2", "P1") fails InputError.repeated_id("P1")
  expect read_students(example_students.replace("S2", "S1")) fails InputError.repeated_id("S1")
}

test "a row needs codes on both sides" {
  expect read_catalog(example_catalog.replace(`["070702"]`, "[]")) fails json.Error { .. }
}

// Changes one byte of a file, or cuts the file off there.
test "damaged input never causes a panic" (which: u8, position: u16, new_byte: u8?) {
  var files = [copy example_catalog, copy example_postings, copy example_students]
  edit file = files[which % 3]
  index = Int(position) % file.size
  if new_byte is some(byte) { file[index] = byte } else { file.truncate(index) }
  _ = verdicts(files[0], files[1], files[2]) catch _ {}
}
