import ./catalog { CatalogSource }
import ./editions { EditionSource }
import ./majors { MajorsSource }
import ./postings { PostingError, PostingSource }
import ./samples { edition }

fn sample_catalog() -> Catalog {
  Catalog(CatalogSource {
    editions: [EditionSource { ..edition("1", "yes no"), levels: copy Level.all }],
  })
}

// Accepts the major "yes" at each of the levels.
fn posting(rule: DegreeRule, levels: [Level]) -> Posting {
  majors = levels.map(level => MajorsSource { level, edition: "1", accept: ["yes"] })
  Posting(sample_catalog().editions, PostingSource { id: "P", title: "Clerk", rule, majors })
}

// Degrees are written as in "bachelor/yes master/no". The code "odd" needs a ruling.
fn subjects(degrees: Str) -> List<Subject> {
  degrees.words().map(word => {
    (level, some(code)) = word.cut('/') else panic("a sample degree has a slash")
    Subject { edition: "1", level: Level.from_name(level) else panic("it's a level"), code }
  })
}

fn decision(rule: DegreeRule, degrees: Str) -> Decision {
  decide(sample_catalog(), posting(rule, [:bachelor, :master]), subjects(degrees))
}

fn ruled(rule: DegreeRule, degrees: Str, granted: Str = "", refused: Str = "") -> Decision {
  clerk = posting(rule, [:bachelor, :master])
  entries = subjects(granted).map(degree => Ruling { posting: "P", degree, answer: :granted })
    + subjects(refused).map(degree => Ruling { posting: "P", degree, answer: :refused })
  decide(sample_catalog(), clerk, subjects(degrees), Rulings([clerk], [], entries))
}

test "any one degree at a listed level is enough" {
  expect decision(:any_degree, "bachelor/yes master/no").verdict == :eligible
  expect decision(:any_degree, "bachelor/odd master/yes").verdict == :eligible
  expect decision(:any_degree, "bachelor/odd master/no").verdict == :needs_ruling
  expect decision(:any_degree, "associate/yes bachelor/no doctor/yes").verdict == :ineligible
}

test "only the highest degree counts, in whatever order they're given" {
  expect decision(:highest_degree, "bachelor/yes").verdict == :eligible
  expect decision(:highest_degree, "master/no bachelor/yes").verdict == :ineligible
  expect decision(:highest_degree, "bachelor/yes master/odd").verdict == :needs_ruling
  expect decision(:highest_degree, "master/yes doctor/yes").verdict == :ineligible
}

test "either of two equally high degrees may match" {
  expect decision(:highest_degree, "master/no master/yes").verdict == :eligible
}

test "every listed level needs a degree that matches" {
  expect decision(:every_level, "bachelor/no bachelor/yes master/yes").verdict == :eligible
  expect decision(:every_level, "bachelor/yes master/odd").verdict == :needs_ruling
  expect decision(:every_level, "bachelor/no master/odd").verdict == :ineligible
  expect decision(:every_level, "master/yes master/yes").verdict == :ineligible
}

test "someone with no degree is ineligible" {
  expect decision(each(DegreeRule.all), "").verdict == :ineligible
}

test "the degrees that didn't count are reported" {
  found = decision(:highest_degree, "associate/yes bachelor/yes master/no")
  expect found.ignored.map(degree => degree.level) == [:associate, :bachelor]
  expect found.levels.map(level => level.degrees.size) == [0, 1]
}

test "a posting needs majors, and one list for each level" {
  expect posting(:every_level, []) fails PostingError.no_majors
  expect posting(:any_degree, [:master, :master]) fails PostingError.repeated_level(:master)
}

test "a ruling settles a degree, and the posting's rule then combines the degrees" {
  both = "bachelor/odd master/odd"
  expect ruled(:any_degree, both, granted: "bachelor/odd").verdict == :eligible
  expect ruled(:any_degree, both, refused: "bachelor/odd").verdict == :needs_ruling
  expect ruled(:any_degree, both, refused: both).verdict == :ineligible
  expect ruled(:every_level, both, granted: "bachelor/odd").verdict == :needs_ruling
  expect ruled(:every_level, both, refused: "bachelor/odd").verdict == :ineligible
  expect ruled(:every_level, both, granted: both).verdict == :eligible
}

test "a degree that's already settled keeps its verdict, and its ruling isn't applied" {
  found =
    ruled(:any_degree, "bachelor/yes bachelor/no", granted: "bachelor/no", refused: "bachelor/yes")
  expect found.levels[0].degrees.map(shown => shown.verdict) == [:eligible, :ineligible]
  expect found.levels[0].degrees.all(shown => shown.ruling?.applied == false)
}

test "a ruling on a degree that doesn't count changes nothing" {
  degrees = "bachelor/odd master/no"
  expect ruled(:highest_degree, degrees, granted: "bachelor/odd")
    == decision(:highest_degree, degrees)
}
