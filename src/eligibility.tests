import ./postings { PostingError }
import ./samples { grant, refuse, sample_degrees, yes_no_catalog, yes_posting }

fn decision(rule: DegreeRule, degrees: Str) -> Decision {
  decide(yes_no_catalog(), yes_posting(rule), sample_degrees(degrees))
}

fn ruled(rule: DegreeRule, degrees: Str, granted: Str = "", refused: Str = "") -> Decision {
  posting = yes_posting(rule)
  entries = granted.words().map(degree => grant("P", degree))
    + refused.words().map(degree => refuse("P", degree))
  decide(yes_no_catalog(), posting, sample_degrees(degrees), Rulings([posting], [], entries))
}

test "any one degree at a listed level is enough" {
  expect decision(:any_degree, "1/yes master:1/no").verdict == :eligible
  expect decision(:any_degree, "1/odd master:1/yes").verdict == :eligible
  expect decision(:any_degree, "1/odd master:1/no").verdict == :needs_ruling
  expect decision(:any_degree, "associate:1/yes 1/no doctor:1/yes").verdict == :ineligible
}

test "only the highest degree counts, in whatever order they're given" {
  expect decision(:highest_degree, "1/yes").verdict == :eligible
  expect decision(:highest_degree, "master:1/no 1/yes").verdict == :ineligible
  expect decision(:highest_degree, "1/yes master:1/odd").verdict == :needs_ruling
  expect decision(:highest_degree, "master:1/yes doctor:1/yes").verdict == :ineligible
}

test "either of two equally high degrees may match" {
  expect decision(:highest_degree, "master:1/no master:1/yes").verdict == :eligible
}

test "every listed level needs a degree that matches" {
  expect decision(:every_level, "1/no 1/yes master:1/yes").verdict == :eligible
  expect decision(:every_level, "1/yes master:1/odd").verdict == :needs_ruling
  expect decision(:every_level, "1/no master:1/odd").verdict == :ineligible
  expect decision(:every_level, "master:1/yes master:1/yes").verdict == :ineligible
}

test "someone with no degree is ineligible" {
  expect decision(each(DegreeRule.all), "").verdict == :ineligible
}

test "the degrees that didn't count are reported" {
  found = decision(:highest_degree, "associate:1/yes 1/yes master:1/no")
  expect found.ignored.map(degree => degree.level) == [:associate, :bachelor]
  expect found.levels.map(level => level.degrees.size) == [0, 1]
}

test "a posting needs majors, and one list for each level" {
  expect yes_posting(:every_level, []) fails PostingError.no_majors
  expect yes_posting(:any_degree, [:master, :master]) fails PostingError.repeated_level(:master)
}

test "a ruling settles a degree, and the posting's rule then combines the degrees" {
  both = "1/odd master:1/odd"
  expect ruled(:any_degree, both, granted: "1/odd").verdict == :eligible
  expect ruled(:any_degree, both, refused: "1/odd").verdict == :needs_ruling
  expect ruled(:any_degree, both, refused: both).verdict == :ineligible
  expect ruled(:every_level, both, granted: "1/odd").verdict == :needs_ruling
  expect ruled(:every_level, both, refused: "1/odd").verdict == :ineligible
  expect ruled(:every_level, both, granted: both).verdict == :eligible
}

test "a degree that's already settled keeps its verdict, and its ruling isn't applied" {
  found = ruled(:any_degree, "1/yes 1/no", granted: "1/no", refused: "1/yes")
  expect found.levels[0].degrees.map(shown => shown.verdict) == [:eligible, :ineligible]
  expect found.levels[0].degrees.all(shown => shown.ruling?.applied == false)
}

test "a ruling on a degree that doesn't count changes nothing" {
  degrees = "1/odd master:1/no"
  expect ruled(:highest_degree, degrees, granted: "1/odd") == decision(:highest_degree, degrees)
}
