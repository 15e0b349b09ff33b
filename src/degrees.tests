import ./catalog { CatalogSource }
import ./majors { MajorsSource }
import ./mappings { MappingSource }
import ./samples { accepting, any_major_but, bachelor, edition, mapping, open_list, sample_degree }

pub fn assess_sources(source: CatalogSource, list: MajorsSource, degree: Subject) -> Assessment {
  catalog = Catalog(source)
  assess(catalog, Majors(catalog.editions, list), degree)
}

fn assessment(mappings: List<MappingSource>, degree: Str, list: MajorsSource) -> Assessment {
  editions = ["1", "2", "3", "4"].map(name => edition(name, "K K.a K.b L L.c"))
  assess_sources(CatalogSource { editions, mappings }, list, sample_degree(degree))
}

fn verdict(rows: [Str], accept: Str, exclude: Str = "") -> Verdict {
  assessment([mapping("1", "4", rows)], "1/a", accepting("4", accept, exclude)).verdict
}

fn expect_unfollowed(mappings: List<MappingSource>, degree: Str, finding: Finding) {
  found = assessment(mappings, degree, accepting("4", "a"))
  expect found.verdict == :needs_ruling
  expect found.branches == [Branch { chain: [], end: bachelor(degree), finding }]
}

// The degree names the category K, which is in T, and has a and b inside it. The rows say that T
// and U are unchanged, but nothing of K itself.
fn category_verdict(degree: Str, rows: List<Str>, list: MajorsSource) -> Verdict {
  editions = ["1", "2"].map(name => edition(name, "T T.K T.K.a T.K.b T.c U U.x U.y"))
  source = CatalogSource { editions, mappings: [mapping("1", "2", rows + ["T > T", "U > U"])] }
  assess_sources(source, list, bachelor(degree)).verdict
}

// The major a becomes 4/b, and 2/c, which is lost. The major b is lost at once.
fn with_gaps() -> List<MappingSource> {
  [mapping("1", "2", ["a > a c"]), mapping("2", "4", ["a > b"])]
}

test "a split needs a ruling only if its parts differ" {
  expect verdict(["a > b c"], accept: "b") == :needs_ruling
  expect verdict(["a > a b"], accept: "K", exclude: "b") == :needs_ruling
  expect verdict(["a > b c"], accept: "K c") == :eligible
  expect verdict(["a > b c"], accept: "a") == :ineligible
}

test "a merged major is accepted or excluded as what it became" {
  expect verdict(["a c > b"], accept: "b") == :eligible
  expect verdict(["a c > b"], accept: "K", exclude: "b") == :ineligible
}

test "a merger that's read backward is a split" {
  editions = [edition("old", "a b"), edition("new", "c")]
  source = CatalogSource { editions, mappings: [mapping("old", "new", ["a b > c"])] }
  expect assess_sources(source, accepting("old", "a"), bachelor("new/c")).verdict == :needs_ruling
}

test "a reused number doesn't match" {
  expect verdict(["a > c", "b > a"], accept: "a") == :ineligible
}

test "a major that can't be followed needs a ruling, and the finding says why" {
  expect_unfollowed([mapping("1", "4", ["b > b"])], "1/a", :no_row("4"))
  expect_unfollowed([], "1/a", :no_route("4"))
  expect_unfollowed([], "4/z", :not_in_catalog)
  expect_unfollowed([], "5/a", :not_in_catalog)
}

test "one lost branch keeps the others from settling it" {
  mappings: List<MappingSource> = [mapping("1", "2", ["a > a c"]), mapping("2", "4", ["a > a"])]
  expect assessment(mappings, "1/a", accepting("4", each("a", "b"))).verdict == :needs_ruling
}

test "equally short routes have to agree" {
  mappings: List<MappingSource> = [
    mapping("1", "2", ["a > a"]),
    mapping("2", "4", ["a > a"]),
    mapping("1", "3", ["a > a"]),
    mapping("3", "4", ["a > b"]),
  ]
  expect assessment(mappings, "1/a", accepting("4", "a")).verdict == :needs_ruling
  expect assessment(mappings, "1/a", accepting("4", "K")).verdict == :eligible
}

test "a category with no row needs a ruling if its members split" {
  expect category_verdict("1/K", ["a > a", "b > x"], accepting("2", "T")) == :needs_ruling
  expect category_verdict("2/K", ["a > a", "x > b"], accepting("1", "T")) == :needs_ruling
}

test "a broader category doesn't let in a category whose members are all excluded" {
  expect category_verdict("1/K", ["a > x", "b > y"], accepting("2", "T", exclude: "x y"))
    == :needs_ruling
}

test "a broader category doesn't turn away a category whose members are all accepted" {
  expect category_verdict("1/K", ["a > x", "b > y"], accepting("2", "x y")) == :needs_ruling
}

test "a category with no row is settled if its members agree with the broader category" {
  expect category_verdict("1/K", ["a > a", "b > c"], accepting("2", "T")) == :eligible
  expect category_verdict("1/K", ["a > a", "b > x"], accepting("2", "T U")) == :eligible
  expect category_verdict("1/K", ["a > a", "b > x"], accepting("2", "y")) == :ineligible
}

test "any major will do, whatever the gap, if nothing is excluded" {
  written = each("4/b", "2/a", "1/a", "1/b", "3/a", "4/z", "5/a")
  degree = bachelor(written)
  expect assessment(with_gaps(), written, open_list("4")) == Assessment {
    degree,
    verdict: :eligible,
    branches: [Branch { chain: [], end: degree, finding: :any_major }],
  }
}

test "beside an exclusion, any_major lets in only a degree that meets no gap" {
  list = any_major_but("4", each("a", "L"))
  for degree in ["4/b", "2/a"] {
    found = assessment(with_gaps(), degree, list)
    expect found.verdict == :eligible
    expect found.branches is [Branch { finding: :arrived(:not_excluded), .. }]
  }

  for degree in ["1/a", "1/b", "3/a", "4/z", "5/a"] {
    expect assessment(with_gaps(), degree, list).verdict == :needs_ruling
  }
}

test "any_major never lets in a degree that became something excluded" {
  for (degree, exclude, expected) in [
    ("4/b", "b", Verdict.ineligible),
    ("2/a", "b", :ineligible),    // renumbered
    ("2/a", "K", :ineligible),    // in an excluded category
    ("3/a", "b", :needs_ruling),  // divided
    ("1/a", "b", :needs_ruling),  // its other branch is lost
    ("4/K", "b", :needs_ruling),  // a category with an exclusion inside
  ] {
    mappings = with_gaps() + [mapping("3", "4", ["a > b c"])]
    expect assessment(mappings, degree, any_major_but("4", exclude)).verdict == expected
  }
}

test "any_major heeds an exclusion on a longer route only if that route is followed" {
  for (row, expected) in [("K > c", Verdict.needs_ruling), ("a > c", :eligible)] {
    mappings = with_gaps() + [mapping("1", "4", [row])]
    expect assessment(mappings, "1/a", any_major_but("4", "b")).verdict == expected
  }
}

test "beside an exclusion, a lost category needs a ruling, whatever its members became" {
  mappings: List<MappingSource> = [
    mapping("1", "2", ["L > K"]),
    mapping("2", "4", ["a > a", "b > c"]),
  ]
  degree = each("2/K", "1/L")
  expect assessment(mappings, degree, any_major_but("4", "c")).verdict == :needs_ruling
  expect assessment(mappings, degree, any_major_but("4", "b")).verdict == :needs_ruling
}

test "any_major is only for the list's own level" {
  expect assessment([], "master:4/a", open_list("4")).branches[0].finding == :not_in_catalog
}
