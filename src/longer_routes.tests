// A degree that lacks a row of its own on a shortest route is followed along every route.
import json
import ./catalog { CatalogSource }
import ./degrees { Branch, assess_sources }
import ./editions { EditionSource, SubjectSource }
import ./majors { MajorsSource }
import ./mappings { MappingSource, Row }
import ./samples { accepting, bachelor, degree_text, edition, example_catalog, mapping }

// The example's catalog, with the major 自动化 and a mapping straight from 1998 to 2020.
fn catalog_with_shortcut() -> CatalogSource {
  var source = json.decode<CatalogSource>(example_catalog)
  edit electrical = source.editions[0].subjects[1].subjects[0]
  electrical.subjects.push(SubjectSource { code: "080602", name: "自动化" })
  for at in 1..=2 {
    edit engineering = source.editions[at].subjects[1]
    major = SubjectSource { code: "080801", name: "自动化" }
    engineering.subjects.push(SubjectSource { code: "0808", name: "自动化类", subjects: [major] })
  }

  source.mappings[0].rows.push(Row { from: ["080602"], to: ["080801"] })
  source.mappings[1].rows.push(Row { from: ["080801"], to: ["080801"] })
  source.mappings.push(mapping("1998", "2020", ["0806 > 0809", "070702 > 070503"]))
  source
}

fn small_catalog(mappings: List<MappingSource>) -> CatalogSource {
  editions = ["1", "2", "3", "4", "5"].map(name => {
    EditionSource { ..edition(name, "K K.a K.b L L.c"), levels: [:bachelor, :master] }
  })

  CatalogSource { editions, mappings }
}

// Returns the verdict, and then a line for each branch.
fn outline(source: CatalogSource, degree: Str, list: MajorsSource) -> List<Text> {
  found = assess_sources(source, list, bachelor(degree))
  [copy found.verdict.name] + found.branches.map(branch => branch_outline(branch))
}

// Lists where each link leads, after the code whose row it borrowed, and then the finding.
fn branch_outline(branch: Branch) -> Text {
  var words = List<Text>()
  for link in branch.chain {
    if link.row is not :own { words.push("({link.row.holder(link.from).code})") }
    words.push(degree_text(link.to))
  }

  words.push(match branch.finding {
    :arrived(:accepted(_)) => "accepted"
    :arrived(:excluded(_)) => "excluded"
    :arrived(:not_listed) => "not listed"
    :no_row(to) => "no row to {to}"
    else => "{branch.finding}"
  })

  words.join(" ")
}

test "a category's row doesn't let in a major that a longer route excludes" {
  expect outline(catalog_with_shortcut(), "1998/080602", accepting("2020", "08", exclude: "080801"))
    == ["needs_ruling", "(0806) 2020/0809 accepted", "2012/080801 2020/080801 excluded"]
}

test "a category's row doesn't turn away a major that a longer route accepts" {
  expect outline(catalog_with_shortcut(), "1998/080602", accepting("2020", "080801"))
    == ["needs_ruling", "(0806) 2020/0809 not listed", "2012/080801 2020/080801 accepted"]
}

test "routes of different lengths settle a degree if they agree" {
  expect outline(catalog_with_shortcut(), "1998/080602", accepting("2020", "08"))
    == ["eligible", "(0806) 2020/0809 accepted", "2012/080801 2020/080801 accepted"]
  expect outline(catalog_with_shortcut(), "1998/080602", accepting("2020", "07"))
    == ["ineligible", "(0806) 2020/0809 not listed", "2012/080801 2020/080801 not listed"]
}

test "a longer route is followed backward too" {
  expect outline(catalog_with_shortcut(), "2020/080903", accepting("1998", "0806"))
    == ["eligible", "(0809) 1998/0806 accepted", "2012/080903 1998/080613W accepted"]
}

test "a branch that's lost on a longer route needs a ruling" {
  expect outline(catalog_with_shortcut(), "2020/080910T", accepting("1998", "0806"))
    == ["needs_ruling", "(0809) 1998/0806 accepted", "(0809) 2012/0809 no row to 1998"]
}

test "a major's own row on the shortest route overrules a longer route" {
  expect outline(catalog_with_shortcut(), "1998/070702", accepting("2020", "070503"))
    == ["eligible", "2020/070503 accepted"]
}

test "a major that's lost on the shortest route is still followed along a longer one" {
  expect outline(catalog_with_shortcut(), "1998/080901", accepting("2020", "081201"))
    == ["needs_ruling", "no row to 2020", "2012/081201 2020/081201 accepted"]
}

test "a category's row counts on a chain that merged into another, and isn't shown" {
  source = small_catalog([
    mapping("1", "2", ["a > a b"]),
    mapping("2", "4", ["a > a", "K > a"]),
    mapping("2", "3", ["a > a", "b > c"]),
    mapping("3", "4", ["a > a", "c > c"]),
  ])
  expect outline(source, "1/a", accepting("4", "a"))
    == ["needs_ruling", "2/a 4/a accepted", "2/b 3/c 4/c not listed"]
}

test "one shortest route without a row is enough, and each keeps its own branches" {
  source = small_catalog([
    mapping("1", "2", ["a > a"]),
    mapping("2", "4", ["a > a"]),
    mapping("1", "3", ["K > a"]),
    mapping("3", "4", ["a > a", "c > c"]),
    mapping("2", "3", ["a > c"]),
  ])
  expect outline(source, "1/a", accepting("4", "a"))
    == ["needs_ruling", "2/a 4/a accepted", "(K) 3/a 4/a accepted", "2/a 3/c 4/c not listed"]
}

test "a longer route's branch is left out only if both its end and its finding were shown" {
  source = small_catalog([
    mapping("1", "5", []),
    mapping("1", "2", []),
    mapping("1", "3", ["a > b"]),
    mapping("2", "3", []),
    mapping("2", "5", []),
    mapping("3", "4", ["b > b"]),
    mapping("3", "5", ["b > c"]),
    mapping("4", "5", ["b > c"]),
  ])
  expect outline(source, "1/a", accepting("5", "c"))
    == ["needs_ruling", "no row to 5", "3/b 5/c accepted", "no row to 2"]
}

test "a mapping that's on no route to the posting's edition is ignored" {
  source = small_catalog([
    mapping("2", "4", ["K > K"]),
    mapping("1", "2", []),  // before the degree's edition
    mapping("1", "4", []),
    mapping("2", "5", []),  // past the posting's
    mapping("4", "5", []),
    mapping("2", "3", []),  // leads on only for masters
    MappingSource { ..mapping("3", "4", []), levels: [:master] },
  ])
  expect outline(source, "2/a", accepting("4", "K")) == ["eligible", "(K) 4/K accepted"]
}
