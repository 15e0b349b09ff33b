import ./catalog { Catalog, CatalogSource }
import ./network { Route }
import ./paths { Journey }
import ./samples { bachelor, edition, mapping }

// Returns the route from edition 1 to 3, or back, given the rows from 1 to 2 and from 2 to 3.
fn route_from(from: Str, first_rows: [Str], second_rows: [Str]) -> (Editions, Route) {
  catalog = Catalog(CatalogSource {
    editions: ["1", "2", "3"].map(name => edition(name, "T T.K T.K.a T.K.b T.L T.L.c")),
    mappings: [mapping("1", "2", first_rows), mapping("2", "3", second_rows)],
  })

  to = if from == "1" { "3" } else { "1" }
  [route] =
    catalog.routes_for(Journey { level: :bachelor, from, to }) else panic("there's one route")
  (catalog.editions, route)
}

fn trace_of(first_rows: [Str], second_rows: [Str], start: Str) -> Trace {
  subject = bachelor(start)
  (editions, route) = route_from(subject.edition, first_rows, second_rows)
  follow(editions, route, subject)
}

fn Trace.paths(self) -> List<Text> {
  @reached.values().map(chain => chain.map(link => link.to.code).join(" "))
}

test "every branch of a split is followed, either way" {
  expect trace_of(["a > a b"], ["a > c", "b > a b"], "1/a").paths() == ["a c", "b a", "b b"]
  expect trace_of(["a b > c"], ["c > a"], "3/a").paths() == ["c a", "c b"]
}

test "branches that merge again end only once" {
  expect trace_of(["a > a b"], ["a b > c"], "1/a").paths() == ["a c"]
}

test "a branch with no row is a dead end, though the code is in the next edition" {
  trace = trace_of(["a > a b"], ["a > c"], "1/a")
  expect trace.paths() == ["a c"]
  expect trace.dead_ends is [DeadEnd { chain: [_], subject, edition: "3" }]
    and subject == bachelor("2/b")
}

test "a subject follows its nearest category's row only if it has none of its own" {
  rows = ["T > T", "K > L", "a > a"]
  expect trace_of(rows, ["a > a", "L > L"], "1/a").paths() == ["a a"]
  expect trace_of(rows, ["T > T"], "1/c").paths() == ["T T"]
  trace = trace_of(rows, ["L > K"], "1/b")
  expect trace.paths() == ["L K"]
  expect trace.reached[bachelor("3/K")].map(link => link.row) == [:category(bachelor("1/K")), :own]
}

test "a category follows its members' rows only along with a broader category's" {
  same = ["T > T", "K > K", "c > c"]
  trace = trace_of(["T > T", "a > c"], same, "1/K")
  expect trace.paths() == ["T T", "c c"]
  expect trace.reached[bachelor("3/c")].map(link => link.row)
    == [:member(bachelor("1/a"), has_own_row: false), :own]
  expect trace_of(["T > T", "K > K", "a > c"], same, "1/K").paths() == ["K K"]
  expect trace_of(["a > c"], same, "1/K").dead_ends is [DeadEnd { chain: [], edition: "2", .. }]
}

test "going backward, a category with a row also follows its members' rows, at any depth" {
  same = ["T > T", "L > L", "c > c"]
  expect trace_of(["c > c", "L > L", "b > b"], ["b > T", "L > K", "c > a"], "3/T").paths()
    == ["b b", "L L", "L c"]
  expect trace_of(["T > T", "c > a"], ["T > b"], "3/b").paths() == ["T T", "T c"]

  // A major with no row takes only its category's own, and so does a category going forward.
  expect trace_of(same, ["c > K", "T > a"], "3/b").paths() == ["c c"]
  expect trace_of(["K > c", "a > T"], same, "1/K").paths() == ["c c"]
}

test "a subject follows its own rows, either way, unless one on the way is missing" {
  from = each("1", "3")
  (_, route) = route_from(from, ["a > a", "b > b", "K > K"], ["a > a", "K > K"])
  expect follows_own_rows(route, bachelor("{from}/a"))
  expect not follows_own_rows(route, bachelor("{from}/b"))
}

test "a link's JSON names the holder of a borrowed row, and reads back" {
  (from, holder, to) = (bachelor("1/K"), bachelor("1/x"), bachelor("2/y"))
  for (row, field) in [
    (RowUsed.own, ""),
    (RowUsed.category(holder), `"category":HOLDER,`),
    (RowUsed.member(holder, has_own_row: false), `"member":HOLDER,`),
  ] {
    link = Link { from, row, relation: :renamed_to, to }
    written = (`{"from":FROM,` + field + `"relation":"renamed_to","to":TO}`)
      .replace("FROM", json.encode(from))
      .replace("HOLDER", json.encode(holder))
      .replace("TO", json.encode(to))
    expect json.encode(link) == written
    expect json.decode<Link>(written) == link
  }
}
