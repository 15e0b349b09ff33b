import ./samples { bachelor, edition, mapping }

fn read_mapping(rows: [Str], direction: Direction) -> Mapping {
  editions = Editions([edition("old", "a b c"), edition("new", "a x y")])
  Mapping(editions, mapping("old", "new", rows), :bachelor, direction)
}

fn steps(rows: [Str], direction: Direction, subject: Str) -> Text {
  found = read_mapping(rows, direction)
  found.steps_from(bachelor(subject)).map(step => "{step.relation.name} {step.to.code}").join(", ")
}

test "the kind of change follows from the rows, however they're grouped" {
  expect steps(["a > a"], :forward, "old/a") == "unchanged a"
  expect steps(["a > x", "a > x"], :forward, "old/a") == "renamed_to x"
  expect steps(["a > x", "b > x"], :forward, "old/a") == "merged_into x"
  expect steps(["a > x y"], :forward, "old/a") == "divided_into x, divided_into y"
  expect steps(["a > x", "a b > y"], :forward, "old/a") == "divided_into x, regrouped_into y"
}

test "a mapping can be read backward" {
  expect steps(["a > a"], :backward, "new/a") == "unchanged a"
  expect steps(["a > x"], :backward, "new/x") == "renamed_from a"
  expect steps(["a b > x"], :backward, "new/x") == "merged_from a, merged_from b"
  expect steps(["a > x y"], :backward, "new/x") == "divided_from a"
  expect steps(["a > x", "a b > y"], :backward, "new/y") == "regrouped_from a, merged_from b"
}

test "a new name under the same code is a renaming" {
  var renamed = edition("new", "a")
  renamed.subjects[0].name = "another name"
  editions = Editions([edition("old", "a"), renamed])
  found = Mapping(editions, mapping("old", "new", ["a > a"]), :bachelor, :forward)
  expect found.steps_from(bachelor("old/a"))[0].relation == :renamed_to
}

test "the same code isn't a counterpart, and a row is only for its own edition and level" {
  expect steps(["b > x"], :forward, "old/a") == ""
  expect steps(["a > x"], :forward, "new/a") == ""
  master = Subject { ..bachelor("old/a"), level: :master }
  expect read_mapping(["a > x"], :forward).steps_from(master).is_empty()
}

test "a mapping may name only what the catalog has" {
  expect read_mapping(["x > x"], :forward) fails :unknown_subject(Subject { edition: "old", .. })
  expect read_mapping(["b > b"], :forward) fails :unknown_subject(Subject { edition: "new", .. })
  expect Mapping(
    Editions([edition("old", "a")]),
    mapping("old", "new", []),
    :bachelor,
    :forward,
  ) fails :unknown_edition("new", :bachelor)
}
