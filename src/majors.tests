import ./samples { accepting, any_major_but, bachelor, edition, open_list }

fn sample_editions() -> Editions {
  var source = edition("new", "T T.K T.K.a T.K.b T.L T.L.c")
  source.levels.push(:master)
  Editions([source, edition("old", "T T.a z")])
}

fn load(list: MajorsSource) -> Majors { Majors(sample_editions(), list) }

fn subject(code: Str) -> Subject { bachelor("new/{code}") }

fn standing_of(code: Str, accept: Str, exclude: Str = "") -> Standing {
  load(accepting("new", accept, exclude)).standing(sample_editions(), subject(code))
}

test "a major is accepted by name, or through any of its categories" {
  expect standing_of("a", accept: "T a") == :accepted(subject("a"))
  expect standing_of("a", accept: "T") == :accepted(subject("T"))
  expect standing_of("a", accept: "b L") == :not_listed
}

test "an exclusion beats a broader category" {
  expect standing_of("a", accept: "K", exclude: "a") == :excluded(subject("a"))
  expect standing_of("a", accept: "T", exclude: "K") == :excluded(subject("K"))
  expect standing_of("b", accept: "K", exclude: "a") == :accepted(subject("K"))
}

test "a major that's accepted inside an excluded category is left to the employer" {
  expect standing_of("a", accept: "a", exclude: "K") == :contradictory(subject("a"), subject("K"))
  expect standing_of("a", accept: "K", exclude: "T a") == :excluded(subject("a"))
}

test "a category is in doubt if the list covers only part of it" {
  expect standing_of("T", accept: "a") == :partly_accepted(subject("a"))
  expect standing_of("K", accept: "T", exclude: "a") == :partly_excluded(subject("a"))
  expect standing_of("L", accept: "T", exclude: "a") == :accepted(subject("T"))
}

test "the same code in another edition or at another level isn't listed" {
  list = load(accepting("new", "T a"))
  for other in [bachelor("old/a"), bachelor("old/T"), Subject { ..subject("a"), level: :master }] {
    expect list.standing(sample_editions(), other) == :not_listed
  }
}

test "a list that's empty, mistyped or at odds with itself is refused" {
  expect load(accepting("new", "", "a")) fails MajorsError.nothing_accepted(:bachelor)
  expect load(accepting("new", "z")) fails MajorsError.unknown_subject(Subject { code: "z", .. })
  expect load(accepting("new", "T", "z")) fails MajorsError.unknown_subject(Subject {
    code: "z",
    ..,
  })

  expect load(accepting("new", "a b", "b")) fails MajorsError.listed_both_ways(Subject {
    code: "b",
    ..,
  })
}

test "a list that takes any major has no code to accept, and no mistyped exclusion" {
  expect load(open_list("new")).any_major
  both = MajorsSource { ..accepting("new", "a"), any_major: true }
  expect load(both) fails MajorsError.codes_with_any_major(:bachelor)
  expect load(any_major_but("new", "z")) fails MajorsError.unknown_subject(Subject {
    code: "z",
    ..,
  })
}

test "an exclusion beats any_major" {
  list = load(any_major_but("new", "K"))
  expect list.standing(sample_editions(), subject("c")) == :not_excluded
  expect list.standing(sample_editions(), subject(each("K", "a"))) == :excluded(subject("K"))
  expect list.standing(sample_editions(), subject("T")) == :partly_excluded(subject("K"))
}
