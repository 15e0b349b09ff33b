import ./samples { bachelor, codes, edition }

fn sample_editions() -> Editions {
  var source = edition("new", "T T.K T.K.a T.K.b T.L T.L.c")
  source.levels.push(:master)
  Editions([source, edition("old", "T T.a z")])
}

fn majors(accept: Str, exclude: Str, any_major: Bool = false) -> Majors {
  Majors(sample_editions(), MajorsSource {
    level: :bachelor,
    edition: "new",
    accept: codes(accept),
    exclude: codes(exclude),
    any_major,
  })
}

fn subject(code: Str) -> Subject { bachelor("new/{code}") }

fn standing_of(code: Str, accept: Str, exclude: Str = "") -> Standing {
  majors(accept, exclude).standing(sample_editions(), subject(code))
}

test "a major is accepted by name, or through any of its categories" {
  expect standing_of("a", accept: "T a") == :accepted(subject("a"))
  expect standing_of("a", accept: "T") == :accepted(subject("T"))
  expect standing_of("a", accept: "b L") == :not_listed
}

test "an exclusion beats a broader category" {
  expect standing_of("a", accept: "K", exclude: "a") == :excluded(subject("a"))
  expect standing_of("a", accept: "T", exclude: "K") == :excluded(subject("K"))
  expect standing_of("b", accept: "K", exclude: "a") == :accepted(subject("K"))
}

test "a major that's accepted inside an excluded category is left to the employer" {
  expect standing_of("a", accept: "a", exclude: "K") == :contradictory(subject("a"), subject("K"))
  expect standing_of("a", accept: "K", exclude: "T a") == :excluded(subject("a"))
}

test "a category is in doubt if the list covers only part of it" {
  expect standing_of("T", accept: "a") == :partly_accepted(subject("a"))
  expect standing_of("K", accept: "T", exclude: "a") == :partly_excluded(subject("a"))
  expect standing_of("L", accept: "T", exclude: "a") == :accepted(subject("T"))
}

test "the same code in another edition or at another level isn't listed" {
  list = majors("T a", "")
  for other in [bachelor("old/a"), bachelor("old/T"), Subject { ..subject("a"), level: :master }] {
    expect list.standing(sample_editions(), other) == :not_listed
  }
}

test "a list that's empty, mistyped or at odds with itself is refused" {
  expect majors("", "a") fails MajorsError.nothing_accepted(:bachelor)
  expect majors("z", "") fails MajorsError.unknown_subject(Subject { code: "z", .. })
  expect majors("T", "z") fails MajorsError.unknown_subject(Subject { code: "z", .. })
  expect majors("a b", "b") fails MajorsError.listed_both_ways(Subject { code: "b", .. })
}

test "a list that takes any major has no code to accept, and no mistyped exclusion" {
  expect majors("", "", any_major: true).any_major
  expect majors("a", "", any_major: true) fails MajorsError.codes_with_any_major(:bachelor)
  expect majors("", "z", any_major: true) fails MajorsError.unknown_subject(Subject {
    code: "z",
    ..,
  })
}

test "an exclusion beats any_major" {
  list = majors("", "K", any_major: true)
  expect list.standing(sample_editions(), subject("c")) == :not_excluded
  expect list.standing(sample_editions(), subject(each("K", "a"))) == :excluded(subject("K"))
  expect list.standing(sample_editions(), subject("T")) == :partly_excluded(subject("K"))
}
