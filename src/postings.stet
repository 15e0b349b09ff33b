// A job posting: its lists of majors, and its rule about which degree must match.
import json { Json }
import ./editions { Editions }
import ./majors { Majors, MajorsSource }
import ./subjects { Level }

pub table DegreeRule | words: Str {
  any_degree         | "any one degree may match"
  highest_degree     | "the highest degree must match"
  every_level        | "a degree must match at every listed level"
}

pub data PostingSource { id: Text, title: Text, rule: DegreeRule, majors: List<MajorsSource> }

pub DegreeRule is Json
pub PostingSource is Json

pub type PostingError = no_majors | repeated_level(Level)

pub PostingError is Shown {
  fn text(self) -> Text {
    match self {
      :no_majors => "it lists no majors"
      :repeated_level(level) => "it has two lists of {level.name} majors"
    }
  }
}

pub type Posting {
  pub readonly id: Text,
  pub readonly title: Text,
  pub readonly rule: DegreeRule,
  pub readonly lists: List<Majors>,
}
  claim not @lists.is_empty()
  claim every at, list in @lists {
    every earlier in 0..at { @lists[earlier].level != list.level }
  }

pub fn Posting.new(editions: Editions, source: PostingSource) -> Posting {
  claim if succeeds { result.is_loaded_from(source) }
  claim succeeds == source.is_valid(editions)

  var lists = List<Majors>()
  for at, majors in source.majors {
    invariant lists.size == at
      and every index, list in lists { list.is_loaded_from(source.majors[index]) }

    if lists.any(list => list.level == majors.level) {
      fail PostingError.repeated_level(majors.level)
    }

    lists.push(Majors(editions, majors))
  }

  if lists.is_empty() { fail PostingError.no_majors }
  Posting { id: source.id, title: source.title, rule: source.rule, lists }
}

// The posting has the office's rule, and each of the office's lists, in order.
pub spec fn Posting.is_loaded_from(self, source: PostingSource) -> Bool {
  @id == source.id
    and @title == source.title
    and @rule == source.rule
    and @lists.size == source.majors.size
    and every at, list in @lists { list.is_loaded_from(source.majors[at]) }
}

// There's at least one list, each is valid, and no two are for the same level.
spec fn PostingSource.is_valid(self, editions: Editions) -> Bool {
  not @majors.is_empty() and every at, list in @majors {
    list.is_valid(editions) and every earlier in 0..at { @majors[earlier].level != list.level }
  }
}
