// A job posting: its lists of majors, and its rule about which degree must match.
import json { Json }
import ./editions { Editions }
import ./majors { Majors, MajorsSource }
import ./subjects { Level }

pub table DegreeRule | words: Str {
  any_degree         | "any one degree may match"
  highest_degree     | "the highest degree must match"
  every_level        | "a degree must match at every listed level"
}

pub data PostingSource { id: Text, title: Text, rule: DegreeRule, majors: List<MajorsSource> }

pub DegreeRule is Json
pub PostingSource is Json

pub type PostingError = no_majors | repeated_level(Level)

pub PostingError is Shown {
  fn text(self) -> Text {
    match self {
      :no_majors => "it lists no majors"
      :repeated_level(level) => "it has two lists of {level.name} majors"
    }
  }
}

pub type Posting {
  pub readonly id: Text,
  pub readonly title: Text,
  pub readonly rule: DegreeRule,
  pub readonly lists: List<Majors>,
}
  claim not @lists.is_empty()

pub fn Posting.new(editions: Editions, source: PostingSource) -> Posting {
  var lists = List<Majors>()
  for majors in source.majors {
    if lists.any(list => list.level == majors.level) {
      fail PostingError.repeated_level(majors.level)
    }

    lists.push(Majors(editions, majors))
  }

  if lists.is_empty() { fail PostingError.no_majors }
  Posting { id: source.id, title: source.title, rule: source.rule, lists }
}
