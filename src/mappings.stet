// A mapping says what the subjects of one edition became in a later one. It can be read both ways.
import json { Json }
import ./editions { Editions, Levels }
import ./subjects { Level, Subject }

// A mapping, as the office supplies it. `from` is the earlier edition.
pub data MappingSource { from: Text, to: Text, levels: Levels, rows: List<Row> }

// Each subject in `from` went into each subject in `to`. A code may be in several rows.
pub data Row { from: Codes, to: Codes }
pub type Codes = List<Text> where not it.is_empty(), "must name a code"

pub MappingSource is Json

pub type MappingError = unknown_edition(Text, Level) | unknown_subject(Subject)

pub MappingError is Shown {
  fn text(self) -> Text {
    match self {
      :unknown_edition(edition, level) =>
        "a mapping names the {level.name} edition {edition}, which isn't in the catalog"
      :unknown_subject(subject) => "a mapping names {subject}, which isn't in the catalog"
    }
  }
}

// How a subject leads to the next one in a chain. The cases that end in `from` go back in time.
pub table Relation | words: Str {
  unchanged        | "is unchanged in"
  renamed_to       | "was renamed or renumbered to"
  renamed_from     | "was renamed or renumbered from"
  merged_into      | "was merged into"
  merged_from      | "was merged from"
  divided_into     | "was divided into"
  divided_from     | "was divided from"
  regrouped_into   | "was divided and merged into"
  regrouped_from   | "was divided and merged from"
}

pub Relation is Json

pub data Step { relation: Relation, to: Subject }

pub type Direction = forward | backward

// A mapping for one degree level, read in one direction, which leads to the edition `to`.
pub type Mapping { pub readonly to: Text, rows: Map<Subject, List<Step>> }
  // A row never leads to another degree level, or to an edition other than the mapping's.
  claim every subject, steps in @rows {
    every step in steps { step.to.edition == @to and step.to.level == subject.level }
  }

pub fn Mapping.new(
  editions: Editions,
  source: MappingSource,
  level: Level,
  direction: Direction,
) -> Mapping {
  links = find_links(editions, source, level)
  var successors = Map<Text, Int>(), predecessors = Map<Text, Int>()
  for (earlier, later) in links {
    successors.increment(earlier)
    predecessors.increment(later)
  }

  (from, to) = match direction {
    :forward => (source.from, source.to)
    :backward => (source.to, source.from)
  }

  var mapping = Mapping { to, rows: Map() }
  for (earlier, later) in links {
    is_same = earlier == later
      and editions.name(Subject { edition: source.from, level, code: earlier })
        == editions.name(Subject { edition: source.to, level, code: later })
    relation = relation_of(direction, successors[earlier] > 1, predecessors[later] > 1, is_same)
    (start, end) = if direction is :forward { (earlier, later) } else { (later, earlier) }
    mapping.add(Subject { edition: from, level, code: start }, relation, end)
  }

  mapping
}

// Returns the distinct pairs of an earlier code and a later one that the rows join.
fn find_links(editions: Editions, source: MappingSource, level: Level) -> Set<(Text, Text)> {
  check_codes(editions, source.from, level, source.rows.flat_map(row => row.from))
  check_codes(editions, source.to, level, source.rows.flat_map(row => row.to))
  var links = Set<(Text, Text)>()
  for row in source.rows {
    for earlier in row.from {
      for later in row.to { links.add((earlier, later)) }
    }
  }

  links
}

fn check_codes(editions: Editions, edition: Str, level: Level, codes: [Text]) {
  if not editions.has_edition(edition, level) { fail MappingError.unknown_edition(edition, level) }
  for code in codes {
    subject = Subject { edition, level, code }
    if not editions.has(subject) { fail MappingError.unknown_subject(subject) }
  }
}

table relation_of(
  direction: Direction,
  is_divided: Bool,
  is_merged: Bool,
  is_same: Bool,
) -> Relation {
  :forward  | true  | true  | _     => :regrouped_into
  :backward | true  | true  | _     => :regrouped_from
  :forward  | true  | false | _     => :divided_into
  :backward | true  | false | _     => :divided_from
  :forward  | false | true  | _     => :merged_into
  :backward | false | true  | _     => :merged_from
  _         | false | false | true  => :unchanged
  :forward  | false | false | false => :renamed_to
  :backward | false | false | false => :renamed_from
}

fn Mapping.add(edit self, subject: Subject, relation: Relation, code: Str) {
  step = Step { relation, to: Subject { edition: @to, level: subject.level, code } }
  @rows.get_or_insert(subject, []).push(step)
}

// Returns a step to each of the subject's counterparts. A subject that's in no row has none, even
// if the other edition has the same code.
pub fn Mapping.steps_from(self, subject: Subject) -> [Step] {
  claim every step in result { step.to.edition == @to and step.to.level == subject.level }

  @rows.get(subject) else return []
}
