// A mapping says what the subjects of one edition became in a later one. It can be read both ways.
import json { Json }
import ./editions { Editions, Levels }
import ./subjects { Level, Subject }

// A mapping, as the office supplies it. `from` is the earlier edition.
pub data MappingSource { from: Text, to: Text, levels: Levels, rows: List<Row> }

// Each subject in `from` went into each subject in `to`. A code may be in several rows.
pub data Row { from: Codes, to: Codes }
pub type Codes = List<Text> where not it.is_empty(), "must name a code"

pub MappingSource is Json

pub type MappingError = unknown_edition(Text, Level) | unknown_subject(Subject)

pub MappingError is Shown {
  fn text(self) -> Text {
    match self {
      :unknown_edition(edition, level) =>
        "a mapping names the {level.name} edition {edition}, which isn't in the catalog"
      :unknown_subject(subject) => "a mapping names {subject}, which isn't in the catalog"
    }
  }
}

// How a subject leads to the next one in a chain. The cases that end in `from` go back in time.
pub table Relation | words: Str {
  unchanged        | "is unchanged in"
  renamed_to       | "was renamed or renumbered to"
  renamed_from     | "was renamed or renumbered from"
  merged_into      | "was merged into"
  merged_from      | "was merged from"
  divided_into     | "was divided into"
  divided_from     | "was divided from"
  regrouped_into   | "was divided and merged into"
  regrouped_from   | "was divided and merged from"
}

pub Relation is Json

pub data Step { relation: Relation, to: Subject }

pub type Direction = forward | backward

// A mapping for one degree level, read in one direction, which leads from one edition to another.
pub type Mapping {
  pub readonly from: Text,
  pub readonly to: Text,
  pub readonly direction: Direction,
  rows: Map<Subject, List<Step>>,
}
  // A row never leads to another degree level, or to an edition other than the mapping's.
  claim every subject, steps in @rows {
    every step in steps { step.to.edition == @to and step.to.level == subject.level }
  }

pub fn Mapping.new(
  editions: Editions,
  source: MappingSource,
  level: Level,
  direction: Direction,
) -> Mapping {
  claim if succeeds { result.is_loaded_from(source, level, direction) }
  claim succeeds == source.is_valid(editions, level)

  links = find_links(editions, source, level)
  var successors = Map<Text, Int>(), predecessors = Map<Text, Int>()
  for (earlier, later) in links {
    successors.increment(earlier)
    predecessors.increment(later)
  }

  (from, to) = match direction {
    :forward => (source.from, source.to)
    :backward => (source.to, source.from)
  }

  var mapping = Mapping { from, to, direction, rows: Map() }
  for (earlier, later) in links {
    invariant mapping.from == source.start(direction) and mapping.to == source.end(direction)
    invariant every one: Subject {
      every other: Subject {
        pair = if direction is :forward { (one.code, other.code) } else { (other.code, one.code) }
        mapping.leads(one, other)
          == (source.joins(level, direction, one, other) and not _rest.has(pair))
      }
    }

    is_same = earlier == later
      and editions.name(Subject { edition: source.from, level, code: earlier })
        == editions.name(Subject { edition: source.to, level, code: later })
    relation = relation_of(direction, successors[earlier] > 1, predecessors[later] > 1, is_same)
    (start, end) = if direction is :forward { (earlier, later) } else { (later, earlier) }
    mapping.add(Subject { edition: from, level, code: start }, relation, end)
  }

  mapping
}

// The mapping has exactly the pairs that are in the office's rows.
pub spec fn Mapping.is_loaded_from(
  self,
  source: MappingSource,
  level: Level,
  direction: Direction,
) -> Bool {
  opaque
  @from == source.start(direction)
    and @to == source.end(direction)
    and @direction == direction
    and every from: Subject {
      every to: Subject { @leads(from, to) == source.joins(level, direction, from, to) }
    }
}

pub spec fn goes(route: [Frozen<Mapping>], direction: Direction) -> Bool {
  every mapping in route { mapping.direction == direction }
}

pub spec fn Mapping.leads(self, from: Subject, to: Subject) -> Bool {
  @steps_from(from).any(step => step.to == to)
}

// Whether a row leads from one subject to the other, when it's read at this level and this way.
pub spec fn MappingSource.joins(
  self,
  level: Level,
  direction: Direction,
  from: Subject,
  to: Subject,
) -> Bool {
  (earlier, later) = if direction is :forward { (from, to) } else { (to, from) }
  earlier.edition == @from
    and later.edition == @to
    and earlier.level == level
    and later.level == level
    and @has_pair(earlier.code, later.code)
}

pub spec fn MappingSource.start(self, direction: Direction) -> Text {
  if direction is :forward { @from } else { @to }
}

pub spec fn MappingSource.end(self, direction: Direction) -> Text {
  if direction is :forward { @to } else { @from }
}

spec fn MappingSource.has_pair(self, earlier: Str, later: Str) -> Bool {
  any row in @rows { row.has_pair(earlier, later) }
}

spec fn Row.has_pair(self, earlier: Str, later: Str) -> Bool {
  @from.has(earlier) and @to.has(later)
}

// The catalog has both editions at this level, and every code that the rows name.
pub spec fn MappingSource.is_valid(self, editions: Editions, level: Level) -> Bool {
  editions.has_edition(@from, level) and editions.has_edition(@to, level) and every row in @rows {
    (every code in row.from { editions.has(Subject { edition: @from, level, code }) })
      and every code in row.to { editions.has(Subject { edition: @to, level, code }) }
  }
}

// Returns the distinct pairs of an earlier code and a later one that the rows join.
fn find_links(editions: Editions, source: MappingSource, level: Level) -> Set<(Text, Text)> {
  claim succeeds == source.is_valid(editions, level)
  claim if succeeds {
    every earlier: Text {
      every later: Text {
        result.has((earlier, later)) == source.has_pair(earlier, later)
      }
    }
  }

  check_codes(editions, source.from, level, source.rows.flat_map(row => row.from))
  check_codes(editions, source.to, level, source.rows.flat_map(row => row.to))
  var links = Set<(Text, Text)>()
  for row in source.rows { add_links(edit links, row) }

  links
}

fn add_links(edit links: Set<(Text, Text)>, row: Row) {
  claim every pair: (Text, Text) {
    links.has(pair) == ((old links).has(pair) or row.has_pair(pair.0, pair.1))
  }

  for earlier in row.from {
    spec before = links
    for done, later in row.to {
      invariant every pair: (Text, Text) {
        links.has(pair) == (before.has(pair) or (pair.0 == earlier and row.to[..done].has(pair.1)))
      }

      links.add((earlier, later))
    }
  }
}

fn check_codes(editions: Editions, edition: Str, level: Level, codes: [Text]) {
  if not editions.has_edition(edition, level) { fail MappingError.unknown_edition(edition, level) }
  for code in codes {
    subject = Subject { edition, level, code }
    if not editions.has(subject) { fail MappingError.unknown_subject(subject) }
  }
}

table relation_of(
  direction: Direction,
  is_divided: Bool,
  is_merged: Bool,
  is_same: Bool,
) -> Relation {
  :forward  | true  | true  | _     => :regrouped_into
  :backward | true  | true  | _     => :regrouped_from
  :forward  | true  | false | _     => :divided_into
  :backward | true  | false | _     => :divided_from
  :forward  | false | true  | _     => :merged_into
  :backward | false | true  | _     => :merged_from
  _         | false | false | true  => :unchanged
  :forward  | false | false | false => :renamed_to
  :backward | false | false | false => :renamed_from
}

fn Mapping.add(edit self, subject: Subject, relation: Relation, code: Str) {
  claim @to == old @to
  claim every from: Subject {
    every to: Subject {
      @leads(from, to)
        == ((old self).leads(from, to)
          or (from == subject and to == Subject { edition: @to, level: subject.level, code }))
    }
  }

  step = Step { relation, to: Subject { edition: @to, level: subject.level, code } }
  @rows.get_or_insert(subject, []).push(step)
}

// Returns a step to each of the subject's counterparts. A subject that's in no row has none, even
// if the other edition has the same code.
pub fn Mapping.steps_from(self, subject: Subject) -> [Step] {
  claim every step in result { step.to.edition == @to and step.to.level == subject.level }

  @rows.get(subject) else return []
}
