// The editions of the catalog: which subjects each one has, and the categories that they're in.
part proofs/editions

import json { Json }
import ./subjects { Level, Subject }

// One edition, as the office supplies it. Master's degrees and doctorates often share one.
pub data EditionSource { edition: Text, levels: Levels, subjects: List<SubjectSource> }
pub type Levels = List<Level> where not it.is_empty(), "must name a degree level"

// A category is a subject that has others inside it.
pub data SubjectSource { code: Text, name: Text, subjects: List<SubjectSource> = [] }

pub EditionSource is Json

pub type EditionError = repeated_edition(Text, Level) | repeated_subject(Subject)

pub EditionError is Shown {
  fn text(self) -> Text {
    match self {
      :repeated_edition(edition, level) => "the {level.name} edition {edition} is given twice"
      :repeated_subject(subject) => "{subject} is given twice"
    }
  }
}

// `categories` has the codes of the categories that the subject is in, nearest first.
type Entry { name: Text, categories: List<Text> }

// For each category, the subjects that are inside it at any depth.
type Members = Map<Subject, List<Subject>>

pub type Editions { known: Set<(Text, Level)>, entries: Map<Subject, Entry>, members: Members }
  // A category's members are just the subjects that have it among their categories.
  claim every category: Subject {
    every subject: Subject {
      has_member(@members, category, subject)
        == (@entries.get(subject) is some(entry) and is_among(category, subject, entry.categories))
    }
  }

pub fn Editions.new(sources: [EditionSource]) -> Editions {
  claim if succeeds { result.is_loaded_from(sources) }

  var editions = Editions { known: Set(), entries: Map(), members: Map() }
  for at, source in sources {
    invariant editions.is_loaded_from(sources[..at])

    for done, level in source.levels {
      invariant every edition: Text {
        every other: Level {
          editions.has_edition(edition, other)
            == (sources[..at].any(each => each.is_for(edition, other))
              or (edition == source.edition and source.levels[..done].has(other)))
        }
      }

      invariant every subject: Subject {
        every categories: List<Text> {
          editions.places(subject, categories)
            == (is_placed(sources[..at], subject, categories)
              or (subject.edition == source.edition
                and source.levels[..done].has(subject.level)
                and is_nested(source.subjects, [], subject.code, categories)))
        }
      }

      if not editions.known.add((source.edition, level)) {
        fail EditionError.repeated_edition(source.edition, level)
      }

      editions.add_subjects(source.edition, level, source.subjects, [])
    }
  }

  editions
}

fn Editions.add_subjects(
  edit self,
  edition: Str,
  level: Level,
  sources: [SubjectSource],
  categories: List<Text>,
) {
  // It adds these subjects and all that's inside them, and changes nothing else.
  claim identical(@known, old @known)
  claim if succeeds {
    every other: Subject {
      every found: List<Text> {
        @places(other, found)
          == ((old self).places(other, found)
            or (other.edition == edition
              and other.level == level
              and is_nested(sources, categories, other.code, found)))
      }
    }
  }

  for source in sources {
    subject = Subject { edition, level, code: source.code }
    if @entries.has(subject) { fail EditionError.repeated_subject(subject) }
    @entries[subject] = Entry { name: source.name, categories: copy categories }
    add_member(edit @members, subject, categories)
    @add_subjects(edition, level, source.subjects, [source.code] + copy categories)
  }
}

fn add_member(edit members: Members, subject: Subject, categories: [Text]) {
  claim every category: Subject {
    every other: Subject {
      has_member(members, category, other)
        == (has_member(old members, category, other)
          or (other == subject and is_among(category, subject, categories)))
    }
  }

  for code in categories {
    members.get_or_insert(Subject { ..subject, code }, []).push(subject)
  }
}

spec fn has_member(members: Members, category: Subject, subject: Subject) -> Bool {
  members.get(category) is some(inside) and inside.has(subject)
}

// Whether `category` has one of these codes, in the subject's own edition and at its level.
spec fn is_among(category: Subject, subject: Subject, codes: [Text]) -> Bool {
  category.edition == subject.edition
    and category.level == subject.level
    and codes.has(category.code)
}

// It has just the office's editions and subjects, and each subject is in just the categories that
// the office nested it in.
pub spec fn Editions.is_loaded_from(self, sources: [EditionSource]) -> Bool {
  opaque
  (every edition: Text {
    every level: Level {
      @has_edition(edition, level) == sources.any(source => source.is_for(edition, level))
    }
  })
    and every subject: Subject {
      every categories: List<Text> {
        @places(subject, categories) == is_placed(sources, subject, categories)
      }
    }
}

spec fn Editions.places(self, subject: Subject, categories: [Text]) -> Bool {
  @has(subject) and @category_codes(subject) == categories
}

pub spec fn EditionSource.is_for(self, edition: Str, level: Level) -> Bool {
  @edition == edition and @levels.has(level)
}

// Whether the office has `subject` inside exactly these categories, nearest first.
pub spec fn is_placed(sources: [EditionSource], subject: Subject, categories: [Text]) -> Bool {
  any source in sources {
    source.is_for(subject.edition, subject.level)
      and is_nested(source.subjects, [], subject.code, categories)
  }
}

// Whether the office nested the subject in the category with this code, at any depth.
pub spec fn is_nested_in(sources: [EditionSource], subject: Subject, code: Text) -> Bool {
  any categories: List<Text> {
    is_placed(sources, subject, categories) and categories.has(code)
  }
}

spec fn is_nested(sources: [SubjectSource], above: [Text], code: Str, categories: [Text]) -> Bool {
  any source in sources { source.holds(above, code, categories) }
}

// Whether this subject, which is in the categories `above`, is `code` or has it inside.
spec fn SubjectSource.holds(self, above: [Text], code: Str, categories: [Text]) -> Bool {
  (@code == code and categories == above)
    or any inner in @subjects { inner.holds([@code] + above, code, categories) }
}

pub fn Editions.has_edition(self, edition: Str, level: Level) -> Bool {
  @known.has((edition, level))
}

pub fn Editions.has(self, subject: Subject) -> Bool { @entries.has(subject) }

pub fn Editions.name(self, subject: Subject) -> Str? { (try @entries.get(subject)).name }

// The subject, and then the categories that it's in, from the nearest to the broadest.
pub spec fn Editions.lineage_of(self, subject: Subject) -> [Subject] {
  claim result.size > 0 and result[0] == subject

  // Going up through categories never leaves the edition or the degree level.
  claim every broader in result {
    broader.edition == subject.edition and broader.level == subject.level
  }

  [subject] + @category_codes(subject).map(code => Subject { ..subject, code })
}

pub fn Editions.lineage(self, subject: Subject) -> List<Subject> {
  claim result == @lineage_of(subject)

  [subject] + @category_codes(subject).map(code => Subject { ..subject, code })
}

// The subjects that are inside a category, at any depth.
pub fn Editions.members_of(self, category: Subject) -> [Subject] {
  from self
  claim every subject: Subject {
    result.has(subject) == @lineage_of(subject)[1..].has(category)
  }

  @members.get(category) else return []
}

// Whether `subject` is `other`, or is inside it at any depth.
pub fn Editions.is_within(self, subject: Subject, other: Subject) -> Bool {
  claim result == @lineage_of(subject).has(other)

  if subject.edition != other.edition or subject.level != other.level { return false }
  if subject.code == other.code { return true }
  at = @category_codes(subject).find(other.code) else return false
  prove @lineage_of(subject)[at + 1] == other
  true
}

fn Editions.category_codes(self, subject: Subject) -> [Text] {
  entry = @entries.get(subject) else return []
  entry.categories
}
