// The majors that a posting lists for one degree level, and where a subject stands with that list.
import json { Json }
import ./editions { Editions }
import ./subjects { Level, Subject }

// The list as the posting gives it. Each code may be a major's or a category's.
pub data MajorsSource {
  level: Level,
  edition: Text,
  accept: List<Text> = [],
  exclude: List<Text> = [],
  any_major: Bool = false,  // in place of `accept`
}

pub MajorsSource is Json

pub type MajorsError =
  | nothing_accepted(Level)
  | codes_with_any_major(Level)
  | unknown_subject(Subject)
  | listed_both_ways(Subject)

pub MajorsError is Shown {
  fn text(self) -> Text {
    match self {
      :nothing_accepted(level) => "it accepts no {level.name} major"
      :codes_with_any_major(level) => "its {level.name} list has both any_major and codes to accept"
      :unknown_subject(subject) => "{subject} isn't in the catalog"
      :listed_both_ways(subject) => "{subject} is both accepted and excluded"
    }
  }
}

pub type Majors {
  pub readonly level: Level,
  pub readonly edition: Text,
  pub readonly accepted: List<Subject>,
  pub readonly excluded: List<Subject>,
  pub readonly any_major: Bool,
}
  claim every subject in @accepted { subject.level == @level and subject.edition == @edition }
  claim every subject in @excluded { subject.level == @level and subject.edition == @edition }
  claim if @any_major { @accepted.is_empty() }

// An unknown code is refused, since a mistyped exclusion would let in those it should keep out.
pub fn Majors.new(editions: Editions, source: MajorsSource) -> Majors {
  claim if succeeds { result.is_loaded_from(source) }
  claim succeeds == source.is_valid(editions)

  accepted = source.accept.map(code => source.subject(code))
  excluded = source.exclude.map(code => source.subject(code))
  if source.any_major {
    if not accepted.is_empty() { fail MajorsError.codes_with_any_major(source.level) }
  } else if accepted.is_empty() {
    fail MajorsError.nothing_accepted(source.level)
  }

  for subject in accepted + excluded {
    if not editions.has(subject) { fail MajorsError.unknown_subject(subject) }
  }

  if excluded.first_where(subject => accepted.has(subject)) is some(subject) {
    fail MajorsError.listed_both_ways(subject)
  }

  Majors {
    level: source.level,
    edition: source.edition,
    accepted,
    excluded,
    any_major: source.any_major,
  }
}

// `any_major` alone doesn't make a list open. If it excludes anything, each degree has to be
// followed to its edition, and shown to be clear of that.
pub fn Majors.is_open_to_all(self) -> Bool { @any_major and @excluded.is_empty() }

fn MajorsSource.subject(self, code: Str) -> Subject {
  Subject { edition: @edition, level: @level, code }
}

// The list has just the office's codes, each in the list's own edition and at its own level.
pub spec fn Majors.is_loaded_from(self, source: MajorsSource) -> Bool {
  @level == source.level
    and @edition == source.edition
    and @any_major == source.any_major
    and @accepted == source.accept.map(code => Subject { edition: @edition, level: @level, code })
    and @excluded == source.exclude.map(code => Subject { edition: @edition, level: @level, code })
}

// It accepts either any major or some codes, has only codes that are in the catalog, and has none
// both ways.
pub spec fn MajorsSource.is_valid(self, editions: Editions) -> Bool {
  @any_major == @accept.is_empty()
    and (every code in @accept { editions.has(@subject(code)) })
    and every code in @exclude { editions.has(@subject(code)) and not @accept.has(code) }
}

// The subjects here are the ones in the posting's list that settle the matter.
pub type Standing =
  | accepted(Subject)
  | excluded(Subject)
  | not_listed
  | not_excluded  // from a list that takes any major
  | contradictory(accepted: Subject, excluded: Subject)  // accepted inside an excluded category
  | partly_accepted(Subject)  // a category, of which the posting accepts only something inside
  | partly_excluded(Subject)  // an accepted category, with something excluded inside

pub Standing is Json

pub fn Majors.standing(self, editions: Editions, subject: Subject) -> Standing {
  claim (result is :accepted(_) | :not_excluded) == @accepts_all_of(editions, subject)
  claim (result is :excluded(_) | :not_listed) == @rejects(editions, subject)
  claim @is_reason(editions, subject, result)

  // A reused number never creates a match.
  claim if result is :accepted(_) | :not_excluded {
    subject.edition == @edition and subject.level == @level
  }

  lineage = editions.lineage(subject)
  accepted_at = lineage.find_where(each => @accepted.has(each))
  if lineage.find_where(each => @excluded.has(each)) is some(excluded_at) {
    if accepted_at is some(at) and at < excluded_at {
      return :contradictory(lineage[at], lineage[excluded_at])
    }

    return :excluded(lineage[excluded_at])
  }

  if accepted_at is not none or @is_under_any_major(subject) {
    if @excluded.first_where(each => editions.is_within(each, subject)) is some(part) {
      return :partly_excluded(part)
    }

    return if accepted_at is some(at) { :accepted(lineage[at]) } else { :not_excluded }
  }

  part = @accepted.first_where(each => editions.is_within(each, subject)) else return :not_listed
  :partly_accepted(part)
}

// `any_major` is like accepting a category that has the whole edition inside it. A subject that's
// under it may still be excluded.
fn Majors.is_under_any_major(self, subject: Subject) -> Bool {
  @any_major and subject.edition == @edition and subject.level == @level
}

// Whether `standing` is the subject's, and the list really has the subjects that it names.
pub spec fn Majors.is_reason(
  self,
  editions: Editions,
  subject: Subject,
  standing: Standing,
) -> Bool {
  opaque
  lineage = editions.lineage_of(subject)
  is_under_accepted = @is_under_any_major(subject) or @accepted.any(listed => lineage.has(listed))
  is_under_excluded = @excluded.any(listed => lineage.has(listed))
  match standing {
    :accepted(listed) =>
      @accepts_all_of(editions, subject) and @accepted.has(listed) and lineage.has(listed)
    :excluded(listed) =>
      @rejects(editions, subject) and @excluded.has(listed) and lineage.has(listed)
    :not_listed => @rejects(editions, subject) and not is_under_excluded
    :not_excluded => @any_major and @accepts_all_of(editions, subject)
    :contradictory(accepted, excluded) => not @rejects(editions, subject)
      and @accepted.has(accepted)
      and lineage.has(accepted)
      and @excluded.has(excluded)
      and lineage.has(excluded)
    :partly_accepted(part) => not is_under_accepted
      and not is_under_excluded
      and @accepted.has(part)
      and editions.lineage_of(part).has(subject)
    :partly_excluded(part) => is_under_accepted
      and not is_under_excluded
      and @excluded.has(part)
      and editions.lineage_of(part).has(subject)
  }
}

// The list accepts the subject, one of its categories or any major, and no exclusion touches it.
pub spec fn Majors.accepts_all_of(self, editions: Editions, subject: Subject) -> Bool {
  opaque
  (@is_under_any_major(subject)
      or @accepted.any(listed => editions.lineage_of(subject).has(listed)))
    and not @excludes_any_of(editions, subject)
}

// An exclusion is above the subject, on it or in it.
pub spec fn Majors.excludes_any_of(self, editions: Editions, subject: Subject) -> Bool {
  any listed in @excluded {
    editions.lineage_of(subject).has(listed) or editions.lineage_of(listed).has(subject)
  }
}

// Either an exclusion covers the subject, and only broader categories are accepted, if any, or else
// nothing that's accepted is above the subject, on it or in it.
pub spec fn Majors.rejects(self, editions: Editions, subject: Subject) -> Bool {
  opaque
  lineage = editions.lineage_of(subject)
  (any at in 0..lineage.size {
    @excluded.has(lineage[at]) and every nearer in 0..at { not @accepted.has(lineage[nearer]) }
  })
    or (not @is_under_any_major(subject) and every listed in @accepted {
      not lineage.has(listed) and not editions.lineage_of(listed).has(subject)
    })
}
