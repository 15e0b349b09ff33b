// Why a subject's categories and members are the ones that the office nested it with.
part of editions

pub proof fn lineage_is_the_offices(
  editions: Editions,
  sources: [EditionSource],
  subject: Subject,
) {
  require editions.is_loaded_from(sources)

  claim every code: Text {
    editions.lineage_of(subject).has(Subject { ..subject, code })
      == (code == subject.code or is_nested_in(sources, subject, code))
  }
}

pub proof fn a_placed_subject_is_loaded(
  editions: Editions,
  sources: [EditionSource],
  subject: Subject,
  categories: List<Text>,
) {
  require editions.is_loaded_from(sources) and is_placed(sources, subject, categories)

  claim editions.has(subject) and editions.has_edition(subject.edition, subject.level)
  claim every code in categories {
    editions.lineage_of(subject).has(Subject { ..subject, code })
  }
}

pub proof fn members_are_the_offices(
  editions: Editions,
  sources: [EditionSource],
  member: Subject,
) {
  require editions.is_loaded_from(sources)

  claim every category: Subject {
    editions.lineage_of(member)[1..].has(category)
      == (category.edition == member.edition
        and category.level == member.level
        and is_nested_in(sources, member, category.code))
  }
}
