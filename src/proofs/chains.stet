// Lemmas about the links that cross one mapping.
part of chains

// The row is that of `inner`, which is the subject itself or a member whose row applies to it.
pub proof fn a_row_that_applies_is_followed(
  editions: Editions,
  mapping: Mapping,
  subject: Subject,
  inner: Subject,
  end: Subject,
) {
  require mapping.leads(inner, end)
  require inner == subject or editions.lineage_of(inner)[1..].has(subject)
  require inner == subject
    or mapping.direction is :backward
    or mapping.steps_from(subject).is_empty()

  spec links = links_of(editions, mapping, subject)
  claim links.is_empty() or links.any(link => link.to == end)

  has_own_row = not mapping.steps_from(subject).is_empty()
  row: RowUsed = if inner == subject { :own } else { :member(inner, has_own_row) }
  prove every step in mapping.steps_from(inner) {
    links.is_empty() or links.has(Link { from: subject, row, relation: step.relation, to: step.to })
  }
}
