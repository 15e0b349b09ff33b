// Lemmas about the links that cross one mapping.
part of chains

pub proof fn a_members_origin_is_followed(
  editions: Editions,
  mapping: Mapping,
  subject: Subject,
  inner: Subject,
  origin: Subject,
) {
  require mapping.direction is :backward and mapping.leads(inner, origin)
  require inner == subject or editions.lineage_of(inner)[1..].has(subject)

  spec links = links_of(editions, mapping, subject)
  claim links.is_empty() or links.any(link => link.to == origin)

  has_own_row = not mapping.steps_from(subject).is_empty()
  member: Subject? = if inner == subject { none } else { inner }
  prove every step in mapping.steps_from(inner) {
    links.is_empty() or links.has(Link {
      from: subject,
      has_own_row,
      category: none,
      member,
      relation: step.relation,
      to: step.to,
    })
  }
}
