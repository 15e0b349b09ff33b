// Lemmas about the links that cross one mapping.
part of chains

// The row is that of `inner`, which is the subject itself or a member whose row applies to it.
pub proof fn a_row_that_applies_is_followed(
  editions: Editions,
  mapping: Mapping,
  subject: Subject,
  inner: Subject,
  end: Subject,
) {
  require mapping.leads(inner, end)
  require inner == subject or editions.lineage_of(inner)[1..].has(subject)
  require inner == subject
    or mapping.direction is :backward
    or mapping.steps_from(subject).is_empty()

  spec links = links_of(editions, mapping, subject)
  claim links.is_empty() or links.any(link => link.to == end)

  has_own_row = not mapping.steps_from(subject).is_empty()
  row: RowUsed = if inner == subject { :own } else { :member(inner, has_own_row) }
  prove every step in mapping.steps_from(inner) {
    links.is_empty() or links.has(Link { from: subject, row, relation: step.relation, to: step.to })
  }
}

// Each subject on the way has a row of its own, and `ends` has just those that arrive.
spec fn own_rows_lead_to(
  editions: Editions,
  route: [Frozen<Mapping>],
  start: Subject,
  ends: Set<Subject>,
) -> Bool {
  has_own_rows(editions, route, start)
    and every end: Subject { ends.has(end) == leads_to(editions, route, start, end) }
}

proof fn an_own_row_is_followed_alone(
  editions: Editions,
  route: [Frozen<Mapping>],
  start: Subject,
  subjects: Set<Subject>,
  next: Set<Subject>,
) {
  require not route.is_empty() and goes(route, :forward)

  spec last = route[route.size - 1]

  require own_rows_lead_to(editions, route[..route.size - 1], start, subjects)
  require every subject in subjects { not last.steps_from(subject).is_empty() }
  require every end: Subject {
    next.has(end) == any subject in subjects { last.leads(subject, end) }
  }

  claim own_rows_lead_to(editions, route, start, next)

  prove last.direction is :forward
  prove every subject in subjects {
    every end: Subject {
      links_of(editions, last, subject).any(link => link.to == end) == last.leads(subject, end)
    }
  }
}
