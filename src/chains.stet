// Follows a subject along a route of mappings, down every branch.
part proofs/chains

import json { Json }
import ./editions { Editions }
import ./mappings { Mapping, Relation, Step, goes }
import ./subjects { Subject }

// One use of a mapping.
pub data Link { from: Subject, row: RowUsed, relation: Relation, to: Subject }

// Whose row takes a subject across a mapping.
pub type RowUsed =
  | own
  | category(Subject)                   // one that it's in, since it has no row of its own
  | member(Subject, has_own_row: Bool)  // one that's in it, whether or not it has a row too

pub fn RowUsed.holder(self, subject: Subject) -> read Subject {
  match self {
    :own => subject
    :category(holder) | :member(holder, _) => holder
  }
}

// In JSON, a link names the category or the member whose row it uses, if any. It doesn't say
// whether a member's category has a row too.
pub data JsonLink {
  from: Subject,
  category: Subject?,
  member: Subject?,
  relation: Relation,
  to: Subject,
}

pub JsonLink is Json

pub Link is StandIn {
  fn stand_in(self) -> JsonLink {
    category: Subject? = if @row is :category(holder) { holder } else { none }
    member: Subject? = if @row is :member(holder, _) { holder } else { none }
    JsonLink { from: @from, category, member, relation: @relation, to: @to }
  }

  fn from_stand_in(take link: JsonLink) -> Link? {
    row: RowUsed = match (link.category, link.member) {
      (none, none) => :own
      (some(category), none) => :category(category)
      (none, some(member)) => :member(member, has_own_row: false)
      (some(_), some(_)) => return none
    }

    Link { from: link.from, row, relation: link.relation, to: link.to }
  }
}

// A branch that ends at `subject`, since the mapping to `edition` has no row for it.
pub data DeadEnd { chain: List<Link>, subject: Subject, edition: Text }

// `reached` has each subject at the end of the route, with one chain that leads to it. Keeping only
// one stops the work from multiplying when branches divide and merge again.
pub data Trace { reached: Map<Subject, List<Link>>, dead_ends: List<DeadEnd> }

pub fn follow(editions: Editions, route: [Frozen<Mapping>], start: Subject) -> Trace {
  // No branch is overlooked, and none is made up.
  claim every end: Subject {
    result.reached.has(end) == leads_to(editions, route, start, end)
  }

  claim result.dead_ends.is_empty() == not gets_lost(editions, route, start)
  claim not result.reached.is_empty() or not result.dead_ends.is_empty()

  // Each chain that's returned is real.
  claim every end, chain in result.reached {
    chain.size == route.size and is_chain(editions, route, start, chain, end)
  }

  claim every dead_end in result.dead_ends {
    is_dead_end(editions, route, start, dead_end.chain, dead_end.subject, dead_end.edition)
  }

  // Each branch that's lost has its dead end.
  claim every at, mapping in route {
    every subject: Subject {
      if is_lost_at(editions, route, start, at, subject) {
        any dead_end in result.dead_ends {
          dead_end.subject == subject and dead_end.edition == mapping.to
        }
      }
    }
  }

  var trace = Trace { reached: Map(), dead_ends: [] }
  trace.reached[start] = []
  for at, mapping in route {
    invariant every end: Subject {
      trace.reached.has(end) == leads_to(editions, route[..at], start, end)
    }

    invariant trace.dead_ends.is_empty() == not gets_lost(editions, route[..at], start)
    invariant every end, chain in trace.reached {
      chain.size == at and is_chain(editions, route, start, chain, end)
    }

    invariant every dead_end in trace.dead_ends {
      is_dead_end(editions, route, start, dead_end.chain, dead_end.subject, dead_end.edition)
    }

    invariant every before in 0..at {
      every subject: Subject {
        if is_lost_at(editions, route, start, before, subject) {
          any dead_end in trace.dead_ends {
            dead_end.subject == subject and dead_end.edition == route[before].to
          }
        }
      }
    }

    next = cross(editions, mapping, trace.reached)
    trace.dead_ends.append(next.dead_ends)
    trace.reached = next.reached
  }

  trace
}

// Whether `start` has a row of its own, and so does each subject that such rows lead to on the way.
// A trace can't tell, since it drops all but one of the chains that merge.
pub fn follows_own_rows(route: [Frozen<Mapping>], start: Subject) -> Bool {
  // Going forward, those are all of its branches. Going backward, a category's members add more.
  claim every editions: Editions {
    if goes(route, :forward) { result == has_own_rows(editions, route, start) }
  }

  var subjects = Set.of([start])
  for at, mapping in route {
    // Going forward, `subjects` has the end of each branch so far.
    invariant every editions: Editions {
      if goes(route, :forward) { own_rows_lead_to(editions, route[..at], start, subjects) }
    }

    next = cross_by_own_rows(mapping, subjects) else return false
    prove every editions: Editions {
      if goes(route, :forward) { own_rows_lead_to(editions, route[..at + 1], start, next) }
    } by {
      an_own_row_is_followed_alone(editions, route[..at + 1], start, subjects, next)
    }

    subjects = next
  }

  true
}

// Returns none if one of the subjects has no row.
fn cross_by_own_rows(mapping: Mapping, subjects: Set<Subject>) -> Set<Subject>? {
  claim (result is none) == any subject in subjects { mapping.steps_from(subject).is_empty() }
  claim if result is some(ends) {
    every end: Subject {
      ends.has(end) == any subject in subjects { mapping.leads(subject, end) }
    }
  }

  var next = Set<Subject>()
  for subject in subjects {
    invariant every end: Subject {
      next.has(end) == any done in subjects { not _rest.has(done) and mapping.leads(done, end) }
    }

    steps = mapping.steps_from(subject)
    if steps.is_empty() { return none }
    spec before = next
    for at, step in steps {
      invariant every end: Subject {
        next.has(end) == (before.has(end) or steps[..at].any(done => done.to == end))
      }

      next.add(step.to)
    }
  }

  next
}

// Extends each chain by one mapping.
fn cross(editions: Editions, mapping: Mapping, chains: Map<Subject, List<Link>>) -> Trace {
  claim every subject, _ in chains {
    every link in links_of(editions, mapping, subject) { result.reached.has(link.to) }
  }

  claim every end, chain in result.reached { is_extended(editions, mapping, chains, chain, end) }
  claim result.dead_ends.is_empty()
    == every subject, _ in chains { not links_of(editions, mapping, subject).is_empty() }
  claim chains.is_empty() or not result.reached.is_empty() or not result.dead_ends.is_empty()
  claim every dead_end in result.dead_ends {
    chains.get(dead_end.subject) == dead_end.chain
      and dead_end.edition == mapping.to
      and links_of(editions, mapping, dead_end.subject).is_empty()
  }

  claim every subject, _ in chains {
    if links_of(editions, mapping, subject).is_empty() {
      any dead_end in result.dead_ends { dead_end.subject == subject }
    }
  }

  var reached = Map<Subject, List<Link>>(), dead_ends = List<DeadEnd>()
  for subject, chain in chains {
    links = new_links(editions, mapping, subject, reached) else {
      dead_ends.push(DeadEnd { chain, subject, edition: mapping.to })
      continue
    }

    spec before = reached
    for at, link in links {
      invariant every end, _ in before { reached.has(end) }
      invariant every done in links[..at] { reached.has(done.to) }

      if not reached.has(link.to) { reached[link.to] = chain + [link] }
    }
  }

  Trace { reached, dead_ends }
}

// Whether `chain` is one of `chains` with one more link, which leads to `end`.
spec fn is_extended(
  editions: Editions,
  mapping: Mapping,
  chains: Map<Subject, List<Link>>,
  chain: [Link],
  end: Subject,
) -> Bool {
  last = chain.last() else return false
  last.to == end
    and links_of(editions, mapping, last.from).has(last)
    and chains.get(last.from) is some(before)
    and before == chain[..chain.size - 1]
}

// Applies the subject's own row, or else that of the nearest of its categories that has one. That
// category's row doesn't speak for what left it, so the rows of the subject's members apply too.
// Going backward they always do, since a row that leads to a category is only one of its origins.
//
// Returns none if the subject is lost. Hundreds of majors can share one long row, so no link is
// built to a subject that's already in `reached`.
pub fn new_links(
  editions: Editions,
  mapping: Mapping,
  subject: Subject,
  reached: Map<Subject, List<Link>>,
) -> List<Link>? {
  spec all_links = links_of(editions, mapping, subject)
  claim (result is none) == all_links.is_empty()
  claim if result is some(found) { found == unreached(all_links, reached) }

  has_own_row = not mapping.steps_from(subject).is_empty()
  row: RowUsed = if has_own_row {
    :own
  } else {
    :category(
      try editions.lineage(subject).first_where(each => not mapping.steps_from(each).is_empty())
    )
  }

  var links = new_links_by_row(mapping, subject, row, reached)
  if has_own_row and mapping.direction is :forward { return links }
  members = editions.members_of(subject)
  for at, member in members {
    invariant links == unreached(
      links_by_row(mapping, subject, row) + member_links_of(mapping, subject, members[..at]),
      reached,
    )

    links.append(new_links_by_row(mapping, subject, :member(member, has_own_row), reached))
  }

  links
}

fn new_links_by_row(
  mapping: Mapping,
  from: Subject,
  row: RowUsed,
  reached: Map<Subject, List<Link>>,
) -> List<Link> {
  claim result == unreached(links_by_row(mapping, from, row), reached)

  var links = List<Link>()
  for at, Step { relation, to } in mapping.steps_from(row.holder(from)) {
    invariant links == unreached(links_by_row(mapping, from, row)[..at], reached)

    if not reached.has(to) { links.push(Link { from, row, relation, to }) }
  }

  links
}

spec fn unreached(links: [Link], reached: Map<Subject, List<Link>>) -> [Link] {
  links.filter(link => not reached.has(link.to))
}

// The same rule, for claims. A proof can't suppose that the code above returns.
pub spec fn links_of(editions: Editions, mapping: Mapping, subject: Subject) -> [Link] {
  opaque

  claim every link in result {
    link.from == subject and link.to.edition == mapping.to and link.to.level == subject.level
  }

  // The links are those rows' steps, with none left out.
  spec above = editions.lineage_of(subject)
  claim result.is_empty() == every each in above { mapping.steps_from(each).is_empty() }
  claim every at, each in above {
    steps = mapping.steps_from(each)
    if not steps.is_empty() and above[..at].all(nearer => mapping.steps_from(nearer).is_empty()) {
      row: RowUsed = if each == subject { :own } else { :category(each) }
      every link: Link {
        result.has(link)
          == if link.row is not :member(_, _) {
            link.from == subject and link.row == row and steps.has(link.step())
          } else {
            (each != subject or mapping.direction is :backward)
              and is_member_link(mapping, subject, editions.members_of(subject), link)
          }
      }
    }
  }

  lineage = editions.lineage_of(subject)
  holder = lineage.first_where(each => not mapping.steps_from(each).is_empty()) else return []
  links = links_by_row(mapping, subject, if holder == subject { :own } else { :category(holder) })
  if holder == subject and mapping.direction is :forward { return links }
  links + member_links_of(mapping, subject, editions.members_of(subject))
}

spec fn links_by_row(mapping: Mapping, from: Subject, row: RowUsed) -> [Link] {
  holder = if row is :category(other) | :member(other, _) { other } else { from }
  mapping.steps_from(holder).map(step => Link { from, row, relation: step.relation, to: step.to })
}

spec fn member_links_of(mapping: Mapping, subject: Subject, members: [Subject]) -> [Link] {
  claim every link: Link {
    result.has(link) == is_member_link(mapping, subject, members, link)
  }

  has_own_row = not mapping.steps_from(subject).is_empty()
  members.flat_map(member => links_by_row(mapping, subject, :member(member, has_own_row)))
}

// Whether the link is a step in the row of one of the subject's members.
spec fn is_member_link(mapping: Mapping, subject: Subject, members: [Subject], link: Link) -> Bool {
  :member(member, has_own_row) = link.row else return false
  link.from == subject
    and has_own_row == not mapping.steps_from(subject).is_empty()
    and members.has(member)
    and mapping.steps_from(member).has(link.step())
}

spec fn Link.step(self) -> Step { Step { relation: @relation, to: @to } }

// Whether some branch of `start` arrives at `end`, after all of the route's mappings.
pub spec fn leads_to(
  editions: Editions,
  route: [Frozen<Mapping>],
  start: Subject,
  end: Subject,
) -> Bool {
  claim if result { end.level == start.level }

  last = route.last() else return end == start
  any middle: Subject {
    leads_to(editions, route[..route.size - 1], start, middle)
      and links_of(editions, last, middle).any(link => link.to == end)
  }
}

// Whether some branch of `start` meets a mapping that has no row for it.
pub spec fn gets_lost(editions: Editions, route: [Frozen<Mapping>], start: Subject) -> Bool {
  last = route.last() else return false
  before = route[..route.size - 1]
  gets_lost(editions, before, start) or any middle: Subject {
    leads_to(editions, before, start, middle) and links_of(editions, last, middle).is_empty()
  }
}

// Whether each mapping has a row for each subject that a branch of `start` brings to it.
pub spec fn has_own_rows(editions: Editions, route: [Frozen<Mapping>], start: Subject) -> Bool {
  every at, mapping in route {
    every subject: Subject {
      if leads_to(editions, route[..at], start, subject) {
        not mapping.steps_from(subject).is_empty()
      }
    }
  }
}

// Whether the links run from `start` to `end` without a gap, each by the route's next mapping.
pub spec fn is_chain(
  editions: Editions,
  route: [Frozen<Mapping>],
  start: Subject,
  chain: [Link],
  end: Subject,
) -> Bool {
  claim if result {
    chain.size <= route.size
      and every at, link in chain { links_of(editions, route[at], link.from).has(link) }
  }

  last = chain.last() else return end == start
  chain.size <= route.size
    and last.to == end
    and links_of(editions, route[chain.size - 1], last.from).has(last)
    and is_chain(editions, route, start, chain[..chain.size - 1], last.from)
}

// Whether a branch of `start` gets as far as `subject`, which `route[at]` has no row for.
pub spec fn is_lost_at(
  editions: Editions,
  route: [Frozen<Mapping>],
  start: Subject,
  at: Int,
  subject: Subject,
) -> Bool {
  0 <= at < route.size
    and leads_to(editions, route[..at], start, subject)
    and links_of(editions, route[at], subject).is_empty()
}

// Whether the chain stops at `end` because the next mapping, to `edition`, has no row for it.
pub spec fn is_dead_end(
  editions: Editions,
  route: [Frozen<Mapping>],
  start: Subject,
  chain: [Link],
  end: Subject,
  edition: Text,
) -> Bool {
  next = route.get(chain.size) else return false
  is_chain(editions, route, start, chain, end)
    and next.to == edition
    and links_of(editions, next, end).is_empty()
}
