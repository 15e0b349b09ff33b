// Assesses one degree against the majors that a posting lists for its level.
part proofs/degrees

import json { Json }
import ./catalog { Catalog }
import ./chains {
  DeadEnd, Link, Trace, follow, follows_own_rows, gets_lost, has_own_rows, is_chain, is_dead_end,
  is_lost_at, leads_to, links_of,
}
import ./editions { Editions }
import ./majors { Majors, Standing }
import ./mappings { Direction, Mapping }
import ./network { Route, Way, connects, follow_every_route }
import ./paths { Journey }
import ./rulings { Answer, Ruling }
import ./subjects { Subject }
import ./verdicts { Verdict, unanimous }

pub data Assessment {
  degree: Subject,
  verdict: Verdict,
  branches: List<Branch>,
  ruling: ShownRuling? = none,
}

// The employer's ruling on a degree. It isn't applied if the catalog settles the degree without it.
pub data ShownRuling { answer: Answer, applied: Bool, student: Text?, note: Text? }

// One thing that the degree's major became. `chain` leads from the major to `end`.
pub data Branch { chain: List<Link>, end: Subject, finding: Finding }

pub type Finding =
  | arrived(Standing)        // it's in the posting's edition
  | no_row(edition: Text)    // the mapping to this edition leaves it out
  | no_route(edition: Text)  // no mappings lead to this edition, which is the posting's
  | not_in_catalog
  | any_major  // the list takes any major, and excludes none

pub Assessment is Json

pub fn Finding.verdict(self) -> Verdict {
  match self {
    :arrived(:accepted(_) | :not_excluded) | :any_major => :eligible
    :arrived(:excluded(_) | :not_listed) => :ineligible
    :arrived(:contradictory(_, _) | :partly_accepted(_) | :partly_excluded(_)) => :needs_ruling
    :no_row(_) | :no_route(_) | :not_in_catalog => :needs_ruling
  }
}

pub fn assess(catalog: Catalog, majors: Majors, degree: Subject) -> Assessment {
  claim result.degree == degree and result.ruling is none
  claim (result.verdict == :eligible) == is_accepted(catalog, majors, degree)
  claim (result.verdict == :ineligible) == is_rejected(catalog, majors, degree)
  claim has_real_chains(catalog, majors, degree, result.branches)
  claim has_every_branch(catalog, majors, degree, result.branches)

  if is_open_to_degree(majors, degree) { return unfollowed(degree, :any_major) }
  if not catalog.editions.has(degree) { return unfollowed(degree, :not_in_catalog) }
  branches = all_branches(catalog, majors, degree)
  if branches.is_empty() { return unfollowed(degree, :no_route(majors.edition)) }
  Assessment {
    degree,
    verdict: unanimous(branches.map(branch => branch.finding.verdict())),
    branches,
  }
}

fn is_open_to_degree(majors: Majors, degree: Subject) -> Bool {
  claim result == any_major_will_do(majors, degree)

  majors.is_open_to_all() and degree.level == majors.level
}

// Returns the branches of all the routes that are followed.
fn all_branches(catalog: Catalog, majors: Majors, degree: Subject) -> List<Branch> {
  claim result.is_empty() == routes_to(catalog, majors, degree).is_empty()

  // The branches agree exactly when the routes do.
  claim all_are(result, :eligible) == is_accepted_along_all(catalog, majors, degree)
  claim all_are(result, :ineligible) == is_rejected_along_all(catalog, majors, degree)
  claim every branch in result { is_followed_branch(catalog, majors, degree, branch) }
  claim covers_all(catalog, majors, degree, result)

  journey = journey_to(majors, degree)
  routes = catalog.routes_for(journey)
  var branches = branches_along_each(catalog.editions, routes, majors, degree)
  if catalog.fork_direction(journey) is some(direction)
      and longer_routes_count(direction, routes, degree) {
    add_unshown(edit branches, branches_across(catalog, direction, majors, degree))
  }

  prove every way: Way {
    if is_also_followed(catalog, majors, degree, way) {
      covers(catalog.editions, way.route, degree, branches)
    }
  }

  branches
}

// Only a subject's own row is exact enough to overrule a longer route. Going backward, not even
// that is, since a row needn't name all that was merged into a subject.
fn longer_routes_count(direction: Direction, shortest: [Route], degree: Subject) -> Bool {
  direction is :backward or not shortest.all(route => follows_own_rows(route, degree))
}

// The employer's answer, if there is one, settles only a degree that needs a ruling.
pub fn Assessment.verdict_after(self, answer: Answer?) -> Verdict {
  if @verdict == :needs_ruling and answer is some(given) { given.verdict } else { @verdict }
}

// The branches stay as they are, to show what the employer was asked.
pub fn Assessment.apply(edit self, ruling: Ruling) {
  applied = @verdict == :needs_ruling
  @verdict = @verdict_after(ruling.answer)
  @ruling = ShownRuling {
    answer: ruling.answer,
    applied,
    student: ruling.student,
    note: ruling.note,
  }
}

// Leaves out a branch that ends at the same subject, with the same finding, as one before it.
fn add_unshown(edit branches: List<Branch>, take more: List<Branch>) {
  claim (old branches).is_prefix_of(branches)
  claim every branch in branches { (old branches).has(branch) or (old more).has(branch) }
  claim every branch in old more { is_shown(branches, branch) }

  // So what's left out makes no difference to the verdict, or to which ends are shown.
  claim every verdict: Verdict {
    all_are(branches, verdict) == (all_are(old branches, verdict) and all_are(old more, verdict))
  }

  claim every end: Subject {
    if has_arrival(old branches, end) or has_arrival(old more, end) { has_arrival(branches, end) }
  }

  claim every end: Subject {
    every to: Text {
      if has_loss(old branches, end, to) or has_loss(old more, end, to) {
        has_loss(branches, end, to)
      }
    }
  }

  var shown = Set.of(branches.map(branch => (branch.end, branch.finding)))
  for branch in take more {
    if shown.add((branch.end, branch.finding)) { branches.push(branch) }
  }
}

fn unfollowed(degree: Subject, take finding: Finding) -> Assessment {
  Assessment {
    degree,
    verdict: finding.verdict(),
    branches: [Branch { chain: [], end: degree, finding }],
  }
}

pub fn routes_to(catalog: Catalog, majors: Majors, degree: Subject) -> [Route] {
  catalog.routes_for(journey_to(majors, degree))
}

fn journey_to(majors: Majors, degree: Subject) -> Journey {
  Journey { level: degree.level, from: degree.edition, to: majors.edition }
}

// Returns the branches of every route that goes in this direction, whatever its length.
fn branches_across(
  catalog: Catalog,
  direction: Direction,
  majors: Majors,
  degree: Subject,
) -> List<Branch> {
  claim all_are(result, :eligible) == every way: Way {
    if is_way_to(catalog, direction, majors, degree, way) {
      is_accepted_along(catalog.editions, way.route, majors, degree)
    }
  }

  claim all_are(result, :ineligible) == every way: Way {
    if is_way_to(catalog, direction, majors, degree, way) {
      is_rejected_along(catalog.editions, way.route, majors, degree)
    }
  }

  claim every branch in result {
    any way: Way {
      is_way_to(catalog, direction, majors, degree, way)
        and is_branch(catalog.editions, way.route, majors, degree, branch)
    }
  }

  claim every way: Way {
    if is_way_to(catalog, direction, majors, degree, way) {
      covers(catalog.editions, way.route, degree, result)
    }
  }

  editions = catalog.editions
  mappings = catalog.mappings_for(degree.level, direction)
  trace = follow_every_route(editions, mappings, degree, majors.edition)
  branches = branches_of(editions, majors, trace)

  prove every branch in branches {
    any way: Way {
      is_way_to(catalog, direction, majors, degree, way)
        and is_branch(editions, way.route, majors, degree, branch)
    }
  }

  proof the_routes_agree_with_the_branches(catalog, direction, majors, degree, branches)
  branches
}

fn branches_along_each(
  editions: Editions,
  routes: [Route],
  majors: Majors,
  degree: Subject,
) -> List<Branch> {
  claim result.is_empty() == routes.is_empty()

  // The branches agree exactly when the routes do.
  claim all_are(result, :eligible)
    == every route in routes { is_accepted_along(editions, route, majors, degree) }
  claim all_are(result, :ineligible)
    == every route in routes { is_rejected_along(editions, route, majors, degree) }
  claim every branch in result {
    any route in routes { is_branch(editions, route, majors, degree, branch) }
  }

  // Joining the routes' branches loses none of them.
  claim every route in routes { covers(editions, route, degree, result) }

  routes.flat_map(route => branches_along(editions, route, majors, degree))
}

fn branches_along(
  editions: Editions,
  route: [Frozen<Mapping>],
  majors: Majors,
  degree: Subject,
) -> List<Branch> {
  claim not result.is_empty()
  claim all_are(result, :eligible) == is_accepted_along(editions, route, majors, degree)
  claim all_are(result, :ineligible) == is_rejected_along(editions, route, majors, degree)
  claim every branch in result { is_branch(editions, route, majors, degree, branch) }
  claim covers(editions, route, degree, result)

  branches_of(editions, majors, follow(editions, route, degree))
}

fn branches_of(editions: Editions, majors: Majors, trace: Trace) -> List<Branch> {
  claim all_are(result, :eligible)
    == (trace.dead_ends.is_empty()
      and every end, _ in trace.reached { majors.accepts_all_of(editions, end) })
  claim all_are(result, :ineligible)
    == (trace.dead_ends.is_empty()
      and every end, _ in trace.reached { majors.rejects(editions, end) })
  claim every end, _ in trace.reached { has_arrival(result, end) }
  claim every lost in trace.dead_ends { has_loss(result, lost.subject, lost.edition) }
  claim every branch in result { is_from(editions, majors, trace, branch) }

  var branches = List<Branch>()
  for end, chain in trace.reached {
    branches.push(Branch { chain, end, finding: :arrived(majors.standing(editions, end)) })
  }

  prove all_are(branches, :ineligible)
    == every end, _ in trace.reached { majors.rejects(editions, end) }
  prove all_are(branches, :eligible)
    == every end, _ in trace.reached { majors.accepts_all_of(editions, end) }

  for DeadEnd { chain, subject, edition } in trace.dead_ends {
    branches.push(Branch { chain, end: subject, finding: :no_row(edition) })
  }

  branches
}

// It has the degree's true verdict after any ruling, and shows all of the reasons for that and
// nothing else.
pub spec fn Assessment.is_right(self, catalog: Catalog, majors: Majors, ruling: Ruling?) -> Bool {
  is_settled = is_accepted(catalog, majors, @degree) or is_rejected(catalog, majors, @degree)
  (@verdict == :eligible) == passes(catalog, majors, @degree, ruling?.answer else :refused)
    and (@verdict == :ineligible)
      == not passes(catalog, majors, @degree, ruling?.answer else :granted)
    and has_real_chains(catalog, majors, @degree, @branches)
    and has_every_branch(catalog, majors, @degree, @branches)
    and @ruling == ruling.map(given => ShownRuling {
      answer: given.answer,
      applied: not is_settled,
      student: given.student,
      note: given.note,
    })
}

// Whether the degree is good enough for the list, if this is the employer's answer about it.
pub spec fn passes(catalog: Catalog, majors: Majors, degree: Subject, answer: Answer) -> Bool {
  match answer {
    :refused => is_accepted(catalog, majors, degree)
    :granted => not is_rejected(catalog, majors, degree)
  }
}

// Either any major will do, or this one can be followed to the posting's edition, and all that it
// became there is accepted.
pub spec fn is_accepted(catalog: Catalog, majors: Majors, degree: Subject) -> Bool {
  any_major_will_do(majors, degree)
    or (can_follow(catalog, majors, degree) and is_accepted_along_all(catalog, majors, degree))
}

// The major matters and can be followed to the posting's edition, and all that it became there is
// rejected.
pub spec fn is_rejected(catalog: Catalog, majors: Majors, degree: Subject) -> Bool {
  not any_major_will_do(majors, degree)
    and can_follow(catalog, majors, degree)
    and is_rejected_along_all(catalog, majors, degree)
}

// The list takes any major at the degree's level, and excludes none.
pub spec fn any_major_will_do(majors: Majors, degree: Subject) -> Bool {
  majors.any_major and degree.level == majors.level and majors.excluded.is_empty()
}

// Whether the mappings lead from `degree` to `end`, on a route that's followed.
pub spec fn became(catalog: Catalog, majors: Majors, degree: Subject, end: Subject) -> Bool {
  (any route in routes_to(catalog, majors, degree) {
    leads_to(catalog.editions, route, degree, end)
  })
    or any way: Way {
      is_also_followed(catalog, majors, degree, way)
        and leads_to(catalog.editions, way.route, degree, end)
    }
}

spec fn is_accepted_along_all(catalog: Catalog, majors: Majors, degree: Subject) -> Bool {
  (every route in routes_to(catalog, majors, degree) {
    is_accepted_along(catalog.editions, route, majors, degree)
  })
    and every way: Way {
      if is_also_followed(catalog, majors, degree, way) {
        is_accepted_along(catalog.editions, way.route, majors, degree)
      }
    }
}

spec fn is_rejected_along_all(catalog: Catalog, majors: Majors, degree: Subject) -> Bool {
  (every route in routes_to(catalog, majors, degree) {
    is_rejected_along(catalog.editions, route, majors, degree)
  })
    and every way: Way {
      if is_also_followed(catalog, majors, degree, way) {
        is_rejected_along(catalog.editions, way.route, majors, degree)
      }
    }
}

// Besides the shortest routes, every route back in time counts. So does every route forward, if one
// of the shortest lacks a subject's own row.
pub spec fn is_also_followed(catalog: Catalog, majors: Majors, degree: Subject, way: Way) -> Bool {
  shortest = routes_to(catalog, majors, degree)
  (is_way_to(catalog, :backward, majors, degree, way) and not shortest.is_empty())
    or (is_way_to(catalog, :forward, majors, degree, way)
      and any route in shortest { not has_own_rows(catalog.editions, route, degree) })
}

// Whether it leads from the degree's edition to the list's, at the degree's level.
pub spec fn is_way_to(
  catalog: Catalog,
  direction: Direction,
  majors: Majors,
  degree: Subject,
  way: Way,
) -> Bool {
  connects(catalog.mappings_for(degree.level, direction), degree.edition, way.route, majors.edition)
}

// Each chain starts at the degree's major and follows a route to the posting's edition, as far as
// it can, and its finding is true. A major that can't be followed, or needn't be, has one branch,
// which says why.
pub spec fn has_real_chains(
  catalog: Catalog,
  majors: Majors,
  degree: Subject,
  branches: [Branch],
) -> Bool {
  opaque
  if any_major_will_do(majors, degree) {
    branches == [Branch { chain: [], end: degree, finding: :any_major }]
  } else if can_follow(catalog, majors, degree) {
    not branches.is_empty()
      and every branch in branches { is_followed_branch(catalog, majors, degree, branch) }
  } else {
    why: Finding = if catalog.editions.has(degree) {
      :no_route(majors.edition)
    } else {
      :not_in_catalog
    }

    branches == [Branch { chain: [], end: degree, finding: why }]
  }
}

spec fn is_followed_branch(
  catalog: Catalog,
  majors: Majors,
  degree: Subject,
  branch: Branch,
) -> Bool {
  (any route in routes_to(catalog, majors, degree) {
    is_branch(catalog.editions, route, majors, degree, branch)
  })
    or any way: Way {
      is_also_followed(catalog, majors, degree, way)
        and is_branch(catalog.editions, way.route, majors, degree, branch)
    }
}

spec fn is_branch(
  editions: Editions,
  route: [Frozen<Mapping>],
  majors: Majors,
  degree: Subject,
  branch: Branch,
) -> Bool {
  match branch.finding {
    :arrived(standing) => branch.chain.size == route.size
      and is_chain(editions, route, degree, branch.chain, branch.end)
      and majors.is_reason(editions, branch.end, standing)
    :no_row(edition) => is_dead_end(editions, route, degree, branch.chain, branch.end, edition)
    :no_route(_) | :not_in_catalog | :any_major => false
  }
}

// There's a branch for each subject that the major became, and for each that was lost on the way.
pub spec fn has_every_branch(
  catalog: Catalog,
  majors: Majors,
  degree: Subject,
  branches: [Branch],
) -> Bool {
  opaque
  any_major_will_do(majors, degree)
    or not catalog.editions.has(degree)
    or covers_all(catalog, majors, degree, branches)
}

spec fn covers_all(catalog: Catalog, majors: Majors, degree: Subject, branches: [Branch]) -> Bool {
  (every route in routes_to(catalog, majors, degree) {
    covers(catalog.editions, route, degree, branches)
  })
    and every way: Way {
      if is_also_followed(catalog, majors, degree, way) {
        covers(catalog.editions, way.route, degree, branches)
      }
    }
}

spec fn covers(
  editions: Editions,
  route: [Frozen<Mapping>],
  degree: Subject,
  branches: [Branch],
) -> Bool {
  every end: Subject {
    (not leads_to(editions, route, degree, end) or has_arrival(branches, end))
      and every at, mapping in route {
        if is_lost_at(editions, route, degree, at, end) { has_loss(branches, end, mapping.to) }
      }
  }
}

pub spec fn has_arrival(branches: [Branch], end: Subject) -> Bool {
  any branch in branches { branch.end == end and branch.finding is :arrived(_) }
}

spec fn has_loss(branches: [Branch], end: Subject, edition: Text) -> Bool {
  any branch in branches { branch.end == end and branch.finding == :no_row(edition) }
}

spec fn all_are(branches: [Branch], verdict: Verdict) -> Bool {
  every branch in branches { branch.finding.verdict() == verdict }
}

spec fn can_follow(catalog: Catalog, majors: Majors, degree: Subject) -> Bool {
  catalog.editions.has(degree) and routes_to(catalog, majors, degree).size > 0
}

spec fn is_accepted_along(
  editions: Editions,
  route: [Frozen<Mapping>],
  majors: Majors,
  degree: Subject,
) -> Bool {
  not gets_lost(editions, route, degree) and every end: Subject {
    if leads_to(editions, route, degree, end) { majors.accepts_all_of(editions, end) }
  }
}

spec fn is_rejected_along(
  editions: Editions,
  route: [Frozen<Mapping>],
  majors: Majors,
  degree: Subject,
) -> Bool {
  not gets_lost(editions, route, degree) and every end: Subject {
    if leads_to(editions, route, degree, end) { majors.rejects(editions, end) }
  }
}
