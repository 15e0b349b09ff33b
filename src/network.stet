// Follows a subject along every route to an edition at once. There can be twice as many routes for
// each edition in between, so this visits each subject once, and never lists the routes.
import ./chains { DeadEnd, Trace, links_from }
import ./editions { Editions }
import ./mappings { Mapping }
import ./subjects { Subject }

// The mappings must all be read in the same direction. Each chain has the fewest links possible.
pub fn follow_every_route(
  editions: Editions,
  mappings: [Frozen<Mapping>],
  start: Subject,
  to: Text,
) -> Trace {
  // A missing row loses nothing in a mapping that isn't on the way.
  on_the_way = editions_leading_to(mappings, to)
  var trace = explore(editions, mappings.filter(mapping => on_the_way.has(mapping.to)), start)
  trace.reached.retain((end, _) => end.edition == to)
  trace
}

// The result includes `to` itself.
fn editions_leading_to(mappings: [Frozen<Mapping>], to: Text) -> List<Text> {
  var found: List<Text> = [to], done = 0
  while done < found.size {
    for mapping in mappings {
      if mapping.to == found[done] { found.push_unique(mapping.from) }
    }

    done += 1
  }

  found
}

// Finds all that `start` leads to, in any edition, breadth first.
fn explore(editions: Editions, mappings: [Frozen<Mapping>], start: Subject) -> Trace {
  var trace = Trace { reached: Map(), dead_ends: [] }
  trace.reached[start] = []
  var found: List<Subject> = [start], done = 0
  while done < found.size {
    subject = found[done]
    for mapping in mappings {
      if mapping.from == subject.edition {
        found.append(advance(edit trace, editions, mapping, subject))
      }
    }

    done += 1
  }

  trace
}

// Takes a subject that was reached across one mapping, and returns the subjects that are new.
fn advance(
  edit trace: Trace,
  editions: Editions,
  mapping: Mapping,
  subject: Subject,
) -> List<Subject> {
  links = links_from(editions, mapping, subject)
  if links.is_empty() {
    trace.dead_ends.push(DeadEnd { chain: trace.reached[subject], subject, edition: mapping.to })
  }

  var added = List<Subject>()
  for link in links {
    if trace.reached.has(link.to) { continue }
    trace.reached[link.to] = trace.reached[subject] + [link]
    added.push(link.to)
  }

  added
}
