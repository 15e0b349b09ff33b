// Compares the library with a slow model that works straight from the office's data, and shares
// nothing with the claims. Every edition and level uses the same few codes, in different
// categories, so reused numbers are everywhere.
import random
import ./catalog { Catalog, CatalogSource }
import ./chains { Link }
import ./degrees { Branch }
import ./editions { EditionSource, SubjectSource }
import ./eligibility { decide }
import ./inputs { Student }
import ./majors { MajorsSource }
import ./mappings { MappingSource, Relation, Row }
import ./postings { DegreeRule, Posting, PostingSource }
import ./questions { open_questions }
import ./rulings { Answer, Ruling, Rulings }
import ./samples { edition }
import ./subjects { Level, Subject }
import ./verdicts { Verdict }

// The editions are in order of time, which isn't the order of their names.
const edition_names: List<Text> = ["9", "10", "2", "4", "3"]
const all_codes: List<Text> = ["T", "K", "L", "a", "b", "c"]
const rising_levels: List<Level> = [:associate, :bachelor, :master, :doctor]

const layouts: List<Text> = [
  "T T.K T.K.a T.K.b T.L T.L.c",
  "K K.a L L.b L.c T",
  "a a.T a.T.c b b.K b.L",
]

fn pick<T: Copy>(edit rng: random.Rng, choices: [T]) -> T { choices[rng.below(choices.size)] }

fn shuffled<T: Copy>(edit rng: random.Rng, items: [T]) -> List<T> { rng.sample(items, items.size) }

// Divides the levels into groups, in any order, each of which shares an edition or a mapping.
fn level_groups(edit rng: random.Rng) -> List<List<Level>> {
  var groups = List<List<Level>>()
  for level in shuffled(edit rng, rising_levels) {
    if groups.is_empty() or rng.below(2) == 0 { groups.push([]) }
    groups[groups.size - 1].push(level)
  }

  groups
}

fn random_catalog(edit rng: random.Rng) -> CatalogSource {
  var source = CatalogSource { editions: [] }
  for at, from in edition_names {
    for levels in level_groups(edit rng) {
      source.editions.push(EditionSource { ..edition(from, pick(edit rng, layouts)), levels })
    }

    for to in edition_names[at + 1..] {
      for levels in level_groups(edit rng) {
        if rng.below(3) == 0 { continue }
        rows = List.filled_by(rng.below(10), _ => {
          Row { from: some_codes(edit rng), to: some_codes(edit rng) }
        })

        source.mappings.push(MappingSource { from, to, levels, rows })
      }
    }
  }

  rng.shuffle(edit source.editions)
  rng.shuffle(edit source.mappings)
  source
}

fn some_codes(edit rng: random.Rng) -> List<Text> {
  List.filled_by(1 + rng.below(2), _ => pick(edit rng, all_codes))
}

fn random_posting(edit rng: random.Rng) -> PostingSource {
  var majors = List<MajorsSource>()
  list_count = 1 + rng.below(rising_levels.size)
  for level in rng.sample(rising_levels, list_count) {
    accept = some_codes(edit rng) + some_codes(edit rng)
    exclude = all_codes.filter(code => not accept.has(code) and rng.below(5) == 0)
    majors.push(MajorsSource { level, edition: pick(edit rng, edition_names), accept, exclude })
  }

  PostingSource { id: "P", title: "Clerk", rule: pick(edit rng, DegreeRule.all), majors }
}

// Makes one of the posting's lists take any major, and maybe others. They keep their exclusions.
fn add_any_major(edit rng: random.Rng, edit posting: PostingSource) {
  for at, edit list in posting.majors {
    if at == 0 or rng.below(3) == 0 { list = MajorsSource { ..list, accept: [], any_major: true } }
  }
}

// Now and then there's no degree, or one whose edition or code isn't in the catalog.
fn random_degrees(edit rng: random.Rng) -> List<Subject> {
  List.filled_by(rng.below(8), _ => Subject {
    edition: if rng.below(30) == 0 { "foreign" } else { pick(edit rng, edition_names) },
    level: pick(edit rng, rising_levels),
    code: if rng.below(30) == 0 { "z" } else { pick(edit rng, all_codes) },
  })
}

// Returns the code and then its categories, or nothing if it isn't among the subjects.
fn path_up(subjects: [SubjectSource], code: Str) -> List<Text> {
  for subject in subjects {
    if subject.code == code { return [subject.code] }
    below = path_up(subject.subjects, code)
    if not below.is_empty() { return below + [subject.code] }
  }

  []
}

fn model_lineage(source: CatalogSource, name: Str, level: Level, code: Str) -> List<Text> {
  found = source.editions.first_where(each => each.edition == name and each.levels.has(level))
    else return []
  path_up(found.subjects, code)
}

fn is_earlier(one: Str, other: Str) -> Bool {
  edition_names.first_where(name => name == one or name == other) == one
}

fn reversed(mapping: MappingSource) -> MappingSource {
  rows = mapping.rows.map(row => Row { from: row.to, to: row.from })
  MappingSource { from: mapping.to, to: mapping.from, levels: mapping.levels, rows }
}

fn all_routes(mappings: [MappingSource], from: Str, to: Str) -> List<List<MappingSource>> {
  if from == to { return [[]] }
  var routes = List<List<MappingSource>>()
  for first in mappings.filter(mapping => mapping.from == from) {
    for rest in all_routes(mappings, first.to, to) { routes.push([first] + rest) }
  }

  routes
}

fn model_standing(source: CatalogSource, list: MajorsSource, code: Str) -> Verdict {
  above = model_lineage(source, list.edition, list.level, code)
  inside =
    all_codes.filter(other => model_lineage(source, list.edition, list.level, other).has(code))
  if list.any_major and not above.any(each => list.exclude.has(each)) {
    return if inside.any(each => list.exclude.has(each)) { :needs_ruling } else { :eligible }
  }

  nearest = above.first_where(each => list.accept.has(each) or list.exclude.has(each))
    else return if inside.any(each => list.accept.has(each)) { :needs_ruling } else { :ineligible }
  if list.exclude.has(nearest) { return :ineligible }
  if (above + inside).any(each => list.exclude.has(each)) { :needs_ruling } else { :eligible }
}

// Where a path stops. `lost_to` is the edition of a mapping that has no row for it, and `is_exact`
// says that each subject on the way had a row of its own.
data Ending { end: Subject, lost_to: Text?, is_exact: Bool }

// Returns the ending of every path that the subject can take.
fn model_paths(source: CatalogSource, route: [MappingSource], subject: Subject) -> List<Ending> {
  mapping = route.first() else return [Ending { end: subject, lost_to: none, is_exact: true }]
  (level, code) = (subject.level, subject.code)
  var next = successors(mapping, code)
  has_own_row = not next.is_empty()
  if not has_own_row {
    category = model_lineage(source, mapping.from, level, code)
        .first_where(each => not successors(mapping, each).is_empty())
      else return [Ending { end: subject, lost_to: mapping.to, is_exact: false }]
    next = successors(mapping, category)
  }

  // With no row of its own, or going backward, it also follows the subjects inside it.
  if not has_own_row or is_earlier(mapping.to, mapping.from) {
    inside = all_codes.filter(each => model_lineage(source, mapping.from, level, each).has(code))
    next += inside.flat_map(each => successors(mapping, each))
  }

  Set.of(next)
    .keys()
    .flat_map(each => model_paths(source, route[1..], Subject {
      edition: mapping.to,
      level,
      code: each,
    }))
    .map(ending => Ending { ..ending, is_exact: has_own_row and ending.is_exact })
}

fn successors(mapping: MappingSource, code: Str) -> List<Text> {
  mapping.rows.filter(row => row.from.has(code)).flat_map(row => row.to)
}

// The endings on each of the shortest routes, and those on any longer ones that are followed.
data Endings { shortest: List<List<Ending>> = [], longer: List<Ending> = [] }

// Returns none if the degree can't be followed at all.
fn model_endings(source: CatalogSource, list: MajorsSource, degree: Subject) -> Endings? {
  if model_lineage(source, degree.edition, degree.level, degree.code).is_empty() { return none }
  forward = source.mappings.filter(mapping => mapping.levels.has(degree.level))
  backward = forward.map(each => reversed(each))
  var routes = all_routes(forward, degree.edition, list.edition)
  is_forward = not routes.is_empty()
  if not is_forward { routes = all_routes(backward, degree.edition, list.edition) }
  fewest = try routes.map(route => route.size).min()
  var endings = Endings {}
  for route in routes {
    found = model_paths(source, route, degree)
    if route.size == fewest { endings.shortest.push(found) } else { endings.longer.append(found) }
  }

  if is_forward and endings.shortest.all(found => found.all(ending => ending.is_exact)) {
    endings.longer.clear()
  }

  endings
}

fn model_is_open_to_all(list: MajorsSource) -> Bool { list.any_major and list.exclude.is_empty() }

// Scores are 0 for ineligible, 1 for a ruling and 2 for eligible.
fn model_score(source: CatalogSource, list: MajorsSource, degree: Subject) -> Int {
  if model_is_open_to_all(list) { return 2 }
  endings = model_endings(source, list, degree) else return 1
  outcomes = (endings.shortest.join([]) + endings.longer).map(ending => {
    if ending.lost_to is none {
      model_standing(source, list, ending.end.code)
    } else {
      :needs_ruling
    }
  })

  if outcomes.all(each => each == :eligible) { return 2 }
  if outcomes.all(each => each == :ineligible) { 0 } else { 1 }
}

// Returns the entry that covers a student's degree, if there is one.
fn model_ruling(entries: [Ruling], posting: Str, student: Str, degree: Subject) -> Ruling? {
  found = entries.filter(entry => entry.posting == posting and entry.degree == degree)
  found.first_where(entry => entry.student == student)
    else found.first_where(entry => entry.student is none)
}

// A degree that counts, with its score before the rulings and after them.
data Scored { degree: Subject, before: Int, after: Int }

// Returns the degrees that count, in the student's order.
fn model_degrees(
  source: CatalogSource,
  posting: PostingSource,
  student: Student,
  entries: [Ruling],
) -> List<Scored> {
  highest = rising_levels.last_where(level => student.degrees.any(degree => degree.level == level))
  student.degrees.filter_map(degree => {
    list = try posting.majors.first_where(each => each.level == degree.level)
    if posting.rule == :highest_degree and highest != list.level { return none }
    before = model_score(source, list, degree)
    after = match model_ruling(entries, posting.id, student.id, degree)?.answer {
      some(:granted) if before == 1 => 2
      some(:refused) if before == 1 => 0
      else => before
    }

    Scored { degree, before, after }
  })
}

fn model_level_score(scored: [Scored], level: Level) -> Int {
  scored.filter(each => each.degree.level == level).map(each => each.after).max() else 0
}

fn model_verdict(posting: PostingSource, scored: [Scored]) -> Verdict {
  scores = posting.majors.map(list => model_level_score(scored, list.level))
  match if posting.rule == :every_level { scores.min() } else { scores.max() } {
    some(2) => :eligible
    some(1) => :needs_ruling
    else => :ineligible
  }
}

// Names a link's kind of change from the rows. In these catalogs, a subject's name is its code.
fn model_relation(source: CatalogSource, link: Link) -> Relation {
  start = if link.row is :category(other) | :member(other, _) { other } else { link.from }
  end = link.to
  is_forward = is_earlier(start.edition, end.edition)
  (earlier, later) = if is_forward { (start, end) } else { (end, start) }
  mapping = source.mappings.first_where(each => {
    each.from == earlier.edition and each.to == later.edition and each.levels.has(start.level)
  }) else panic("a link comes from one of the mappings")

  is_divided = mapping.rows.any(row => {
    row.from.has(earlier.code) and row.to.any(code => code != later.code)
  })

  is_merged = mapping.rows.any(row => {
    row.to.has(later.code) and row.from.any(code => code != earlier.code)
  })

  if is_divided and is_merged {
    return if is_forward { :regrouped_into } else { :regrouped_from }
  }

  if is_divided {
    return if is_forward { :divided_into } else { :divided_from }
  }

  if is_merged {
    return if is_forward { :merged_into } else { :merged_from }
  }

  if earlier.code == later.code { return :unchanged }
  if is_forward { :renamed_to } else { :renamed_from }
}

// A branch's last subject, and the edition that it has no row to, if it's lost.
type Stop = (Subject, Text?)

fn distinct_stops(endings: [Ending]) -> List<Stop> {
  Set.of(endings.map(ending => (ending.end, ending.lost_to))).keys()
}

fn tally(stops: [Stop]) -> Map<Stop, Int> {
  var counts = Map<Stop, Int>()
  for stop in stops { counts.increment(stop) }
  counts
}

// Each shortest route shows each of its stops once. The stops that only longer routes have come
// after those, once each.
fn compare_branches(endings: Endings, branches: [Branch]) {
  first = endings.shortest.flat_map(found => distinct_stops(found))
  rest = distinct_stops(endings.longer).filter(stop => not first.has(stop))
  shown: List<Stop> = branches.map(branch => {
    (branch.end, if branch.finding is :no_row(to) { some(to) } else { none })
  })

  expect tally(shown.first_items(first.size)) == tally(first)
  expect tally(shown[first.size..]) == tally(rest)
}

// Compares some pairings in one random catalog, and returns their verdicts.
fn compare(seed: u64, uses_any_major: Bool = false) -> List<Verdict> {
  var rng = random.new(seed), verdicts = List<Verdict>()
  source = random_catalog(edit rng)
  catalog = Catalog(source)
  for _ in 0..20 {
    var posting = random_posting(edit rng)
    if uses_any_major { add_any_major(edit rng, edit posting) }
    degrees = random_degrees(edit rng)
    scored = model_degrees(source, posting, Student { id: "S", name: "", degrees }, [])
    decision = decide(catalog, Posting(catalog.editions, posting), degrees)
    expect decision.verdict == model_verdict(posting, scored)

    // The pairing's verdict can hide a mistake about one of its degrees.
    for at, level in decision.levels {
      for shown in level.degrees {
        score = model_score(source, posting.majors[at], shown.degree)
        expect shown.verdict == [Verdict.ineligible, :needs_ruling, :eligible][score]
        if model_is_open_to_all(posting.majors[at]) {
          expect shown.branches == [Branch { chain: [], end: shown.degree, finding: :any_major }]
        } else if model_endings(source, posting.majors[at], shown.degree) is some(endings) {
          compare_branches(endings, shown.branches)
        }

        for link in shown.branches.flat_map(branch => branch.chain) {
          expect link.relation == model_relation(source, link)
        }
      }
    }

    verdicts.push(decision.verdict)
  }

  verdicts
}

test "decisions agree with the model" (seed: u64) {
  _ = compare(seed, uses_any_major: each(false, true))
}

test "the random pairings often reach each verdict" {
  var verdicts = List<Verdict>()
  for seed in 0..50 { verdicts.append(compare(u64(seed))) }
  for verdict in Verdict.all { expect verdicts.count(each => each == verdict) > 100 }
}

test "the random degrees often reach each verdict for a list that takes any major" {
  var scores = List<Int>()
  for seed in 0..50 {
    var rng = random.new(u64(seed))
    source = random_catalog(edit rng)
    for _ in 0..20 {
      var posting = random_posting(edit rng)
      add_any_major(edit rng, edit posting)
      list = posting.majors[0]
      for degree in random_degrees(edit rng) {
        if degree.level == list.level { scores.push(model_score(source, list, degree)) }
      }
    }
  }

  for score in 0..=2 { expect scores.count(each => each == score) > 20 }
}

// Two postings, some students who share their degrees, and rulings on some of those.
data Office {
  source: CatalogSource,
  postings: List<PostingSource>,
  students: List<Student>,
  entries: List<Ruling>,
}

fn random_office(edit rng: random.Rng, uses_any_major: Bool = false) -> Office {
  source = random_catalog(edit rng)
  var postings = ["P", "Q"].map(id => PostingSource { ..random_posting(edit rng), id })
  if uses_any_major { add_any_major(edit rng, edit postings[0]) }
  pool = random_degrees(edit rng) + random_degrees(edit rng)
  students = List.filled_by(8, at => {
    count = if pool.is_empty() { 0 } else { rng.below(7) }
    Student { id: "S{at}", name: "", degrees: List.filled_by(count, _ => pick(edit rng, pool)) }
  })

  var entries = List<Ruling>()
  for posting in postings {
    for degree in Set.of(pool) {
      if not posting.majors.any(list => list.level == degree.level) { continue }
      holders: List<Text?> =
        students.filter(each => each.degrees.has(degree)).map(each => some(each.id))
      for student in holders + [none] {
        if rng.below(5) > 0 { continue }
        answer = pick(edit rng, Answer.all)
        entries.push(Ruling {
          posting: posting.id,
          degree,
          answer,
          student,
          note: "{entries.size}",
        })
      }
    }
  }

  rng.shuffle(edit entries)
  Office { source, postings, students, entries }
}

// Returns the catalog, the first posting and the rulings, with `more` after the office's own.
fn Office.load(self, more: List<Ruling> = []) -> (Catalog, Posting, Rulings) {
  catalog = Catalog(@source)
  postings = @postings.map(posting => Posting(catalog.editions, posting))
  (catalog, postings[0], Rulings(postings, @students, @entries + more))
}

test "decisions after the rulings agree with the model" (seed: u64) {
  var rng = random.new(seed)
  office = random_office(edit rng, uses_any_major: each(false, true))
  (catalog, posting, rulings) = office.load()
  for student in office.students {
    scored = model_degrees(office.source, office.postings[0], student, office.entries)
    decision = decide(catalog, posting, student.degrees, rulings, student.id)
    expect decision.verdict == model_verdict(office.postings[0], scored)

    unruled = decide(catalog, posting, student.degrees).levels.flat_map(level => level.degrees)
    for at, shown in decision.levels.flat_map(level => level.degrees) {
      expected = scored.first_where(each => each.degree == shown.degree) else panic("it counts")
      ruling = model_ruling(office.entries, posting.id, student.id, shown.degree)
      expect shown.verdict == [Verdict.ineligible, :needs_ruling, :eligible][expected.after]
      expect shown.branches == unruled[at].branches
      expect shown.ruling?.note == ruling?.note
      expect shown.ruling?.applied == ruling.map(_ => expected.before == 1)
    }
  }
}

// Returns each of the first posting's questions, as its degree and its students' places.
fn model_questions(office: Office) -> List<(Subject, List<Size>)> {
  posting = office.postings[0]
  awaited = office.students.map(student => {
    scored = model_degrees(office.source, posting, student, office.entries)
    scored
      .filter(
        each => each.after == 1
          and model_level_score(scored, each.degree.level) == 1
          and model_verdict(posting, scored) == :needs_ruling
      )
      .map(each => each.degree)
  })

  var questions = List<(Subject, List<Size>)>()
  for degree in Set.of(awaited.join([])) {
    var places = List<Size>()
    for place, degrees in awaited {
      if degrees.has(degree) { places.push(place) }
    }

    questions.push((degree, places))
  }

  questions.sorted_by(((degree, places)) => {
    (
      -places.size,
      places[0],
      office.students[places[0]].degrees.find(degree) else panic("it's held"),
    )
  })
}

test "the open questions agree with the model" (seed: u64) {
  var rng = random.new(seed)
  office = random_office(edit rng, uses_any_major: each(false, true))
  (catalog, posting, rulings) = office.load()
  questions = open_questions(catalog, posting, office.students, rulings)
  expect questions.map(question => (question.degree, question.waiting)) == model_questions(office)
  for question in questions {
    alone = decide(catalog, posting, [question.degree]).levels.flat_map(level => level.degrees)
    expect question.branches == alone[0].branches
  }
}

test "answers to the listed questions are accepted, and settle every pairing" (seed: u64) {
  var rng = random.new(seed)
  office = random_office(edit rng, uses_any_major: each(false, true))
  (catalog, posting, rulings) = office.load()
  answers = open_questions(catalog, posting, office.students, rulings).map(question => {
    Ruling { posting: posting.id, degree: question.degree, answer: pick(edit rng, Answer.all) }
  })

  (_, _, answered) = office.load(answers)
  for student in office.students {
    expect decide(catalog, posting, student.degrees, answered, student.id).verdict != :needs_ruling
  }
}

test "the random offices often have tied questions, and ones that several students wait on" {
  var tied = 0, shared_by_several = 0
  for seed in 0..100 {
    var rng = random.new(u64(seed))
    sizes = model_questions(random_office(edit rng)).map(((_, places)) => places.size)
    if Set.of(sizes).size < sizes.size { tied += 1 }
    if sizes.any(size => size > 1) { shared_by_several += 1 }
  }

  expect tied > 20 and shared_by_several > 20
}

test "each student who waits has a verdict that some answers leave to that question" (seed: u64) {
  var rng = random.new(seed)
  office = random_office(edit rng, uses_any_major: each(false, true))
  (catalog, posting, rulings) = office.load()
  questions = open_questions(catalog, posting, office.students, rulings)
  asked = questions.get(rng.below(questions.size + 1)) else return
  for answer in Answer.all {
    (_, _, answered) = office.load(questions.map(question => {
      degree = question.degree
      is_needed_too = posting.rule == :every_level and degree.level != asked.degree.level
      other: Answer = if is_needed_too { :granted } else { :refused }
      Ruling {
        posting: posting.id,
        degree,
        answer: if degree == asked.degree { answer } else { other },
      }
    }))

    for place in asked.waiting {
      student = office.students[place]
      expect decide(catalog, posting, student.degrees, answered, student.id).verdict
        == answer.verdict
    }
  }
}
