// Writes a decision or a question out, for an adviser or for another program.
import json { Json }
import printf
import ./chains { Link }
import ./degrees { Branch, Finding, ShownRuling }
import ./editions { Editions }
import ./eligibility { Decision, LevelDecision }
import ./inputs { Student }
import ./majors { Standing }
import ./postings { DegreeRule, Posting }
import ./questions { Question }
import ./subjects { Subject }

data Pairing { student: Text, posting: Text, rule: DegreeRule, decision: Decision }

Pairing is Json

pub fn as_json(student: Student, posting: Posting, take decision: Decision) -> Text {
  json.encode(Pairing { student: student.id, posting: posting.id, rule: posting.rule, decision })
}

// Only the first line, which has the verdict, isn't indented.
pub fn as_text(editions: Editions, student: Student, posting: Posting, decision: Decision) -> Text {
  var lines: List<Text> = [
    "{student.id} {student.name} for {posting.id} {posting.title}: {decision.verdict.words}",
    "  Rule: {posting.rule.words}",
  ]
  for level in decision.levels { lines.append(level_lines(editions, level)) }
  for degree in decision.ignored {
    lines.push("  {degree.level.name} {label(editions, degree)}: doesn't count for this posting")
  }

  joined(lines)
}

data JsonQuestion { posting: Text, degree: Subject, students: List<Text>, branches: List<Branch> }

JsonQuestion is Json

// `students` is the list that the question was gathered from.
pub fn question_as_json(students: [Student], posting: Posting, take question: Question) -> Text {
  Question { degree, waiting, branches } = take question
  ids = waiting.map(place => students[place].id)
  json.encode(JsonQuestion { posting: posting.id, degree, students: ids, branches })
}

// `students` is the list that the question was gathered from. Only the first line isn't indented.
pub fn question_as_text(
  editions: Editions,
  students: [Student],
  posting: Posting,
  question: Question,
) -> Text {
  degree = question.degree
  names = question.waiting.map(place => "{students[place].id} {students[place].name}").join(", ")
  var lines: List<Text> = [
    "{posting.id} {posting.title}: {degree.level.name} {label(editions, degree)}",
    "  Waiting: {names}",
  ]
  add_branches(edit lines, editions, question.branches)
  joined(lines)
}

// A line break in a name could otherwise pass for another verdict or question.
fn joined(lines: [Text]) -> Text {
  lines.map(line => printf.replace_control_chars(line)).join("\n")
}

fn level_lines(editions: Editions, decision: LevelDecision) -> List<Text> {
  level = decision.level.name
  if decision.degrees.is_empty() { return ["  {level}: no degree counts at this level"] }
  var lines = List<Text>()
  for assessment in decision.degrees {
    lines.push("  {level} {label(editions, assessment.degree)}: {assessment.verdict.words}")
    add_branches(edit lines, editions, assessment.branches)
    if assessment.ruling is some(ruling) { lines.push("    {ruling_words(ruling)}") }
  }

  lines
}

fn ruling_words(ruling: ShownRuling) -> Text {
  heading = if ruling.applied { "Ruling" } else { "Ruling not applied" }
  scope = if ruling.student is none { "major" } else { "student" }
  words = "{heading}: {ruling.answer.name} for this {scope}"
  if ruling.note is some(note) { "{words} ({note})" } else { words }
}

fn add_branches(edit lines: List<Text>, editions: Editions, branches: [Branch]) {
  for branch in branches {
    for at, line in branch_lines(editions, branch) {
      lines.push(if at == 0 { "    - {line}" } else { "      {line}" })
    }
  }
}

fn branch_lines(editions: Editions, branch: Branch) -> List<Text> {
  branch.chain.flat_map(link => link_lines(editions, link))
    + ["{label(editions, branch.end)} {finding_words(editions, branch.end, branch.finding)}"]
}

fn link_lines(editions: Editions, link: Link) -> List<Text> {
  holder = label(editions, link.row.holder(link.from))
  change = "{holder} {link.relation.words} {label(editions, link.to)}"
  why = match link.row {
    :own => return [change]
    :category(_) => "has no row of its own, so follows its category"
    :member(_, has_own_row) => if has_own_row {
      "includes"
    } else {
      "has no row of its own, and includes"
    }
  }

  ["{label(editions, link.from)} {why} {holder}", change]
}

fn finding_words(editions: Editions, subject: Subject, finding: Finding) -> Text {
  match finding {
    :arrived(standing) => standing_words(editions, subject, standing)
    :no_row(edition) => "has no row in the mapping that leads to {edition}"
    :no_route(edition) => "can't be followed, as no mappings lead to {edition}"
    :not_in_catalog => "isn't in the catalog"
    :any_major => "is accepted, as any major will do"
  }
}

fn standing_words(editions: Editions, subject: Subject, standing: Standing) -> Text {
  match standing {
    :accepted(listed) if listed == subject => "is accepted"
    :accepted(listed) => "is accepted through the category {label(editions, listed)}"
    :excluded(listed) if listed == subject => "is excluded"
    :excluded(listed) => "is excluded through the category {label(editions, listed)}"
    :not_listed => "isn't listed"
    :not_excluded => "is accepted, as it isn't excluded"
    :contradictory(accepted, excluded) =>
      "is accepted as {label(editions, accepted)}, but excluded as {label(editions, excluded)}"
    :partly_accepted(part) => "is accepted only in part, such as {label(editions, part)}"
    :partly_excluded(part) => "is accepted, but includes the excluded {label(editions, part)}"
  }
}

fn label(editions: Editions, subject: Subject) -> Text {
  code = "{subject.edition}/{subject.code}"
  if editions.name(subject) is some(name) { "{code} {name}" } else { code }
}
