# Graduate major eligibility

Decides whether a graduate's major satisfies a job posting that was written against another edition of the subject catalog. It follows renamed, merged and divided subjects, forward or backward in time, and up through their categories. Each pairing is eligible, ineligible or in need of the employer's ruling, and comes with its chain of mappings. It also lists the questions that employers still have to answer, and applies the rulings that they've given.

## The command

    stet build
    tmp/main example/catalog.json example/postings.json example/students.json --student S2 --posting P2

prints

    S2 李强 for P2 国土空间规划: needs the employer's ruling
      Rule: the highest degree must match
      bachelor 1998/070702 资源环境与城乡规划管理: needs the employer's ruling
        - 1998/070702 资源环境与城乡规划管理 was divided into 2012/070502 自然地理与资源环境
          2012/070502 自然地理与资源环境 isn't listed
        - 1998/070702 资源环境与城乡规划管理 was divided into 2012/070503 人文地理与城乡规划
          2012/070503 人文地理与城乡规划 is accepted

Without `--student` or `--posting`, it pairs every student with every posting. Each of those options may be given only once. `--json` prints each decision as one line of JSON. It exits with 0 whatever the verdicts are, with 2 for a mistake in its input, and with 3 if its output couldn't be written, or 141 if that's because its reader went away, as with `| head`.

### When any major will do

A degree that counts for a list such as `{"level": "bachelor", "edition": "1998", "any_major": true}` is eligible, even if it's foreign or can't be followed to that edition. It has one branch, whose JSON has an empty `chain` and the `finding` `"any_major"`:

        - foreign/CS is accepted, as any major will do

A list that also excludes something isn't open to every major. Each degree is decided for it as if it accepted a category above its whole edition, and shows all of its branches. A branch that arrives clear of the exclusions ends with `is accepted, as it isn't excluded`, or in JSON `{"arrived":"not_excluded"}`, and the degree is eligible if they all do. It's ineligible if its major became only excluded subjects. It needs a ruling if it's excluded only in part, isn't in the catalog, has no route or loses a branch.

### Questions and rulings

`--questions` prints the open questions in place of the decisions, and nothing if there are none. Each is one posting and one degree, with the students who wait on it and the degree's branches:

    P2 国土空间规划: bachelor 1998/070702 资源环境与城乡规划管理
      Waiting: S2 李强
        - 1998/070702 资源环境与城乡规划管理 was divided into 2012/070502 自然地理与资源环境
          2012/070502 自然地理与资源环境 isn't listed
        - 1998/070702 资源环境与城乡规划管理 was divided into 2012/070503 人文地理与城乡规划
          2012/070503 人文地理与城乡规划 is accepted

Postings come in file order, and each one's questions with the most students first. `--student` and `--posting` narrow the pairings that are considered. With `--json`, each question is one line, with `posting`, `degree`, `students` (their ids) and `branches`.

Put the answers in a file, and pass it once, as in `--rulings example/rulings.json`. A degree that needed a ruling is then eligible if it's granted and ineligible if it's refused, and a line follows its branches:

        Ruling: granted for this major (电话确认)

A student's own ruling says `for this student`. If the degree was already eligible or ineligible, it stays so, and the line begins `Ruling not applied:`. In JSON the degree gains `ruling`, with `answer`, `applied`, and any `student` and `note`.

## The files

They're JSON in UTF-8, and example/ has one of each. Its catalog is only an illustration, and isn't official.

- **The catalog** has `editions` and `mappings`. An edition has a name (`edition`), the `levels` that it's for and its `subjects`. A subject has a `code` and a `name`, and a category has `subjects` of its own. The levels are `associate`, `bachelor`, `master` and `doctor`.
- **A mapping** leads `from` an earlier edition `to` a later one, for some `levels`. Each of its `rows` says that the codes in `from` became those in `to`. A subject that didn't change needs a row too, since a code is never assumed to keep its meaning.
- **A posting** has an `id`, a `title`, a `rule` and `majors`, which has one list for each degree level. A list has a `level`, an `edition`, the codes to `accept` and, optionally, those to `exclude`. A code may be a category's.
- **A list that takes any major** (专业不限) has `"any_major": true` in place of `accept`, which may be left out or empty. Its edition needn't be in the catalog, but any codes that it excludes must be.
- **A student** has an `id`, a `name` and `degrees`, each with a `level`, an `edition` and a `code`.
- **A ruling** has a `posting`, a `degree` and an `answer`, which is `granted` or `refused`. It may add a `note`, and a `student` if the employer judged one transcript. Without `student` it covers everyone who holds exactly that degree, apart from those who have a ruling of their own. An entry is refused, with its place in the file, if it repeats an earlier one's posting, degree and student, or names an unknown posting or student, a level that the posting doesn't list or a degree that its student doesn't hold.
- **An id** is used only once in its file. One that's empty or begins with a space is refused, with its entry's place in the file, counting from 1.

| `rule` | What must match |
|-|-|
| `any_degree` | any one degree, at a level that the posting lists |
| `highest_degree` | a degree at the student's highest level |
| `every_level` | a degree at each level that the posting lists |

To ask for the bachelor's major whatever else a student holds, list only that level, with `any_degree`. NOTES.md has the finer rules.

## Preparing a catalog

- **Every major that left its category needs a row.** A major with no row follows its category's, so a forgotten row can't be told from a major that stayed. Its graduates could be accepted or turned away wrongly, with no ruling.
- **Every major that was merged needs a row.** A merger that no row records can't be seen. For an older list, the merged major is then judged by its recorded origins alone, so its graduates could be accepted or turned away wrongly, with no ruling.
- **A category's row must list all that the category became.** Going forward, its own row decides for it, whatever its members' rows say. Going backward, it also follows the rows that lead to its members, at any depth.
- **A mapping may skip editions,** so there can be several routes between two of them. Going forward, the shortest ones decide alone if each subject on them has a row of its own, which is how to record something more exact than a longer route can say. Otherwise, and always when the list's edition is earlier than the degree's, every route is followed, and the degree needs a ruling if a branch is lost or the branches disagree. So in such a mapping too, each major needs its own row or a category's.
- **A catalog is expected to have about a dozen editions at most for each level.** More aren't refused, but dozens of parallel ones can take a great deal of time and memory.

## The library

It's everything in src/ but main.stet, and it reads no files itself. From another module in src/:

```stet
import ./eligibility { decide }
import ./inputs { read_catalog, read_postings }
import ./subjects { Subject }

// Returns the ids of the postings that a 1998 bachelor in computer software is eligible for.
pub fn open_postings(catalog_json: [u8], postings_json: [u8]) -> List<Text> {
  catalog = read_catalog(catalog_json)
  degree = Subject { edition: "1998", level: :bachelor, code: "080619W" }
  read_postings(catalog, postings_json)
    .filter(posting => decide(catalog, posting, [degree]).verdict == :eligible)
    .map(posting => posting.id)
}
```

To do without JSON, call `Catalog(source)` and `Posting(catalog.editions, source)`. A list that takes any major is `MajorsSource { level, edition, any_major: true }`. A posting's codes are checked only against the catalog that it was loaded with, so load it again if the catalog changes. A `Decision` holds the verdict and each degree's chains, and src/reports.stet writes it out.

Load rulings with `read_rulings(postings, students, rulings_json)` or `Rulings(postings, students, entries)`, and apply them with `decide(catalog, posting, student.degrees, rulings, student.id)`. If the id is left out, only the rulings for whole majors apply. `open_questions(catalog, posting, students, rulings)`, in src/questions.stet, returns one posting's questions, each with its students' indexes in `students`. If there are no rulings yet, pass `Rulings.empty()`.

## What's proved and what's tested

The proofs start from the office's data as it's decoded from JSON, and end at the `Decision` or the `Question`. They cover each call that returns. src/guarantees.stet, src/office_guarantees.stet and src/ruling_guarantees.stet state the main consequences.

**Loading.** The students and their degrees are just as they were decoded. Whenever a catalog or a posting is loaded:

- It has just the office's editions and subjects, and each subject is in just the categories that the office nested it in, nearest first.
- At each of its levels, a mapping has exactly the pairs in the office's rows, both forward and backward.
- A route starts at the degree's edition, has no gap and ends at the posting's edition. It uses only the office's mappings for that level, all forward or all backward. The shortest routes are exactly those with the fewest mappings, and there's one whenever the mappings lead there. The longer ones are all the others that those mappings make.
- A posting has the office's rule, and just its lists, with their `any_major`, accepted codes and exclusions. `Posting` refuses one exactly when it has no list or two for one level, or a list has neither `any_major` nor a code to accept, has both, names a code that isn't in the catalog, or both accepts and excludes a code.

**Verdicts.** A degree's verdict here is the one before any ruling. What a major *became* is where its rows lead, and NOTES.md says which rows apply. The proofs take those rows on trust, even in these three cases:

- Going forward, if each subject on the shortest routes has a row of its own, those routes decide, even if a longer one disagrees. Otherwise every route is followed.
- Going forward, a category that has a row follows it alone, even if its members' rows disagree.
- A major with no row follows its nearest category that has one, even if it really left that category.

A subject is *accepted* if the list takes it by name, through a category or by `any_major`, and doesn't exclude it, a category that it's in or anything inside it.

- A degree at the level of an `any_major` list that excludes nothing is eligible.
- Any other degree is eligible exactly when its major can be followed to the posting's edition and all that it became there is accepted. It's ineligible exactly when it can be followed and all that it became is excluded or unlisted. But a major that's in `accept` and inside an excluded category needs a ruling, and so does an unlisted category that has a major from `accept` inside it.
- If all of a posting's lists take any major and exclude none, the pairing's verdict depends only on the posting's rule and the levels of the degrees, and never needs a ruling.
- No branch of a split is overlooked. A major that split into accepted and unaccepted subjects needs a ruling. So does one that meets a gap in the mappings, unless `any_major` makes it eligible as above.
- Going backward, or if its major has no row of its own on a shortest route, a degree is never eligible when any route leads to a subject that isn't accepted, and never ineligible when any leads to one that is.
- If the office's rows lead back from a degree to a subject in the list's edition, each from the subject reached so far or from one inside it, the degree is never eligible when that origin isn't accepted, and never ineligible when it is.
- If a category has no row in a mapping straight to the posting's edition, it's never eligible when a row leads from a subject inside it to one that isn't accepted, and never ineligible when a row leads to one that is.
- A degree is never eligible if something that its major became is excluded, by name or through a category. An exclusion makes a subject ineligible even though a broader category is accepted.
- For a list that excludes anything, a degree is eligible only if it's in the catalog and all of its branches reach the list's edition, clear of every exclusion.
- A list without `any_major` accepts a subject only through a code that it lists.
- A code in a list matches only in the list's own edition and at its own degree level. A degree reaches another edition only through a mapping's rows.
- A pairing's verdict follows the posting's rule, and needs a ruling exactly when the rulings that haven't been given could change it. The levels rise from associate through bachelor and master to doctor.

**Rulings.**

- The rulings that are loaded are just the office's entries.
- A ruling changes only a degree that needed one, and only for the posting, degree and any student that it names.
- Such a degree is eligible if it's granted and ineligible if it's refused, by the student's own ruling if there is one, and otherwise by the major's.

**Questions.**

- A posting's questions are just the degrees that someone waits on, each once, with the most students first. Each has just those students, in order and each once, and its degree's branches as described below.
- Nobody waits on a degree for a list that takes any major and excludes none.
- Once every question is answered, either way, for the whole major or for each student who waits, none of those students needs a ruling for the posting. That supposes that no new answer overrules an earlier entry.
- Nobody waits on an answer that couldn't matter. There's a way to answer a student's other questions that leaves this one to decide their verdict.

**What a decision shows.**

- Each of the posting's lists is there with its right verdict, and under it each degree that counts, with its right verdict. The other degrees, and only those, are listed as ignored.
- A degree that counts shows the ruling that covers it, if any, as applied exactly when the degree needed one.
- For an `any_major` list that excludes nothing, a degree has just one branch, which says that any major will do. No other degree has that branch.
- Any other degree has a branch for every subject that it became, and for every one that was lost at a missing row. If it isn't in the catalog or has no route, it has one branch that says so.
- Each chain starts at the graduate's major, and runs without a gap, along a route that's followed, to the posting's edition or to a missing row. Each link is in one of the office's rows: the subject's own, or else that of its nearest category that has one, or of a subject inside it.
- Each finding is true, and any accepted or excluded subject that it names is in the posting's list.

**Only tested:**

- Decoding the JSON, and refusing unknown fields, and ids that are repeated, are empty or begin with a space.
- That a valid catalog is accepted, and that one with a repeated edition, code or mapping is refused.
- That valid rulings are accepted, and which entries are refused.
- The order of questions that have equally many students.
- The subjects' names, and the kind of change that a link is called, such as "was merged into".
- The order of the branches, and that a longer route's branch is left out if its end and its finding were already shown.
- That `"any_major": false` gives the same output as leaving it out.
- The printed text and JSON, the messages and the command.
- That the program finishes, and doesn't panic. Overflows and indexes that the compiler hasn't proved safe are checked at run time.

The verdicts, the branches' ends, the kinds of change, the rulings and the questions are also compared with an independent model, on random catalogs whose editions and mappings are shared among all four levels. The built program is run on 300,000 students, on 20,000 postings, and on 12 and 30 editions of 1,000 majors with a mapping between every two, which each take a few seconds at most. It also lists the questions for 2,000 students, 3,000 postings and 51,000 rulings.

At that size, where graduates share their majors, `--questions` takes a quarter to a half of the time that printing every decision does. If every student has a degree that nobody else holds and that needs a ruling for every posting, its 6 million questions take up to a fifth longer than the decisions, and with three such degrees each, up to twice as long.

test/speed.py times both kinds of list, for a major and a category, both ways across twelve editions of 700 majors with a mapping between every two. One pairing there takes about a second at most. On such a catalog, many pairings take about ten times as long going backward as going forward by a subject's own rows, since every route is followed. With only one route, a major takes as long either way.
