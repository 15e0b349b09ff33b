# Graduate major eligibility

Many job postings in China accept only the majors that they list, by their codes in one edition of the subject catalog. A graduate's degree often comes from another edition, and in between, majors were renamed, merged and divided, and their numbers were reused.

This program tells a placement office whether each graduate is eligible for each posting, is ineligible, or needs the employer's ruling, and it shows why. It also lists the questions that employers still have to answer, and applies the rulings that they've given. It's a library, with a small command that drives it.

## Running it

Build the command, and give it a catalog, the postings and the students. The folder example/ has one of each, though its catalog is only an illustration, and isn't official.

    stet build
    tmp/main example/catalog.json example/postings.json example/students.json --student S2 --posting P2

This student's major was divided in two, and the posting accepts only one of the parts, so the command prints:

    S2 李强 for P2 国土空间规划: needs the employer's ruling
      Rule: the highest degree must match
      bachelor 1998/070702 资源环境与城乡规划管理: needs the employer's ruling
        - 1998/070702 资源环境与城乡规划管理 was divided into 2012/070502 自然地理与资源环境
          2012/070502 自然地理与资源环境 isn't listed
        - 1998/070702 资源环境与城乡规划管理 was divided into 2012/070503 人文地理与城乡规划
          2012/070503 人文地理与城乡规划 is accepted

Without `--student` or `--posting`, it pairs every student with every posting. Each of those options may be given only once. `--json` prints each decision as one line of JSON.

The command exits with 0 whatever the verdicts are, and with 2 for a mistake in its input. It exits with 3 if its output couldn't be written, or with 141 if that's because its reader went away, as with `| head`.

## How a degree is decided

A posting has a **list** for each degree level that it asks about. The list belongs to one edition, and names the subjects that it accepts and any that it excludes. A **subject** is a major or a category of majors, and an exclusion beats a broader category that's accepted. The program follows each degree into the list's edition, and this page uses these words for that:

- A **mapping** says what the subjects of one edition became in a later one. Each of its **rows** says that some codes became some others. It can be read forward or backward in time, and read backward, a merger is a split.
- A **route** is a series of mappings that leads from the degree's edition to the list's, at the degree's level. It goes only forward, or only backward.
- A **branch** is one thing that the degree's major became along a route, so a divided major has several. In the output above, each begins with a dash.
- A **chain** is the steps that lead from the major to the end of one branch, with one link for each mapping.

A major that has no row in a mapping follows the nearest of its categories that has one. If none has, that branch is **lost**.

A degree is eligible if all of its branches end at accepted subjects, and ineligible if they all end at excluded or unlisted ones. It needs a ruling if they disagree, if one is lost, or if the list only partly accepts what one ends at, or both accepts it and excludes a broader category. So does a degree that has no route or isn't in the catalog, like a foreign one. NOTES.md has the finer rules.

The posting's rule then says which degree must match:

| `rule` | What must match |
|-|-|
| `any_degree` | any one degree, at a level that the posting lists |
| `highest_degree` | a degree at the student's highest level |
| `every_level` | a degree at each level that the posting lists |

To ask for the bachelor's major whatever else a student holds, list only that level, with `any_degree`.

## Questions and rulings

To see what the employers still have to be asked, add `--questions`:

    tmp/main example/catalog.json example/postings.json example/students.json --questions

Each question is about one posting and one degree, and shows the students who wait on it and the degree's branches:

    P2 国土空间规划: bachelor 1998/070702 资源环境与城乡规划管理
      Waiting: S2 李强
        - 1998/070702 资源环境与城乡规划管理 was divided into 2012/070502 自然地理与资源环境
          2012/070502 自然地理与资源环境 isn't listed
        - 1998/070702 资源环境与城乡规划管理 was divided into 2012/070503 人文地理与城乡规划
          2012/070503 人文地理与城乡规划 is accepted

Postings come in file order, and each one's questions with the most students first. If there are none, nothing is printed. `--student` and `--posting` narrow the pairings that are considered. With `--json`, each question is one line, with `posting`, `degree`, `students` (their ids) and `branches`.

Put the employers' answers in one file, and pass it with `--rulings`:

    tmp/main example/catalog.json example/postings.json example/students.json --rulings example/rulings.json --student S2 --posting P2

A degree that needed a ruling is then eligible if it's granted, and ineligible if it's refused:

    S2 李强 for P2 国土空间规划: eligible
      Rule: the highest degree must match
      bachelor 1998/070702 资源环境与城乡规划管理: eligible
        - 1998/070702 资源环境与城乡规划管理 was divided into 2012/070502 自然地理与资源环境
          2012/070502 自然地理与资源环境 isn't listed
        - 1998/070702 资源环境与城乡规划管理 was divided into 2012/070503 人文地理与城乡规划
          2012/070503 人文地理与城乡规划 is accepted
        Ruling: granted for this major (电话确认)

A student's own ruling says `for this student`. If the degree was already eligible or ineligible, it stays so, and the line begins `Ruling not applied:`. In JSON the degree gains `ruling`, with `answer`, `applied`, and any `student` and `note`.

## The files

All four files are JSON in UTF-8.

- **The catalog** has `editions` and `mappings`. An edition has a name (`edition`), the `levels` that it's for and its `subjects`. A subject has a `code` and a `name`, and a category has `subjects` of its own. The levels, from the lowest, are `associate`, `bachelor`, `master` and `doctor`.
- **A mapping** leads `from` an earlier edition `to` a later one, for some `levels`. Each of its `rows` says that the codes in `from` became those in `to`. A subject that didn't change needs a row too, since a code is never assumed to keep its meaning.
- **A posting** has an `id`, a `title`, a `rule` and `majors`, which holds its lists. A list has a `level`, an `edition`, the codes to `accept` and, optionally, those to `exclude`. A code may be a category's.
- **A student** has an `id`, a `name` and `degrees`, each with a `level`, an `edition` and a `code`.
- **A ruling** has a `posting`, a `degree` and an `answer`, which is `granted` or `refused`. It may add a `note`, and a `student` if the employer judged one transcript. Without `student` it covers everyone who holds exactly that degree, apart from those who have a ruling of their own. An entry is refused, with its place in the file, if it repeats an earlier one's posting, degree and student, or names an unknown posting or student, a level that the posting doesn't list or a degree that its student doesn't hold.
- **An id** is used only once in its file. One that's empty or begins with a space is refused, with its entry's place in the file, counting from 1.

### A list that takes any major

A list that takes any major (专业不限) has `"any_major": true` in place of `accept`, which may be left out or empty. Its edition needn't be in the catalog, but any codes that it excludes must be.

If it excludes nothing, as in `{"level": "bachelor", "edition": "1998", "any_major": true}`, the list is **open**. Every degree that counts for it is eligible, even one that's foreign or can't be followed. The degree has one branch, which says `is accepted, as any major will do`. In JSON, that has an empty `chain` and the `finding` `"any_major"`.

If it excludes something, the list isn't open. Each degree is followed and decided as usual, as if the list accepted a category above its whole edition. A branch that arrives clear of the exclusions ends with `is accepted, as it isn't excluded`, or in JSON `{"arrived":"not_excluded"}`.

## Preparing a catalog, and its limits

- **Every major that left its category needs a row.** A major with no row follows its category's, so a forgotten row can't be told from a major that stayed. Its graduates could be accepted or turned away wrongly, with no ruling.
- **Every major that was merged needs a row.** A merger that no row records can't be seen. For an older list, the merged major is then judged by its recorded origins alone, so its graduates could be accepted or turned away wrongly, with no ruling.
- **A category's row must list all that the category became.** Going forward, its own row decides for it, whatever its members' rows say. Going backward, it also follows the rows that lead to its members, at any depth.
- **A mapping may skip editions,** so there can be several routes between two of them. Going forward, the shortest ones, which have the fewest mappings, decide alone if each subject on them has a row of its own. That's how to record something more exact than a longer route can say. Otherwise, and always when the list's edition is earlier than the degree's, every route is followed, and the degree needs a ruling if a branch is lost or the branches disagree. So in such a mapping too, each major needs its own row or a category's.
- **A catalog is expected to have about a dozen editions at most for each level.** More aren't refused, but every shortest route is stored and shown, so dozens of parallel editions can take a great deal of time and memory.
- **Following every route is slower.** With a mapping between every two of twelve editions, a large run can take ten times as long going backward as going forward.

## The library

The library is everything in src/ but main.stet, and it reads no files itself. Another module in src/ can use it like this:

```stet
import ./eligibility { decide }
import ./inputs { read_catalog, read_postings }
import ./subjects { Subject }

// Returns the ids of the postings that a 1998 bachelor in computer software is eligible for.
pub fn eligible_postings(catalog_json: [u8], postings_json: [u8]) -> List<Text> {
  catalog = read_catalog(catalog_json)
  degree = Subject { edition: "1998", level: :bachelor, code: "080619W" }
  read_postings(catalog, postings_json)
    .filter(posting => decide(catalog, posting, [degree]).verdict == :eligible)
    .map(posting => posting.id)
}
```

A `Decision` holds the verdict and each degree's branches, and src/reports.stet writes it out. To do without JSON, call `Catalog(source)` and `Posting(catalog.editions, source)`. A list that takes any major is `MajorsSource { level, edition, any_major: true }`.

Load rulings with `read_rulings(postings, students, rulings_json)` or `Rulings(postings, students, entries)`, and apply them with `decide(catalog, posting, student.degrees, rulings, student.id)`. `open_questions(catalog, posting, students, rulings)`, in src/questions.stet, returns one posting's questions, each with its students' indexes in `students`. If there are no rulings yet, pass `Rulings.empty()`.

Take care over two things:

- A posting's codes are checked only against the catalog that it was loaded with, so load it again if the catalog changes.
- If you leave the student's id out of `decide`, only the rulings for whole majors apply.

## What's proved and what's tested

These things are proved for every input, from the office's decoded data to the decision or question that's returned. The first four are about a degree's verdict before any ruling.

- A degree is eligible exactly when its list is open, or its major can be followed to the list's edition and all that it became there is accepted. A subject is accepted if the list takes it, and doesn't exclude it, a category that it's in or anything inside it.
- A major that split into accepted and unaccepted subjects needs a ruling. So does one that meets a gap in the catalog or its mappings, unless the list is open.
- For a list that excludes anything, a degree is eligible only if all of its branches reach the list's edition, clear of every exclusion.
- A reused number never matches. A code counts only in its own edition and at its own level.
- A pairing's verdict follows the posting's rule, and needs a ruling exactly when the rulings that haven't been given could change it.
- Each chain starts at the graduate's major and has no gap, and each link is in one of the office's rows. On the routes that are followed, every subject that the major became or was lost at has a branch.
- A ruling changes only a degree that needed one, and only for the posting, degree and any student that it names.
- Answering every question, without overruling an earlier answer, settles every pairing. Nobody waits on an answer that couldn't matter.

src/guarantees.stet, src/office_guarantees.stet and src/ruling_guarantees.stet have the exact statements and further ones, along with the claims of `assess`, `decide` and `open_questions`.

**The proofs take the office's rows on trust.** They can't tell that a row is wrong, or that a merger or a move out of a category was never recorded. Going forward, they also trust a category's own row over its members' rows, and subjects' own rows on the shortest routes over a longer route that disagrees.

**These things are only tested:**

- The JSON is decoded rightly, valid catalogs and rulings are accepted, and mistakes in the files are refused.
- The text, the JSON, the messages and the exit codes are right, including the subjects' names and the kinds of change, such as "was merged into".
- Branches and equally large questions come in the right order, and a longer route repeats no branch.
- The program finishes, and doesn't panic.

The tests also compare the library with an independent model on random catalogs, and run the built command on 300,000 students and on 20,000 postings, which each take a few seconds.
