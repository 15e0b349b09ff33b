# Notes

## Open questions for the owner
None.

## Rules that must always hold
Rules 1, 2, 4, 7 and 8 are about a degree's verdict before any ruling.

1. A major that split into accepted and unaccepted subjects goes to the employer for a ruling. No branch of a split is overlooked.
2. A major that the posting excludes is never accepted, whatever broader category it lists. For a list that excludes anything, a degree is eligible only if all of its branches reach the list's edition, clear of every exclusion.
3. A reused number never creates a match: a code counts only in its own edition and at its own degree level.
4. A graduate whose major became only accepted subjects is eligible, and a gap in the catalog or its mappings turns nobody away. An open list, which has `any_major` and excludes nothing, makes every degree that counts for it eligible. For any other list, a degree that can't be followed to its edition needs a ruling.
5. Only the degree that the posting asks about can make a graduate eligible.
6. The chain that's shown is real: it starts at the graduate's major, and each step comes from the office's own catalog and mappings.
7. Going backward, or when a major has no row of its own on a shortest route, a degree is never eligible if any route leads to a subject that isn't accepted, and never ineligible if any leads to one that is.
8. Going forward, a degree that follows only its subjects' own rows, on all of the shortest routes, gets its verdict and any chains from those routes alone.
9. A ruling changes only a degree that needed one, and only for the posting, degree and any student that it names.
10. Once every listed question is answered, either way, none of the pairings that were considered needs a ruling.
11. Nobody is listed as waiting on an answer that couldn't affect their verdict, however the other questions are answered.

## Other rules
These are the ones that neither SPEC.md nor README.md gives.

### Categories
- A subject's categories come from how the catalog nests it, and not from the digits of its code.
- A category that has no row follows a broader category's row and also the rows of the subjects inside it. If no broader category has a row either, its branch is lost.
- A category's members are followed in the same way whether the degree names it or a chain arrives at it, but not for a major that only borrows its row. A member that has no row adds no branch, and loses none.
- A major that's accepted by name, inside an excluded category, needs a ruling. A degree that names that category, or can only be followed to it, is ineligible.
- Otherwise, a degree that names a whole category needs a ruling if the posting accepts only something inside it, or accepts the category and excludes something inside it.

### The degrees that count
- A degree at a level that the posting doesn't list never counts, even if it's higher. So under `highest_degree`, a doctor is ineligible for a posting that lists only master's majors. A student with no degree that counts is ineligible.
- Of two degrees at one level, either may match. An exclusion rules out one degree, and not its holder, who may still qualify by another.

### The branches that are shown
- A category's own or borrowed row is followed before its members' rows. If several chains on one route end at the same subject, one of them is shown.
- The longer routes' branches are shown after the shortest routes': first those that arrive and then those that are lost, each by a chain with the fewest links, and the shorter chains first. One that ends at the same subject, with the same finding, as a branch already shown is left out.
- A link that uses a category's row says so, and has a `category` in JSON. One that uses a member's row has a `member`, says that the category `includes` it, and adds that the category has no row only if that's so.

### Rulings and questions
- A ruling settles a degree whatever the reason that it needed one, even if one branch is excluded.
- A ruling's degree needn't be in the catalog. The ruling doesn't pass to a category's members, or to what a major became.
- A student's own ruling is shown in place of the major's. A degree that doesn't count for the posting shows no ruling.
- A student waits on a degree that counts when, after the rulings, that degree, its level and the pairing all still need a ruling. One who lists a degree twice waits on it once.
- Questions with equally many students go by the first waiting student's place in the file, and then by the order of that student's degrees.

### Input
- Codes, edition names and ids are compared exactly as they're written, so 080904 isn't 080904K.
- Any of these stops the run before anything is decided: an unknown field or answer; a repeated edition, code or mapping; mappings that go in a circle; a row with an empty side; a mapping or a posting that names a code that isn't in the catalog; a posting with no list, or two for one level; and a list that has neither `any_major` nor a code to accept, or has both, or both accepts and excludes one code.
- A mistake stops the run even if `--student` or `--posting` leaves its entry out.
- The space that an id can't begin with is one of any width, such as the full-width U+3000.
- `"any_major": false` is the same as leaving it out. Anything but `true` or `false`, even `null`, stops the run.
- In a ruling, a `student` or a `note` that's `null` is the same as none. An empty `student` is an unknown one.
