# Notes

## Open questions for the owner
None.

## Rules that must always hold
Rules 1, 2, 4, 7 and 8 are about a degree's verdict before any ruling.

1. A major that split into accepted and unaccepted subjects goes to the employer for a ruling. No branch of a split is overlooked.
2. A major that the posting excludes is never accepted, whatever broader category it lists.
3. A reused number never creates a match: a code counts only in its own edition and at its own degree level.
4. A graduate whose major became only accepted subjects is eligible, and one whose major can't be followed to the posting's edition isn't turned away. It gets a ruling, unless rule 12 makes it eligible.
5. Only the degree that the posting asks about can make a graduate eligible.
6. The chain that's shown is real: it starts at the graduate's major, and each step comes from the office's own catalog and mappings.
7. When a major has no row of its own on a shortest route, its degree is never eligible if any route leads to a subject that isn't accepted, and never ineligible if any leads to one that is.
8. Going forward in time, a degree that follows only its subjects' own rows, on all of the shortest routes, gets its verdict and any chains from those routes alone.
9. A ruling changes only a degree that needed one, and only for the posting, degree and any student that it names.
10. Once every listed question is answered, either way, none of the pairings that were considered needs a ruling.
11. Nobody is listed as waiting on an answer that couldn't affect their verdict, however the other questions are answered.
12. A gap in the catalog or its mappings never holds a graduate back from a post that's open to every major. A degree that counts for an `any_major` list that excludes nothing is eligible.
13. `any_major` changes no answer for a posting that doesn't use it.
14. For a list that excludes anything, a degree is never eligible without a ruling unless all of its branches reach the list's edition, clear of every exclusion.
15. Going backward, a degree is never eligible without a ruling if any route leads to a subject that isn't accepted, and never ineligible without one if any leads to one that is.

## Other rules
- A list with `"any_major": true` has no code to accept, and its edition needn't be in the catalog. Any codes that it excludes must be. `false` is the same as leaving it out, and anything else, even `null`, stops the run.
- For an `any_major` list that excludes nothing, a degree is eligible even where a rule below would ask for a ruling. It shows one branch, with no chain.
- For an `any_major` list with an exclusion, every degree is decided by the rules below, as if the list accepted a category above its whole edition, and shows all of its branches.
- A route between two editions goes only forward in time, or only backward, at the degree's level. All of those with the fewest mappings are followed. Going backward, every longer route is followed too. Going forward, they are only if a subject on one of the shortest has no row of its own. The degree needs a ruling if a branch is lost, if the branches disagree, or if there's no route.
- The longer routes' branches are shown after the shortest routes': first those that arrive and then those that are lost, each by a chain with the fewest links, and the shorter chains first. One that ends at the same subject, with the same finding, as a branch already shown is left out.
- If several chains on one route end at the same subject, one of them is shown.
- Read backward, a merger is a split. So a merged major needs a ruling for an older posting that accepts only some of what was merged.
- A major that has no row in a mapping, such as a new or a discontinued one, follows the nearest of its categories that has a row, and the chain says so. If none has, it needs a ruling.
- Going forward, a category that has a row crosses a mapping by that row alone, even if a member's row leads out of it.
- Going backward, a category that a row leads to follows that row, and then the rows that lead to any of its members, at any depth. That's so whether the degree names it or a chain arrives at it, but not for a major that only borrows its row. A member that has no row adds no branch, and loses none.
- A branch that uses a member's row says that the category `includes` that member, and adds that the category has no row only if that's so. In JSON, the link has a `member` either way.
- A category that has no row follows a broader category's row and also the rows of the subjects inside it, so it needs a ruling unless they all agree. If no broader category has a row either, it needs a ruling.
- A major that's accepted by name, inside an excluded category, needs a ruling. A degree that names that category, or can only be followed to it, is ineligible.
- Otherwise, a degree that names a whole category needs a ruling if the posting accepts only something inside it, or accepts the category and excludes something inside it.
- A subject's categories come from how the catalog nests it, and not from the digits of its code.
- Codes, edition names and ids are compared exactly as they're written, so 080904 isn't 080904K.
- A degree that isn't in the catalog, such as a foreign one, needs a ruling.
- There are three rules about the degree that must match: any degree, the highest degree, or a degree at every level that the posting lists. An exclusion rules out one degree, and not its holder, who may still qualify by another.
- A degree at a level that the posting doesn't list never counts, even if it's higher. So under `highest_degree`, a doctor is ineligible for a posting that lists only master's majors. A student with no degree that counts is ineligible.
- Of two degrees at one level, either may match.
- A catalog is expected to have about a dozen editions at most for each level. More aren't refused, but every equally short route is stored and shown, so each pair of parallel editions doubles the work.
- Any of these stops the run before anything is decided: an unknown field; a repeated id, edition, code or mapping; an id that's empty or begins with a space of any width, such as the full-width U+3000; mappings that go in a circle; a row with an empty side; a mapping or a posting that names a code that isn't in the catalog; a posting with no list, or two for one level; and a list that has neither `any_major` nor a code to accept, or has both, or both accepts and excludes one code.
- A degree that needs a ruling is eligible if it's granted and ineligible if it's refused, whatever the reason, even if one branch is excluded. The posting's rule then combines the degrees.
- A ruling is for one posting and exactly one degree, which needn't be in the catalog. It doesn't pass to a category's members, or to what a major became. A student's own ruling beats the one for everyone who holds the degree, and is the only one shown.
- A degree that's already eligible or ineligible keeps its verdict, and its ruling is shown as not applied. A degree that doesn't count for the posting shows no ruling.
- Any of these in the rulings stops the run too, even if `--student` or `--posting` leaves that entry out: an unknown field, answer, posting or student; a level that the posting doesn't list; a degree that the named student doesn't hold; and a second entry for the same posting, degree and student (or no student), even if it agrees.
- In a ruling, a `student` or a `note` that's `null` is the same as none. An empty `student` is an unknown one.
- A student waits on a degree that counts when, after the rulings, that degree, its level and the pairing all still need a ruling. One who lists a degree twice waits on it once.
- Questions come by posting, in file order, and then with the most students first. Ties go by the first waiting student's place in the file, and then by the order of that student's degrees.
