# Notes

## Open questions for the owner
SPEC.md doesn't settle these. Each says what the program does today.

1. **Is a major that was accepted by name, inside an excluded category, accepted?** The posting says both, so it needs a ruling. But a degree that names that category, or can only be followed to it, is ineligible, though it could get a ruling too.
2. **Does a merged major satisfy an older posting that accepts only some of what was merged?** Read backward, a merger is a split, so it needs a ruling.
3. **What of a major that has no row in a mapping, such as a new or a discontinued one?** It follows the nearest of its categories that has a row, and the chain says so. If none has, it needs a ruling. So a mapping that has rows for categories must give a row to every major that left its category. If that row is forgotten, the graduate can be eligible for a posting that excludes what the major really became, or ineligible for one that accepts it. The alternative is a ruling for every major without a row.
4. **What of a degree that names a whole category, as graduate degrees often do?** It needs a ruling if the posting accepts or excludes only something inside that category.
5. **Which rules are there about the degree that must match?** Three: any degree, the highest degree, or a degree at every level that the posting lists. An exclusion rules out one degree, and not its holder, who may still qualify by another.
6. **Is a category divided if its own row says that it's unchanged, but a member's row leads out of it?** Its own row decides. So a degree that names the category can be eligible though the member that left is excluded. To get a ruling, the office has to list both in the category's row. The alternative is to follow the members' rows always, which would send every such degree to the employer once any member has left.
7. **Could a catalog have dozens of editions, with parallel ones all the way along?** It's assumed to have several. Every equally short route is stored and shown, so each pair of parallel editions doubles the work. Ten pairs in a row (31 editions) load in 0.05 s, and sixteen (49 editions) take 9 s and 1.2 GB. Editions in a single line aren't affected. The alternative is to show one chain for each outcome across all routes.

## Rules that must always hold
1. A major that split into accepted and unaccepted subjects goes to the employer for a ruling. No branch of a split is overlooked.
2. A major that the posting excludes is never accepted, whatever broader category it lists.
3. A reused number never creates a match: a code counts only in its own edition and at its own degree level.
4. A graduate whose major became only accepted subjects is eligible, and one whose major can't be followed to the posting's edition gets a ruling, and isn't turned away.
5. Only the degree that the posting asks about can make a graduate eligible.
6. The chain that's shown is real: it starts at the graduate's major, and each step comes from the office's own catalog and mappings.
7. When a major has no row of its own on a shortest route, its degree is never eligible if any route leads to a subject that isn't accepted, and never ineligible if any leads to one that is.
8. A degree that follows only its subjects' own rows, on all of the shortest routes, gets its verdict and its chains from those routes alone.

## Other rules
- A route between two editions goes only forward in time, or only backward, at the degree's level. All of those with the fewest mappings are followed. If any subject on one of them has no row of its own, every longer route is followed too. The degree needs a ruling if a branch is lost, if the branches disagree, or if there's no route.
- The longer routes' branches are shown after the shortest routes': first those that arrive and then those that are lost, each by a chain with the fewest links, and the shorter chains first. One that ends at the same subject, with the same finding, as a branch already shown is left out.
- If several chains on one route end at the same subject, one of them is shown.
- A category that has a row crosses a mapping by that row alone. One that has none follows a broader category's row and also the rows of the subjects inside it, so it needs a ruling unless they all agree. If no broader category has a row either, it needs a ruling.
- A subject's categories come from how the catalog nests it, and not from the digits of its code.
- Codes, edition names and ids are compared exactly as they're written, so 080904 isn't 080904K.
- A degree that isn't in the catalog, such as a foreign one, needs a ruling.
- A degree at a level that the posting doesn't list never counts, even if it's higher. So under `highest_degree`, a doctor is ineligible for a posting that lists only master's majors. A student with no degree that counts is ineligible.
- Of two degrees at one level, either may match.
- Any of these stops the run before anything is decided: an unknown field; a repeated id, edition, code or mapping; an id that's empty or begins with a space of any width, such as the full-width U+3000; mappings that go in a circle; a row with an empty side; a mapping or a posting that names a code that isn't in the catalog; a posting with no list, or two for one level; and a list that accepts nothing, or both accepts and excludes one code.
