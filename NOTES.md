# Notes

## Open questions for the owner
SPEC.md doesn't settle these. Each says what the program does today.

1. **Is a major that was accepted by name, inside an excluded category, accepted?** The posting says both, so it needs a ruling.
2. **Does a merged major satisfy an older posting that accepts only some of what was merged?** Read backward, a merger is a split, so it needs a ruling.
3. **What of a major that has no row in a mapping, such as a new or a discontinued one?** It follows the nearest of its categories that has a row, and the chain says so. If none has, it needs a ruling. So a mapping that has rows for categories must give a row to every major that left its category.
4. **What of a degree that names a whole category, as graduate degrees often do?** It needs a ruling if the posting accepts or excludes only something inside that category.
5. **Which rules are there about the degree that must match?** Three: any degree, the highest degree, or a degree at every level that the posting lists. An exclusion rules out one degree, and not its holder, who may still qualify by another.

## Rules that must always hold
1. A major that split into accepted and unaccepted subjects goes to the employer for a ruling. No branch of a split is overlooked.
2. A major that the posting excludes is never accepted, whatever broader category it lists.
3. A reused number never creates a match: a code counts only in its own edition and at its own degree level.
4. A graduate whose major became only accepted subjects is eligible, and one whose major can't be followed to the posting's edition gets a ruling, and isn't turned away.
5. Only the degree that the posting asks about can make a graduate eligible.
6. The chain that's shown is real: it starts at the graduate's major, and each step comes from the office's own catalog and mappings.
