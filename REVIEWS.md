# Reviews

## 2027-01-08, after `any_major`

I found one bug, which is slowness, and no verdict that breaks a rule in NOTES.md.

### What I tried
- **Verdicts.** I compared the built command with a model of my own, on 1,500 random offices with four levels, up to five editions, `any_major`, exclusions and rulings. All 126,000 verdicts (text and JSON), their branches' ends, and 9,735 questions and their order agreed.
- **Input.** Repeated, misspelled, null and mistyped fields; files that were empty, cut short, doubled, 100,000 levels deep, in GBK or UTF-16, or had a byte-order mark; a link and a pipe; rare Chinese characters and control characters in names and ids; circular mappings; empty and repeated options; and full or closed output. Each was read rightly, or stopped the run with the right exit code.
- **The rest.** README.md's library example, a posting built without JSON, test/large.py, the gaps below, and the same data timed with and without `any_major`.

### Bug: `any_major` with an exclusion can take minutes where seconds would do
This script writes the input. 200 students hold a discontinued major, which has no row. Its category has 250 majors, and a row in only the first of three mappings. 3,000 postings take any major but an unrelated one.

```python
import json
B = ["bachelor"]
majors = [{"code": str(n), "name": ""} for n in range(250)]
subjects = [{"code": "08", "name": "", "subjects": majors}, {"code": "X", "name": ""}]
def rows(codes): return [{"from": [str(c)], "to": [str(c)]} for c in codes]
files = {
  "catalog": {
    "editions": [{"edition": e, "levels": B, "subjects": subjects} for e in "ABCD"],
    "mappings": [{"from": a, "to": b, "levels": B, "rows": rows([*range(1, 250), "X", *more])}
                 for a, b, more in [("A", "B", ["08"]), ("B", "C", []), ("C", "D", [])]]},
  "postings": [{"id": f"P{n}", "title": "", "rule": "any_degree", "majors": [
    {"level": "bachelor", "edition": "D", "any_major": True, "exclude": ["X"]}]} for n in range(3000)],
  "students": [{"id": f"S{n}", "name": "", "degrees": [
    {"level": "bachelor", "edition": "A", "code": "0"}]} for n in range(200)]}
for name, data in files.items(): json.dump(data, open(name + ".json", "w"))
```

- **Right:** `tmp/main catalog.json postings.json students.json` should take a few seconds. It takes 2.3 s with `"accept": ["08"]` in place of `any_major`, and 1.6 s if the students hold major `1`.
- **Seen:** it took 189 s. The 600,000 verdicts were right, and `--questions` took only 0.9 s.
- **One pairing can be slow too,** though an earlier ticket (commit 94f3d36) allows only a few seconds for twelve editions of 700 majors with a mapping between every two. Take such a catalog, with the 700 in one category and X outside it. Each mapping divides major n into n, 2n and 2n + 1 (mod 700), except that the one from first to last has only 0 to 0. The category has a row only from the first edition to the second. A degree that names it in the first edition, for a list in the last that takes any major but X, took 73 s, against 0.2 s for a list that accepts the category. That catalog is extreme: with only every tenth major divided, it took 0.9 s.

### For the owner to decide
Each of these follows NOTES.md, but could hurt someone. They use the example's catalog, and bachelor's degrees unless they say otherwise.

1. **Read backward, any row that leads to a category counts as that category's own row.** Change 1998/080605's row to lead to the category 2012/0809. The degree 2012/0809 is now followed back to 080605 alone, though its members came from 080611W, 080619W and 080613W. So it's ineligible for a 1998 list that accepts 080611W, and eligible for one that accepts 08 and excludes 080613W. The new major 2020/080910T follows it, and is eligible for a list that accepts only 080605. Nobody is asked. A major that moves into a category is overlooked too: change 2012/081201's row to lead to 2020/080910T, and the degree 2020/0809 is eligible for a 2012 list that accepts 08 and excludes 081201. Both catalogs follow the advice that a category's row must list all that it *became*. Should these need a ruling, or must the rows also list all that a category came from?
2. **Beside `any_major`, a gap lets an excluded major in, and the employer can't refuse it.** This is NOTES.md's open question, and it reaches beyond foreign degrees. For a 2020 list that excludes 080903, the degree 2024/080903 is eligible, since that edition isn't loaded, and a refusal is shown as not applied. 1998/080613W 网络工程 is eligible too if its row is forgotten. A new major 2020/081202, added inside 0812, is eligible for a 2012 list that excludes all of 08. Each says only `is accepted, as any major will do`, with no sign that the exclusion couldn't be checked.
3. **Beside `any_major`, a question may not say why it's asked.** For a 1998 list that excludes 080613W, S5 waits on 2020/080910T, because another member of its category leads to that exclusion. The question shows only that 2012/0809 has no row, and never mentions the exclusion.
4. **That check of members goes only one gap deep.** In a catalog of three editions, category C holds only m, m becomes category D, and D's only member becomes x. Neither category has a row onward. For a list that takes any major but x, the degree m needs a ruling, yet C is eligible.
5. **These were settled earlier, and still decide with no ruling.**
   - Delete 2012/080903's row, as if it was forgotten, and that degree follows 0809 whatever it really became.
   - Change that row to lead to 081201, and the degree 2012/0809 is eligible for a 2020 list that accepts 08 and excludes 081201.
   - The master's 2022/0812 is ineligible for a 2011 list that excludes 0812 but accepts its member 081201 by name.
   - Someone whose record has only a master's is ineligible for a post that takes any bachelor's major.

## 2027-01-08, a second review

I found no new bug. The code hasn't changed since the review above, so its bug and its five items still stand.

### What I tried
- **The chains between their ends.** I checked 96,000 pairings against a model of my own, on 1,000 random offices with up to seven editions. All 124,000 links were real and had the right kind of change, and their text matched their JSON. The longer routes' branches were the right ones, in the right order, each by a shortest chain.
- **Rulings over several rounds.** In each office I answered half of the questions, for a major or for one student, and asked again until none was left. No settled verdict changed, and nobody was left needing a ruling. `--student` and `--posting` gave the same decision as the whole run. Reordering the catalog and repeating its rows changed no verdict.
- **A clerk's slips.** Swapped files, output fed back as input, blank and mistyped degrees, ids that are numbers or begin with a dash or an invisible character, a line break in a note, a file name in GBK, and a mapping that's empty, the wrong way round or to its own edition.
- **The library,** from another package, with a changed catalog, without a student's id, and with repeated ids.
- **Size,** mostly with 776 majors in each edition. A million students with a million rulings loaded in 2 s and 1.2 GB. A million pairings took 5 to 25 s, on six or twelve editions. With 2,000 students, 3,000 postings and 50,000 rulings, `--questions` took 13 s, against about 30 s for the decisions. With 30,000 students it took 126 s, for 90 million pairings. 36 editions, in parallel pairs, took 9 s and 1.5 GB for one pairing, as README.md warns.
- **Two blemishes,** which change no verdict. A branch that's lost before two equally short routes part is printed twice, word for word. An id that begins with a zero-width space and then spaces is accepted, so its verdict's line looks indented.

### For the owner to decide
These go on from the list above. None breaks NOTES.md or README.md. They use the example's files, and bachelor's degrees.

6. **A true row in a mapping that skips an edition can hide a merger.** 2020/080902 was merged from 1998's 080611W and 080619W. So it needs a ruling for a 1998 list that accepts only 080619W, and for one that accepts 0806 and excludes 080619W. Now add a mapping from 1998 to 2020 with these rows: 080611W to 080902, 0806 to 0809, 080901 to 081201, and 070702 to 070502 and 070503. Every 1998 major has its own row or a category's, as README.md advises. But the degree is now **ineligible for the first list and eligible for the second**, and nobody is asked. Its chain says that it "was renamed or renumbered from" 080611W, and never mentions 080619W. This is rule 8 read backward, and unlike item 1, no category's row is used. Should a row that's read backward overrule a longer route? If so, the advice should say that such a mapping must name all that was merged into a major, or none of it.
7. **Beside `any_major`, a typing slip gets past an exclusion.** This is item 2 with a likelier cause. For a 2020 list that takes any major but 080903, the degree 2020/80903 is eligible, and a spreadsheet drops that zero by itself. So is 080903 with a space after it, and a degree whose edition and code are both empty. The employer's refusal of that very student is shown as not applied. If the mapping from 2012 to 2020 has its `from` and `to` swapped, it still loads, and 1998/080613W 网络工程 is eligible too. A list that names its majors asks for a ruling on such degrees. Should an unknown code in a known edition need one here?
8. **Two slips by a caller of the library let in someone who was ruled out.** README.md mentions both, and the command makes neither.
   - Load the postings, and then correct the catalog so that 2020/080903 is 080903K. With the new catalog and the old P1, `decide` makes 2012/080903 eligible, though P1 excludes that major. Loading P1 again would have refused it.
   - P2 grants 1998/070702, and refuses it for S2. Given those rulings and no id, `decide` makes S2's degree eligible.
9. **No other project can add the library.** `stet add` refuses src/, saying that none of its modules is marked `pub module`. README.md shows only a caller inside src/. Is that enough for the library that SPEC.md asks for?
