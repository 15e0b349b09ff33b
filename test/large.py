#!/usr/bin/env python3
"""Runs the built program, $PROGRAM, on a province's worth of data, and checks its answers."""
import json
import os
import subprocess
import time

from office import NEEDS_RULING, count_verdicts, save

MAJORS = 1000
EDITIONS = 6


def code(number):
    return f"{number % MAJORS:06}"


def catalog(editions, successors):
    """Each edition has the same codes, in categories of ten."""
    subjects = [
        {"code": f"C{first // 10}", "name": "类", "subjects": [
            {"code": code(number), "name": "专业"} for number in range(first, first + 10)]}
        for first in range(0, MAJORS, 10)]
    rows = [{"from": [code(number)], "to": [code(each) for each in successors(number)]}
            for number in range(MAJORS)]
    return {
        "editions": [{"edition": str(edition), "levels": ["bachelor"], "subjects": subjects}
                     for edition in range(editions)],
        "mappings": [{"from": str(edition), "to": str(edition + 1), "levels": ["bachelor"], "rows": rows}
                     for edition in range(editions - 1)]}


def student(number):
    degree = {"level": "bachelor", "edition": "0", "code": code(number)}
    return {"id": f"S{number}", "name": "学生", "degrees": [degree]}


def posting(number, edition, accept, exclude=()):
    majors = {"level": "bachelor", "edition": str(edition), "accept": accept, "exclude": exclude}
    return {"id": f"P{number}", "title": "岗位", "rule": "any_degree", "majors": [majors]}


def any_major_posting(number, edition, exclude=()):
    result = posting(number, edition, [], exclude)
    result["majors"][0]["any_major"] = True
    return result


def check(title, files, expected):
    arguments = save(*files)
    started = time.monotonic()
    with subprocess.Popen([os.environ["PROGRAM"], *arguments], stdout=subprocess.PIPE) as process:
        found = count_verdicts(process.stdout)
    assert process.returncode == 0, f"{title}: exit code {process.returncode}"
    assert found == expected, f"{title}: {found}"
    print(f"{title}: {time.monotonic() - started:.1f} s")


# Each edition moves every major up by ten, and so into the next category.
renumbered = catalog(EDITIONS, lambda number: [number + 10])
last = EDITIONS - 1

check("300,000 students",
      [renumbered, [posting(0, last, ["C7"], [code(71)])], [student(n) for n in range(300_000)]],
      {"eligible": 2700, "ineligible": 297_300})

check("300,000 students, for any major and for any but one",
      [renumbered, [any_major_posting(0, "unknown"), any_major_posting(1, last, [code(71)])],
       [student(n) for n in range(300_000)]],
      {"eligible": 599_700, "ineligible": 300})

check("20,000 postings",
      [renumbered,
       [posting(n, last, [code(n + k) for k in range(30)]) for n in range(20_000)],
       [student(0)]],
      {"eligible": 600, "ineligible": 19_400})

# There are 2^39 paths here, which end at 40 majors.
check("40 editions that divide every major",
      [catalog(40, lambda number: [number, number + 1]), [posting(0, 39, ["C0"])], [student(0)]],
      {NEEDS_RULING: 1})


def with_every_mapping(editions):
    """Each mapping divides every major, but the one from first to last has only C0 > C0."""
    source = catalog(editions, lambda number: [number, 2 * number, 2 * number + 1])
    rows = source["mappings"][0]["rows"]
    shortcut = [{"from": ["C0"], "to": ["C0"]}]
    source["mappings"] = [
        {"from": str(earlier), "to": str(later), "levels": ["bachelor"],
         "rows": shortcut if later - earlier == editions - 1 else rows}
        for later in range(editions) for earlier in range(later)]
    return source


# The longer routes reach every major. Twelve editions have 2^10 routes, and thirty have 2^28, so a
# program that took them one at a time wouldn't finish.
for editions in [12, 30]:
    every_category = [f"C{number}" for number in range(MAJORS // 10)]
    check(f"{editions} editions with a mapping between every two",
          [with_every_mapping(editions),
           [posting(0, editions - 1, ["C0"]), posting(1, editions - 1, every_category)],
           [student(0)]],
          {NEEDS_RULING: 1, "eligible": 1})


def check_questions():
    """Major n is divided into n and n + 1, and posting n accepts every second one of 40 majors. So
    it's asked about the 40 majors from n - 1 on, each of which two students hold."""
    postings, rulings, expected = [], [], []
    for n in range(3000):
        postings.append(posting(n, 1, [code(n + k) for k in range(0, 40, 2)]))
        majors = [(n - 1 + k) % MAJORS for k in range(40)]
        answered, half_answered, unanswered = majors[:10], majors[10:17], majors[17:]
        for major in answered + half_answered:
            ruling = {"posting": f"P{n}", "degree": student(major)["degrees"][0],
                      "answer": ["granted", "refused"][major % 2]}
            rulings.append(ruling if major in answered else {**ruling, "student": f"S{major}"})
        expected += [(f"P{n}", code(major), [f"S{major}", f"S{major + MAJORS}"])
                     for major in sorted(unanswered)]
        expected += [(f"P{n}", code(major), [f"S{major + MAJORS}"]) for major in sorted(half_answered)]

    arguments = save(catalog(2, lambda number: [number, number + 1]), postings,
                     [student(n) for n in range(2000)], rulings)
    started = time.monotonic()
    printed = subprocess.run(
        [os.environ["PROGRAM"], *arguments, "--questions", "--json"],
        stdout=subprocess.PIPE, check=True).stdout
    print(f"2,000 students, 3,000 postings and {len(rulings):,} rulings: {time.monotonic() - started:.1f} s")
    found = [(each["posting"], each["degree"]["code"], each["students"])
             for each in map(json.loads, printed.splitlines())]
    assert found == expected, f"the {len(found)} questions aren't the {len(expected)} expected"


check_questions()
