#!/usr/bin/env python3
"""Checks that no kind of degree or list makes the built program, $PROGRAM, slow.

Times are the processor's, since other scripts run beside this one. The limits leave room for a slow
machine, and are meant to catch work that multiplies."""
import collections
import itertools
import os
import resource
import subprocess

from office import NEEDS_RULING, count_verdicts, save

LIMIT_SECONDS = 30


def catalog(editions, majors, mappings):
    """Each edition has the category 08, with the majors in it, and the major X outside it."""
    inside = [{"code": str(number), "name": ""} for number in range(majors)]
    subjects = [{"code": "08", "name": "", "subjects": inside}, {"code": "X", "name": ""}]
    return {
        "editions": [{"edition": name, "levels": ["bachelor"], "subjects": subjects} for name in editions],
        "mappings": [{"from": earlier, "to": later, "levels": ["bachelor"], "rows": rows}
                     for earlier, later, rows in mappings]}


def row(earlier, later):
    return {"from": [str(code) for code in earlier], "to": [str(code) for code in later]}


def unchanged(codes):
    return [row([code], [code]) for code in codes]


def limit_time():
    resource.setrlimit(resource.RLIMIT_CPU, (LIMIT_SECONDS, LIMIT_SECONDS))


def run(title, source, degree, majors, students, postings):
    """Returns the seconds that were used, and leaves the decisions in the file out."""
    edition, code = degree.split("/")
    degrees = [{"level": "bachelor", "edition": edition, "code": code}]
    arguments = save(
        source,
        [{"id": f"P{n}", "title": "", "rule": "any_degree", "majors": [majors]} for n in range(postings)],
        [{"id": f"S{n}", "name": "", "degrees": degrees} for n in range(students)])
    with open("out", "wb") as out:
        process = subprocess.Popen([os.environ["PROGRAM"], *arguments], stdout=out, preexec_fn=limit_time)
        _, status, usage = os.wait4(process.pid, 0)
    seconds = usage.ru_utime + usage.ru_stime
    assert status == 0, f"{title}: ended with status {status} after {seconds:.0f} s"
    return seconds


def check(title, source, degree, edition, verdict, students=1, postings=1):
    """The two lists here take the same majors, so they should take about as long."""
    title = f"{title}, {degree} for a list in {edition}"
    times = []
    for fields in [{"accept": ["08"]}, {"any_major": True, "exclude": ["X"]}]:
        majors = {"level": "bachelor", "edition": edition, **fields}
        times.append(run(f"{title} with {fields}", source, degree, majors, students, postings))
        with open("out", "rb") as out:
            found = count_verdicts(out)
        assert found == {verdict: students * postings}, f"{title}: {found}"
    named, any_major = times
    print(f"{title}: {named:.1f} s, and {any_major:.1f} s with any_major")
    assert any_major < 3 * named + 2, f"{title}: any_major is much slower"


def check_lost_category():
    rows = unchanged([*range(1, 250), "X"])
    source = catalog("ABCD", 250, [("A", "B", rows + unchanged(["08"])), ("B", "C", rows), ("C", "D", rows)])
    check("600,000 pairings", source, "A/0", "D", NEEDS_RULING, students=200, postings=3000)
    with open("out", "rb") as out:
        printed = out.read()
    assert printed.count(b"\n    - ") == 600_000
    assert printed.count(b" B/08  has no row in the mapping that leads to C\n") == 600_000


def check_twelve_editions():
    """There's a mapping between every two editions. The one from first to last has only X's row, so
    every route is followed, and every degree loses a branch."""
    editions, majors = "ABCDEFGHIJKL", range(700)
    divided = [row([n], [n, 2 * n % 700, (2 * n + 1) % 700]) for n in majors]
    whole = unchanged(["08"])
    for title, outer_rows, inner_rows in [
        ("the category has no row", divided, divided),
        ("the category is lost on the way", divided + whole, divided),
        ("everything has a row", divided + whole, divided + whole),
        ("the category becomes its majors", [row(["08"], majors)], [row(["08"], majors)]),
        ("the majors become their category", [row(majors, ["08"])], [row(majors, ["08"])]),
    ]:
        special = {"AB": outer_rows, "KL": outer_rows, "AL": []}
        source = catalog(editions, len(majors), [
            (earlier, later, special.get(earlier + later, inner_rows) + unchanged("X"))
            for earlier, later in itertools.combinations(editions, 2)])
        for (start, end), code in itertools.product(["AL", "LA"], ["08", "1"]):
            check(title, source, f"{start}/{code}", end, NEEDS_RULING)


def check_one_route():
    """With no longer route to search, going backward should cost no more than going forward."""
    editions = "ABCDEFGHIJKL"
    source = catalog(editions, 10, [(*pair, unchanged(range(10))) for pair in zip(editions, editions[1:])])
    times = collections.defaultdict(list)
    for start, end in ["AL", "LA"] * 5:
        majors = {"level": "bachelor", "edition": end, "accept": ["08"]}
        times[start].append(run("one route", source, f"{start}/1", majors, students=20, postings=1000))
    forward, backward = min(times["A"]), min(times["L"])
    print(f"one route: {forward:.2f} s forward, and {backward:.2f} s backward")
    assert backward < 1.6 * forward, "one route: going backward is much slower"


check_twelve_editions()
check_lost_category()
check_one_route()
