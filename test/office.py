"""What the scripts share: writing an office's files, and counting the verdicts that are printed."""
import collections
import json

NEEDS_RULING = "needs the employer's ruling"


def save(catalog, postings, students, rulings=None):
    """Writes the files in the working folder, and returns the command's arguments for them."""
    def write(name, contents):
        with open(name, "w", encoding="utf-8") as file:
            file.write(json.dumps(contents, ensure_ascii=False))
        return name

    arguments = [write("catalog.json", catalog), write("postings.json", postings),
                 write("students.json", students)]
    if rulings is not None:
        arguments += ["--rulings", write("rulings.json", rulings)]
    return arguments


def count_verdicts(lines):
    """The lines are bytes. Only the first of each decision isn't indented."""
    return collections.Counter(
        line.decode().split(": ")[1].rstrip("\n") for line in lines if line[:1] != b" ")
