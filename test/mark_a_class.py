#!/usr/bin/env python3
"""Hands out four versions of a long quiz, and marks a class by hand from the saved keys.

Students choose by shape, and write down the letter that's under it on their own quiz. The report
has to be the one that's worked out here, whichever versions they were given.
"""
import os
import random
import subprocess
import xml.etree.ElementTree as xml
from collections import Counter
from fractions import Fraction

QUESTIONS = 402
STUDENTS = 30
VERSIONS = [1, 2, 3, 4]
PAGES = range(1, (QUESTIONS + 3) // 4 + 1)

# What the report calls each of the key's captions, in the order that breaks ties.
MISTAKES = {
    "the cut as pictured, foreshortened": "foreshortened",
    "the solid's silhouette, as pictured": "silhouette",
    "the solid's silhouette, from the front": "front silhouette",
    "one of the solid's own faces": "own face",
    "all sides and angles taken to be equal": "evened out",
    "a side too few: a face was missed": "missed face",
    "a side too many: an extra face counted": "extra face",
}
MARKS = {"✓ the true shape": "right", **MISTAKES}


def run(*arguments):
    options = ["--seed", "2027", "--questions", str(QUESTIONS), "--versions", "4"]
    command = [os.environ["PROGRAM"], *arguments, *options]
    return subprocess.run(command, check=True, capture_output=True, text=True).stdout.splitlines()


def read_row(row):
    """Returns all that's not in a choice, and then each letter's shape and caption."""
    parts = list(row)
    starts = [at for at, part in enumerate(parts) if part.get("class") in ("card", "right")]
    choices = {}
    for start, end in zip(starts, starts[1:] + [len(parts)]):
        card, outline, letter, *caption = parts[start:end]
        corners = [pair.split(",") for pair in outline.get("points").split()]
        shape = [(round(float(x) - float(card.get("x")), 1), float(y)) for x, y in corners]
        choices[letter.text] = (shape, " ".join(line.text for line in caption))
    return [(part.attrib, part.text) for part in parts[: starts[0]]], choices


def read_rows(name, version):
    roots = [xml.parse(f"pages/{name}-v{version}-{page}.svg").getroot() for page in PAGES]
    return [read_row(row) for root in roots for row in root if row.get("class") == "row"]


def letter_of(shape, choices):
    """Coordinates are saved to a tenth, so a shape that's moved can be rounded the other way."""
    [letter] = [
        letter
        for letter, (other, _) in choices.items()
        if len(other) == len(shape)
        and all(abs(a[0] - b[0]) < 0.15 and a[1] == b[1] for a, b in zip(other, shape))
    ]
    return letter


def check_versions(printed):
    for at, line in enumerate(printed[1:]):
        answers = line.split()[1:5]
        assert sorted(answers) == list("ABCD"), line
        for version, answer in zip(VERSIONS, answers):
            (picture, choices), (heading, captions) = quizzes[version][at], keys[version][at]
            assert picture == quizzes[1][at][0], line
            assert MARKS[captions[answer][1]] == "right", line
            relettered = [
                (attributes, text and text.replace(f": {answer}, ", f": {answers[0]}, "))
                for attributes, text in heading
            ]
            assert relettered == keys[1][at][0], line
            for shape, caption in keys[1][at][1].values():
                letter = letter_of(shape, choices)
                assert letter == letter_of(shape, captions) and captions[letter][1] == caption, line


def score(label, marks, misses):
    listed = f" ({', '.join(misses)})" if misses else ""
    return f"{label}: {marks.count('right')} of {len(marks)}{listed}"


def report_by_hand(papers):
    lines, marked = [f"Quiz 2027 · {QUESTIONS} questions · mixed grades", "Students"], []
    chosen, offered = Counter(), Counter()
    for name, version, letters in papers:
        marks = []
        for letter, (_, key) in zip(letters, keys[version], strict=True):
            marks.append("blank" if letter == "-" else MARKS[key[letter][1]])
            if letter != "-":
                offered.update(MARKS[caption] for _, caption in key.values())
        misses = [f"Q{number} {mark}" for number, mark in enumerate(marks, 1) if mark != "right"]
        lines.append(score(name, marks, misses))
        chosen.update(marks)
        marked.append(marks)

    lines.append("Questions")
    for number, marks in enumerate(zip(*marked), 1):
        order = sorted(MISTAKES.values(), key=lambda mark: -marks.count(mark)) + ["blank"]
        misses = [f"{mark} {marks.count(mark)}" for mark in order if mark in marks]
        lines.append(score(f"Q{number}", marks, misses))

    made = [mistake for mistake in MISTAKES.values() if chosen[mistake]]
    made.sort(key=lambda mistake: -Fraction(chosen[mistake], offered[mistake]))
    return lines + ["Mistakes"] + [f"{name}: {chosen[name]} of {offered[name]}" for name in made]


def fill_in(version, shapes):
    rows = zip(shapes, quizzes[version], strict=True)
    return "".join(letter_of(shape, choices) if shape else "-" for shape, (_, choices) in rows)


printed = run("pages")
quizzes = {version: read_rows("quiz", version) for version in VERSIONS}
keys = {version: read_rows("key", version) for version in VERSIONS}
assert len(printed) == 1 + QUESTIONS and len(os.listdir("pages")) == 2 * len(VERSIONS) * len(PAGES)
check_versions(printed)

dice = random.Random(1)
on_offer = [[None] + [shape for shape, _ in choices.values()] for _, choices in quizzes[1]]
circled = [[dice.choice(shapes) for shapes in on_offer] for _ in range(STUDENTS)]
reports = []
for turn in range(len(VERSIONS)):
    papers = []
    for seat, shapes in enumerate(circled):
        version = VERSIONS[(seat + turn) % len(VERSIONS)]
        papers.append((f"Seat {seat}", version, fill_in(version, shapes)))
    with open("class.csv", "w") as file:
        file.writelines(f"{name},{version},{letters}\n" for name, version, letters in papers)
    reports.append(run("--mark", "class.csv"))
    assert reports[-1] == report_by_hand(papers) == reports[0], turn
