#!/usr/bin/env python3
"""Answers a long quiz from its saved pictures alone, and compares those answers with the key's.

The sheet in each picture is really a square, so stretching the picture until it's square again
gives the cut's true shape. Points are complex numbers here.
"""
import os
import subprocess
import xml.etree.ElementTree as xml

QUESTIONS = 2000


def with_class(parent, *names):
    return [element for element in parent.iter() if element.get("class") in names]


def points(element):
    return [complex(*map(float, pair.split(","))) for pair in element.get("points").split()]


def rows(name):
    for page in range(1, QUESTIONS // 4 + 1):
        yield from with_class(xml.parse(f"pages/{name}-{page}.svg").getroot(), "row")


def cross(a, b):
    return (a.conjugate() * b).imag


def true_shape(row):
    origin, right, _, top = points(with_class(row, "sheet")[0])
    across, up = right - origin, top - origin
    corners = [points(side)[0] - origin for side in with_class(row, "cut", "cut behind")]
    return [complex(cross(corner, up), cross(across, corner)) for corner in corners]


def standardized(polygon):
    middle = sum(polygon) / len(polygon)
    spread = sum(abs(point - middle) ** 2 for point in polygon) ** 0.5
    return [(point - middle) / spread for point in polygon]


def closest_fit(a, b):
    """Lays one polygon on the other in every way. The closest fit is 1 for the same shape."""
    if len(a) != len(b):
        return 0
    a, b = standardized(a), standardized(b)
    mirrored = [point.conjugate() for point in b]
    return max(
        abs(sum(p * q.conjugate() for p, q in zip(a, order[start:] + order[:start])))
        for order in (b, b[::-1], mirrored, mirrored[::-1])
        for start in range(len(a))
    )


def check_fits_its_row(row):
    for element in row.iter():
        if element.get("points"):
            assert all(0 < p.real < 760 and 0 < p.imag < 228 for p in points(element))


command = [os.environ["PROGRAM"], "pages", "--seed", "2027", "--questions", str(QUESTIONS)]
printed = subprocess.run(command, check=True, capture_output=True, text=True).stdout.splitlines()[1:]
quiz, key = list(rows("quiz")), list(rows("key"))
assert len(printed) == len(quiz) == len(key) == QUESTIONS

for line, asked, answered in zip(printed, quiz, key):
    choices = [points(choice) for choice in with_class(asked, "choice")]
    fits = [closest_fit(true_shape(asked), choice) for choice in choices]
    answer = fits.index(max(fits))
    assert fits[answer] > 0.9999 and sorted(fits)[-2] < 0.998, (line, fits)

    assert line.split()[1] == "ABCD"[answer], line
    assert [points(choice) for choice in with_class(answered, "choice")] == choices, line
    assert with_class(answered, "card", "right")[answer].get("class") == "right", line
    assert f": {'ABCD'[answer]}, " in with_class(answered, "heading")[0].text, line
    check_fits_its_row(asked)
    check_fits_its_row(answered)
