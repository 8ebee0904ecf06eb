#!/usr/bin/env python3
"""Answers a long quiz from its saved pictures alone, and compares those answers with the key's.

The sheet in each picture is really a square, so stretching the picture until it's square again
gives the cut's true shape. Points are complex numbers here. It also checks that the pictures can be
read at their printed size, and that the key's picture and captions go with the quiz's.
"""
import os
import subprocess
import xml.etree.ElementTree as xml

QUESTIONS = 2000
MILLIMETER = 4
ROW_HEIGHT = 228
ROUNDING = 0.15  # Coordinates are saved to a tenth, so a length can be off by this much.


def with_class(parent, *names):
    return [element for element in parent.iter() if element.get("class") in names]


def points(element):
    return [complex(*map(float, pair.split(","))) for pair in element.get("points").split()]


def rows(name):
    for page in range(1, QUESTIONS // 4 + 1):
        root = xml.parse(f"pages/{name}-{page}.svg").getroot()
        check_rows_fit_the_page(root)
        yield from with_class(root, "row")


def check_rows_fit_the_page(page):
    tops = [float(row.get("transform")[:-1].split()[1]) for row in with_class(page, "row")]
    heights = [float(text.get("y")) for text in page if text.get("y")]
    footer = max(heights)
    assert max(y for y in heights if y != footer) < tops[0]
    assert all(top + ROW_HEIGHT <= below for top, below in zip(tops, tops[1:] + [footer]))
    assert footer < float(page.get("viewBox").split()[3])


def cross(a, b):
    return (a.conjugate() * b).imag


def sides(polygon):
    return list(zip(polygon, polygon[1:] + polygon[:1]))


def pictured_cut(row):
    return [points(side)[0] for side in with_class(row, "cut", "cut behind")]


def true_shape(row):
    origin, right, _, top = points(with_class(row, "sheet")[0])
    across, up = right - origin, top - origin
    corners = [corner - origin for corner in pictured_cut(row)]
    return [complex(cross(corner, up), cross(across, corner)) for corner in corners]


def standardized(polygon):
    middle = sum(polygon) / len(polygon)
    spread = sum(abs(point - middle) ** 2 for point in polygon) ** 0.5
    return [(point - middle) / spread for point in polygon]


def closest_fit(a, b):
    """Lays one polygon on the other in every way. The closest fit is 1 for the same shape."""
    if len(a) != len(b):
        return 0
    a, b = standardized(a), standardized(b)
    mirrored = [point.conjugate() for point in b]
    return max(
        abs(sum(p * q.conjugate() for p, q in zip(a, order[start:] + order[:start])))
        for order in (b, b[::-1], mirrored, mirrored[::-1])
        for start in range(len(a))
    )


def check_fits_its_row(row):
    first_card = float(with_class(row, "card", "right")[0].get("x"))
    for element in row.iter():
        if element.get("points"):
            right = 760 if element.get("class") == "choice" else first_card
            assert all(0 < p.real < right and 0 < p.imag < ROW_HEIGHT for p in points(element))


def is_inside(point, polygon):
    turns = [cross(end - start, point - start) for start, end in sides(polygon)]
    return min(turns) > 0 or max(turns) < 0


def check_picture_is_readable(row):
    sheet, cut = points(with_class(row, "sheet")[0]), pictured_cut(row)
    assert [tuple(points(side)) for side in with_class(row, "cut", "cut behind")] == sides(cut)
    dots = with_class(row, "crossing")
    assert [complex(float(dot.get("cx")), float(dot.get("cy"))) for dot in dots] == cut
    assert all(is_inside(corner, sheet) for corner in cut)
    assert min(abs(end - start) for start, end in sides(cut)) >= 3 * MILLIMETER

    # A circle on the sheet is drawn as an ellipse. Its proportions say how squarely it's seen.
    across, up = sheet[1] - sheet[0], sheet[3] - sheet[0]
    smaller, larger = sorted([abs(across + 1j * up), abs(across - 1j * up)])
    assert 0.345 < (larger - smaller) / (larger + smaller) < 0.755


def check_only_hidden_lines_are_dashed(row):
    seen = {frozenset(side) for face in with_class(row, "face") for side in sides(points(face))}
    assert all(frozenset(points(line)) in seen for line in with_class(row, "cut"))
    dashed = with_class(row, "cut behind", "hidden")
    assert not any(frozenset(points(line)) in seen for line in dashed)


def check_choices_are_readable(choices):
    width = 23.5 * MILLIMETER
    for choice in choices:
        assert abs(max(abs(a - b) for a in choice for b in choice) - width) < 2 * ROUNDING
        assert min(abs(end - start) for start, end in sides(choice)) > 0.16 * width - ROUNDING


def words_under_cards(row):
    """Goes by where things are on the page, and not by their order in the file."""
    cards, choices = with_class(row, "card", "right"), with_class(row, "choice")
    texts = sorted((text for text in row if text.text), key=lambda text: float(text.get("y")))
    words, last_right = [], 0
    for card, choice in zip(cards, choices, strict=True):
        left, top = float(card.get("x")), float(card.get("y"))
        right, bottom = left + float(card.get("width")), top + float(card.get("height"))
        assert left > last_right
        assert all(left < p.real < right and top < p.imag < bottom for p in points(choice))
        below = [text for text in texts if float(text.get("y")) > bottom]
        words.append(" ".join(text.text for text in below if left < float(text.get("x")) < right))
        last_right = right
    return words


def check_key_pulls_apart_the_same_cut(asked, answered):
    cap = points(with_class(answered, "cap")[0])
    pairs = zip(standardized(cap), standardized(pictured_cut(asked)), strict=True)
    assert all(abs(a - b) < 0.01 for a, b in pairs)
    assert min(abs(end - start) for start, end in sides(cap)) >= 3 * MILLIMETER

    # Each corner is joined to the other piece, which has moved without turning.
    guides = [points(guide) for guide in with_class(answered, "guide")]
    moves = [end - start for start, end in guides]
    assert [start for start, _ in guides] == cap
    assert all(abs(move - moves[0]) < 2 * ROUNDING for move in moves)
    painted_later = list(answered)[list(answered).index(with_class(answered, "cap")[0]) :]
    faces = [points(face) for face in painted_later if face.get("class") == "face"]
    assert faces and not any(is_inside(corner, face) for corner in cap for face in faces)


def check_captions(asked, answered, choices, answer):
    captions = words_under_cards(answered)
    assert [caption[0] for caption in captions] == words_under_cards(asked) == list("ABCD")
    captions = [caption[2:] for caption in captions]
    assert len(set(captions)) == 4 and captions[answer] == "✓ the true shape"
    foreshortened = choices[captions.index("the cut as pictured, foreshortened")]
    assert closest_fit(foreshortened, pictured_cut(asked)) > 0.9999


command = [os.environ["PROGRAM"], "pages", "--seed", "2027", "--questions", str(QUESTIONS)]
printed = subprocess.run(command, check=True, capture_output=True, text=True).stdout.splitlines()[1:]
quiz, key = list(rows("quiz")), list(rows("key"))
assert len(printed) == len(quiz) == len(key) == QUESTIONS

for line, asked, answered in zip(printed, quiz, key):
    choices = [points(choice) for choice in with_class(asked, "choice")]
    fits = [closest_fit(true_shape(asked), choice) for choice in choices]
    answer = fits.index(max(fits))
    assert fits[answer] > 0.9999 and sorted(fits)[-2] < 0.998, (line, fits)

    assert line.split()[1] == "ABCD"[answer], line
    assert [points(choice) for choice in with_class(answered, "choice")] == choices, line
    assert with_class(answered, "card", "right")[answer].get("class") == "right", line
    assert f": {'ABCD'[answer]}, " in with_class(answered, "heading")[0].text, line
    try:
        check_fits_its_row(asked)
        check_fits_its_row(answered)
        check_picture_is_readable(asked)
        check_only_hidden_lines_are_dashed(asked)
        check_only_hidden_lines_are_dashed(answered)
        check_choices_are_readable(choices)
        check_key_pulls_apart_the_same_cut(asked, answered)
        check_captions(asked, answered, choices, answer)
    except (AssertionError, ValueError) as error:
        raise AssertionError(line) from error
