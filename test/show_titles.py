#!/usr/bin/env python3
"""Saves quizzes under awkward titles, and has Chromium read and measure the pages' headings."""
import html
import json
import os
import pathlib
import shutil
import subprocess
import sys

# The widths of these letters are known, so they shouldn't be stretched, or narrowed much.
LATIN = [
    "Period 3",
    "i",
    'Prisms & pyramids: "tilt" < 90°',
    "Géométrie 3e : sections planes du cube 1",
    "Ge\u0301ome\u0301trie – Ms. O’Neil's",
    "UNIT 4 REVIEW: CROSS-SECTIONS OF SOLIDS!",
    "a" + " " * 38 + "b",
    "</title></text><!-- &amp; ]]> {x} \\n",
]
OTHERS = [
    "W" * 40,
    "Сечения многогранников",
    "立体" * 20,
    "🧊" * 40,
    "👩\u200d🏫 3",
    "الصف الثالث",
    "כיתה 3",
    "\ufdfd" * 40,
    "Ǆ" * 20,
    "‱" * 12,
    "g" + "\u0323" * 2,
    "a" + "\u0323" * 13,
    "a" + "\u0323" * 39,
    "a" + "\u0301" * 39,
]

MEASURE = """
const box = element => element.getBoundingClientRect().toJSON();
document.body.textContent = JSON.stringify(PAGES.map(source => {
  const parsed = new DOMParser().parseFromString(source, "image/svg+xml");
  const [is_broken, tab] = [parsed.querySelector("parsererror") !== null, parsed.title];
  const page = document.body.appendChild(parsed.documentElement);
  const [heading, ...others] = page.querySelectorAll(":scope > text");
  const found = {is_broken, tab, page: box(page), heading: box(heading), others: others.map(box)};
  heading.removeAttribute("textLength");
  found.stretch = found.heading.width / box(heading).width;
  [found.words, found.drawn] = [heading.textContent, heading.getNumberOfChars()];
  page.remove();
  return found;
}));
"""


def measure(browser, sources):
    pages = json.dumps(sources).replace("<", "\\u003c")
    sheet = pathlib.Path("measure.html").resolve()
    sheet.write_text(f"<!doctype html><body><script>const PAGES = {pages};{MEASURE}</script>")
    profile = f"--user-data-dir={sheet.parent}/profile"
    command = [browser, "--headless", "--no-sandbox", profile, "--dump-dom", sheet.as_uri()]
    shown = subprocess.run(command, check=True, capture_output=True, timeout=120).stdout.decode()
    return json.loads(html.unescape(shown.split("<body>")[1].split("</body>")[0]))


def check(title, words, found):
    about = (words, found)
    heading, page = found["heading"], found["page"]
    assert not found["is_broken"] and found["words"] == words, about
    assert found["tab"] == " ".join(words.split()), about
    assert found["drawn"] == len(words.encode("utf-16-le")) // 2, about
    assert page["left"] < heading["left"] < heading["right"] < page["right"], about
    assert page["top"] < heading["top"], about
    for other in found["others"]:
        assert heading["right"] + 5 < other["left"] or heading["bottom"] < other["top"], about
    if title in LATIN:
        assert 0.95 < found["stretch"] < 1.05, about


def run(*arguments):
    return subprocess.run([os.environ["PROGRAM"], *arguments], capture_output=True)


refused = run("pages", "--title", "Géométrie".encode("latin-1"))
assert refused.returncode == 2 and b"--title" in refused.stderr and not os.path.exists("pages")

cases = []
for title in LATIN + OTHERS:
    for versions in [1, 2]:
        ran = run("pages", "-s", "7", "-n", "1", "--versions", str(versions), "--title", title)
        assert ran.returncode == 0 and ran.stdout.decode().startswith(f"{title}\nQuiz 7\n"), ran
        assert len(os.listdir("pages")) == 2 * versions, title
        for path in pathlib.Path("pages").iterdir():
            words = f"{title}: Key" if path.name.startswith("key") else title
            cases.append((title, words, path.read_bytes().decode()))

browser = shutil.which("chromium")
if browser is None:
    pathlib.Path(os.environ["SKIP_FILE"]).write_text("Chromium isn't installed")
    sys.exit()

measured = measure(browser, [source for _, _, source in cases])
for (title, words, _), found in zip(cases, measured, strict=True):
    check(title, words, found)
