#!/usr/bin/env python3
"""Solves the built program's sheets from what a browser draws, and compares that with their keys."""
import math
import os
import re
import subprocess
import sys
from collections import Counter
from concurrent.futures import ThreadPoolExecutor
from itertools import combinations
from pathlib import Path
from typing import NamedTuple
from xml.etree import ElementTree

import browser


class Case(NamedTuple):
    """What a sheet and its key were asked to be."""

    level: str
    seed: int
    paper: str
    style: str  # "color" or "outline"
    number: int | None = None  # in a set


LEVELS = ["easy", "medium", "hard"]
ANSWERS = {
    ("easy", 19): "DACBE", ("easy", 110): "BADCE", ("easy", 63): "ECDAB",
    ("medium", 1): "CEBDAF", ("hard", 77): "GFACBEHD",
}
IN_COLOR = [
    *(Case(level, seed, "a4", "color") for level in LEVELS for seed in range(8) if (level, seed) not in ANSWERS),
    *(Case(level, seed, paper, "color") for level, seed in ANSWERS for paper in ["a4", "letter"]),
]
IN_OUTLINES = [
    Case("easy", 158, "a4", "outline"), Case("easy", 8, "letter", "outline"),
    Case("medium", 1, "a4", "outline"), Case("medium", 751, "letter", "outline"),
    Case("hard", 77, "letter", "outline"), *(Case("hard", seed, "a4", "outline") for seed in range(4)),
]
STYLE_OPTIONS = {"color": [], "outline": ["--outline"]}
PAPERS = {"a4": (210, 297), "letter": (215.9, 279.4)}  # in millimeters

# Each of these uses only some of those before it.
SCRIPTS = ["geometry.js", "pixels.js", "paint.js", "marks.js", "outlines.js", "look.js"]

# These two grow, and the rest dwindle. Each sheet's legend has to say the same.
GROWING = {"scarf", "painting"}
LABELS = {
    "candles": "Candles burn down", "cake": "Cake gets eaten", "scarf": "The scarf grows",
    "balloons": "Balloons pop", "lemonade": "Lemonade is drunk", "painting": "Flowers get painted",
    "presents": "Presents get opened",
}
WORDS = {
    "candles": "candle", "cake": "cake", "scarf": "scarf", "balloons": "balloons",
    "lemonade": "lemonade", "painting": "painting", "presents": "presents",
}


def make_pages(job, case):
    """A job is the work of one browser, and its files are named after it."""
    sheet, key = Path(f"{job}-sheet.svg"), Path(f"{job}-key.svg")
    options = ["--level", case.level, "--seed", str(case.seed), "--paper", case.paper, *STYLE_OPTIONS[case.style]]
    subprocess.run([os.environ["PROGRAM"], *options, "--out", sheet, "--key", key], check=True)
    pages = [file.read_text(encoding="utf-8") for file in [sheet, key]]
    for page in pages:
        ElementTree.fromstring(page)  # A viewer shows nothing of a file that isn't well formed.
    return pages


def look_at(job, style, pages):
    """Returns look.js's report on each page."""
    templates = "".join(f"<template>{page}</template>" for page in pages)
    script = "".join(Path(__file__).with_name(file).read_text() for file in SCRIPTS) + f"reportOnPages('{style}');"
    return browser.ask(job, f"<meta charset=utf-8><body>{templates}", script, window_width=900)


def is_earlier(prop, first, second):
    if prop not in first or prop not in second:
        return False
    return first[prop] < second[prop] if prop in GROWING else first[prop] > second[prop]


def orders(counts, props):
    """Yields every order of the letters in which none of these objects goes backward."""
    if not counts:
        yield ""
    for letter, seen in counts.items():
        rest = {other: counts[other] for other in counts if other != letter}
        if not any(is_earlier(prop, later, seen) for prop in props for later in rest.values()):
            yield from (letter + order for order in orders(rest, props))


def middle(area):
    return (area["left"] + area["right"]) / 2, (area["top"] + area["bottom"]) / 2


def distance(area, other):
    """From the middle of one area to the nearest point of another."""
    x, y = middle(area)
    return math.hypot(max(other["left"] - x, 0, x - other["right"]), max(other["top"] - y, 0, y - other["bottom"]))


def is_on_paper(area, paper, margin=0):
    width, height = PAPERS[paper]
    return margin < area["left"] < area["right"] < width - margin and margin < area["top"] < area["bottom"] < height - margin


def overlap(a, b):
    return a["left"] < b["right"] and b["left"] < a["right"] and a["top"] < b["bottom"] and b["top"] < a["bottom"]


def gap(a, b):
    across = max(a["left"] - b["right"], 0, b["left"] - a["right"])
    return math.hypot(across, max(a["top"] - b["bottom"], 0, b["top"] - a["bottom"]))


def is_read_before(first, second):
    is_level = abs(middle(first)[1] - middle(second)[1]) < 5
    return first["right"] < second["left"] if is_level else first["bottom"] < second["top"]


def in_reading_order(things, paper):
    """Sorts things by where they lie, left to right and then down, which has to be beyond doubt."""
    ordered = sorted(things, key=lambda thing: sum(is_read_before(other["area"], thing["area"]) for other in things))
    areas = [thing["area"] for thing in ordered]
    assert all(is_on_paper(area, paper) for area in areas), f"one of these runs off the paper: {areas}"
    assert all(is_read_before(*pair) for pair in combinations(areas, 2)), f"these aren't in rows: {areas}"
    return ordered


def check_paper(page, paper):
    """A page has to be the paper's size, and a Letter page's drawing has to be well inside it."""
    assert math.dist((page["paper"]["right"], page["paper"]["bottom"]), PAPERS[paper]) < 0.05, page["paper"]
    assert abs(page["stretch"] - 1) < 0.001, "the drawing is stretched"
    if paper == "letter":
        ink = page["paint"]["inkedArea"]
        assert is_on_paper(ink, paper, margin=6), f"the drawing is too near an edge: {ink}"
        assert math.dist(middle(ink), middle(page["paper"])) < 1.5, f"the drawing isn't centered: {ink}"


def check_layout(sheet, key, answer):
    """The photos have to lie in the right places, each with its own letter and caption."""
    on_sheet, on_key = ("".join(photo["letter"] for photo in page["photos"]) for page in [sheet, key])
    assert on_sheet not in [answer, answer[::-1]], "the sheet isn't shuffled"
    assert on_sheet == "ABCDEFGH"[: len(answer)], f"the sheet reads {on_sheet}"
    assert on_key == answer, f"the key's photos read {on_key}, and not {answer}"

    for photos in [sheet["photos"], key["photos"]]:
        for photo in photos:
            nearest = min(photos, key=lambda other: distance(photo["letterArea"], other["area"]))
            assert nearest is photo, f"the letter {photo['letter']} is beside photo {nearest['letter']}"

    for reason, photo in zip(key["reasons"], key["photos"]):
        is_below = middle(reason["area"])[1] > photo["area"]["bottom"]
        assert is_below and distance(reason["area"], photo["area"]) < 10, f"{reason['words']!r} isn't under its photo"


def check_instructions(case, sheet, props):
    """The hint has to be the level's, and the legend and the answer boxes have to say which way time runs."""
    hint = "One thing is enough to tell you." if case.level == "easy" else "No one thing will tell you."
    assert any(text["words"].endswith(f"? {hint}") for text in sheet["texts"]), "the hint is missing"

    assert sorted(entry["name"] for entry in sheet["legend"]) == sorted(props), "the legend isn't this party's"
    for entry in sheet["legend"]:
        prop, (left, right) = entry["name"], entry["counts"]
        assert entry["labels"] == [LABELS[prop]], f"{prop} is labeled {entry['labels']}"
        assert min(left, right) > 0, f"the legend doesn't show {prop} twice"
        assert is_earlier(prop, {prop: left}, {prop: right}), f"the legend takes {prop} from {left} to {right}"

    photo_count = len(sheet["photos"])
    assert sheet["answerRow"] == ["First", *["box"] * photo_count, "Last"], sheet["answerRow"]
    arrow_count = len(props) + photo_count - 1
    assert sheet["arrowsPointRight"] == [True] * arrow_count, "an arrow points back"
    check_lines(sheet["lines"], box=photo_count, arrow=arrow_count, name=1 if case.number else 0)


def check_ink(outlines):
    """Smoothing turns the very edge of a line gray, but there mustn't be a patch of gray, or much black."""
    assert outlines["colored"] == 0, f"{outlines['colored']} pixels are in color"
    assert outlines["largestGray"] < 0.25, f"there's a gray patch of {outlines['largestGray']:.2f} mm"
    assert outlines["largestBlack"] < 2, f"there's a black patch of {outlines['largestBlack']:.1f} mm"
    assert outlines["shareBlack"] < 0.1, f"{outlines['shareBlack']:.0%} of the page is black"


def check_paint(page, style, thing_count):
    """A hidden object has to leave no trace, and each thing that's counted has to be plain to see."""
    paint, outlines = page["paint"], page["outlines"]
    assert paint["fromHidden"] == 0, f"hidden objects show in {paint['fromHidden']} pixels"
    shares = paint["sharesPainted"]
    assert len(shares) == thing_count
    if style == "color":
        assert min(shares) > 0.25, f"a thing to count stands out in only {min(shares):.0%} of its area"
        return

    check_ink(outlines)
    for thing in outlines["things"]:
        assert thing["shareEdged"] > 0.85, f"a thing to count has a line around only {thing['shareEdged']:.0%} of it"
        assert thing["shareBlank"] > 0.5, f"a thing to count is only {thing['shareBlank']:.0%} white"


def check_bubbles(page, measure_count):
    """In outlines, only its three bubbles tell a measure of lemonade from the rest of the jug."""
    measures = [thing["bubbles"] for thing in page["outlines"]["things"] if thing["bubbles"] is not None]
    assert len(measures) == measure_count, f"{len(measures)} of {measure_count} measures of lemonade were found"
    for widths in measures:
        assert len(widths) == 3, f"a measure of lemonade shows {len(widths)} bubbles"
        assert min(widths) > 0.25, f"a bubble is only {min(widths):.2f} mm wide inside"


def check_texts(texts, paper):
    """Every character has to be readable, whether it's a photo's letter, a number or part of a word."""
    for text in texts:
        words = text["words"]
        assert is_on_paper(text["area"], paper), f"{words!r} isn't all on the paper"
        assert text["isUpright"], f"{words!r} is turned or backward"
        assert text["size"] >= 2.5, f"{words!r} is in type of only {text['size']:.1f} mm"
        assert text["shareClear"] > 0.9, f"a character of {words!r} is only {text['shareClear']:.0%} clear"

    for first, second in combinations(texts, 2):
        assert not overlap(first["area"], second["area"]), f"{first['words']!r} runs into {second['words']!r}"


def check_lines(lines, **expected):
    """Each of the key's circles, and each of the sheet's boxes, arrows and lines, has to be plain to see."""
    assert Counter(line["kind"] for line in lines) == Counter(expected), f"there should be {expected}"
    for line in lines:
        # A circle lies on a busy picture, so it has to be thicker, and numbers cover some of it.
        least_width, least_share = (0.5, 0.7) if line["kind"] == "link" else (0.25, 0.9)
        assert line["width"] >= least_width, f"a line of class {line['kind']} is only {line['width']:.2f} mm wide"
        assert line["shareClear"] > least_share, f"a line of class {line['kind']} is only {line['shareClear']:.0%} clear"


def check_additions(sheet, key, number):
    """In a set, both pages gain their number and the sheet a name line, all with room around them."""
    assert list(sheet["added"]) == ([f"Puzzle {number}", "Name:", "line"] if number else []), sheet["added"]
    assert list(key["added"]) == ([f"Puzzle {number}"] if number else []), key["added"]
    for page in [sheet, key]:
        for name, area in page["added"].items():
            nearest = min(gap(area, other) for other in page["otherAreas"])
            assert nearest >= 4, f"{name!r} is only {nearest:.1f} mm from something else"

    if number:
        label, line = sheet["added"]["Name:"], sheet["added"]["line"]
        assert line["right"] - line["left"] >= 50, f"the name line is too short: {line}"
        assert label["right"] <= line["left"] and gap(label, line) < 3, "the line doesn't follow its label"


def circled(photo, link, style):
    """Returns the object in the ring that carries this link's number."""
    found = [ring["props"] for ring in photo["rings"] if ring["numbers"] == [str(link)]]
    if style == "outline":
        # Two rings around the same object pass under both of their numbers, which misleads nobody.
        found = list({tuple(ring["props"]) for ring in photo["rings"] if str(link) in ring["numbers"]})

    assert [len(props) for props in found] == [1], f"{photo['letter']} has {photo['rings']} for link {link}"
    return found[0][0]


def check_links(key, style, answer, counts):
    """Each link has to circle one object in both of its photos, and its caption has to give the true counts."""
    assert [reason["number"] for reason in key["reasons"]] == [str(link) for link in range(1, len(answer))]
    assert sum(len(photo["rings"]) for photo in key["photos"]) == 2 * len(key["reasons"])
    check_lines(key["lines"], link=2 * (len(answer) - 1))
    for link, reason in enumerate(key["reasons"], 1):
        first, second = answer[link - 1 : link + 1]
        prop, again = (circled(photo, link, style) for photo in key["photos"][link - 1 : link + 1])
        assert prop == again and is_earlier(prop, counts[first], counts[second]), f"link {link} proves nothing"
        ending = f"{WORDS[prop]}: {counts[first][prop]} in {first}, then {counts[second][prop]} in {second}."
        assert reason["words"].endswith(ending), f"{reason['words']!r} should end with {ending!r}"


def check_key_photos(sheet, key, answer, counts):
    """The key has to have the sheet's own photos, with nothing in them hidden by its marks."""
    sources = {photo["letter"]: photo["source"] for photo in sheet["photos"]}
    assert [(photo["letter"], photo["source"]) for photo in key["photos"]] == [
        (letter, sources[letter]) for letter in answer
    ], "the key's photos aren't the sheet's"

    for photo in key["photos"]:
        uncovered = {name: count for name, count in photo["counts"].items() if count}
        assert uncovered == counts[photo["letter"]], f"the key's marks hide something in {photo['letter']}"


def check_solution(level, props, answer, counts):
    """The key's order has to be the only one, and to take as many objects as the level promises."""
    assert list(orders(counts, props)) == [answer], f"{answer} isn't the one order for {counts}"

    def are_enough(count):
        return any(all(order == answer for order in orders(counts, some)) for some in combinations(props, count))

    assert are_enough(1) == (level == "easy"), "one object is enough on the easy level alone"
    assert not are_enough({"easy": 0, "medium": 2, "hard": 3}[level]), "too few objects are enough"


def check_things(sheet, key, style, counts):
    """Each thing that's counted, in the photos or the legend, has to show in the pixels."""
    in_photos = sum(map(Counter, counts.values()), Counter())
    in_legend = Counter({entry["name"]: sum(entry["counts"]) for entry in sheet["legend"]})
    for page, things in [(sheet, in_photos + in_legend), (key, in_photos)]:
        check_paint(page, style, things.total())
        if style == "outline":
            check_bubbles(page, things["lemonade"])


def check_hiding(photo):
    """A photo has to hide something, and leave nothing half in view."""
    in_view = [prop for prop in photo["props"].values() if prop["isGlimpsed"]]
    assert all(prop["isWhole"] for prop in in_view), f"{photo['letter']} half hides something"
    assert len(in_view) < len(photo["props"]), f"{photo['letter']} hides nothing"


def counts_in(photo):
    return {name: prop["count"] for name, prop in photo["props"].items() if prop["isGlimpsed"]}


def check_page(case, page):
    """A sheet or a key has to fit its paper, be readable, and end with its level and seed."""
    assert page["foot"] == f"Level: {case.level}. Seed: {case.seed}.", page["foot"]
    check_paper(page, case.paper)
    check_texts(page["texts"], case.paper)


def as_read(page, paper):
    """The page with its photos and captions in the order in which they lie, whatever their order in the file."""
    return {**page, **{part: in_reading_order(page[part], paper) for part in ["photos", "reasons"] if part in page}}


def solve(case, sheet, key):
    """Reads a puzzle off its pages, and puts it through every check. Returns each object and count in view."""
    sheet, key = as_read(sheet, case.paper), as_read(key, case.paper)
    props = list(sheet["photos"][0]["props"])
    counts = {photo["letter"]: counts_in(photo) for photo in sheet["photos"]}
    answer = key["order"].replace(" → ", "")
    assert answer == ANSWERS.get((case.level, case.seed), answer), f"the answer has changed to {answer}"

    for page in [sheet, key]:
        check_page(case, page)
    check_additions(sheet, key, case.number)
    check_layout(sheet, key, answer)

    for photo in sheet["photos"]:
        check_hiding(photo)
    check_things(sheet, key, case.style, counts)
    check_instructions(case, sheet, props)
    check_solution(case.level, props, answer, counts)

    check_key_photos(sheet, key, answer, counts)
    check_links(key, case.style, answer, counts)
    return {(prop, count) for seen in counts.values() for prop, count in seen.items()}


def check_list(page, paper, style, lines):
    """Read across and then down, a page of the marking list has to have just these lines."""
    check_paper(page, paper)
    check_texts(page["texts"], paper)
    words = [text["words"] for text in in_reading_order(page["texts"], paper)]
    assert words == " ".join(["Answers Puzzle Level Seed Answer", *lines]).split(), words
    if style == "outline":
        check_ink(page["outlines"])


def solve_singles(job, cases):
    """Returns each object and count that was in view. The cases have to be in one style."""
    [style] = {case.style for case in cases}
    seen = look_at(job, style, [page for case in cases for page in make_pages(job, case)])
    counted = set()
    for case, sheet, key in zip(cases, seen[::2], seen[1::2], strict=True):
        print(case, file=sys.stderr)
        counted |= solve(case, sheet, key)
    return counted


def solve_set(paper, style):
    """Looks at a full page of the list, and a puzzle of each level, with the longest numbers and seeds."""
    command = [os.environ["PROGRAM"], "--level", "mixed", "--count", "100", "--seed", "18446744073709550000"]
    lines = subprocess.run([*command, "--list"], check=True, capture_output=True, text=True).stdout.splitlines()
    job = f"set-{paper}-{style}"
    files = [Path(f"{job}-{kind}.html") for kind in ["class", "keys"]]
    subprocess.run([*command, *STYLE_OPTIONS[style], "--paper", paper, "--out", files[0], "--key", files[1]], check=True)
    sheets, keys = (re.findall(r"<svg xmlns.*?</svg>(?=<svg xmlns|\n</body>)", file.read_text(encoding="utf-8"), re.S) for file in files)

    numbers = [1, 35, 100]
    pairs = [page for number in numbers for page in [sheets[number - 1], keys[3 + number - 1]]]
    list_page, *seen = look_at(job, style, [keys[1], *pairs])
    check_list(list_page, paper, style, lines[40:80])
    for number, sheet, key in zip(numbers, seen[::2], seen[1::2], strict=True):
        listed_number, level, seed, answer = lines[number - 1].split()
        case = Case(level, int(seed), paper, style, number)
        print(case, file=sys.stderr)
        assert listed_number == str(number) and key["order"] == " → ".join(answer), "the list doesn't match the key"
        solve(case, sheet, key)


def main():
    browser.skip_if_missing()

    # Painting is slow, so each level, each set and each half of the outlines has a browser of its own.
    with ThreadPoolExecutor() as pool:
        in_color = [pool.submit(solve_singles, level, [case for case in IN_COLOR if case.level == level]) for level in LEVELS]
        sets = [pool.submit(solve_set, *kind) for kind in [("a4", "color"), ("letter", "color"), ("letter", "outline")]]
        in_outlines = [pool.submit(solve_singles, f"outline-{half}", IN_OUTLINES[half::2]) for half in [0, 1]]

    for solved in sets:
        solved.result()

    for jobs in [in_color, in_outlines]:
        counted = set().union(*(solved.result() for solved in jobs))
        unseen = {(prop, count) for prop in WORDS for count in range(1, 7)} - counted
        assert not unseen, f"these puzzles never show {sorted(unseen)}, so add some"


main()
