#!/usr/bin/env python3
"""Has a browser print the built program's files with its default settings, and reads the PDFs.

Each page has to fill exactly one side of its paper, and that side has to have just that page's words.
In outlines, the printer mustn't be asked for any paint but black and white.
On screen, a set's pages have to lie one below another.
"""
import html
import math
import os
import re
import subprocess
import zlib
from concurrent.futures import ThreadPoolExecutor
from pathlib import Path

import browser

PAPERS = {"a4": (595.3, 841.9), "letter": (612, 792)}  # in points

# The options, the paper, and how many sides the sheets and the keys take.
RUNS = [
    ("--level hard --seed 77 --paper letter", "letter", 1, 1),
    ("--level easy --seed 1 --count 30 --paper letter", "letter", 30, 31),
    ("--level mixed --seed 18446744073709551600 --count 41", "a4", 41, 43),
    ("--seed 1 --count 1", "a4", 1, 2),
    ("--outline --seed 751 --paper letter", "letter", 1, 1),
    ("--level easy --seed 2786 --count 1 --outline", "a4", 1, 2),
    ("--level mixed --seed 1 --count 3 --paper letter --outline", "letter", 3, 4),
]

MEASURE_PAGES = """
document.body.textContent = JSON.stringify([...document.querySelectorAll("svg:not(svg svg)")].map((page) => page.getBoundingClientRect()));
"""


def check_screen(file, page_count):
    # In this window, three pages would fit side by side.
    boxes = browser.ask(f"{file.stem}-on-screen", file.read_text(encoding="utf-8"), MEASURE_PAGES, window_width=2600)
    assert len(boxes) == page_count
    for above, below in zip(boxes, boxes[1:]):
        assert above["left"] == below["left"] and above["top"] < above["bottom"] <= below["top"], (above, below)


class Pdf:
    """Only knows PDF as Chromium writes it."""

    def __init__(self, data):
        self.objects = dict(re.findall(rb"(\d+) 0 obj\n(.*?)\nendobj\n", data, re.S))
        [catalog] = [body for body in self.objects.values() if body.startswith(b"<</Type /Catalog")]
        self.sides = self.leaves(self.follow(catalog, b"Pages"))

    def follow(self, body, name):
        return self.objects[re.search(rb"/%s (\d+) 0 R" % name, body)[1]]

    def stream(self, body, name):
        return zlib.decompressobj().decompress(self.follow(body, name).partition(b" stream\n")[2])

    def leaves(self, node):
        kids = re.search(rb"/Kids \[(.*?)\]", node, re.S)
        if not kids:
            return [node]
        return [leaf for kid in re.findall(rb"(\d+) 0 R", kids[1]) for leaf in self.leaves(self.objects[kid])]

    def characters(self, side, font):
        """What each of a font's glyphs stands for."""
        table = self.stream(self.follow(side, font), b"ToUnicode").partition(b"endcodespacerange")[2]
        characters = {}
        for first, last, start in re.findall(rb"<(\w+)>(?: <(\w+)>)? <(\w+)>\n", table):
            for i in range(int(last or first, 16) - int(first, 16) + 1):
                characters[int(first, 16) + i] = chr(int(start, 16) + i)
        return characters

    def words(self, side):
        words = ""
        for font, glyphs in re.findall(rb"/(F\d+) [\d.]+ Tf|<(\w+)> Tj", self.stream(side, b"Contents")):
            if font:
                characters = self.characters(side, font)
            words += "".join(characters[int(glyph, 16)] for glyph in re.findall(rb"....", glyphs))
        return words

    def paints(self, side):
        """The red, green and blue of each paint that's chosen for lines or for filling."""
        return set(re.findall(rb"([\d.]+ [\d.]+ [\d.]+) (?:RG|rg)\b", self.stream(side, b"Contents")))

    def background(self, side):
        """The left, bottom, right and top of the first white rectangle, in points."""
        drawing, _, rest = self.stream(side, b"Contents").partition(b"1 1 1 RG 1 1 1 rg\n")
        x, y, width, height = map(float, re.search(rb"(?m)^(.*) re\nf$", rest)[1].split())
        moves = [[]]
        for line in drawing.splitlines():
            if line == b"q":
                moves.append([])
            elif line == b"Q":
                moves.pop()
            elif line.endswith(b" cm"):
                moves[-1].append([float(number) for number in line.split()[:6]])

        corners = [(x, y + height), (x + width, y)]
        for a, b, c, d, e, f in reversed(sum(moves, [])):
            corners = [(a * x + c * y + e, b * x + d * y + f) for x, y in corners]
        return [*corners[0], *corners[1]]


def check(file, paper, side_count, is_outlined):
    pages = re.split("<svg xmlns=", file.read_text(encoding="utf-8"))[1:]
    pdf = Pdf(browser.print_to_pdf(file))
    assert len(pdf.sides) == len(pages) == side_count, f"{file} has {len(pages)} pages on {len(pdf.sides)} sides"

    for number, (page, side) in enumerate(zip(pages, pdf.sides), 1):
        where = f"side {number} of {file}"
        size = [float(edge) for edge in re.search(rb"/MediaBox \[(.*?)\]", side)[1].split()]
        assert math.dist(size, [0, 0, *PAPERS[paper]]) < 1, f"{where} is {size}"
        assert math.dist(pdf.background(side), size) < 1, f"the page lies at {pdf.background(side)} on {where}"
        written = html.unescape("".join(re.findall("<text [^>]*>([^<]*)", page)))
        assert pdf.words(side) == written, f"{where} says {pdf.words(side)!r}"
        assert (pdf.paints(side) == {b"0 0 0", b"1 1 1"}) == is_outlined, f"{where} is in {pdf.paints(side)}"

    if file.suffix == ".html":
        check_screen(file, side_count)


def main():
    browser.skip_if_missing()

    checks = []
    for i, (options, paper, sheet_sides, key_sides) in enumerate(RUNS):
        kind = "html" if "--count" in options else "svg"
        sheets, keys = Path(f"sheets{i}.{kind}"), Path(f"keys{i}.{kind}")
        subprocess.run([os.environ["PROGRAM"], *options.split(), "--out", sheets, "--key", keys], check=True)
        is_outlined = "--outline" in options
        checks += [(sheets, paper, sheet_sides, is_outlined), (keys, paper, key_sides, is_outlined)]

    with ThreadPoolExecutor(2) as pool:
        list(pool.map(check, *zip(*checks)))


main()
