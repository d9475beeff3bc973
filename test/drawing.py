#!/usr/bin/env python3
"""Plans the example at full size, and measures the drawing against the pattern file.

It works on outlines, with no pixels and none of the program's code. Lengths are in millimeters,
and a point is a complex number.
"""
import itertools
import os
import pathlib
import re
import subprocess
import xml.etree.ElementTree as xml

PATTERN = pathlib.Path(__file__).parent.parent / "examples" / "shirt-dress.txt"
SVG = "{http://www.w3.org/2000/svg}"


def points(words, scale=1):
    return [scale * complex(*map(float, word.split(","))) for word in words]


def read_pattern():
    """Returns each piece by name, with points on its true seam line. The example is in cm."""
    pieces, piece = {}, {}
    usual = piece
    for line in PATTERN.read_text().splitlines():
        keyword, *words = line.split() or ["#"]
        if keyword == "piece":
            piece = pieces[" ".join(words)] = {**usual, "seam": [], "cut": ["1"]}
        elif keyword == "allowance":
            piece["allowance"] = 10 * float(words[0])
        elif keyword == "cut":
            piece["cut"] = words
        elif keyword == "grain":
            tail, head = points(words)
            piece["grain"] = (head - tail) / abs(head - tail)
        elif keyword == "line":
            piece["seam"] += points(words, 10)
        elif keyword == "curve":
            a, b, c, d = piece["seam"][-1], *points(words, 10)
            for t in (step / 23 for step in range(1, 24)):
                s = 1 - t
                piece["seam"].append(s**3 * a + 3 * s * t * (s * b + t * c) + t**3 * d)
    return pieces


def edges(corners):
    return list(zip(corners, corners[1:] + corners[:1]))


def distance(point, corners):
    def to_edge(a, b):
        t = 0 if a == b else min(max(((point - a) / (b - a)).real, 0), 1)
        return abs(point - a - t * (b - a))

    return min(to_edge(a, b) for a, b in edges(corners))


def is_inside(point, corners):
    crossings = [
        a.real + (b - a).real * (point - a).imag / (b - a).imag
        for a, b in edges(corners)
        if (a.imag <= point.imag) != (b.imag <= point.imag)
    ]
    return sum(x < point.real for x in crossings) % 2 == 1


def edges_cross(a, b, c, d):
    def separates(p, q, r, s):
        return ((r - p) * (q - p).conjugate()).imag * ((s - p) * (q - p).conjugate()).imag < 0

    return separates(a, b, c, d) and separates(c, d, a, b)


def check_piece(group, pieces, has_nap):
    """Checks that a drawn piece is the pattern's, on grain. Returns its name, seam and allowance."""
    title = group.find(SVG + "title").text
    piece = pieces[title.removesuffix(" (mirror)")]
    offset = complex(*map(float, re.findall(r"[\d.]+", group.get("transform"))))
    polygon = group.find(SVG + "polygon")
    corners = [offset + corner for corner in points(polygon.get("points").split())]
    assert float(polygon.get("stroke-width")) == 2 * piece["allowance"], title

    tail, head = points(group.find(SVG + "polyline").get("points").split())[:2]
    direction = (head - tail) / abs(head - tail)
    assert direction in ([1] if has_nap else [1, -1]), title

    seam = [direction * point / piece["grain"] for point in piece["seam"]]
    if title.endswith(" (mirror)"):
        seam = [point.conjugate() for point in seam]
    seam = [point - seam[0] + corners[0] for point in seam]
    assert all(distance(point, corners) < 0.053 for point in seam), title
    return title, corners, piece["allowance"]


def check_plan(width, has_nap, longest):
    command = [os.environ["PROGRAM"], PATTERN, "--width", f"{width}mm", "--out", "plan.svg"]
    printed = subprocess.check_output(command + ["--nap"] * has_nap, text=True)
    length = round(1000 * float(re.match(r"Buy ([\d.]+) m", printed)[1]))
    assert length <= longest, printed

    pieces, svg = read_pattern(), xml.parse("plan.svg").getroot()
    cloth = svg.find(SVG + "rect[@id='cloth']")
    assert (int(cloth.get("width")), int(cloth.get("height"))) == (length, width)
    drawn = [check_piece(group, pieces, has_nap) for group in svg.iter(SVG + "g")]

    wanted = []
    for name, piece in pieces.items():
        count, *pairs = piece["cut"]
        wanted += int(count) * ([name, name + " (mirror)"] if pairs else [name])
    assert sorted(title for title, _, _ in drawn) == sorted(wanted)

    for title, corners, allowance in drawn:
        margin = allowance - 1e-6
        assert all(margin <= corner.real <= length - margin for corner in corners), title
        assert all(margin <= corner.imag <= width - margin for corner in corners), title

    for (title, corners, allowance), (other, around, more) in itertools.permutations(drawn, 2):
        assert not is_inside(corners[0], around), (title, other)
        assert not any(edges_cross(*a, *b) for a in edges(corners) for b in edges(around))
        gap = min(distance(corner, around) for corner in corners)
        assert gap >= allowance + more - 1e-6, (title, other, gap)


# Each limit is shorter than what the first layout needs, before any search.
check_plan(1400, has_nap=False, longest=2200)
check_plan(1117, has_nap=True, longest=2800)
