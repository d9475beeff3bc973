#!/usr/bin/env python3
"""Plans the examples and some made-up patterns, and measures each drawing against its pattern file.

It works on outlines, with no pixels and none of the program's code. Lengths are in millimeters,
and a point is a complex number.
"""
import cmath
import fractions
import functools
import itertools
import os
import pathlib
import random
import re
import subprocess
import xml.etree.ElementTree as xml

EXAMPLES = pathlib.Path(__file__).parent.parent / "examples"
UNITS = {"mm": 1, "cm": 10, "m": 1000, "in": 25.4}
SVG = "{http://www.w3.org/2000/svg}"


def points(words, scale=1):
    return [scale * complex(*map(float, word.split(","))) for word in words]


def read_pattern(path):
    """Returns each piece by name, with points on its true seam line."""
    pieces, piece = {}, {}
    usual = piece
    for line in path.read_text().splitlines():
        keyword, *words = line.split() or ["#"]
        if keyword == "units":
            unit = UNITS[words[0]]
        elif keyword == "piece":
            piece = pieces[" ".join(words)] = {**usual, "seam": [], "cut": ["1"]}
        elif keyword == "allowance":
            piece["allowance"] = unit * float(words[0])
        elif keyword == "cut":
            piece["cut"] = words
        elif keyword == "grain":
            tail, head = points(words)
            piece["grain"] = (head - tail) / abs(head - tail)
        elif keyword == "line":
            piece["seam"] += points(words, unit)
        elif keyword == "curve":
            a, b, c, d = piece["seam"][-1], *points(words, unit)
            for t in (step / 97 for step in range(1, 98)):
                s = 1 - t
                piece["seam"].append(s**3 * a + 3 * s * t * (s * b + t * c) + t**3 * d)
    return pieces


def edges(corners):
    return list(zip(corners, corners[1:] + corners[:1]))


def distance(point, corners):
    def to_edge(a, b):
        t = 0 if a == b else min(max(((point - a) / (b - a)).real, 0), 1)
        return abs(point - a - t * (b - a))

    return min(to_edge(a, b) for a, b in edges(corners))


def is_inside(point, corners):
    crossings = [
        a.real + (b - a).real * (point - a).imag / (b - a).imag
        for a, b in edges(corners)
        if (a.imag <= point.imag) != (b.imag <= point.imag)
    ]
    return sum(x < point.real for x in crossings) % 2 == 1


def edges_cross(a, b, c, d):
    def separates(p, q, r, s):
        sides = [((point - p) * (q - p).conjugate()).imag for point in (r, s)]
        return min(sides) < -1e-6 and max(sides) > 1e-6

    return separates(a, b, c, d) and separates(c, d, a, b)


def box(corners, margin):
    xs, ys = [each.real for each in corners], [each.imag for each in corners]
    return min(xs) - margin, max(xs) + margin, min(ys) - margin, max(ys) + margin


def boxes_meet(a, b):
    return a[0] <= b[1] and b[0] <= a[1] and a[2] <= b[3] and b[2] <= a[3]


@functools.cache
def check_seam(title, seam, corners):
    """Returns how far the true seam line strays from the drawn one."""
    stray = max(distance(point, corners) for point in seam)
    assert stray < 0.053, title

    # Nor is anything drawn that isn't in the pattern, whose curves are only known by chords here.
    assert all(distance(corner, seam) < 0.053 for corner in corners), title
    return stray


def check_piece(group, pieces, has_nap):
    """Checks that a drawn piece is the pattern's, on grain.

    Returns its name, its drawn seam, and how far its cloth goes beyond that.
    """
    title = group.find(SVG + "title").text
    piece = pieces[title.removesuffix(" (mirror)")]
    offset = complex(*map(float, re.findall(r"[\d.]+", group.get("transform"))))
    polygon = group.find(SVG + "polygon")
    corners = tuple(points(polygon.get("points").split()))
    assert abs(float(polygon.get("stroke-width", 0)) - 2 * piece["allowance"]) < 1e-9, title

    tail, head = points(group.find(SVG + "polyline").get("points").split())[:2]
    direction = (head - tail) / abs(head - tail)
    assert direction in ([1] if has_nap else [1, -1]), title

    seam = [direction * point / piece["grain"] for point in piece["seam"]]
    if title.endswith(" (mirror)"):
        seam = [point.conjugate() for point in seam]
    stray = check_seam(title, tuple(point - seam[0] + corners[0] for point in seam), corners)

    # The first corner was itself rounded, by under a micrometer.
    reach = piece["allowance"] + max(stray - 0.001, 0)
    return title, [offset + corner for corner in corners], reach


def check_summary(printed, count):
    """Returns the lengths of the plan and of the cloth to buy."""
    meters, yards, pieces, used = re.fullmatch(
        r"Buy (\d+\.\d) m \(([\d /]+) yd\)\.\nThe plan has (\d+) pieces?, and is (\d+) mm long\.\n",
        printed,
    ).groups()
    length, eighths = round(1000 * float(meters)), 8 * sum(map(fractions.Fraction, yards.split()))
    assert int(pieces) == count, printed
    assert length - 100 < int(used) <= length, printed
    assert (eighths - 1) * 1143 < 10 * int(used) <= eighths * 1143, printed
    return int(used), length


def check_plan(pattern, width, has_nap, trials=1_000_000):
    """Returns the length of cloth to buy."""
    print(pattern.name, width, has_nap, flush=True)
    options = ["--width", f"{width}mm", "--trials", str(trials)] + ["--nap"] * has_nap
    command = [os.environ["PROGRAM"], pattern, "--out", "plan.svg", *options]
    printed = subprocess.check_output(command, text=True)

    # The proof that cores don't change the plan stops at the real threads, so try those.
    drawing = pathlib.Path("plan.svg").read_bytes()
    for cores in "1", "3":
        env = {**os.environ, "STET_CORES": cores}
        assert subprocess.check_output(command, text=True, env=env) == printed, cores
        assert pathlib.Path("plan.svg").read_bytes() == drawing, cores

    pieces, svg = read_pattern(pattern), xml.parse("plan.svg").getroot()
    used, length = check_summary(printed, count=len(list(svg.iter(SVG + "g"))))
    cloth = svg.find(SVG + "rect[@id='cloth']")
    assert (int(cloth.get("width")), int(cloth.get("height"))) == (length, width)
    drawn = [check_piece(group, pieces, has_nap) for group in svg.iter(SVG + "g")]

    wanted = []
    for name, piece in pieces.items():
        count, *pairs = piece["cut"]
        wanted += int(count) * ([name, name + " (mirror)"] if pairs else [name])
    assert sorted(title for title, _, _ in drawn) == sorted(wanted)

    for title, corners, reach in drawn:
        left, right, top, bottom = box(corners, reach - 1e-6)
        assert 0 <= left and right <= used and 0 <= top and bottom <= width, title

    for (title, corners, reach), (other, around, more) in itertools.permutations(drawn, 2):
        near = box(around, reach + more)
        if not boxes_meet(box(corners, 0), near):
            continue

        # Pieces with no allowance may touch.
        if is_inside(corners[0], around):
            assert distance(corners[0], around) < 1e-6, (title, other)
        for edge in edges(corners):
            if boxes_meet(box(edge, 0), near):
                assert not any(edges_cross(*edge, *each) for each in edges(around)), (title, other)
                gap = distance(edge[0], around)
                assert gap >= reach + more - 1e-6, (title, other, gap)
    return length


def made_up_pattern(dice, most_copies):
    """Lopsided pieces of up to 30 cm, anywhere on the paper, with grain lines at any angle."""
    word, places = dice.choice([("mm", 3), ("cm", 2), ("m", 4), ("in", 2)])

    def number(millimeters):
        return f"{millimeters / UNITS[word]:.{places}f}"

    def written(*points):
        return " ".join(f"{number(point.real)},{number(point.imag)}" for point in points)

    lines = [f"units {word}", f"allowance {number(dice.uniform(0, 20))}"]
    for i in range(dice.randint(1, 5)):
        center = cmath.rect(dice.choice([0, 300, 19_000]), dice.uniform(0, 7))
        grain = dice.choice([100, -100, 100j, -100j, cmath.rect(100, dice.uniform(0, 7))])
        lines += [f"piece Scrap {i}", f"grain {written(center, center + grain)}"]
        lines.append(f"cut {dice.randint(1, most_copies)}" + dice.choice(["", " pairs"]))
        lines.append(dice.choice(["", "allowance 0", f"allowance {number(dice.uniform(0, 30))}"]))

        count, turn = 3 * dice.randint(1, 4) + 1, dice.choice([cmath.tau, -cmath.tau])
        angles = [turn * k / count for k in range(count)]
        around = [center + cmath.rect(dice.uniform(20, 150), angle) for angle in angles]
        lines.append(f"line {written(around[0])}")
        for k in range(1, count, 3):
            lines.append(f"{dice.choice(['line', 'line', 'curve'])} {written(*around[k:k + 3])}")
    return "\n".join(lines)


# Each limit is shorter than what the first layout needs, before any search.
assert check_plan(EXAMPLES / "shirt-dress.txt", 1400, has_nap=False) <= 2200
assert check_plan(EXAMPLES / "shirt-dress.txt", 1117, has_nap=True) <= 2800

for example in sorted(EXAMPLES.glob("*.txt")):
    check_plan(example, 1500, has_nap=False)
    check_plan(example, 1372, has_nap=True)

for seed in range(24):
    dice, pattern = random.Random(seed), pathlib.Path(f"made-up-{seed}.txt")

    # A few have more pieces than the quick search takes.
    pattern.write_text(made_up_pattern(dice, most_copies=30 if seed % 8 == 0 else 2))
    check_plan(pattern, dice.randint(370, 900), has_nap=seed % 3 == 0, trials=50_000)
