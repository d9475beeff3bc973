#!/usr/bin/env python3
"""Plans the examples and some made-up patterns, and measures each drawing against its pattern file.

It works on outlines, with no pixels and none of the program's code. Lengths are in millimeters,
and a point is a complex number.
"""
import cmath
import collections
import fractions
import functools
import itertools
import os
import pathlib
import random
import re
import subprocess
import xml.etree.ElementTree as xml

EXAMPLES = pathlib.Path(__file__).parent.parent / "examples"
UNITS = {"mm": 1, "cm": 10, "m": 1000, "in": 25.4}
SVG = "{http://www.w3.org/2000/svg}"

# An outline on the cloth. `note` names its layers, if it does, `corners` is its drawn seam line,
# and `reach` is how far its cloth goes beyond that.
Drawn = collections.namedtuple("Drawn", "title note fills corners reach")


def points(words, scale=1):
    return [scale * complex(*map(float, word.split(","))) for word in words]


def read_pattern(path):
    """Returns each piece by name, with points on its true seam line.

    A half's has to begin and end on its fold.
    """
    pieces, piece = {}, {}
    usual = piece
    for line in path.read_text().splitlines():
        keyword, *words = line.split() or ["#"]
        if keyword == "units":
            unit = UNITS[words[0]]
        elif keyword == "piece":
            piece = pieces[" ".join(words)] = {**usual, "seam": [], "cut": ["1"]}
        elif keyword == "allowance":
            piece["allowance"] = unit * float(words[0])
        elif keyword == "cut":
            piece["cut"] = words
        elif keyword == "grain":
            tail, head = points(words)
            piece["grain"] = (head - tail) / abs(head - tail)
        elif keyword == "fold":
            tail, head = points(words)
            piece["fold"] = (head - tail) / abs(head - tail)
        elif keyword == "line":
            piece["seam"] += points(words, unit)
        elif keyword == "curve":
            a, b, c, d = piece["seam"][-1], *points(words, unit)
            for t in (step / 97 for step in range(1, 98)):
                s = 1 - t
                piece["seam"].append(s**3 * a + 3 * s * t * (s * b + t * c) + t**3 * d)
    for piece in pieces.values():
        if "fold" in piece:
            half, fold = piece["seam"], piece["fold"]
            image = [half[0] + fold * ((point - half[0]) / fold).conjugate() for point in half]
            piece["seam"] = half + image[-2:0:-1]
            if abs((piece.setdefault("grain", fold) / fold).imag) < 1e-9:
                piece["half"] = half
    return pieces


def edges(corners):
    return list(zip(corners, corners[1:] + corners[:1]))


def distance(point, corners):
    nearest, a = min(abs(point - corner) for corner in corners[::16]), corners[-1]
    for b in corners:
        # Most edges are too far away to need a closer look.
        if abs(point - a) - abs(b - a) < nearest:
            t = 0 if a == b else min(max(((point - a) / (b - a)).real, 0), 1)
            nearest = min(nearest, abs(point - a - t * (b - a)))
        a = b
    return nearest


def is_inside(point, corners):
    """Whether the edges wind around the point, as counted by those that pass to its left."""
    turns = [
        1 if a.imag < b.imag else -1
        for a, b in edges(corners)
        if (a.imag <= point.imag) != (b.imag <= point.imag)
        and a.real + (b - a).real * (point - a).imag / (b - a).imag < point.real
    ]
    return sum(turns) != 0


def edges_cross(a, b, c, d):
    def separates(p, q, r, s):
        sides = [((point - p) * (q - p).conjugate()).imag for point in (r, s)]
        return min(sides) < -1e-6 and max(sides) > 1e-6

    return separates(a, b, c, d) and separates(c, d, a, b)


def box(corners, margin):
    xs, ys = [each.real for each in corners], [each.imag for each in corners]
    return min(xs) - margin, max(xs) + margin, min(ys) - margin, max(ys) + margin


def boxes_meet(a, b):
    return a[0] <= b[1] and b[0] <= a[1] and a[2] <= b[3] and b[2] <= a[3]


@functools.cache
def check_seam(title, seam, corners):
    """Returns how far the true seam line strays from the drawn one."""
    stray = max(distance(point, corners) for point in seam)
    assert stray < 0.053, title

    # Nor is anything drawn that isn't in the pattern, whose curves are only known by chords here.
    assert all(distance(corner, seam) < 0.053 for corner in corners), title
    return stray


def layers(group):
    """Returns the layers that an outline names, if it does."""
    _, *notes = group.findall(SVG + "text")
    return notes[0].text if notes else None


@functools.cache
def is_own_mirror_image(seam, grain, has_nap):
    """Whether the bottom layer gives the same piece, if need be after a half turn."""

    def centered(seam):
        left, right, top, bottom = box(seam, 0)
        return [point - complex(left + right, top + bottom) / 2 for point in seam]

    seam = centered([point / grain for point in seam])
    samples = seam + [(a + b) / 2 for a, b in edges(seam)]
    return any(
        all(distance(turn * point.conjugate(), seam) < 0.053 for point in samples)
        for turn in ([1] if has_nap else [1, -1])
    )


def is_symmetrical(piece, has_nap):
    return is_own_mirror_image(tuple(piece["seam"]), piece["grain"], has_nap)


def expected_layers(piece, folded_width, has_nap):
    """Returns the lists of notes that a piece may have. Near the limit, either part will do."""
    across = [((point - piece["seam"][0]) / piece["grain"]).imag for point in piece["seam"]]
    width = max(across) - min(across) + 2 * piece["allowance"]
    count, *pairs = piece["cut"]
    count = int(count) * (2 if pairs else 1)
    if "half" in piece:
        width, notes = width / 2, ["on fold"] * count
    elif pairs or is_symmetrical(piece, has_nap):
        notes = ["both layers"] * (count // 2) + ["top layer"] * (count % 2)
    else:
        notes = ["top layer"] * count
    opened = [None] * count
    return [notes] * (width <= folded_width + 1e-6) + [opened] * (width > folded_width - 0.11)


@functools.cache
def check_area(title, area, corners, allowance):
    """Checks that a box is inside the cutting line, by points along its sides."""
    left, right, top, bottom = area
    for step in range(9):
        x, y = left + (right - left) * step / 8, top + (bottom - top) * step / 8
        for point in complex(x, top), complex(x, bottom), complex(left, y), complex(right, y):
            is_cloth = is_inside(point, corners) or distance(point, corners) <= allowance
            assert is_cloth, (title, point)


def lettered_areas(group):
    """Returns the box of each line of text, and of the arrow."""
    areas = []
    for text in group.findall(SVG + "text"):
        x, y, size = (float(text.get(name)) for name in ["x", "y", "font-size"])
        half = 0.3 * size * len(text.text)
        areas.append((x - half, x + half, y - size, y + size / 4))
    arrow = group.find(SVG + "polyline")
    stroke = float(arrow.get("stroke-width"))
    assert stroke > 0
    return areas + [box(points(arrow.get("points").split()), stroke / 2)]


def check_piece(group, pieces, has_nap):
    """Checks that a drawn piece is the pattern's, on grain, and returns it as a Drawn."""
    title = group.find(SVG + "title").text
    piece = pieces[title.removesuffix(" (mirror)")]
    offset = complex(*map(float, re.findall(r"[\d.]+", group.get("transform"))))
    polygon = outermost = group.find(f".//{SVG}polygon")
    corners = tuple(points(polygon.get("points").split()))
    is_on_fold = layers(group) == "on fold"
    if is_on_fold:
        # The lines stop at the fold, and their allowance is cut off there.
        assert offset.imag == corners[0].imag == corners[-1].imag == 0, title
        [clipped] = group.findall(f"{SVG}g[@clip-path='url(#below-fold)']")
        paths = clipped.findall(SVG + "path")
        assert all(path.get("d") == "M" + polygon.get("points") for path in paths), title
        assert polygon.get("stroke") is None, title
        outermost = paths[0]
    assert abs(float(outermost.get("stroke-width", 0)) - 2 * piece["allowance"]) < 1e-9, title

    tail, head = points(group.find(SVG + "polyline").get("points").split())[:2]
    direction = (head - tail) / abs(head - tail)
    assert direction in ([1] if has_nap else [1, -1]), title

    for area in lettered_areas(group):
        assert area[2] >= 0, title
        check_area(title, area, corners, piece["allowance"])

    seam = [direction * point / piece["grain"] for point in piece["seam"]]
    if title.endswith(" (mirror)"):
        seam = [point.conjugate() for point in seam]

    # Cutting on the fold gives what's drawn, joined to the same from the bottom layer.
    whole = corners + tuple(corner.conjugate() for corner in corners[-2:0:-1] if is_on_fold)
    stray = check_seam(title, tuple(point - seam[0] + corners[0] for point in seam), whole)

    # The first corner was itself rounded, by under a micrometer.
    reach = piece["allowance"] + max(stray - 0.001, 0)
    fills = {each.get("fill") for each in group.iter(SVG + "polygon")} - {None, "none"}
    return Drawn(title, layers(group), fills, [offset + corner for corner in corners], reach)


def check_summary(printed, count):
    """Returns the lengths of the plan and of the cloth to buy."""
    meters, yards, pieces, used = re.fullmatch(
        r"Buy (\d+\.\d) m \(([\d /]+) yd\)\.\nThe plan has (\d+) pieces?, and is (\d+) mm long\.\n",
        printed,
    ).groups()
    length, eighths = round(1000 * float(meters)), 8 * sum(map(fractions.Fraction, yards.split()))
    assert int(pieces) == count, printed
    assert length - 100 < int(used) <= length, printed
    assert (eighths - 1) * 1143 < 10 * int(used) <= eighths * 1143, printed
    return int(used), length


def check_parts(svg, last_line, used, length, width):
    """Checks the cloth of a folded plan, and returns the length that its folded part uses."""
    lengths = re.fullmatch(r"Folded: (\d+) mm\. Opened out: (\d+) mm\.\n", last_line).groups()
    folded, opened = map(int, lengths)
    assert folded + opened == used, last_line
    parts = [
        (rect.get("id"), *(int(rect.get(name, 0)) for name in ["x", "y", "width", "height"]))
        for rect in svg.findall(SVG + "rect[@id]")
    ]
    first = ("folded", 0, 0, folded if opened else length, width // 2)
    second = ("opened", folded, 0, length - folded, width)
    assert parts == [first] * (folded > 0) + [second] * (opened > 0), parts
    if folded:
        heights = {text.text: int(text.get("y")) for text in svg.findall(SVG + "text")}
        assert heights["Fold"] < 0 and heights["Selvages"] > width // 2
        assert svg.find(f"{SVG}clipPath[@id='below-fold']/{SVG}rect").get("y", "0") == "0"
    return folded


def check_one_layer(svg, length, width):
    cloth = svg.find(SVG + "rect[@id='cloth']")
    assert (int(cloth.get("width")), int(cloth.get("height"))) == (length, width)


def run(pattern, options, **variables):
    """Returns what the program prints and draws."""
    command = [os.environ["PROGRAM"], pattern, "--out", "plan.svg", *options]
    printed = subprocess.check_output(command, text=True, env={**os.environ, **variables})
    return printed, pathlib.Path("plan.svg").read_bytes()


def check_cores(pattern, options, answer):
    """The proof that cores don't change the plan stops at the real threads, so try those."""
    for cores in "1", "3":
        assert run(pattern, options, STET_CORES=cores) == answer, cores


def check_counts(drawn, pieces, has_nap):
    """Checks that cutting gives just the pieces that are asked for, and returns how many."""

    # The bottom layer gives a mirror image. A symmetrical piece is its own.
    def beneath(title):
        is_same = not pieces[title]["cut"][1:] and is_symmetrical(pieces[title], has_nap)
        return title if is_same else title + " (mirror)"

    cut = [each.title for each in drawn]
    cut += [beneath(each.title) for each in drawn if each.note == "both layers"]
    on_fold = {each.title for each in drawn if each.note == "on fold"}
    wanted = []
    for name, piece in pieces.items():
        count, *pairs = piece["cut"]
        mirror = name if name in on_fold else name + " (mirror)"
        wanted += int(count) * ([name, mirror] if pairs else [name])
    assert sorted(cut) == sorted(wanted)
    return len(wanted)


def outlines_of(name, drawn):
    return [each for each in drawn if each.title.removesuffix(" (mirror)") == name]


def check_layers(drawn, pieces, width, has_nap, is_folded):
    for name, piece in pieces.items():
        said = sorted((each.note for each in outlines_of(name, drawn)), key=str)
        if is_folded:
            assert said in expected_layers(piece, width // 2, has_nap), (name, said)
        else:
            assert not any(said), name


def check_colors(drawn, pieces):
    for name in pieces:
        assert len({fill for each in outlines_of(name, drawn) for fill in each.fills}) == 1, name


def check_on_cloth(drawn, folded, used, width):
    """Checks that each outline is within its part. `folded` and `used` are where those end."""
    for each in drawn:
        start, end, across = (0, folded, width // 2) if each.note else (folded, used, width)
        left, right, top, bottom = box(each.corners, each.reach - 1e-6)
        assert start <= left and right <= end and bottom <= across, each.title
        assert 0 <= top or (each.note == "on fold" and box(each.corners, 0)[2] == 0), each.title


def check_apart(ours, theirs):
    titles, needed = (ours.title, theirs.title), ours.reach + theirs.reach
    near = box(theirs.corners, needed)
    if not boxes_meet(box(ours.corners, 0), near):
        return

    # Pieces with no allowance may touch.
    if is_inside(ours.corners[0], theirs.corners):
        assert distance(ours.corners[0], theirs.corners) < 1e-6, titles
    for edge in edges(ours.corners):
        if boxes_meet(box(edge, 0), near):
            assert not any(edges_cross(*edge, *each) for each in edges(theirs.corners)), titles
            gap = distance(edge[0], theirs.corners)
            assert gap >= needed - 1e-6, (*titles, gap)


def check_plan(pattern, width, has_nap, trials=1_000_000, is_folded=False):
    """Returns the length of cloth to buy."""
    options = ["--width", f"{width}mm", "--trials", str(trials)]
    options += ["--nap"] * has_nap + ["--folded"] * is_folded
    print(pattern.name, *options, flush=True)
    printed, drawing = run(pattern, options)
    check_cores(pattern, options, (printed, drawing))

    pieces, svg = read_pattern(pattern), xml.fromstring(drawing)
    drawn = [check_piece(group, pieces, has_nap) for group in svg.findall(SVG + "g")]
    count = check_counts(drawn, pieces, has_nap)
    check_layers(drawn, pieces, width, has_nap, is_folded)
    check_colors(drawn, pieces)

    lines = printed.splitlines(keepends=True)
    last_line = lines.pop() if is_folded else None
    used, length = check_summary("".join(lines), count)
    if is_folded:
        folded = check_parts(svg, last_line, used, length, width)
    else:
        folded = 0
        check_one_layer(svg, length, width)

    check_on_cloth(drawn, folded, used, width)
    for ours, theirs in itertools.permutations(drawn, 2):
        check_apart(ours, theirs)
    return length


def made_up_pattern(dice, most_copies):
    """Lopsided pieces of up to 30 cm, anywhere on the paper, with grain lines at any angle."""
    word, places = dice.choice([("mm", 3), ("cm", 2), ("m", 4), ("in", 2)])

    def number(millimeters):
        return f"{millimeters / UNITS[word]:.{places}f}"

    def written(*points):
        return " ".join(f"{number(point.real)},{number(point.imag)}" for point in points)

    lines = [f"units {word}", f"allowance {number(dice.uniform(0, 20))}"]
    for i in range(dice.randint(1, 5)):
        center = cmath.rect(dice.choice([0, 300, 19_000]), dice.uniform(0, 7))
        grain = dice.choice([100, -100, 100j, -100j, cmath.rect(100, dice.uniform(0, 7))])
        lines += [f"piece Scrap {i}", f"grain {written(center, center + grain)}"]
        lines.append(f"cut {dice.randint(1, most_copies)}" + dice.choice(["", " pairs"]))
        lines.append(dice.choice(["", "allowance 0", f"allowance {number(dice.uniform(0, 30))}"]))

        count, turn = 3 * dice.randint(1, 4) + 1, dice.choice([cmath.tau, -cmath.tau])
        angles = [turn * k / count for k in range(count)]
        around = [center + cmath.rect(dice.uniform(20, 150), angle) for angle in angles]
        lines.append(f"line {written(around[0])}")
        for k in range(1, count, 3):
            lines.append(f"{dice.choice(['line', 'line', 'curve'])} {written(*around[k:k + 3])}")
    return "\n".join(lines)


def made_up_halves(dice, most_copies, word="mm", scale=1):
    """Halves of up to 15 cm, on either side of folds at any angle, in whole millimeters.

    Or they're in whole steps of `scale`, in another unit.
    """

    def written(*points):
        return " ".join(f"{round(at.real) * scale},{round(at.imag) * scale}" for at in points)

    # Measurements are read to a micrometer. So in inches, the allowance is a whole number of them,
    # and a grain line is too long for that to tilt it.
    places, grain_length = (2, 101) if word == "in" else (3, 1)
    lines = [f"units {word}", f"allowance {dice.uniform(0, 20) * scale:.{places}f}"]
    for i in range(dice.randint(2, 6)):
        center = complex(*(dice.choice([0, 300, -19_000]) for _ in "xy"))
        slanted = complex(dice.randint(-9, 9), dice.randint(5, 9))
        step = dice.choice([9, -9, 9j, -9j, 7 + 7j, slanted])
        lines.append(f"piece Half {i}")
        lines.append(f"cut {dice.randint(1, most_copies)}" + dice.choice(["", " pairs"]))
        lines.append(dice.choice(["", "allowance 0"]))

        # A few are whole pieces, with no fold.
        is_half = dice.random() < 0.8
        lines += [f"fold {written(center - step, center + 20 * step)}"] * is_half
        grain = grain_length * dice.choice([step, -3 * step, step, 1j * step, 5 + 2j])
        lines += [f"grain {written(0j, grain)}"] * (not is_half or dice.random() < 0.6)

        count, turn = 3 * dice.randint(1, 3), dice.choice([cmath.pi, -cmath.pi])
        angles = [cmath.phase(step) + turn * k / count for k in range(1, count)]
        around = [center + cmath.rect(dice.uniform(20, 150), angle) for angle in angles]
        around.append(center - dice.randint(2, 11) * step)
        lines.append(f"line {written(center + dice.randint(2, 11) * step)}")
        for k in range(0, count, 3):
            lines.append(f"{dice.choice(['line', 'line', 'curve'])} {written(*around[k:k + 3])}")
    return "\n".join(lines)


def made_up_symmetrical(dice):
    """Pieces with a line of symmetry that's along the grain, across it or slanted to it.

    A few are spoiled by a corner that's 1 mm out.
    """
    word = dice.choice(["mm", "cm", "in"])

    def written(*points):
        scaled = [point / UNITS[word] for point in points]
        return " ".join(f"{point.real:.7f},{point.imag:.7f}" for point in scaled)

    lines = [f"units {word}", "allowance 0.25"]
    for i in range(5):
        axis = dice.choice([1, 1j, cmath.rect(1, dice.uniform(0, 7))])
        grain = 19_000 * axis * dice.choice([1, -1, 1j, 0.6 + 0.8j])
        lines += [f"piece Tab {i}", f"cut {dice.randint(1, 5)}", f"grain {written(0j, grain)}"]

        side = [cmath.rect(dice.uniform(20, 120), angle) for angle in (0.4, 1.2, 2, 2.8)]
        image = [point.conjugate() for point in reversed(side)]
        side[0] += dice.choice([0, 0, 0, 1])
        for start, *rest in side, image:
            lines.append(f"line {written(axis * start)}")
            lines.append(f"{'line' if i else 'curve'} {written(*(axis * point for point in rest))}")
    return "\n".join(lines)


# Each limit is shorter than what the first layout needs, before any search.
assert check_plan(EXAMPLES / "shirt-dress.txt", 1400, has_nap=False) <= 2200
assert check_plan(EXAMPLES / "shirt-dress.txt", 1117, has_nap=True) <= 2800
assert check_plan(EXAMPLES / "tea-dress.txt", 1400, has_nap=False, is_folded=True) <= 1800
assert check_plan(EXAMPLES / "shirt-dress.txt", 1400, has_nap=False, is_folded=True) <= 2400

for example in sorted(EXAMPLES.glob("*.txt")):
    check_plan(example, 1500, has_nap=False)
    check_plan(example, 1372, has_nap=True)
    check_plan(example, 1117, has_nap=True, is_folded=True)

for seed in range(24):
    dice, pattern = random.Random(seed), pathlib.Path(f"made-up-{seed}.txt")

    # A few have more pieces than the quick search takes.
    pattern.write_text(made_up_pattern(dice, most_copies=30 if seed % 8 == 0 else 2))
    check_plan(pattern, dice.randint(370, 900), has_nap=seed % 3 == 0, trials=50_000)

for seed in range(24):
    dice, pattern = random.Random(seed), pathlib.Path(f"halves-{seed}.txt")
    pattern.write_text(made_up_halves(dice, most_copies=30 if seed % 8 == 0 else 2))
    width = dice.randint(345, 500)
    for is_folded in False, True:
        check_plan(pattern, width, has_nap=seed % 3 == 0, trials=50_000, is_folded=is_folded)

for seed in range(8):
    dice, pattern = random.Random(seed), pathlib.Path(f"inch-halves-{seed}.txt")
    pattern.write_text(made_up_halves(dice, most_copies=2, word="in", scale=1 / 32))
    for is_folded in False, True:
        check_plan(pattern, 400, has_nap=seed % 3 == 0, trials=50_000, is_folded=is_folded)

for seed in range(12):
    dice, pattern = random.Random(seed), pathlib.Path(f"symmetrical-{seed}.txt")
    pattern.write_text(made_up_symmetrical(dice))
    check_plan(pattern, dice.randint(300, 600), seed % 2 == 0, trials=50_000, is_folded=True)
