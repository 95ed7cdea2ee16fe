#!/usr/bin/env python3
"""Checks that entrants are told enough to pass, under every convention that's permitted.

This rasterizer may only go by `rules` and by README.md's part for entrants. Wherever the meanings of
its choices give no answer, or two, it has to quote the sentence of README.md that settles it.
"""
import os
import subprocess
from fractions import Fraction
from functools import cache
from itertools import product
from math import ceil, floor
from pathlib import Path

PROGRAM = os.environ["PROGRAM"]
HALF = Fraction(1, 2)

rules = subprocess.check_output([PROGRAM, "rules"], text=True)
readme = (Path(__file__).parent.parent / "README.md").read_text()
for_entrants = readme.split("\n## For entrants\n")[1].split("\n## ")[0].replace("`", "").replace("*", "").lower()
untold = set()


def told(sentence):
    if sentence not in for_entrants:
        untold.add(sentence)


def cross(a, b, c):
    return (b[0] - a[0]) * (c[1] - a[1]) - (b[1] - a[1]) * (c[0] - a[0])


def owns(start, end, third, edges):
    if start[1] == end[1]:
        return ("top" if third[1] > start[1] else "bottom") in edges
    is_left = (cross(start, end, third) > 0) == (end[1] < start[1])
    return ("left" if is_left else "right") in edges


@cache
def triangle(points, width, height, edges):
    a, b, c = ((int(16 * x), int(16 * y)) for x, y in points)
    area = cross(a, b, c)
    if area == 0:
        told("one with no area draws nothing")
        return set()
    drawn = set()
    sides = [(a, b, c), (b, c, a), (c, a, b)]
    for x, y in product(range(width), range(height)):
        tests = [cross(start, end, (16 * x, 16 * y)) * area for start, end, _ in sides]
        if min(tests) < 0:
            continue
        owners = {owns(*side, edges) for side, test in zip(sides, tests) if test == 0}
        if len(owners) == 2:
            told("a center on a corner is drawn only if both of its edges own it")
        if all(owners):
            drawn.add((x, y))
    return drawn


def nearest(position, start, end, rounding):
    low, high = ceil(position - HALF), floor(position + HALF)
    if low == high:
        return low
    if rounding in ("start", "end") and start == end:
        told("a level or upright line that's halfway takes the higher coordinate under rounding=start or end")
        return high
    to_start, to_end = (low, high) if start < end else (high, low)
    return {"high": high, "low": low, "start": to_start, "end": to_end, "even": low + low % 2}[rounding]


@cache
def line(points, width, height, rounding, ends):
    (ax, ay), (bx, by) = points
    if abs(by - ay) > abs(bx - ax):
        told("if it's taller than it's wide, swap rows and columns")
        return {(x, y) for y, x in line(((ay, ax), (by, bx)), height, width, rounding, ends)}
    if ax == bx:
        told("a line of no length draws only under ends=both")
        told("it then counts as level")
    drawn = set()
    for x in range(max(ceil(min(ax, bx)), 0), min(floor(max(ax, bx)) + 1, width)):
        if all(ends in ("both", name) for name, at in [("start", ax), ("end", bx)] if at == x):
            position = ay if ax == bx else ay + (x - ax) * (by - ay) / (bx - ax)
            drawn.add((x, nearest(position, ay, by, rounding)))
    return drawn


def picture(width, height, shapes, centers, edges, rounding, ends):
    drawn = set()
    for points in shapes[centers]:
        if len(points) == 3:
            drawn |= triangle(points, width, height, edges)
        else:
            drawn |= line(points, width, height, rounding, ends)
    pixels = "".join("01"[(x, y) in drawn] for y in range(height) for x in range(width))
    return f"P1 {width} {height} {pixels}\n"


text = subprocess.check_output([PROGRAM, "scenes", "--count", "500"], text=True)
Path("scenes").write_text(text)

# Each shape is kept for both kinds of center, moved so that the centers are at whole numbers.
scenes = []
for keyword, *numbers in map(str.split, text.splitlines()):
    if keyword == "scene":
        scenes.append((int(numbers[0]), int(numbers[1]), {"half": [], "integer": []}))
        continue
    for centers, shift in [("half", HALF), ("integer", 0)]:
        values = [Fraction(number) - shift for number in numbers]
        scenes[-1][2][centers].append(tuple(zip(values[::2], values[1::2])))

permitted = {}
for entry in rules.splitlines():
    if not entry.startswith(" "):
        choices = permitted[entry] = []
    elif entry.split()[1] == "permitted":
        choices.append(entry.split()[0])
assert permitted["vertices"] == ["exact"]

names = []
for convention in product(*(permitted[axis] for axis in ["centers", "edges", "rounding", "ends"])):
    names.append("_".join(convention))
    Path(names[-1]).write_text("".join(picture(*scene, *convention) for scene in scenes))
assert not untold, f"entrants are never told: {sorted(untold)}"

reports = subprocess.run([PROGRAM, "judge", "scenes", *names], capture_output=True, text=True).stdout
verdicts = [entry for entry in reports.splitlines() if entry.endswith((": PASS", ": FAIL"))]
assert len(names) == 120 and verdicts == [f"{name}: PASS" for name in names], verdicts
