#!/usr/bin/env python3
"""Judges rasterizers that are written as entrants would write them, in the textbook ways."""
import os
import subprocess
from fractions import Fraction
from math import ceil, floor

PROGRAM = os.environ["PROGRAM"]
HALF = Fraction(1, 2)


def scanline(points, width, height):
    """Fills between each row's crossings, with centers at halves and half-open ranges."""
    for y in range(height):
        center = y + HALF
        crossings = sorted(
            ax + (center - ay) * (bx - ax) / (by - ay)
            for (ax, ay), (bx, by) in zip(points, points[1:] + points[:1])
            if min(ay, by) <= center < max(ay, by)
        )
        if crossings:
            left, right = (ceil(x - HALF) for x in crossings)
            yield from ((x, y) for x in range(max(left, 0), min(right, width)))


def barycentric(points, width, height, center=HALF):
    """Draws a pixel if none of its weights is negative."""
    (ax, ay), (bx, by), (cx, cy) = points
    area = (by - cy) * (ax - cx) + (cx - bx) * (ay - cy)
    for y in range(height if area else 0):
        for x in range(width):
            u = ((by - cy) * (x + center - cx) + (cx - bx) * (y + center - cy)) / area
            v = ((cy - ay) * (x + center - cx) + (ax - cx) * (y + center - cy)) / area
            if u >= 0 and v >= 0 and u + v <= 1:
                yield x, y


def dda(points, width, height, to_pixel=floor):
    """Draws the pixel that the line is in at each column's center, or each row's."""
    (ax, ay), (bx, by) = points
    if abs(by - ay) > abs(bx - ax):
        yield from ((x, y) for y, x in dda([(ay, ax), (by, bx)], height, width, to_pixel))
        return
    slope = (by - ay) / (bx - ax) if ax != bx else 0
    for x in range(width):
        if min(ax, bx) <= x + HALF <= max(ax, bx):
            yield x, to_pixel(ay + (x + HALF - ax) * slope)


def bresenham(points, width, height):
    (x, y), (bx, by) = ((int(px), int(py)) for px, py in points)
    if abs(by - y) > abs(bx - x):
        yield from ((px, py) for py, px in bresenham([(y, x), (by, bx)], height, width))
        return
    run, rise = abs(bx - x), abs(by - y)
    step_x, step_y = (1 if bx > x else -1), (1 if by > y else -1)
    error = 2 * rise - run
    for _ in range(run + 1):
        yield x, y
        if error > 0:
            y += step_y
            error -= 2 * run
        error += 2 * rise
        x += step_x


def casting_dda(points, width, height):
    return dda(points, width, height, to_pixel=int)


def integer_barycentric(points, width, height):
    whole = [(Fraction(int(x)), Fraction(int(y))) for x, y in points]
    return barycentric(whole, width, height, center=0)


def short_scanline(points, width, height):
    """Clips one column too soon, which no convention explains."""
    return scanline(points, width - 1, height)


def upside_down(draw):
    return lambda points, width, height: ((x, height - 1 - y) for x, y in draw(points, width, height))


def one_winding(points, width, height):
    """Takes a pixel if no edge test is negative, and forgets that the other winding flips them."""
    edges = list(zip(points, points[1:] + points[:1]))
    for y in range(height):
        for x in range(width):
            tests = [(bx - ax) * (y + HALF - ay) - (by - ay) * (x + HALF - ax) for (ax, ay), (bx, by) in edges]
            if min(tests) >= 0 and sum(tests) > 0:
                yield x, y


def floored_bresenham(points, width, height):
    return bresenham([(floor(x), floor(y)) for x, y in points], width, height)


def read_scenes(text):
    scenes = []
    for keyword, *numbers in map(str.split, text.splitlines()):
        if keyword == "scene":
            scenes.append((int(numbers[0]), int(numbers[1]), []))
        else:
            values = list(map(Fraction, numbers))
            scenes[-1][2].append(list(zip(values[::2], values[1::2])))
    return scenes


def judge(name, draw_triangle, draw_line):
    """Writes a raw dump, and returns the judge's exit code and its report's lines."""
    with open(name, "wb") as dump:
        for width, height, shapes in scenes:
            drawn = set()
            for points in shapes:
                drawn.update((draw_line if len(points) == 2 else draw_triangle)(points, width, height))
            dump.write(b"P4\n%d %d\n" % (width, height))
            for y in range(height):
                for left in range(0, width, 8):
                    dump.write(bytes([sum(128 >> k for k in range(8) if (left + k, y) in drawn)]))
    result = subprocess.run([PROGRAM, "judge", "scenes", name], capture_output=True, text=True)
    return result.returncode, [line.strip() for line in result.stdout.splitlines()]


def check(name, draw_triangle, draw_line, code, best_fit):
    exit_code, lines = judge(name, draw_triangle, draw_line)
    expected = [
        f"{name}: {'FAIL' if code else 'PASS'}",
        f"Every pixel of {len(scenes)} scenes is explained by:",
        best_fit,
    ]
    assert (exit_code, lines[:3]) == (code, expected), "\n".join(lines)


text = subprocess.check_output([PROGRAM, "scenes", "--seed", "2027", "--count", "500"], text=True)
with open("scenes", "w") as file:
    file.write(text)
scenes = read_scenes(text)

check("careful", scanline, dda, 0,
      "centers=half vertices=exact edges=top-left rounding=high ends=both")
check("overlapping", barycentric, dda, 1,
      "centers=half vertices=exact edges=inclusive rounding=high ends=both (not permitted)")
check("casting", scanline, casting_dda, 1,
      "centers=half vertices=exact edges=top-left rounding=cast ends=both (not permitted)")
check("integers", integer_barycentric, bresenham, 1,
      "centers=integer vertices=truncate edges=inclusive rounding=start ends=both (not permitted)")
check("upside-down", upside_down(scanline), upside_down(dda), 1,
      "centers=half vertices=exact edges=top-left rounding=high ends=both slip=flipped (not permitted)")
check("one-winding", one_winding, dda, 1,
      "centers=half vertices=exact edges=inclusive rounding=high ends=both slip=cull-ccw (not permitted)")
check("mixed", scanline, floored_bresenham, 1,
      "centers=half vertices=exact edges=top-left rounding=start ends=both slip=line-floor (not permitted)")

code, lines = judge("short", short_scanline, dda)
assert code == 1 and lines[1].startswith("No convention explains every pixel."), "\n".join(lines)
assert lines[2] == "centers=half vertices=exact edges=top-left rounding=high ends=both", lines[2]
