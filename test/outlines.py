#!/usr/bin/env python3
"""A blamed unit has a red outline on the screen, in light mode and in dark, and no other has.

This looks at the pixels of Midnight Toast, just after the fridge door has hit the wall.
"""
import re
import subprocess
import sys

from screenshots import PROJECT, path_of, read_png


def photograph(is_dark):
    """Returns the picture, and the boxes of the fridge and the cupboard."""
    name = "outlines-dark" if is_dark else "outlines-light"
    picture = path_of(name)
    picture.unlink(missing_ok=True)
    call = f'photograph_a_bump({str(is_dark).lower()}, "{name}")'
    run = subprocess.run(
        ["stet", "eval", "site/src/verdict.stet", "--for", "2m", call],
        cwd=PROJECT, capture_output=True, text=True,
    )
    boxes = re.findall(r"x: ([\d.]+), y: ([\d.]+), width: ([\d.]+), height: ([\d.]+)", run.stdout)
    if len(boxes) != 2 or not picture.exists():
        sys.exit(f"{call} gave no picture:\n{run.stdout}{run.stderr}")
    return read_png(picture.read_bytes()), [[round(float(n)) for n in box] for box in boxes]


def is_red(pixel):
    red, green, blue = pixel
    return red > 170 and green < 80 and blue < 80


def red_sides(rows, box):
    """The sides of the box that have red within a few pixels, all along their middle halves."""
    x, y, width, height = box
    across = range(x + width // 4, x + 3 * width // 4)
    down = range(y + height // 4, y + 3 * height // 4)
    near = range(-3, 4)
    sides = {
        "top": [[rows[y + off][at] for off in near] for at in across],
        "bottom": [[rows[y + height + off][at] for off in near] for at in across],
        "left": [[rows[at][x + off] for off in near] for at in down],
        "right": [[rows[at][x + width + off] for off in near] for at in down],
    }
    return [side for side, cuts in sides.items() if all(any(map(is_red, cut)) for cut in cuts)]


for mode in ["light", "dark"]:
    rows, (fridge, cupboard) = photograph(mode == "dark")
    if (sum(rows[0][0]) < 384) != (mode == "dark"):
        sys.exit(f"The page isn't in {mode} mode.")
    if len(sides := red_sides(rows, fridge)) != 4:
        sys.exit(f"In {mode} mode the fridge has no red outline. Its red sides are {sides}.")
    if sides := red_sides(rows, cupboard):
        sys.exit(f"In {mode} mode the cupboard is outlined too. Its red sides are {sides}.")
