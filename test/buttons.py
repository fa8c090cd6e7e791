#!/usr/bin/env python3
"""An enabled button's words have a contrast of at least 4.5 to 1, in light mode and in dark.

This reads the pixels of the pictures that site/src/buttons.tests takes.
"""
import json
import re
import subprocess
import sys
from collections import Counter
from concurrent.futures import ProcessPoolExecutor

from screenshots import PROJECT, path_of, read_png

LEAST_CONTRAST = 4.5
PIXEL_RATIO = 2
BORDER = 5


def photograph(is_dark):
    call = f"photograph_buttons({str(is_dark).lower()})"
    run = subprocess.run(
        ["stet", "eval", "site/src/buttons.tests", "-v", "--for", "5m", call],
        cwd=PROJECT, capture_output=True, text=True,
    )
    photos = re.search(r"=> `(\[.*\])`", run.stdout)
    if not photos:
        sys.exit(f"{call} gave no pictures:\n{run.stdout}{run.stderr}")
    return json.loads(photos[1])


def luminance(colour):
    red, green, blue = (
        part / 12.92 if part <= 0.04045 else ((part + 0.055) / 1.055) ** 2.4
        for part in (byte / 255 for byte in colour)
    )
    return 0.2126 * red + 0.7152 * green + 0.0722 * blue


def contrast(one, other):
    darker, lighter = sorted([luminance(one), luminance(other)])
    return (lighter + 0.05) / (darker + 0.05)


def pixels_of(box, inset=0):
    x, y, width, height = box
    across = range(round((x + inset) * PIXEL_RATIO), round((x + width - inset) * PIXEL_RATIO))
    down = range(round((y + inset) * PIXEL_RATIO), round((y + height - inset) * PIXEL_RATIO))
    return {(column, row) for column in across for row in down}


def is_within(inner, outer):
    x, y, width, height = inner
    left, top, across, down = outer
    return left <= x + width / 2 <= left + across and top <= y + height / 2 <= top + down


def contrast_in(rows, places):
    """The ground is the commonest colour, and the ink is what stands out most from it.

    A letter has ground on both sides, which a border or a rounded corner hasn't.
    """
    [(ground, _)] = Counter(rows[y][x] for x, y in places).most_common(1)
    ends = {}
    for x, y in places:
        if rows[y][x] == ground:
            first, last = ends.get(y, (x, x))
            ends[y] = (min(first, x), max(last, x))
    inks = {rows[y][x] for x, y in places if y in ends and ends[y][0] <= x <= ends[y][1]}
    return max(contrast(ink, ground) for ink in inks)


def measure(photo):
    """The words in a picture, each with its contrast. A part inside another is judged by itself."""
    rows, parts, found = read_png(path_of(photo["name"]).read_bytes()), photo["parts"], []
    for index, part in enumerate(parts):
        words, places = part["text"], pixels_of(part["box"], BORDER)
        for inner in parts[index + 1:]:
            if not is_within(inner["box"], part["box"]):
                break
            words = words.replace(inner["text"], "", 1)
            places -= pixels_of(inner["box"])
        if words.strip():
            found.append((" ".join(words.split()), contrast_in(rows, places)))
    return found


if __name__ == "__main__":
    faults = []
    with ProcessPoolExecutor(4) as pool:
        photos = [photo for album in pool.map(photograph, [False, True]) for photo in album]
        for photo, found in zip(photos, pool.map(measure, photos)):
            if not found:
                faults.append(f"{photo['name']}: there are no words to read.")
            for words, ratio in found:
                if ratio < LEAST_CONTRAST:
                    faults.append(f'{photo["name"]}: "{words}" has a contrast of {ratio:.2f} to 1.')
    if faults:
        sys.exit("\n".join(faults))
