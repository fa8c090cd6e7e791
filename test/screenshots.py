"""Reads the pictures that the page tests take, for the scripts beside it."""
import struct
import zlib
from pathlib import Path

PROJECT = Path(__file__).resolve().parent.parent


def path_of(name):
    return PROJECT / "tmp" / "screenshots" / f"{name}.png"


def read_png(data):
    """Returns the rows of a screenshot, each a list of (red, green, blue)."""
    width, height, depth, colour_type, _, _, interlace = struct.unpack(">IIBBBBB", data[16:29])
    assert (depth, interlace) == (8, 0) and colour_type in (2, 6), "an unexpected kind of PNG"
    packed, at = b"", 8
    while at < len(data):
        size, kind = struct.unpack(">I4s", data[at:at + 8])
        if kind == b"IDAT":
            packed += data[at + 8:at + 8 + size]
        at += size + 12

    step = 3 if colour_type == 2 else 4
    filtered, stride = zlib.decompress(packed), 1 + width * step
    rows, above = [], bytes(width * step)
    for start in range(0, height * stride, stride):
        method, row = filtered[start], bytearray(filtered[start + 1:start + stride])
        if method == 2 and rows and not any(row):  # Most rows are just like the one above.
            rows.append(rows[-1])
            continue
        for i in range(len(row)):
            left, corner = (row[i - step], above[i - step]) if i >= step else (0, 0)
            row[i] = (row[i] + predicted(method, left, above[i], corner)) % 256
        rows.append(list(zip(row[0::step], row[1::step], row[2::step])))
        above = row
    return rows


def predicted(method, left, up, corner):
    if method == 4:
        if left == corner:
            return up
        return min(left, up, corner, key=lambda byte: abs(left + up - corner - byte))
    return (0, left, up, (left + up) // 2)[method]
