#!/usr/bin/env python3
"""Reads the built program's pictures with zlib, and compares them with Python's own arithmetic."""
import cmath
import os
import random
import struct
import subprocess
import zlib
from collections import Counter

MARGIN = 24
LEGEND_HEIGHT = 512
WHEEL_X, WHEEL_Y = 140, 124  # from the legend's top left


def paint(frames, *options):
    """Returns the lines that the program prints."""
    with open("frames.txt", "w") as file:
        for frame in frames:
            for row in frame:
                print(" ".join(f"{z.real:.0f},{z.imag:.0f}" for z in row), file=file)
            print(file=file)
    command = [os.environ["PROGRAM"], "-o", "pictures", *options, "frames.txt"]
    return subprocess.run(command, check=True, capture_output=True, text=True).stdout.splitlines()


def filtered_rows(number):
    with open(f"pictures/frame-{number:04}.png", "rb") as file:
        assert file.read(8) == b"\x89PNG\r\n\x1a\n"
        chunks = {}
        while head := file.read(8):
            size, kind = struct.unpack(">I4s", head)
            data = file.read(size)
            assert file.read(4) == struct.pack(">I", zlib.crc32(kind + data))
            chunks.setdefault(kind, []).append(data)
    assert list(chunks) == [b"IHDR", b"gAMA", b"IDAT", b"IEND"]
    # Only with a gamma of 0.5 is a pixel's light proportional to the probability.
    assert chunks[b"gAMA"] == [struct.pack(">I", 50000)]
    width, height, *layout = struct.unpack(">II5B", chunks[b"IHDR"][0])
    assert layout == [8, 2, 0, 0, 0]
    data = zlib.decompress(b"".join(chunks[b"IDAT"]))
    stride = 1 + 3 * width
    assert len(data) == height * stride
    return [data[at : at + stride] for at in range(0, len(data), stride)]


def pixels(number):
    lines = filtered_rows(number)
    rows, above = [], [0] * (len(lines[0]) + 2)
    for kind, *differences in lines:
        assert kind in (1, 4)
        row = [0, 0, 0]
        for at, difference in enumerate(differences):
            left, up, corner = row[at], above[at + 3], above[at]
            predicted = left
            if kind == 4 and up != corner:
                predicted = min(left, up, corner, key=lambda n: abs(left + up - corner - n))
            row.append((predicted + difference) % 256)
        rows.append(list(zip(row[3::3], row[4::3], row[5::3])))
        above = row
    return rows


def test_each_pixel_has_the_color_of_its_value_in_the_wheel():
    # The peak size is 8400 and the wheel's radius is 84, so each of its pixels is 100 units.
    frames = [[[-4000 + 2000j, -6000 - 2000j], [2000 + 4000j, 4000 - 2000j]], [[8400, 0], [0, 0]]]
    paint(frames, "--zoom", "20", "--contours", "0", "--floor", "8400")
    first, second = pixels(1), pixels(2)
    legend_left = MARGIN + 21 + MARGIN
    for y in range(MARGIN + LEGEND_HEIGHT):
        assert first[y][legend_left:] == second[y][legend_left:]

    (a, b), (c, d) = frames[0]
    for y in range(21):
        for x in range(21):
            z = ((a * (20 - x) + b * x) * (20 - y) + (c * (20 - x) + d * x) * y) / 400 / 100
            wheel_row = first[MARGIN + WHEEL_Y - round(z.imag)]
            in_wheel = wheel_row[legend_left + WHEEL_X + round(z.real)]
            in_plot = first[MARGIN + y][MARGIN + x]
            # The nearest pixel of the wheel is up to 0.7 of a pixel from the value.
            assert all(abs(p - q) <= 3 for p, q in zip(in_plot, in_wheel)), (x, y)


def flips(a, b):
    return abs(cmath.phase(a / b)) > 0.75 * cmath.pi


def count_vortices(frame):
    """Counts the marks by their turns, in a frame with no zeros and no rounded nodes."""
    turns, links = {}, {}
    for y, (top, bottom) in enumerate(zip(frame, frame[1:])):
        for x, (a, b, c, d) in enumerate(zip(bottom, bottom[1:], top[1:], top)):
            sides = {(x, y + 1): (b, a), (x + 1, y): (c, b), (x, y - 1): (d, c), (x - 1, y): (a, d)}
            turns[x, y] = round(sum(cmath.phase(p / q) for p, q in sides.values()) / cmath.tau)
            links[x, y] = [neighbor for neighbor, ends in sides.items() if flips(*ends)]

    counts = Counter()
    for start in links:
        chain, pending = [], [start]
        for cell in pending:
            if cell in turns:
                chain.append(turns.pop(cell))
                pending += links[cell]
        if not (1 in chain and -1 in chain):
            counts.update(chain)
    return counts


def test_a_large_frame_of_noise():
    rng = random.Random(1)
    side = 1000

    def part():
        return rng.randrange(-(2**31), 2**31)

    frame = [[complex(part(), part()) for _ in range(side)] for _ in range(side)]
    counts = count_vortices(frame)
    spins = f"{counts[1]} counterclockwise, {counts[-1]} clockwise"
    expected = f"frame-0001.png: {counts[1] + counts[-1]} vortices ({spins})"
    printed = paint([frame], "--floor", "0", "--zoom", "4")
    assert printed == [expected], (printed, expected)
    assert len(filtered_rows(1)) > 4 * side
    assert paint([frame], "--floor", "0", "--peak", "1") == [expected]


def test_a_chain_that_fills_a_large_frame():
    # Only the zeros between them link the vortices in two opposite corners.
    frame = [[0] * 1000 for _ in range(1000)]
    frame[0][:2], frame[1][:2] = [-100 - 100j, 100], [-100, -100 + 99j]
    assert paint([frame]) == ["frame-0001.png: 1 vortex (0 counterclockwise, 1 clockwise)"]
    frame[-2][-2:], frame[-1][-2:] = [100, -100 - 100j], [-100 + 99j, -100]
    assert paint([frame]) == ["frame-0001.png: no vortices"]


def test_a_core_that_fills_a_large_frame():
    # Only the samples on the edge aren't zero, and the phase turns 300 times around them.
    frame = [[0] * 1000 for _ in range(1000)]
    for along in range(1000):
        for x, y in (along, 0), (along, 999), (0, along), (999, along):
            frame[y][x] = cmath.rect(30000, 300 * cmath.phase(complex(x - 499.5, 499.5 - y)))
    assert paint([frame], "--cores") == ["frame-0001.png: 1 core (+300), net charge +300"]


def test_a_large_frame_that_is_full_of_cores():
    # The zeros of sin x - i sin y fall on every fourth sample, with alternating charges.
    sines = [round(1000 * cmath.sin(cmath.pi * (at - 2) / 4).real) for at in range(1001)]
    frame = [[complex(re, -im) for re in sines] for im in sines]
    charges = ", ".join("-1" if (x + y) % 2 else "+1" for y in range(250) for x in range(250))
    assert paint([frame], "--cores") == [f"frame-0001.png: 62500 cores ({charges}), net charge 0"]


test_each_pixel_has_the_color_of_its_value_in_the_wheel()
test_a_large_frame_of_noise()
test_a_chain_that_fills_a_large_frame()
test_a_core_that_fills_a_large_frame()
test_a_large_frame_that_is_full_of_cores()
