"""Prints frames of some textbook wave functions, for wavecolor to paint.

usage: python3 waves.py oscillator|doughnut|beams|box|packet|spreading [FRAMES [SAMPLES]]
"""
import sys
from cmath import exp, pi, sin, sqrt


def oscillator(x, y, t):
    """Two states of a round well, with angular momenta 3 and 0. Three vortices orbit."""
    z = 3.6 * complex(x, y)
    return 0.55 * (z**3 * exp(-2j * pi * t) + 1.2) * exp(-abs(z) ** 2 / 2)


def doughnut(x, y, t):
    """A round well's state with angular momentum m = 2. The phase turns twice around its middle."""
    z = 2.6 * complex(x, y)
    return z**2 * exp(-abs(z) ** 2 / 2 - 2j * pi * t)


def beams(x, y, t):
    """Three crossing beams make a lattice of vortices of both signs."""
    z = complex(x, y)
    directions = [exp(1j * (2 * pi * k / 3 + 0.2)) for k in range(3)]
    waves = sum(exp(9j * (z * direction).real) for direction in directions)
    return waves / 3 * exp(-1.3 * abs(z) ** 2 - 2j * pi * t)


def box(x, y, t):
    """A stationary state of a square box. Only its hue changes, and its nodes aren't vortices."""
    return sin(1.5 * pi * (x + 1)) * sin(pi * (y + 1)) * exp(-2j * pi * t)


def packet(x, _, t):
    """A free particle in one dimension, which dims as it spreads."""
    spread = 1 + 2j * t
    return exp(-((x + 0.55 - 0.8 * t) ** 2) / (0.04 * spread) + 25j * (x - 0.4 * t)) / sqrt(spread)


def spreading(x, y, t):
    """A free particle at rest in two dimensions. Its size falls to about an eighth as it spreads."""
    spread = 1 + 9j * t
    return exp(-(x**2 + y**2) / (0.175**2 * spread)) / spread


def print_frames(wave, frames=12, samples=128):
    xs = [2 * column / (samples - 1) - 1 for column in range(samples)]
    ys = [0] if wave is packet else xs[::-1]  # The first row is the top of the picture.
    for frame in range(frames):
        for y in ys:
            values = (30000 * wave(x, y, frame / frames) for x in xs)
            print(" ".join(f"{round(value.real)},{round(value.imag)}" for value in values))
        print()


waves = {wave.__name__: wave for wave in (oscillator, doughnut, beams, box, packet, spreading)}
if not 2 <= len(sys.argv) <= 4 or sys.argv[1] not in waves:
    sys.exit(__doc__)
print_frames(waves[sys.argv[1]], *map(int, sys.argv[2:]))
