#!/usr/bin/env python3
"""Runs the built program with its output going to real pipes that nobody is reading."""
import os
import select
import shutil
import signal
import subprocess
from pathlib import Path

COUNT = 400  # Their lines are more than a pipe takes in one piece.
NAMES = [f"frame-{number:04}.png" for number in range(1, COUNT + 1)]
WARNING = b"wavecolor: warning: frame-9999.png and any after it are left from an earlier run\n"
ERROR = f'wavecolor: "out/{NAMES[-1]}": it\'s a folder\n'.encode()


def start(stdout, obstacle=None):
    """`obstacle` is a folder's name, which passes for a leftover or makes a save fail."""
    shutil.rmtree("out", ignore_errors=True)
    if obstacle:
        os.makedirs(f"out/{obstacle}")
    command = [os.environ["PROGRAM"], "-o", "out", "--zoom", "1", "frames.txt"]
    return subprocess.Popen(command, stdout=stdout, stderr=subprocess.PIPE)


def pictures():
    return {path.name: path.read_bytes() for path in Path("out").iterdir() if path.is_file()}


def test_a_closed_pipe(obstacle, message, saved):
    reader, writer = os.pipe()
    os.close(reader)
    run = start(writer, obstacle)
    os.close(writer)
    assert run.communicate()[1] == message
    assert run.returncode == (3 if message == ERROR else -signal.SIGPIPE)
    assert pictures() == saved


def test_a_full_pipe(obstacle, message, saved):
    reader, writer = os.pipe()
    os.set_blocking(writer, False)
    filler = os.write(writer, bytes(1 << 24))
    os.set_blocking(writer, True)
    run = start(writer, obstacle)
    os.close(writer)
    with open(reader, "rb") as output:
        assert select.select([run.stderr], [], [], 60)[0], "the message waits for a reader"
        assert run.stderr.readline() == message
        assert pictures() == saved
        lines = output.read()[filler:].decode().splitlines()
    assert lines == [f"{name}: no vortices" for name in sorted(saved)]
    assert run.wait() == (3 if message == ERROR else 0)


Path("frames.txt").write_text("".join(f"{n},0 9,9\n9,9 9,9\n\n" for n in range(1, COUNT + 1)))
assert start(subprocess.DEVNULL).wait() == 0
whole = pictures()
assert sorted(whole) == NAMES

for test in (test_a_closed_pipe, test_a_full_pipe):
    test("frame-9999.png", WARNING, whole)
    test(NAMES[-1], ERROR, {name: whole[name] for name in NAMES[:-1]})
