#!/usr/bin/env python3
"""Runs the built program with its output going to unread pipes, or to files that refuse it."""
import os
import resource
import select
import shutil
import signal
import subprocess
from pathlib import Path

COUNT = 400  # Their lines are more than a pipe takes in one piece.
NAMES = [f"frame-{number:04}.png" for number in range(1, COUNT + 1)]
WARNING = b"wavecolor: warning: frame-9999.png and any after it are left from an earlier run\n"
ERROR = f'wavecolor: "out/{NAMES[-1]}": it\'s a folder\n'.encode()
LOST = b"wavecolor: the pictures were saved, but the lines couldn't be written: "


def start(stdout, obstacle=None, prepare=None):
    """`obstacle` is a folder's name, which passes for a leftover or makes a save fail."""
    shutil.rmtree("out", ignore_errors=True)
    if obstacle:
        os.makedirs(f"out/{obstacle}")
    command = [os.environ["PROGRAM"], "-o", "out", "--zoom", "1", "frames.txt"]
    return subprocess.Popen(command, stdout=stdout, stderr=subprocess.PIPE, preexec_fn=prepare)


def pictures():
    return {path.name: path.read_bytes() for path in Path("out").iterdir() if path.is_file()}


def test_a_closed_pipe(obstacle, message, saved):
    reader, writer = os.pipe()
    os.close(reader)
    run = start(writer, obstacle)
    os.close(writer)
    assert run.communicate()[1] == message
    assert run.returncode == (3 if message == ERROR else -signal.SIGPIPE)
    assert pictures() == saved


def test_a_full_pipe(obstacle, message, saved):
    reader, writer = os.pipe()
    os.set_blocking(writer, False)
    filler = os.write(writer, bytes(1 << 24))
    os.set_blocking(writer, True)
    run = start(writer, obstacle)
    os.close(writer)
    with open(reader, "rb") as output:
        assert select.select([run.stderr], [], [], 60)[0], "the message waits for a reader"
        assert run.stderr.readline() == message
        assert pictures() == saved
        lines = output.read()[filler:].decode().splitlines()
    assert lines == [f"{name}: no vortices" for name in sorted(saved)]
    assert run.wait() == (3 if message == ERROR else 0)


def expect_lost_lines(run, message, saved):
    errors = run.communicate()[1]
    if message == ERROR:
        assert (run.returncode, errors) == (3, ERROR), (run.returncode, errors)
    else:
        assert run.returncode == 4 and errors.startswith(message + LOST), (run.returncode, errors)
    assert pictures() == saved


def test_an_output_that_takes_nothing(obstacle, message, saved):
    for path, mode in ("/dev/full", "wb"), ("frames.txt", "rb"):
        with open(path, mode) as output:
            expect_lost_lines(start(output, obstacle), message, saved)
    expect_lost_lines(start(None, obstacle, lambda: os.close(1)), message, saved)


def test_a_file_that_runs_out_of_room(obstacle, message, saved):
    limit = 1 << 20  # No picture is as large.
    lines = "".join(f"{name}: no vortices\n" for name in sorted(saved)).encode()

    def set_limit():
        resource.setrlimit(resource.RLIMIT_FSIZE, (limit, limit))

    for room in 1, len(lines) // 2, len(lines) - 1:
        with open("lines", "wb") as output:
            output.seek(limit - room)
            expect_lost_lines(start(output, obstacle, set_limit), message, saved)
        assert Path("lines").read_bytes()[limit - room :] == lines[:room]


Path("frames.txt").write_text("".join(f"{n},0 9,9\n9,9 9,9\n\n" for n in range(1, COUNT + 1)))
assert start(subprocess.DEVNULL).wait() == 0
whole = pictures()
assert sorted(whole) == NAMES

for test in (
    test_a_closed_pipe,
    test_a_full_pipe,
    test_an_output_that_takes_nothing,
    test_a_file_that_runs_out_of_room,
):
    test("frame-9999.png", WARNING, whole)
    test(NAMES[-1], ERROR, {name: whole[name] for name in NAMES[:-1]})
