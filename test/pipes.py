#!/usr/bin/env python3
"""Runs the built program with its output going to unread pipes, or to files that refuse it."""
import os
import resource
import select
import shutil
import signal
import subprocess
from pathlib import Path

from common import files, full_pipe, lines_for, start_program, write_frames

NAMES = write_frames(400)  # Their lines are more than a pipe takes in one piece.
WARNING = b"wavecolor: warning: frame-9999.png and any after it are left from an earlier run\n"
ERROR = f'wavecolor: "out/{NAMES[-1]}": it\'s a folder\n'.encode()
LOST = b"wavecolor: the pictures were saved, but the lines couldn't be written: "


def start(stdout, obstacle=None, prepare=None):
    """`obstacle` is a folder's name, which passes for a leftover or makes a save fail."""
    shutil.rmtree("out", ignore_errors=True)
    if obstacle:
        os.makedirs(f"out/{obstacle}")
    return start_program("out", stdout=stdout, prepare=prepare)


def test_a_closed_pipe(obstacle, message, saved):
    reader, writer = os.pipe()
    os.close(reader)
    run = start(writer, obstacle)
    os.close(writer)
    assert run.communicate()[1] == message
    assert run.returncode == (3 if message == ERROR else -signal.SIGPIPE)
    assert files("out", obstacle) == saved


def test_a_full_pipe(obstacle, message, saved):
    reader, writer, filler = full_pipe()
    run = start(writer, obstacle)
    os.close(writer)
    with open(reader, "rb") as output:
        assert select.select([run.stderr], [], [], 60)[0], "the message waits for a reader"
        assert run.stderr.readline() == message
        assert files("out", obstacle) == saved
        assert output.read()[filler:] == lines_for(saved)
    assert run.wait() == (3 if message == ERROR else 0)


def expect_lost_lines(run, obstacle, message, saved):
    errors = run.communicate()[1]
    if message == ERROR:
        assert (run.returncode, errors) == (3, ERROR), (run.returncode, errors)
    else:
        assert run.returncode == 4 and errors.startswith(message + LOST), (run.returncode, errors)
    assert files("out", obstacle) == saved


def test_an_output_that_takes_nothing(obstacle, message, saved):
    for path, mode in ("/dev/full", "wb"), ("frames.txt", "rb"):
        with open(path, mode) as output:
            expect_lost_lines(start(output, obstacle), obstacle, message, saved)
    expect_lost_lines(start(None, obstacle, lambda: os.close(1)), obstacle, message, saved)


def test_a_file_that_runs_out_of_room(obstacle, message, saved):
    limit = 1 << 20  # No picture is as large.
    lines = lines_for(saved)

    def set_limit():
        resource.setrlimit(resource.RLIMIT_FSIZE, (limit, limit))

    for room in 1, len(lines) // 2, len(lines) - 1:
        with open("lines", "wb") as output:
            output.seek(limit - room)
            expect_lost_lines(start(output, obstacle, set_limit), obstacle, message, saved)
        assert Path("lines").read_bytes()[limit - room :] == lines[:room]


assert start(subprocess.DEVNULL).wait() == 0
whole = files("out")
assert sorted(whole) == NAMES

for test in (
    test_a_closed_pipe,
    test_a_full_pipe,
    test_an_output_that_takes_nothing,
    test_a_file_that_runs_out_of_room,
):
    test("frame-9999.png", WARNING, whole)
    test(NAMES[-1], ERROR, {name: whole[name] for name in NAMES[:-1]})
