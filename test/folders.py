#!/usr/bin/env python3
"""Runs several copies of the built program that would save in one folder."""
import os
import shutil
import signal
import subprocess
import time
from contextlib import contextmanager
from pathlib import Path

from common import files, full_pipe, lines_for, start_program, write_frames

NAMES = write_frames(480)
REFUSAL = (3, b"", b"wavecolor: the folder is in use by another run\n")


def start(folder, peak, stdout=subprocess.PIPE):
    return start_program(folder, "--peak", str(peak), stdout=stdout)


def outcome(run):
    stdout, stderr = run.communicate(timeout=60)
    return run.returncode, stdout, stderr


def wait_for(condition):
    deadline = time.monotonic() + 60
    while not condition():
        assert time.monotonic() < deadline
        time.sleep(0.001)


@contextmanager
def stopped_run():
    """Gives a run that has saved some of its pictures in out, and goes on after SIGCONT."""
    run = start("out", 1000)
    try:
        wait_for(Path("out", NAMES[0]).exists)
        run.send_signal(signal.SIGSTOP)
        os.waitpid(run.pid, os.WUNTRACED)
        assert not Path("out", NAMES[-1]).exists()
        yield run
    finally:
        run.kill()
        run.wait()


def test_any_path_to_a_folder_in_use_is_refused():
    os.symlink("out", "link")
    with stopped_run() as first:
        before = files("out")
        for path in "out", "out/", "./out/.", "out/../out", os.path.abspath("out"), "link":
            assert outcome(start(path, 999)) == REFUSAL, path
        assert files("out") == before
        assert outcome(start("beside", 999)) == success
        first.send_signal(signal.SIGCONT)
        assert outcome(first) == success
    assert files("out") == alone[1000]


def test_a_killed_run_keeps_nobody_out():
    with stopped_run():
        pass
    assert outcome(start("out", 999)) == success
    assert files("out") == alone[999]


def test_a_run_that_waits_for_its_reader_keeps_nobody_out():
    reader, writer, _ = full_pipe()
    os.makedirs("out/frame-9999.png")  # Its warning tells when the saving is over.
    first = start("out", 1000, writer)
    os.close(writer)
    with open(reader, "rb") as output:
        warning = first.stderr.readline()
        assert outcome(start("out", 999)) == (0, success[1], warning)
        assert first.poll() is None
        output.read()
    assert first.wait() == 0


def test_runs_that_start_together_leave_one_scale():
    runs = {peak: start("out", peak) for peak in alone}
    outcomes = {peak: outcome(run) for peak, run in runs.items()}
    assert all(one in (success, REFUSAL) for one in outcomes.values())
    assert any(files("out") == alone[peak] for peak in alone if outcomes[peak] == success)


success = (0, lines_for(NAMES), b"")
alone = {}
for peak in 998, 999, 1000:
    assert outcome(start(f"alone-{peak}", peak)) == success
    alone[peak] = files(f"alone-{peak}")
    assert sorted(alone[peak]) == NAMES

for test in (
    test_any_path_to_a_folder_in_use_is_refused,
    test_a_killed_run_keeps_nobody_out,
    test_a_run_that_waits_for_its_reader_keeps_nobody_out,
    test_runs_that_start_together_leave_one_scale,
):
    shutil.rmtree("out", ignore_errors=True)
    test()
