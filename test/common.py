"""What folders.py and pipes.py share. It has no #! line, so it isn't run as a test."""
import os
import subprocess
from pathlib import Path


def write_frames(count):
    """Writes small frames with no vortices to frames.txt, and returns their pictures' names."""
    numbers = range(1, count + 1)
    Path("frames.txt").write_text("".join(f"{n},0 9,9\n9,9 9,9\n\n" for n in numbers))
    return [f"frame-{n:04}.png" for n in numbers]


def lines_for(names):
    """Returns what the program prints for those pictures."""
    return "".join(f"{name}: no vortices\n" for name in sorted(names)).encode()


def start_program(folder, *options, stdout=subprocess.PIPE, prepare=None):
    """Starts painting frames.txt. `prepare` is called in the new process first."""
    command = [os.environ["PROGRAM"], "-o", folder, "--zoom", "1", *options, "frames.txt"]
    return subprocess.Popen(command, stdout=stdout, stderr=subprocess.PIPE, preexec_fn=prepare)


def files(folder, obstacle=None):
    """Returns the contents of a folder's files, hidden ones too, leaving out `obstacle`."""
    paths = Path(folder).iterdir()
    return {path.name: path.read_bytes() for path in paths if path.name != obstacle}


def full_pipe():
    """Returns the two ends of a pipe that can take no more, and how many bytes it holds."""
    reader, writer = os.pipe()
    os.set_blocking(writer, False)
    size = os.write(writer, bytes(1 << 24))
    os.set_blocking(writer, True)
    return reader, writer, size
