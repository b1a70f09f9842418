#!/usr/bin/env python3
"""Types into the built program, $PROGRAM, on a pseudo-terminal, and checks what it saves.

The cut has 20,000 events, which is about ten features' worth, and each has a grade."""
import collections
import csv
import fcntl
import os
import pty
import re
import struct
import subprocess
import termios
import time
from pathlib import Path

COUNT = 20_000
COMMAND = [os.environ["PROGRAM"], "cut.edl", "grades.ccc", "--out", "out.csv"]


def timecode(seconds):
    return f"{seconds // 3600:02}:{seconds // 60 % 60:02}:{seconds % 60:02}:00"


def run(keys, *options, stderr=None):
    """Types the keys, which have to end with q, and returns the saved rows."""
    keyboard, terminal = pty.openpty()
    fcntl.ioctl(terminal, termios.TIOCSWINSZ, struct.pack("4H", 24, 80, 0, 0))
    started = time.monotonic()
    program = subprocess.Popen([*COMMAND, *options], stdin=terminal, stdout=terminal, stderr=stderr)
    os.close(terminal)

    screen = b""
    while b"unmatched" not in screen:
        screen += os.read(keyboard, 4096)

    ready = time.monotonic()
    os.write(keyboard, keys)
    try:
        while os.read(keyboard, 4096):
            pass
    except OSError:
        pass  # On Linux, this is how a read says that the program has closed the terminal.

    assert program.wait() == 0
    print(f"started in {ready - started:.2f} s, {len(keys)} keys in {time.monotonic() - ready:.2f} s")
    with open("out.csv", newline="") as file:
        return list(csv.DictReader(file))


def pairs(rows):
    return {int(row["event"]): row["grade"] for row in rows if row["status"] == "paired"}


with open("cut.edl", "w") as edit_list, open("grades.ccc", "w") as grades:
    grades.write("<ColorCorrectionCollection>\n")
    for n in range(COUNT):
        times = f"{timecode(n)} {timecode(n + 1)}"
        edit_list.write(f"{n + 1:06} A{n // 100:03}C{n % 100:03} V C {times} {times}\n")
        edit_list.write(f"* FROM CLIP NAME: {n // 50 + 1}A-{n % 50 + 1} shot{n:05}\n")
        grades.write(f'<ColorCorrection id="a{n // 100:03}_c{n % 100:03}">')
        grades.write(f"<SatNode><Saturation>0.{n}</Saturation></SatNode></ColorCorrection>\n")
    grades.write("</ColorCorrectionCollection>\n")

# Pair the first grade by typing, and the second by its identifier. Share the third across scene 1.
rows = run(b"\rSHOT19999\r" + b"\r\r" + b"s\rf" + b"q")
expected = {n: "a000_c002" for n in range(1, 51)} | {2: "a000_c001", COUNT: "a000_c000"}
assert pairs(rows) == expected, pairs(rows)
assert collections.Counter(row["status"] for row in rows) == {
    "paired": 51,
    "unmatched grade": COUNT - 3,
    "unmatched event": COUNT - 51,
}

# Resume, remove the first grade, and then remove the first event and undo that.
rows = run(b"dy" + b"\tdyu" + b"q")
del expected[COUNT]
assert pairs(rows) == expected, pairs(rows)
assert [row["grade"] for row in rows if row["status"].startswith("removed")] == ["a000_c000"]

# Type a scene on every line. Each is named, with or without --drop-stale, and no work is lost.
with open("out.csv", "w", newline="") as file:
    writer = csv.DictWriter(file, rows[0].keys())
    writer.writeheader()
    writer.writerows(row | {"scene": "typed"} for row in rows)

typed = Path("out.csv").read_bytes()
every_line = [str(line) for line in range(2, len(rows) + 2)]
stopped = subprocess.run(COMMAND, capture_output=True, text=True)
assert stopped.returncode == 1 and Path("out.csv").read_bytes() == typed
assert re.findall(r"line (\d+): its scene cell", stopped.stderr) == every_line
with open("messages", "w") as messages:
    assert run(b"q", "--drop-stale", stderr=messages) == rows
assert re.findall(r"line (\d+): its scene cell", Path("messages").read_text()) == every_line

# Pair every event with its own grade, and write the graded list. The second run replaces that.
os.remove("out.csv")
rows = run(b"q")
with open("out.csv", "w", newline="") as file:
    writer = csv.DictWriter(file, rows[0].keys())
    writer.writeheader()
    for grade, event in zip(rows[:COUNT], rows[COUNT:]):
        filled = {column: cell for column, cell in grade.items() if cell}
        writer.writerow(event | filled | {"status": "paired"})

lines = Path("cut.edl").read_text().splitlines(keepends=True)
sop = "*ASC_SOP (1 1 1)(0 0 0)(1 1 1)\n"
shots = [f"{lines[2 * n]}{lines[2 * n + 1]}{sop}*ASC_SAT 0.{n}\n" for n in range(COUNT)]
for keys, first, graded in [(b"q", shots[0], COUNT), (b"xq", lines[0] + lines[1], COUNT - 1)]:
    with open("messages", "w") as messages:
        run(keys, "--graded", "g.edl", stderr=messages)
    assert Path("g.edl").read_text() == first + "".join(shots[1:])
    assert Path("messages").read_text() == f"gradematch: g.edl: {graded} of {COUNT} events graded\n"

# On a real disk, links and pipes are refused, even a link to a CSV that isn't there yet.
os.remove("out.csv")
os.symlink("cut.edl", "soft")
os.link("grades.ccc", "hard")
os.symlink("out.csv", "dangling")
os.mkfifo("pipe")
for name, reason in [
    ("soft", "it's the edit list"),
    ("hard", "it's a grade file"),
    ("dangling", "it's the CSV"),
    ("pipe", "it isn't a plain file"),
]:
    stopped = subprocess.run([*COMMAND, "--graded", name], capture_output=True, text=True)
    assert stopped.returncode == 1 and f"{name}: {reason}" in stopped.stderr, stopped.stderr
    assert not Path("out.csv").exists()

# Cut the whole film from two takes, turn about. The second t starts from a grade on 10,000 events.
with open("cut.edl", "w") as edit_list:
    for n in range(COUNT):
        times = f"{timecode(n)} {timecode(n + 1)}"
        edit_list.write(f"{n + 1:06} A001 V C {times} {times}\n")
        edit_list.write(f"* FROM CLIP NAME: {'1-2 close' if n % 2 else '1-1 wide'}\n")

rows = run(b"\rwide\r\x1b[At" + b"\rclose\rt" + b"q")
assert pairs(rows) == {n: "a000_c000" for n in range(1, COUNT + 1)}

# Resume, unpair it all, and fill both takes again. Undo takes back just the second.
rows = run(b"x" + b"\rwide\rt" + b"\rclose\rt" + b"u" + b"q")
assert pairs(rows) == {n: "a000_c000" for n in [2, *range(1, COUNT + 1, 2)]}
