#!/usr/bin/env python3
"""Checks where the messages about dropped moments come, in every view, on real terminals and pipes."""
import itertools
import os
import pty
import subprocess
import termios
import tty

REQUEST = ["--order", "2,1,3", "--tick", "0s", "fast-start:1", "fast-start:2", "late-charge:3"]
DROPPED = (
    b"derby: dropped fast-start:2, because it clashes with fast-start:1\n"
    b"derby: dropped late-charge:3, because that horse has to finish last\n"
)
VIEWS = [None, "live", "highlights", "commentary", "motors", "summary"]

# Each terminal's TERM, rows and columns, and why it can't show the picture.
TERMINALS = [
    ("xterm", 21, 80, None),
    ("xterm", 20, 60, "is too small for the picture"),
    ("dumb", 24, 80, "can't redraw the picture"),
]


def open_terminal(rows, columns):
    reader, writer = pty.openpty()
    tty.setraw(writer)
    termios.tcsetwinsize(writer, (rows, columns))
    return reader, writer


def read_all(reader):
    """A terminal that's been closed gives an error in place of an end."""
    chunks = []
    try:
        while chunk := os.read(reader, 65536):
            chunks.append(chunk)
    except OSError:
        pass
    os.close(reader)
    return b"".join(chunks)


def run(view, term, output, error):
    """Returns what each stream's reader gets. If they share one, the first has it all."""
    command = [os.environ["PROGRAM"], *REQUEST, *(["--view", view] if view else [])]
    process = subprocess.Popen(command, stdout=output[1], stderr=error[1], env={"TERM": term, "NO_COLOR": "1"})
    for writer in {output[1], error[1]}:
        os.close(writer)
    printed = read_all(output[0]), b"" if error == output else read_all(error[0])
    assert process.wait() == 0
    return printed


for view, (term, rows, columns, problem) in itertools.product(VIEWS, TERMINALS):
    case = f"--view {view} on {term}, {columns} by {rows}"
    shown = view or ("commentary" if problem else "live")
    notice = f"derby: this terminal {problem}, so here is the commentary\n".encode() if problem and not view else b""
    race, _ = run(shown, term, os.pipe(), os.pipe())
    piped_race, _ = run(view, term, os.pipe(), os.pipe())

    # On terminals they come last, and a live race has them first too.
    first = DROPPED if shown == "live" else notice
    screen = open_terminal(rows, columns)
    assert run(view, term, screen, screen)[0] == first + race + DROPPED, case
    assert run(view, term, open_terminal(rows, columns), open_terminal(rows, columns)) == (race, first + DROPPED), case

    # If either stream isn't a terminal, they only come first.
    assert run(view, term, open_terminal(rows, columns), os.pipe()) == (race, DROPPED + notice), case
    assert run(view, term, os.pipe(), open_terminal(rows, columns)) == (piped_race, DROPPED), case
    pipe = os.pipe()
    assert run(view, term, pipe, pipe)[0] == DROPPED + piped_race, case
