#!/usr/bin/env python3
"""Runs the built program with a standard output that can't be written."""
import os
import resource
import signal
import subprocess

PROGRAM = os.environ["PROGRAM"]

for name, text in [
    ("scenes", "scene 3 1\nline 0.5 0.5 2.5 0.5\n"),
    ("ann", "P1 3 1 111"),  # passes
    ("bo", "P1 3 1 010"),  # fails
]:
    with open(name, "w") as file:
        file.write(text)


def run(command, stdout, setup=None):
    """Returns the exit code and standard error."""
    result = subprocess.run(
        [PROGRAM, *command.split()], stdout=stdout, stderr=subprocess.PIPE, text=True, preexec_fn=setup
    )
    return result.returncode, result.stderr


for command in ["draw scenes", "scenes", "judge scenes ann bo", "judge scenes ann", "rules", "judge --help"]:
    with open("/dev/full", "wb") as full:
        ending = run(command, full)
    assert ending == (2, 'rasterjudge: "standard output": the disk is full\n'), (command, ending)

    # A reader that has gone away ends the program quietly, as it does a C program.
    reader, writer = os.pipe()
    os.close(reader)
    ending = run(command, writer)
    os.close(writer)
    assert ending == (-signal.SIGPIPE, ""), (command, ending)


def save(command, room):
    """Prints to a file that can't grow past `room` bytes, and returns the ending and what was saved."""
    with open("saved", "w+b") as file:
        ending = run(command, file, lambda: resource.setrlimit(resource.RLIMIT_FSIZE, (room, room)))
        file.seek(0)
        return ending, file.read()


# Wherever the room runs out, and whatever the verdicts are, it's said once. A damaged dump has a
# report of another kind, and one that's missing has a message of its own.
crowd = " ann" * 200
for command in [
    "judge scenes" + crowd,
    "judge scenes bo" + crowd,
    "judge scenes" + crowd + " scenes",
    "judge scenes ann gone bo",
    "rules",
    "draw scenes",
    "scenes",
    "--help",
]:
    (code, messages), whole = save(command, 1 << 20)
    assert save(command, len(whole)) == ((code, messages), whole), command
    for room in [*range(0, len(whole), len(whole) // 7), len(whole) - 1]:
        (cut_code, cut_messages), _ = save(command, room)
        [added] = cut_messages.removeprefix(messages).splitlines() or [""]
        assert cut_code == 2 and added.startswith('rasterjudge: "standard output": '), (command, room)
