#!/usr/bin/env python3
"""Runs the built program with a standard output that can't be written."""
import os
import signal
import subprocess

PROGRAM = os.environ["PROGRAM"]

for name, text in [
    ("scenes", "scene 3 1\nline 0.5 0.5 2.5 0.5\n"),
    ("ann", "P1 3 1 111"),  # passes
    ("bo", "P1 3 1 010"),  # fails
]:
    with open(name, "w") as file:
        file.write(text)


def run(command, stdout):
    """Returns the exit code and standard error."""
    result = subprocess.run([PROGRAM, *command.split()], stdout=stdout, stderr=subprocess.PIPE, text=True)
    return result.returncode, result.stderr


for command in ["draw scenes", "scenes", "judge scenes ann bo", "judge scenes ann", "rules", "judge --help"]:
    with open("/dev/full", "wb") as full:
        ending = run(command, full)
    assert ending == (2, 'rasterjudge: "standard output": the disk is full\n'), (command, ending)

    # A reader that has gone away ends the program quietly, as it does a C program.
    reader, writer = os.pipe()
    os.close(reader)
    ending = run(command, writer)
    os.close(writer)
    assert ending == (-signal.SIGPIPE, ""), (command, ending)
