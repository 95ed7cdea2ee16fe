#!/usr/bin/env python3
"""Measures the judge's memory. Run it by hand: stet build && slow/memory.py tmp/main"""
import os
import subprocess
import sys
import tempfile

PROGRAM = os.path.abspath(sys.argv[1])
MIB = 1 << 20
SIDE, SCENES = 1024, 16
PICTURE = b"P4 %d %d\n" % (SIDE, SIDE) + bytes(SIDE * SIDE // 8)


def judge(dumps, stdin=None):
    """Returns the reports, and the most memory that the judge used."""
    command = [PROGRAM, "judge", "scenes", *dumps]
    with subprocess.Popen(command, stdin=stdin, stdout=subprocess.PIPE, text=True) as child:
        reports = child.stdout.read()
        _, _, usage = os.wait4(child.pid, 0)
    return reports, usage.ru_maxrss * 1024


def check_runaway(start, repeated):
    """An entrant prints `start`, and then `repeated` without end."""
    with open("start", "wb") as file:
        file.write(start)
    script = 'cat start; tr "\\0" "$0" < /dev/zero'
    with subprocess.Popen(["sh", "-c", script, repeated], stdout=subprocess.PIPE) as entrant:
        reports, peak = judge(["/dev/stdin", "right"], entrant.stdout)
    print(f"{repeated!r} without end, after {start[:16]!r}: {peak // MIB} MiB")
    assert reports.startswith("/dev/stdin: FAIL\n") and reports.endswith(right_report), reports
    assert peak <= right_peak + 16 * MIB, f"a right dump takes {right_peak // MIB} MiB"


def check_entrants(count):
    reports, peak = judge(["right"] * count)
    print(f"{count} entrants: {peak // MIB} MiB")
    assert reports == right_report * count
    assert peak <= right_peak + 320 * MIB, f"one entrant takes {right_peak // MIB} MiB"


def check_damaged(count):
    """These keep all but their last picture."""
    reports, peak = judge(["cut"] * count)
    print(f"{count} damaged entrants: {peak // MIB} MiB")
    assert reports.count(f"Judged on {SCENES - 1} of {SCENES} scenes: ") == count
    assert peak <= right_peak + 320 * MIB, f"one entrant takes {right_peak // MIB} MiB"


def check_slips(count):
    """With one tiny scene, the scores take far more memory than the pictures do."""
    reports, peak = judge(["blank"] * count)
    print(f"{count} entrants with slips: {peak // MIB} MiB")
    assert reports.count("slip=blank: ") == count
    assert peak <= 320 * MIB


with tempfile.TemporaryDirectory() as folder:
    os.chdir(folder)
    with open("scenes", "w") as file:
        file.write(f"scene {SIDE} {SIDE}\n" * SCENES)
    with open("right", "wb") as file:
        file.write(PICTURE * SCENES)
    right_report, right_peak = judge(["right"])
    assert right_report.startswith("right: PASS\n"), right_report

    with open("cut", "wb") as file:
        file.write((PICTURE * SCENES)[:-1])
    for count in [200, 1000]:
        check_entrants(count)
        check_damaged(count)

    for start in [b"", b"#", b"P1 ", b"P1 1024 1024 0", PICTURE * SCENES]:
        for repeated in ["0", "\n", "x"]:
            check_runaway(start, repeated)

    with open("scenes", "w") as file:
        file.write("scene 2 1\ntriangle -2 -2 20 -2 -2 20\n")
    with open("blank", "w") as file:
        file.write("P1 2 1 00")
    for count in [6000, 20000]:
        check_slips(count)
