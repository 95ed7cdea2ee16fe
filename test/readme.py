#!/usr/bin/env python3
"""Runs README.md's examples in order, and expects the output that it shows for them."""
import os
import re
import subprocess
from pathlib import Path
from textwrap import dedent

os.symlink(os.environ["PROGRAM"], "rasterjudge")
readme = (Path(__file__).parent.parent / "README.md").read_text()

# An indented block has either commands, or all that they've printed since the last output.
printed, shown = "", 0
for block in map(dedent, re.findall(r"^    .*\n(?:\n?    .*\n)*", readme, re.MULTILINE)):
    if block.startswith("./rasterjudge "):
        result = subprocess.run(block, shell=True, capture_output=True, text=True)
        assert result.stderr == "", (block, result.stderr)
        printed += result.stdout
    else:
        assert printed.rstrip("\n") == block.rstrip("\n"), f"README.md shows:\n{block}\nbut got:\n{printed}"
        printed, shown = "", shown + 1
assert printed == "" and shown >= 3, printed
