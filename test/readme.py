#!/usr/bin/env python3
# Checks that README.md's first example is shown whole, and runs as it's shown.
import os
import subprocess
from pathlib import Path

top = Path(__file__).resolve().parent.parent
readme = (top / "README.md").read_text()
files = ["examples/moon.edits", "examples/moon.script"]
arguments = [*files, "--applied"]

assert f"    tmp/follow {' '.join(arguments)}\n" in readme, "README.md has another command"
output = subprocess.check_output([os.environ["PROGRAM"], *arguments], cwd=top, text=True)
for block in [(top / name).read_text() for name in files] + [output]:
    assert f"```\n{block}```\n" in readme, f"README.md doesn't show:\n{block}"
