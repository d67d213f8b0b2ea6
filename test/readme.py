#!/usr/bin/env python3
"""Runs README.md's example with the test runner's PROGRAM and PORT, and checks what it prints."""
import os
import re
import subprocess
import textwrap
from pathlib import Path

readme = (Path(__file__).parent.parent / "README.md").read_text()
blocks = re.findall(r"(?:^    .*\n)+", readme.split("## Try it")[1], flags=re.MULTILINE)
example, expected = map(textwrap.dedent, blocks[:2])
example = example.replace("stet build\n", "").replace("tmp/main", '"$PROGRAM"').replace("7070", "$PORT")

# `timeout` also stops the server, if the example hangs.
printed = subprocess.check_output(
    ["timeout", "60", "bash", "-c", example], env={**os.environ, "TMPDIR": os.getcwd()}, text=True
)
assert printed.endswith(expected), printed
