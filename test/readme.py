#!/usr/bin/env python3
"""Runs README.md's example against the built server, and expects the output that it shows."""
import os, pathlib, re, subprocess, sys

readme = (pathlib.Path(__file__).resolve().parent.parent / "README.md").read_text()
example, shown = re.search(r"```python\n(.*?)```.*?```text\n(.*?)```", readme, re.DOTALL).groups()

with subprocess.Popen([os.environ["PROGRAM"]], stdout=subprocess.PIPE) as server:
    try:
        server.stdout.readline()  # It prints a line once it's ready.
        printed = subprocess.check_output([sys.executable, "-c", example], text=True, timeout=60)
    finally:
        server.terminate()

if printed != shown:
    sys.exit(f"README.md shows:\n{shown}\nbut its example prints:\n{printed}")
