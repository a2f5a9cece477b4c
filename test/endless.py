#!/usr/bin/env python3
"""A file that isn't a chart is refused without being read to its end, which a pipe may not have."""
import os
import subprocess

os.mkfifo("endless")
writer = os.open("endless", os.O_RDWR)
os.write(writer, b"This is a long film, and not a chart. " * 10)
run = subprocess.run([os.environ["PROGRAM"], "endless"], capture_output=True, text=True, timeout=20)
assert run.returncode == 1 and "isn't a chart" in run.stderr, run
