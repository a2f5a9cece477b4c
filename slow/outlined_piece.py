#!/usr/bin/env python3
"""Times the keys as test/largest_piece.py does, with backstitch around every square as well.

It needs about 2 GB. Run it in an empty folder, with the built program's path in PROGRAM.
"""
import os
import sys

sys.path.insert(0, os.path.join(os.path.dirname(os.path.abspath(__file__)), "..", "test"))
from driver import DOWN, LEFT, RIGHT, SIDE, UP
from largest_piece import ESCAPE, start_largest, time_keys

program = start_largest()
program.press(f"/ b {RIGHT} {DOWN} {LEFT} {UP} x", " 5 stitches")

# Each copy doubles the design, first across and then down.
for near, far in [(RIGHT, "\x1b[1;2C"), (DOWN, "\x1b[1;2B")]:
    size = 1
    while size < SIDE:
        distance = min(size, SIDE - size)
        program.press(f"Vy{far * (distance // 10)}{near * (distance % 10)} {ESCAPE}s", "Title")
        program.press(ESCAPE, "Space stitch")
        size += distance

time_keys(program, SIDE * SIDE + 2 * SIDE * (SIDE + 1))
