#!/usr/bin/env python3
"""Times the keys as test/largest_piece.py does, with backstitch around every square as well.

It needs about 2 GB. Run it in an empty folder, with the built program's path in PROGRAM.
"""
import os
import sys

sys.path.insert(0, os.path.join(os.path.dirname(os.path.abspath(__file__)), "..", "test"))
from driver import DOWN, LEFT, RIGHT, SIDE, UP, repeat_design
from largest_piece import start_largest, time_keys

program = start_largest()
program.press(f"/ b {RIGHT} {DOWN} {LEFT} {UP} x", " 5 stitches")
repeat_design(program, (1, 1), (SIDE, SIDE))
time_keys(program, SIDE * SIDE + 2 * SIDE * (SIDE + 1))
