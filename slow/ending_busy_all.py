#!/usr/bin/env python3
"""Tries each ending of test/ending_busy.py with each key, and p on the chart with the most stitches.

It needs about 3 GB. Run it in an empty folder, with the built program's path in PROGRAM.
"""
import os
import signal
import sys
import time

sys.path.insert(0, os.path.join(os.path.dirname(os.path.abspath(__file__)), "..", "test"))
from driver import DOWN, LEFT, RIGHT, SIDE, UP, Program, repeat_design
from ending_busy import all_lone, erase_and_end, take_chart, terminate
from largest_piece import start_largest


def interrupt_twice(program):
    os.kill(program.pid, signal.SIGINT)
    time.sleep(0.3)
    os.kill(program.pid, signal.SIGINT)


def outlined():
    program = start_largest()
    program.press(f"/ b {RIGHT} {DOWN} {LEFT} {UP} x", " 5 stitches")
    repeat_design(program, (1, 1), (SIDE, SIDE))
    program.quit()
    return take_chart()


for chart, stitches, keys in [
    (all_lone(), 991_008, "lp"),
    (outlined(), SIDE * SIDE + 2 * SIDE * (SIDE + 1), "p"),
]:
    for key in keys:
        for end in [Program.close_terminal, terminate, interrupt_twice]:
            for is_removed in [False, True]:
                erase_and_end(chart, stitches, key, end, is_removed)
