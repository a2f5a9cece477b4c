#!/usr/bin/env python3
"""Fills the largest chart, presses Ctrl-C, and tries to end the program again while it saves."""
import os
import time

from charts import SIDE, start_largest
from driver import Program
from endings import expect_only

CONTROL_C = "\x03"


def fill_and_end(is_emptied, gaps, closes):
    start_largest().quit()

    program = Program()
    program.press("", "0 stitches")
    if is_emptied:
        os.truncate("big.stitch", 0)
    program.press("f", "Not saved" if is_emptied else "998,001 stitches")
    program.type(CONTROL_C)
    for gap in gaps:
        time.sleep(gap)
        program.type(CONTROL_C)
    if closes:
        time.sleep(0.1)
        program.close_terminal()
    program.wait()

    if is_emptied:
        assert os.path.getsize("big.stitch") == 0
    expect_only(["big.stitch", "rescued-1.stitch"] if is_emptied else ["big.stitch"], SIDE * SIDE)
    for name in os.listdir():
        os.remove(name)


for is_emptied in [False, True]:
    for gaps in [[0.05], [0.1], [0.2], [0.05] * 4]:
        fill_and_end(is_emptied, gaps, closes=False)
    fill_and_end(is_emptied, [], closes=True)
