#!/usr/bin/env python3
"""Tries each ending of test/ending_busy.py with each key, and p on the chart with the most stitches.

It needs about 3 GB. Run it in an empty folder, with the built program's path in PROGRAM.
"""
import os
import signal
import sys
import time

sys.path.insert(0, os.path.join(os.path.dirname(os.path.abspath(__file__)), "..", "test"))
from charts import ALL_LONE_STITCHES, OUTLINED_STITCHES, start_all_lone, start_outlined, take_file
from driver import Program
from endings import erase_and_end, terminate


def interrupt_twice(program):
    os.kill(program.pid, signal.SIGINT)
    time.sleep(0.3)
    os.kill(program.pid, signal.SIGINT)


for chart, stitches, keys in [
    (take_file(start_all_lone()), ALL_LONE_STITCHES, "lp"),
    (take_file(start_outlined()), OUTLINED_STITCHES, "p"),
]:
    for key in keys:
        for end in [Program.close_terminal, terminate, interrupt_twice]:
            for is_removed in [False, True]:
                erase_and_end(chart, stitches, key, end, is_removed)
