#!/usr/bin/env python3
"""Ends the program while l or p has frozen its screen. slow/ending_busy_all.py tries more ways."""
from charts import ALL_LONE_STITCHES, start_all_lone, take_file
from driver import Program
from endings import erase_and_end, terminate

chart = take_file(start_all_lone())
erase_and_end(chart, ALL_LONE_STITCHES, "l", Program.close_terminal, is_removed=False)
erase_and_end(chart, ALL_LONE_STITCHES, "p", terminate, is_removed=True)
