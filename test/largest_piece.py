#!/usr/bin/env python3
"""Floats all of the largest chart in the built program, brings it back, and times each key."""
from charts import SIDE, start_largest
from timings import time_keys

filled = start_largest()
filled.press("/f", "998,001 stitches")
time_keys(filled, SIDE * SIDE)
