#!/usr/bin/env python3
"""Times the keys as test/largest_piece.py does, with backstitch around every square as well.

It needs about 2 GB. Run it in an empty folder, with the built program's path in PROGRAM.
"""
import os
import sys

sys.path.insert(0, os.path.join(os.path.dirname(os.path.abspath(__file__)), "..", "test"))
from charts import OUTLINED_STITCHES, start_outlined
from timings import time_keys

time_keys(start_outlined(), OUTLINED_STITCHES)
