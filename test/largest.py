#!/usr/bin/env python3
"""Fills, reviews, prints and reopens the largest chart in the built program, and reads its PDF."""
import re

from charts import SIDE, start_largest
from driver import DOWN, RIGHT, Program

first = start_largest()
first.press("f", "998,001 stitches")
first.press(f"a335\rb {RIGHT} x{DOWN * 8} ", "998,002 stitches")
first.press("l", "Lone stitch 1 of 2")
first.press(RIGHT, "Change it to:")
first.press("\r", "Lone stitch 1 of 1")
first.press("qt", "Fabric to buy")
first.press("qp", "Printed 344 pages")
first.quit()

second = Program()
second.press("", "998,002 stitches")
second.quit()

with open("big.stitch.pdf", encoding="ascii") as file:
    pdf = file.read()
streams = re.finditer(r"/Length (\d+) >>\nstream\n", pdf)
sheets = [pdf[found.end() : found.end() + int(found[1])] for found in streams]
charts = [sheet for sheet in sheets if "(Chart " in sheet]
counts = [int(re.search(r"\(([\d,]+) stitch", sheet)[1].replace(",", "")) for sheet in charts]
assert len(charts) == 20 * 17 and pdf.count("(Under the backstitch") == 1
assert sum(counts) == SIDE * SIDE + 1 and "(998,002 stitches in all)" in pdf

# Each seam repeats three columns or rows, and the backstitch has one tag.
assert sum(sheet.count(" Do ") for sheet in charts) == (SIDE + 19 * 3) * (SIDE + 16 * 3) + 1
