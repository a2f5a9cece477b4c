#!/usr/bin/env python3
"""Floats all of the largest chart in the built program, and times each key."""
import statistics

from driver import CLEAR, DOWN, LEFT, REDRAW, RIGHT, SIDE, Program

DELETE, ESCAPE = "\x1b[3~", "\x1b"


def start_largest():
    program = Program()
    program.press("", "0 stitches")
    program.press(f"s{DOWN}{CLEAR}{SIDE}{DOWN}{CLEAR}{SIDE}\r", f"{SIDE} × {SIDE}")
    return program


def time_keys(program, count):
    """The chart has `count` stitches, and a rising half stitch in every square."""
    total = f"{SIDE}, {count:,} st"  # The sidebar cuts the word short after a count in millions.

    def key(pressed, expected):
        assert program.press(pressed + REDRAW, expected) < 5, repr(pressed)
        program.settle()

    def arrows():
        # A busy machine can hold up any one key, so this goes by the median.
        steps = [(RIGHT, "Column 2,"), (LEFT, "Column 1,")] * 10
        assert statistics.median(program.press(*step) for step in steps) < 0.25

    key("V", f"Box, {SIDE} by {SIDE}")
    key("y", f"Copy, {SIDE} by {SIDE}")
    arrows()
    key(RIGHT, "Column 2,")
    key(" ", "off the chart")
    for pressed, slant in zip("=hvoz", "/\\/\\\\"):
        key(pressed, f"●{slant}")
    for pressed in " ur":
        key(pressed, total)
    arrows()
    key("?", "undo, redo")
    key("?", "Space put down")
    program.press(ESCAPE, "Space stitch")

    key("V", "Box")
    key("m", f"Move, {SIDE} by {SIDE}")
    arrows()
    key("o", "●/")
    key(" ", "Space stitch")
    key("V", total)
    key(DELETE, " 0 stitches")
    program.quit()


if __name__ == "__main__":
    filled = start_largest()
    filled.press("/f", "998,001 stitches")
    time_keys(filled, SIDE * SIDE)
