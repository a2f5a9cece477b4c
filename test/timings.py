"""Times the keys of boxes and pieces, on one of the largest charts."""
import statistics

from charts import SIDE
from driver import DELETE, ESCAPE, LEFT, REDRAW, RIGHT


def time_keys(program, count):
    """The chart has `count` stitches, and a rising half stitch in every square."""
    total = f"{SIDE}, {count:,} st"  # The sidebar cuts the word short after a count in millions.

    def key(pressed, expected):
        assert program.press(pressed + REDRAW, expected) < 5, repr(pressed)
        program.settle()

    def arrows():
        # A busy machine can hold up any one key, so this goes by the median.
        steps = [(RIGHT, "Column 2,"), (LEFT, "Column 1,")] * 10
        assert statistics.median(program.press(*step) for step in steps) < 0.25

    def drawing():
        """Erases a square and undoes that, a few times over, and returns the median time."""
        seconds = []
        for pressed, expected in [("e ", f"{SIDE}, {count - 1:,} st"), ("u", total)] * 4:
            seconds.append(program.press(pressed + REDRAW, expected))
            program.settle()
        return statistics.median(seconds)

    with_no_copy = drawing()
    key("V", f"Box, {SIDE} by {SIDE}")
    key("y", f"Copy, {SIDE} by {SIDE}")
    arrows()
    key(RIGHT, "Column 2,")
    key(" ", "off the chart")
    for pressed, slant in zip("=hvoz", "/\\/\\\\"):
        key(pressed, f"●{slant}")
    for pressed in " ur":
        key(pressed, total)
    arrows()
    key("?", "undo, redo")
    key("?", "Space put down")
    program.press(ESCAPE, "Space stitch")

    # Keeping the last copy doesn't slow her drawing. The margin is for a busy machine.
    assert drawing() < 2 * with_no_copy + 0.1
    key(" Y", f"Copy, {SIDE} by {SIDE}")  # The Space erases, so Y has a save to wait for.
    arrows()
    key(" ", total)
    program.press(ESCAPE, "Space stitch")

    key("V", "Box")
    key("m", f"Move, {SIDE} by {SIDE}")
    arrows()
    key("o", "●/")
    key(" ", "Space stitch")
    key("V", total)
    key(DELETE, " 0 stitches")
    program.quit()
