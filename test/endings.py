"""Ends the built program on one of the largest charts, and checks what it leaves."""
import os
import signal
import time

from charts import SIDE
from driver import DELETE, REDRAW, Program


def expect_only(names, stitches):
    """The folder has just these files, and the last of them opens with so many stitches."""
    assert sorted(os.listdir()) == names, os.listdir()
    program = Program(names[-1])
    program.press("", f"{SIDE} × {SIDE}")
    program.press(REDRAW, f"{SIDE}, {stitches:,} st", patience=10)
    program.quit()


def terminate(program):
    os.kill(program.pid, signal.SIGTERM)


def erase_and_end(saved, stitches, key, end, is_removed):
    """Opens the saved chart, erases a stitch, presses the slow key, and calls `end` meanwhile."""
    with open("big.stitch", "wb") as file:
        file.write(saved)
    program = Program()
    program.press("", f"{stitches:,}")
    if is_removed:
        os.remove("big.stitch")
        program.press(DELETE, "Not saved")
    program.type(key if is_removed else DELETE + key)
    time.sleep(0.5)
    end(program)
    program.wait()

    if os.path.exists("big.stitch.pdf"):
        os.remove("big.stitch.pdf")
    name = "rescued-1.stitch" if is_removed else "big.stitch"
    expect_only([name], stitches - 1)
    os.remove(name)
