#!/usr/bin/env python3
"""Ends the program while l or p has frozen its screen. slow/ending_busy_all.py tries more ways."""
import os
import signal
import time

from driver import CLEAR, DELETE, DOWN, LEFT, RIGHT, SIDE, Program, expect_only, repeat_design


def take_chart():
    with open("big.stitch", "rb") as file:
        saved = file.read()
    os.remove("big.stitch")
    return saved


def all_lone():
    """Returns the file of a chart whose 991,008 stitches are all lone, so that l is slow."""
    program = Program()
    program.press("", "0 stitches")
    program.press(f"s{DOWN}{CLEAR}{SIDE}{DOWN}{CLEAR}{SIDE}{DOWN * 6}{CLEAR}6\r", f"× {SIDE}")
    moves = [RIGHT if number % 9 else DOWN + LEFT * 8 for number in range(1, 72)]
    block = "".join(f"{move}aN{number}, Blue, #2040c0\r " for number, move in enumerate(moves))
    program.press(f" {block}", "72 stitches")
    repeat_design(program, (9, 8), (9 * 111, 8 * 124))
    program.quit()
    return take_chart()


def terminate(program):
    os.kill(program.pid, signal.SIGTERM)


def erase_and_end(saved, stitches, key, end, is_removed):
    with open("big.stitch", "wb") as file:
        file.write(saved)
    program = Program()
    program.press("", f"{stitches:,}")
    if is_removed:
        os.remove("big.stitch")
        program.press(DELETE, "Not saved")
    program.type(key if is_removed else DELETE + key)
    time.sleep(0.5)
    end(program)
    program.wait()

    if os.path.exists("big.stitch.pdf"):
        os.remove("big.stitch.pdf")
    name = "rescued-1.stitch" if is_removed else "big.stitch"
    expect_only([name], stitches - 1)
    os.remove(name)


if __name__ == "__main__":
    chart = all_lone()
    erase_and_end(chart, 991_008, "l", Program.close_terminal, is_removed=False)
    erase_and_end(chart, 991_008, "p", terminate, is_removed=True)
