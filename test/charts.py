"""Draws the largest charts in the built program, as big.stitch."""
import os

from driver import DOWN, ESCAPE, FAR_DOWN, FAR_RIGHT, LEFT, RIGHT, UP, Program, set_all

SIDE = 999
ALL_LONE_STITCHES = 991_008
OUTLINED_STITCHES = SIDE * SIDE + 2 * SIDE * (SIDE + 1)


def start_largest(**settings):
    """Starts an empty chart of the largest size, with any other settings that are given."""
    program = Program()
    program.press("", "0 stitches")
    program.press(set_all(width=SIDE, height=SIDE, **settings), f"{SIDE} × {SIDE}")
    return program


def start_all_lone():
    """Starts a chart whose stitches are all lone, so that l is slow."""
    program = start_largest(carry=6)
    moves = [RIGHT if number % 9 else DOWN + LEFT * 8 for number in range(1, 72)]
    block = "".join(f"{move}aN{number}, Blue, #2040c0\r " for number, move in enumerate(moves))
    program.press(f" {block}", "72 stitches")
    repeat_design(program, (9, 8), (9 * 111, 8 * 124))
    return program


def start_outlined():
    """Starts a chart with a rising half stitch in every square, and backstitch around each."""
    program = start_largest()
    program.press(f"/ b {RIGHT} {DOWN} {LEFT} {UP} x", " 5 stitches")
    repeat_design(program, (1, 1), (SIDE, SIDE))
    return program


def take_file(program):
    """Quits, removes the chart's file, and returns its bytes."""
    program.quit()
    with open("big.stitch", "rb") as file:
        saved = file.read()
    os.remove("big.stitch")
    return saved


def repeat_design(program, size, wanted):
    """Copies the design across and then down, doubling it each time, until it's the size wanted."""
    for near, far, length, end in zip([RIGHT, DOWN], [FAR_RIGHT, FAR_DOWN], size, wanted):
        while length < end:
            distance = min(length, end - length)
            program.press(f"Vy{far * (distance // 10)}{near * (distance % 10)} {ESCAPE}s", "Title")
            program.press(ESCAPE, "Space stitch")
            length += distance
