#!/usr/bin/env python3
"""Fills, reviews, prints and reopens the largest chart in the built program, and reads its PDF."""
import fcntl
import os
import pty
import re
import select
import struct
import termios
import time

SIDE = 999
RIGHT, DOWN, CLEAR, REDRAW = "\x1b[C", "\x1b[B", "\x15", "\x0c"


class Program:
    def __init__(self):
        self.pid, self.terminal = pty.fork()
        if self.pid == 0:
            fcntl.ioctl(0, termios.TIOCSWINSZ, struct.pack("HHHH", 24, 80, 0, 0))
            program = os.environ["PROGRAM"]
            os.execve(program, [program, "big.stitch"], {"TERM": "xterm-256color"})

    def press(self, keys, expected):
        """Types the keys, and waits for the screen to show the text."""
        started, output = time.time(), b""
        os.write(self.terminal, keys.encode())
        while expected.encode() not in output:
            assert time.time() - started < 120, f"never showed {expected}: {output[-2000:]}"
            if select.select([self.terminal], [], [], 0.2)[0]:
                output += os.read(self.terminal, 1 << 16)
            elif output:
                # Only the cells that change are sent, so ask for all of them.
                output = b""
                os.write(self.terminal, REDRAW.encode())
        print(f"{time.time() - started:5.1f} s  {expected}")

    def quit(self):
        os.write(self.terminal, b"q")
        try:
            while os.read(self.terminal, 1 << 16):
                pass
        except OSError:
            pass  # That's how a terminal reports its end.
        assert os.waitpid(self.pid, 0)[1] == 0


first = Program()
first.press("", "0 stitches")
first.press(f"s{DOWN}{CLEAR}{SIDE}{DOWN}{CLEAR}{SIDE}\r", f"{SIDE} × {SIDE}")
first.press("f", "998,001 stitches")
first.press(f"a335\rb {RIGHT} x{DOWN * 8} ", "998,002 stitches")
first.press("l", "Lone stitch 1 of 2")
first.press(RIGHT, "Change it to:")
first.press("\r", "Lone stitch 1 of 1")
first.press("qt", "Fabric to buy")
first.press("qp", "Printed 344 pages")
first.quit()

second = Program()
second.press("", "998,002 stitches")
second.quit()

with open("big.stitch.pdf", encoding="ascii") as file:
    pdf = file.read()
streams = re.finditer(r"/Length (\d+) >>\nstream\n", pdf)
sheets = [pdf[found.end() : found.end() + int(found[1])] for found in streams]
charts = [sheet for sheet in sheets if "(Chart " in sheet]
counts = [int(re.search(r"\(([\d,]+) stitch", sheet)[1].replace(",", "")) for sheet in charts]
assert len(charts) == 20 * 17 and pdf.count("(Under the backstitch") == 1
assert sum(counts) == SIDE * SIDE + 1 and "(998,002 stitches in all)" in pdf

# Each seam repeats three columns or rows, and the backstitch has one tag.
assert sum(sheet.count(" Do ") for sheet in charts) == (SIDE + 19 * 3) * (SIDE + 16 * 3) + 1
