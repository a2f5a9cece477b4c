#!/usr/bin/env python3
"""SIGTERM ends the program after Ctrl-Z, without fg, and the chart is saved."""
from driver import Program

shell = Program(in_shell=True)
shell.press('"$PROGRAM" big.stitch\r', "0 stitches")
shell.press("f", "2,400 stitches")
shell.press("\x1a", "Stopped")
shell.press("kill %1; while kill -0 %1; do sleep 0.1; done\r", "Terminated", patience=30)
shell.press('"$PROGRAM" big.stitch; exit\r', "2,400 stitches")
shell.quit()
