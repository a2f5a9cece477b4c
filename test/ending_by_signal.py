#!/usr/bin/env python3
"""A signal ends the program by that very signal, and not with an exit code, once it has saved."""
import os
import resource
import signal

from driver import Program

resource.setrlimit(resource.RLIMIT_CORE, (0, 0))  # SIGQUIT would leave a core file.

for sent in [signal.SIGINT, signal.SIGTERM, signal.SIGHUP, signal.SIGQUIT]:
    program = Program("c.stitch")
    program.press("", "0 stitches")
    program.press("f", "2,400 stitches")
    os.kill(program.pid, sent)
    status = program.wait()
    assert os.WIFSIGNALED(status) and os.WTERMSIG(status) == sent, (sent, status)

    reopened = Program("c.stitch")
    reopened.press("", "2,400 stitches")
    reopened.quit()
    os.remove("c.stitch")
