"""Types into the built program, PROGRAM, on a terminal of its own."""
import fcntl
import os
import pty
import select
import signal
import struct
import termios
import time

UP, DOWN, RIGHT, LEFT, CLEAR, REDRAW = "\x1b[A", "\x1b[B", "\x1b[C", "\x1b[D", "\x15", "\x0c"
DELETE, ESCAPE = "\x1b[3~", "\x1b"
FAR_RIGHT, FAR_DOWN = "\x1b[1;2C", "\x1b[1;2B"

# The fields of the form that s opens, from the top down.
SETTINGS = [
    "title", "width", "height", "fabric_count", "stitched_over", "fabric_color", "strands",
    "back_strands", "carry", "paper", "print_size", "page_overlap",
]


def set_all(**changes):
    """Returns the keys that open the form, retype these settings and press Enter."""
    rows = [f"{CLEAR}{changes[name]}" if name in changes else "" for name in SETTINGS]
    last = max(SETTINGS.index(name) for name in changes)
    return f"s{DOWN.join(rows[: last + 1])}\r"


class Program:
    def __init__(self, name="big.stitch", in_shell=False):
        """With `in_shell`, it starts a shell instead, where $PROGRAM can be run as a job."""
        self.pid, self.terminal = pty.fork()
        if self.pid == 0:
            fcntl.ioctl(0, termios.TIOCSWINSZ, struct.pack("HHHH", 24, 80, 0, 0))
            for ending in [signal.SIGINT, signal.SIGHUP, signal.SIGQUIT]:
                signal.signal(ending, signal.SIG_DFL)  # A job in the background may ignore these.
            program = os.environ["PROGRAM"]
            command = ["bash", "--norc", "-i"] if in_shell else [program, name]
            variables = {"TERM": "xterm-256color", "PROGRAM": program, "HISTFILE": ""}
            os.execvpe(command[0], command, variables)

    def press(self, keys, expected, patience=120):
        """Types the keys, waits for the screen to show the text, and returns the seconds taken."""
        started, output = time.time(), b""
        os.write(self.terminal, keys.encode())
        while expected.encode() not in output:
            assert time.time() - started < patience, f"never showed {expected}: {output[-2000:]}"
            if select.select([self.terminal], [], [], 0.2)[0]:
                output += os.read(self.terminal, 1 << 16)
            elif output:
                # Only the cells that change are sent, so ask for all of them.
                output = b""
                os.write(self.terminal, REDRAW.encode())
        seconds = time.time() - started
        print(f"{seconds:5.2f} s  {expected}")
        return seconds

    def settle(self):
        """Skips what's still being drawn, so that it isn't taken for the next key's answer."""
        while select.select([self.terminal], [], [], 0.3)[0]:
            os.read(self.terminal, 1 << 16)

    def type(self, keys):
        """Types the keys, unless the program has already ended."""
        try:
            os.write(self.terminal, keys.encode())
        except OSError:
            pass

    def close_terminal(self):
        os.close(self.terminal)
        self.terminal = None

    def wait(self):
        """Waits for the program to end, and returns its status."""
        if self.terminal is not None:
            try:
                while os.read(self.terminal, 1 << 16):
                    pass
            except OSError:
                pass  # That's how a terminal reports its end.
        return os.waitpid(self.pid, 0)[1]

    def quit(self):
        self.type("q")
        assert self.wait() == 0
