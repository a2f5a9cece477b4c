// What she's told when the program ends badly.
import io

pub data Failure { message: LogLine }

// Prints the message, and returns the exit code.
pub fn Failure.report(self) -> u8 { io.report(1, "stitch: {@message}") }
