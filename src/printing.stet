// Writes to standard output, in one of two ways that end differently if the reader closes its pipe,
// as `head` does. Any other lost output is an `io.Error` either way.
import io

pub type Printer =
  | dies_on_closed_pipe   // SIGPIPE ends the program, with no message.
  | fails_on_closed_pipe  // That's an `io.Error` too. Only an unbuffered write can report it.

pub fn Printer.print<E>(self, fill: fn(fn([u8]) fails io.Error) fails E | io.Error) {
  match self {
    :dies_on_closed_pipe => io.with_stdout(fill)
    :fails_on_closed_pipe => fill(part => io.write_stdout(part))
  }
}
