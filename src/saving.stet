// Saves a drawing to --draw's file, without destroying anybody's work.
//
// A command calls `approve` when it has read its files, `prepare` when it knows that all its input
// is good, and `save` when its work is done. Each needs the last one's result, so none can be
// skipped or come out of turn.
import cli
import file_details
import io
import ./inputs { BadInput, Input }
import ./printing { Printer }
import ./signatures

// There's no destination if --draw wasn't given.
pub type Approval { destination: Destination? }

pub type Destination { file: cli.File, inputs: List<Input> }

// Refuses a file that's one of `inputs`, or that holds anything but a drawing.
pub fn approve(draw: cli.File?, take inputs: List<Input>) -> Approval {
  file = draw else return Approval { destination: none }
  destination = Destination { file, inputs }
  destination.refuse_to_overwrite()
  Approval { destination }
}

type Abandoned {}

// Fails as the save would if the name is a folder, or is in one that's missing. It's a step of its
// own because `pair` reports a bad square after a refused file, but ahead of these.
pub fn Approval.prepare(take self) -> Destination? {
  destination = try take @destination
  path = destination.file.path()

  // Anything else that's there has a folder. Opening a named pipe would end its reader's input.
  if io.stat(path) is some(stat) and stat.kind != :folder { return destination }

  // A save that's abandoned leaves nothing behind.
  io.save_or_print(path, _ => fail Abandoned {}) catch Abandoned(_) {}
  destination
}

// A drawing for standard output is printed as the command's report is, by `printer`.
pub fn Destination.save(self, printer: Printer, draw: fn(fn([u8]) fails io.Error) fails io.Error) {
  // Somebody may have saved a file of this name since the work began.
  @refuse_to_overwrite()
  @write(printer, add => {
    draw(add)

    // A long page takes seconds to draw. Failing here still discards it.
    @refuse_to_overwrite()
  })
}

fn Destination.write<E>(
  self,
  printer: Printer,
  fill: fn(fn([u8]) fails io.Error) fails E | io.Error,
) {
  // This goes by the name as it was typed, where a Path would take /dev/./stdout for /dev/stdout.
  if stream_named("{@file}") == :printed {
    printer.print(fill)
  } else {
    io.save_or_print(@file.path(), fill)
  }
}

fn Destination.refuse_to_overwrite(self) {
  path = @file.path()
  for input in @inputs {
    if io.is_same_file(input.path, path) {
      fail BadInput { message: "the drawing would overwrite {input.title}" }
    }
  }

  if not is_replaceable(path) and not is_standard_stream(path) {
    fail BadInput { message: "the drawing would overwrite {@file}, which isn't a drawing" }
  }
}

// Only a file that's neither empty nor a drawing has anything to lose.
fn is_replaceable(path: Path) -> Bool {
  // A pipe or a device has no contents, and a folder is reported by `prepare`.
  if io.stat(path)?.kind != :file { return true }

  // The file may be changing. A Reader would fail if it had shrunk.
  file = io.open(path) catch io.Error { reason: :missing, .. } { return true }
  var head = List.filled(signatures.head_size, u8(0))
  size = file.read_at(0, edit head)
  size == 0 or signatures.is_drawing(head[..size])
}

// These are added to and not replaced, even if they lead to a file.
fn is_standard_stream(path: Path) -> Bool {
  if stream_named(path.display()) is not none { return true }
  if io.stat_no_follow(path)?.kind != :link { return false }

  // Another descriptor's link, such as /dev/fd/3, can't be read.
  target = file_details.link_target(path) catch io.Error { reason: :denied, .. } { return false }
  stream_named(target.utf8_lossy()) is not none
}

// How a drawing reaches a standard stream. One that's opened is like any other pipe, so if it's
// closed, every command reports that under the name that was given.
type Stream = printed | opened

// `io.save_or_print` would print to the first two itself, but would always die on a closed pipe.
table stream_named(name: Str) -> Stream? {
  "/dev/stdout" or "/dev/fd/1"           => :printed
  "/dev/stderr" or "/dev/fd/2"           => :opened
  "/proc/self/fd/1" or "/proc/self/fd/2" => :opened
  else                                   => none
}
