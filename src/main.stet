import cli
import io
import system
import ./diagnosis
import ./holds
import ./machine { Machine }
import ./report

// Checks whether threads' measured demand fits the processors that they may use. It exits with 0 if
// it does, with 1 for an overload, and with 2 if it can't tell.
type Command =
  | check(Check)  // report on a recording

data Check {
  from: cli.FileOrDash,  // read this recording
  fixed: List<Text>,     // never widen the threads or processes with this id, name or prefix*
}

Command is cli.Cli
Check is cli.Cli { from as "--from FILE", fixed as "--fixed THREAD" }

type Failure { message: Text }

fn read_recording(file: cli.FileOrDash) -> Machine {
  recording = io.reader_or_stdin(file.path()).read_all() catch e { fail Failure { message: "{e}" } }
  machine.decode(recording) catch e { fail Failure { message: "{file.text()}: {e}" } }
}

fn print(output: Str) {
  io.write_stdout(output) catch e { fail Failure { message: "the output is incomplete: {e}" } }
}

fn check(options: Check) -> u8 {
  measured = read_recording(options.from)

  // A mistyped mark would leave the thread that it was meant for unprotected.
  for mark in options.fixed {
    if not measured.threads.any(thread => holds.covers(mark, thread)) {
      fail Failure { message: "--fixed \"{mark}\" matches no thread" }
    }
  }

  found = diagnosis.diagnose(measured, options.fixed)
  print(report.write(measured, found, options.fixed))
  if found.fits() { 0 } else { 1 }
}

fn run(command: Command) -> u8 {
  match command {
    :check(options) => check(options)
  }
}

fn main() -> u8 {
  command = cli.read<Command>("too-many") catch e { return cli.report(e) }
  run(command) catch e { io.report(2, "too-many: {system.unquoted_line(e.message)}") }
}
