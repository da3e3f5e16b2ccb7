import cli
import io
import system
import ./diagnosis { Diagnosis }
import ./doubts
import ./holds
import ./machine
import ./measure
import ./picks { Pick }
import ./report
import ./series { Series, WindowNumber }

// Looking changes nothing on the machine.
claim never uses files except [files.read]
claim never uses programs

// Nothing is judged or recorded that allows a thread more than its cpuset.
claim before diagnosis.diagnose(measured, _, _) {
  every window in measured.windows { machine.keeps_to_cpusets(window) }
}

claim before machine.encode(window) { machine.keeps_to_cpusets(window) }

// Checks whether threads' measured demand fits the processors that they may use. It exits with 0 if
// it does, with 1 for an overload, and with 2 if it can't tell.
type Command =
  | check(Check)    // measure this machine, or read a recording, and report
  | record(Record)  // measure this machine, and print a recording

type WindowLength = Duration where it > 0s, "must be more than 0s"
type Count = Int where it > 0, "must be 1 or more"

const usual_length = 2s

data Check {
  window: WindowLength?,       // how long to measure each window for (default: 2s)
  count: Count?,               // measure N windows, one straight after another (default: 1)
  from: List<cli.FileOrDash>,  // read one or more recordings in place of measuring
  pick: Pick?,                 // judge only these windows of the recording, such as 2,5-7
  fixed: List<Text>,           // never widen the threads or processes with this id, name or prefix*
}
  where window is none or from.is_empty(), "--window can't be used with --from",
    count is none or from.is_empty(), "--count can't be used with --from",
    pick is none or not from.is_empty(), "--pick can only be used with --from",
    from.count(file => file.file() is none) <= 1, "--from can only be given - once"

data Record {
  window: WindowLength = usual_length,  // how long to measure each window for
  count: Count = 1,                     // measure N windows, one straight after another
}

Command is cli.Cli

Check is cli.Cli {
  from as "--from FILE", pick as "--pick LIST", fixed as "--fixed THREAD"
}

Record is cli.Cli

type Failure { message: Text }

fn read_recordings(files: [cli.FileOrDash]) -> Series {
  require not files.is_empty()

  var measured = read_with(files[0], recordings => series.decode(recordings))
  for file in files[1..] {
    read_with(file, recordings => measured.add_recorded(recordings))
  }

  measured
}

fn read_with<T: Owned, E: Shown>(file: cli.FileOrDash, decode: fn([u8]) -> T fails E) -> T {
  contents = io.reader_or_stdin(file.path()).read_all() catch e { fail Failure { message: "{e}" } }
  decode(contents) catch e { fail Failure { message: "{file.text()}: {e}" } }
}

fn measure_for(length: WindowLength, count: Count) -> Series {
  measure.measure(length, count) catch e { fail Failure { message: e.message } }
}

// These are the numbers of the windows that `pick` names, or of them all if there's no pick.
spec fn is_picked_by(picked: [WindowNumber], pick: Pick?, measured: Series) -> Bool {
  every number: WindowNumber {
    picked.has(number)
      == if pick is some(list) {
        list.has(Int(number))
      } else {
        1 <= Int(number) <= measured.windows.size
      }
  }
}

fn pick_windows(pick: Pick?, measured: Series) -> List<WindowNumber> {
  claim fails
    == (pick is some(list)
      and any number: Size { number > measured.windows.size and list.has(number) })
  claim if succeeds {
    picks.are_numbers(result, measured.windows.size) and is_picked_by(result, pick, measured)
  }

  count = measured.windows.size
  list = pick else return List.filled_by(count, at => WindowNumber(at + 1))
  list.numbers(count)
    else fail Failure { message: "--pick goes beyond the last window, which is window {count}" }
}

fn print(output: Str) {
  io.write_stdout(output) catch e { fail Failure { message: "the output is incomplete: {e}" } }
}

// Doubt never hides an overload or makes one up, and a series only fits if every picked window
// does.
spec fn exit_code_for(measured: Series, found: Diagnosis) -> Int {
  if any alone in found.alone { alone.solution.shortfall != 0 } { return 1 }
  if any number in found.picked { doubts.is_in_doubt(measured.window(number)) } { 2 } else { 0 }
}

fn check(options: Check) -> u8 {
  // The exit code and all that's printed come from one diagnosis, which was given every mark and
  // just the picked windows to judge.
  claim if succeeds {
    any diagnosis.diagnose(seen, picked, marks) returned answer {
      marks == options.fixed
        and is_picked_by(picked, options.pick, seen)
        and result == exit_code_for(seen, answer)
        and io.printed() == report.write(seen, answer).bytes
    }
  }

  claim before diagnosis.diagnose(seen, _, marks) {
    every mark in marks {
      any window in seen.windows {
        any thread in window.threads { holds.is_covered(mark, thread) }
      }
    }
  }

  measured = if options.from.is_empty() {
    measure_for(options.window else usual_length, options.count else 1)
  } else {
    read_recordings(options.from)
  }

  picked = pick_windows(options.pick, measured)

  // A mistyped mark would leave the thread that it was meant for unprotected.
  for mark in options.fixed {
    if not measured.windows.any(
      window => window.threads.any(thread => holds.covers(mark, thread))
    ) {
      fail Failure { message: "--fixed \"{mark}\" matches no thread" }
    }
  }

  found = diagnosis.diagnose(measured, picked, options.fixed)
  print(report.write(measured, found))
  found.verdict().exit_code
}

fn record(options: Record) -> u8 {
  print(series.encode(measure_for(options.window, options.count)))
  0
}

fn run(command: Command) -> u8 {
  match command {
    :check(options) => check(options)
    :record(options) => record(options)
  }
}

fn main() -> u8 {
  claim every check(_) returned code { result == code }
  claim if check failed _ or record failed _ { result == 2 }

  command = cli.read<Command>("too-many") catch e { return cli.report(e) }
  run(command) catch e { io.report(2, "too-many: {system.unquoted_line(e.message)}") }
}
