// How the user is told of a run: by reports on standard error, and by the exit code.
import system

pub table Exit | code: u8 {
  none_kept    | 0
  some_kept    | 1
  refused      | 2
  output_lost  | 3
}

pub fn report(message: Str) {
  // The message is logged once, with its control characters escaped.
  claim Log.line.calls.size == 1
  claim before Log.line(line) { line == "unflatten: {system.unquoted_line(message)}" }

  Log.line("unflatten: {system.unquoted_line(message)}")
}
