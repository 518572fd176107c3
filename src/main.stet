// unflatten [--flatten] [--output FILE] [SAVE]
//
// Prints each script in an early save as nested blocks, or as it was saved if it can't be
// recovered. With --flatten, it turns those blocks into a save again.
must only panic explicitly

import cli
import io
import system
import ./blocks
import ./clashes
import ./conversion { Direction, Summary, convert_input }
import ./delivery { needs_flatten }
import ./edits
import ./failures { Failure }
import ./inputs { Input, ScriptText }
import ./isolation
import ./nesting
import ./old_module { OldModule }
import ./output_file { standard_input }
import ./reports { Exit, report }

// Turns the steps and jumps in an early save back into blocks.
data Options {
  save: cli.FileOrDash?,    // the save to read, or else standard input
  flatten: Bool,            // read blocks instead, edited or not, and print a save
  output: cli.FileOrDash?,  // write here, if the result is fit to use
}

Options is cli.Cli { save as "SAVE", output as "--output FILE" }

fn main() -> u8 {
  // The exit code says how it went.
  claim output_file.write failed _ or every convert_input returned summary {
    result == if summary.has_kept_part { 1 } else { 0 }
  }

  claim if convert_input failed _ or output_file.write failed _ {
    result == if needs_flatten() { 1 } else { 3 }
  }

  claim if is_refused() { result == 2 }

  // The input is converted once, unless the run is refused or FILE can't be written.
  claim convert_input.calls.size <= 1
  claim convert_input called or cli.read failed _ or is_refused() or output_file.write failed _

  // The exit code says whether FILE was written.
  claim if result == 2 { output_file.write never called }
  claim after cli.read<Options> returned options {
    options.output?.path() is none
      or (output_file.write returned _)
        == (result == 0 or (result == 1 and not options.flatten and not needs_flatten()))
  }

  // So does the last report, if --flatten kept anything.
  claim after cli.read<Options> returned options {
    if options.flatten and options.output?.file() is some(file) {
      not convert_input returned Summary { has_kept_part: true, .. }
        or last report("\"{file.text()}\" wasn't written") returned _
    }
  }

  options = cli.read<Options>("unflatten") catch e { return cli.report(e) }
  exit = run(options) catch failure {
    if failure.message() is some(message) { report(message) }
    failure.exit()
  }

  exit.code
}

fn run(options: Options) -> Exit {
  source = options.save?.path()
  output = options.output?.file()
  clashes.check(source else standard_input, output)

  bytes = io.reader_or_stdin(source).read_all() catch e { fail Failure.unreadable(e) }
  input = inputs.split(bytes) catch e { fail Failure.not_a_save(e.line_number) }

  direction: Direction = if options.flatten { :to_steps } else { :to_blocks }
  if output is some(file) {
    delivery.to_file(input, direction, file)
  } else {
    delivery.to_stdout(input, direction)
  }
}

spec fn is_refused() -> Bool {
  clashes.is_any_found() or is_unreadable() or has_nothing_to_write()
}

spec fn is_unreadable() -> Bool {
  io.reader_or_stdin failed _ or io.Reader.read_all failed _ or inputs.split failed _
}

spec fn has_nothing_to_write() -> Bool {
  last cli.read<Options> returned options
    and options.output?.path() is not none
    and last inputs.split returned input
    and input.scripts.size == 0
}

// Says whether this is what was read, and the direction is the one that was asked for.
spec fn is_the_job(input: Input, direction: Direction) -> Bool {
  last io.Reader.read_all returned bytes
    and inputs.split(bytes) returns given
    and given == input
    and last cli.read<Options> returned options
    and (direction is :to_steps) == options.flatten
}

// The rest are rules for the whole program. They tie each module's own claims to the command line.

// Nothing is printed or written but the result, reports and the command's usage.
claim never uses files except [files.read, output_file.write]
claim never uses Stdout except [io.write_stdout, output_file.write, cli.read, cli.report]
claim never uses io.write_stdout except [delivery.to_stdout]
claim never uses output_file.write except [delivery.to_file]
claim never uses Log except [report, cli.report]

// What's read is the file that was named, or else standard input, however long it is.
claim before io.reader_or_stdin(path) {
  last cli.read<Options> returned options and identical(path, options.save?.path())
}

claim before io.Reader.read_all(reader, max_bytes) {
  max_bytes == system.no_limit
    and any io.reader_or_stdin returned opened { identical(reader, opened) }
}

// That's what is converted and delivered.
claim before convert_input(input, direction) { is_the_job(input, direction) }

claim before delivery.to_file(input, direction, file) {
  is_the_job(input, direction)
    and last cli.read<Options> returned options
    and identical(options.output?.path(), file.path())
}

// Whatever is done to recover or flatten a script is done in a task that can be stopped by itself,
// so that running out of memory there can't take the other scripts with it.
claim before ScriptText.load(_) inside isolation.in_own_task { true }
claim before ScriptText.as_written(_) inside isolation.in_own_task { true }
claim before edits.read(_) inside isolation.in_own_task { true }
claim before nesting.nest(_) inside isolation.in_own_task { true }
claim before blocks.outline(_, _) inside isolation.in_own_task { true }
claim before OldModule.flatten(_) inside isolation.in_own_task { true }

// It's the files that were named that are checked for clashes.
claim never uses clashes.leads_to except [clashes.check]

claim before clashes.check(input, output) {
  last cli.read<Options> returned options
    and identical(input, options.save?.path() else standard_input)
    and identical(output, options.output?.file())
}

// The only file that's written is FILE, once it's been checked, and then nothing is printed.
claim before output_file.write(file) {
  last cli.read<Options> returned options
    and identical(options.output?.path(), file)
    and clashes.is_cleared(file, options.save?.path() else standard_input)
}

claim before io.write_stdout(_) {
  last cli.read<Options> returned options and options.output?.path() is none
}
