// unflatten [--flatten] [--output FILE] [SAVE]
//
// Prints each script in an early save as nested blocks, or as it was saved if it can't be
// recovered. With --flatten, it turns those blocks into a save again.
must only panic explicitly

import cli
import file_details
import io
import system
import ./blocks
import ./clashes
import ./conversion { Direction, Summary, convert_input, did_any_pass, is_any_kept }
import ./edits
import ./failures { Failure, Withheld }
import ./inputs { Input, ScriptText }
import ./isolation
import ./nesting
import ./old_module { OldModule }
import ./output_file { standard_input }
import ./reports { Exit, report }
import ./save_text { begins_as_steps, has_more_than_heading }

// Whatever is done to recover or flatten a script is done in a task that can be stopped by itself,
// so that running out of memory there can't take the other scripts with it.
claim before ScriptText.load(_) inside isolation.in_own_task { true }
claim before ScriptText.as_written(_) inside isolation.in_own_task { true }
claim before edits.read(_) inside isolation.in_own_task { true }
claim before nesting.nest(_) inside isolation.in_own_task { true }
claim before blocks.outline(_, _) inside isolation.in_own_task { true }
claim before OldModule.flatten(_) inside isolation.in_own_task { true }

// Turns the steps and jumps in an early save back into blocks.
data Options {
  save: cli.FileOrDash?,    // the save to read, or else standard input
  flatten: Bool,            // read blocks instead, edited or not, and print a save
  output: cli.FileOrDash?,  // write here, if the result is fit to use
}

Options is cli.Cli { save as "SAVE", output as "--output FILE" }

spec fn has_blocks(input: Input) -> Bool {
  any script in input.scripts {
    has_more_than_heading(script.bytes) and not begins_as_steps(script.bytes)
  }
}

fn print_to_stdout(input: Input, direction: Direction) -> Exit {
  // Each part is written once and unchanged, and it's lost just when that write fails.
  claim conversion.pass_on.calls.size == io.write_stdout.calls.size
  claim before io.write_stdout(output) {
    (last conversion.convert returned outcome and output == outcome.output)
      or (conversion.convert never called and input.preamble?.bytes == output)
  }

  claim (conversion.pass_on failed _) == (io.write_stdout failed _)

  convert_input(input, direction, output => io.write_stdout(output)).exit() catch e {
    fail Failure.incomplete(e)
  }
}

// Blocks can be far larger than their save, so they aren't gathered in memory. The file is still
// only replaced once they've all been added.
fn recover_to_file(input: Input, file: Path) -> Exit {
  // The file is replaced whatever was kept, but not if any of the result was lost.
  claim output_file.write.calls.size == 1
  claim fails == (output_file.write failed _)
  claim if succeeds {
    any convert_input returned summary { result == summary.exit() }
  }

  // Nor is it if no block came back and some script is already blocks. Nothing else holds it back.
  claim (fails Withheld.needs_flatten)
    == (convert_input returned _
      and output_file.kind_of returned :regular
      and has_blocks(input)
      and not did_any_pass())

  claim output_file.kind_of.calls.size == 1
  claim before output_file.kind_of(asked) { identical(asked, file) }

  kind = output_file.kind_of(file)
  would_replace_with_blocks =
    kind.is_replaced and input.scripts.any(script => script.form() is :blocks)
  var summary = Summary {}
  output_file.write(file, kind, add => {
    summary = convert_input(input, :to_blocks, add)
    if would_replace_with_blocks and not summary.has_passed_script { fail Withheld.needs_flatten }
  })

  summary.exit()
}

// The steps are held back until every script has passed, since a pipe couldn't give them back.
fn flatten_to_file(input: Input, file: Path) -> Exit {
  // The file isn't touched until every script has passed, and then it is.
  claim before output_file.write(_) { convert_input returned Summary { has_kept_part: false, .. } }
  claim output_file.write.calls.size
    == if convert_input returned Summary { has_kept_part: false, .. } { 1 } else { 0 }
  claim fails
    == (output_file.write failed _ or convert_input returned Summary { has_kept_part: true, .. })

  // No file is ever written that has a kept script in it, or text before the first.
  claim before output_file.write(_) {
    input.preamble is none
      and conversion.convert.calls.size == input.scripts.size
      and not is_any_kept()
  }

  var steps = List<u8>()
  summary = convert_input(input, :to_steps, output => steps.extend(output))
  if summary.has_kept_part { fail Withheld.not_all_flattened }

  output_file.write(file, output_file.kind_of(file), add => add(steps))
  :none_kept
}

fn print_to_file(input: Input, direction: Direction, file: cli.File) -> Exit {
  if input.scripts.is_empty() { fail Failure.withheld(file.text(), :no_scripts) }

  match direction {
    :to_blocks => recover_to_file(input, file.path())
    :to_steps => flatten_to_file(input, file.path())
  } catch e {
    fail match e {
      Withheld(withheld) => Failure.withheld(file.text(), withheld)
      io.Error(error) => Failure.unwritable(file.text(), error)
    }
  }
}

spec fn is_unreadable() -> Bool {
  io.reader_or_stdin failed _ or io.Reader.read_all failed _ or inputs.split failed _
}

spec fn has_nothing_to_write() -> Bool {
  last cli.read<Options> returned options
    and options.output?.path() is not none
    and last inputs.split returned input
    and input.scripts.size == 0
}

spec fn needs_flatten() -> Bool { recover_to_file failed Withheld.needs_flatten }

fn main() -> u8 {
  // Nothing is printed or written but the save's parts, reports and the command's usage.
  claim never uses files except [files.read, output_file.write]
  claim never uses Stdout except [io.write_stdout, output_file.write, cli.read, cli.report]
  claim never uses io.write_stdout except [print_to_stdout]
  claim never uses output_file.write except [recover_to_file, flatten_to_file]
  claim never uses Log except [report, cli.report]

  // The only file that's written is FILE, once it's been checked against the input that was named.
  claim never uses clashes.leads_to except [clashes.check]
  claim before clashes.check(input, output) {
    last cli.read<Options> returned options
      and identical(input, options.save?.path() else standard_input)
      and identical(output, options.output?.file())
  }

  claim before output_file.write(file) {
    last cli.read<Options> returned options
      and identical(options.output?.path(), file)
      and clashes.is_cleared(file, options.save?.path() else standard_input)
  }

  // It's only added to if it's an open stream, since that could leave a regular FILE half written.
  claim before file_details.append(file, _, _) {
    last cli.read<Options> returned options
      and identical(options.output?.path(), file)
      and any output_file.is_open_stream(asked) returned true { identical(asked, file) }
  }

  // It's never written from an input that has no scripts, which would wipe it.
  claim before output_file.write(_) { last inputs.split returned save and save.scripts.size > 0 }

  // With a FILE, nothing is printed. With --flatten, it's only written if nothing was kept.
  claim before io.write_stdout(_) {
    last cli.read<Options> returned options and options.output?.path() is none
  }

  claim before output_file.write(_) {
    last cli.read<Options> returned options
      and (convert_input returned Summary { has_kept_part: false, .. } or not options.flatten)
  }

  // What's read is the file that was named, or else standard input, however long it is.
  claim before io.reader_or_stdin(path) {
    last cli.read<Options> returned options and identical(path, options.save?.path())
  }

  claim before io.Reader.read_all(reader, max_bytes) {
    max_bytes == system.no_limit
      and any io.reader_or_stdin returned opened { identical(reader, opened) }
  }

  // What's printed is the save in the bytes that were read, and only once.
  claim before convert_input(save) {
    last io.Reader.read_all returned bytes and inputs.split(bytes) == save
  }

  claim convert_input.calls.size <= 1

  // It's flattened just when that was asked for.
  claim before convert_input(_, chosen) {
    last cli.read<Options> returned options and (chosen is :to_steps) == options.flatten
  }

  // Only a bad command line, a failed read, a refused save, an output that would harm a file or a
  // FILE that can't be written keeps that from happening.
  claim convert_input called
    or cli.read failed _
    or is_unreadable()
    or has_nothing_to_write()
    or clashes.is_any_found()
    or output_file.write failed _

  // The exit code says how it went.
  claim output_file.write failed _ or every convert_input returned summary {
    result == if summary.has_kept_part { 1 } else { 0 }
  }

  claim if convert_input failed _ or output_file.write failed _ {
    result == if needs_flatten() { 1 } else { 3 }
  }

  claim if is_unreadable() or has_nothing_to_write() or clashes.is_any_found() { result == 2 }
  claim if result == 2 { output_file.write never called }

  // It also says whether FILE was written.
  claim after cli.read<Options> returned options {
    options.output?.path() is none
      or (output_file.write returned _)
        == (result == 0 or (result == 1 and not options.flatten and not needs_flatten()))
  }

  // If --flatten kept anything, the last report says that FILE wasn't written.
  claim after cli.read<Options> returned options {
    if options.flatten and options.output?.file() is some(file) {
      not convert_input returned Summary { has_kept_part: true, .. }
        or last report("\"{file.text()}\" wasn't written") returned _
    }
  }

  options = cli.read<Options>("unflatten") catch e { return cli.report(e) }
  exit = run(options) catch failure {
    if failure.message() is some(message) { report(message) }
    failure.exit()
  }

  exit.code
}

fn run(options: Options) -> Exit {
  source = options.save?.path()
  output = options.output?.file()
  clashes.check(source else standard_input, output)

  bytes = io.reader_or_stdin(source).read_all() catch e { fail Failure.unreadable(e) }
  input = inputs.split(bytes) catch e { fail Failure.not_a_save(e.line_number) }

  direction: Direction = if options.flatten { :to_steps } else { :to_blocks }
  if output is some(file) {
    print_to_file(input, direction, file)
  } else {
    print_to_stdout(input, direction)
  }
}
