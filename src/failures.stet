// Every way that a run can end without giving its whole result, with what the user is told of each.
// Once the arguments have been read, FILE is written unless one of these happens.
import io
import ./reports { Exit }

pub type Failure =
  | reports_would_harm                // standard error leads to the input, or to a regular FILE
  | output_is_input                   // standard output or FILE leads to the input
  | unreadable(io.Error)              // the input can't be read
  | not_a_save(line_number: Int)      // it has text, but no heading
  | withheld(name: Text, Withheld)    // FILE is left alone on purpose
  | unwritable(name: Text, io.Error)  // FILE can't be written
  | incomplete(io.Error)              // standard output can't be written

// Why FILE is left alone.
pub table Withheld  | exit: Exit | why: Str? {
  input_is_leftover | :refused   | "that would remove the save, which an earlier run left behind"
  no_scripts        | :refused   | "there are no scripts"
  // Recovery was given blocks, and got none back.
  needs_flatten     | :some_kept | "blocks need --flatten"
  // Flattening kept something, and has already said why.
  not_all_flattened | :some_kept | none
}

pub fn Failure.exit(self) -> Exit {
  match self {
    :reports_would_harm | :output_is_input | :unreadable(_) | :not_a_save(_) => :refused
    :withheld(_, withheld) => withheld.exit
    :unwritable(_, _) | :incomplete(_) => :output_lost
  }
}

pub fn Failure.message(self) -> Text? {
  match self {
    :reports_would_harm => none  // A message would change the file.
    :output_is_input => "the output would go into the save itself"
    :unreadable(error) => "{error}"
    :not_a_save(line_number) => "line {line_number}: a save has to begin with \"script NAME\""
    :withheld(name, withheld) => {
      ending = if withheld.why is some(why) { ": {why}" } else { "" }
      "\"{name}\" wasn't written{ending}"
    }
    :unwritable(name, error) => "\"{name}\" can't be written: {error.reason}"
    :incomplete(error) => "the output is incomplete: {error}"
  }
}
