// The steps of a flattened script, and how a save spells each one.
part proofs/steps

import ./save_text { is_field, spelled }

// What a child typed into a block: an action, a condition or a number of times. It's never
// interpreted, only carried along.
pub type Label = Text where is_label(it)

pub fn is_label(text: Str) -> Bool {
  // The claims about "every script" only cover the labels that this allows.
  claim result == is_field(text)

  not text.is_empty() and not text.has('\n') and not text.has('\r')
}

// A jump holds the index of the step that it goes to, which is one less than that step's number in
// a save. The index after the last step is the end of the script.
pub type Step =
  | action(Label)
  | stop
  | count(Label)  // Sets the counter that the following step counts down.
  | jump(Size)
  | jump_if(Label, Size)
  | jump_unless(Label, Size)
  | jump_when_counted(Size)

// Returns the index that this step may jump to, or none if it isn't a jump.
pub fn Step.target(self) -> Size? {
  match self {
    :jump(to) | :jump_if(_, to) | :jump_unless(_, to) | :jump_when_counted(to) => to
    :action(_) | :stop | :count(_) => none
  }
}

// Reads what follows a step's number, such as "jump 7 unless touching edge".
pub fn parse(text: Str) -> Step? {
  // It reads what the old module writes, and nothing else. The largest Size has no step number.
  claim if result is some(step) { text == spelled(step) }
  claim every step: Step {
    if text == spelled(step) and step.target() != 1 << 56 { result == step }
  }

  match text.cut(' ') {
    ("stop", none) => :stop
    ("do", some(action)) => :action(try Label.of(action))
    ("count", some(times)) => :count(try Label.of(times))
    ("jump", some(rest)) => parse_jump(rest)
    else => none
  }
}

fn parse_jump(text: Str) -> Step? {
  claim if result is some(step) { "jump " + text == spelled(step) }
  claim every step: Step {
    if "jump " + text == spelled(step) and step.target() != 1 << 56 { result == step }
  }

  (digits, test) = text.cut(' ')
  proof one_decimal(digits)
  prove every step: Step {
    if "jump " + text == spelled(step) { is_cut_as(step, digits, test) }
  } by {
    jump_is_cut(step, text)
  }

  if digits.starts_with("0") { return none }  // The old module wouldn't write it back that way.
  number = try Size.of(try digits.parse_digits(10))
  to = try Size.of(number - 1)
  match (test else return :jump(to)).cut(' ') {
    ("if", some(condition)) => :jump_if(try Label.of(condition), to)
    ("unless", some(condition)) => :jump_unless(try Label.of(condition), to)
    ("when", some("counted")) => :jump_when_counted(to)
    else => none
  }
}

expect parse("do say  hi ") == :action("say  hi ")
expect parse("jump 7 unless touching edge") == :jump_unless("touching edge", 6)

expect parse(each("do", "do ", "stop it", "jump 0", "jump 01", "jump +1", "jump 1 ", "jump 1 if"))
  is none
