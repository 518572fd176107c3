import ./old_module { OldModule }

const every_step = """
  script Cat
  1 count 3
  2 jump 5 when counted
  3 do say é
  4 jump 2
  script Dog
  1 jump 3 if won
  2 jump 4 unless lost
  3 stop

  """

// The old loader refuses a whole save for a preamble, as it does for a damaged script.
fn load_all(text: Str) -> List<Script> {
  save = split(text)
  if save.preamble is some(preamble) { fail NotASave { line_number: preamble.line_number } }
  save.scripts.map(saved => saved.load())
}

// Both loaders have to give the same scripts, or both refuse the save.
fn expect_same_as_old_loader(save: Str) {
  old_scripts: List<Script>? = OldModule.load(save) catch _ { none }
  new_scripts: List<Script>? = load_all(save) catch _ { none }
  expect new_scripts == old_scripts
}

test "every kind of step loads as it did" {
  save = every_step.replace("\n", each("\n", "\r\n", "\n\n"))
  expect load_all(save) == OldModule.load(every_step)
  expect load_all(save)[1].steps == [:jump_if("won", 2), :jump_unless("lost", 3), :stop]
}

test "a save with one byte changed, added or removed loads as it did" {
  for at in 0..every_step.size {
    for replacement in ["", " ", "\n", "\r", "\t", "0", "4", "9", "x", "\u{2028}", "\u{663}"] {
      for removed in 0..=1 {
        before = every_step.slice(0, at) else continue
        after = every_step.slice(at + removed, every_step.size) else continue
        expect_same_as_old_loader("{before}{replacement}{after}")
      }
    }
  }
}

test "any text in a name or a step loads as it did" (name: Text, text: Text) {
  for start in ["", "do ", "jump ", "jump 1 if "] {
    expect_same_as_old_loader("script {name}\n1 {start}{text}")
  }
}

test "damage is found on its line of the save" {
  scripts = split("\nscript a\n\n2 stop\nscript b\n1 fly\nscript c\n1 jump 3\nscript \n").scripts
  expect scripts[0].load() fails Damaged { line_number: 4, damage: :bad_number }
  expect scripts[1].load() fails Damaged { line_number: 6, damage: :bad_step }
  expect scripts[2].load() fails Damaged { line_number: 8, damage: :jump_past_end }
  expect scripts[3].load() fails Damaged { line_number: 9, damage: :bad_name }
  expect split("\n1 stop\nscrpt a\n") fails NotASave { line_number: 2 }
}

test "splitting a save loses nothing" (pieces: List<Text>) {
  save = "script " + pieces.join(each("\n", "\nscript "))
  expect split(save).scripts.map(saved => saved.bytes).flatten() == save.bytes
}

test "a save is cut before each heading and nowhere else" {
  first = "script a\r\n1 do script b\n script c\nscript\n\rscript d\n\n"
  expect split("\n\r\n{first}script \nscript e").scripts == [
    ScriptText { line_number: 3, bytes: first.bytes },
    ScriptText { line_number: 9, bytes: "script \n".bytes },
    ScriptText { line_number: 10, bytes: "script e".bytes },
  ]
}

test "a mark and empty lines alone are an empty save" {
  expect split(each("", "\u{feff}") + each("", "\n", "\r", "\n\r\n\r"))
    == Input { preamble: none, scripts: [] }
}

test "any other bytes before the first script are a preamble, or else no save" {
  line: [u8] = each(" ", "\r\r", "script", "\u{feff}script a", [0xef, 0xbb], [0xff, 0])
  text = concat([line, "\r\n\n"])
  expect split(concat(["\r\n", text, "script b\n"])) == Input {
    preamble: Preamble { line_number: 2, bytes: text },
    scripts: [ScriptText { line_number: 4, bytes: "script b\n".bytes }],
  }

  expect split(concat(["\r\n", text])) fails NotASave { line_number: 2 }
}

test "only one whole mark is skipped, and only at the very start" {
  expect split("\u{feff}\u{feff}script a\nscript b\n").preamble?.bytes == "\u{feff}script a\n".bytes
  expect split(concat([[0xef, 0xbb], "script a\n"])) fails NotASave { line_number: 1 }

  two_saves = "script a\n\u{feff}script b\n"
  expect split("\u{feff}{two_saves}")
    == Input { preamble: none, scripts: [ScriptText { line_number: 1, bytes: two_saves.bytes }] }
}

test "the text that's checked differs from the save only in its line endings and empty lines" {
  scripts = split("script  a \r\n\r\n1 do  b\t\n\n \n\r\r\n2 stop\r").scripts
  expect scripts[0].as_written() == "script  a \n1 do  b\t\n \n\r\n2 stop\n"
  expect scripts[0].name() == " a "
}

test "a script whose heading is lost becomes damage in the one before it" {
  scripts = split("script a\n1 stop\nscrip b\n1 stop\nscript c\n").scripts
  expect scripts.map(script => script.name()) == ["a", "c"]
  expect scripts[0].load() fails Damaged { line_number: 3, damage: :bad_number }
}
