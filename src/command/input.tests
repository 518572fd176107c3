// Where the input comes from, and what may come before its first script.
import server/scenarios { CommandResult, read_file, run_command, write_file }
import ../main { cat, cat_blocks, mark, mouse, with_tool }

// Lines that aren't headings, though most come close.
type TopLine =
  | empty
  | marked
  | marked_heading
  | misspelled
  | indented
  | bare
  | returns
  | other(Text)

fn TopLine.text(self) -> Text {
  match self {
    :empty => ""
    :marked => mark
    :marked_heading => "{mark}{mark}script Dog"
    :misspelled => "scrpt Dog"
    :indented => " script Dog"
    :bare => "script"
    :returns => "\r\rscript Dog"
    :other(text) => "1 do " + text.replace("\n", "\n ")
  }
}

test "a save is read from a file, which is left alone, or from standard input" with scenarios {
  with_tool(() => {
    expect run_command("game") == CommandResult { stdout: cat_blocks }
    expect read_file("game") == cat
    expect run_command("", input: cat) == CommandResult { stdout: cat_blocks }
    expect run_command("-", input: cat) == CommandResult { stdout: cat_blocks }
  })
}

test "an empty save and an empty script are both fine" with scenarios {
  with_tool(() => {
    expect run_command("", input: "") == CommandResult {}
    expect run_command("", input: "script Cat") == CommandResult { stdout: "script Cat\n" }
  })
}

test "empty lines before the first script are skipped, and still counted" with scenarios {
  with_tool(() => {
    expect run_command("", input: "\n\r\n{mouse}{cat}") == CommandResult {
      exit_code: 1,
      stdout: "{mouse}{cat_blocks}",
      stderr: "unflatten: line 3: \"Mouse\" is kept as steps: its jumps can't be nested, at step 1\n",
    }
  })
}

test "a byte order mark at the very start is skipped" with scenarios {
  with_tool(() => {
    expect run_command("", input: "{mark}{cat}") == CommandResult { stdout: cat_blocks }
    expect run_command("", input: mark + each("", "\n", "\r\n\n")) == CommandResult {}

    write_file("marked", "{mark}{mouse}script Cat\r\n1 do meow\r\n")
    expect run_command("marked") == CommandResult {
      exit_code: 1,
      stdout: "{mouse}script Cat\n  do meow\n",
      stderr: "unflatten: line 1: \"Mouse\" is kept as steps: its jumps can't be nested, at step 1\n",
    }
  })
}

test "text before the first script is kept and reported, and the rest recovered" with scenarios {
  save = "\n\nscrpt Cat\n1 do meow\n\nscript Dog\n1 jump 3 unless hungry\n2 do bark\n"
  with_tool(() => {
    expect run_command("", input: save) == CommandResult {
      exit_code: 1,
      stdout: "scrpt Cat\n1 do meow\n\nscript Dog\n  if hungry\n    do bark\n  end\n",
      stderr: "unflatten: line 3: the text before the first script is kept as it is\n",
    }
  })
}

test "every script comes out in its place, whatever comes before it" (
  is_marked: Bool,
  lines: List<(TopLine, Bool)>,
) with scenarios {
  top = (if is_marked { mark } else { "" })
    + lines.map(((line, has_cr)) => line.text() + if has_cr { "\r\n" } else { "\n" }).join("")

  var kept = top.trim_prefix(mark), line_number = 1
  while (kept.strip_prefix("\n") else kept.strip_prefix("\r\n")) is some(rest) {
    kept = rest
    line_number += 1
  }

  place = "unflatten: line {line_number}"
  with_tool(() => {
    with_scripts = run_command("", input: "{top}{cat}script Dog\n")
    alone = run_command("", input: top)
    scripts = "{cat_blocks}script Dog\n"
    if kept.is_empty() {
      expect with_scripts == CommandResult { stdout: scripts }
      expect alone == CommandResult {}
    } else {
      expect with_scripts == CommandResult {
        exit_code: 1,
        stdout: kept + scripts,
        stderr: "{place}: the text before the first script is kept as it is\n",
      }

      expect alone == CommandResult {
        exit_code: 2,
        stderr: "{place}: a save has to begin with \"script NAME\"\n",
      }
    }
  })
}

test "what isn't a save is refused" with scenarios {
  with_tool(() => {
    expect run_command("x")
      == CommandResult { exit_code: 2, stderr: "unflatten: \"x\": no such file or folder\n" }
    expect run_command("", input: each("", mark) + "\nscrpt Cat\n1 do meow\n") == CommandResult {
      exit_code: 2,
      stderr: "unflatten: line 2: a save has to begin with \"script NAME\"\n",
    }

    expect run_command("game game").exit_code == 2
  })
}
