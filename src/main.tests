// These tests run the real main on a simulated machine.
import server/scenarios { CommandResult, read_file, run_command, start_command, write_file }

const cat = "script Cat\n1 do dance\n2 jump 1\n3 do bow\n"
const cat_blocks = "script Cat\n  forever\n    do dance\n  end\n  do bow\n"
const tangled = "script Mouse\r\n1 jump 3\r\n2 do hide\r\n3 do squeak\r\n4 jump 2\r\n"
const mark = "\u{feff}"

fn with_tool(scene: fn()) {
  scenarios.run(main, autostart: false, files: [("game", cat)], scene)
}

test "a save is read from a file, which is left alone, or from standard input" with scenarios {
  with_tool(() => {
    expect run_command("game") == CommandResult { stdout: cat_blocks }
    expect read_file("game") == cat
    expect run_command("", input: cat) == CommandResult { stdout: cat_blocks }
    expect run_command("-", input: cat) == CommandResult { stdout: cat_blocks }
  })
}

test "an empty save and an empty script are both fine" with scenarios {
  with_tool(() => {
    expect run_command("", input: "") == CommandResult {}
    expect run_command("", input: "script Cat") == CommandResult { stdout: "script Cat\n" }
  })
}

test "a child's else is printed as an else" with scenarios {
  steps = "script Cat\n1 jump 4 unless c\n2 do a\n3 jump 6\n4 do b\n5 jump 1\n6 do z\n7 jump 1\n"
  with_tool(() => {
    expect run_command("", input: steps) == CommandResult {
      stdout: "script Cat\n  forever\n    if c\n      do a\n    else\n      do b\n      next turn\n"
        + "    end\n    do z\n  end\n",
    }
  })
}

test "scripts that can't be recovered stay in their places, and are reported" with scenarios {
  damaged = "script \u{1b}Dog\n1 jump 9\n"
  with_tool(() => {
    expect run_command("", input: "{cat}{tangled}{damaged}{cat}") == CommandResult {
      exit_code: 1,
      stdout: "{cat_blocks}{tangled}{damaged}{cat_blocks}",
      stderr: "unflatten: line 5: \"Mouse\" is kept as steps: its jumps can't be nested, at step 1\n"
        + "unflatten: line 10: \"\\x1bDog\" is kept as steps: a step jumps past its end, on line 11\n",
    }
  })
}

test "empty lines before the first script are skipped, and still counted" with scenarios {
  with_tool(() => {
    expect run_command("", input: "\n\r\n{tangled}{cat}") == CommandResult {
      exit_code: 1,
      stdout: "{tangled}{cat_blocks}",
      stderr: "unflatten: line 3: \"Mouse\" is kept as steps: its jumps can't be nested, at step 1\n",
    }
  })
}

test "a byte order mark at the very start is skipped" with scenarios {
  with_tool(() => {
    expect run_command("", input: "{mark}{cat}") == CommandResult { stdout: cat_blocks }
    expect run_command("", input: mark + each("", "\n", "\r\n\n")) == CommandResult {}

    write_file("marked", "{mark}{tangled}script Cat\r\n1 do meow\r\n")
    expect run_command("marked") == CommandResult {
      exit_code: 1,
      stdout: "{tangled}script Cat\n  do meow\n",
      stderr: "unflatten: line 1: \"Mouse\" is kept as steps: its jumps can't be nested, at step 1\n",
    }
  })
}

test "text before the first script is kept and reported, and the rest recovered" with scenarios {
  save = "\n\nscrpt Cat\n1 do meow\n\nscript Dog\n1 jump 3 unless hungry\n2 do bark\n"
  with_tool(() => {
    expect run_command("", input: save) == CommandResult {
      exit_code: 1,
      stdout: "scrpt Cat\n1 do meow\n\nscript Dog\n  if hungry\n    do bark\n  end\n",
      stderr: "unflatten: line 3: the text before the first script is kept as it is\n",
    }
  })
}

// Lines that aren't headings, though most come close.
type TopLine =
  | empty
  | marked
  | marked_heading
  | misspelled
  | indented
  | bare
  | returns
  | other(Text)

fn TopLine.text(self) -> Text {
  match self {
    :empty => ""
    :marked => mark
    :marked_heading => "{mark}{mark}script Dog"
    :misspelled => "scrpt Dog"
    :indented => " script Dog"
    :bare => "script"
    :returns => "\r\rscript Dog"
    :other(text) => "1 do " + text.replace("\n", "\n ")
  }
}

test "every script comes out in its place, whatever comes before it" (
  is_marked: Bool,
  lines: List<(TopLine, Bool)>,
) with scenarios {
  top = (if is_marked { mark } else { "" })
    + lines.map(((line, has_cr)) => line.text() + if has_cr { "\r\n" } else { "\n" }).join("")

  var kept = top.trim_prefix(mark), line_number = 1
  while (kept.strip_prefix("\n") else kept.strip_prefix("\r\n")) is some(rest) {
    kept = rest
    line_number += 1
  }

  place = "unflatten: line {line_number}"
  with_tool(() => {
    with_scripts = run_command("", input: "{top}{cat}script Dog\n")
    alone = run_command("", input: top)
    scripts = "{cat_blocks}script Dog\n"
    if kept.is_empty() {
      expect with_scripts == CommandResult { stdout: scripts }
      expect alone == CommandResult {}
    } else {
      expect with_scripts == CommandResult {
        exit_code: 1,
        stdout: kept + scripts,
        stderr: "{place}: the text before the first script is kept as it is\n",
      }

      expect alone == CommandResult {
        exit_code: 2,
        stderr: "{place}: a save has to begin with \"script NAME\"\n",
      }
    }
  })
}

test "what isn't a save is refused" with scenarios {
  with_tool(() => {
    expect run_command("x")
      == CommandResult { exit_code: 2, stderr: "unflatten: \"x\": no such file or folder\n" }
    expect run_command("", input: each("", mark) + "\nscrpt Cat\n1 do meow\n") == CommandResult {
      exit_code: 2,
      stderr: "unflatten: line 2: a save has to begin with \"script NAME\"\n",
    }

    expect run_command("game game").exit_code == 2
  })
}

test "lost output is reported" with scenarios {
  with_tool(() => {
    process = start_command(each("game", "--flatten game"))
    process.close_output()
    expect process.wait_for_exit(1m) == 3
  })
}

test "--flatten reads blocks from a file, which is left alone" with scenarios {
  given = "script Cat\n  forever\n    repeat 3\n      if touching mouse\n"
    + "        do say Got you!\n        leave loop\n      else\n        do move 10\n"
    + "      end\n    end\n    until at home\n      if tired\n        next turn\n"
    + "      end\n      do step\n    end\n  end\n  stop\n  do play meow\n"
  save = "script Cat\n1 count 3\n2 jump 9 when counted\n3 jump 7 unless touching mouse\n"
    + "4 do say Got you!\n5 jump 9\n6 jump 8\n7 do move 10\n8 jump 2\n"
    + "9 jump 14 if at home\n10 jump 12 unless tired\n11 jump 9\n12 do step\n13 jump 9\n"
    + "14 jump 1\n15 stop\n16 do play meow\n"
  with_tool(() => {
    write_file("game.blocks", given)
    expect run_command("--flatten game.blocks") == CommandResult { stdout: save }
    expect read_file("game.blocks") == given
  })
}

test "--flatten copies steps in silence, even tangled ones" with scenarios {
  steps = "script Mouse\r\n1 jump 3\r\n\r\n2 do hide\r\n3 do squeak\r\n4 jump 2\r\n"
    + "script Stage\nscript Dog\n1 do bark\n2 jump 1\n"
  given = "script Cat\n  repeat 2\n    do hop\n  end\n{steps}"
  save = "script Cat\n1 count 2\n2 jump 5 when counted\n3 do hop\n4 jump 2\n{steps}"
  with_tool(() => {
    expect run_command("--flatten", input: given) == CommandResult { stdout: save }
  })
}

test "--flatten ignores layout, and keeps names and slots exactly" with scenarios {
  given = "{mark}\r\nscript Cat \r\nrepeat many \r\n \t\r\n\t\tif else\r\n do end\r\n"
    + "      do  script Dog \r\nelse\t\r\n\r\n   end  \r\n\tleave loop \r\n      end\r\n"
    + "do  \r\nstop "
  save = "script Cat \n1 count many \n2 jump 9 when counted\n3 jump 7 unless else\n4 do end\n"
    + "5 do  script Dog \n6 jump 7\n7 jump 9\n8 jump 2\n9 do  \n10 stop\n"
  with_tool(() => {
    expect run_command("--flatten -", input: given) == CommandResult { stdout: save }
  })
}

fn kept_as_blocks(line_number: Int, name: Str, why: Str) -> Text {
  "unflatten: line {line_number}: \"{name}\" is kept as blocks: {why}\n"
}

test "--flatten keeps each script that has a mistake, and reports its first" with scenarios {
  mistaken = "script A\n  do hop\n  end\nscript B\n  if hit\n    repeat 2\n  else\n    end\n"
    + "  end\nscript C\n  if hit\n  else\n  else\n  end\nscript D\n  repeat 2\n  end\n"
    + "  if hit\n    leave loop\n  end\n  fly\nscript E\n  do \nscript F\n  do hop\n"
    + "2 stop\n"
  with_tool(() => {
    expect run_command("--flatten", input: "{mistaken}script G\n  stop\n") == CommandResult {
      exit_code: 1,
      stdout: "{mistaken}script G\n1 stop\n",
      stderr: kept_as_blocks(1, "A", "an end has no block, on line 3")
        + kept_as_blocks(4, "B", "an else has no if, on line 7")
        + kept_as_blocks(10, "C", "an else has no if, on line 13")
        + kept_as_blocks(15, "D", "a block needs a loop around it, on line 19")
        + kept_as_blocks(22, "E", "a line can't be read, on line 23")
        + kept_as_blocks(24, "F", "a line can't be read, on line 26"),
    }
  })
}

test "--flatten doesn't let the next heading end a block" with scenarios {
  open = "script Cat\n  forever\n    if hit\n      repeat 2\n        do hop\n      end\n\n"
  given = "script Dog\n  do bark\n{open}script Fish\n  do swim\n"
  with_tool(() => {
    expect run_command("--flatten", input: given) == CommandResult {
      exit_code: 1,
      stdout: "script Dog\n1 do bark\n{open}script Fish\n1 do swim\n",
      stderr: kept_as_blocks(3, "Cat", "a block has no end, on line 5"),
    }
  })
}

test "--flatten treats damaged steps and text with no heading as recovery does" with scenarios {
  kept = "scrpt Cat\n  do hop\nscript Mouse\n1 do hide\n3 stop\n"
  given = "\n{kept}script Dog\n  until fed\n    do bark\n  end\n"
  with_tool(() => {
    expect run_command("--flatten", input: given) == CommandResult {
      exit_code: 1,
      stdout: "{kept}script Dog\n1 jump 4 if fed\n2 do bark\n3 jump 1\n",
      stderr: "unflatten: line 2: the text before the first script is kept as it is\n"
        + "unflatten: line 4: \"Mouse\" is kept as steps: "
        + "a step is missing or out of order, on line 6\n",
    }

    expect run_command("--flatten", input: "\n  do hop\n") == CommandResult {
      exit_code: 2,
      stderr: "unflatten: line 2: a save has to begin with \"script NAME\"\n",
    }
  })
}

test "the notice of other blocks neither raises the exit code nor lowers it" with scenarios {
  loops = "script Cat\n  forever\n    forever\n      if hit\n        do hop\n"
    + "        leave loop\n      end\n      do walk\n    end\n    do rest\n  end\n"
  steps = "script Cat\n1 jump 4 unless hit\n2 do hop\n3 jump 6\n4 do walk\n5 jump 1\n"
    + "6 do rest\n7 jump 1\n"
  notice = "unflatten: line 3: \"Cat\" will open again as other blocks that play the same\n"
  with_tool(() => {
    expect run_command("--flatten", input: "script Dog\n  stop\n{loops}")
      == CommandResult { stdout: "script Dog\n1 stop\n{steps}", stderr: notice }
    expect run_command("--flatten", input: "script Dog\n  end\n{loops}") == CommandResult {
      exit_code: 1,
      stdout: "script Dog\n  end\n{steps}",
      stderr: kept_as_blocks(1, "Dog", "an end has no block, on line 2") + notice,
    }
  })
}

test "--flatten doesn't lock an edit away as steps" with scenarios {
  elses = "script Cat\nforever\n" + "if c\nelse\nnext turn\nend\n".repeat(1000) + "end\n"
  with_tool(() => {
    expect run_command("--flatten", input: "{elses}script Dog\n  stop\n") == CommandResult {
      exit_code: 1,
      stdout: "{elses}script Dog\n1 stop\n",
      stderr: kept_as_blocks(1, "Cat", "its steps couldn't be opened again"),
    }
  })
}

const game_save = "script Cat\n1 count 3\n2 jump 5 when counted\n3 do hop\n4 jump 2\n{mouse}"
const game_blocks = "script Cat\n  repeat 3\n    do hop\n  end\n{mouse}"
const mouse = "script Mouse\n1 jump 3\n2 do hide\n3 do squeak\n4 jump 2\n"

test "--output replaces a save in a whole round, but only with one that loads" with scenarios {
  why = "its jumps can't be nested, at step 1"
  kept = "unflatten: line 6: \"Mouse\" is kept as steps: {why}\n"
  with_tool(() => {
    write_file("game.save", game_save)
    expect run_command("game.save --output game.blocks")
      == CommandResult { exit_code: 1, stderr: kept }
    expect run_command("--flatten game.blocks --output -") == CommandResult { stdout: game_save }

    no_end = "script Cat\n  repeat 5\n    do hop\n{mouse}"
    expect run_command("--flatten --output game.save", input: no_end) == CommandResult {
      exit_code: 1,
      stderr: kept_as_blocks(1, "Cat", "a block has no end, on line 2")
        + "unflatten: \"game.save\" wasn't written\n",
    }

    expect run_command("game.save")
      == CommandResult { exit_code: 1, stdout: game_blocks, stderr: kept }

    loops =
      "script Cat\n  forever\n    forever\n      do hop\n    end\n  end\nscript Dog\n  do bark\n"
    expect run_command("--flatten --output game.save", input: loops) == CommandResult {
      stderr: "unflatten: line 1: \"Cat\" will open again as other blocks that play the same\n",
    }

    expect run_command("game.save") == CommandResult {
      stdout: "script Cat\n  forever\n    do hop\n    next turn\n  end\nscript Dog\n  do bark\n",
    }
  })
}

// Between them, these give every exit code but 3, and every kind of notice, in both directions.
fn any_part() -> Text {
  each(
    "",
    "feed the cat\n",
    cat,
    cat_blocks,
    tangled,
    "script Dog\n1 fly\n",
    "script Dog\nforever\nforever\nend\nend\n",
  )
}

test "--output gets just what would have been printed, if that's fit to use" with scenarios {
  (option, input) = (each("", "--flatten"), any_part() + any_part())
  had: Text? = each(none, "an older and far longer file\n".repeat(9))
  with_tool(() => {
    if had is some(text) { write_file("out", text) }
    printed = run_command(option, input)
    if input.is_empty() {
      expect printed == CommandResult {}
      expect run_command("{option} --output ./out", input) == CommandResult {
        exit_code: 2,
        stderr: "unflatten: \"./out\" wasn't written: there are no scripts\n",
      }

      expect read_file("out") == had
      return
    }

    needs_flatten = option == "" and input.contains("forever") and not input.contains(cat)
    is_held_back = needs_flatten or (option == "--flatten" and printed.exit_code == 1)
    why = if needs_flatten { ": blocks need --flatten" } else { "" }
    last_report = if is_held_back { "unflatten: \"./out\" wasn't written{why}\n" } else { "" }
    expect run_command("{option} --output ./out", input)
      == CommandResult { exit_code: printed.exit_code, stderr: printed.stderr + last_report }
    expect read_file("out")
      == if is_held_back or printed.exit_code == 2 { had } else { printed.stdout }
  })
}

test "--output - is the same as no option" with scenarios {
  (option, input) = (each("", "--flatten"), any_part())
  with_tool(() => {
    expect run_command("{option} --output -", input) == run_command(option, input)
    expect read_file("-") is none
  })
}

test "--output writes nothing if the command is refused" with scenarios {
  with_tool(() => {
    write_file("notes.txt", "feed the cat\n")
    write_file("game.save", game_save)
    expect run_command("--flatten notes.txt --output game.save") == CommandResult {
      exit_code: 2,
      stderr: "unflatten: line 1: a save has to begin with \"script NAME\"\n",
    }

    expect run_command("--output game.save " + each("absent", "game game", "--flat")).exit_code == 2
    expect read_file("game.save") == game_save
  })
}

test "--output refuses an empty save, whether or not FILE exists" with scenarios {
  (option, input) = (each("", "--flatten"), each("", "{mark}\n\r\n"))
  had: Text? = each(none, game_save)
  with_tool(() => {
    if had is some(text) { write_file("game.save", text) }
    expect run_command("{option} --output game.save", input) == CommandResult {
      exit_code: 2,
      stderr: "unflatten: \"game.save\" wasn't written: there are no scripts\n",
    }

    expect read_file("game.save") == had

    // A heading alone is still a script.
    expect run_command("{option} --output game.save", input: "script Fish\n") == CommandResult {}
    expect read_file("game.save") == "script Fish\n"
  })
}

test "forgetting --flatten leaves a working save alone" with scenarios {
  with_tool(() => {
    write_file("game.save", "{game_save}script Fish\n")
    write_file("game.blocks", "script Cat\n  repeat 5\n    do hop\n  end\n{mouse}script Fish\n")
    expect run_command("game.blocks --output game.save") == CommandResult {
      exit_code: 1,
      stderr: "unflatten: line 1: \"Cat\" is kept as steps: "
        + "a step is missing or out of order, on line 2\n"
        + "unflatten: line 5: \"Mouse\" is kept as steps: its jumps can't be nested, at step 1\n"
        + "unflatten: \"game.save\" wasn't written: blocks need --flatten\n",
    }

    expect read_file("game.save") == "{game_save}script Fish\n"
  })
}

// A script's lines after its heading, with what the ticket's rule makes of them.
table Body       | text: Str                       | gives_block: Bool | begins_as_blocks: Bool {
  nothing        | ""                              | false             | false
  empty_lines    | "\n\r\n"                        | false             | false
  steps          | "1 stop\n"                      | true              | false
  late_steps     | "\r\n\n1 jump 1\r\n"            | true              | false
  tangled_steps  | "1 jump 3\n2 stop\n3 count 2\n" | false             | false
  damaged_steps  | "0 stop\n"                      | false             | false
  steps_first    | "9\n  stop\n"                   | false             | false
  blocks         | "  stop\n"                      | false             | true
  late_blocks    | "\n\r\nstop\n"                  | false             | true
  indented_steps | " 1 stop\n"                     | false             | true
  spaces_first   | " \n1 stop\n"                   | false             | true
  returns        | "\r\r\n"                        | false             | true
}

test "recovery holds FILE back just when it was given blocks and recovered none" (
  first: Body,
  others: List<Body>,
  top: Bool,
  last_return: Bool,
  is_new: Bool,
) with scenarios {
  bodies = [first] + others.first_items(3)
  input = (if top { "feed the cat\n" } else { "" })
    + bodies.map(body => "script Cat\n{body.text}").join("")
    + (if last_return { "\r" } else { "" })
  had: Text? = if is_new { none } else { game_save }
  is_held_back =
    bodies.any(body => body.begins_as_blocks) and not bodies.any(body => body.gives_block)
  last_report = "unflatten: \"./out\" wasn't written: blocks need --flatten\n"
  with_tool(() => {
    if had is some(text) { write_file("out", text) }
    printed = run_command("", input)
    written = run_command("--output ./out", input)
    if is_held_back {
      expect written == CommandResult { exit_code: 1, stderr: printed.stderr + last_report }
      expect read_file("out") == had
    } else {
      expect written == CommandResult { exit_code: printed.exit_code, stderr: printed.stderr }
      expect read_file("out") == printed.stdout
    }
  })
}

test "a save isn't lost by recovering its own blocks over it" with scenarios {
  parts = ["", cat, tangled, "script Fish\n", "script Dog\n1 stop\n"]
  save = each(parts) + each(parts) + each(parts)
  with_tool(() => {
    write_file("game", save)
    _ = run_command("--output game", input: run_command("game").stdout)
    expect read_file("game") == save
  })
}

test "blocks among steps that can be recovered are still written" with scenarios {
  with_tool(() => {
    mixed = "script Cat\ndo hop\nscript Dog\n1 do bark\n"
    expect run_command("--output mixed.blocks", input: mixed) == CommandResult {
      exit_code: 1,
      stderr: "unflatten: line 1: \"Cat\" is kept as steps: "
        + "a step is missing or out of order, on line 2\n",
    }

    expect run_command("--flatten mixed.blocks")
      == CommandResult { stdout: "script Cat\n1 do hop\nscript Dog\n1 do bark\n" }
  })
}

test "a file that can't be written is reported by its name" with scenarios {
  with_tool(() => {
    command = each("", "--flatten") + " --output missing/game.blocks"
    expect run_command(command, input: "script Dog\n1 do bark\n") == CommandResult {
      exit_code: 3,
      stderr: "unflatten: \"missing/game.blocks\" can't be written: no such file or folder\n",
    }
  })
}

test "--flatten doesn't try the file if a script is kept" with scenarios {
  with_tool(() => {
    expect run_command("--flatten --output missing/x", input: "script A\nend\n") == CommandResult {
      exit_code: 1,
      stderr: kept_as_blocks(1, "A", "an end has no block, on line 2")
        + "unflatten: \"missing/x\" wasn't written\n",
    }
  })
}

test "--output doesn't replace the input" with scenarios {
  with_tool(() => {
    expect run_command(each("", "--flatten") + " game --output " + each("game", "./game"))
      == CommandResult {
        exit_code: 2,
        stderr: "unflatten: the output would go into the save itself\n",
      }

    expect read_file("game") == cat
  })
}

test "--output doesn't remove an input that a killed run left behind" with scenarios {
  hidden = ".game.blocks.827b58246f6ada35.saving~"
  (option, given, converted) = each(("", cat, cat_blocks), ("--flatten", cat_blocks, cat))
  with_tool(() => {
    write_file(hidden, given)
    expect run_command("{option} {hidden} --output game.blocks") == CommandResult {
      exit_code: 2,
      stderr: "unflatten: \"game.blocks\" wasn't written: "
        + "that would remove the save, which an earlier run left behind\n",
    }

    expect read_file("game.blocks") is none
    expect run_command("{option} {hidden}") == CommandResult { stdout: converted }
    expect run_command("{option} {hidden} --output game") == CommandResult {}
    expect read_file("game") == converted
    expect read_file(hidden) == given
  })
}

test "a kill, a power cut or a failing disk never leaves half a file" with scenarios {
  command = each("game --output out", "--flatten blocks --output out")
  is_new = each(false, true)
  with_tool(() => {
    write_file("game", "{cat}{cat}")
    write_file("blocks", "{cat_blocks}{tangled}")
    if not is_new { write_file("out", game_save) }
    scenarios.check_all_or_nothing(command)
  })
}

test "a full disk is reported, and leaves the file as it was" with scenarios {
  with_tool(() => {
    write_file("out", game_save)
    scenarios.set_disk_fault(:full)
    expect run_command(each("", "--flatten") + " game --output out") == CommandResult {
      exit_code: 3,
      stderr: "unflatten: \"out\" can't be written: the disk is full\n",
    }

    expect read_file("out") == game_save
  })
}

test "two runs that write the same file leave the whole result of one" with scenarios {
  with_tool(() => {
    write_file("blocks", game_blocks)
    scenarios.check_concurrent("game --output out", "--flatten blocks --output out")
  })
}
