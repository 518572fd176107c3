// What --output writes to FILE, and when it writes nothing.
import server/scenarios { CommandResult, read_file, run_command, write_file }
import ../main { cat, cat_blocks, game_blocks, game_save, kept_as_blocks, mark, mouse, with_tool }

// Pieces of an input. Alone or in pairs, they give every exit code but 3, and every kind of notice,
// in both directions.
table Part        | text: Str                                  | gives_block: Bool | is_blocks: Bool {
  stray_text      | "feed the cat\n"                           | false             | false
  steps           | cat                                        | true              | false
  tangled_steps   | mouse                                      | false             | false
  damaged_steps   | "script Dog\n1 fly\n"                      | false             | false
  blocks          | cat_blocks                                 | false             | true
  changing_blocks | "script Dog\nforever\nforever\nend\nend\n" | false             | true
}

fn one_or_two_parts() -> List<Part> {
  if each(true, false) { [each(Part.all)] } else { [each(Part.all), each(Part.all)] }
}

// A script's lines after its heading. Recovery holds FILE back if some script begins as blocks, and
// none gives a block.
table Lines      | text: Str                       | gives_block: Bool | begins_as_blocks: Bool {
  nothing        | ""                              | false             | false
  empty_lines    | "\n\r\n"                        | false             | false
  steps          | "1 stop\n"                      | true              | false
  late_steps     | "\r\n\n1 jump 1\r\n"            | true              | false
  tangled_steps  | "1 jump 3\n2 stop\n3 count 2\n" | false             | false
  damaged_steps  | "0 stop\n"                      | false             | false
  steps_first    | "9\n  stop\n"                   | false             | false
  blocks         | "  stop\n"                      | false             | true
  late_blocks    | "\n\r\nstop\n"                  | false             | true
  indented_steps | " 1 stop\n"                     | false             | true
  spaces_first   | " \n1 stop\n"                   | false             | true
  returns        | "\r\r\n"                        | false             | true
}

test "--output replaces a save in a whole round, but only with one that loads" with scenarios {
  why = "its jumps can't be nested, at step 1"
  kept = "unflatten: line 6: \"Mouse\" is kept as steps: {why}\n"
  with_tool(() => {
    write_file("game.save", game_save)
    expect run_command("game.save --output game.blocks")
      == CommandResult { exit_code: 1, stderr: kept }
    expect run_command("--flatten game.blocks --output -") == CommandResult { stdout: game_save }

    no_end = "script Cat\n  repeat 5\n    do hop\n{mouse}"
    expect run_command("--flatten --output game.save", input: no_end) == CommandResult {
      exit_code: 1,
      stderr: kept_as_blocks(1, "Cat", "a block has no end, on line 2")
        + "unflatten: \"game.save\" wasn't written\n",
    }

    expect run_command("game.save")
      == CommandResult { exit_code: 1, stdout: game_blocks, stderr: kept }

    loops =
      "script Cat\n  forever\n    forever\n      do hop\n    end\n  end\nscript Dog\n  do bark\n"
    expect run_command("--flatten --output game.save", input: loops) == CommandResult {
      stderr: "unflatten: line 1: \"Cat\" will open again as other blocks that play the same\n",
    }

    expect run_command("game.save") == CommandResult {
      stdout: "script Cat\n  forever\n    do hop\n    next turn\n  end\nscript Dog\n  do bark\n",
    }
  })
}

test "--output gets just what would have been printed, if that's fit to use" with scenarios {
  option = each("", "--flatten")
  parts = one_or_two_parts()
  input = parts.map(part => part.text).join("")
  had: Text? = each(none, "an older and far longer file\n".repeat(9))
  needs_flatten =
    option == "" and parts.any(part => part.is_blocks) and not parts.any(part => part.gives_block)
  with_tool(() => {
    if had is some(text) { write_file("out", text) }
    printed = run_command(option, input)
    is_held_back = needs_flatten or (option == "--flatten" and printed.exit_code == 1)
    why = if needs_flatten { ": blocks need --flatten" } else { "" }
    last_report = if is_held_back { "unflatten: \"./out\" wasn't written{why}\n" } else { "" }
    expect run_command("{option} --output ./out", input)
      == CommandResult { exit_code: printed.exit_code, stderr: printed.stderr + last_report }
    expect read_file("out")
      == if is_held_back or printed.exit_code == 2 { had } else { printed.stdout }
  })
}

test "--output - is the same as no option" with scenarios {
  (option, input) = (each("", "--flatten"), each(Part.all).text)
  with_tool(() => {
    expect run_command("{option} --output -", input) == run_command(option, input)
    expect read_file("-") is none
  })
}

test "--output writes nothing if the command is refused" with scenarios {
  with_tool(() => {
    write_file("notes.txt", "feed the cat\n")
    write_file("game.save", game_save)
    expect run_command("--flatten notes.txt --output game.save") == CommandResult {
      exit_code: 2,
      stderr: "unflatten: line 1: a save has to begin with \"script NAME\"\n",
    }

    expect run_command("--output game.save " + each("absent", "game game", "--flat")).exit_code == 2
    expect read_file("game.save") == game_save
  })
}

test "an empty save is only refused with a FILE, whether or not that exists" with scenarios {
  (option, input) = (each("", "--flatten"), each("", "{mark}\n\r\n"))
  had: Text? = each(none, game_save)
  with_tool(() => {
    if had is some(text) { write_file("game.save", text) }
    expect run_command(option, input) == CommandResult {}
    expect run_command("{option} --output -", input) == CommandResult {}
    expect run_command("{option} --output game.save", input) == CommandResult {
      exit_code: 2,
      stderr: "unflatten: \"game.save\" wasn't written: there are no scripts\n",
    }

    expect read_file("game.save") == had

    // A heading alone is still a script.
    expect run_command("{option} --output game.save", input: "script Fish\n") == CommandResult {}
    expect read_file("game.save") == "script Fish\n"
  })
}

test "forgetting --flatten leaves a working save alone" with scenarios {
  with_tool(() => {
    write_file("game.save", "{game_save}script Fish\n")
    write_file("game.blocks", "script Cat\n  repeat 5\n    do hop\n  end\n{mouse}script Fish\n")
    expect run_command("game.blocks --output game.save") == CommandResult {
      exit_code: 1,
      stderr: "unflatten: line 1: \"Cat\" is kept as steps: "
        + "a step is missing or out of order, on line 2\n"
        + "unflatten: line 5: \"Mouse\" is kept as steps: its jumps can't be nested, at step 1\n"
        + "unflatten: \"game.save\" wasn't written: blocks need --flatten\n",
    }

    expect read_file("game.save") == "{game_save}script Fish\n"
  })
}

test "recovery holds FILE back just when it was given blocks and recovered none" (
  first: Lines,
  others: List<Lines>,
  top: Bool,
  last_return: Bool,
  is_new: Bool,
) with scenarios {
  scripts = [first] + others.first_items(3)
  input = (if top { "feed the cat\n" } else { "" })
    + scripts.map(lines => "script Cat\n{lines.text}").join("")
    + (if last_return { "\r" } else { "" })
  had: Text? = if is_new { none } else { game_save }
  is_held_back =
    scripts.any(lines => lines.begins_as_blocks) and not scripts.any(lines => lines.gives_block)
  last_report = "unflatten: \"./out\" wasn't written: blocks need --flatten\n"
  with_tool(() => {
    if had is some(text) { write_file("out", text) }
    printed = run_command("", input)
    written = run_command("--output ./out", input)
    if is_held_back {
      expect written == CommandResult { exit_code: 1, stderr: printed.stderr + last_report }
      expect read_file("out") == had
    } else {
      expect written == CommandResult { exit_code: printed.exit_code, stderr: printed.stderr }
      expect read_file("out") == printed.stdout
    }
  })
}

test "a save isn't lost by recovering its own blocks over it" with scenarios {
  parts = ["", cat, mouse, "script Fish\n", "script Dog\n1 stop\n"]
  save = each(parts) + each(parts) + each(parts)
  with_tool(() => {
    write_file("game", save)
    _ = run_command("--output game", input: run_command("game").stdout)
    expect read_file("game") == save
  })
}

test "blocks among steps that can be recovered are still written" with scenarios {
  with_tool(() => {
    mixed = "script Cat\ndo hop\nscript Dog\n1 do bark\n"
    expect run_command("--output mixed.blocks", input: mixed) == CommandResult {
      exit_code: 1,
      stderr: "unflatten: line 1: \"Cat\" is kept as steps: "
        + "a step is missing or out of order, on line 2\n",
    }

    expect run_command("--flatten mixed.blocks")
      == CommandResult { stdout: "script Cat\n1 do hop\nscript Dog\n1 do bark\n" }
  })
}

test "a save whose scripts are all tangled is still written, byte for byte" with scenarios {
  save = "{mouse}script Bat\n1 count 3\n2 do flap\n"
  why = "is kept as steps: its jumps can't be nested, at step 1"
  with_tool(() => {
    expect run_command("--output kept.blocks", input: save) == CommandResult {
      exit_code: 1,
      stderr: "unflatten: line 1: \"Mouse\" {why}\nunflatten: line 6: \"Bat\" {why}\n",
    }

    expect read_file("kept.blocks") == save
    expect run_command("--flatten kept.blocks") == CommandResult { stdout: save }
    expect run_command("--flatten kept.blocks --output ./kept.blocks") == CommandResult {
      exit_code: 2,
      stderr: "unflatten: the output would go into the save itself\n",
    }

    expect read_file("kept.blocks") == save
  })
}

test "a FILE that can't be written outranks a forgotten --flatten" with scenarios {
  with_tool(() => {
    expect run_command("--output missing/game.save", input: "script Cat\n  do hop\n")
      == CommandResult {
        exit_code: 3,
        stderr: "unflatten: \"missing/game.save\" can't be written: no such file or folder\n",
      }
  })
}

test "--flatten doesn't try the file if a script is kept" with scenarios {
  (input, why) = each(
    ("script Cat\nend\n", "an end has no block, on line 2"),
    ("script Cat\n  do hop\n  next turn\n", "a block needs a loop around it, on line 3"),
  )
  with_tool(() => {
    expect run_command("--flatten --output missing/game.save", input) == CommandResult {
      exit_code: 1,
      stderr: kept_as_blocks(1, "Cat", why) + "unflatten: \"missing/game.save\" wasn't written\n",
    }
  })
}
