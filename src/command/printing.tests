// What each direction prints and reports, without --output.
import server/scenarios { CommandResult, read_file, run_command, start_command, write_file }
import ../main { cat, cat_blocks, kept_as_blocks, mark, mouse, with_tool }

test "a child's else is printed as an else" with scenarios {
  steps = "script Cat\n1 jump 4 unless c\n2 do a\n3 jump 6\n4 do b\n5 jump 1\n6 do z\n7 jump 1\n"
  with_tool(() => {
    expect run_command("", input: steps) == CommandResult {
      stdout: "script Cat\n  forever\n    if c\n      do a\n    else\n      do b\n      next turn\n"
        + "    end\n    do z\n  end\n",
    }
  })
}

test "scripts that can't be recovered stay in their places, and are reported" with scenarios {
  damaged = "script \u{1b}Dog\n1 jump 9\n"
  with_tool(() => {
    expect run_command("", input: "{cat}{mouse}{damaged}{cat}") == CommandResult {
      exit_code: 1,
      stdout: "{cat_blocks}{mouse}{damaged}{cat_blocks}",
      stderr: "unflatten: line 5: \"Mouse\" is kept as steps: its jumps can't be nested, at step 1\n"
        + "unflatten: line 10: \"\\x1bDog\" is kept as steps: a step jumps past its end, on line 11\n",
    }
  })
}

test "blocks that can never run come back, and so does an empty else" with scenarios {
  steps = "script Cat\n1 jump 9 if at home\n2 jump 5 unless tired\n3 jump 1\n4 do yawn\n"
    + "5 do step\n6 jump 9\n7 do skip\n8 jump 1\n9 jump 12 unless fed\n10 do purr\n"
    + "11 jump 12\n12 stop\n13 do play meow\n"
  with_tool(() => {
    expect run_command("", input: steps) == CommandResult {
      stdout: "script Cat\n  until at home\n    if tired\n      next turn\n      do yawn\n"
        + "    end\n    do step\n    leave loop\n    do skip\n  end\n"
        + "  if fed\n    do purr\n  else\n  end\n  stop\n  do play meow\n",
    }
  })
}

test "a name may be used twice, and a damaged heading joins the script before it" with scenarios {
  far_jump = "script Cat\n1 do hop\n2 jump 4\n"
  joined = "script Dog\n1 stop\nscrpt Fish\n1 do swim\n"
  save = "{far_jump}script Cat\n1 do hop\n2 jump 1\n{joined}script Owl\n1 do hoot\n"
  with_tool(() => {
    expect run_command("", input: save) == CommandResult {
      exit_code: 1,
      stdout: "{far_jump}script Cat\n  forever\n    do hop\n  end\n{joined}script Owl\n  do hoot\n",
      stderr: "unflatten: line 1: \"Cat\" is kept as steps: a step jumps past its end, on line 3\n"
        + "unflatten: line 7: \"Dog\" is kept as steps: "
        + "a step is missing or out of order, on line 9\n",
    }
  })
}

test "--flatten reads blocks from a file, which is left alone" with scenarios {
  given = "script Cat\n  forever\n    repeat 3\n      if touching mouse\n"
    + "        do say Got you!\n        leave loop\n      else\n        do move 10\n"
    + "      end\n    end\n    until at home\n      if tired\n        next turn\n"
    + "      end\n      do step\n    end\n  end\n  stop\n  do play meow\n"
  save = "script Cat\n1 count 3\n2 jump 9 when counted\n3 jump 7 unless touching mouse\n"
    + "4 do say Got you!\n5 jump 9\n6 jump 8\n7 do move 10\n8 jump 2\n"
    + "9 jump 14 if at home\n10 jump 12 unless tired\n11 jump 9\n12 do step\n13 jump 9\n"
    + "14 jump 1\n15 stop\n16 do play meow\n"
  with_tool(() => {
    write_file("game.blocks", given)
    expect run_command("--flatten game.blocks") == CommandResult { stdout: save }
    expect read_file("game.blocks") == given
  })
}

test "--flatten copies steps in silence, even tangled ones" with scenarios {
  steps = "script Mouse\r\n1 jump 3\r\n\r\n2 do hide\r\n3 do squeak\r\n4 jump 2\r\n"
    + "script Stage\nscript Dog\n1 do bark\n2 jump 1\n"
  given = "script Cat\n  repeat 2\n    do hop\n  end\n{steps}"
  save = "script Cat\n1 count 2\n2 jump 5 when counted\n3 do hop\n4 jump 2\n{steps}"
  with_tool(() => {
    expect run_command("--flatten", input: given) == CommandResult { stdout: save }
  })
}

test "--flatten ignores layout, and keeps names and slots exactly" with scenarios {
  given = "{mark}\r\nscript Cat \r\nrepeat many \r\n \t\r\n\t\tif else\r\n do end\r\n"
    + "      do  script Dog \r\nelse\t\r\n\r\n   end  \r\n\tleave loop \r\n      end\r\n"
    + "do  \r\nstop "
  save = "script Cat \n1 count many \n2 jump 9 when counted\n3 jump 7 unless else\n4 do end\n"
    + "5 do  script Dog \n6 jump 7\n7 jump 9\n8 jump 2\n9 do  \n10 stop\n"
  with_tool(() => {
    expect run_command("--flatten -", input: given) == CommandResult { stdout: save }
  })
}

test "--flatten keeps each script that has a mistake, and reports its first" with scenarios {
  mistaken = "script A\n  do hop\n  end\nscript B\n  if hit\n    repeat 2\n  else\n    end\n"
    + "  end\nscript C\n  if hit\n  else\n  else\n  end\nscript D\n  repeat 2\n  end\n"
    + "  if hit\n    leave loop\n  end\n  fly\nscript E\n  do \nscript F\n  do hop\n"
    + "2 stop\n"
  with_tool(() => {
    expect run_command("--flatten", input: "{mistaken}script G\n  stop\n") == CommandResult {
      exit_code: 1,
      stdout: "{mistaken}script G\n1 stop\n",
      stderr: kept_as_blocks(1, "A", "an end has no block, on line 3")
        + kept_as_blocks(4, "B", "an else has no if, on line 7")
        + kept_as_blocks(10, "C", "an else has no if, on line 13")
        + kept_as_blocks(15, "D", "a block needs a loop around it, on line 19")
        + kept_as_blocks(22, "E", "a line can't be read, on line 23")
        + kept_as_blocks(24, "F", "a line can't be read, on line 26"),
    }
  })
}

test "--flatten doesn't let the next heading end a block" with scenarios {
  open = "script Cat\n  forever\n    if hit\n      repeat 2\n        do hop\n      end\n\n"
  given = "script Dog\n  do bark\n{open}script Fish\n  do swim\n"
  with_tool(() => {
    expect run_command("--flatten", input: given) == CommandResult {
      exit_code: 1,
      stdout: "script Dog\n1 do bark\n{open}script Fish\n1 do swim\n",
      stderr: kept_as_blocks(3, "Cat", "a block has no end, on line 5"),
    }
  })
}

test "--flatten treats damaged steps and text with no heading as recovery does" with scenarios {
  kept = "scrpt Cat\n  do hop\nscript Mouse\n1 do hide\n3 stop\n"
  given = "\n{kept}script Dog\n  until fed\n    do bark\n  end\n"
  with_tool(() => {
    expect run_command("--flatten", input: given) == CommandResult {
      exit_code: 1,
      stdout: "{kept}script Dog\n1 jump 4 if fed\n2 do bark\n3 jump 1\n",
      stderr: "unflatten: line 2: the text before the first script is kept as it is\n"
        + "unflatten: line 4: \"Mouse\" is kept as steps: "
        + "a step is missing or out of order, on line 6\n",
    }

    expect run_command("--flatten", input: "\n  do hop\n") == CommandResult {
      exit_code: 2,
      stderr: "unflatten: line 2: a save has to begin with \"script NAME\"\n",
    }
  })
}

test "the notice of other blocks neither raises the exit code nor lowers it" with scenarios {
  loops = "script Cat\n  forever\n    forever\n      if hit\n        do hop\n"
    + "        leave loop\n      end\n      do walk\n    end\n    do rest\n  end\n"
  steps = "script Cat\n1 jump 4 unless hit\n2 do hop\n3 jump 6\n4 do walk\n5 jump 1\n"
    + "6 do rest\n7 jump 1\n"
  notice = "unflatten: line 3: \"Cat\" will open again as other blocks that play the same\n"
  with_tool(() => {
    expect run_command("--flatten", input: "script Dog\n  stop\n{loops}")
      == CommandResult { stdout: "script Dog\n1 stop\n{steps}", stderr: notice }
    expect run_command("--flatten", input: "script Dog\n  end\n{loops}") == CommandResult {
      exit_code: 1,
      stdout: "script Dog\n  end\n{steps}",
      stderr: kept_as_blocks(1, "Dog", "an end has no block, on line 2") + notice,
    }
  })
}

test "--flatten doesn't lock an edit away as steps" with scenarios {
  elses = "script Cat\nforever\n" + "if c\nelse\nnext turn\nend\n".repeat(1000) + "end\n"
  with_tool(() => {
    expect run_command("--flatten", input: "{elses}script Dog\n  stop\n") == CommandResult {
      exit_code: 1,
      stdout: "{elses}script Dog\n1 stop\n",
      stderr: kept_as_blocks(1, "Cat", "its steps couldn't be opened again"),
    }
  })
}

test "lost output is reported" with scenarios {
  with_tool(() => {
    process = start_command(each("game", "--flatten game"))
    process.close_output()
    expect process.wait_for_exit(1m) == 3
  })
}
