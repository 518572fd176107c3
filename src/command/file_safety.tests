// Neither the input nor FILE is harmed by a clash of names, a failed write or another run.
import server/scenarios { CommandResult, read_file, run_command, write_file }
import ../main { cat, cat_blocks, game_blocks, game_save, mouse, with_tool }

test "--output doesn't replace the input" with scenarios {
  with_tool(() => {
    expect run_command(each("", "--flatten") + " game --output " + each("game", "./game"))
      == CommandResult {
        exit_code: 2,
        stderr: "unflatten: the output would go into the save itself\n",
      }

    expect read_file("game") == cat
  })
}

test "--output doesn't remove an input that a killed run left behind" with scenarios {
  hidden = ".game.blocks.827b58246f6ada35.saving~"
  (option, given, converted) = each(("", cat, cat_blocks), ("--flatten", cat_blocks, cat))
  with_tool(() => {
    write_file(hidden, given)
    expect run_command("{option} {hidden} --output game.blocks") == CommandResult {
      exit_code: 2,
      stderr: "unflatten: \"game.blocks\" wasn't written: "
        + "that would remove the save, which an earlier run left behind\n",
    }

    expect read_file("game.blocks") is none
    expect run_command("{option} {hidden}") == CommandResult { stdout: converted }
    expect run_command("{option} {hidden} --output game") == CommandResult {}
    expect read_file("game") == converted
    expect read_file(hidden) == given
  })
}

test "a file that can't be written is reported by its name" with scenarios {
  with_tool(() => {
    command = each("", "--flatten") + " --output missing/game.blocks"
    expect run_command(command, input: "script Dog\n1 do bark\n") == CommandResult {
      exit_code: 3,
      stderr: "unflatten: \"missing/game.blocks\" can't be written: no such file or folder\n",
    }
  })
}

test "a full disk is reported, and leaves the file as it was" with scenarios {
  with_tool(() => {
    write_file("out", game_save)
    scenarios.set_disk_fault(:full)
    expect run_command(each("", "--flatten") + " game --output out") == CommandResult {
      exit_code: 3,
      stderr: "unflatten: \"out\" can't be written: the disk is full\n",
    }

    expect read_file("out") == game_save
  })
}

test "a kill, a power cut or a failing disk never leaves half a file" with scenarios {
  command = each("game --output out", "--flatten blocks --output out")
  is_new = each(false, true)
  with_tool(() => {
    write_file("game", "{cat}{cat}")
    write_file("blocks", "{cat_blocks}{mouse}")
    if not is_new { write_file("out", game_save) }
    scenarios.check_all_or_nothing(command)
  })
}

test "two runs that write the same file leave the whole result of one" with scenarios {
  with_tool(() => {
    write_file("blocks", game_blocks)
    scenarios.check_concurrent("game --output out", "--flatten blocks --output out")
  })
}
