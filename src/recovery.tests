import glue
import sim
import ./outcomes { StepsProblem }

fn saved(text: [u8]) -> ScriptText { ScriptText { line_number: 1, bytes: text } }

fn kept(text: [u8], problem: StepsProblem) -> Outcome {
  Outcome { output: text, notice: :kept_as_steps(problem) }
}

const dance = "script Cat\r\n1 do dance\r\n\r\n2 jump 1"

test "a script's blocks are given once the old module has flattened them" {
  outline = "script Cat\n  forever\n    do dance\n  end\n"
  expect recover(saved(dance)) == Outcome { output: outline.bytes, notice: none }
  expect OldModule.flatten.calls.map(call => call.args.outline) == [outline]
}

test "a script is kept if the old module gets other steps" {
  OldModule.flatten.answer_next(
    each(
      "",
      "script Cat\n1 do dance\n",
      "script Cat\n1 do dance\n2 jump 2\n",
      "script Dog\n1 do dance\n2 jump 1\n",
    )
  )
  expect recover(saved(dance)) == kept(dance, :different_steps)
}

type BrokenModule {}

BrokenModule is OldModule {
  fn flatten(self, _outline: Str) -> Text { fail glue.LibraryError { message: "oops" } }
  fn load(self, _save: Str) -> List<inputs.Script> { panic("the old loader is never used") }
}

test "a script is kept if the old module fails" with OldModule = BrokenModule {} {
  expect recover(saved(dance))
    == kept(dance, :mishap(:old_module_failed(glue.LibraryError { message: "oops" })))
}

type CrashingModule {}

CrashingModule is OldModule {
  fn flatten(self, outline: Str) -> Text {
    if outline.starts_with("script Cat") { panic("Python ran out of memory") }
    OldModule.flatten(outline)
  }

  forward load
}

test "a script is kept if Python dies, and the next is still recovered"
    with OldModule = CrashingModule {} {
  sim.allow_panics(1)
  outcomes = inputs.split("{dance}\nscript Dog\n1 stop\n").scripts.map(script => recover(script))
  expect outcomes == [
    kept("{dance}\n", :mishap(:old_module_crashed)),
    Outcome { output: "script Dog\n  stop\n".bytes, notice: none },
  ]
  expect outcomes[0].steps_problem()?.explanation()
    == "the old module crashed while it flattened its blocks"
}

test "a tangled or damaged script is kept byte for byte" {
  tangled = "script Cat\r\n1 jump 3\n\n2 do a \r\n3 stop"
  expect recover(saved(tangled)) == kept(tangled, :tangled(Tangled { at: 0 }))

  damaged = "script Cat\n1 fly\r\n\n"
  expect recover(saved(damaged))
    == kept(damaged, :damaged(Damaged { line_number: 2, damage: :bad_step }))
}

fn nested_choices(depth: Int) -> Text {
  var text = "script Cat\n"
  for number in 1..=depth { text.add("{number} jump {depth + 1} unless x\n") }
  text
}

test "blocks are recovered up to 1,000 deep" {
  expect recover(saved(nested_choices(1000))).notice is none
  expect recover(saved(nested_choices(1001))) == kept(nested_choices(1001), :recovered_too_deep)
}

test "a save that's cut off inside a character loses only its last script" {
  save = "script Cat\n1 stop\nscript Dog\n1 do say é".bytes
  outcomes = inputs.split(save[..save.size - 1]).scripts.map(script => recover(script))
  expect outcomes[0].notice is none
  expect outcomes[1] == kept(
    concat(["script Dog\n1 do say ", [0xc3]]),
    :damaged(Damaged { line_number: 4, damage: :not_utf8 }),
  )
}

fn reason(text: [u8]) -> Text? { recover(saved(text)).steps_problem()?.explanation() }

test "each reason for keeping a script is put into its own words" {
  expect reason(concat(["script a\n\n1 do ", [0xff]])) == "its text isn't UTF-8, on line 3"
  expect reason("script a\rb\n") == "its name can't be read, on line 1"
  expect reason("script a\n1 stop\n1 stop\n") == "a step is missing or out of order, on line 3"
  expect reason("script a\n1 fly\n") == "a step can't be read, on line 2"
  expect reason("script a\n1 jump 3\n") == "a step jumps past its end, on line 2"
  expect reason("script a\n1 stop\n2 count 3\n") == "its jumps can't be nested, at step 2"
  expect reason(nested_choices(1001))
    == "the blocks that were found for it are nested more than 1,000 deep"

  OldModule.flatten.answer_next("")
  expect reason(dance) == "the old module flattened its blocks to different steps"
  with OldModule = BrokenModule {} {
    expect reason(dance) == "the old module couldn't flatten its blocks: oops"
  }
}

test "a script that was built 2 deep isn't told that the child's blocks are too deep" {
  choice: Block = :if_else("x", [], [:next_turn])
  save = OldModule.flatten(blocks.outline("Cat", [:forever(List.filled(1000, choice))]))
  expect reason(save) == "the blocks that were found for it are nested more than 1,000 deep"
}
