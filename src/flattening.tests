import glue
import sim

fn flattened(text: [u8]) -> Outcome { flatten(ScriptText { line_number: 1, bytes: text }) }

fn printed(text: [u8], notice: Notice? = none) -> Outcome { Outcome { output: text, notice } }

fn expect_kept(text: [u8], wording: Str) {
  outcome = flattened(text)
  expect outcome.output == text
  expect outcome.notice?.wording() == "is kept as {wording}"
}

const dance = "script Cat\r\nforever\r\n\r\n\tdo dance\r\nend "
const dance_steps = "script Cat\n1 do dance\n2 jump 1\n"

test "blocks become the old module's steps, however they're laid out" {
  expect flattened(dance) == printed(dance_steps)
  expect flattened("script Cat" + each("", "\r", "\n\r\n", "\n\r", "\n \t\n"))
    == printed("script Cat\n")
}

test "steps are copied in silence, even if they're tangled" {
  text = each(dance_steps, "script Cat\r\n\n\r\n1 jump 3\r\n\n2 do a \n3 stop")
  expect flattened(text) == printed(text)
  expect OldModule.flatten never called
}

test "damaged steps are kept in recovery's words" {
  expect_kept("script Cat\n1 stop\n  stop\n", "steps: a step is missing or out of order, on line 3")
  expect_kept("script Cat\n{each(0, 9)}", "steps: a step is missing or out of order, on line 2")
  expect_kept("script Cat\n1 jump 3\n", "steps: a step jumps past its end, on line 2")
  expect_kept("script \n1 stop\n", "steps: its name can't be read, on line 1")
}

test "a script is blocks unless its first line that isn't empty begins with a digit" {
  start = each(" ", "\r", "/", ":", "١")
  expect_kept("script Cat\n{start}1 stop\n", "blocks: a line can't be read, on line 2")
  expect_kept("script Cat\n \n1 stop\n", "blocks: a line can't be read, on line 3")
}

test "each mistake is put into its own words" {
  expect_kept("script \r\nstop", "blocks: a line can't be read, on line 1")
  expect_kept("script Cat\n\nelse\n", "blocks: an else has no if, on line 3")
  expect_kept("script Cat\nend\n", "blocks: an end has no block, on line 2")
  expect_kept("script Cat\nif a\nstop\n", "blocks: a block has no end, on line 2")
  expect_kept("script Cat\nnext turn\n", "blocks: a block needs a loop around it, on line 2")
  expect_kept(
    "script Cat\n" + "if a\n".repeat(1001),
    "blocks: its blocks are nested more than 1,000 deep, on line 1002",
  )
}

// The inner loop opens again as a `next turn`.
const two_loops = "script Cat\nforever\nforever\ndo a\nend\ndo b\nend\n"

test "a child is told if her steps will open as other blocks" {
  expect flattened(two_loops)
    == printed("script Cat\n1 do a\n2 jump 1\n3 do b\n4 jump 1\n", :opens_differently)
}

fn bare_elses(count: Int) -> Text {
  "script Cat\nforever\n" + "if c\nelse\nnext turn\nend\n".repeat(count) + "end\n"
}

// Each else comes back as a loop. The outer `forever` and the innermost `if` add two more levels.
test "blocks are kept just when their steps would be too deep to recover" {
  expect flattened(bare_elses(998)).notice == :opens_differently
  expect_kept(bare_elses(each(999, 1000)), "blocks: its steps couldn't be opened again")
}

test "blocks are kept if the old module gives steps that can't be recovered" {
  OldModule.flatten.answer_next(
    each("", "script Cat\n1 fly\n", "script Cat\n1 count 3\n", "{dance_steps}{dance_steps}")
  )
  expect_kept(dance, "blocks: its steps couldn't be opened again")
}

// Goes wrong on any outline that has this text.
type FlakyModule { trigger: Text, crashes: Bool }

FlakyModule is OldModule {
  fn flatten(self, outline: Str) -> Text {
    if not outline.contains(@trigger) { return OldModule.flatten(outline) }
    if @crashes { panic("Python died") }
    fail glue.LibraryError { message: "oops" }
  }

  forward load
}

test "if the old module fails or dies, in flattening or reopening, only that script is kept" {
  trigger = each("    forever", "next turn")
  crashes = each(false, true)
  if crashes { sim.allow_panics(1) }
  with OldModule = FlakyModule { trigger, crashes } {
    why = if crashes {
      "crashed while it flattened its blocks"
    } else {
      "couldn't flatten its blocks: oops"
    }

    expect_kept(two_loops, "blocks: the old module {why}")
    expect flattened(dance) == printed(dance_steps)
  }
}
