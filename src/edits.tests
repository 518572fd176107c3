import ./blocks { outline }

// The heading is on line 10.
fn read_text(text: [u8]) -> Edited { read(ScriptText { line_number: 10, bytes: text }) }

fn mistake_in(text: [u8]) -> (Mistake, Int)? {
  _ = read_text(text) catch e { return (e.mistake, e.line_number) }
  none
}

test "only else and end decide the nesting" {
  text = "script Cat \r\nrepeat many \r\n \t\r\n\t\tif else\n do end\nelse\t\n\n   end  \n"
    + "\tleave loop \n      end\r\nstop "
  expect read_text(text) == Edited {
    name: "Cat ",
    blocks: [:repeat("many ", [:if_else("else", [:action("end")], []), :leave_loop]), :stop],
  }
}

test "a name that's empty, has a CR or isn't UTF-8 is a mistake on the heading's line" {
  expect mistake_in(each("script ", "script \r\nend\n", "script a\rb\n")) == (:unreadable, 10)
  expect mistake_in(concat(["script ", [0xff], "\nstop\n"])) == (:unreadable, 10)
}

test "text that isn't UTF-8 doesn't hide an earlier mistake" {
  expect mistake_in(concat(["script Cat\nend\ndo ", [0xff]])) == (:stray_end, 11)
  expect mistake_in(concat(["script Cat\nforever\ndo ", [0xff]])) == (:unreadable, 12)
}

test "a missing end is blamed on the innermost open block, and not on its else" {
  expect mistake_in("script Cat\nforever\n\nif a\nelse\nuntil b\nend\n") == (:no_end, 13)
}

test "every kind of block can be nested 1,000 deep, and no deeper" {
  opening = each("if a\n", "if a\nelse\n", "repeat 2\n", "until a\n", "forever\n")
  deepest = "script Cat\n" + opening.repeat(1000)
  ends = "end\n".repeat(1000)
  next_line = 11 + 1000 * opening.count("\n")
  expect mistake_in("{deepest}stop\n{ends}") is none
  expect mistake_in("{deepest}{opening}end\n{ends}") == (:too_deep, next_line)
  expect mistake_in("{deepest}{opening}fly\n") == (:too_deep, next_line)
  expect mistake_in("{deepest}if \n") == (:unreadable, next_line)
}

// A plain model of the mistakes in README.md. It reads down, with a stack of the open blocks.
fn first_mistake(lines: [Text]) -> (Mistake, Int)? {
  var open = List<(Text, Int)>()
  for index, line in lines {
    number = 11 + index
    match line {
      "if a" => open.push(("if", number))
      "repeat 2" | "until a" | "forever" => open.push(("loop", number))
      "else" => {
        some(("if", opened)) = open.pop() else return (:stray_else, number)
        open.push(("else", opened))
      }
      "end" => if open.pop() is none { return (:stray_end, number) }
      "leave loop" | "next turn" => if not open.any(block => block.0 == "loop") {
        return (:no_loop, number)
      }
      "do a" | " " => {}
      else => return (:unreadable, number)
    }
  }

  (:no_end, (try open.last()).1)
}

// Tries these lines, and every way to go on from them with up to `more` of the choices.
fn expect_like_model(lines: [Text], choices: [Text], more: Int) {
  text = "script Cat\n" + lines.join("\n")
  mistake = first_mistake(lines)
  expect mistake_in(text) == mistake
  if mistake is none {
    printed = outline("Cat", read_text(text).blocks)
    expect printed.lines()[1..].map(line => "{line.trim()}") == lines.filter(line => line != " ")
  }

  if more == 0 { return }
  for choice in choices { expect_like_model(lines + [choice], choices, more - 1) }
}

test "every short script gives its own lines as blocks, or else the model's first mistake" {
  set_time_limit(120s)
  common: List<Text> = ["if a", "forever", "else", "end", "leave loop"]
  expect_like_model([], common, 8)
  expect_like_model([], common + ["repeat 2", "until a", "next turn", "do a", " ", "fly"], 5)
}
