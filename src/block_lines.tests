const gaps: List<Text> = ["", " ", "\t", " \t  "]

test "spaces and tabs around a line with no slot mean nothing" {
  (words, line) = each(
    ("stop", Line.stop),
    ("leave loop", Line.leave_loop),
    ("next turn", Line.next_turn),
    ("forever", Line.forever),
    ("else", Line.otherwise),
    ("end", Line.end),
  )
  expect parse("{each(gaps)}{words}{each(gaps)}") == line
}

test "a line of only spaces and tabs is skipped" { expect parse(each(gaps)) is none }

fn expect_kept_exactly(slot: Label) {
  for gap in gaps {
    expect parse("{gap}do {slot}") == :action(slot)
    expect parse("{gap}if {slot}") == :if_then(slot)
    expect parse("{gap}repeat {slot}") == :repeat(slot)
    expect parse("{gap}until {slot}") == :until(slot)
  }
}

test "a slot keeps its spaces, and is never interpreted" {
  expect_kept_exactly(each(" ", "\t", " hop \t", "end", "script Dog", "-1", "\u{feff}"))
}

test "any slot is kept exactly" (slot: Label) { expect_kept_exactly(slot) }

test "unknown words, an empty slot, a CR or bad UTF-8 can't be read" {
  unknown = ["fly", "Stop", "stop it", "end if", "else if a", "leave  loop", "do\thop", "1 stop"]
  for text in unknown { expect parse(text) == :unreadable }
  for text in ["do", "do ", "if ", "repeat ", "until "] { expect parse(text) == :unreadable }
  for text in ["\r", " \r ", "\rstop", "stop\r", "do a\rb"] { expect parse(text) == :unreadable }
  expect parse(concat(["do ", [0xff]])) == :unreadable
}

test "no other kind of space is skipped" {
  space = each("\u{b}", "\u{c}", "\u{a0}", "\u{feff}")
  expect parse(each("{space}", "{space}stop", "stop{space}")) == :unreadable
}
