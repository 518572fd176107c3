import glue
import ./old_module { OldModule }

test "every kind of block is printed, and the old module flattens what's printed" {
  text = outline("Cat", [
    :repeat("3", [:if_else("hit", [:leave_loop], [:next_turn])]),
    :until("won", [:if_then("lost", [:stop])]),
    :forever([:action(" end ")]),
  ])
  expect text.lines() == [
    "script Cat",
    "  repeat 3",
    "    if hit",
    "      leave loop",
    "    else",
    "      next turn",
    "    end",
    "  end",
    "  until won",
    "    if lost",
    "      stop",
    "    end",
    "  end",
    "  forever",
    "    do  end ",
    "  end",
  ]
  expect OldModule.flatten(text)
    == "script Cat\n1 count 3\n2 jump 8 when counted\n3 jump 6 unless hit\n4 jump 8\n5 jump 7\n"
      + "6 jump 2\n7 jump 2\n8 jump 12 if won\n9 jump 11 unless lost\n10 stop\n11 jump 8\n"
      + "12 do  end \n13 jump 12\n"
}

test "whatever a child typed reaches the old module unchanged" (name: Label, action: Label) {
  expect OldModule.flatten(outline(name, [:action(action)])) == "script {name}\n1 do {action}\n"
}

test "an outline that's badly printed isn't flattened" {
  lines = each(
    "  forever",
    "  end",
    "stop",
    "    stop",
    "  fly",
    "  leave loop",
    "  forever\n  else\n  end",
    "  if a\n  else\n  else\n  end",
    "  if a\n  stop\n  end",
  )
  expect OldModule.flatten("script Cat\n{lines}\n") fails glue.LibraryError { .. }
}
