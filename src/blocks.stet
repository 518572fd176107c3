// The blocks that children snap together, and how they're printed.
import ./steps { Label }

pub type Block =
  | action(Label)
  | stop
  | leave_loop
  | next_turn
  | if_then(Label, List<Block>)
  | if_else(Label, List<Block>, List<Block>)
  | repeat(Label, List<Block>)
  | until(Label, List<Block>)
  | forever(List<Block>)

// Returns a script's heading, and then a line for each block, indented by its depth.
pub fn outline(name: Label, blocks: [Block]) -> Text {
  var text = "script {name}\n"
  add_blocks(edit text, blocks, "  ")
  text
}

fn add_blocks(edit text: Text, blocks: [Block], indent: Str) {
  for block in blocks {
    match block {
      :action(action) => text.add("{indent}do {action}\n")
      :stop => text.add("{indent}stop\n")
      :leave_loop => text.add("{indent}leave loop\n")
      :next_turn => text.add("{indent}next turn\n")
      :if_then(condition, body) => add_enclosed(edit text, "if {condition}", body, indent)
      :if_else(condition, body, otherwise) => {
        text.add("{indent}if {condition}\n")
        add_blocks(edit text, body, "{indent}  ")
        add_enclosed(edit text, "else", otherwise, indent)
      }
      :repeat(times, body) => add_enclosed(edit text, "repeat {times}", body, indent)
      :until(condition, body) => add_enclosed(edit text, "until {condition}", body, indent)
      :forever(body) => add_enclosed(edit text, "forever", body, indent)
    }
  }
}

fn add_enclosed(edit text: Text, opening: Str, body: [Block], indent: Str) {
  text.add("{indent}{opening}\n")
  add_blocks(edit text, body, "{indent}  ")
  text.add("{indent}end\n")
}
