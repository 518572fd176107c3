// What the tests in command/ share. Those run the real main on a simulated machine.
import server/scenarios

pub const mark = "\u{feff}"

pub const cat = "script Cat\n1 do dance\n2 jump 1\n3 do bow\n"
pub const cat_blocks = "script Cat\n  forever\n    do dance\n  end\n  do bow\n"

// This script is tangled. Its CR LF endings show whether it's kept byte for byte.
pub const mouse = "script Mouse\r\n1 jump 3\r\n2 do hide\r\n3 do squeak\r\n4 jump 2\r\n"

pub const game_save = "script Cat\n1 count 3\n2 jump 5 when counted\n3 do hop\n4 jump 2\n{mouse}"
pub const game_blocks = "script Cat\n  repeat 3\n    do hop\n  end\n{mouse}"

// Runs a scene on a machine whose file "game" holds the cat's steps.
pub fn with_tool(scene: fn()) {
  scenarios.run(main, autostart: false, files: [("game", cat)], scene)
}

pub fn kept_as_blocks(line_number: Int, name: Str, why: Str) -> Text {
  "unflatten: line {line_number}: \"{name}\" is kept as blocks: {why}\n"
}
