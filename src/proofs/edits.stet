// Lemmas for the claims on `Listing.blocks_from`.
part of edits

// Says whether these blocks are all of the lines from `start` to an `else`, an `end` or the last.
spec fn is_body(blocks: [Block], lines: [Line], start: Int, depth: Int, in_loop: Bool) -> Bool {
  are_written(blocks, lines, start, depth, in_loop)
    and lines.get(start + line_count(blocks)) is none | some(:otherwise | :end)
}

proof fn each_is_written(
  blocks: [Block],
  index: Int,
  lines: [Line],
  start: Int,
  depth: Int,
  in_loop: Bool,
) {
  require are_written(blocks, lines, start, depth, in_loop)
  claim if 0 <= index < blocks.size {
    is_written(blocks[index], lines, start + line_count(blocks[..index]), depth, in_loop)
  }

  if 0 <= index < blocks.size - 1 {
    each_is_written(blocks[..blocks.size - 1], index, lines, start, depth, in_loop)
  }
}
