// Lemmas for the claims on `parse_jump`.
part of steps

// Says whether these are a jump's step number, and the test that follows it.
spec fn is_cut_as(step: Step, digits: [u8], test: [u8]?) -> Bool {
  step.target() is some(to)
    and not digits.starts_with("0")
    and (to == 1 << 56 or digits.parse_digits(10) == to + 1)
    and match step {
      :jump_if(condition, _) =>
        test is some(words) and words.cut(' ') == ("if".bytes, some(condition.bytes))
      :jump_unless(condition, _) =>
        test is some(words) and words.cut(' ') == ("unless".bytes, some(condition.bytes))
      :jump_when_counted(_) =>
        test is some(words) and words.cut(' ') == ("when".bytes, some("counted".bytes))
      else => test is none
    }
}

proof fn jump_is_cut(step: Step, text: [u8]) {
  require "jump " + text == spelled(step)
  claim is_cut_as(step, text.cut(' ').0, text.cut(' ').1)

  if step.target() is some(to) {
    digits = signed_decimal(to + 1)
    number_reads_back(to + 1, 0)
    prove not digits.has(' ') and digits[0] != '0'
    if step is :jump_unless(condition, _) {
      prove text == digits + [' '] + ("unless".bytes + [' '] + condition.bytes)
    }
  }
}
