// Lemmas for the claims on `Saved.load`.
part of inputs

proof fn step_is_utf8(step: Step) {
  claim is_utf8(spelled(step))

  digits = signed_decimal((step.target() else 0) + 1)
  jump = "jump ".bytes + digits
  utf8_join("jump ", digits)
  match step {
    :action(action) => utf8_join("do ", action)
    :count(times) => utf8_join("count ", times)
    :jump_when_counted(_) => utf8_join(jump, " when counted")
    else => {}
  }
}

proof fn line_is_utf8(number: Int, step: Step) {
  claim is_utf8(signed_decimal(number) + " " + spelled(step))

  step_is_utf8(step)
}

proof fn script_is_utf8(texts: [[u8]], script: Script) {
  require spell_out(texts, script.name, script.steps)
  claim every text in texts { is_utf8(text) }

  prove every at in 1..texts.size { is_utf8(texts[at]) } by {
    line_is_utf8(at, script.steps[at - 1])
  }
}
