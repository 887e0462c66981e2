import ../tests/shader_text { shader_from }

// A result is named by its instruction's position, and a merge by its register and its block.
fn name(ssa: Ssa, value: Value) -> Text {
  match ssa.origins[value] {
    :literal(bits) => "{bits}"
    :result(at) => "@{at}"
    :merge(block, register) => "r{register}.{block}"
  }
}

// Lists the merges and the outputs.
fn outline(code: Str) -> Text {
  shader = shader_from(code)
  flow = Flow.of(shader)
  ssa = Ssa.of(shader, flow)
  var parts = List<Text>()
  for block in 0..flow.blocks.size {
    for merge in ssa.merges.row(block) {
      inputs = ssa.inputs(merge).map(input => name(ssa, input))
      parts.push("{name(ssa, merge.result)} = {inputs.join(" | ")}")
    }

    for step in ssa.steps.row(block) {
      if step.op is :output { parts.push("output {name(ssa, step.operands[0])}") }
    }
  }

  parts.join("; ")
}

test "a read gets the latest write, or 0" {
  expect outline("output r0; r0 = pixel; output r0; r0 = pixel; output r0; output 7")
    == "output 0; output @1; output @3; output 7"
}

test "an else arm doesn't see what the first arm wrote" {
  expect outline("r0 = pixel; if r0; r0 = pixel; else; output r0; end; output r0")
    == "output @0; r0.3 = @2 | @0; output r0.3"
}

test "there's no merge for a dead register, or if one arm leaves" {
  expect outline("if r1; r0 = pixel; end") == ""
  expect outline("if r1; r0 = pixel; else; stop; end; output r0") == "output @1"
}

test "a loop merges what it writes, at its start and after it" {
  expect outline("r1 = pixel; loop; if r0; break; end; r0 = add r0, r1; end; output r0; output r1")
    == "r0.1 = 0 | @5; r0.7 = r0.1; output r0.7; output @0"
}

test "a continue merges at the next part" {
  expect outline("loop; output r0; if r1; continue; end; r0 = pixel; end")
    == "r0.1 = 0 | r0.6; output r0.1; r0.6 = r0.1 | @5"
}

test "code that can't be reached has no steps" {
  expect outline("stop; r0 = pixel; output r0") == ""
}
