import ../tests/shader_text { shader_from }

fn simplified(code: Str) -> Ssa {
  shader = shader_from(code)
  flow = Flow.of(shader)
  simplify(Ssa.of(shader, flow), flow)
}

fn kept(code: Str) -> Text {
  simplified(code).steps.items.map(step => step.op.mnemonic).join(" ")
}

test kept {
  "r0 = pixel; r1 = add r0, 1; r2 = load r1; r3 = any r2" => ""
  "r0 = pixel; r1 = atomic_add 0, r0; wait"               => "pixel atomic_add wait"
  "r0 = pixel; r1 = input 0; if r0; store 0, r1; end"     => "pixel input if store"
  "loop; r0 = add r0, 1; r1 = mul r1, 2; output r1; end"  => "mul output"
}

test "a reader of a move reads the original" {
  [pixel, output] = simplified("r0 = pixel; r1 = move r0; r0 = move r1; output r0").steps.items
    else panic("the moves are gone")
  expect output.operands[0] == pixel.result
}

test "a value that only feeds itself loses its merge" {
  expect simplified("loop; r0 = add r0, 1; end").merges.items.is_empty()
}
