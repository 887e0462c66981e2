import ../tests/shader_text { shader_from }
import ./analysis { analyze }
import ./draft { banks_of }
import ./simplify { simplify }

// Lists each block's steps by the positions that they came from.
fn order(code: Str) -> Text {
  analysis = analyze(shader_from(code))
  var banks = banks_of(analysis)
  ssa = delay(simplify(analysis.ssa, analysis.flow), analysis.flow, edit banks)
  List
    .filled_by(analysis.flow.blocks.size, block => "{ssa.steps.row(block).map(step => step.at)}")
    .join("")
}

test "an input is read at each use" {
  expect order("r0 = input 0; wait; output r0; store r0, r0") == "[1, 0, 2, 0, 3]"
}

test "a calculation waits for its first use, unless it frees a register now" {
  expect order("r0 = atomic_add 0, 1; r1 = mul r0, 3; wait; output r1; output r1")
    == "[0, 2, 1, 3, 4]"
  expect order("r0 = atomic_add 0, 1; r1 = atomic_add 0, 1; r1 = mul r0, r1; wait; output r1")
    == "[0, 1, 2, 3, 4]"
}

test "a calculation moves into the one arm that needs it, but not into a loop" {
  start = "r0 = atomic_add 0, 1; r0 = mul r0, 3;"
  expect order("{start} if r1; output r0; end") == "[0, 2][1, 3][][]"
  expect order("{start} if r1; output r0; end; output r0") == "[0, 1, 2][3][][5]"
  expect order("{start} loop; output r0; end") == "[0, 1][3][][]"
}

test "a load doesn't move past a store" {
  expect order("r0 = atomic_add 0, 1; r1 = load r0; store 0, 1; output r1") == "[0, 1, 2, 3]"
}

test "a shared calculation stays where it is, since waiting would save no private register" {
  expect order("r0 = uniform 0; r0 = mul r0, 3; wait; output r0") == "[0, 1, 2, 3]"
}
